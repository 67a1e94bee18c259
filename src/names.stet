// What people call an account, a sequence, a shot, a layer, a camera or a character.
pub type Name = Text where 1 <= it.size <= 100
