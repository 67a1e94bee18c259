// A recipe is a set of ingredients, stored once for all of the renders that use it. A crowd that's
// rendered a frame at a time would otherwise load its whole cast for every frame.
import json
import sql { Row }
import server/db { Tx }
import server/row
import server/tables
import ./core/shots { Ingredients }

data Recipe is Row { id: Int, ingredients: json.AsText<Ingredients> }

Recipe is tables.Shared {
  name = "recipe"
  fixed = ["ingredients"]
}

// Two requests at once may each add the same recipe. That's harmless, since ids are never compared.
pub fn find_or_add(edit tx: Tx, ingredients: Ingredients) -> Int {
  wanted = json.AsText(ingredients)
  found = tx.one<Int>("select id from {Recipe.rows()} where ingredients = {wanted} limit 1")
  found else row.required(
    tx.execute_one<Int>("insert into {Recipe.rows()} (ingredients) values ({wanted}) returning id")
  )
}

pub fn load(edit tx: Tx, id: Int) -> Ingredients {
  row.required(tx.find<Recipe>(Recipe.rows(), id)).ingredients.value
}

pub fn load_all(edit tx: Tx, ids: Set<Int>) -> Map<Int, Frozen<Ingredients>> {
  found = tx.all<Recipe>("select * from {Recipe.rows()} where id = any({ids})")
  Map.of(found, recipe => (recipe.id, Frozen.of(recipe.ingredients.value)))
}
