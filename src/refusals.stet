// Every reason for a 422: the request is well formed, but doesn't fit what it would change.
import error
import ./core/shots { Shot }

// The name of each is the `code` of its reply.
pub table Refusal   | message: Literal {
  outside_shot      | "Those frames aren't all in the shot."
  empty_half        | "A split has to leave a frame on each side."
  too_long          | "The joined shot would have too many frames."
  not_in_cast       | "A character that was given a version isn't in the shot."
  camera_conflict   | "The shots have different cameras, so choose one."
  version_conflict  | "A character would be in the shot in two versions, so choose one."
  unknown_character | "A character that a layer would show isn't in the shot."
  layer_not_needed  | "None of those frames needs that layer."
  overlap           | "A layer or a character is listed twice for a frame."
  outside_render    | "Those frames aren't all in the render."
}

pub fn refused(refusal: Refusal) -> error.Error {
  error.new(422, "{refusal.message}", code: "{refusal}")
}

// ## Quotas

pub fn over_quota(message: Literal) -> error.Error {
  error.new(422, "{message}", code: "over_quota")
}

// This bounds the work of scheduling a shot.
const max_ranges = 200

pub fn check_quotas(shot: Shot) {
  if shot.layers.size > max_ranges or shot.cast.size > max_ranges {
    fail over_quota("The shot would have too many layers or characters.")
  }
}
