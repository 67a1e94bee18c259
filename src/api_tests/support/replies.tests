// Turns replies into short lines of text, so that a test can compare a whole list at once.
import server/scenarios { Reply }
import ./client { admin }

// Returns the status and the code, as in "409 name_taken".
pub fn refusal(reply: Reply) -> Text { "{reply.status()} {reply.text_at("code")}" }

pub fn range_at(reply: Reply, path: Str) -> Text {
  "{reply.int_at("{path}.first")}-{reply.int_at("{path}.last")}"
}

// Returns a line for each item of the array at `path`. `line` is given the item's own path.
pub fn lines_at(reply: Reply, path: Str, line: fn(Str) -> Text) -> List<Text> {
  List.filled_by(reply.int_at("{path}.size"), at => line("{path}.{at}"))
}

// ## Shots

// Returns a line for each range of a shot's layers, with its list if it has one.
pub fn layers_of(shot: Reply) -> List<Text> {
  lines_at(shot, "layers", layer => {
    range = "{shot.text_at("{layer}.name")} {range_at(shot, "{layer}.frames")}"
    if not shot.json_at(layer).contains("shows") { return range }
    "{range} {shot.json_at("{layer}.shows").replace(`"`, "")}"
  })
}

// ## Work

// Gets a page of work. In "015 bg 5-9 finished #2 45-49", frames 5 to 9 of shot 015's layer bg are
// render 2's frames 45 to 49. A queued range ends at its state.
pub fn work(path: Str) -> List<Text> {
  page = admin().get(path)
  lines_at(page, "items", item => {
    (shot, layer) = (page.text_at("{item}.shot"), page.text_at("{item}.layer"))
    state = page.text_at("{item}.state")
    line = "{shot} {layer} {range_at(page, "{item}.frames")} {state}"
    if state == "queued" { return line }
    "{line} #{page.int_at("{item}.render_id")} {range_at(page, "{item}.render_frames")}"
  })
}

// Returns what sequence 1 is missing, as in "2 frames, 0.20 hours".
pub fn work_left() -> Text {
  totals = admin().get("/sequences/1")
  "{totals.int_at("missing_frames")} frames, {totals.json_at("machine_hours")} hours"
}

// ## Renders

// Returns a render's id and its frames, as in "#2 41-70".
pub fn id_and_frames(render: Reply) -> Text {
  "#{render.int_at("id")} {range_at(render, "frames")}"
}

// Returns the cut that a render was started on.
pub fn cut_of(render: Reply) -> Text {
  (sequence, shot) = (render.int_at("sequence_id"), render.int_at("shot_id"))
  "sequence {sequence} shot {shot} revision {render.int_at("revision")} {range_at(render, "frames")}"
}

// Returns a render's layer, frames and characters, as in "shadow 41-60 [fox 3, owl 1]".
pub fn drawing(render: Reply) -> Text {
  characters = lines_at(render, "ingredients.characters", character => {
    "{render.text_at("{character}.name")} {render.int_at("{character}.version")}"
  })

  "{render.text_at("layer")} {range_at(render, "frames")} [{characters.join(", ")}]"
}

pub fn used_in(render: Reply) -> List<Text> { places_at(render, "used_in") }

pub fn withdrawn(render: Reply) -> List<Text> {
  lines_at(render, "withdrawn", range => range_at(render, range))
}

fn places_at(reply: Reply, path: Str) -> List<Text> {
  lines_at(reply, path, place => {
    "shot {reply.int_at("{place}.shot_id")} {range_at(reply, "{place}.frames")}"
  })
}

// ## Notes

// Gets the places of sequence 1's first note.
pub fn places_of_note() -> List<Text> {
  places_at(admin().get("/sequences/1/notes"), "items.0.now_on")
}

// Returns the id and the name of a note's author. `prefix` is the note's path, with a dot after it.
pub fn author_of(reply: Reply, prefix: Str = "") -> Text {
  "{reply.int_at("{prefix}author_id")} {reply.text_at("{prefix}author")}"
}
