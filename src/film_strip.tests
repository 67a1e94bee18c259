// A model of the service, written from the spec. It has no ranges and renumbers nothing: a shot is
// a strip of pictures, and each picture carries its own notes and drawings. Each step is taken both
// here and on the server.
import json
import random
import server/scenarios { Reply, TestClient }

data Drawing { render_id: Int, layer: Text, number: Int, camera: Int, fox: Int? }

data Picture {
  fox: Int?,                // The fox's version, if it's on screen.
  seconds: Map<Text, Int>,  // The cost of each layer that's needed.
  notes: List<Int> = [],
  drawings: List<Drawing> = [],
}

data Strip { id: Int, revision: Int = 1, camera: Int, pictures: List<Picture> }

pub type Model {
  server: TestClient,
  dice: random.Rng,
  strips: List<Strip> = [],
  renders: Map<Int, Text> = Map(),  // The state of each.
  steps: Int = 0,
}

const layers: List<Text> = ["beauty", "dust"]

pub fn Model.new(server: TestClient, seed: u64) -> Model {
  var model = Model { server, dice: random.new(seed) }
  _ = model.post("/sequences", "<'name':'forest'>")
  for _ in 0..3 { model.add_shot() }
  model
}

pub fn Model.step(edit self) {
  at = @dice.below(@strips.size)
  match @dice.below(14) {
    0 => @trim(at)
    1 | 2 => @split(at)
    3 | 4 => @join(at)
    5 => @revise(at)
    6 => @add_note(at)
    7..=10 => @start_render(at)
    else => @end_render()
  }
}

// ## Steps

// The body is JSON with <> for braces and ' for quotes, which would otherwise need escapes.
fn Model.post(edit self, path: Str, body: Str) -> Reply {
  @steps += 1
  reply = @server.post(path, body.replace("<", `{`).replace(">", `}`).replace("'", `"`))
  expect reply.status() is 200 | 201
  reply
}

fn Model.change(edit self, at: Int, action: Str, fields: Str) -> Reply {
  (id, revision) = (@strips[at].id, @strips[at].revision)
  @strips[at].revision += 1
  @post("/shots/{id}/{action}", "<'revision':{revision},{fields}>")
}

// Returns the indexes that a range of pictures starts at and stops before, and the range as it's
// sent.
fn Model.some_range(edit self, count: Int) -> (Int, Int, Text) {
  start = @dice.below(count / 2 + 1)
  stop = start + 1 + @dice.below(count - start)
  (start, stop, "<'first':{start + 1},'last':{stop}>")
}

fn Model.add_shot(edit self) {
  (camera, fox, cost) = (@dice.below(2), @dice.below(2), 100 + @dice.below(2))
  (fox_start, fox_stop, fox_frames) = @some_range(10)
  (dust_start, dust_stop, dust_frames) = @some_range(10)
  reply = @post(
    "/sequences/1/shots",
    """
      <'name':'s{@steps}','frame_count':10,'camera':<'name':'wide','version':{camera}>,
      'characters':[<'name':'fox','version':{fox},'frames':{fox_frames}>],
      'layers':[<'name':'beauty','seconds_per_frame':{cost}>,
        <'name':'dust','seconds_per_frame':50,'frames':{dust_frames}>]>
      """,
  )

  var pictures = List.filled(10, Picture { fox: none, seconds: Map.of_pairs([("beauty", cost)]) })
  for edit picture in pictures[fox_start..fox_stop] { picture.fox = fox }
  for edit picture in pictures[dust_start..dust_stop] { picture.seconds["dust"] = 50 }
  @strips.push(Strip { id: reply.int_at("id"), camera, pictures })
}

fn Model.trim(edit self, at: Int) {
  (start, stop, kept) = @some_range(@strips[at].pictures.size)
  _ = @change(at, "trim", "'keep':{kept}")
  @strips[at].pictures = copy @strips[at].pictures[start..stop]
}

fn Model.split(edit self, at: Int) {
  if @strips[at].pictures.size == 1 { return }
  cut = 1 + @dice.below(@strips[at].pictures.size - 1)
  id = @change(at, "split", "'at':{cut + 1},'name':'s{@steps}'").int_at("tail.id")
  pictures = @strips[at].pictures.split_off(cut)
  @strips.insert(at + 1, Strip { id, camera: @strips[at].camera, pictures })
}

fn Model.join(edit self, at: Int) {
  if at + 1 == @strips.size { return }
  next = @strips.remove(at + 1)
  @strips[at].pictures.extend(next.pictures)
  versions = @choose_versions(at)
  _ = @change(at, "join", "'next':<'id':{next.id},'revision':{next.revision}>,{versions}")
}

fn Model.revise(edit self, at: Int) {
  versions = @choose_versions(at)
  _ = @change(at, "versions", versions)
}

fn Model.choose_versions(edit self, at: Int) -> Text {
  (camera, fox) = (@dice.below(2), @dice.below(2))
  @strips[at].camera = camera
  var characters = ""
  for edit picture in @strips[at].pictures {
    if picture.fox is none { continue }
    picture.fox = fox
    characters = "'fox':{fox}"
  }

  "'versions':<'camera':<'name':'wide','version':{camera}>,'characters':<{characters}>>"
}

fn Model.add_note(edit self, at: Int) {
  (start, stop, frames) = @some_range(@strips[at].pictures.size)
  body = "<'revision':{@strips[at].revision},'frames':{frames},'text':'Too dark.'>"
  id = @post("/shots/{@strips[at].id}/notes", body).int_at("id")
  for edit picture in @strips[at].pictures[start..stop] { picture.notes.push(id) }
}

fn Model.start_render(edit self, at: Int) {
  (strip, layer, most) = (@strips[at], layers[@dice.below(2)], 1 + @dice.below(8))
  start = strip.pictures.find_where(picture => @is_queued(strip, picture, layer)) else return
  fox = strip.pictures[start].fox
  reply = @post("/renders", "<'shot_id':{strip.id},'layer':'{layer}','max_frames':{most}>")
  render_id = reply.int_at("id")

  var number = start
  for picture in strip.pictures[start..].first_items(most) {
    if picture.fox != fox or not @is_queued(strip, picture, layer) { break }
    if picture.seconds.get(layer) != strip.pictures[start].seconds.get(layer) { break }
    number += 1
    drawing = Drawing { render_id, layer, number, camera: strip.camera, fox }
    @strips[at].pictures[number - 1].drawings.push(drawing)
  }

  @renders[render_id] = "rendering"
  expect (reply.int_at("frames.first"), reply.int_at("frames.last")) == (start + 1, number)
}

fn Model.end_render(edit self) {
  running = @renders.keys().filter(id => @renders.get(id) == "rendering")
  id = @dice.choice(running) else return
  (action, state) = if @dice.below(4) == 0 {
    ("cancel", "canceled")
  } else {
    ("finish", "finished")
  }

  _ = @post("/renders/{id}/{action}", "<'output':'r{id}'>")
  @renders[id] = state
}

// ## What the server should show

fn Model.usable(self, strip: Strip, picture: Picture, layer: Str) -> List<Drawing> {
  picture.drawings.filter(drawing => {
    drawing.layer == layer
      and (drawing.camera, drawing.fox) == (strip.camera, picture.fox)
      and @renders.get(drawing.render_id) != "canceled"
  })
}

fn Model.is_queued(self, strip: Strip, picture: Picture, layer: Str) -> Bool {
  picture.seconds.has(layer) and @usable(strip, picture, layer).is_empty()
}

pub fn Model.compare(self) {
  order = @server.get("/sequences/1/shots")
  expect order.int_at("items.size") == @strips.size

  var missing = List<Int>()
  for at, strip in @strips {
    expect order.int_at("items.{at}.id") == strip.id
    var facts = List<Text>()
    for index, picture in strip.pictures {
      for note in picture.notes { facts.push("{index + 1} note {note}") }
      for layer, seconds in picture.seconds {
        var is_finished = false
        if @is_queued(strip, picture, layer) { facts.push("{index + 1} {layer} queued") }
        for drawing in @usable(strip, picture, layer) {
          state = @renders.get(drawing.render_id) else panic("every drawing has a render")
          facts.push("{index + 1} {layer} {state} #{drawing.render_id}@{drawing.number}")
          is_finished = state == "finished"
        }

        if not is_finished { missing.push(seconds) }
      }
    }

    expect (@shown_work(strip.id) + @shown_notes(strip.id)).sorted() == facts.sorted()
  }

  sequence = @server.get("/sequences/1")
  hundredths = (missing.sum() * 100).ceil_div(3600)
  expect sequence.int_at("missing_frames") == missing.size
  expect sequence.json_at("machine_hours") == "{hundredths / 100}.{(hundredths % 100).zero_pad(2)}"
}

fn Model.shown_work(self, id: Int) -> List<Text> {
  var facts = List<Text>()
  page = json.parse(@server.get("/shots/{id}/frames").body)
  for work in page.at("items").items() {
    first = work.at("frames").at("first").int()
    for frame in first..=work.at("frames").at("last").int() {
      var fact = "{frame} {work.at("layer").text()} {work.at("state").text()}"
      if work.at("render_id").opt_int() is some(render_id) {
        fact.add(" #{render_id}@{work.at("render_frames").at("first").int() + frame - first}")
      }

      facts.push(fact)
    }
  }

  facts
}

fn Model.shown_notes(self, id: Int) -> List<Text> {
  var facts = List<Text>()
  page = json.parse(@server.get("/shots/{id}/notes").body)
  for note in page.at("items").items() {
    for place in note.at("now_on").items() {
      if place.at("shot_id").int() != id { continue }
      for frame in place.at("frames").at("first").int()..=place.at("frames").at("last").int() {
        facts.push("{frame} note {note.at("id").int()}")
      }
    }
  }

  facts
}
