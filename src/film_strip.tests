// A model of the service, written from the spec. It has no ranges and renumbers nothing: a shot is
// a strip of pictures, and each picture carries its own notes and drawings. Each step is taken both
// here and on the server.
import json { Json }
import random
import server/scenarios { Reply, TestClient }

data Camera is Json { name: Text, version: Int }

// The version of each character.
type Cast = Map<Text, Int>

data Drawing { render_id: Int, layer: Text, number: Int, camera: Camera, cast: Cast }

data Picture {
  cast: Cast = Map(),
  seconds: Map<Text, Int> = Map(),       // The cost of each layer that's needed.
  shows: Map<Text, List<Text>> = Map(),  // The list of each of those that has one, in order.
  notes: List<Int> = [],
  drawings: List<Drawing> = [],
}

fn Picture.cast_in(self, layer: Str) -> Cast {
  names = @shows.get(layer) else return @cast
  @cast.filter((name, _) => names.has(name))
}

// Gives the layer a list as it was sent, if this picture needs that layer.
fn Picture.set_shows(edit self, layer: Str, sent: List<Text>?) {
  _ = @shows.swap_remove(layer)
  if sent is some(names) and @seconds.has(layer) {
    @shows[layer] = characters.filter(name => names.has(name))
  }
}

data Strip {
  id: Int,
  sequence_id: Int,
  name: Text,
  revision: Int = 1,
  camera: Camera,
  pictures: List<Picture>,
}

data Range is Json { first: Int, last: Int }
data Place is Json { shot_id: Int, frames: Range }
data Character is Json { name: Text, version: Int }
data Ingredients is Json { camera: Camera, characters: Set<Character> }

// These two have the fields that the server shows. Their lists are worked out when they're
// compared.
data Render is Json {
  id: Int,
  sequence_id: Int,
  shot_id: Int,
  revision: Int,
  shot: Text,
  layer: Text,
  frames: Range,
  ingredients: Ingredients,
  state: Text = "rendering",
  output: Text? = none,
  withdrawn: List<Range> = [],
  used_in: List<Place> = [],
}

data Origin is Json { shot: Text, frames: Range }

data Note is Json {
  id: Int,
  author: Text,
  text: Text,
  written_on: Origin,
  now_on: List<Place> = [],
}

data Versions is Json { camera: Camera? = none, characters: Cast = Map() }

pub type Model {
  server: TestClient,
  dice: random.Rng,
  strips: List<Strip> = [],  // By sequence, and then in the order of the cut.
  renders: Map<Int, Render> = Map(),
  finished: List<Int> = [],  // Renders' ids, in the order that they were finished.
  once_canceled: Set<Int> = Set(),
  withdrawn: Set<(Int, Int)> = Set(),  // Each is a render's id and the number of one of its files.
  notes: List<(Int, Note)> = [],       // Each is with its sequence's id.
  steps: Int = 0,
  pub readonly outcomes: Set<Text> = Set(),  // Each action, with the answers that it has had.
}

const layers: List<Text> = ["beauty", "dust"]
const characters: List<Text> = ["fox", "owl"]

// The later sequence has the earliest shot, so the order of ids isn't that of the cut.
pub fn Model.new(server: TestClient, seed: u64) -> Model {
  var model = Model { server, dice: random.new(seed) }
  for name in ["forest", "feast"] { _ = model.post("/sequences", "<'name':'{name}'>") }
  for sequence_id in [2, 1, 1, 1] { model.add_shot(sequence_id) }
  model
}

pub fn Model.step(edit self) {
  at = @dice.below(@strips.size)
  match @dice.below(30) {
    0 | 1 => @trim(at)
    2..=4 => @split(at)
    5..=8 => @join(at)
    9 | 10 => @revise(at)
    11 | 12 => @add_note(at)
    13..=16 => { _ = @start(@some_work(at)) }
    17..=19 => @end_render()
    20..=22 => @withdraw()
    23 | 24 => @replace_machine(at)
    25 | 26 => @finish_late()
    else => @set_shows(at)
  }
}

// ## Requests

// The body is JSON with <> for braces and ' for quotes, which would otherwise need escapes.
// `faults` has each reason to refuse it. If there's one, the server has to give one of them, and
// this returns none.
fn Model.post(edit self, path: Str, body: Str, faults: [Text] = []) -> Reply? {
  @steps += 1
  reply = @server.post(path, body.replace("<", `{`).replace(">", `}`).replace("'", `"`))
  action = path.cut_last('/').1 else path
  if faults.is_empty() {
    expect reply.status() is 200 | 201
    @outcomes.add(action)
    return reply
  }

  expect reply.status() >= 400
  refusal = "{reply.status()} {reply.text_at("code")}"
  expect faults.has(refusal)
  @outcomes.add("{action} {refusal}")
  none
}

fn Model.post_to_shot(
  edit self,
  at: Int,
  action: Str,
  fields: Str,
  take faults: List<Text>,
) -> Reply? {
  revision = @some_revision(at, edit faults)
  @post("/shots/{@strips[at].id}/{action}", "<'revision':{revision},{fields}>", faults)
}

// Puts `edited` in the place of the strip at `at`, unless the edit is refused.
fn Model.edit_shot(
  edit self,
  at: Int,
  action: Str,
  fields: Str,
  faults: List<Text>,
  edited: Strip,
) -> Reply? {
  reply = try @post_to_shot(at, action, fields, faults)
  @strips[at] = Strip { ..edited, revision: edited.revision + 1 }
  reply
}

fn Model.one_in(edit self, odds: Int) -> Bool { @dice.below(odds) == 0 }

fn Model.some_revision(edit self, at: Int, edit faults: List<Text>) -> Int {
  if not @one_in(15) { return @strips[at].revision }
  faults.push("409 stale_revision")
  @strips[at].revision + if @one_in(2) { 1 } else { -1 }
}

fn Model.some_range(edit self, count: Int) -> Range {
  first = 1 + @dice.below(count / 2 + 1)
  Range { first, last: first + @dice.below(count - first + 1) }
}

fn Model.some_frames(edit self, at: Int, edit faults: List<Text>) -> Range {
  count = @strips[at].pictures.size
  range = @some_range(count)
  if not @one_in(8) { return range }
  faults.push("422 outside_shot")
  Range { ..range, last: count + 1 }
}

// Most versions agree, so that many joins succeed and much footage comes back into use.
fn Model.some_version(edit self) -> Int {
  if @one_in(4) { 1 } else { 0 }
}

fn Model.some_camera(edit self) -> Camera {
  Camera { name: if @one_in(5) { "close" } else { "wide" }, version: @some_version() }
}

// Gives the strip some new versions, or none, and returns them.
fn Model.choose_versions(edit self, edit strip: Strip, edit faults: List<Text>) -> Versions {
  var versions = Versions {}
  if @one_in(2) { versions.camera = @some_camera() }
  strip.camera = versions.camera else strip.camera
  for name in characters {
    is_in_cast = strip.pictures.any(picture => picture.cast.has(name))
    if not @one_in(if is_in_cast { 2 } else { 5 }) { continue }
    if not is_in_cast { faults.push("422 not_in_cast") }

    version = @dice.below(2)
    versions.characters[name] = version
    for edit picture in strip.pictures {
      if picture.cast.has(name) { picture.cast[name] = version }
    }
  }

  versions
}

fn Versions.field(self) -> Text {
  if self == Versions {} { "" } else { ",'versions':{json.encode(self)}" }
}

// Returns no list, or one of up to three of these names, in any order and with repeats.
fn Model.some_list(edit self, names: [Text]) -> List<Text>? {
  if @one_in(3) { return none }
  var list = List<Text>()
  for _ in 0..@dice.below(4) { list.push(@dice.choice(names) else break) }
  list
}

// ## Steps

fn Model.add_shot(edit self, sequence_id: Int) {
  (name, camera, cost) = ("s{@steps}", @some_camera(), 100 + 50 * @dice.below(2))
  var pictures = List.filled(10, Picture { seconds: Map.of_pairs([("beauty", cost)]) })
  dust = @some_range(10)
  for edit picture in pictures[dust.first - 1..dust.last] { picture.seconds["dust"] = 50 }

  var cast = List<Text>(), names = List<Text>()
  for character in characters {
    if @one_in(5) { continue }
    (version, range) = (@some_version(), @some_range(10))
    for edit picture in pictures[range.first - 1..range.last] { picture.cast[character] = version }
    cast.push("<'name':'{character}','version':{version},'frames':{json.encode(range)}>")
    names.push(character)
  }

  (in_beauty, in_dust) = (@some_list(names), @some_list(names))
  for edit picture in pictures {
    picture.set_shows("beauty", in_beauty)
    picture.set_shows("dust", in_dust)
  }

  reply = @post(
    "/sequences/{sequence_id}/shots",
    """
      <'name':'{name}','frame_count':10,'camera':{json.encode(camera)},
      'characters':[{cast.join(",")}],
      'layers':[<'name':'beauty','seconds_per_frame':{cost},'shows':{json.encode(in_beauty)}>,
        <'name':'dust','seconds_per_frame':50,'frames':{json.encode(dust)},
          'shows':{json.encode(in_dust)}>]>
      """,
  ) else return

  @strips.push(Strip { id: reply.int_at("id"), sequence_id, name, camera, pictures })
  @strips.sort_by(strip => strip.sequence_id)
}

fn Model.trim(edit self, at: Int) {
  var faults = List<Text>(), trimmed = copy @strips[at]
  kept = @some_frames(at, edit faults)
  trimmed.pictures.truncate(kept.last)
  trimmed.pictures.remove_range(0, kept.first - 1)
  _ = @edit_shot(at, "trim", "'keep':{json.encode(kept)}", faults, trimmed) else return
  if @notes.any(entry => @placed(entry.1).now_on.is_empty()) { @outcomes.add("trim off a note") }
}

fn Model.split(edit self, at: Int) {
  var faults = List<Text>(), head = copy @strips[at]
  cut = @dice.below(head.pictures.size + 1)
  if cut == 0 or cut == head.pictures.size { faults.push("422 empty_half") }

  name = if @one_in(6) { copy @strips[@dice.below(@strips.size)].name } else { "s{@steps}" }
  if @strips.any(strip => strip.name == name and strip.sequence_id == head.sequence_id) {
    faults.push("409 name_taken")
  }

  pictures = head.pictures.split_off(cut)
  var tail = Strip { ..copy head, name, revision: 1, pictures }
  versions = if @one_in(2) { @choose_versions(edit tail, edit faults) } else { Versions {} }
  fields = "'at':{cut + 1},'name':'{name}'{versions.field()}"
  reply = @edit_shot(at, "split", fields, faults, head) else return
  @strips.insert(at + 1, Strip { ..tail, id: reply.int_at("tail.id") })
  if versions != Versions {} { @outcomes.add("split with versions") }
}

fn Model.join(edit self, at: Int) {
  var faults = List<Text>(), joined = copy @strips[at]
  next_at = if @one_in(10) { @dice.below(@strips.size) } else { (at + 1) % @strips.size }
  next = copy @strips[next_at]
  if next_at != at + 1 or next.sequence_id != joined.sequence_id { faults.push("409 not_next") }

  joined.pictures.extend(next.pictures)
  versions = if @one_in(3) { Versions {} } else { @choose_versions(edit joined, edit faults) }
  if versions.camera is none and next.camera != joined.camera { faults.push("422 camera_conflict") }
  for name in characters {
    if Set.of(joined.pictures.filter_map(picture => picture.cast.get(name))).size > 1 {
      faults.push("422 version_conflict")
    }
  }

  revision = @some_revision(next_at, edit faults)
  fields = "'next':<'id':{next.id},'revision':{revision}>{versions.field()}"
  _ = @edit_shot(at, "join", fields, faults, joined) else return
  _ = @strips.remove(next_at)
  @outcomes.add(
    if versions == Versions {} { "join without versions" } else { "join with versions" }
  )
}

fn Model.revise(edit self, at: Int) {
  var faults = List<Text>(), revised = copy @strips[at]
  versions = @choose_versions(edit revised, edit faults)
  _ = @edit_shot(at, "versions", "'versions':{json.encode(versions)}", faults, revised)
}

// Often it's the list of a drawing that's out of use, or few frames would ever come back.
fn Model.some_layer_and_list(edit self, strip: Strip) -> (Text, List<Text>?) {
  unused = strip.pictures.flat_map(picture => {
    picture.drawings.filter(drawing => drawing.cast != picture.cast_in(drawing.layer))
  })

  if @one_in(2) and @dice.choice(unused) is some(drawing) {
    return (drawing.layer, drawing.cast.keys())
  }

  (layers[@dice.below(2)], @some_list(characters))
}

fn Model.set_shows(edit self, at: Int) {
  var faults = List<Text>(), changed = copy @strips[at]
  (layer, sent) = @some_layer_and_list(changed)
  frames = if @one_in(3) { none } else { some(@some_frames(at, edit faults)) }
  if sent is some(names)
      and names.any(name => changed.pictures.all(held => not held.cast.has(name))) {
    faults.push("422 unknown_character")
  }

  var is_needed = false
  for index, edit picture in changed.pictures {
    if frames is some(range) and not (range.first <= index + 1 <= range.last) { continue }
    picture.set_shows(layer, sent)
    if picture.seconds.has(layer) { is_needed = true }
  }

  if not is_needed { faults.push("422 layer_not_needed") }
  before = copy @strips[at]
  fields = "'layer':'{layer}','shows':{json.encode(sent)},'frames':{json.encode(frames)}"
  _ = @edit_shot(at, "shows", fields, faults, changed) else return
  for index, picture in changed.pictures {
    was_used = @usable(before, before.pictures[index], layer) is not none
    is_used = @usable(changed, picture, layer) is not none
    if was_used and not is_used { @outcomes.add("shows that spoil a frame") }
    if is_used and not was_used { @outcomes.add("shows that bring a frame back") }
  }
}

fn Model.add_note(edit self, at: Int) {
  var faults = List<Text>()
  frames = @some_frames(at, edit faults)
  (strip, text) = (copy @strips[at], "Note {@steps}")
  fields = "'frames':{json.encode(frames)},'text':'{text}'"
  id = (@post_to_shot(at, "notes", fields, faults) else return).int_at("id")
  for edit picture in @strips[at].pictures[frames.first - 1..frames.last] { picture.notes.push(id) }
  @notes.push(
    (
      strip.sequence_id,
      Note { id, author: "admin", text, written_on: Origin { shot: strip.name, frames } },
    )
  )
}

data Wanted is Json { shot_id: Int?, layer: Text?, max_frames: Int }

fn Model.some_work(edit self, near: Int) -> Wanted {
  Wanted {
    shot_id: if @one_in(4) { none } else { @strips[near].id },
    layer: if @one_in(3) { none } else { copy layers[@dice.below(2)] },
    max_frames: 1 + @dice.below(8),
  }
}

// Returns the new render's id.
fn Model.start(edit self, wanted: Wanted) -> Int? {
  (at, layer, start) = @first_queued(wanted) else {
    _ = @post("/renders", json.encode(wanted), ["404 no_job"])
    return none
  }

  reply = try @post("/renders", json.encode(wanted))
  render_id = reply.int_at("id")
  strip = copy @strips[at]
  cast = strip.pictures[start].cast_in(layer)
  var number = start
  for picture in strip.pictures[start..].first_items(wanted.max_frames) {
    if picture.cast_in(layer) != cast or not @is_queued(strip, picture, layer) { break }
    if picture.seconds.get(layer) != strip.pictures[start].seconds.get(layer) { break }
    number += 1
    drawing = Drawing { render_id, layer, number, camera: strip.camera, cast }
    @strips[at].pictures[number - 1].drawings.push(drawing)
  }

  shown = Set.of(cast.map((name, version) => Character { name, version }))
  render = Render {
    id: render_id,
    sequence_id: strip.sequence_id,
    shot_id: strip.id,
    revision: strip.revision,
    shot: strip.name,
    layer,
    frames: Range { first: start + 1, last: number },
    ingredients: Ingredients { camera: strip.camera, characters: shown },
  }

  @renders[render_id] = render
  expect json.decode<Render>(reply.body)
    == Render { ..render, used_in: [Place { shot_id: strip.id, frames: render.frames }] }
  render_id
}

// Returns the index of the strip, the layer and the index of the picture.
fn Model.first_queued(self, wanted: Wanted) -> (Int, Text, Int)? {
  for at, strip in @strips {
    for layer in layers {
      if (wanted.shot_id else strip.id) != strip.id or (wanted.layer else layer) != layer {
        continue
      }

      start = strip.pictures.find_where(picture => @is_queued(strip, picture, layer)) else continue
      return (at, layer, start)
    }
  }

  none
}

fn Model.end_render(edit self) {
  may_have_ended = @one_in(4)
  choices = @renders.values().filter(render => may_have_ended or render.state == "rendering")
  Render { id, .. } = @dice.choice(choices) else return
  if @one_in(3) { @cancel(id) } else { @finish(id) }
}

fn Model.cancel(edit self, id: Int) {
  state = @renders[id].state
  faults: List<Text> = if state == "rendering" { [] } else { ["409 already_{state}"] }
  _ = @post("/renders/{id}/cancel", "", faults) else return
  @renders[id].state = "canceled"
  @once_canceled.add(id)
}

fn Model.finish(edit self, id: Int) {
  Render { state, frames, .. } = copy @renders[id]
  faults: List<Text> = if state == "finished" { ["409 already_finished"] } else { [] }
  output = "out/{@steps}"
  reply = @post("/renders/{id}/finish", "<'output':'{output}'>", faults) else return
  @renders[id].state = "finished"
  @renders[id].output = output
  @finished.push(id)
  expect json.decode<Render>(reply.body) == @shown(@renders[id])

  if state != "canceled" { return }
  for number in frames.first..=frames.last {
    @outcomes.add("finish late {@fate_of(id, number)} frame")
  }
}

// A machine goes quiet, and the next one often gets some of its frames.
fn Model.replace_machine(edit self, near: Int) {
  wanted = @some_work(near)
  @cancel(@start(wanted) else return)
  next = @start(Wanted { ..wanted, max_frames: 1 + @dice.below(4) }) else return
  if @one_in(2) { @finish(next) }
}

fn Model.finish_late(edit self) {
  choices = @renders.values().filter(render => render.state == "canceled")
  Render { id, .. } = @dice.choice(choices) else return
  @finish(id)
}

data Withdrawal is Json { frames: Range? }

// The drawings stay on their pictures, and are only marked as bad.
fn Model.withdraw(edit self) {
  may_be_running = @one_in(5)
  choices = @renders.values().filter(render => may_be_running or render.state != "rendering")
  Render { id, state, frames, .. } = @dice.choice(choices) else return
  var faults = List<Text>()
  if state == "rendering" { faults.push("409 not_finished") }

  first = frames.first + @dice.below(frames.last - frames.first + 1)
  var bad = Range { first, last: first + @dice.below(min(frames.last - first + 1, 3)) }
  if @one_in(8) {
    if @one_in(2) { bad.first = frames.first - 1 } else { bad.last = frames.last + 1 }
    faults.push("422 outside_render")
  } else if @one_in(6) {
    bad = frames
  }

  body = json.encode(Withdrawal { frames: if bad == frames and @one_in(2) { none } else { bad } })
  reply = @post("/renders/{id}/withdraw", body, faults) else return
  for number in bad.first..=bad.last {
    @outcomes.add("withdraw {@fate_of(id, number)} frame")
    @withdrawn.add((id, number))
  }

  expect json.decode<Render>(reply.body) == @shown(@renders[id])
}

// Says what has become of one of a render's frames.
fn Model.fate_of(self, id: Int, number: Int) -> Text {
  if @withdrawn.has((id, number)) { return "a withdrawn" }
  for strip in @strips {
    for index, picture in strip.pictures {
      drawing = picture.drawings.first_where(held => held.render_id == id and held.number == number)
        else continue
      if @renders[id].state == "canceled" { return "a canceled" }
      fitting = @fitting(strip, picture, drawing.layer)
      if not fitting.has(drawing) { return "an outdated" }
      if @usable(strip, picture, drawing.layer)?.render_id != id { return "a spare" }
      if fitting.first_where(other => other != drawing) is some(other) {
        return "another {@renders[other.render_id].state} render's"
      }

      return if index + 1 == number { "an unmoved" } else { "a moved" }
    }
  }

  "a trimmed"
}

// ## What the server should show

fn Model.fitting(self, strip: Strip, picture: Picture, layer: Str) -> List<Drawing> {
  picture.drawings.filter(drawing => {
    drawing.layer == layer
      and drawing.camera == strip.camera
      and drawing.cast == picture.cast_in(layer)
      and @renders[drawing.render_id].state != "canceled"
      and not @withdrawn.has((drawing.render_id, drawing.number))
  })
}

// Returns the drawing that was finished first, or else the one that's being made.
fn Model.usable(self, strip: Strip, picture: Picture, layer: Str) -> Drawing? {
  drawings = @fitting(strip, picture, layer)

  // Nothing is drawn again while it's still usable, so only a late finish can add a second.
  expect drawings.count(drawing => not @once_canceled.has(drawing.render_id)) <= 1
  drawings.min_by(drawing => @finished.find(drawing.render_id) else @finished.size)
}

fn Model.is_queued(self, strip: Strip, picture: Picture, layer: Str) -> Bool {
  picture.seconds.has(layer) and @usable(strip, picture, layer) is none
}

// Returns each run of pictures that have the same value, apart from those that have none.
fn Strip.runs<T: Copy + Equal>(self, value_of: fn(Picture, Int) -> T?) -> List<(Range, T)> {
  var runs = List<(Range, T)>()
  for index, picture in @pictures {
    value = value_of(picture, index + 1) else continue
    if runs.last() is some((range, held)) and range.last == index and held == value {
      runs[runs.size - 1].0.last += 1
    } else {
      runs.push((Range { first: index + 1, last: index + 1 }, value))
    }
  }

  runs
}

type Hours = Decimal(2)

fn hours(seconds: Int) -> Hours { Hours.units((seconds * 100).ceil_div(3600)) }

data Work is Json {
  shot_id: Int,
  shot: Text,
  layer: Text,
  frames: Range,
  state: Text,
  machine_hours: Hours?,
  render_id: Int?,
  render_frames: Range?,
  output: Text?,
}

fn Model.work(self, strip: Strip) -> List<Work> {
  var listed = List<Work>()
  for layer in layers {
    runs = strip.runs((picture, frame) => {
      drawn = @usable(strip, picture, layer)
      (try picture.seconds.get(layer), drawn?.render_id, drawn.map(found => found.number - frame))
    })

    for (frames, (seconds, render_id, shift)) in runs {
      render = render_id.map(id => copy @renders[id])
      state = render?.state else "queued"
      count = frames.last - frames.first + 1
      listed.push(Work {
        shot_id: strip.id,
        shot: strip.name,
        layer,
        frames,
        state,
        machine_hours: if state == "finished" { none } else { hours(count * seconds) },
        render_id,
        render_frames: shift.map(by => Range { first: frames.first + by, last: frames.last + by }),
        output: render?.output,
      })
    }
  }

  listed
}

data Totals is Json { id: Int, needed_frames: Int, missing_frames: Int, machine_hours: Hours }

fn Model.totals(self, id: Int, strips: [Strip]) -> Totals {
  var needed_frames = 0, missing = List<Int>()
  for strip in strips {
    for picture in strip.pictures {
      for layer, seconds in picture.seconds {
        needed_frames += 1
        drawn = @usable(strip, picture, layer)
        if not (drawn is some(found) and @renders[found.render_id].state == "finished") {
          missing.push(seconds)
        }
      }
    }
  }

  Totals { id, needed_frames, missing_frames: missing.size, machine_hours: hours(missing.sum()) }
}

fn Model.placed(self, note: Note) -> Note {
  now_on = @strips.flat_map(strip => {
    runs = strip.runs((picture, _) => if picture.notes.has(note.id) { some(note.id) } else { none })
    runs.map(run => Place { shot_id: strip.id, frames: run.0 })
  })

  Note { ..note, now_on }
}

fn Model.shown(self, render: Render) -> Render {
  var withdrawn = List<Range>()
  for number in render.frames.first..=render.frames.last {
    if not @withdrawn.has((render.id, number)) { continue }
    if @withdrawn.has((render.id, number - 1)) {
      withdrawn[withdrawn.size - 1].last = number
    } else {
      withdrawn.push(Range { first: number, last: number })
    }
  }

  used_in = @strips
    .flat_map(strip => @work(strip))
    .filter(range => range.render_id == render.id)
    .map(range => Place { shot_id: range.shot_id, frames: range.frames })
  Render { ..render, withdrawn, used_in }
}

data CharacterRange is Json { name: Text, version: Int, frames: Range }
data LayerRange is Json { name: Text, seconds_per_frame: Int, frames: Range, shows: List<Text>? }

data Outline is Json {
  name: Text,
  revision: Int,
  frame_count: Int,
  camera: Camera,
  characters: List<CharacterRange>,
  layers: List<LayerRange>,
}

fn Strip.outline(self) -> Outline {
  Outline {
    name: @name,
    revision: @revision,
    frame_count: @pictures.size,
    camera: @camera,
    characters: characters.flat_map(name => {
      @runs((picture, _) => picture.cast.get(name))
        .map(((frames, version)) => CharacterRange { name, version, frames })
    }),
    layers: layers.flat_map(name => {
      @runs((picture, _) => (try picture.seconds.get(name), copy picture.shows.get(name)))
        .map(((frames, (seconds_per_frame, shows))) => LayerRange {
          name,
          seconds_per_frame,
          frames,
          shows,
        })
    }),
  }
}

// ## Comparing

// The pages are short, so that most lists of work take several.
fn Model.list<T: Json + Owned>(self, path: Str, from: Str = "") -> List<T> {
  var items = List<T>(), after: Text = from
  loop {
    page = json.parse(@server.get("{path}?limit=12&after={after}").body)
    items.append(page.at("items").decode<List<T>>())
    after = page.at("next").opt_text() else return items
  }
}

pub fn Model.compare(self) {
  work = @strips.flat_map(strip => @work(strip))
  expect @list<Work>("/jobs") == work.filter(range => range.state == "queued")
  expect @list<Totals>("/sequences") == [1, 2].map(id => @totals(id, @strips_of(id)))
  for id in [1, 2] { @compare_sequence(id) }

  for id, render in @renders {
    expect json.decode<Render>(@server.get("/renders/{id}").body) == @shown(render)
  }
}

fn Model.strips_of(self, sequence_id: Int) -> List<Strip> {
  @strips.filter(strip => strip.sequence_id == sequence_id)
}

fn Model.compare_sequence(self, id: Int) {
  (path, strips) = ("/sequences/{id}", @strips_of(id))
  missing = strips.flat_map(strip => @work(strip)).filter(range => range.state != "finished")
  notes = @notes.filter(entry => entry.0 == id).map(entry => @placed(entry.1))
  expect json.decode<Totals>(@server.get(path).body) == @totals(id, strips)
  expect @list<Totals>("{path}/shots") == strips.map(strip => @totals(strip.id, [strip]))
  expect @list<Work>("{path}/missing") == missing
  expect @list<Note>("{path}/notes") == notes

  for strip in strips {
    expect json.decode<Outline>(@server.get("/shots/{strip.id}").body) == strip.outline()
    expect @list<Work>("/shots/{strip.id}/frames") == @work(strip)
    expect @list<Note>("/shots/{strip.id}/notes")
      == notes.filter(note => note.now_on.any(place => place.shot_id == strip.id))
  }
}

// ## Paging

// A reader who has had the first page of a list. `listed` is all that the list had then.
data Reader { path: Text, listed: List<json.Tree>, seen: List<json.Tree>, next: Text }

// Returns none if the first page is the only one.
fn Model.start_reading(edit self, path: Str) -> Reader? {
  listed = @list<json.Tree>(path)
  if listed.size < 2 { return none }
  page = json.parse(@server.get("{path}?limit={1 + @dice.below(listed.size - 1)}").body)
  seen = page.at("items").decode<List<json.Tree>>()
  Reader { path, listed, seen, next: page.at("next").text() }
}

fn Model.paths_of_lists(self) -> List<Text> {
  var paths: List<Text> = ["/jobs", "/sequences"]
  for name in ["shots", "missing", "notes"] { paths.push("/sequences/1/{name}") }
  for strip in @strips {
    paths.extend(["/shots/{strip.id}/frames", "/shots/{strip.id}/notes"])
  }

  paths
}

// Takes a step while each list is half read. Whatever the step leaves alone has to be read once.
pub fn Model.step_between_pages(edit self) {
  var readers = List<Reader>()
  for path in @paths_of_lists() { readers.push(@start_reading(path) else continue) }

  @step()
  for reader in readers {
    if not @paths_of_lists().has(reader.path) { continue }  // Its shot has been joined to another.
    listed = @list<json.Tree>(reader.path)
    seen = reader.seen + @list<json.Tree>(reader.path, from: reader.next)
    expect seen.filter(item => reader.listed.has(item) and listed.has(item))
      == reader.listed.filter(item => listed.has(item))
  }
}
