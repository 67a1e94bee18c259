// The shots and the starting points that several files of tests share.
import /src/main { with_server }
import ./client { admin, shot }
import ./replies { id_and_frames }

// A fox is chased off by an owl, and there's dust while both are on screen.
pub const chase: Str = `
  {"name":"010","frame_count":100,"camera":{"name":"wide","version":1},
  "characters":[{"name":"fox","version":3,"frames":{"first":1,"last":60}},
    {"name":"owl","version":1,"frames":{"first":41,"last":100}}],
  "layers":[{"name":"beauty","seconds_per_frame":360},
    {"name":"dust","seconds_per_frame":90,"frames":{"first":41,"last":60}}]}
  `

// The chase, with a background that shows nobody, the fox's fur, and everyone's shadow.
pub const layered: Str = `
  {"name":"010","frame_count":100,"camera":{"name":"wide","version":1},
  "characters":[{"name":"fox","version":3,"frames":{"first":1,"last":60}},
    {"name":"owl","version":1,"frames":{"first":41,"last":100}}],
  "layers":[{"name":"bg","seconds_per_frame":1800,"shows":[]},
    {"name":"fur","seconds_per_frame":360,"shows":["fox"]},
    {"name":"shadow","seconds_per_frame":36}]}
  `

// One layer, and nobody in it.
pub const background: Str = `
  {"name":"010","frame_count":100,"camera":{"name":"wide","version":1},
  "characters":[],"layers":[{"name":"bg","seconds_per_frame":360}]}
  `

// Each of the shots here is named 010.
pub fn renamed(body: Str, name: Str) -> Text { body.replace("010", name) }

// Starts with sequence 1, "forest", which has these shots. Their ids count from 1.
pub fn with_shots(shots: [Str], scene: fn()) {
  with_server(() => {
    expect admin().add_sequence("forest").status() == 201
    for body in shots { expect admin().add_shot(body).status() == 201 }
    scene()
  })
}

// Render 1 took frames 1 to 40 of the background, and has been canceled.
pub fn with_canceled_render(scene: fn()) {
  with_shots([background], () => {
    expect id_and_frames(admin().start(max_frames: 40)) == "#1 1-40"
    expect admin().cancel(1).text_at("state") == "canceled"
    scene()
  })
}

// Render 1 has finished all of the chase's dust, which is 41-50 of shot 1 and 1-10 of shot 2.
pub fn with_dust_in_two_shots(scene: fn()) {
  with_shots([chase], () => {
    _ = admin().start_and_finish(layer: "dust")
    _ = admin().split(shot(1), at: 51, "015")
    scene()
  })
}

// One of each GET that any role may send, once there's a shot and a render.
pub const readable_paths: List<Text> = [
  "/jobs", "/sequences", "/sequences/1", "/sequences/1/shots", "/sequences/1/missing",
  "/sequences/1/notes", "/shots/1", "/shots/1/frames", "/shots/1/notes", "/renders/1",
]
