// New sequences and shots, and the work that they need.
import server/scenarios { anonymous }
import /src/main { with_server }
import ./support/client { Client, admin }
import ./support/replies { lines_at, refusal, work, work_left }
import ./support/setups { background, chase, renamed, with_shots }

with main

test "a sequence needs a token and a name of its own" {
  with_server(() => {
    expect Client { http: anonymous() }.add_sequence("chase").status() == 401
    expect admin().add_sequence("chase").body == `{"id":1,"name":"chase"}`
    expect admin().add_sequence("chase").status() == 409
    expect admin().add_sequence("").status() == 400
  })
}

test "a new shot reads back, and its ranges default to all of it" {
  with_shots([chase], () => {
    shot = admin().get("/shots/1")
    expect shot.json_at("camera") == `{"name":"wide","version":1}`
    expect shot.json_at("characters.1")
      == `{"name":"owl","version":1,"frames":{"first":41,"last":100}}`
    expect shot.json_at("layers.0.frames") == `{"first":1,"last":100}`
    expect admin().get("/shots/2").status() == 404
  })
}

test "a shot that contradicts itself or reuses a name is refused" {
  with_shots([chase], () => {
    for (body, expected) in [
      (chase.replace(`"last":100`, `"last":101`), "422 outside_shot"),
      (chase.replace("dust", "beauty"), "422 overlap"),
      (
        chase.replace("owl", "fox").replace(`41,"last":100`, `61,"last":100`),
        "422 version_conflict",
      ),
      (chase.replace("wide", "close"), "409 name_taken"),
    ] {
      expect refusal(admin().add_shot(body)) == expected
    }

    expect admin().add_shot(chase.replace("41", "61")).status() == 400
    expect admin().add_shot(chase, sequence_id: 2).status() == 404
  })
}

test "all of a new shot's needed frames are queued" {
  with_shots([chase], () => {
    for path in ["/jobs", "/sequences/1/missing", "/shots/1/frames"] {
      expect work(path) == ["010 beauty 1-100 queued", "010 dust 41-60 queued"]
    }

    next = admin().get("/jobs?limit=1").text_at("next")
    expect admin().get("/jobs?after={next}").json_at("items.0.machine_hours") == "0.50"

    _ = admin().add_sequence("feast")
    expect work("/sequences/2/missing").is_empty()
  })
}

test "each sequence has its own missing frames and machine hours" {
  with_shots([chase, renamed(chase, "020").replace("360", "1")], () => {
    _ = admin().add_sequence("feast")

    forest =
      `{"id":1,"name":"forest","needed_frames":240,"missing_frames":240,"machine_hours":11.03}`
    feast = `{"id":2,"name":"feast","needed_frames":0,"missing_frames":0,"machine_hours":0.00}`
    expect admin().get("/sequences/1").body == forest
    expect admin().get("/sequences").json_at("items") == "[{forest},{feast}]"

    first = admin().get("/sequences/1/shots?limit=1")
    expect first.json_at("items.0.machine_hours") == "10.50"
    expect admin().get("/sequences/1/shots?after={first.text_at("next")}").text_at("items.0.name")
      == "020"
    expect admin().get("/sequences/3/shots").status() == 404
  })
}

test "a sequence's seconds are added up before they're rounded to hours" {
  quick = background.replace("100", "1").replace("360", "12")
  with_shots([quick, renamed(quick, "020"), renamed(quick, "030")], () => {
    shots = admin().get("/sequences/1/shots")
    expect lines_at(shots, "items", item => shots.json_at("{item}.machine_hours"))
      == ["0.01", "0.01", "0.01"]
    expect work_left() == "3 frames, 0.01 hours"
  })
}
