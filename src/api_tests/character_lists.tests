// The lists that say which characters a layer shows.
import /src/main
import ./support/client { add_account, admin, character, shot }
import ./support/replies { drawing, layers_of, places_of_note, refusal, used_in, work, work_left }
import ./support/setups { chase, layered, renamed, with_shots }

with main

// ## In a new shot

test "a new shot's lists are shown in order, and ranges are one only if their lists are the same" {
  with_shots([layered], () => {
    added = admin().add_shot(`
      {"name":"020","frame_count":5,"camera":{"name":"wide","version":1},
      "characters":[{"name":"fox","version":3},{"name":"Owl","version":1}],
      "layers":[
        {"name":"bg","seconds_per_frame":9,"frames":{"first":1,"last":1},"shows":["fox","Owl"]},
        {"name":"bg","seconds_per_frame":9,"frames":{"first":2,"last":2},"shows":["Owl","fox","Owl"]},
        {"name":"bg","seconds_per_frame":9,"frames":{"first":3,"last":3},"shows":null},
        {"name":"bg","seconds_per_frame":9,"frames":{"first":4,"last":4}},
        {"name":"bg","seconds_per_frame":9,"frames":{"first":5,"last":5},"shows":[]}]}
      `)

    expect layers_of(added) == ["bg 1-2 [Owl,fox]", "bg 3-4", "bg 5-5 []"]
    expect admin().get("/shots/2").body == added.body
    expect work("/shots/2/frames") == ["020 bg 1-5 queued"]
    expect drawing(admin().start(shot_id: 2)) == "bg 1-4 [Owl 1, fox 3]"
  })
}

test "a new shot's list may name only its own characters" {
  with_shots([layered], () => {
    before = work("/jobs")
    body = renamed(layered, "020").replace(`["fox"]`, each(`["fxo"]`, `["Fox"]`, `["fox","wide"]`))
    expect refusal(admin().add_shot(body)) == "422 unknown_character"
    expect admin().get("/sequences/1/shots").int_at("items.size") == 1
    expect work("/jobs") == before
  })
}

test "odd names in a list survive the database and its checks" {
  with_shots([layered], () => {
    odd = each("NULL", "fox ", "a,b", "\{owl}", `\"f\\ox'`, "狐")
    added = admin().add_shot(renamed(layered, "020").replace("fox", odd))
    expect added.json_at("layers.1.shows") == "[\"{odd}\"]"
    render = admin().start(shot_id: 2, layer: "fur")
    expect render.json_at("ingredients.characters.0.name") == "\"{odd}\""
  })
}

// ## Renders and versions

// The whole shot has been finished by these renders, whose ids count from 1.
fn with_finished_layers(scene: fn()) {
  with_shots([layered], () => {
    expect work_left() == "300 frames, 61.00 hours"
    expect List.filled_by(6, _ => drawing(admin().start())) == [
      "bg 1-100 []",
      "fur 1-60 [fox 3]",
      "fur 61-100 []",
      "shadow 1-40 [fox 3]",
      "shadow 41-60 [fox 3, owl 1]",
      "shadow 61-100 [owl 1]",
    ]

    expect refusal(admin().start()) == "404 no_job"
    for id in 1..=6 { expect admin().finish(id).status() == 200 }
    scene()
  })
}

test "a character's new version spoils only the frames that show that character" {
  with_finished_layers(() => {
    expect admin().set_versions(shot(1), character("fox", 4)).status() == 200
    expect work("/jobs") == ["010 fur 1-60 queued", "010 shadow 1-60 queued"]
    expect work_left() == "120 frames, 6.60 hours"

    expect admin().set_versions(shot(1, revision: 2), character("fox", 3)).status() == 200
    expect work_left() == "0 frames, 0.00 hours"
  })
}

test "lists outlast a split and a join, so a new version there spoils only what shows it" {
  with_finished_layers(() => {
    expect admin().split(shot(1), at: 71, "015", character("owl", 2)).status() == 200
    expect work("/jobs") == ["015 shadow 1-30 queued"]
    expect work_left() == "30 frames, 0.30 hours"
    expect layers_of(admin().get("/shots/2"))[1] == "fur 1-30 [fox]"
    expect work("/shots/2/frames")[1] == "015 fur 1-30 finished #3 71-100"

    joined = admin().join(shot(1, revision: 2), shot(2), character("owl", 1))
    expect layers_of(joined) == ["bg 1-100 []", "fur 1-100 [fox]", "shadow 1-100"]
    expect work_left() == "0 frames, 0.00 hours"
  })
}

test "a join needn't settle differing lists, and each frame keeps its own" {
  with_finished_layers(() => {
    _ = admin().set_shows(shot(1), "bg", ["fox"], (51, 80))
    _ = admin().add_shot(`
      {"name":"020","frame_count":10,"camera":{"name":"wide","version":1},
      "characters":[{"name":"fox","version":3}],"layers":[{"name":"bg","seconds_per_frame":1800}]}
      `)
    for shot_id in [1, 2] { _ = admin().start_and_finish(shot_id) }

    joined = admin().join(shot(1, revision: 2), shot(2))
    expect layers_of(joined)[..4] == ["bg 1-50 []", "bg 51-80 [fox]", "bg 81-100 []", "bg 101-110"]
    expect work("/sequences/1/missing").is_empty()

    expect admin().set_versions(shot(1, revision: 3), character("fox", 4)).status() == 200
    expect work("/jobs") == [
      "010 bg 51-60 queued",
      "010 bg 101-110 queued",
      "010 fur 1-60 queued",
      "010 shadow 1-60 queued",
    ]

    expect work_left() == "140 frames, 16.60 hours"
  })
}

// ## A new list

test "a new list queues just the frames whose ingredients it changes" {
  with_finished_layers(() => {
    changed = admin().set_shows(shot(1), "bg", ["fox"], (51, 80))
    expect (changed.status(), changed.int_at("revision")) == (200, 2)
    expect layers_of(changed)[..3] == ["bg 1-50 []", "bg 51-80 [fox]", "bg 81-100 []"]
    expect work("/jobs") == ["010 bg 51-60 queued"]
    expect work_left() == "10 frames, 5.00 hours"
    expect drawing(admin().start()) == "bg 51-60 [fox 3]"
  })
}

test "a render that a list has left unused counts again when it fits, apart from what's withdrawn" {
  with_finished_layers(() => {
    _ = admin().set_shows(shot(1), "bg", ["fox"], (51, 80))
    _ = admin().start()
    _ = admin().set_shows(shot(1, revision: 2), "bg", [])
    expect work_left() == "0 frames, 0.00 hours"
    expect used_in(admin().get("/renders/7")).is_empty()
    expect (admin().finish(7).status(), admin().withdraw(7, (55, 55)).status()) == (200, 200)

    _ = admin().set_shows(shot(1, revision: 3), "bg", ["fox"], (51, 80))
    expect work("/jobs") == ["010 bg 55-55 queued"]
    expect used_in(admin().get("/renders/7")) == ["shot 1 51-54", "shot 1 56-60"]
    expect used_in(admin().get("/renders/1")) == ["shot 1 1-50", "shot 1 61-100"]
  })
}

test "a name that's repeated in a new list counts once, and no list or null means everyone" {
  with_finished_layers(() => {
    expect layers_of(admin().set_shows(shot(1), "shadow", ["owl", "owl"]))[2]
      == "shadow 1-100 [owl]"
    expect work("/jobs") == ["010 shadow 1-60 queued"]
    expect work_left() == "60 frames, 0.60 hours"
    expect drawing(admin().start(layer: "shadow")) == "shadow 1-40 []"

    body = each(`{"revision":2,"layer":"shadow"}`, `{"revision":2,"layer":"shadow","shows":null}`)
    expect layers_of(admin().post("/shots/1/shows", body))[2] == "shadow 1-100"
    expect work("/sequences/1/missing").is_empty()
    expect used_in(admin().get("/renders/7")).is_empty()
  })
}

test "a new list leaves notes and estimates alone, and a render that still fits goes on" {
  with_shots([chase], () => {
    _ = admin().add_note(shot(1), (45, 55))
    _ = admin().start()
    totals = admin().get("/sequences/1").body

    _ = admin().set_shows(shot(1), "beauty", ["fox"])
    changed = admin().set_shows(shot(1, revision: 2), "dust", ["owl"], (1, 50))
    expect changed.int_at("revision") == 3
    expect layers_of(changed) == ["beauty 1-100 [fox]", "dust 41-50 [owl]", "dust 51-60"]
    expect work("/shots/1/frames")
      == ["010 beauty 1-40 rendering #1 1-40", "010 beauty 41-100 queued", "010 dust 41-60 queued"]
    expect admin().get("/sequences/1").body == totals
    expect places_of_note() == ["shot 1 45-55"]
  })
}

test "a list keeps the name of someone who's trimmed away, but a new list can't have it" {
  with_shots([layered], () => {
    expect layers_of(admin().trim(shot(1), keep: (61, 100)))
      == ["bg 1-40 []", "fur 1-40 [fox]", "shadow 1-40"]

    trimmed = shot(1, revision: 2)
    expect refusal(admin().set_shows(trimmed, "fur", ["fox"])) == "422 unknown_character"
    expect layers_of(admin().set_shows(trimmed, "fur", ["owl"], (2, 40)))[1..3]
      == ["fur 1-1 [fox]", "fur 2-40 [owl]"]
  })
}

test "a refused list changes nothing" {
  with_shots([chase], () => {
    _ = admin().start_and_finish()
    before = (admin().get("/shots/1").body, work("/jobs"))
    for frames in [(100, 101), (0, 1), (1, 20_001), (Int.min_value(), Int.max_value())] {
      expect refusal(admin().set_shows(shot(1), "beauty", [], frames)) == "422 outside_shot"
    }

    expect refusal(admin().set_shows(shot(1), "dust", [], (61, 100))) == "422 layer_not_needed"
    expect refusal(admin().set_shows(shot(1), "Dust", [])) == "422 layer_not_needed"
    expect refusal(admin().set_shows(shot(1), "dust", ["fox", "cat"])) == "422 unknown_character"
    for revision in [0, 2] {
      expect refusal(admin().set_shows(shot(1, revision), "beauty", [])) == "409 stale_revision"
      expect refusal(admin().set_shows(shot(1, revision), "rain", [], (0, 1)))
        == "409 stale_revision"
    }

    expect admin().set_shows(shot(2), "dust", []).status() == 404
    expect admin().set_shows(shot(1), "dust", [], (50, 49)).status() == 400
    for role in ["reviewer", "farm"] {
      expect add_account(role).set_shows(shot(1), "beauty", []).status() == 403
    }

    // A slip in the body mustn't be taken for everyone.
    expect admin().post("/shots/1/shows", `{"revision":1,"layer":"dust","show":[]}`).status() == 400
    expect (admin().get("/shots/1").body, work("/jobs")) == before
  })
}

test "a new list may leave up to 200 ranges of layers, counted after they're healed" {
  others = List.filled_by(196, at => "\{\"name\":\"{at}\",\"seconds_per_frame\":1},").join("")
  with_shots([chase.replace(`"layers":[`, `"layers":[` + others)], () => {
    for (revision, frames) in [(1, (11, 20)), (2, (21, 30))] {
      expect admin().set_shows(shot(1, revision), "beauty", [], frames).int_at("layers.size") == 200
    }

    before = admin().get("/shots/1").body
    expect refusal(admin().set_shows(shot(1, revision: 3), "beauty", [], (100, 100)))
      == "422 over_quota"
    expect admin().get("/shots/1").body == before
  })
}
