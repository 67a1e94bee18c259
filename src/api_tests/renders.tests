// Starting, finishing and canceling renders, and what recuts do to them.
import server/test_db
import /src/main
import ./support/client { admin, camera, character, shot }
import ./support/replies { cut_of, id_and_frames, range_at, refusal, used_in, work, work_left }
import ./support/setups { background, chase, renamed, with_shots }

with main

// ## Starting

test "a render stops where the cast changes, and is missing until it's finished" {
  with_shots([chase], () => {
    render = admin().start()
    expect range_at(render, "frames") == "1-40"
    expect render.json_at("ingredients.characters") == `[{"name":"fox","version":3}]`
    expect range_at(admin().start(layer: "dust", max_frames: 5), "frames") == "41-45"
    expect refusal(admin().start(shot_id: 2)) == "404 no_job"
    expect work_left() == "120 frames, 10.50 hours"

    _ = admin().finish(1)
    expect work_left() == "80 frames, 6.50 hours"
    expect work("/sequences/1/missing")
      == ["010 beauty 41-100 queued", "010 dust 41-45 rendering #2 41-45", "010 dust 46-60 queued"]
    expect work("/jobs") == ["010 beauty 41-100 queued", "010 dust 46-60 queued"]
  })
}

test "frames of different costs stay separate jobs after a join, and a render takes one job" {
  with_shots([chase, renamed(chase, "020").replace("360", "720")], () => {
    _ = admin().trim(shot(1), keep: (1, 10))
    _ = admin().join(shot(1, revision: 2), shot(2))
    expect work("/jobs")[..2] == ["010 beauty 1-10 queued", "010 beauty 11-110 queued"]
    expect range_at(admin().start(), "frames") == "1-10"
  })
}

test "a character who's listed for two ranges that meet is on screen without a break" {
  fox_twice = chase.replace(
    `"owl","version":1,"frames":{"first":41`,
    `"fox","version":3,"frames":{"first":61`,
  )
  with_shots([chase, renamed(fox_twice, "020")], () => {
    expect range_at(admin().start(shot_id: 2), "frames") == "1-100"
  })
}

test "renders from the same ingredients share one copy of them" {
  with_shots([chase], () => {
    for _ in 0..3 { _ = admin().start(max_frames: 20) }
    expect test_db.rows("select id from recipe").size == 2
  })
}

test "an idempotency key gives its first reply again, and is refused with another body" {
  with_shots([background], () => {
    farm = admin().with_key("start")
    first_reply = farm.start(max_frames: 10)
    expect id_and_frames(first_reply) == "#1 1-10"

    expect refusal(farm.start(max_frames: 20)) == "409 key_reused"
    expect work("/jobs") == ["010 bg 11-100 queued"]
    expect farm.start(max_frames: 10).body == first_reply.body
  })
}

// ## Across recuts

test "a render that ends after a split and a trim lands on the pictures that it drew" {
  with_shots([chase], () => {
    _ = admin().start()
    _ = admin().split(shot(1), at: 21, "015")
    _ = admin().trim(shot(2), keep: (6, 80))
    expect admin().finish(1).json_at("used_in.1") == `{"shot_id":2,"frames":{"first":1,"last":15}}`

    expect work("/shots/1/frames") == ["010 beauty 1-20 finished #1 1-20"]
    expect work("/shots/2/frames")[0] == "015 beauty 1-15 finished #1 26-40"
    expect admin().get("/shots/2/frames").text_at("items.0.output") == "r1.####.exr"
  })
}

test "a render of an old version counts only if the shot goes back to it" {
  with_shots([chase], () => {
    _ = admin().start()
    _ = admin().set_versions(shot(1), character("fox", 4))
    expect used_in(admin().finish(1)).is_empty()
    expect work("/shots/1/frames")[0] == "010 beauty 1-100 queued"

    _ = admin().set_versions(shot(1, revision: 2), character("fox", 3))
    expect work("/shots/1/frames")[0] == "010 beauty 1-40 finished #1 1-40"
  })
}

test "a split that gives the second shot a new camera keeps the first shot's frames" {
  with_shots([chase], () => {
    _ = admin().start_and_finish()
    halves = admin().split(shot(1), at: 21, "015", camera("close", 1))
    expect halves.text_at("head.camera.name") == "wide"
    expect work("/sequences/1/missing") == ["015 beauty 1-80 queued", "015 dust 21-40 queued"]
  })
}

test "a render shows the cut that it was started on, even once its shot is joined away" {
  with_shots([chase], () => {
    _ = admin().split(shot(1), at: 51, "015")
    _ = admin().trim(shot(2), keep: (3, 50))
    _ = admin().trim(shot(2, revision: 2), keep: (3, 48))
    farm = admin().with_key("start")
    started_on = "sequence 1 shot 2 revision 3 1-6"
    expect cut_of(farm.start(shot_id: 2)) == started_on

    expect admin().join(shot(1, revision: 2), shot(2, revision: 3)).status() == 200
    expect used_in(admin().get("/renders/1")) == ["shot 1 51-56"]
    expect cut_of(farm.start(shot_id: 2)) == started_on
    expect cut_of(admin().get("/renders/1")) == started_on
    expect cut_of(admin().finish(1)) == started_on
    expect cut_of(admin().get("/renders/1")) == started_on
  })
}

// ## Canceling

test "a canceled render's frames rejoin their job until it's finished, and a finish is final" {
  with_shots([chase], () => {
    _ = admin().start()
    expect admin().cancel(1).text_at("state") == "canceled"
    expect refusal(admin().cancel(1)) == "409 already_canceled"
    expect work("/jobs")[0] == "010 beauty 1-100 queued"

    expect admin().finish(1).text_at("state") == "finished"
    expect work("/jobs")[0] == "010 beauty 41-100 queued"

    _ = admin().start_and_finish()
    for id in [1, 2] {
      expect refusal(admin().finish(id)) == "409 already_finished"
      expect refusal(admin().cancel(id)) == "409 already_finished"
    }
  })
}

test "a canceled render is remembered through a recut, and still counts for nothing" {
  with_shots([chase], () => {
    _ = admin().start()
    _ = admin().cancel(1)
    _ = admin().split(shot(1), at: 21, "015")
    expect test_db.rows("select shot_id from placement where render_id = 1").size == 2
    expect used_in(admin().get("/renders/1")).is_empty()
    expect work("/jobs")
      == ["010 beauty 1-20 queued", "015 beauty 1-80 queued", "015 dust 21-40 queued"]
  })
}

test "a cancel ignores its body, and cancels the whole render" {
  with_shots([background], () => {
    expect id_and_frames(admin().start()) == "#1 1-100"
    render = admin().post("/renders/1/cancel", `{"frames":{"first":1,"last":2}}`)
    expect (render.status(), render.text_at("state")) == (200, "canceled")
    expect work("/shots/1/frames") == ["010 bg 1-100 queued"]
  })
}
