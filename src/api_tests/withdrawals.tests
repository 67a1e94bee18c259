// Taking a render's bad frames out of use.
import /src/main
import ./support/client { add_account, admin, character, shot }
import ./support/replies { cut_of, id_and_frames, refusal, used_in, withdrawn, work, work_left }
import ./support/setups { background, chase, renamed, with_shots }

with main

test "withdrawn frames are queued again, and shown in order, with those that meet merged" {
  with_shots([chase], () => {
    expect withdrawn(admin().start()).is_empty()
    _ = admin().finish(1)
    for frames in [(40, 40), (10, 12), (1, 1), (12, 14), (3, 3), (15, 15), (11, 11)] {
      expect admin().withdraw(1, frames).status() == 200
    }

    expect withdrawn(admin().get("/renders/1")) == ["1-1", "3-3", "10-15", "40-40"]
    expect work("/jobs") == [
      "010 beauty 1-1 queued",
      "010 beauty 3-3 queued",
      "010 beauty 10-15 queued",
      "010 beauty 40-100 queued",
      "010 dust 41-60 queued",
    ]

    expect withdrawn(admin().withdraw(1)) == ["1-40"]
    expect work("/jobs") == ["010 beauty 1-100 queued", "010 dust 41-60 queued"]
  })
}

test "a refused withdrawal changes nothing" {
  with_shots([chase], () => {
    // Render 1 has finished frames 41 to 60. 2 is canceled and 3 is running, both on 1 to 40.
    _ = admin().start_and_finish(layer: "dust")
    _ = admin().start()
    _ = admin().cancel(2)
    _ = admin().start()
    before = (admin().get("/shots/1/frames").body, work_left())

    for frames in [(40, 41), (60, 61), (1, 20), (0, 50), (50, Int.max_value())] {
      expect refusal(admin().withdraw(1, frames)) == "422 outside_render"
    }

    for frames in [(1, 99), (39, 41)] {
      expect refusal(admin().withdraw(2, frames)) == "422 outside_render"
    }

    expect refusal(admin().withdraw(3)) == "409 not_finished"
    expect refusal(admin().withdraw(3, (1, 1))) == "409 not_finished"
    expect refusal(admin().withdraw(3, (1, 99))) == "409 not_finished"
    expect admin().withdraw(4, (1, 1)).status() == 404
    expect admin().withdraw(1, (50, 49)).status() == 400
    for role in ["editor", "reviewer", "farm"] {
      expect add_account(role).withdraw(1).status() == 403
    }

    // A slip in the body mustn't be taken for the whole render.
    for body in [`{"frame":{"first":50,"last":50}}`, `{"first":50,"last":50}`, `{"frames":{}}`] {
      expect admin().post("/renders/1/withdraw", body).status() == 400
    }

    expect (admin().get("/shots/1/frames").body, work_left()) == before
    for id in 1..=3 { expect withdrawn(admin().get("/renders/{id}")).is_empty() }
  })
}

// ## Replacing bad frames

// Render 1 has finished all 100 frames of a lone fox.
fn with_finished_fox(scene: fn()) {
  lone_fox = background.replace(`"characters":[]`, `"characters":[{"name":"fox","version":3}]`)
  with_shots([lone_fox], () => {
    expect id_and_frames(admin().start()) == "#1 1-100"
    _ = admin().finish(1, output: "a")
    scene()
  })
}

test "a withdrawal leaves a render finished, its other frames in use and the revision alone" {
  with_finished_fox(() => {
    render = admin().withdraw(1, (57, 58))
    expect (render.status(), render.text_at("state"), render.text_at("output"))
      == (200, "finished", "a")
    expect withdrawn(render) == ["57-58"]
    expect used_in(render) == ["shot 1 1-56", "shot 1 59-100"]
    expect work("/jobs") == ["010 bg 57-58 queued"]
    expect work_left() == "2 frames, 0.20 hours"
    expect admin().get("/shots/1").int_at("revision") == 1
  })
}

test "withdrawing frames again leaves their replacements alone" {
  with_finished_fox(() => {
    first_reply = admin().withdraw(1, (57, 58))
    expect id_and_frames(admin().start()) == "#2 57-58"
    _ = admin().finish(2, output: "b")

    expect admin().withdraw(1, (57, 58)).body == first_reply.body
    expect work_left() == "0 frames, 0.00 hours"
    expect work("/shots/1/frames")[1] == "010 bg 57-58 finished #2 57-58"
    expect admin().get("/shots/1/frames").text_at("items.1.output") == "b"
  })
}

// ## After a recut

// Render 2 has replaced render 1's frames 57 and 58. Then frames 1 to 10 were trimmed away, and the
// rest were split, so that 010 has the renders' frames 11 to 50, and 015 has 51 to 100.
fn with_recut_fox(scene: fn()) {
  with_finished_fox(() => {
    _ = admin().withdraw(1, (57, 58))
    _ = admin().start_and_finish()
    _ = admin().trim(shot(1), keep: (11, 100))
    _ = admin().split(shot(1, revision: 2), at: 41, "015")
    scene()
  })
}

test "a withdrawal finds its pictures after a trim and a split" {
  with_recut_fox(() => {
    render = admin().withdraw(1, (49, 56))
    expect work("/jobs") == ["010 bg 39-40 queued", "015 bg 1-6 queued"]
    expect work_left() == "8 frames, 0.80 hours"
    expect withdrawn(render) == ["49-58"]
    expect cut_of(render) == "sequence 1 shot 1 revision 1 1-100"

    // Their replacements are numbered as the shots are now.
    expect cut_of(admin().start()) == "sequence 1 shot 1 revision 3 39-40"
    expect cut_of(admin().start()) == "sequence 1 shot 2 revision 1 1-6"
  })
}

test "frames of an old version, and those that were trimmed away, can be withdrawn too" {
  with_recut_fox(() => {
    _ = admin().withdraw(1, (49, 56))
    _ = admin().set_versions(shot(2), character("fox", 4))
    for frames in [(100, 100), (1, 10)] { expect admin().withdraw(1, frames).status() == 200 }

    _ = admin().set_versions(shot(2, revision: 2), character("fox", 3))
    expect work("/jobs")[1..] == ["015 bg 1-6 queued", "015 bg 50-50 queued"]
    expect work("/shots/2/frames")[1] == "015 bg 7-8 finished #2 57-58"
    expect admin().get("/shots/2/frames").text_at("items.1.output") == "r2.####.exr"
    expect work_left() == "9 frames, 0.90 hours"
    expect withdrawn(admin().get("/renders/1")) == ["1-10", "49-58", "100-100"]
  })
}

test "with no range, a whole render is withdrawn, and its frames join the job beside them" {
  with_recut_fox(() => {
    _ = admin().withdraw(1, (49, 56))
    render = admin().withdraw(2)
    expect withdrawn(render) == ["57-58"]
    expect used_in(render).is_empty()
    expect work("/jobs") == ["010 bg 39-40 queued", "015 bg 1-8 queued"]
    expect work_left() == "10 frames, 1.00 hours"
  })
}

// ## Canceled renders

test "an empty body withdraws nothing, and frames of null withdraw the whole render" {
  with_shots([background], () => {
    _ = admin().start()
    _ = admin().cancel(1)
    expect admin().post("/renders/1/withdraw", "").status() == 400
    expect withdrawn(admin().get("/renders/1")).is_empty()

    render = admin().post("/renders/1/withdraw", `{"frames":null}`)
    expect render.status() == 200
    expect withdrawn(render) == ["1-100"]
  })
}

test "a canceled render can be withdrawn whole, and its finish then takes no frame" {
  with_shots([background], () => {
    expect id_and_frames(admin().start()) == "#1 1-100"
    _ = admin().cancel(1)
    canceled = admin().withdraw(1)
    expect (canceled.status(), canceled.text_at("state")) == (200, "canceled")
    expect withdrawn(canceled) == ["1-100"]

    expect id_and_frames(admin().start()) == "#2 1-100"
    expect refusal(admin().withdraw(2)) == "409 not_finished"
    finished = admin().finish(1)
    expect (finished.status(), finished.text_at("state")) == (200, "finished")
    expect used_in(finished).is_empty()
    expect work("/shots/1/frames") == ["010 bg 1-100 rendering #2 1-100"]

    _ = admin().finish(2)
    expect work("/shots/1/frames") == ["010 bg 1-100 finished #2 1-100"]
  })
}

test "the rest of a canceled render stays on its pictures, in both halves of a split" {
  with_shots([background, renamed(background, "020")], () => {
    _ = admin().start_and_finish()
    expect id_and_frames(admin().start()) == "#2 1-100"
    _ = admin().cancel(2)
    _ = admin().split(shot(2), at: 51, "025")
    expect refusal(admin().withdraw(2, (90, 101))) == "422 outside_render"
    expect admin().withdraw(2, (41, 60)).status() == 200
    expect work("/jobs") == ["020 bg 1-50 queued", "025 bg 1-50 queued"]

    expect used_in(admin().finish(2)) == ["shot 2 1-40", "shot 3 11-50"]
    expect work("/shots/3/frames") == ["025 bg 1-10 queued", "025 bg 11-50 finished #2 61-100"]
    expect work("/jobs") == ["020 bg 41-50 queued", "025 bg 1-10 queued"]
    expect work_left() == "20 frames, 2.00 hours"
  })
}
