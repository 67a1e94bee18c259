// A render that's finished after it was canceled, and which of two renders then has a frame.
import /src/main
import ./support/client { add_account, admin, camera, shot }
import ./support/replies { id_and_frames, refusal, used_in, work, work_left }
import ./support/setups { with_canceled_render }

with main

test "a canceled render counts once it's finished, which changes no revision" {
  with_canceled_render(() => {
    expect used_in(admin().get("/renders/1")).is_empty()
    expect work("/jobs") == ["010 bg 1-100 queued"]

    render = admin().finish(1)
    expect (render.status(), render.text_at("state")) == (200, "finished")
    expect used_in(render) == ["shot 1 1-40"]
    expect work("/jobs") == ["010 bg 41-100 queued"]
    expect work_left() == "60 frames, 6.00 hours"
    expect admin().get("/shots/1").int_at("revision") == 1
  })
}

test "a late finish is final, and so is its output" {
  with_canceled_render(() => {
    expect admin().finish(1, output: "a").status() == 200
    expect refusal(admin().finish(1, output: "z")) == "409 already_finished"
    expect refusal(admin().cancel(1)) == "409 already_finished"
    expect admin().get("/renders/1").text_at("output") == "a"
  })
}

test "a late finish takes the same body and roles as any other" {
  with_canceled_render(() => {
    expect admin().finish(1, output: "").status() == 400
    expect add_account("reviewer").finish(1).status() == 403
    expect admin().get("/renders/1").text_at("state") == "canceled"
    expect add_account("farm").finish(1, output: "f").text_at("output") == "f"
  })
}

// ## Across recuts

test "a late finish lands on the pictures that it drew, whatever was recut since its cancel" {
  with_canceled_render(() => {
    _ = admin().split(shot(1), at: 21, "015")
    _ = admin().trim(shot(2), keep: (6, 80))
    _ = admin().trim(shot(1, revision: 2), keep: (11, 20))
    _ = admin().join(shot(1, revision: 3), shot(2, revision: 2))
    _ = admin().split(shot(1, revision: 4), at: 21, "017", camera("wide", 2))

    expect admin().finish(1).status() == 200
    expect work("/shots/1/frames")
      == ["010 bg 1-10 finished #1 11-20", "010 bg 11-20 finished #1 26-35"]
    expect work("/shots/3/frames") == ["017 bg 1-65 queued"]

    _ = admin().set_versions(shot(3), camera("wide", 1))
    expect work("/shots/3/frames") == ["017 bg 1-5 finished #1 36-40", "017 bg 6-65 queued"]
  })
}

test "a late finish is accepted even if all of its pictures are trimmed away" {
  with_canceled_render(() => {
    _ = admin().trim(shot(1), keep: (41, 100))
    expect admin().finish(1).text_at("state") == "finished"
    expect work("/shots/1/frames") == ["010 bg 1-60 queued"]
  })
}

// ## Two renders of one frame

test "a late finish takes frames from a running render, but not from a finished one" {
  with_canceled_render(() => {
    _ = admin().finish(1)
    expect id_and_frames(admin().start(max_frames: 30)) == "#2 41-70"
    expect admin().cancel(2).status() == 200
    expect refusal(admin().cancel(2)) == "409 already_canceled"
    expect id_and_frames(admin().start(max_frames: 10)) == "#3 41-50"
    expect admin().finish(3).status() == 200
    expect id_and_frames(admin().start(max_frames: 10)) == "#4 51-60"

    expect admin().finish(2).status() == 200
    expect work("/shots/1/frames")[1..] == [
      "010 bg 41-50 finished #3 41-50",
      "010 bg 51-70 finished #2 51-70",
      "010 bg 71-100 queued",
    ]

    expect work("/jobs") == ["010 bg 71-100 queued"]
    expect work_left() == "30 frames, 3.00 hours"
  })
}

test "a render that has lost all of its frames to a late finish runs on, and can be finished" {
  with_canceled_render(() => {
    expect id_and_frames(admin().start(max_frames: 10)) == "#2 1-10"
    _ = admin().finish(1)
    running = admin().get("/renders/2")
    expect running.text_at("state") == "rendering"
    expect used_in(running).is_empty()

    finished = admin().finish(2)
    expect finished.status() == 200
    expect used_in(finished).is_empty()
  })
}

test "a render that has lost some frames to a late finish gives up or finishes only the rest" {
  with_canceled_render(() => {
    expect id_and_frames(admin().start()) == "#2 1-100"
    expect admin().finish(1).status() == 200
    expect work("/shots/1/frames")
      == ["010 bg 1-40 finished #1 1-40", "010 bg 41-100 rendering #2 41-100"]
    expect work("/jobs").is_empty()
    expect work_left() == "60 frames, 6.00 hours"

    expect admin().cancel(2).status() == 200
    expect work("/jobs") == ["010 bg 41-100 queued"]

    expect used_in(admin().finish(2)) == ["shot 1 41-100"]
    expect work_left() == "0 frames, 0.00 hours"
  })
}

test "the first render to be finished stays in use through recuts, whichever was started first" {
  with_canceled_render(() => {
    expect id_and_frames(admin().start(max_frames: 40)) == "#2 1-40"
    (first, second) = each((1, 2), (2, 1))
    for id in [first, second] { expect admin().finish(id).status() == 200 }

    _ = admin().split(shot(1), at: 21, "015")
    _ = admin().join(shot(1, revision: 2), shot(2))
    expect work("/shots/1/frames") == ["010 bg 1-40 finished #{first} 1-40", "010 bg 41-100 queued"]
  })
}

test "a withdrawn frame comes from another usable render, and is queued only if there's none" {
  with_canceled_render(() => {
    expect id_and_frames(admin().start(max_frames: 40)) == "#2 1-40"
    _ = admin().finish(1)
    expect admin().withdraw(1, (31, 40)).status() == 200
    expect work("/shots/1/frames")[..2]
      == ["010 bg 1-30 finished #1 1-30", "010 bg 31-40 rendering #2 31-40"]

    _ = admin().finish(2)
    _ = admin().withdraw(2, (1, 35))
    expect work("/shots/1/frames")[..3]
      == ["010 bg 1-30 finished #1 1-30", "010 bg 31-35 queued", "010 bg 36-40 finished #2 36-40"]
  })
}

test "a frame that's withdrawn after its late finish is queued again" {
  with_canceled_render(() => {
    _ = admin().finish(1)
    expect admin().withdraw(1, (30, 30)).status() == 200
    expect work("/jobs") == ["010 bg 30-30 queued", "010 bg 41-100 queued"]
  })
}

test "frames go back to a render that was used nowhere, unless its machine has canceled it" {
  with_canceled_render(() => {
    expect id_and_frames(admin().start(max_frames: 40)) == "#2 1-40"
    is_by_camera = each(false, true)
    displaced = if is_by_camera {
      admin().set_versions(shot(1), camera("wide", 2))
    } else {
      admin().finish(1)
    }

    expect displaced.status() == 200
    expect used_in(admin().get("/renders/2")).is_empty()

    has_canceled = each(true, false)
    if has_canceled { expect admin().cancel(2).status() == 200 }

    undone = if is_by_camera {
      admin().set_versions(shot(1, revision: 2), camera("wide", 1))
    } else {
      admin().withdraw(1)
    }

    expect undone.status() == 200
    if not has_canceled {
      expect work("/shots/1/frames") == ["010 bg 1-40 rendering #2 1-40", "010 bg 41-100 queued"]
      expect admin().cancel(2).status() == 200
    }

    expect id_and_frames(admin().start(max_frames: 40)) == "#3 1-40"
  })
}
