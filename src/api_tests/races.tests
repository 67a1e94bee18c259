// Requests that are sent at the same time.
import tasks
import server/scenarios { Reply }
import /src/main
import ./support/client { admin, character, shot }
import ./support/replies {
  cut_of, drawing, id_and_frames, layers_of, places_of_note, range_at, refusal, used_in, withdrawn,
  work,
}
import ./support/setups {
  chase, layered, renamed, with_canceled_render, with_dust_in_two_shots, with_shots,
}

with main

// Sends two requests at once, with each of them in turn setting off first, and their tasks in many
// orders.
fn race(one: concurrent fn() -> Reply, other: concurrent fn() -> Reply) -> (Reply, Reply) {
  one_at = each(0, 1)
  replies = simulate(only: [], () => {
    tasks.map_index(2, at => if at == one_at { one() } else { other() })
  })

  (replies[one_at], replies[1 - one_at])
}

// ## Editors and reviewers

test "when two editors cut one shot at once, only one does" {
  with_shots([chase], () => {
    (one, other) =
      race(() => admin().split(shot(1), at: 51, "011"), () => admin().split(shot(1), at: 51, "012"))

    expect [one.status(), other.status()].sorted() == [200, 409]
    expect admin().get("/sequences/1").int_at("missing_frames") == 120
  })
}

test "a note that's written during a trim is on its own pictures, or is refused" {
  with_shots([chase], () => {
    (noted, trimmed) =
      race(() => admin().add_note(shot(1), (45, 55)), () => admin().trim(shot(1), keep: (41, 100)))

    expect trimmed.status() == 200
    if noted.status() == 201 {
      expect places_of_note() == ["shot 1 5-15"]
    } else {
      expect refusal(noted) == "409 stale_revision"
      expect admin().get("/sequences/1/notes").int_at("items.size") == 0
    }
  })
}

test "a list that's set during a trim is on its own pictures, and one of the two is refused" {
  with_shots([layered], () => {
    (listed, trimmed) = race(
      () => admin().set_shows(shot(1), "bg", ["fox"], (1, 50)),
      () => admin().trim(shot(1), keep: (41, 100)),
    )

    layers = layers_of(admin().get("/shots/1"))
    if listed.status() == 200 {
      expect refusal(trimmed) == "409 stale_revision"
      expect layers == ["bg 1-50 [fox]", "bg 51-100 []", "fur 1-100 [fox]", "shadow 1-100"]
    } else {
      expect (refusal(listed), trimmed.status()) == ("409 stale_revision", 200)
      expect layers == ["bg 1-60 []", "fur 1-60 [fox]", "shadow 1-60"]
    }
  })
}

// ## Starting a render

test "machines that ask at once get different frames, even from the next sequence" {
  with_shots([chase], () => {
    _ = admin().add_sequence("feast")
    _ = admin().add_shot(renamed(chase, "020"), sequence_id: 2)
    given = tasks.map_index(5, _ => {
      render = admin().start(layer: "beauty")
      "{render.text_at("shot")} {range_at(render, "frames")}"
    })

    expect given.sorted() == ["010 1-40", "010 41-60", "010 61-100", "020 1-40", "020 41-60"]
  })
}

test "a render that starts during a change of version counts only if it has the new one" {
  with_shots([chase], () => {
    (render, revised) =
      race(() => admin().start(), () => admin().set_versions(shot(1), character("fox", 4)))
    expect (render.status(), revised.status()) == (201, 200)
    is_new = render.int_at("ingredients.characters.0.version") == 4
    expect work("/shots/1/frames")[0]
      == if is_new { "010 beauty 1-40 rendering #1 1-40" } else { "010 beauty 1-100 queued" }
  })
}

test "a render that starts during a trim shows the revision that its frames are numbered in" {
  with_shots([chase], () => {
    (render, trimmed) = race(() => admin().start(), () => admin().trim(shot(1), keep: (11, 100)))
    expect trimmed.status() == 200
    if render.int_at("revision") == 1 {
      expect cut_of(render) == "sequence 1 shot 1 revision 1 1-40"
      expect work("/shots/1/frames")[0] == "010 beauty 1-30 rendering #1 11-40"
    } else {
      expect cut_of(render) == "sequence 1 shot 1 revision 2 1-30"
      expect work("/shots/1/frames")[0] == "010 beauty 1-30 rendering #1 1-30"
    }
  })
}

test "a render that starts as its layer gets a new list counts only if it fits that list" {
  with_shots([layered], () => {
    (render, listed) = race(() => admin().start(), () => admin().set_shows(shot(1), "bg", ["owl"]))
    expect (render.status(), listed.status()) == (201, 200)
    expect drawing(render)
      == if render.int_at("revision") == 1 { "bg 1-100 []" } else { "bg 1-40 []" }
    expect work("/shots/1/frames")[..2] == ["010 bg 1-40 rendering #1 1-40", "010 bg 41-100 queued"]
  })
}

// ## Finishing a render

test "a render that finishes while its shot is being joined isn't lost" {
  with_shots([chase], () => {
    _ = admin().split(shot(1), at: 51, "015")
    _ = admin().start(shot_id: 2)
    (joined, finished) =
      race(() => admin().join(shot(1, revision: 2), shot(2)), () => admin().finish(1))
    expect (joined.status(), finished.status()) == (200, 200)
    expect work("/shots/1/frames") == [
      "010 beauty 1-50 queued",
      "010 beauty 51-60 finished #1 1-10",
      "010 beauty 61-100 queued",
      "010 dust 41-60 queued",
    ]
  })
}

test "a render that's finished and canceled at once ends up finished, and its frames follow" {
  with_shots([chase], () => {
    _ = admin().start()
    (finished, canceled) = race(() => admin().finish(1), () => admin().cancel(1))
    expect finished.status() == 200
    if canceled.status() != 200 { expect refusal(canceled) == "409 already_finished" }
    expect admin().get("/renders/1").text_at("state") == "finished"
    expect work("/shots/1/frames")[0] == "010 beauty 1-40 finished #1 1-40"
  })
}

test "of two renders of the same frames that finish at once, one gets them and keeps them" {
  with_canceled_render(() => {
    expect id_and_frames(admin().start(max_frames: 40)) == "#2 1-40"
    (late, other) = race(() => admin().finish(1), () => admin().finish(2))
    expect (late.status(), other.status()) == (200, 200)
    expect used_in(late) + used_in(other) == ["shot 1 1-40"]
    winner = if used_in(late).is_empty() { 2 } else { 1 }
    expect work("/shots/1/frames")
      == ["010 bg 1-40 finished #{winner} 1-40", "010 bg 41-100 queued"]
  })
}

test "a render that starts during a late finish keeps only the frames that are still missing" {
  with_canceled_render(() => {
    (late, render) = race(() => admin().finish(1), () => admin().start())
    expect (late.status(), render.status()) == (200, 201)
    expect work("/shots/1/frames")
      == ["010 bg 1-40 finished #1 1-40", "010 bg 41-100 rendering #2 41-100"]
  })
}

test "a late finish during a split lands in both halves" {
  with_canceled_render(() => {
    (late, halves) = race(() => admin().finish(1), () => admin().split(shot(1), at: 21, "015"))
    expect (late.status(), halves.status()) == (200, 200)
    expect work("/shots/1/frames") == ["010 bg 1-20 finished #1 1-20"]
    expect work("/shots/2/frames") == ["015 bg 1-20 finished #1 21-40", "015 bg 21-80 queued"]
  })
}

// ## Withdrawing

// Returns the places where the dust is still used.
fn withdraw_dust_during(recut: concurrent fn() -> Reply) -> List<Text> {
  (bad, cut) = race(() => admin().withdraw(1, (49, 54)), recut)
  expect (bad.status(), cut.status()) == (200, 200)
  used_in(admin().get("/renders/1"))
}

test "frames that are withdrawn during a join are queued once, as one job" {
  with_dust_in_two_shots(() => {
    expect withdraw_dust_during(() => admin().join(shot(1, revision: 2), shot(2)))
      == ["shot 1 41-48", "shot 1 55-60"]
    expect work("/jobs") == ["010 beauty 1-100 queued", "010 dust 49-54 queued"]
  })
}

test "frames that are withdrawn during a split are queued once, in each shot that has them" {
  with_dust_in_two_shots(() => {
    expect withdraw_dust_during(() => admin().split(shot(2), at: 3, "017"))
      == ["shot 1 41-48", "shot 3 3-8"]
    expect work("/jobs") == [
      "010 beauty 1-50 queued",
      "010 dust 49-50 queued",
      "015 beauty 1-2 queued",
      "015 dust 1-2 queued",
      "017 beauty 1-48 queued",
      "017 dust 1-2 queued",
    ]
  })
}

test "frames that are withdrawn during a trim are queued once, if it keeps them" {
  with_dust_in_two_shots(() => {
    expect withdraw_dust_during(() => admin().trim(shot(2), keep: (3, 50)))
      == ["shot 1 41-48", "shot 2 3-8"]
    expect work("/jobs") == [
      "010 beauty 1-50 queued",
      "010 dust 49-50 queued",
      "015 beauty 1-48 queued",
      "015 dust 1-2 queued",
    ]
  })
}

test "frames that are withdrawn as their shot goes back to their version stay out" {
  with_dust_in_two_shots(() => {
    _ = admin().set_versions(shot(2), character("fox", 4))
    (bad, revised) = race(
      () => admin().withdraw(1, (53, 54)),
      () => admin().set_versions(shot(2, revision: 2), character("fox", 3)),
    )

    expect (bad.status(), revised.status()) == (200, 200)
    expect work("/jobs")
      == ["010 beauty 1-50 queued", "015 beauty 1-50 queued", "015 dust 3-4 queued"]
  })
}

test "frames that are withdrawn as their layer goes back to their list stay out" {
  with_shots([layered], () => {
    _ = admin().start_and_finish()
    _ = admin().set_shows(shot(1), "bg", none)
    (bad, listed) = race(
      () => admin().withdraw(1, (53, 54)),
      () => admin().set_shows(shot(1, revision: 2), "bg", []),
    )

    expect (bad.status(), listed.status()) == (200, 200)
    expect work("/jobs")
      == ["010 bg 53-54 queued", "010 fur 1-100 queued", "010 shadow 1-100 queued"]
  })
}

test "two withdrawals at once both count" {
  with_dust_in_two_shots(() => {
    (one, other) = race(() => admin().withdraw(1, (45, 51)), () => admin().withdraw(1, (50, 55)))
    expect (one.status(), other.status()) == (200, 200)
    expect withdrawn(admin().get("/renders/1")) == ["45-55"]
    expect work("/jobs") == [
      "010 beauty 1-50 queued",
      "010 dust 45-50 queued",
      "015 beauty 1-50 queued",
      "015 dust 1-5 queued",
    ]
  })
}

test "a render that's withdrawn as it finishes is queued again, unless the withdrawal is refused" {
  with_shots([chase], () => {
    _ = admin().start()
    (bad, finished) = race(() => admin().withdraw(1), () => admin().finish(1))
    expect finished.status() == 200
    if bad.status() == 200 {
      expect work("/shots/1/frames")[0] == "010 beauty 1-100 queued"
    } else {
      expect refusal(bad) == "409 not_finished"
      expect work("/shots/1/frames")[0] == "010 beauty 1-40 finished #1 1-40"
    }
  })
}

test "frames that are withdrawn as their render is finished late stay out, whichever comes first" {
  with_canceled_render(() => {
    (bad, late) = race(() => admin().withdraw(1, (11, 40)), () => admin().finish(1))
    expect (bad.status(), late.status()) == (200, 200)
    expect work("/shots/1/frames") == ["010 bg 1-10 finished #1 1-10", "010 bg 11-100 queued"]
  })
}

test "a canceled render's frames that are withdrawn during a split stay out of both halves" {
  with_canceled_render(() => {
    (bad, halves) =
      race(() => admin().withdraw(1, (11, 30)), () => admin().split(shot(1), at: 21, "015"))
    expect (bad.status(), halves.status()) == (200, 200)
    expect used_in(admin().finish(1)) == ["shot 1 1-10", "shot 2 11-20"]
  })
}
