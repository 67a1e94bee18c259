// What trims, splits and joins do to shots and their jobs.
import /src/main
import ./support/client { Versions, admin, character, shot }
import ./support/replies { range_at, refusal, work }
import ./support/setups { background, chase, renamed, with_shots }

with main

test "a split divides the jobs, and a join merges them again" {
  with_shots([chase], () => {
    halves = admin().split(shot(1), at: 51, "015")
    expect range_at(halves, "tail.characters.0.frames") == "1-10"
    expect work("/jobs") == [
      "010 beauty 1-50 queued",
      "010 dust 41-50 queued",
      "015 beauty 1-50 queued",
      "015 dust 1-10 queued",
    ]

    expect admin().join(shot(1, revision: 2), shot(2)).int_at("revision") == 3
    expect work("/jobs") == ["010 beauty 1-100 queued", "010 dust 41-60 queued"]
    expect admin().get("/shots/2").status() == 404
  })
}

test "a trim shortens the jobs, and isn't made twice" {
  with_shots([chase], () => {
    expect admin().trim(shot(1), keep: (11, 40)).int_at("frame_count") == 30
    expect refusal(admin().trim(shot(1), keep: (11, 40))) == "409 stale_revision"
    expect work("/jobs") == ["010 beauty 1-30 queued"]
  })
}

test "a recut that changes nothing still raises the revision, and keeps each frame's state" {
  with_shots([background], () => {
    _ = admin().start(max_frames: 10)
    trimmed = admin().trim(shot(1), keep: (1, 100))
    expect (trimmed.status(), trimmed.int_at("revision")) == (200, 2)
    revised = admin().set_versions(shot(1, revision: 2), Versions {})
    expect (revised.status(), revised.int_at("revision")) == (200, 3)
    expect work("/shots/1/frames") == ["010 bg 1-10 rendering #1 1-10", "010 bg 11-100 queued"]
  })
}

test "a split's second shot comes right after its first, and a refused recut changes nothing" {
  with_shots([chase, renamed(chase, "020").replace("wide", "close")], () => {
    _ = admin().split(shot(1), at: 51, "015")
    before = work("/jobs")
    expect before.map(line => line.first_bytes(3)).join(" ") == "010 010 015 015 020 020"

    head = shot(1, revision: 2)
    (reply, expected) = each(
      (admin().split(head, at: 51, "012"), "422 empty_half"),
      (admin().split(head, at: 11, "020"), "409 name_taken"),
      (admin().trim(head, keep: (1, 51)), "422 outside_shot"),
      (admin().join(head, head), "409 not_next"),
      (admin().join(head, shot(2)), "409 not_next"),
      (admin().join(head, shot(3, revision: 2)), "409 stale_revision"),
      (admin().join(shot(3), shot(2)), "422 camera_conflict"),
      (admin().set_versions(head, character("cat", 1)), "422 not_in_cast"),
    )

    expect refusal(reply) == expected
    expect work("/jobs") == before
    for at in [head, shot(2), shot(3)] {
      expect admin().get("/shots/{at.id}").int_at("revision") == at.revision
    }
  })
}

test "shots of different sequences can't be joined" {
  with_shots([chase], () => {
    _ = admin().add_sequence("feast")
    for name in ["010", "020"] { _ = admin().add_shot(renamed(chase, name), sequence_id: 2) }
    expect refusal(admin().join(shot(1), shot(3))) == "409 not_next"
  })
}

test "a join between two pages doesn't hide a later shot's frames" {
  with_shots([chase], () => {
    _ = admin().split(shot(1), at: 51, "015")
    _ = admin().add_shot(renamed(chase, "020"))
    (path, limit) = each(("/jobs", 5), ("/sequences/1/missing", 5), ("/shots/3/frames", 1))
    next = admin().get("{path}?limit={limit}").text_at("next")

    expect admin().join(shot(1, revision: 2), shot(2)).status() == 200
    expect work("{path}?after={next}") == ["020 dust 41-60 queued"]
  })
}
