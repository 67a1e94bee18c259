// Crashes, lost replies and the retries that follow them.
import /src/main
import ./support/client { admin, shot }
import ./support/replies { places_of_note, withdrawn, work }
import ./support/setups { chase, with_canceled_render, with_dust_in_two_shots, with_shots }

with main

test "whatever fails, a retried join and finish each happen once, and lose nothing" {
  set_time_limit(5m)
  with_shots([chase], () => {
    _ = admin().add_note(shot(1), (45, 55))
    _ = admin().split(shot(1), at: 51, "015")
    _ = admin().start(shot_id: 2)
    editor = admin().with_key("join")
    farm = admin().with_key("finish")
    simulate(() => {
      _ = editor.join(shot(1, revision: 2), shot(2))
      _ = farm.finish(1)
    })

    expect editor.join(shot(1, revision: 2), shot(2)).int_at("revision") == 3
    expect farm.finish(1).status() == 200
    expect places_of_note() == ["shot 1 45-55"]
    expect work("/shots/1/frames") == [
      "010 beauty 1-50 queued",
      "010 beauty 51-60 finished #1 1-10",
      "010 beauty 61-100 queued",
      "010 dust 41-60 queued",
    ]
  })
}

test "whatever fails, a retried start and split each happen once" {
  set_time_limit(5m)
  with_shots([chase], () => {
    farm = admin().with_key("start")
    editor = admin().with_key("split")
    simulate(() => {
      _ = farm.start()
      _ = editor.split(shot(1), at: 51, "015")
    })

    // A start that was rolled back has used up an id.
    render = farm.start()
    expect render.status() == 201
    expect editor.split(shot(1), at: 51, "015").status() == 200
    expect work("/sequences/1/missing") == [
      "010 beauty 1-40 rendering #{render.int_at("id")} 1-40",
      "010 beauty 41-50 queued",
      "010 dust 41-50 queued",
      "015 beauty 1-50 queued",
      "015 dust 1-10 queued",
    ]
  })
}

test "whatever fails, a withdrawal reaches both of its shots or neither, and can be sent again" {
  set_time_limit(5m)
  with_dust_in_two_shots(() => {
    simulate(() => { _ = admin().withdraw(1, (49, 54)) })

    before: List<Text> = ["010 beauty 1-50 queued", "015 beauty 1-50 queued"]
    after: List<Text> = [
      "010 beauty 1-50 queued",
      "010 dust 49-50 queued",
      "015 beauty 1-50 queued",
      "015 dust 1-4 queued",
    ]

    was_saved = not withdrawn(admin().get("/renders/1")).is_empty()
    if was_saved { expect work("/jobs") == after } else { expect work("/jobs") == before }

    expect withdrawn(admin().withdraw(1, (49, 54))) == ["49-54"]
    expect work("/jobs") == after
  })
}

test "whatever fails, a late finish reaches both of its shots or neither, and happens once" {
  set_time_limit(5m)
  with_canceled_render(() => {
    _ = admin().split(shot(1), at: 21, "015")
    farm = admin().with_key("finish")
    simulate(() => { _ = farm.finish(1) })

    was_saved = admin().get("/renders/1").text_at("state") == "finished"
    expect work("/jobs").join(", ")
      == if was_saved { "015 bg 21-80 queued" } else { "010 bg 1-20 queued, 015 bg 1-80 queued" }

    expect farm.finish(1).status() == 200
    expect work("/jobs") == ["015 bg 21-80 queued"]
  })
}

// Postgres never hears of the crash, and ends the split's transaction only because it's idle.
// Several statements are tried, since a change to either route renumbers them.
test "a retry outwaits the locks of a server that crashed behind a stalled connection" {
  with_shots([chase], () => {
    farm = admin().with_key("start")
    editor = admin().with_key("split")
    statement = each(39..48)
    simulate(replay: "stalled(sql_request, {statement}), crash(Net.connect, 3)", () => {
      _ = farm.start()
      _ = editor.split(shot(1), at: 51, "015")
    })

    expect farm.start().status() == 201
    expect editor.split(shot(1), at: 51, "015").status() == 200
  })
}
