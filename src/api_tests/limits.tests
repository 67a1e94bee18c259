// The largest and the oddest values that a request may have.
import /src/main
import ./support/client { admin, shot }
import ./support/replies { refusal, work, work_left }
import ./support/setups { background, chase, renamed, with_shots }

with main

test "a name, a note, an output, an estimate and a request stop just at their limits" {
  with_shots([chase], () => {
    _ = admin().start()
    for (path, body, most) in [
      ("/sequences", `{"name":"*"}`, 100),
      ("/shots/1/notes", `{"revision":1,"frames":{"first":45,"last":55},"text":"*"}`, 10_000),
      ("/renders/1/finish", `{"output":"*"}`, 1000),
    ] {
      longest = "é".repeat(most / 2)
      expect admin().post(path, body.replace("*", "")).status() == 400
      expect admin().post(path, body.replace("*", "{longest}x")).status() == 400
      expect admin().post(path, body.replace("*", longest)).status() is 200 | 201
    }

    for (seconds, status) in [(0, 400), (2_592_001, 400), (2_592_000, 201)] {
      body = renamed(chase, "020").replace("360", "{seconds}")
      expect admin().add_shot(body).status() == status
    }

    expect admin().post("/sequences", `{"name":"a"}`.pad_end(256 * 1024 + 1)).status() == 413
    expect admin().post("/sequences", `{"name":"a"}`.pad_end(256 * 1024)).status() == 201
  })
}

test "a join may make a shot of 20,000 frames, and no more" {
  with_shots([background, renamed(background, "020").replace("100", "19901")], () => {
    _ = admin().start(max_frames: 10)
    expect refusal(admin().join(shot(1), shot(2))) == "422 too_long"

    _ = admin().trim(shot(2), keep: (1, 19_900))
    joined = admin().join(shot(1), shot(2, revision: 2))
    expect (joined.status(), joined.int_at("frame_count")) == (200, 20_000)
    expect work("/shots/1/frames") == ["010 bg 1-10 rendering #1 1-10", "010 bg 11-20000 queued"]
    expect work_left() == "20000 frames, 2000.00 hours"
  })
}

// Each extra is on screen for the whole shot.
fn crowd(name: Str, first_extra: Int, count: Int) -> Text {
  extras = List.filled_by(count, at => "\{\"name\":\"{first_extra + at}\",\"version\":1}")
  `{"name":"NAME","frame_count":1,"camera":{"name":"wide","version":1},"characters":[*],"layers":[]}`
    .replace("NAME", name)
    .replace("*", extras.join(","))
}

test "a shot has up to 200 ranges of characters, counted after a join has healed them" {
  with_shots([crowd("010", 0, 200), crowd("020", 0, 200), crowd("030", 200, 1)], () => {
    expect refusal(admin().add_shot(crowd("040", 0, 201))) == "422 over_quota"
    expect admin().join(shot(1), shot(2)).int_at("characters.size") == 200
    expect refusal(admin().join(shot(1, revision: 2), shot(3))) == "422 over_quota"
  })
}

test "names that differ by case are different, and odd ones survive the database's checks" {
  odd = each("Fox", "fox ", "1 fox", `\"f\\ox'`, "狐")
  with_shots([chase.replace("owl", odd).replace("wide", odd).replace("dust", odd)], () => {
    for _ in 0..4 { _ = admin().start_and_finish() }
    expect admin().split(shot(1), at: 51, "015").status() == 200
    expect admin().get("/sequences/1").int_at("missing_frames") == 0
    expect admin().add_shot(renamed(chase, "020").replace("owl", `\u0000`)).status() == 400
  })
}
