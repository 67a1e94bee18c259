// Review notes, their authors, and the pictures that they follow.
import /src/main
import ./support/client { add_account, admin, shot }
import ./support/replies { author_of, lines_at, places_of_note, range_at, refusal, used_in }
import ./support/setups { chase, with_shots }
import ./support/statements { execute }

with main

test "a note follows its pictures through a split, a trim and a join, and outlives them" {
  with_shots([chase], () => {
    note = add_account("reviewer").add_note(shot(1), (45, 55), "The wing pops.")
    expect note.int_at("author_id") == 2
    _ = admin().split(shot(1), at: 51, "015")
    expect places_of_note() == ["shot 1 45-50", "shot 2 1-5"]
    expect admin().get("/shots/2/notes").text_at("items.0.text") == "The wing pops."

    _ = admin().trim(shot(1, revision: 2), keep: (41, 48))
    expect places_of_note() == ["shot 1 5-8", "shot 2 1-5"]
    _ = admin().join(shot(1, revision: 3), shot(2))
    expect places_of_note() == ["shot 1 5-13"]

    _ = admin().trim(shot(1, revision: 4), keep: (14, 20))
    expect places_of_note().is_empty()
    expect admin().get("/shots/1/notes").int_at("items.size") == 0
    expect range_at(admin().get("/sequences/1/notes"), "items.0.written_on.frames") == "45-55"
  })
}

test "a note's places and a render's are in the order of the cut, not of the shots' ids" {
  with_shots([chase], () => {
    _ = admin().add_note(shot(1), (45, 55))
    _ = admin().start(layer: "dust")
    _ = admin().split(shot(1), at: 51, "015")
    _ = admin().split(shot(1, revision: 2), at: 48, "012")
    expect places_of_note() == ["shot 1 45-47", "shot 3 1-3", "shot 2 1-5"]
    expect used_in(admin().get("/renders/1")) == ["shot 1 41-47", "shot 3 1-3", "shot 2 1-10"]
  })
}

test "a note shows its own author's name, to any role" {
  with_shots([chase], () => {
    (ann, bob) = (add_account("reviewer", name: "ann"), add_account("editor", name: "bob"))
    authors: List<Text> = ["3 bob", "2 ann", "1 admin", "2 ann"]
    expect [bob, ann, admin(), ann].map(who => author_of(who.add_note(shot(1), (45, 55))))
      == authors

    for reader in [ann, add_account("farm")] {
      for path in ["/shots/1/notes", "/sequences/1/notes"] {
        notes = reader.get(path)
        expect lines_at(notes, "items", note => author_of(notes, "{note}.")) == authors
      }
    }
  })
}

test "two authors of one name are told apart by their ids" {
  with_shots([chase], () => {
    authors = [add_account("reviewer", name: "ann"), add_account("reviewer", name: "ann")]
    expect authors.map(who => author_of(who.add_note(shot(1), (5, 5)))) == ["2 ann", "3 ann"]
  })
}

test "a note is refused if its frame numbers are from an earlier cut, or past the end" {
  with_shots([chase], () => {
    _ = admin().trim(shot(1), keep: (47, 100))
    expect refusal(admin().add_note(shot(1), (45, 55))) == "409 stale_revision"
    expect refusal(admin().add_note(shot(1, revision: 2), (45, 55))) == "422 outside_shot"
  })
}

test "a sequence holds 10,000 notes" {
  with_shots([chase], () => {
    _ = execute("""
      insert into note (sequence_id, author_id, text, shot_name, first_frame, last_frame)
      select 1, 1, 'Too dark.', '010', 1, 1 from generate_series(1, 9999)
      """)

    expect admin().add_note(shot(1), (45, 55)).status() == 201
    expect refusal(admin().add_note(shot(1), (45, 55))) == "422 over_quota"
  })
}
