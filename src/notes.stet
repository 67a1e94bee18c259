// Review notes. A note belongs to its sequence, and is pinned to the pictures that it's about.
import json { Json }
import sql { Row }
import server/db { Page, Tx }
import server/http { Created, SignedIn }
import server/row
import server/row_ids { Id }
import server/tables
import server/verbs { Verbs }
import ./access { Reviewer }
import ./accounts
import ./core/frames { Frame, Span }
import ./names { Name }
import ./paging { Paging }
import ./places { PlaceView }
import ./refusals { over_quota, refused }
import ./sequences
import ./shot_store { PinRow }

pub fn add_routes(edit router: http.Router<Text>) {
  router.change("POST /shots/:id/notes", add_note)
  router.query("GET /shots/:id/notes", list_for_shot)
  router.query("GET /sequences/:id/notes", list_for_sequence)
}

// The shot's name and the frames are as they were when the note was written.
data NoteRow is Row {
  id: Int,
  author_id: Int,
  text: Text,
  shot_name: Name,
  first_frame: Frame,
  last_frame: Frame,
}

NoteRow is tables.Shared { name = "note" }

NoteRow is row_ids.Table {
  Key = Int
  fn column() -> row_ids.Column { NoteRow.whole().ids_in("id") }
}

data Origin { shot: Name, frames: Span }

// `now_on` is empty if all of the note's pictures have been trimmed away.
data NoteView is Json {
  id: Id<NoteRow>,
  author_id: Int,
  author: Name,
  text: Text,
  written_on: Origin,
  now_on: List<PlaceView>,
}

NoteView is row_ids.Searchable { skip written_on }

fn NoteRow.view(self, pins: [PinRow], authors: Map<Int, Name>) -> NoteView {
  NoteView {
    id: Id(@id),
    author_id: @author_id,
    author: authors.get(@author_id) else panic("every note's author has an account"),
    text: @text,
    written_on: Origin {
      shot: @shot_name,
      frames: Span { first: @first_frame, last: @last_frame },
    },
    now_on: pins.filter(pin => pin.note_id == @id).map(pin => pin.place.view()),
  }
}

fn pins_of(edit tx: Tx, note_ids: [Int]) -> List<PinRow> {
  tx.all<PinRow>("""
    select pin.* from {shot_store.pin_rows()} join {shot_store.shot_rows()} on shot.id = pin.shot_id
    where pin.note_id = any({note_ids}) order by shot.position, pin.first_frame
    """)
}

const max_notes_per_sequence = 10_000

type NoteText = Text where 1 <= it.size <= 10_000
data NewNote is Json { revision: Int, frames: Span, text: NoteText }

// The revision shows that the frame numbers still mean the pictures that the reviewer saw.
fn add_note(reviewer: Reviewer, edit tx: Tx, id: Int, new: NewNote) -> Created<NoteView> {
  locked = shot_store.lock_revision(edit tx, id, new.revision)
  if new.frames.last > locked.row.frame_count { fail refused(:outside_shot) }

  siblings = NoteRow.rows().where("sequence_id = {locked.row.sequence_id}")
  if row.required(tx.one<Int>("select count(*) from {siblings}")) >= max_notes_per_sequence {
    fail over_quota("The sequence has too many notes.")
  }

  note = row.required(tx.execute_one<NoteRow>("""
    insert into {NoteRow.rows()} (sequence_id, author_id, text, shot_name, first_frame, last_frame)
    values ({locked.row.sequence_id}, {reviewer.account_id}, {new.text}, {locked.row.name},
      {new.frames.first}, {new.frames.last})
    returning *
    """))

  shot_store.pin_note(edit tx, locked, note.id, new.frames)
  pins = pins_of(edit tx, [note.id])
  Created(note.view(pins, accounts.author_names(edit tx, [note.author_id])))
}

fn list_for_shot(_: SignedIn<Text>, edit tx: Tx, id: Int, wanted: Paging) -> Page<NoteView> {
  stored = shot_store.find(edit tx, id)
  pins = shot_store.pin_rows().where("shot_id = {stored.id}")
  pinned = NoteRow.rows().where("id in (select pin.note_id from {pins})")
  page_of(edit tx, pinned.read_only(), wanted)
}

fn list_for_sequence(_: SignedIn<Text>, edit tx: Tx, id: Int, wanted: Paging) -> Page<NoteView> {
  sequences.check_exists(edit tx, id)
  page_of(edit tx, NoteRow.rows().where("sequence_id = {id}").read_only(), wanted)
}

fn page_of(edit tx: Tx, rows: sql.Rows<NoteRow>, wanted: Paging) -> Page<NoteView> {
  page = tx.page<NoteRow>(rows, "id", wanted.page())
  pins = pins_of(edit tx, page.items.map(note => note.id))
  authors = accounts.author_names(edit tx, page.items.map(note => note.author_id))
  paging.map(page, note => note.view(pins, authors))
}
