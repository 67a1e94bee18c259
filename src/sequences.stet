// A sequence is a run of shots, in the order of the cut.
import error
import json { Json }
import sql { Row }
import server/db { Tx }
import server/http { Created, SignedIn }
import server/row_ids { Id }
import server/tables
import server/verbs { Verbs }
import ./access { Editor }
import ./names { Name }

pub fn add_routes(edit router: http.Router<Text>) { router.change("POST /sequences", add_sequence) }

pub type Sequences {}
Sequences is tables.Shared { name = "sequence" }

pub Sequences is row_ids.Table {
  Key = Int
  fn column() -> row_ids.Column { Sequences.whole().ids_in("id") }
}

pub fn rows() -> sql.Rows<Sequences> { Sequences.rows().read_only() }

pub fn check_exists(edit tx: Tx, id: Int) { _ = error.found(tx.find<Sequence>(rows(), id)) }

// Every write to a sequence's shots, notes or renders holds this lock, so they take turns. No shot
// ever leaves its sequence, so the lock covers a picture wherever a recut moves it.
pub check LockedSequence { pub id: Int }

pub fn lock(edit tx: Tx, id: Int) -> LockedSequence {
  _ = error.found(tx.find_for_update<Sequence>(Sequences.rows(), id))
  LockedSequence { id }
}

data NewSequence is Json { name: Name }
data Sequence is Json, Row { id: Id<Sequences>, name: Text }

fn add_sequence(_: Editor, edit tx: Tx, new: NewSequence) -> Created<Sequence> {
  added = tx.execute_one<Sequence>("""
    insert into {Sequences.rows()} (name) values ({new.name})
    on conflict (name) do nothing returning *
    """)
  Created(added else fail error.conflict("Another sequence has that name.", code: "name_taken"))
}
