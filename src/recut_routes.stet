// The editor's routes. Each names the revision of every shot that it changes, so a cut is never
// made by frame numbers that someone else has changed, or made twice by a retry.
import json { Json }
import server/db { Tx }
import server/http
import server/verbs { Verbs }
import ./access { Editor }
import ./core/frames { AskedSpan, Frame, Span }
import ./core/recut { Choices }
import ./core/showing
import ./names { Name }
import ./refusals { check_quotas, refused }
import ./shot_routes { ShotView, view }
import ./shot_store

pub fn add_routes(edit router: http.Router<Text>) {
  router.change("POST /shots/:id/trim", trim)
  router.change("POST /shots/:id/split", split)
  router.change("POST /shots/:id/join", join)
  router.change("POST /shots/:id/versions", set_versions)
  router.change("POST /shots/:id/shows", set_shows)
}

data Trim is Json { revision: Int, keep: Span }

fn trim(_: Editor, edit tx: Tx, id: Int, asked: Trim) -> ShotView {
  locked = shot_store.lock_revision(edit tx, id, asked.revision)
  shot = shot_store.load(edit tx, locked.row)
  trimmed = recut.trim(shot, asked.keep) catch refusal { fail refused(refusal) }
  saved = shot_store.replace(edit tx, locked, trimmed)
  view(edit tx, saved)
}

// `name` and `versions` are the second shot's.
data Split is Json { revision: Int, at: Frame, name: Name, versions: Choices = Choices {} }
data Halves is Json { head: ShotView, tail: ShotView }

fn split(_: Editor, edit tx: Tx, id: Int, asked: Split) -> Halves {
  locked = shot_store.lock_revision(edit tx, id, asked.revision)
  shot = shot_store.load(edit tx, locked.row)
  (head, tail) = recut.split(shot, asked.at, asked.versions) catch refusal { fail refused(refusal) }

  (saved_head, saved_tail) = shot_store.split(edit tx, locked, head, tail, asked.name)
  Halves { head: view(edit tx, saved_head), tail: view(edit tx, saved_tail) }
}

data NextShot { id: Int, revision: Int }
data Join is Json { revision: Int, next: NextShot, versions: Choices = Choices {} }

fn join(_: Editor, edit tx: Tx, id: Int, asked: Join) -> ShotView {
  locked = shot_store.lock_revision(edit tx, id, asked.revision)
  next = shot_store.lock_next(edit tx, locked, asked.next.id)
  next.check_revision(asked.next.revision)

  head = shot_store.load(edit tx, locked.row)
  tail = shot_store.load(edit tx, next.row)
  joined = recut.join(head, tail, asked.versions) catch refusal { fail refused(refusal) }
  check_quotas(joined)

  shot_store.remove(edit tx, next)
  saved = shot_store.replace(edit tx, locked, joined)
  view(edit tx, saved)
}

data NewVersions is Json { revision: Int, versions: Choices }

fn set_versions(_: Editor, edit tx: Tx, id: Int, asked: NewVersions) -> ShotView {
  locked = shot_store.lock_revision(edit tx, id, asked.revision)
  shot = shot_store.load(edit tx, locked.row)
  revised = recut.revise(shot, asked.versions) catch refusal { fail refused(refusal) }
  saved = shot_store.replace(edit tx, locked, revised)
  view(edit tx, saved)
}

// With no `shows` the layer shows everyone, and with no `frames` it does so in the whole shot.
data NewShows is Json { revision: Int, layer: Name, shows: List<Name>?, frames: AskedSpan? }

fn set_shows(_: Editor, edit tx: Tx, id: Int, asked: NewShows) -> ShotView {
  locked = shot_store.lock_revision(edit tx, id, asked.revision)
  shot = shot_store.load(edit tx, locked.row)
  span = match asked.frames {
    some(range) => range.span() else fail refused(:outside_shot)
    none => shot.whole()
  }

  shows = asked.shows.map(names => Set.of(names))
  changed = showing.set(shot, asked.layer, span, shows) catch refusal { fail refused(refusal) }
  check_quotas(changed)

  saved = shot_store.replace(edit tx, locked, changed)
  view(edit tx, saved)
}
