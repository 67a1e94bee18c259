# recut

This is an HTTP service for an animation studio, with its data in Postgres. Close to a deadline, an
editor may cut a shot in two, join a pair or trim one, although many of their frames are already
rendered. The service renumbers the frames, keeps every rendered one that's still usable, and queues
the rest for the farm, which is the machines that do the rendering. Review notes stay on the pictures
that they're about, and supervisors can see how many frames and machine hours each sequence has left.

The rules for reusing frames and keeping notes are proved for a shot that's in memory. Reading
requests, saving shots and writing replies are only tested. [What's proved](#whats-proved) has the
details.

## The words that it uses

- A **sequence** is a run of **shots**, in the order of the cut. A shot has frames, which are numbered
  from 1, a camera, and characters who are each on screen for a range of those frames. The camera and
  each character have a version.
- A **picture** is one moment of the animation. Its frame number may change, but it's still the same
  picture.
- A **layer** is one of the images that are put together to make a frame, such as the background or
  the shadows. Each is rendered separately, is needed for some or all of a shot's frames, and has an
  estimate of the seconds that a frame takes.
- A layer may have a **character list**, which says whom it shows, so that a fix to one character
  doesn't spoil the others' layers. With no list it shows everyone.
- The **ingredients** of a layer's frame are the shot's camera, and those characters on screen whom
  the layer shows, with their versions. A rendered frame counts only while they match exactly.
- A **job** is a range of one layer's frames that's waiting for a machine.
- A **render** is one machine's run over the start of a job, with one set of ingredients. It keeps the
  frame numbers that it started with, since its files are named by them. It's `rendering` until it's
  `finished` or `canceled`, and a supervisor may then **withdraw** any of its frames that are bad.
- A **recut** is a trim, a split, a join or a change of versions. Each recut or new character list
  raises the shot's **revision**, and nothing else does.

## Trying it

You need Stet, Postgres 15 or later, curl and openssl. Build the program with `stet build`, and then
paste this into a shell in the project's folder. It starts the server at http://127.0.0.1:8080 on a
temporary database, waits for it, takes one shot through a split, and stops the server.

```sh
export ADMIN_TOKEN=$(openssl rand -hex 16)
DATA=$(mktemp -d) kit/bin/with-database tmp/main &
server=$!
curl -s -o /dev/null --retry 60 --retry-delay 1 --retry-connrefused 127.0.0.1:8080/healthz

get() { curl -sS -H "Authorization: Bearer $ADMIN_TOKEN" "127.0.0.1:8080$@"; echo; }
post() { get "$1" -H 'Content-Type: application/json' -d "$2"; }

post /sequences '{"name": "forest"}'
post /sequences/1/shots '{"name": "010", "frame_count": 100,
  "camera": {"name": "wide", "version": 1},
  "characters": [{"name": "fox", "version": 3, "frames": {"first": 1, "last": 60}}],
  "layers": [{"name": "beauty", "seconds_per_frame": 360}]}'
post /shots/1/notes '{"revision": 1, "frames": {"first": 55, "last": 55}, "text": "The tail pops."}'

post /renders '{}'
post /shots/1/split '{"revision": 1, "at": 51, "name": "015"}'
post /renders/1/finish '{"output": "renders/1/beauty.####.exr"}'

get /shots/2/frames
get /shots/2/notes
get /sequences

post /renders/1/withdraw '{"frames": {"first": 57, "last": 58}}'
post /shots/2/shows '{"revision": 1, "layer": "beauty", "shows": []}'

kill $server
```

Each request prints its reply, among the lines of the server's log.

1. The first three add a sequence, a shot in which a fox is on screen until frame 60, and a note on
   frame 55.
2. A machine takes frames 1 to 60, and stops there because the fox leaves. While it works, an editor
   splits the shot at frame 51, and then the machine finishes.
3. Frames 1 to 10 of the new shot, 015, are the render's frames 51 to 60, and the note is now on
   frame 5. The sequence has 40 frames and 4.00 machine hours left.
4. A supervisor withdraws two bad frames, which queues frames 7 and 8 of 015 again. Last, the editor
   takes the fox out of that shot's layer, which queues all of its frames 1 to 10.

## Running it for real

Set `DATABASE_URL` and `ADMIN_TOKEN`, and run tmp/main directly. The token is the first supervisor's,
and needs at least 16 bytes. The server creates its own tables. On a Postgres that's older than 15 it
refuses to start, and changes nothing.

`HOST` and `PORT` say where it listens, and `HOSTS` has the names that it answers to. Several copies
can share a database. Before you upgrade, read [Older builds](#older-builds).

## Backups

Take a backup with Postgres's own tools. The server can keep running.

    pg_dump -Fc -f recut.dump "$DATABASE_URL"

To restore it, stop every copy of the server, and point `DATABASE_URL` at a new, empty database. Then
run these, and start the server only once both have succeeded.

    pg_restore --single-transaction -d "$DATABASE_URL" recut.dump
    tmp/main after-restore

**Run `after-restore` after every restore,** even of a backup that was restored before. Run it too
after anything else that loses recent writes, such as going back to a snapshot or failing over to a
standby that was behind. Otherwise the lost renders' ids are given out again. A machine that still has
one can then finish or cancel someone else's render, so that a shot counts as finished with another
shot's files, and nothing warns of it.

The command needs only `DATABASE_URL`. Saved renders keep their ids, and a machine whose render was
lost gets 404. New ids count on from Postgres's clock, in microseconds since 1970, so they have 16
digits and are below 2^53. **That clock has to be right.** The command fails if it's behind the
backup's last id, but can't compare it with the ids that were lost.

Everything else goes back to how it was at the backup. So repeat any later withdrawals and changes of
tokens, and finish or cancel each render that's `rendering` again. The ids of lost sequences, shots,
notes and accounts are given out again, so have people reload what they have open.

## The API

Requests and replies are JSON, and a request has its account's token in an `Authorization: Bearer`
header. A supervisor may use every route. A range is `{"first", "last"}`, and includes both. A refusal
is `{"error"}`, usually with a `code`. NOTES.md has the limits and the other rules.

### Making changes

A `?` marks a field that may be left out. A request with a `revision` gets 409 `stale_revision` if
that isn't the shot's, so nobody works by frame numbers that someone else has changed.

| POST | Body | Who | What it does |
|-|-|-|-|
| `/sequences` | `name` | editor | Adds a sequence |
| `/sequences/:id/shots` | `name`, `frame_count`, `camera`, `characters`?, `layers`, as in the example | editor | Adds a shot at the end, and queues it. A character or a layer with no `frames` covers all of it |
| `/shots/:id/trim` | `revision`, `keep` | editor | Keeps one range |
| `/shots/:id/split` | `revision`, `at`, `name`, `versions`? | editor | Starts a second shot at frame `at`, with that name and those versions |
| `/shots/:id/join` | `revision`, `next: {id, revision}`, `versions`? | editor | Takes in the next shot. `versions` has to settle any disagreement |
| `/shots/:id/versions` | `revision`, `versions` | editor | Changes the camera or characters' versions |
| `/shots/:id/shows` | `revision`, `layer`, `shows`?, `frames`? | editor | Sets the layer's character list on those frames, or on the whole shot |
| `/shots/:id/notes` | `revision`, `frames`, `text` | reviewer, editor | Adds a note |
| `/renders` | `shot_id`?, `layer`?, `max_frames`? | farm | Starts on the first job that fits, and says what to draw. It's 404 `no_job` if there's none |
| `/renders/:id/finish` | `output` | farm | Records where the pictures are, even if the render was canceled |
| `/renders/:id/cancel` | | farm | Cancels the whole render, and queues those of its pictures that have no other render |
| `/renders/:id/withdraw` | `frames`? | supervisor | Stops using those frames of a finished or canceled render, or all of them, and queues those of their pictures that have no other render |
| `/accounts` | `name`, `role` | supervisor | Adds a `reviewer`, `farm`, `editor` or `supervisor` |
| `/accounts/:id/token` | | supervisor | Replaces the account's bearer token. Account 1 is refused, since its token is `ADMIN_TOKEN` |

`versions` looks like `{"camera": {"name": "wide", "version": 2}, "characters": {"fox": 4}}`, and
whatever it leaves out stays as it is.

A character list is the `shows` of a range of a shot's `layers`, and names some of the shot's
characters, as in `["fox"]`. An empty list shows nobody, and no list, or null, shows everyone. A new
list gets 422 for a name that isn't among the characters (`unknown_character`), frames outside the
shot (`outside_shot`), a layer that none of them needs (`layer_not_needed`), or a result with over 200
ranges of layers (`over_quota`).

Send an `Idempotency-Key` header to make a retry safe, above all with `POST /renders`. For a day, a
repeat gets the first reply again, or 409 `already_done` if that's too large to keep or is a shot
that has been joined away. The same key with another body gets 409 `key_reused`. A POST that has a
query parameter gets 400 and changes nothing.

### Reading

| GET, for any role | What it shows |
|-|-|
| `/sequences`, `/sequences/:id` | Needed frames, missing frames and machine hours |
| `/sequences/:id/shots` | The same for each shot, in the order of the cut |
| `/sequences/:id/missing` | Each range that's `queued` or `rendering` |
| `/jobs` | The ranges that are waiting for a machine, in the order that they're handed out |
| `/shots/:id` | The revision, camera, characters and layers, each range with any `shows`, in order of name |
| `/shots/:id/frames` | Every needed range. A finished one has its `output`, and its `render_frames`, which number its files |
| `/shots/:id/notes`, `/sequences/:id/notes` | Notes, with their `author`'s name, and the frames that they were `written_on` and are `now_on` |
| `/renders/:id` | A render, and the frames that it's `used_in`. If a running one has none, its machine may cancel it and stop |

Only supervisors may `GET /accounts`, which shows each account's `id`, `name` and `role`, by id.

A reply that may have many items comes in pages. A page is `{"items", "next"}`, and its request takes
`?limit=` (up to 200) and `?after=NEXT`. The pages have each item once, unless that item changes
between them.

### How renders end

A render's `sequence_id`, `shot_id`, `revision` and `frames` are those of the cut that it was started
on, even if that shot has since been joined away. A render whose ingredients no longer match is
remembered, and counts again if its shot goes back to them.

**A machine that stops must cancel its render,** even one that's used nowhere. The service can't tell
that it has stopped. So a withdrawal, or a change back to its ingredients, can give that render its
frames again. They're then `rendering`, and no other machine gets them until someone cancels it.

**A cancel ignores its body, and always cancels the whole render.** A `frames` that's sent with it
makes no difference, and isn't refused.

A canceled render counts for nothing, but its machine can still finish it, and it then lands on the
pictures that it drew, wherever they now are. It takes them over from a render that's still running.
Where two finished renders fit a frame, the one that was finished first is used. Finishing or canceling
a finished render gets 409 `already_finished`, and canceling a canceled one gets 409 `already_canceled`.

A withdrawal is final. Its `frames` are in the render's own numbers, which are those of its files, and
so are the ranges that the render shows as `withdrawn`. It gets 409 `not_finished` if the render is
running, and 422 if the range goes outside the render. To keep a bad running render out, cancel it and
then withdraw it. It stays `canceled`, and no frame changes state. If it's finished later, its
withdrawn frames are never used.

## What's proved

The rules below are proved for every shot that the server holds in memory. The proofs don't cover
reading a request, loading or saving a shot, or writing a reply, and they don't say that a request
will be answered. Their claims are in src/core, and on `NewShot.checked`, `schedule_store.work_of`,
`RenderRow.frames_to_withdraw` and `progress.hours`.

**Frames.** A render *fits* a picture if it drew that picture for that layer, with the shot's camera,
and with just the characters and versions that the layer shows there. It's *usable* if it fits and
isn't canceled, and that frame of it hasn't been withdrawn. A frame's *state* is finished, rendering
or queued.

- Each frame that a layer needs has exactly one state, and the layer's estimate for that frame. No
  other frame has any.
- Only a usable render is used, and each frame is given its own number in that render's files.
- A needed frame is queued if it has no usable render, and only then. That holds after a cancel or a
  withdrawal too.
- A finished render is used before a running one, and the first to be finished before any other.
- Machine time is rounded up to the next hundredth of an hour.

**Edits.**

- A new shot, if it's accepted, has just the camera, characters, layers and character lists that were
  given for each of its frames.
- A recut leaves each surviving picture with just the notes, layers, character lists, characters and
  renders that it had, canceled ones too. Only the versions that the editor chose are changed.
- A recut keeps each frame's state, unless the camera or someone whom the layer shows there changes.
- A recut puts no note, layer, character or render past a shot's last frame.
- A new character list goes on just those of the chosen frames that need that layer, and changes
  nothing else in the shot. A frame whose ingredients stay the same keeps its state.
- A recut is refused for frames outside the shot, an empty half, too many frames, a camera or a
  version that a join leaves unsettled, or a version for a character who isn't in the shot (in a
  split, the second shot). A new list is refused for frames outside the shot, a layer that none of
  them needs, or a character who isn't in the shot. The only other refusals are the routes' own,
  which are under "Only tested".

**Renders.**

- A new render takes the start of its job, up to `max_frames`, and stops sooner only at a frame with
  other ingredients. It fits all of its frames.
- Finishing a render, whether it was running or canceled, finishes the needed frames that it fits,
  and no others. A frame that was finished already still comes from the same render.
- A withdrawal is accepted if the render is finished or canceled and has all of those frames, and only
  then. With no range, it's the whole render.
- A withdrawal takes those frames out of a shot, in use or not, and changes nothing else in it. A
  picture that couldn't use them keeps its state, as every picture does if the render is canceled.
- Once they're out of every shot, no recut, new list, finish or cancel brings them back, and they're
  never used.

The rules about finishing and canceling take it for granted that the database records the render's
new state, keeps it on its pictures, and numbers finishes in the order that they happen. Those three
jobs aren't proved, so neither is which render really finished first.

**Checked as it runs.** Every new or joined shot is checked for a character in two versions, and a
new one for a range past its end. Postgres refuses to save a shot, a render, a withdrawal or a note
unless:

- Each layer's saved schedule has each needed frame exactly once.
- A frame that's finished or rendering has a render of its own layer, in that same state. That
  render has the shot's camera, and just the characters and versions that the layer shows there. The
  frame's number in it agrees with where that render's pictures are recorded to be.
- Notes and renders' pictures are inside their shots, and no layer or character goes past a shot's end.
- A note is pinned to no more frames than it was written on, to none twice, and in its own sequence.
- A finished render never changes, and a canceled one can only be finished. No render's sequence,
  shot, revision, layer, frames or ingredients ever change.
- No shot has a withdrawn frame, in use or remembered. Only a finished or canceled render's own
  frames are withdrawn, and they stay so.
- A shot keeps its place in the order of the cut.

Postgres can't tell one picture from another, so it wouldn't notice a note or a render's pictures
that were dropped, or moved within those bounds. Nor does it check a frame's estimate, that a recut
kept a character list, that a queued frame has no usable render, which of two usable renders is used,
or a hand edit of the frames that a note was written on.

**Only tested:**

- Loading the right shot, passing on what was asked for, and saving the result on the same pictures.
- Refusing a stale revision, a name that's taken, a shot that isn't next, one that's over a quota, or
  a new shot whose character list names someone who isn't in it.
- Making one job of neighboring queued frames, the order of jobs, choosing the job that a machine
  asked for, and recording the cut that its render starts on.
- Which finishes and cancels are accepted, and numbering finishes in order.
- Finding all of a render's shots when it ends or is withdrawn, and leaving their revisions alone.
- Merging withdrawn ranges and a layer's ranges, and adding up missing frames and machine hours.
- Giving no render's id twice across restores, and refusing a POST that has a query parameter.
- Refusing an old Postgres. That's tried on a newer one that reports an older version.
- What each reply shows, paging, limits, locking, retries and roles.

The tests send good and bad requests to the server and to a model that has a picture for each frame,
and compare the shots, work, notes, renders and totals after each. They also try to break each of
Postgres's checks, inject crashes and lost replies, race notes, renders, late finishes, character lists
and withdrawals against recuts, and race a farm against an editor and a supervisor on two real servers.
They restore real backups too, in random orders.

`stet prove` checks the proofs, and `stet test --scripts` runs the tests.

## Size

A recut rewrites a row for each render in the shot, including canceled ones and those of old versions,
which are never forgotten. On four cores that took about 0.1 s for 2,000 renders, 1 s for 20,000 and
16 to 27 s for 400,000. 10,000 notes add half a second. A request has 30 s, and a recut that takes
longer gets 503 and changes nothing. So a shot that will have more renders than that, over all of its
layers and versions, should be rendered several frames at a time. Each gap that's withdrawn from the
middle of a render counts as one more.

**A shot that's past that limit may be too large to split or trim,** since those are recuts too.
Nothing forgets its old renders, so there's then no way to make it smaller.

A new character list costs as much as a recut. With 200 layers, 200 characters who enter one by one
and 40,000 renders, either took 5 s, or 17 s if each layer had a different list. An old render is
compared again at each entrance or exit that its layer now shows, so 200 renders that each spanned 200
of those took 1.5 s. A reply of over 1 MiB, as from dozens of long character lists, isn't kept for an
`Idempotency-Key`, so its repeat gets 409 `already_done`.

Starting or ending a render reads all of its layer's renders. That took 0.03 s with 2,000, 0.25 s
with 20,000, and 3 s with 300,000 of a crowd of 200. A withdrawal does the same in each shot that has
its frames. That took 0.2 s for a render with 10,000 gaps, and 2 s for one that lay in 2,000 shots.
With 20,000 canceled renders of the same 19,000 frames, a start or a finish took 0.15 s, or 1.5 s if
they had all been finished late.

Writes to one sequence take turns, and each holds one of the `SQL_POOL` connections (16) while it
waits. The farm gets only half of them, so that people can go on working however many machines wait.
But those machines can hold up others that are working on another sequence. A request that waits too
long gets 503, and should be sent again. A copy that crashes may keep a sequence locked for 15 s.

## Older builds

This matters only if your database, or a backup of it, was written by an earlier build.

- **Stop every old copy before you upgrade.** Nothing stops one that's left running, and it can lose
  character lists, or cancel a render so that it can't be finished.
- The server upgrades the tables when it starts, and so does `after-restore`. A build from before
  canceled renders could be finished won't start on them afterward.
- **A render that such a build canceled can't be finished,** and gets 409 `already_canceled`. It can
  still be withdrawn.
- A render that was saved before the service recorded shots and revisions has no `shot_id` or
  `revision`.
- A layer from before there were character lists shows everyone.
