# Reviews

## 2027-01-08, at 09ef5a4

**No bug found.** All of this was tried on the running server, with Postgres:

- 200 random runs of 120 steps against a new model with a picture for each frame. They mixed recuts,
  versions, lists, notes, cancels, late finishes and withdrawals, and compared frames, files, notes,
  revisions and totals after each step, some of them through small pages.
- Odd names (`NULL`, quotes, braces, control characters, NUL, emoji), versions up to 2^63, misspelled
  and repeated fields, another list's `after`, each role and a stranger, and reused idempotency keys.
- Readers and machines racing 430 splits and joins, and 300 machines on one shot. No read was torn,
  and none of the 300 was given another's frame.
- 62 kills of a busy server, with retries. Each of 1,500 frames was drawn once.
- 3,000 shots of 10 layers, 200 notes that each lay in nearly 1,000 shots, and a shot with up to
  2.2 million renders, which were put in by SQL. Each recut that timed out changed nothing.

An upgrade from an older build wasn't tried.

### For the owner to decide

Each of these was seen. None breaks a written rule, but each could hurt a user.

1. **Frames can wait for a machine that was told it could stop.** Render A takes 1 to 100 and is
   canceled, B takes them, and A is finished late. B is now used nowhere, so README.md says that its
   machine "may as well stop". Withdraw A. The frames are `rendering` by B again, and `POST /renders`
   gets `no_job`, until someone cancels B. Should README.md tell a machine that stops to cancel?
2. **A render that's canceled for being bad can't be kept out.** Withdrawing it gets 409
   `not_finished`. If its machine then finishes it, it takes the frames from the running replacement,
   and they count as finished until a supervisor notices. The ticket asks for both answers. Should a
   supervisor be able to cancel a render for good?
3. **A range in the wrong place withdraws the whole render, for good.** On a render of 1 to 100,
   `POST /renders/:id/withdraw?frames=1-2` with `{}` gets 200 and withdraws all 100. A misspelled
   field in the body gets 400. Should an unknown query parameter get that too?
4. **One slow recut can stall the farm in every sequence.** While 20 machines waited for a 13 s
   recut, a finish in another sequence took 12.5 s. Reads were still quick. That shot had 12,000 old
   renders, over half of which spanned 200 entrances. README.md names this gap. Is it acceptable?
5. **A shot with too many renders can't be cut down again.** With 1.96 million, a change of versions,
   a trim and a split each got 503 after 30 s, and no route forgets old footage. With 1.88 million a
   trim just passed. README.md names the limit, but not that there's no way back. Is one needed?

## 2027-01-08, at 705db74

**No bug was seen on Postgres 15, but the program very likely doesn't work on Postgres 14.** This
review looked where the last one didn't, on the running server:

- 60 random runs that began on one of five older builds and were upgraded, in one step or several,
  with renders running, finished and canceled. A model compared frames, files, notes and totals before
  and after each upgrade. Renders canceled before it still got 409, and the old build wouldn't restart.
- 8 more runs through `pg_dump` and a restore, half of them with names in an English collation.
- 100 cuts of all the server's connections to Postgres, under a busy farm with retries. Each of 1,500
  frames was drawn once. Pools of 1 to 3 connections, and machines cut off mid-request, did no harm.
- Repeats after a join, a new token and an upgrade, malformed numbers and bodies, pages of one item
  over odd layer names, and a page of 200 of the longest notes.
- 40 sequences with 2,000 shots and 1.9 million renders, which were put in by SQL, with stale
  statistics and with none. No read took over a second. Joining 50 shots that had 50,000 renders and
  10,000 notes took at most 3.5 s a join.

### A likely bug, seen only on a stand-in

**On Postgres 14, no shot can be added.** There was no Postgres 14 to try, so confirm this on one.

- **Input.** Run README.md's first two requests on Postgres 14, which as far as I know can't call
  `range_agg` on a multirange. That form came in 15. To stand in for 14, I hid just that form on 15,
  with `create procedure range_agg(int4multirange) language sql as 'select 1'` in the app's schema.
- **The right answer** is 201 for both, since README.md says "It needs Postgres 14 or later".
- **What it did.** The server started, `/healthz` said `ok` and the sequence was added, but the shot
  got 503 and wasn't saved. The build at a7fd55f did add it. Upgrading that database then failed at
  the step `check_stored_footage`, and the server didn't start.

### For the owner to decide

Each of these was seen, and none breaks a written rule. The five above are still open.

6. **After a restore, a machine can finish someone else's render.** Take a backup. Machine A gets
   render 1, which is frames 1 to 10 of shot 010. Restore the backup. Machine B now gets render 1,
   which is all 100 frames of shot 020. A's finish gets 200, so shot 020 counts as finished with shot
   010's files, and B's gets 409 `already_finished`. Nothing warns of it. README.md doesn't mention
   backups. Should it say how to restore one safely, or should a render's id never be given twice?
7. **An old copy that's left running after an upgrade can lose data.** A trim through the build at
   9a67851 got 200 and dropped the layer's list, which queued its 50 finished frames again. A render
   canceled through that build, or the one at b097603, couldn't be finished later. README.md says to
   stop old copies first, but nothing enforces it. Is that enough?
