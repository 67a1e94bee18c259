# Reviews

## 2027-01-08, at 09ef5a4

**No bug found.** All of this was tried on the running server, with Postgres:

- 200 random runs of 120 steps against a new model with a picture for each frame. They mixed recuts,
  versions, lists, notes, cancels, late finishes and withdrawals, and compared frames, files, notes,
  revisions and totals after each step, some of them through small pages.
- Odd names (`NULL`, quotes, braces, control characters, NUL, emoji), versions up to 2^63, misspelled
  and repeated fields, another list's `after`, each role and a stranger, and reused idempotency keys.
- Readers and machines racing 430 splits and joins, and 300 machines on one shot. No read was torn,
  and none of the 300 was given another's frame.
- 62 kills of a busy server, with retries. Each of 1,500 frames was drawn once.
- 3,000 shots of 10 layers, 200 notes that each lay in nearly 1,000 shots, and a shot with up to
  2.2 million renders, which were put in by SQL. Each recut that timed out changed nothing.

An upgrade from an older build wasn't tried.

### For the owner to decide

Each of these was seen. None breaks a written rule, but each could hurt a user.

1. **Frames can wait for a machine that was told it could stop.** Render A takes 1 to 100 and is
   canceled, B takes them, and A is finished late. B is now used nowhere, so README.md says that its
   machine "may as well stop". Withdraw A. The frames are `rendering` by B again, and `POST /renders`
   gets `no_job`, until someone cancels B. Should README.md tell a machine that stops to cancel?
2. **A render that's canceled for being bad can't be kept out.** Withdrawing it gets 409
   `not_finished`. If its machine then finishes it, it takes the frames from the running replacement,
   and they count as finished until a supervisor notices. The ticket asks for both answers. Should a
   supervisor be able to cancel a render for good?
3. **A range in the wrong place withdraws the whole render, for good.** On a render of 1 to 100,
   `POST /renders/:id/withdraw?frames=1-2` with `{}` gets 200 and withdraws all 100. A misspelled
   field in the body gets 400. Should an unknown query parameter get that too?
4. **One slow recut can stall the farm in every sequence.** While 20 machines waited for a 13 s
   recut, a finish in another sequence took 12.5 s. Reads were still quick. That shot had 12,000 old
   renders, over half of which spanned 200 entrances. README.md names this gap. Is it acceptable?
5. **A shot with too many renders can't be cut down again.** With 1.96 million, a change of versions,
   a trim and a split each got 503 after 30 s, and no route forgets old footage. With 1.88 million a
   trim just passed. README.md names the limit, but not that there's no way back. Is one needed?
