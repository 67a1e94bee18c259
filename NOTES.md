# Notes

## Open questions
None.

## Rules that must always hold
1. A rendered frame is used only if it was made with the shot's camera, and exactly the characters
   and versions that its layer shows on that picture.
2. No frame is queued again while a render of it is still usable.
3. Every needed frame of every layer is either finished or queued, exactly once, and nothing else is.
4. A review note stays on the same picture despite renumbering.
5. A render that ends after a recut lands on the pictures that it drew.
6. A supervisor's missing frames and machine hours are those of the work that's really left.
7. A withdrawn frame is never used again, whether it was withdrawn before or after its render
   finished, and withdrawing it takes nothing else out of use.
8. After any withdrawal, even one that races a recut, rule 3 still holds.
9. A render's sequence, shot, revision and frames are always those of the cut that it was started on.
10. A character's new version never changes the state of a frame whose layer doesn't show that
    character there.
11. No recut changes what a layer shows on any picture.
12. A canceled render counts for nothing unless it's later finished.
13. Finishing a render never changes which render an already finished frame comes from.
14. A finished render stays finished, with the same output.
15. No two renders are ever given the same id, even across a restore that's done as README.md says.
16. A POST that has a query parameter changes nothing.

## Other rules
The owner has settled these:
- A join of shots that disagree about the camera or a version is refused until the editor chooses.
- A note whose pictures are trimmed away is kept in its sequence, on no frame.
- No render is given up on by the clock. Its frames count as queued until it's finished or canceled.
- A canceled render can still be finished, unless a build from before that rule canceled it. It's
  then a finished render like any other. A finish changes no shot's revision.
- A render that was canceled too long ago to be finished can still be withdrawn.
- Of the usable renders of a frame, the first to be finished is used. One that's still running gives
  way to a finished one, and can still be finished or canceled.
- Old footage is never forgotten, and counts again if its shot goes back to those ingredients,
  unless it has been withdrawn. README.md gives the size limit that follows.
- A sequence's 10,000 notes aren't shared out among its reviewers.
- A layer shows everyone unless it has a list, and a character may be in no layer. A join has to
  settle differing versions even of a character that no layer shows, but not differing lists.
- A name stays in a layer's list even when that character is no longer in the shot.
- Changing a list changes no estimate, no note, and no frame's need for the layer. A frame whose
  ingredients stay the same keeps its state.
- A supervisor may withdraw any frames of a finished or a canceled render, even ones that no shot
  uses now. That changes no shot's revision, and moves no note.
- A render saved before the service recorded shots and revisions shows neither. They aren't guessed.
- A note shows its author's name to every role, but only supervisors may list the accounts.
- Machines that wait on a slow recut may hold up other sequences.
- A shot that's past the size limit needs no way back.
- Nothing stops an old copy that's left running after an upgrade.

And these follow from the program's design:
- A frame that a machine is working on counts as queued for rule 3, and as missing, at its full
  cost, for supervisors. A frame counts once for each layer that needs it.
- A camera matches by its name and its version. Names are compared exactly, including their case.
- A trim only shortens a shot, and is final. To set frames aside, split them off.
- Only neighbors in one sequence can be joined. The first keeps its id and name, and the second is
  gone. A split's first shot keeps them too.
- Layers of one name become one in a join, but each frame keeps its own needs, estimate and list.
- Jobs are handed out by sequence, oldest first, then by the order of the cut, the layer's name and
  the frame. Neighboring queued frames of one layer and cost are one job, whatever they show.
  A job has no id.
- A render stays within one job, and stops short of the first frame that has other ingredients.
- A new list may name any of the shot's characters, even one who isn't on those frames. It can't
  name one who has left the shot, even if the old list did.
- A list of all of a shot's characters isn't the same as no list, so their ranges stay apart.
- A list is shown in the order of its names' bytes, so "Owl" comes before "fox".
- Setting a list raises the revision even if the list was the same before.
- Any farm account may finish or cancel any render. The service trusts its word, and never opens
  `output`.
- A canceled render can be finished however late it is, even if all of its pictures are trimmed away.
- A withdrawn frame's picture is queued only if it has no other usable render, finished or running.
- A withdrawal from a render that's still running gets 409, even if its range is outside it too.
- To withdraw a whole render takes a body of `{}`, or `frames` of null. An empty body gets 400.
- A POST with a query gets 401 if it has no good token, and otherwise may get its 400 before a 403.
  A `?` with nothing after it isn't a query.
- The program exits with 2 for any argument but `after-restore`, and on a Postgres older than 15.
- Two accounts may have the same name, so only `author_id` tells their notes apart.
- A sequence's name is unique, and so is a shot's within its sequence. Nothing can be renamed,
  reordered or deleted, and a shot's layers and cast are given when it's added. Only what a layer
  shows can be changed later.
- A shot has up to 20,000 frames, 200 ranges of layers and 200 of characters, even after a join or
  a new list. A frame's estimate is from 1 second to 30 days. A sequence has up to 10,000 notes.
- A name has up to 100 bytes, an output 1,000, a note 10,000 and a request 256 KiB.
