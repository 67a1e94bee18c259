# Notes

README.md explains the words that are used here.

## Open questions
None.

## Rules that must always hold
1. A rendered frame is used only if it was made with the shot's camera, and exactly the characters
   and versions that its layer shows on that picture.
2. No frame is queued again while a render of it is still usable. So a character's new version never
   changes the state of a frame whose layer doesn't show that character there.
3. Every needed frame of every layer is either finished or queued, exactly once, and nothing else is,
   even after a withdrawal that races a recut. A frame that's being rendered counts as queued here.
4. However a recut renumbers them, pictures keep their review notes, and the characters that each
   layer shows on them. A render that ends afterward lands on the pictures that it drew.
5. A supervisor's missing frames and machine hours are those of the work that's really left.
6. A withdrawn frame is never used again, whether it was withdrawn before or after its render
   finished, and withdrawing it takes nothing else out of use.
7. A render's sequence, shot, revision and frames are always those of the cut that it was started on.
8. A canceled render counts for nothing unless it's later finished.
9. A finished render stays finished, with the same output, and finishing another never takes a frame
   from it.
10. No two renders are ever given the same id, even across a restore that's done as README.md says.
11. A POST that has a query parameter changes nothing.

## Other rules
**Shots and recuts**
- A sequence's name is unique, and so is a shot's within its sequence. Nothing can be renamed,
  reordered or deleted, and a shot's layers and characters are given when it's added.
- A camera matches by its name and its version. Names are compared exactly, including their case.
- A trim only shortens a shot, and is final. To set frames aside, split them off.
- Only neighbors in one sequence can be joined. The first keeps its id and name, and the second is
  gone. A split's first shot keeps them too.
- A join has to settle differing versions even of a character that no layer shows.
- Layers of one name become one in a join, but each frame keeps its own needs, estimate and
  character list.
- A trim, a change of versions or a new character list raises the revision even if it changes nothing.
- A note whose pictures are trimmed away is kept in its sequence, on no frame.

**Character lists**
- A name stays in a list even when that character is no longer in the shot, but a new list can't have
  it. A new list may name any of the shot's characters, even one who isn't on those frames.
- A list of all of a shot's characters isn't the same as no list, so their ranges stay apart.
- A list is shown in the order of its names' bytes, so "Owl" comes before "fox".

**Jobs and renders**
- Jobs are handed out by sequence, oldest first, then by the order of the cut, the layer's name and
  the frame. Neighboring queued frames of one layer and estimate are one job, whatever they show.
  A job has no id.
- A frame that's being rendered counts as missing, at its full estimate. A frame counts once for each
  layer that needs it. A sequence's seconds are added up before they're rounded to hours.
- Any farm account may finish or cancel any render. The service trusts its word, and never opens
  `output`.
- No render is given up on by the clock. A canceled one can be finished however late it is, even if
  all of its pictures are trimmed away, and a running one can be finished even if it's used nowhere.
- A withdrawal from a render that's still running gets 409, even if its range is outside it too.
- To withdraw a whole render takes a body of `{}`, or `frames` of null. An empty body gets 400.

**Requests and limits**
- A POST with a query gets 401 if it has no good token, and otherwise may get its 400 before a 403.
  A `?` with nothing after it isn't a query.
- Two accounts may have the same name, so only `author_id` tells their notes apart.
- The program exits with 2, and changes nothing, if it's given any argument but `after-restore`. It
  does the same if it refuses Postgres's version or the `ADMIN_TOKEN`.
- A shot has up to 20,000 frames, 200 ranges of layers and 200 of characters, even after a join or
  a new character list. A frame's estimate is from 1 second to 30 days. A sequence has up to 10,000
  notes, whoever wrote them.
- A name has up to 100 bytes, an output 1,000, a note 10,000 and a request 256 KiB.
