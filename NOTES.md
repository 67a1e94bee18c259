# Notes

## Open questions
- **Which versions does a joined shot have?** The spec doesn't say, and a wrong guess costs machine
  hours. A shot has one camera and one version of each character, so a join of shots that disagree
  is refused until the editor chooses.
- **Does a character's new version spoil every layer?** Here it does, on the frames where that
  character is on screen, since shadows and holdouts reach other layers. A background that a
  character never touches is rendered again too.
- **What becomes of a note whose pictures are trimmed away?** It's kept in its sequence, on no
  frame. It's never moved to a neighbor.
- **When is a silent machine given up on?** Never by the clock, since a render may take days. Its
  frames count as queued until the farm or a supervisor cancels the render.
- **How does a machine find the pictures to draw?** It's told the shot's name and frame numbers as
  they were when it started, and the shot's id in `used_in`. It isn't told the sequence or the
  revision, so it has to open the scene before the next recut. A render could carry both.
- **Can a bad render be done again?** Not once it's finished, even if its files are lost or
  overwritten, except by changing a version. A supervisor could be allowed to withdraw one.
- **Is old footage ever forgotten?** No, so a shot can gather more renders than it can be split
  with (see Size in README.md). Forgetting old versions would lose their machine hours.

## Rules that must always hold
1. A finished frame is reused only if its camera and character versions match the new shot's.
2. No frame is queued again while a render of it is still usable.
3. Every needed frame of every layer is either finished or queued, exactly once, and nothing else is.
4. A review note stays on the same picture despite renumbering.
5. A render that ends after a recut lands on the pictures that it drew.
6. A supervisor's missing frames and machine hours are those of the work that's really left.

## Other rules
- A frame that a machine is working on counts as queued for rule 3, and as missing, at its full
  cost, for supervisors. A frame counts once for each layer that needs it.
- A camera matches by its name and its version. Names are compared exactly, including their case.
- Footage of an old version is remembered, and counts again if its shot goes back to that version.
- A trim only shortens a shot, and is final. To set frames aside, split them off.
- Only neighbors in one sequence can be joined. The first keeps its id and name, and the second is
  gone. A split's first shot keeps them too.
- Layers of one name become one in a join, but each frame keeps its own needs and its own estimate.
- Jobs are handed out by sequence, oldest first, then by the order of the cut, the layer's name and
  the frame. Neighboring queued frames of one layer and cost are one job, which has no id.
- A render stays within one job, and stops short of any frame where a character enters or leaves.
- Any farm account may end any render, once. The service trusts its word, and never opens `output`.
- A sequence's name is unique, and so is a shot's within its sequence. Nothing can be renamed,
  reordered or deleted, and a shot's layers and cast are given when it's added.
- A shot has up to 20,000 frames, 200 ranges of layers and 200 of characters, even after a join. A
  frame's estimate is from 1 second to 30 days. A sequence has up to 10,000 notes.
- A name has up to 100 bytes, an output 1,000, a note 10,000 and a request 256 KiB.
