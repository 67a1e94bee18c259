# Notes

## Open questions
- **Which versions does a joined shot have?** The spec doesn't say, and a wrong guess costs machine
  hours. A shot has one camera and one version of each character, so a join of shots that disagree
  is refused until the editor chooses.
- **Does a character's new version spoil every layer?** Here it does, on the frames where that
  character is on screen, since shadows and holdouts reach other layers. A background that a
  character never touches is rendered again too.
- **What becomes of a note whose pictures are trimmed away?** It's kept in its sequence, on no
  frame. It's never moved to a neighbor.
- **When is a silent machine given up on?** Never by the clock, since a render may take days. Its
  frames count as queued until the farm or a supervisor cancels the render.

## Rules that must always hold
1. A finished frame is reused only if its camera and character versions match the new shot's.
2. No frame is queued again while a render of it is still usable.
3. Every needed frame of every layer is either finished or queued, exactly once, and nothing else is.
4. A review note stays on the same picture despite renumbering.
5. A render that ends after a recut lands on the pictures that it drew.
6. A supervisor's missing frames and machine hours are those of the work that's really left.
