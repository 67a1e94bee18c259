// Frame numbers, and how a recut changes them. A shot's frames are numbered from 1.
import json { Json }

// Nearly 14 minutes, at 24 frames a second.
pub const max_frames = 20_000

pub type Frame = Int where 1 <= it <= max_frames

// A range of frames, including both of its ends.
pub data Span { first: Frame, last: Frame } where first <= last, "can't end before it begins"
pub Span is Json

pub fn Span.has(self, frame: Int) -> Bool { @first <= frame <= @last }

pub fn Span.count(self) -> Frame { @last - @first + 1 }

pub fn Span.list(self) -> List<Frame> {
  claim every frame: Frame { result.has(frame) == (@first <= frame <= @last) }

  var listed = List<Frame>()
  for next in @first..@last + 1 { listed.push(next) }

  listed
}

pub fn Span.overlap(self, other: Span) -> Span? {
  (first, last) = (max(@first, other.first), min(@last, other.last))
  if first <= last { Span { first, last } } else { none }
}

// Returns the start of this span, as far as `other` neither begins nor ends.
pub fn Span.up_to_edge_of(self, other: Span) -> Span {
  if @first < other.first {
    return Span { first: @first, last: min(@last, other.first - 1) }
  }

  if @first <= other.last { Span { first: @first, last: min(@last, other.last) } } else { self }
}

// A range in a request that has to get 422, and not 400, for a frame that no shot could have.
pub data AskedSpan { first: Int, last: Int } where first <= last, "can't end before it begins"
pub AskedSpan is Json

pub fn AskedSpan.span(self) -> Span? {
  Span { first: try Frame.of(@first), last: try Frame.of(@last) }
}

// Adds `shift` to the number of each frame in `kept`, and drops the other frames.
pub data Renumbering { kept: Span, shift: Int }
  where 1 - kept.first <= shift <= max_frames - kept.last

// Returns none if all of the span is dropped.
pub fn Renumbering.apply(self, span: Span) -> Span? {
  claim every frame: Int {
    (result is some(moved) and moved.has(frame))
      == (@kept.first <= frame - @shift <= @kept.last and span.first <= frame - @shift <= span.last)
  }

  left = try span.overlap(@kept)
  Span { first: left.first + @shift, last: left.last + @shift }
}
