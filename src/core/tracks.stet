// A track ties values, such as notes or layers, to ranges of frames. Its clips may overlap.
import ./frames { Frame, Renumbering, Span }

pub data Clip<T> { frames: Span, value: T }

pub spec fn is_on<T: Equal>(track: [Clip<T>], value: T, frame: Int) -> Bool {
  any clip in track {
    clip.value == value and clip.frames.first <= frame <= clip.frames.last
  }
}

pub spec fn has<T: Equal>(track: [Clip<T>], value: T) -> Bool {
  any clip in track { clip.value == value }
}

pub spec fn ends_by<T: Equal>(track: [Clip<T>], last: Int) -> Bool {
  every clip in track { clip.frames.last <= last }
}

pub fn renumbered<T: Copy + Equal>(track: [Clip<T>], by: Renumbering) -> List<Clip<T>> {
  claim every value: T {
    every frame: Int {
      is_on(result, value, frame)
        == (by.kept.first <= frame - by.shift <= by.kept.last
          and is_on(track, value, frame - by.shift))
    }
  }

  claim every value: T {
    has(result, value) == any clip in track {
      clip.value == value
        and clip.frames.first <= by.kept.last
        and by.kept.first <= clip.frames.last
    }
  }

  claim ends_by(result, by.kept.last + by.shift)

  track.filter_map(clip => Clip { frames: try by.apply(clip.frames), value: clip.value })
}

// Makes one clip of any that have the same value and meet end to end, as after a split and a join.
pub fn healed<T: Copy + Equal>(track: [Clip<T>]) -> List<Clip<T>> {
  claim every value: T {
    every frame: Int { is_on(result, value, frame) == is_on(track, value, frame) }
  }

  claim every value: T { has(result, value) == has(track, value) }
  claim every last: Int {
    if ends_by(track, last) { ends_by(result, last) }
  }

  in_order = track.sorted_by(clip => clip.frames.first)
  var whole = List<Clip<T>>()
  for at, clip in in_order {
    invariant every value: T {
      every frame: Int {
        is_on(whole, value, frame) == is_on(in_order[..at], value, frame)
      }
    }

    invariant every value: T { has(whole, value) == has(in_order[..at], value) }

    met = whole.find_where(earlier => {
      earlier.frames.last + 1 == clip.frames.first and earlier.value == clip.value
    })

    if met is some(index) {
      whole[index].frames = Span { first: whole[index].frames.first, last: clip.frames.last }
    } else {
      whole.push(clip)
    }
  }

  whole
}

// Makes a track from a value for each frame, with a clip for each run of equal values.
pub fn of_frames<T: Copy + Equal>(values: [T?]) -> List<Clip<T>> {
  require values.size <= frames.max_frames

  claim every frame: Int {
    result.count(clip => clip.frames.has(frame))
      == if 1 <= frame <= values.size and values[frame - 1] is not none { 1 } else { 0 }
  }

  claim every clip in result {
    clip.frames.last <= values.size and every frame in clip.frames.first..=clip.frames.last {
      values[frame - 1] == some(clip.value)
    }
  }

  var track = List<Clip<T>>(), done = 0
  while done < values.size {
    last = end_of_run(values, done)
    if values[done] is some(value) {
      track.push(Clip { frames: Span { first: done + 1, last }, value })
    }

    done = last
  }

  track
}

fn end_of_run<T: Equal>(values: [T], start: Size) -> Size {
  require start < values.size
  claim start < result <= values.size
  claim every at in start..result { values[at] == values[start] }

  var end = start + 1
  while end < values.size and values[end] == values[start] { end += 1 }
  end
}
