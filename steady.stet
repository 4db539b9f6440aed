// Steadies shaky video.

import ./consensus { Motion }
import ./format { Format, frame_size }
import ./picture { Picture }
import ./tracking { Sight }

pub type Problem =
  // A buffer doesn't have the number of bytes that the clip's format calls for.
  | wrong_size(WrongSize)

pub data WrongSize { expected: Size, given: Size }

Problem is Shown {
  fn text(self) -> Text {
    match self {
      :wrong_size(size) => "a frame has {size.expected} bytes, but this buffer has {size.given}"
    }
  }
}

// What was found in one frame.
pub data Measurement {
  // How the background moved since the frame before. There's none where smoothing restarts, which
  // is at the first frame, at a cut, and wherever too few patches agree.
  motion: Motion?,
  // The patches of the frame before that were looked for in this one.
  patches: Size,
  // Those of them that moved together.
  agreeing: Size,
}

// The first pass over a clip, which measures how the camera moved. It keeps a small copy of the
// latest frame, and a few numbers for each of the others.
pub type Survey { format: Format, latest: Sight?, motions: List<Motion?> }

export fn Survey.new(format: Format) -> Survey {
  claim result.frame_count() == 0

  Survey { format, latest: none, motions: [] }
}

export fn Survey.frame_count(self) -> Size { @motions.size }

// Measures the clip's next frame.
export fn Survey.add(edit self, frame: [u8]) -> Measurement fails Problem {
  // **Every frame counts once,** whatever it shows, and one that's refused changes nothing.
  claim fails == (frame.size != frame_size(@format))
  claim if succeeds { identical(@motions, old @motions + [result.motion]) }
  claim if fails { identical(self, old self) }

  check_size(@format, frame)
  sight = Sight.new(Picture.of(frame, @format.first_plane()))
  measurement = match @latest {
    some(before) => measure(before, sight)
    none => Measurement { motion: none, patches: 0, agreeing: 0 }
  }

  @motions.push(measurement.motion)
  @latest = sight
  measurement
}

fn check_size(format: Format, buffer: [u8]) fails Problem {
  expected = frame_size(format)
  if buffer.size != expected { fail :wrong_size(WrongSize { expected, given: buffer.size }) }
}

// A cut needs no test of its own, since the old scene's patches aren't in the new one.
fn measure(before: Sight, after: Sight) -> Measurement {
  patches = before.patches.size
  verdict = consensus.judge(tracking.track(before, after), patches)
  scale = F64(before.pyramid.scale)
  motion = verdict.motion.map(found => Motion { ..found, shift: found.shift.times(scale) })
  Measurement { motion, patches, agreeing: verdict.agreeing.size }
}
