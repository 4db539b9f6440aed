// A camera that turns moves a spot further, the further it is from the middle of the picture. This
// takes that out of a track, and puts it back.

import ./point { Point }
import ./tracking { Track }

// `power` is 1 over the square of the focal length, in the pixels of some picture. It's 0 for a
// long lens, or for a camera that slides.
pub data Lens { power: F64 = 0.0 }

// When the camera turns, the picture's sides move further than its middle by a share that's called
// the gain. That's 0.49 at 70° and 1.42 at 100°, in a picture of any size. `half` goes from the
// middle of the picture to its corner.
pub fn Lens.of_gain(gain: F64, half: Point) -> Lens { Lens { power: gain / (half.x * half.x) } }

pub fn Lens.gain(self, half: Point) -> F64 { @power * (half.x * half.x) }

// Returns a lens with this much more gain.
pub fn Lens.widened(self, gain: F64, half: Point) -> Lens {
  Lens { power: @power + Lens.of_gain(gain, half).power }
}

// Returns the same lens in a picture that's been doubled `levels` times.
pub fn Lens.enlarged(self, levels: Size) -> Lens { Lens { power: @power / 4.0.powi(levels) } }

// Returns the track as a long lens would show it. Going by the middle of the track makes that exact
// for a roll.
pub fn Lens.flattened(self, track: Track) -> Track {
  middle = track.from.plus(track.shift.times(0.5))
  extra = @power * middle.dot(track.shift) / (1.0 + @power * middle.squared_length())
  Track { ..track, shift: track.shift.minus(middle.times(extra)) }
}

// Returns how far a spot really moves, if a long lens would show it moving by `flat`.
pub fn Lens.shift_at(self, spot: Point, flat: Point) -> Point {
  if @power == 0.0 { return flat }

  // This undoes `flattened`, and each pass comes about ten times as close.
  var shift = flat
  for _ in 0..3 {
    middle = spot.plus(shift.times(0.5))
    shift = flat.plus(middle.times(@power * middle.dot(flat)))
  }

  shift
}
