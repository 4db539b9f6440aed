// Says where a window has room to be, in a frame that's turned, rolled and bent.

import ./axis { Leeway }
import ./bend { Bend }
import ./format { Format }
import ./outline { Outline }
import ./point { Point }
import ./window { Allowance, Pose }

// Movement is averaged over about this long. It leaves under 1% of a swing that takes a second, and
// starts a pan about this much early.
const smoothing_seconds = 0.5

// Roll may use this much of the border that levelling leaves, so that there's always some for
// shift.
pub const roll_share = 0.7

// How far one frame's window is from the middle, and how it's turned and bent.
pub data Correction { offset: Point, roll: F64, readout: F64 = 0.0, bend: Bend? = none }

pub fn Correction.pose(self, size: F64, level: F64) -> Pose {
  Pose { size, roll: @roll, x: @offset.x, y: @offset.y, readout: @readout, bend: @bend, level }
}

// What a clip's format, allowance and level leave to plan with. `half` goes from the frame's middle
// to its corner, and `radius` is how far that is. `kept` is the share of each row and column that
// has to be kept, `least_size` is the smallest window that's allowed, and `span` is in frames.
// `most_roll` is negative if the allowance has no room for the level.
pub data Room {
  format: Format,
  level: F64,
  half: Point,
  radius: F64,
  kept: F64,
  least_size: F64,
  most_roll: F64,
  span: F64,
}

pub fn half_of(format: Format) -> Point {
  Point { x: F64(max(format.width - 1, 1)), y: F64(max(format.height - 1, 1)) }.times(0.5)
}

// Returns the share of each row and column that's lost by turning the picture, and nothing else.
pub fn border_for(half: Point, level: F64) -> F64 {
  1.0 - 1.0 / (1.0 + level.abs().to_radians().tan() * max(half.x, half.y) / min(half.x, half.y))
}

pub fn Room.new(format: Format, allowance: Allowance, level: F64) -> Room {
  half = half_of(format)
  border = F64(allowance) / 100.0
  spare = border - border_for(half, level)
  most_roll = (roll_share * spare * min(half.x, half.y) / max(half.x, half.y)).asin()

  // A window spans less of the frame's width when it's turned.
  least_size = (1.0 - border) / (most_roll + level.abs().to_radians()).cos()
  span = smoothing_seconds * format.frames_per_second
  radius = half.squared_length().sqrt()
  Room { format, level, half, radius, kept: 1.0 - border, least_size, most_roll, span }
}

// Returns how many of `count` frames take in a few swings of a tremor.
pub fn Room.stretch(self, count: Size) -> Int { @span.ceil().to_int_clamped(1, max(count, 1)) }

// Returns how far from its middle a window of full size reaches, when it's rolled and levelled.
fn Room.reach(self, roll: F64) -> Point {
  angle = Pose { roll, level: @level }.angle()
  (cos, sin) = (angle.cos(), angle.sin().abs())
  Point { x: cos * @half.x + sin * @half.y, y: sin * @half.x + cos * @half.y }
}

// Returns how far a roll may move a corner.
pub fn Room.roll_leeway(self) -> Leeway { Leeway.each_way(@most_roll * @radius) }

// Returns how far the smallest window can slide along each of its own axes.
pub fn Room.shift_leeways(self, roll: F64) -> (Leeway, Leeway) {
  upright = @half.minus(@reach(roll).times(@least_size))
  (x, y, sin) = (max(upright.x, 0.0), max(upright.y, 0.0), roll.sin().abs())
  (Leeway.each_way(max(x - sin * y, 0.0)), Leeway.each_way(max(y - sin * x, 0.0)))
}

pub fn Room.outline(self, correction: Correction, size: F64) -> Outline {
  Outline.new(@half, correction.pose(size, @level))
}

// Whether there's one size at which a window can follow all of these, and keep to the allowance.
pub fn Room.holds(self, corrections: [Correction]) -> Bool {
  size = @size_to_stretch(corrections)
  corrections.all(each => @outline(each, size).is_inside())
}

// A frame that the shutter squashed needs a larger window than the smallest.
pub fn Room.size_to_stretch(self, corrections: [Correction]) -> F64 {
  var size = @least_size
  for each in corrections { size = max(size, @kept / @outline(each, 1.0).least_span()) }
  size
}

// Returns the largest size, up to `most`, at which a window is inside the frame.
pub fn Room.largest_size(self, correction: Correction, most: F64) -> F64 {
  if correction.bend is not none { return @largest_bent_size(correction, most) }

  (reach, offset) = (@reach(correction.roll), correction.offset)
  min(most, min((@half.x - offset.x.abs()) / reach.x, (@half.y - offset.y.abs()) / reach.y))
}

// A window has only as much of its bend as fits at the least size, so the search starts from there.
fn Room.largest_bent_size(self, correction: Correction, most: F64) -> F64 {
  if most <= @least_size or @outline(correction, most).is_inside() { return most }

  var low = @least_size, high = most
  while high - low > 1.0 / F64(window.unit) {
    size = (low + high) / 2.0
    if @outline(correction, size).is_inside() { low = size } else { high = size }
  }

  low
}
