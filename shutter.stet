// Works out how a rolling shutter bent each frame of a shot.

import ./bend { Bend, Curve }
import ./consensus { Motion }
import ./format { Format }
import ./rates

// The time from the top row to the bottom one, as a share of the time between frames. It's negative
// if the bottom row comes first, and 0 for a camera that takes all its rows at once.
pub type Readout = F64 where -1.0 <= it <= 1.0

// Returns each frame's bend. The first motion is only where the positions are counted from.
pub fn bends(format: Format, readout: Readout, motions: [Motion]) -> List<Bend> {
  claim result.size == motions.size

  delay = readout / F64(max(format.height - 1, 1))
  xs = curves(motions.map(motion => motion.shift.x), delay)
  ys = curves(motions.map(motion => motion.shift.y), delay)
  rolls = curves(motions.map(motion => motion.roll), delay)
  List.filled_by(motions.size, at => {
    // A roll also slides each row sideways, by its distance from the middle.
    (x, roll) = (xs[at], rolls[at])
    right = Curve { level: x.level, slope: x.slope - roll.level, bow: x.bow - roll.slope }
    Bend { right, down: ys[at], tilt: roll }
  })
}

// Returns how far the picture had gone along one axis by each row's moment, in each frame. Each row
// is `delay` later than the one above it, in frames.
fn curves(steps: [F64], delay: F64) -> List<Curve> {
  claim result.size == steps.size

  rates.of(totals(steps)).map(rate => {
    Curve { slope: rate.speed * delay, bow: rate.acceleration * delay * delay / 2.0 }
  })
}

fn totals(steps: [F64]) -> List<F64> {
  claim result.size == steps.size

  var sums = copy steps
  for at in 1..sums.size { sums[at] += sums[at - 1] }
  sums
}
