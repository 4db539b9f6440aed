// Works out how a rolling shutter bent each frame of a shot.

import ./bend { Bend, Curve }
import ./flow { Flow, Motion }
import ./format { Format }
import ./point { Point }
import ./rates
import ./rates { Rate }
import ./smoothing
import ./smoothing { positions_of }

// The time from the top row to the bottom one, as a share of the time between frames. It's negative
// if the bottom row comes first, and 0 for a camera that takes all its rows at once.
pub type Readout = F64 where -1.0 <= it <= 1.0

// Returns the bend of each frame of a shot, given the flows between them. `span` is the number of
// frames over which the shot's path was smoothed.
pub fn bends(format: Format, readout: Readout, span: F64, flows: [Flow]) -> List<Bend> {
  claim result.size == flows.size + 1

  delay = readout / F64(max(format.height - 1, 1))
  timings = flows.map(flow => Timing.new(flow, delay))

  // The path gives way to a sudden pan, so only the quick part of what its shifts missed is wanted.
  xs = curves(flows, timings, delay, span / 4.0, motion => motion.shift.x)
  ys = curves(flows, timings, delay, span / 4.0, motion => motion.shift.y)
  rolls = curves(flows, timings, delay, span, motion => motion.roll)
  List.filled_by(flows.size + 1, at => {
    // A roll also slides each row sideways, by its distance from the middle.
    (x, roll) = (xs[at], rolls[at])
    right = Curve { level: x.level, slope: x.slope - roll.level, bow: x.bow - roll.slope }
    Bend { right, down: ys[at], tilt: roll }
  })
}

// Returns how the whole picture would have moved, if it had all been taken at the same moment as
// the patches. A flow's own roll takes in some of the lean, but its change along a row doesn't.
fn motion_of_patches(flow: Flow) -> Motion {
  per_y = Point { x: -flow.per_x.y, y: flow.per_x.x }
  Motion {
    shift: flow.shift.plus(flow.per_y.minus(per_y).times(flow.footing.center.y)),
    roll: flow.per_x.y.atan2(1.0 + flow.per_x.x),
  }
}

// When a flow's patches were taken, in frames. They were `late` after the middle row on average,
// with this `variance`. A patch that moved to a later row had over a frame's `duration` to move in.
data Timing { late: F64, variance: F64, duration: F64 }

fn Timing.new(flow: Flow, delay: F64) -> Timing {
  drop = flow.at(flow.footing.center).y
  Timing {
    late: delay * (flow.footing.center.y + drop / 2.0),
    variance: delay * delay * flow.footing.yy,
    duration: 1.0 + delay * drop,
  }
}

// Returns the step that patches on the middle row would have made.
fn Timing.at_middle_row(self, step: F64, change: Rate) -> F64 {
  step - @late * change.speed + (@late * @late - @variance) / 2.0 * change.acceleration
}

// Returns how far each row of each frame is out of place, along the axis that `pick` chooses. Each
// row is taken `delay` later than the one above it, in frames.
fn curves(
  flows: [Flow],
  timings: [Timing],
  delay: F64,
  span: F64,
  pick: fn(Motion) -> F64,
) -> List<Curve> {
  measured = flows.map(flow => pick(motion_of_patches(flow)))
  changes = rates.of(measured)
  steps = List.filled_by(flows.size, at => timings[at].at_middle_row(measured[at], changes[at]))

  // The path follows each flow's own motion, which isn't quite the middle row's. So some of that
  // row's shake is left for the bend to take out. A shot's first frame has no step.
  missed =
    List.filled_by(flows.size, at => steps[at] / timings[at].duration - pick(flows[at].motion()))
  levels = smoothing.shake(positions_of([0.0] + missed), span)
  moving = rates.of(positions_of([0.0] + steps))
  List.filled_by(levels.size, at => Curve {
    level: levels[at],
    slope: moving[at].speed * delay,
    bow: moving[at].acceleration * delay * delay / 2.0,
  })
}
