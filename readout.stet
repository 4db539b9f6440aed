// Works out a shot's readout from its flows.
//
// With a rolling shutter, the lower rows of a frame make their step a little later than the upper
// ones. So a flow leans by the readout times how fast the steps are changing. Each flow that's
// shaken enough says what the readout is, and it's believed if most of them agree.

import ./flow { Flow }
import ./format { Format }
import ./point { Point }
import ./rates
import ./shutter { Readout }

// A readout that comes out no further than this from 0 is taken to be 0.
const slightest = 0.1

// It takes this many flows on each side to tell how fast a tremor's steps are changing.
const margin = 3

// It takes this many clues while the camera speeds up, and as many while it slows down.
const least_clues = 6

// `lean` is how much further the bottom row moved than the top one, and `expected` is what that
// would be with a readout of 1. `step` is how far the patches moved.
data Clue { lean: Point, expected: Point, step: Point }

fn Clue.is_speeding_up(self) -> Bool { @expected.dot(@step) > 0.0 }

fn Clue.mean_with(self, other: Clue) -> Clue {
  Clue {
    lean: @lean.plus(other.lean).times(0.5),
    expected: @expected.plus(other.expected).times(0.5),
    step: @step.plus(other.step).times(0.5),
  }
}

// Returns 0 if the flows can't tell.
pub fn work_out(format: Format, flows: [Flow]) -> Readout {
  claim result == 0.0 or result.abs() > 0.1

  clues = clues_in(format, flows)
  said = clues.map(clue => clue.lean.dot(clue.expected) / clue.expected.squared_length())
  median = said.sorted_by(each => each).get(said.size / 2) else return 0.0
  readout = median.clamp(-1.0, 1.0)

  // Near ground also leans as the camera passes it, but by the step and not by its change. That
  // looks like one readout while the camera speeds up, and like its opposite while it slows down.
  is_borne_out = [true, false].all(is_speeding_up => {
    some_clues = clues.filter(clue => clue.is_speeding_up() == is_speeding_up)
    some_clues.size >= least_clues
      and 2 * some_clues.count(clue => clue.fits(readout)) > some_clues.size
  })

  if is_borne_out and readout.abs() > slightest { readout } else { 0.0 }
}

// Whether the lean is within half of what a readout would make it, across and down together.
fn Clue.fits(self, readout: F64) -> Bool {
  wanted = @expected.times(readout)
  @lean.minus(wanted).squared_length() <= 0.5 * 0.5 * wanted.squared_length()
}

fn clues_in(format: Format, flows: [Flow]) -> List<Clue> {
  shifts = changes(flows.map(flow => flow.shift))
  (per_xs, per_ys) =
    (changes(flows.map(flow => flow.per_x)), changes(flows.map(flow => flow.per_y)))

  rows = F64(max(format.height - 1, 1))
  all = List.filled_by(flows.size, at => {
    // Each flow rests on other rows, with their own moments, so they're compared at this one's.
    (flow, center) = (flows[at], flows[at].footing.center)
    expected = shifts[at].plus(per_xs[at].times(center.x)).plus(per_ys[at].times(center.y))
    Clue { lean: flow.lean().times(rows), expected, step: flow.at(center) }
  })

  // A tremor that swings in just four frames may only be caught while it's slowing down. So there's
  // a clue halfway between each two flows as well.
  var clues = List<Clue>()
  for at in margin..flows.size - margin {
    for other in at..min(at + 2, flows.size - margin) {
      clue = all[at].mean_with(all[other])
      lean = clue.expected.times(1.0 / rows)
      if flows[at].footing.would_show(lean) and flows[other].footing.would_show(lean) {
        clues.push(clue)
      }
    }
  }

  clues
}

fn changes(steps: [Point]) -> List<Point> {
  (xs, ys) = (rates.of(steps.map(step => step.x)), rates.of(steps.map(step => step.y)))
  List.filled_by(steps.size, at => Point { x: xs[at].speed, y: ys[at].speed })
}
