import random

// The same problem, solved in the plainest way: move one offset at a time to its best place within
// its limit, and repeat.
fn slow_confine(wanted: [F64], limits: [F64], stiffness: F64) -> List<F64> {
  var offsets = List.filled(wanted.size, 0.0)
  for _ in 0..400 {
    for at in 0..wanted.size {
      // The cost is a parabola in any one offset, so three samples of it give its lowest point.
      costs = [-1.0, 0.0, 1.0].map(offset => {
        offsets[at] = offset
        cost(offsets, wanted, stiffness)
      })

      lowest = (costs[0] - costs[2]) / (2.0 * (costs[0] - 2.0 * costs[1] + costs[2]))
      offsets[at] = lowest.clamp(-limits[at], limits[at])
    }
  }

  offsets
}

fn cost(offsets: [F64], wanted: [F64], stiffness: F64) -> F64 {
  var total = 0.0
  for at in 0..offsets.size {
    total += (offsets[at] - wanted[at]).powi(2)
    if at >= 2 {
      bent = offsets[at] - 2.0 * offsets[at - 1] + offsets[at - 2]
      total += stiffness * (bent - (wanted[at] - 2.0 * wanted[at - 1] + wanted[at - 2])).powi(2)
    }
  }

  total
}

data Frame { wanted: i8, limit: u8 }
type Frames = List<Frame> where it.size <= 9

test "a detour's offsets agree with a slow search's" (frames: Frames) {
  (wanted, limits) =
    (frames.map(frame => F64(frame.wanted)), frames.map(frame => F64(frame.limit) / 4.0))
  expected = slow_confine(wanted, limits, 3.0)
  for at, offset in confine(wanted, limits, 3.0) {
    expect offset.is_near(expected[at], 0.001) and offset.abs() <= limits[at]
  }
}

test "offsets that fit are left exactly as they are" {
  expect confine([1.0, -2.0, 0.0], [1.0, 5.0, 0.0], 1000.0) == [1.0, -2.0, 0.0]
}

test "one offset that's too far is eased in and out" {
  wanted = List.filled_by(101, at => if at == 50 { 30.0 } else { 0.0 })
  offsets = confine(wanted, List.filled(101, 20.0), 10_000.0)
  expect offsets[50].is_near(20.0, 0.001)
  for at in 1..101 {
    expect ((offsets[at] - wanted[at]) - (offsets[at - 1] - wanted[at - 1])).abs() < 0.5
  }
}

test "the solver finishes well within its steps, however stiff the path or narrow the border" {
  var rng = random.new(1)
  wanted = List.filled_by(500, _ => 40.0 * rng.normal())
  (limit, stiffness) = (each(0.0, 0.5, 60.0), each(0.0, 1e4, 1e11))
  var solver = Solver.new(wanted, List.filled(500, limit), stiffness)
  for _ in 0..most_steps / 2 {
    if not solver.is_done() { solver.step(wanted, stiffness) }
  }

  expect solver.is_done() and solver.offsets.all(offset => offset.abs() <= limit + 2.0 * sliver)
}
