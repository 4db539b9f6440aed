// Bends a path that doesn't fit in the border, so that it eases along the limit and doesn't hit it.

// Returns offsets that are within `limits` on both sides, and differ from `wanted` as little and as
// smoothly as they can. That's the least sum of each difference squared, plus `stiffness` times
// each bend (second difference) of the differences, squared.
pub fn confine(wanted: [F64], limits: [F64], stiffness: F64) -> List<F64> {
  require limits.size == wanted.size
  claim result.size == wanted.size

  if wanted.size.all_below(at => wanted[at].abs() <= limits[at]) { return copy wanted }

  var solver = Solver.new(wanted, limits, stiffness)
  for _ in 0..most_steps {
    if solver.is_done() { break }
    solver.step(wanted, stiffness)
  }

  // The solver is given a sliver of room even where there's none, and this takes it back.
  List.filled_by(wanted.size, at => solver.offsets[at].clamp(-limits[at], limits[at]))
}

// About 30 steps are enough. Each stays within the limits, so stopping early only costs smoothness.
const most_steps = 200

// In pixels.
const sliver = 1e-6

// One limit on one offset: the distance to it, and how hard it pushes the offset away.
data Wall { distance: F64, force: F64 }

// Returns how a wall changes when the offset moves away from it by `away`, if distance times force
// is to become `target`.
fn Wall.change(self, away: F64, target: F64) -> Wall {
  Wall { distance: away, force: (target - @force * away) / @distance - @force }
}

// Returns how many times over `change` would use up the distance or the force.
fn Wall.strain(self, change: Wall) -> F64 {
  max(-change.distance / @distance, -change.force / @force)
}

fn Wall.apply(edit self, change: Wall, share: F64) {
  (@distance, @force) = (@distance + share * change.distance, @force + share * change.force)
}

// A primal-dual interior point method. The walls start by pushing from afar, and each step weakens
// them, until only those that are touched still push. `imbalance` is the share of the first step's
// unbalanced forces that's left.
type Solver { offsets: List<F64>, low: List<Wall>, high: List<Wall>, imbalance: F64 = 1.0 }

fn Solver.new(wanted: [F64], limits: [F64], stiffness: F64) -> Solver {
  offsets = List.filled(wanted.size, 0.0)
  force = 1.0 + (slopes(offsets, wanted, stiffness).map(slope => slope.abs()).max() else 0.0)
  walls = limits.map(limit => Wall { distance: max(limit, sliver), force })
  Solver { offsets, low: walls, high: walls }
}

// The mean of distance times force, which is 0 at the answer.
fn Solver.gap(self) -> F64 {
  (@low.sum(wall => wall.distance * wall.force) + @high.sum(wall => wall.distance * wall.force))
    / F64(2 * @offsets.size)
}

fn Solver.is_done(self) -> Bool { @gap() < 1e-8 and @imbalance < 1e-12 }

fn Solver.step(edit self, wanted: [F64], stiffness: F64) {
  (count, target) = (wanted.size, 0.2 * @gap())
  uphill = slopes(@offsets, wanted, stiffness)
  forces = List.filled_by(
    count,
    at => target / @low[at].distance - target / @high[at].distance - uphill[at],
  )
  springs = List.filled_by(
    count,
    at => 1.0 + @low[at].force / @low[at].distance + @high[at].force / @high[at].distance,
  )
  moves = bend(springs, stiffness, forces)

  // The step is cut short of the first wall that it would reach.
  var strain = 0.0
  for at, move in moves {
    strain = max(strain, @low[at].strain(@low[at].change(move, target)))
    strain = max(strain, @high[at].strain(@high[at].change(-move, target)))
  }

  share = 0.99 / max(strain, 0.99)
  for at, move in moves {
    @offsets[at] += share * move
    @low[at].apply(@low[at].change(move, target), share)
    @high[at].apply(@high[at].change(-move, target), share)
  }

  @imbalance *= 1.0 - share
}

// Returns how fast half of the sum in `confine` grows with each offset.
fn slopes(offsets: [F64], wanted: [F64], stiffness: F64) -> List<F64> {
  differences = List.filled_by(offsets.size, at => offsets[at] - wanted[at])
  var result = copy differences
  for at in 1..offsets.size - 1 {
    force = stiffness * (differences[at - 1] - 2.0 * differences[at] + differences[at + 1])
    result[at - 1] += force
    result[at] -= 2.0 * force
    result[at + 1] += force
  }

  result
}

// Returns how far each point of a stiff beam moves, when it's held by `springs` and pushed by
// `forces`. The equations have five diagonals and are symmetric, so this keeps three and eliminates
// in order.
fn bend(springs: [F64], stiffness: F64, forces: [F64]) -> List<F64> {
  count = springs.size
  var main = copy springs, near = List.filled(count, 0.0), far = List.filled(count, 0.0)
  for at in 1..count - 1 {
    main[at - 1] += stiffness
    main[at] += 4.0 * stiffness
    main[at + 1] += stiffness
    near[at - 1] -= 2.0 * stiffness
    near[at] -= 2.0 * stiffness
    far[at - 1] += stiffness
  }

  var moves = copy forces
  for at in 0..count - 1 {
    factor = near[at] / main[at]
    main[at + 1] -= factor * near[at]
    near[at + 1] -= factor * far[at]
    moves[at + 1] -= factor * moves[at]
    if at + 2 < count {
      main[at + 2] -= far[at] / main[at] * far[at]
      moves[at + 2] -= far[at] / main[at] * moves[at]
    }
  }

  for at in reverse 0..count {
    if at + 1 < count { moves[at] -= near[at] * moves[at + 1] }
    if at + 2 < count { moves[at] -= far[at] * moves[at + 2] }
    moves[at] /= main[at]
  }

  moves
}
