// Separates shake from deliberate movement, along one axis.

// Returns the positions that `steps` lead to, one for each.
pub fn positions_of(take steps: List<F64>) -> List<F64> {
  claim result.size == steps.size

  var positions = steps
  for at in 1..positions.size { positions[at] += positions[at - 1] }
  positions
}

// Returns the shake, with its slower part kept under `limit`. A sudden pan is far from the smooth
// path, and a detour around all of that would first swing the wrong way. This gives way to a
// quicker average instead, and any blend of the two still only moves forward.
pub fn shake_within(positions: [F64], span: F64, limit: F64) -> List<F64> {
  claim result.size == positions.size

  (whole, quick) = (shake(positions, span), quick_shake(positions, span))
  List.filled_by(positions.size, at => quick[at] + soften(whole[at] - quick[at], limit))
}

// Returns the quick part of the shake. That's the tremor, and the sharpest part of a pan's start or
// stop, with no slow sway.
pub fn quick_shake(positions: [F64], span: F64) -> List<F64> {
  claim result.size == positions.size

  shake(positions, span / 4.0)
}

// Returns the quick part of the shake, less the easing of any pan. Where a pan starts or stops, all
// of the shake is 4 times its quick part. In a swing of 2 Hz or more it's under 1.5 times.
pub fn tremor(positions: [F64], span: F64) -> List<F64> {
  claim result.size == positions.size

  (whole, quick) = (shake(positions, span), quick_shake(positions, span))
  List.filled_by(positions.size, at => {
    easing = (whole[at] - 1.5 * quick[at]) / (4.0 - 1.5)
    quick[at] - easing.clamp(min(quick[at], 0.0), max(quick[at], 0.0))
  })
}

// Leaves an amount that's well under `limit` almost as it is, and brings any other just under it.
fn soften(amount: F64, limit: F64) -> F64 {
  if limit > 0.0 { amount / (1.0 + (amount / limit).powi(4)).sqrt().sqrt() } else { 0.0 }
}

// Returns how far each position is from a smooth path through them all. `span` is the number of
// frames over which movement is averaged.
//
// The path is a Gaussian average, which never swings past the start or the end of a pan. Near the
// ends of a shot that would lag behind a pan, so each point comes from a fitted line and not from a
// mean.
pub fn shake(positions: [F64], span: F64) -> List<F64> {
  claim result.size == positions.size

  reach = (4.0 * span).ceil().to_int_clamped(0, positions.size)
  weights = List.filled_by(reach + 1, distance => (-0.5 * (F64(distance) / span).powi(2)).exp())
  List.filled_by(positions.size, at => -line_at(positions, weights, at))
}

// Fits a line to the positions around `at`, and returns how far above that one it passes. `weights`
// has the weight for each distance.
fn line_at(positions: [F64], weights: [F64], at: Int) -> F64 {
  var total = 0.0, sum_t = 0.0, sum_tt = 0.0, sum_y = 0.0, sum_ty = 0.0
  for other in max(at - weights.size + 1, 0)..min(at + weights.size, positions.size) {
    (weight, t, y) =
      (weights[(other - at).abs()], F64(other - at), positions[other] - positions[at])
    total += weight
    (sum_t, sum_tt) = (sum_t + weight * t, sum_tt + weight * t * t)
    (sum_y, sum_ty) = (sum_y + weight * y, sum_ty + weight * t * y)
  }

  // With no neighbor that counts, any line goes through the position itself.
  determinant = total * sum_tt - sum_t * sum_t
  if determinant > 0.0 { (sum_tt * sum_y - sum_t * sum_ty) / determinant } else { 0.0 }
}
