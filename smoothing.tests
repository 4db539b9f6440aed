import math { tau }

// This is half a second, at 30 frames a second.
const half_second = 15.0

fn smoothed(positions: [F64]) -> List<F64> {
  offsets = shake(positions, half_second)
  List.filled_by(positions.size, at => positions[at] - offsets[at])
}

test "a steady pan has no shake, even at its ends" (frames: u8, speed: i8) {
  positions = List.filled_by(frames, at => F64(speed) * F64(at))
  expect shake(positions, half_second).all(offset => offset.abs() < 1e-6)
}

test "a tremor is taken out of a pan" {
  hertz = each(1.5, 4.0, 6.5, 12.0)
  path =
    smoothed(List.filled_by(300, at => 3.0 * F64(at) + 20.0 * (tau * hertz * F64(at) / 30.0).sin()))
  for at in 60..240 { expect path[at].is_near(3.0 * F64(at), 0.01) }

  // At an end, half a swing can't be told from a pan. It may leave a drift, but not a jolt.
  for at in 1..299 {
    expect (path[at + 1] - 2.0 * path[at] + path[at - 1]).abs() < 0.1
  }
}

test "a pan between two holds arrives, and never swings back" {
  path = smoothed(List.filled_by(300, at => 10.0 * F64(at.clamp(120, 180) - 120)))
  expect path[0].is_near(0.0, 1e-6) and path[299].is_near(600.0, 1e-6)
  for at in 1..300 { expect path[at] >= path[at - 1] - 1e-6 }
}

test "frames that are far apart in time are left alone" {
  expect shake([0.0, 50.0, -20.0], each(1e-300, 0.01, 0.1)).all(offset => offset.abs() < 1e-6)
}

test "a sudden pan stays near a narrow limit, and still never swings back" {
  positions = List.filled_by(300, at => 30.0 * F64(at.clamp(120, 180) - 120))
  offsets = shake_within(positions, half_second, 20.0)
  expect shake(positions, half_second)[120] < -170.0 and offsets[120] > -70.0
  for at in 1..300 {
    expect positions[at] - offsets[at] >= positions[at - 1] - offsets[at - 1] - 1e-6
  }
}

test "a tremor is kept whole, and the start of a pan is left out of it" {
  swings = List.filled_by(300, at => 16.0 * (tau * 5.0 * F64(at) / 30.0).sin())
  found = tremor(swings, half_second)
  for at in 60..240 { expect found[at].is_near(swings[at], 0.1) }

  pan = List.filled_by(300, at => 30.0 * F64(max(at - 150, 0)))
  expect shake(pan, half_second / 4.0)[150] < -40.0
  expect tremor(pan, half_second).all(offset => offset.abs() < 0.5)
}
