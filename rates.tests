import math { tau }

type Count = Int where 2 <= it <= 20

test "a steady pan has its own speed at every frame, the first and the last too" (
  count: Count,
  speed: i8,
) {
  for rate in of(List.filled_by(count, at => 5.0 + F64(speed) * F64(at))) {
    expect rate.speed.is_near(F64(speed), 1e-9) and rate.acceleration.is_near(0.0, 1e-9)
  }
}

test "a pan that gathers speed evenly is followed, up to the frames next to its ends" {
  count = each(3, 4, 20)
  rates = of(List.filled_by(count, at => F64(at * at)))
  for at in 1..count - 1 { expect rates[at].speed.is_near(2.0 * F64(at), 1e-9) }
}

test "an end is never faster than a tremor gets" (phase: u8) {
  rates = of(List.filled_by(9, at => (1.5 * F64(at) + F64(phase)).sin()))
  expect rates[0].speed.abs() <= 1.5 and rates[8].speed.abs() <= 1.5
}

test "a tremor of up to 8 Hz is followed to a fiftieth" {
  pace = tau * each(1.0, 5.0, 8.0) / 30.0
  rates = of(List.filled_by(40, at => (pace * F64(at)).sin()))
  for at in 8..32 {
    expect (rates[at].speed / pace).is_near((pace * F64(at)).cos(), 0.02)
    expect (rates[at].acceleration / (pace * pace)).is_near(-(pace * F64(at)).sin(), 0.02)
  }
}

expect of([]).is_empty() and of([3.0]) == [Rate {}]
