// Returns the place in the frame, in pixels, that the middle of the output comes from.
fn Window.middle(self) -> (F64, F64) {
  (x, y) = (F64(@width - 1) / 2.0, F64(@height - 1) / 2.0)
  (
    (F64(@left) + F64(@along) * x - F64(@across) * y) / F64(unit),
    (F64(@top) + F64(@across) * x + F64(@along) * y) / F64(unit),
  )
}

test "a pose that changes nothing shows the whole frame" (
  width: Side,
  height: Side,
  allowance: Allowance,
) {
  window = Window.fit(width, height, allowance, Pose {})
  expect (window.left, window.top, window.along, window.across) == (0, 0, unit, 0)
}

test "a pose that fits is followed" {
  window = Window.fit(1001, 501, 10, Pose { size: 0.92, roll: 0.01, x: -20.0, y: 7.5 })
  (x, y) = window.middle()
  expect x.is_near(480.0, 0.001) and y.is_near(257.5, 0.001)
  expect F64(window.across).atan2(F64(window.along)).is_near(0.01, 0.0001)
  expect (F64(window.across).hypot(F64(window.along)) / F64(unit)).is_near(0.92, 0.0001)
}

test "a pose that asks too much stops at the allowance and at the frame's edges" {
  window = Window.fit(1001, 501, 25, Pose { size: 0.5, x: 900.0, y: -900.0 })
  expect (window.left, window.top, window.along) == (250 * unit, 0, unit * 3 / 4)
}

test "with no allowance, no pose moves the window" (width: Side, height: Side, pose: Pose) {
  window = Window.fit(width, height, 0, pose)
  expect (window.left, window.top, window.along, window.across) == (0, 0, unit, 0)
}

test "a pose that isn't a number still gives a window within the allowance" {
  odd = each(F64.nan(), F64.infinity(), -F64.infinity(), 1e300)
  window = Window.fit(640, 480, 10, Pose { size: odd, roll: odd, x: odd, y: odd })
  expect window.along >= unit * 9 / 10
}
