// Returns the place in the frame, in pixels, that a pixel of the output comes from.
fn Window.source(self, x: Int, y: Int) -> (F64, F64) {
  line = @lines[y]
  (F64(line.left + line.along * x) / F64(unit), F64(line.top + line.across * x) / F64(unit))
}

fn Window.is_whole(self) -> Bool {
  @lines == List.filled_by(@height, y => Line { left: 0, top: y * unit, along: unit, across: 0 })
}

test "a pose that changes nothing shows the whole frame" (
  width: Side,
  height: Side,
  allowance: Allowance,
) {
  window = Window.fit(width, height, allowance, Pose {})
  expect window.is_whole()
}

test "a pose that fits is followed" {
  window = Window.fit(1001, 501, 10, Pose { size: 0.92, roll: 0.01, x: -20.0, y: 7.5 })
  (x, y) = window.source(500, 250)
  expect x.is_near(480.0, 0.001) and y.is_near(257.5, 0.001)
  for line in window.lines {
    expect F64(line.across).atan2(F64(line.along)).is_near(0.01, 0.0001)
    expect (F64(line.across).hypot(F64(line.along)) / F64(unit)).is_near(0.92, 0.0001)
  }
}

test "a pose that asks too much stops at the allowance and at the frame's edges" {
  window = Window.fit(1001, 501, 25, Pose { size: 0.5, x: 900.0, y: -900.0 })
  expect window.lines[0] == Line { left: 250 * unit, top: 0, along: unit * 3 / 4, across: 0 }
}

test "with no allowance, no pose moves the window" (width: Side, height: Side, pose: Pose) {
  window = Window.fit(width, height, 0, pose)
  expect window.is_whole()
}

test "a pose that isn't a number still gives a window within the allowance" {
  odd = each(F64.nan(), F64.infinity(), -F64.infinity(), 1e300)
  window = Window.fit(640, 480, 10, Pose { size: odd, roll: odd, x: odd, y: odd })
  expect window.lines.all(line => line.along >= unit * 9 / 10)
}
