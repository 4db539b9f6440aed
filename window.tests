import ./bend { Curve }

// Returns the place in the frame, in pixels, that a pixel of the output comes from.
fn Window.source(self, x: Int, y: Int) -> (F64, F64) {
  line = @lines[y]
  (F64(line.left + line.along * x) / F64(unit), F64(line.top + line.across * x) / F64(unit))
}

fn Window.is_whole(self) -> Bool {
  @lines == List.filled_by(@height, y => Line { left: 0, top: y * unit, along: unit, across: 0 })
}

test "a pose that changes nothing shows the whole frame" (
  width: Side,
  height: Side,
  allowance: Allowance,
) {
  window = Window.fit(width, height, allowance, Pose {})
  expect window.is_whole()
}

test "a pose that fits is followed" {
  window = Window.fit(1001, 501, 10, Pose { size: 0.92, roll: 0.01, x: -20.0, y: 7.5 })
  (x, y) = window.source(500, 250)
  expect x.is_near(480.0, 0.001) and y.is_near(257.5, 0.001)
  for line in window.lines {
    expect F64(line.across).atan2(F64(line.along)).is_near(0.01, 0.0001)
    expect (F64(line.across).hypot(F64(line.along)) / F64(unit)).is_near(0.92, 0.0001)
  }
}

test "a positive level turns the picture clockwise about its middle, bent or not" {
  pose = Pose { size: 0.7, x: -20.0, y: 7.5, level: 10.0, bend: each(none, some(Bend {})) }
  window = Window.fit(1001, 501, 35, pose)
  ((x, y), (right_x, right_y)) = (window.source(500, 250), window.source(1000, 250))
  expect x.is_near(480.0, 0.01) and y.is_near(257.5, 0.01)

  // What was up and to the right of the middle has come down to the middle row.
  expect (y - right_y).atan2(right_x - x).to_degrees().is_near(10.0, 0.001)
}

test "a pose that asks too much stops at the allowance and at the frame's edges" {
  window = Window.fit(1001, 501, 25, Pose { size: 0.5, x: 900.0, y: -900.0 })
  expect window.lines[0] == Line { left: 250 * unit, top: 0, along: unit * 3 / 4, across: 0 }
}

test "with no allowance, no pose moves the window" (width: Side, height: Side, pose: Pose) {
  window = Window.fit(width, height, 0, pose)
  expect window.is_whole()
}

test "a pose that isn't a number still gives a window within the allowance" {
  odd = each(F64.nan(), F64.infinity(), -F64.infinity(), 1e300)
  window = Window.fit(640, 480, 10, Pose { size: odd, roll: odd, x: odd, y: odd })
  expect window.lines.all(line => line.along >= unit * 9 / 10)
}

const wobble = Bend {
  right: Curve { level: 0.5, slope: 0.02, bow: 0.00002 },
  down: Curve { level: -1.0, slope: -0.02, bow: 0.00004 },
  tilt: Curve { level: 0.002, slope: 0.00001 },
}

const wobbling = Pose { size: 0.92, roll: 0.01, x: -20.0, y: 7.5, bend: wobble }

test "a bend that fits is followed, all along each row" {
  (bent, plain) = (
    Window.fit(1001, 501, 15, wobbling),
    Window.fit(1001, 501, 15, Pose { ..wobbling, bend: none }),
  )
  for row in 0..501 {
    for column in [0, 300, 1000] {
      ((x, y), (plain_x, plain_y)) = (bent.source(column, row), plain.source(column, row))
      step = wobble.at(Point { x: plain_x - 500.0, y: plain_y - 250.0 })
      expect x.is_near(plain_x + step.x, 0.05) and y.is_near(plain_y + step.y, 0.05)
    }
  }
}

test "color is bent just as brightness is" {
  (whole, half) = (Window.fit(1001, 501, 15, wobbling), Window.fit(501, 251, 15, wobbling.halved()))
  for row in 0..251 {
    for column in [0, 150, 500] {
      ((x, y), (half_x, half_y)) = (whole.source(2 * column, 2 * row), half.source(column, row))
      expect x.is_near(2.0 * half_x, 0.05) and y.is_near(2.0 * half_y, 0.05)
    }
  }
}

test "where columns would be too short, their ends give way, and the lean and the middle stay" {
  bend = Bend { right: Curve { slope: 0.02 }, down: Curve { slope: -0.2 } }
  window = Window.fit(1001, 501, 25, Pose { size: 0.8125, bend })
  for row, line in window.lines {
    expect line.top == 250 * unit + (row - 250) * unit * 3 / 4
    expect window.source(500, row).0.is_near(500.0 + 0.02 * 0.8125 * F64(row - 250), 0.01)
  }
}

test "a bend that isn't a number still gives a window within the allowance" {
  odd = each(F64.nan(), F64.infinity(), -F64.infinity(), 1e300)
  curve = Curve { level: odd, slope: odd, bow: odd }
  bend = Bend { right: curve, down: curve, tilt: curve }
  lines = Window.fit(640, 480, 10, Pose { size: 0.95, bend }).lines
  expect lines.all(line => line.along >= unit * 9 / 10)
  expect lines[479].top - lines[0].top >= 479 * unit * 9 / 10
}
