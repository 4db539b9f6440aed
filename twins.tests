import ./garden

test "every twin within reach is found, even between pixels" {
  steps = steps_to_twins(Sight.new(garden.wall()), [60, 76, 92], Point {})
  for row in -3..=3 {
    for brick in -1..=0 {
      step = Point { x: 22.5 * F64(brick) + 11.25 * F64(row.floor_mod(2)), y: 7.5 * F64(row) }
      found = steps.count(other => other.minus(step).squared_length() < 0.25)
      expect found == if step == (Point {}) { 0 } else { 1 }
    }
  }
}
