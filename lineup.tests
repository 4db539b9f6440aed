import ./garden
import ./point { Point }

// Shifts of 2 pixels and any number of bricks, the shortest first.
const shifts: List<F64> = [2.0, -18.0, 22.0, -38.0, 42.0, -58.0, 62.0, -78.0]

// Returns the shift that's chosen when `before` turns into `after`. The wall is all above `foot`.
fn chosen(
  foot: F64,
  has_subject: Bool,
  before: fn(F64, F64) -> F64,
  after: fn(F64, F64) -> F64,
) -> F64? {
  tiling = Tiling.new(garden.paint(320, 180, before), garden.paint(320, 180, after))
  wall = tiling.tiles.filter(tile => tile.middle.y < foot).map(tile => tile.cell)
  flows = shifts.map(x => garden.rigid_flow(Point { x }))
  shifts[try Lineup.new(tiling, flows, wall).choose(has_subject)]
}

fn identical_bricks(x: F64, y: F64) -> F64 { garden.bricks(x, y, 20.0, 8.0, 0.0) }

fn shaded_bricks(x: F64, y: F64) -> F64 { garden.bricks(x, y, 20.0, 8.0, 8.0) }

fn above_a_bed(x: F64, y: F64) -> F64 {
  if y > 45.0 { garden.brightness(1, x, y) } else { identical_bricks(x, y) }
}

test "where every flow fits, the shortest is chosen" {
  expect chosen(90.0, false, identical_bricks, (x, y) => identical_bricks(x - 42.0, y)) == 2.0
}

test "the bricks' shades, or a flower bed, single out a longer flow than the shortest" {
  expect chosen(90.0, false, shaded_bricks, (x, y) => shaded_bricks(x - 42.0, y)) == 42.0
  expect chosen(20.0, false, above_a_bed, (x, y) => above_a_bed(x - 42.0, y)) == 42.0
}

test "no flow is chosen if the bricks are other bricks" {
  expect chosen(90.0, each(false, true), shaded_bricks, (x, y) => shaded_bricks(x - 1002.0, y))
    is none
}

test "no flow is chosen if the flower bed is gone, unless it's a subject that was seen to move" {
  expect chosen(20.0, false, above_a_bed, (x, y) => above_a_bed(x - 1002.0, y)) is none
  expect chosen(20.0, true, above_a_bed, (x, y) => above_a_bed(x - 1002.0, y)) == 2.0
}
