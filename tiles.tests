import random
import ./garden
import ./garden { Camera }

fn filmed(x: F64, y: F64) -> Picture { garden.film(1, Camera { x, y }, 120, 80) }

fn Tiling.central(self) -> Tile {
  @tiles.min_by(tile => tile.middle.squared_length()) else panic("no tiles")
}

fn Tiling.misfit_at(self, x: F64, y: F64) -> F64 {
  @misfit(@central(), Point { x, y }) else panic("outside")
}

test "a tile moved by its own shift, and not by one that's two pixels out" {
  tiling = Tiling.new(filmed(0.0, 0.0), filmed(-2.5, 1.25))
  expect tiling.tiles.size == Cells.new(filmed(0.0, 0.0)).size()
  expect tiling.tiles.all(tile => tiling.moved_by(tile, Point { x: 2.5, y: -1.25 }))
  expect not tiling.moved_by(tiling.central(), Point { x: 0.5, y: -1.25 })
}

test "a change of exposure or a slightly wrong shift is no misfit, but another place is" {
  darker = garden.paint(120, 80, (x, y) => 0.6 * garden.brightness(1, x - 3.0, y) + 11.0)
  tiling = Tiling.new(filmed(0.0, 0.0), darker)
  expect tiling.misfit_at(3.0, 0.0) < 0.1 and tiling.misfit_at(3.4, -0.4) < 0.1
  expect tiling.misfit_at(25.0, 0.0) > 10.0
}

test "one brick's shade is a misfit for another's" {
  wall = garden.paint(120, 80, (x, y) => garden.bricks(x, y, 22.5, 7.5, 4.5))
  tiling = Tiling.new(wall, wall)
  expect tiling.misfit_at(22.5, 0.0) > 10.0 * tiling.misfit_at(0.0, 0.0)
}

test "a sky is blank, even with a slope of light and some noise, but a dim garden isn't" {
  var rng = random.new(1)
  sky = garden.paint(120, 80, (_, y) => 200.0 + 0.1 * y + rng.normal())
  dim = garden.paint(120, 80, (x, y) => 0.1 * garden.brightness(1, x, y))
  expect Tiling.new(sky, sky).tiles.all(tile => tile.is_blank())
  expect not Tiling.new(dim, dim).tiles.any(tile => tile.is_blank())
}

type SmallLength = Int where 0 <= it <= 60

test "nothing is read from outside a picture of any shape" (
  width: SmallLength,
  height: SmallLength,
) {
  picture = garden.film(1, Camera {}, width, height)
  tiling = Tiling.new(picture, picture)
  for tile in tiling.tiles {
    expect tiling.moved_by(tile, Point {}) and tiling.misfit(tile, Point { x: 30.0 }) is none
  }
}
