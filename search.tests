import ./garden
import ./garden { Camera }

type Shift = Int where -reach <= it < reach

test "any shift within reach is found" (x: Shift, y: Shift) {
  before = Relief.new(garden.film(1, Camera {}, 50, 50))
  after = Relief.new(garden.film(1, Camera { x: F64(-x), y: F64(-y) }, 50, 50))
  expect search(before, after, Point { x: 25.0, y: 25.0 }, each(8, 16))
    == Point { x: F64(x), y: F64(y) }
}

test "a brighter picture has the same relief" {
  dim = garden.film(1, Camera {}, 30, 20)
  bright = Picture { ..dim, levels: dim.levels.map(level => level + 30) }
  expect Relief.new(dim).padded.levels == Relief.new(bright).padded.levels
}

fn fence(offset: F64) -> Relief {
  Relief.new(
    garden.paint(60, 60, (x, y) => garden.brightness(1, 3.0 * (x - offset).floor_mod(6.0), y))
  )
}

test "on a fence, the shortest shift that fits is the one that's found" {
  expect search(fence(0.0), fence(2.0), Point { x: 30.0, y: 30.0 }) == Point { x: 2.0 }
}
