// An endless made-up garden, and a camera to film it with.

import ./flow { Flow }
import ./footing { Footing }
import ./picture { Length, Picture }
import ./point { Point }

// `x` and `y` are the spot in the garden that's in the middle of the picture.
pub data Camera { x: F64 = 0.0, y: F64 = 0.0, roll: F64 = 0.0 }

// Returns the brightness at a spot. Like a real scene, it has detail at every size.
pub fn brightness(seed: Int, x: F64, y: F64) -> F64 {
  70.0 * blotches(seed, x / 37.0, y / 37.0)
    + 80.0 * blotches(seed + 100, x / 11.0, y / 11.0)
    + 70.0 * blotches(seed + 200, x / 3.7, y / 3.7)
}

// Returns a number from 0 to 1 that's random at whole coordinates, and changes evenly between them.
fn blotches(seed: Int, x: F64, y: F64) -> F64 {
  (column, row) = (x.floor().to_int_clamped(), y.floor().to_int_clamped())
  (right, down) = (x - F64(column), y - F64(row))
  top = scatter(seed, column, row) * (1.0 - right) + scatter(seed, column + 1, row) * right
  bottom =
    scatter(seed, column, row + 1) * (1.0 - right) + scatter(seed, column + 1, row + 1) * right
  top * (1.0 - down) + bottom * down
}

fn scatter(seed: Int, column: Int, row: Int) -> F64 {
  mixed = u64.wrap(seed * 1_000_003 + column * 7919 + row * 15_485_863) *% 0x9e37_79b9_7f4a_7c15
  F64(((mixed ^ (mixed >> 31)) *% 0xbf58_476d_1ce4_e5b9) >> 40) / 16_777_216.0
}

// Returns the brightness of a wall of staggered bricks, with sharp mortar that's 1.25 pixels wide.
// Each brick's own shade is within `shades` levels either way.
pub fn bricks(x: F64, y: F64, length: F64, height: F64, shades: F64) -> F64 {
  row = (y / height).floor()
  along = x + row * length / 2.0
  own = scatter(1, (along / length).floor().to_int_clamped(), row.to_int_clamped())
  face = 100.0 + shades * (2.0 * own - 1.0)
  face + max(mortar(y, height), mortar(along, length)) * (180.0 - face)
}

// Returns a picture of identical bricks, which are 22.5 by 7.5 pixels.
pub fn wall() -> Picture { paint(340, 200, (x, y) => bricks(x, y, 22.5, 7.5, 0.0)) }

// Returns how much of a pixel is covered by lines that are `spacing` apart.
fn mortar(at: F64, spacing: F64) -> F64 {
  (1.125 - (at - (at / spacing).round() * spacing).abs()).clamp(0.0, 1.0)
}

// Makes a picture from a function of the distance right of its middle, and down from it.
pub fn paint(width: Length, height: Length, level: fn(F64, F64) -> F64) -> Picture {
  levels = List.filled_by(width * height, at => {
    (x, y) = (F64(at % width) - F64(width - 1) / 2.0, F64(at / width) - F64(height - 1) / 2.0)
    u8(level(x, y).round().to_int_clamped(0, 255))
  })

  Picture { width, height, levels }
}

pub fn film(seed: Int, camera: Camera, width: Length, height: Length) -> Picture {
  (cos, sin) = (camera.roll.cos(), camera.roll.sin())
  paint(
    width,
    height,
    (x, y) => brightness(seed, camera.x + cos * x - sin * y, camera.y + sin * x + cos * y),
  )
}

// Returns the place in a garden that's wrapped around a pinhole, for a spot in its picture. The
// camera has turned so that `aim` is in the middle.
pub fn through_lens(focal_length: F64, aim: Point, spot: Point) -> Point {
  ray = Point { x: focal_length, y: spot.y }.turned(aim.y / focal_length)
  Point {
    x: aim.x + focal_length * spot.x.atan2(ray.x),
    y: focal_length * ray.y.atan2(spot.x.hypot(ray.x)),
  }
}

// Returns the flow of a picture that just shifts and rolls.
pub fn rigid_flow(shift: Point, roll: F64 = 0.0) -> Flow {
  per_x = Point { x: roll.cos() - 1.0, y: roll.sin() }
  Flow { shift, per_x, per_y: Point { x: -per_x.y, y: per_x.x }, roll, footing: Footing {} }
}
