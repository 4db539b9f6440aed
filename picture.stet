// Gray pictures, and the pyramid of smaller and smaller ones in which patches are tracked.

import ./format { Plane, max_side }
import ./point { Point }

pub type Length = Int where 0 <= it <= 2 * max_side

pub data Picture { width: Length, height: Length, levels: List<u8> }
  where levels.size == width * height

// Returns the brightness of a frame's first plane.
pub fn Picture.of(frame: [u8], plane: Plane) -> Picture {
  require plane.end() <= frame.size

  bytes = frame[plane.start..plane.end()]
  levels = match plane.channels {
    1 => copy bytes
    3 => brightness(bytes, 3)
    4 => brightness(bytes, 4)
    else => panic("a first plane is gray, RGB or RGBA")
  }

  Picture { width: plane.width, height: plane.height, levels }
}

// Red and blue count the same, so their order doesn't matter.
inline fn brightness(bytes: [u8], channels: Int) -> List<u8> {
  List.filled_by(bytes.size / channels, pixel => {
    at = pixel * channels
    u8((Int(bytes[at]) + 2 * Int(bytes[at + 1]) + Int(bytes[at + 2]) + 2) >> 2)
  })
}

pub fn Picture.center(self) -> Point { Point { x: F64(@width), y: F64(@height) }.times(0.5) }

pub inline fn Picture.row(self, y: Int) -> [u8] { @levels[y * @width..][..@width] }

// Returns `size` levels of one row, starting at `x`, `y`.
pub inline fn Picture.span(self, x: Int, y: Int, size: Size) -> [u8] { @row(y)[x..][..size] }

// Averages each two by two pixels. An odd last row or column is left out.
fn Picture.halved(self) -> Picture {
  (width, height) = (@width / 2, @height / 2)
  var levels = List.filled(width * height, u8(0))
  for y in 0..height {
    halve_rows(@row(2 * y), @row(2 * y + 1), edit levels.chunk(y, width))
  }

  Picture { width, height, levels }
}

simd fn halve_rows(above: [u8], below: [u8], edit halved: [u8]) {
  require above.size >= 2 * halved.size, below.size >= 2 * halved.size

  for x in 0..halved.size {
    sum = u16(above[2 * x]) + u16(above[2 * x + 1]) + u16(below[2 * x]) + u16(below[2 * x + 1])
    halved[x] = u8((sum + 2) >> 2)
  }
}

// Detail beyond this size adds time, and nothing that a viewer would see in the result.
const finest_side = 1024

// At this size it's cheap to try a patch in every place that a shake could have moved it to.
const coarsest_side = 160

// A picture that's narrower than this has no room for a patch to move in.
const narrowest_side = 24

fn Picture.is_worth_halving(self, longest: Int) -> Bool {
  max(@width, @height) > longest and min(@width, @height) >= 2 * narrowest_side
}

// One frame at several sizes, each half of the one before. The frame was halved `halvings` times
// to make the first.
pub data Pyramid { pictures: List<Picture>, halvings: Size } where pictures.size >= 1

pub fn Pyramid.new(take whole: Picture) -> Pyramid {
  var finest = whole, halvings = 0
  while finest.is_worth_halving(finest_side) {
    (finest, halvings) = (finest.halved(), halvings + 1)
  }

  var pictures: List<Picture> = [finest]
  while pictures[pictures.size - 1].is_worth_halving(coarsest_side) {
    pictures.push(pictures[pictures.size - 1].halved())
  }

  Pyramid { pictures, halvings }
}

pub fn Pyramid.finest(self) -> read Picture { @pictures[0] }
