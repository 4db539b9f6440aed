// Finds where a patch has moved to, to a small fraction of a pixel, from a guess that's within a
// pixel or two. This is Lucas and Kanade's method, with brightness and contrast left free, since a
// camera changes its exposure as it films.

import ./patches { side }
import ./picture { Picture }
import ./point { Point }

const area = F32(side * side)
const most_steps = 10

// A step this short, in pixels, means that the patch has settled.
const settled = 0.02

// `likeness` is the correlation of the patch with what's there, which is 1 for a perfect match.
pub data Alignment { shift: Point, likeness: F64 }

// Aligns the patch whose top left pixel is at `x`, `y` in `before`. Returns none if it leaves the
// picture, or has nothing to be aligned by. A straight edge is only moved `across` itself.
pub fn align(
  before: Picture,
  after: Picture,
  x: Int,
  y: Int,
  guess: Point,
  across: Point? = none,
) -> Alignment? {
  template = Template.new(before, x, y)
  determinant = template.xx * template.yy - template.xy * template.xy
  if (across is none and determinant <= 0.0) or template.energy <= 0.0 { return none }

  var shift = guess, likeness = 0.0
  for _ in 0..most_steps {
    sums = try template.compare(after, Point { x: F64(x), y: F64(y) }.plus(shift))
    if sums.energy <= 0.0 { return none }

    likeness = sums.level / (sums.energy * template.energy).sqrt()
    gain = (template.energy / sums.energy).sqrt()
    error = sums.slope.times(gain).minus(template.slope)
    step = match across {
      some(way) => way.times(error.dot(way) / (template.xx + template.yy))
      none => Point {
        x: (template.yy * error.x - template.xy * error.y) / determinant,
        y: (template.xx * error.y - template.xy * error.x) / determinant,
      }
    }

    shift = shift.minus(step)
    if step.squared_length() < settled * settled { break }
  }

  Alignment { shift, likeness }
}

type Row = [F32; side]
type Square = [Row; side]

// A patch's levels and slopes, each less its mean, and the sums of their products.
data Template {
  levels: Square,
  slopes_x: Square,
  slopes_y: Square,
  energy: F64,
  slope: Point,
  xx: F64,
  xy: F64,
  yy: F64,
}

simd fn Template.new(picture: Picture, x: Int, y: Int) -> Template {
  var levels = [[F32(0); side]; side]
  var slopes_x = [[F32(0); side]; side]
  var slopes_y = [[F32(0); side]; side]
  for row in 0..side {
    here = picture.span(x - 1, y + row, side + 2)
    (above, below) = (picture.span(x, y + row - 1, side), picture.span(x, y + row + 1, side))
    for k in 0..side { levels[row][k] = F32(here[k + 1]) }
    for k in 0..side { slopes_x[row][k] = (F32(here[k + 2]) - F32(here[k])) * 0.5 }
    for k in 0..side { slopes_y[row][k] = (F32(below[k]) - F32(above[k])) * 0.5 }
  }

  remove_mean(edit levels)
  remove_mean(edit slopes_x)
  remove_mean(edit slopes_y)
  Template {
    levels,
    slopes_x,
    slopes_y,
    energy: dot(levels, levels),
    slope: Point { x: dot(levels, slopes_x), y: dot(levels, slopes_y) },
    xx: dot(slopes_x, slopes_x),
    xy: dot(slopes_x, slopes_y),
    yy: dot(slopes_y, slopes_y),
  }
}

// The sums of what's in a picture, less its mean, times itself, a template's levels and its slopes.
data Sums { energy: F64, level: F64, slope: Point }

simd fn Template.compare(self, picture: Picture, corner: Point) -> Sums? {
  seen = try read_square(picture, corner)
  Sums {
    energy: dot(seen, seen),
    level: dot(seen, @levels),
    slope: Point { x: dot(seen, @slopes_x), y: dot(seen, @slopes_y) },
  }
}

// Returns a likeness that can be compared with another match's. Sharp edges look different between
// pixels, so an Alignment's favors a shift of whole pixels. This softens them first.
pub simd fn soft_likeness(before: Picture, after: Picture, corner: Point, shift: Point) -> F64? {
  a = softened(try read_square(before, corner))
  b = softened(try read_square(after, corner.plus(shift)))
  energy = (dot(a, a) * dot(b, b)).sqrt()
  if energy > 0.0 { dot(a, b) / energy } else { none }
}

// Adds up each three by three, and takes out the mean. The last two rows and columns are left at 0.
inline fn softened(square: Square) -> Square {
  var sums = [[F32(0); side]; side], all = F32(0)
  for row in 0..side - 2 {
    var three = [F32(0); side]
    for k in 0..side {
      three[k] = square[row][k] + square[row + 1][k] + square[row + 2][k]
    }

    for k in 0..side - 2 { sums[row][k] = three[k] + three[k + 1] + three[k + 2] }
    all += total(sums[row])
  }

  mean = all / F32((side - 2) * (side - 2))
  for row in 0..side - 2 {
    for k in 0..side - 2 { sums[row][k] -= mean }
  }

  sums
}

// Returns the levels of a patch with its top left at `corner`, less their mean, or none if it
// wouldn't be inside the picture.
inline fn read_square(picture: Picture, corner: Point) -> Square? {
  x = try corner.x.floor().to_int(0, picture.width - side - 1)
  y = try corner.y.floor().to_int(0, picture.height - side - 1)
  (right, down) = (F32(corner.x - F64(x)), F32(corner.y - F64(y)))

  var seen = [[F32(0); side]; side], above = read_row(picture, x, y, right)
  for row in 0..side {
    below = read_row(picture, x, y + row + 1, right)
    for k in 0..side { seen[row][k] = above[k] + (below[k] - above[k]) * down }
    above = below
  }

  remove_mean(edit seen)
  seen
}

inline fn read_row(picture: Picture, x: Int, y: Int, right: F32) -> Row {
  levels = picture.span(x, y, side + 1)
  var row = [F32(0); side]
  for k in 0..side {
    row[k] = F32(levels[k]) + (F32(levels[k + 1]) - F32(levels[k])) * right
  }

  row
}

inline fn remove_mean(edit square: Square) {
  var sums = [F32(0); side]
  for row in 0..side {
    for k in 0..side { sums[k] += square[row][k] }
  }

  mean = total(sums) / area
  for row in 0..side {
    for k in 0..side { square[row][k] -= mean }
  }
}

inline fn dot(a: Square, b: Square) -> F64 {
  var sums = [F32(0); side]
  for row in 0..side {
    for k in 0..side { sums[k] += a[row][k] * b[row][k] }
  }

  F64(total(sums))
}

// Adds in four runs, so that each addition doesn't wait for the last.
inline fn total(row: Row) -> F32 {
  var quarters = [F32(0); 4]
  for k in 0..4 {
    quarters[k] = (row[k] + row[k + 4]) + (row[k + 8] + row[k + 12])
  }

  (quarters[0] + quarters[1]) + (quarters[2] + quarters[3])
}
