// Compares two frames cell by cell, with the fine detail softened away. That leaves what a patch
// misses: the shade of a brick beside its bright mortar, or a dim garden under the noise.

import ./patches { Cells }
import ./picture { Picture }
import ./point { Point }

// One cell of the earlier frame. `middle` is measured from the middle of the picture. `contrast` is
// the variance of its levels as they were filmed, and `energy` is that of the softened ones.
pub type Tile {
  pub readonly cell: Size,
  pub readonly middle: Point,
  pub readonly contrast: F64,
  pub readonly energy: F64,
  levels: Levels,
  slopes_x: Levels,
  slopes_y: Levels,
}

// Two frames, of which the earlier is cut into tiles. Each is read at spots `step` pixels apart.
pub type Tiling { pub readonly tiles: List<Tile>, after: Soft, step: Int }

// A tile is read at this many spots each way.
const spots = 8

type Levels = [[F32; spots]; spots]

pub fn Tiling.new(before: Picture, after: Picture) -> Tiling {
  (cells, soft) = (Cells.new(before), Soft.new(before))

  // Spots that were any closer would all show the same thing.
  step = max(cells.cell_side.ceil_div(spots), radius / 2)

  // The outer tiles are drawn in from the edges, so that a tremor leaves them in the picture.
  inset = F64(cells.cell_side / 3 + radius + spots / 2 * step)
  room = before.center().minus(Point { x: inset, y: inset })
  var tiles = List<Tile>()
  for cell in 0..cells.size() {
    patch = cells.middle(cell)
    spot = patch.middle().minus(before.center())
    middle = Point { x: drawn_in(spot.x, room.x), y: drawn_in(spot.y, room.y) }
    levels = soft.read(middle, step) else continue
    slopes_x = soft.slopes(middle, step, Point { x: 0.5 }) else continue
    slopes_y = soft.slopes(middle, step, Point { y: 0.5 }) else continue
    contrast = patch.contrast(before)
    tiles.push(Tile { cell, middle, contrast, energy: energy(levels), levels, slopes_x, slopes_y })
  }

  Tiling { tiles, after: Soft.new(after), step }
}

fn drawn_in(distance: F64, room: F64) -> F64 {
  if room > 0.0 { distance.clamp(-room, room) } else { 0.0 }
}

// Whether there's nothing to make out.
pub fn Tile.is_blank(self) -> Bool { @energy < 2.0 * banding }

// Returns a tile's correlation with what's `shift` away in the later frame, or none if that's
// outside the picture.
fn Tiling.likeness(self, tile: Tile, shift: Point) -> F64? {
  seen = try @after.read(tile.middle.plus(shift), @step)
  mean_product(tile.levels, seen) / (tile.energy * energy(seen)).sqrt()
}

// In squared levels per pixel. Without it, a blank tile or a straight edge could slide any
// distance.
const least_slope = 0.001

// Returns the mean squared difference of a tile from what's `shift` away, in levels. It leaves out
// what a change of exposure would explain, or a slightly different shift.
pub fn Tiling.misfit(self, tile: Tile, shift: Point) -> F64? {
  seen = try @after.read(tile.middle.plus(shift), @step)
  left = difference(tile.levels, seen, F32((tile.energy / energy(seen)).sqrt()))
  (x, y) = (mean_product(left, tile.slopes_x), mean_product(left, tile.slopes_y))
  xx = mean_product(tile.slopes_x, tile.slopes_x) + least_slope
  yy = mean_product(tile.slopes_y, tile.slopes_y) + least_slope
  xy = mean_product(tile.slopes_x, tile.slopes_y)
  energy(left) - (yy * x * x - 2.0 * xy * x * y + xx * y * y) / (xx * yy - xy * xy)
}

simd fn difference(a: Levels, b: Levels, gain: F32 = 1.0) -> Levels {
  var left = a
  for row in 0..spots {
    for k in 0..spots { left[row][k] -= gain * b[row][k] }
  }

  left
}

// Two tiles of noise are seldom this alike.
const least_likeness = 0.5

const nudges = [Point { x: 2.0 }, Point { x: -2.0 }, Point { y: 2.0 }, Point { y: -2.0 }]

// Whether a tile moved by `shift`, to within about a pixel, and not just to somewhere near it.
pub fn Tiling.moved_by(self, tile: Tile, shift: Point) -> Bool {
  @fits_best(tile, shift, nudges.map(nudge => shift.plus(nudge)))
}

// Whether a tile is like what's `shift` away, and no more like what's at any of the `others`.
pub fn Tiling.fits_best(self, tile: Tile, shift: Point, others: [Point]) -> Bool {
  here = @likeness(tile, shift) else return false
  here >= least_likeness
    and not others.any(other => @likeness(tile, other) is some(there) and there > here)
}

// In squared levels. Rounding to whole levels leaves bands this strong in a clean sky. It's added
// to every tile's energy, so that they're like nothing.
const banding = 0.03

fn energy(levels: Levels) -> F64 { mean_product(levels, levels) + banding }

simd fn mean_product(a: Levels, b: Levels) -> F64 {
  var sums = [F32(0); spots]
  for row in 0..spots {
    for k in 0..spots { sums[k] += a[row][k] * b[row][k] }
  }

  F64(sums.sum()) / F64(spots * spots)
}

// Softening takes in this many pixels on each side, and the nearer ones count for more.
const radius = 7

inline fn weight(at: Int) -> Int { radius + 1 - (at - radius).abs() }

// The weights across, scaled so that a softened picture is as bright as it was.
const shares: List<F32> =
  List.filled_by(2 * radius + 1, at => F32(weight(at)) / F32((radius + 1).pow(4)))

// A softened picture, without the `radius` pixels at each edge. Its levels aren't rounded, since
// less than one can tell two bricks apart.
type Soft { width: Int, height: Int, levels: List<F32> }

fn Soft.new(picture: Picture) -> Soft {
  (width, height) = (max(picture.width - 2 * radius, 0), max(picture.height - 2 * radius, 0))
  var levels = List.filled(width * height, F32(0)), sums = List.filled(picture.width, u16(0))
  for y in 0..height {
    soften_row(picture, y, edit sums, edit levels[y * width..][..width])
  }

  Soft { width, height, levels }
}

simd fn soften_row(picture: Picture, top: Int, edit column_sums: [u16], edit soft: [F32]) {
  column_sums.fill(0)
  for down in 0..=2 * radius {
    (row, times) = (picture.span(0, top + down, column_sums.size), u16(weight(down)))

    // This can't wrap, since the weights add up to 64.
    for x in 0..column_sums.size { column_sums[x] +%= times *% u16(row[x]) }
  }

  if soft.is_empty() { return }
  sums = column_sums[..soft.size + 2 * radius]
  for x in 0..soft.size {
    var level = F32(0)
    for across in 0..2 * radius + 1 { level += shares[across] * F32(sums[x + across]) }
    soft[x] = level
  }
}

// Reads a tile's spots, or returns none if they aren't all in the picture.
simd fn Soft.read(self, middle: Point, step: Int) -> Levels? {
  span = (spots - 1) * step
  if min(@width, @height) < span + 2 { return none }

  corner = middle.plus(Point { x: F64(@width - span - 1), y: F64(@height - span - 1) }.times(0.5))
  x = try corner.x.floor().to_int(0, @width - span - 2)
  y = try corner.y.floor().to_int(0, @height - span - 2)
  (right, down) = (F32(corner.x - F64(x)), F32(corner.y - F64(y)))

  var levels = [[F32(0); spots]; spots]
  for row in 0..spots {
    start = (y + row * step) * @width + x
    (above, below) = (@levels[start..][..span + 2], @levels[start + @width..][..span + 2])
    for k in 0..spots {
      at = k * step
      top = above[at] + (above[at + 1] - above[at]) * right
      bottom = below[at] + (below[at + 1] - below[at]) * right
      levels[row][k] = top + (bottom - top) * down
    }
  }

  remove_light(edit levels)
  levels
}

// Returns how much each spot changes from `half` before it to `half` after it.
fn Soft.slopes(self, middle: Point, step: Int, half: Point) -> Levels? {
  difference(try @read(middle.plus(half), step), try @read(middle.minus(half), step))
}

const from_middle: [F32; spots] = [-3.5, -2.5, -1.5, -0.5, 0.5, 1.5, 2.5, 3.5]

// Takes out the mean and any even slope, which a blank sky has too.
inline fn remove_light(edit levels: Levels) {
  var sums = [F32(0); spots], down = [F32(0); spots]
  for row in 0..spots {
    for k in 0..spots {
      sums[k] += levels[row][k]
      down[k] += levels[row][k] * from_middle[row]
    }
  }

  var across = F32(0), spread = F32(0)
  for k in 0..spots {
    across += sums[k] * from_middle[k]
    spread += F32(spots) * from_middle[k] * from_middle[k]
  }

  (mean, per_x, per_y) = (sums.sum() / F32(spots * spots), across / spread, down.sum() / spread)
  for row in 0..spots {
    for k in 0..spots {
      levels[row][k] -= mean + per_x * from_middle[k] + per_y * from_middle[row]
    }
  }
}
