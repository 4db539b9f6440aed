// Picks patches that have enough texture to be found again, spread over the whole picture.

import ./picture { Picture }
import ./point { Point }

// A patch is a square of this many pixels each way.
pub const side = 16

// A patch's slopes are measured from its neighbors, so it stays this far from the edges.
pub const rim = 1

// The picture is divided into about this many cells, and each gives at most one patch.
const wanted_cells = 160

// In squared levels per pixel. Less than this is a blank wall, the sky or a straight edge.
pub const least_texture = 1.5

// `x` and `y` are a patch's top left pixel. A cell has the same number in each frame of a clip.
// One that's like noise may be a blank sky, or a lawn whose blades are as fine as the pixels.
pub data Patch { cell: Size, x: Int, y: Int, is_like_noise: Bool = false }

pub fn Patch.middle(self) -> Point { Point { x: F64(@x + side / 2), y: F64(@y + side / 2) } }

// Returns the variance of a patch's levels.
pub fn Patch.contrast(self, picture: Picture) -> F64 {
  var sum = 0, squares = 0
  for row in @y..@y + side {
    for level in picture.span(@x, row, side) {
      (sum, squares) = (sum + level, squares + Int(level) * Int(level))
    }
  }

  area = F64(side * side)
  F64(squares) / area - (F64(sum) / area).powi(2)
}

// The cells of a picture. `places_x` and `places_y` count where a patch's top left pixel could be.
pub type Cells {
  pub readonly cell_side: Int,
  columns: Int,
  rows: Int,
  places_x: Int,
  places_y: Int,
}

pub fn Cells.new(picture: Picture) -> Cells {
  (places_x, places_y) = (picture.width - side - 2 * rim + 1, picture.height - side - 2 * rim + 1)
  if places_x < 1 or places_y < 1 {
    return Cells { cell_side: 0, columns: 0, rows: 0, places_x, places_y }
  }

  cell_side = max((places_x * places_y / wanted_cells).isqrt(), side * 3 / 4)
  (columns, rows) = (max(places_x / cell_side, 1), max(places_y / cell_side, 1))
  Cells { cell_side, columns, rows, places_x, places_y }
}

pub fn Cells.size(self) -> Size { @columns * @rows }

// Each cell has three places across by three down, and `place` counts them by rows.
fn Cells.patch(self, cell: Size, place: Int) -> Patch {
  Patch {
    cell,
    x: rim + spread(3 * (cell % @columns) + place % 3, 3 * @columns, @places_x),
    y: rim + spread(3 * (cell / @columns) + place / 3, 3 * @rows, @places_y),
  }
}

pub fn Cells.middle(self, cell: Size) -> Patch { @patch(cell, 4) }

// Whether a cell is one of `others`, or meets one at a side or a corner.
pub fn Cells.touches(self, cell: Size, others: [Size]) -> Bool {
  others.any(other => {
    (cell % @columns - other % @columns).abs() <= 1
      and (cell / @columns - other / @columns).abs() <= 1
  })
}

// Returns the cell that has a spot, which is measured from the picture's top left corner.
pub fn Cells.around(self, spot: Point) -> Size? {
  (x, y) = (spot.x - F64(rim + side / 2), spot.y - F64(rim + side / 2))
  column = try (x * F64(@columns) / F64(@places_x)).floor().to_int(0, @columns - 1)
  row = try (y * F64(@rows) / F64(@places_y)).floor().to_int(0, @rows - 1)
  row * @columns + column
}

pub fn Cells.candidates(self, cell: Size) -> List<Patch> {
  List.filled_by(9, place => @patch(cell, place))
}

pub fn pick(picture: Picture) -> List<Patch> {
  cells = Cells.new(picture)
  var patches = List<Patch>()
  for cell in 0..cells.size() {
    candidates = cells.candidates(cell)
    textures = candidates.map(patch => texture(picture, patch.x, patch.y))
    best = textures.find_max_by(amount => amount) else never
    if textures[best] >= least_texture { patches.push(candidates[best]) }
  }

  patches
}

// Returns the mean of the patches' squared distances from their own middle.
pub fn scatter(patches: [Patch]) -> F64 {
  count = F64(patches.size)
  (x, y) = (patches.sum(patch => F64(patch.x)) / count, patches.sum(patch => F64(patch.y)) / count)
  patches.sum(patch => (F64(patch.x) - x).powi(2) + (F64(patch.y) - y).powi(2)) / count
}

// Whether a group with this much scatter is spread over the picture nearly as `all` are, as a
// background is. A subject's patches are bunched together.
pub fn is_widely_spread(own_scatter: F64, all: [Patch]) -> Bool {
  own_scatter >= 0.4 * scatter(all)
}

// Returns the middle of part `index`, when `length` is cut into `count` equal parts.
fn spread(index: Int, count: Int, length: Int) -> Int { (2 * index + 1) * length / (2 * count) }

// Measures how much a patch changes when it slides in the direction that changes it least (Shi and
// Tomasi's measure). An even slope doesn't count, since sliding it looks like a change of exposure.
pub simd fn texture(picture: Picture, x: Int, y: Int) -> F64 {
  var across = [i32(0); side], down = [i32(0); side]
  var across_squared = [i32(0); side], down_squared = [i32(0); side], product = [i32(0); side]
  for row in y..y + side {
    (left, right) = (picture.span(x - 1, row, side), picture.span(x + 1, row, side))
    (above, below) = (picture.span(x, row - 1, side), picture.span(x, row + 1, side))

    // None of these can wrap, since each adds up only 16 numbers of 17 bits.
    for k in 0..side {
      (dx, dy) = (i32(right[k]) - i32(left[k]), i32(below[k]) - i32(above[k]))
      across[k] +%= dx
      down[k] +%= dy
      across_squared[k] +%= dx *% dx
      down_squared[k] +%= dy *% dy
      product[k] +%= dx *% dy
    }
  }

  xx = mean(across_squared) - mean(across) * mean(across)
  yy = mean(down_squared) - mean(down) * mean(down)
  xy = mean(product) - mean(across) * mean(down)
  least_eigenvalue = (xx + yy - ((xx - yy) * (xx - yy) + 4.0 * xy * xy).sqrt()) / 2.0
  least_eigenvalue / 4.0  // Each difference spanned two pixels.
}

inline fn mean(column_sums: [i32; side]) -> F64 {
  var total: i32 = 0
  for k in 0..side { total +%= column_sums[k] }
  F64(total) / F64(side * side)
}
