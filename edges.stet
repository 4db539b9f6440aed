// Finds the straight edges of plain boards. One shows how far it moved across itself, and nothing
// of how far it moved along, so it can't be tracked as a patch is.

import ./noise
import ./patches { Cells, Patch, least_texture, side, texture }
import ./picture { Picture, Pyramid }
import ./point { Point }

// `across` is a step of one pixel, at right angles to the edge.
pub data Edge { patch: Patch, across: Point }

// Whether there are enough of these to be boards, and not just a horizon or a black border.
pub fn are_many(count: Size, cells: Cells) -> Bool { count > 0 and 5 * count >= cells.size() }

// An edge changes at least this many times as much across itself as along.
const straight = 10.0

// Returns the patches and the edges. Noise or a slant gives a plain edge enough texture to be
// picked, and it would then seem to slide anywhere along itself. So it makes way for what else is
// in its cell.
pub fn sort_out(pyramid: Pyramid, take patches: List<Patch>) -> (List<Patch>, List<Edge>) {
  (picture, cells) = (pyramid.finest(), Cells.new(pyramid.finest()))
  clear = patches.count(patch => not slopes(picture, patch).are_over(straight))
  if not are_many(cells.size() - clear, cells) { return (patches, []) }

  strongest = List
    .filled_by(cells.size(), cell => {
      found = cells.candidates(cell).map(patch => slopes(picture, patch))
      found.max_by(each => each.most) else panic("a cell has candidates")
    })
    .filter(each => each.are_over(straight))

  // A blur draws a garden out into streaks, but those aren't plain.
  plain = strongest.count(each => each.are_plain())
  if not are_many(plain, cells) or 2 * plain < strongest.size { return (patches, []) }

  edges = strongest.map(each => Edge { patch: each.patch, across: each.steepest })
  others = patches.filter_map(patch => {
    if is_clear(pyramid, patch) or not edges.any(edge => edge.patch.cell == patch.cell) {
      return patch
    }

    cells.candidates(patch.cell)
      .filter(other => is_clear(pyramid, other))
      .max_by(other => texture(picture, other.x, other.y))
  })

  (others, edges)
}

// Whether a patch has more to be tracked by than an edge and noise.
fn is_clear(pyramid: Pyramid, patch: Patch) -> Bool {
  texture(pyramid.finest(), patch.x, patch.y) >= least_texture
    and not slopes(pyramid.finest(), patch).are_over(straight)
    and not noise.is_like(pyramid, patch)
}

// How much a patch changes in the direction that changes it most, which is `steepest`, and at right
// angles to that. Both are in squared levels per pixel.
data Slopes { patch: Patch, steepest: Point, most: F64, least: F64 }

// The bands that rounding leaves in a clean sky are straight too, but far fainter.
fn Slopes.are_over(self, ratio: F64) -> Bool { @most >= max(ratio * @least, least_texture) }

// Noise has the least texture for a patch at a variance of 3, and 0.23 of a variance gets into
// these slopes.
const least_grain = 0.7

// A plain edge changes this many times as much across itself as along, so its slopes are 7 times as
// steep. It's a choice, set well above `straight` so that a blurred garden's streaks fall short.
const very_straight = 50.0

// Whether an edge has too little grain to be tracked along. A strong one needs more, and above all
// if it slants, since it's then a little jagged.
fn Slopes.are_plain(self) -> Bool {
  // This is the share of `most` that may show in `least` with no grain at all. It's a rule of thumb
  // that covers the tests' sharp boards, which show 1/1500 at a slant of 4° and 1/260 at 15°, where
  // they're worst. It allows 1/1500 for an upright or a flat edge, and 1/250 at 15°.
  jagged = 1.0 / 1500.0 + (@steepest.x * @steepest.y).abs() / 75.0
  @are_over(very_straight) and @least < least_grain + jagged * @most
}

// These are Scharr's slopes, which unlike a patch's texture point the right way on a slanting line.
simd fn slopes(picture: Picture, patch: Patch) -> Slopes {
  var across_squared = [F32(0); side], down_squared = [F32(0); side], product = [F32(0); side]
  for y in patch.y..patch.y + side {
    (above, here, below) = (
      picture.span(patch.x - 1, y - 1, side + 2),
      picture.span(patch.x - 1, y, side + 2),
      picture.span(patch.x - 1, y + 1, side + 2),
    )

    for k in 0..side {
      (falling, rising) = (F32(below[k + 2]) - F32(above[k]), F32(above[k + 2]) - F32(below[k]))
      dx = 3.0 * (falling + rising) + 10.0 * (F32(here[k + 2]) - F32(here[k]))
      dy = 3.0 * (falling - rising) + 10.0 * (F32(below[k + 1]) - F32(above[k + 1]))
      across_squared[k] += dx * dx
      down_squared[k] += dy * dy
      product[k] += dx * dy
    }
  }

  // A slope of one level for each pixel comes to 32.
  scale = 1.0 / F64(32 * 32 * side * side)
  (xx, yy) = (F64(across_squared.sum()) * scale, F64(down_squared.sum()) * scale)
  xy = F64(product.sum()) * scale
  gap = (xx - yy).hypot(2.0 * xy)
  steepest = Point { x: 1.0 }.turned((2.0 * xy).atan2(xx - yy) / 2.0)
  Slopes { patch, steepest, most: (xx + yy + gap) / 2.0, least: (xx + yy - gap) / 2.0 }
}
