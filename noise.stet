// Tells the patches that may have been picked for nothing but the noise in a blank sky.

import ./patches { Cells, Patch, side, texture }
import ./picture { Picture, Pyramid }

// Marks the patches that are like noise. A very dim garden's are too, but it shows in a smaller
// picture. So none is marked unless most of them are still like noise there. That can't be asked of
// each one, since those at the foot of the sky take in the hedge.
pub fn mark(pyramid: Pyramid, take patches: List<Patch>) -> List<Patch> {
  noisy = patches.filter(patch => is_like(pyramid, patch))
  level = min(2, pyramid.pictures.size - 1)
  if 2 * noisy.count(patch => shape(pyramid, patch, level) < usual_shape) <= noisy.size {
    return patches
  }

  patches.map(patch => {
    clear = out_of_the_noise(pyramid.finest(), patch)
    Patch { ..clear, is_like_noise: is_like(pyramid, clear) }
  })
}

pub fn is_like(pyramid: Pyramid, patch: Patch) -> Bool { shape(pyramid, patch, 0) < most_shape }

// Noise passes for texture, and so draws a patch on top of a hedge up into the sky. This moves it
// to any place in its cell that's far clearer.
fn out_of_the_noise(picture: Picture, patch: Patch) -> Patch {
  own = clarity(picture, patch)
  if own > 0.75 { return patch }
  candidates = Cells.new(picture).candidates(patch.cell)
  clearest = candidates.max_by(each => clarity(picture, each)) else panic("a cell has candidates")
  if clarity(picture, clearest) > 2.0 * own { clearest } else { patch }
}

// This is about a half for noise, and more for a scene.
fn clarity(picture: Picture, patch: Patch) -> F64 {
  texture(picture, patch.x, patch.y) / (specks(picture, patch) + 1.0)
}

// Noise has a shape of about 1. It's usually under the first of these, and seldom over the second.
const usual_shape = 2.0
const most_shape = 3.0

// Returns the variance of the noise that would make a patch as speckled as it is.
simd fn specks(picture: Picture, patch: Patch) -> F64 {
  var squares: i32 = 0
  for y in patch.y..patch.y + side {
    (above, below) = (picture.span(patch.x, y, side + 1), picture.span(patch.x, y + 1, side + 1))

    // This can't wrap, since it adds up only 256 numbers of 18 bits.
    for k in 0..side {
      twist = i32(above[k]) - i32(above[k + 1]) - i32(below[k]) + i32(below[k + 1])
      squares +%= twist *% twist
    }
  }

  F64(squares) / F64(4 * side * side)
}

// A patch is cut into this many blocks each way, and a block is as many pixels.
const blocks = 4

// So this is both the number of blocks and the pixels in each.
const area = F64(blocks * blocks)

// Blocks are 0.5 or 1.5 blocks from a patch's middle, along either axis. `leverage` is the square
// of that, summed over all of the patch's pixels.
const middle_block = F64(blocks - 1) / 2.0
const leverage = area * area * (0.5 * 0.5 + 1.5 * 1.5) / 2.0

// Noise averages out, and a scene doesn't. So this returns how much a patch's blocks differ from an
// even slope of light, as a multiple of what the specks within them would explain.
fn shape(pyramid: Pyramid, patch: Patch, level: Size) -> F64 {
  (sums, squares) = block_sums(pyramid.pictures[level], patch, level)
  var total = 0.0, across = 0.0, down = 0.0, block_squares = 0.0
  for at, sum in sums {
    (total, block_squares) = (total + F64(sum), block_squares + F64(sum * sum) / area)
    across += F64(sum) * (F64(at % blocks) - middle_block)
    down += F64(sum) * (F64(at / blocks) - middle_block)
  }

  // This is an analysis of variance, so each sum of squares goes over its degrees of freedom. The
  // light takes 3 from the blocks, for its mean and two slopes, and each block takes 1 from its
  // pixels.
  light = total * total / (area * area) + (across * across + down * down) / leverage
  between = (block_squares - light) / (area - 3.0)
  within = (F64(squares) - block_squares) / (area * (area - 1.0))
  if within > 0.0 { between / within } else { F64.infinity() }
}

// Returns the sum of the levels in each block, by rows, and that of all their squares. Near an edge
// of a smaller picture, the nearest patch that fits stands in.
fn block_sums(picture: Picture, patch: Patch, level: Size) -> ([Int; blocks * blocks], Int) {
  middle = patch.middle().times(0.5.powi(level))
  x = (middle.x - F64(side / 2)).to_int_clamped(0, picture.width - side)
  y = (middle.y - F64(side / 2)).to_int_clamped(0, picture.height - side)
  var sums = [0; blocks * blocks], squares = 0
  for row in 0..side {
    for k, brightness in picture.span(x, y + row, side) {
      sums[row / blocks * blocks + k / blocks] += brightness
      squares += Int(brightness) * Int(brightness)
    }
  }

  (sums, squares)
}
