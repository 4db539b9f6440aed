// Fills a plane of the output from a window on the same plane of the source.

import ./format { Channels }
import ./window { Position, Window, unit }

// One plane's samples, row after row.
pub data Samples { bytes: [u8], width: format.Side, height: format.Side, channels: Channels }
  where bytes.size == width * channels * height

pub fn warp(source: Samples, view: Window, edit output: [u8]) {
  require view.width == source.width, view.height == source.height
  require output.size == source.bytes.size
  tested claim same as plain_warp

  lanes = Lanes.new(view, source.channels)
  row_size = source.width * source.channels
  for y in 0..source.height {
    edit row = output[y * row_size..(y + 1) * row_size]
    done = warp_blocks(source, view, lanes, y, edit row)
    warp_pixels(source, view, y, done, edit row)
  }
}

fn plain_warp(source: Samples, view: Window, edit output: [u8]) {
  require view.width == source.width, view.height == source.height
  require output.size == source.bytes.size

  row_size = source.width * source.channels
  for y in 0..source.height {
    warp_pixels(source, view, y, 0, edit output[y * row_size..(y + 1) * row_size])
  }
}

// The bytes of output that are made at once.
const block = 16

// Where each byte of a block comes from, compared with the block's first byte.
data Lanes { byte: [u16; block], right: [u16; block], down: [u16; block] }

fn Lanes.new(view: Window, channels: Channels) -> Lanes {
  var lanes = Lanes { byte: [0; block], right: [0; block], down: [0; block] }
  for k in 0..block {
    pixel = k / channels
    lanes.byte[k] = u16(pixel * view.along / unit * channels + k % channels)

    // These wrap, so as to keep just the fraction of a pixel.
    lanes.right[k] = u16.wrap(pixel * view.along)
    lanes.down[k] = u16.wrap(pixel * view.across)
  }

  lanes
}

// Fills row `y` of the output for as long as a whole block can be read and written, and returns the
// number of pixels that it finished.
//
// A window is never larger than its frame, so a block of output comes from at most a block of each
// of two source rows, and shuffles can do the work of gathers. Where a rolled window crosses into
// another row, the rest of the block is wrong, so the next block starts there and writes over it.
simd fn warp_blocks(source: Samples, view: Window, lanes: Lanes, y: Size, edit row: [u8]) -> Size {
  require y < source.height

  (bytes, channels) = (source.bytes, source.channels)
  row_size = source.width * channels
  block_pixels = block / channels
  var x = 0, from_x = view.left - view.across * y, from_y = view.top + view.along * y
  while x * channels + block <= row.size {
    at = (from_y >> 16) * row_size + (from_x >> 16) * channels
    if at + row_size + channels + block > bytes.size { break }

    (first_right, first_down) = (u16.wrap(from_x), u16.wrap(from_y))
    var right = [u16(0); block], down = [u16(0); block], picks = [u8(0); block]
    for k in 0..block { right[k] = first_right +% lanes.right[k] }
    for k in 0..block { down[k] = first_down +% lanes.down[k] }
    for k in 0..block {
      carry = if right[k] < first_right { u16(channels) } else { 0 }
      picks[k] = u8.wrap(lanes.byte[k] +% carry)
    }

    top_left = pick(bytes, at, picks)
    top_right = pick(bytes, at + channels, picks)
    bottom_left = pick(bytes, at + row_size, picks)
    bottom_right = pick(bytes, at + row_size + channels, picks)

    var blended = [u8(0); block]
    for k in 0..block {
      blended[k] =
        blend(top_left[k], top_right[k], bottom_left[k], bottom_right[k], right[k], down[k])
    }

    edit written = row[x * channels..][..block]
    for k in 0..block { written[k] = blended[k] }

    pixels = pixels_in_row(first_down, view.across, block_pixels)
    (x, from_x, from_y) = (x + pixels, from_x + view.along * pixels, from_y + view.across * pixels)
  }

  x
}

inline fn pick(bytes: [u8], at: Int, picks: [u8; block]) -> [u8; block] {
  loaded = bytes[at..at + block]
  var choices = [u8(0); block], picked = [u8(0); block]
  for k in 0..block { choices[k] = loaded[k] }

  // The mask only changes the last lane of an RGB block, which isn't part of a whole pixel.
  for k in 0..block { picked[k] = choices[picks[k] & 15] }
  picked
}

// Counts the pixels, up to `most`, that come from the same source row as one that's `down` below
// it.
inline fn pixels_in_row(down: u16, across: Int, most: Int) -> Int {
  if 0 <= down + across * (most - 1) < unit { return most }
  room = if across > 0 { unit - 1 - Int(down) } else { Int(down) }
  room / across.abs() + 1
}

// Fills row `y` of the output, from the pixel `first` to its end.
fn warp_pixels(source: Samples, view: Window, y: Size, first: Size, edit row: [u8]) {
  require view.width == source.width, view.height == source.height
  require y < source.height, row.size == source.width * source.channels

  for x in first..source.width {
    proof window.every_pixel_is_inside(view, x, y)
    from_x = view.left + view.along * x - view.across * y
    from_y = view.top + view.across * x + view.along * y
    for channel in 0..source.channels {
      row[x * source.channels + channel] = source.sample(from_x, from_y, channel)
    }
  }
}

// Blends the four pixels around a position.
fn Samples.sample(self, x: Position, y: Position, channel: Size) -> u8 {
  proved require x <= (@width - 1) * unit, y <= (@height - 1) * unit, channel < @channels

  // A position that's exactly on a column or a row needs no neighbor, and may have none.
  (left, right) = (x / unit, x.ceil_div(unit))
  (top, bottom) = (y / unit, y.ceil_div(unit))
  blend(
    @at(left, top, channel),
    @at(right, top, channel),
    @at(left, bottom, channel),
    @at(right, bottom, channel),
    u16(x % unit),
    u16(y % unit),
  )
}

fn Samples.at(self, x: Size, y: Size, channel: Size) -> u8 {
  // **Nothing is made up.** A column past the edge would be read from the next row, with no panic.
  proved require x < @width, y < @height, channel < @channels

  @bytes[(y * @width + x) * @channels + channel]
}

// `right` and `down` say how far the position is from the top left pixel, in units.
inline fn blend(
  top_left: u8,
  top_right: u8,
  bottom_left: u8,
  bottom_right: u8,
  right: u16,
  down: u16,
) -> u8 {
  // A blend is never darker or brighter than the pixels that it's made of.
  claim min(min(top_left, top_right), min(bottom_left, bottom_right)) <= result
  claim result <= max(max(top_left, top_right), max(bottom_left, bottom_right))
  claim if right == 0 and down == 0 { result == top_left }

  top = mix_across(top_left, top_right, right)
  bottom = mix_across(bottom_left, bottom_right, right)
  u8((mix_down(top, bottom, down) + 128) >> 8)
}

// Returns 256ths of a level.
inline fn mix_across(left: u8, right: u8, fraction: u16) -> u16 {
  claim 256 * min(left, right) <= result <= 256 * max(left, right)

  weight = fraction >> 8
  u16(left) * (256 - weight) + u16(right) * weight
}

inline fn mix_down(top: u16, bottom: u16, fraction: u16) -> u16 {
  claim min(top, bottom) <= result <= max(top, bottom)

  top - part_of(top, fraction) + part_of(bottom, fraction)
}

inline fn part_of(whole: u16, fraction: u16) -> u16 { u16((u32(whole) * u32(fraction)) >> 16) }
