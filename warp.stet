// Fills a plane of the output from a window on the same plane of the source.

part proofs/warp

import ./format { Channels }
import ./window { Line, Position, Window, unit }

// One plane's samples, row after row.
pub data Samples { bytes: [u8], width: format.Side, height: format.Side, channels: Channels }
  where bytes.size == width * channels * height

// What byte `at` of the output has to be.
pub spec fn Samples.seen_through(self, view: Window, at: Int) -> Int {
  line = view.lines.get(at / (@width * @channels)) else return 0
  @seen_along(line, at % (@width * @channels))
}

// The same, for byte `at` of one row.
spec fn Samples.seen_along(self, line: Line, at: Int) -> Int {
  opaque

  x = at / @channels
  @level_at(line.source_x(x), line.source_y(x), at % @channels)
}

// The blend of the pixels on each side of a position. A spec needs a value everywhere, so this and
// `pixel` give 0 outside the frame, but `nothing_is_made_up` shows that no window goes there.
spec fn Samples.level_at(self, x: Int, y: Int, channel: Int) -> Int {
  opaque

  if x < 0 or y < 0 { return 0 }
  blend(
    @pixel(x / unit, y / unit, channel),
    @pixel(x.ceil_div(unit), y / unit, channel),
    @pixel(x / unit, y.ceil_div(unit), channel),
    @pixel(x.ceil_div(unit), y.ceil_div(unit), channel),
    u16(x % unit),
    u16(y % unit),
  )
}

spec fn Samples.pixel(self, x: Int, y: Int, channel: Int) -> u8 {
  claim if 0 <= x < @width and 0 <= y < @height and 0 <= channel < @channels {
    (y * @width + x) * @channels + channel < @bytes.size
  }

  @bytes.get((y * @width + x) * @channels + channel) else 0
}

// **Nothing is made up.** Each byte of the output is no darker or brighter than the same channel of
// the pixels next to its place, and those are all inside the frame.
pub proof fn nothing_is_made_up(source: Samples, view: Window, x: Int, y: Int, channel: Int) {
  require view.width == source.width, view.height == source.height
  require 0 <= x < source.width, 0 <= y < source.height, 0 <= channel < source.channels

  spec left = view.lines[y].source_x(x).floor_div(unit)
  spec right = view.lines[y].source_x(x).ceil_div(unit)
  spec top = view.lines[y].source_y(x).floor_div(unit)
  spec bottom = view.lines[y].source_y(x).ceil_div(unit)
  spec a = source.pixel(left, top, channel)
  spec b = source.pixel(right, top, channel)
  spec c = source.pixel(left, bottom, channel)
  spec d = source.pixel(right, bottom, channel)
  spec level = source.seen_through(view, (y * source.width + x) * source.channels + channel)

  claim 0 <= left <= right < source.width and 0 <= top <= bottom < source.height
  claim min(min(a, b), min(c, d)) <= level <= max(max(a, b), max(c, d))

  window.every_pixel_is_inside(view.lines[y], view.width, view.height, x)
  byte_of_pixel(source, view.lines[y], x, channel)
}

pub fn warp(source: Samples, view: Window, edit output: [u8]) {
  require view.width == source.width, view.height == source.height
  require output.size == source.bytes.size
  claim every at in 0..output.size { output[at] == source.seen_through(view, at) }
  claim same as plain_warp

  var lanes = Lanes.new(view.lines[0], source.channels)
  row_size = source.width * source.channels
  for y in 0..source.height {
    // The lanes are right for some line, and are only made again if this one's steps differ.
    invariant every k in 0..block { lanes.is_right_at(source.channels, k) }

    line = view.lines[y]
    if not lanes.suits(line) { lanes = Lanes.new(line, source.channels) }
    edit row = output[y * row_size..(y + 1) * row_size]
    done = warp_blocks(source, line, lanes, edit row)
    warp_pixels(source, line, done, edit row)
  }
}

fn plain_warp(source: Samples, view: Window, edit output: [u8]) {
  require view.width == source.width, view.height == source.height
  require output.size == source.bytes.size
  claim every at in 0..output.size { output[at] == source.seen_through(view, at) }

  row_size = source.width * source.channels
  for y in 0..source.height {
    warp_pixels(source, view.lines[y], 0, edit output[y * row_size..(y + 1) * row_size])
  }
}

// The bytes of output that are made at once.
const block = 16

// Where each byte of a block comes from, compared with the block's first byte. That's the same
// for all lines with this `along` and `across`.
data Lanes { along: Int, across: Int, byte: [u16; block], right: [u16; block], down: [u16; block] }

fn Lanes.suits(self, line: Line) -> Bool { @along == line.along and @across == line.across }

spec fn Lanes.is_right_at(self, channels: Channels, k: Int) -> Bool {
  pixel = k / channels
  0 <= k < block
    and @byte[k] == pixel * @along / unit * channels + k % channels
    and @right[k] == (pixel * @along).floor_mod(unit)
    and @down[k] == (pixel * @across).floor_mod(unit)
}

fn Lanes.new(line: Line, channels: Channels) -> Lanes {
  claim result.suits(line) and every k in 0..block { result.is_right_at(channels, k) }
  claim never panics

  (along, across) = (line.along, line.across)
  var lanes = Lanes { along, across, byte: [0; block], right: [0; block], down: [0; block] }
  for k in 0..block {
    pixel = k / channels
    lanes.byte[k] = u16(pixel * along / unit * channels + k % channels)

    // These wrap, so as to keep just the fraction of a pixel.
    lanes.right[k] = u16.wrap(pixel * along)
    lanes.down[k] = u16.wrap(pixel * across)
  }

  lanes
}

// Fills a row of the output for as long as a whole block can be read and written, and returns the
// number of pixels that it finished.
//
// A window is never larger than its frame, so a block of output comes from at most a block of each
// of two source rows, and shuffles can do the work of gathers. Where a rolled window crosses into
// another row, the rest of the block is wrong, so the next block starts there and writes over it.
simd fn warp_blocks(source: Samples, line: Line, lanes: Lanes, edit row: [u8]) -> Size {
  proved require line.fits(source.width, source.height), row.size == source.width * source.channels
  proved require lanes.suits(line), every k in 0..block { lanes.is_right_at(source.channels, k) }
  claim result <= source.width
  claim every at in 0..result * source.channels { row[at] == source.seen_along(line, at) }
  claim never panics
  claim terminates

  (bytes, channels) = (source.bytes, source.channels)
  row_size = source.width * channels
  block_pixels = block / channels
  var x = 0, from_x: Int = line.left, from_y: Int = line.top
  while x * channels + block <= row.size {
    // Every byte before pixel `x` is right. Those after it may be wrong, and are written again.
    invariant every done in 0..x * channels { row[done] == source.seen_along(line, done) }
    invariant from_x == line.source_x(x) and from_y == line.source_y(x)
    decreases source.width - x

    proof window.every_pixel_is_inside(line, source.width, source.height, x)
    at = (from_y >> 16) * row_size + (from_x >> 16) * channels
    if at + row_size + channels + block > bytes.size { break }

    (first_right, first_down) = (u16.wrap(from_x), u16.wrap(from_y))
    blended = blend_block(source, lanes, at, first_right, first_down)
    pixels = pixels_in_row(first_down, line.across, block_pixels)
    prove every k in 0..pixels * channels {
      blended[k] == source.seen_along(line, x * channels + k)
    } by {
      lane_is_right(source, line, lanes, x, pixels, k)
    }

    edit written = row[x * channels..][..block]
    for k in 0..block { written[k] = blended[k] }

    (x, from_x, from_y) = (x + pixels, from_x + line.along * pixels, from_y + line.across * pixels)
  }

  x
}

// Makes the block whose first pixel is `first_right` and `first_down` from the source's byte `at`.
inline fn blend_block(
  source: Samples,
  lanes: Lanes,
  at: Size,
  first_right: u16,
  first_down: u16,
) -> [u8; block] {
  proved require at + source.width * source.channels + source.channels + block <= source.bytes.size
  claim every k in 0..block {
    result[k] == lane(source, lanes, at, first_right, first_down, k)
  }

  claim never panics

  (bytes, channels) = (source.bytes, source.channels)
  row_size = source.width * channels
  var right = [u16(0); block], down = [u16(0); block], picks = [u8(0); block]
  for k in 0..block { right[k] = first_right +% lanes.right[k] }
  for k in 0..block { down[k] = first_down +% lanes.down[k] }
  for k in 0..block {
    carry = if right[k] < first_right { u16(channels) } else { 0 }
    picks[k] = u8.wrap(lanes.byte[k] +% carry)
  }

  top_left = pick(bytes, at, picks)
  top_right = pick(bytes, at + channels, picks)
  bottom_left = pick(bytes, at + row_size, picks)
  bottom_right = pick(bytes, at + row_size + channels, picks)

  var blended = [u8(0); block]
  for k in 0..block {
    blended[k] =
      blend(top_left[k], top_right[k], bottom_left[k], bottom_right[k], right[k], down[k])
  }

  blended
}

inline fn pick(bytes: [u8], at: Int, picks: [u8; block]) -> [u8; block] {
  proved require 0 <= at <= bytes.size - block
  claim every k in 0..block { result[k] == bytes[at + picks[k] % 16] }

  loaded = bytes[at..at + block]
  var choices = [u8(0); block], picked = [u8(0); block]
  for k in 0..block { choices[k] = loaded[k] }

  // The mask only changes the last lane of an RGB block, which isn't part of a whole pixel.
  for k in 0..block { picked[k] = choices[picks[k] & 15] }
  picked
}

// Counts the pixels, up to `most`, that come from the same source row as one that's `down` below
// it.
inline fn pixels_in_row(down: u16, across: Int, most: Int) -> Int {
  proved require 1 <= most <= block, -unit <= across <= unit
  claim 1 <= result <= most and 0 <= down + across * (result - 1) < unit

  if 0 <= down + across * (most - 1) < unit { return most }
  room = if across > 0 { unit - 1 - Int(down) } else { Int(down) }
  room / across.abs() + 1
}

// Fills a row of the output, from the pixel `first` to its end.
fn warp_pixels(source: Samples, line: Line, first: Size, edit row: [u8]) {
  require row.size == source.width * source.channels
  proved require line.fits(source.width, source.height), first <= source.width
  proved require every at in 0..first * source.channels { row[at] == source.seen_along(line, at) }

  claim every at in 0..row.size { row[at] == source.seen_along(line, at) }
  claim never panics

  for x in first..source.width {
    invariant every at in 0..x * source.channels { row[at] == source.seen_along(line, at) }

    (from_x, from_y) = (line.left + line.along * x, line.top + line.across * x)
    for channel in 0..source.channels {
      row[x * source.channels + channel] = source.sample(from_x, from_y, channel)
    }
  }
}

// Blends the four pixels around a position.
fn Samples.sample(self, x: Position, y: Position, channel: Size) -> u8 {
  proved require x <= (@width - 1) * unit, y <= (@height - 1) * unit, channel < @channels
  claim result == @level_at(x, y, channel)
  claim never panics

  // A position that's exactly on a column or a row needs no neighbor, and may have none.
  (left, right) = (x / unit, x.ceil_div(unit))
  (top, bottom) = (y / unit, y.ceil_div(unit))
  blend(
    @at(left, top, channel),
    @at(right, top, channel),
    @at(left, bottom, channel),
    @at(right, bottom, channel),
    u16(x % unit),
    u16(y % unit),
  )
}

fn Samples.at(self, x: Size, y: Size, channel: Size) -> u8 {
  // **Nothing is made up.** A column past the edge would be read from the next row, with no panic.
  proved require x < @width, y < @height, channel < @channels
  claim result == @pixel(x, y, channel)
  claim never panics

  @bytes[(y * @width + x) * @channels + channel]
}

// `right` and `down` say how far the position is from the top left pixel, in units.
inline fn blend(
  top_left: u8,
  top_right: u8,
  bottom_left: u8,
  bottom_right: u8,
  right: u16,
  down: u16,
) -> u8 {
  // A blend is never darker or brighter than the pixels that it's made of.
  claim min(min(top_left, top_right), min(bottom_left, bottom_right)) <= result
  claim result <= max(max(top_left, top_right), max(bottom_left, bottom_right))
  claim if right == 0 and down == 0 { result == top_left }

  top = mix_across(top_left, top_right, right)
  bottom = mix_across(bottom_left, bottom_right, right)
  u8((mix_down(top, bottom, down) + 128) >> 8)
}

// Returns 256ths of a level.
inline fn mix_across(left: u8, right: u8, fraction: u16) -> u16 {
  claim 256 * min(left, right) <= result <= 256 * max(left, right)

  weight = fraction >> 8
  u16(left) * (256 - weight) + u16(right) * weight
}

inline fn mix_down(top: u16, bottom: u16, fraction: u16) -> u16 {
  claim min(top, bottom) <= result <= max(top, bottom)

  top - part_of(top, fraction) + part_of(bottom, fraction)
}

inline fn part_of(whole: u16, fraction: u16) -> u16 { u16((u32(whole) * u32(fraction)) >> 16) }
