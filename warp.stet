// Fills a plane of the output from a window on the same plane of the source.

import ./format { Channels }
import ./window { Position, Window, unit }

// One plane's samples, row after row.
pub data Samples { bytes: [u8], width: format.Side, height: format.Side, channels: Channels }
  where bytes.size == width * channels * height

pub fn warp(source: Samples, view: Window, edit output: [u8]) {
  require view.width == source.width, view.height == source.height
  require output.size == source.bytes.size

  row_size = source.width * source.channels
  for y in 0..source.height {
    warp_pixels(source, view, y, 0, edit output[y * row_size..(y + 1) * row_size])
  }
}

// Fills row `y` of the output, from the pixel `first` to its end.
fn warp_pixels(source: Samples, view: Window, y: Size, first: Size, edit row: [u8]) {
  require view.width == source.width, view.height == source.height
  require y < source.height, row.size == source.width * source.channels

  for x in first..source.width {
    proof window.every_pixel_is_inside(view, x, y)
    from_x = view.left + view.along * x - view.across * y
    from_y = view.top + view.across * x + view.along * y
    for channel in 0..source.channels {
      row[x * source.channels + channel] = source.sample(from_x, from_y, channel)
    }
  }
}

// Blends the four pixels around a position.
fn Samples.sample(self, x: Position, y: Position, channel: Size) -> u8 {
  proved require x <= (@width - 1) * unit, y <= (@height - 1) * unit, channel < @channels

  // A position that's exactly on a column or a row needs no neighbor, and may have none.
  (left, right) = (x / unit, x.ceil_div(unit))
  (top, bottom) = (y / unit, y.ceil_div(unit))
  blend(
    @at(left, top, channel),
    @at(right, top, channel),
    @at(left, bottom, channel),
    @at(right, bottom, channel),
    u16(x % unit),
    u16(y % unit),
  )
}

fn Samples.at(self, x: Size, y: Size, channel: Size) -> u8 {
  // **Nothing is made up.** A column past the edge would be read from the next row, with no panic.
  proved require x < @width, y < @height, channel < @channels

  @bytes[(y * @width + x) * @channels + channel]
}

// `right` and `down` say how far the position is from the top left pixel, in units.
inline fn blend(
  top_left: u8,
  top_right: u8,
  bottom_left: u8,
  bottom_right: u8,
  right: u16,
  down: u16,
) -> u8 {
  // A blend is never darker or brighter than the pixels that it's made of.
  claim min(min(top_left, top_right), min(bottom_left, bottom_right)) <= result
  claim result <= max(max(top_left, top_right), max(bottom_left, bottom_right))
  claim if right == 0 and down == 0 { result == top_left }

  top = mix_across(top_left, top_right, right)
  bottom = mix_across(bottom_left, bottom_right, right)
  u8((mix_down(top, bottom, down) + 128) >> 8)
}

// Returns 256ths of a level.
inline fn mix_across(left: u8, right: u8, fraction: u16) -> u16 {
  claim 256 * min(left, right) <= result <= 256 * max(left, right)

  weight = fraction >> 8
  u16(left) * (256 - weight) + u16(right) * weight
}

inline fn mix_down(top: u16, bottom: u16, fraction: u16) -> u16 {
  claim min(top, bottom) <= result <= max(top, bottom)

  top - part_of(top, fraction) + part_of(bottom, fraction)
}

inline fn part_of(whole: u16, fraction: u16) -> u16 { u16((u32(whole) * u32(fraction)) >> 16) }
