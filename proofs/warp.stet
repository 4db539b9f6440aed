// Shows that the lanes of a block give what single pixels would.

part of warp

// What `blend_block` leaves in lane `k`.
spec fn lane(
  source: Samples,
  lanes: Lanes,
  at: Int,
  first_right: u16,
  first_down: u16,
  k: Int,
) -> Int {
  if not 0 <= k < block { return 0 }
  (right, down) = (first_right +% lanes.right[k], first_down +% lanes.down[k])
  carry = if right < first_right { source.channels } else { 0 }
  source.blend_from(at + (lanes.byte[k] + carry) % 16, right, down)
}

// Blends the byte `at` with the next pixel's and the next row's, whether or not those are its
// neighbors.
spec fn Samples.blend_from(self, at: Int, right: u16, down: u16) -> Int {
  row_size = @width * @channels
  blend(
    @bytes.get(at) else 0,
    @bytes.get(at + @channels) else 0,
    @bytes.get(at + row_size) else 0,
    @bytes.get(at + row_size + @channels) else 0,
    right,
    down,
  )
}

proof fn byte_of_pixel(source: Samples, line: Line, x: Int, channel: Int) {
  require x >= 0, 0 <= channel < source.channels
  claim source.seen_along(line, x * source.channels + channel)
    == source.level_at(line.source_x(x), line.source_y(x), channel)
}

// A block also reads past a pixel on the right edge, into the next row, but gives that no weight.
proof fn neighbors_are_harmless(source: Samples, x: Int, y: Int, channel: Int) {
  require x >= 0, y >= 0
  claim source.level_at(x, y, channel) == source.blend_from(
    (y / unit * source.width + x / unit) * source.channels + channel,
    u16(x % unit),
    u16(y % unit),
  )
}

// If the first `pixels` of a block come from the same source row, each of their lanes is right.
proof fn lane_is_right(source: Samples, line: Line, lanes: Lanes, x: Int, pixels: Int, k: Int) {
  spec channels = source.channels
  spec from_x = line.source_x(x)
  spec from_y = line.source_y(x)

  require x >= 0,
    from_x >= 0,
    from_y >= 0,
    0 <= k < pixels * channels,
    lanes.suits(line),
    lanes.is_right_at(channels, k)
  require 0 <= from_y % unit + line.across * (pixels - 1) < unit

  spec at = from_y / unit * (source.width * channels) + from_x / unit * channels
  claim lane(source, lanes, at, u16(from_x % unit), u16(from_y % unit), k)
    == source.seen_along(line, x * channels + k)

  (pixel, channel) = (k / channels, k % channels)
  (to_x, to_y) = (from_x + pixel * line.along, from_y + pixel * line.across)
  prove to_y >= 0 and to_y / unit == from_y / unit
  prove to_x == line.source_x(x + pixel) and to_y == line.source_y(x + pixel)
  (first_right, first_down) = (u16(from_x % unit), u16(from_y % unit))
  prove first_right +% lanes.right[k] == to_x % unit
  prove first_down +% lanes.down[k] == to_y % unit
  carry = if to_x % unit < first_right { channels } else { 0 }
  columns = to_x / unit - from_x / unit
  prove 0 <= columns <= pixel
  prove lanes.byte[k] + carry == columns * channels + channel

  // The window is no larger than the frame, so the lane picks from the bytes that were loaded.
  prove 0 <= columns * channels + channel <= k
  neighbors_are_harmless(source, to_x, to_y, channel)
}
