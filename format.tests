fn size_of(width: Side, height: Side, pixels: Pixels) -> Size {
  frame_size(Format { width, height, pixels, frames_per_second: 30.0 })
}

test size_of {
  1920, 1080, :gray => 2_073_600
  1920, 1080, :rgb  => 6_220_800
  1920, 1080, :rgba => 8_294_400
  1920, 1080, :i420 => 3_110_400
  1920, 1080, :nv12 => 3_110_400
  5, 3, :i420       => 27
  1, 1, :nv12       => 3
}

test "color planes of an odd size are rounded up" {
  planes = Format { width: 5, height: 3, pixels: :i420, frames_per_second: 30.0 }.planes()
  expect planes.map(plane => (plane.start, plane.width, plane.height))
    == [(0, 5, 3), (15, 3, 2), (21, 3, 2)]
}
