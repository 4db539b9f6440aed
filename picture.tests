test "red and blue count the same, and alpha doesn't count" {
  rgb = Plane { start: 0, width: 3, height: 1, channels: 3 }
  expect Picture.of([200, 0, 0, 0, 200, 0, 0, 0, 200], rgb).levels == [50, 100, 50]

  rgba = Plane { start: 0, width: 2, height: 1, channels: 4 }
  expect Picture.of([255, 255, 255, 0, 0, 0, 0, 255], rgba).levels == [255, 0]
}

test "halving averages, and leaves out an odd row or column" {
  levels: List<u8> = [0, 10, 255, 255, 9, 20, 31, 255, 255, 9, 9, 9, 9, 9, 9]
  expect Picture { width: 5, height: 3, levels }.halved().levels == [15, 255]
}

// Returns a pyramid's scale, and the widths of its pictures.
fn shape(width: Length, height: Length) -> (Int, List<Int>) {
  pyramid = Pyramid.new(Picture { width, height, levels: List.filled(width * height, u8(0)) })
  (1 << pyramid.halvings, pyramid.pictures.map(picture => Int(picture.width)))
}

test shape {
  1920, 1080 => (2, [960, 480, 240, 120])
  360, 640   => (1, [360, 180, 90])
  2000, 60   => (2, [1000])
  1, 1       => (1, [1])
}
