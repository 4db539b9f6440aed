import ./garden
import ./garden { Camera }

test "a garden has a patch in every cell" {
  patches = pick(garden.film(1, Camera {}, 320, 180))
  expect patches.map(patch => Int(patch.cell)) == List.filled_by(17 * 9, cell => cell)
}

test "a blank wall, a slope of light and straight stripes have no patches" {
  expect pick(garden.paint(160, 90, (_, _) => 90.0)).is_empty()
  expect pick(garden.paint(160, 90, (x, y) => 128.0 + x + y)).is_empty()
  expect pick(garden.paint(160, 90, (x, _) => 128.0 + 100.0 * (x / 2.0).sin())).is_empty()
}

test "no patch is picked in the sky" {
  patches =
    pick(garden.paint(160, 90, (x, y) => if y < 0.0 { 230.0 } else { garden.brightness(1, x, y) }))
  expect patches.size >= 30 and patches.all(patch => patch.y + side >= 45)
}

type SmallLength = Int where 0 <= it <= 60

test "patches stay clear of the edges" (width: SmallLength, height: SmallLength) {
  for patch in pick(garden.film(1, Camera {}, width, height)) {
    expect 1 <= patch.x <= width - 17 and 1 <= patch.y <= height - 17
  }
}

test "a cell's own patches are in it, and it touches just the cells around it" {
  cells = Cells.new(garden.film(1, Camera {}, 320, 180))
  for cell in 0..cells.size() {
    expect cells.candidates(cell).all(patch => cells.around(patch.middle()) == cell)
  }

  expect cells.around(Point { x: 160.0, y: -5.0 }) is none
  expect List.filled_by(cells.size(), cell => cell).filter(cell => cells.touches(cell, [17]))
    == [0, 1, 17, 18, 34, 35]
}
