import ./garden
import ./garden { Camera }

// In hundredths of a pixel.
type Nudge = Int where -120 <= it <= 120

fn filmed(x: F64, y: F64) -> Picture { garden.film(1, Camera { x, y }, 40, 40) }

test "a shift is found to a tenth of a pixel" (x: Nudge, y: Nudge) {
  shift = Point { x: F64(x) / 100.0, y: F64(y) / 100.0 }
  found = align(filmed(0.0, 0.0), filmed(-shift.x, -shift.y), 12, 12, Point {}) else panic("lost")
  expect found.shift.minus(shift).squared_length() < 0.01
  expect found.likeness > 0.98
}

test "a patch that hasn't moved is exactly where it was" {
  found = align(filmed(0.0, 0.0), filmed(0.0, 0.0), 12, 12, Point {})
  expect found == Alignment { shift: Point {}, likeness: 1.0 }
}

test "a change of exposure isn't taken for a shift" {
  darker = garden.paint(40, 40, (x, y) => 0.6 * garden.brightness(1, x - 0.5, y) + 11.0)
  found = align(filmed(0.0, 0.0), darker, 12, 12, Point {}) else panic("lost")
  expect found.shift.x.is_near(0.5, 0.05) and found.shift.y.is_near(0.0, 0.05)
}

test "a patch is lost if it leaves the picture, or if either picture is blank" {
  (scene, blank) = (filmed(0.0, 0.0), garden.paint(40, 40, (_, _) => 77.0))
  expect align(scene, filmed(2.0, 0.0), 1, 12, Point { x: -1.0 }) is none
  expect align(scene, blank, 12, 12, Point {}) is none
  expect align(blank, scene, 12, 12, Point {}) is none
}
