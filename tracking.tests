import ./garden
import ./garden { Camera }

fn sight(seed: Int, camera: Camera) -> Sight { Sight.new(garden.film(seed, camera, 340, 200)) }

test "most patches are followed through a jolt, to a quarter of a pixel" {
  (x, y) = each((0.3, -0.4), (-9.6, 4.5), (40.2, -21.7))
  before = sight(1, Camera {})
  tracks = track(before, sight(1, Camera { x: -x, y: -y }))
  right = tracks.count(found => found.shift.minus(Point { x, y }).squared_length() < 0.0625)
  expect 10 * right >= 6 * before.patches.size and 10 * right >= 8 * tracks.size
}

test "a track's place is measured from the middle of the picture" {
  tracks = track(sight(1, Camera {}), sight(1, Camera { roll: -0.02 }))
  right = tracks.count(found => {
    turned = Point { x: -0.02 * found.from.y, y: 0.02 * found.from.x }
    found.shift.minus(turned).squared_length() < 0.0625
  })

  expect right >= 140
}

type SmallLength = Int where 1 <= it <= 50

test "a picture of any shape can be tracked" (width: SmallLength, height: SmallLength) {
  before = Sight.new(garden.film(1, Camera {}, 8 * width, height))
  after = Sight.new(garden.film(1, Camera { x: 3.0, y: 1.0 }, 8 * width, height))
  expect track(before, after).size <= before.patches.size
}
