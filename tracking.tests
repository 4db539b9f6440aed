import ./garden
import ./garden { Camera }

fn sight(seed: Int, camera: Camera) -> Sight { Sight.new(garden.film(seed, camera, 340, 200)) }

test "most patches are followed through a jolt, to a quarter of a pixel" {
  (x, y) = each((0.3, -0.4), (-9.6, 4.5), (40.2, -21.7))
  before = sight(1, Camera {})
  tracks = track(before, sight(1, Camera { x: -x, y: -y }))
  right = tracks.count(found => found.shift.minus(Point { x, y }).squared_length() < 0.0625)
  expect 10 * right >= 6 * before.patches.size and 10 * right >= 8 * tracks.size
}

test "in a smaller picture, a track is in that picture's pixels" {
  tracks = track(sight(1, Camera {}), sight(1, Camera { x: -12.0, y: 5.0 }), 1)
  right =
    tracks.count(found => found.shift.minus(Point { x: 6.0, y: -2.5 }).squared_length() < 0.0625)
  expect right >= 90
    and tracks.all(found => found.from.x.abs() < 85.0 and found.from.y.abs() < 50.0)
}

test "in a smaller picture, patches that stay put are tracked too" {
  still = sight(1, Camera {})
  expect track(still, still).size >= 140 and track(still, still, 1).size >= 90
}

test "a track's place is measured from the middle of the picture" {
  tracks = track(sight(1, Camera {}), sight(1, Camera { roll: -0.02 }))
  right = tracks.count(found => {
    turned = Point { x: -0.02 * found.from.y, y: 0.02 * found.from.x }
    found.shift.minus(turned).squared_length() < 0.0625
  })

  expect right >= 140
}

type SmallLength = Int where 1 <= it <= 50

test "a picture of any shape can be tracked" (width: SmallLength, height: SmallLength) {
  before = Sight.new(garden.film(1, Camera {}, 8 * width, height))
  after = Sight.new(garden.film(1, Camera { x: 3.0, y: 1.0 }, 8 * width, height))
  for level in 0..before.pyramid.pictures.size {
    expect track(before, after, level).size <= before.patches.size
  }
}

fn wall() -> Sight {
  Sight.new(garden.paint(340, 200, (x, y) => garden.bricks(x, y, 22.5, 7.5, 0.0)))
}

test "a track is in doubt on a wall, and not in a garden" {
  (bricks, leaves) = (wall(), sight(1, Camera {}))
  expect track(bricks, bricks).count(found => found.is_in_doubt) >= 140
  expect not track(leaves, leaves).any(found => found.is_in_doubt)
}

test "every twin within reach is found, even between pixels" {
  bricks = wall()
  steps = bricks.twins([60, 76, 92], Point {})
  for row in -3..=3 {
    for brick in -1..=0 {
      step = Point { x: 22.5 * F64(brick) + 11.25 * F64(row.floor_mod(2)), y: 7.5 * F64(row) }
      found = steps.count(other => other.minus(step).squared_length() < 0.25)
      expect found == if step == (Point {}) { 0 } else { 1 }
    }
  }
}
