import ./garden
import ./garden { Camera }
import ./sight { Sight }

fn sight_of(seed: Int, camera: Camera) -> Sight { Sight.new(garden.film(seed, camera, 340, 200)) }

fn tracks_of(before: Sight, after: Sight, level: Size = 0) -> List<Track> {
  track(Pair { before, after, level })
}

test "most patches are followed through a jolt, to a quarter of a pixel" {
  (x, y) = each((0.3, -0.4), (-9.6, 4.5), (40.2, -21.7))
  before = sight_of(1, Camera {})
  tracks = tracks_of(before, sight_of(1, Camera { x: -x, y: -y }))
  right = tracks.count(found => found.shift.minus(Point { x, y }).squared_length() < 0.0625)
  expect 10 * right >= 6 * before.patches.size and 10 * right >= 8 * tracks.size
}

test "in a smaller picture, a track is in that picture's pixels" {
  tracks = tracks_of(sight_of(1, Camera {}), sight_of(1, Camera { x: -12.0, y: 5.0 }), 1)
  right =
    tracks.count(found => found.shift.minus(Point { x: 6.0, y: -2.5 }).squared_length() < 0.0625)
  expect right >= 90
    and tracks.all(found => found.from.x.abs() < 85.0 and found.from.y.abs() < 50.0)
}

test "in a smaller picture, patches that stay put are tracked too" {
  still = sight_of(1, Camera {})
  expect tracks_of(still, still).size >= 140 and tracks_of(still, still, 1).size >= 90
}

test "a track's place is measured from the middle of the picture" {
  tracks = tracks_of(sight_of(1, Camera {}), sight_of(1, Camera { roll: -0.02 }))
  right = tracks.count(found => {
    turned = Point { x: -0.02 * found.from.y, y: 0.02 * found.from.x }
    found.shift.minus(turned).squared_length() < 0.0625
  })

  expect right >= 140
}

type SmallLength = Int where 1 <= it <= 50

test "a picture of any shape can be tracked" (width: SmallLength, height: SmallLength) {
  before = Sight.new(garden.film(1, Camera {}, 8 * width, height))
  after = Sight.new(garden.film(1, Camera { x: 3.0, y: 1.0 }, 8 * width, height))
  for level in 0..before.pyramid.pictures.size {
    expect tracks_of(before, after, level).size <= before.patches.size
  }
}

test "a track is in doubt on a wall, and not in a garden" {
  (bricks, leaves) = (Sight.new(garden.wall()), sight_of(1, Camera {}))
  expect tracks_of(bricks, bricks).count(found => found.is_in_doubt) >= 140
  expect not tracks_of(leaves, leaves).any(found => found.is_in_doubt)
}
