// The sides of a window, from which the planner tells how much of the border a bend needs.

import ./bend { Bend }
import ./point { Point }
import ./window { Pose }

// A window's rows are straight, but its sides bow a little, so each has this many spots.
const rows = 5

// Spots on the left and right sides, in pairs from the top, measured from the frame's middle.
// `half` goes from there to the frame's corner.
pub type Outline { half: Point, spots: [Point; 2 * rows] }

pub fn Outline.new(half: Point, pose: Pose) -> Outline {
  var spots = [Point {}; 2 * rows]
  for row in 0..rows {
    (spots[2 * row], spots[2 * row + 1]) =
      pose.ends(half.x, half.y * (F64(2 * row) / F64(rows - 1) - 1.0))
  }

  Outline { half, spots }
}

pub fn Outline.is_inside(self) -> Bool {
  @spots.all(spot => spot.x.abs() <= @half.x and spot.y.abs() <= @half.y)
}

// Returns how far it could slide without leaving the frame: left and up, and then right and down.
pub fn Outline.slack(self) -> (Point, Point) {
  var before = @half.times(2.0), after = @half.times(2.0)
  for spot in @spots {
    before = Point { x: min(before.x, @half.x + spot.x), y: min(before.y, @half.y + spot.y) }
    after = Point { x: min(after.x, @half.x - spot.x), y: min(after.y, @half.y - spot.y) }
  }

  (
    Point { x: max(before.x, 0.0), y: max(before.y, 0.0) },
    Point { x: max(after.x, 0.0), y: max(after.y, 0.0) },
  )
}

// Returns the share of the frame's width or height that's spanned by the shortest side.
pub fn Outline.least_span(self) -> F64 {
  [top_left, top_right, .., bottom_left, bottom_right] = @spots
  across = min(top_right.x - top_left.x, bottom_right.x - bottom_left.x)
  down = min(bottom_left.y - top_left.y, bottom_right.y - top_right.y)
  min(across / @half.x, down / @half.y) / 2.0
}

// Returns how much of `bend` it could follow without leaving the frame, across and down.
pub fn Outline.room_for(self, bend: Bend) -> Point {
  var share = Point { x: 1.0, y: 1.0 }
  for spot in @spots {
    step = bend.at(spot)
    share.x = min(share.x, share_within(@half.x, spot.x, step.x))
    share.y = min(share.y, share_within(@half.y, spot.y, step.y))
  }

  share
}

// Returns how much of `step` can be taken from `start`, without going beyond `limit` either way.
fn share_within(limit: F64, start: F64, step: F64) -> F64 {
  room = max(limit - if step > 0.0 { start } else { -start }, 0.0)
  if step.abs() > room { room / step.abs() } else { 1.0 }
}
