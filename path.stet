// Plans where the window goes in each frame of a clip.

import ./consensus { Motion }
import ./detour
import ./format { Format }
import ./point { Point }
import ./smoothing
import ./window { Allowance, Pose }

// Movement is averaged over about this long. It leaves under 1% of a swing that takes a second, and
// starts a pan about this much early.
const smoothing_seconds = 0.5

// Roll may use this much of the border, so that there's always some left for shift.
const roll_share = 0.7

// Sway and the easing of pans may use this much of an axis's room, so that some is left for tremor.
const sway_share = 0.75

// Returns a pose for each frame. `motions` has none where smoothing restarts.
pub fn plan(format: Format, allowance: Allowance, motions: [Motion?]) -> List<Pose> {
  claim result.size == motions.size
  claim every pose in result { identical(pose.size, result[0].size) }

  // **One shot never drags the next.** Only the window's size is shared between shots.
  claim every start in 0..motions.size, end in 0..=motions.size {
    if is_shot(motions, start, end) {
      is_placed_alone(format, allowance, motions[start..end], result[start..end])
    }
  }

  room = Room.new(format, allowance)
  corrections = correct_clip(room, motions)

  // One size serves the whole clip, so that the picture never zooms in and out. It's the largest
  // that every correction leaves room for, so a clip that shakes little loses little.
  size = corrections.map(correction => room.largest_size(correction)).min() else 1.0
  corrections.map(each => Pose { size, roll: each.roll, x: each.offset.x, y: each.offset.y })
}

// How far one frame's window is from the middle, and how it's turned.
data Correction { offset: Point, roll: F64 }

// Whether the frames from `start` up to `end` run from one restart to the next.
pub spec fn is_shot(motions: [Motion?], start: Int, end: Int) -> Bool {
  0 <= start < end <= motions.size
    and (start == 0 or motions[start] is none)
    and (end == motions.size or motions[end] is none)
    and every at in start + 1..end { motions[at] is not none }
}

// Whether `poses` have the shift and roll that come from planning just this shot.
pub spec fn is_placed_alone(
  format: Format,
  allowance: Allowance,
  shot: [Motion?],
  poses: [Pose],
) -> Bool {
  alone = correct_shot(Room.new(format, allowance), shot)
  poses.size == shot.size and every at in 0..shot.size {
    identical(
      Correction { offset: Point { x: poses[at].x, y: poses[at].y }, roll: poses[at].roll },
      alone[at],
    )
  }
}

fn correct_clip(room: Room, motions: [Motion?]) -> List<Correction> {
  claim result.size == motions.size

  // **One shot never drags the next.** Each is corrected just as if it were the whole clip.
  claim every start in 0..motions.size, end in 0..=motions.size {
    if is_shot(motions, start, end) {
      identical(result[start..end], correct_shot(room, motions[start..end]))
    }
  }

  var corrections = List<Correction>()
  for at in 0..motions.size {
    // The corrections so far end where the current shot starts.
    invariant corrections.size <= at
    invariant corrections.size == 0
      or corrections.size == motions.size
      or motions[corrections.size] is none
    invariant every later in corrections.size + 1..min(at + 1, motions.size) {
      motions[later] is not none
    }

    invariant if at == motions.size { corrections.size == at }

    if at + 1 == motions.size or motions[at + 1] is none {
      corrections.append(correct_shot(room, motions[corrections.size..at + 1]))
    }
  }

  corrections
}

fn correct_shot(room: Room, shot: [Motion?]) -> List<Correction> {
  claim result.size == shot.size

  // Only the first frame has no motion, and it's where the shot's positions are counted from.
  motions = shot.map(motion => motion else Motion {})

  // Roll comes first, since it decides the room that's left. It's planned as the distance that it
  // moves a corner, so that every axis is in pixels.
  radius = room.half.squared_length().sqrt()
  arcs = room.follow(
    motions.map(motion => motion.roll * radius),
    List.filled(shot.size, room.most_roll * radius),
  )
  rolls = arcs.map(arc => arc / radius)

  // Shift is planned along the window's own axes, which are the ones that the viewer sees.
  shifts = List.filled_by(shot.size, at => motions[at].shift.turned(-rolls[at]))
  margins = rolls.map(roll => room.margins(roll))
  xs = room.follow(shifts.map(shift => shift.x), margins.map(margin => margin.x))
  ys = room.follow(shifts.map(shift => shift.y), margins.map(margin => margin.y))
  List.filled_by(shot.size, at => Correction {
    offset: Point { x: xs[at], y: ys[at] }.turned(rolls[at]),
    roll: rolls[at],
  })
}

// What a clip's format and allowance leave to plan with. `half` goes from the frame's middle to its
// corner, `least_size` is the smallest window that's allowed, and `span` is in frames.
data Room { half: Point, least_size: F64, most_roll: F64, span: F64 }

fn Room.new(format: Format, allowance: Allowance) -> Room {
  half = Point { x: F64(max(format.width - 1, 1)), y: F64(max(format.height - 1, 1)) }.times(0.5)
  border = F64(allowance) / 100.0
  most_roll = (roll_share * border * min(half.x, half.y) / max(half.x, half.y)).asin()

  // A window spans less of the frame's width when it's turned.
  least_size = (1.0 - border) / most_roll.cos()
  Room { half, least_size, most_roll, span: smoothing_seconds * format.frames_per_second }
}

// Returns the offsets by which the window follows the shake in one axis's steps, within `limits`.
fn Room.follow(self, steps: [F64], limits: [F64]) -> List<F64> {
  require limits.size == steps.size
  claim result.size == steps.size

  var positions = copy steps
  for at in 1..positions.size { positions[at] += positions[at - 1] }

  usual_limit = limits.sum() / F64(max(limits.size, 1))
  wanted = smoothing.shake_within(positions, @span, sway_share * usual_limit)

  // A detour is then eased over about as many frames as the path is smoothed over.
  stiffness = @span.powi(4) / 4.0
  detour.confine(wanted, limits, stiffness)
}

// Returns how far from its middle a window of full size reaches, when it's turned.
fn Room.reach(self, roll: F64) -> Point {
  (cos, sin) = (roll.cos(), roll.sin().abs())
  Point { x: cos * @half.x + sin * @half.y, y: sin * @half.x + cos * @half.y }
}

// Returns how far the smallest window can slide along each of its own axes.
fn Room.margins(self, roll: F64) -> Point {
  upright = @half.minus(@reach(roll).times(@least_size))
  (x, y, sin) = (max(upright.x, 0.0), max(upright.y, 0.0), roll.sin().abs())
  Point { x: max(x - sin * y, 0.0), y: max(y - sin * x, 0.0) }
}

fn Room.largest_size(self, correction: Correction) -> F64 {
  (reach, offset) = (@reach(correction.roll), correction.offset)
  min((@half.x - offset.x.abs()) / reach.x, (@half.y - offset.y.abs()) / reach.y)
}
