// Plans where the window goes in each frame of a clip.

import ./axis
import ./axis { Part }
import ./flow { Flow, Motion }
import ./format { Format }
import ./outline { Outline }
import ./point { Point }
import ./readout { work_out }
import ./room { Correction, Room, border_for, half_of }
import ./shutter { Readout }
import ./window { Allowance, Pose }
import ./wobble { Reserve, fully_bent, partly_bent }

// The degrees by which to turn the picture clockwise, so as to level its horizon.
pub type Level = F64 where -10.0 <= it <= 10.0

// Levelling may keep this much of the border from a bump or a rough shot, which would otherwise
// leave the whole clip tilted.
const level_share = 1.0 / 3.0

// What a path is planned for, and so how much of the roll and of the shift it follows. Only the
// path for viewing is shown. The other two ask how much border the tremor needs, **and their
// answers differ:**
// - The turn gives way to all of the roll, since a slow one would look like rocking, and to the
//   sharpest part of a pan's start or stop.
// - The wobble gives way to no slow roll and to no part of a pan. It has all the border that the
//   tremor alone leaves.
table Purpose   | roll: Part | shift: Part {
  viewing       | :all       | :all
  before_turn   | :all       | :quick
  before_wobble | :quick     | :tremor
}

// Returns a pose for each frame. `flows` has none where smoothing restarts. `given` is the
// readout, if the caller knows it, and otherwise each shot's is worked out. The picture is turned
// by as much of `level` as there's room for.
pub fn plan(
  format: Format,
  allowance: Allowance,
  flows: [Flow?],
  given: Readout? = none,
  level: Level = 0.0,
) -> List<Pose> {
  claim result.size == flows.size
  claim every pose in result { identical(pose.size, result[0].size) }

  // **Levelling never makes the picture rock.**
  claim every pose in result { identical(pose.level, result[0].level) }
  claim every pose in result { is_part_of(pose.level, level) }

  // **One shot never drags or bends the next.** Only the size and the turn are shared between
  // shots.
  claim every start in 0..flows.size, end in 0..=flows.size {
    if is_shot(flows, start, end) {
      differ_only_in_size(
        result[start..end],
        poses_alone(format, allowance, given, result[0].level, flows[start..end]),
      )
    }
  }

  room = Room.new(format, allowance, level_that_fits(format, allowance, flows, given, level))
  corrections = correct_clip(room, :viewing, given, flows)

  // One size serves the whole clip, so that the picture never zooms in and out. It's the largest
  // that every correction leaves room for, so a clip that shakes little loses little.
  var size = 1.0
  for correction in corrections { size = room.largest_size(correction, size) }
  corrections.map(correction => correction.pose(size, room.level))
}

// Whether a turn goes the same way as `level`, and no further. With no angle, there's no turn.
pub spec fn is_part_of(turn: F64, level: F64) -> Bool {
  if level == 0.0 { identical(turn, level) } else { 0.0 <= turn <= level or level <= turn <= 0.0 }
}

// Returns `level`, or the nearest to it that **keeps to the allowance, and lets the shake go.**
fn level_that_fits(
  format: Format,
  allowance: Allowance,
  flows: [Flow?],
  given: Readout?,
  level: Level,
) -> F64 {
  claim is_part_of(result, level)

  if level == 0.0 { return level }

  // This is what has to fit beside the turn, with the whole frame to do it in. Sway and most of the
  // easing of pans are left out, since they take nearly any border that they're given.
  needs = correct_clip(Room.new(format, 100, 0.0), :before_turn, given, flows)
  if can_level(format, allowance, needs, level) { return level }

  var low = 0.0, high: F64 = level
  while (high - low).abs() > 0.0001 {
    invariant if level > 0.0 { 0.0 <= low <= high <= level } else { level <= high <= low <= 0.0 }

    between = (low + high) / 2.0
    if can_level(format, allowance, needs, between) { low = between } else { high = between }
  }

  low
}

// Whether `level` leaves room for these corrections. If it's a small turn, half of the clip is
// enough.
fn can_level(format: Format, allowance: Allowance, needs: [Correction], level: F64) -> Bool {
  (room, border) = (Room.new(format, allowance, level), F64(allowance) / 100.0)

  // A tremor has frames that need no room, so it's judged a stretch at a time.
  is_small = border_for(room.half, level) <= level_share * border
  var excused = if is_small { needs.size / 2 } else { 0 }
  for frames in needs.chunks(room.stretch(needs.size)) {
    can_roll = frames.all(each => each.roll.abs() <= room.most_roll)
    if not (can_roll and room.holds(frames)) { excused -= frames.size }
    if excused < 0 { return false }
  }

  true
}

// Returns the percentage of the width or the height that a plan loses, where it loses most.
pub fn crop(format: Format, allowance: Allowance, poses: [Pose]) -> F64 {
  first = poses.first() else return 0.0
  var most = 100.0 * (1.0 - first.size)
  for pose in poses {
    // A window spans less than its size when it's turned or bent. A bend that would make a column
    // too short is eased by the window, until it just fits.
    lost = 100.0 * (1.0 - Outline.new(half_of(format), pose).least_span())
    most = max(most, min(lost, F64(allowance)))
  }

  most
}

// Whether the frames from `start` up to `end` run from one restart to the next.
pub spec fn is_shot(flows: [Flow?], start: Int, end: Int) -> Bool {
  0 <= start < end <= flows.size
    and (start == 0 or flows[start] is none)
    and (end == flows.size or flows[end] is none)
    and every at in start + 1..end { flows[at] is not none }
}

// Returns the poses that come from planning just this shot, before they're given a size.
pub fn poses_alone(
  format: Format,
  allowance: Allowance,
  given: Readout?,
  level: F64,
  shot: [Flow?],
) -> List<Pose> {
  room = Room.new(format, allowance, level)
  correct_shot(room, :viewing, given, shot).map(each => each.pose(1.0, level))
}

pub spec fn differ_only_in_size(poses: [Pose], others: [Pose]) -> Bool {
  poses.size == others.size and every at in 0..poses.size {
    identical(poses[at], Pose { ..others[at], size: poses[at].size })
  }
}

fn correct_clip(room: Room, purpose: Purpose, given: Readout?, flows: [Flow?]) -> List<Correction> {
  claim result.size == flows.size

  // **One shot never drags or bends the next.** Each is corrected just as if it were the whole
  // clip.
  claim every start in 0..flows.size, end in 0..=flows.size {
    if is_shot(flows, start, end) {
      identical(result[start..end], correct_shot(room, purpose, given, flows[start..end]))
    }
  }

  var corrections = List<Correction>()
  for at in 0..flows.size {
    // The corrections so far end where the current shot starts.
    invariant corrections.size <= at
    invariant corrections.size == 0
      or corrections.size == flows.size
      or flows[corrections.size] is none
    invariant every later in corrections.size + 1..min(at + 1, flows.size) {
      flows[later] is not none
    }

    invariant if at == flows.size { corrections.size == at }

    if at + 1 == flows.size or flows[at + 1] is none {
      corrections.append(correct_shot(room, purpose, given, flows[corrections.size..at + 1]))
    }
  }

  corrections
}

fn correct_shot(room: Room, purpose: Purpose, given: Readout?, shot: [Flow?]) -> List<Correction> {
  claim result.size == shot.size

  // A readout that's given is the one that's used. One that isn't doesn't depend on the level.
  claim every each in result {
    identical(each.readout, given else work_out(room.format, shot.filter_map(flow => flow)))
  }

  // Nothing is bent without a readout, and nor is a frame with a restart on both sides.
  claim every each in result {
    if each.readout == 0.0 or (shot.size == 1 and shot[0] is none) { each.bend is none }
  }

  // Only the first frame has no flow, and it's where the shot's positions are counted from.
  flows = shot.filter_map(flow => flow)
  motions = shot.map(flow => flow?.motion() else Motion {})
  readout = given else work_out(room.format, flows)
  var corrections = steer(room, purpose, motions)
  if readout == 0.0 or flows.is_empty() {
    return corrections.map(each => Correction { ..each, readout, bend: none })
  }

  bends = shutter.bends(room.format, readout, room.span, flows)

  // Only the path for viewing has sway to give up to the wobble.
  if purpose is :viewing and not room.holds(fully_bent(corrections, bends)) {
    reserve = Reserve.new(room, steer(room, :before_wobble, motions), bends)
    corrections = steer(room, purpose, motions, reserve)
  }

  partly_bent(room, corrections, bends).map(each => Correction { ..each, readout })
}

// Plans a shot's rolls and shifts, in what any `reserve` leaves of the room.
fn steer(
  room: Room,
  purpose: Purpose,
  motions: [Motion],
  reserve: Reserve? = none,
) -> List<Correction> {
  claim result.size == motions.size

  // Roll comes first, since it decides the room that's left. It's planned as the distance that it
  // moves a corner, so that every axis is in pixels.
  roll_leeways =
    List.filled_by(motions.size, at => reserve?.roll_leeway(room, at) else room.roll_leeway())
  arcs = motions.map(motion => motion.roll * room.radius)
  rolls = axis.follow(purpose.roll, arcs, roll_leeways, room.span).map(arc => arc / room.radius)

  // Shift is planned along the window's own axes, as they are before it's levelled.
  shifts = List.filled_by(motions.size, at => motions[at].shift.turned(-rolls[at]))
  leeways = List.filled_by(motions.size, at => {
    reserve?.shift_leeways(room, at, rolls[at]) else room.shift_leeways(rolls[at])
  })

  (across, down) = (leeways.map(pair => pair.0), leeways.map(pair => pair.1))
  xs = axis.follow(purpose.shift, shifts.map(shift => shift.x), across, room.span)
  ys = axis.follow(purpose.shift, shifts.map(shift => shift.y), down, room.span)
  List.filled_by(motions.size, at => Correction {
    offset: Point { x: xs[at], y: ys[at] }.turned(rolls[at]),
    roll: rolls[at],
  })
}
