// Plans where the window goes in each frame of a clip.

part wobble

import ./bend { Bend }
import ./detour
import ./flow { Flow, Motion }
import ./format { Format }
import ./outline { Outline }
import ./point { Point }
import ./readout { work_out }
import ./shutter { Readout }
import ./smoothing
import ./window { Allowance, Pose }

// Movement is averaged over about this long. It leaves under 1% of a swing that takes a second, and
// starts a pan about this much early.
const smoothing_seconds = 0.5

// The degrees by which to turn the picture clockwise, so as to level its horizon.
pub type Level = F64 where -10.0 <= it <= 10.0

// Roll may use this much of the border that levelling leaves, so that there's always some for
// shift.
const roll_share = 0.7

// Sway and the easing of pans may use this much of an axis's room, so that some is left for tremor.
const sway_share = 0.75

// Levelling may keep this much of the border from a bump or a rough shot, which would otherwise
// leave the whole clip tilted.
const level_share = 1.0 / 3.0

// Returns a pose for each frame. `flows` has none where smoothing restarts. `given` is the
// readout, if the caller knows it, and otherwise each shot's is worked out. The picture is turned
// by as much of `level` as there's room for.
pub fn plan(
  format: Format,
  allowance: Allowance,
  flows: [Flow?],
  given: Readout? = none,
  level: Level = 0.0,
) -> List<Pose> {
  claim result.size == flows.size
  claim every pose in result { identical(pose.size, result[0].size) }

  // **Levelling never makes the picture rock.**
  claim every pose in result { identical(pose.level, result[0].level) }
  claim every pose in result { is_part_of(pose.level, level) }

  // **One shot never drags or bends the next.** Only the size and the turn are shared between
  // shots.
  claim every start in 0..flows.size, end in 0..=flows.size {
    if is_shot(flows, start, end) {
      differ_only_in_size(
        result[start..end],
        poses_alone(format, allowance, given, result[0].level, flows[start..end]),
      )
    }
  }

  room = Room.new(format, allowance, level_that_fits(format, allowance, flows, given, level))
  corrections = correct_clip(room, given, flows)

  // One size serves the whole clip, so that the picture never zooms in and out. It's the largest
  // that every correction leaves room for, so a clip that shakes little loses little.
  var size = 1.0
  for correction in corrections { size = room.largest_size(correction, size) }
  corrections.map(correction => correction.pose(size, room.level))
}

// Whether a turn goes the same way as `level`, and no further. With no angle, there's no turn.
pub spec fn is_part_of(turn: F64, level: F64) -> Bool {
  if level == 0.0 { identical(turn, level) } else { 0.0 <= turn <= level or level <= turn <= 0.0 }
}

// Returns `level`, or the nearest to it that **keeps to the allowance, and lets the shake go.**
fn level_that_fits(
  format: Format,
  allowance: Allowance,
  flows: [Flow?],
  given: Readout?,
  level: Level,
) -> F64 {
  claim is_part_of(result, level)

  if level == 0.0 { return level }

  // These follow just the roll, the tremor and its wobble, with the whole frame to do it in. Sway
  // and the easing of pans are left out, since they take nearly any border that they're given.
  tremors = correct_clip(Room { ..Room.new(format, 100, 0.0), shift_sway: 0.0 }, given, flows)
  if can_level(format, allowance, tremors, level) { return level }

  var low = 0.0, high: F64 = level
  while (high - low).abs() > 0.0001 {
    invariant if level > 0.0 { 0.0 <= low <= high <= level } else { level <= high <= low <= 0.0 }

    between = (low + high) / 2.0
    if can_level(format, allowance, tremors, between) { low = between } else { high = between }
  }

  low
}

// Whether `level` leaves room for the tremor. If it's a small turn, half of the clip is enough.
fn can_level(format: Format, allowance: Allowance, tremors: [Correction], level: F64) -> Bool {
  (room, border) = (Room.new(format, allowance, level), F64(allowance) / 100.0)

  // A tremor has frames that need no room, so it's judged a stretch at a time.
  is_small = border_for(room.half, level) <= level_share * border
  var excused = if is_small { tremors.size / 2 } else { 0 }
  for frames in tremors.chunks(room.stretch(tremors.size)) {
    if not room.holds(frames) { excused -= frames.size }
    if excused < 0 { return false }
  }

  true
}

// Returns the percentage of the width or the height that a plan loses, where it loses most.
pub fn crop(format: Format, allowance: Allowance, poses: [Pose]) -> F64 {
  first = poses.first() else return 0.0
  var most = 100.0 * (1.0 - first.size)
  for pose in poses {
    // A window spans less than its size when it's turned or bent. A bend that would make a column
    // too short is eased by the window, until it just fits.
    lost = 100.0 * (1.0 - Outline.new(half_of(format), pose).least_span())
    most = max(most, min(lost, F64(allowance)))
  }

  most
}

// How far one frame's window is from the middle, and how it's turned and bent.
data Correction { offset: Point, roll: F64, readout: F64 = 0.0, bend: Bend? = none }

fn Correction.pose(self, size: F64, level: F64) -> Pose {
  Pose { size, roll: @roll, x: @offset.x, y: @offset.y, readout: @readout, bend: @bend, level }
}

// Whether the frames from `start` up to `end` run from one restart to the next.
pub spec fn is_shot(flows: [Flow?], start: Int, end: Int) -> Bool {
  0 <= start < end <= flows.size
    and (start == 0 or flows[start] is none)
    and (end == flows.size or flows[end] is none)
    and every at in start + 1..end { flows[at] is not none }
}

// Returns the poses that come from planning just this shot, before they're given a size.
pub fn poses_alone(
  format: Format,
  allowance: Allowance,
  given: Readout?,
  level: F64,
  shot: [Flow?],
) -> List<Pose> {
  correct_shot(Room.new(format, allowance, level), given, shot).map(each => each.pose(1.0, level))
}

pub spec fn differ_only_in_size(poses: [Pose], others: [Pose]) -> Bool {
  poses.size == others.size and every at in 0..poses.size {
    identical(poses[at], Pose { ..others[at], size: poses[at].size })
  }
}

fn correct_clip(room: Room, given: Readout?, flows: [Flow?]) -> List<Correction> {
  claim result.size == flows.size

  // **One shot never drags or bends the next.** Each is corrected just as if it were the whole
  // clip.
  claim every start in 0..flows.size, end in 0..=flows.size {
    if is_shot(flows, start, end) {
      identical(result[start..end], correct_shot(room, given, flows[start..end]))
    }
  }

  var corrections = List<Correction>()
  for at in 0..flows.size {
    // The corrections so far end where the current shot starts.
    invariant corrections.size <= at
    invariant corrections.size == 0
      or corrections.size == flows.size
      or flows[corrections.size] is none
    invariant every later in corrections.size + 1..min(at + 1, flows.size) {
      flows[later] is not none
    }

    invariant if at == flows.size { corrections.size == at }

    if at + 1 == flows.size or flows[at + 1] is none {
      corrections.append(correct_shot(room, given, flows[corrections.size..at + 1]))
    }
  }

  corrections
}

fn correct_shot(room: Room, given: Readout?, shot: [Flow?]) -> List<Correction> {
  claim result.size == shot.size

  // A readout that's given is the one that's used. One that isn't doesn't depend on the level.
  claim every each in result {
    identical(each.readout, given else work_out(room.format, shot.filter_map(flow => flow)))
  }

  // Nothing is bent without a readout, and nor is a frame with a restart on both sides.
  claim every each in result {
    if each.readout == 0.0 or (shot.size == 1 and shot[0] is none) { each.bend is none }
  }

  // Only the first frame has no flow, and it's where the shot's positions are counted from.
  flows = shot.filter_map(flow => flow)
  motions = shot.map(flow => flow?.motion() else Motion {})
  readout = given else work_out(room.format, flows)
  var corrections = steady_shot(room, motions)
  if readout == 0.0 or flows.is_empty() {
    return corrections.map(each => Correction { ..each, readout, bend: none })
  }

  bends = shutter.bends(room.format, readout, room.span, flows)
  if room.shift_sway > 0.0 and not room.straightens(corrections, bends) {
    corrections = steady_beside_wobble(room, motions, bends)
  }

  room.bent(corrections, bends).map(each => Correction { ..each, readout })
}

fn steady_shot(room: Room, motions: [Motion]) -> List<Correction> {
  claim result.size == motions.size

  // Roll comes first, since it decides the room that's left.
  rolls = room.rolls(motions, sway_share)
  (shifts, margins) = (along_window(motions, rolls), rolls.map(roll => room.margins(roll)))
  xs = room.follow(shifts.map(shift => shift.x), margins.map(margin => margin.x), room.shift_sway)
  ys = room.follow(shifts.map(shift => shift.y), margins.map(margin => margin.y), room.shift_sway)
  corrections_of(xs, ys, rolls)
}

// Roll is planned as the distance that it moves a corner, so that every axis is in pixels.
fn Room.rolls(self, motions: [Motion], sway: F64) -> List<F64> {
  claim result.size == motions.size

  radius = @half.squared_length().sqrt()
  limits = List.filled(motions.size, @most_roll * radius)
  @follow(motions.map(motion => motion.roll * radius), limits, sway).map(arc => arc / radius)
}

// Shift is planned along the window's own axes, as they are before it's levelled.
fn along_window(motions: [Motion], rolls: [F64]) -> List<Point> {
  claim result.size == motions.size

  List.filled_by(motions.size, at => motions[at].shift.turned(-rolls[at]))
}

fn corrections_of(xs: [F64], ys: [F64], rolls: [F64]) -> List<Correction> {
  claim result.size == rolls.size

  List.filled_by(rolls.size, at => Correction {
    offset: Point { x: xs[at], y: ys[at] }.turned(rolls[at]),
    roll: rolls[at],
  })
}

// What a clip's format, allowance and level leave to plan with. `half` goes from the frame's middle
// to its corner, `kept` is the share of each row and column that has to be kept, `least_size` is
// the smallest window that's allowed, and `span` is in frames. `most_roll` is negative if the
// allowance has no room for the level, and `shift_sway` is the share of a shift's room that sway
// may use.
data Room {
  format: Format,
  level: F64,
  half: Point,
  kept: F64,
  least_size: F64,
  most_roll: F64,
  span: F64,
  shift_sway: F64 = sway_share,
}

fn half_of(format: Format) -> Point {
  Point { x: F64(max(format.width - 1, 1)), y: F64(max(format.height - 1, 1)) }.times(0.5)
}

// Returns the share of each row and column that's lost by turning the picture, and nothing else.
fn border_for(half: Point, level: F64) -> F64 {
  1.0 - 1.0 / (1.0 + level.abs().to_radians().tan() * max(half.x, half.y) / min(half.x, half.y))
}

fn Room.new(format: Format, allowance: Allowance, level: F64) -> Room {
  half = half_of(format)
  border = F64(allowance) / 100.0
  spare = border - border_for(half, level)
  most_roll = (roll_share * spare * min(half.x, half.y) / max(half.x, half.y)).asin()

  // A window spans less of the frame's width when it's turned.
  least_size = (1.0 - border) / (most_roll + level.abs().to_radians()).cos()
  span = smoothing_seconds * format.frames_per_second
  Room { format, level, half, kept: 1.0 - border, least_size, most_roll, span }
}

// Returns the offsets by which the window follows the shake in one axis's steps, within `limits`.
// `sway` is the share of those that slower movement may use.
fn Room.follow(self, steps: [F64], limits: [F64], sway: F64) -> List<F64> {
  require limits.size == steps.size
  claim result.size == steps.size

  usual_limit = limits.sum() / F64(max(limits.size, 1))
  wanted = smoothing.shake_within(positions_of(steps), @span, sway * usual_limit)
  detour.confine(wanted, limits, @stiffness())
}

fn positions_of(steps: [F64]) -> List<F64> {
  claim result.size == steps.size

  var positions = copy steps
  for at in 1..positions.size { positions[at] += positions[at - 1] }
  positions
}

// A detour is eased over about as many frames as the path is smoothed over.
fn Room.stiffness(self) -> F64 { @span.powi(4) / 4.0 }

// Returns how many of `count` frames take in a few swings of a tremor.
fn Room.stretch(self, count: Size) -> Int { @span.ceil().to_int_clamped(1, max(count, 1)) }

// Returns how far from its middle a window of full size reaches, when it's rolled and levelled.
fn Room.reach(self, roll: F64) -> Point {
  angle = Pose { roll, level: @level }.angle()
  (cos, sin) = (angle.cos(), angle.sin().abs())
  Point { x: cos * @half.x + sin * @half.y, y: sin * @half.x + cos * @half.y }
}

// Returns how far the smallest window can slide along each of its own axes.
fn Room.margins(self, roll: F64) -> Point {
  upright = @half.minus(@reach(roll).times(@least_size))
  (x, y, sin) = (max(upright.x, 0.0), max(upright.y, 0.0), roll.sin().abs())
  Point { x: max(x - sin * y, 0.0), y: max(y - sin * x, 0.0) }
}

fn Room.outline(self, correction: Correction, size: F64) -> Outline {
  Outline.new(@half, correction.pose(size, @level))
}

// Whether there's one size at which a window can follow all of these, and keep to the allowance.
fn Room.holds(self, corrections: [Correction]) -> Bool {
  size = @size_to_stretch(corrections)
  corrections.all(each => each.roll.abs() <= @most_roll and @outline(each, size).is_inside())
}

// A frame that the shutter squashed needs a larger window than the smallest.
fn Room.size_to_stretch(self, corrections: [Correction]) -> F64 {
  var size = @least_size
  for each in corrections { size = max(size, @kept / @outline(each, 1.0).least_span()) }
  size
}

// Returns the largest size, up to `most`, at which a window is inside the frame.
fn Room.largest_size(self, correction: Correction, most: F64) -> F64 {
  if correction.bend is not none { return @largest_bent_size(correction, most) }

  (reach, offset) = (@reach(correction.roll), correction.offset)
  min(most, min((@half.x - offset.x.abs()) / reach.x, (@half.y - offset.y.abs()) / reach.y))
}

// A window has only as much of its bend as fits at the least size, so the search starts from there.
fn Room.largest_bent_size(self, correction: Correction, most: F64) -> F64 {
  if most <= @least_size or @outline(correction, most).is_inside() { return most }

  var low = @least_size, high = most
  while high - low > 1.0 / F64(window.unit) {
    size = (low + high) / 2.0
    if @outline(correction, size).is_inside() { low = size } else { high = size }
  }

  low
}

// Returns how much of each frame's bend the smallest window has room for, across and down.
fn Room.shares(self, corrections: [Correction], bends: [Bend]) -> List<Point> {
  require bends.size == corrections.size
  claim result.size == bends.size

  List.filled_by(bends.size, at => @outline(corrections[at], @least_size).room_for(bends[at]))
}

// Gives each frame the share of its bend that there's room for. A share changes slowly, or the
// steady lean of a pan would come and go with the tremor.
fn Room.bent(self, corrections: [Correction], bends: [Bend]) -> List<Correction> {
  require bends.size == corrections.size
  claim result.size == bends.size

  var shares = @shares(corrections, bends)
  for at in 1..shares.size { shares[at] = @eased(shares[at], shares[at - 1]) }
  for at in reverse 1..shares.size { shares[at - 1] = @eased(shares[at - 1], shares[at]) }
  List.filled_by(bends.size, at => Correction {
    ..corrections[at],
    bend: bends[at].part(shares[at]),
  })
}

fn Room.eased(self, share: Point, neighbor: Point) -> Point {
  Point { x: min(share.x, neighbor.x + 1.0 / @span), y: min(share.y, neighbor.y + 1.0 / @span) }
}
