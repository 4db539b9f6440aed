// The part of a source frame that an output frame shows.
//
// The path is planned in floats, and only proposes a pose. `Window.fit` decides, in exact integers,
// so no mistake in tracking or planning can show the outside of a frame or crop too much.

must only panic explicitly

import ./bend { Bend }
import ./format { Side }
import ./point { Point }

// Positions are counted in these parts of a pixel. The center of the top left pixel is at 0, 0.
pub const unit = 65_536

// The most that may be cropped, as a percentage of the width, and likewise of the height.
pub type Allowance = Int where 0 <= it <= 100

// Where the planner would like a window to be. `size` is its share of the frame's width and height,
// and `roll` is clockwise, in radians. `x` and `y` are the pixels from the frame's center to its
// own. Its rows follow `bend`, so as to straighten the frame, and `readout` is what that's for.
// The picture in it is turned clockwise by `level` degrees.
pub data Pose {
  size: F64 = 1.0,
  roll: F64 = 0.0,
  x: F64 = 0.0,
  y: F64 = 0.0,
  readout: F64 = 0.0,
  bend: Bend? = none,
  level: F64 = 0.0,
}

// Returns how far the window is turned in all. It turns one way for its picture to turn the other.
pub fn Pose.angle(self) -> F64 { @roll - @level.to_radians() }

// Returns where the two ends of a row come from. They're `reach` to each side of the output's
// middle and `y` below it, and the results are measured from the frame's middle.
pub fn Pose.ends(self, reach: F64, y: F64) -> (Point, Point) {
  along = Point { x: @size }.turned(@angle())
  middle = Point { x: @x - along.y * y, y: @y + along.x * y }
  (start, end) = (middle.minus(along.times(reach)), middle.plus(along.times(reach)))
  bend = @bend else return (start, end)
  (start.plus(bend.at(start)), end.plus(bend.at(end)))
}

// Returns the same pose in a plane of half the width and height.
pub fn Pose.halved(self) -> Pose {
  Pose { ..self, x: @x / 2.0, y: @y / 2.0, bend: @bend.map(whole => whole.halved()) }
}

pub type Along = Int where 0 <= it <= unit
pub type Across = Int where -unit <= it <= unit
pub type Position = Int where 0 <= it <= format.max_side * unit

// Where one row of the output comes from. Its first pixel is at `left`, `top`, and with each pixel
// to the right, the source moves right by `along` and down by `across`.
pub data Line { left: Position, top: Position, along: Along, across: Across }

// These two say where the row's pixel `x` comes from.
pub spec fn Line.source_x(self, x: Int) -> Int { @left + @along * x }

pub spec fn Line.source_y(self, x: Int) -> Int { @top + @across * x }

pub spec fn Line.is_inside(self, width: Int, height: Int, x: Int) -> Bool {
  0 <= @source_x(x) <= (width - 1) * unit and 0 <= @source_y(x) <= (height - 1) * unit
}

// Whether both of its ends are inside a frame.
pub spec fn Line.fits(self, width: Int, height: Int) -> Bool {
  @is_inside(width, height, 0) and @is_inside(width, height, width - 1)
}

// A line for each row of the output.
pub type Window {
  pub readonly width: Side,
  pub readonly height: Side,
  pub readonly lines: List<Line>,
} where lines.size == height
  claim every line in @lines { line.fits(@width, @height) }

// Each of the output's rows spans all but the allowance of the frame's width, and its first and
// last columns all but the allowance of the frame's height.
pub spec fn Window.keeps_enough(self, allowance: Int) -> Bool {
  least_span = (100 - allowance) * (@height - 1) * unit
  100 * column_span(@lines, 0) >= least_span
    and 100 * column_span(@lines, @width - 1) >= least_span
    and every line in @lines { 100 * line.along >= (100 - allowance) * unit }
}

spec fn column_span(lines: [Line], x: Int) -> Int {
  if lines.is_empty() { 0 } else { lines[lines.size - 1].source_y(x) - lines[0].source_y(x) }
}

// Returns the window that's nearest to `pose`, of those that the frame and the allowance permit.
pub fn Window.fit(width: Side, height: Side, allowance: Allowance, pose: Pose) -> Window {
  claim result.width == width and result.height == height
  claim result.keeps_enough(allowance)

  // With no allowance, each pixel comes from its own place, however the pose is bent.
  claim if allowance == 0 {
    every y in 0..height, x in 0..width {
      result.lines[y].source_x(x) == x * unit and result.lines[y].source_y(x) == y * unit
    }
  }

  least_along = ((100 - allowance) * unit).ceil_div(100)
  limits = Limits { width, height, least_along }
  lines = if pose.bend is none { limits.parallel_lines(pose) } else { limits.bent_lines(pose) }
  prove 100 * least_along * (height - 1) >= (100 - allowance) * (height - 1) * unit
  Window { width, height, lines }
}

// A frame's size, and the least that a window may step through it for each pixel of the output.
data Limits { width: Side, height: Side, least_along: Along }

spec fn Limits.are_kept_by(self, lines: [Line]) -> Bool {
  lines.size == @height
    and column_span(lines, 0) >= @least_along * (@height - 1)
    and column_span(lines, @width - 1) >= @least_along * (@height - 1)
    and every line in lines { line.fits(@width, @height) and line.along >= @least_along }
}

fn Limits.parallel_lines(self, pose: Pose) -> List<Line> {
  claim @are_kept_by(result)

  (last_x, last_y) = (@width - 1, @height - 1)
  along = in_units(pose.size * pose.angle().cos(), @least_along, unit)

  // The border that's cropped is the room in which the window can turn and slide.
  (room_x, room_y) = ((unit - along) * last_x, (unit - along) * last_y)
  most_across = min(steepest(room_x, last_y), steepest(room_y, last_x))
  across = in_units(pose.size * pose.angle().sin(), -most_across, most_across)

  left = place(room_x, -across * last_y, pose.x)
  top = place(room_y, across * last_x, pose.y)
  List.filled_by(@height, y => Line {
    left: left - across * y,
    top: top + along * y,
    along,
    across,
  })
}

// How far down the frame one end of a line may be.
data Range { low: Int, high: Int } where 0 <= low <= high <= format.max_side * unit

fn Range.hold(self, spot: Point) -> Point {
  Point { ..spot, y: spot.y.clamp(F64(@low) / F64(unit), F64(@high) / F64(unit)) }
}

// The middle line is placed first, and the others keep their distance from it. So if a column would
// be too short, its ends give way, and the middle of the picture stays steady.
fn Limits.bent_lines(self, pose: Pose) -> List<Line> {
  claim @are_kept_by(result)

  (last_x, last_y, least) = (@width - 1, @height - 1, @least_along)
  (middle_y, room) = (last_y / 2, (unit - least) * last_y)
  anywhere = Range { low: least * middle_y, high: least * middle_y + room }
  middle = @bent_line(pose, middle_y, anywhere, anywhere)

  // These say how much of the room is above each end of the middle line.
  left = middle.top - anywhere.low
  right = left + middle.across * last_x
  List.filled_by(@height, y => {
    (low, high) = (least * y, least * y + room)
    if y < middle_y {
      @bent_line(pose, y, Range { low, high: low + left }, Range { low, high: low + right })
    } else if y > middle_y {
      @bent_line(pose, y, Range { low: low + left, high }, Range { low: low + right, high })
    } else {
      middle
    }
  })
}

// Returns the line that's nearest to row `y` of a pose, of those whose ends are in these two
// ranges.
fn Limits.bent_line(self, pose: Pose, y: Int, first: Range, last: Range) -> Line {
  require first.low <= last.high, last.low <= first.high
  claim first.low <= result.source_y(0) <= first.high
  claim last.low <= result.source_y(@width - 1) <= last.high
  claim result.along >= @least_along and result.source_x(@width - 1) <= (@width - 1) * unit

  last_x = @width - 1
  half = Point { x: F64(last_x), y: F64(@height - 1) }.times(0.5)
  wanted = pose.ends(half.x, F64(y) - half.y)
  (start, end) = (first.hold(wanted.0.plus(half)), last.hold(wanted.1.plus(half)))
  step = end.minus(start).times(1.0 / F64(max(last_x, 1)))

  along = in_units(step.x, @least_along, unit)
  left = in_units(start.x, 0, (unit - along) * last_x)

  (most_up, most_down) = (first.high - last.low, last.high - first.low)
  across = in_units(step.y, -steepest(most_up, last_x), steepest(most_down, last_x))
  drop = across * last_x
  top = in_units(start.y, max(first.low, last.low - drop), min(first.high, last.high - drop))
  Line { left, top, along, across }
}

// Returns the greatest slope at which a side of this length stays within `room`.
fn steepest(room: Position, length: Size) -> Along {
  claim result * length <= room

  if length == 0 { 0 } else { min(room / length, unit) }
}

// Returns where a side of the window starts, `offset` pixels from where it would be if the window
// were centered. Its other end is `lean` further on, and both have to be within `room`.
fn place(room: Position, lean: Int, offset: F64) -> Position {
  require -room <= lean <= room
  claim 0 <= result <= room and 0 <= result + lean <= room

  centered = F64(room - lean) / F64(2 * unit)
  in_units(centered + offset, max(0, -lean), min(room, room - lean))
}

fn in_units(pixels: F64, low: Int, high: Int) -> Int {
  require low <= high
  claim low <= result <= high

  (pixels * F64(unit)).round().to_int_clamped(low, high)
}

// **Nothing is made up.** Every pixel of the output comes from inside the frame.
pub proof fn every_pixel_is_inside(line: Line, width: Int, height: Int, x: Int) {
  require line.fits(width, height), 0 <= x < width
  claim line.is_inside(width, height, x)
}

// **No more border is lost than was allowed,** at any point along any edge, or at two opposite
// edges together.
pub proof fn little_is_lost(window: Window, allowance: Allowance, x: Int, y: Int) {
  require window.keeps_enough(allowance), 0 <= x < window.width, 0 <= y < window.height

  spec full_width = (window.width - 1) * unit
  spec full_height = (window.height - 1) * unit
  spec lost_left = window.lines[y].source_x(0)
  spec lost_right = full_width - window.lines[y].source_x(window.width - 1)
  spec lost_top = window.lines[0].source_y(x)
  spec lost_bottom = full_height - window.lines[window.height - 1].source_y(x)

  claim lost_left >= 0 and lost_right >= 0 and lost_top >= 0 and lost_bottom >= 0
  claim 100 * (lost_left + lost_right) <= allowance * full_width
  claim 100 * (lost_top + lost_bottom) <= allowance * full_height
}
