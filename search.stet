// Finds roughly where a spot has moved to, by trying every shift in a small picture.

import ./picture { Picture }
import ./point { Point }

// The longest shift that's tried, in pixels.
pub const reach = 16

// The square that's compared is this many pixels each way.
pub type Side = Int where 1 <= it <= 16

// The level of a pixel that's the same as its surroundings.
const flat = 128

// How much lighter or darker each pixel is than its surroundings, which a change of exposure hardly
// affects. It has a flat border of `reach` pixels, so that every shift can be read.
pub type Relief { padded: Picture }

pub fn Relief.new(picture: Picture) -> Relief {
  (width, height) = (picture.width + 2 * reach, picture.height + 2 * reach)
  var levels = List.filled(width * height, u8(flat)), sums = List.filled(picture.width + 4, u16(0))
  if picture.width > 0 {
    for y in 0..picture.height {
      fill_row(picture, y, edit sums, edit levels[(y + reach) * width + reach..][..picture.width])
    }
  }

  Relief { padded: Picture { width, height, levels } }
}

// A pixel's surroundings are the five by five around it, with the picture's edges repeated.
simd fn fill_row(picture: Picture, y: Int, edit column_sums: [u16], edit relief: [u8]) {
  width = relief.size
  column_sums.fill(0)
  for nearby in y - 2..=y + 2 {
    for x, level in picture.row(nearby.clamp(0, picture.height - 1)) {
      column_sums[x + 2] += u16(level)
    }
  }

  (first, last) = (column_sums[2], column_sums[width + 1])
  column_sums[..2].fill(first)
  column_sums[width + 2..].fill(last)
  for x, level in picture.row(y) {
    around = Int(column_sums[x..x + 5].sum()) / 25
    relief[x] = u8((flat + Int(level) - around).clamp(0, 255))
  }
}

// How unlike the surroundings of a spot are to what's at each shift, by row and then by column.
type Costs = [[u16; 2 * reach]; 2 * reach + 1]

// Returns the whole number of pixels by which the surroundings of `spot` seem to have moved.
pub simd fn search(before: Relief, after: Relief, spot: Point, side: Side = 8) -> Point {
  var least_cost = u16.max_value(), best = Point {}
  for row, costs in compare(before, after, spot, spot, side) {
    var cost = u16.max_value()
    for k in 0..2 * reach { cost = min(cost, costs[k]) }
    if cost < least_cost {
      (least_cost, best) = (cost, shift_at(costs.find(cost) else never, row))
    }
  }

  best
}

// In a fine pattern there are far more than this, and each takes time to follow up.
const most_look_alikes = 16

// Returns the shifts that fit better than those next to them, and are more like the best one than
// like an average one. The shortest come first.
pub fn look_alikes(before: Relief, after: Relief, spot: Point) -> List<Point> {
  var shifts = dips(compare(before, after, spot, spot, 16), 0.5)
  shifts.sort_by(shift => shift.squared_length())
  shifts.truncate(most_look_alikes)
  shifts
}

// Returns the steps from `spot` to the places in the same picture that are at all like it, out of
// those that are within about `distance` of `around`.
pub fn Relief.echoes(self, spot: Point, around: Point, distance: Int) -> List<Point> {
  // A comparison has no dips at its own edges, so they overlap.
  stride = 2 * reach - 2
  (count, from) = (distance / stride, @corner(spot, 16))
  var steps = List<Point>()
  for down in -count..=count {
    for across in -count..=count {
      target = spot.plus(around).plus(Point { x: F64(across * stride), y: F64(down * stride) })
      to = @corner(target, 16)
      step = Point { x: F64(to.0 - from.0), y: F64(to.1 - from.1) }
      for shift in dips(compare(self, self, spot, target, 16), 0.15) {
        steps.push(step.plus(shift))
      }
    }
  }

  steps
}

// Returns the shifts that fit better than those next to them, and are at least `depth` of the way
// from an average one to the best.
simd fn dips(costs: Costs, depth: F64) -> List<Point> {
  var least = u16.max_value(), total: u32 = 0
  for row in costs {
    // This can't wrap, since it adds up fewer than 2,048 numbers of 16 bits.
    for k in 0..2 * reach { (least, total) = (min(least, row[k]), total +% u32(row[k])) }
  }

  mean = Int(total) / (2 * reach * costs.size)
  most = (F64(mean) - depth * F64(mean - least)).to_int_clamped()
  var shifts = List<Point>()
  for row in 1..costs.size - 1 {
    for k in 1..2 * reach - 1 {
      if costs[row][k] <= most and is_dip(costs, k, row) { shifts.push(shift_at(k, row)) }
    }
  }

  shifts
}

inline fn is_dip(costs: Costs, column: Int, row: Int) -> Bool {
  cost = costs[row][column]
  costs[row - 1..row + 2].all(near => near[column - 1..column + 2].all(other => cost <= other))
}

fn shift_at(column: Int, row: Int) -> Point {
  Point { x: F64(column - reach), y: F64(row - reach) }
}

simd fn compare(before: Relief, after: Relief, from: Point, to: Point, side: Side) -> Costs {
  (x, y) = before.corner(from, side)
  (to_x, to_y) = after.corner(to, side)

  var all_costs: Costs = [[u16(0); 2 * reach]; 2 * reach + 1]
  for down in -reach..=reach {
    // Each lane tries one shift across. In a scene that repeats, such as a fence, several shifts
    // are equally good, so longer ones start with a small handicap.
    var costs = [u16(0); 2 * reach]
    for k in 0..2 * reach { costs[k] = handicaps[k] +% u16(down.abs()) }
    for row in 0..side {
      wanted = before.padded.span(x, y + row, side)
      seen = after.padded.span(to_x - reach, to_y + row + down, side + 2 * reach)
      for column in 0..side {
        level = wanted[column]
        for k in 0..2 * reach {
          // This can't wrap, since it adds up at most 256 differences of bytes.
          costs[k] +%= u16(max(level, seen[column + k]) - min(level, seen[column + k]))
        }
      }
    }

    all_costs[down + reach] = costs
  }

  all_costs
}

const handicaps: List<u16> = List.filled_by(2 * reach, k => u16((k - reach).abs()))

// Returns where the square that's nearest to being centered on `middle` starts, in a padded
// picture.
fn Relief.corner(self, middle: Point, side: Side) -> (Int, Int) {
  (start(middle.x, @padded.width, side), start(middle.y, @padded.height, side))
}

fn start(middle: F64, padded_length: Int, side: Side) -> Int {
  (middle.round() + F64(reach - side / 2)).to_int_clamped(reach, padded_length - reach - side)
}
