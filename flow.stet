// Describes how the background moved between two frames, and fits that to some tracks.

import ./footing { Footing }
import ./lens { Lens }
import ./point { Point }
import ./tracking { Track }

// How the background moved from one frame to the next. `shift` is the way that the middle of the
// picture went, in pixels, and `roll` is clockwise, in radians.
pub data Motion { shift: Point = Point {}, roll: F64 = 0.0 }

// How the whole background moved: by `shift` in the middle, and by `per_x` and `per_y` more for
// each pixel right and down. Only shift and roll are steadied, but patches would seem to disagree
// if this couldn't also grow as the camera comes closer, and lean as a rolling shutter makes it.
// All that is as a long lens would show it, and `lens` is the real one.
pub data Flow {
  shift: Point,
  per_x: Point,
  per_y: Point,
  roll: F64,
  footing: Footing,
  lens: Lens = Lens {},
}

pub fn Flow.motion(self) -> Motion { Motion { shift: @shift, roll: @roll } }

// Returns the same flow in a picture that's `levels` further down the pyramid, each twice as large.
pub fn Flow.enlarged(self, levels: Size) -> Flow {
  shift = @shift.times(2.0.powi(levels))
  Flow { ..self, shift, footing: @footing.enlarged(levels), lens: @lens.enlarged(levels) }
}

// Returns the shift at a spot that's measured from the middle of the picture.
pub fn Flow.at(self, spot: Point) -> Point { @lens.shift_at(spot, @flat_at(spot)) }

fn Flow.flat_at(self, spot: Point) -> Point {
  @shift.plus(@per_x.times(spot.x)).plus(@per_y.times(spot.y))
}

// Returns how much further each row moved than the one above it, apart from any turn and zoom.
pub fn Flow.lean(self) -> Point {
  // The fit was drawn toward a plain turn and zoom, the more so in a narrow band.
  pull = supple * @footing.spread()
  fitted = Point { x: @per_y.x + @per_x.y, y: @per_y.y - @per_x.x }
  fitted.times(1.0 + pull / @footing.squared_breadth())
}

// The lean of a strong tremor through a rolling shutter.
const usual_lean = 0.05

// Returns how far a rolling shutter may put a spot from where the flow says. That's because the
// tracks in a narrow band show little of a lean.
pub fn Flow.hidden_wobble(self, spot: Point) -> F64 {
  pull = supple * @footing.spread()
  usual_lean * (spot.y - @footing.center.y).abs() * pull / (pull + @footing.yy)
}

// Returns how much further a track went than the flow says, as a long lens would show it.
pub fn Flow.error(self, track: Track) -> Point { @flat_error(@lens.flattened(track)) }

// The same, for a track that's been flattened already.
pub fn Flow.flat_error(self, track: Track) -> Point { track.shift.minus(@flat_at(track.from)) }

// A fast movement blurs the patches, so it's allowed a larger error.
pub fn Flow.agrees_with(self, track: Track) -> Bool {
  @error(track).squared_length() <= 1.0 + 0.05 * 0.05 * @shift.squared_length()
}

pub fn Flow.agreeing(self, tracks: [Track]) -> List<Track> {
  tracks.filter(track => @agrees_with(track))
}

// Whether a track is no further out than a rolling shutter would leave one just beside those that
// agree.
pub fn Flow.nearly_agrees_with(self, track: Track) -> Bool {
  @error(track).squared_length() <= 1.0 + 0.15 * 0.15 * @shift.squared_length()
}

// How strongly a flow is drawn toward a plain turn and zoom. That decides it where the tracks
// can't, as when they're all along a horizon. A rigid flow can't lean at all.
pub const supple = 0.005
pub const rigid = 1000.0

// Fits a flow through a lens to all of these tracks.
pub fn Flow.through(lens: Lens, tracks: [Track]) -> Flow? {
  flat = tracks.map(track => lens.flattened(track))
  Flow { ..(try Flow.fit(flat, List.filled(flat.size, 1.0), supple)), lens }
}

// Fits a flow by weighted least squares. Returns none if the tracks are all in one place.
pub fn Flow.fit(tracks: [Track], weights: [F64], stiffness: F64) -> Flow? {
  require weights.size == tracks.size

  total = weights.sum()
  if total <= 0.0 { return none }

  var center = Point {}, mean = Point {}
  for at, track in tracks {
    center = center.plus(track.from.times(weights[at] / total))
    mean = mean.plus(track.shift.times(weights[at] / total))
  }

  var xx = 0.0, xy = 0.0, yy = 0.0, by_x = Point {}, by_y = Point {}
  for at, track in tracks {
    (from, shift) = (track.from.minus(center), track.shift.minus(mean))
    weighted = from.times(weights[at] / total)
    (xx, xy, yy) = (xx + weighted.x * from.x, xy + weighted.x * from.y, yy + weighted.y * from.y)
    (by_x, by_y) = (by_x.plus(shift.times(weighted.x)), by_y.plus(shift.times(weighted.y)))
  }

  spread = xx + yy
  if spread < 1.0 { return none }
  (zoom, turn) = ((by_x.x + by_y.y) / spread, (by_x.y - by_y.x) / spread)

  footing = Footing { center, xx, xy, yy }
  pull = stiffness * spread
  (xx, yy) = (xx + pull, yy + pull)
  by_x = by_x.plus(Point { x: zoom, y: turn }.times(pull))
  by_y = by_y.plus(Point { x: -turn, y: zoom }.times(pull))

  determinant = xx * yy - xy * xy
  per_x = by_x.times(yy / determinant).minus(by_y.times(xy / determinant))
  per_y = by_y.times(xx / determinant).minus(by_x.times(xy / determinant))
  shift = mean.minus(per_x.times(center.x)).minus(per_y.times(center.y))
  Flow { shift, per_x, per_y, roll: turn.atan2(1.0 + zoom), footing }
}
