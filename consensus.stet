// Works out how the camera moved, from the largest group of patches that moved together. The others
// are on moving subjects, or were tracked wrongly.

import random
import ./lens { Lens }
import ./point { Point }
import ./tracking { Track }

// How the background moved from one frame to the next. `shift` is the way that the middle of the
// picture went, in pixels, and `roll` is clockwise, in radians.
pub data Motion { shift: Point = Point {}, roll: F64 = 0.0 }

// `agreeing` has the cells whose patches moved together, out of the `picked` that count. If they're
// too few, there's no flow.
pub data Verdict { flow: Flow? = none, agreeing: List<Size> = [], picked: Size }

// A motion is believed exactly when eight patches agree on it, and a fifth of those that count.
pub spec fn Verdict.is_sound(self) -> Bool {
  (@flow is not none) == (@agreeing.size >= 8 and 5 * @agreeing.size >= @picked)
}

pub fn Verdict.motion(self) -> Motion? { @flow.map(flow => flow.motion()) }

pub fn Verdict.enlarged(self, levels: Size) -> Verdict {
  Verdict { ..self, flow: @flow.map(flow => flow.enlarged(levels)) }
}

// Three patches always agree, and a few more can by chance, or because they're on a date stamp.
const least_agreeing = 8

// If a third of the tracks are right, this many tries all but surely include three right ones.
const tries = 256
const refinements = 5

// Good tracks are this exact, in pixels.
const precision = 0.25

// A track has this much of a vote if its cell wasn't background in the frame before. So a subject
// that walks in is still left out when it outnumbers the background, and two groups of about the
// same size don't take turns.
const stranger_vote = 0.25

// `background` has the cells that agreed in the frame before.
pub fn vote(cell: Size, background: [Size]) -> F64 {
  if background.has(cell) { 1.0 } else { stranger_vote }
}

// `picked` is the number of patches that were looked for, including those that weren't found.
pub fn judge(
  tracks: [Track],
  picked: Size,
  background: [Size] = [],
  lens: Lens = Lens {},
) -> Verdict {
  claim result.is_sound() and result.picked == picked

  flow = best_flow(tracks, background, lens) else return Verdict { picked }
  agreeing = tracks.filter(track => flow.agrees_with(track)).map(track => track.cell)
  conclude(flow, agreeing, picked)
}

// Returns the verdict on a flow, given the cells whose patches agree with it.
pub fn conclude(flow: Flow, take agreeing: List<Size>, picked: Size) -> Verdict {
  if agreeing.size < least_agreeing or 5 * agreeing.size < picked {
    return Verdict { agreeing, picked }
  }

  Verdict { flow, agreeing, picked }
}

pub fn best_flow(tracks: [Track], background: [Size] = [], lens: Lens = Lens {}) -> Flow? {
  Flow { ..(try best_flat_flow(tracks.map(track => lens.flattened(track)), background)), lens }
}

fn best_flat_flow(tracks: [Track], background: [Size]) -> Flow? {
  if tracks.size < 3 { return none }
  votes = tracks.map(track => vote(track.cell, background))

  // The seed is fixed, so that a clip is always steadied in the same way.
  var rng = random.new(1), best: Flow? = none, best_support = 0.0
  for _ in 0..tries {
    (a, b, c) = (rng.below(tracks.size), rng.below(tracks.size), rng.below(tracks.size))

    // A supple flow can lean so as to take in both a hedge and a bird above it. Counting it half
    // means that it can't beat the larger of the two that way.
    for (stiffness, worth) in [(rigid, 1.0), (supple, 0.5)] {
      flow = Flow.fit([tracks[a], tracks[b], tracks[c]], [1.0; 3], stiffness) else continue
      var support = 0.0
      for at, track in tracks {
        support += worth * votes[at] * closeness(flow.flat_error(track))
      }

      if support > best_support { (best, best_support) = (flow, support) }
    }
  }

  var refined = try best
  for _ in 0..refinements {
    weights = tracks.map(track => if refined.agrees_with(track) {
      closeness(refined.error(track)).powi(2)
    } else {
      0.0
    })

    refined = try Flow.fit(tracks, weights, supple)
  }

  refined
}

// How the whole background moved: by `shift` in the middle, and by `per_x` and `per_y` more for
// each pixel right and down. Only shift and roll are steadied, but patches would seem to disagree
// if this couldn't also grow as the camera comes closer, and lean as a rolling shutter makes it.
// All that is as a long lens would show it, and `lens` is the real one.
pub data Flow {
  shift: Point,
  per_x: Point,
  per_y: Point,
  roll: F64,
  footing: Footing,
  lens: Lens = Lens {},
}

// Where the tracks were that a flow was fitted to: their mean place, and their covariance.
// `grain` is the size of a pixel of the picture that they were tracked in.
pub data Footing {
  center: Point = Point {},
  xx: F64 = 0.0,
  xy: F64 = 0.0,
  yy: F64 = 0.0,
  grain: F64 = 1.0,
}

// Returns the variance of the tracks across the band that they lie in, or a little less.
fn Footing.squared_breadth(self) -> F64 { (@xx * @yy - @xy * @xy) / (@xx + @yy) }

// Whether a flow with this lean would move the tracks by enough to measure.
pub fn Footing.would_show(self, lean: Point) -> Bool {
  @squared_breadth() * lean.squared_length() >= (precision * @grain).powi(2)
}

// The lean of a strong tremor through a rolling shutter.
const usual_lean = 0.05

// Returns how far a rolling shutter may put a spot from where the flow says. That's because the
// tracks in a narrow band show little of a lean.
pub fn Footing.hidden_wobble(self, spot: Point) -> F64 {
  pull = supple * (@xx + @yy)
  usual_lean * (spot.y - @center.y).abs() * pull / (pull + @yy)
}

pub fn Flow.motion(self) -> Motion { Motion { shift: @shift, roll: @roll } }

// Returns the same flow in a picture that's `levels` further down the pyramid, each twice as large.
pub fn Flow.enlarged(self, levels: Size) -> Flow {
  (scale, area) = (2.0.powi(levels), 4.0.powi(levels))
  Footing { center, xx, xy, yy, grain } = @footing
  footing = Footing {
    center: center.times(scale),
    xx: xx * area,
    xy: xy * area,
    yy: yy * area,
    grain: grain * scale,
  }

  Flow { ..self, shift: @shift.times(scale), footing, lens: @lens.enlarged(levels) }
}

// Returns the shift at a spot that's measured from the middle of the picture.
pub fn Flow.at(self, spot: Point) -> Point { @lens.shift_at(spot, @flat_at(spot)) }

fn Flow.flat_at(self, spot: Point) -> Point {
  @shift.plus(@per_x.times(spot.x)).plus(@per_y.times(spot.y))
}

// Returns how much further each row moved than the one above it, apart from any turn and zoom.
pub fn Flow.lean(self) -> Point {
  // The fit was drawn toward a plain turn and zoom, the more so in a narrow band.
  pull = supple * (@footing.xx + @footing.yy)
  fitted = Point { x: @per_y.x + @per_x.y, y: @per_y.y - @per_x.x }
  fitted.times(1.0 + pull / @footing.squared_breadth())
}

// Returns how much further a track went than the flow says, as a long lens would show it.
pub fn Flow.error(self, track: Track) -> Point { @flat_error(@lens.flattened(track)) }

fn Flow.flat_error(self, track: Track) -> Point { track.shift.minus(@flat_at(track.from)) }

// A fast movement blurs the patches, so it's allowed a larger error.
pub fn Flow.agrees_with(self, track: Track) -> Bool {
  @error(track).squared_length() <= 1.0 + 0.05 * 0.05 * @shift.squared_length()
}

// Whether a track is no further out than a rolling shutter would leave one just beside those that
// agree.
pub fn Flow.nearly_agrees_with(self, track: Track) -> Bool {
  @error(track).squared_length() <= 1.0 + 0.15 * 0.15 * @shift.squared_length()
}

// This falls quickly from 1, so that a flow that fits the background exactly beats one that roughly
// fits both the background and a slow subject.
fn closeness(error: Point) -> F64 {
  1.0 / (1.0 + error.squared_length() / (precision * precision))
}

// Returns the votes for a flow, with each counting for less the less exactly its track fits.
pub fn Flow.support(self, tracks: [Track], background: [Size]) -> F64 {
  tracks.sum(track => vote(track.cell, background) * closeness(@error(track)))
}

// How strongly a flow is drawn toward a plain turn and zoom. That decides it where the tracks
// can't, as when they're all along a horizon. A rigid flow can't lean at all.
const supple = 0.005
const rigid = 1000.0

// Fits a flow through a lens to all of these tracks.
pub fn Flow.through(lens: Lens, tracks: [Track]) -> Flow? {
  flat = tracks.map(track => lens.flattened(track))
  Flow { ..(try Flow.fit(flat, List.filled(flat.size, 1.0), supple)), lens }
}

// Fits a flow by weighted least squares. Returns none if the tracks are all in one place.
fn Flow.fit(tracks: [Track], weights: [F64], stiffness: F64) -> Flow? {
  require weights.size == tracks.size

  total = weights.sum()
  if total <= 0.0 { return none }

  var center = Point {}, mean = Point {}
  for at, track in tracks {
    center = center.plus(track.from.times(weights[at] / total))
    mean = mean.plus(track.shift.times(weights[at] / total))
  }

  var xx = 0.0, xy = 0.0, yy = 0.0, by_x = Point {}, by_y = Point {}
  for at, track in tracks {
    (from, shift) = (track.from.minus(center), track.shift.minus(mean))
    weighted = from.times(weights[at] / total)
    (xx, xy, yy) = (xx + weighted.x * from.x, xy + weighted.x * from.y, yy + weighted.y * from.y)
    (by_x, by_y) = (by_x.plus(shift.times(weighted.x)), by_y.plus(shift.times(weighted.y)))
  }

  spread = xx + yy
  if spread < 1.0 { return none }
  (zoom, turn) = ((by_x.x + by_y.y) / spread, (by_x.y - by_y.x) / spread)

  footing = Footing { center, xx, xy, yy }
  pull = stiffness * spread
  (xx, yy) = (xx + pull, yy + pull)
  by_x = by_x.plus(Point { x: zoom, y: turn }.times(pull))
  by_y = by_y.plus(Point { x: -turn, y: zoom }.times(pull))

  determinant = xx * yy - xy * xy
  per_x = by_x.times(yy / determinant).minus(by_y.times(xy / determinant))
  per_y = by_y.times(xx / determinant).minus(by_x.times(xy / determinant))
  shift = mean.minus(per_x.times(center.x)).minus(per_y.times(center.y))
  Flow { shift, per_x, per_y, roll: turn.atan2(1.0 + zoom), footing }
}
