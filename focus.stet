// Works out how wide the lens is, from how much further the sides of the picture move than its
// middle. That's the same from frame to frame, so a shot's frames are pooled.

import ./consensus { Verdict, best_flow, judge, support }
import ./flow { Flow }
import ./lens { Lens }
import ./point { Point }
import ./tracking { Track }

// What some frames say that the lens's gain is. `weight` is 1 over the variance of that.
pub data Estimate { gain: F64 = 0.0, weight: F64 = 0.0 }

// A gain under this, which is about 20°, makes too little difference to allow for.
const slightest = 0.03

// Noise can make a gain seem negative, and leaving those out would bias the mean.
const least_gain = -0.1
const most_gain = 3.0

// Any lens of up to about 110° can be found by starting from one of these.
const usual_gains = [0.3, 0.8, 1.4]

// A frame keeps this much of the weight of those before it, so that a zoom is followed.
const lasting = 0.95

// It takes more tracks to tell a lens than a motion, or one would be found to fit a cut.
const least_tracks = 12

// Returns the lens if it's beyond doubt, and otherwise a long one. `half` goes from the middle of
// the picture to its corner.
fn Estimate.lens(self, half: Point) -> Lens {
  is_clear = @weight > 0.0 and @gain > slightest + 3.0 / @weight.sqrt()
  if is_clear { Lens.of_gain(@gain, half) } else { Lens {} }
}

// Judges the tracks through the lens that they and the earlier frames show, and returns the new
// estimate too.
pub fn Estimate.judge(
  self,
  half: Point,
  tracks: [Track],
  counted: Size,
  background: [Size],
) -> (Verdict, Estimate) {
  claim result.0.is_sound() and result.0.counted == counted

  assumed = @lens(half)
  verdict = judge(tracks, counted, background, assumed)
  var best = verdict.flow.map(flow => focus(half, tracks, counted, flow))

  // Through the wrong lens, only a part of the garden agrees, and that may not lead to the rest.
  is_known = @weight * slightest * slightest > 1.0
  if best is none or (not is_known and 3 * verdict.agreeing.size < 2 * tracks.size) {
    for gain in usual_gains {
      start = best_flow(tracks, background, Lens.of_gain(gain, half)) else continue
      other = focus(half, tracks, counted, start)
      least = 1.25 * (best.map(each => support(each.flow, tracks, background)) else 0.0)
      if support(other.flow, tracks, background) > least { best = other }
    }
  }

  pooled = @pooled_with(best?.estimate else Estimate {})
  found = pooled.lens(half)
  if (found.power - assumed.power).abs() <= 0.01 * assumed.power { return (verdict, pooled) }
  (judge(tracks, counted, background, found), pooled)
}

fn Estimate.pooled_with(self, latest: Estimate) -> Estimate {
  if latest.weight <= 0.0 { return self }
  weight = lasting * @weight + latest.weight
  Estimate { gain: @gain + (latest.gain - @gain) * latest.weight / weight, weight }
}

// The lens that one frame shows, and the flow through it.
data Focus { flow: Flow, estimate: Estimate }

const refinements = 5

// A slow subject in the middle can pass for a lens, and all of its tracks are then out together. So
// a frame is worth only this many readings, each as far out as its tracks are.
const readings = 4.0

// No track is trusted to less than this many pixels.
const least_error = 0.05

// Changes a flow's lens until the tracks that agree with it fit best.
fn focus(half: Point, tracks: [Track], counted: Size, start: Flow) -> Focus {
  var best = Focus { flow: start, estimate: Estimate {} }
  for _ in 0..refinements {
    agreeing = best.flow.agreeing(tracks)
    if agreeing.size < least_tracks { break }

    // This is a step of Gauss and Newton's method. It only goes by movement across, since a rolling
    // shutter never stretches a row.
    here = Flow.through(best.flow.lens, agreeing) else break
    wider = Flow.through(best.flow.lens.widened(nudge, half), agreeing) else break
    var slopes = 0.0, products = 0.0
    for track in agreeing {
      (error, slope) = (here.error(track).x, (wider.error(track).x - here.error(track).x) / nudge)
      (slopes, products) = (slopes + slope * slope, products + slope * error)
    }

    if slopes <= 0.0 { break }
    gain = (here.lens.gain(half) - products / slopes).clamp(least_gain, most_gain)
    flow = Flow.through(Lens.of_gain(gain, half), agreeing) else break
    errors = agreeing.sum(track => flow.error(track).x.powi(2) + least_error * least_error)
    best = Focus { flow, estimate: Estimate { gain, weight: readings * slopes / errors } }
    if (gain - here.lens.gain(half)).abs() < nudge { break }
  }

  // Some lens fits a subject in the middle and a ring of the garden, but a real one fits the rest
  // too.
  fitting = tracks.count(track => best.flow.agrees_with(track))
  if fitting >= least_tracks and 2 * fitting >= counted {
    best
  } else {
    Focus { flow: start, estimate: Estimate {} }
  }
}

// A change in the gain that's too small to matter.
const nudge = 0.01
