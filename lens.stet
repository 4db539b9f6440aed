// Works out how wide the lens is, from how much further the sides of the picture move than its
// middle. That's the same from frame to frame, so a shot's frames are pooled.

import ./consensus { Flow, Verdict, best_flow, judge }
import ./point { Point }
import ./tracking { Track }

// When the camera turns, the picture's sides move `gain` further than its middle, as a share.
// That's 0.49 at 70°, 1.42 at 100° and 0 for a camera that slides. `weight` is 1 over its variance.
pub data Lens { gain: F64 = 0.0, weight: F64 = 0.0 }

// A gain under this, which is about 20°, makes too little difference to allow for.
const slightest = 0.03

// Noise can make a gain seem negative, and leaving those out would bias the mean.
const least_gain = -0.1
const most_gain = 3.0

// Any lens of up to about 110° can be found by starting from one of these.
const usual_gains = [0.3, 0.8, 1.4]

// A frame keeps this much of the weight of those before it, so that a zoom is followed.
const lasting = 0.95

// It takes more tracks to tell a lens than a motion, or one would be found to fit a cut.
const least_tracks = 12

// Returns the gain that's beyond doubt, as a Flow has it. `half` goes from the middle of the
// picture to its corner.
fn Lens.for_flow(self, half: Point) -> F64 {
  if @weight > 0.0 and @gain > slightest + 3.0 / @weight.sqrt() {
    @gain / (half.x * half.x)
  } else {
    0.0
  }
}

// Judges the tracks through the lens that they and the earlier frames show, and returns that too.
pub fn Lens.judge(
  self,
  half: Point,
  tracks: [Track],
  picked: Size,
  background: [Size],
) -> (Verdict, Lens) {
  claim result.0.is_sound() and result.0.picked == picked

  assumed = @for_flow(half)
  verdict = judge(tracks, picked, background, assumed)
  var best = verdict.flow.map(flow => focus(half, tracks, picked, flow))

  // Through the wrong lens, only a part of the garden agrees, and that may not lead to the rest.
  is_known = @weight * slightest * slightest > 1.0
  if best is none or (not is_known and 3 * verdict.agreeing.size < 2 * tracks.size) {
    for gain in usual_gains {
      start = best_flow(tracks, background, gain / (half.x * half.x)) else continue
      other = focus(half, tracks, picked, start)
      least = 1.25 * (best?.flow.support(tracks, background) else 0.0)
      if other.flow.support(tracks, background) > least { best = other }
    }
  }

  lens = @pooled_with(best?.lens else Lens {})
  found = lens.for_flow(half)
  if (found - assumed).abs() <= 0.01 * assumed { return (verdict, lens) }
  (judge(tracks, picked, background, found), lens)
}

fn Lens.pooled_with(self, latest: Lens) -> Lens {
  if latest.weight <= 0.0 { return self }
  weight = lasting * @weight + latest.weight
  Lens { gain: @gain + (latest.gain - @gain) * latest.weight / weight, weight }
}

// The lens that one frame shows, and the flow through it.
data Focus { flow: Flow, lens: Lens }

const refinements = 5

// A slow subject in the middle can pass for a lens, and all of its tracks are then out together. So
// a frame is worth only this many readings, each as far out as its tracks are.
const readings = 4.0

// No track is trusted to less than this many pixels.
const least_error = 0.05

// Changes a flow's lens until the tracks that agree with it fit best.
fn focus(half: Point, tracks: [Track], picked: Size, start: Flow) -> Focus {
  area = half.x * half.x
  var best = Focus { flow: start, lens: Lens {} }
  for _ in 0..refinements {
    agreeing = tracks.filter(track => best.flow.agrees_with(track))
    if agreeing.size < least_tracks { break }

    // This is a step of Gauss and Newton's method. It only goes by movement across, since a rolling
    // shutter never stretches a row.
    here = Flow.through(best.flow.lens, agreeing) else break
    wider = Flow.through(best.flow.lens + nudge / area, agreeing) else break
    var slopes = 0.0, products = 0.0
    for track in agreeing {
      (error, slope) = (here.error(track).x, (wider.error(track).x - here.error(track).x) / nudge)
      (slopes, products) = (slopes + slope * slope, products + slope * error)
    }

    if slopes <= 0.0 { break }
    gain = (here.lens * area - products / slopes).clamp(least_gain, most_gain)
    flow = Flow.through(gain / area, agreeing) else break
    errors = agreeing.sum(track => flow.error(track).x.powi(2) + least_error * least_error)
    best = Focus { flow, lens: Lens { gain, weight: readings * slopes / errors } }
    if (gain - here.lens * area).abs() < nudge { break }
  }

  // Some lens fits a subject in the middle and a ring of the garden, but a real one fits the rest
  // too.
  fitting = tracks.count(track => best.flow.agrees_with(track))
  if fitting >= least_tracks and 2 * fitting >= picked {
    best
  } else {
    Focus { flow: start, lens: Lens {} }
  }
}

// A change in the gain that's too small to matter.
const nudge = 0.01
