// Plans the window's offsets along one axis, which is across, down or around.

import ./detour
import ./smoothing

// Sway and the easing of pans may use this much of an axis's room, so that some is left for tremor.
const sway_share = 0.75

// The least and the most that one frame's offset may be.
pub data Leeway { low: F64, high: F64 }

pub fn Leeway.each_way(limit: F64) -> Leeway { Leeway { low: -limit, high: limit } }

// Returns the part of it that's from `before` under an offset to `after` over it.
pub fn Leeway.around(self, offset: F64, before: F64, after: F64) -> Leeway {
  Leeway { low: @nearest(offset - before), high: @nearest(offset + after) }
}

fn Leeway.nearest(self, offset: F64) -> F64 { offset.clamp(@low, @high) }

fn Leeway.middle(self) -> F64 { (@low + @high) / 2.0 }

fn Leeway.reach(self) -> F64 { (@high - @low) / 2.0 }

// How much of the shake a window follows.
pub type Part =
  // The tremor, and as much of any sway and of the easing of pans as there's room for.
  | all
  // The tremor, and the sharpest part of a pan's start or stop.
  | quick
  // The tremor alone. It's never shown, so a peak that doesn't fit is just cut off.
  | tremor

// Returns the offsets by which the window follows a part of the shake in `steps`. `span` is the
// number of frames over which movement is averaged.
pub fn follow(part: Part, take steps: List<F64>, leeways: [Leeway], span: F64) -> List<F64> {
  require leeways.size == steps.size
  claim result.size == steps.size

  positions = smoothing.positions_of(steps)
  match part {
    :all => {
      usual = leeways.sum(each => each.reach()) / F64(leeways.size)
      confine(smoothing.shake_within(positions, span, sway_share * usual), leeways, span)
    }
    :quick => confine(smoothing.quick_shake(positions, span), leeways, span)
    :tremor => {
      wanted = smoothing.tremor(positions, span)
      List.filled_by(wanted.size, at => leeways[at].nearest(wanted[at]))
    }
  }
}

// Eases offsets into their leeways, over about as many frames as the path is smoothed over.
fn confine(wanted: [F64], leeways: [Leeway], span: F64) -> List<F64> {
  require leeways.size == wanted.size
  claim result.size == wanted.size

  from_middles = List.filled_by(wanted.size, at => wanted[at] - leeways[at].middle())
  offsets = detour.confine(from_middles, leeways.map(each => each.reach()), span.powi(4) / 4.0)
  List.filled_by(wanted.size, at => leeways[at].middle() + offsets[at])
}
