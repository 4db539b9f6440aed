// Works out how the camera moved, from the largest group of patches that moved together. The others
// are on moving subjects, or were tracked wrongly.

import random
import ./flow { Flow, rigid, supple }
import ./lens { Lens }
import ./point { Point }
import ./tracking { Track, cells_of, precision }

// `agreeing` has the cells whose patches moved together. If they're too few, there's no flow.
// `counted` is the number of patches that they're measured against, which takes in those that were
// lost, but may leave out any that are like noise (see `Memory.counted`).
pub data Verdict { flow: Flow? = none, agreeing: List<Size> = [], counted: Size }

// A motion is believed exactly when eight patches agree on it, and a fifth of those that count.
pub spec fn Verdict.is_sound(self) -> Bool {
  (@flow is not none) == (@agreeing.size >= 8 and 5 * @agreeing.size >= @counted)
}

// Three patches always agree, and a few more can by chance, or because they're on a date stamp.
const least_agreeing = 8

// If a third of the tracks are right, this many tries all but surely include three right ones.
const tries = 256
const refinements = 5

// A track has this much of a vote if its cell wasn't background in the frame before. So a subject
// that walks in is still left out when it outnumbers the background, and two groups of about the
// same size don't take turns.
const stranger_vote = 0.25

// `background` has the cells that agreed in the frame before.
fn vote(cell: Size, background: [Size]) -> F64 {
  if background.has(cell) { 1.0 } else { stranger_vote }
}

pub fn votes(cells: [Size], background: [Size]) -> F64 { cells.sum(cell => vote(cell, background)) }

// Returns the verdict on the flow with the most votes. `counted` is as a Verdict has it.
pub fn judge(
  tracks: [Track],
  counted: Size,
  background: [Size] = [],
  lens: Lens = Lens {},
) -> Verdict {
  claim result.is_sound() and result.counted == counted

  flow = best_flow(tracks, background, lens) else return Verdict { counted }
  agreeing = cells_of(flow.agreeing(tracks))
  conclude(flow, agreeing, counted)
}

// Returns the verdict on a flow, given the cells whose patches agree with it.
pub fn conclude(flow: Flow, take agreeing: List<Size>, counted: Size) -> Verdict {
  if agreeing.size < least_agreeing or 5 * agreeing.size < counted {
    return Verdict { agreeing, counted }
  }

  Verdict { flow, agreeing, counted }
}

pub fn best_flow(tracks: [Track], background: [Size] = [], lens: Lens = Lens {}) -> Flow? {
  Flow { ..(try best_flat_flow(tracks.map(track => lens.flattened(track)), background)), lens }
}

fn best_flat_flow(tracks: [Track], background: [Size]) -> Flow? {
  if tracks.size < 3 { return none }
  own_votes = tracks.map(track => vote(track.cell, background))

  // The seed is fixed, so that a clip is always steadied in the same way.
  var rng = random.new(1), best: Flow? = none, best_backing = 0.0
  for _ in 0..tries {
    (a, b, c) = (rng.below(tracks.size), rng.below(tracks.size), rng.below(tracks.size))

    // A supple flow can lean so as to take in both a hedge and a bird above it. Counting it half
    // means that it can't beat the larger of the two that way.
    for (stiffness, worth) in [(rigid, 1.0), (supple, 0.5)] {
      flow = Flow.fit([tracks[a], tracks[b], tracks[c]], [1.0; 3], stiffness) else continue
      var backing = 0.0
      for at, track in tracks {
        backing += worth * own_votes[at] * closeness(flow.flat_error(track))
      }

      if backing > best_backing { (best, best_backing) = (flow, backing) }
    }
  }

  var refined = try best
  for _ in 0..refinements {
    weights = tracks.map(track => if refined.agrees_with(track) {
      closeness(refined.error(track)).powi(2)
    } else {
      0.0
    })

    refined = try Flow.fit(tracks, weights, supple)
  }

  refined
}

// This falls quickly from 1, so that a flow that fits the background exactly beats one that roughly
// fits both the background and a slow subject.
fn closeness(error: Point) -> F64 {
  1.0 / (1.0 + error.squared_length() / (precision * precision))
}

// Returns the votes for a flow, with each counting for less the less exactly its track fits.
pub fn support(flow: Flow, tracks: [Track], background: [Size]) -> F64 {
  tracks.sum(track => vote(track.cell, background) * closeness(flow.error(track)))
}
