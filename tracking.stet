// Follows each patch of one frame into the next.

import ./pair { Pair, is_apart, nearly }
import ./patches { Patch }
import ./point { Point }
import ./search { search }
import ./twins { has_look_alikes }

// The search compares a square of this many pixels each way. A blur leaves less detail to go by.
const sharp_square = 8
const blurred_square = 16

// Good tracks are this exact, in pixels.
pub const precision = 0.25

// A patch that was found again. `from` is its middle, measured from the middle of the picture. Both
// it and `shift` are in the pixels of the picture that it was tracked in. It's in doubt if the
// patch matches nearly as well somewhere else.
pub data Track { cell: Size, from: Point, shift: Point, is_in_doubt: Bool = false }

pub fn cells_of(tracks: [Track]) -> List<Size> { tracks.map(track => track.cell) }

pub fn track(pair: Pair) -> List<Track> {
  // Other scenes aren't searched for every match, which is slow, and finds more by chance across a
  // cut.
  tries_every_match = has_look_alikes(pair.before)
  pair.before.patches.filter_map(patch => follow(pair, patch, tries_every_match))
}

// Each patch has its own search, so that a large subject can't mislead those on the background.
fn follow(pair: Pair, patch: Patch, tries_every_match: Bool) -> Track? {
  square = if pair.level == 0 { sharp_square } else { blurred_square }
  guess = first_guess(pair, patch.middle(), square)

  var matches = if tries_every_match { pair.every_match(patch) } else { [] }
  if pair.refine(patch, guess, pair.before.coarsest()) is some(first) { matches.push(first) }
  for edit each in matches { each.likeness = pair.likeness(patch, each.shift) }
  found = try matches.min_by(each => doubt(each.likeness, each.shift))

  // In a smaller picture, fine bricks make a false pattern, which moves in a way of its own.
  is_in_doubt = (tries_every_match and pair.level > 0) or matches.any(other => {
    other.likeness > found.likeness - nearly and is_apart(other.shift, found.shift)
  })

  from = pair.shrunk(patch.middle()).minus(pair.center())
  Track { cell: patch.cell, from, shift: found.shift, is_in_doubt }
}

// Returns the shift in the smallest picture, for a spot in the finest.
fn first_guess(pair: Pair, spot: Point, square: Int) -> Point {
  level = pair.before.coarsest()
  search(pair.before.reliefs[level], pair.after.reliefs[level], pair.at(level).shrunk(spot), square)
}

// Even the right match can be this far from perfect.
const usual_unlikeness = 0.005

// A match that's this many pixels away has to be twice as good as one that hasn't moved.
const far = 32.0

fn doubt(likeness: F64, shift: Point) -> F64 {
  (1.0 - likeness + usual_unlikeness) * (1.0 + shift.squared_length().sqrt() / far)
}

// Looks for a track's patch within a pixel or two of `guess`.
pub fn follow_again(pair: Pair, track: Track, guess: Point) -> Track? {
  patch = pair.before.patches.first_where(each => each.cell == track.cell)
    else panic("a track has a patch")
  Track { ..track, shift: (try pair.refine(patch, guess, pair.level)).shift }
}

// Returns how a spot seems to have moved in each of the smaller pictures, which have less noise,
// the smallest first. Whatever the pair's level, `from` and the shifts are as a track in the finest
// picture has them.
pub fn glimpses(pair: Pair, from: Point) -> List<Point> {
  (coarsest, spot) = (pair.before.coarsest(), from.plus(pair.at(0).center()))
  var shift = first_guess(pair, spot, blurred_square), shifts = List<Point>()
  for level in reverse min(1, coarsest)..=coarsest {
    smaller = pair.at(level)
    shift = smaller.improve(smaller.shrunk(spot), shift)
    shifts.push(smaller.enlarged(shift))
    shift = shift.times(2.0)
  }

  shifts
}
