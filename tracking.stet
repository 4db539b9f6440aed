// Follows each patch of one frame into the next.

import random
import ./align { Alignment, align, soft_likeness }
import ./edges { Edge, sort_out }
import ./noise
import ./patches { Patch, rim, side }
import ./picture { Picture, Pyramid }
import ./point { Point }
import ./search { Relief, look_alikes, reach, search }

// A patch that's less alike than this has been covered up, or was never there.
const least_likeness = 0.75

// A match whose likeness is within this of the best one is nearly as good.
const nearly = 0.05

// The search compares a square of this many pixels each way. A blur leaves less detail to go by.
const sharp_square = 8
const blurred_square = 16

// All that tracking needs of one frame. There's a relief for each picture of the pyramid.
pub type Sight {
  pub readonly pyramid: Pyramid,
  pub readonly patches: List<Patch>,
  pub readonly edges: List<Edge>,
  reliefs: List<Relief>,
}

pub fn Sight.new(take picture: Picture) -> Sight {
  pyramid = Pyramid.new(picture)
  (picked, edges) = sort_out(pyramid, noise.mark(pyramid, patches.pick(pyramid.finest())))
  reliefs = pyramid.pictures.map(Relief.new)
  Sight { pyramid, patches: picked, edges, reliefs }
}

// Good tracks are this exact, in pixels.
pub const precision = 0.25

// A patch that was found again. `from` is its middle, measured from the middle of the picture. Both
// it and `shift` are in the pixels of the picture that it was tracked in. It's in doubt if the
// patch matches nearly as well somewhere else.
pub data Track { cell: Size, from: Point, shift: Point, is_in_doubt: Bool = false }

// Tracks the patches in the pyramid's picture at `level`, where 0 is the finest. A patch has as
// many pixels in a smaller picture, so it takes in more of the scene, and outlasts a longer blur.
pub fn track(before: Sight, after: Sight, level: Size = 0) -> List<Track> {
  repeats = before.repeats()
  before.patches.filter_map(patch => follow(before, after, patch, level, repeats))
}

// Each patch has its own search, so that a large subject can't mislead those on the background.
fn follow(before: Sight, after: Sight, patch: Patch, level: Size, repeats: Bool) -> Track? {
  coarsest = before.reliefs.size - 1
  square = if level == 0 { sharp_square } else { blurred_square }
  guess = search(before.reliefs[coarsest], after.reliefs[coarsest], middle(patch, coarsest), square)

  var matches = if repeats { every_match(before, after, patch, level) } else { [] }
  if refine(before, after, patch, guess, coarsest, level) is some(first) { matches.push(first) }
  for edit each in matches {
    each.likeness = likeness_at(before, after, patch, level, each.shift)
  }

  found = try matches.min_by(each => doubt(each.likeness, each.shift))

  // In a smaller picture, fine bricks make a false pattern, which moves in a way of its own.
  is_in_doubt = (repeats and level > 0) or matches.any(other => {
    other.likeness > found.likeness - nearly and is_apart(other.shift, found.shift)
  })

  from = middle(patch, level).minus(before.pyramid.pictures[level].center())
  Track { cell: patch.cell, from, shift: found.shift, is_in_doubt }
}

// Looks for a track's patch within a pixel or two of `guess`.
pub fn follow_again(
  before: Sight,
  after: Sight,
  level: Size,
  track: Track,
  guess: Point,
) -> Track? {
  patch =
    before.patches.first_where(each => each.cell == track.cell) else panic("a track has a patch")
  Track { ..track, shift: (try refine(before, after, patch, guess, level, level)).shift }
}

// Returns the steps from the patches of `cells` to their twins, in the finest picture. It looks as
// far on each side of `around` as a patch can be followed.
pub fn Sight.twins(self, cells: [Size], around: Point) -> List<Point> {
  var found = List<Alignment>()
  for patch in @patches.filter(each => cells.has(each.cell)) {
    guesses = @reliefs[0].echoes(patch.middle(), around, reach << (@reliefs.size - 1))
    matches = guesses
      .filter_map(guess => refine(self, self, patch, guess, 0, 0))
      .filter(twin => is_apart(twin.shift, Point {}))
      .map(twin => Alignment { ..twin, likeness: likeness_at(self, self, patch, 0, twin.shift) })
    best = matches.max_by(twin => twin.likeness) else continue
    found.append(matches.filter(twin => twin.likeness > best.likeness - nearly))
  }

  // A step is found many times over, and the best match has it most exactly.
  var steps = List<Point>()
  for twin in found.sorted_by(each => -each.likeness) {
    if steps.all(step => is_apart(step, twin.shift)) { steps.push(twin.shift) }
  }

  steps
}

// Whether two shifts are different matches, and not the same one found twice.
fn is_apart(a: Point, b: Point) -> Bool { a.minus(b).squared_length() > 2.0 * 2.0 }

// Returns how a spot seems to have moved in each of the smaller pictures, which have less noise,
// the smallest first. `from` and the shifts are as a track in the finest picture has them.
pub fn glimpses(before: Sight, after: Sight, from: Point) -> List<Point> {
  (coarsest, spot) = (before.reliefs.size - 1, from.plus(before.pyramid.finest().center()))
  var shift = search(
    before.reliefs[coarsest],
    after.reliefs[coarsest],
    spot.times(0.5.powi(coarsest)),
    blurred_square,
  )
  var shifts = List<Point>()
  for level in reverse min(1, coarsest)..=coarsest {
    (old_picture, new_picture) = (before.pyramid.pictures[level], after.pyramid.pictures[level])
    shift = improve(old_picture, new_picture, spot.times(0.5.powi(level)), shift)
    shifts.push(shift.times(2.0.powi(level)))
    shift = shift.times(2.0)
  }

  shifts
}

// The number of patches that are tried, to see whether a scene repeats.
const samples = 12

// Whether a quarter of the patches have a twin, as on a trellis or a brick wall. Other scenes
// aren't searched for every match, which is slow, and finds more by chance across a cut.
pub fn Sight.repeats(self) -> Bool {
  // The tops of boards are alike too, though the line that they're on hides that from `has_twin`.
  if not @edges.is_empty() { return true }

  // A noisy sky mustn't hide a wall, but a very fine pattern can be like noise itself.
  clear = @patches.filter(patch => not patch.is_like_noise)
  @often_twinned(clear) or (clear.size < @patches.size and @often_twinned(@patches))
}

fn Sight.often_twinned(self, patches: [Patch]) -> Bool {
  if patches.is_empty() { return false }

  // The seed is fixed, so that a clip is always steadied in the same way.
  var rng = random.new(1), twinned = 0
  for _ in 0..samples {
    if @has_twin(patches[rng.below(patches.size)]) { twinned += 1 }
  }

  4 * twinned >= samples
}

// A patch on a horizon matches all along it, so a twin has to have something else on the way to it.
// Halfway there may be another twin. Thin lines only match well once they're softened.
fn Sight.has_twin(self, patch: Patch) -> Bool {
  every_match(self, self, patch, 0).any(found => {
    (found.likeness >= 0.9 or likeness_at(self, self, patch, 0, found.shift) >= 0.95)
      and [0.5, 0.25].any(part => likeness_at(self, self, patch, 0, found.shift.times(part)) < 0.5)
  })
}

// Returns the places that a patch could be taken for. The small pictures can't tell one brick from
// the next, and the large ones can't see far, so each makes its own guesses.
fn every_match(before: Sight, after: Sight, patch: Patch, last_level: Size) -> List<Alignment> {
  var matches = List<Alignment>()
  for level in last_level..before.reliefs.size {
    for guess in look_alikes(before.reliefs[level], after.reliefs[level], middle(patch, level)) {
      if refine(before, after, patch, guess, level, last_level) is some(found) {
        matches.push(found)
      }
    }
  }

  matches
}

// Even the right match can be this far from perfect.
const usual_unlikeness = 0.005

// A match that's this many pixels away has to be twice as good as one that hasn't moved.
const far = 32.0

fn doubt(likeness: F64, shift: Point) -> F64 {
  (1.0 - likeness + usual_unlikeness) * (1.0 + shift.squared_length().sqrt() / far)
}

// Nothing is like a place that's outside the picture.
fn likeness_at(before: Sight, after: Sight, patch: Patch, level: Size, shift: Point) -> F64 {
  corner = middle(patch, level).minus(Point { x: F64(side / 2), y: F64(side / 2) })
  (from, to) = (before.pyramid.pictures[level], after.pyramid.pictures[level])
  soft_likeness(from, to, corner, shift) else 0.0
}

// Takes a guess from the picture at `first_level` through each larger one, as far as `last_level`.
// Returns none if it doesn't lead to the patch.
fn refine(
  before: Sight,
  after: Sight,
  patch: Patch,
  guess: Point,
  first_level: Size,
  last_level: Size,
) -> Alignment? {
  // A patch that doesn't fit is lost. If the nearest stood in for it, that one would vote twice.
  (picture, spot) = (before.pyramid.pictures[last_level], middle(patch, last_level))
  x = try (spot.x - F64(side / 2)).to_int(rim, picture.width - side - rim)
  y = try (spot.y - F64(side / 2)).to_int(rim, picture.height - side - rim)

  var shift = guess
  for level in reverse last_level..first_level {
    shift = shift.times(2.0)
    if level > last_level {
      shift = improve(
        before.pyramid.pictures[level],
        after.pyramid.pictures[level],
        middle(patch, level),
        shift,
      )
    }
  }

  found = try align(picture, after.pyramid.pictures[last_level], x, y, shift)
  if found.likeness < least_likeness { none } else { found }
}

fn middle(patch: Patch, level: Int) -> Point { patch.middle().times(0.5.powi(level)) }

// Returns a better guess at the shift around `spot`. Near an edge, a patch may not fit in the
// smaller pictures, so the nearest one that does stands in for it.
fn improve(before: Picture, after: Picture, spot: Point, guess: Point) -> Point {
  x = (spot.x - F64(side / 2)).to_int_clamped(rim, before.width - side - rim)
  y = (spot.y - F64(side / 2)).to_int_clamped(rim, before.height - side - rim)
  align(before, after, x, y, guess)?.shift else guess
}
