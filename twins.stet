// Finds a patch's twins, which are the other places in its own frame that look like it.

import random
import ./align { Alignment }
import ./pair { Pair, is_apart, nearly }
import ./patches { Patch }
import ./point { Point }
import ./search { reach }
import ./sight { Sight }

// Whether a patch could well be taken for another part of its scene. The tops of boards are alike,
// though the line that they're on hides that from `has_twin`.
pub fn has_look_alikes(sight: Sight) -> Bool { sight.has_boards() or has_pattern(sight) }

// Whether a quarter of the patches have a twin, as on a trellis or a brick wall.
fn has_pattern(sight: Sight) -> Bool {
  // A noisy sky mustn't hide a wall, but a very fine pattern can be like noise itself.
  clear = sight.patches.filter(patch => not patch.is_like_noise)
  often_twinned(sight, clear)
    or (clear.size < sight.patches.size and often_twinned(sight, sight.patches))
}

// The number of patches that are tried, to see whether a scene has a pattern.
const samples = 12

fn often_twinned(sight: Sight, patches: [Patch]) -> Bool {
  if patches.is_empty() { return false }

  // The seed is fixed, so that a clip is always steadied in the same way.
  var rng = random.new(1), twinned = 0
  for _ in 0..samples {
    if has_twin(sight, patches[rng.below(patches.size)]) { twinned += 1 }
  }

  4 * twinned >= samples
}

// A patch on a horizon matches all along it, so a twin has to have something else on the way to it.
// Halfway there may be another twin. Thin lines only match well once they're softened.
fn has_twin(sight: Sight, patch: Patch) -> Bool {
  itself = Pair { before: sight, after: sight }
  itself.every_match(patch).any(found => {
    (found.likeness >= 0.9 or itself.likeness(patch, found.shift) >= 0.95)
      and [0.5, 0.25].any(part => itself.likeness(patch, found.shift.times(part)) < 0.5)
  })
}

// Returns the steps from the patches of `cells` to their twins, in the finest picture. It looks as
// far on each side of `around` as a patch can be followed.
pub fn steps_to_twins(sight: Sight, cells: [Size], around: Point) -> List<Point> {
  itself = Pair { before: sight, after: sight }
  var found = List<Alignment>()
  for patch in sight.patches.filter(each => cells.has(each.cell)) {
    guesses = sight.reliefs[0].echoes(patch.middle(), around, reach << sight.coarsest())
    matches = guesses
      .filter_map(guess => itself.refine(patch, guess, 0))
      .filter(twin => is_apart(twin.shift, Point {}))
      .map(twin => Alignment { ..twin, likeness: itself.likeness(patch, twin.shift) })
    best = matches.max_by(twin => twin.likeness) else continue
    found.append(matches.filter(twin => twin.likeness > best.likeness - nearly))
  }

  // A step is found many times over, and the best match has it most exactly.
  var steps = List<Point>()
  for twin in found.sorted_by(each => -each.likeness) {
    if steps.all(step => is_apart(step, twin.shift)) { steps.push(twin.shift) }
  }

  steps
}
