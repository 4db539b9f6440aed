// Sets two frames side by side, and matches a patch of the first with places in the second.

import ./align { Alignment, align, soft_likeness }
import ./flow { Flow }
import ./patches { Patch, rim, side }
import ./point { Point }
import ./search { look_alikes }
import ./sight { Sight }
import ./tiles { Tiling }

// A patch that's less alike than this has been covered up, or was never there.
const least_likeness = 0.75

// A match whose likeness is within this of the best one is nearly as good.
pub const nearly = 0.05

// Whether two shifts are different matches, and not the same one found twice.
pub fn is_apart(a: Point, b: Point) -> Bool { a.minus(b).squared_length() > 2.0 * 2.0 }

// Two frames, compared in their pyramids' pictures at `level`, where 0 is the finest. **Its spots
// and shifts, and any tracks and flows that come of them, are in that picture's pixels.** A patch
// has as many pixels in a smaller picture, so it takes in more of the scene, and outlasts a longer
// blur.
pub data Pair { before: read Sight, after: read Sight, level: Size = 0 }

pub fn Pair.at(self, level: Size) -> Pair { Pair { ..self, level } }

// Returns what a spot or a shift in the finest picture comes to in this one.
pub fn Pair.shrunk(self, point: Point) -> Point { point.times(0.5.powi(@level)) }

// Returns what a spot or a shift in this picture comes to in the finest.
pub fn Pair.enlarged(self, point: Point) -> Point { point.times(2.0.powi(@level)) }

pub fn Pair.in_finest(self, flow: Flow) -> Flow { flow.enlarged(@level) }

// The middle of the picture, measured from its top left corner.
pub fn Pair.center(self) -> Point { @before.pyramid.pictures[@level].center() }

// Tiles are cut from the finest picture, whatever the level.
pub fn Pair.tiling(self) -> Tiling {
  Tiling.new(@before.pyramid.finest(), @after.pyramid.finest())
}

fn Pair.corner_of(self, patch: Patch) -> Point {
  @shrunk(patch.middle()).minus(Point { x: F64(side / 2), y: F64(side / 2) })
}

// Nothing is like a place that's outside the picture.
pub fn Pair.likeness(self, patch: Patch, shift: Point) -> F64 {
  (from, to) = (@before.pyramid.pictures[@level], @after.pyramid.pictures[@level])
  soft_likeness(from, to, @corner_of(patch), shift) else 0.0
}

// Returns the places that a patch could be taken for. The small pictures can't tell one brick from
// the next, and the large ones can't see far, so each makes its own guesses.
pub fn Pair.every_match(self, patch: Patch) -> List<Alignment> {
  var matches = List<Alignment>()
  for level in @level..=@before.coarsest() {
    spot = @at(level).shrunk(patch.middle())
    for guess in look_alikes(@before.reliefs[level], @after.reliefs[level], spot) {
      if @refine(patch, guess, level) is some(found) { matches.push(found) }
    }
  }

  matches
}

// Takes a guess from the picture at `guess_level` through each larger one, as far as this one.
// Returns none if it doesn't lead to the patch.
pub fn Pair.refine(self, patch: Patch, guess: Point, guess_level: Size) -> Alignment? {
  // A patch that doesn't fit is lost. If the nearest stood in for it, that one would vote twice.
  (picture, corner) = (@before.pyramid.pictures[@level], @corner_of(patch))
  x = try corner.x.to_int(rim, picture.width - side - rim)
  y = try corner.y.to_int(rim, picture.height - side - rim)

  var shift = guess
  for level in reverse @level..guess_level {
    shift = shift.times(2.0)
    if level > @level {
      smaller = @at(level)
      shift = smaller.improve(smaller.shrunk(patch.middle()), shift)
    }
  }

  found = try align(picture, @after.pyramid.pictures[@level], x, y, shift)
  if found.likeness < least_likeness { none } else { found }
}

// Returns a better guess at the shift around `spot`. Near an edge, a patch may not fit in the
// smaller pictures, so the nearest one that does stands in for it.
pub fn Pair.improve(self, spot: Point, guess: Point) -> Point {
  (from, to) = (@before.pyramid.pictures[@level], @after.pyramid.pictures[@level])
  x = (spot.x - F64(side / 2)).to_int_clamped(rim, from.width - side - rim)
  y = (spot.y - F64(side / 2)).to_int_clamped(rim, from.height - side - rim)
  align(from, to, x, y, guess)?.shift else guess
}
