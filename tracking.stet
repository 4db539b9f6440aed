// Follows each patch of one frame into the next.

import ./align { align }
import ./patches { Patch, rim, side }
import ./picture { Picture, Pyramid }
import ./point { Point }
import ./search { Relief, search }

// A patch that's less alike than this has been covered up, or was never there.
const least_likeness = 0.75

// The search compares a square of this many pixels each way. A blur leaves less detail to go by.
const sharp_square = 8
const blurred_square = 16

// All that tracking needs of one frame.
pub type Sight { pub readonly pyramid: Pyramid, pub readonly patches: List<Patch>, relief: Relief }

pub fn Sight.new(take picture: Picture) -> Sight {
  pyramid = Pyramid.new(picture)
  (picked, relief) = (patches.pick(pyramid.finest()), Relief.new(pyramid.coarsest()))
  Sight { pyramid, patches: picked, relief }
}

// A patch that was found again. `from` is its middle, measured from the middle of the picture. Both
// it and `shift` are in the pixels of the picture that it was tracked in.
pub data Track { cell: Size, from: Point, shift: Point }

// Tracks the patches in the pyramid's picture at `level`, where 0 is the finest. A patch has as
// many pixels in a smaller picture, so it takes in more of the scene, and outlasts a longer blur.
pub fn track(before: Sight, after: Sight, level: Size = 0) -> List<Track> {
  before.patches.filter_map(patch => follow(before, after, patch, level))
}

// Each patch has its own search, so that a large subject can't mislead those on the background.
fn follow(before: Sight, after: Sight, patch: Patch, last_level: Size) -> Track? {
  middle = Point { x: F64(patch.x + side / 2), y: F64(patch.y + side / 2) }
  coarsest = before.pyramid.pictures.size - 1

  // A patch that doesn't fit is lost. If the nearest stood in for it, that one would vote twice.
  (picture, spot) = (before.pyramid.pictures[last_level], at_level(middle, last_level))
  x = try (spot.x - F64(side / 2)).to_int(rim, picture.width - side - rim)
  y = try (spot.y - F64(side / 2)).to_int(rim, picture.height - side - rim)

  square = if last_level == 0 { sharp_square } else { blurred_square }
  var shift = search(before.relief, after.relief, at_level(middle, coarsest), square)
  for level in reverse last_level..coarsest {
    shift = shift.times(2.0)
    if level > last_level {
      shift = improve(
        before.pyramid.pictures[level],
        after.pyramid.pictures[level],
        at_level(middle, level),
        shift,
      )
    }
  }

  found = try align(picture, after.pyramid.pictures[last_level], x, y, shift)
  if found.likeness < least_likeness { return none }

  // In a smaller picture a caption would hold every patch near it still, and so could hide a cut.
  if last_level > 0 and found.shift.squared_length() < 1.0 { return none }

  from = spot.minus(Point { x: F64(picture.width), y: F64(picture.height) }.times(0.5))
  Track { cell: patch.cell, from, shift: found.shift }
}

fn at_level(point: Point, level: Int) -> Point { point.times(0.5.powi(level)) }

// Returns a better guess at the shift around `middle`. Near an edge, a patch may not fit in the
// smaller pictures, so the nearest one that does stands in for it.
fn improve(before: Picture, after: Picture, middle: Point, guess: Point) -> Point {
  x = (middle.x - F64(side / 2)).to_int_clamped(rim, before.width - side - rim)
  y = (middle.y - F64(side / 2)).to_int_clamped(rim, before.height - side - rim)
  align(before, after, x, y, guess)?.shift else guess
}
