// Follows each patch of one frame into the next.

import ./align { align }
import ./patches { Patch, rim, side }
import ./picture { Picture, Pyramid }
import ./point { Point }
import ./search { Relief, search }

// A patch that's less alike than this has been covered up, or was never there.
const least_likeness = 0.75

// All that tracking needs of one frame.
pub type Sight { pub readonly pyramid: Pyramid, pub readonly patches: List<Patch>, relief: Relief }

pub fn Sight.new(take picture: Picture) -> Sight {
  pyramid = Pyramid.new(picture)
  (picked, relief) = (patches.pick(pyramid.finest()), Relief.new(pyramid.coarsest()))
  Sight { pyramid, patches: picked, relief }
}

// A patch that was found again. `from` is its middle, measured from the middle of the picture. Both
// it and `shift` are in the pixels of the pyramid's finest picture.
pub data Track { cell: Size, from: Point, shift: Point }

pub fn track(before: Sight, after: Sight) -> List<Track> {
  before.patches.filter_map(patch => follow(before, after, patch))
}

// Each patch has its own search, so that a large subject can't mislead those on the background.
fn follow(before: Sight, after: Sight, patch: Patch) -> Track? {
  middle = Point { x: F64(patch.x + side / 2), y: F64(patch.y + side / 2) }
  coarsest = before.pyramid.pictures.size - 1

  var shift = search(before.relief, after.relief, at_level(middle, coarsest))
  for level in reverse 0..coarsest {
    shift = shift.times(2.0)
    if level > 0 {
      shift = improve(
        before.pyramid.pictures[level],
        after.pyramid.pictures[level],
        at_level(middle, level),
        shift,
      )
    }
  }

  finest = before.pyramid.finest()
  found = try align(finest, after.pyramid.finest(), patch.x, patch.y, shift)
  if found.likeness < least_likeness { return none }

  from = middle.minus(Point { x: F64(finest.width), y: F64(finest.height) }.times(0.5))
  Track { cell: patch.cell, from, shift: found.shift }
}

fn at_level(point: Point, level: Int) -> Point { point.times(0.5.powi(level)) }

// Returns a better guess at the shift around `middle`. Near an edge, a patch may not fit in the
// smaller pictures, so the nearest one that does stands in for it.
fn improve(before: Picture, after: Picture, middle: Point, guess: Point) -> Point {
  x = (middle.x - F64(side / 2)).to_int_clamped(rim, before.width - side - rim)
  y = (middle.y - F64(side / 2)).to_int_clamped(rim, before.height - side - rim)
  align(before, after, x, y, guess)?.shift else guess
}
