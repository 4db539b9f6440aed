// Finds room for a shot's bends. **The tremor comes first, and its wobble next.** A slow sway or
// the easing of a pan gets the border that they leave.

import ./axis { Leeway }
import ./bend { Bend }
import ./point { Point }
import ./room { Correction, Room, roll_share }

pub fn fully_bent(corrections: [Correction], bends: [Bend]) -> List<Correction> {
  require bends.size == corrections.size

  List.filled_by(bends.size, at => Correction { ..corrections[at], bend: bends[at] })
}

// Returns how much of each frame's bend the smallest window has room for, across and down.
fn shares_of(room: Room, corrections: [Correction], bends: [Bend]) -> List<Point> {
  require bends.size == corrections.size
  claim result.size == bends.size

  List.filled_by(
    bends.size,
    at => room.outline(corrections[at], room.least_size).room_for(bends[at]),
  )
}

// Gives each frame the share of its bend that there's room for. A share changes slowly, or the
// steady lean of a pan would come and go with the tremor.
pub fn partly_bent(room: Room, corrections: [Correction], bends: [Bend]) -> List<Correction> {
  require bends.size == corrections.size
  claim result.size == bends.size

  var shares = shares_of(room, corrections, bends)
  for at in 1..shares.size { shares[at] = eased(room, shares[at], shares[at - 1]) }
  for at in reverse 1..shares.size { shares[at - 1] = eased(room, shares[at - 1], shares[at]) }
  List.filled_by(bends.size, at => Correction {
    ..corrections[at],
    bend: bends[at].part(shares[at]),
  })
}

fn eased(room: Room, share: Point, neighbor: Point) -> Point {
  Point {
    x: min(share.x, neighbor.x + 1.0 / room.span),
    y: min(share.y, neighbor.y + 1.0 / room.span),
  }
}

// The border that's set aside in a shot with no room for everything. `windows` follow just the
// tremor, with the bends that it has room for, and all of them fit at `size`.
pub type Reserve { windows: List<Correction>, size: F64 }

pub fn Reserve.new(room: Room, tremor: [Correction], bends: [Bend]) -> Reserve {
  require bends.size == tremor.size

  // A tremor that's too large is lessened between its peaks too, so each peak speaks for a stretch.
  (shares, stretch) = (shares_of(room, tremor, bends), room.stretch(bends.size))
  windows = List.filled_by(bends.size, at => {
    var least = shares[at]
    for share in shares[max(at - stretch, 0)..min(at + stretch, shares.size)] {
      least = Point { x: min(least.x, share.x), y: min(least.y, share.y) }
    }

    Correction { ..tremor[at], bend: bends[at].part(least) }
  })

  var size = room.size_to_stretch(windows)
  for each in windows { size = room.largest_size(each, size) }
  Reserve { windows, size }
}

// Returns what's left of `Room.roll_leeway` in one frame. A roll moves each corner both across and
// down, so it's held by the nearest edge.
pub fn Reserve.roll_leeway(self, room: Room, at: Int) -> Leeway {
  (before, after) = room.outline(@windows[at], @size).slack()
  spare = min(min(before.x, after.x) / room.half.y, min(before.y, after.y) / room.half.x)
  arc = roll_share * spare * room.radius
  room.roll_leeway().around(@windows[at].roll * room.radius, arc, arc)
}

// Returns what's left of `Room.shift_leeways` in one frame.
pub fn Reserve.shift_leeways(self, room: Room, at: Int, roll: F64) -> (Leeway, Leeway) {
  (before, after) = room.outline(Correction { ..@windows[at], roll }, @size).slack()
  (offset, (across, down)) = (@windows[at].offset.turned(-roll), room.shift_leeways(roll))
  (across.around(offset.x, before.x, after.x), down.around(offset.y, before.y, after.y))
}
