// Plans a shot that has no room for everything. **The tremor comes first, and its wobble next.** A
// slow sway or the easing of a pan gets the border that they leave.

part of path

// Whether a window can follow these corrections, and all of their bends too.
fn Room.straightens(self, corrections: [Correction], bends: [Bend]) -> Bool {
  require bends.size == corrections.size

  bent = List.filled_by(bends.size, at => Correction { ..corrections[at], bend: bends[at] })
  size = @size_to_stretch(bent)
  bent.all(each => @outline(each, size).is_inside())
}

// Does what `steady_shot` does, but leaves room for as much of the bends as the tremor alone would.
fn steady_beside_wobble(room: Room, motions: [Motion], bends: [Bend]) -> List<Correction> {
  require bends.size == motions.size
  claim result.size == motions.size

  tremors = tremors_of(room, motions, bends)
  var size = room.size_to_stretch(tremors)
  for tremor in tremors { size = room.largest_size(tremor, size) }

  // A roll moves each corner both across and down, so it's held by the nearest edge.
  radius = room.half.squared_length().sqrt()
  arcs = room.follow_within(
    motions.map(motion => motion.roll * radius),
    tremors.map(tremor => {
      (before, after) = room.outline(tremor, size).slack()
      spare = min(min(before.x, after.x) / room.half.y, min(before.y, after.y) / room.half.x)
      arc = roll_share * spare * radius
      Leeway.new(tremor.roll * radius, arc, arc, room.most_roll * radius)
    }),
  )

  rolls = arcs.map(arc => arc / radius)
  leeways = List.filled_by(motions.size, at => {
    (tremor, roll) = (tremors[at], rolls[at])
    (before, after) = room.outline(Correction { ..tremor, roll }, size).slack()
    (offset, margins) = (tremor.offset.turned(-roll), room.margins(roll))
    (
      Leeway.new(offset.x, before.x, after.x, margins.x),
      Leeway.new(offset.y, before.y, after.y, margins.y),
    )
  })

  shifts = along_window(motions, rolls)
  xs = room.follow_within(shifts.map(shift => shift.x), leeways.map(pair => pair.0))
  ys = room.follow_within(shifts.map(shift => shift.y), leeways.map(pair => pair.1))
  corrections_of(xs, ys, rolls)
}

// Returns the corrections that would follow just the tremor, with the bends that it has room for.
fn tremors_of(room: Room, motions: [Motion], bends: [Bend]) -> List<Correction> {
  require bends.size == motions.size
  claim result.size == motions.size

  rolls = room.rolls(motions, 0.0)
  (shifts, margins) = (along_window(motions, rolls), rolls.map(roll => room.margins(roll)))
  xs = smoothing.tremor(positions_of(shifts.map(shift => shift.x)), room.span)
  ys = smoothing.tremor(positions_of(shifts.map(shift => shift.y)), room.span)
  tremors = corrections_of(
    List.filled_by(xs.size, at => xs[at].clamp(-margins[at].x, margins[at].x)),
    List.filled_by(ys.size, at => ys[at].clamp(-margins[at].y, margins[at].y)),
    rolls,
  )

  // A tremor that's too large is lessened between its peaks too, so each peak speaks for a stretch.
  (shares, stretch) = (room.shares(tremors, bends), room.stretch(bends.size))
  List.filled_by(bends.size, at => {
    var least = shares[at]
    for share in shares[max(at - stretch, 0)..min(at + stretch, shares.size)] {
      least = Point { x: min(least.x, share.x), y: min(least.y, share.y) }
    }

    Correction { ..tremors[at], bend: bends[at].part(least) }
  })
}

// The least and the most that an offset may be, along one axis.
data Leeway { low: F64, high: F64 }

// `before` and `after` are what the wobble leaves on each side of the offset that follows the
// tremor. No offset may be beyond `limit`.
fn Leeway.new(tremor: F64, before: F64, after: F64, limit: F64) -> Leeway {
  Leeway {
    low: (tremor - before).clamp(-limit, limit),
    high: (tremor + after).clamp(-limit, limit),
  }
}

// Returns the offsets by which the window follows the shake in one axis's steps, within `leeways`.
fn Room.follow_within(self, steps: [F64], leeways: [Leeway]) -> List<F64> {
  require leeways.size == steps.size
  claim result.size == steps.size

  usual = leeways.sum(each => (each.high - each.low) / 2.0) / F64(steps.size)
  wanted = smoothing.shake_within(positions_of(steps), @span, sway_share * usual)
  middles = leeways.map(each => (each.low + each.high) / 2.0)
  offsets = detour.confine(
    List.filled_by(steps.size, at => wanted[at] - middles[at]),
    leeways.map(each => (each.high - each.low) / 2.0),
    @stiffness(),
  )
  List.filled_by(steps.size, at => middles[at] + offsets[at])
}
