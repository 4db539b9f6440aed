// How a frame's rows lie, compared with those of a picture that was taken all at once.

import ./point { Point }

// An amount that changes from row to row. `level` is what it is at the frame's middle row.
pub data Curve { level: F64 = 0.0, slope: F64 = 0.0, bow: F64 = 0.0 }

fn Curve.at(self, y: F64) -> F64 { @level + y * (@slope + y * @bow) }

fn Curve.times(self, factor: F64) -> Curve {
  Curve { level: @level * factor, slope: @slope * factor, bow: @bow * factor }
}

// Returns the same curve for rows that are twice as far apart.
fn Curve.by_twos(self) -> Curve { Curve { ..self, slope: 2.0 * @slope, bow: 4.0 * @bow } }

// Each row has slid `right` and `down` by so many pixels, and goes down by `tilt` more for each
// pixel to the right of its middle.
pub data Bend { right: Curve = Curve {}, down: Curve = Curve {}, tilt: Curve = Curve {} }

// Returns the step from where a spot should be to where the frame has it. The spot is measured from
// the middle of the frame.
pub fn Bend.at(self, spot: Point) -> Point {
  Point { x: @right.at(spot.y), y: @down.at(spot.y) + spot.x * @tilt.at(spot.y) }
}

// Returns a share of the bend, which is `share.x` of it across and `share.y` of it down.
pub fn Bend.part(self, share: Point) -> Bend {
  Bend { right: @right.times(share.x), down: @down.times(share.y), tilt: @tilt.times(share.y) }
}

// Returns the same bend in a plane of half the width and height.
pub fn Bend.halved(self) -> Bend {
  Bend {
    right: @right.by_twos().times(0.5),
    down: @down.by_twos().times(0.5),
    tilt: @tilt.by_twos(),
  }
}
