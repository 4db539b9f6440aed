// Says which part of the picture a flow rests on, and so how far it can be trusted elsewhere.

import ./point { Point }
import ./tracking { precision }

// Where the tracks were that a flow was fitted to: their mean place, and their covariance.
// `grain` is the size of a pixel of the picture that they were tracked in.
pub data Footing {
  center: Point = Point {},
  xx: F64 = 0.0,
  xy: F64 = 0.0,
  yy: F64 = 0.0,
  grain: F64 = 1.0,
}

// Returns the mean of the tracks' squared distances from their own middle.
pub fn Footing.spread(self) -> F64 { @xx + @yy }

// Returns the variance of the tracks across the band that they lie in, or a little less.
pub fn Footing.squared_breadth(self) -> F64 { (@xx * @yy - @xy * @xy) / @spread() }

// Whether a flow with this lean would move the tracks by enough to measure.
pub fn Footing.would_show(self, lean: Point) -> Bool {
  @squared_breadth() * lean.squared_length() >= (precision * @grain).powi(2)
}

// Returns the same footing in a picture that's been doubled `levels` times.
pub fn Footing.enlarged(self, levels: Size) -> Footing {
  (scale, area) = (2.0.powi(levels), 4.0.powi(levels))
  Footing {
    center: @center.times(scale),
    xx: @xx * area,
    xy: @xy * area,
    yy: @yy * area,
    grain: @grain * scale,
  }
}
