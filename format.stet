// Says how a frame's pixels lie in the caller's buffer.

must only panic explicitly

// The warp keeps positions in 32 bits, of which 16 are a fraction of a pixel.
pub const max_side = 16_384

// A width or a height, in pixels.
pub type Side = Int where 1 <= it <= max_side

// Above this rate, the equations for a smooth path are too stiff for 64-bit floats.
pub type FrameRate = F64 where 0.0 < it <= 1000.0

// The layout of a frame's bytes. Rows run from top to bottom, with no padding between them.
pub type Pixels =
  // One byte for each pixel.
  | gray
  // Three bytes for each pixel, as RGB or BGR.
  | rgb
  // Four bytes for each pixel, as RGBA or BGRA.
  | rgba
  // A plane of Y, and then planes of U and V at half the width and height, rounded up.
  | i420
  // The same, but with U and V interleaved in one plane.
  | nv12

// What all the frames of a clip have in common.
pub data Format { width: Side, height: Side, pixels: Pixels, frames_per_second: FrameRate }

pub type Channels = Int where 1 <= it <= 4

// A rectangle of samples within a frame's buffer.
pub data Plane {
  start: Int where 0 <= it <= 2 * max_side * max_side,
  width: Side,
  height: Side,
  channels: Channels,
  is_halved: Bool = false,
}

pub fn Plane.row_size(self) -> Size { @width * @channels }

pub fn Plane.end(self) -> Size { @start + @row_size() * @height }

// Returns the plane that has the frame's brightness, which is all of a gray or an RGB frame.
pub fn Format.first_plane(self) -> Plane {
  channels = match @pixels {
    :gray | :i420 | :nv12 => 1
    :rgb => 3
    :rgba => 4
  }

  Plane { start: 0, width: @width, height: @height, channels }
}

// The plane that byte `at` of a frame belongs to, as `Pixels` describes them.
pub spec fn Format.plane_at(self, at: Int) -> Plane {
  (width, height, area) = (@width, @height, @width * @height)
  color = Plane {
    start: area,
    width: width.ceil_div(2),
    height: height.ceil_div(2),
    channels: 1,
    is_halved: true,
  }

  match @pixels {
    :gray => Plane { start: 0, width, height, channels: 1 }
    :rgb => Plane { start: 0, width, height, channels: 3 }
    :rgba => Plane { start: 0, width, height, channels: 4 }
    :i420 | :nv12 if at < area => Plane { start: 0, width, height, channels: 1 }
    :nv12 => Plane { ..color, channels: 2 }
    :i420 => if at < color.end() { color } else { Plane { ..color, start: color.end() } }
  }
}

pub fn Format.planes(self) -> List<Plane> {
  // The planes cover the buffer, with no gap or overlap.
  claim result.size >= 1 and result[0].start == 0
  claim every i in 1..result.size { result[i].start == result[i - 1].end() }
  claim result[result.size - 1].end() == frame_size(self)
  claim every plane in result, at in plane.start..plane.end() { @plane_at(at) == plane }

  first = @first_plane()
  match @pixels {
    :gray | :rgb | :rgba => [first]
    :nv12 => [first, @color_plane(first.end(), 2)]
    :i420 => {
      u = @color_plane(first.end(), 1)
      [first, u, @color_plane(u.end(), 1)]
    }
  }
}

inline fn Format.color_plane(self, start: Size, channels: Channels) -> Plane {
  Plane { start, width: (@width + 1) / 2, height: (@height + 1) / 2, channels, is_halved: true }
}

// Returns the number of bytes in one frame.
export fn frame_size(format: Format) -> Size {
  area = format.width * format.height
  match format.pixels {
    :gray => area
    :rgb => 3 * area
    :rgba => 4 * area
    :i420 | :nv12 => area + 2 * ((format.width + 1) / 2) * ((format.height + 1) / 2)
  }
}
