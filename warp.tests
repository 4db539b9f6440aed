import random
import ./bend { Bend, Curve }
import ./window { Allowance, Pose }

type SmallSide = Int where 1 <= it <= 70

// A pose of about the size that a small frame has room for, or a little beyond it.
data Nudge { shrink: u8, roll: i8, x: i8, y: i8, wobble: Wobble? }
data Wobble { lean: i8, stretch: i8, twist: i8 }

fn Nudge.pose(self) -> Pose {
  Pose {
    size: 1.0 - F64(@shrink) / 512.0,
    roll: F64(@roll) / 400.0,
    x: F64(@x) / 9.0,
    y: F64(@y) / 9.0,
    bend: @wobble.map(wobble => Bend {
      right: Curve { slope: F64(wobble.lean) / 400.0 },
      down: Curve { slope: F64(wobble.stretch) / 400.0 },
      tilt: Curve { slope: F64(wobble.twist) / 20_000.0 },
    }),
  }
}

fn warped(source: Samples, view: Window) -> List<u8> {
  var output = List.filled(source.bytes.size, u8(0))
  warp(source, view, edit output)
  output
}

fn noise(seed: Int, size: Size) -> List<u8> {
  var rng = random.new(seed)
  rng.bytes(size)
}

test "the whole frame is copied exactly" (width: SmallSide, height: SmallSide, channels: Channels) {
  bytes = noise(1, width * height * channels)
  view = Window.fit(width, height, 10, Pose {})
  expect warped(Samples { bytes, width, height, channels }, view) == bytes
}

test "a window of half the size doubles the middle" {
  bytes: List<u8> = [0, 10, 20, 60, 100]
  view = Window.fit(5, 1, 50, Pose { size: 0.5 })
  expect warped(Samples { bytes, width: 5, height: 1, channels: 1 }, view) == [10, 15, 20, 40, 60]
}

// This is bilinear interpolation as a textbook has it: each pixel counts for less as it's further
// away, and for nothing from one pixel away.
fn textbook_sample(source: Samples, x: F64, y: F64, channel: Int) -> F64 {
  var total = 0.0
  (left, top) = (x.to_int() else never, y.to_int() else never)
  for row in top..min(top + 2, source.height) {
    for column in left..min(left + 2, source.width) {
      weight = (1.0 - (F64(column) - x).abs()) * (1.0 - (F64(row) - y).abs())
      total += weight * F64(source.bytes[(row * source.width + column) * source.channels + channel])
    }
  }

  total
}

test "each output pixel is a blend of those around its place in the source" (
  width: SmallSide,
  height: SmallSide,
  channels: Channels,
  allowance: Allowance,
  nudge: Nudge,
) {
  bytes = noise(2, width * height * channels)
  source = Samples { bytes, width, height, channels }
  view = Window.fit(width, height, allowance, nudge.pose())
  for at, byte in warped(source, view) {
    (x, y) = (at / channels % width, at / channels / width)
    line = view.lines[y]
    from_x = F64(line.left + line.along * x) / F64(unit)
    from_y = F64(line.top + line.across * x) / F64(unit)

    // Weights have 8 bits, which can cost one level, and rounding costs half of one.
    expect F64(byte).is_near(textbook_sample(source, from_x, from_y, at % channels), 1.51)
  }
}

test "blocks give exactly what single pixels give" (
  width: SmallSide,
  height: SmallSide,
  channels: Channels,
  nudge: Nudge,
) {
  source = Samples { bytes: noise(3, width * height * channels), width, height, channels }
  view = Window.fit(width, height, 50, nudge.pose())
  var expected = List.filled(source.bytes.size, u8(0))
  plain_warp(source, view, edit expected)
  expect warped(source, view) == expected
}

test "blocks are exact for a window that's pushed into a corner, at any roll" {
  channels = each(1..=4)
  source = Samples { bytes: noise(4, 53 * 37 * channels), width: 53, height: 37, channels }
  pose = Pose {
    size: each(0.5, 0.999),
    roll: each(-0.6, 0.0, 0.02),
    x: each(-99.0, 99.0),
    y: each(-99.0, 99.0),
  }

  view = Window.fit(53, 37, 60, pose)
  var expected = List.filled(source.bytes.size, u8(0))
  plain_warp(source, view, edit expected)
  expect warped(source, view) == expected
}
