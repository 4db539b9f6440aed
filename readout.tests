import math { tau }
import random
import ./consensus { best_flow }
import ./tracking { Track }

const hd = Format { width: 1280, height: 720, pixels: :i420, frames_per_second: 30.0 }

// Tracks a grid of patches through `count` frames, at half size as the library does, with errors of
// up to a twentieth of a pixel. `place` says how far the picture has moved by some time, in frames,
// at some row.
fn flows_of(count: Int, readout: F64, place: fn(F64, F64) -> Point) -> List<Flow> {
  var rng = random.new(1)
  List.filled_by(count - 1, frame => {
    tracks = List.filled_by(4 * 9, cell => {
      from = Point { x: F64(cell % 4) * 320.0 - 480.0, y: F64(cell / 4) * 75.0 - 300.0 }
      time = F64(frame) + readout * from.y / 719.0
      shift = place(time + 1.0, from.y).minus(place(time, from.y))
      error = Point { x: rng.float() - 0.5, y: rng.float() - 0.5 }.times(0.1)
      Track { cell, from: from.times(0.5), shift: shift.times(0.5).plus(error) }
    })

    (best_flow(tracks) else panic("lost")).enlarged(1)
  })
}

// Pixels each way, and tenths of a swing each second.
data Swing { size: Int where 4 <= it <= 20, pace: Int where 40 <= it <= 80, phase: u8 }

fn Swing.at(self, time: F64) -> F64 {
  F64(@size) * (tau * F64(@pace) * time / 300.0 + F64(@phase)).sin()
}

const usual = Swing { size: 8, pace: 51, phase: 0 }

type Percent = Int where -100 <= it <= 100

test "any readout is worked out from two seconds of tremor, and a slight one is 0" (
  percent: Percent,
  across: Swing,
  down: Swing,
  pan: i8,
) {
  set_time_limit(120s)
  readout = F64(percent) / 100.0
  found = work_out(hd, flows_of(60, readout, (time, _) => {
    Point { x: across.at(time) + F64(pan) / 4.0 * time, y: down.at(time) }
  }))

  // A flow is straight, but a long readout bows a fast tremor's steps, and so comes out short.
  most_error = if percent.abs() <= 70 { 0.1 } else { readout.abs() / 5.0 }
  expect found.is_near(readout, most_error) or (found == 0.0 and percent.abs() <= 11)
  expect found == 0.0 or percent.abs() >= 9
}

test "a readout is worked out from a tremor that keeps time with the frames" {
  swing = Swing { size: 9, pace: each(50, 60, 75, 77), phase: u8(each(0..7)) }
  expect work_out(hd, flows_of(24, -0.79, (time, _) => Point { y: swing.at(time) }))
    .is_near(-0.79, 0.1)
}

// The ground at the foot of the picture moves up to a third more or less than the middle does.
test "near ground is never taken for a rolling shutter, however the camera moves" (
  nearness: Percent,
  across: Swing,
  down: Swing?,
  pan: i8,
  push: i8,
) {
  set_time_limit(120s)
  flows = flows_of(24, 0.0, (time, y) => {
    x = across.at(time) + F64(pan) / 4.0 * time + F64(push) / 64.0 * time * time
    Point { x, y: down?.at(time) else 0.0 }.times(1.0 + F64(nearness) / 300.0 * y / 360.0)
  })

  expect work_out(hd, flows) == 0.0
}

test "near ground isn't taken for a rolling shutter in a pan that only gathers speed" {
  flows = flows_of(24, 0.0, (time, y) => Point { x: time * time * (1.0 + 0.05 * y / 719.0) })
  expect work_out(hd, flows) == 0.0
}

test "no readout is worked out from a tripod or a steady pan" {
  speed = each(0.0, 20.0)
  expect work_out(hd, flows_of(40, 0.7, (time, _) => Point { x: speed * time })) == 0.0
}

test "no readout is worked out from under 14 frames" {
  flows = flows_of(each(1..14), 0.7, (time, _) => Point { x: usual.at(time) })
  expect work_out(hd, flows) == 0.0
}

test "a few flows that are wrong don't change the readout" {
  var flows = flows_of(90, 0.7, (time, _) => Point { x: usual.at(time) })
  flows[20].shift.x += 45.0
  flows[60].per_y.x += 0.2
  expect work_out(hd, flows).is_near(0.7, 0.03)
}

test "a lean that no readout could cause gives a readout of 0, and not the nearest one" {
  expect work_out(hd, flows_of(40, 0.0, (time, y) => Point { x: usual.at(time + y / 400.0) }))
    == 0.0
}
