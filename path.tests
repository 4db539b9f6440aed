import math { tau }
import random
import ./bend { Bend }
import ./garden { Camera, rigid_flow }
import ./window { Window, unit }

const hd = Format { width: 1280, height: 720, pixels: :i420, frames_per_second: 30.0 }

fn trembling(frame: Int, size: F64) -> Camera {
  phase = tau * F64(frame) / 30.0
  Camera {
    x: size * (5.1 * phase).sin(),
    y: size * (6.3 * phase).cos(),
    roll: size / 2000.0 * (4.4 * phase).sin(),
  }
}

fn panned(camera: Camera, x: F64) -> Camera { Camera { ..camera, x: camera.x + x } }

// Returns what a perfect tracker would measure.
fn flows_of(cameras: [Camera]) -> List<Flow?> {
  List.filled_by(cameras.size, at => {
    before = try cameras.get(at - 1)
    after = cameras[at]
    shift = Point { x: before.x - after.x, y: before.y - after.y }.turned(-after.roll)
    rigid_flow(shift, before.roll - after.roll)
  })
}

// Returns the cameras that the output seems to have been filmed with.
fn steadied(cameras: [Camera], allowance: Allowance, level: Level = 0.0) -> List<Camera> {
  poses = plan(hd, allowance, flows_of(cameras), none, level)
  List.filled_by(cameras.size, at => {
    (camera, pose) = (cameras[at], poses[at])
    offset = Point { x: pose.x, y: pose.y }.turned(camera.roll)
    Camera { x: camera.x + offset.x, y: camera.y + offset.y, roll: camera.roll + pose.angle() }
  })
}

// Returns the sharpest change of speed, in pixels per frame per frame at the picture's side.
fn worst_jolt(cameras: [Camera]) -> F64 {
  var worst = 0.0
  for at in 2..cameras.size {
    (a, b, c) = (cameras[at - 2], cameras[at - 1], cameras[at])
    shift = (a.x - 2.0 * b.x + c.x).hypot(a.y - 2.0 * b.y + c.y)
    worst = max(worst, shift + 640.0 * (a.roll - 2.0 * b.roll + c.roll).abs())
  }

  worst
}

test "a tremor goes, and a pan stays" {
  speed = each(0.0, 1.0, -12.0)
  cameras = List.filled_by(200, at => panned(trembling(at, 20.0), speed * F64(at)))
  output = steadied(cameras, 10)
  expect worst_jolt(cameras) > 30.0 and worst_jolt(output) < 0.1
  for at, camera in output { expect camera.x.is_near(speed * F64(at), 3.0) }
}

test "a pan that's too sudden for the border is eased, doesn't swing back, and arrives" {
  cameras =
    List.filled_by(300, at => panned(trembling(at, 10.0), 30.0 * F64(at.clamp(120, 180) - 120)))
  output = steadied(cameras, 10)
  expect worst_jolt(output) < 4.0
  for at in 1..300 { expect output[at].x > output[at - 1].x - 0.5 }
  expect output[0].x.is_near(0.0, 2.0) and output[299].x.is_near(1800.0, 2.0)
}

test "a tremor that's too large for the border is still lessened" {
  cameras = List.filled_by(200, at => trembling(at, 20.0))
  expect worst_jolt(steadied(cameras, 6)) < worst_jolt(cameras) / 2.0
}

test "no more is cropped than the shake needs" {
  expect plan(hd, 30, flows_of(List.filled(50, Camera {}))).all(pose => pose == Pose {})
  slight = plan(hd, 30, flows_of(List.filled_by(50, at => trembling(at, 3.0))))
  expect slight.all(pose => pose.size == slight[0].size and 0.98 < pose.size < 0.995)
}

test "a pan before a cut doesn't move the shot after it" {
  pan = flows_of(List.filled_by(40, at => panned(trembling(at, 10.0), 15.0 * F64(at))))
  poses = plan(hd, 10, pan + flows_of(List.filled(40, Camera {})) + pan)
  expect poses[40..80].all(pose => (pose.x, pose.y, pose.roll) == (0.0, 0.0, 0.0))
  expect poses[..40] == plan(hd, 10, pan) and poses[80..] == poses[..40]
}

test "a clip with no frames has no poses, and a lone frame is left alone" {
  expect plan(hd, 10, []).is_empty() and plan(hd, 10, [none]) == [Pose {}]
}

test "a lone frame isn't straightened, whatever the readout" {
  pan = flows_of(List.filled_by(9, at => Camera { x: 20.0 * F64(at) }))
  poses = plan(hd, 10, pan + [none] + pan, 0.7)
  expect poses.all(pose => pose.readout == 0.7)
  expect poses.find_where(pose => pose.bend is none) == 9 and poses[10..] == poses[..9]
}

// Returns how many pixels further right a window's last row starts than its first.
fn lean_of(allowance: Allowance, pose: Pose) -> F64 {
  lines = Window.fit(hd.width, hd.height, allowance, pose).lines
  F64(lines[719].left - lines[0].left) / F64(unit)
}

test "a lean that's too large for the border is straightened by all that there is" {
  poses = plan(hd, 2, flows_of(List.filled_by(30, at => Camera { x: 60.0 * F64(at) })), 1.0)
  expect poses.all(pose => lean_of(2, pose).is_near(-25.5, 0.1))
    and 1.99 < crop(hd, 2, poses) <= 2.0
}

test "a pan's lean doesn't come and go with a tremor that fills the border" {
  cameras = List.filled_by(90, at => Camera { x: 20.0 * F64(at) + 30.0 * (0.4 * F64(at)).sin() })
  leans = plan(hd, 3, flows_of(cameras), 0.7).map(pose => lean_of(3, pose))
  for at in 1..90 { expect leans[at].is_near(leans[at - 1], 2.0) }
}

fn windows_of(allowance: Allowance, poses: [Pose]) -> List<Window> {
  poses.map(pose => Window.fit(hd.width, hd.height, allowance, pose))
}

// Returns how far down the frame the last row starts from the first, as a share of its height.
fn height_of(view: Window) -> F64 {
  F64(view.lines[719].top - view.lines[0].top) / F64(719 * unit)
}

test "a violent shot only takes from another the height that stretching it needs" {
  shot = flows_of(List.filled_by(30, at => trembling(at, 8.0)))
  violent = flows_of(List.filled_by(30, at => trembling(at, 90.0)))
  (alone, joined) = (plan(hd, 10, shot, 0.7), plan(hd, 10, violent + shot, 0.7)[30..])
  expect joined == alone.map(pose => Pose { ..pose, size: joined[0].size })
  for at, view in windows_of(10, joined) {
    zoom = joined[at].size / alone[at].size
    expect lean_of(10, joined[at]).is_near(zoom * lean_of(10, alone[at]), 0.1)
    wanted = zoom * height_of(Window.fit(hd.width, hd.height, 10, alone[at]))
    expect height_of(view) >= 0.9 and height_of(view).is_near(max(wanted, 0.9), 0.002)
  }
}

// Returns the largest percentage that any of these windows loses along a row or a column.
fn worst_loss(views: [Window]) -> F64 {
  var least = 1.0
  for view in views {
    (first, last) = (view.lines[0], view.lines[view.height - 1])
    for x in [0, view.width - 1] {
      span = last.top + last.across * x - (first.top + first.across * x)
      least = min(least, F64(span) / F64((view.height - 1) * unit))
    }

    for line in view.lines { least = min(least, F64(line.along) / F64(unit)) }
  }

  100.0 * (1.0 - least)
}

test "the crop includes what a roll takes from each row and column" {
  cameras = List.filled_by(30, at => Camera { roll: 0.06 * (1.3 * F64(at)).sin() })
  poses = plan(hd, 30, flows_of(cameras))
  expect crop(hd, 30, poses).is_near(worst_loss(windows_of(30, poses)), 0.001)
}

type Tremor = Int where 0 <= it <= 60

test "a bent window is inside the frame as it's planned, and loses no more than is reported" (
  allowance: Allowance,
  readout: Readout,
  size: Tremor,
  pan: (i8, i8),
  level: Level,
) {
  cameras = List.filled_by(12, at => {
    camera = panned(trembling(at, F64(size)), F64(pan.0) / 2.0 * F64(at))
    Camera { ..camera, y: camera.y + F64(pan.1) / 2.0 * F64(at) }
  })

  poses = plan(hd, allowance, flows_of(cameras), readout, each(0.0, level))
  kept = 1.0 - crop(hd, allowance, poses) / 100.0
  for at, view in windows_of(allowance, poses) {
    if poses[at].bend is none { continue }
    expect height_of(view) > kept - 0.001
    for y in 0..720 by 9 {
      (start, end) = poses[at].ends(639.5, F64(y) - 359.5)
      expect max(start.x.abs(), end.x.abs()) < 640.0 and max(start.y.abs(), end.y.abs()) < 360.0
      expect F64(view.lines[y].along) / F64(unit) > kept - 0.001
    }
  }
}

// If it did, the picture would be safe, but would jolt.
test "the window never has to overrule the plan" (
  format: Format,
  allowance: Allowance,
  seed: u32,
  level: Level,
) {
  var rng = random.new(seed), flows: List<Flow?> = [none]
  (width, height) = (F64(format.width), F64(format.height))
  for _ in 0..60 {
    shift = Point { x: 0.05 * width * rng.normal(), y: 0.05 * height * rng.normal() }
    flows.push(if rng.chance(0.05) { none } else { rigid_flow(shift, 0.03 * rng.normal()) })
  }

  for pose in plan(format, allowance, flows, none, each(0.0, level)) {
    first = Window.fit(format.width, format.height, allowance, pose).lines[0]
    (x, y) = ((width - 1.0) / 2.0, (height - 1.0) / 2.0)
    expect F64(first.along).is_near(pose.size * pose.angle().cos() * F64(unit), 1.0)
    corner = Point { x: -x, y: -y }.times(pose.size).turned(pose.angle())
    rounding = 0.5 + 2.0 * (width + height) / F64(unit)
    expect (F64(first.left) / F64(unit)).is_near(x + pose.x + corner.x, rounding)
    expect (F64(first.top) / F64(unit)).is_near(y + pose.y + corner.y, rounding)
  }
}

test "levelling leaves the path as it was, where there's room for both" {
  (level, speed) = (each(-3.0, 2.0), each(0.0, 20.0))
  cameras = List.filled_by(90, at => panned(trembling(at, 16.0), speed * F64(at)))
  plain = steadied(cameras, 20)
  for at, camera in steadied(cameras, 20, level) {
    expect camera.x.is_near(plain[at].x, 0.01) and camera.y.is_near(plain[at].y, 0.01)
    expect (plain[at].roll - camera.roll).to_degrees().is_near(level, 0.001)
  }
}

test "a tripod is turned in full if the allowance has room, and otherwise as far as it has" (
  allowance: Allowance,
  level: Level,
) {
  poses = plan(hd, allowance, flows_of(List.filled(3, Camera {})) + [none], none, level)
  most = (F64(allowance) / F64(100 - allowance) * 719.0 / 1279.0).atan().to_degrees()
  expect poses.all(pose => pose.level.is_near(level.clamp(-most, most), 0.001))
  expect crop(hd, allowance, poses).is_near(worst_loss(windows_of(allowance, poses)), 0.002)
}

test "a turn gives way to a tremor, takes what that leaves, and doesn't rock" {
  (allowance, level) = (each(7, 8, 10), each(-10.0, 2.0, 4.0))
  cameras = List.filled_by(120, at => trembling(at, 16.0))
  poses = plan(hd, allowance, flows_of(cameras), none, level)
  expect 0.0 < poses[0].level / level < 1.0 and crop(hd, allowance, poses) > F64(allowance) - 0.3

  // Under 9%, what's left is a small turn, which the roughest stretches may have to make room for.
  output = steadied(cameras, allowance, level)
  expect worst_jolt(cameras) > 30.0 and worst_jolt(output) < if allowance < 9 { 0.3 } else { 0.1 }
  expect output.all(camera => camera.roll.to_degrees().is_near(-poses[0].level, 0.1))
}

test "a turn gives way to a slow roll, which would look like rocking" {
  cameras = List.filled_by(150, at => Camera { roll: 0.01 * (tau * F64(at) / 30.0).sin() })
  output = steadied(cameras, 20, 10.0)[30..120]
  expect output.all(camera => camera.roll.to_degrees().is_near(output[0].roll.to_degrees(), 0.1))
  expect output[0].roll.to_degrees() < -6.0
}

test "a turn gives way to a tremor's wobble" {
  flows = flows_of(List.filled_by(120, at => trembling(at, 16.0)))
  (plain, levelled) = (plan(hd, 12, flows, 0.7), plan(hd, 12, flows, 0.7, 10.0))
  expect 0.5 < levelled[0].level < plan(hd, 12, flows, 0.0, 10.0)[0].level
  for at, pose in levelled {
    (wanted, got) = (plain[at].bend else never, pose.bend else never)
    corner = Point { x: 560.0, y: 315.0 }
    expect got.at(corner).minus(wanted.at(corner)).squared_length() < 1.0
  }
}

test "a pan that starts and stops takes nothing from the turn, and arrives" {
  cameras =
    List.filled_by(300, at => panned(trembling(at, 10.0), 30.0 * F64(at.clamp(120, 180) - 120)))
  output = steadied(cameras, 20, 5.0)
  expect output.all(camera => camera.roll.to_degrees().is_near(-5.0, 0.1))
  expect worst_jolt(output) < 4.0
  for at in 1..300 { expect output[at].x > output[at - 1].x - 0.5 }
  expect output[0].x.is_near(0.0, 2.0) and output[299].x.is_near(1800.0, 2.0)
}

test "a bump or a rough shot leaves the turn a third of the allowance" {
  calm = flows_of(List.filled_by(60, at => trembling(at, 8.0)))
  rough = flows_of(List.filled_by(60, at => trembling(at, 90.0)))
  bumped = flows_of(List.filled_by(120, at => Camera { y: if at == 50 { 100.0 } else { 0.0 } }))
  flows = each(calm + rough, bumped)
  expect plan(hd, 20, flows, none, 2.0).all(pose => pose.level == 2.0)
  expect plan(hd, 20, flows, none, -5.0).all(pose => pose.level.is_near(-2.299, 0.001))
}

test "a clip that's too rough for its border all through isn't turned at the shake's cost" {
  flows = flows_of(List.filled_by(60, at => trembling(at, 90.0)))
  expect plan(hd, 20, flows, none, 2.0) == plan(hd, 20, flows)
}

// A sway at 0.7 Hz, in pixels and in thousandths of a radian, and a pan that starts and stops.
data Drift {
  sway_x: Int where 0 <= it <= 60,
  sway_y: Int where 0 <= it <= 60,
  sway_roll: Int where 0 <= it <= 30,
  pan_x: Int where -40 <= it <= 40,
  pan_y: Int where -10 <= it <= 10,
}

fn Drift.added_to(self, camera: Camera, frame: Int) -> Camera {
  (swing, panning) = ((tau * 0.7 * F64(frame) / 30.0).sin(), F64(frame.clamp(30, 75) - 30))
  Camera {
    x: camera.x + F64(@sway_x) * swing + F64(@pan_x) * panning,
    y: camera.y + F64(@sway_y) * swing + F64(@pan_y) * panning,
    roll: camera.roll + F64(@sway_roll) / 1000.0 * swing,
  }
}

// Returns the mean distance of the windows' corners from where they'd be if they had all the border
// that they wanted for these bends.
fn wobble_left(allowance: Allowance, poses: [Pose], bends: [Bend]) -> F64 {
  var total = 0.0
  for at, view in windows_of(allowance, poses) {
    for y in [0, 719] {
      (start, end) = Pose { ..poses[at], bend: bends[at] }.ends(639.5, F64(y) - 359.5)
      for (x, wanted) in [(0, start), (1279, end)] {
        line = view.lines[y]
        got = Point { x: F64(line.left + line.along * x), y: F64(line.top + line.across * x) }
        error = got.times(1.0 / F64(unit)).minus(Point { x: 639.5, y: 359.5 }).minus(wanted)
        total += error.squared_length().sqrt()
      }
    }
  }

  total / F64(4 * poses.size)
}

// This much has room for a tremor of 10 pixels and its wobble, and for the wobble of any drift.
type Roomy = Int where 11 <= it <= 25

test "no sway or pan takes the border that the wobble needs, with an angle or without" (
  drift: Drift,
  allowance: Roomy,
  level: Level,
  is_upside_down: Bool,
) {
  readout = if is_upside_down { -0.7 } else { 0.7 }
  flows = flows_of(List.filled_by(105, at => drift.added_to(trembling(at, 10.0), at)))
  poses = plan(hd, allowance, flows, readout, each(0.0, level))
  bends = shutter.bends(hd, readout, 15.0, flows.filter_map(flow => flow))
  expect wobble_left(allowance, poses, bends) < 0.25
}
