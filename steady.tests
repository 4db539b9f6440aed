// The calls' own rules. measure.tests has the scenes that are hard to measure.

import random
import ./clips { frame_of, gray, motions_in }
import ./format { Pixels }
import ./garden
import ./garden { Camera }
import ./point { Point }

test "the background moves the opposite way to the camera" {
  var survey = Survey.new(gray)
  expect survey.add(frame_of(1, Camera {})).motion is none

  motion = survey.add(frame_of(1, Camera { x: 4.5, roll: 0.02 })).motion else panic("lost")
  expect motion.shift.x.is_near(-4.5, 0.05) and motion.shift.y.is_near(0.09, 0.05)
  expect motion.roll.is_near(-0.02, 0.001)
}

test "no motion is measured across a cut, or into or out of a blank frame" {
  var survey = Survey.new(gray)
  (first, second) = (frame_of(1, Camera {}), frame_of(2, Camera {}))
  blank = List.filled(first.size, u8(16))
  frames = [first, first, second, second, blank, blank, second, second]
  expect frames.map(frame => survey.add(frame).motion is not none)
    == [false, true, false, true, false, false, false, true]
  expect survey.frame_count() == 8
}

test "a frame of the wrong size is refused, and isn't counted" {
  var survey = Survey.new(gray)
  expect survey.add([1, 2, 3]) fails :wrong_size(WrongSize { expected: 15_360, given: 3 })
  expect survey.frame_count() == 0
}

fn survey_of(format: Format, frames: [List<u8>]) -> Survey {
  var survey = Survey.new(format)
  for frame in frames { _ = survey.add(frame) }
  survey
}

fn plan_of(format: Format, frames: [List<u8>], allowance: Allowance) -> Plan {
  survey_of(format, frames).plan(allowance)
}

fn steadied(format: Format, frames: [List<u8>], allowance: Allowance) -> List<List<u8>> {
  rendered(plan_of(format, frames, allowance), frames)
}

fn rendered(plan: Plan, frames: [List<u8>]) -> List<List<u8>> {
  List.filled_by(plan.frame_count(), index => {
    var output = List.filled(frame_size(plan.format), u8(0))
    plan.render(index, frames[index], edit output)
    output
  })
}

fn shaky_frames(count: Size) -> List<List<u8>> {
  List.filled_by(count, at => {
    time = F64(at)
    frame_of(1, Camera {
      x: 4.0 * (2.0 * time).sin(),
      y: 3.0 * (2.4 * time).cos(),
      roll: 0.01 * (1.7 * time).sin(),
    })
  })
}

test "a steadied clip hardly moves when it's measured again" {
  var survey = Survey.new(gray)
  for index, frame in steadied(gray, shaky_frames(16), 15) {
    motion = survey.add(frame).motion
    if index > 0 {
      expect motion is some(left)
        and left.shift.squared_length() < 0.25 * 0.25
        and left.roll.abs() < 0.002
    }
  }
}

// `shot_stands_alone` would also hold if no cut were ever noticed.
test "a shot between two cuts is shifted and rolled just as it is by itself" {
  shot = shaky_frames(5)
  pan = List.filled_by(4, at => frame_of(2, Camera { x: 6.0 * F64(at), roll: 0.01 * F64(at % 2) }))
  (whole, alone) = (plan_of(gray, pan + shot + pan, 15), plan_of(gray, shot, 15))
  expect alone.poses.all(pose => pose.x != 0.0 and pose.roll != 0.0)
  expect whole.poses[4..9] == alone.poses.map(pose => Pose { ..pose, size: whole.poses[0].size })
}

test "with no allowance, every frame comes back as it was" {
  frames = shaky_frames(4)
  expect steadied(gray, frames, 0) == frames and plan_of(gray, frames, 0).crop() == 0.0
}

test "a clip from a tripod comes back as it was" {
  frames = List.filled(4, frame_of(1, Camera {}))
  expect steadied(gray, frames, 20) == frames and plan_of(gray, frames, 20).crop() == 0.0
}

fn levelled(frames: [List<u8>], allowance: Allowance, level: Level) -> (F64, List<List<u8>>) {
  plan = survey_of(gray, frames).plan_with_level(allowance, level, none)
  (plan.level(), rendered(plan, frames))
}

test "a levelled frame is measured as having turned clockwise by the angle" {
  (frame, level) = (frame_of(1, Camera {}), each(-0.5, 0.5))
  (turn, output) = levelled([frame], 20, level)
  expect turn == level
  expect motions_in([frame, output[0]])[1] is some(motion)
    and motion.roll.to_degrees().is_near(level, 0.05)
}

test "an angle of 0 changes nothing, and nor does any angle with no allowance" {
  frames = shaky_frames(4)
  expect levelled(frames, 15, each(0.0, -0.0)) == (0.0, steadied(gray, frames, 15))
  expect levelled(frames, 0, each(-10.0, 0.00001, 2.0)) == (0.0, frames)
  expect levelled([], 15, 2.0).0 == 0.0
}

test "a plan that asked for more than its allowance would say so" {
  plan = Plan { format: gray, allowance: 10, poses: [Pose { size: 0.75 }], checksums: [0] }
  expect plan.crop() == 25.0
}

// Plans a shake that's far too large for any border.
fn violent_plan(
  format: Format,
  allowance: Allowance,
  seed: Int,
  given: Readout? = none,
  level: Level = 0.0,
) -> Plan {
  var rng = random.new(seed), flows: List<Flow?> = [none]
  for _ in 0..40 {
    shift = Point { x: F64(format.width) * rng.normal(), y: F64(format.height) * rng.normal() }
    flows.push(garden.rigid_flow(shift, 0.3 * rng.normal()))
  }

  poses = path.plan(format, allowance, flows, given, level)
  Plan { format, allowance, poses, checksums: List.filled(poses.size, u32(0)) }
}

test "no shake makes a plan ask for more than its allowance" (
  format: Format,
  allowance: Allowance,
  seed: u32,
  given: Readout?,
  level: Level,
) {
  expect 0.0
    <= violent_plan(format, allowance, seed, given, each(0.0, level)).crop()
    <= F64(allowance)
}

test "a violent shake uses nearly all of any allowance, and no more" {
  allowance = each(0..=100)
  expect F64(allowance) - 3.0 <= violent_plan(gray, allowance, 1).crop() <= F64(allowance)
}

type SmallSide = Int where 1 <= it <= 40
type FewFrames = Int where 0 <= it <= 3

test "frames of noise, in any format, come back as they were" (
  width: SmallSide,
  height: SmallSide,
  pixels: Pixels,
  count: FewFrames,
  allowance: Allowance,
) {
  var rng = random.new(1)
  format = Format { ..gray, width, height, pixels }
  frames = List.filled_by(count, _ => rng.bytes(frame_size(format)))
  expect steadied(format, frames, allowance) == frames
}

test "a frame that isn't in the clip, or a buffer of the wrong size, is refused" {
  frames = shaky_frames(2)
  plan = plan_of(gray, frames, 10)
  var output = List.filled(15_360, u8(0))
  expect plan.render(2, frames[0], edit output) fails :no_such_frame(2)
  expect plan.render(0, frames[0][1..], edit output) fails :wrong_size(_)
  expect plan.render(0, frames[0], edit output[1..]) fails :wrong_size(_)
}

test "a frame that's given in another's place is refused, and nothing is written" {
  frames = shaky_frames(3)
  plan = plan_of(gray, frames, 10)
  var output = List.filled(15_360, u8(7))
  expect plan.render(1, frames[each(0, 2)], edit output) fails :different_frame(1)
  expect output.all(byte => byte == 7)
}

// The claims would hold whatever `checksum` did.
test "a frame is refused if any one byte has changed, in any plane" (pixels: Pixels) {
  format = Format { ..gray, width: 5, height: 3, pixels }
  var frame = List.filled(frame_size(format), u8(9)), output = List.filled(frame.size, u8(0))
  plan = plan_of(format, [frame], 10)
  frame[each(0..frame.size)] = 10
  expect plan.render(0, frame, edit output) fails :different_frame(0)
}
