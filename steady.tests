import ./garden
import ./garden { Camera }

const gray = Format { width: 160, height: 96, pixels: :gray, frames_per_second: 30.0 }

fn frame_of(seed: Int, camera: Camera) -> List<u8> {
  garden.film(seed, camera, gray.width, gray.height).levels
}

test "the background moves the opposite way to the camera" {
  var survey = Survey.new(gray)
  expect survey.add(frame_of(1, Camera {})).motion is none

  motion = survey.add(frame_of(1, Camera { x: 4.5, roll: 0.02 })).motion else panic("lost")
  expect motion.shift.x.is_near(-4.5, 0.05) and motion.shift.y.is_near(0.09, 0.05)
  expect motion.roll.is_near(-0.02, 0.001)
}

test "no motion is measured across a cut, or into or out of a blank frame" {
  var survey = Survey.new(gray)
  (first, second) = (frame_of(1, Camera {}), frame_of(2, Camera {}))
  blank = List.filled(first.size, u8(16))
  frames = [first, first, second, second, blank, blank, second, second]
  expect frames.map(frame => survey.add(frame).motion is not none)
    == [false, true, false, true, false, false, false, true]
  expect survey.frame_count() == 8
}

test "a frame of the wrong size is refused, and isn't counted" {
  var survey = Survey.new(gray)
  expect survey.add([1, 2, 3]) fails :wrong_size(WrongSize { expected: 15_360, given: 3 })
  expect survey.frame_count() == 0
}
