// Small clips, for the tests that go through a Survey.

import ./flow { Motion }
import ./format { Format }
import ./garden
import ./garden { Camera }
import ./steady { Survey }

pub const gray = Format { width: 160, height: 96, pixels: :gray, frames_per_second: 30.0 }

pub fn frame_of(seed: Int, camera: Camera) -> List<u8> {
  garden.film(seed, camera, gray.width, gray.height).levels
}

pub fn motions_in(frames: [List<u8>]) -> List<Motion?> {
  var survey = Survey.new(gray)
  frames.map(frame => survey.add(frame).motion)
}
