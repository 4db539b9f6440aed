// Steadies shaky video, in two passes. A Survey measures each frame, and its Plan then renders
// them.

part proved

import crc
import ./flow { Flow, Motion }
import ./format { Format, Plane, frame_size }
import ./measure { Step, measure }
import ./memory { Memory, could_count }
import ./path
import ./path { Level }
import ./picture { Picture }
import ./shutter { Readout }
import ./sight { Sight }
import ./warp { Samples, warp }
import ./window { Allowance, Pose, Window }

pub type Problem =
  // A buffer doesn't have the number of bytes that the clip's format calls for.
  | wrong_size(WrongSize)
  // The clip has no frame with this index.
  | no_such_frame(Size)
  // This isn't the frame that the survey was given at this index.
  | different_frame(Size)

pub data WrongSize { expected: Size, given: Size }

Problem is Shown {
  fn text(self) -> Text {
    match self {
      :wrong_size(size) => "a frame has {size.expected} bytes, but this buffer has {size.given}"
      :no_such_frame(index) => "the clip has no frame {index}"
      :different_frame(index) => "frame {index} isn't the one that was measured"
    }
  }
}

// What was found in one frame.
pub data Measurement {
  // How the background moved since the frame before. There's none where smoothing restarts, which
  // is at the first frame, at a cut, and wherever too few patches agree.
  motion: Motion?,
  // The patches of the frame before that were looked for in this one, apart from any that had
  // nothing in them but noise.
  patches: Size,
  // Those of them that moved together.
  agreeing: Size,
}

// The first pass over a clip, which measures how the camera moved. It keeps a small copy of the
// latest frame, and a few numbers for each of the others.
pub type Survey { format: Format, latest: Latest?, flows: List<Flow?>, checksums: List<u32> }
  where checksums.size == flows.size
  // A clip starts with a restart.
  claim if @flows.is_empty() { @latest is none } else { @flows[0] is none }

data Latest { sight: Sight, memory: Memory }

export fn Survey.new(format: Format) -> Survey {
  claim result.frame_count() == 0 and identical(result.format, format)

  Survey { format, latest: none, flows: [], checksums: [] }
}

export fn Survey.frame_count(self) -> Size { @flows.size }

// Measures the clip's next frame.
export fn Survey.add(edit self, frame: [u8]) -> Measurement fails Problem {
  // **Every frame counts once,** whatever it shows, and one that's refused changes nothing.
  claim fails == (frame.size != frame_size(@format))
  claim if succeeds {
    @flows.size == (old @flows).size + 1 and identical(@flows[..@flows.size - 1], old @flows)
  }

  claim if succeeds {
    identical(result.motion, @flows[@flows.size - 1].map(flow => flow.motion()))
  }

  claim if succeeds { @checksums == old @checksums + [checksum(frame)] }
  claim if fails { identical(self, old self) }
  claim identical(@format, old @format)

  // **Smoothing restarts** exactly where fewer than eight patches agree, or less than a fifth.
  claim if succeeds {
    (result.motion is none) == (result.agreeing < 8 or 5 * result.agreeing < result.patches)
  }

  claim if succeeds {
    if (old @latest) is some(before) {
      could_count(before.sight, result.patches)
    } else {
      result.patches == 0
    }
  }

  check_size(@format, frame)
  sight = Sight.new(Picture.of(frame, @format.first_plane()))
  (step, memory) = match @latest {
    some(before) => measure(before.sight, sight, before.memory)
    none => (Step {}, Memory {})
  }

  @flows.push(step.flow)
  @checksums.push(checksum(frame))
  @latest = Latest { sight, memory }
  motion = step.flow.map(flow => flow.motion())
  Measurement { motion, patches: step.counted, agreeing: step.agreeing }
}

fn checksum(frame: [u8]) -> u32 { crc.crc32c(0, frame) }

fn check_size(format: Format, buffer: [u8]) fails Problem {
  expected = frame_size(format)
  if buffer.size != expected { fail :wrong_size(WrongSize { expected, given: buffer.size }) }
}

// Plans a smooth path for the frames so far. `allowance` is the most that may be cropped, as a
// percentage of the width, and likewise of the height. It's quick, so it can be tried with several.
// A rolling shutter's wobble is taken out of each shot whose readout can be worked out.
export fn Survey.plan(self, allowance: Allowance) -> Plan {
  claim identical(result, @plan_with_level(allowance, 0.0, none))

  @plan_with_level(allowance, 0.0, none)
}

// The same, for a camera whose readout is known. That's the time from the top row to the bottom
// one, as a share of the time between frames, and is negative if the bottom row comes first.
export fn Survey.plan_with_readout(self, allowance: Allowance, readout: Readout) -> Plan {
  claim identical(result, @plan_with_level(allowance, 0.0, readout))

  @plan_with_level(allowance, 0.0, readout)
}

// The same, with or without a readout, and with every frame turned clockwise by `level` degrees.
// That levels a horizon that rises to the right. The turn is lessened if the allowance has no room
// for it, which `Plan.level` shows.
export fn Survey.plan_with_level(
  self,
  allowance: Allowance,
  level: Level,
  readout: Readout?,
) -> Plan {
  claim result.frame_count() == @frame_count()
  claim result.allowance == allowance and identical(result.format, @format)
  claim result.checksums == @checksums

  // The picture is never turned the wrong way, or further than was asked.
  claim every pose in result.poses { path.is_part_of(pose.level, level) }

  // **One shot never drags or bends the next.**
  claim every start in 0..@flows.size, end in 0..=@flows.size {
    if path.is_shot(@flows, start, end) {
      path.differ_only_in_size(
        result.poses[start..end],
        path.poses_alone(@format, allowance, readout, result.level(), @flows[start..end]),
      )
    }
  }

  poses = path.plan(@format, allowance, @flows, readout, level)
  Plan { format: @format, allowance, poses, checksums: @checksums }
}

// The second pass over a clip, which steadies its frames. It never changes, so frames can be
// rendered in any order, and on several threads at once.
pub type Plan { format: Format, allowance: Allowance, poses: List<Pose>, checksums: List<u32> }
  where checksums.size == poses.size
  // The picture never zooms, so the first frame's crop is every frame's.
  claim every pose in @poses { identical(pose.size, @poses[0].size) }
  // **Levelling never makes the picture rock.**
  claim every pose in @poses { identical(pose.level, @poses[0].level) }

export fn Plan.frame_count(self) -> Size { @poses.size }

// Returns the most that's lost along any row or column, as a percentage of the width or the height.
// That includes roll, levelling and straightening. The zoom in it is what the planner asked for,
// and isn't held to the allowance as the window is, so a plan that asked for too much would show
// here.
export fn Plan.crop(self) -> F64 { path.crop(@format, @allowance, @poses) }

// Returns the degrees by which every frame is turned clockwise, or 0 if there are no frames.
export fn Plan.level(self) -> F64 { @poses.first()?.level else 0.0 }

// Returns the readout that was used for the shot that has the frame at `index`, counting from 0.
export fn Plan.readout(self, index: Size) -> F64 fails Problem {
  claim fails == (index >= @frame_count())
  claim if succeeds { identical(result, @poses[index].readout) }

  pose = @poses.get(index) else fail :no_such_frame(index)
  pose.readout
}

// Steadies the frame that was added to the survey at `index`, counting from 0. `output` gets a
// frame of the same size and format.
export fn Plan.render(self, index: Size, source: [u8], edit output: [u8]) fails Problem {
  // **Every frame comes back, in its place,** and a call that's refused writes nothing.
  claim succeeds
    == (index < @frame_count()
      and source.size == frame_size(@format)
      and output.size == source.size
      and checksum(source) == @checksums[index])
  claim if fails { output == old output }
  claim never panics

  // Every byte is written, from this frame's own window, and **that keeps to the allowance.**
  claim if succeeds {
    every at in 0..output.size { output[at] == @steadied(index, source, at) }
  }

  claim if succeeds {
    every at in 0..output.size {
      @view(@poses[index], @format.plane_at(at)).keeps_enough(@allowance)
    }
  }

  pose = @poses.get(index) else fail :no_such_frame(index)
  check_size(@format, source)
  check_size(@format, output)

  // If the second pass dropped or repeated a frame, each later one would get its neighbor's
  // correction, which shakes it more and not less.
  if checksum(source) != @checksums[index] { fail :different_frame(index) }

  planes = @format.planes()
  for done, plane in planes {
    invariant done == 0
      or every at in 0..planes[done - 1].end() { output[at] == @steadied(index, source, at) }

    warp(samples_of(source, plane), @view(pose, plane), edit output[plane.start..plane.end()])
  }
}

// What byte `at` of the steadied frame has to be.
spec fn Plan.steadied(self, index: Size, source: [u8], at: Int) -> Int {
  require index < @poses.size, source.size == frame_size(@format)

  plane = @format.plane_at(at)
  samples_of(source, plane).seen_through(@view(@poses[index], plane), at - plane.start)
}

fn samples_of(frame: [u8], plane: Plane) -> Samples {
  require plane.end() <= frame.size
  claim result.bytes == frame[plane.start..plane.end()] and result.channels == plane.channels
  claim result.width == plane.width and result.height == plane.height

  bytes = frame[plane.start..plane.end()]
  Samples { bytes, width: plane.width, height: plane.height, channels: plane.channels }
}

fn Plan.view(self, pose: Pose, plane: Plane) -> Window {
  // **No more border is lost than was allowed,** in brightness or in color.
  claim result.keeps_enough(@allowance)
  claim result.width == plane.width and result.height == plane.height
  claim plane.is_halved or result == Window.fit(plane.width, plane.height, @allowance, pose)

  Window.fit(
    plane.width,
    plane.height,
    @allowance,
    if plane.is_halved { pose.halved() } else { pose },
  )
}
