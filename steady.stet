// Steadies shaky video, in two passes. A Survey measures each frame, and its Plan then renders
// them.

part proved

import crc
import ./boards
import ./consensus { Verdict }
import ./faint
import ./finding { Finding }
import ./flow { Flow, Motion }
import ./format { Format, Plane, frame_size }
import ./memory { Memory, could_count }
import ./pair { Pair }
import ./patches { Patch, is_widely_spread, scatter }
import ./path
import ./path { Level }
import ./pattern
import ./picture { Picture }
import ./shutter { Readout }
import ./sight { Sight }
import ./tracking { Track }
import ./warp { Samples, warp }
import ./window { Allowance, Pose, Window }

pub type Problem =
  // A buffer doesn't have the number of bytes that the clip's format calls for.
  | wrong_size(WrongSize)
  // The clip has no frame with this index.
  | no_such_frame(Size)
  // This isn't the frame that the survey was given at this index.
  | different_frame(Size)

pub data WrongSize { expected: Size, given: Size }

Problem is Shown {
  fn text(self) -> Text {
    match self {
      :wrong_size(size) => "a frame has {size.expected} bytes, but this buffer has {size.given}"
      :no_such_frame(index) => "the clip has no frame {index}"
      :different_frame(index) => "frame {index} isn't the one that was measured"
    }
  }
}

// What was found in one frame.
pub data Measurement {
  // How the background moved since the frame before. There's none where smoothing restarts, which
  // is at the first frame, at a cut, and wherever too few patches agree.
  motion: Motion?,
  // The patches of the frame before that were looked for in this one, apart from any that had
  // nothing in them but noise.
  patches: Size,
  // Those of them that moved together.
  agreeing: Size,
}

// The first pass over a clip, which measures how the camera moved. It keeps a small copy of the
// latest frame, and a few numbers for each of the others.
pub type Survey { format: Format, latest: Latest?, flows: List<Flow?>, checksums: List<u32> }
  where checksums.size == flows.size
  // A clip starts with a restart.
  claim if @flows.is_empty() { @latest is none } else { @flows[0] is none }

data Latest { sight: Sight, memory: Memory }

export fn Survey.new(format: Format) -> Survey {
  claim result.frame_count() == 0 and identical(result.format, format)

  Survey { format, latest: none, flows: [], checksums: [] }
}

export fn Survey.frame_count(self) -> Size { @flows.size }

// Measures the clip's next frame.
export fn Survey.add(edit self, frame: [u8]) -> Measurement fails Problem {
  // **Every frame counts once,** whatever it shows, and one that's refused changes nothing.
  claim fails == (frame.size != frame_size(@format))
  claim if succeeds {
    @flows.size == (old @flows).size + 1 and identical(@flows[..@flows.size - 1], old @flows)
  }

  claim if succeeds {
    identical(result.motion, @flows[@flows.size - 1].map(flow => flow.motion()))
  }

  claim if succeeds { @checksums == old @checksums + [checksum(frame)] }
  claim if fails { identical(self, old self) }
  claim identical(@format, old @format)

  // **Smoothing restarts** exactly where fewer than eight patches agree, or less than a fifth.
  claim if succeeds {
    (result.motion is none) == (result.agreeing < 8 or 5 * result.agreeing < result.patches)
  }

  claim if succeeds {
    if (old @latest) is some(before) {
      could_count(before.sight, result.patches)
    } else {
      result.patches == 0
    }
  }

  check_size(@format, frame)
  sight = Sight.new(Picture.of(frame, @format.first_plane()))
  (verdict, memory) = match @latest {
    some(before) => measure(before.sight, sight, before.memory)
    none => (Verdict { counted: 0 }, Memory {})
  }

  @flows.push(verdict.flow)
  @checksums.push(checksum(frame))
  @latest = Latest { sight, memory }
  Measurement {
    motion: verdict.motion(),
    patches: verdict.counted,
    agreeing: verdict.agreeing.size,
  }
}

fn checksum(frame: [u8]) -> u32 { crc.crc32c(0, frame) }

fn check_size(format: Format, buffer: [u8]) fails Problem {
  expected = frame_size(format)
  if buffer.size != expected { fail :wrong_size(WrongSize { expected, given: buffer.size }) }
}

// Returns a verdict in the frame's own pixels, and what's then known of the shot. A cut needs no
// test of its own, since the old scene's patches aren't in the new one.
fn measure(before: Sight, after: Sight, known: Memory) -> (Verdict, Memory) {
  // Nothing is remembered across a restart.
  claim if result.0.flow is none { identical(result.1, Memory {}) }

  finest = track_at(0, before, after, known)
  patches = known.counted(before, finest).size
  var level: Size = 0, tracks = finest
  var (verdict, focus) =
    known.focus.judge(before.pyramid.finest().center(), finest, patches, known.background)

  // A fast shake blurs each frame differently, so that only the smaller pictures still match.
  for smaller in 1..after.pyramid.pictures.size {
    if verdict.flow is not none { break }
    coarse = track_at(smaller, before, after, known)
    counted = known.counted(before, coarse)
    half = before.pyramid.pictures[smaller].center()
    (retried, refocused) = known.focus.judge(half, coarse, counted.size, known.background)
    if retried.flow is not none and is_convincing(retried, coarse, counted) {
      (level, tracks, verdict, focus) = (smaller, coarse, retried, refocused)
    }
  }

  finding = Finding { pair: Pair { before, after, level }, tracks, verdict }
  heard = boards.review(finding, known.background + known.boards)
  (reviewed, group) = faint.review(heard.finding, known.background, heard.subjects)
  sharp = finest.filter(track => not heard.subjects.has(track.cell))
  (kept, background) = known.keep_background(reviewed, group, sharp)
  flow = kept.finest_flow() else return (kept.verdict, Memory {})

  // In a repeated frame a subject agrees with the background, which says nothing about either.
  seen = Memory { ..known, agreeing: kept.verdict.agreeing, boards: heard.boards, focus }
  memory = if is_repeat(finest, patches) { seen } else { seen.moved(before, flow, background) }
  (Verdict { ..kept.verdict, flow: kept.frame_flow() }, memory)
}

// Tracks the patches in the pyramid's picture at `level`, and settles which brick each went to.
fn track_at(level: Size, before: Sight, after: Sight, known: Memory) -> List<Track> {
  pair = Pair { before, after, level }
  pattern.settle(pair, tracking.track(pair), known.background)
}

// Whether nine in ten of the patches are within a quarter of a pixel of where they were.
fn is_repeat(tracks: [Track], patches: Size) -> Bool {
  10 * tracks.count(track => track.shift.squared_length() < 0.25 * 0.25) >= 9 * patches
}

// Whether a verdict from one of the smaller pictures can be believed.
fn is_convincing(verdict: Verdict, tracks: [Track], patches: [Patch]) -> Bool {
  // Each patch overlaps its neighbors there, so more of them agree by chance. And a caption holds
  // every patch near it still, which could hide a cut. Still patches do get a vote, though, or
  // anything that moves would beat a still garden.
  moved = patches.filter(patch => {
    verdict.agreeing.has(patch.cell)
      and tracks.any(track => track.cell == patch.cell and track.shift.squared_length() >= 1.0)
  })

  if moved.size < 16 or 5 * moved.size < patches.size { return false }

  // The outer patches don't fit there, and noise may hide the rest, so a subject can outnumber the
  // background.
  is_widely_spread(scatter(moved), patches)
}

// Plans a smooth path for the frames so far. `allowance` is the most that may be cropped, as a
// percentage of the width, and likewise of the height. It's quick, so it can be tried with several.
// A rolling shutter's wobble is taken out of each shot whose readout can be worked out.
export fn Survey.plan(self, allowance: Allowance) -> Plan {
  claim identical(result, @plan_with_level(allowance, 0.0, none))

  @plan_with_level(allowance, 0.0, none)
}

// The same, for a camera whose readout is known. That's the time from the top row to the bottom
// one, as a share of the time between frames, and is negative if the bottom row comes first.
export fn Survey.plan_with_readout(self, allowance: Allowance, readout: Readout) -> Plan {
  claim identical(result, @plan_with_level(allowance, 0.0, readout))

  @plan_with_level(allowance, 0.0, readout)
}

// The same, with or without a readout, and with every frame turned clockwise by `level` degrees.
// That levels a horizon that rises to the right. The turn is lessened if the allowance has no room
// for it, which `Plan.level` shows.
export fn Survey.plan_with_level(
  self,
  allowance: Allowance,
  level: Level,
  readout: Readout?,
) -> Plan {
  claim result.frame_count() == @frame_count()
  claim result.allowance == allowance and identical(result.format, @format)
  claim result.checksums == @checksums

  // The picture is never turned the wrong way, or further than was asked.
  claim every pose in result.poses { path.is_part_of(pose.level, level) }

  // **One shot never drags or bends the next.**
  claim every start in 0..@flows.size, end in 0..=@flows.size {
    if path.is_shot(@flows, start, end) {
      path.differ_only_in_size(
        result.poses[start..end],
        path.poses_alone(@format, allowance, readout, result.level(), @flows[start..end]),
      )
    }
  }

  poses = path.plan(@format, allowance, @flows, readout, level)
  Plan { format: @format, allowance, poses, checksums: @checksums }
}

// The second pass over a clip, which steadies its frames. It never changes, so frames can be
// rendered in any order, and on several threads at once.
pub type Plan { format: Format, allowance: Allowance, poses: List<Pose>, checksums: List<u32> }
  where checksums.size == poses.size
  // The picture never zooms, so the first frame's crop is every frame's.
  claim every pose in @poses { identical(pose.size, @poses[0].size) }
  // **Levelling never makes the picture rock.**
  claim every pose in @poses { identical(pose.level, @poses[0].level) }

export fn Plan.frame_count(self) -> Size { @poses.size }

// Returns the most that's lost along any row or column, as a percentage of the width or the height.
// That includes roll, levelling and straightening. The zoom in it is what the planner asked for,
// and isn't held to the allowance as the window is, so a plan that asked for too much would show
// here.
export fn Plan.crop(self) -> F64 { path.crop(@format, @allowance, @poses) }

// Returns the degrees by which every frame is turned clockwise, or 0 if there are no frames.
export fn Plan.level(self) -> F64 { @poses.first()?.level else 0.0 }

// Returns the readout that was used for the shot that has the frame at `index`, counting from 0.
export fn Plan.readout(self, index: Size) -> F64 fails Problem {
  claim fails == (index >= @frame_count())
  claim if succeeds { identical(result, @poses[index].readout) }

  pose = @poses.get(index) else fail :no_such_frame(index)
  pose.readout
}

// Steadies the frame that was added to the survey at `index`, counting from 0. `output` gets a
// frame of the same size and format.
export fn Plan.render(self, index: Size, source: [u8], edit output: [u8]) fails Problem {
  // **Every frame comes back, in its place,** and a call that's refused writes nothing.
  claim succeeds
    == (index < @frame_count()
      and source.size == frame_size(@format)
      and output.size == source.size
      and checksum(source) == @checksums[index])
  claim if fails { output == old output }
  claim never panics

  // Every byte is written, from this frame's own window, and **that keeps to the allowance.**
  claim if succeeds {
    every at in 0..output.size { output[at] == @steadied(index, source, at) }
  }

  claim if succeeds {
    every at in 0..output.size {
      @view(@poses[index], @format.plane_at(at)).keeps_enough(@allowance)
    }
  }

  pose = @poses.get(index) else fail :no_such_frame(index)
  check_size(@format, source)
  check_size(@format, output)

  // If the second pass dropped or repeated a frame, each later one would get its neighbor's
  // correction, which shakes it more and not less.
  if checksum(source) != @checksums[index] { fail :different_frame(index) }

  planes = @format.planes()
  for done, plane in planes {
    invariant done == 0
      or every at in 0..planes[done - 1].end() { output[at] == @steadied(index, source, at) }

    warp(samples_of(source, plane), @view(pose, plane), edit output[plane.start..plane.end()])
  }
}

// What byte `at` of the steadied frame has to be.
spec fn Plan.steadied(self, index: Size, source: [u8], at: Int) -> Int {
  require index < @poses.size, source.size == frame_size(@format)

  plane = @format.plane_at(at)
  samples_of(source, plane).seen_through(@view(@poses[index], plane), at - plane.start)
}

fn samples_of(frame: [u8], plane: Plane) -> Samples {
  require plane.end() <= frame.size
  claim result.bytes == frame[plane.start..plane.end()] and result.channels == plane.channels
  claim result.width == plane.width and result.height == plane.height

  bytes = frame[plane.start..plane.end()]
  Samples { bytes, width: plane.width, height: plane.height, channels: plane.channels }
}

fn Plan.view(self, pose: Pose, plane: Plane) -> Window {
  // **No more border is lost than was allowed,** in brightness or in color.
  claim result.keeps_enough(@allowance)
  claim result.width == plane.width and result.height == plane.height
  claim plane.is_halved or result == Window.fit(plane.width, plane.height, @allowance, pose)

  Window.fit(
    plane.width,
    plane.height,
    @allowance,
    if plane.is_halved { pose.halved() } else { pose },
  )
}
