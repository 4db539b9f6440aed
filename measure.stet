// Measures how the background moved from one frame to the next. The patches are tracked and put to
// a vote, in smaller pictures if need be, and the winner is then checked for being a subject.

import ./boards
import ./faint
import ./finding { Finding }
import ./flow { Flow }
import ./focus { Estimate }
import ./memory { Memory, could_count }
import ./pair { Pair }
import ./patches { Patch, is_widely_spread, scatter }
import ./pattern
import ./sight { Sight }
import ./tracking
import ./tracking { Track }

// A flow in the frame's own pixels, if enough patches agreed on one, out of those that counted.
pub data Step { flow: Flow? = none, agreeing: Size = 0, counted: Size = 0 }

// Returns the step between two frames, and what's then known of the shot. A cut needs no test of
// its own, since the old scene's patches aren't in the new one.
pub fn measure(before: Sight, after: Sight, known: Memory) -> (Step, Memory) {
  claim (result.0.flow is none)
    == (result.0.agreeing < 8 or 5 * result.0.agreeing < result.0.counted)
  claim could_count(before, result.0.counted)

  // Nothing is remembered across a restart.
  claim if result.0.flow is none { identical(result.1, Memory {}) }

  finest = Attempt.new(Pair { before, after }, known)
  best = finest.retried(known) else finest
  ruling = review(best.finding, finest.finding.tracks, known)
  (ruling.step(), ruling.remembered(known, best.focus, finest.is_repeated_frame()))
}

// The vote in one picture of the pyramid, the patches that counted, and what it says of the lens.
data Attempt { finding: Finding, counted: List<Patch>, focus: Estimate }

fn Attempt.new(pair: Pair, known: Memory) -> Attempt {
  tracks = pattern.settle(pair, tracking.track(pair), known.background)
  counted = known.counted(pair.before, tracks)
  (verdict, focus) = known.focus.judge(pair.center(), tracks, counted.size, known.background)
  Attempt { finding: Finding { pair, tracks, verdict }, counted, focus }
}

// If this found no flow, returns the first convincing attempt in a smaller picture. A fast shake
// blurs each frame differently, so that only those still match.
fn Attempt.retried(self, known: Memory) -> Attempt? {
  if @finding.verdict.flow is not none { return none }
  for level in 1..=@finding.pair.before.coarsest() {
    smaller = Attempt.new(@finding.pair.at(level), known)
    if smaller.is_convincing() { return smaller }
  }

  none
}

// Whether an attempt in one of the smaller pictures can be believed.
fn Attempt.is_convincing(self) -> Bool {
  (tracks, verdict) = (@finding.tracks, @finding.verdict)
  if verdict.flow is none { return false }

  // Each patch overlaps its neighbors there, so more of them agree by chance. And a caption holds
  // every patch near it still, which could hide a cut. Still patches do get a vote, though, or
  // anything that moves would beat a still garden.
  moved = @counted.filter(patch => {
    verdict.agreeing.has(patch.cell)
      and tracks.any(track => track.cell == patch.cell and track.shift.squared_length() >= 1.0)
  })

  if moved.size < 16 or 5 * moved.size < @counted.size { return false }

  // The outer patches don't fit there, and noise may hide the rest, so a subject can outnumber the
  // background.
  is_widely_spread(scatter(moved), @counted)
}

// Whether nine in ten of the patches are within a quarter of a pixel of where they were.
fn Attempt.is_repeated_frame(self) -> Bool {
  still = @finding.tracks.count(track => track.shift.squared_length() < 0.25 * 0.25)
  10 * still >= 9 * @counted.size
}

// The finding that stands, the cells that showed background, and those whose edges moved with it.
data Ruling { finding: Finding, background: List<Size>, boards: List<Size> }

// The winner of a vote may be a subject. So it's put to the plain boards, then to the dim parts of
// the picture, and then to the background that was being followed. `finest` has the tracks in the
// finest picture.
fn review(take finding: Finding, finest: [Track], known: Memory) -> Ruling {
  heard = boards.review(finding, known.background + known.boards)
  (recounted, group) = faint.review(heard.finding, known.background, heard.subjects)
  sharp = finest.filter(track => not heard.subjects.has(track.cell))
  (kept, background) = known.keep_background(recounted, group, sharp)
  Ruling { finding: kept, background, boards: heard.boards }
}

fn Ruling.step(self) -> Step {
  verdict = @finding.verdict
  Step { flow: @finding.frame_flow(), agreeing: verdict.agreeing.size, counted: verdict.counted }
}

// Returns what's known after this frame.
fn Ruling.remembered(self, known: Memory, focus: Estimate, is_repeated_frame: Bool) -> Memory {
  flow = @finding.finest_flow() else return Memory {}
  seen = Memory { ..known, agreeing: @finding.verdict.agreeing, boards: @boards, focus }

  // In a repeated frame a subject agrees with the background, which says nothing about either.
  if is_repeated_frame { seen } else { seen.moved(@finding.pair.before, flow, @background) }
}
