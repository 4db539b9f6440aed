// Rules about several calls. Each function makes the calls that a caller would, and is proved to
// return true.

part of steady

// **One shot never drags or bends the next.** `clip` already has any frames at all, and is given
// `shot` and then `later`. If smoothing restarts on both sides of `shot`, its frames have exactly
// the flows, shifts, rolls, readout and bends that they get from a survey that never saw the
// others, and that turns them as far.
pub fn shot_stands_alone(
  take clip: Survey,
  shot: [List<u8>],
  later: [List<u8>],
  allowance: Allowance,
  level: Level,
  given: Readout?,
) -> ProofOnly<Bool> fails Problem {
  claim if succeeds { result }

  (start, end) = (clip.frame_count(), clip.frame_count() + shot.size)
  var alone = Survey.new(clip.format)
  for done, frame in shot {
    invariant clip.flows.size == start + done and alone.flows.size == done
    invariant if done > 0 and clip.flows[start] is none {
      identical(alone.latest, clip.latest) and identical(alone.flows, clip.flows[start..])
    }

    _ = clip.add(frame)
    _ = alone.add(frame)
  }

  for frame in later { _ = clip.add(frame) }

  spec is_shot = path.is_shot(clip.flows, start, end)
  is_alike = same_flows_same_poses(clip, start, alone, allowance, level, given)
  proof_only(if is_shot { identical(clip.flows[start..end], alone.flows) and is_alike })
}

// If the flows of `alone` are a shot of `clip` that begins at `start`, the two plans give its
// frames the same poses, apart from the zoom. That's unless one of them lessens the turn further,
// which can't happen if there's no angle.
fn same_flows_same_poses(
  clip: Survey,
  start: Size,
  alone: Survey,
  allowance: Allowance,
  level: Level,
  given: Readout?,
) -> ProofOnly<Bool> {
  spec end = start + alone.flows.size
  spec is_same_shot = path.is_shot(clip.flows, start, end)
    and identical(alone.flows, clip.flows[start..end])
    and identical(alone.format, clip.format)

  claim if is_same_shot { result }

  whole = clip.plan_with_level(allowance, level, given)
  part = alone.plan_with_level(allowance, level, given)
  proof_only(
    if level == 0.0 or identical(whole.level(), part.level()) {
      end <= whole.poses.size and every at in 0..part.poses.size {
        identical(whole.poses[start + at], Pose { ..part.poses[at], size: whole.poses[start].size })
      }
    }
  )
}

// The angle doesn't change the readout that's worked out for any shot.
pub fn level_leaves_the_readout(
  clip: Survey,
  allowance: Allowance,
  level: Level,
  start: Size,
  end: Size,
) -> ProofOnly<Bool> {
  claim if path.is_shot(clip.flows, start, end) { result }

  (plain, levelled) = (clip.plan(allowance), clip.plan_with_level(allowance, level, none))
  proof_only(
    end <= clip.frame_count() and every at in start..end {
      identical(levelled.poses[at].readout, plain.poses[at].readout)
    }
  )
}
