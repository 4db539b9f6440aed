// Rules about several calls. Each function makes the calls that a caller would, and is proved to
// return true.

part of steady

// **One shot never drags or bends the next.** `clip` already has any frames at all, and is given
// `shot` and then `later`. If smoothing restarts on both sides of `shot`, its frames have exactly
// the flows, shifts, rolls, readout and bends that they get from a survey that never saw the
// others.
pub fn shot_stands_alone(
  take clip: Survey,
  shot: [List<u8>],
  later: [List<u8>],
  allowance: Allowance,
  given: Readout?,
) -> ProofOnly<Bool> fails Problem {
  claim if succeeds { result }

  (start, end) = (clip.frame_count(), clip.frame_count() + shot.size)
  var alone = Survey.new(clip.format)
  for done, frame in shot {
    invariant clip.flows.size == start + done and alone.flows.size == done
    invariant if done > 0 and clip.flows[start] is none {
      identical(alone.latest, clip.latest) and identical(alone.flows, clip.flows[start..])
    }

    _ = clip.add(frame)
    _ = alone.add(frame)
  }

  for frame in later { _ = clip.add(frame) }

  spec is_shot = path.is_shot(clip.flows, start, end)
  is_alike = same_flows_same_poses(clip, start, alone, allowance, given)
  proof_only(if is_shot { identical(clip.flows[start..end], alone.flows) and is_alike })
}

// If the flows of `alone` are a shot of `clip` that begins at `start`, the two plans give its
// frames the same poses, apart from the zoom.
fn same_flows_same_poses(
  clip: Survey,
  start: Size,
  alone: Survey,
  allowance: Allowance,
  given: Readout?,
) -> ProofOnly<Bool> {
  spec end = start + alone.flows.size
  spec is_same_shot = path.is_shot(clip.flows, start, end)
    and identical(alone.flows, clip.flows[start..end])
    and identical(alone.format, clip.format)

  claim if is_same_shot { result }

  (whole, part) = (clip.plan_by(allowance, given), alone.plan_by(allowance, given))
  proof_only(
    end <= whole.poses.size and every at in 0..part.poses.size {
      identical(whole.poses[start + at], Pose { ..part.poses[at], size: whole.poses[start].size })
    }
  )
}
