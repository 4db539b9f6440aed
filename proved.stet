// Rules about several calls. Each function makes the calls that a caller would, and is proved to
// return true.

part of steady

// **One shot never drags the next.** `clip` already has any frames at all, and is given `shot` and
// then `later`. If smoothing restarts on both sides of `shot`, its frames are measured, shifted and
// rolled exactly as they are by a survey that never saw the others.
pub fn shot_stands_alone(
  take clip: Survey,
  shot: [List<u8>],
  later: [List<u8>],
  allowance: Allowance,
) -> ProofOnly<Bool> fails Problem {
  claim if succeeds { result }

  (start, end) = (clip.frame_count(), clip.frame_count() + shot.size)
  var alone = Survey.new(clip.format)
  for done, frame in shot {
    invariant identical(alone.format, clip.format)
    invariant clip.flows.size == start + done and alone.flows.size == done
    invariant if done > 0 and clip.flows[start] is none {
      identical(alone.latest, clip.latest) and identical(alone.flows, clip.flows[start..])
    }

    _ = clip.add(frame)
    _ = alone.add(frame)
  }

  spec so_far = clip.flows
  for frame in later {
    invariant identical(alone.format, clip.format)
    invariant clip.flows.size >= end and identical(clip.flows[..end], so_far)

    _ = clip.add(frame)
  }

  (whole, part) = (clip.plan(allowance), alone.plan(allowance))
  prove if path.is_shot(clip.flows, start, end) { clip.flows[start] is none }
  prove if path.is_shot(clip.flows, start, end) { identical(alone.flows, clip.flows[start..end]) }

  prove if path.is_shot(clip.flows, start, end) { path.is_shot(alone.flows, 0, shot.size) }
  proof_only(
    if path.is_shot(clip.flows, start, end) {
      identical(clip.flows[start..end], alone.flows) and every at in 0..shot.size {
        identical(whole.poses[start + at], Pose { ..part.poses[at], size: whole.poses[start].size })
      }
    }
  )
}
