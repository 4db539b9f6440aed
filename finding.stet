// Keeps a verdict together with the picture that it's about, as it goes from one review to the
// next.

import ./consensus { Verdict }
import ./flow { Flow }
import ./pair { Pair }
import ./tracking { Track }

// A verdict on a pair's tracks. **Its flow is always in that pair's pixels,** as the tracks are.
pub data Finding { pair: Pair, tracks: List<Track>, verdict: Verdict }

// Returns the flow in the pixels of the pyramid's finest picture.
pub fn Finding.finest_flow(self) -> Flow? { @verdict.flow.map(flow => @pair.in_finest(flow)) }

// Returns the flow in the frame's own pixels.
pub fn Finding.frame_flow(self) -> Flow? {
  @finest_flow().map(flow => flow.enlarged(@pair.before.pyramid.halvings))
}

// Returns the same finding with no flow, and nothing that agrees, so that smoothing restarts.
pub fn Finding.refused(take self) -> Finding {
  counted = @verdict.counted
  Finding { ..self, verdict: Verdict { counted } }
}
