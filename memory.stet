// What a shot's frames so far have shown about its background and its lens. A restart forgets all
// of it.

import ./consensus { judge }
import ./finding { Finding }
import ./flow { Flow }
import ./focus { Estimate }
import ./patches { Cells, Patch }
import ./sight { Sight }
import ./tracking { Track }

// `background` has the cells that showed background on the way to the latest frame, and `landed`
// those that it went to. A repeated frame is passed over for both. `agreeing` has the cells whose
// patches agreed on the latest frame's own motion, and `boards` those whose edges did. `focus` is
// what's known of the lens.
pub data Memory {
  background: List<Size> = [],
  landed: List<Size> = [],
  agreeing: List<Size> = [],
  boards: List<Size> = [],
  focus: Estimate = Estimate {},
}

// Returns the patches that count, given the tracks that were found. One that's like noise doesn't,
// unless it was found now or a frame ago, so that a noisy sky counts no more than a clean one.
pub fn Memory.counted(self, sight: Sight, tracks: [Track]) -> List<Patch> {
  claim could_count(sight, result.size)

  sight.patches.filter(patch => {
    not patch.is_like_noise
      or @agreeing.has(patch.cell)
      or tracks.any(track => track.cell == patch.cell)
  })
}

// Whether this many patches is all of them, less some or all of those that are like noise.
pub spec fn could_count(sight: Sight, patches: Int) -> Bool {
  sight.patches.count(patch => not patch.is_like_noise) <= patches <= sight.patches.size
}

// Leaves out a subject that has outvoted the background. If too little remains, smoothing restarts.
// `group` has the cells that back the finding, and `finest` has tracks in the finest picture.
// Returns the finding that stands, and the cells that showed background.
pub fn Memory.keep_background(
  self,
  take finding: Finding,
  take group: List<Size>,
  finest: [Track],
) -> (Finding, List<Size>) {
  (cells, counted) = (finding.pair.before.cells(), finding.verdict.counted)
  var flow = finding.finest_flow() else return (finding, []), suspects = group

  // A smaller picture can't tell a slow subject from the background, but the finest still may.
  if finding.pair.level > 0 {
    sharp = judge(finest.filter(track => group.has(track.cell)), counted, [], flow.lens)
    if sharp.flow is some(own) { (flow, suspects) = (own, sharp.agreeing) }
  }

  if not @is_takeover(cells, finest, flow, suspects) { return (finding, group) }

  tracks = finest.filter(track => not suspects.has(track.cell))
  rest = judge(tracks, counted, @background, flow.lens)
  if rest.flow is some(other) and @is_takeover(cells, finest, other, rest.agreeing) {
    return (finding.refused(), [])
  }

  (Finding { pair: finding.pair.at(0), tracks, verdict: rest }, rest.agreeing)
}

// Whether the cells that moved as `flow` says are something other than the background that was
// being followed. They then have little of that, and much that isn't even next to it. The flow and
// the tracks are from the finest picture.
fn Memory.is_takeover(self, cells: Cells, tracks: [Track], flow: Flow, group: [Size]) -> Bool {
  if 2 * @landed.count(cell => group.has(cell)) >= @landed.size { return false }
  if 3 * group.count(cell => not cells.touches(cell, @landed)) <= group.size { return false }

  // A violent wobble leaves only a band of the garden in agreement, and another in the next frame.
  // But a band fades into the rest, and a subject has an edge.
  beside = tracks.filter(track => {
    @landed.has(track.cell) and not group.has(track.cell) and cells.touches(track.cell, group)
  })

  2 * beside.count(track => flow.nearly_agrees_with(track)) <= beside.size
}

// Returns what's known once `background` has moved as `flow` says, in the finest picture.
pub fn Memory.moved(self, before: Sight, flow: Flow, take background: List<Size>) -> Memory {
  (cells, center) = (before.cells(), before.pyramid.finest().center())
  landed = background.filter_map(cell => {
    spot = cells.middle(cell).middle()
    cells.around(spot.plus(flow.at(spot.minus(center))))
  })

  Memory { ..self, background, landed }
}
