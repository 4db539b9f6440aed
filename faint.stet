// Gives a vote to the parts of a picture that are too dim or too soft for their patches to be
// tracked. Without it, a small sharp subject would be the background for want of anything else.

import ./consensus { best_flow, conclude, votes }
import ./finding { Finding }
import ./flow { Flow }
import ./tiles { Tile, Tiling }
import ./tracking { Track, cells_of, glimpses }
import ./twins { has_look_alikes }

// Puts a finding to the rest of the picture, unless two thirds of it agree already. The tracks in
// the cells of `subjects` have no vote. Also returns the cells that showed background, including
// any that have no patch.
pub fn review(
  take finding: Finding,
  background: [Size],
  subjects: [Size],
) -> (Finding, List<Size>) {
  claim identical(result.0.verdict, finding.verdict) or result.0.verdict.is_sound()
  claim result.0.verdict.counted == finding.verdict.counted

  (before, verdict) = (finding.pair.before, finding.verdict)
  flow = verdict.flow else return (finding, [])
  if 3 * verdict.agreeing.size >= 2 * before.cells().size() { return (finding, verdict.agreeing) }

  // A blurred wall can show that the motion was a subject's, but not which brick is which.
  tally = recount(finding, flow, background, subjects)
  if tally.flow.shift.minus(flow.shift).squared_length() > near * near and has_look_alikes(before) {
    return (finding.refused(), [])
  }

  agreeing = tally.cells.filter(cell => before.patches.any(patch => patch.cell == cell))
  recounted = conclude(tally.flow, agreeing, verdict.counted)
  (Finding { ..finding, verdict: recounted }, tally.cells)
}

// Shifts that are within this many pixels look much the same once a picture is softened.
const near = 3.0

// The cells that moved as `flow` says, the sum of their votes, and how many of them are dim.
data Tally { flow: Flow, cells: List<Size>, votes: F64, dim: Size }

// A sharp subject takes every cell that it touches, so a dim cell stands for more of the picture.
// One that's 4 or 5 cells each way touches a row and a column more, which is half as many again.
const dim_worth = 1.5

// A rival has to have this many more dim cells than the winner, or it could win just by leaning so
// as to take in both a hedge and a bird above it. It's a choice: a tenth of a picture's 160 cells,
// and as many as it takes to believe a blurred frame.
const least_dim_lead = 16

// Returns the tally with the most votes, when cells that have no track are counted too.
fn recount(finding: Finding, winner: Flow, background: [Size], subjects: [Size]) -> Tally {
  (pair, found) = (finding.pair, finding.tracks)
  tracks = found.filter(track => not subjects.has(track.cell))
  tiling = pair.tiling()

  // A plain board seems to go along with anything that moves along it.
  unheard = tiling.tiles.filter(tile => {
    not tile.is_blank()
      and not found.any(track => track.cell == tile.cell)
      and not pair.before.edges.any(edge => edge.patch.cell == tile.cell)
  })

  // Glimpses are too rough to outvote a subject's tracks, so they only put up rivals.
  all = tracks + unheard.filter_map(tile => {
    shift = try glimpses(pair, tile.middle).last_where(each => tiling.moved_by(tile, each))
    Track { cell: tile.cell, from: pair.shrunk(tile.middle), shift: pair.shrunk(shift) }
  })

  dissenting = all.filter(track => not winner.agrees_with(track))
  flows = [winner]
    + [best_flow(all, [], winner.lens), best_flow(dissenting, [], winner.lens)].filter_map(
      rival => rival
    )
  enlarged = flows.map(flow => pair.in_finest(flow))
  tallies = flows.map(flow => {
    sharp = cells_of(flow.agreeing(tracks))
    backers = unheard.filter(tile => backs(tiling, tile, pair.in_finest(flow), enlarged))
    dim = backers.map(tile => tile.cell)
    total = votes(sharp, background) + dim_worth * votes(dim, background)
    Tally { flow, cells: sharp + dim, votes: total, dim: dim.size }
  })

  backed = tallies[..1] + tallies[1..].filter(tally => tally.dim >= tallies[0].dim + least_dim_lead)
  backed.max_by(tally => tally.votes) else panic("the winner has a tally")
}

// A dim tile can seem to follow a slow subject as well as the garden. So where two flows are only a
// few pixels apart, it backs just the one that fits it better.
fn backs(tiling: Tiling, tile: Tile, flow: Flow, flows: [Flow]) -> Bool {
  shift = flow.at(tile.middle)
  others = flows
    .map(other => other.at(tile.middle))
    .filter(other => 1.0 < other.minus(shift).squared_length() < near * near)
  tiling.moved_by(tile, shift) and tiling.fits_best(tile, shift, others)
}
