// Settles where a pattern went. A patch of brick wall matches at every brick, so it takes the whole
// picture to say which is the right one. Any pattern is called a wall here.

import ./consensus { best_flow, judge, votes }
import ./flow { Flow }
import ./lineup { Lineup }
import ./pair { Pair }
import ./tracking { Track, cells_of, follow_again }
import ./twins { steps_to_twins }

// Moves the tracks that are in doubt to where the whole picture fits, and drops those that aren't
// there.
pub fn settle(pair: Pair, take tracks: List<Track>, background: [Size]) -> List<Track> {
  doubtful = tracks.filter(track => track.is_in_doubt)
  wall = find_wall(pair, doubtful, background) else return tracks
  sure = tracks.filter(track => not track.is_in_doubt)
  flows = wall.twins(pair)
  others = sure.filter(track => not flows.any(flow => flow.agrees_with(track)))
  has_subject = judge(others, others.size).flow is not none

  tiling = pair.tiling()
  cells = cells_of(wall.tracks)
  lineup = Lineup.new(tiling, flows.map(flow => pair.in_finest(flow)), cells)
  chosen = lineup.choose(has_subject) else return sure

  // Tracks from a smaller picture may have followed a false pattern, which the tiles don't show.
  if pair.level > 0 and not lineup.is_borne_out(chosen) { return sure }
  sure + gather(pair, doubtful, flows[chosen])
}

// A pattern's tracks, all on one flow. That may be some bricks out, but it has the right roll.
data Wall { flow: Flow, tracks: List<Track> }

// A wall's tracks are split among its bricks, so a subject's can be the largest group.
fn find_wall(pair: Pair, doubtful: [Track], background: [Size]) -> Wall? {
  largest = try best_flow(doubtful, background)
  var tracks = gather(pair, doubtful, largest)
  rest = doubtful.filter(track => not tracks.any(found => found.cell == track.cell))
  to_beat = votes(cells_of(tracks), background)
  if votes(cells_of(rest), background) > to_beat and best_flow(rest, background) is some(next) {
    others = gather(pair, doubtful, next)
    if votes(cells_of(others), background) > to_beat { tracks = others }
  }

  Wall { flow: try best_flow(tracks), tracks }
}

// Returns new tracks for the patches that are found where `flow` puts them.
fn gather(pair: Pair, tracks: [Track], flow: Flow) -> List<Track> {
  flow.agreeing(tracks.filter_map(track => follow_again(pair, track, flow.at(track.from))))
}

// This many patches, spread over the wall, look for their twins. One alone would miss those that
// are behind a subject or outside the picture.
const scouts = 5

// A fine pattern has far more twins than this, and each takes time to weigh.
const most_twins = 400

// Returns the wall's flow and those that are whole bricks away from it, the shortest first.
fn Wall.twins(self, pair: Pair) -> List<Flow> {
  spread = List.filled_by(scouts, at => @tracks[(2 * at + 1) * @tracks.size / (2 * scouts)].cell)
  var flows: List<Flow> = [@flow]
  for twin in steps_to_twins(pair.before, spread, pair.in_finest(@flow).shift.times(-1.0)) {
    step = pair.shrunk(twin)
    flows.push(Flow { ..@flow, shift: step.plus(@flow.at(step)) })
  }

  flows.sort_by(flow => flow.shift.squared_length())
  flows.truncate(most_twins)

  // A wall that's seen at an angle has no one step that suits all of it. That mustn't count against
  // the shortest flow, so it's fitted afresh.
  if best_flow(gather(pair, @tracks, flows[0])) is some(fitted) { flows[0] = fitted }

  flows
}
