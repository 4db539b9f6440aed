// Picks the flow that the whole picture fits, out of several that are whole bricks apart.

import ./flow { Flow }
import ./tiles { Tile, Tiling }

// The flows are in the finest picture's pixels, with the shortest first. Each is known by its
// index.
pub type Lineup { tiling: Tiling, flows: List<Flow>, witnesses: List<Witness> }

// A tile, and its misfit for each flow that leaves it in the picture. `ranked` has them in order.
data Witness { tile: Tile, is_on_wall: Bool, misfits: List<F64?>, ranked: List<F64> }

// `wall` has the cells that show the pattern.
pub fn Lineup.new(take tiling: Tiling, take flows: List<Flow>, wall: [Size]) -> Lineup {
  require not flows.is_empty()

  witnesses = tiling.tiles.map(tile => {
    misfits = flows.map(flow => tiling.misfit(tile, flow.at(tile.middle)))
    ranked = misfits.filter_map(misfit => misfit).sorted_by(misfit => misfit)
    Witness { tile, is_on_wall: wall.has(tile.cell), misfits, ranked }
  })

  Lineup { tiling, flows, witnesses }
}

// Returns the flow that fits, the shortest if several do, or none if the wall is gone.
// `has_subject` says that something was seen to move in a way of its own, which excuses the tiles
// off the wall.
pub fn Lineup.choose(self, has_subject: Bool) -> Int? {
  if @favorite() is some(only) { return only }

  tied = @unbeaten().filter(flow => not @most_of_wall(flow, witness => witness.is_unlike(flow)))
  shortest = try tied.first()
  is_other_wall = tied.all(flow => @most_of_wall(flow, witness => witness.objects_to(flow)))

  // Identical bricks fit even after a cut, but the flower bed below them doesn't.
  lost = @witnesses.count(witness => not witness.is_on_wall and witness.objects_to(shortest))
  is_other_scene = tied.size > 1 and not has_subject and 10 * lost > @witnesses.size
  if is_other_wall or is_other_scene { none } else { shortest }
}

// Whether `holds` is true of most of the wall's tiles that a flow leaves in the picture.
fn Lineup.most_of_wall(self, flow: Int, holds: fn(Witness) -> Bool) -> Bool {
  var lead = 0
  for witness in @witnesses {
    if witness.is_on_wall and witness.misfits[flow] is not none {
      lead += if holds(witness) { 1 } else { -1 }
    }
  }

  lead > 0
}

// Whether half of the wall's tiles moved just as a flow says.
pub fn Lineup.is_borne_out(self, flow: Int) -> Bool {
  2 * @witnesses.count(witness => witness.is_on_wall and @follows(witness.tile, flow))
    >= @wall_size()
}

fn Lineup.wall_size(self) -> Size { @witnesses.count(witness => witness.is_on_wall) }

fn Lineup.follows(self, tile: Tile, flow: Int) -> Bool {
  @tiling.moved_by(tile, @flows[flow].at(tile.middle))
}

// Returns a flow that a third of the wall likes, with no close rival. The bricks' own shades
// may be too faint for any one tile to be sure of, but noise would scatter the votes.
fn Lineup.favorite(self) -> Int? {
  votes = List.filled_by(@flows.size, flow => {
    @witnesses.count(
      witness => witness.is_on_wall and witness.likes(flow) and @follows(witness.tile, flow)
    )
  })

  best = try votes.find_max_by(count => count)
  is_alone = votes.count(count => 2 * count > votes[best]) == 1
  if is_alone and votes[best] >= 8 and 3 * votes[best] >= @wall_size() { best } else { none }
}

// A flow is ruled out by this many tiles more than are on its side.
const least_lead = 3

// Returns the flows that aren't ruled out by landmarks, such as a flower bed. There may be several,
// since the top of a wall tells its rows apart and not its columns.
fn Lineup.unbeaten(self) -> List<Int> {
  all = List.filled_by(@flows.size, flow => flow)
  landmarks = all.map(flow => {
    @witnesses.filter(witness => witness.singles_out(flow) and @follows(witness.tile, flow))
  })

  leader = landmarks.find_max_by(witnesses => witnesses.size) else panic("a lineup has a flow")
  all.filter(flow => {
    against = landmarks[leader].count(witness => witness.prefers(leader, flow))
    against < least_lead + landmarks[flow].count(witness => witness.prefers(flow, leader))
  })
}

// Whether a flow doesn't even fit the pattern, as when it lines up the rows and not the joints.
fn Witness.is_unlike(self, flow: Int) -> Bool {
  @misfits[flow] is some(misfit) and misfit > 3.0 * @ranked[0] + @tile.energy
}

// Sharp lines look different as they fall on or between pixels, and softening leaves a little of
// that behind as a false shade. So each of these margins grows with the tile's contrast.

// Whether a flow fits better than all but a sixteenth of them.
fn Witness.likes(self, flow: Int) -> Bool {
  @misfits[flow] is some(misfit)
    and @ranked.get(@ranked.size.ceil_div(16)) is some(good)
    and good > 1.1 * misfit + 0.00005 * @tile.contrast
}

// Whether a flow fits worse than the best one does, by more than noise would make it.
fn Witness.objects_to(self, flow: Int) -> Bool {
  @misfits[flow] is some(misfit) and misfit > 1.3 * @ranked[0] + 0.4 + 0.0002 * @tile.contrast
}

// Whether a flow fits far better than three quarters of them do. A piece of wall that a subject is
// about to cover fits most of the others equally, so it singles out none.
fn Witness.singles_out(self, flow: Int) -> Bool {
  @ranked.get(@ranked.size.ceil_div(4)) is some(usual) and @fits_far_better(flow, usual)
}

// A tile that was found in the picture can't have left it, as `other` may say.
fn Witness.prefers(self, flow: Int, other: Int) -> Bool {
  @fits_far_better(flow, @misfits[other] else F64.infinity())
}

fn Witness.fits_far_better(self, flow: Int, than: F64) -> Bool {
  @misfits[flow] is some(misfit) and than > 8.0 * misfit + 0.02 * @tile.contrast
}
