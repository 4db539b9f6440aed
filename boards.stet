// Gives a say to plain boards, which have no patches. They can't tell how the camera moved, but
// they can tell how it didn't. Without that, a bush in front of them would be the background.

import ./align { align }
import ./consensus { best_flow, judge, votes }
import ./edges { Edge, are_many }
import ./finding { Finding }
import ./flow { Flow }
import ./pair { Pair }
import ./patches { is_widely_spread, rim, side }
import ./point { Point }
import ./tracking { Track, cells_of }

// `subjects` has the cells whose tracks were left out of the verdict, and `boards` those whose
// edges moved with it.
pub data Hearing { finding: Finding, subjects: List<Size> = [], boards: List<Size> = [] }

// Puts a finding to the boards, if there's more of them than of what agreed. `background` has the
// cells that showed background in the frame before, boards included.
pub fn review(take finding: Finding, background: [Size]) -> Hearing {
  claim identical(result.finding.verdict, finding.verdict) or result.finding.verdict.is_sound()
  claim result.finding.verdict.counted == finding.verdict.counted

  Finding { pair, tracks, verdict } = finding
  flow = verdict.flow else return Hearing { finding }
  plain = pair.before.edges.filter(edge => not tracks.any(track => track.cell == edge.patch.cell))
  if not are_many(plain.size, pair.before.cells()) { return Hearing { finding } }

  (fence, boards) = (Fence { pair, edges: plain }, plain.map(edge => edge.patch.cell))
  if votes(boards, background) <= votes(verdict.agreeing, background) {
    is_borne_out = fence.bears_out(Group.new(flow, tracks))
    return Hearing { finding, boards: if is_borne_out { boards } else { [] } }
  }

  kept = fence.sift(tracks, flow)
  subjects = cells_of(tracks).filter(cell => not kept.any(track => track.cell == cell))
  sifted = judge(kept, verdict.counted, background, flow.lens)
  Hearing { finding: Finding { ..finding, verdict: sifted }, subjects, boards }
}

// The edges that have no track, and the pair whose tracks they're compared with.
data Fence { pair: Pair, edges: List<Edge> }

// A flow, and the tracks that agree with it.
data Group { flow: Flow, tracks: List<Track> }

fn Group.new(flow: Flow, tracks: [Track]) -> Group { Group { flow, tracks: flow.agreeing(tracks) } }

// Returns the tracks of the background, if any. A bush can outnumber the lawn below the boards, and
// is borne out too while it sways along them. But it's bunched together.
fn Fence.sift(self, tracks: [Track], winner: Flow) -> List<Track> {
  largest = Group.new(winner, tracks)
  if not @is_wide(largest) {
    // A patch that has some of a bush and some of an edge moves across with the edge, and along
    // with the bush. In a smaller picture they're all like that, and otherwise those at its rim.
    if @pair.level > 0 { return [] }
    if runner_up(tracks, winner) is some(next) {
      if @is_wide(next) and next.spread() > 3.0 * largest.spread() {
        if next.is_near(largest) and @bears_out(next) { return next.tracks }
      } else if next.is_near(largest) and next.is_among(largest) {
        return []
      }
    }
  }

  if @bears_out(largest) { largest.tracks } else { [] }
}

// Returns the largest group that clearly moved in another way. It takes three tracks to fit a flow.
fn runner_up(tracks: [Track], winner: Flow) -> Group? {
  rest = tracks.filter(track => not winner.nearly_agrees_with(track))
  next = Group.new(try best_flow(rest, [], winner.lens), rest)
  if next.tracks.size >= 3 { next } else { none }
}

// Whether a group is spread over the picture nearly as the boards are.
fn Fence.is_wide(self, group: Group) -> Bool {
  is_widely_spread(@pair.in_finest(group.flow).footing.spread(), @edges.map(edge => edge.patch))
}

fn Group.spread(self) -> F64 { @flow.footing.spread() }

fn Group.is_among(self, other: Group) -> Bool {
  apart = @flow.footing.center.minus(other.flow.footing.center)
  apart.squared_length() < 2.0 * (@spread() + other.spread())
}

// A bush sways by less than this many pixels a frame. Tracks that are further from its own may be
// on the tops of the boards, and have gone to the wrong one.
const most_sway = 16.0

fn Group.is_near(self, bush: Group) -> Bool {
  @flow.shift.minus(bush.flow.shift).squared_length() < most_sway * most_sway
}

// Only this many edges are asked, since a flow is inexact far from its own tracks.
const witnesses = 16

// Whether most of the edges that are near a group moved as it did.
fn Fence.bears_out(self, group: Group) -> Bool {
  (flow, center) = (@pair.in_finest(group.flow), @pair.at(0).center())
  spots = group.tracks.map(track => @pair.enlarged(track.from).plus(center))

  // An edge that's next to a subject may be its own outline.
  (cells, own) = (@pair.before.cells(), cells_of(group.tracks))
  nearest = @edges.filter(edge => not cells.touches(edge.patch.cell, own)).sorted_by(edge => {
    spots.map(spot => spot.minus(edge.patch.middle()).squared_length()).min() else 0.0
  })

  answers = nearest.first_items(witnesses).filter_map(edge => @moved_with(edge, flow))
  2 * answers.count(is_borne_out => is_borne_out) >= answers.size
}

// A right flow puts an edge beside its tracks within this many pixels of the picture that they were
// tracked in. That's a little more than a good track's own error, since the edge has one too.
const precision = 0.4

// An edge that's less alike than this has been covered up, or is another part of the board.
const least_likeness = 0.5

// A rolling shutter bows a fast movement, so that a row's step is off a straight line by a share of
// itself. Half a picture from the flow's own rows, a readout of 0.7 is 0.35 of a frame, in which a
// tremor of 6 Hz goes through 0.44 radians. The share there is half of that squared.
const far_bow = 0.1

// A straight fit splits the difference, so it's out by about a third as much in its own middle.
const near_bow = 0.03

// Whether an edge is where `flow` puts it in the finest picture, or none if that's outside.
fn Fence.moved_with(self, edge: Edge, flow: Flow) -> Bool? {
  (from, to) = (@pair.before.pyramid.finest(), @pair.after.pyramid.finest())
  spot = edge.patch.middle().minus(from.center())
  shift = flow.at(spot)
  room = to.center().minus(Point { x: F64(side / 2 + rim), y: F64(side / 2 + rim) })
  if (spot.x + shift.x).abs() > room.x or (spot.y + shift.y).abs() > room.y { return none }

  found = align(from, to, edge.patch.x, edge.patch.y, shift, edge.across) else return false

  // The three errors have nothing to do with each other, so it's their squares that add up.
  bow = near_bow + far_bow * ((spot.y - flow.footing.center.y) / from.center().y).powi(2)
  allowed = (precision * 2.0.powi(@pair.level)).powi(2)
    + (bow * shift.dot(edge.across)).powi(2)
    + flow.hidden_wobble(spot).powi(2)
  found.likeness >= least_likeness and found.shift.minus(shift).squared_length() <= allowed
}
