// Prepares a frame for tracking.

import ./edges { Edge, sort_out }
import ./noise
import ./patches { Cells, Patch }
import ./picture { Picture, Pyramid }
import ./search { Relief }

// All that tracking needs of one frame. The patches and the edges are placed in the finest picture
// of the pyramid, and there's a relief for each of its pictures.
pub type Sight {
  pub readonly pyramid: Pyramid,
  pub readonly patches: List<Patch>,
  pub readonly edges: List<Edge>,
  pub readonly reliefs: List<Relief>,
}

pub fn Sight.new(take picture: Picture) -> Sight {
  pyramid = Pyramid.new(picture)
  (picked, edges) = sort_out(pyramid, noise.mark(pyramid, patches.pick(pyramid.finest())))
  reliefs = pyramid.pictures.map(Relief.new)
  Sight { pyramid, patches: picked, edges, reliefs }
}

// The level of the pyramid's smallest picture.
pub fn Sight.coarsest(self) -> Size { @reliefs.size - 1 }

pub fn Sight.cells(self) -> Cells { Cells.new(@pyramid.finest()) }

// A frame only has edges if there are enough of them to be boards.
pub fn Sight.has_boards(self) -> Bool { not @edges.is_empty() }
