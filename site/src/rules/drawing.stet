// The unwarped answer, as strokes of cubic Bézier curves in a square frame.
import json { Json }
import ./vector { Vector }

pub const frame_size = 1000
pub const max_strokes = 100
pub const max_nodes = 60
pub const thinnest_pen = 12
pub const thickest_pen = 60

pub type Coordinate = Int where 0 <= it <= frame_size
pub type PenWidth = Int where thinnest_pen <= it <= thickest_pen

// A place in the frame. It's a different type from a place on the paper, so neither can be drawn
// in place of the other.
pub data Spot { x: Coordinate, y: Coordinate }

pub fn Spot.nearest(place: Vector) -> Spot {
  Spot {
    x: place.x.round().to_int_clamped(0, frame_size),
    y: place.y.round().to_int_clamped(0, frame_size),
  }
}

pub fn Spot.vector(self) -> Vector { Vector { x: F64(@x), y: F64(@y) } }

// A point that a stroke passes through, with the handles that bend the curves before and after it.
// Nodes that are at the same spot are joined.
pub data Node { at: Spot, before: Spot, after: Spot }

pub fn Node.corner(at: Spot) -> Node { Node { at, before: at, after: at } }

// A stroke of one node is a dot.
pub data Stroke { nodes: List<Node> } where 1 <= nodes.size <= max_nodes

// Its nodes and their handles, less the two at its ends that have no curve to bend and aren't
// shown. The curves never leave the box round these.
pub fn Stroke.spots(self) -> List<Spot> {
  spots = @nodes.flat_map(node => [node.before, node.at, node.after])
  copy spots[1..spots.size - 1]
}

pub fn Stroke.mapped(self, move: fn(Vector) -> Vector) -> Stroke {
  nodes = @nodes.map(node => Node {
    at: Spot.nearest(move(node.at.vector())),
    before: Spot.nearest(move(node.before.vector())),
    after: Spot.nearest(move(node.after.vector())),
  })

  Stroke { nodes }
}

// `is_typed` says that it began as typed letters, even if they've been changed since.
pub data Drawing { strokes: List<Stroke> = [], pen: PenWidth = 30, is_typed: Bool = false }
  where strokes.size <= max_strokes

pub Drawing is Json

// A fresh start, with the same pen.
pub fn Drawing.blanked(self) -> Drawing { Drawing { pen: @pen, is_typed: false } }

// Every node is still there, and any two that were at one spot still are, even in the same stroke.
pub spec fn keeps_joins(before: Drawing, after: Drawing) -> Bool {
  keeps_nodes(before, after) and every i, first in before.strokes {
    every k, second in before.strokes {
      every j, a in first.nodes {
        every l, b in second.nodes {
          if a.at == b.at { after.strokes[i].nodes[j].at == after.strokes[k].nodes[l].at }
        }
      }
    }
  }
}

spec fn keeps_nodes(before: Drawing, after: Drawing) -> Bool {
  before.strokes.size <= after.strokes.size
    and every i, stroke in before.strokes { stroke.nodes.size <= after.strokes[i].nodes.size }
}

// The point that's a share of the way along the curve between two nodes.
pub fn along_curve(from: Node, to: Node, share: F64) -> Vector {
  rest = 1.0 - share
  from.at.vector() * (rest * rest * rest)
    + from.after.vector() * (3.0 * rest * rest * share)
    + to.before.vector() * (3.0 * rest * share * share)
    + to.at.vector() * (share * share * share)
}
