// Reshaping a drawing, in ways that keep its strokes joined.
import ./drawing { Drawing, Node, Spot, Stroke, along_curve, frame_size, keeps_joins, max_nodes }
import ./vector { Vector }

// Which node of which stroke.
pub data NodeId { stroke: Int, node: Int }

pub type Side = before | after

pub fn node_at(drawing: Drawing, id: NodeId) -> Node? {
  (try drawing.strokes.get(id.stroke)).nodes.get(id.node)
}

pub fn node_ids(drawing: Drawing) -> List<NodeId> {
  var ids = List<NodeId>()
  for stroke, each_stroke in drawing.strokes {
    for node in 0..each_stroke.nodes.size { ids.push(NodeId { stroke, node }) }
  }

  ids
}

// Moves all the nodes that are at one spot, so that no join comes apart.
pub fn move_joint(drawing: Drawing, from: Spot, to: Spot) -> Drawing {
  claim keeps_joins(drawing, result)
  claim result.strokes.size == drawing.strokes.size
  claim every i, stroke in drawing.strokes {
    result.strokes[i].nodes.size == stroke.nodes.size and every j, node in stroke.nodes {
      result.strokes[i].nodes[j].at == if node.at == from { to } else { node.at }
    }
  }

  strokes = drawing.strokes.map(stroke => Stroke {
    nodes: stroke.nodes.map(node => if node.at == from { moved(node, to) } else { node }),
  })

  Drawing { ..drawing, strokes }
}

// Moves one node away from any that it's joined to.
pub fn detach(take drawing: Drawing, id: NodeId, to: Spot) -> Drawing {
  edit node = drawing.strokes[id.stroke].nodes[id.node]
  node = moved(node, to)
  drawing
}

fn moved(node: Node, to: Spot) -> Node {
  offset = to.vector() - node.at.vector()
  Node {
    at: to,
    before: Spot.nearest(node.before.vector() + offset),
    after: Spot.nearest(node.after.vector() + offset),
  }
}

// If the stroke passes smoothly through the node, the other handle swings round to keep it so.
pub fn move_handle(
  take drawing: Drawing,
  id: NodeId,
  side: Side,
  to: Spot,
  is_alone: Bool,
) -> Drawing {
  claim keeps_joins(old drawing, result)

  edit node = drawing.strokes[id.stroke].nodes[id.node]
  is_linked = is_smooth(node) and not is_alone and to != node.at
  if side == :before {
    node.before = to
    if is_linked { node.after = opposite(to, node.at, node.after) }
  } else {
    node.after = to
    if is_linked { node.before = opposite(to, node.at, node.before) }
  }

  drawing
}

fn is_smooth(node: Node) -> Bool {
  arriving = node.at.vector() - node.before.vector()
  leaving = node.after.vector() - node.at.vector()
  node.before != node.at and node.after != node.at and arriving.angle_to(leaving).abs() < 0.1
}

fn opposite(handle: Spot, at: Spot, other: Spot) -> Spot {
  length = other.vector().distance_to(at.vector())
  Spot.nearest(at.vector() + (at.vector() - handle.vector()).with_length(length))
}

// A stroke and all those that are joined to it, however indirectly, such as the three of an H.
pub fn figure_of(drawing: Drawing, stroke: Int) -> List<Int> {
  claim result.has(stroke)
  claim every member in result { has_neighbors_in(drawing, member, result) }

  var figure: List<Int> = [stroke], done = 0
  while done < figure.size {
    // The members that are done have brought in all their neighbors, so at the end no join leads
    // out.
    invariant every n in 0..done { has_neighbors_in(drawing, figure[n], figure) }

    member = figure[done]
    spots = Set.of(drawing.strokes[member].nodes.map(node => node.at))
    for i, other in drawing.strokes {
      if not figure.has(i) and other.nodes.any(node => spots.has(node.at)) { figure.push(i) }
    }

    done += 1
  }

  figure
}

spec fn are_joined(first: Stroke, second: Stroke) -> Bool {
  any a in first.nodes {
    any b in second.nodes { a.at == b.at }
  }
}

spec fn has_neighbors_in(drawing: Drawing, member: Int, figure: [Int]) -> Bool {
  0 <= member < drawing.strokes.size and every k, other in drawing.strokes {
    if are_joined(drawing.strokes[member], other) { figure.has(k) }
  }
}

// Moves a figure without changing its shape, so it stops where it reaches the frame.
pub fn move_figure(drawing: Drawing, stroke: Int, wish: Vector) -> Drawing {
  claim keeps_joins(drawing, result)

  figure = figure_of(drawing, stroke)
  var offset = Vector { x: wish.x.round(), y: wish.y.round() }
  for i in figure {
    for spot in drawing.strokes[i].spots() {
      offset.x = offset.x.clamp(-F64(spot.x), F64(frame_size - spot.x))
      offset.y = offset.y.clamp(-F64(spot.y), F64(frame_size - spot.y))
    }
  }

  strokes = List.filled_by(drawing.strokes.size, i => {
    if figure.has(i) {
      drawing.strokes[i].mapped(place => place + offset)
    } else {
      drawing.strokes[i]
    }
  })

  Drawing { ..drawing, strokes }
}

// Adds a node partway along the curve that follows `id`, and leaves the curve's shape as it was.
pub fn split(take drawing: Drawing, id: NodeId, share: F64) -> Drawing {
  require drawing.strokes[id.stroke].nodes.size < max_nodes

  // No node moves, so no join comes apart.
  claim result.strokes.size == old drawing.strokes.size
  claim every i, stroke in old drawing.strokes {
    if i == id.stroke {
      result.strokes[i].nodes.size == stroke.nodes.size + 1 and every j, node in stroke.nodes {
        result.strokes[i].nodes[if j > id.node { j + 1 } else { j }].at == node.at
      }
    } else {
      result.strokes[i] == stroke
    }
  }

  var nodes = drawing.strokes[id.stroke].nodes
  (from, to) = (nodes[id.node], nodes[id.node + 1])
  var middle = Node.corner(Spot.nearest(along_curve(from, to, share)))
  if from.after != from.at or to.before != to.at {
    first = from.at.vector().toward(from.after.vector(), share)
    second = from.after.vector().toward(to.before.vector(), share)
    third = to.before.vector().toward(to.at.vector(), share)
    nodes[id.node].after = Spot.nearest(first)
    middle.before = Spot.nearest(first.toward(second, share))
    middle.after = Spot.nearest(second.toward(third, share))
    nodes[id.node + 1].before = Spot.nearest(third)
  }

  nodes.insert(id.node + 1, middle)
  drawing.strokes[id.stroke] = Stroke { nodes }
  drawing
}

// Removes every node at a spot. The strokes close up over the gap.
pub fn remove_joint(drawing: Drawing, spot: Spot) -> Drawing {
  // Every other node stays where it was, in its stroke, so no other join comes apart.
  claim result.strokes.map(stroke => stroke.nodes)
    == drawing.strokes
      .map(stroke => stroke.nodes.filter(node => node.at != spot))
      .filter(nodes => nodes.size > 0)

  strokes = drawing.strokes.filter_map(stroke => {
    nodes = stroke.nodes.filter(node => node.at != spot)
    if nodes.is_empty() { none } else { Stroke { nodes } }
  })

  Drawing { ..drawing, strokes }
}

pub fn remove_stroke(take drawing: Drawing, stroke: Int) -> Drawing {
  claim result.strokes == (old drawing.strokes).without(stroke)

  _ = drawing.strokes.remove(stroke)
  drawing
}
