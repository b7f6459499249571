// Finds what the pointer is on in a drawing.
import ./drawing { Drawing, Spot, along_curve }
import ./editing { NodeId, Side, node_at, node_ids }
import ./vector { Vector }

// How near a node has to be for another to snap to it and join, in the frame's units.
const snap_reach = 22.0

pub data Handle { id: NodeId, side: Side, place: Vector }

// A curve is named by the node that it starts from.
pub type Target = handle(Handle) | node(NodeId) | curve(NodeId, share: F64)

// The handles of all the nodes that are at one spot. A handle that's pulled right in is offered a
// little way along its line, so that a straight line can be bent.
pub fn handles_at(drawing: Drawing, spot: Spot) -> List<Handle> {
  var handles = List<Handle>()
  for id in node_ids(drawing) {
    nodes = drawing.strokes[id.stroke].nodes
    if nodes[id.node].at != spot { continue }
    if nodes.get(id.node - 1) is some(previous) {
      handles.push(Handle {
        id,
        side: :before,
        place: shown(nodes[id.node].before, spot, previous.at),
      })
    }

    if nodes.get(id.node + 1) is some(next) {
      handles.push(Handle { id, side: :after, place: shown(nodes[id.node].after, spot, next.at) })
    }
  }

  handles
}

fn shown(handle: Spot, at: Spot, neighbor: Spot) -> Vector {
  if handle != at { handle.vector() } else { at.vector().toward(neighbor.vector(), 1.0 / 3.0) }
}

// The nearest of the nodes and the handles that are showing, or failing those, a curve.
pub fn pick(drawing: Drawing, handles: [Handle], place: Vector, reach: F64) -> Target? {
  near = node_ids(drawing).map(id => (Target.node(id), place_of(drawing, id)))
    + handles.map(handle => (Target.handle(handle), handle.place))
  if near.min_by(((_, at)) => at.distance_to(place)) is some((target, at))
      and at.distance_to(place) <= reach {
    return target
  }

  pick_curve(drawing, place, max(reach, F64(drawing.pen) / 2.0))
}

fn place_of(drawing: Drawing, id: NodeId) -> Vector {
  drawing.strokes[id.stroke].nodes[id.node].at.vector()
}

fn pick_curve(drawing: Drawing, place: Vector, reach: F64) -> Target? {
  var nearest = reach
  var found: Target? = none
  for id in node_ids(drawing) {
    from = node_at(drawing, id) else continue
    to = node_at(drawing, NodeId { ..id, node: id.node + 1 }) else continue
    for step in 1..200 {
      share = F64(step) / 200.0
      distance = along_curve(from, to, share).distance_to(place)
      if distance < nearest { (nearest, found) = (distance, some(Target.curve(id, share))) }
    }
  }

  found
}

// The spot of a node that's near a place, or else the place itself. A node that's being moved is
// left out, so that it doesn't snap back.
pub fn snap(drawing: Drawing, place: Vector, except: Spot? = none) -> Spot {
  spots = drawing.strokes.flat_map(stroke => stroke.nodes.map(node => node.at))
  nearest = spots.filter(spot => spot != except).min_by(spot => spot.vector().distance_to(place))
  if nearest is some(spot) and spot.vector().distance_to(place) <= snap_reach { return spot }
  Spot.nearest(place)
}

pub fn one_node_per_spot(drawing: Drawing) -> List<NodeId> {
  Map.of(node_ids(drawing), id => (drawing.strokes[id.stroke].nodes[id.node].at, id)).values()
}

// Whether two or more nodes are at a spot.
pub fn is_join(drawing: Drawing, spot: Spot) -> Bool {
  drawing.strokes.sum(stroke => stroke.nodes.count(node => node.at == spot)) > 1
}
