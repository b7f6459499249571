// Adding to a drawing, a node at a time or freehand.
import ./drawing { Drawing, Node, Spot, Stroke, keeps_joins, max_nodes, max_strokes }
import ./picking { snap }
import ./vector { Vector }

// A freehand stroke that turns by more than this many radians at a node has a corner there.
const sharp_turn = 1.2

// Whether there's room for a node at the end of a stroke, or else for a new stroke.
pub fn has_room(drawing: Drawing, stroke: Int?) -> Bool {
  if stroke is some(index) {
    drawing.strokes[index].nodes.size < max_nodes
  } else {
    drawing.strokes.size < max_strokes
  }
}

// Adds a node where the pointer was pressed. `pull` is how far it was then dragged, which draws out
// the node's handles.
pub fn add_node(take drawing: Drawing, stroke: Int?, place: Vector, pull: Vector) -> Drawing {
  require has_room(drawing, stroke)
  claim keeps_joins(old drawing, result)

  at = snap(drawing, place)
  node = Node {
    at,
    before: Spot.nearest(at.vector() - pull),
    after: Spot.nearest(at.vector() + pull),
  }

  if stroke is some(index) {
    drawing.strokes[index].nodes.push(node)
  } else {
    drawing.strokes.push(Stroke { nodes: [node] })
  }

  drawing
}

// Adds a smooth stroke that follows a trail. Its ends join any nodes that they're near.
pub fn add_freehand(take drawing: Drawing, trail: [Vector]) -> Drawing {
  require has_room(drawing, none), trail.size >= 1
  claim keeps_joins(old drawing, result)

  var spots = turning_points(trail.map(place => Spot.nearest(place).vector())).map(Spot.nearest)
  spots[0] = snap(drawing, spots[0].vector())
  last = spots.size - 1
  spots[last] = snap(drawing, spots[last].vector())
  drawing.strokes.push(Stroke { nodes: List.filled_by(spots.size, i => smooth_node(spots, i)) })
  drawing
}

// The few points that give a trail its shape. A long scribble is followed more loosely.
fn turning_points(trail: [Vector]) -> List<Vector> {
  if trail.size == 1 { return [trail[0]] }
  var tolerance = 9.0
  loop {
    points = simplified(trail, tolerance)
    if points.size <= max_nodes { return points }
    tolerance *= 1.5
  }
}

// The Ramer-Douglas-Peucker algorithm.
fn simplified(trail: [Vector], tolerance: F64) -> List<Vector> {
  var kept: List<Vector> = [trail[0]], from = 0
  var goals: List<Int> = [trail.size - 1]
  while goals.last() is some(to) {
    if farthest_stray(trail, from, to, tolerance) is some(stray) {
      goals.push(stray)
    } else {
      kept.push(trail[to])
      from = to
      _ = goals.pop()
    }
  }

  kept
}

fn farthest_stray(trail: [Vector], from: Int, to: Int, tolerance: F64) -> Int? {
  var farthest = tolerance
  var found: Int? = none
  for i in from + 1..to {
    distance = trail[i].distance_to_segment(trail[from], trail[to])
    if distance > farthest { (farthest, found) = (distance, some(i)) }
  }

  found
}

fn smooth_node(spots: [Spot], index: Int) -> Node {
  at = spots[index]
  (some(previous), some(next)) =
    (spots.get(index - 1), spots.get(index + 1)) else return Node.corner(at)
  (arriving, leaving) = (at.vector() - previous.vector(), next.vector() - at.vector())
  if arriving.angle_to(leaving).abs() > sharp_turn { return Node.corner(at) }
  heading = arriving + leaving
  Node {
    at,
    before: Spot.nearest(at.vector() - heading.with_length(arriving.length() / 3.0)),
    after: Spot.nearest(at.vector() + heading.with_length(leaving.length() / 3.0)),
  }
}
