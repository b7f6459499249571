import ./ink
import ./samples { corners, distance_to_line }

test "a trail round a corner becomes three nodes, and joins a node near its end" {
  trail = List.filled_by(21, i => Vector { x: F64(min(i, 10) * 30), y: F64(max(i - 10, 0) * 30) })
  drawn = add_freehand(Drawing { strokes: [corners([(310, 305)])] }, trail)
  expect drawn.strokes[1] == corners([(0, 0), (300, 0), (310, 305)])
}

test "a freehand circle is followed closely by a few nodes" {
  middle = Vector { x: 500.0, y: 500.0 }
  trail = List.filled_by(200, i => middle + Vector { x: 300.0 }.turned(F64(i) * 0.0315))
  stroke = add_freehand(Drawing {}, trail).strokes[0]
  expect stroke.nodes.size <= 20
  for point in ink.spine(stroke) { expect distance_to_line(trail, point) < 6.0 }
}

test "a long scribble still fits in one stroke" {
  trail = List.filled_by(3000, i => Vector { x: F64(i * 37 % 1200), y: F64(i * 91 % 1100) })
  expect add_freehand(Drawing {}, trail).strokes.size == 1
}

test "any trail becomes one stroke, which starts and ends where it did" (
  first: Spot,
  rest: List<Spot>,
) {
  spots = [first] + rest
  nodes = add_freehand(Drawing {}, spots.map(spot => spot.vector())).strokes[0].nodes
  expect nodes[0].at == first and nodes.last()?.at == spots.last()
}

test "a full drawing has no room for a stroke, but a stroke of it may have room for a node" {
  full = Drawing { strokes: List.filled(max_strokes, corners([(5, 5)])) }
  expect not has_room(full, none) and has_room(full, 0)
  expect not has_room(Drawing { strokes: [corners(List.filled(max_nodes, (5, 5)))] }, 0)
}
