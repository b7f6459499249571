import ./drawing { PenWidth, Spot }
import ./onlooker { drawn_line }
import ./samples { corners, distance_to_line, is_filled }

test "a straight line is cut into even pieces" {
  expect spine(corners([(0, 0), (40, 0)])).map(point => point.x) == [0.0, 10.0, 20.0, 30.0, 40.0]
}

test "a curve bends toward its handles" {
  from = Node { ..Node.corner(Spot { x: 0, y: 0 }), after: Spot { x: 0, y: 80 } }
  to = Node { ..Node.corner(Spot { x: 80, y: 0 }), before: Spot { x: 80, y: 80 } }
  expect spine(Stroke { nodes: [from, to] })[12] == Vector { x: 40.0, y: 60.0 }
}

test "a tiny loop keeps its shape" {
  node = Node {
    at: Spot { x: 0, y: 51 },
    before: Spot { x: 0, y: 47 },
    after: Spot { x: 0, y: 47 },
  }

  expect spine(Stroke { nodes: [node, node] }).has(Vector { y: 48.0 })
}

test "a stroke that goes nowhere is a dot" {
  edge = outline(spine(each(corners([(50, 50)]), corners([(50, 50), (50, 50)]))), 20.0)
  expect is_filled(edge, Vector { x: 58.0, y: 53.0 })
  expect not is_filled(edge, Vector { x: 61.0, y: 50.0 })
}

test "a stroke that turns straight back has a round tip" {
  edge = outline(spine(corners([(100, 50), (200, 50), (100, 50)])), 20.0)
  expect is_filled(edge, Vector { x: 208.0, y: 51.0 })
  expect not is_filled(edge, Vector { x: 208.0, y: 58.0 })
}

test "the outline holds just what a round pen would ink" (
  first: Node,
  second: Node,
  third: Node,
  pen: PenWidth,
  step: u16,
  offset: (i8, i8),
) {
  line = spine(Stroke { nodes: [first, second, third] })
  radius = F64(pen) / 2.0
  nudge = Vector { x: F64(offset.0) + 0.37, y: F64(offset.1) + 0.11 } * (radius / 100.0)
  place = line[Int(step) % line.size] + nudge
  is_inked = is_filled(outline(line, F64(pen)), place)

  // A round end is drawn as a polygon, which strays from the circle by just over 1%.
  if distance_to_line(line, place) < radius * 0.98 { expect is_inked }
  if distance_to_line(line, place) > radius * 1.02 { expect not is_inked }
}

test "the spine and the drawn curve never stray from each other" (from: Node, to: Node) {
  (line, curve) = (spine(Stroke { nodes: [from, to] }), drawn_line([from, to]))
  for point in line { expect distance_to_line(curve, point) < 0.1 }

  // That's a third of the finest pen's radius.
  for point in curve { expect distance_to_line(line, point) < 2.0 }
}
