// Turns a stroke into points that are close enough together to be warped one at a time.
import math { pi }
import ./drawing { Drawing, Node, Stroke, along_curve }
import ./vector { Vector, down }

// The usual gap between points, in the frame's units. The mirror bends straight lines too, so
// they need as many points as curves do.
const spacing = 10.0

// However small a curve is, it needs this many pieces to keep its shape.
const fewest_curve_steps = 8

// The largest turn, in radians, between one piece of a round end or corner and the next.
const arc_step = pi / 10.0

// The line down the middle of a stroke.
pub fn spine(stroke: Stroke) -> List<Vector> {
  claim every node in stroke.nodes {
    any point in result { identical(point, node.at.vector()) }
  }

  var points = List<Vector>()
  for i, node in stroke.nodes {
    if i > 0 { points.append(between(stroke.nodes[i - 1], node)) }
    points.push(node.at.vector())
  }

  points
}

// The points along a curve, without its two ends.
pub fn between(from: Node, to: Node) -> List<Vector> {
  is_straight = from.after == from.at and to.before == to.at
  fewest = if is_straight { 1 } else { fewest_curve_steps }
  steps = (length_bound(from, to) / spacing).ceil().to_int_clamped(fewest, 1000)
  List.filled_by(steps - 1, i => {
    share = F64(i + 1) / F64(steps)
    if is_straight {
      from.at.vector().toward(to.at.vector(), share)
    } else {
      along_curve(from, to, share)
    }
  })
}

// A curve is never longer than the path through its handles.
fn length_bound(from: Node, to: Node) -> F64 {
  legs = [(from.at, from.after), (from.after, to.before), (to.before, to.at)]
  legs.sum(((start, end)) => start.vector().distance_to(end.vector()))
}

// Whether a drawing has so much line in it that warping it would hang the page. This is enough line
// to black out the frame several times over with the finest pen.
pub fn is_too_intricate(drawing: Drawing) -> Bool {
  var length = 0.0
  for stroke in drawing.strokes {
    for i in 1..stroke.nodes.size { length += length_bound(stroke.nodes[i - 1], stroke.nodes[i]) }
  }

  length > 400_000.0
}

// One closed loop round all the ink that a round pen leaves along a spine. It may cross itself, and
// has to be filled by the nonzero rule.
pub fn outline(spine: [Vector], pen: F64) -> List<Vector> {
  points = without_repeats(spine)
  radius = pen / 2.0
  if points.size == 1 { return arc(points[0], down * radius, 2.0 * pi) }
  one_side(points, radius) + one_side(points.reversed(), radius)
}

fn without_repeats(points: [Vector]) -> List<Vector> {
  var kept = List<Vector>()
  for point in points {
    if kept.last() is some(last) and last.distance_to(point) < 0.01 { continue }
    kept.push(point)
  }

  kept
}

// Goes along the right-hand edge, and then round the far end.
fn one_side(points: [Vector], radius: F64) -> List<Vector> {
  var edge = List<Vector>()
  for i in 1..points.size - 1 {
    edge.append(round_bend(points[i], points[i] - points[i - 1], points[i + 1] - points[i], radius))
  }

  end = points[points.size - 1]
  edge + arc(end, to_right(end - points[points.size - 2], radius), pi)
}

fn round_bend(point: Vector, arriving: Vector, leaving: Vector, radius: F64) -> List<Vector> {
  turn = arriving.angle_to(leaving)
  before = to_right(arriving, radius)
  overlap = radius * (turn.abs() / 2.0).tan()
  if turn.abs() <= arc_step and 2.0 * overlap <= min(arriving.length(), leaving.length()) {
    return [point + before.turned(turn / 2.0) / (turn / 2.0).cos()]
  }

  // A stroke that turns straight back has no inside, whichever sign its turn was given.
  if turn > 0.0 or turn < 1e-6 - pi { return arc(point, before, turn.abs()) }

  // On the inside of a tight bend the edge doubles back. Passing through the spine there makes
  // every overlap wind the same way, so that none of them cancels out and leaves a hole.
  [point + before, point, point + to_right(leaving, radius)]
}

fn to_right(direction: Vector, length: F64) -> Vector {
  Vector { x: -direction.y, y: direction.x }.with_length(length)
}

fn arc(middle: Vector, start: Vector, turn: F64) -> List<Vector> {
  steps = (turn / arc_step).ceil().to_int_clamped(1, 100)
  List.filled_by(steps + 1, i => middle + start.turned(turn * F64(i) / F64(steps)))
}
