// Turns a stroke into points that are close enough together to be warped one at a time.
import math { pi }
import ./drawing { Drawing, Node, Spot, Stroke, along_curve }
import ./vector { Vector, down }

// The usual gap between points, in the frame's units. The mirror bends straight lines too, so
// they need as many points as curves do.
const spacing = 10.0

// However small a curve is, it needs this many pieces to keep its shape.
const fewest_curve_steps = 8

// The largest turn, in radians, between one piece of a round end or corner and the next.
const arc_step = pi / 10.0

// The line down the middle of a stroke.
pub fn spine(stroke: Stroke) -> List<Vector> {
  claim identical(result, in_order(stroke.nodes))
  claim every node in stroke.nodes {
    any point in result { identical(point, node.at.vector()) }
  }

  var points = List<Vector>()
  for i, node in stroke.nodes {
    if i > 0 { points.append(between(stroke.nodes[i - 1], node)) }
    points.push(node.at.vector())
  }

  points
}

// Each node in turn, with the whole of each curve between its two nodes, and nothing else.
pub spec fn in_order(nodes: [Node]) -> [Vector] {
  last = nodes.last() else return []
  earlier = nodes[..nodes.size - 1]
  previous = earlier.last() else return [last.at.vector()]
  in_order(earlier) + between(previous, last) + [last.at.vector()]
}

// The points along a curve, without its two ends.
pub fn between(from: Node, to: Node) -> List<Vector> {
  claim never panics
  claim every i, point in result {
    identical(point, on_curve(from, to, F64(i + 1) / F64(result.size + 1)))
  }

  // There's a piece for every ten units across or down, and a bent curve has at least eight.
  claim (result.size + 1) * 10 >= span(from.at, to.at)
  claim if from.after != from.at or to.before != to.at { result.size + 1 >= 8 }

  is_straight = from.after == from.at and to.before == to.at
  fewest = if is_straight { 1 } else { fewest_curve_steps }
  steps = (length_bound(from, to) / spacing).ceil().to_int_clamped(fewest, 1000)
  List.filled_by(steps - 1, i => {
    share = F64(i + 1) / F64(steps)
    if is_straight {
      from.at.vector().toward(to.at.vector(), share)
    } else {
      along_curve(from, to, share)
    }
  })
}

// A straight line if both handles are pulled right in, and otherwise a cubic Bézier curve.
spec fn on_curve(from: Node, to: Node, t: F64) -> Vector {
  (a, b, c, d) = (from.at.vector(), from.after.vector(), to.before.vector(), to.at.vector())
  if from.after == from.at and to.before == to.at { return a + (d - a) * t }
  s = 1.0 - t
  a * (s * s * s) + b * (3.0 * s * s * t) + c * (3.0 * s * t * t) + d * (t * t * t)
}

// A curve is never longer than the path through its handles.
fn length_bound(from: Node, to: Node) -> F64 {
  claim F64(span(from.at, to.at)) - 0.01 <= result <= 4500.0

  proof detour(
    span(from.at, to.at),
    span(from.at, from.after),
    span(from.after, to.before),
    span(to.before, to.at),
    leg(from.at, from.after),
    leg(from.after, to.before),
    leg(to.before, to.at),
  )
  leg(from.at, from.after) + leg(from.after, to.before) + leg(to.before, to.at)
}

proof fn detour(direct: Int, i: Int, j: Int, k: Int, a: F64, b: F64, c: F64) {
  require 0 <= direct <= 1000, 0 <= i <= 1000, 0 <= j <= 1000, 0 <= k <= 1000, direct <= i + j + k
  require F64(i) - 0.001 <= a <= 1450.0,
    F64(j) - 0.001 <= b <= 1450.0,
    F64(k) - 0.001 <= c <= 1450.0
  claim F64(direct) - 0.01 <= a + b + c <= 4500.0
}

fn leg(from: Spot, to: Spot) -> F64 {
  claim F64(span(from, to)) - 0.001 <= result <= 1450.0

  (x, y) = (F64((to.x - from.x).abs()), F64((to.y - from.y).abs()))
  (x * x + y * y).sqrt()
}

spec fn span(from: Spot, to: Spot) -> Int {
  opaque

  claim 0 <= result <= 1000

  max((to.x - from.x).abs(), (to.y - from.y).abs())
}

// Whether some drawings have so much line between them that warping them would hang the page. This
// is enough line to black out the frame several times over with the finest pen.
pub fn is_too_intricate(drawings: [Drawing]) -> Bool { line_in(drawings) > 400_000.0 }

// Whether a change would make the drawings too intricate. If they're already so, from before the
// tools had this limit, they may be changed in any way that doesn't add to them.
pub fn adds_too_much(before: [Drawing], after: [Drawing]) -> Bool {
  claim if not is_too_intricate(before) { result == is_too_intricate(after) }

  is_too_intricate(after) and (not is_too_intricate(before) or line_in(after) > line_in(before))
}

fn line_in(drawings: [Drawing]) -> F64 {
  var length = 0.0
  for drawing in drawings {
    for stroke in drawing.strokes {
      for i in 1..stroke.nodes.size { length += length_bound(stroke.nodes[i - 1], stroke.nodes[i]) }
    }
  }

  length
}

// One closed loop round all the ink that a round pen leaves along a spine. It may cross itself, and
// has to be filled by the nonzero rule. It ends with its first point, so that the line which closes
// it is judged and marked like any other.
pub fn outline(spine: [Vector], pen: F64) -> List<Vector> {
  claim result.size >= 3 and identical(result[result.size - 1], result[0])

  points = without_repeats(spine)
  radius = pen / 2.0
  edge = if points.size == 1 {
    arc(points[0], down * radius, 2.0 * pi)
  } else {
    one_side(points, radius) + one_side(points.reversed(), radius)
  }

  edge + [edge[0]]
}

fn without_repeats(points: [Vector]) -> List<Vector> {
  var kept = List<Vector>()
  for point in points {
    if kept.last() is some(last) and last.distance_to(point) < 0.01 { continue }
    kept.push(point)
  }

  kept
}

// Goes along the right-hand edge, and then round the far end.
fn one_side(points: [Vector], radius: F64) -> List<Vector> {
  var edge = List<Vector>()
  for i in 1..points.size - 1 {
    edge.append(round_bend(points[i], points[i] - points[i - 1], points[i + 1] - points[i], radius))
  }

  end = points[points.size - 1]
  edge + arc(end, to_right(end - points[points.size - 2], radius), pi)
}

fn round_bend(point: Vector, arriving: Vector, leaving: Vector, radius: F64) -> List<Vector> {
  turn = arriving.angle_to(leaving)
  before = to_right(arriving, radius)
  overlap = radius * (turn.abs() / 2.0).tan()
  if turn.abs() <= arc_step and 2.0 * overlap <= min(arriving.length(), leaving.length()) {
    return [point + before.turned(turn / 2.0) / (turn / 2.0).cos()]
  }

  // A stroke that turns straight back has no inside, whichever sign its turn was given.
  if turn > 0.0 or turn < 1e-6 - pi { return arc(point, before, turn.abs()) }

  // On the inside of a tight bend the edge doubles back. Passing through the spine there makes
  // every overlap wind the same way, so that none of them cancels out and leaves a hole.
  [point + before, point, point + to_right(leaving, radius)]
}

fn to_right(direction: Vector, length: F64) -> Vector {
  Vector { x: -direction.y, y: direction.x }.with_length(length)
}

fn arc(middle: Vector, start: Vector, turn: F64) -> List<Vector> {
  steps = (turn / arc_step).ceil().to_int_clamped(1, 100)
  List.filled_by(steps + 1, i => middle + start.turned(turn * F64(i) / F64(steps)))
}
