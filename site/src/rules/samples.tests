// Drawings and measures that several files' tests share.
import ./drawing { Node, Spot, Stroke }
import ./vector { Vector }

pub fn corners(places: [(Int, Int)]) -> Stroke {
  Stroke { nodes: places.map(((x, y)) => Node.corner(Spot { x, y })) }
}

// Whether a browser would paint a place when it fills a loop by the nonzero rule.
pub fn is_filled(edge: [Vector], place: Vector) -> Bool {
  var turning = 0.0
  for i, point in edge {
    turning += (point - place).angle_to(edge[(i + 1) % edge.size] - place)
  }

  turning.abs() > 1.0
}

pub fn distance_to_line(line: [Vector], place: Vector) -> F64 {
  var nearest = place.distance_to(line[0])
  for i in 1..line.size {
    nearest = min(nearest, place.distance_to_segment(line[i - 1], line[i]))
  }

  nearest
}
