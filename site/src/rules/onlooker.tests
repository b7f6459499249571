// A slow model of someone who looks at a printed sheet. It has only the sheet's millimeters and the
// setter's measurements, and shares no code with the camera, the mirror or the ink.
import math { tau }
import ./drawing { Node }
import ./setup { Setup }
import ./vector { Vector }

// Millimeters from the sheet's top left corner: across it, down it, and up from the table.
data Place { x: F64, y: F64, z: F64 }
Place is vector

fn Place.dot(self, other: Place) -> F64 { @x * other.x + @y * other.y + @z * other.z }
fn Place.length(self) -> F64 { @dot(self).sqrt() }

// The angle is from the bottom of the sheet toward its right.
fn round_can(setup: Setup, angle: F64, distance: F64, z: F64) -> Place {
  Place {
    x: F64(setup.can.x) + distance * angle.sin(),
    y: F64(setup.can.y) + distance * angle.cos(),
    z,
  }
}

fn bearing_of(setup: Setup) -> F64 { F64(setup.eye.bearing) * tau / 360.0 }

fn eye_of(setup: Setup) -> Place {
  round_can(setup, bearing_of(setup), F64(setup.eye.distance * 10), F64(setup.eye.height * 10))
}

// A pinhole camera that's pointed at the middle of the can's base, where 560 units are its radius.
fn photographed(setup: Setup, place: Place) -> Vector {
  (eye, bearing) = (eye_of(setup), bearing_of(setup))
  gaze = round_can(setup, 0.0, 0.0, 0.0) - eye
  right = Place { x: bearing.cos(), y: -bearing.sin(), z: 0.0 }
  below = Place {
    x: right.y * gaze.z,
    y: -right.x * gaze.z,
    z: right.x * gaze.y - right.y * gaze.x,
  }

  ray = (place - eye) * (gaze.dot(gaze) / (place - eye).dot(gaze))
  Vector { x: ray.dot(right), y: ray.dot(below) / below.length() }
    * (1120.0 / F64(setup.can.diameter))
}

pub fn lowest(from: F64, to: F64, cost: fn(F64) -> F64) -> F64 {
  var low = from, high = to
  for _ in 0..50 {
    third = (high - low) / 3.0
    if cost(low + third) < cost(high - third) { high -= third } else { low += third }
  }

  low
}

// Where a bit of ink appears in the drawing's frame, and how many millimeters up the can that is.
pub data Sighting { place: Vector, height: F64 }

// Light takes the shortest path from the ink to the eye by way of the can, however tall that is.
pub fn sighting(setup: Setup, on_paper: Vector) -> Sighting {
  (eye, bearing, radius) = (eye_of(setup), bearing_of(setup), F64(setup.can.diameter) / 2.0)
  ink = Place { x: on_paper.x, y: on_paper.y, z: 0.0 }
  turn = (ink.x - F64(setup.can.x)).atan2(ink.y - F64(setup.can.y)) - bearing
  nearest = bearing + turn - tau * (turn / tau).round()
  angle = lowest(min(bearing, nearest), max(bearing, nearest), it => {
    path_length(ink, round_can(setup, it, radius, 0.0), Place { ..eye, z: 0.0 })
  })

  height = lowest(0.0, eye.z, it => path_length(ink, round_can(setup, angle, radius, it), eye))
  foot = photographed(setup, round_can(setup, bearing, radius, 0.0))
  glint = photographed(setup, round_can(setup, angle, radius, height))
  Sighting { place: Vector { x: 500.0, y: 1000.0 } + glint - foot, height }
}

fn path_length(from: Place, by_way_of: Place, to: Place) -> F64 {
  (by_way_of - from).length() + (to - by_way_of).length()
}

// The curves that a setter has drawn, in 300 pieces each, by de Casteljau's construction.
pub fn drawn_line(nodes: [Node]) -> List<Vector> {
  var line: List<Vector> = [nodes[0].at.vector()]
  for i in 1..nodes.size {
    spots = [nodes[i - 1].at, nodes[i - 1].after, nodes[i].before, nodes[i].at]
    for step in 1..=300 {
      var points = spots.map(spot => spot.vector())
      while points.size > 1 {
        points = List.filled_by(
          points.size - 1,
          j => points[j] + (points[j + 1] - points[j]) * (F64(step) / 300.0),
        )
      }

      line.push(points[0])
    }
  }

  line
}
