// What an eye sees of a printed sheet with the can standing on it. The eye needn't be the one that
// the sheet was made for, since this works from the ink on the paper and not from the drawing.
import math { tau }
import ./camera { Camera }
import ./mirror { Polar }
import ./paper { Area, Point }
import ./vector { Vector, down }
import ./warp { Speck }

// How many pieces a curved edge of the can is drawn in.
const steps = 96

// The eye's side of the can, from its foot to its top.
pub fn can_side(camera: Camera) -> List<Vector> { band(camera, _ => F64(camera.can.height)) }

// A circle that's centered on the can's axis, such as its lid.
pub fn disc(camera: Camera, radius: F64, height: F64) -> List<Vector> {
  List.filled_by(steps, i => camera.project((down * radius).turned(tau * share(i)), height))
}

// The part of the can in which an area of the paper is reflected. The area has to contain the can.
pub fn reflected_area(camera: Camera, area: Area) -> List<Vector> {
  band(camera, place => min(height_of_edge(camera, place, area), F64(camera.can.height)))
}

// A band round the eye's side of the can, from its foot up to some height at each place.
fn band(camera: Camera, height_at: fn(Vector) -> F64) -> List<Vector> {
  front = down * camera.can.radius()
  foot = List.filled_by(steps + 1, i => front.turned(camera.half_view() * (2.0 * share(i) - 1.0)))
  foot.map(place => camera.project(place, 0.0))
    + foot.reversed().map(place => camera.project(place, height_at(place)))
}

fn share(step: Int) -> F64 { F64(step) / F64(steps) }

// How high above a place on the can's foot the edge of an area appears.
fn height_of_edge(camera: Camera, place: Vector, area: Area) -> F64 {
  sight = place - Vector { y: camera.distance() }
  start = camera.to_paper(place)
  heading = camera.to_paper(place + mirror.bounce(sight.with_length(1.0), place)) - start
  to_edge = area.run_to_edge(start, heading)
  camera.height() * to_edge / (sight.length() + to_edge)
}

// An area of the paper, seen directly. Its sides have many points, since some may be out of view.
pub fn flat_area(camera: Camera, area: Area) -> List<Vector> {
  (from, to) = area.corners_in_mm()
  corners = [from, Vector { x: to.x, y: from.y }, to, Vector { x: from.x, y: to.y }]
  List.filled_by(4 * 8, i => {
    on_table(camera, corners[i / 8].toward(corners[(i / 8 + 1) % 4], F64(i % 8) / 8.0))
  })
}

// A loop of ink, seen directly. What's outside the area isn't printed.
pub fn flat_ink(camera: Camera, edge: [Speck], area: Area) -> List<Vector> {
  edge.map(speck => on_table(camera, area.nearest(speck.at).in_mm()))
}

fn on_table(camera: Camera, place: Vector) -> Vector {
  camera.project(camera.from_paper(place), 0.0)
}

// The reflections of a loop of ink. One that passes behind the can shows at both of its edges.
pub fn reflected_ink(camera: Camera, edge: [Speck]) -> List<List<Vector>> {
  sources = unwound(edge.map(speck => polar(camera, speck.at)))
  var images = List<List<Vector>>()
  for turn in [0.0, tau, -tau] {
    if sources.all(source => (source.angle + turn).abs() > tau / 2.0) { continue }
    turned = sources.map(source => Polar { ..source, angle: source.angle + turn })
    images.push(turned.map(source => mirror.glint(camera, source).place))
  }

  images
}

pub fn polar(camera: Camera, point: Point) -> Polar { Polar.of(camera.from_paper(point.in_mm())) }

// Lets the angles run on past the back of the can, where they would jump by a whole turn and draw a
// bar across the reflection.
fn unwound(take sources: List<Polar>) -> List<Polar> {
  for i in 1..sources.size {
    sources[i].angle -= tau * ((sources[i].angle - sources[i - 1].angle) / tau).round()
  }

  sources
}
