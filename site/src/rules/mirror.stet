// Reflection in the can, in both directions. Places are as camera.stet describes.
//
// An upright cylinder turns a sight line sideways, but doesn't change how fast it falls. So the
// reflection is worked out from above, and its height follows from the distance that's been
// covered.
import math { pi }
import ./camera { Camera }
import ./vector { Vector, down }

// Where a sight line comes down, and where and how high it met the can. A height below zero means
// that the line passed under the can's foot.
pub data Landing { place: Vector, hit: Vector, height: F64 }

// Follows the sight line through a place in the picture, off the can and down to the table.
pub fn follow(camera: Camera, place: Vector) -> Landing {
  claim identical(
    result,
    reflect(camera.distance(), camera.height(), camera.can.radius(), camera.aim(place)),
  )

  reflect(camera.distance(), camera.height(), camera.can.radius(), camera.aim(place))
}

// `aim` is where the line would come down if the can weren't there.
pub fn reflect(eye_distance: F64, eye_height: F64, radius: F64, aim: Vector) -> Landing {
  eye = Vector { y: eye_distance }
  sight = aim - eye
  heading = sight.with_length(1.0)
  miss = eye.cross(heading)
  to_can = -eye.dot(heading) - max(radius * radius - miss * miss, 0.0).sqrt()
  hit = eye + heading * to_can
  left_to_go = sight.length() - to_can
  height = eye_height * left_to_go / sight.length()

  // No ink can be seen there. Tucking it under the can keeps its stroke in one piece, and keeps it
  // out of the rest of the reflection.
  if left_to_go < 0.0 {
    return Landing { place: hit.with_length(radius * radius / (radius - left_to_go)), hit, height }
  }

  Landing { place: hit + bounce(heading, hit) * left_to_go, hit, height }
}

// Which way a line goes on after it meets the can at `hit`.
pub fn bounce(heading: Vector, hit: Vector) -> Vector {
  normal = hit.with_length(1.0)
  heading - normal * (2.0 * heading.dot(normal))
}

// A place on the table, by its distance from the can's middle and its angle from the eye's side.
pub data Polar { distance: F64, angle: F64 }

pub fn Polar.of(place: Vector) -> Polar {
  Polar { distance: place.length(), angle: down.angle_to(place) }
}

// Where a place on the table appears on the can, and how high up. One that's under or behind the
// can has no reflection, and is put on the can's edge with `is_seen` false.
pub data Glint { place: Vector, height: F64, is_seen: Bool }

pub fn glint(camera: Camera, source: Polar) -> Glint {
  radius = camera.can.radius()
  distance = max(source.distance, radius)
  (eye_ratio, source_ratio) = (radius / camera.distance(), radius / distance)
  widest = angle_between_ends(pi / 2.0, eye_ratio, source_ratio)
  is_behind = source.angle.abs() >= widest
  tilt = if is_behind { pi / 2.0 } else { incidence(source.angle.abs(), eye_ratio, source_ratio) }

  from_eye = leg_length(tilt, radius, camera.distance())
  from_source = leg_length(tilt, radius, distance)
  height = camera.height() * from_source / (from_eye + from_source)
  place = (down * radius).turned(leg_angle(tilt, eye_ratio).copysign(source.angle))
  Glint {
    place: camera.project(place, height),
    height,
    is_seen: not is_behind and source.distance >= radius and height <= F64(camera.can.height),
  }
}

// A ray leaves the can at an angle of incidence. This is how far round the can it has gone when
// the can's radius is `ratio` times its distance from the middle.
fn leg_angle(incidence: F64, ratio: F64) -> F64 { incidence - (ratio * incidence.sin()).asin() }

fn leg_length(incidence: F64, radius: F64, distance: F64) -> F64 {
  offset = radius * incidence.sin()
  max((distance * distance - offset * offset).sqrt() - radius * incidence.cos(), 0.0)
}

fn angle_between_ends(incidence: F64, eye_ratio: F64, source_ratio: F64) -> F64 {
  leg_angle(incidence, eye_ratio) + leg_angle(incidence, source_ratio)
}

// This is Alhazen's problem, which has no short formula. The angle between the ends is a convex
// function of the incidence, so Newton's method closes in on the answer from any guess above it.
fn incidence(angle: F64, eye_ratio: F64, source_ratio: F64) -> F64 {
  var guess = min(angle / (2.0 - eye_ratio - source_ratio), pi / 2.0)
  for _ in 0..20 {
    excess = angle_between_ends(guess, eye_ratio, source_ratio) - angle
    if excess < 1e-7 { break }
    guess -= excess / (leg_slope(guess, eye_ratio) + leg_slope(guess, source_ratio))
  }

  guess
}

fn leg_slope(incidence: F64, ratio: F64) -> F64 {
  offset = ratio * incidence.sin()
  1.0 - ratio * incidence.cos() / max(1.0 - offset * offset, 1e-18).sqrt()
}
