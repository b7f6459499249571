// Proves that `mirror.reflect` obeys the law of reflection, allowing for rounding.
import ./mirror { bounce, reflect }
import ./vector { Vector }

// A mirror sends a line to the mirror image of where it was going. Lengths are in millimeters, and
// the ranges hold every sight line that meets a can, which mirror.tests tries.
pub proof fn reflects_as_a_mirror(eye_distance: F64, eye_height: F64, radius: F64, aim: Vector) {
  require 200.0 <= eye_distance <= 900.0, 250.0 <= eye_height <= 900.0, 15.0 <= radius <= 60.0
  require aim.x.abs() <= 1000.0, -1000.0 <= aim.y <= 100.0

  spec eye = Vector { y: eye_distance }
  spec sight = aim - eye

  require eye.cross(sight.with_length(1.0)).abs() <= radius

  spec landing = reflect(eye_distance, eye_height, radius, aim)
  spec (hit, rest, onward) = (landing.hit, aim - landing.hit, landing.place - landing.hit)

  // The line meets the can on its surface, on the way to the aim, and on the side that faces it.
  claim (hit.dot(hit) - radius * radius).abs() <= 0.001
  claim rest.cross(sight).abs() <= 0.01
  claim hit.dot(sight) <= 0.01

  // It falls steadily, from the eye to the table.
  claim (landing.height * sight.length() - eye_height * rest.dot(sight.with_length(1.0))).abs()
    <= 0.01

  // It goes as far along the surface as it would have, and as far out as it would have gone in.
  claim if landing.height > 0.0 { (onward.cross(hit) - rest.cross(hit)).abs() <= 0.01 }
  claim if landing.height > 0.0 { (onward.dot(hit) + rest.dot(hit)).abs() <= 0.01 }

  spec (heading, length) = (sight.with_length(1.0), sight.length())
  spec to_can = run_to_can(eye, heading, radius)
  spec left = length - to_can
  has_length_one(sight)
  meets_the_can(eye_distance, heading, radius)
  prove identical(hit, eye + heading * to_can)
  goes_straight(eye_distance, aim, heading, length, to_can)
  keeps_its_course(sight, rest, hit, heading, length, left)
  falls_steadily(rest, heading, eye_height, length, left)
  leaves_at_an_equal_angle(heading, hit)
  lands_at_the_image(rest, hit, heading, bounce(heading, hit), left)
  prove if landing.height > 0.0 { left >= 0.0 }
}

spec fn run_to_can(eye: Vector, heading: Vector, radius: F64) -> F64 {
  miss = eye.cross(heading)
  -eye.dot(heading) - max(radius * radius - miss * miss, 0.0).sqrt()
}

spec fn is_within(vector: Vector, limit: F64) -> Bool {
  vector.x.abs() <= limit and vector.y.abs() <= limit
}

spec fn is_unit(vector: Vector) -> Bool {
  is_within(vector, 1.1) and (vector.dot(vector) - 1.0).abs() <= 1e-13
}

proof fn has_length_one(sight: Vector) {
  require sight.x.abs() <= 1000.0, -2000.0 <= sight.y <= -99.0
  claim 98.0 <= sight.length() <= 2300.0
  claim is_unit(sight.with_length(1.0))
  claim is_within(sight - sight.with_length(1.0) * sight.length(), 1e-10)
}

proof fn meets_the_can(eye_distance: F64, heading: Vector, radius: F64) {
  require 200.0 <= eye_distance <= 900.0, 15.0 <= radius <= 60.0, is_unit(heading)

  spec eye = Vector { y: eye_distance }

  require eye.cross(heading).abs() <= radius

  spec hit = eye + heading * run_to_can(eye, heading, radius)
  claim run_to_can(eye, heading, radius).abs() <= 1100.0
  claim (hit.dot(hit) - radius * radius).abs() <= 0.001
  claim hit.dot(heading) <= 1e-7
  claim is_within(hit, 100.0) and hit.length() >= 10.0

  spec miss = eye.cross(heading)
  spec half_chord = max(radius * radius - miss * miss, 0.0).sqrt()
  prove miss * miss <= radius * radius + 1e-9
  prove 0.0 <= half_chord <= 61.0
  prove (half_chord * half_chord + miss * miss - radius * radius).abs() <= 1e-8
  prove is_within(hit, 2200.0)
  prove (hit.dot(heading) + half_chord).abs() <= 1e-8
  prove (hit.cross(heading) - miss).abs() <= 1e-8
  by_pythagoras(hit, heading, half_chord, miss, radius)
}

proof fn by_pythagoras(hit: Vector, heading: Vector, half_chord: F64, miss: F64, radius: F64) {
  require is_within(hit, 2200.0), is_unit(heading), 15.0 <= radius <= 60.0
  require half_chord.abs() <= 61.0, miss.abs() <= 61.0
  require (half_chord * half_chord + miss * miss - radius * radius).abs() <= 1e-8
  require (hit.dot(heading) + half_chord).abs() <= 1e-8, (hit.cross(heading) - miss).abs() <= 1e-8
  claim (hit.dot(hit) - radius * radius).abs() <= 0.001

  spec (along, across) = (hit.dot(heading), hit.cross(heading))
  prove (along * along + across * across - hit.dot(hit) * heading.dot(heading)).abs() <= 1e-6
  prove (hit.dot(hit) * heading.dot(heading) - hit.dot(hit)).abs() <= 1e-5
  prove (along * along - half_chord * half_chord).abs() <= 1e-5
  prove (across * across - miss * miss).abs() <= 1e-5
}

proof fn goes_straight(eye_distance: F64, aim: Vector, heading: Vector, length: F64, to_can: F64) {
  require 200.0 <= eye_distance <= 900.0, is_within(aim, 1000.0), is_within(heading, 1.1)
  require 98.0 <= length <= 2300.0, to_can.abs() <= 1100.0

  spec eye = Vector { y: eye_distance }

  require is_within(aim - eye - heading * length, 1e-10)

  claim is_within(aim - (eye + heading * to_can) - heading * (length - to_can), 1e-9)
}

proof fn keeps_its_course(
  sight: Vector,
  rest: Vector,
  hit: Vector,
  heading: Vector,
  length: F64,
  left: F64,
) {
  require is_within(sight, 2000.0),
    is_within(rest, 1200.0),
    is_within(hit, 100.0),
    is_within(heading, 1.1)
  require 98.0 <= length <= 2300.0, left.abs() <= 3500.0, hit.dot(heading) <= 1e-7
  require is_within(sight - heading * length, 1e-10), is_within(rest - heading * left, 1e-9)
  claim rest.cross(sight).abs() <= 0.01
  claim hit.dot(sight) <= 0.01

  spec (slip, drift) = (sight - heading * length, rest - heading * left)
  prove (rest.cross(sight) - rest.cross(slip) - drift.cross(heading) * length).abs() <= 1e-5
  prove hit.dot(slip).abs() <= 1e-5 and hit.dot(heading) * length <= 0.001
}

proof fn falls_steadily(rest: Vector, heading: Vector, eye_height: F64, length: F64, left: F64) {
  require is_within(rest, 1200.0), is_unit(heading), is_within(rest - heading * left, 1e-9)
  require 250.0 <= eye_height <= 900.0, 98.0 <= length <= 2300.0, left.abs() <= 3500.0
  claim (eye_height * left / length * length - eye_height * rest.dot(heading)).abs() <= 0.01

  spec drift = rest - heading * left
  prove (rest.dot(heading) - drift.dot(heading) - left * heading.dot(heading)).abs() <= 1e-9
  prove drift.dot(heading).abs() <= 1e-8 and (left * heading.dot(heading) - left).abs() <= 1e-8
  prove (rest.dot(heading) - left).abs() <= 1e-7
  prove (eye_height * left / length * length - eye_height * left).abs() <= 1e-6
  prove (eye_height * rest.dot(heading) - eye_height * left).abs() <= 0.001
}

proof fn leaves_at_an_equal_angle(heading: Vector, hit: Vector) {
  require is_within(heading, 1.1), is_within(hit, 100.0), hit.length() >= 10.0
  claim is_within(bounce(heading, hit), 10.0)
  claim (bounce(heading, hit).dot(hit) + heading.dot(hit)).abs() <= 1e-7
  claim (bounce(heading, hit).cross(hit) - heading.cross(hit)).abs() <= 1e-7
}

proof fn lands_at_the_image(
  rest: Vector,
  hit: Vector,
  heading: Vector,
  bounced: Vector,
  left: F64,
) {
  require is_within(rest, 1200.0),
    is_within(hit, 100.0),
    is_within(heading, 1.1),
    is_within(bounced, 10.0)
  require left.abs() <= 3500.0, is_within(rest - heading * left, 1e-9)
  require (bounced.dot(hit) + heading.dot(hit)).abs() <= 1e-7
  require (bounced.cross(hit) - heading.cross(hit)).abs() <= 1e-7

  spec onward = hit + bounced * left - hit
  claim (onward.cross(hit) - rest.cross(hit)).abs() <= 0.01
  claim (onward.dot(hit) + rest.dot(hit)).abs() <= 0.01

  spec drift = rest - heading * left
  spec (along, across) =
    (bounced.cross(hit) - heading.cross(hit), bounced.dot(hit) + heading.dot(hit))
  prove (onward.cross(hit) - rest.cross(hit) - along * left + drift.cross(hit)).abs() <= 1e-5
  prove (along * left).abs() <= 0.001 and drift.cross(hit).abs() <= 1e-5
  prove (onward.dot(hit) + rest.dot(hit) - across * left - drift.dot(hit)).abs() <= 1e-5
  prove (across * left).abs() <= 0.001 and drift.dot(hit).abs() <= 1e-5
}
