// Perspective: where things on the table appear to an eye that looks at the foot of the can.
//
// Places on the table are in millimeters from the middle of the can's base, with x to the eye's
// right and y toward the eye. Places in the picture are in the units of the drawing's frame. The
// frame is a little narrower than the can, and its bottom touches the front of the can's foot, so
// a drawing grows and shrinks with the can.
import ./drawing { frame_size }
import ./setup { Can, Eye }
import ./vector { Vector }

// The can's radius in the picture. This leaves room for the widest pen at the frame's very edge.
pub const can_radius_in_picture = 560.0

pub const picture_middle = F64(frame_size) / 2.0

pub type Camera { pub readonly can: Can, pub readonly eye: Eye, range: F64, foot_rise: F64 }

pub fn Camera.new(can: Can, eye: Eye) -> Camera {
  range = 10.0 * F64(eye.distance).hypot(F64(eye.height))
  unshifted = Camera { can, eye, range, foot_rise: 0.0 }
  Camera { ..unshifted, foot_rise: unshifted.on_plane(Vector { y: can.radius() }, 0.0).y }
}

pub fn Camera.distance(self) -> F64 { 10.0 * F64(@eye.distance) }
pub fn Camera.height(self) -> F64 { 10.0 * F64(@eye.height) }

// The sine and cosine of the angle at which the eye looks down.
fn Camera.slope(self) -> (F64, F64) { (@height() / @range, @distance() / @range) }

fn Camera.units_per_mm(self) -> F64 { can_radius_in_picture / @can.radius() }

pub fn Camera.from_paper(self, place: Vector) -> Vector {
  (place - @can.middle()).turned(-F64(@eye.bearing).to_radians())
}

pub fn Camera.to_paper(self, place: Vector) -> Vector {
  place.turned(F64(@eye.bearing).to_radians()) + @can.middle()
}

// Where the sight line to a point crosses the picture plane, which is square to the eye's gaze and
// passes through the middle of the can's base. Here y is up.
fn Camera.on_plane(self, place: Vector, height: F64) -> Vector {
  (sine, cosine) = @slope()

  // Anything that's beside or behind the eye is sent far out of the picture.
  depth = max(@range - place.y * cosine - height * sine, 10.0)
  Vector { x: place.x, y: height * cosine - place.y * sine } * (@range / depth)
}

// Where a point that's at some height above a place on the table is in the picture.
pub fn Camera.project(self, place: Vector, height: F64) -> Vector {
  seen = @on_plane(place, height)
  Vector {
    x: picture_middle + seen.x * @units_per_mm(),
    y: F64(frame_size) - (seen.y - @foot_rise) * @units_per_mm(),
  }
}

// Where the sight line through a place in the picture would meet the table if the can weren't
// there. The frame is always below the horizon, so there's an answer for any place in or near it.
pub fn Camera.aim(self, place: Vector) -> Vector {
  (sine, cosine) = @slope()
  across = (place.x - picture_middle) / @units_per_mm()
  rise = (F64(frame_size) - place.y) / @units_per_mm() + @foot_rise
  reach = @height() / (@height() - rise * cosine)
  Vector { y: @distance() }.toward(Vector { x: across, y: -rise * sine }, reach)
}

// Half of the angle, round the can, of the side that the eye can see.
pub fn Camera.half_view(self) -> F64 { (@can.radius() / @distance()).acos() }
