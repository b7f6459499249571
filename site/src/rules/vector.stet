// A position or a direction in a plane. As on a screen, y points down.
pub data Vector { x: F64 = 0.0, y: F64 = 0.0 }
pub Vector is vector

pub fn Vector.dot(self, other: Vector) -> F64 { @x * other.x + @y * other.y }
pub fn Vector.cross(self, other: Vector) -> F64 { @x * other.y - @y * other.x }
pub fn Vector.length(self) -> F64 { @dot(self).sqrt() }
pub fn Vector.distance_to(self, other: Vector) -> F64 { (other - self).length() }
pub fn Vector.toward(self, other: Vector, share: F64) -> Vector { self + (other - self) * share }

// The same direction at another length. A vector of zero has no direction, and stays zero.
pub fn Vector.with_length(self, length: F64) -> Vector {
  if @length() == 0.0 { self } else { self * (length / @length()) }
}

// Turns counterclockwise on a screen, by an angle in radians.
pub fn Vector.turned(self, angle: F64) -> Vector {
  (sine, cosine) = (angle.sin(), angle.cos())
  Vector { x: @x * cosine + @y * sine, y: @y * cosine - @x * sine }
}

// How far `turned` would have to turn this to point the same way as `other`, from -pi to pi.
pub fn Vector.angle_to(self, other: Vector) -> F64 { other.cross(self).atan2(@dot(other)) }

pub fn Vector.distance_to_segment(self, from: Vector, to: Vector) -> F64 {
  along = to - from
  if along.length() == 0.0 { return @distance_to(from) }
  share = ((self - from).dot(along) / along.dot(along)).clamp(0.0, 1.0)
  @distance_to(from.toward(to, share))
}

pub const down = Vector { y: 1.0 }

expect down.turned(90.0.to_radians()).distance_to(Vector { x: 1.0 }) < 1e-9
expect down.angle_to(Vector { x: 5.0 }).to_degrees().is_near(90.0, 1e-9)
expect Vector { x: 3.0, y: 4.0 }.distance_to_segment(Vector {}, Vector { x: 9.0 }) == 4.0
expect Vector { x: -3.0, y: 4.0 }.distance_to_segment(Vector {}, Vector { x: 9.0 }) == 5.0
