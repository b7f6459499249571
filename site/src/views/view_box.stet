// The part of a plane that an <svg> shows.
import ../rules/vector { Vector }

pub data ViewBox { corner: Vector, size: Vector }

// The smallest box of some shape that shows everything between two corners, with that in its
// middle.
pub fn ViewBox.around(from: Vector, to: Vector, aspect: F64) -> ViewBox {
  width = max(to.x - from.x, (to.y - from.y) * aspect)
  size = Vector { x: width, y: width / aspect }
  ViewBox { corner: from.toward(to, 0.5) - size / 2.0, size }
}

pub fn ViewBox.attribute(self) -> Text { "{@corner.x} {@corner.y} {@size.x} {@size.y}" }

// Where the pointer is. The <svg> has to have the box's shape, so only its width is set in CSS.
pub fn ViewBox.pointed_at(self, event: PointerEvent) -> Vector {
  @corner + Vector { x: event.x, y: event.y } * (@size.x / event.width)
}

pub fn ViewBox.nearest_inside(self, place: Vector) -> Vector {
  Vector {
    x: place.x.clamp(@corner.x, @corner.x + @size.x),
    y: place.y.clamp(@corner.y, @corner.y + @size.y),
  }
}

expect ViewBox.around(Vector {}, Vector { x: 10.0, y: 10.0 }, 2.0).attribute() == "-5 0 20 10"
