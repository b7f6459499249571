// The text of SVG paths.
import ../rules/marks { Mark }
import ../rules/vector { Vector }
import ../rules/warp { Speck }

pub fn line(points: [Vector]) -> Text {
  var path = ""
  for i, point in points {
    path.add("{if i == 0 { "M" } else { "L" }}{point.x.round_to(2)} {point.y.round_to(2)}")
  }

  // A path with no length isn't drawn, even with round ends, unless it's closed.
  if points.size == 1 { path + "Z" } else { path }
}

pub fn ring(points: [Vector]) -> Text {
  if points.size > 1 { line(points) + "Z" } else { "" }
}

pub fn on_paper(specks: [Speck]) -> List<Vector> { specks.map(speck => speck.at.in_mm()) }

// `place` says where a speck is in the picture that the marks are drawn on.
pub fn of_marks(marks: [Mark], place: fn(Speck) -> Vector) -> Text {
  marks.map(mark => line([place(mark.before), place(mark.speck), place(mark.after)])).join("")
}

expect line([Vector { x: 1.0, y: 2.506 }, Vector { x: -3.0 }]) == "M1 2.51L-3 0"
expect ring([Vector {}, Vector { x: 1.0 }, Vector { y: 1.0 }]) == "M0 0L1 0L0 1Z"
