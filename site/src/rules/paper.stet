// Sheets of paper, and places on them.
import json { Json }
import ./vector { Vector }

// Lengths on paper are whole hundredths of a millimeter, so that claims about them are exact.
pub const per_mm = 100

// A hundred meters, which is far beyond any sheet.
const farthest = 10_000_000

pub type Length = Int where -farthest <= it <= farthest

// A place on the table, measured from the sheet's top left corner.
pub data Point { x: Length, y: Length }

pub fn Point.from_mm(place: Vector) -> Point {
  scaled = place * F64(per_mm)
  Point {
    x: scaled.x.round().to_int_clamped(-farthest, farthest),
    y: scaled.y.round().to_int_clamped(-farthest, farthest),
  }
}

pub fn Point.in_mm(self) -> Vector { Vector { x: mm(@x), y: mm(@y) } }

pub fn mm(length: Int) -> F64 { F64(length) / F64(per_mm) }

pub data Area { left: Length, top: Length, right: Length, bottom: Length }

pub fn Area.has(self, point: Point) -> Bool {
  @left <= point.x <= @right and @top <= point.y <= @bottom
}

pub fn Area.nearest(self, point: Point) -> Point {
  Point { x: max(@left, min(point.x, @right)), y: max(@top, min(point.y, @bottom)) }
}

// The top left and bottom right corners.
pub fn Area.corners_in_mm(self) -> (Vector, Vector) {
  (Point { x: @left, y: @top }.in_mm(), Point { x: @right, y: @bottom }.in_mm())
}

// How many millimeters it is from a place in the area to its edge, along a heading of length 1.
pub fn Area.run_to_edge(self, start: Vector, heading: Vector) -> F64 {
  (from, to) = @corners_in_mm()
  min(run(start.x, heading.x, from.x, to.x), run(start.y, heading.y, from.y, to.y))
}

fn run(start: F64, speed: F64, low: F64, high: F64) -> F64 {
  max(if speed > 0.0 { high - start } else { start - low }, 1e-6) / max(speed.abs(), 1e-12)
}

pub table Format | label: Str | short_side: Length | long_side: Length {
  a4             | "A4"       | 21000              | 29700
  a3             | "A3"       | 29700              | 42000
  letter         | "Letter"   | 21590              | 27940
  tabloid        | "Tabloid"  | 27940              | 43180
}

pub data Paper { format: Format = :a4, is_landscape: Bool = true }
pub Paper is Json

// Office printers can't reach the edge of a sheet.
pub const margin = 8 * per_mm

// The strip above the bottom margin that's kept for the title and the ruler.
pub const footer = 12 * per_mm

pub fn Paper.width(self) -> Length {
  if @is_landscape { @format.long_side } else { @format.short_side }
}

pub fn Paper.height(self) -> Length {
  if @is_landscape { @format.short_side } else { @format.long_side }
}

pub fn Paper.whole(self) -> Area { Area { left: 0, top: 0, right: @width(), bottom: @height() } }

// Where the curves may be printed.
pub fn Paper.ink_area(self) -> Area {
  Area { left: margin, top: margin, right: @width() - margin, bottom: @height() - margin - footer }
}

expect Paper {}.ink_area() == Area { left: 800, top: 800, right: 28900, bottom: 19000 }
expect Paper { format: :letter, is_landscape: false }.whole().bottom == 11 * 2540
expect Point.from_mm(Vector { x: 1.236, y: -2.0 }) == Point { x: 124, y: -200 }
