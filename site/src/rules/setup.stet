// The things on the table: a sheet, a can that stands on it, and the eye that looks at the can.
import json { Json }
import ./paper { Area, Paper, Point, per_mm }
import ./vector { Vector, down }

pub data Limits { least: Int, most: Int } where least <= most

pub fn Limits.has(self, value: Int) -> Bool { @least <= value <= @most }

pub fn Limits.nearest(self, value: Int) -> Int {
  claim @has(result)
  claim if @has(value) { result == value }

  value.clamp(@least, @most)
}

pub const can_diameters = Limits { least: 30, most: 120 }
pub const can_heights = Limits { least: 40, most: 240 }
pub const eye_distances = Limits { least: 20, most: 90 }
pub const eye_heights = Limits { least: 25, most: 90 }
pub const bearings = Limits { least: -180, most: 180 }

// All in millimeters. The middle of the can's base is at x and y on the sheet.
pub data Can { diameter: Int, height: Int, x: Int, y: Int }

// The distance is along the table from the middle of the can, and the height is above the table,
// both in centimeters. The bearing is in degrees round the can, from 0 at the bottom of the sheet
// to 90 at its right.
pub data Eye { distance: Int, height: Int, bearing: Int = 0 }

pub type Setup { pub readonly paper: Paper, pub readonly can: Can, pub readonly eye: Eye }
  where can_diameters.has(can.diameter)
    and can_heights.has(can.height)
    and eye_distances.has(eye.distance)
    and eye_heights.has(eye.height)
    and bearings.has(eye.bearing)
    and stands_within(can, paper.ink_area())

pub Setup is Json

// The whole outline of the can has to be printed, or nobody could tell where to stand it.
fn stands_within(can: Can, area: Area) -> Bool {
  across(area, can.diameter).has(can.x) and along(area, can.diameter).has(can.y)
}

fn across(area: Area, diameter: Int) -> Limits { middles(area.left, area.right, diameter) }
fn along(area: Area, diameter: Int) -> Limits { middles(area.top, area.bottom, diameter) }

// The whole millimeters at which a can's middle leaves it between two lines.
fn middles(from: Int, to: Int, diameter: Int) -> Limits {
  radius = diameter * per_mm / 2
  Limits { least: (from + radius).ceil_div(per_mm), most: (to - radius).floor_div(per_mm) }
}

// The possible setup that's nearest to the one asked for.
pub fn Setup.new(paper: Paper, can: Can, eye: Eye) -> Setup {
  claim result.paper == paper

  area = paper.ink_area()
  diameter = can_diameters.nearest(can.diameter)
  Setup {
    paper,
    can: Can {
      diameter,
      height: can_heights.nearest(can.height),
      x: across(area, diameter).nearest(can.x),
      y: along(area, diameter).nearest(can.y),
    },
    eye: Eye {
      distance: eye_distances.nearest(eye.distance),
      height: eye_heights.nearest(eye.height),
      bearing: bearings.nearest(eye.bearing),
    },
  }
}

// A drinks can on A4, seen by someone who leans back in a chair.
pub const usual = Setup(
  Paper {},
  Can { diameter: 66, height: 115, x: 148, y: 52 },
  Eye { distance: 45, height: 35 },
)

pub fn Setup.with_can(self, can: Can) -> Setup { Setup(@paper, can, @eye) }
pub fn Setup.with_eye(self, eye: Eye) -> Setup { Setup(@paper, @can, eye) }

// The can keeps its place in proportion, so one that was in the middle stays there.
pub fn Setup.with_paper(self, paper: Paper) -> Setup {
  x = in_proportion(@can.x, @paper.width(), paper.width())
  y = in_proportion(@can.y, @paper.height(), paper.height())
  Setup(paper, Can { ..@can, x, y }, @eye)
}

fn in_proportion(place: Int, old_side: Int, new_side: Int) -> Int {
  (place * new_side + old_side / 2) / old_side
}

pub fn Can.radius(self) -> F64 { F64(@diameter) / 2.0 }
pub fn Can.middle(self) -> Vector { Vector { x: F64(@x), y: F64(@y) } }

// Which way the eye is from the can, on the sheet.
pub fn Eye.direction(self) -> Vector { down.turned(F64(@bearing).to_radians()) }

pub proof fn can_stands_on_the_paper(setup: Setup) {
  spec radius = setup.can.diameter * per_mm / 2
  claim radius <= setup.can.x * per_mm <= setup.paper.width() - radius
  claim radius <= setup.can.y * per_mm <= setup.paper.height() - radius
}
