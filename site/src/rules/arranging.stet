// What dragging does to the can and the eye.
import ./setup { Can, Eye, Setup }
import ./vector { Vector, down }

// The first three are dragged on the sheet, seen from above. The others are dragged in the view
// from the side, where x runs from the can toward the eye. Both are measured in millimeters.
pub type TableGrip = can_place | can_rim | eye_bearing | can_corner | eye_place

// Near a quarter turn, the eye's bearing snaps to it.
const snap_degrees = 3

pub fn rearranged(setup: Setup, grip: TableGrip, from: Vector, to: Vector) -> Setup {
  (can, eye, moved) = (setup.can, setup.eye, to - from)
  match grip {
    :can_place => setup.with_can(Can { ..can, x: plus(can.x, moved.x), y: plus(can.y, moved.y) })
    :can_rim => {
      growth = to.distance_to(can.middle()) - from.distance_to(can.middle())
      setup.with_can(Can { ..can, diameter: plus(can.diameter, 2.0 * growth) })
    }
    :eye_bearing => {
      turn = (from - can.middle()).angle_to(to - can.middle())
      bearing = plus(0, down.angle_to(eye.direction().turned(turn)).to_degrees())
      setup.with_eye(Eye {
        ..eye,
        bearing: if turn == 0.0 { eye.bearing } else { snapped(bearing) },
      })
    }
    :can_corner => setup.with_can(Can {
      ..can,
      diameter: plus(can.diameter, 2.0 * moved.x),
      height: plus(can.height, -moved.y),
    })
    :eye_place => setup.with_eye(Eye {
      ..eye,
      distance: plus(eye.distance, moved.x / 10.0),
      height: plus(eye.height, -moved.y / 10.0),
    })
  }
}

fn plus(whole: Int, change: F64) -> Int { whole + change.round().to_int_clamped(-9999, 9999) }

fn snapped(bearing: Int) -> Int {
  quarter = (bearing + 45).floor_div(90) * 90
  if (bearing - quarter).abs() <= snap_degrees { quarter } else { bearing }
}

expect [-177, -86, -3, 4, 88].map(snapped) == [-180, -86, 0, 4, 90]
