// A drag, from the press until now. Its effect is worked out afresh from the design as it was at
// the press, so nothing is lost by dragging against a limit and back, and it can be called off.
import ./arranging { TableGrip, rearranged }
import ./design { Design }
import ./vector { Vector }

pub type Grip = on_table(TableGrip)

// The trail is every place that the pointer has been, in the coordinates of the picture it's in.
pub data Gesture { pointer: Int, grip: Grip, trail: List<Vector> } where trail.size >= 1

pub fn Gesture.applied_to(self, design: Design) -> Design {
  (from, to) = (@trail[0], @trail[@trail.size - 1])
  match @grip {
    :on_table(grip) => Design { ..design, setup: rearranged(design.setup, grip, from, to) }
  }
}
