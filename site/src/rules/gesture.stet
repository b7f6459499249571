// A drag, from the press until now. Its effect is worked out afresh from the design as it was at
// the press, so nothing is lost by dragging against a limit and back, and it can be called off.
import ./arranging { TableGrip, rearranged }
import ./design { Design }
import ./drawing { Drawing, Spot, keeps_joins }
import ./editing { NodeId }
import ./pen
import ./picking { Handle, snap }
import ./vector { Vector }

// A hand wobbles during a click. In the drawing, a drag has to go this far before it counts.
const wobble = 8.0

// `is_alone` leaves the other nodes of a join, or the other handle of a node, where they are.
pub type Grip =
  | on_table(TableGrip)
  | node(NodeId, is_alone: Bool)
  | handle(Handle, is_alone: Bool)
  | figure(stroke: Int)
  | new_node(stroke: Int?)
  | freehand

// The trail is every place that the pointer has been, in the coordinates of the picture it's in.
pub data Gesture { pointer: Int, grip: Grip, trail: List<Vector> } where trail.size >= 1

fn Gesture.start(self) -> Vector { @trail[0] }
fn Gesture.end(self) -> Vector { @trail[@trail.size - 1] }
fn Gesture.is_click(self) -> Bool { @trail.all(place => place.distance_to(@start()) < wobble) }

pub fn Gesture.applied_to(self, design: Design, sheet: Int) -> Design {
  require 0 <= sheet < design.drawings.size

  // Only a node that's dragged alone, with Alt, comes away from its join.
  claim @grip is :node(_, true) or keeps_joins(design.drawings[sheet], result.drawings[sheet])

  // No drag changes a clue, or another sheet's drawing.
  claim result.clues == design.clues
  claim result.drawings.size == design.drawings.size
  claim every i, drawing in design.drawings { i == sheet or result.drawings[i] == drawing }

  if @grip is :on_table(grip) {
    return Design { ..design, setup: rearranged(design.setup, grip, @start(), @end()) }
  }

  design.with_drawing(sheet, @redrawn(design.drawings[sheet]))
}

fn Gesture.redrawn(self, drawing: Drawing) -> Drawing {
  moved = @end() - @start()
  match @grip {
    :on_table(_) => drawing
    :new_node(stroke) =>
      pen.add_node(drawing, stroke, @start(), if @is_click() { Vector {} } else { moved })
    :freehand => pen.add_freehand(drawing, if @is_click() { @trail[..1] } else { @trail[..] })
    _ if @is_click() => drawing
    :node(id, is_alone) => {
      from = drawing.strokes[id.stroke].nodes[id.node].at
      to = snap(drawing, from.vector() + moved, except: from)
      if is_alone { editing.detach(drawing, id, to) } else { editing.move_joint(drawing, from, to) }
    }
    :handle(handle, is_alone) => editing.move_handle(
      drawing,
      handle.id,
      handle.side,
      Spot.nearest(handle.place + moved),
      is_alone,
    )
    :figure(stroke) => editing.move_figure(drawing, stroke, moved)
  }
}
