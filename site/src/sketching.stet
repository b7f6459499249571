// The drawing tools: what's selected, and what a press in the drawing does.
import ./rules/design { Design }
import ./rules/drawing { Drawing }
import ./rules/editing { NodeId }
import ./rules/picking
import ./rules/vector { Vector }
import ./workshop

pub type Selection = nothing | node(NodeId) | stroke(Int)

// Undo may have removed what this names, so it's read through the live values below.
var selection = Selection.nothing

live drawing = workshop.design.drawing

pub live selected_spot = if @selection is :node(id) {
  editing.node_at(@drawing, id)?.at
} else {
  none
}

pub live selected_stroke: Int? = match @selection {
  :node(id) if @selected_spot is not none => id.stroke
  :stroke(index) if index < @drawing.strokes.size => index
  else => none
}

pub live handles = @selected_spot.map(spot => picking.handles_at(@drawing, spot)) else []

pub fn deselect() { @selection = :nothing }

fn redraw(changed: Drawing) {
  workshop.apply(Design { ..workshop.design, drawing: changed })
}

// A fingertip is less exact than a mouse.
fn reach(event: PointerEvent) -> F64 {
  if event.touch { 55.0 } else { 32.0 }
}

pub fn press(event: PointerEvent, place: Vector) {
  if not workshop.can_grab(event) { return }
  target = picking.pick(@drawing, @handles, place, reach(event)) else return deselect()
  match target {
    :handle(handle) => workshop.grab(event, :handle(handle, is_alone: event.alt), place)
    :node(id) => {
      @selection = :node(id)
      workshop.grab(event, :node(id, is_alone: event.alt), place)
    }
    :curve(id, _) => {
      @selection = :stroke(id.stroke)
      workshop.grab(event, :figure(id.stroke), place)
    }
  }
}

pub fn add_node(event: PointerEvent, place: Vector) {
  some(:curve(id, share)) = picking.pick(@drawing, [], place, reach(event)) else return
  redraw(editing.split(@drawing, id, share) else return)
  @selection = :node(NodeId { ..id, node: id.node + 1 })
}

pub fn delete() {
  if @selected_spot is some(spot) {
    redraw(editing.remove_joint(@drawing, spot))
  } else if @selected_stroke is some(stroke) {
    redraw(editing.remove_stroke(@drawing, stroke))
  }

  deselect()
}

// The answer goes too, since the drawing no longer shows it.
pub fn clear() {
  workshop.apply(Design { ..workshop.design, drawing: Drawing { pen: @drawing.pen }, answer: "" })
  deselect()
}
