// The drawing tools: what's selected, and what a press in the drawing does.
import widgets/toasts
import ./rules/design { Design, strokes_in }
import ./rules/drawing { Drawing, Spot, max_nodes, max_strokes }
import ./rules/editing { NodeId }
import ./rules/pen
import ./rules/picking
import ./rules/vector { Vector }
import ./workshop

const double_click_ms = 500.0

pub table Tool | label: Str | hint: Str {
  reshape      | "Reshape"  | "Drag a point or a stroke. Click a point for its handles."
  pen          | "Pen"      | "Click for a corner, or drag for a curve."
  freehand     | "Freehand" | "Draw a stroke, and it's smoothed into curves."
}

pub var tool = Tool.reshape

pub type Selection = nothing | node(NodeId) | stroke(Int)

// Undo may have removed what this names, so it's read through the live values below.
var selection = Selection.nothing

// The press or release that has just ended the pen's stroke, which may be half of a double click.
var ending_click: PointerEvent? = none

// Otherwise the pen would carry on whichever stroke now has its stroke's number.
task forget_renumbered {
  restart on workshop.renumberings

  deselect()
}

live drawing = workshop.drawing

// The stroke that the pen is in the middle of.
pub live open_stroke: Int? = if @tool == :pen { @selected_stroke } else { none }

pub live selected_node: NodeId? = match (@selection, @open_stroke) {
  (_, some(stroke)) => NodeId { stroke, node: @drawing.strokes[stroke].nodes.size - 1 }
  (:node(id), none) if editing.node_at(@drawing, id) is not none => id
  else => none
}

pub live selected_spot = @selected_node.map(id => @drawing.strokes[id.stroke].nodes[id.node].at)

pub live selected_stroke: Int? = match @selection {
  :node(id) if editing.node_at(@drawing, id) is not none => id.stroke
  :stroke(index) if index < @drawing.strokes.size => index
  else => none
}

pub live handles = @selected_spot.map(spot => picking.handles_at(@drawing, spot)) else []

fn select(chosen: Selection) {
  @selection = chosen
  @ending_click = none
}

pub fn deselect() { select(:nothing) }

fn end_stroke(click: PointerEvent) {
  deselect()
  @ending_click = click
}

pub fn choose(chosen: Tool) {
  workshop.call_off()
  deselect()
  @tool = chosen
}

fn redraw(changed: Drawing) {
  workshop.apply(workshop.design.with_drawing(workshop.current, changed))
}

// A fingertip is less exact than a mouse.
fn reach(event: PointerEvent) -> F64 {
  if event.touch { 55.0 } else { 32.0 }
}

pub fn press(event: PointerEvent, place: Vector) {
  if not workshop.can_grab(event) { return }
  match @tool {
    :reshape => press_to_reshape(event, place)
    :pen => press_with_pen(event, place)
    :freehand => if check_room(none) { workshop.grab(event, :freehand, place) }
  }
}

fn check_room(stroke: Int?) -> Bool {
  drawings = workshop.design.drawings
  is_full = stroke is none and strokes_in(drawings) >= max_strokes
  if not is_full and pen.has_room(@drawing, stroke) { return true }
  toasts.show(
    if stroke is not none {
      "A stroke can have {max_nodes} points at most."
    } else if drawings.size == 1 {
      "A drawing can have {max_strokes} strokes at most."
    } else {
      "The sheets can have {max_strokes} strokes at most, between them."
    }
  )
  false
}

fn press_with_pen(event: PointerEvent, place: Vector) {
  stroke = @open_stroke

  // If the first click of two has ended a stroke, the second doesn't begin another.
  if @ending_click is some(first) and is_double_click(first, event) { return }

  // Pressing the last node again ends the stroke, so a double click does.
  if picking.snap(@drawing, place) == @selected_spot { return end_stroke(event) }

  if not check_room(stroke) { return }
  select(:stroke(stroke else @drawing.strokes.size))
  workshop.grab(event, :new_node(stroke), place)
}

// The browser counts no clicks for a press, and only reports a double tap once it's over.
fn is_double_click(first: PointerEvent, second: PointerEvent) -> Bool {
  moved = Vector { x: second.client_x - first.client_x, y: second.client_y - first.client_y }
  leeway = if second.touch { 25.0 } else { 10.0 }
  second.time_stamp - first.time_stamp <= double_click_ms and moved.length() <= leeway
}

// A stroke that has come back to its start is finished.
pub fn finish_drag(release: PointerEvent) {
  nodes = @drawing.strokes[@open_stroke else return].nodes
  if nodes.size > 1 and nodes[0].at == nodes[nodes.size - 1].at { end_stroke(release) }
}

fn press_to_reshape(event: PointerEvent, place: Vector) {
  target = picking.pick(@drawing, @handles, place, reach(event)) else return deselect()
  match target {
    :handle(handle) => workshop.grab(event, :handle(handle, is_alone: event.alt), place)
    :node(id) => {
      select(:node(id))
      workshop.grab(event, :node(id, is_alone: event.alt), place)
    }
    :curve(id, _) => {
      select(:stroke(id.stroke))
      workshop.grab(event, :figure(id.stroke), place)
    }
  }
}

pub fn add_node(event: PointerEvent, place: Vector) {
  if @tool != :reshape { return }
  some(:curve(id, share)) = picking.pick(@drawing, [], place, reach(event)) else return
  if not check_room(id.stroke) { return }
  redraw(editing.split(@drawing, id, share))
  select(:node(NodeId { ..id, node: id.node + 1 }))
}

// Goes through the spots that have nodes, in the order in which they were drawn.
pub fn select_next(step: Int) {
  spot = @selected_spot
  choose(:reshape)
  ids = picking.one_node_per_spot(@drawing)
  if ids.is_empty() { return }
  current = ids.find_where(id => editing.node_at(@drawing, id)?.at == spot)
  select(:node(ids[(current.map(index => index + step) else min(step, 0)).floor_mod(ids.size)]))
}

pub fn nudge(offset: Vector) {
  workshop.call_off()
  if @selected_spot is some(spot) {
    redraw(editing.move_joint(@drawing, spot, Spot.nearest(spot.vector() + offset)))
  } else if @selected_stroke is some(stroke) {
    redraw(editing.move_figure(@drawing, stroke, offset))
  }
}

pub fn delete() {
  workshop.call_off()
  if @selected_spot is some(spot) {
    redraw(editing.remove_joint(@drawing, spot))
  } else if @selected_stroke is some(stroke) {
    redraw(editing.remove_stroke(@drawing, stroke))
  }

  deselect()
}

// The answer goes too, once there's no sheet left that could show some of it.
pub fn clear() {
  cleared = workshop.design.with_drawing(workshop.current, @drawing.blanked())
  workshop.apply(
    if strokes_in(cleared.drawings) == 0 { Design { ..cleared, answer: "" } } else { cleared }
  )
  deselect()
}
