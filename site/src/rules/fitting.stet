// Looks for the least change that clears every sheet's marks.
import ./design { Design }
import ./drawing { Drawing, frame_size, keeps_joins, thickest_pen, thinnest_pen }
import ./marks { is_clean, strokes_with }
import ./setup { Can, Setup }
import ./vector { Vector }
import ./warp { warp }

// Moves the can, and shrinks or moves the drawings if that isn't enough. The paper, the can's size
// and the eye are real things that the setter has measured, so those are left alone.
pub fn fit(design: Design) -> Design? {
  claim if result is some(fitted) {
    every drawing in fitted.drawings { is_clean(warp(drawing, fitted.setup)) }
  }

  claim if result is some(fitted) {
    fitted.drawings.size == design.drawings.size and every i, drawing in design.drawings {
      keeps_joins(drawing, fitted.drawings[i])
        and fitted.drawings[i].strokes.size == drawing.strokes.size
    }
  }

  claim if result is some(fitted) {
    fitted == Design { ..design, drawings: fitted.drawings, setup: fitted.setup }
      and has_same_measurements(design.setup, fitted.setup)
  }

  for percent in reverse 20..=100 by 5 {
    smaller = design.drawings.map(drawing => scaled(drawing, F64(percent) / 100.0))
    for drawings in [smaller, smaller.map(drawing => lowered(drawing, design.setup))] {
      setup = centered(drawings, design.setup)
      if drawings.all(drawing => is_clean(warp(drawing, setup))) {
        return Design { ..design, drawings, setup }
      }
    }
  }

  none
}

spec fn has_same_measurements(a: Setup, b: Setup) -> Bool {
  a.paper == b.paper
    and a.eye == b.eye
    and (a.can.diameter, a.can.height) == (b.can.diameter, b.can.height)
}

data Bounds { from: Vector, to: Vector }

fn Bounds.of(points: [Vector]) -> Bounds {
  var from = points.first() else Vector {}, to = from
  for point in points {
    from = Vector { x: min(from.x, point.x), y: min(from.y, point.y) }
    to = Vector { x: max(to.x, point.x), y: max(to.y, point.y) }
  }

  Bounds { from, to }
}

fn Bounds.middle(self) -> Vector { @from.toward(@to, 0.5) }

fn bounds_of(drawing: Drawing) -> Bounds {
  Bounds.of(drawing.strokes.flat_map(stroke => stroke.spots()).map(spot => spot.vector()))
}

// Joined nodes are at the same spot, so they go to the same spot.
fn mapped(drawing: Drawing, move: fn(Vector) -> Vector) -> Drawing {
  Drawing { ..drawing, strokes: drawing.strokes.map(stroke => stroke.mapped(move)) }
}

fn scaled(drawing: Drawing, scale: F64) -> Drawing {
  claim keeps_joins(drawing, result) and result.strokes.size == drawing.strokes.size

  middle = bounds_of(drawing).middle()
  pen = (F64(drawing.pen) * scale).round().to_int_clamped(thinnest_pen, thickest_pen)
  Drawing { ..mapped(drawing, place => middle.toward(place, scale)), pen }
}

// The lower a drawing is on the can, the less paper it takes. This puts it in the middle, as low as
// it can go without being hidden.
fn lowered(drawing: Drawing, setup: Setup) -> Drawing {
  claim keeps_joins(drawing, result) and result.strokes.size == drawing.strokes.size

  bounds = bounds_of(drawing)
  size = F64(frame_size)
  var offset = Vector { x: (size / 2.0 - bounds.middle().x).round(), y: size - bounds.to.y }
  loop {
    moved = mapped(drawing, place => place + offset)
    offset.y -= 40.0
    if bounds.from.y + offset.y < 0.0 or strokes_with(warp(moved, setup), :hidden) == 0 {
      return moved
    }
  }
}

// Moves the can so that it and the ink of all the sheets are in the middle of the paper.
fn centered(drawings: [Drawing], setup: Setup) -> Setup {
  claim has_same_measurements(setup, result)

  can = setup.can
  reach = Vector { x: can.radius(), y: can.radius() }
  smears = drawings.flat_map(drawing => warp(drawing, setup).smears)
  ink = smears.flat_map(smear => smear.edge.map(speck => speck.at.in_mm()))
  used = Bounds.of(ink + [can.middle() - reach, can.middle() + reach])
  (from, to) = setup.paper.ink_area().corners_in_mm()
  place = can.middle() + from.toward(to, 0.5) - used.middle()
  setup.with_can(Can {
    ..can,
    x: place.x.round().to_int_clamped(),
    y: place.y.round().to_int_clamped(),
  })
}
