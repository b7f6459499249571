// Looks for the least change that clears every sheet's marks.
import ./design { Design }
import ./drawing { Drawing, frame_size, keeps_joins, thickest_pen, thinnest_pen }
import ./marks { is_clean, strokes_with }
import ./setup { Can, Setup }
import ./vector { Vector }
import ./warp { warp }

// Moves the can, and shrinks or moves the drawings if that isn't enough. The paper, the can's size
// and the eye are real things that the setter has measured, so those are left alone.
pub fn fit(design: Design) -> Design? {
  claim if result is some(fitted) {
    every drawing in fitted.drawings { is_clean(warp(drawing, fitted.setup)) }
  }

  claim if result is some(fitted) { are_joined_alike(design.drawings, fitted.drawings) }

  claim if result is some(fitted) {
    fitted == Design { ..design, drawings: fitted.drawings, setup: fitted.setup }
      and has_same_measurements(design.setup, fitted.setup)
  }

  // A sheet is changed only if it would have marks as it was, with the can where it ends up.
  claim if result is some(fitted) {
    every i, drawing in design.drawings {
      fitted.drawings[i] == drawing or not is_clean(warp(drawing, fitted.setup))
    }
  }

  // Each of several sheets is first fitted alone, so that one which has to shrink a lot doesn't
  // take the rest with it.
  var alone = design.drawings
  if alone.size > 1 {
    for i, drawing in design.drawings {
      alone[i] = (try fit_together([drawing], design.setup)).drawings[0]
    }
  }

  Fit { drawings, setup } = try fit_together(alone, design.setup)
  kept = List.filled_by(drawings.size, i => {
    if is_clean(warp(design.drawings[i], setup)) { design.drawings[i] } else { drawings[i] }
  })

  Design { ..design, drawings: kept, setup }
}

data Fit { drawings: List<Drawing>, setup: Setup }

// Shrinks some drawings alike, until there's one place for the can that suits them all.
fn fit_together(drawings: [Drawing], setup: Setup) -> Fit? {
  claim if result is some(fitted) {
    has_same_measurements(setup, fitted.setup)
      and are_joined_alike(drawings, fitted.drawings)
      and every drawing in fitted.drawings { is_clean(warp(drawing, fitted.setup)) }
  }

  for percent in reverse 20..=100 by 5 {
    smaller = drawings.map(drawing => scaled(drawing, F64(percent) / 100.0))
    for tried in [smaller, smaller.map(drawing => lowered(drawing, setup))] {
      moved = centered(tried, setup)
      if tried.all(drawing => is_clean(warp(drawing, moved))) {
        return Fit { drawings: tried, setup: moved }
      }
    }
  }

  none
}

spec fn are_joined_alike(before: [Drawing], after: [Drawing]) -> Bool {
  after.size == before.size and every i, drawing in before {
    keeps_joins(drawing, after[i]) and after[i].strokes.size == drawing.strokes.size
  }
}

spec fn has_same_measurements(a: Setup, b: Setup) -> Bool {
  a.paper == b.paper
    and a.eye == b.eye
    and (a.can.diameter, a.can.height) == (b.can.diameter, b.can.height)
}

data Bounds { from: Vector, to: Vector }

fn Bounds.of(points: [Vector]) -> Bounds {
  var from = points.first() else Vector {}, to = from
  for point in points {
    from = Vector { x: min(from.x, point.x), y: min(from.y, point.y) }
    to = Vector { x: max(to.x, point.x), y: max(to.y, point.y) }
  }

  Bounds { from, to }
}

fn Bounds.middle(self) -> Vector { @from.toward(@to, 0.5) }

fn bounds_of(drawing: Drawing) -> Bounds {
  Bounds.of(drawing.strokes.flat_map(stroke => stroke.spots()).map(spot => spot.vector()))
}

// Joined nodes are at the same spot, so they go to the same spot.
fn mapped(drawing: Drawing, move: fn(Vector) -> Vector) -> Drawing {
  Drawing { ..drawing, strokes: drawing.strokes.map(stroke => stroke.mapped(move)) }
}

fn scaled(drawing: Drawing, scale: F64) -> Drawing {
  claim keeps_joins(drawing, result) and result.strokes.size == drawing.strokes.size

  middle = bounds_of(drawing).middle()
  pen = (F64(drawing.pen) * scale).round().to_int_clamped(thinnest_pen, thickest_pen)
  Drawing { ..mapped(drawing, place => middle.toward(place, scale)), pen }
}

// The lower a drawing is on the can, the less paper it takes. This puts it in the middle, as low as
// it can go without being hidden.
fn lowered(drawing: Drawing, setup: Setup) -> Drawing {
  claim keeps_joins(drawing, result) and result.strokes.size == drawing.strokes.size

  bounds = bounds_of(drawing)
  size = F64(frame_size)
  var offset = Vector { x: (size / 2.0 - bounds.middle().x).round(), y: size - bounds.to.y }
  loop {
    moved = mapped(drawing, place => place + offset)
    offset.y -= 40.0
    if bounds.from.y + offset.y < 0.0 or strokes_with(warp(moved, setup), :hidden) == 0 {
      return moved
    }
  }
}

// Moves the can so that it and the ink of all the sheets are in the middle of the paper.
fn centered(drawings: [Drawing], setup: Setup) -> Setup {
  claim has_same_measurements(setup, result)

  can = setup.can
  reach = Vector { x: can.radius(), y: can.radius() }
  smears = drawings.flat_map(drawing => warp(drawing, setup).smears)
  ink = smears.flat_map(smear => smear.edge.map(speck => speck.at.in_mm()))
  used = Bounds.of(ink + [can.middle() - reach, can.middle() + reach])
  (from, to) = setup.paper.ink_area().corners_in_mm()
  place = can.middle() + from.toward(to, 0.5) - used.middle()
  setup.with_can(Can {
    ..can,
    x: place.x.round().to_int_clamped(),
    y: place.y.round().to_int_clamped(),
  })
}
