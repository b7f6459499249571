// Warps a drawing onto the paper, and finds the parts of it that won't be seen in the can.
import ./camera { Camera }
import ./drawing { Drawing, Stroke }
import ./ink
import ./mirror
import ./paper { Point, per_mm }
import ./setup { Can, Setup }
import ./vector { Vector }

// Nobody stands a can exactly on its mark, so ink that's this close to it counts as hidden.
const clearance = 1 * per_mm

pub type Fault = off_paper | hidden | over_top

// One point of a stroke: where it's drawn, where that lands, and what's wrong there, if anything.
pub data Speck { source: Vector, at: Point, fault: Fault? }

// A warped stroke. Its ink fills the loop `edge`. Its spine is printed too, as a hairline, so the
// stroke is unbroken however thin the smear gets.
pub data Smear { spine: List<Speck>, edge: List<Speck> }

pub type Sheet { pub readonly setup: Setup, pub readonly smears: List<Smear> }
  claim every smear in @smears {
    (every speck in smear.spine { is_judged_rightly(speck, @setup) })
      and (every speck in smear.edge { is_judged_rightly(speck, @setup) })
  }

// What has no fault is at least 8 mm from each edge of the paper, and is outside the can. And there
// are no false alarms about either.
spec fn is_judged_rightly(speck: Speck, setup: Setup) -> Bool {
  (x, y) = (speck.at.x - setup.can.x * 100, speck.at.y - setup.can.y * 100)
  (width, height, radius) = (setup.paper.width(), setup.paper.height(), setup.can.diameter * 50)
  is_on_paper = 800 <= speck.at.x <= width - 800 and 800 <= speck.at.y <= height - 800
  match speck.fault {
    none | some(:over_top) => is_on_paper and x * x + y * y > radius * radius
    some(:off_paper) => not is_on_paper or speck.at.y > height - 2000
    some(:hidden) => x * x + y * y <= (radius + 100) * (radius + 100)
  }
}

pub fn warp(drawing: Drawing, setup: Setup) -> Sheet {
  claim result.setup == setup
  claim result.smears.size == drawing.strokes.size
  claim every i, stroke in drawing.strokes { passes_through_nodes(result.smears[i], stroke, setup) }
  claim every i, stroke in drawing.strokes {
    is_warp_of(result.smears[i], stroke, drawing.pen, setup)
  }

  Sheet { setup, smears: drawing.strokes.map(stroke => smear(stroke, drawing.pen, setup)) }
}

fn smear(stroke: Stroke, pen: Int, setup: Setup) -> Smear {
  claim passes_through_nodes(result, stroke, setup)
  claim is_warp_of(result, stroke, pen, setup)
  claim every speck in result.spine { is_judged_rightly(speck, setup) }
  claim every speck in result.edge { is_judged_rightly(speck, setup) }

  camera = Camera(setup.can, setup.eye)
  spine = ink.spine(stroke)
  Smear {
    spine: spine.map(source => land(source, camera, setup)),
    edge: ink.outline(spine, F64(pen)).map(source => land(source, camera, setup)),
  }
}

spec fn passes_through_nodes(smear: Smear, stroke: Stroke, setup: Setup) -> Bool {
  every node in stroke.nodes {
    any speck in smear.spine { speck.at == end_of_sight_line(node.at.vector(), setup) }
  }
}

spec fn is_warp_of(smear: Smear, stroke: Stroke, pen: Int, setup: Setup) -> Bool {
  are_landings_of(smear.spine, ink.in_order(stroke.nodes), setup)
    and are_landings_of(smear.edge, ink.outline(ink.spine(stroke), F64(pen)), setup)
}

// There's one speck for each source, in the same order, at the end of that source's sight line.
spec fn are_landings_of(specks: [Speck], sources: [Vector], setup: Setup) -> Bool {
  specks.size == sources.size and every i, speck in specks {
    identical(speck.source, sources[i]) and speck.at == end_of_sight_line(sources[i], setup)
  }
}

// This doesn't call `land`, which it's there to check.
spec fn end_of_sight_line(source: Vector, setup: Setup) -> Point {
  camera = Camera(setup.can, setup.eye)
  Point.from_mm(camera.to_paper(mirror.follow(camera, source).place))
}

fn land(source: Vector, camera: Camera, setup: Setup) -> Speck {
  landing = mirror.follow(camera, source)
  at = Point.from_mm(camera.to_paper(landing.place))
  Speck { source, at, fault: fault_at(at, landing.height, setup) }
}

fn fault_at(at: Point, height: F64, setup: Setup) -> Fault? {
  if is_under(at, setup.can) { return :hidden }
  if not setup.paper.ink_area().has(at) { return :off_paper }
  if height > F64(setup.can.height) { return :over_top }
  none
}

fn is_under(at: Point, can: Can) -> Bool {
  (x, y) = (at.x - can.x * per_mm, at.y - can.y * per_mm)
  reach = can.diameter * per_mm / 2 + clearance
  x * x + y * y <= reach * reach
}

// Strokes that share a node in the drawing share a point on the paper.
pub proof fn joins_are_kept(drawing: Drawing, setup: Setup, first: Size, second: Size) {
  require first < drawing.strokes.size, second < drawing.strokes.size
  require any a in drawing.strokes[first].nodes {
    any b in drawing.strokes[second].nodes { a.at == b.at }
  }

  spec smears = warp(drawing, setup).smears
  claim any a in smears[first].spine {
    any b in smears[second].spine { a.at == b.at }
  }
}
