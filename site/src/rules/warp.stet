// Warps a drawing onto the paper, and finds the parts of it that won't be seen in the can.
import ./camera { Camera }
import ./drawing { Drawing, Stroke }
import ./footprint { is_covered, is_partly_covered }
import ./ink
import ./mirror
import ./paper { Point }
import ./setup { Setup }
import ./vector { Vector }

pub type Fault = off_paper | hidden | over_top

// One point of a stroke: where it's drawn, where that lands, and what's wrong there, if anything.
// It also answers for the line that leads to it, if only the middle of that is under the can.
pub data Speck { source: Vector, at: Point, fault: Fault? }

// A warped stroke. Its ink fills the loop `edge`. Its spine is printed too, as a hairline, so the
// stroke is unbroken however thin the smear gets.
pub data Smear { spine: List<Speck>, edge: List<Speck> }

pub type Sheet { pub readonly setup: Setup, pub readonly smears: List<Smear> }
  claim every smear in @smears {
    are_judged_rightly(smear.spine, @setup) and are_judged_rightly(smear.edge, @setup)
  }

pub spec fn are_judged_rightly(specks: [Speck], setup: Setup) -> Bool {
  every i, speck in specks {
    speck.fault == due_fault(speck, specks[max(i - 1, 0)].at, setup)
  }
}

// Each fault is found wherever it applies and nowhere else. Where several do, it's the first.
pub spec fn due_fault(speck: Speck, previous: Point, setup: Setup) -> Fault? {
  (at, can) = (speck.at, setup.can)
  if is_covered(at, can) { return :hidden }
  if not is_covered(previous, can) and is_partly_covered(previous, at, can) { return :hidden }

  // The margin is 8 mm, and the footer is 12 mm more.
  if not (800 <= at.x <= setup.paper.width() - 800) { return :off_paper }
  if not (800 <= at.y <= setup.paper.height() - 2000) { return :off_paper }
  if not is_below_rim(speck, setup) { return :over_top }
  none
}

// Whether a speck's sight line meets the can, and doesn't pass over it.
pub spec fn is_below_rim(speck: Speck, setup: Setup) -> Bool {
  mirror.follow(Camera(setup.can, setup.eye), speck.source).height <= F64(setup.can.height)
}

pub fn warp(drawing: Drawing, setup: Setup) -> Sheet {
  claim result.setup == setup
  claim result.smears.size == drawing.strokes.size
  claim every i, stroke in drawing.strokes { passes_through_nodes(result.smears[i], stroke, setup) }
  claim every i, stroke in drawing.strokes {
    is_warp_of(result.smears[i], stroke, drawing.pen, setup)
  }

  Sheet { setup, smears: drawing.strokes.map(stroke => smear(stroke, drawing.pen, setup)) }
}

fn smear(stroke: Stroke, pen: Int, setup: Setup) -> Smear {
  claim passes_through_nodes(result, stroke, setup)
  claim is_warp_of(result, stroke, pen, setup)
  claim are_judged_rightly(result.spine, setup) and are_judged_rightly(result.edge, setup)

  spine = ink.spine(stroke)
  Smear { spine: land(spine, setup), edge: land(ink.outline(spine, F64(pen)), setup) }
}

spec fn passes_through_nodes(smear: Smear, stroke: Stroke, setup: Setup) -> Bool {
  every node in stroke.nodes {
    any speck in smear.spine { speck.at == end_of_sight_line(node.at.vector(), setup) }
  }
}

spec fn is_warp_of(smear: Smear, stroke: Stroke, pen: Int, setup: Setup) -> Bool {
  are_landings_of(smear.spine, ink.in_order(stroke.nodes), setup)
    and are_landings_of(smear.edge, ink.outline(ink.spine(stroke), F64(pen)), setup)
}

// There's one speck for each source, in the same order, at the end of that source's sight line.
spec fn are_landings_of(specks: [Speck], sources: [Vector], setup: Setup) -> Bool {
  specks.size == sources.size and every i, speck in specks {
    identical(speck.source, sources[i]) and speck.at == end_of_sight_line(sources[i], setup)
  }
}

// This doesn't call `land`, which it's there to check.
spec fn end_of_sight_line(source: Vector, setup: Setup) -> Point {
  camera = Camera(setup.can, setup.eye)
  Point.from_mm(camera.to_paper(mirror.follow(camera, source).place))
}

fn land(sources: [Vector], setup: Setup) -> List<Speck> {
  claim are_landings_of(result, sources, setup)
  claim are_judged_rightly(result, setup)

  camera = Camera(setup.can, setup.eye)
  var specks = List<Speck>()
  for source in sources {
    landing = mirror.follow(camera, source)
    at = Point.from_mm(camera.to_paper(landing.place))
    previous = specks.last()?.at else at
    specks.push(Speck { source, at, fault: fault_at(at, previous, landing.height, setup) })
  }

  specks
}

fn fault_at(at: Point, previous: Point, height: F64, setup: Setup) -> Fault? {
  if footprint.covers(setup.can, at) or footprint.cuts_across(setup.can, previous, at) {
    return :hidden
  }

  if not setup.paper.ink_area().has(at) { return :off_paper }
  if height <= F64(setup.can.height) { none } else { :over_top }
}

// Strokes that share a node in the drawing share a point on the paper.
pub proof fn joins_are_kept(drawing: Drawing, setup: Setup, first: Size, second: Size) {
  require first < drawing.strokes.size, second < drawing.strokes.size
  require any a in drawing.strokes[first].nodes {
    any b in drawing.strokes[second].nodes { a.at == b.at }
  }

  spec smears = warp(drawing, setup).smears
  claim any a in smears[first].spine {
    any b in smears[second].spine { a.at == b.at }
  }
}
