import ./design { example }
import ./drawing { Node, Stroke }
import ./paper { Paper }
import ./samples { Wish, corners, without_loose_handles }
import ./setup { Eye, usual }

fn design_of(drawings: [Drawing], setup: Setup) -> Design {
  Design { ..example().with_drawings(drawings), setup }
}

fn fitted(design: Design) -> Design { fit(design) else panic("it should fit") }

test "if moving the can is enough, the drawing is left alone" {
  design = Design { ..example(), setup: usual.with_can(Can { ..usual.can, x: 60, y: 150 }) }
  expect fitted(design).drawings[0] == design.drawings[0]
  expect 145 <= fitted(design).setup.can.x <= 151
}

test "a drawing that's only too low is lifted, and not shrunk" {
  sunken = Drawing { strokes: [corners([(100, 990), (900, 990)])] }
  nodes = fitted(design_of([sunken], usual)).drawings[0].strokes[0].nodes
  expect nodes.map(node => Int(node.at.x)) == [100, 900] and nodes[0].at.y < 900
}

test "a drawing that's too large for the paper is shrunk, but no more than it has to be" {
  design = Design { ..example(), setup: usual.with_can(Can { ..usual.can, diameter: 100 }) }
  after = fitted(design)
  expect after.drawings[0].pen < design.drawings[0].pen

  // The can and the ink together still reach within 5 mm of both ends of the area, at 8 and 190.
  edges = warp(after.drawings[0], after.setup).smears.flat_map(smear => smear.edge)
  expect after.setup.can.y - 50 <= 13 and edges.any(speck => speck.at.y >= 18500)
}

test "some tables have no room for the drawing" {
  cramped = Setup(
    usual.paper,
    Can { ..usual.can, diameter: 120, height: 40 },
    Eye { distance: 20, height: 90 },
  )
  expect fit(Design { ..example(), setup: cramped }) is none
}

test "fitting keeps the joins, and all that the setter has measured" (
  wish: Wish,
  joint: Node,
  ends: (Node, Node),
) {
  strokes = [Stroke { nodes: [ends.0, joint] }, Stroke { nodes: [joint, ends.1] }]
  before = wish.setup()
  after = fit(design_of([Drawing { strokes }], before)) else return
  expect after.drawings[0].strokes[0].nodes[1].at == after.drawings[0].strokes[1].nodes[0].at
  expect after.setup.with_can(Can { ..after.setup.can, x: before.can.x, y: before.can.y }) == before
}

test "strokes that look alike are fitted alike" (wish: Wish, from: Node, to: Node) {
  stroke = Stroke { nodes: [from, to] }
  loose = fit(design_of([Drawing { strokes: [stroke] }], wish.setup()))
  tidy = fit(design_of([Drawing { strokes: [without_loose_handles(stroke)] }], wish.setup()))

  expect loose.map(it => without_loose_handles(it.drawings[0].strokes[0]))
    == tidy.map(it => it.drawings[0].strokes[0])
}

// Squashing a drawing flat would keep its joins too.
test "fitting only scales and moves the drawing" (wish: Wish) {
  before = Design { ..example(), setup: wish.setup() }
  after = fit(before) else return
  (from, to) = (bounds_of(before.drawings[0]), bounds_of(after.drawings[0]))
  scale = (to.to.x - to.from.x) / (from.to.x - from.from.x)
  expect 0.19 < scale <= 1.0
  for i, stroke in before.drawings[0].strokes {
    for j, spot in stroke.spots() {
      expected = to.middle() + (spot.vector() - from.middle()) * scale
      expect after.drawings[0].strokes[i].spots()[j].vector().distance_to(expected) < 2.0
    }
  }
}

fn across(from: Int, to: Int, y: Int) -> Drawing {
  Drawing { strokes: [corners([(from, y), (to, y)])] }
}

test "each sheet is changed no more than it needs, and a blank one not at all" {
  large = usual.with_can(Can { ..usual.can, diameter: 100 })
  (word, dash, blank) = (example().drawings[0], across(400, 600, 700), Drawing { pen: 50 })
  sunken = across(300, 700, 1000)
  after = fitted(design_of([dash, word, blank, sunken], large))
  expect after.drawings[0] == dash and after.drawings[2] == blank
  expect after.drawings[1] == fitted(design_of([word], large)).drawings[0]
  expect after.drawings[3].strokes[0].nodes.map(node => Int(node.at.x)) == [300, 700]
}

test "sheets that each want the can at a different side get one place for it" {
  upright = usual.with_paper(Paper { is_landscape: false })
  (left, right) = (across(50, 300, 100), across(700, 950, 100))
  for drawing in [left, right] {
    expect fitted(design_of([drawing], upright)).drawings == [drawing]
  }

  after = fitted(design_of([left, right], upright))
  expect after.drawings != [left, right] and after.sheets().all(is_clean)
}

test "sheets that can each be fitted alone can be fitted together" (
  wish: Wish,
  first: (Node, Node),
  second: (Node, Node),
) {
  drawings = [first, second].map(ends => Drawing { strokes: [Stroke { nodes: [ends.0, ends.1] }] })
  setup = wish.setup()
  if drawings.all(drawing => fit(design_of([drawing], setup)) is not none) {
    expect fitted(design_of(drawings, setup)).sheets().all(is_clean)
  }
}
