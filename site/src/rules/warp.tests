import ./drawing { Node, PenWidth, Spot }
import ./samples { Wish, corners, is_filled }
import ./setup { Eye, usual }

fn faults_of(stroke: Stroke, setup: Setup) -> List<Fault> {
  edge = warp(Drawing { strokes: [stroke] }, setup).smears[0].edge
  Fault.all.filter(fault => edge.any(speck => speck.fault == fault))
}

test "the bottom of the frame lands at the foot of the can, on the viewer's side" {
  dot = Drawing { strokes: [corners([(500, 1000)])] }
  expect warp(dot, usual).smears[0].spine[0].at == Point { x: 14800, y: 8500 }
  from_left = usual.with_eye(Eye { ..usual.eye, bearing: -90 })
  expect warp(dot, from_left).smears[0].spine[0].at == Point { x: 11500, y: 5200 }
}

test "each fault is found, and only where it applies" {
  upright = corners([(500, 200), (500, 800)])
  expect faults_of(upright, usual) == []
  expect faults_of(upright, usual.with_can(Can { ..usual.can, y: 150 })) == [:off_paper]
  expect faults_of(upright, usual.with_can(Can { ..usual.can, height: 40 })) == [:over_top]
  expect faults_of(corners([(20, 500), (20, 980)]), usual) == [:hidden]
}

test "the edge of the ink has a fault even where its spine has none" {
  smear = warp(Drawing { strokes: [corners([(500, 975)])], pen: 60 }, usual).smears[0]
  expect smear.spine[0].fault is none
  expect smear.edge.any(speck => speck.fault == :hidden)
}

test "a stroke that dips under the can is still one unbroken line" {
  spine = warp(Drawing { strokes: [corners([(0, 900), (1000, 900)])] }, usual).smears[0].spine
  expect spine[0].fault == :hidden and spine[50].fault is none
  for i in 1..spine.size {
    expect spine[i].at.in_mm().distance_to(spine[i - 1].at.in_mm()) < 3.0
  }
}

test "a stroke that ends in the middle of another still touches it on the paper" (
  wish: Wish,
  from: Node,
  to: Node,
  pen: PenWidth,
  share: u8,
  far_end: Spot,
) {
  meeting = Spot.nearest(drawing.along_curve(from, to, F64(share) / 255.0))
  branch = Stroke { nodes: [Node.corner(meeting), Node.corner(far_end)] }
  sheet = warp(Drawing { strokes: [Stroke { nodes: [from, to] }, branch], pen }, wish.setup())
  tip = sheet.smears[1].spine[0]
  if tip.fault == :hidden { return }
  for smear in sheet.smears {
    expect is_filled(smear.edge.map(speck => speck.at.in_mm()), tip.at.in_mm())
  }
}
