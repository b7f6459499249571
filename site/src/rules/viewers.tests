import ./drawing { Drawing, Node, Stroke }
import ./marks
import ./samples { Wish, corners }
import ./setup { Can, usual }
import ./warp { warp }

const square = [Vector {}, Vector { x: 10.0 }, Vector { x: 10.0, y: 10.0 }, Vector { y: 10.0 }]

test "moving and enlarging a shape don't distort it, but squashing it does" {
  expect distortion(square, square.map(point => point * 3.0 + Vector { x: 7.0 })) < 1e-6

  // Halving the height leaves a fit of 3 / sqrt(10), and so an error of sqrt(0.1).
  squashed = square.map(point => Vector { ..point, y: point.y / 2.0 })
  expect distortion(square, squashed).is_near(0.1.sqrt(), 1e-9)
  expect distortion(square, square.map(point => -point)) == 1.0
}

test "the intended eye loses nothing of a sheet that has no marks" (
  wish: Wish,
  from: Node,
  to: Node,
) {
  sheet = warp(Drawing { strokes: [Stroke { nodes: [from, to] }] }, wish.setup())
  if not marks.is_clean(sheet) { return }
  expect likeness(sheet, Stray {}.camera(sheet)).lost == 0
}

test "ink that's off the paper is lost" {
  strokes = [corners([(400, 100), (600, 100)]), corners([(200, 800), (800, 800)])]
  sheet = warp(Drawing { strokes }, usual.with_can(Can { ..usual.can, y: 110 }))

  // The first stroke has 21 of the 82 points.
  expect likeness(sheet, Stray {}.camera(sheet)) == Likeness { lost: 26, distortion: 0 }
}

test "an empty sheet has nothing to lose" {
  sheet = warp(Drawing {}, usual)
  expect likeness(sheet, Stray {}.camera(sheet)) == Likeness { lost: 0, distortion: 0 }
}

test "a viewer stops short of the can and the table, and can walk right round" {
  expect Stray { higher: -99, farther: -99, round: 200 }.possible(usual.eye)
    == Stray { higher: -27, farther: -33, round: -160 }
}
