import ./ink
import ./samples { corners, distance_to_line, without_loose_handles }

// The letter H, and a dash that's apart from it.
const letter = Drawing {
  strokes: [
    corners([(100, 100), (100, 300), (100, 500)]),
    corners([(400, 100), (400, 300), (400, 500)]),
    corners([(600, 300), (700, 300)]),
    corners([(100, 300), (400, 300)]),
  ],
}

fn spot(x: Int, y: Int) -> Spot { Spot { x, y } }

const smooth = Drawing {
  strokes: [
    Stroke { nodes: [Node { at: spot(500, 500), before: spot(450, 500), after: spot(600, 500) }] },
  ],
}

const only = NodeId { stroke: 0, node: 0 }

test "a joint takes all its strokes with it, unless one is detached" {
  together = move_joint(letter, spot(100, 300), spot(50, 250))
  expect together.strokes[0] == corners([(100, 100), (50, 250), (100, 500)])
  expect together.strokes[3] == corners([(50, 250), (400, 300)])
  apart = detach(letter, NodeId { stroke: 3, node: 0 }, spot(50, 250))
  expect apart.strokes[0] == letter.strokes[0] and apart.strokes[3] == together.strokes[3]
}

test "a node's handles go with it" {
  expect node_at(move_joint(smooth, spot(500, 500), spot(510, 400)), only)
    == Node { at: spot(510, 400), before: spot(460, 400), after: spot(610, 400) }
}

test "a smooth node stays smooth, unless its handle is moved alone" {
  expect node_at(move_handle(smooth, only, :after, spot(500, 700), false), only)?.before
    == spot(500, 450)
  expect node_at(move_handle(smooth, only, :before, spot(500, 700), false), only)?.after
    == spot(500, 400)
  expect node_at(move_handle(smooth, only, :after, spot(500, 700), true), only)?.before
    == spot(450, 500)
}

test "a figure moves as a whole, and stops at the frame" {
  shifted = move_figure(letter, 0, Vector { x: -300.0, y: 20.0 })
  expect shifted.strokes[1] == corners([(300, 120), (300, 320), (300, 520)])
  expect shifted.strokes[2] == letter.strokes[2]
  expect shifted.strokes[3] == corners([(0, 320), (300, 320)])
}

test "strokes that look alike move alike" (from: Node, to: Node, wish: (i16, i16)) {
  stroke = Stroke { nodes: [from, to] }
  [loose, tidy] = [stroke, without_loose_handles(stroke)].map(it => {
    move_figure(Drawing { strokes: [it] }, 0, Vector { x: F64(wish.0), y: F64(wish.1) }).strokes[0]
  }) else panic("there are two")

  expect without_loose_handles(loose) == tidy
}

test "splitting a curve doesn't change its shape" (from: Node, to: Node, share: u8) {
  stroke = Stroke { nodes: [from, to] }
  parts = split(Drawing { strokes: [stroke] }, only, F64(share) / 255.0)
  expect parts.strokes[0].nodes.size == 3
  whole = ink.spine(stroke)
  for point in ink.spine(parts.strokes[0]) { expect distance_to_line(whole, point) < 2.0 }
}

test "removing a joint closes up its strokes, and drops one that has nothing left" {
  rest = remove_joint(remove_joint(letter, spot(100, 300)), spot(400, 300))
  expect rest.strokes
    == [corners([(100, 100), (100, 500)]), corners([(400, 100), (400, 500)]), letter.strokes[2]]
}

// With four spots to choose from, strokes often meet, and often only by way of a third.
type Peg = Int where 0 <= it < 4

test "a figure keeps its shape as it moves, and nothing else moves" (
  pegs: [(Peg, Peg); 4],
  wish: (i16, i16),
) {
  strokes = pegs.map(((a, b)) => corners([(200 + a * 100, 300), (200 + b * 100, 300)]))
  var reached = Set.of([pegs[0].0, pegs[0].1])
  for _ in pegs {
    for (a, b) in pegs {
      if reached.has(a) or reached.has(b) {
        reached.add(a)
        reached.add(b)
      }
    }
  }

  after = move_figure(Drawing { strokes }, 0, Vector { x: F64(wish.0), y: F64(wish.1) }).strokes
  xs = pegs.flat_map(((a, b)) => [a, b]).filter(peg => reached.has(peg)).map(peg => 200 + peg * 100)
  across = Int(wish.0).clamp(-(xs.min() else 0), 1000 - (xs.max() else 0))
  y = (300 + Int(wish.1)).clamp(0, 1000)
  for i, (a, b) in pegs {
    moved = reached.has(a)
    expect after[i]
      == if moved {
        corners([(200 + a * 100 + across, y), (200 + b * 100 + across, y)])
      } else {
        strokes[i]
      }
  }
}
