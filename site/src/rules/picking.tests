import ./samples { corners }

const bend = Drawing { strokes: [corners([(100, 100), (400, 100), (400, 160)])] }
const middle = Spot { x: 400, y: 100 }

fn picked(x: F64, y: F64) -> Target? { pick(bend, handles_at(bend, middle), Vector { x, y }, 30.0) }

test "a corner's handles are offered a third of the way to its neighbors" {
  expect handles_at(bend, middle).map(handle => Spot.nearest(handle.place))
    == [Spot { x: 300, y: 100 }, Spot { x: 400, y: 120 }]
  expect handles_at(bend, Spot { x: 100, y: 100 }).map(handle => handle.side) == [:after]
}

test "the nearest node or handle wins, then a curve" {
  expect picked(400.0, 108.0) == some(:node(NodeId { stroke: 0, node: 1 }))
  expect picked(400.0, 112.0) is some(:handle(_))
  expect picked(250.0, 120.0) == some(:curve(NodeId { stroke: 0, node: 0 }, 0.5))
  expect picked(250.0, 140.0) is none
}

test "a place snaps to a node that's near it, but not to the one that's moving" {
  expect snap(bend, Vector { x: 410.0, y: 90.0 }) == middle
  expect snap(bend, Vector { x: 410.0, y: 90.0 }, except: middle) == Spot { x: 410, y: 90 }
  expect snap(bend, Vector { x: 2000.0, y: -9.0 }) == Spot { x: 1000, y: 0 }
}
