// With its clearance, this reaches 20 mm from (100, 100).
const can = Can { diameter: 38, height: 100, x: 100, y: 100 }

fn point(x: Int, y: Int) -> Point { Point { x, y } }

test "a line between two clear points cuts across the can if it so much as touches" {
  expect cuts_across(can, point(5000, 10000), point(15000, 10000))
  expect cuts_across(can, point(9990, 12000), point(10010, 12000))
  expect not cuts_across(can, point(5000, 12001), point(15000, 12001))
}

test "a line that only points at the can, or ends under it, doesn't cut across" {
  expect not cuts_across(can, point(5000, 10000), point(7999, 10000))
  expect not cuts_across(can, point(5000, 10000), point(8000, 10000))
  expect covers(can, point(8000, 10000)) and not covers(can, point(7999, 10000))
}

test "the longest line doesn't overflow" {
  expect cuts_across(can, point(-10_000_000, -10_000_000), point(10_000_000, 10_000_000))
  expect not cuts_across(can, point(-10_000_000, 0), point(10_000_000, 0))
}
