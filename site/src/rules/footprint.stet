// Which points and lines of ink the can hides. It's all whole numbers, so the answers are exact.
import ./paper { Point, per_mm }
import ./setup { Can }

// Nobody stands a can exactly on its mark, so ink that's this close to it counts as hidden.
const clearance = 1 * per_mm

// How far along a line something is. Any fraction will do, however fine.
pub spec data Share { part: Int, whole: Int }

pub spec fn Share.is_on_line(self) -> Bool { 0 <= @part <= @whole and @whole > 0 }

// The number that's this share of the way from one to another, multiplied by `whole`.
pub spec fn Share.between(self, from: Int, to: Int) -> Int { from * (@whole - @part) + to * @part }

// Whether a point is under the can, or within 1 mm of it.
pub spec fn is_covered(point: Point, can: Can) -> Bool {
  (x, y, reach) = (point.x - can.x * 100, point.y - can.y * 100, can.diameter * 50 + 100)
  x * x + y * y <= reach * reach
}

// The same, for the place that's a share of the way along a line.
pub spec fn is_covered_at(from: Point, to: Point, share: Share, can: Can) -> Bool {
  x = share.between(from.x - can.x * 100, to.x - can.x * 100)
  y = share.between(from.y - can.y * 100, to.y - can.y * 100)
  reach = (can.diameter * 50 + 100) * share.whole
  x * x + y * y <= reach * reach
}

pub spec fn is_partly_covered(from: Point, to: Point, can: Can) -> Bool {
  opaque

  any share: Share { share.is_on_line() and is_covered_at(from, to, share, can) }
}

pub fn covers(can: Can, point: Point) -> Bool {
  claim result == is_covered(point, can)

  excess(can, point, point) <= 0
}

// Whether a line passes under the can although neither of its ends does.
pub fn cuts_across(can: Can, from: Point, to: Point) -> Bool {
  claim result
    == (not is_covered(from, can) and not is_covered(to, can) and is_partly_covered(from, to, can))

  // Along the line, the excess is a quadratic with these three numbers as its Bézier coefficients.
  mixed = excess(can, from, to)
  spec (first, last) = (exact_excess(can, from, from), exact_excess(can, to, to))
  prove every share: Share {
    is_covered_at(from, to, share, can)
      == (quadratic(first, mixed, last, share.whole - share.part, share.part) <= 0)
  }

  // Nearly every line is settled by the first test.
  cuts = mixed < 0 and dips_to_zero(excess(can, from, from), mixed, excess(can, to, to))
  if cuts {
    spec deepest = Share { part: first - mixed, whole: first - 2 * mixed + last }
    proof dips(first, mixed, last)
    prove deepest.is_on_line() and is_covered_at(from, to, deepest, can)
  } else {
    prove every share: Share {
      if share.is_on_line() and first > 0 and last > 0 { not is_covered_at(from, to, share, can) }
    } by {
      stays_positive(first, mixed, last, share.whole - share.part, share.part)
    }
  }

  cuts
}

fn dips_to_zero(first: Int, mixed: Int, last: Int) -> Bool {
  first > 0 and last > 0 and i128(mixed) * i128(mixed) >= i128(first) * i128(last)
}

// The dot product of two points, measured from the can's middle, less the square of its reach.
fn excess(can: Can, a: Point, b: Point) -> Int {
  claim result == exact_excess(can, a, b)

  (x, y, reach) = (can.x * per_mm, can.y * per_mm, can.diameter * per_mm / 2 + clearance)
  (a.x - x) * (b.x - x) + (a.y - y) * (b.y - y) - reach * reach
}

spec fn exact_excess(can: Can, a: Point, b: Point) -> Int {
  (x, y, reach) = (can.x * 100, can.y * 100, can.diameter * 50 + 100)
  (a.x - x) * (b.x - x) + (a.y - y) * (b.y - y) - reach * reach
}

spec fn quadratic(first: Int, mixed: Int, last: Int, s: Int, t: Int) -> Int {
  first * s * s + 2 * mixed * s * t + last * t * t
}

proof fn dips(first: Int, mixed: Int, last: Int) {
  require first > 0, last > 0, mixed < 0, mixed * mixed >= first * last
  claim quadratic(first, mixed, last, last - mixed, first - mixed) <= 0
}

proof fn stays_positive(first: Int, mixed: Int, last: Int, s: Int, t: Int) {
  require first > 0, last > 0, s >= 0, t >= 0, s + t > 0, mixed >= 0 or mixed * mixed < first * last
  claim quadratic(first, mixed, last, s, t) > 0

  // With no negative term there's nothing to show. Otherwise, complete the square.
  if mixed < 0 and t > 0 {
    spec (root, gap) = (first * s + mixed * t, first * last - mixed * mixed)
    prove root * root >= 0 and gap * t * t > 0
    prove first * quadratic(first, mixed, last, s, t) == root * root + gap * t * t
  }
}
