import ./drawing { Drawing, thickest_pen }
import ./samples { Wish, corners }
import ./setup { Can, Eye, Setup, usual }
import ./warp { warp }

fn set_for_can(clue: Str, diameter: Int) -> Caption {
  set_in_circle(clue, warp(Drawing {}, usual.with_can(Can { ..usual.can, diameter })))
}

test "the lines are centered on the circle's middle" {
  expect set_for_can("Look before you leap", 66) == Caption {
    type_size: 4400,
    lines: [
      Line { words: "Look before you", width: 15 * 2640, baseline: -1100 },
      Line { words: "leap", width: 4 * 2640, baseline: 4180 },
    ],
  }
}

fn type_size_for(clue: Str, diameter: Int) -> Int { set_for_can(clue, diameter).type_size }

// Three full lines are 9.6 by 3.6 times the type's size, and the smallest can has 18 mm of room.
test type_size_for {
  "W".repeat(48), 120 => 4400
  "W".repeat(48), 66  => 4400
  "W".repeat(48), 30  => 1740
  "猫".repeat(48), 30 => 900
  "One", 30           => 4400
}

test "the type is never too small to print, for any clue on the smallest can" (lengths: List<u8>) {
  words = lengths.map(length => "W".repeat(Int(length) % 20)).join(" ")
  expect type_size_for(words.first_bytes(48), 30) >= 1500
}

// The frame's bottom edge is the furthest under the can that anything can be drawn.
fn is_clear_of_tucked_ink(setup: Setup) -> Bool {
  sheet = warp(Drawing { strokes: [corners([(0, 1000), (1000, 1000)])], pen: thickest_pen }, setup)
  caption = set_in_circle("W".repeat(48), sheet)
  top = caption.lines[0].baseline - caption.type_size
  reach = F64(caption.lines[0].width / 2).hypot(F64(top)) / 1000.0
  sheet.smears[0].edge.all(speck => speck.at.in_mm().distance_to(setup.can.middle()) > reach)
}

test "ink that's tucked under the can doesn't reach the clue" (wish: Wish) {
  expect is_clear_of_tucked_ink(wish.setup())
}

test "nor does it for the most extreme cans and eyes" {
  can = Can { ..usual.can, diameter: each(30, 66, 120) }
  eye = Eye { distance: each(20, 90), height: each(25, 90) }
  expect is_clear_of_tucked_ink(Setup(usual.paper, can, eye))
}
