import ./editing { figure_of }
import ./ink
import ./marks
import ./samples { distance_to_line }
import ./setup { usual }
import ./warp { warp }

const alphabet = "ABCDEFGHIJKLMNOPQRSTUVWXYZ0123456789?!-.'"

fn places(stroke: Stroke) -> List<(Int, Int)> {
  stroke.nodes.map(node => (Int(node.at.x), Int(node.at.y)))
}

test "one letter fills the can, with its strokes joined" {
  expect write("t", :stacked).strokes.map(places)
    == [[(70, 40), (500, 40), (930, 40)], [(500, 40), (500, 800)]]
}

test "sideways writing reads up the can" {
  expect write("L", :sideways).strokes.map(places) == [[(70, 800), (930, 800), (930, 40)]]
}

test "case and spare spaces make no difference" (layout: Layout) {
  expect write("  red   Fox ", layout) == write("RED FOX", layout)
}

test "a stack has up to four rows" {
  expect stack_of(["ECHO"]) == ["E", "C", "H", "O"]
  expect stack_of(["LANTERN"]) == ["LA", "NT", "ER", "N"]
  expect stack_of(["UNDER", "THE", "OAK"]) == ["UNDER", "THE", "OAK"]
  expect stack_of(["A", "B", "C", "D", "E"]) == ["AB", "CD", "E"]
}

test "a long phrase is broken near its middle" {
  expect lines_of(["GO", "UP"]) == ["GO UP"]
  expect lines_of(["UNDER", "THE", "OAK"]) == ["UNDER", "THE OAK"]
  expect lines_of(["LIGHTHOUSE"]) == ["LIGHTHOUSE"]
}

test "what can't be written is refused, with the reason" {
  expect write("  ", :stacked) fails :blank
  expect write("café", :stacked) fails :no_glyph('é')
  expect write("I".repeat(21), :stacked) fails :too_long
  expect write("I".repeat(20), :stacked).strokes.size == 60
}

test "any answer fits the usual can and paper" (picks: List<u8>, layout: Layout) {
  var answer = "H"
  for pick in picks[..min(picks.size, max_letters - 1)] {
    answer.push_char(if pick % 7 == 0 { ' ' } else { Char(alphabet[Int(pick) % alphabet.size]) })
  }

  expect marks.is_clean(warp(write(answer, layout), usual))
}

test "the tail of a Q in the bottom row clears the can's foot" {
  expect marks.is_clean(warp(write("HQ", :stacked), usual))
}

test "every glyph can be written" {
  expect write("{Char(alphabet[each(0..alphabet.size)])}", :across).strokes.size >= 1
}

test "the strokes of a glyph move together if their ink touches" {
  letter = write("{Char(alphabet[each(0..alphabet.size)])}", each(Layout.stacked, Layout.sideways))
  for i, stroke in letter.strokes {
    for j, other in letter.strokes {
      line = ink.spine(other)
      touches = ink.spine(stroke).any(point => distance_to_line(line, point) <= F64(letter.pen))
      if touches { expect figure_of(letter, i).has(j) }
    }
  }
}
