import ./marks
import ./setup { usual }
import ./warp { warp }

const alphabet = "ABCDEFGHIJKLMNOPQRSTUVWXYZ0123456789?!-.'"

fn places(stroke: Stroke) -> List<(Int, Int)> {
  stroke.nodes.map(node => (Int(node.at.x), Int(node.at.y)))
}

test "one letter is written in the middle, with its strokes joined" {
  expect write("t").strokes.map(places)
    == [[(366, 140), (500, 140), (634, 140)], [(500, 140), (500, 740)]]
}

test "case and spare spaces make no difference" { expect write("  red   Fox ") == write("RED FOX") }

test "a long phrase is broken near its middle" {
  expect lines_of(["GO", "UP"]) == ["GO UP"]
  expect lines_of(["UNDER", "THE", "OAK"]) == ["UNDER", "THE OAK"]
  expect lines_of(["LIGHTHOUSE"]) == ["LIGHTHOUSE"]
}

test "what can't be written is refused, with the reason" {
  expect write("  ") fails :blank
  expect write("café") fails :no_glyph('é')
  expect write("I".repeat(21)) fails :too_long
  expect write("I".repeat(20)).strokes.size == 60
}

test "any answer fits the usual can and paper" (picks: List<u8>) {
  var answer = "H"
  for pick in picks[..min(picks.size, max_letters - 1)] {
    answer.push_char(if pick % 7 == 0 { ' ' } else { Char(alphabet[Int(pick) % alphabet.size]) })
  }

  expect marks.is_clean(warp(write(answer), usual))
}

test "every glyph can be written" {
  expect write("{Char(alphabet[each(0..alphabet.size)])}").strokes.size >= 1
}
