import ./design { example }
import ./lettering { Layout }
import ./samples { answer_from }
import ./vector { Vector }

// Each of these has a stroke that's as wide as the letter, whichever way up it is.
const full_letters = "BCDEGHLMNOPRSTUZ"

type Percent = Int where 20 <= it <= 100

test "narrow letters are easy to spot and wide ones aren't, however they came to be so" (
  picks: List<u8>,
  layout: Layout,
  percent: Percent,
) {
  typed = example().lettered(answer_from(picks, full_letters), layout)
  strokes = typed.drawings[0].strokes.map(stroke => {
    stroke.mapped(place => Vector { x: 500.0, y: 500.0 }.toward(place, F64(percent) / 100.0))
  })

  widths = strokes.map(stroke => {
    xs = stroke.nodes.map(node => Int(node.at.x)).sorted()
    xs[xs.size - 1] - xs[0]
  })

  // At full size, letters are 218 wide when there are three to a row, and 348 when there are two.
  letter_width = widths.max() else 0
  shrunk = Drawing { ..typed.drawings[0], strokes }
  if letter_width <= 240 { expect is_easy_to_spot(shrunk) }
  if letter_width >= 290 { expect not is_easy_to_spot(shrunk) }
}

fn is_spotted(answer: Str, layout: Layout) -> Bool {
  is_easy_to_spot(example().lettered(answer, layout).drawings[0])
}

test "rows of three letters are easy to spot, unless they're sideways" {
  expect not is_spotted("LANTERNS", :stacked) and is_spotted("LIGHTHOUSE", :stacked)
  expect not is_spotted("GO", :across) and is_spotted("OWL", :across)
  expect not is_spotted("LIGHTHOUSE", :sideways)
}

test "a very long word is narrow even sideways, and punctuation doesn't make a word so" {
  expect is_spotted("ELECTROCARDIOGRAPHS", :sideways)
  expect not is_spotted("I'M IN!", :sideways) and not is_spotted("HI!!", :stacked)
}

test "nothing is said of an empty drawing, or of one that wasn't typed" {
  expect not is_easy_to_spot(Drawing { is_typed: true })
  expect not is_easy_to_spot(Drawing { strokes: lettering.write("OWL", :across).strokes })
}
