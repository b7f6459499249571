import ./editing { figure_of }
import ./ink
import ./marks
import ./samples { answer_from, distance_to_line }
import ./setup { usual }
import ./warp { warp }

const alphabet = "ABCDEFGHIJKLMNOPQRSTUVWXYZ0123456789?!-.'"

fn places(stroke: Stroke) -> List<(Int, Int)> {
  stroke.nodes.map(node => (Int(node.at.x), Int(node.at.y)))
}

test "one letter fills the can, with its strokes joined" {
  expect write("t", :stacked).strokes.map(places)
    == [[(70, 40), (500, 40), (930, 40)], [(500, 40), (500, 800)]]
}

test "sideways writing reads up the can" {
  expect write("L", :sideways).strokes.map(places) == [[(70, 800), (930, 800), (930, 40)]]
}

test "case and spare spaces make no difference" (layout: Layout) {
  expect write_sheets("  red   Fox ", layout) == write_sheets("RED FOX", layout)
}

test "a stack has up to four rows" {
  expect stack_of(["ECHO"]) == ["E", "C", "H", "O"]
  expect stack_of(["LANTERN"]) == ["LA", "NT", "ER", "N"]
  expect stack_of(["UNDER", "THE", "OAK"]) == ["UNDER", "THE", "OAK"]
  expect stack_of(["A", "B", "C", "D", "E"]) == ["AB", "CD", "E"]
}

test "a long phrase is broken near its middle" {
  expect one_or_two_rows(["GO", "UP"]) == ["GO UP"]
  expect one_or_two_rows(["UNDER", "THE", "OAK"]) == ["UNDER", "THE OAK"]
  expect one_or_two_rows(["LIGHTHOUSE"]) == ["LIGHTHOUSE"]
}

test "what can't be written is refused, with the reason" {
  expect write("  ", :stacked) fails :blank
  expect write("café", :stacked) fails :no_glyph('é')
  expect write("I".repeat(21), :stacked) fails :too_long
  expect write("I".repeat(20), :stacked).strokes.size == 60
}

test "any answer fits the usual can and paper" (picks: List<u8>, layout: Layout) {
  answer = answer_from(picks, alphabet)
  sheets = write_sheets(answer, layout)
  expect 1 <= sheets.size <= 10 and sheets.all(drawing => marks.is_clean(warp(drawing, usual)))
}

test "the tail of a Q in the bottom row clears the can's foot" {
  expect marks.is_clean(warp(write("HQ", :stacked), usual))
}

test "every glyph can be written" {
  expect write("{Char(alphabet[each(0..alphabet.size)])}", :across).strokes.size >= 1
}

test "the strokes of a glyph move together if their ink touches" {
  letter = write("{Char(alphabet[each(0..alphabet.size)])}", each(Layout.stacked, Layout.sideways))
  for i, stroke in letter.strokes {
    for j, other in letter.strokes {
      line = ink.spine(other)
      touches = ink.spine(stroke).any(point => distance_to_line(line, point) <= F64(letter.pen))
      if touches { expect figure_of(letter, i).has(j) }
    }
  }
}

test parts_of {
  "LIGHTHOUSE KEEPER"      => ["LIGHT", "HOUSE", "KEEPER"]
  "PERISCOPE"              => ["PERIS", "COPE"]
  "CONTRAINDICATIONS"      => ["CONTRA", "INDICA", "TIONS"]
  "ELEPHANT"               => ["ELEPHANT"]
  "MISUNDERSTANDING"       => ["MISUNDER", "STANDING"]
  "ELECTROCARDIOGRAPHS"    => ["ELECTRO", "CARDIO", "GRAPHS"]
  " it's\ta  No-brainer! " => ["IT'S", "A", "NO-BRA", "INER!"]
}

test "each part is lettered as Stacked letters it alone" {
  expect write_sheets("lighthouse keeper", :sheet_by_sheet)
    == ["LIGHT", "HOUSE", "KEEPER"].map(part => write(part, :stacked))
}

test "a sheet has the strokes of each of its part's characters, in order" (picks: List<u8>) {
  answer = answer_from(picks, alphabet)
  alone = answer.replace(" ", "").bytes.map(letter => write("{Char(letter)}", :stacked))
  expect node_counts(write_sheets(answer, :sheet_by_sheet)) == node_counts(alone)
}

fn node_counts(drawings: [Drawing]) -> List<Size> {
  drawings.flat_map(drawing => drawing.strokes.map(stroke => stroke.nodes.size))
}

test "sheet by sheet, it's the whole answer that's refused" {
  expect write_sheets("  ", :sheet_by_sheet) fails :blank
  expect write_sheets("periécope", :sheet_by_sheet) fails :no_glyph('é')
  expect write_sheets("A B C D E F G H I J K", :sheet_by_sheet) fails :too_long
}
