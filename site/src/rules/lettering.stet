// Writes an answer as strokes, which the setter can then reshape like any others.
import ./drawing { Drawing, Node, Spot, Stroke, thinnest_pen }
import ./glyphs { glyph }
import ./spaces { without_spaces, words_lose_only_spaces }
import ./vector { Vector }

pub const max_letters = 20
const max_rows = 4

// Stacked, this many letters are two to a row, which is wide enough to hide them.
const max_part = 8

// The part of the frame that's written in. It keeps clear of the can's sides and its foot.
const corner = Vector { x: 70.0, y: 40.0 }
const extent = Vector { x: 860.0, y: 760.0 }

// How much of the room that a letter or a line has is left as a gap after it.
const letter_gap = 0.32
const line_gap = 0.28

// A letter is at most this many times as tall as it's wide.
const slimness = 8.0

// A quarter of an ellipse has its handles this share of the way to its corner.
const roundness = 0.56

pub type Refusal = blank | too_long | no_glyph(Char)

// The further round the can a letter reaches, the less its smear looks like a letter. Writing that
// goes straight across is the easiest to read in the can, but also without it.
pub table Layout | label: Str {
  stacked        | "Stacked"
  sideways       | "Sideways"
  across         | "Across"
  sheet_by_sheet | "Sheet by sheet"
}

pub fn write_sheets(answer: Str, layout: Layout) -> List<Drawing> {
  claim if succeeds and layout == :sheet_by_sheet {
    result.size == parts_of(answer).size
      and every i, part in parts_of(answer) { result[i] == write(part, :stacked) }
  }

  claim if succeeds and layout != :sheet_by_sheet { result == [write(answer, layout)] }

  if layout != :sheet_by_sheet { return [write(answer, layout)] }
  parts_of(answer).map(part => write(part, :stacked))
}

// What goes on each sheet, when an answer is written sheet by sheet.
pub fn parts_of(answer: Str) -> List<Text> {
  // In order, they're the whole answer in capitals. Only its spaces are lost, and nothing repeats.
  claim if succeeds {
    result.flat_map(part => part.bytes) == without_spaces(answer.upper_ascii())
  }

  claim if succeeds {
    every part in result { 1 <= part.size <= 8 }
  }

  words = writable_words(answer)
  var parts = List<Text>()
  for word in words { parts.append(cut_into_parts(word)) }

  parts
}

fn cut_into_parts(word: Str) -> List<Text> {
  claim result.flat_map(part => part.bytes) == word.bytes
  claim every part in result { 1 <= part.size <= 8 }

  // One part fewer couldn't hold the word.
  claim (result.size - 1) * 8 < word.size

  // The longer parts come first, and are longer by just one.
  claim every i in 1..result.size { result[0].size - 1 <= result[i].size <= result[i - 1].size }

  if word.is_empty() { return [] }
  count = word.size.ceil_div(max_part)
  (shorter, spare) = (word.size / count, word.size % count)
  var parts = List<Text>(), done = 0
  for i in 0..count {
    invariant parts.size == i and done == i * shorter + min(i, spare)
    invariant parts.flat_map(part => part.bytes) == word.bytes[..done]
    invariant every k, part in parts { part.size == shorter + Int(k < spare) }

    size = if i < spare { shorter + 1 } else { shorter }
    parts.push(word[done..done + size])
    done += size
  }

  parts
}

// One sheet's drawing.
pub fn write(answer: Str, layout: Layout) -> Drawing {
  words = writable_words(answer)
  match layout {
    :stacked | :sheet_by_sheet => write_lines(stack_of(words), upright)
    :sideways => write_lines(one_or_two_rows(words), on_its_side)
    :across => write_lines(one_or_two_rows(words), upright)
  }
}

// The answer's words in capitals, if it can be written.
fn writable_words(answer: Str) -> List<Text> {
  claim if succeeds {
    result.flat_map(word => word.bytes) == without_spaces(answer.upper_ascii())
  }

  words = answer.upper_ascii().words().list().map(word => Text(word))
  proof words_lose_only_spaces(answer.upper_ascii())
  proof flat_map_same(
    words,
    word => word.bytes,
    answer.upper_ascii().bytes.word_list(),
    word => word,
  )
  tidy = words.join(" ")
  if tidy.is_empty() { fail Refusal.blank }
  for letter in tidy.chars {
    if letter != ' ' and glyph(letter) is none { fail Refusal.no_glyph(letter) }
  }

  if tidy.size > max_letters { fail Refusal.too_long }
  words
}

// A phrase that would be cramped on one line is broken at the space that's nearest its middle.
fn one_or_two_rows(words: [Text]) -> List<Text> {
  whole = words.join(" ")
  breaks = List.filled_by(words.size - 1, i => [words[..i + 1].join(" "), words[i + 1..].join(" ")])
  best = breaks.min_by(lines => max(lines[0].size, lines[1].size))
  if whole.size > 6 and best is some(lines) { [lines[0], lines[1]] } else { [whole] }
}

// A short phrase has a row for each word. Anything else has as few letters to a row as it can.
fn stack_of(words: [Text]) -> List<Text> {
  if 1 < words.size <= max_rows { return copy words }
  letters = words.join("")
  letters.bytes.chunks(letters.size.ceil_div(max_rows)).map(row => row.utf8_lossy())
}

// A box to write in, by its first corner and the two sides that leave it.
data Cell { origin: Vector, across: Vector, down: Vector }

const upright = Cell {
  origin: corner,
  across: Vector { x: extent.x },
  down: Vector { y: extent.y },
}

const on_its_side = Cell {
  origin: corner + Vector { y: extent.y },
  across: Vector { y: -extent.y },
  down: Vector { x: extent.x },
}

fn Cell.at(self, x: F64, y: F64) -> Vector { @origin + @across * x + @down * y }

fn Cell.place(self, digits: Str) -> Vector {
  pair = digits.to_int() else panic("a glyph's node is two digits")
  @at(F64(pair / 10) / 8.0, F64(pair % 10) / 8.0)
}

// Positions here are shares of the page's width and height.
fn write_lines(lines: [Text], page: Cell) -> Drawing {
  longest = lines.map(line => line.size).max() else 1
  advance = 1.0 / (F64(longest) - letter_gap)
  across = page.across * (advance * (1.0 - letter_gap))
  rows = F64(lines.size) - line_gap
  leading = min(1.0 / rows, slimness * across.length() / page.down.length() / (1.0 - line_gap))
  down = page.down * (leading * (1.0 - line_gap))
  top = (1.0 - leading * rows) / 2.0

  var strokes = List<Stroke>()
  for row, line in lines {
    indent = F64(longest - line.size) / 2.0
    for column, letter in line.bytes {
      origin = page.at(advance * (indent + F64(column)), top + leading * F64(row))
      for steps in (glyph(Char(letter)) else continue).split(',') {
        strokes.push(trace_stroke(steps, Cell { origin, across, down }))
      }
    }
  }

  pen = min(across.length() * 0.28, down.length() * 0.17)
  Drawing { strokes, pen: pen.to_int_clamped(thinnest_pen, 36), is_typed: true }
}

fn trace_stroke(steps: Str, cell: Cell) -> Stroke {
  var nodes = List<Node>()
  var pull: Vector? = none
  for step in steps.words() {
    if step.strip_prefix("~") is some(digits) {
      pull = cell.place(digits)
      continue
    }

    var node = Node.corner(Spot.nearest(cell.place(step)))
    if pull.take() is some(toward) {
      edit last = nodes[nodes.size - 1]
      last.after = Spot.nearest(last.at.vector().toward(toward, roundness))
      node.before = Spot.nearest(node.at.vector().toward(toward, roundness))
    }

    nodes.push(node)
  }

  Stroke { nodes }
}
