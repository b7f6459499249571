// Writes an answer as strokes, which the setter can then reshape like any others.
import ./drawing { Drawing, Node, Spot, Stroke, thinnest_pen }
import ./glyphs { glyph }
import ./vector { Vector }

pub const max_letters = 20

// The part of the frame that's written in. It keeps clear of the can's sides and its foot.
const corner = Vector { x: 80.0, y: 140.0 }
const extent = Vector { x: 840.0, y: 600.0 }

// How much of the room that a letter or a line has is left as a gap after it.
const letter_gap = 0.36
const line_gap = 0.22

// A quarter of an ellipse has its handles this share of the way to its corner.
const roundness = 0.56

pub type Refusal = blank | too_long | no_glyph(Char)

pub fn write(answer: Str) -> Drawing {
  words = answer.upper_ascii().words().list().map(word => Text(word))
  tidy = words.join(" ")
  if tidy.is_empty() { fail Refusal.blank }
  for letter in tidy.chars {
    if letter != ' ' and glyph(letter) is none { fail Refusal.no_glyph(letter) }
  }

  if tidy.size > max_letters { fail Refusal.too_long }
  write_lines(lines_of(words))
}

// A phrase that would be cramped on one line is broken at the space that's nearest its middle.
fn lines_of(words: [Text]) -> List<Text> {
  whole = words.join(" ")
  breaks = List.filled_by(words.size - 1, i => [words[..i + 1].join(" "), words[i + 1..].join(" ")])
  best = breaks.min_by(lines => max(lines[0].size, lines[1].size))
  if whole.size > 6 and best is some(lines) { [lines[0], lines[1]] } else { [whole] }
}

fn write_lines(lines: [Text]) -> Drawing {
  longest = lines.map(line => line.size).max() else 1
  advance = min(extent.x / (F64(longest) - letter_gap), 420.0)
  leading = min(extent.y / (F64(lines.size) - line_gap), advance * 4.0)
  size = Vector { x: advance * (1.0 - letter_gap), y: leading * (1.0 - line_gap) }
  top = corner.y + (extent.y - leading * (F64(lines.size) - line_gap)) / 2.0

  var strokes = List<Stroke>()
  for row, line in lines {
    left = corner.x + (extent.x - advance * (F64(line.size) - letter_gap)) / 2.0
    for column, letter in line.bytes {
      origin = Vector { x: left + advance * F64(column), y: top + leading * F64(row) }
      shape = glyph(Char(letter)) else continue
      for steps in shape.split(',') { strokes.push(trace_stroke(steps, Cell { origin, size })) }
    }
  }

  Drawing { strokes, pen: (advance * 0.19).to_int_clamped(thinnest_pen, 44) }
}

// The box that one letter is written in.
data Cell { origin: Vector, size: Vector }

fn Cell.place(self, digits: Str) -> Vector {
  pair = digits.to_int() else panic("a glyph's node is two digits")
  @origin + Vector { x: @size.x * F64(pair / 10) / 8.0, y: @size.y * F64(pair % 10) / 8.0 }
}

fn trace_stroke(steps: Str, cell: Cell) -> Stroke {
  var nodes = List<Node>()
  var pull: Vector? = none
  for step in steps.words() {
    if step.strip_prefix("~") is some(digits) {
      pull = cell.place(digits)
      continue
    }

    var node = Node.corner(Spot.nearest(cell.place(step)))
    if pull.take() is some(toward) {
      edit last = nodes[nodes.size - 1]
      last.after = Spot.nearest(last.at.vector().toward(toward, roundness))
      node.before = Spot.nearest(node.at.vector().toward(toward, roundness))
    }

    nodes.push(node)
  }

  Stroke { nodes }
}
