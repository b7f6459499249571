// A clue as it's set in type in the can's circle. Lengths are whole micrometers, and places are
// measured from the circle's middle.
import unicode
import ./clue { printed_lines }
import ./marks { strokes_with }
import ./warp { Sheet }

// The dot reaches 5.2 mm in from the circle. Keeping this far in clears it on every side.
const border = 6000

// The type is measured in twentieths of its size, which is at most the title's 4.4 mm.
const em = 20
const largest_unit = 220

// These are the proportions of a typewriter's face. The last is the room for one more accent.
const column = 12
const ascent = 19
const leading = 24
const accent = 8

// A line is centered, and is drawn at just this width, whichever font the printer has.
pub data Line { words: Text, width: Int, baseline: Int }

pub data Caption { type_size: Int, lines: List<Line> }

pub fn set_in_circle(clue: Str, sheet: Sheet) -> Caption {
  claim has_lines_of(result, clue) and is_clear_of_the_dot(result, sheet)

  // Ink that's tucked under the can is in the circle too, but never in the inner half of it.
  radius = sheet.setup.can.diameter * 500
  set_within(clue, if strokes_with(sheet, :hidden) > 0 { radius / 2 } else { radius - border })
}

pub spec fn has_lines_of(caption: Caption, clue: Str) -> Bool {
  caption.lines.map(line => line.words) == printed_lines(clue)
}

// The dot's radius is 1.2 mm, and its middle is 4 mm in from the circle, toward the eye. This is
// half a millimeter further in than that could reach, wherever the eye is.
pub spec fn is_clear_of_the_dot(caption: Caption, sheet: Sheet) -> Bool {
  is_within(caption, sheet.setup.can.diameter * 500 - 4000 - 1200 - 500)
}

spec fn is_within(caption: Caption, radius: Int) -> Bool {
  every line in caption.lines { is_line_within(line, caption.type_size, radius) }
}

// Letters reach 95% of the type's size above their baseline, and 25% below it.
spec fn is_line_within(line: Line, type_size: Int, radius: Int) -> Bool {
  is_near_middle(line.width / 2, line.baseline - type_size * 95 / 100, radius)
    and is_near_middle(line.width / 2, line.baseline + type_size * 25 / 100, radius)
}

spec fn is_near_middle(x: Int, y: Int, radius: Int) -> Bool { x * x + y * y <= radius * radius }

fn set_within(clue: Str, radius: Int) -> Caption {
  require radius >= 0
  claim has_lines_of(result, clue) and is_within(result, radius)

  words = printed_lines(clue)
  half_width = (words.map(line => columns_in(line)).max() else 0) * (column / 2)
  half_height = words.size * (leading / 2)
  with_accents = half_height + (words.map(line => tallest_stack(line)).max() else 0) * accent
  unit = unit_to_fit(half_width, with_accents, radius)
  var lines = List<Line>()
  for i, line in words {
    invariant lines.map(it => it.words) == words[..i]

    (columns, baseline) = (columns_in(line), i * leading + ascent - half_height)

    // The line's top and bottom corners are in the box, and so in the circle.
    proof box_holds_place(columns * 6, baseline - 19, half_width, with_accents, unit, radius)
    proof box_holds_place(columns * 6, baseline + 5, half_width, with_accents, unit, radius)
    lines.push(Line { words: line, width: columns * column * unit, baseline: baseline * unit })
  }

  Caption { type_size: em * unit, lines }
}

// The unit at which a box's corners, x across and y down from the middle, are within a radius.
fn unit_to_fit(x: Int, y: Int, radius: Int) -> Int {
  require radius >= 0
  claim result >= 0 and is_near_middle(x * result, y * result, radius)

  reach = (x * x + y * y).isqrt() + 1
  unit = min(largest_unit, radius / reach)
  prove 0 <= unit * reach <= radius
  prove (unit * reach) * (unit * reach) <= radius * radius
  unit
}

proof fn box_holds_place(x: Int, y: Int, across: Int, down: Int, unit: Int, radius: Int) {
  require -across <= x <= across, -down <= y <= down
  require is_near_middle(across * unit, down * unit, radius)
  claim is_near_middle(x * unit, y * unit, radius)

  prove x * x <= across * across and y * y <= down * down
}

// A Chinese character or an emoji is twice as wide as a letter.
fn columns_in(line: Str) -> Int {
  claim result >= 0

  var columns = 0
  for character in unicode.graphemes(line) {
    columns += if unicode.display_width(character) > 1 { 2 } else { 1 }
  }

  columns
}

// The most accents that are piled on one letter.
fn tallest_stack(line: Str) -> Int {
  claim result >= 0

  var tallest = 0, stack = 0
  for char in line.chars {
    stack = if unicode.mark_category(char) is none { 0 } else { stack + 1 }
    tallest = max(tallest, stack)
  }

  tallest
}
