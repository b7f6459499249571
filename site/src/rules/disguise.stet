// Whether a typed answer can be made out on the paper, without the can.
import ./drawing { Drawing }
import ./editing { figure_of }
import ./ink

// A letter that's narrower than this, in the frame's units, keeps its shape on the paper. Letters
// that are written three to a row are just under it.
const narrow = 250.0

// Which sheets may be readable, counting from 0.
pub fn sheets_at_risk(drawings: [Drawing]) -> List<Int> {
  List.filled_by(drawings.size, sheet => sheet).filter(sheet => is_easy_to_spot(drawings[sheet]))
}

// This measures the drawing, since its letters may have been shrunk since they were typed. It goes
// by most of the line, so that a dot or an underline doesn't decide it. A hand-drawn letter's
// strokes needn't be joined, so there's no telling how wide that is.
fn is_easy_to_spot(drawing: Drawing) -> Bool {
  if not drawing.is_typed { return false }
  strokes = drawing.strokes
  var measured = Set<Int>(), narrow_points = 0, wide_points = 0
  for first in 0..strokes.size {
    if measured.has(first) { continue }
    letter = figure_of(drawing, first)
    for stroke in letter { measured.add(stroke) }
    xs = letter.flat_map(stroke => ink.spine(strokes[stroke]).map(point => point.x))
    if width_of(xs) < narrow { narrow_points += xs.size } else { wide_points += xs.size }
  }

  narrow_points > wide_points
}

fn width_of(xs: [F64]) -> F64 {
  var left = xs[0], right = xs[0]
  for x in xs { (left, right) = (min(left, x), max(right, x)) }
  right - left
}
