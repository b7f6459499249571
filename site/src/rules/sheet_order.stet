// Adding, removing and moving sheets, and which one to show when Undo or Redo has changed them.
import ./clue { Clue }
import ./design { Design, max_sheets }
import ./drawing { Drawing }

// The blank sheet starts with the pen of the one that it follows.
pub fn add_after(design: Design, sheet: Int) -> Design {
  require design.drawings.size < max_sheets
  claim result.drawings.without(sheet + 1) == design.drawings
  claim result.drawings[sheet + 1].strokes.is_empty()
  claim result.clues.without(sheet + 1) == design.clues and result.clues[sheet + 1].is_empty()
  claim result == Design { ..design, drawings: result.drawings, clues: result.clues }

  var drawings = design.drawings, clues = design.clues
  drawings.insert(sheet + 1, design.drawings[sheet].blanked())
  clues.insert(sheet + 1, "")
  Design { ..design, drawings, clues }
}

pub fn remove(design: Design, sheet: Int) -> Design {
  require design.drawings.size > 1
  claim result.drawings == design.drawings.without(sheet)
  claim result.clues == design.clues.without(sheet)
  claim result == Design { ..design, drawings: result.drawings, clues: result.clues }

  var drawings = design.drawings, clues = design.clues
  _ = drawings.remove(sheet)
  _ = clues.remove(sheet)
  Design { ..design, drawings, clues }
}

pub fn swap(design: Design, first: Int, second: Int) -> Design {
  claim result.drawings
    == design.drawings
      .with_item_at(first, design.drawings[second])
      .with_item_at(second, design.drawings[first])
  claim result.clues == design.clues
    .with_item_at(first, design.clues[second])
    .with_item_at(second, design.clues[first])
  claim result == Design { ..design, drawings: result.drawings, clues: result.clues }

  var drawings = design.drawings, clues = design.clues
  drawings.swap(first, second)
  clues.swap(first, second)
  Design { ..design, drawings, clues }
}

// Sheets that are drawn alike, such as two blank ones, are told apart by their clues.
pub fn sheet_to_show(before: Design, after: Design, shown: Int) -> Int {
  require 0 <= shown < before.drawings.size
  claim 0 <= result < after.drawings.size
  claim if before.drawings == after.drawings and before.clues == after.clues { result == shown }
  claim every sheet in 0..after.drawings.size {
    if differ_only_at(before.drawings, after.drawings, sheet) { result == sheet }
  }

  claim every sheet in 0..after.drawings.size {
    if before.drawings == after.drawings and differ_only_at(before.clues, after.clues, sheet) {
      result == sheet
    }
  }

  (was, now) = (before.drawings, after.drawings)
  at = place_to_show(was, now, shown)
  is_only_redrawn = was.size == now.size
    and was[at] != now[at]
    and was[..at] == now[..at]
    and was[at + 1..] == now[at + 1..]
  if is_only_redrawn { at } else { place_to_show(with_clues(before), with_clues(after), shown) }
}

fn with_clues(design: Design) -> List<(Drawing, Clue)> {
  List.filled_by(design.drawings.size, i => (design.drawings[i], design.clues[i]))
}

// A sheet that comes back or goes away is treated as it is by hand. If several sheets change, the
// one that was on show stays so, wherever it has moved to.
fn place_to_show<T: Equal + Copy>(before: [T], after: [T], shown: Int) -> Int {
  require 0 <= shown < before.size, after.size >= 1
  claim 0 <= result < after.size
  claim if before == after { result == shown }
  claim every sheet in 0..after.size {
    if differ_only_at(before, after, sheet) { result == sheet }
  }

  var alike = 0
  while alike < min(before.size, after.size) and before[alike] == after[alike] { alike += 1 }
  if alike < after.size
      and after.size == before.size
      and after[alike + 1..] == before[alike + 1..] {
    return alike
  }

  if after.size > before.size and after[alike + 1..] == before[alike..] { return alike }
  if after.size < before.size and after[alike..] == before[alike + 1..] { return max(alike - 1, 0) }
  if after.get(shown) == before[shown] { return shown }
  after.find(before[shown]) else min(shown, after.size - 1)
}

spec fn differ_only_at<T: Exact>(before: [T], after: [T], sheet: Int) -> Bool {
  before.size == after.size and every i, item in before { (item == after[i]) == (i != sheet) }
}
