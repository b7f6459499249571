// The marks that show the setter which parts of a sheet have a fault.
import ./footprint { Share, is_covered_at, is_partly_covered }
import ./paper { Paper, Point }
import ./warp { Fault, Sheet, Smear, Speck, is_below_rim }

// A mark runs through a speck that has a fault, from one of its neighbors to the other.
pub data Mark { before: Speck, speck: Speck, after: Speck }

pub fn marks(sheet: Sheet, fault: Fault) -> List<Mark> {
  claim every mark in result { mark.speck.fault == fault }
  claim every smear in sheet.smears {
    are_marked(smear.spine, fault, result) and are_marked(smear.edge, fault, result)
  }

  sheet.smears.flat_map(smear => marks_along(smear.spine, fault) + marks_along(smear.edge, fault))
}

spec fn are_marked(specks: [Speck], fault: Fault, marks: [Mark]) -> Bool {
  every i, speck in specks {
    if speck.fault == fault {
      any mark in marks {
        identical(mark.speck, speck)
          and identical(mark.before, specks[max(i - 1, 0)])
          and identical(mark.after, specks[min(i + 1, specks.size - 1)])
      }
    }
  }
}

fn marks_along(specks: [Speck], fault: Fault) -> List<Mark> {
  claim every mark in result { mark.speck.fault == fault }
  claim are_marked(specks, fault, result)

  var found = List<Mark>()
  for i, speck in specks {
    if speck.fault != fault { continue }
    (before, after) = (specks[max(i - 1, 0)], specks[min(i + 1, specks.size - 1)])
    found.push(Mark { before, speck, after })
  }

  found
}

pub fn strokes_with(sheet: Sheet, fault: Fault) -> Int {
  claim result == sheet.smears.count(smear => {
    (any speck in smear.spine { speck.fault == fault })
      or (any speck in smear.edge { speck.fault == fault })
  })

  sheet.smears.count(smear => has_fault(smear, fault))
}

fn has_fault(smear: Smear, fault: Fault) -> Bool {
  smear.spine.any(speck => speck.fault == fault) or smear.edge.any(speck => speck.fault == fault)
}

// Whether the whole drawing will be seen in the can.
pub fn is_clean(sheet: Sheet) -> Bool {
  claim result == every smear in sheet.smears {
    (every speck in smear.spine { speck.fault is none })
      and (every speck in smear.edge { speck.fault is none })
  }

  not sheet.smears.any(smear => Fault.all.any(fault => has_fault(smear, fault)))
}

// Which of a puzzle's sheets have marks, counting from 0.
pub fn marked_sheets(sheets: [Sheet]) -> List<Int> {
  claim every i, sheet in sheets { result.has(i) == not is_clean(sheet) }
  claim every i in result { 0 <= i < sheets.size }

  var marked = List<Int>()
  for i, sheet in sheets {
    if not is_clean(sheet) { marked.push(i) }
  }

  marked
}

// One of the straight lines that are printed, which leads to a point of a spine or an edge.
pub spec data Line { stroke: Int, is_edge: Bool, end: Int }

spec fn Line.specks(self, sheet: Sheet) -> [Speck] {
  smear = sheet.smears.get(@stroke) else return []
  if @is_edge { smear.edge } else { smear.spine }
}

// Whether a place on a line is 8 mm inside each edge of the paper, and above the footer.
spec fn is_printed_at(from: Point, to: Point, share: Share, paper: Paper) -> Bool {
  800 * share.whole <= share.between(from.x, to.x) <= (paper.width() - 800) * share.whole
    and 800 * share.whole <= share.between(from.y, to.y) <= (paper.height() - 2000) * share.whole
}

spec fn runs_along(marks: [Mark], from: Point, to: Point) -> Bool {
  any mark in marks {
    (mark.before.at == from and mark.speck.at == to)
      or (mark.speck.at == from and mark.after.at == to)
  }
}

// What would hurt a setter is ink that's lost without a warning. This is about every place on every
// line, and not just the points at which faults are judged.
pub proof fn no_ink_is_lost_unmarked(sheet: Sheet, line: Line, share: Share) {
  require 0 <= line.end < line.specks(sheet).size, share.is_on_line()

  spec (start, end) = (line.specks(sheet)[max(line.end - 1, 0)], line.specks(sheet)[line.end])
  spec is_under_can = is_covered_at(start.at, end.at, share, sheet.setup.can)
  spec is_printed = is_printed_at(start.at, end.at, share, sheet.setup.paper)
  claim if is_clean(sheet) {
    is_printed and not is_under_can and is_below_rim(end, sheet.setup)
  }

  claim if is_under_can { runs_along(marks(sheet, :hidden), start.at, end.at) }
  claim is_printed
    or runs_along(marks(sheet, :off_paper), start.at, end.at)
    or runs_along(marks(sheet, :hidden), start.at, end.at)

  spec specks = line.specks(sheet)
  prove end.fault == warp.due_fault(end, start.at, sheet.setup)
  prove start.fault == warp.due_fault(start, specks[max(line.end - 2, 0)].at, sheet.setup)
  prove are_marked(specks, :hidden, marks(sheet, :hidden))
  prove are_marked(specks, :off_paper, marks(sheet, :off_paper))
  marked_at_either_end(specks, line.end, :hidden, marks(sheet, :hidden))
  stays_between(start.at.x, end.at.x, share, 800, sheet.setup.paper.width() - 800)
  stays_between(start.at.y, end.at.y, share, 800, sheet.setup.paper.height() - 2000)
}

proof fn marked_at_either_end(specks: [Speck], end: Int, fault: Fault, marks: [Mark]) {
  require 0 <= end < specks.size, are_marked(specks, fault, marks)

  spec (from, to) = (specks[max(end - 1, 0)], specks[end])
  claim if from.fault == fault or to.fault == fault { runs_along(marks, from.at, to.at) }
}

proof fn stays_between(from: Int, to: Int, share: Share, low: Int, high: Int) {
  require share.is_on_line()
  claim if low <= from <= high and low <= to <= high {
    low * share.whole <= share.between(from, to) <= high * share.whole
  }
}
