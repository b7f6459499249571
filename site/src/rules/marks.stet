// The marks that show the setter which parts of a sheet have a fault.
import ./warp { Fault, Sheet, Smear, Speck }

// A mark runs through a speck that has a fault, from one of its neighbors to the other.
pub data Mark { before: Speck, speck: Speck, after: Speck }

pub fn marks(sheet: Sheet, fault: Fault) -> List<Mark> {
  claim every mark in result { mark.speck.fault == fault }
  claim every smear in sheet.smears {
    are_marked(smear.spine, fault, result) and are_marked(smear.edge, fault, result)
  }

  sheet.smears.flat_map(smear => marks_along(smear.spine, fault) + marks_along(smear.edge, fault))
}

spec fn are_marked(specks: [Speck], fault: Fault, marks: [Mark]) -> Bool {
  every speck in specks {
    if speck.fault == fault {
      any mark in marks { identical(mark.speck, speck) }
    }
  }
}

fn marks_along(specks: [Speck], fault: Fault) -> List<Mark> {
  claim every mark in result { mark.speck.fault == fault }
  claim are_marked(specks, fault, result)

  var found = List<Mark>()
  for i, speck in specks {
    if speck.fault != fault { continue }
    (before, after) = (specks[max(i - 1, 0)], specks[min(i + 1, specks.size - 1)])
    found.push(Mark { before, speck, after })
  }

  found
}

pub fn strokes_with(sheet: Sheet, fault: Fault) -> Int {
  sheet.smears.count(smear => has_fault(smear, fault))
}

fn has_fault(smear: Smear, fault: Fault) -> Bool {
  smear.spine.any(speck => speck.fault == fault) or smear.edge.any(speck => speck.fault == fault)
}

// Whether the whole drawing will be seen in the can.
pub fn is_clean(sheet: Sheet) -> Bool {
  claim result == every smear in sheet.smears {
    (every speck in smear.spine { speck.fault is none })
      and (every speck in smear.edge { speck.fault is none })
  }

  not sheet.smears.any(smear => Fault.all.any(fault => has_fault(smear, fault)))
}
