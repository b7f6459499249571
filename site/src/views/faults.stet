// How each fault is marked on a picture, and what the page says about it.
import icons { Icon }
import ../rules/marks
import ../rules/warp { Fault, Sheet }
import ./paths
import ./sheet_names { name_sheets }
import ./view_box { ViewBox }

table problem(fault: Fault) -> Str {
  :off_paper => "off the paper"
  :hidden    => "under the can"
  :over_top  => "over the rim"
}

table remedy(fault: Fault) -> Str {
  :off_paper => "Move the can, or raise the eye."
  :hidden    => "Lift it clear of the can's foot."
  :over_top  => "Lower it, or use a taller can."
}

// The marks on a picture of the paper. Ink that lands beyond the picture is marked at its edge.
pub view Marks(sheet: Sheet, within: ViewBox) {
  for fault in Fault.all {
    path =
      paths.of_marks(marks.marks(sheet, fault), speck => within.nearest_inside(speck.at.in_mm()))
    if not path.is_empty() { <path class="mark {fault.name}" d={path}/> }
  }
}

// A verdict on all the sheets, and then the faults of the one that's shown. A brief list gives a
// remedy only if there's one kind of fault, so the faults never take over three lines.
pub view FaultList(sheets: [Sheet], shown: Int, is_brief: Bool = false) {
  live marked = marks.marked_sheets(sheets)

  <ul class="faults" class.brief={is_brief}>
    if sheets.all(sheet => sheet.smears.is_empty()) {
      <li><Icon name={icons.pen_tool}/><b>"Nothing is drawn yet"</b></li>
    } else if @marked.is_empty() {
      <li class="clean">
        <Icon name={icons.circle_check}/>
        <b>"All of it is on the paper and clear of the can"</b>
      </li>
    } else if sheets.size > 1 {
      <li class="warning">
        <b>"{name_sheets(@marked)} {if @marked.size == 1 { "has" } else { "have" }} marks"</b>
      </li>
    }
    for fault in Fault.all {
      count = marks.strokes_with(sheets[shown], fault)
      if count > 0 {
        <li class="fault {fault.name}">
          <i></i>
          <b>"{count.with_noun("stroke goes", "strokes go")} {problem(fault)}"</b>
          <small>{remedy(fault)}</small>
        </li>
      }
    }
  </ul>
}
