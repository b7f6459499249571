// The warning that typed letters can be made out on the bare paper.
import ../rules/disguise
import ../workshop
import ./sheet_names { name_sheets }

live at_risk = disguise.sheets_at_risk(workshop.settled.drawings)

pub view ReadabilityWarning() {
  if not @at_risk.is_empty() {
    <small class="warning">
      if workshop.settled.drawings.size == 1 { "This" } else { {name_sheets(@at_risk)} }
      " may be readable without the can."
      if workshop.settled.layout != :sheet_by_sheet { " Try “Sheet by sheet”." }
    </small>
  }
}
