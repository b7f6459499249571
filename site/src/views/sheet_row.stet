// The numbered row that switches between sheets, and the buttons that add, remove and move them.
import icons { Icon }
import widgets/tabs
import ../rules/design { max_sheets }
import ../rules/sheet_order
import ../workshop

live count = workshop.settled.drawings.size

fn add() {
  sheet = workshop.current
  workshop.apply_and_show(sheet_order.add_after(workshop.settled, sheet), sheet + 1)
}

fn remove() {
  sheet = workshop.current
  workshop.apply_and_show(sheet_order.remove(workshop.settled, sheet), max(sheet - 1, 0))
}

fn move(step: Int) {
  sheet = workshop.current
  workshop.apply_and_show(sheet_order.swap(workshop.settled, sheet, sheet + step), sheet + step)
}

// The caller draws a `tabs.Panel` with the same id.
pub view SheetRow(id: HtmlName, on.select: Int) {
  <tabs.Tabs
    id={id}
    class="sheet-row"
    aria-label="Sheets"
    items={List.filled_by(@count, sheet => sheet)}
    selected={workshop.current}
    on.select={on.select(value)}
  >
    view label(sheet) {
      <span class="sr-only">"Sheet "</span>
      <span class="sheet-number">"{sheet + 1}"</span>
      if workshop.marked.has(sheet) {
        <i class="marked"><span class="sr-only">"has marks"</span></i>
      }
    }
  </tabs.Tabs>
}

pub view SheetButtons() {
  <div class="toolbar sheet-buttons">
    <button class="ghost" disabled={@count == max_sheets} on.click={add()}>
      <Icon name={icons.plus}/>
      "Add sheet"
    </button>
    <button class="ghost" disabled={@count == 1} on.click={remove()}>
      <Icon name={icons.minus}/>
      "Remove sheet"
    </button>
    <div class="row end">
      <small class="muted" aria-hidden="true">"Move"</small>
      <button
        class="ghost icon"
        aria-label="Move sheet earlier"
        data-tip="Move this sheet earlier"
        disabled={workshop.current == 0}
        on.click={move(-1)}
      >
        <Icon name={icons.arrow_left}/>
      </button>
      <button
        class="ghost icon"
        aria-label="Move sheet later"
        data-tip="Move this sheet later"
        disabled={workshop.current == @count - 1}
        on.click={move(1)}
      >
        <Icon name={icons.arrow_right}/>
      </button>
    </div>
  </div>
}
