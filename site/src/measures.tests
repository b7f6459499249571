// Typing a measure, and sliding to one.
import test_tabs { BrowserTab, css, open_tab }
import ./page_helpers {
  can_on_sheet, drag, kept_design, measures, open_sheets, open_touch_screen, place_in_row,
  points_of, saved_design, switch_to, write, write_sheet_by_sheet,
}
import ./rules/drawing { Drawing }
import ./rules/vector { Vector }
import ./views/measure { Quantity }

with test_tabs

fn enter(tab: BrowserTab, field: Str, typed: Str) {
  tab.type(field, typed)
  tab.press("enter")
}

// The toasts, newest first, without the button that dismisses each.
fn messages(tab: BrowserTab) -> List<Text> {
  tab.texts(css("[data-kind]")).map(toast => Text(toast.trim_suffix(" ×")))
}

test "a width that's typed with its unit is the one that's printed, as one step for Undo" {
  tab = open_tab("/")
  tab.type("Can width", "53 mm")
  tab.click("Print…")
  expect tab.attribute(css("#printout .outline"), "r") == "26.5"
  expect tab.has_text(css("#proof"), "can, 53 mm wide") and messages(tab).is_empty()
  tab.click("Back")
  tab.click("Undo")
  expect tab.value("Can width") == "66" and tab.is_disabled("Undo")
}

test "a unit, a decimal comma and whole turns bring no complaint" {
  tab = open_tab("/")
  for (field, typed, shown) in [
    ("Can width", "53mm", "53"),
    ("Can width", "66", "66"),
    ("Can width", "52,6", "53"),
    ("Eye distance", "40 cm", "40"),
    ("Eye direction", "90°", "90"),
    ("Eye direction", "270", "-90"),
    ("Eye direction", "-200", "160"),
    ("Eye direction", "360", "0"),
    ("Eye direction", "540", "180"),
  ] {
    enter(tab, field, typed)
    expect tab.value(field) == shown and messages(tab).is_empty()
  }
}

test "text that isn't a measure changes nothing, and the page says so each time" {
  tab = open_tab("/")
  for typed in ["5.3 cm", "wide"] {
    enter(tab, "Can width", typed)
    expect tab.value("Can width") == "66" and tab.is_disabled("Undo")
    expect messages(tab).first()
      == "Can width stayed at 66 mm, since “{typed}” wasn't used. Type a number from 30 to 120."
  }
}

test "a measure that's out of range becomes the limit, and the page says so over the print dialog" {
  tab = open_tab("/")
  tab.type("Can width", "150")
  tab.click("Print…")
  expect tab.has_text(css("#proof"), "can, 120 mm wide")
  expect messages(tab) == ["Can width was changed to 120 mm, since it has to be from 30 to 120."]

  // This step fails if anything covers the message.
  tab.point_at(css("[data-kind]"), 20.0, 20.0)
}

test "a typed measure is rounded and kept within limits, and nonsense is put back" {
  (typed, shown) =
    each(("110", "110"), ("72,6", "73"), ("5", "30"), ("1e99", "120"), ("wide", "66"), ("", "66"))
  tab = open_tab("/")
  for _ in 0..2 {
    enter(tab, "Can width", typed)
    expect tab.value("Can width") == shown and tab.value("Can width slider") == shown
  }
}

test "a number is rounded before its limits are checked" {
  tab = open_tab("/")
  enter(tab, "Can width", "120.4")
  expect tab.value("Can width") == "120" and messages(tab).is_empty()
  enter(tab, "Can width", "120.5")
  expect tab.value("Can width") == "120"
  expect messages(tab) == ["Can width was changed to 120 mm, since it has to be from 30 to 120."]
}

test "the message about unused text gives the field's own amount, unit and limits" {
  (field, typed, message) = each(
    (
      "Can width",
      " ",
      "Can width stayed at 66 mm, since a blank wasn't used. Type a number from 30 to 120.",
    ),
    (
      "Pen width",
      "40 mm",
      "Pen width stayed at 34, since “40 mm” wasn't used. Type a number from 12 to 60.",
    ),
    (
      "Eye direction",
      "90 deg",
      "Eye direction stayed at 0°, since “90 deg” wasn't used. Type a number from -180 to 180.",
    ),
  )
  tab = open_tab("/")
  enter(tab, field, typed)
  expect messages(tab) == [message]
}

const endings = ["", " ", "mm", " mm", "cm", " CM", "°", " °", "\u{a0}mm ", " m", " mm mm", "x"]

data Entry { quantity: Quantity, number: Int, ending: Int }
  where -1500 <= number <= 1500 and 0 <= ending < endings.size

// What a field should hold after an entry, and whether that's what was asked for.
fn expected(entry: Entry, before: Text) -> (Text, Bool) {
  (quantity, limits) = (entry.quantity, entry.quantity.limits)
  unit = endings[entry.ending].replace("\u{a0}", "").trim().lower_ascii()
  if not unit.is_empty() and unit != quantity.unit { return (before, false) }
  var number = entry.number
  while quantity == :eye_bearing and number > 180 { number -= 360 }
  while quantity == :eye_bearing and number < -180 { number += 360 }
  ("{number.clamp(limits.least, limits.most)}", limits.has(number))
}

test "whatever is typed in any field, it's used or the page says that it wasn't" (entry: Entry) {
  set_time_limit(120s)
  tab = open_sheets([Drawing {}])
  field = entry.quantity.label
  (shown, is_used) = expected(entry, tab.value(field))
  enter(tab, field, "{entry.number}{endings[entry.ending]}")
  expect tab.value(field) == shown and tab.value("{field} slider") == shown
  expect messages(tab).map(message => message.starts_with(field))
    == if is_used { [] } else { [true] }
}

test "however a field is left, what's typed is used or the message is in sight" {
  set_time_limit(120s)
  tab = open_touch_screen()
  tab.resize(each(320, 1280), 700)
  tab.click("Add sheet")
  for way in ["tab", "ctrl+p", "click", "tap", "another sheet"] {
    tab.type("Pen width", "1")
    match way {
      "click" => tab.click("Print…")
      "tap" => tab.tap("Print…")
      "another sheet" => tab.tap(css(".draw-panel [role=tab][aria-selected=false]"))
      else => tab.press(way)
    }

    expect messages(tab).size == 1
    (box, screen) = (tab.bounding_box(css("[data-kind]")), tab.bounding_box(css("html")))
    expect box.x >= 0.0 and box.x + box.width <= screen.width and 0.0 <= box.y <= 700.0 - box.height
    tab.click("Dismiss")
    if tab.is_visible("Back") { tab.click("Back") }
  }
}

// Where a slider's thumb is when it's at an amount, in pixels from the slider's corner.
fn thumb_at(tab: BrowserTab, quantity: Quantity, amount: Int) -> (F64, F64) {
  (box, limits) = (tab.bounding_box("{quantity.label} slider"), quantity.limits)
  share = F64(amount - limits.least) / F64(limits.most - limits.least)
  (8.0 + (box.width - 16.0) * share, box.height / 2.0)
}

// Slides with a finger, and doesn't lift it.
fn slide(tab: BrowserTab, quantity: Quantity, from: Int, to: Int) {
  (start, end) = (thumb_at(tab, quantity, from), thumb_at(tab, quantity, to))
  tab.finger_down("{quantity.label} slider", start.0, start.1)
  tab.finger_move("{quantity.label} slider", end.0, end.1)
}

// In the field, the slider, the plan, the printer's page and the file that Save writes.
fn widths(tab: BrowserTab) -> List<F64> {
  numbers =
    [tab.value("Can width"), tab.value("Can width slider")].map(it => it.to_float() else 0.0)
  radii = [can_on_sheet(tab)[2], tab.attribute(css("#printout .outline"), "r") else ""]
  numbers
    + radii.map(it => 2.0 * (it.to_float() else 0.0))
    + [F64(saved_design(tab).setup.can.diameter)]
}

test "each slider sets its own measure, as one step for Undo" {
  tab = open_tab("/")
  tab.type("Can width slider", "50")
  tab.type("Can height slider", "90")
  tab.type("Eye distance slider", "60")
  tab.type("Eye height slider", "70")
  tab.type("Eye direction slider", "-30")
  expect measures(tab) == ["50", "90", "60", "70", "-30"]
  tab.click("Undo")
  expect measures(tab) == ["50", "90", "60", "70", "0"]
}

test "an interrupted slide is called off, and the next one is one step for Undo" {
  set_time_limit(120s)
  tab = open_touch_screen()
  slide(tab, :can_diameter, 66, 48)
  expect tab.value("Can width") == "48"
  tab.cancel_touch()
  expect widths(tab) == List.filled(5, 66.0) and tab.is_disabled("Undo")

  tab.click("Dismiss")
  slide(tab, :can_diameter, 66, 48)
  tab.finger_up()
  expect widths(tab) == List.filled(5, 48.0)
  tab.click("Undo")
  expect tab.value("Can width") == "66" and tab.is_disabled("Undo")
  tab.click("Redo")
  tab.reload()
  expect widths(tab) == List.filled(5, 48.0)
}

test "an interrupted slide of the pen's width leaves the sheet on show, and its last step" {
  set_time_limit(120s)
  tab = open_touch_screen()
  write_sheet_by_sheet(tab, "RED HERRING")
  switch_to(tab, 2)
  enter(tab, "Pen width", "50")
  slide(tab, :pen_width, 50, 20)
  expect tab.value("Pen width") == "20"
  tab.cancel_touch()
  expect place_in_row(tab) == (2, 2)
    and saved_design(tab).drawings.map(it => Int(it.pen)) == [34, 50]
  tab.click("Undo")
  expect saved_design(tab).drawings.map(it => Int(it.pen)) == [34, 25]
}

// The ink that's on show, the ink for the printer, and the ink of the design that the browser
// keeps.
fn inks(tab: BrowserTab) -> List<List<Vector>> {
  [
    points_of(tab, "#plan .ink"),
    points_of(tab, "#printout .smear path:first-child"),
    kept_design(tab).sheets()[0].smears[0].edge.map(speck => speck.at.in_mm()),
  ]
}

fn expect_everywhere(tab: BrowserTab, quantity: Quantity, amount: Int) {
  expect [quantity.label, "{quantity.label} slider"].all(it => tab.value(it) == "{amount}")
  drawn = inks(tab)
  expect drawn.all(ink => ink == drawn[0])
}

test "however a touch on any slider is cut short, it leaves nothing behind" {
  set_time_limit(120s)
  quantity = Quantity.all[each(0..Quantity.all.size)]
  (field, slider, far) = (quantity.label, "{quantity.label} slider", quantity.limits.most - 5)
  tab = open_touch_screen()
  write(tab, "L")
  start = tab.value(field).to_int() else panic("that's a number")
  enter(tab, field, "{start + 2}")
  tab.click("Undo")
  kept = tab.stored(:local, "design")

  slide(tab, quantity, start, far)
  expect tab.value(field) != "{start}"
  tab.cancel_touch()
  expect_everywhere(tab, quantity, start)

  // The browser takes over a swipe that begins on the track, to scroll the page.
  (x, y) = thumb_at(tab, quantity, far)
  tab.finger_down(slider, x, y)
  tab.finger_move(slider, x, y - 80.0)
  expect_everywhere(tab, quantity, start)
  tab.finger_up()
  expect_everywhere(tab, quantity, start)
  expect tab.stored(:local, "design") == kept and tab.is_enabled("Redo")

  // Coming back to where the interrupted slide began is a change like any other.
  slide(tab, quantity, start, far)
  tab.cancel_touch()
  enter(tab, field, "{start + 1}")
  tab.press_in(slider, "left")
  expect_everywhere(tab, quantity, start)
  expect tab.stored(:local, "design") == kept

  // A finger doesn't take the focus, so this is still being typed as the touch begins.
  tab.type(field, "{start + 3}")
  slide(tab, quantity, start, far)
  tab.cancel_touch()
  expect_everywhere(tab, quantity, start + 3)
}

test "a measure that's left half typed is kept when a drag begins" {
  tab = open_tab("/")
  tab.type("Can width", "50")
  drag(tab, "#plan", (148.0, 52.0), (138.0, 52.0))
  expect can_on_sheet(tab) == ["138", "52", "25"]
}

test "a measure that's still being typed outlasts an interrupted drag" {
  tab = open_touch_screen()
  tab.type("Can width", "53")
  tab.finger_down(css("#plan"), 171.3, 28.7)
  tab.finger_move(css("#plan"), 160.0, 40.0)
  expect can_on_sheet(tab)[2] != "33" and can_on_sheet(tab)[2] != "26.5"
  tab.cancel_touch()
  expect widths(tab) == List.filled(5, 53.0)
}

test "a key that calls off a slide ends it, and the arrow keys still keep their slider" {
  set_time_limit(120s)
  tab = open_touch_screen()
  write(tab, "L")
  tab.reload()
  slide(tab, :can_diameter, 66, 48)
  tab.press(each("ctrl+z", "ctrl+p"))
  tab.finger_up()
  if tab.is_visible("Back") { tab.click("Back") }
  expect_everywhere(tab, :can_diameter, 66)
  enter(tab, "Can width", "67")
  tab.press_in("Can width slider", "left")
  expect_everywhere(tab, :can_diameter, 66)
  tab.press("left")
  expect_everywhere(tab, :can_diameter, 65)
}
