import json
import test_tabs { BrowserTab, css, open_blank_tab, open_tab, role }
import ./page_helpers { can_on_sheet, open_file, open_touch_screen, write, write_sheet_by_sheet }
import ./rules/design { example }

with test_tabs

test "the page opens on an example that's ready to print" {
  tab = open_tab("/")
  expect tab.value("Answer") == "SECRET"
  expect tab.count(css("#plan .ink")) == 10
  expect tab.texts(css(".faults b")) == ["All of it is on the paper and clear of the can"]
  expect tab.count(css(".mark")) == 0
}

test "each stroke of a typed answer becomes one smear" {
  tab = open_tab("/")
  write(tab, "Hot")
  expect tab.count(css("#plan .ink")) == 3 + 1 + 2
}

test "choosing a layout rewrites the answer, and the weakest one comes with a warning" {
  warning = "This may be readable without the can. Try “Sheet by sheet”."
  tab = open_tab("/")
  stacked = tab.attribute(css("#plan .gaze + .ink"), "d")
  expect not tab.is_visible(warning)
  tab.type("Layout", "Across")
  expect tab.attribute(css("#plan .gaze + .ink"), "d") != stacked and tab.is_visible(warning)
  tab.click("Undo")
  expect tab.value("Layout") == "stacked"
}

test "letters that Make it fit has shrunk come with the warning" {
  tab = open_tab("/")
  tab.type("Can width slider", "100")
  tab.type("Can height slider", "50")
  tab.click("Make it fit")
  expect tab.is_visible("This may be readable without the can. Try “Sheet by sheet”.")
}

test "an answer that can't be written is explained, and the drawing stays" {
  (answer, message) = each(
    (" ", "Type an answer first."),
    ("A".repeat(21), "A can has room for 20 characters at most."),
    ("R&D", "There's no ready-made “&”. Leave it out, and draw it with the pen."),
  )
  tab = open_tab("/")
  write(tab, answer)
  expect tab.texts(role(:alert)) == [message]
  expect tab.count(css("#plan .ink")) == 10 and tab.is_disabled("Undo")
  write(tab, "OK")
  expect tab.count(role(:alert)) == 0
}

test "Undo and Redo go through the changes, and writing the same thing twice is one" {
  tab = open_tab("/")
  write(tab, "LO")
  write(tab, "LO")
  tab.click("Undo")
  expect tab.value("Answer") == "SECRET" and tab.is_disabled("Undo")
  tab.click("Redo")
  expect tab.count(css("#plan .ink")) == 2 and tab.is_disabled("Redo")
}

test "Undo keeps 200 steps, and each press of an arrow key is one" {
  set_time_limit(120s)
  tab = open_tab("/")
  tab.click("Clear")
  tab.reload()
  expect can_on_sheet(tab) == ["148", "52", "33"]
  tab.focus(css(".can-top"))
  for _ in 0..101 { tab.press("left") }
  for _ in 0..100 { tab.press("down") }
  expect can_on_sheet(tab) == ["47", "152", "33"]
  for _ in 0..200 { tab.press("ctrl+z") }
  expect can_on_sheet(tab) == ["147", "52", "33"] and tab.is_disabled("Undo")
  tab.press("ctrl+y")
  expect can_on_sheet(tab) == ["146", "52", "33"]
}

test "the design outlasts a reload" {
  tab = open_tab("/")
  write(tab, "LO")
  tab.reload()
  expect tab.value("Answer") == "LO" and tab.count(css("#plan .ink")) == 2
}

test "Undo can't erase another tab's work" {
  (first, second) = (open_tab("/"), open_tab("/"))
  write(first, "LO")
  write(second, "HI")
  expect first.value("Answer") == "HI" and first.is_disabled("Undo")
}

test "the page works when its storage is damaged and full" {
  tab = open_blank_tab()
  tab.store(:local, "design", `{"drawing":7}`)
  tab.set_storage_full(true)
  tab.visit("/")
  write(tab, "LO")
  expect tab.count(css("#plan .ink")) == 2
}

test "the help opens and closes" {
  tab = open_tab("/")
  tab.click("Help")
  expect tab.has_text(role(:dialog), "Select the next point")
  tab.click("Close")
  expect tab.count(role(:dialog)) == 0
}

test "a saved design opens again, twice over, and opening can be undone" {
  tab = open_tab("/")
  write(tab, "LO")
  tab.type("Can width slider", "50")
  tab.click("Save")
  for _ in 0..2 {
    write(tab, "HIT")
    tab.type("Can width slider", "70")
    open_file(tab, tab.downloads()[0].body)
    expect tab.value("Answer") == "LO" and tab.value("Can width") == "50"
    expect tab.count(css("#plan .ink")) == 2
  }

  tab.click("Undo")
  expect tab.value("Answer") == "HIT"
}

test "a file that isn't a possible design is refused" {
  good = json.encode(example())
  bad = each(
    "",
    "[1, 2]",
    good.replace(`"diameter":66`, `"diameter":-4`),
    good.replace(`"y":40`, `"y":4000`),
  )
  tab = open_tab("/")
  open_file(tab, bad)
  expect tab.is_visible("That isn't a design that this page saved.") and tab.is_disabled("Undo")
}

test "the page and its dialogs fit a phone and a tablet" {
  set_time_limit(120s)
  tab = open_tab("/")
  tab.resize(each(360, 800, 1200), 800)
  tab.type("Can width slider", "100")
  expect not tab.overflows_horizontally(css("html, .panel"))
  tab.click(each("Print…", "Help"))
  expect not tab.overflows_horizontally(css("dialog"))
}

fn expect_to_fit(tab: BrowserTab, width: Int) {
  tab.resize(width, 800)
  expect not tab.overflows_horizontally(css("html"))
  buttons = tab.bounding_boxes(css(".studio > header .row > *"))
  expect buttons.size == 6
  for i, button in buttons {
    expect 0.0 <= button.x and button.x + button.width <= F64(width)
    expect button.width >= 24.0 and not buttons[..i].any(other => other.overlaps(button))
  }
}

test "the top bar's buttons are all in sight on a phone" {
  set_time_limit(120s)
  tab = open_touch_screen()
  if each(false, true) { write_sheet_by_sheet(tab, "LIGHTHOUSE KEEPER") }
  for width in [320, 360, 390, 412] { expect_to_fit(tab, width) }
}

test "from 320 pixels up, with touch or a mouse, the busiest page fits the screen" {
  set_time_limit(120s)
  tab = if each(true, false) { open_touch_screen() } else { open_tab("/") }
  write_sheet_by_sheet(tab, "A B C D E F G H I J")
  tab.type("Can width slider", "120")
  tab.type("Can height slider", "40")
  expect tab.is_visible("Make it fit")

  // The styles change at multiples of 20, so this tries each layout at its narrowest.
  for width in 320..=1200 by 20 { expect_to_fit(tab, width) }
}

test "nothing that's done at random breaks the page" {
  set_time_limit(120s)
  open_tab("/").run_random_steps(80)
}
