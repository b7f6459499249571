// The page as a whole. The files beside this one each test one subject, and share
// page_helpers.tests.
import test_tabs { BrowserTab, css, open_tab, role }
import ./page_helpers {
  open_touch_screen, open_written, printed, saved_design, stacked, write_sheet_by_sheet,
}

with test_tabs

test "the page opens on an example that's ready to print" {
  tab = open_tab("/")
  expect tab.value("Answer") == "SECRET"
  expect tab.count(css("#plan .ink")) == 10
  expect tab.texts(css(".faults b")) == ["All of it is on the paper and clear of the can"]
  expect tab.count(css(".mark")) == 0
}

test "the example in README.md runs as it's shown" {
  set_time_limit(120s)
  tab = open_written("RED HERRING")
  expect saved_design(tab).drawings == stacked(["RED", "HERRING"])
  tab.type("Can width", "75")
  tab.type("Can height", "120")
  tab.press("enter")
  expect tab.texts(css(".findings b"))
    == ["Sheets 1 and 2 have marks", "1 stroke goes off the paper"]
  tab.click("Make it fit")
  expect tab.texts(css(".findings b")) == ["All of it is on the paper and clear of the can"]
  tab.click("Taller")
  expect tab.texts(css(".caption .verdict")) == ["12% distorted"]
  tab.click("Print…")
  tab.type("Title", "Gone fishing")
  tab.type("Clue", "Start here")
  expect tab.has_text(role(:dialog), "Print on A4, landscape, at 100%")
  tab.click("Print")
  footer = "Gone fishing/Stand a shiny can, 75 mm wide, on the circle. "
    + "Look from the dot's side, 45 cm away and 35 cm up./50 mm"
  expect printed(tab, :everything) == ["Sheet 1 of 2/{footer}/Start here", "Sheet 2 of 2/{footer}"]
}

test "the help opens and closes" {
  tab = open_tab("/")
  tab.click("Help")
  expect tab.has_text(role(:dialog), "Select the next point")
  tab.click("Close")
  expect tab.count(role(:dialog)) == 0
}

test "the page and its dialogs fit a phone and a tablet" {
  set_time_limit(120s)
  tab = open_tab("/")
  tab.resize(each(360, 800, 1200), 800)
  tab.type("Can width slider", "100")
  expect not tab.overflows_horizontally(css("html, .panel"))
  tab.click(each("Print…", "Help"))
  expect not tab.overflows_horizontally(css("dialog"))
}

fn expect_to_fit(tab: BrowserTab, width: Int) {
  tab.resize(width, 800)
  expect not tab.overflows_horizontally(css("html"))
  buttons = tab.bounding_boxes(css(".studio > header .row > *"))
  expect buttons.size == 6
  for i, button in buttons {
    expect 0.0 <= button.x and button.x + button.width <= F64(width)
    expect button.width >= 24.0 and not buttons[..i].any(other => other.overlaps(button))
  }
}

test "the top bar's buttons are all in sight on a phone" {
  set_time_limit(120s)
  tab = open_touch_screen()
  if each(false, true) { write_sheet_by_sheet(tab, "LIGHTHOUSE KEEPER") }
  for width in [320, 360, 390, 412] { expect_to_fit(tab, width) }
}

test "from 320 pixels up, with touch or a mouse, the busiest page fits the screen" {
  set_time_limit(120s)
  tab = if each(true, false) { open_touch_screen() } else { open_tab("/") }
  write_sheet_by_sheet(tab, "A B C D E F G H I J")
  tab.type("Can width slider", "120")
  tab.type("Can height slider", "40")
  expect tab.is_visible("Make it fit")

  // The styles change at multiples of 20, so this tries each layout at its narrowest.
  for width in 320..=1200 by 20 { expect_to_fit(tab, width) }
}

test "nothing that's done at random breaks the page" {
  set_time_limit(120s)
  open_tab("/").run_random_steps(80)
}

test "nothing that's done at random breaks a puzzle of several sheets" {
  set_time_limit(120s)
  open_written("RED HERRING PIE").run_random_steps(80)
}
