// Typing a measure, and sliding to one.
import test_tabs { BrowserTab, css, open_tab }

with test_tabs

fn enter(tab: BrowserTab, field: Str, typed: Str) {
  tab.type(field, typed)
  tab.press("enter")
}

fn messages(tab: BrowserTab) -> List<Text> { tab.texts(css("[data-kind]")) }

test "a width that's typed with its unit is the one that's printed, as one step for Undo" {
  tab = open_tab("/")
  tab.type("Can width", "53 mm")
  tab.click("Print…")
  expect tab.attribute(css("#printout .outline"), "r") == "26.5"
  expect tab.has_text(css("#proof"), "can, 53 mm wide") and messages(tab).is_empty()
  tab.click("Back")
  tab.click("Undo")
  expect tab.value("Can width") == "66" and tab.is_disabled("Undo")
}

test "a unit, a decimal comma and whole turns bring no complaint" {
  tab = open_tab("/")
  for (field, typed, shown) in [
    ("Can width", "53mm", "53"),
    ("Can width", "66", "66"),
    ("Can width", "52,6", "53"),
    ("Eye distance", "40 cm", "40"),
    ("Eye direction", "90°", "90"),
    ("Eye direction", "270", "-90"),
    ("Eye direction", "-200", "160"),
    ("Eye direction", "360", "0"),
    ("Eye direction", "540", "180"),
  ] {
    enter(tab, field, typed)
    expect tab.value(field) == shown and messages(tab).is_empty()
  }
}

test "text that isn't a measure changes nothing, and the page says so each time" {
  tab = open_tab("/")
  for typed in ["5.3 cm", "wide"] {
    enter(tab, "Can width", typed)
    expect tab.value("Can width") == "66" and tab.is_disabled("Undo")
    expect messages(tab).last()
      == "Can width is still 66 mm, since “{typed}” wasn't used. Type a number from 30 to 120."
  }
}

test "a measure that's out of range becomes the limit, and the page says so over the print dialog" {
  tab = open_tab("/")
  tab.type("Can width", "150")
  tab.click("Print…")
  expect tab.has_text(css("#proof"), "can, 120 mm wide")
  expect messages(tab) == ["Can width was changed to 120 mm, since it has to be from 30 to 120."]

  // This step fails if anything covers the message.
  tab.point_at(css("[data-kind]"), 20.0, 20.0)
}
