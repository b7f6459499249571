// Undo, the browser's storage, and Save and Open.
import json
import test_tabs { css, open_blank_tab, open_tab }
import ./page_helpers { can_on_sheet, open_file, write }
import ./rules/design { example }

with test_tabs

test "Undo and Redo go through the changes, and writing the same thing twice is one" {
  tab = open_tab("/")
  write(tab, "LO")
  write(tab, "LO")
  tab.click("Undo")
  expect tab.value("Answer") == "SECRET" and tab.is_disabled("Undo")
  tab.click("Redo")
  expect tab.count(css("#plan .ink")) == 2 and tab.is_disabled("Redo")
}

test "Undo keeps 200 steps, and each press of an arrow key is one" {
  set_time_limit(120s)
  tab = open_tab("/")
  tab.click("Clear")
  tab.reload()
  expect can_on_sheet(tab) == ["148", "52", "33"]
  tab.focus(css(".can-top"))
  for _ in 0..101 { tab.press("left") }
  for _ in 0..100 { tab.press("down") }
  expect can_on_sheet(tab) == ["47", "152", "33"]
  for _ in 0..200 { tab.press("ctrl+z") }
  expect can_on_sheet(tab) == ["147", "52", "33"] and tab.is_disabled("Undo")
  tab.press("ctrl+y")
  expect can_on_sheet(tab) == ["146", "52", "33"]
}

test "the design outlasts a reload" {
  tab = open_tab("/")
  write(tab, "LO")
  tab.reload()
  expect tab.value("Answer") == "LO" and tab.count(css("#plan .ink")) == 2
}

test "Undo can't erase another tab's work" {
  (first, second) = (open_tab("/"), open_tab("/"))
  write(first, "LO")
  write(second, "HI")
  expect first.value("Answer") == "HI" and first.is_disabled("Undo")
}

test "the page works when its storage is damaged and full" {
  tab = open_blank_tab()
  tab.store(:local, "design", `{"drawing":7}`)
  tab.set_storage_full(true)
  tab.visit("/")
  write(tab, "LO")
  expect tab.count(css("#plan .ink")) == 2
}

test "a saved design opens again, twice over, and opening can be undone" {
  tab = open_tab("/")
  write(tab, "LO")
  tab.type("Can width slider", "50")
  tab.click("Save")
  for _ in 0..2 {
    write(tab, "HIT")
    tab.type("Can width slider", "70")
    open_file(tab, tab.downloads()[0].body)
    expect tab.value("Answer") == "LO" and tab.value("Can width") == "50"
    expect tab.count(css("#plan .ink")) == 2
  }

  tab.click("Undo")
  expect tab.value("Answer") == "HIT"
}

test "a file that isn't a possible design is refused" {
  good = json.encode(example())
  bad = each(
    "",
    "[1, 2]",
    good.replace(`"diameter":66`, `"diameter":-4`),
    good.replace(`"y":40`, `"y":4000`),
  )
  tab = open_tab("/")
  open_file(tab, bad)
  expect tab.is_visible("That isn't a design that this page saved.") and tab.is_disabled("Undo")
}
