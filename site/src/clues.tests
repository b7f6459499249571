// Typing a sheet's clue, and how it's printed.
import test_tabs { BrowserTab, css, role }
import ./page_helpers {
  change_in_another_tab, clue_and_rest, download, open_dialog, open_file, open_with_clues,
  pixels_per_mm, place_in_row, printed, saved_design, stacked, switch_to, write,
}
import ./rules/design { example }
import ./rules/vector { Vector }

with test_tabs

test "a clue shows as it's typed, changes nothing else, outlasts Escape and is one step for Undo" {
  set_time_limit(120s)
  tab = open_dialog()
  plain = download(tab).text()
  expect tab.value("Clue") == "" and tab.count(css(".clue")) == 0
  tab.type("Clue", "Look")
  expect tab.texts(css("#proof .clue text")) == ["Look"]
  tab.type("Clue", "Look before you leap")
  expect tab.texts(css("#proof .clue text")) == ["Look before you", "leap"]
  expect tab.texts(css("dialog .faults b")) == ["All of it is on the paper and clear of the can"]
  expect not tab.has_text(role(:dialog), "can't read") and tab.count(css("dialog .warning")) == 0
  tab.press("escape")
  expect printed(tab, :clue) == ["Look before you/leap"]
  tab.click("Print…")
  expect tab.value("Clue") == "Look before you leap"
  expect clue_and_rest(download(tab).text()) == ("Look before you/leap", plain)
  tab.click("Back")
  tab.click("Undo")
  expect printed(tab, :clue) == [""] and tab.is_disabled("Undo")
}

test "a clue is printed and downloaded as it was typed, but for its spaces" {
  set_time_limit(120s)
  tab = open_dialog()
  plain = download(tab).text()
  for (typed, lines) in [
    ("Sixteen letters!", "Sixteen letters!"),
    ("Incomprehensibilities abound", "Incomprehensibil/ities abound"),
    ("  Café   au lait ", "Café au lait"),
  ] {
    tab.type("Clue", typed)
    expect printed(tab, :clue) == [lines] and clue_and_rest(download(tab).text()) == (lines, plain)
    expect tab.value("Clue") == typed
  }

  tab.type("Clue", "<b> & </b>")
  expect printed(tab, :clue) == ["<b> & </b>"]
  expect clue_and_rest(download(tab).text()) == ("&lt;b&gt; &amp; &lt;/b&gt;", plain)
  tab.type("Clue", "   ")
  expect download(tab).text() == plain
}

test "the field takes 48 characters and no more" {
  tab = open_dialog()
  tab.paste("Clue", "W".repeat(60))
  expect tab.value("Clue") == "W".repeat(48)
  expect tab.texts(css("#proof .clue text")) == List.filled(3, "W".repeat(16))
}

// The top left and bottom right corners of something that's printed, in millimeters.
fn corners_of(tab: BrowserTab, part: Str) -> (Vector, Vector) {
  box = tab.bounding_box(css("#printout {part}"))
  from = Vector { x: box.x, y: box.y }
  (from / pixels_per_mm, (from + Vector { x: box.width, y: box.height }) / pixels_per_mm)
}

test "the widest clue is in the middle of the circle and clear of the dot, for any can and eye" {
  set_time_limit(120s)
  tab = open_dialog()
  tab.type("Clue", "W".repeat(48))
  tab.click("Back")
  diameter = each(30, 66, 120)
  tab.type("Can width slider", "{diameter}")
  for bearing in [0, 70, 90, 180] {
    tab.type("Eye direction slider", "{bearing}")
    expect printed(tab, :clue) == [List.filled(3, "W".repeat(16)).join("/")]
    tab.set_printing(true)
    [(from, to), circle, dot] = [".clue", ".outline", ".dot"].map(
      part => corners_of(tab, part)
    ) else {
      panic("there are three")
    }

    tab.set_printing(false)
    (middle, spot) = (circle.0.toward(circle.1, 0.5), dot.0.toward(dot.1, 0.5))
    expect from.toward(to, 0.5).distance_to(middle) < 0.3 and to.x - from.x > 16.0
    expect max(from.distance_to(middle), to.distance_to(middle)) < F64(diameter) / 2.0
    nearest = Vector { x: spot.x.clamp(from.x, to.x), y: spot.y.clamp(from.y, to.y) }
    expect nearest.distance_to(spot) > (dot.1.x - dot.0.x) / 2.0
  }
}

test "each sheet has its own clue, which moves with it and is kept" {
  set_time_limit(120s)
  tab = open_with_clues("RED HERRING", ["First at dawn", "Last at dusk"])
  expect printed(tab, :clue) == ["First at dawn", "Last at dusk"]
  tab.click("Number the sheets")
  expect printed(tab, :clue) == ["First at dawn", "Last at dusk"]
  expect clue_and_rest(download(tab).text()).0 == "Last at dusk"
  expect tab.downloads()[0].name == "puzzle-sheet-2.svg"
  herring = tab.attribute(css("#printout .smear:first-child path:first-child"), "d")
  tab.click("Back")
  tab.click("Move sheet earlier")
  tab.reload()
  expect printed(tab, :clue) == ["Last at dusk", "First at dawn"]
  expect tab.attribute(css(".leaf:first-child .smear:first-child path:first-child"), "d") == herring

  expect saved_design(tab).drawings == stacked(["HERRING", "RED"])
  write(tab, "L")
  open_file(tab, tab.downloads().last()?.body else [])
  expect printed(tab, :clue) == ["Last at dusk", "First at dawn"]
}

test "an added sheet has no clue, is still blank with one, and takes it along when it's removed" {
  set_time_limit(120s)
  tab = open_with_clues("LIGHTHOUSE KEEPER", ["One", "Two", "Three"])
  switch_to(tab, 1, row: "dialog")
  tab.click("Back")
  tab.click("Add sheet")
  expect printed(tab, :clue) == ["One", "", "Two", "Three"]
  tab.click("Print…")
  tab.type("Clue", "Rest here")
  expect tab.texts(css("dialog .warning")) == ["Sheet 2 is blank."]
  tab.click("Back")
  tab.click("Remove sheet")
  expect printed(tab, :clue) == ["One", "Two", "Three"]
  tab.click("Undo")
  expect printed(tab, :clue) == ["One", "Rest here", "Two", "Three"] and place_in_row(tab) == (2, 4)
}

test "the clues outlast a new answer, Make it fit and Clear" {
  set_time_limit(120s)
  tab = open_with_clues("LIGHTHOUSE KEEPER", ["One", "Two", "Three"])
  tab.click("Back")
  write(tab, "RED HERRING")
  expect printed(tab, :clue) == ["One", "Two"]
  tab.type("Can width slider", "96")
  tab.click("Make it fit")
  expect printed(tab, :clue) == ["One", "Two"] and not tab.is_visible("Make it fit")
  tab.click("Clear")
  expect printed(tab, :clue) == ["One", "Two"] and tab.count(css("#plan .ink")) == 0
}

test "Undo takes the clues away one at a time, and shows the sheet that each was on" {
  tab = open_with_clues("RED HERRING", ["One", "Two"])
  tab.press("escape")
  tab.click("Undo")
  expect saved_design(tab).clues == ["One", ""] and place_in_row(tab) == (2, 2)
  tab.click("Undo")
  expect saved_design(tab).clues == ["", ""] and place_in_row(tab) == (1, 2)
}

test "another tab can remove the sheet whose clue is being typed" {
  tab = open_with_clues("RED HERRING", ["One", "Two"])
  change_in_another_tab(tab, example().with_clue(0, "Theirs"))
  expect tab.value("Clue") == "Theirs" and printed(tab, :clue) == ["Theirs"]
  expect tab.attribute(css("#printout .smear:first-child path:first-child"), "d")
    == tab.attribute(css("#plan .gaze + .ink"), "d")
  tab.click("Back")
  expect saved_design(tab).clues == ["Theirs"] and tab.count(role(:alert)) == 0
}
