// The limits on strokes, points and line, on one sheet and between several.
import json
import test_tabs { css, open_tab }
import ./page_helpers {
  click_at, drag, hold, open_file, open_sheets, place_in_row, saved_design, switch_to,
}
import ./rules/design { Design, example }
import ./rules/drawing { Drawing, Node, Spot, Stroke }
import ./rules/samples { corners, dense_drawing }

with test_tabs

// No two are in the same place, so they can be deleted one at a time.
fn hundred_dots() -> Drawing {
  Drawing { strokes: List.filled_by(100, i => corners([(100 + i * 8, 100 + i % 10 * 60)])) }
}

test "a full drawing says so" {
  tab = open_sheets([hundred_dots()])
  tab.click("Freehand")
  click_at(tab, 200.0, 200.0)
  expect tab.is_visible("A drawing can have 100 strokes at most.")
  expect tab.count(css("#plan .ink")) == 100
}

test "a full stroke isn't split, and says so" {
  nodes = List.filled_by(60, i => Node.corner(Spot { x: 500, y: if i == 0 { 100 } else { 700 } }))
  tab = open_sheets([Drawing { strokes: [Stroke { nodes }] }])
  tab.point_at(css("#editor"), 500.0, 400.0)
  tab.double_click(css("#editor"))
  expect tab.is_visible("A stroke can have 60 points at most.") and tab.count(css(".node")) == 2
}

test "a full design can gain a sheet, which takes no stroke until one is deleted from the first" {
  tab = open_sheets([hundred_dots()])
  expect place_in_row(tab) == (1, 1) and tab.is_disabled("Remove sheet")
  tab.click("Add sheet")
  tab.click(each("Pen", "Freehand"))
  drag(tab, "#editor", (300.0, 300.0), (600.0, 500.0))
  expect tab.is_visible("The sheets can have 100 strokes at most, between them.")
  expect tab.count(css("#plan .ink")) == 0
  switch_to(tab, 1)
  tab.press("n")
  tab.press("delete")
  switch_to(tab, 2)
  tab.click("Freehand")
  drag(tab, "#editor", (300.0, 300.0), (600.0, 500.0))
  expect saved_design(tab).drawings.map(it => it.strokes.size) == [99, 1]
}

test "the tools stop at the most line that can be opened again" {
  set_time_limit(120s)
  tab = open_sheets([dense_drawing(399_500)])
  hold(tab, "#editor", (500.0, 500.0), (900.0, 500.0))
  tab.point_at(css("#editor"), 990.0, 900.0)
  tab.pointer_up()
  expect tab.is_visible("The drawing has no room for more line.")
  tab.click("Freehand")
  drag(tab, "#editor", (100.0, 700.0), (300.0, 700.0))

  // The drag stayed where it last had room, and of the new stroke there's only its first dot.
  expect saved_design(tab).drawings[0].strokes
    == dense_drawing(399_900).strokes + [corners([(100, 700)])]
}

test "a drawing that's already too intricate can lose line but not gain it, and is saved once it fits" {
  set_time_limit(120s)
  tab = open_sheets([dense_drawing(400_008)])
  tab.press_in("Clear", "b")
  tab.press("right")
  expect tab.is_visible("The drawing has no room for more line.") and tab.is_disabled("Undo")
  tab.press("left")
  tab.click("Save")
  expect tab.downloads().is_empty()
  expect tab.is_visible(
    "This drawing is too intricate to open again. Delete some of it, and then save."
  )
  tab.press_in("The drawing", "left")
  expect saved_design(tab).drawings[0].strokes.last()?.nodes.last()?.at == Spot { x: 0, y: 500 }
}

test "the line on other sheets counts toward the limit" {
  set_time_limit(120s)
  tab = open_sheets([
    Drawing { strokes: [corners([(300, 200), (700, 200)])] },
    dense_drawing(399_600),
  ])
  tab.press_in("Clear", "n")
  tab.press("left")
  expect tab.is_visible("The drawing has no room for more line.") and tab.is_disabled("Undo")
}

test "a file that would hang the page is refused" {
  zigzag = corners(List.filled_by(60, i => (i % 2 * 1000, i % 2 * 1000)))
  design = Design { ..example(), drawings: [Drawing { strokes: List.filled(100, zigzag) }] }
  tab = open_tab("/")
  open_file(tab, json.encode(design))
  expect tab.is_visible("That drawing is too intricate to open.") and tab.is_disabled("Undo")
}
