// Adding, removing, moving and switching sheets.
import test_tabs { BrowserTab, css, open_tab }
import ./page_helpers {
  change_in_another_tab, drag, hold, open_file, open_sheets, open_written, place_in_row,
  saved_design, stacked, switch_to, write,
}
import ./rules/design { example }
import ./rules/drawing { Drawing }
import ./rules/samples { corners }

with test_tabs

// So many level lines, one below another.
fn bars(count: Int) -> Drawing {
  strokes = List.filled_by(count, i => corners([(300, 200 + i * 100), (700, 200 + i * 100)]))
  Drawing { strokes }
}

// The sheets have one, two and three strokes.
fn open_three() -> BrowserTab { open_sheets([bars(1), bars(2), bars(3)]) }

fn strokes_shown(tab: BrowserTab) -> Int { tab.count(css("#editor .ink")) }

// A digit for each sheet, which is how many strokes it has.
fn strokes_saved(tab: BrowserTab) -> Text {
  saved_design(tab).drawings.map(drawing => "{drawing.strokes.size}").join("")
}

test "every picture shows the current sheet, and switching isn't a step for Undo" {
  tab = open_three()
  for sheet in [3, 1, 2] {
    switch_to(tab, sheet)
    expect place_in_row(tab) == (sheet, 3)
    for picture in ["#editor", "#plan", "#preview .reflection", ".viewer:first-child"] {
      expect tab.count(css("{picture} .ink")) == sheet
    }
  }

  expect tab.is_disabled("Undo")
}

test "adding, removing and moving a sheet are each one step for Undo and Redo" {
  (from, button, shown, strokes) = each(
    (1, "Add sheet", 2, "1023"),
    (3, "Add sheet", 4, "1230"),
    (1, "Remove sheet", 1, "23"),
    (2, "Remove sheet", 1, "13"),
    (3, "Remove sheet", 2, "12"),
    (3, "Move sheet earlier", 2, "132"),
    (1, "Move sheet later", 2, "213"),
  )
  tab = open_three()
  switch_to(tab, from)
  tab.click(button)
  expect strokes_saved(tab) == strokes and place_in_row(tab) == (shown, strokes.size)
  tab.click("Undo")
  expect strokes_saved(tab) == "123" and place_in_row(tab) == (from, 3)
  expect tab.is_disabled("Undo")
  tab.click("Redo")
  expect strokes_saved(tab) == strokes and place_in_row(tab) == (shown, strokes.size)
}

test "there are one to ten sheets, and none moves past either end" {
  tab = open_tab("/")
  expect ["Remove sheet", "Move sheet earlier", "Move sheet later"].all(it => tab.is_disabled(it))
  for _ in 1..10 { tab.click("Add sheet") }
  expect place_in_row(tab) == (10, 10) and tab.is_disabled("Add sheet")
  expect tab.is_disabled("Move sheet later") and not tab.is_disabled("Move sheet earlier")
}

test "sheets are switched, added, moved and removed by keyboard" {
  tab = open_three()
  tab.press_in("Sheet 1", "right")
  tab.press_in("Add sheet", "enter")
  tab.press_in("Move sheet later", "enter")
  tab.press_in("Sheet 4", "home")
  tab.press_in("Remove sheet", "enter")
  expect strokes_saved(tab) == "230"
}

test "ten sheets and their buttons fit a phone, and can be tapped" {
  tab = open_sheets(List.filled(9, bars(1)))
  tab.resize(360, 800)
  for target in ["Sheet 9", "Add sheet", "Move sheet earlier"] {
    expect tab.bounding_box(target).width >= 24.0 and tab.bounding_box(target).height >= 24.0
    tab.tap(target)
  }

  expect place_in_row(tab) == (9, 10) and strokes_shown(tab) == 0
  expect not tab.overflows_horizontally(css("html, .panel, .sheet-row"))
  tab.tap("Remove sheet")
  expect place_in_row(tab) == (8, 9)
}

type Change = reshape | nudge | delete | pen | freehand | pen_width | clear

test "drawing on one sheet leaves the others alone, and Undo and Redo go back to it" {
  set_time_limit(120s)
  tab = open_sheets([bars(2), bars(2), bars(2)])
  switch_to(tab, 2)
  change = Change.all[each(0..Change.all.size)]
  match change {
    :reshape => drag(tab, "#editor", (300.0, 200.0), (400.0, 100.0))
    :nudge | :delete => {
      tab.press("n")
      tab.press(if change == :nudge { "up" } else { "delete" })
    }
    :pen | :freehand => {
      tab.click(if change == :pen { "Pen" } else { "Freehand" })
      drag(tab, "#editor", (300.0, 600.0), (600.0, 700.0))
    }
    :pen_width => tab.type("Pen width slider", "50")
    :clear => tab.click("Clear")
  }

  for (button, is_changed) in [("Undo", false), ("Redo", true)] {
    switch_to(tab, 3)
    tab.click(button)
    expect place_in_row(tab) == (2, 3)
    expect saved_design(tab).drawings.map(it => it != bars(2)) == [false, is_changed, false]
  }
}

test "each sheet has its own pen width, and the can is shared" {
  tab = open_three()
  tab.type("Pen width", "50")
  switch_to(tab, 2)
  expect tab.value("Pen width") == "30"
  tab.type("Can width slider", "50")
  switch_to(tab, 1)
  expect tab.value("Pen width") == "50" and tab.value("Can width") == "50"
  tab.click("Undo")
  expect place_in_row(tab) == (1, 3) and tab.value("Can width") == "66"
}

test "switching drops the selection" {
  tab = open_three()
  tab.press_in("Clear", "n")
  expect not tab.is_disabled("Delete")
  switch_to(tab, 2)
  expect tab.is_disabled("Delete") and tab.count(css("#editor .chosen")) == 0
}

test "the pen doesn't carry on a stroke of another sheet, however that came to be shown" {
  way = each("Sheet 2", "Remove sheet", "Undo")
  tab = open_sheets([Drawing {}, bars(2)])
  if way == "Undo" {
    switch_to(tab, 2)
    tab.type("Pen width slider", "50")
    switch_to(tab, 1)
  }

  tab.click("Pen")
  drag(tab, "#editor", (300.0, 600.0), (300.0, 600.0))
  for _ in 0..if way == "Undo" { 2 } else { 1 } { tab.click(way) }
  drag(tab, "#editor", (600.0, 700.0), (600.0, 700.0))
  expect saved_design(tab).drawings.last()?.strokes == bars(2).strokes + [corners([(600, 700)])]
}

test "switching in the middle of a drag calls it off" {
  tab = open_three()
  tab.click(each("Reshape", "Freehand"))
  hold(tab, "#editor", (300.0, 200.0), (400.0, 600.0))
  tab.press_in("Sheet 1", "right")
  tab.point_at(css("#editor"), 500.0, 700.0)
  tab.pointer_up()
  expect place_in_row(tab) == (2, 3) and tab.is_disabled("Undo")
  expect saved_design(tab).drawings == [bars(1), bars(2), bars(3)]
}

test "Clear keeps the answer until no sheet has strokes" {
  tab = open_sheets([bars(1), bars(2)])
  tab.click("Clear")
  expect tab.value("Answer") == "SECRET"
  switch_to(tab, 2)
  tab.click("Clear")
  expect tab.value("Answer") == ""
}

test "writing replaces all the sheets" {
  tab = open_three()
  switch_to(tab, 3)
  write(tab, "L")
  expect place_in_row(tab) == (1, 1) and strokes_shown(tab) == 1
}

test "another tab can remove the sheet that's being drawn on" {
  tab = open_three()
  switch_to(tab, 3)
  hold(tab, "#editor", (300.0, 400.0), (400.0, 600.0))
  change_in_another_tab(tab, example().with_drawings([bars(1), bars(2)]))
  tab.pointer_up()
  expect place_in_row(tab) == (2, 2) and saved_design(tab).drawings == [bars(1), bars(2)]
}

test "Undo shows the sheet whose stroke it brings back" {
  tab = open_written("RED HERRING")
  switch_to(tab, 2)
  drag(tab, "#editor", (70.0, 75.0), (70.0, 75.0))
  tab.click("Delete")
  expect strokes_shown(tab) == 13
  switch_to(tab, 1)
  tab.click("Undo")
  expect place_in_row(tab) == (2, 2) and strokes_shown(tab) == 14
}

test "a sheet that's drawn by hand keeps its place through a reload, and through Save and Open" {
  tab = open_written("RED HERRING")
  tab.click("Add sheet")
  expect place_in_row(tab) == (2, 3) and strokes_shown(tab) == 0
  tab.click("Freehand")
  drag(tab, "#editor", (300.0, 300.0), (600.0, 500.0))
  tab.click("Move sheet earlier")
  drawings = saved_design(tab).drawings
  expect drawings[0].strokes == [corners([(300, 300), (600, 500)])]
  expect drawings[1..] == stacked(["RED", "HERRING"])
  file = tab.downloads()[0]
  tab.reload()
  expect saved_design(tab).drawings == drawings
  write(tab, "A B")
  switch_to(tab, 2)
  open_file(tab, file.body)
  expect saved_design(tab).drawings == drawings and place_in_row(tab) == (1, 3)
}
