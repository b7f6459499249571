// The tools that draw and reshape strokes.
import json
import test_tabs { BrowserTab, css, open_tab, wait }
import ./page_helpers {
  bounds, change_in_another_tab, click_at, download, drag, hold, kept_design, open_file, points_of,
  saved_design, write,
}
import ./rules/design { example }
import ./rules/drawing { Stroke }
import ./rules/samples { corners }

with test_tabs

// The T's bar runs from (70, 40) to (930, 40), and its stem from (500, 40) to (500, 800).
fn open_with_t() -> BrowserTab {
  tab = open_tab("/")
  write(tab, "T")
  tab
}

// The box round a stroke as it's seen in the can, less the pen's width. That's worked back from the
// paper, so it shows that a change went all the way through.
fn seen(tab: BrowserTab, stroke: Int) -> [Int; 4] {
  [left, top, right, bottom] =
    bounds(points_of(tab, "#preview .reflection .ink:nth-of-type({stroke})"))
  [left + 18, top + 18, right - 18, bottom - 18]
}

test "dragging a join moves both of its strokes" {
  tab = open_with_t()
  drag(tab, "#editor", (500.0, 40.0), (300.0, 200.0))
  expect seen(tab, 1) == [70, 40, 930, 200] and seen(tab, 2) == [300, 200, 500, 800]
  expect tab.count(css(".node.join")) == 1
}

test "Alt pulls a join apart, and dropping a node on another joins them" {
  tab = open_with_t()
  tab.key_down("alt")
  drag(tab, "#editor", (500.0, 40.0), (500.0, 200.0))
  tab.key_up("alt")
  expect tab.count(css(".node.join")) == 0 and seen(tab, 2) == [500, 40, 500, 800]
  drag(tab, "#editor", (500.0, 800.0), (920.0, 50.0))
  expect tab.count(css(".node.join")) == 1 and seen(tab, 2) == [500, 40, 930, 40]
}

test "a click selects a node without changing anything, and its handle bends the line" {
  tab = open_with_t()
  tab.reload()
  click_at(tab, 505.0, 795.0)
  expect tab.is_disabled("Undo") and tab.count(css("#editor .handle")) == 1

  // A curve gets four ninths of the way to one handle.
  drag(tab, "#editor", (500.0, 547.0), (860.0, 547.0))
  expect seen(tab, 2) == [500, 40, 660, 800]
}

test "dragging a stroke moves all that's joined to it" {
  tab = open_with_t()
  drag(tab, "#editor", (500.0, 400.0), (530.0, 450.0))
  expect seen(tab, 1) == [100, 90, 960, 90] and seen(tab, 2) == [530, 90, 530, 850]
}

test "dragging a Q takes its tail along" {
  tab = open_tab("/")
  write(tab, "Q")
  drag(tab, "#editor", (70.0, 420.0), (40.0, 420.0))
  expect seen(tab, 2) == [578, 515, 900, 800]
}

test "a double click adds a node, and Delete removes a node or a stroke" {
  tab = open_with_t()
  expect tab.is_disabled("Delete")
  tab.point_at(css("#editor"), 500.0, 400.0)
  tab.double_click(css("#editor"))
  expect tab.count(css(".node")) == 5
  tab.click("Delete")
  expect tab.count(css(".node")) == 4 and tab.is_disabled("Delete")
  click_at(tab, 300.0, 40.0)
  tab.click("Delete")
  expect tab.count(css("#plan .ink")) == 1 and seen(tab, 1) == [500, 40, 500, 800]
}

test "a selection that Undo has removed can't be deleted" {
  tab = open_with_t()
  write(tab, "L")
  write(tab, "T")
  click_at(tab, 500.0, 800.0)
  tab.click("Undo")
  expect tab.is_disabled("Delete") and tab.count(css("#editor .handle")) == 0
}

test "the pen's width is the width that's seen in the can" {
  tab = open_with_t()
  tab.type("Pen width slider", "60")
  expect bounds(points_of(tab, "#preview .reflection .ink:nth-of-type(2)")) == [470, 10, 530, 830]
}

test "Clear empties the drawing" {
  tab = open_tab("/")
  tab.click("Clear")
  expect tab.texts(css(".faults b")) == ["Nothing is drawn yet"] and tab.value("Answer") == ""
  expect tab.count(css(".ink")) == 0 and tab.is_disabled("Clear")
}

fn open_with_tool(tool: Str) -> BrowserTab {
  tab = open_tab("/")
  tab.click("Clear")
  tab.type("Pen width slider", "36")
  tab.click(tool)
  tab
}

test "the pen makes corners by clicking and curves by dragging" {
  tab = open_with_tool("Pen")
  click_at(tab, 200.0, 500.0)
  drag(tab, "#editor", (800.0, 500.0), (800.0, 860.0))
  tab.click("Finish")
  click_at(tab, 200.0, 700.0)
  click_at(tab, 400.0, 750.0)
  expect seen(tab, 1) == [200, 340, 800, 500] and seen(tab, 2) == [200, 700, 400, 750]
}

test "a stroke that was begun with a curve can be moved back the way it came" {
  tab = open_with_tool("Pen")
  drag(tab, "#editor", (300.0, 300.0), (600.0, 300.0))
  click_at(tab, 700.0, 700.0)
  tab.click("Reshape")
  drag(tab, "#editor", (612.0, 500.0), (412.0, 500.0))
  expect seen(tab, 1) == [100, 300, 500, 700]
}

test "the pen closes a loop on its first node, and ends a stroke on its last" {
  tab = open_with_tool("Pen")
  for (x, y) in [(200.0, 200.0), (600.0, 200.0), (400.0, 500.0), (205.0, 195.0)] {
    click_at(tab, x, y)
  }

  expect tab.count(css(".node")) == 3 and tab.count(css(".node.join")) == 1
  for (x, y) in [(800.0, 200.0), (800.0, 600.0), (800.0, 600.0), (100.0, 700.0)] {
    click_at(tab, x, y)
  }

  expect tab.count(css("#plan .ink")) == 3 and seen(tab, 2) == [800, 200, 800, 600]
}

fn kept_strokes(tab: BrowserTab) -> List<Stroke> { kept_design(tab).drawings[0].strokes }

const triangle = [(200, 200), (600, 200), (400, 500)]

fn tap_at(tab: BrowserTab, x: F64, y: F64) {
  tab.finger_down(css("#editor"), x, y)
  tab.finger_up()
}

fn poke(tab: BrowserTab, place: (Int, Int), is_finger: Bool) {
  (x, y) = (F64(place.0), F64(place.1))
  if is_finger { tap_at(tab, x, y) } else { click_at(tab, x, y) }
}

// A finger doesn't land in quite the same place twice.
fn poke_twice(tab: BrowserTab, place: (Int, Int), is_finger: Bool) {
  if is_finger {
    poke(tab, place, true)
    wait(150ms)
    poke(tab, (place.0 + 12, place.1 - 9), true)
  } else {
    tab.point_at(css("#editor"), F64(place.0), F64(place.1))
    tab.double_click(css("#editor"))
  }
}

fn open_with_three_corners(is_finger: Bool) -> BrowserTab {
  tab = open_with_tool("Pen")
  for corner in triangle { poke(tab, corner, is_finger) }
  tab
}

test "a double click or a double tap closes a loop, and begins nothing" {
  set_time_limit(120s)
  is_finger = each(false, true)
  closed = corners(triangle[..] + [triangle[0]])
  tab = open_with_three_corners(is_finger)
  poke_twice(tab, triangle[0], is_finger)
  expect kept_strokes(tab) == [closed] and not tab.is_visible("Finish")
  tab.click("Undo")
  expect kept_strokes(tab) == [corners(triangle)]
  tab.click("Redo")
  for place in [(800, 200), (800, 600)] { poke(tab, place, is_finger) }
  expect kept_strokes(tab) == [closed, corners([(800, 200), (800, 600)])]
  tab.click("Print…")
  expect download(tab).text().split_text(`class="smear"`).list().size == 2 + 1
}

test "wherever a double click or tap ends a stroke, the next click begins one of its own" {
  set_time_limit(120s)
  (place, is_finger) = ((triangle[..] + [(700, 600)])[each(0..4)], each(false, true))
  tab = open_with_three_corners(is_finger)
  wait(1s)
  poke_twice(tab, place, is_finger)
  poke(tab, (900, 100), is_finger)
  ended = if place == triangle[2] { triangle[..] + [] } else { triangle[..] + [place] }
  expect kept_strokes(tab) == [corners(ended), corners([(900, 100)])]
}

test "on a phone, the second tap of the two that end a stroke can miss the point" {
  (x, y) = each(triangle[0], triangle[2])
  tab = open_with_three_corners(true)
  tab.resize(360, 900)
  wait(1s)
  for place in [(x, y), (x + 48, y + 36)] { poke(tab, place, true) }
  expect kept_strokes(tab).size == 1 and not tab.is_visible("Finish")
}

test "a later click on the corner that closed a loop begins a stroke that's joined to it" {
  is_finger = each(false, true)
  tab = open_with_three_corners(is_finger)
  poke(tab, triangle[0], is_finger)
  wait(1s)
  for place in [(205, 195), (100, 700)] { poke(tab, place, is_finger) }
  expect kept_strokes(tab)
    == [corners(triangle[..] + [triangle[0]]), corners([triangle[0], (100, 700)])]
}

test "a quick click where a stroke ended counts, if something else was done in between" {
  (between, last) =
    each(("escape", corners([(200, 200)])), ("click", corners([(800, 600), (200, 200)])))
  tab = open_with_three_corners(false)
  click_at(tab, 200.0, 200.0)
  if between == "click" { click_at(tab, 800.0, 600.0) } else { tab.press(between) }
  click_at(tab, 200.0, 200.0)
  expect kept_strokes(tab) == [corners(triangle[..] + [triangle[0]]), last]
}

test "after Undo, the pen goes on from the node before" {
  tab = open_with_tool("Pen")
  for x in [200.0, 400.0, 900.0] { click_at(tab, x, 300.0) }
  tab.click("Undo")
  click_at(tab, 400.0, 600.0)
  expect tab.count(css("#plan .ink")) == 1 and seen(tab, 1) == [200, 300, 400, 600]
}

test "the pen doesn't carry on a stroke that Undo has brought back" {
  tab = open_with_t()
  tab.click("Clear")
  tab.click("Pen")
  click_at(tab, 200.0, 300.0)
  for _ in 0..2 { tab.click("Undo") }
  click_at(tab, 800.0, 600.0)
  expect seen(tab, 1) == [70, 40, 930, 40] and tab.count(css("#plan .ink")) == 3
}

type Replacement = undo | redo | write | open | other_tab

test "however the drawing is replaced, the pen's next click begins a stroke of its own" {
  set_time_limit(120s)
  replacement = Replacement.all[each(0..Replacement.all.size)]
  letter = example().lettered(each("L", "T"), :stacked)
  tab = open_with_tool("Reshape")
  write(tab, letter.answer)
  tab.click(if replacement == :redo { "Undo" } else { "Clear" })
  tab.click("Pen")
  hold(tab, "#editor", (200.0, 300.0), (200.0, 300.0))

  // A press that's called off leaves Redo as it was.
  if replacement == :redo { tab.press("escape") }
  tab.pointer_up()
  match replacement {
    :undo => for _ in 0..2 { tab.click("Undo") }
    :redo => tab.click("Redo")
    :write => write(tab, letter.answer)
    :open => open_file(tab, json.encode(letter))
    :other_tab => change_in_another_tab(tab, letter)
  }

  click_at(tab, 800.0, 600.0)
  expect saved_design(tab).drawings[0].strokes
    == letter.drawings[0].strokes + [corners([(800, 600)])]
}

test "a freehand stroke shows as it's drawn, and an interrupted one leaves nothing" {
  tab = open_with_tool("Freehand")
  tab.finger_down(css("#editor"), 200.0, 200.0)
  tab.finger_move(css("#editor"), 700.0, 300.0)
  expect tab.count(css("#plan .ink")) == 1
  tab.cancel_touch()
  expect tab.count(css("#plan .ink")) == 0
  drag(tab, "#editor", (300.0, 300.0), (600.0, 500.0))
  expect seen(tab, 1) == [300, 300, 600, 500]
}

test "a drawing can be reshaped with the keyboard alone" {
  tab = open_with_t()
  tab.press_in("Clear", "b")
  tab.press("shift+right")
  tab.press("up")
  expect seen(tab, 2) == [500, 40, 550, 795]
  tab.press("n")
  tab.press("backspace")
  expect seen(tab, 1) == [500, 40, 930, 40]
  tab.press("ctrl+z")
  expect seen(tab, 1) == [70, 40, 930, 40]
  tab.press("ctrl+shift+z")
  expect seen(tab, 1) == [500, 40, 930, 40]
}

test "letters that are typed in the answer aren't shortcuts" {
  tab = open_with_t()
  click_at(tab, 500.0, 400.0)
  tab.press_in("Answer", "p")
  tab.press("backspace")
  expect tab.texts(css(".draw-panel [aria-pressed=true]")) == ["Reshape"]
  expect tab.count(css("#plan .ink")) == 2
}

test "Escape finishes the pen's stroke" {
  tab = open_with_tool("Reshape")
  tab.press("p")
  click_at(tab, 200.0, 200.0)
  tab.press("escape")
  click_at(tab, 600.0, 200.0)
  expect tab.count(css("#plan .ink")) == 2
}

test "a key that changes the drawing in the middle of a drag ends the drag" {
  (key, strokes) = each(("delete", 1), ("ctrl+z", 2), ("f", 2))
  tab = open_with_t()
  hold(tab, "#editor", (500.0, 400.0), (540.0, 500.0))
  tab.press(key)
  tab.point_at(css("#editor"), 560.0, 600.0)
  tab.pointer_up()
  expect tab.count(css("#plan .ink")) == strokes and seen(tab, 1) == [70, 40, 930, 40]
}
