import test_tabs { BrowserTab, css, open_tab }
import ./reading { bounds, drag, points_of, write }

with test_tabs

// The T's bar runs from (70, 40) to (930, 40), and its stem from (500, 40) to (500, 800).
fn open_with_t() -> BrowserTab {
  tab = open_tab("/")
  write(tab, "T")
  tab
}

fn click_at(tab: BrowserTab, x: F64, y: F64) { drag(tab, "#editor", (x, y), (x, y)) }

// The box round a stroke as it's seen in the can, less the pen's width. That's worked back from the
// paper, so it shows that a change went all the way through.
fn seen(tab: BrowserTab, stroke: Int) -> [Int; 4] {
  [left, top, right, bottom] =
    bounds(points_of(tab, "#preview .reflection .ink:nth-of-type({stroke})"))
  [left + 18, top + 18, right - 18, bottom - 18]
}

test "dragging a join moves both of its strokes" {
  tab = open_with_t()
  drag(tab, "#editor", (500.0, 40.0), (300.0, 200.0))
  expect seen(tab, 1) == [70, 40, 930, 200] and seen(tab, 2) == [300, 200, 500, 800]
  expect tab.count(css(".node.join")) == 1
}

test "Alt pulls a join apart, and dropping a node on another joins them" {
  tab = open_with_t()
  tab.key_down("alt")
  drag(tab, "#editor", (500.0, 40.0), (500.0, 200.0))
  tab.key_up("alt")
  expect tab.count(css(".node.join")) == 0 and seen(tab, 2) == [500, 40, 500, 800]
  drag(tab, "#editor", (500.0, 800.0), (920.0, 50.0))
  expect tab.count(css(".node.join")) == 1 and seen(tab, 2) == [500, 40, 930, 40]
}

test "a click selects a node without changing anything, and its handle bends the line" {
  tab = open_with_t()
  tab.reload()
  click_at(tab, 505.0, 795.0)
  expect tab.is_disabled("Undo") and tab.count(css("#editor .handle")) == 1

  // A curve gets four ninths of the way to one handle.
  drag(tab, "#editor", (500.0, 547.0), (860.0, 547.0))
  expect seen(tab, 2) == [500, 40, 660, 800]
}

test "dragging a stroke moves all that's joined to it" {
  tab = open_with_t()
  drag(tab, "#editor", (500.0, 400.0), (530.0, 450.0))
  expect seen(tab, 1) == [100, 90, 960, 90] and seen(tab, 2) == [530, 90, 530, 850]
}

test "a part that's dragged below the can's foot is marked on the drawing and on the sheet" {
  tab = open_with_t()
  drag(tab, "#editor", (500.0, 800.0), (30.0, 990.0))
  expect tab.texts(css(".faults b")) == ["1 stroke goes under the can, hidden"]
  [_, top, right, _] = bounds(points_of(tab, "#editor .mark.hidden"))
  expect top > 800 and right < 150
  expect tab.count(css("#plan .mark.hidden")) == 1
}

test "a double click adds a node, and Delete removes a node or a stroke" {
  tab = open_with_t()
  expect tab.is_disabled("Delete")
  tab.point_at(css("#editor"), 500.0, 400.0)
  tab.double_click(css("#editor"))
  expect tab.count(css(".node")) == 5
  tab.click("Delete")
  expect tab.count(css(".node")) == 4 and tab.is_disabled("Delete")
  click_at(tab, 300.0, 40.0)
  tab.click("Delete")
  expect tab.count(css("#plan .ink")) == 1 and seen(tab, 1) == [500, 40, 500, 800]
}

test "a selection that Undo has removed can't be deleted" {
  tab = open_with_t()
  write(tab, "L")
  write(tab, "T")
  click_at(tab, 500.0, 800.0)
  tab.click("Undo")
  expect tab.is_disabled("Delete") and tab.count(css("#editor .handle")) == 0
}

test "the pen's width is the width that's seen in the can" {
  tab = open_with_t()
  tab.type("Pen width slider", "60")
  expect bounds(points_of(tab, "#preview .reflection .ink:nth-of-type(2)")) == [470, 10, 530, 830]
}

test "Clear empties the drawing" {
  tab = open_tab("/")
  tab.click("Clear")
  expect tab.texts(css(".faults b")) == ["Nothing is drawn yet"] and tab.value("Answer") == ""
  expect tab.count(css(".ink")) == 0 and tab.is_disabled("Clear")
}
