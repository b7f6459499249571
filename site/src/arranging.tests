// Dragging the can and the eye, and choosing the paper.
import test_tabs { css, open_tab }
import ./page_helpers { bounds, can_on_sheet, drag, hold, measures, points_of, write }

with test_tabs

test "dragging the can carries the curves with it, as one step for Undo" {
  tab = open_tab("/")
  write(tab, "L")
  [left, top, right, bottom] = bounds(points_of(tab, "#plan .ink"))
  hold(tab, "#plan", (140.0, 60.0), (100.0, 100.0))
  tab.point_at(css("#plan"), 150.0, 55.0)
  tab.pointer_up()
  expect can_on_sheet(tab) == ["158", "47", "33"]
  expect bounds(points_of(tab, "#plan .ink")) == [left + 10, top - 5, right + 10, bottom - 5]
  tab.click("Undo")
  expect can_on_sheet(tab) == ["148", "52", "33"]
}

test "the knob on the rim resizes the can" {
  tab = open_tab("/")
  drag(tab, "#plan", (171.3, 28.7), (168.0, 52.0))
  expect can_on_sheet(tab) == ["148", "52", "20"]
}

test "moving the eye round the sheet turns the curves, and the can still shows the answer" {
  tab = open_tab("/")
  write(tab, "L")
  drag(tab, "#plan", (148.0, 210.0), (290.0, 54.0))
  expect bounds(points_of(tab, "#plan .ink"))[0] > 148
  expect bounds(points_of(tab, "#preview .reflection .ink")) == [52, 22, 948, 818]
}

test "Escape calls a drag off" {
  tab = open_tab("/")
  hold(tab, "#plan", (148.0, 52.0), (100.0, 100.0))
  tab.press("escape")
  tab.point_at(css("#plan"), 90.0, 90.0)
  tab.pointer_up()
  expect can_on_sheet(tab) == ["148", "52", "33"] and tab.is_disabled("Undo")
}

test "a second finger doesn't take over a drag, and an interrupted one changes nothing" {
  tab = open_tab("/")
  tab.finger_down(css("#plan"), 148.0, 52.0)
  tab.finger_move(css("#plan"), 128.0, 52.0)
  tab.finger_down(css("#plan"), 128.0, 70.0, finger: 2)
  tab.finger_move(css("#plan"), 200.0, 150.0, finger: 2)
  tab.finger_up(finger: 2)
  expect can_on_sheet(tab) == ["128", "52", "33"]
  tab.cancel_touch()
  expect can_on_sheet(tab) == ["148", "52", "33"]
}

test "a right click on the can doesn't make the next press drag it" {
  tab = open_tab("/")
  tab.right_click(css(".can-top"))
  drag(tab, "#plan", (30.0, 30.0), (60.0, 60.0))
  expect can_on_sheet(tab) == ["148", "52", "33"]
}

test "the arrow keys move the can" {
  tab = open_tab("/")
  tab.press_in(css(".can-top"), "shift+left")
  tab.press("down")
  expect can_on_sheet(tab) == ["138", "53", "33"]
}

test "the paper can be changed" {
  tab = open_tab("/")
  tab.type("Paper size", "A3")
  tab.click("Portrait")
  expect tab.attribute(css("#plan .paper"), "width") == "297"
  expect tab.attribute(css("#plan .paper"), "height") == "420"
}

test "the eye and the can's corner are dragged in the view from the side" {
  tab = open_tab("/")
  drag(tab, "#side", (450.0, -350.0), (300.0, -380.0))
  drag(tab, "#side", (33.0, -115.0), (40.0, -150.0))
  expect measures(tab) == ["80", "150", "30", "38", "0"]
  expect tab.texts(css("#side text")) == ["38 cm up", "30 cm from the can's middle"]
}

test "a right click on the eye doesn't make the next press drag it" {
  tab = open_tab("/")
  tab.right_click(css("#side .knob:last-of-type"))
  drag(tab, "#side", (200.0, -380.0), (300.0, -300.0))
  expect tab.texts(css("#side text")) == ["35 cm up", "45 cm from the can's middle"]
  expect tab.is_disabled("Undo")
  drag(tab, "#side", (450.0, -350.0), (300.0, -380.0))
  expect tab.texts(css("#side text")) == ["38 cm up", "30 cm from the can's middle"]
}

test "the sight lines come back off the can at the angle at which they met it" {
  tab = open_tab("/")
  [eye, hit, landing] = points_of(tab, "#side .plumb + .sight") else panic("it has two legs")
  expect (eye.x, eye.y, hit.x, landing.y) == (450.0, -350.0, 33.0, 0.0)
  expect ((hit.y - eye.y) / (eye.x - hit.x)).is_near(-hit.y / (landing.x - hit.x), 0.001)
}
