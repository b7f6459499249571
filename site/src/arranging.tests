import test_tabs { css, open_tab }
import ./reading { bounds, can_on_sheet, drag, hold, points_of, write }

with test_tabs

test "dragging the can carries the curves with it, as one step for Undo" {
  tab = open_tab("/")
  write(tab, "L")
  [left, top, right, bottom] = bounds(points_of(tab, "#plan .ink"))
  hold(tab, "#plan", (140.0, 60.0), (100.0, 100.0))
  tab.point_at(css("#plan"), 150.0, 55.0)
  tab.pointer_up()
  expect can_on_sheet(tab) == ["158", "47", "33"]
  expect bounds(points_of(tab, "#plan .ink")) == [left + 10, top - 5, right + 10, bottom - 5]
  tab.click("Undo")
  expect can_on_sheet(tab) == ["148", "52", "33"]
}

test "ink that's dragged off the paper is marked there, before the can is let go" {
  tab = open_tab("/")
  write(tab, "T")
  hold(tab, "#plan", (148.0, 52.0), (60.0, 52.0))
  expect tab.texts(css(".faults b")) == ["1 stroke goes off the paper"]

  // The marks begin at the 8 mm margin, give or take the gap between two points of the stroke.
  expect 7 <= bounds(points_of(tab, "#plan .mark.off_paper"))[2] <= 12
}

test "the knob on the rim resizes the can" {
  tab = open_tab("/")
  drag(tab, "#plan", (171.3, 28.7), (168.0, 52.0))
  expect can_on_sheet(tab) == ["148", "52", "20"]
}

test "moving the eye round the sheet turns the curves, and the can still shows the answer" {
  tab = open_tab("/")
  write(tab, "L")
  drag(tab, "#plan", (148.0, 210.0), (290.0, 54.0))
  expect bounds(points_of(tab, "#plan .ink"))[0] > 148
  expect bounds(points_of(tab, "#preview .reflection .ink")) == [52, 22, 948, 818]
}

test "Escape calls a drag off" {
  tab = open_tab("/")
  hold(tab, "#plan", (148.0, 52.0), (100.0, 100.0))
  tab.press("escape")
  tab.point_at(css("#plan"), 90.0, 90.0)
  tab.pointer_up()
  expect can_on_sheet(tab) == ["148", "52", "33"] and tab.is_disabled("Undo")
}

test "a second finger doesn't take over a drag, and an interrupted one changes nothing" {
  tab = open_tab("/")
  tab.finger_down(css("#plan"), 148.0, 52.0)
  tab.finger_move(css("#plan"), 128.0, 52.0)
  tab.finger_down(css("#plan"), 128.0, 70.0, finger: 2)
  tab.finger_move(css("#plan"), 200.0, 150.0, finger: 2)
  tab.finger_up(finger: 2)
  expect can_on_sheet(tab) == ["128", "52", "33"]
  tab.cancel_touch()
  expect can_on_sheet(tab) == ["148", "52", "33"]
}

test "a right click on the can doesn't make the next press drag it" {
  tab = open_tab("/")
  tab.right_click(css(".can-top"))
  drag(tab, "#plan", (30.0, 30.0), (60.0, 60.0))
  expect can_on_sheet(tab) == ["148", "52", "33"]
}

test "the arrow keys move the can" {
  tab = open_tab("/")
  tab.press_in(css(".can-top"), "shift+left")
  tab.press("down")
  expect can_on_sheet(tab) == ["138", "53", "33"]
}

test "the paper can be changed" {
  tab = open_tab("/")
  tab.type("Paper size", "A3")
  tab.click("Portrait")
  expect tab.attribute(css("#plan .paper"), "width") == "297"
  expect tab.attribute(css("#plan .paper"), "height") == "420"
}
