import test_tabs { css, open_tab }
import ./reading { bounds, drag, points_of, write }
import ./rules/viewers { Viewer }

with test_tabs

test "the can shows the answer as it was written" {
  tab = open_tab("/")
  write(tab, "L")

  // The L runs from (70, 40) to (930, 800), and the pen reaches 18 beyond that.
  expect bounds(points_of(tab, "#preview .reflection .ink")) == [52, 22, 948, 818]
}

test "a taller viewer sees the same ink from their own place" {
  tab = open_tab("/")
  write(tab, "T")
  tab.click("Taller")
  expect tab.texts(css("#viewpoint")) == ["20 cm higher"]

  // The T's ink ends 182 units up the picture, which is 13.2 mm up the can, and lands 16.3 mm
  // before it. From 55 cm above the table, that ink is 20.7 mm up the can, and 224 units up the
  // picture.
  expect bounds(points_of(tab, "#preview .reflection .ink:nth-of-type(2)"))[3] == 1000 - 224
}

test "each viewer's tile has the verdict that their full view has" {
  tab = open_tab("/")
  tiles = tab.texts(css(".viewer .verdict"))
  expect tiles[0] == "0% distorted" and tiles[1..].all(verdict => verdict != "0% distorted")
  for i, viewer in Viewer.all {
    tab.click(viewer.label)
    expect tab.texts(css(".caption .verdict")) == [tiles[i]]
    expect tab.texts(css(".viewer[aria-pressed=true] span")) == [Text(viewer.label)]
  }
}

test "someone to the right sees the answer slide to their left" {
  tab = open_tab("/")
  write(tab, "T")
  tab.click("To the right")
  expect tab.texts(css("#viewpoint")) == ["25° to the right"]
  expect bounds(points_of(tab, "#preview .reflection .ink:nth-of-type(2)"))[2] < 430
}

test "dragging the preview walks round the can, and changes nothing that's printed" {
  tab = open_tab("/")
  printed = tab.attribute(css("#printout .smear:first-child path:first-child"), "d")
  drag(tab, "#preview", (500.0, 500.0), (1500.0, 0.0))
  [viewpoint] = tab.texts(css("#viewpoint")) else panic("there's one caption")
  expect viewpoint.contains(" cm lower, ") and viewpoint.ends_with("° to the left")
  tab.point_at(css("#preview"), 0.0, 0.0)
  expect tab.texts(css("#viewpoint")) == [viewpoint]
  expect tab.attribute(css("#printout .smear:first-child path:first-child"), "d") == printed
  expect tab.is_disabled("Undo")
}

test "from behind the sheet, much of the answer is out of sight" {
  tab = open_tab("/")
  write(tab, "I")
  for _ in 0..17 { tab.press_in(css("#preview"), "shift+right") }
  tab.press("up")
  expect tab.texts(css("#viewpoint")) == ["1 cm higher, 170° to the right"]
  expect tab.has_text(css(".caption .verdict"), "% out of sight")
}
