// The previews of what each viewer sees in the can.
import test_tabs { css, open_tab }
import ./page_helpers { bounds, drag, points_of, write }
import ./rules/viewers { Viewer }

with test_tabs

test "the can shows the answer as it was written" {
  tab = open_tab("/")
  write(tab, "L")

  // The L runs from (70, 40) to (930, 800), and the pen reaches 18 beyond that.
  expect bounds(points_of(tab, "#preview .reflection .ink")) == [52, 22, 948, 818]
}

test "a taller viewer sees the same ink from their own place" {
  tab = open_tab("/")
  write(tab, "T")
  tab.click("Taller")
  expect tab.texts(css("#viewpoint")) == ["20 cm higher"]

  // The T's ink ends 182 units up the picture, which is 13.2 mm up the can, and lands 16.3 mm
  // before it. From 55 cm above the table, that ink is 20.7 mm up the can, and 224 units up the
  // picture.
  expect bounds(points_of(tab, "#preview .reflection .ink:nth-of-type(2)"))[3] == 1000 - 224
}

test "each viewer's tile has the verdict that their full view has" {
  tab = open_tab("/")
  tiles = tab.texts(css(".viewer .verdict"))
  expect tiles[0] == "0% distorted" and tiles[1..].all(verdict => verdict != "0% distorted")
  for i, viewer in Viewer.all {
    tab.click(viewer.label)
    expect tab.texts(css(".caption .verdict")) == [tiles[i]]
    expect tab.texts(css(".viewer[aria-pressed=true] span")) == [Text(viewer.label)]
  }
}

test "someone to the right sees the answer slide to their left" {
  tab = open_tab("/")
  write(tab, "T")
  tab.click("To the right")
  expect tab.texts(css("#viewpoint")) == ["25° to the right"]
  expect bounds(points_of(tab, "#preview .reflection .ink:nth-of-type(2)"))[2] < 430
}

test "dragging the preview walks round the can, and changes nothing that's printed" {
  tab = open_tab("/")
  printed = tab.attribute(css("#printout .smear:first-child path:first-child"), "d")
  drag(tab, "#preview", (500.0, 500.0), (1500.0, 0.0))
  [viewpoint] = tab.texts(css("#viewpoint")) else panic("there's one caption")
  expect viewpoint.contains(" cm lower, ") and viewpoint.ends_with("° to the left")
  tab.point_at(css("#preview"), 0.0, 0.0)
  expect tab.texts(css("#viewpoint")) == [viewpoint]
  expect tab.attribute(css("#printout .smear:first-child path:first-child"), "d") == printed
  expect tab.is_disabled("Undo")
}

test "from behind the sheet, much of the answer is out of sight" {
  tab = open_tab("/")
  write(tab, "I")
  for _ in 0..17 { tab.press_in(css("#preview"), "shift+right") }
  tab.press("up")
  expect tab.texts(css("#viewpoint")) == ["1 cm higher, 170° to the right"]
  expect tab.has_text(css(".caption .verdict"), "% out of sight")
}

test "the figures agree with a separate ray tracer's" {
  tab = open_tab("/")
  write(tab, "T")

  // It gave 10.7% for an eye that's 55 cm up.
  expect tab.texts(css(".viewer .verdict"))[1] == "11% distorted"
}

test "each tile shows what its own viewer sees" {
  tab = open_tab("/")
  write(tab, "L")
  tiles =
    Viewer.all.map(viewer => points_of(tab, `.viewer[aria-label="` + viewer.label + `"] .ink`))
  for i, viewer in Viewer.all {
    tab.click(viewer.label)
    expect points_of(tab, "#preview .reflection .ink") == tiles[i]
  }
}

test "the ink on the table lies between the can and the eye, whichever side that's on" {
  tab = open_tab("/")
  write(tab, "T")
  tab.type("Eye direction slider", each("0", "60"))

  // The stem's ink begins 49.3 mm from the can's middle, which is 191 units below its foot.
  [left, top, right, bottom] = bounds(points_of(tab, "#preview > .ink + .ink"))
  expect [left + right, top, bottom] == [1000, 1191, 2301]
}

test "ink that wouldn't be printed is cut out of the reflection" {
  tab = open_tab("/")
  drag(tab, "#plan", (148.0, 52.0), (148.0, 127.0))
  expect tab.attribute(css("#preview .reflection"), "clip-path") == "url(#printed-0)"

  // The printed area now ends 30 mm before the can. That's 23.5 mm up it, or 329 units up the
  // picture.
  middle = points_of(tab, "#printed-0 path").filter(point => point.x == 500.0)
  expect bounds(middle) == [500, 1000 - 329, 500, 1000]
}
