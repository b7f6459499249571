// The marks on what won't be seen, and "Make it fit".
import test_tabs { BrowserTab, css, open_tab }
import ./page_helpers {
  bounds, drag, hold, open_sheets, open_written, points_of, saved_design, stacked, switch_to, write,
}
import ./rules/drawing { Drawing }
import ./rules/samples { corners }

with test_tabs

const all_clear = "All of it is on the paper and clear of the can"

fn findings(tab: BrowserTab) -> List<Text> { tab.texts(css(".findings b")) }

fn marked_in_row(tab: BrowserTab) -> List<Text> {
  tab.texts(css(".draw-panel [role=tab]:has(.marked) .sheet-number"))
}

test "ink that's dragged off the paper is marked there, before the can is let go" {
  tab = open_tab("/")
  write(tab, "T")
  hold(tab, "#plan", (148.0, 52.0), (60.0, 52.0))
  expect tab.texts(css(".faults b")) == ["1 stroke goes off the paper"]

  // The marks begin at the 8 mm margin, give or take the gap between two points of the stroke.
  expect 7 <= bounds(points_of(tab, "#plan .mark.off_paper"))[2] <= 12
}

test "a can that's too short for the drawing is marked" {
  tab = open_tab("/")
  write(tab, "LO")
  tab.type("Can height slider", "50")
  expect tab.texts(css(".faults b")) == ["1 stroke goes over the rim"]
  expect tab.count(css("#plan .mark.over_top")) == 1
}

test "a part that's dragged below the can's foot is marked on the drawing and on the sheet" {
  tab = open_tab("/")
  write(tab, "T")
  drag(tab, "#editor", (500.0, 800.0), (30.0, 990.0))
  expect tab.texts(css(".faults b")) == ["1 stroke goes under the can"]
  [_, top, right, _] = bounds(points_of(tab, "#editor .mark.hidden"))
  expect top > 800 and right < 150
  expect tab.count(css("#plan .mark.hidden")) == 1
}

test "each kind of fault is marked in the print dialog" {
  (can_height, eye_height, fault) =
    each(("40", "35", "over_top"), ("115", "25", "off_paper"), ("240", "90", "hidden"))
  tab = open_tab("/")
  tab.type("Can height slider", can_height)
  tab.type("Eye height slider", eye_height)
  tab.click("Print…")
  expect tab.count(css("#proof .mark")) == 1 and tab.is_visible(css("#proof .mark.{fault}"))
  expect tab.is_visible(css("dialog .fault.{fault}")) and tab.is_visible("Print anyway")
}

test "faults are marked before printing, but the marks aren't printed" {
  tab = open_tab("/")
  write(tab, "L")
  tab.click("Print…")
  expect tab.is_visible("Print") and tab.count(css("#proof .mark")) == 0
  tab.click("Back")
  drag(tab, "#plan", (148.0, 52.0), (148.0, 150.0))
  tab.click("Print…")
  expect tab.texts(css("dialog .faults b")) == ["1 stroke goes off the paper"]
  expect tab.count(css("#proof .mark.off_paper")) == 1 and tab.count(css("#printout .mark")) == 0
  tab.click("Print anyway")
}

test "all is clear when every sheet is, even if the one on show is blank" {
  tab = open_written("LIGHTHOUSE KEEPER")
  expect findings(tab) == [all_clear] and marked_in_row(tab).is_empty()
  tab.click("Add sheet")
  expect findings(tab) == [all_clear]
}

test "the sheets that aren't on show are marked while the can is still held" {
  (high, low) =
    (Drawing { strokes: [corners([(500, 40)])] }, Drawing { strokes: [corners([(500, 800)])] })
  tab = open_sheets([low, high, low, high])
  hold(tab, "#plan", (148.0, 52.0), (148.0, 100.0))
  expect findings(tab) == ["Sheets 2 and 4 have marks"] and marked_in_row(tab) == ["2", "4"]
}

test "Make it fit clears the marks, as one step for Undo" {
  tab = open_tab("/")
  expect not tab.is_visible("Make it fit")
  tab.type("Can width slider", "100")
  expect tab.count(css("#plan .mark")) > 0
  tab.click("Make it fit")
  expect tab.count(css(".mark")) == 0 and tab.value("Can width") == "100"
  tab.click("Undo")
  expect tab.count(css("#plan .mark")) > 0 and tab.value("Can width") == "100"
}

test "Make it fit says so when it can't" {
  tab = open_tab("/")
  tab.type("Can width slider", "120")
  tab.type("Can height slider", "40")
  tab.type("Eye distance slider", "20")
  tab.type("Eye height slider", "90")
  tab.click("Make it fit")
  expect tab.is_visible("It won't fit with this can, eye and paper. Try changing one of them.")
}

test "a sheet's marks are reported while another is on show, until Make it fit clears them" {
  tab = open_written("RED HERRING")
  switch_to(tab, 2)
  drag(tab, "#editor", (70.0, 40.0), (0.0, 1000.0))
  expect findings(tab) == ["Sheet 2 has marks", "1 stroke goes under the can"]
  switch_to(tab, 1)
  expect saved_design(tab).drawings[0] == stacked(["RED"])[0] and tab.count(css(".mark")) == 0
  expect findings(tab) == ["Sheet 2 has marks"] and marked_in_row(tab) == ["2"]
  tab.click("Print…")
  expect tab.texts(css("dialog .faults b")) == ["Sheet 2 has marks"]
  expect tab.is_visible("Print anyway")
  tab.click("Back")

  tab.click("Make it fit")
  for sheet in 1..=2 {
    switch_to(tab, sheet)
    expect findings(tab) == [all_clear] and tab.count(css(".mark, .marked")) == 0
  }

  circles = [1, 2].map(page => {
    ["cx", "cy", "r"].map(name => tab.attribute(css(".leaf:nth-child({page}) .outline"), name))
  })

  expect circles[0] == circles[1] and circles[0][2] == "33"
  expect saved_design(tab).drawings[0] == stacked(["RED"])[0]
  tab.click("Print…")
  expect tab.is_visible("Print") and not tab.is_visible("Print anyway")
}

test "Make it fit changes no sheet if there's one that it can't clear" {
  tab = open_sheets([Drawing {}] + stacked(["SECRET"]))
  tab.type("Can width slider", "120")
  tab.type("Can height slider", "40")
  tab.type("Eye distance slider", "20")
  tab.type("Eye height slider", "90")
  before = saved_design(tab)
  tab.click("Make it fit")
  expect tab.is_visible("It won't fit with this can, eye and paper. Try changing one of them.")
  expect saved_design(tab) == before
}

test "the sliders stay put when faults appear" {
  tab = open_tab("/")
  tab.resize(each(390, 1280), 2400)
  before = tab.bounding_box("Can width slider")
  drag(tab, "#editor", (70.0, 800.0), (30.0, 990.0))
  tab.type("Can width slider", "96")
  tab.type("Can height slider", "70")
  expect tab.count(css(".faults .fault")) == 3
  expect tab.bounding_box("Can width slider").y.is_near(before.y, 1.0)
}

test "the sliders stay put when ten sheets are marked" {
  tab = open_written("A B C D E F G H I J")
  tab.resize(each(390, 1280), 2400)
  before = tab.bounding_box("Can width slider")
  drag(tab, "#editor", (70.0, 800.0), (30.0, 990.0))
  tab.type("Can width slider", "96")
  tab.type("Can height slider", "50")
  expect findings(tab).size == 4 and marked_in_row(tab).size == 10
  expect tab.bounding_box("Can width slider").y.is_near(before.y, 1.0)
}
