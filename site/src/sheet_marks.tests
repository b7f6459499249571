// The marks and warnings on a puzzle of several sheets.
import test_tabs { BrowserTab, css }
import ./page_helpers {
  drag, hold, open_sheets, open_written, saved_design, stacked, switch_to, write,
}
import ./rules/drawing { Drawing }
import ./rules/samples { corners }

with test_tabs

const all_clear = "All of it is on the paper and clear of the can"

fn findings(tab: BrowserTab) -> List<Text> { tab.texts(css(".findings b")) }

fn marked_in_row(tab: BrowserTab) -> List<Text> {
  tab.texts(css(".draw-panel [role=tab]:has(.marked) .sheet-number"))
}

test "all is clear when every sheet is, even if the one on show is blank" {
  tab = open_written("LIGHTHOUSE KEEPER")
  expect findings(tab) == [all_clear] and marked_in_row(tab).is_empty()
  tab.click("Add sheet")
  expect findings(tab) == [all_clear]
}

test "a sheet's marks are reported while another is on show, until Make it fit clears them" {
  tab = open_written("RED HERRING")
  switch_to(tab, 2)
  drag(tab, "#editor", (70.0, 40.0), (0.0, 1000.0))
  expect findings(tab) == ["Sheet 2 has marks", "1 stroke goes under the can"]
  switch_to(tab, 1)
  expect saved_design(tab).drawings[0] == stacked(["RED"])[0] and tab.count(css(".mark")) == 0
  expect findings(tab) == ["Sheet 2 has marks"] and marked_in_row(tab) == ["2"]
  tab.click("Print…")
  expect tab.texts(css("dialog .faults b")) == ["Sheet 2 has marks"]
  expect tab.is_visible("Print anyway")
  tab.click("Back")

  tab.click("Make it fit")
  for sheet in 1..=2 {
    switch_to(tab, sheet)
    expect findings(tab) == [all_clear] and tab.count(css(".mark, .marked")) == 0
  }

  circles = [1, 2].map(page => {
    ["cx", "cy", "r"].map(name => tab.attribute(css(".leaf:nth-child({page}) .outline"), name))
  })

  expect circles[0] == circles[1] and circles[0][2] == "33"
  expect saved_design(tab).drawings[0] == stacked(["RED"])[0]
  tab.click("Print…")
  expect tab.is_visible("Print") and not tab.is_visible("Print anyway")
}

test "the sheets that aren't on show are marked while the can is still held" {
  (high, low) =
    (Drawing { strokes: [corners([(500, 40)])] }, Drawing { strokes: [corners([(500, 800)])] })
  tab = open_sheets([low, high, low, high])
  hold(tab, "#plan", (148.0, 52.0), (148.0, 100.0))
  expect findings(tab) == ["Sheets 2 and 4 have marks"] and marked_in_row(tab) == ["2", "4"]
}

test "Make it fit changes no sheet if there's one that it can't clear" {
  tab = open_sheets([Drawing {}] + stacked(["SECRET"]))
  tab.type("Can width slider", "120")
  tab.type("Can height slider", "40")
  tab.type("Eye distance slider", "20")
  tab.type("Eye height slider", "90")
  before = saved_design(tab)
  tab.click("Make it fit")
  expect tab.is_visible("It won't fit with this can, eye and paper. Try changing one of them.")
  expect saved_design(tab) == before
}

test "the sliders stay put when ten sheets are marked" {
  tab = open_written("A B C D E F G H I J")
  tab.resize(each(390, 1280), 2400)
  before = tab.bounding_box("Can width slider")
  drag(tab, "#editor", (70.0, 800.0), (30.0, 990.0))
  tab.type("Can width slider", "96")
  tab.type("Can height slider", "50")
  expect findings(tab).size == 4 and marked_in_row(tab).size == 10
  expect tab.bounding_box("Can width slider").y.is_near(before.y, 1.0)
}

// What the page says about readable letters, which the print dialog has to say too.
fn readability(tab: BrowserTab) -> List<Text> {
  on_page = tab.texts(css(".answer .warning"))
  tab.click("Print…")
  expect tab.texts(css("dialog small.warning")) == on_page
  tab.click("Back")
  on_page
}

test "a long answer is warned of on one sheet, and not when it's written sheet by sheet" {
  tab = open_written("LIGHTHOUSE KEEPER")
  expect readability(tab).is_empty()
  tab.type("Layout", each("Stacked", "Sideways"))
  write(
    tab,
    if tab.value("Layout") == "stacked" { "LIGHTHOUSE KEEPER" } else { "ELECTROCARDIOGRAPHS" },
  )
  expect readability(tab) == ["This may be readable without the can. Try “Sheet by sheet”."]
}

test "the sheets that Make it fit has left readable are named, whichever is on show" {
  tab = open_written("A SECRET O GARDEN")
  tab.type("Can width slider", "100")
  tab.type("Can height slider", "50")
  tab.click("Make it fit")
  expect readability(tab) == ["Sheets 2 and 4 may be readable without the can."]
}

test "a sheet that's drawn by hand gets no warning, even among typed ones" {
  tab = open_written("RED HERRING")
  tab.click(each("Add sheet", "Clear"))
  tab.click("Freehand")
  drag(tab, "#editor", (500.0, 200.0), (500.0, 700.0))
  expect tab.count(css("#editor .ink")) == 1 and readability(tab).is_empty()
}
