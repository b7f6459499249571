// The pages that the printer gets, and the dialog's choices for them.
import test_tabs { css, open_tab, role }
import ./page_helpers {
  bounds, lines_on, open_design, open_written, pixels_per_mm, place_in_row, points_of, printed,
  printed_page, switch_to, write,
}
import ./rules/design { Design, example }
import ./rules/drawing { Drawing, Node, Stroke }
import ./rules/samples { Wish }
import ./rules/warp { warp }

with test_tabs

test "the printed sheet has the same smears as the one on the screen" {
  tab = open_tab("/")
  write(tab, "L")
  expect tab.count(css("#printout .smear")) == 1
  expect tab.attribute(css("#printout .smear path:first-child"), "d")
    == tab.attribute(css("#plan .ink"), "d")
}

test "the sheet, the can's outline and the ruler are printed at their true sizes" {
  (format, orientation, width, height) =
    each(("A4", "Landscape", 297.0, 210.0), ("Tabloid", "Portrait", 279.4, 431.8))
  tab = open_tab("/")
  tab.type("Paper size", format)
  tab.click(orientation)
  tab.set_printing(true)
  sheet = tab.bounding_box(css("#printout"))
  expect (sheet.x, sheet.y) == (0.0, 0.0)
  expect (sheet.width / pixels_per_mm).is_near(width, 0.05)
  expect (sheet.height / pixels_per_mm).is_near(height, 0.05)
  expect (tab.bounding_box(css("#printout .outline")).width / pixels_per_mm).is_near(66.0, 0.3)
  expect (tab.bounding_box(css("#printout .ruler")).width / pixels_per_mm).is_near(50.0, 0.3)
}

test "each sheet is printed at its true size, in order, whichever is on show" {
  tab = open_written("LIGHTHOUSE KEEPER")
  for sheet in 1..=3 {
    switch_to(tab, sheet)
    expect tab.count(css("{printed_page(sheet)} .smear")) == tab.count(css("#plan .ink"))
    expect tab.attribute(css("{printed_page(sheet)} .smear:first-child path:first-child"), "d")
      == tab.attribute(css("#plan .gaze + .ink"), "d")
  }

  if each(false, true) { tab.click("Print…") }
  expect printed(tab, :number) == ["Sheet 1 of 3", "Sheet 2 of 3", "Sheet 3 of 3"]
  tab.set_printing(true)
  expect not ["#editor", "#proof", "[role=tab]"].any(part => tab.is_visible(css(part)))
  for sheet in 1..=3 {
    box = tab.bounding_box(css("{printed_page(sheet)} > svg"))
    expect (box.width / pixels_per_mm).is_near(297.0, 0.05)
    expect (box.height / pixels_per_mm).is_near(210.0, 0.05)
    for (part, mm) in [(".outline", 66.0), (".ruler", 50.0)] {
      expect (tab.bounding_box(css("{printed_page(sheet)} {part}")).width / pixels_per_mm).is_near(
        mm,
        0.3,
      )
    }
  }
}

test "a stroke is printed where its sight lines land" {
  tab = open_tab("/")
  write(tab, "T")

  // The stem's ends land 50.9 mm and 128.6 mm before the middle of the can, which is at (148, 52).
  spine = "#printout .smear + .smear path + path"
  expect bounds(points_of(tab, spine)) == [148, 103, 148, 181]
  tab.set_printing(true)
  printed = tab.bounding_box(css("#printout .smear + .smear"))
  expect ((printed.x + printed.width / 2.0) / pixels_per_mm).is_near(148.0, 0.2)
  expect (printed.y / pixels_per_mm).is_near(52.0 + 49.3, 0.3)
}

test "nothing but the sheet is printed, whether or not the dialog is open" {
  tab = open_tab("/")
  if each(false, true) { tab.click("Print…") }
  unwarped = ["#editor", "#preview", "input", "h1"]
  expect unwarped.all(part => tab.is_visible(css(part))) and not tab.is_visible(css("#printout"))
  tab.set_printing(true)
  expect not unwarped.any(part => tab.is_visible(css(part))) and not tab.is_visible(css("dialog"))
  expect lines_on(tab, "#printout") == [
    "A Moment of Reflection",
    "Stand a shiny can, 66 mm wide, on the circle. Look from the dot's side, 45 cm away and 35 cm up.",
    "50 mm",
  ]
  expect tab.is_visible(css("#printout .smear"))
}

test "the instructions give the can and the eye as they've been set" {
  tab = open_tab("/")
  tab.type("Can width slider", "104")
  tab.type("Can height slider", "171")
  tab.type("Eye distance slider", "62")
  tab.type("Eye height slider", "83")
  expect tab.attribute(css("#printout .outline"), "r") == "52"
  tab.click("Print…")
  expect lines_on(tab, "#proof")[1]
    == "Stand a shiny can, 104 mm wide, on the circle. Look from the dot's side, 62 cm away and 83 cm up."
}

test "any design is printed with its own points, can and figures" (
  wish: Wish,
  from: Node,
  to: Node,
) {
  set_time_limit(120s)
  (table_top, drawing) = (wish.setup(), Drawing { strokes: [Stroke { nodes: [from, to] }] })
  (can, eye) = (table_top.can, table_top.eye)
  tab = open_design(Design { ..example(), drawings: [drawing], setup: table_top })
  smear = warp(drawing, table_top).smears[0]
  expect tab.count(css("#printout path")) == 3
  expect points_of(tab, "#printout .smear path:first-child") == smear.edge.map(it => it.at.in_mm())
  expect points_of(tab, "#printout .smear path + path") == smear.spine.map(it => it.at.in_mm())
  expect ["cx", "cy", "r"].map(name => tab.attribute(css("#printout .outline"), name)?.to_float())
    == [some(F64(can.x)), some(F64(can.y)), some(F64(can.diameter) / 2.0)]

  tab.click("Print…")
  [_, instructions, ruler] = lines_on(tab, "#proof") else panic("there are three lines")
  expect instructions.words().list().filter_map(word => word.to_int())
    == [can.diameter, eye.distance, eye.height]
  expect ruler == "50 mm"
}

test "ink stops at the margin and above the footer" {
  tab = open_tab("/")
  expect ["x", "y", "width", "height", "viewBox"].map(name => {
    tab.attribute(css("#printout > svg:has(.smear)"), name) else ""
  }) == ["8", "8", "281", "182", "8 8 281 182"]
}

test "the dot is on the side that the eye looks from" {
  tab = open_tab("/")
  tab.type("Eye direction slider", "90")
  expect ["cx", "cy"].map(name => tab.attribute(css("#printout .dot"), name) else "")
    == ["177", "52"]
}

test "the longest number is clear of the widest title, on the narrowest paper" {
  tab = open_written("A B C D E F G H I J")
  tab.click("Portrait")
  tab.click("Print…")
  tab.type("Title", "W".repeat(40))
  tab.set_printing(true)
  [number, title, instructions] = [1, 2, 3].map(
    line => tab.bounding_box(css("{printed_page(10)} text:nth-of-type({line})"))
  ) else {
    panic("there are three")
  }

  expect printed(tab, :number).last() == "Sheet 10 of 10"
  expect number.x + number.width < title.x and number.y + number.height < instructions.y
  expect (title.x + title.width) / pixels_per_mm < 210.0
}

test "the numbers can be turned off, which Undo and a reload remember" {
  tab = open_written("LIGHTHOUSE KEEPER")
  tab.click("Print…")
  expect tab.is_checked("Number the sheets") and tab.texts(css("#proof .numbering")).size == 1
  tab.click("Number the sheets")
  expect tab.count(css(".numbering")) == 0 and tab.count(role(:alert)) == 0
  tab.click("Back")
  tab.click("Undo")
  expect printed(tab, :number) == ["Sheet 1 of 3", "Sheet 2 of 3", "Sheet 3 of 3"]
  tab.click("Redo")
  tab.reload()
  expect printed(tab, :number) == ["", "", ""]
}

test "a title that's being typed outlasts Escape and a reload" {
  tab = open_tab("/")
  tab.click("Print…")
  tab.type("Title", "Round 3")
  tab.press("escape")
  tab.reload()
  tab.click("Print…")
  expect tab.value("Title") == "Round 3"
}

test "a title that's being typed outlasts a look at another sheet" {
  tab = open_written("RED HERRING")
  tab.click("Print…")
  tab.type("Title", "Round 3")
  switch_to(tab, 2, row: "dialog")
  expect place_in_row(tab, row: "dialog") == (2, 2) and tab.value("Title") == "Round 3"
}

test "Ctrl+P shows the marks first" {
  tab = open_tab("/")
  tab.press("ctrl+p")
  expect tab.is_visible("Check the sheet")
}
