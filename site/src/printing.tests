import test_tabs { css, open_tab }
import ./page_helpers {
  bounds, download, drag, lines_on, open_design, pixels_per_mm, points_of, write,
}
import ./rules/design { Design, example }
import ./rules/drawing { Drawing, Node, Stroke }
import ./rules/samples { Wish }
import ./rules/warp { warp }

with test_tabs

test "the printed sheet has the same smears as the one on the screen" {
  tab = open_tab("/")
  write(tab, "L")
  expect tab.count(css("#printout .smear")) == 1
  expect tab.attribute(css("#printout .smear path:first-child"), "d")
    == tab.attribute(css("#plan .ink"), "d")
}

test "the sheet, the can's outline and the ruler are printed at their true sizes" {
  (format, orientation, width, height) =
    each(("A4", "Landscape", 297.0, 210.0), ("Tabloid", "Portrait", 279.4, 431.8))
  tab = open_tab("/")
  tab.type("Paper size", format)
  tab.click(orientation)
  tab.set_printing(true)
  sheet = tab.bounding_box(css("#printout"))
  expect (sheet.x, sheet.y) == (0.0, 0.0)
  expect (sheet.width / pixels_per_mm).is_near(width, 0.05)
  expect (sheet.height / pixels_per_mm).is_near(height, 0.05)
  expect (tab.bounding_box(css("#printout .outline")).width / pixels_per_mm).is_near(66.0, 0.3)
  expect (tab.bounding_box(css("#printout .ruler")).width / pixels_per_mm).is_near(50.0, 0.3)
}

test "a stroke is printed where its sight lines land" {
  tab = open_tab("/")
  write(tab, "T")

  // The stem's ends land 50.9 mm and 128.6 mm before the middle of the can, which is at (148, 52).
  spine = "#printout .smear + .smear path + path"
  expect bounds(points_of(tab, spine)) == [148, 103, 148, 181]
  tab.set_printing(true)
  printed = tab.bounding_box(css("#printout .smear + .smear"))
  expect ((printed.x + printed.width / 2.0) / pixels_per_mm).is_near(148.0, 0.2)
  expect (printed.y / pixels_per_mm).is_near(52.0 + 49.3, 0.3)
}

test "nothing but the sheet is printed, whether or not the dialog is open" {
  tab = open_tab("/")
  if each(false, true) { tab.click("Print…") }
  unwarped = ["#editor", "#preview", "input", "h1"]
  expect unwarped.all(part => tab.is_visible(css(part))) and not tab.is_visible(css("#printout"))
  tab.set_printing(true)
  expect not unwarped.any(part => tab.is_visible(css(part))) and not tab.is_visible(css("dialog"))
  expect lines_on(tab, "#printout") == [
    "A Moment of Reflection",
    "Stand a shiny can, 66 mm wide, on the circle. Look from the dot's side, 45 cm away and 35 cm up.",
    "50 mm",
  ]
  expect tab.is_visible(css("#printout .smear"))
}

test "the instructions give the can and the eye as they've been set" {
  tab = open_tab("/")
  tab.type("Can width slider", "104")
  tab.type("Can height slider", "171")
  tab.type("Eye distance slider", "62")
  tab.type("Eye height slider", "83")
  expect tab.attribute(css("#printout .outline"), "r") == "52"
  tab.click("Print…")
  expect lines_on(tab, "#proof")[1]
    == "Stand a shiny can, 104 mm wide, on the circle. Look from the dot's side, 62 cm away and 83 cm up."
}

test "any design is printed with its own points, can and figures" (
  wish: Wish,
  from: Node,
  to: Node,
) {
  set_time_limit(120s)
  (table_top, drawing) = (wish.setup(), Drawing { strokes: [Stroke { nodes: [from, to] }] })
  (can, eye) = (table_top.can, table_top.eye)
  tab = open_design(Design { ..example(), drawings: [drawing], setup: table_top })
  smear = warp(drawing, table_top).smears[0]
  expect tab.count(css("#printout path")) == 3
  expect points_of(tab, "#printout .smear path:first-child") == smear.edge.map(it => it.at.in_mm())
  expect points_of(tab, "#printout .smear path + path") == smear.spine.map(it => it.at.in_mm())
  expect ["cx", "cy", "r"].map(name => tab.attribute(css("#printout .outline"), name)?.to_float())
    == [some(F64(can.x)), some(F64(can.y)), some(F64(can.diameter) / 2.0)]

  tab.click("Print…")
  [_, instructions, ruler] = lines_on(tab, "#proof") else panic("there are three lines")
  expect instructions.words().list().filter_map(word => word.to_int())
    == [can.diameter, eye.distance, eye.height]
  expect ruler == "50 mm"
}

test "ink stops at the margin and above the footer" {
  tab = open_tab("/")
  expect ["x", "y", "width", "height", "viewBox"].map(name => {
    tab.attribute(css("#printout > svg:has(.smear)"), name) else ""
  }) == ["8", "8", "281", "182", "8 8 281 182"]
}

test "each kind of fault is marked in the print dialog" {
  (can_height, eye_height, fault) =
    each(("40", "35", "over_top"), ("115", "25", "off_paper"), ("240", "90", "hidden"))
  tab = open_tab("/")
  tab.type("Can height slider", can_height)
  tab.type("Eye height slider", eye_height)
  tab.click("Print…")
  expect tab.count(css("#proof .mark")) == 1 and tab.is_visible(css("#proof .mark.{fault}"))
  expect tab.is_visible(css("dialog .fault.{fault}")) and tab.is_visible("Print anyway")
}

test "the dot is on the side that the eye looks from" {
  tab = open_tab("/")
  tab.type("Eye direction slider", "90")
  expect ["cx", "cy"].map(name => tab.attribute(css("#printout .dot"), name) else "")
    == ["177", "52"]
}

test "faults are marked before printing, but the marks aren't printed" {
  tab = open_tab("/")
  write(tab, "L")
  tab.click("Print…")
  expect tab.is_visible("Print") and tab.count(css("#proof .mark")) == 0
  tab.click("Back")
  drag(tab, "#plan", (148.0, 52.0), (148.0, 150.0))
  tab.click("Print…")
  expect tab.texts(css("dialog .faults b")) == ["1 stroke goes off the paper"]
  expect tab.count(css("#proof .mark.off_paper")) == 1 and tab.count(css("#printout .mark")) == 0
  tab.click("Print anyway")
}

test "a title that's being typed outlasts Escape and a reload" {
  tab = open_tab("/")
  tab.click("Print…")
  tab.type("Title", "Round 3")
  tab.press("escape")
  tab.reload()
  tab.click("Print…")
  expect tab.value("Title") == "Round 3"
}

test "the download is the sheet alone, in millimeters" {
  tab = open_tab("/")
  write(tab, "Owl")
  tab.click("Print…")
  tab.type("Title", "Owl & <friends>")
  file = download(tab)
  expect file.name == "puzzle-sheet.svg" and tab.downloads().size == 1
  expect file.text().contains(`xmlns="http://www.w3.org/2000/svg"`)
  expect file.text().contains(`width="297mm"`) and file.text().contains(`height="210mm"`)
  expect file.text().split_text(`class="smear"`).list().size == 3 + 1
  expect not file.text().lower_ascii().contains("owl")
}

test "a title that's pasted with a slide's line break doesn't spoil the download" {
  tab = open_tab("/")
  tab.click("Print…")
  tab.paste("Title", "\u{b}Round 3")
  expect download(tab).text().contains(">A Moment of Reflection Round 3</text>")
}

test "whatever the title holds, the download has only characters that XML allows" {
  var title = "\u{fffe}\u{ffff}"
  for code in 0..256 { title.push_char(Char(u8(code))) }
  tab = open_design(Design { ..example(), title: title + "é猫🦉" })
  tab.click("Print…")
  text = download(tab).text()
  expect text.bytes.all(byte => byte >= 32 or byte is 9 | 10 | 13)
  expect not text.contains("\u{fffe}") and not text.contains("\u{ffff}")
  expect text.contains("é猫🦉</text>")
}

test "Ctrl+P shows the marks first" {
  tab = open_tab("/")
  tab.press("ctrl+p")
  expect tab.is_visible("Check the sheet")
}
