// Steps and questions that the page's tests share.
import json
import test_tabs { BrowserTab, TestFile, css, open_blank_tab, open_tab }
import ./rules/design { Design, example }
import ./rules/design_file
import ./rules/drawing { Drawing }
import ./rules/lettering
import ./rules/vector { Vector }

pub const pixels_per_mm = 96.0 / 25.4

// Opens the page in a browser that has kept this text as its design.
pub fn open_stored(text: Str) -> BrowserTab {
  tab = open_blank_tab()
  tab.store(:local, "design", text)
  tab.visit("/")
  tab
}

pub fn open_design(design: Design) -> BrowserTab { open_stored(json.encode(design)) }

pub fn open_sheets(drawings: [Drawing]) -> BrowserTab {
  open_design(example().with_drawings(drawings))
}

// Opens the page, and writes an answer sheet by sheet.
pub fn open_written(answer: Str) -> BrowserTab {
  tab = open_tab("/")
  write_sheet_by_sheet(tab, answer)
  tab
}

// Opens the page, and then the print dialog.
pub fn open_dialog() -> BrowserTab {
  tab = open_tab("/")
  tab.click("Print…")
  tab
}

// Leaves the dialog open, with the last clue still being typed.
pub fn open_with_clues(answer: Str, clues: [Text]) -> BrowserTab {
  tab = open_written(answer)
  tab.click("Print…")
  for i, clue in clues {
    switch_to(tab, i + 1, row: "dialog")
    expect tab.value("Clue") == ""
    tab.type("Clue", clue)
  }

  tab
}

pub fn open_touch_screen() -> BrowserTab {
  tab = open_blank_tab()
  tab.add_touch_screen()
  tab.visit("/")
  tab
}

// Gives the page's Open button a file.
pub fn open_file(tab: BrowserTab, contents: [u8]) {
  tab.add_file("design.json", "application/json", contents)
  tab.type("Open", "design.json")
}

// The page hears of this as a change that another tab has made.
pub fn change_in_another_tab(tab: BrowserTab, design: Design) {
  tab.store(:local, "design", json.encode(design))
}

pub fn write(tab: BrowserTab, answer: Str) {
  tab.type("Answer", answer)
  tab.click("Write it")
}

pub fn write_sheet_by_sheet(tab: BrowserTab, answer: Str) {
  tab.type("Answer", answer)
  tab.type("Layout", "Sheet by sheet")
}

// The points of the first path that a selector finds.
pub fn points_of(tab: BrowserTab, selector: Str) -> List<Vector> {
  points_in(tab.attribute(css(selector), "d") else panic("that isn't a path"))
}

pub fn points_in(path: Str) -> List<Vector> {
  numbers = path
    .replace("M", " ")
    .replace("L", " ")
    .replace("Z", " ")
    .words()
    .list()
    .map(word => word.to_float() else panic("a path has only numbers"))
  numbers.chunks(2).map(pair => Vector { x: pair[0], y: pair[1] })
}

// The left, top, right and bottom of some points, to the nearest unit.
pub fn bounds(points: [Vector]) -> [Int; 4] {
  xs = points.map(point => point.x.round().to_int_clamped()).sorted()
  ys = points.map(point => point.y.round().to_int_clamped()).sorted()
  [xs[0], ys[0], xs[xs.size - 1], ys[ys.size - 1]]
}

// Presses at one place in a picture and moves to another, without letting go.
pub fn hold(tab: BrowserTab, picture: Str, from: (F64, F64), to: (F64, F64)) {
  tab.point_at(css(picture), from.0, from.1)
  tab.pointer_down()
  tab.point_at(css(picture), to.0, to.1)
}

pub fn drag(tab: BrowserTab, picture: Str, from: (F64, F64), to: (F64, F64)) {
  hold(tab, picture, from, to)
  tab.pointer_up()
}

// Clicks at a place in the drawing.
pub fn click_at(tab: BrowserTab, x: F64, y: F64) { drag(tab, "#editor", (x, y), (x, y)) }

// The middle and the radius of the can on the sheet.
pub fn can_on_sheet(tab: BrowserTab) -> List<Text> {
  ["cx", "cy", "r"].map(name => tab.attribute(css(".can-top"), name) else "")
}

pub fn measures(tab: BrowserTab) -> List<Text> {
  ["Can width", "Can height", "Eye distance", "Eye height", "Eye direction"].map(
    it => tab.value(it)
  )
}

// The design that the Save button writes.
pub fn saved_design(tab: BrowserTab) -> Design {
  tab.click("Save")
  design_file.read(tab.downloads().last()?.text() else "")
}

// The design that the browser has kept. Unlike `saved_design`, this presses nothing.
pub fn kept_design(tab: BrowserTab) -> Design {
  design_file.read(tab.stored(:local, "design") else "")
}

// The sheet that's on show, counting from 1, and how many there are.
pub fn place_in_row(tab: BrowserTab, row: Str = ".draw-panel") -> (Int, Int) {
  shown = tab.texts(css("{row} [role=tab][aria-selected=true] .sheet-number"))[0]
  (shown.to_int() else panic("that isn't a number"), tab.count(css("{row} [role=tab]")))
}

pub fn switch_to(tab: BrowserTab, sheet: Int, row: Str = ".draw-panel") {
  tab.click(css("{row} [role=tab]:nth-of-type({sheet})"))
}

// What Stacked gives for each of these alone.
pub fn stacked(parts: [Text]) -> List<Drawing> {
  parts.map(part => lettering.write(part, :stacked))
}

// The print dialog has to be open.
pub fn download(tab: BrowserTab) -> TestFile {
  count = tab.downloads().size
  tab.click("Download SVG")
  tab.downloads().get(count) else panic("there's a new download")
}

// A download's clue, with a slash between its lines, and then all the rest of it.
pub fn clue_and_rest(svg: Str) -> (Text, Text) {
  (before, some(from_clue)) = svg.cut_text(`<g class="clue"`) else return ("", Text(svg))
  (clue, some(after)) = from_clue.cut_text("</g>") else panic("the group ends")
  lines = clue.split_text("</text>").list().filter_map(line => line.cut_last('>').1)
  (lines.join("/"), "{before}{after}")
}

// Selects one of the printer's pages, counting from 1.
pub fn printed_page(number: Int) -> Text { "#printer .leaf:nth-child({number})" }

// Some of a sheet's words. The title is the footer's only large type.
pub table Words | selector: Str {
  everything    | "text"
  title         | "text[font-size='4.4']"
  clue          | ".clue text"
  number        | ".numbering"
}

// The lines that show on one sheet. That's "#proof" for the one in the print dialog.
pub fn lines_on(tab: BrowserTab, sheet: Str, words: Words = :everything) -> List<Text> {
  tab.texts(css("{sheet} {words.selector}")).filter(line => not line.is_empty())
}

// The same for each page as it's printed, with a slash between its lines.
pub fn printed(tab: BrowserTab, words: Words) -> List<Text> {
  tab.set_printing(true)
  pages = List.filled_by(tab.count(css("#printer .leaf")), i => {
    lines_on(tab, printed_page(i + 1), words: words).join("/")
  })

  tab.set_printing(false)
  pages
}
