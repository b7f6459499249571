// Designs that were saved when a puzzle had just one sheet.
import codec
import sha256
import test_tabs { BrowserTab, css, open_tab }
import ./reading { drag, place_in_row, saved_design, switch_to }

with test_tabs

// A hundred dots, as the page wrote them then.
fn older_design(has_instructions: Bool = true) -> Text {
  strokes = List.filled_by(100, i => {
    spot = `{"x":X,"y":Y}`.replace("X", "{100 + i * 8}").replace("Y", "{100 + i % 10 * 60}")
    `{"nodes":[{"at":SPOT,"before":SPOT,"after":SPOT}]}`.replace("SPOT", spot)
  })

  `{"drawing":{"strokes":[`
    + strokes.join(",")
    + `],"pen":20},`
    + `"setup":{"paper":{"format":"a4","is_landscape":true},`
    + `"can":{"diameter":66,"height":115,"x":148,"y":52},`
    + `"eye":{"distance":45,"height":35,"bearing":0}},`
    + `"answer":"GRID","layout":"sideways","title":"Round 3",`
    + `"has_instructions":`
    + "{has_instructions}}"
}

fn open_older(text: Str, is_from_file: Bool) -> BrowserTab {
  tab = open_tab("/")
  if is_from_file {
    tab.add_file("older.json", "application/json", text.bytes)
    tab.type("Open", "older.json")
  } else {
    tab.store(:local, "design", text)
    tab.reload()
  }

  tab
}

test "an older design opens as one sheet, with all that was chosen" {
  tab = open_older(older_design(has_instructions: false), each(false, true))
  expect tab.count(css("#plan .ink")) == 100
  design = saved_design(tab)
  expect design.drawings.map(it => (it.strokes.size, Int(it.pen))) == [(100, 20)]
  expect design.answer == "GRID" and design.layout == :sideways
  expect design.title == "Round 3" and not design.has_instructions
}

test "an older design downloads just as it did" {
  tab = open_older(older_design(), each(false, true))
  tab.click("Print…")
  tab.click("Download SVG")
  file = tab.downloads()[0]
  expect file.name == "puzzle-sheet.svg"

  // This is the digest of the file that the page gave before it had several sheets.
  expect codec.hex(sha256.sha256(file.text().bytes))
    == "77da3c7b3a8b5f371b75052166c10b8ff2d40b30c2ef62cb62edb2f3d576001f"
}

test "a full design can gain a sheet, which takes no stroke until one is deleted from the first" {
  tab = open_older(older_design(), false)
  expect place_in_row(tab) == (1, 1) and tab.is_disabled("Remove sheet")
  tab.click("Add sheet")
  tab.click(each("Pen", "Freehand"))
  drag(tab, "#editor", (300.0, 300.0), (600.0, 500.0))
  expect tab.is_visible("The sheets can have 100 strokes at most, between them.")
  expect tab.count(css("#plan .ink")) == 0
  switch_to(tab, 1)
  tab.press("n")
  tab.press("delete")
  switch_to(tab, 2)
  tab.click("Freehand")
  drag(tab, "#editor", (300.0, 300.0), (600.0, 500.0))
  expect saved_design(tab).drawings.map(it => it.strokes.size) == [99, 1]
}

test "an older design's narrow strokes are warned of only if its answer was typed" {
  answer = each("GRID", "")
  tab = open_older(older_design().replace("GRID", answer), false)
  expect tab.count(css(".answer .warning")) == if answer.is_empty() { 0 } else { 1 }
}
