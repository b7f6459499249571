// Designs that were saved when a puzzle had just one sheet, or before its sheets had clues.
import codec
import sha256
import test_tabs { BrowserTab, css, open_tab }
import ./page_helpers { download, open_file, open_stored, place_in_row, saved_design, switch_to }

with test_tabs

// A hundred dots, as the page wrote them then.
fn older_design(has_instructions: Bool = true) -> Text {
  strokes = List.filled_by(100, i => {
    spot = `{"x":X,"y":Y}`.replace("X", "{100 + i * 8}").replace("Y", "{100 + i % 10 * 60}")
    `{"nodes":[{"at":SPOT,"before":SPOT,"after":SPOT}]}`.replace("SPOT", spot)
  })

  `{"drawing":{"strokes":[`
    + strokes.join(",")
    + `],"pen":20},`
    + `"setup":{"paper":{"format":"a4","is_landscape":true},`
    + `"can":{"diameter":66,"height":115,"x":148,"y":52},`
    + `"eye":{"distance":45,"height":35,"bearing":0}},`
    + `"answer":"GRID","layout":"sideways","title":"Round 3",`
    + `"has_instructions":`
    + "{has_instructions}}"
}

fn open_older(text: Str, is_from_file: Bool) -> BrowserTab {
  if not is_from_file { return open_stored(text) }
  tab = open_tab("/")
  open_file(tab, text)
  tab
}

test "an older design opens as one sheet, with all that was chosen" {
  tab = open_older(older_design(has_instructions: false), each(false, true))
  expect tab.count(css("#plan .ink")) == 100
  expect place_in_row(tab) == (1, 1) and tab.is_disabled("Remove sheet")
  design = saved_design(tab)
  expect design.drawings.map(it => (it.strokes.size, Int(it.pen))) == [(100, 20)]
  expect design.answer == "GRID" and design.layout == :sideways
  expect design.title == "Round 3" and not design.has_instructions and design.clues == [""]
}

test "an older design downloads just as it did" {
  tab = open_older(older_design(), each(false, true))
  tab.click("Print…")
  file = download(tab)
  expect file.name == "puzzle-sheet.svg"

  // This is the digest of the file that the page gave before it had several sheets.
  expect codec.hex(sha256.sha256(file.text().bytes))
    == "77da3c7b3a8b5f371b75052166c10b8ff2d40b30c2ef62cb62edb2f3d576001f"
}

test "an older design's narrow strokes are warned of only if its answer was typed" {
  answer = each("GRID", "")
  tab = open_older(older_design().replace("GRID", answer), false)
  expect tab.count(css(".answer .warning")) == if answer.is_empty() { 0 } else { 1 }
}

// A sheet's strokes, each through some corners, as the page wrote them before there were clues.
fn older_sheet(strokes: [List<(Int, Int)>]) -> Text {
  written = strokes.map(corners => {
    nodes = corners.map(((x, y)) => {
      `{"at":SPOT,"before":SPOT,"after":SPOT}`.replace("SPOT", "\{\"x\":{x},\"y\":{y}}")
    })

    `{"nodes":[` + nodes.join(",") + "]}"
  })

  `{"strokes":[` + written.join(",") + `],"pen":36,"is_typed":true}`
}

fn older_three_sheets() -> Text {
  stem: List<(Int, Int)> = [(500, 40), (500, 800)]
  sheets = [
    older_sheet([[(178, 40), (500, 40), (823, 40)], stem, [(178, 800), (500, 800), (823, 800)]]),
    older_sheet([[(70, 40), (70, 800), (930, 800)]]),
    older_sheet([[(70, 40), (500, 40), (930, 40)], stem]),
  ]

  `{"stet_version":2,"drawings":[`
    + sheets.join(",")
    + `],"setup":{"paper":{"format":"a4","is_landscape":true},`
    + `"can":{"diameter":60,"height":115,"x":148,"y":52},`
    + `"eye":{"distance":45,"height":35,"bearing":0}},`
    + `"answer":"I L T","layout":"sheet_by_sheet","title":"Round 3",`
    + `"has_instructions":true,"is_numbered":true}`
}

test "an older design of three sheets opens with no clues, and with all that was chosen" {
  design =
    saved_design(open_older(older_three_sheets().replace("true", "false"), each(false, true)))
  expect design.clues == ["", "", ""] and design.title == "Round 3"
  expect design.answer == "I L T" and design.layout == :sheet_by_sheet
  expect not design.has_instructions and not design.is_numbered
}

test "each sheet of an older design downloads just as it did" {
  tab = open_older(older_three_sheets(), each(false, true))
  tab.click("Print…")
  files = [1, 2, 3].map(sheet => {
    switch_to(tab, sheet, row: "dialog")
    download(tab)
  })

  // These are the digests of the files that the page gave before it had clues.
  expect files.map(file => codec.hex(sha256.sha256(file.text().bytes))) == [
    "1078c8a1dcbe6a3fde1d285ab7fafdd9bdb815de942a602df3894e122c13539a",
    "8af562d0b1ff671dacddfe2a50e9059f61140dee943e4d423104dcc96bdc8229",
    "11b93acf8104d26eb134468b0d98343f0c4a33abd6e867767b0ebe8ee2d5f9fc",
  ]
}
