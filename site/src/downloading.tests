// Downloading a sheet as an SVG.
import test_tabs { css, open_tab }
import ./page_helpers { download, open_design, open_written, printed_page, switch_to, write }
import ./rules/design { Design, example }

with test_tabs

test "the download is the sheet alone, in millimeters" {
  tab = open_tab("/")
  write(tab, "Owl")
  tab.click("Print…")
  tab.type("Title", "Owl & <friends>")
  file = download(tab)
  expect file.name == "puzzle-sheet.svg" and tab.downloads().size == 1
  expect file.text().contains(`xmlns="http://www.w3.org/2000/svg"`)
  expect file.text().contains(`width="297mm"`) and file.text().contains(`height="210mm"`)
  expect file.text().split_text(`class="smear"`).list().size == 3 + 1
  expect not file.text().lower_ascii().contains("owl")
}

test "a title that's pasted with a slide's line break doesn't spoil the download" {
  tab = open_tab("/")
  tab.click("Print…")
  tab.paste("Title", "\u{b}Round 3")
  expect download(tab).text().contains(">A Moment of Reflection Round 3</text>")
}

test "whatever the title holds, the download has only characters that XML allows" {
  var title = "\u{fffe}\u{ffff}"
  for code in 0..256 { title.push_char(Char(u8(code))) }
  tab = open_design(Design { ..example(), title: title + "é猫🦉" })
  tab.click("Print…")
  text = download(tab).text()
  expect text.bytes.all(byte => byte >= 32 or byte is 9 | 10 | 13)
  expect not text.contains("\u{fffe}") and not text.contains("\u{ffff}")
  expect text.contains("é猫🦉</text>")
}

// What comes between the start of a downloaded sheet and its footer.
fn curves_in(svg: Str) -> Text { svg.cut_text("<g font-family").0 }

test "the download is the sheet that the dialog shows" {
  tab = open_written("LIGHTHOUSE KEEPER")
  tab.click("Print…")
  switch_to(tab, 2, row: "dialog")
  expect tab.texts(css("#proof .numbering")) == ["Sheet 2 of 3"]
  expect tab.attribute(css("#proof .smear:first-child path:first-child"), "d")
    == tab.attribute(css("{printed_page(2)} .smear:first-child path:first-child"), "d")
  file = download(tab)
  second = file.text()
  expect file.name == "puzzle-sheet-2.svg" and second.contains(">Sheet 2 of 3</text>")

  tab.click("Back")
  tab.type("Answer", "HOUSE")
  tab.type("Layout", "Stacked")
  tab.click("Print…")
  expect curves_in(second) == curves_in(download(tab).text())
    and curves_in(second).contains("smear")
}

test "an answer of one part downloads just as it does when it's stacked" {
  tab = open_written("ELEPHANT")
  tab.click("Print…")
  expect not tab.is_visible("Number the sheets") and tab.count(css(".numbering")) == 0
  alone = download(tab)
  tab.click("Back")
  tab.type("Layout", "Stacked")
  tab.click("Print…")
  expect alone == download(tab) and alone.name == "puzzle-sheet.svg"
}
