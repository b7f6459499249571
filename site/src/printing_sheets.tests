// Printing a puzzle of several sheets.
import test_tabs { css, role }
import ./page_helpers {
  download, open_written, pixels_per_mm, place_in_row, printed, printed_page, switch_to,
}

with test_tabs

// What comes between the start of a downloaded sheet and its footer.
fn curves_in(svg: Str) -> Text { svg.cut_text("<g font-family").0 }

test "each sheet is printed at its true size, in order, whichever is on show" {
  tab = open_written("LIGHTHOUSE KEEPER")
  for sheet in 1..=3 {
    switch_to(tab, sheet)
    expect tab.count(css("{printed_page(sheet)} .smear")) == tab.count(css("#plan .ink"))
    expect tab.attribute(css("{printed_page(sheet)} .smear:first-child path:first-child"), "d")
      == tab.attribute(css("#plan .gaze + .ink"), "d")
  }

  if each(false, true) { tab.click("Print…") }
  expect printed(tab, :number) == ["Sheet 1 of 3", "Sheet 2 of 3", "Sheet 3 of 3"]
  tab.set_printing(true)
  expect not ["#editor", "#proof", "[role=tab]"].any(part => tab.is_visible(css(part)))
  for sheet in 1..=3 {
    box = tab.bounding_box(css("{printed_page(sheet)} > svg"))
    expect (box.width / pixels_per_mm).is_near(297.0, 0.05)
    expect (box.height / pixels_per_mm).is_near(210.0, 0.05)
    for (part, mm) in [(".outline", 66.0), (".ruler", 50.0)] {
      expect (tab.bounding_box(css("{printed_page(sheet)} {part}")).width / pixels_per_mm).is_near(
        mm,
        0.3,
      )
    }
  }
}

test "the longest number is clear of the widest title, on the narrowest paper" {
  tab = open_written("A B C D E F G H I J")
  tab.click("Portrait")
  tab.click("Print…")
  tab.type("Title", "W".repeat(40))
  tab.set_printing(true)
  [number, title, instructions] = [1, 2, 3].map(
    line => tab.bounding_box(css("{printed_page(10)} text:nth-of-type({line})"))
  ) else {
    panic("there are three")
  }

  expect printed(tab, :number).last() == "Sheet 10 of 10"
  expect number.x + number.width < title.x and number.y + number.height < instructions.y
  expect (title.x + title.width) / pixels_per_mm < 210.0
}

test "the numbers can be turned off, which Undo and a reload remember" {
  tab = open_written("LIGHTHOUSE KEEPER")
  tab.click("Print…")
  expect tab.is_checked("Number the sheets") and tab.texts(css("#proof .numbering")).size == 1
  tab.click("Number the sheets")
  expect tab.count(css(".numbering")) == 0 and tab.count(role(:alert)) == 0
  tab.click("Back")
  tab.click("Undo")
  expect printed(tab, :number) == ["Sheet 1 of 3", "Sheet 2 of 3", "Sheet 3 of 3"]
  tab.click("Redo")
  tab.reload()
  expect printed(tab, :number) == ["", "", ""]
}

test "the download is the sheet that the dialog shows" {
  tab = open_written("LIGHTHOUSE KEEPER")
  tab.click("Print…")
  switch_to(tab, 2, row: "dialog")
  expect tab.texts(css("#proof .numbering")) == ["Sheet 2 of 3"]
  expect tab.attribute(css("#proof .smear:first-child path:first-child"), "d")
    == tab.attribute(css("{printed_page(2)} .smear:first-child path:first-child"), "d")
  file = download(tab)
  second = file.text()
  expect file.name == "puzzle-sheet-2.svg" and second.contains(">Sheet 2 of 3</text>")

  tab.click("Back")
  tab.type("Answer", "HOUSE")
  tab.type("Layout", "Stacked")
  tab.click("Print…")
  expect curves_in(second) == curves_in(download(tab).text())
    and curves_in(second).contains("smear")
}

test "an answer of one part downloads just as it does when it's stacked" {
  tab = open_written("ELEPHANT")
  tab.click("Print…")
  expect not tab.is_visible("Number the sheets") and tab.count(css(".numbering")) == 0
  alone = download(tab)
  tab.click("Back")
  tab.type("Layout", "Stacked")
  tab.click("Print…")
  expect alone == download(tab) and alone.name == "puzzle-sheet.svg"
}

test "a title that's being typed outlasts a look at another sheet" {
  tab = open_written("RED HERRING")
  tab.click("Print…")
  tab.type("Title", "Round 3")
  switch_to(tab, 2, row: "dialog")
  expect place_in_row(tab, row: "dialog") == (2, 2) and tab.value("Title") == "Round 3"
}
