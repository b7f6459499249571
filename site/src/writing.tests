// Writing a typed answer, and the warning that its letters may be readable without the can.
import test_tabs { BrowserTab, css, open_tab, role }
import ./page_helpers { drag, open_written, place_in_row, saved_design, stacked, write }

with test_tabs

test "each stroke of a typed answer becomes one smear" {
  tab = open_tab("/")
  write(tab, "Hot")
  expect tab.count(css("#plan .ink")) == 3 + 1 + 2
}

test "an answer that can't be written is explained, and the drawing stays" {
  (answer, message) = each(
    (" ", "Type an answer first."),
    ("A".repeat(21), "A can has room for 20 characters at most."),
    ("R&D", "There's no ready-made “&”. Leave it out, and draw it with the pen."),
  )
  tab = open_tab("/")
  write(tab, answer)
  expect tab.texts(role(:alert)) == [message]
  expect tab.count(css("#plan .ink")) == 10 and tab.is_disabled("Undo")
  write(tab, "OK")
  expect tab.count(role(:alert)) == 0
}

test "a long answer gets a sheet for each part, which another layout replaces in one step" {
  tab = open_written("LIGHTHOUSE KEEPER")
  three = stacked(["LIGHT", "HOUSE", "KEEPER"])
  expect saved_design(tab).drawings == three and place_in_row(tab) == (1, 3)
  tab.type("Layout", "Stacked")
  expect place_in_row(tab) == (1, 1)
  tab.click("Undo")
  expect saved_design(tab).drawings == three and tab.value("Layout") == "sheet_by_sheet"
}

test "the answer with the most words takes all ten sheets" {
  tab = open_written("A B C D E F G H I J")
  expect place_in_row(tab) == (1, 10) and tab.is_disabled("Add sheet")
}

test "choosing a layout rewrites the answer, and the weakest one comes with a warning" {
  warning = "This may be readable without the can. Try “Sheet by sheet”."
  tab = open_tab("/")
  stacked = tab.attribute(css("#plan .gaze + .ink"), "d")
  expect not tab.is_visible(warning)
  tab.type("Layout", "Across")
  expect tab.attribute(css("#plan .gaze + .ink"), "d") != stacked and tab.is_visible(warning)
  tab.click("Undo")
  expect tab.value("Layout") == "stacked"
}

test "letters that Make it fit has shrunk come with the warning" {
  tab = open_tab("/")
  tab.type("Can width slider", "100")
  tab.type("Can height slider", "50")
  tab.click("Make it fit")
  expect tab.is_visible("This may be readable without the can. Try “Sheet by sheet”.")
}

// What the page says about readable letters, which the print dialog has to say too.
fn readability(tab: BrowserTab) -> List<Text> {
  on_page = tab.texts(css(".answer .warning"))
  tab.click("Print…")
  expect tab.texts(css("dialog small.warning")) == on_page
  tab.click("Back")
  on_page
}

test "a long answer is warned of on one sheet, and not when it's written sheet by sheet" {
  tab = open_written("LIGHTHOUSE KEEPER")
  expect readability(tab).is_empty()
  tab.type("Layout", each("Stacked", "Sideways"))
  write(
    tab,
    if tab.value("Layout") == "stacked" { "LIGHTHOUSE KEEPER" } else { "ELECTROCARDIOGRAPHS" },
  )
  expect readability(tab) == ["This may be readable without the can. Try “Sheet by sheet”."]
}

test "the sheets that Make it fit has left readable are named, whichever is on show" {
  tab = open_written("A SECRET O GARDEN")
  tab.type("Can width slider", "100")
  tab.type("Can height slider", "50")
  tab.click("Make it fit")
  expect readability(tab) == ["Sheets 2 and 4 may be readable without the can."]
}

test "a sheet that's drawn by hand gets no warning, even among typed ones" {
  tab = open_written("RED HERRING")
  tab.click(each("Add sheet", "Clear"))
  tab.click("Freehand")
  drag(tab, "#editor", (500.0, 200.0), (500.0, 700.0))
  expect tab.count(css("#editor .ink")) == 1 and readability(tab).is_empty()
}
