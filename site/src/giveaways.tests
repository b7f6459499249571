// The words that are left off the printed pages, and what the dialog says about them.
import test_tabs { css, open_tab, role }
import ./page_helpers { lines_on, open_written, printed, switch_to, write }

with test_tabs

test "the clues' warnings come in the order of their reasons, and each names all its sheets" {
  set_time_limit(120s)
  tab = open_written("ONE RED FOX")
  tab.click("Print…")
  tab.type("Title", "One")
  for i, clue in ["Red fox", "Fox, red, one", "Someone redfox"] {
    switch_to(tab, i + 1, row: "dialog")
    tab.type("Clue", clue)
  }

  expect printed(tab, :title) == ["One", "One", "One"] and printed(tab, :clue) == ["", "", ""]
  expect tab.texts(css("dialog .warning")) == [
    "Sheet 3: the clue spells the answer or part of it, so it's left off.",
    "Sheet 2: the clue has all the answer's words, so it's left off.",
    "Sheet 1: the title and the clue together have all the answer's words, so the clue is left off.",
  ]

  switch_to(tab, 1, row: "dialog")
  tab.type("Clue", "One red fox")
  expect tab.texts(css("dialog .warning")) == [
    "Sheets 1 and 3: the clue spells the answer or part of it, so it's left off.",
    "Sheet 2: the clue has all the answer's words, so it's left off.",
  ]
}

test "a title gets one warning, for the first of the answer, a long part and all the words" {
  (layout, reason) = each(
    ("Sheet by sheet", "The title spells part of the answer, so it's left off every sheet."),
    ("Stacked", "The title has all the answer's words, so it's left off."),
  )
  tab = open_written("LIGHTHOUSE KEEPER")
  tab.type("Layout", layout)
  tab.click("Print…")
  tab.type("Title", "Keeper, lighthouse")
  expect tab.texts(role(:alert)) == [reason]
  tab.type("Title", "The lighthouse keeper")
  expect tab.texts(role(:alert)) == ["The title spells the answer, so it's left off."]
}

test "the ruler's label is left off with no warning, and the instructions with one" {
  tab = open_tab("/")
  write(tab, "50")
  tab.click("Print…")
  expect lines_on(tab, "#proof") == [
    "A Moment of Reflection",
    "Stand a shiny can, 66 mm wide, on the circle. Look from the dot's side, 45 cm away and 35 cm up.",
  ]
  expect tab.count(css("#proof .ruler")) == 1 and tab.count(css("dialog .warning")) == 0
  tab.click("Back")
  tab.type("Can width", "50")
  tab.click("Print…")
  expect lines_on(tab, "#proof") == ["A Moment of Reflection"]
  expect tab.texts(css("dialog .warning"))
    == ["The instructions spell the answer, so they're left off."]
}

test "the warnings are about the title, then the clues, the instructions and the numbers" {
  tab = open_written("E")
  tab.click("Add sheet")
  tab.click("Print…")
  tab.type("Clue", "Here")
  expect tab.texts(role(:alert)) == [
    "The title spells the answer, so it's left off.",
    "Sheet 2: the clue spells the answer or part of it, so it's left off.",
    "The instructions spell the answer, so they're left off.",
    "Sheets 1 and 2: the number spells the answer, so it's left off.",
  ]
}
