// The words that are left off the printed pages, and what the dialog says about them.
import test_tabs { css, open_tab, role }
import ./page_helpers {
  clue_and_rest, download, drag, lines_on, open_design, open_dialog, open_with_clues, open_written,
  printed, switch_to, write,
}
import ./rules/design { Design, example }
import ./rules/drawing { Node, Spot, Stroke }
import ./rules/lettering { Layout }
import ./rules/setup { Eye }

with test_tabs

test "a title that spells the answer is left off as it's typed" {
  tab = open_tab("/")
  write(tab, "Owl")
  tab.click("Print…")
  tab.click("Tell solvers about the can")
  tab.type("Title", "Night OWLS")
  expect lines_on(tab, "#proof") == ["50 mm"]
  expect tab.texts(role(:alert)) == ["The title spells the answer, so it's left off."]
  tab.type("Title", "Night birds")
  expect lines_on(tab, "#proof") == ["Night birds", "50 mm"] and tab.count(role(:alert)) == 0
}

test "a title that spells a long part is left off every sheet, and the dialog says why" {
  (answer, title, copies, reason) = each(
    (
      "LIGHTHOUSE KEEPER",
      "The Kéeper's Tale",
      0,
      "The title spells part of the answer, so it's left off every sheet.",
    ),
    ("RED HERRING", "A red herring", 0, "The title spells the answer, so it's left off."),
    ("RED HERRING", "Code Red", 2, ""),
  )
  tab = open_written(answer)
  tab.click("Print…")
  tab.type("Title", title)
  expect tab.texts(role(:alert)).join("") == reason
  expect printed(tab, :title).count(line => line == title) == copies
  expect printed(tab, :everything).count(page => page.contains(title)) == copies
}

test "the title stays off while any sheet is left to show the answer" {
  tab = open_written("LIGHTHOUSE KEEPER")
  tab.click(each("Clear", "Remove sheet"))
  tab.click("Print…")
  tab.type("Title", "Keeper")
  expect tab.count(role(:alert)) == 1 and not printed(tab, :everything).join("/").contains("Keeper")
}

test "a title gets one warning, for the first of the answer, a long part and all the words" {
  (layout, reason) = each(
    ("Sheet by sheet", "The title spells part of the answer, so it's left off every sheet."),
    ("Stacked", "The title has all the answer's words, so it's left off."),
  )
  tab = open_written("LIGHTHOUSE KEEPER")
  tab.type("Layout", layout)
  tab.click("Print…")
  tab.type("Title", "Keeper, lighthouse")
  expect tab.texts(role(:alert)) == [reason]
  tab.type("Title", "The lighthouse keeper")
  expect tab.texts(role(:alert)) == ["The title spells the answer, so it's left off."]
}

test "a clue that spells the answer is left off as it's typed, and the dialog says so" {
  set_time_limit(120s)
  tab = open_dialog()
  plain = download(tab).text()
  tab.type("Clue", "Whatever is a sec ret")
  expect tab.texts(role(:alert)) == ["The clue spells the answer or part of it, so it's left off."]
  expect tab.count(css(".clue")) == 0 and download(tab).text() == plain
  expect tab.value("Clue") == "Whatever is a sec ret"
}

test "a clue is left off once a new answer is in it, and the dialog names its sheet" {
  set_time_limit(120s)
  tab = open_with_clues("RED HERRING", ["One", "At first light"])
  expect printed(tab, :clue) == ["One", "At first light"] and tab.count(role(:alert)) == 0
  tab.click("Back")
  write(tab, "LIGHTHOUSE KEEPER")
  tab.click("Print…")
  expect printed(tab, :clue) == ["One", "", ""]
  expect tab.texts(role(:alert))
    == ["Sheet 2: the clue spells the answer or part of it, so it's left off."]
}

test "a clue that completes the answer's words with the title is left off its sheet" {
  set_time_limit(120s)
  tab = open_with_clues("RED FOX", ["Fox", "Dawn"])
  tab.type("Title", "Red")
  expect printed(tab, :title) == ["Red", "Red"] and printed(tab, :clue) == ["", "Dawn"]
  switch_to(tab, 1, row: "dialog")
  expect clue_and_rest(download(tab).text()).0 == "" and tab.value("Clue") == "Fox"
  switch_to(tab, 2, row: "dialog")
  expect tab.texts(role(:alert)) == [
    "Sheet 1: the title and the clue together have all the answer's words, so the clue is left off.",
  ]
  for title in ["Tracks", "Bored"] {
    tab.type("Title", title)
    expect printed(tab, :clue) == ["Fox", "Dawn"] and tab.count(role(:alert)) == 0
  }
}

test "a title or a clue that has all the answer's words is left off, and the dialog says why" {
  set_time_limit(120s)
  tab = open_tab("/")
  write(tab, "RED HERRING")
  tab.click("Print…")
  tab.type("Clue", "Herring")
  expect printed(tab, :clue) == ["Herring"] and tab.count(role(:alert)) == 0

  tab.type("Title", "HERRING!")
  tab.type("Clue", "In réd")
  expect printed(tab, :title) == ["HERRING!"] and printed(tab, :clue) == [""]
  expect tab.texts(role(:alert))
    == ["The title and the clue together have all the answer's words, so the clue is left off."]

  tab.type("Title", "Herring in red")
  tab.type("Clue", "Red")
  expect printed(tab, :title) == [""] and printed(tab, :clue) == ["Red"]
  expect tab.texts(role(:alert)) == ["The title has all the answer's words, so it's left off."]

  tab.type("Title", "Fish")
  tab.type("Clue", "Herring, red")
  expect printed(tab, :title) == ["Fish"] and printed(tab, :clue) == [""]
  expect tab.texts(role(:alert)) == ["The clue has all the answer's words, so it's left off."]
}

test "the clues' warnings come in the order of their reasons, and each names all its sheets" {
  set_time_limit(120s)
  tab = open_with_clues("ONE RED FOX", ["Red fox", "Fox, red, one", "Someone redfox"])
  tab.type("Title", "One")
  expect printed(tab, :title) == ["One", "One", "One"] and printed(tab, :clue) == ["", "", ""]
  expect tab.texts(css("dialog .warning")) == [
    "Sheet 3: the clue spells the answer or part of it, so it's left off.",
    "Sheet 2: the clue has all the answer's words, so it's left off.",
    "Sheet 1: the title and the clue together have all the answer's words, so the clue is left off.",
  ]

  switch_to(tab, 1, row: "dialog")
  tab.type("Clue", "One red fox")
  expect tab.texts(css("dialog .warning")) == [
    "Sheets 1 and 3: the clue spells the answer or part of it, so it's left off.",
    "Sheet 2: the clue has all the answer's words, so it's left off.",
  ]
}

test "the setter is told when the instructions are left off" {
  tab = open_tab("/")
  write(tab, "Circle")
  tab.click("Print…")
  expect lines_on(tab, "#proof") == ["A Moment of Reflection", "50 mm"]
  expect tab.texts(role(:alert)) == ["The instructions spell the answer, so they're left off."]
}

test "the instructions are left off only for the whole answer" {
  (answer, copies) = each(("DARK SIDE", 2), ("SHINY CAN", 0))
  expect printed(open_written(answer), :everything).count(page => page.contains("dot's side"))
    == copies
}

test "a number that spells the answer is left off, and the dialog says so on any sheet" {
  tab = open_written("Sheet 2")
  tab.click("Print…")
  expect printed(tab, :number) == ["Sheet 1 of 2", ""]
  expect tab.texts(role(:alert)) == ["Sheet 2: the number spells the answer, so it's left off."]
}

test "the ruler's label is left off with no warning, and the instructions with one" {
  tab = open_tab("/")
  write(tab, "50")
  tab.click("Print…")
  expect lines_on(tab, "#proof") == [
    "A Moment of Reflection",
    "Stand a shiny can, 66 mm wide, on the circle. Look from the dot's side, 45 cm away and 35 cm up.",
  ]
  expect tab.count(css("#proof .ruler")) == 1 and tab.count(css("dialog .warning")) == 0
  tab.click("Back")
  tab.type("Can width", "50")
  tab.click("Print…")
  expect lines_on(tab, "#proof") == ["A Moment of Reflection"]
  expect tab.texts(css("dialog .warning"))
    == ["The instructions spell the answer, so they're left off."]
}

test "the warnings are about the title, then the clues, the instructions and the numbers" {
  tab = open_written("E")
  tab.click("Add sheet")
  tab.click("Print…")
  tab.type("Clue", "Here")
  expect tab.texts(role(:alert)) == [
    "The title spells the answer, so it's left off.",
    "Sheet 2: the clue spells the answer or part of it, so it's left off.",
    "The instructions spell the answer, so they're left off.",
    "Sheets 1 and 2: the number spells the answer, so it's left off.",
  ]
}

const unread_notice = "The page can't read your drawing, so check that no words give it away."

test "the setter is told when the page doesn't know the answer" {
  is_cleared = each(false, true)
  tab = open_tab("/")
  if is_cleared { tab.click("Clear") }
  tab.click("Print…")
  expect tab.is_visible(unread_notice) == is_cleared
}

test "the setter is told when the typed answer has been rubbed out and another drawn by hand" {
  tab = open_tab("/")
  write(tab, "L")
  drag(tab, "#editor", (70.0, 400.0), (70.0, 400.0))
  tab.click("Delete")
  tab.click("Freehand")
  drag(tab, "#editor", (200.0, 700.0), (800.0, 200.0))
  tab.click("Print…")
  expect tab.is_visible(unread_notice)
}

type Touch = table_only | pen_width | add | remove | move | bend

fn touched(take design: Design, touch: Touch) -> Design {
  edit strokes = design.drawings[0].strokes
  spot = Spot { x: 333, y: 444 }
  match touch {
    :table_only => design.setup = design.setup.with_eye(Eye { distance: 60, height: 50 })
    :pen_width => design.drawings[0].pen = 20
    :add => strokes.push(Stroke { nodes: [Node.corner(spot)] })
    :remove => _ = strokes.pop()
    :move => strokes[0].nodes[0] = Node.corner(spot)
    :bend => strokes[0].nodes[0].after = spot
  }

  design
}

test "the dialog keeps quiet only while the strokes are just those that were typed" {
  (layout, touch) = (Layout.all[each(0..Layout.all.size)], Touch.all[each(0..Touch.all.size)])
  tab = open_design(touched(example().lettered("Hi", layout), touch))
  tab.click("Print…")
  expect tab.is_visible(unread_notice) == (touch is not (:table_only | :pen_width))
}

test "the dialog names the blank sheets, and cautions once the sheets aren't as typed" {
  (presses, warnings) = each(
    ("", ""),
    ("Add sheet", "Sheet 2 is blank."),
    ("Clear,Add sheet", "Sheets 1 and 2 are blank."),
    ("Move sheet later", ""),
    ("Remove sheet", ""),
  )
  tab = open_written("RED HERRING")
  if not presses.is_empty() {
    for button in presses.split(',') { tab.click(button) }
  }

  tab.click("Print…")
  expect tab.texts(css("dialog .warning")).join("") == warnings
  expect tab.is_visible(unread_notice) == not presses.is_empty()
}
