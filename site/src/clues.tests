// Typing a sheet's clue, and how it's printed.
import test_tabs { BrowserTab, css, open_tab, role }
import ./reading { open_written, switch_to, write }
import ./rules/vector { Vector }

with test_tabs

const pixels_per_mm = 96.0 / 25.4

fn open_dialog() -> BrowserTab {
  tab = open_tab("/")
  tab.click("Print…")
  tab
}

fn download(tab: BrowserTab) -> Text {
  tab.click("Download SVG")
  tab.downloads().last()?.text() else panic("there's a download")
}

// The clue on each printed page, with a slash between its lines.
fn printed_clues(tab: BrowserTab) -> List<Text> {
  tab.set_printing(true)
  clues = List.filled_by(tab.count(css("#printer .leaf")), i => {
    tab.texts(css("#printer .leaf:nth-child({i + 1}) .clue text")).join("/")
  })

  tab.set_printing(false)
  clues
}

// A download's clue, with a slash between its lines, and then all the rest of it.
fn clue_and_rest(svg: Str) -> (Text, Text) {
  (before, some(from_clue)) = svg.cut_text(`<g class="clue"`) else return ("", Text(svg))
  (clue, some(after)) = from_clue.cut_text("</g>") else panic("the group ends")
  lines = clue.split_text("</text>").list().filter_map(line => line.cut_last('>').1)
  (lines.join("/"), "{before}{after}")
}

test "a clue shows as it's typed, changes nothing else, outlasts Escape and is one step for Undo" {
  tab = open_dialog()
  plain = download(tab)
  expect tab.value("Clue") == "" and tab.count(css(".clue")) == 0
  tab.type("Clue", "Look")
  expect tab.texts(css("#proof .clue text")) == ["Look"]
  tab.type("Clue", "Look before you leap")
  expect tab.texts(css("#proof .clue text")) == ["Look before you", "leap"]
  expect tab.texts(css("dialog .faults b")) == ["All of it is on the paper and clear of the can"]
  expect not tab.has_text(role(:dialog), "can't read") and tab.count(css("dialog .warning")) == 0
  tab.press("escape")
  expect printed_clues(tab) == ["Look before you/leap"]
  tab.click("Print…")
  expect tab.value("Clue") == "Look before you leap"
  expect clue_and_rest(download(tab)) == ("Look before you/leap", plain)
  tab.click("Back")
  tab.click("Undo")
  expect printed_clues(tab) == [""] and tab.is_disabled("Undo")
}

test "a clue is printed and downloaded as it was typed, but for its spaces" {
  tab = open_dialog()
  plain = download(tab)
  for (typed, printed) in [
    ("Sixteen letters!", "Sixteen letters!"),
    ("Incomprehensibilities abound", "Incomprehensibil/ities abound"),
    ("  Café   au lait ", "Café au lait"),
  ] {
    tab.type("Clue", typed)
    expect printed_clues(tab) == [printed] and clue_and_rest(download(tab)) == (printed, plain)
    expect tab.value("Clue") == typed
  }

  tab.type("Clue", "<b> & </b>")
  expect printed_clues(tab) == ["<b> & </b>"]
  expect clue_and_rest(download(tab)) == ("&lt;b&gt; &amp; &lt;/b&gt;", plain)
  tab.type("Clue", "   ")
  expect download(tab) == plain
}

test "the field takes 48 characters and no more" {
  tab = open_dialog()
  tab.paste("Clue", "W".repeat(60))
  expect tab.value("Clue") == "W".repeat(48)
  expect tab.texts(css("#proof .clue text")) == List.filled(3, "W".repeat(16))
}

// The top left and bottom right corners of something that's printed, in millimeters.
fn corners_of(tab: BrowserTab, part: Str) -> (Vector, Vector) {
  box = tab.bounding_box(css("#printout {part}"))
  from = Vector { x: box.x, y: box.y }
  (from / pixels_per_mm, (from + Vector { x: box.width, y: box.height }) / pixels_per_mm)
}

test "the widest clue is in the middle of the circle and clear of the dot, for any can and eye" {
  set_time_limit(120s)
  tab = open_dialog()
  tab.type("Clue", "W".repeat(48))
  tab.click("Back")
  diameter = each(30, 66, 120)
  tab.type("Can width slider", "{diameter}")
  for bearing in [0, 70, 90, 180] {
    tab.type("Eye direction slider", "{bearing}")
    expect printed_clues(tab) == [List.filled(3, "W".repeat(16)).join("/")]
    tab.set_printing(true)
    [(from, to), circle, dot] = [".clue", ".outline", ".dot"].map(
      part => corners_of(tab, part)
    ) else {
      panic("there are three")
    }

    tab.set_printing(false)
    (middle, spot) = (circle.0.toward(circle.1, 0.5), dot.0.toward(dot.1, 0.5))
    expect from.toward(to, 0.5).distance_to(middle) < 0.3 and to.x - from.x > 16.0
    expect max(from.distance_to(middle), to.distance_to(middle)) < F64(diameter) / 2.0
    nearest = Vector { x: spot.x.clamp(from.x, to.x), y: spot.y.clamp(from.y, to.y) }
    expect nearest.distance_to(spot) > (dot.1.x - dot.0.x) / 2.0
  }
}

test "a clue that spells the answer is left off as it's typed, and the dialog says so" {
  tab = open_dialog()
  plain = download(tab)
  tab.type("Clue", "Whatever is a sec ret")
  expect tab.texts(role(:alert)) == ["The clue spells the answer or part of it, so it's left off."]
  expect tab.count(css(".clue")) == 0 and download(tab) == plain
  expect tab.value("Clue") == "Whatever is a sec ret"
}

test "a clue is left off once a new answer is in it, and the dialog names its sheet" {
  tab = open_written("RED HERRING")
  tab.click("Print…")
  tab.type("Clue", "One")
  switch_to(tab, 2, row: "dialog")
  tab.type("Clue", "At first light")
  expect printed_clues(tab) == ["One", "At first light"] and tab.count(role(:alert)) == 0
  tab.click("Back")
  write(tab, "LIGHTHOUSE KEEPER")
  tab.click("Print…")
  expect printed_clues(tab) == ["One", "", ""]
  expect tab.texts(role(:alert))
    == ["Sheet 2: the clue spells the answer or part of it, so it's left off."]
}
