import ./design { example }
import ./drawing { Drawing, max_nodes, max_strokes }
import ./samples { corners, dense_drawing }

test "a drawing that's just at the limit is saved and opened, and one past it is neither" {
  full = Design { ..example(), drawings: [dense_drawing(400_000)] }
  expect read(write(full)) == full
  over = Design { ..example(), drawings: [dense_drawing(400_001)] }
  expect write(over) fails :too_intricate
  expect read(json.encode(over)) fails :too_intricate
}

test "the most nodes, with the longest numbers, take under a third of a file" {
  strokes = List.filled(max_strokes, corners(List.filled(max_nodes, (1000, 1000))))
  expect write(Design { ..example(), drawings: [Drawing { strokes }] }).size < max_bytes / 3
}

test "a file that would be too large to open isn't written" {
  expect write(Design { ..example(), title: "a".repeat(max_bytes) }) fails :too_large
}

test "the limit on line counts all the sheets together" {
  full = example().with_drawings([dense_drawing(150_000), dense_drawing(250_000)])
  expect read(write(full)) == full
  over = full.with_drawing(0, dense_drawing(150_001))
  expect write(over) fails :too_intricate
  expect read(json.encode(over)) fails :too_intricate
}

// A file whose sheets have so many strokes each, which needn't be a possible design.
fn file_with(strokes: [Int]) -> Text {
  drawings = strokes.map(count => Drawing { strokes: List.filled(count, corners([(5, 5)])) })
  write(example())
    .replace(json.encode(example().drawings), json.encode(drawings))
    .replace(`[""]`, json.encode(strokes.map(_ => Text(""))))
}

test "a file has one to ten sheets, with up to 100 strokes between them" {
  expect read(file_with([60, 0, 40])).drawings.map(it => it.strokes.size) == [60, 0, 40]
  expect read(file_with([1; 10])).drawings.size == 10
  expect read(file_with([60, 0, 41])) fails :not_a_design
  expect read(file_with([1; 11])) fails :not_a_design
  expect read(file_with([])) fails :not_a_design
}

test "a file has a clue of up to 48 characters for each sheet" {
  clued = example().with_clue(0, "é".repeat(48))
  expect read(write(clued)) == clued
  for clues in [`["` + "a".repeat(49) + `"]`, `["a","b"]`, "[]"] {
    expect read(write(example()).replace(`[""]`, clues)) fails :not_a_design
  }
}
