import ./design { example }
import ./drawing { Drawing, max_nodes, max_strokes }
import ./samples { corners, dense_drawing }

test "a drawing that's just at the limit is saved and opened, and one past it is neither" {
  full = Design { ..example(), drawing: dense_drawing(400_000) }
  expect read(write(full)) == full
  over = Design { ..example(), drawing: dense_drawing(400_001) }
  expect write(over) fails :too_intricate
  expect read(json.encode(over)) fails :too_intricate
}

test "the most nodes, with the longest numbers, take under a third of a file" {
  strokes = List.filled(max_strokes, corners(List.filled(max_nodes, (1000, 1000))))
  expect write(Design { ..example(), drawing: Drawing { strokes } }).size < max_bytes / 3
}

test "a file that would be too large to open isn't written" {
  expect write(Design { ..example(), title: "a".repeat(max_bytes) }) fails :too_large
}
