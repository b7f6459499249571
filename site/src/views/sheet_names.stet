// Names some sheets at the start of a sentence. They're counted from 0, and named from 1.
pub fn name_sheets(sheets: [Int]) -> Text {
  require sheets.size >= 1

  numbers = sheets.map(sheet => "{sheet + 1}")
  last = numbers.size - 1
  if last == 0 { return "Sheet {numbers[0]}" }
  "Sheets {numbers[..last].join(", ")} and {numbers[last]}"
}

expect name_sheets([1]) == "Sheet 2"
expect name_sheets([0, 2]) == "Sheets 1 and 3"
expect name_sheets([0, 1, 9]) == "Sheets 1, 2 and 10"
