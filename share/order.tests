fn explained(others: Load, chilled: Int, dry: Int) -> Text {
  message = explain_misfit(Truck { rows: 5, crates_per_row: 4 }, others, Load { chilled, dry })
  message.strip_prefix("That won't fit. ") else never
}

test "a refusal says what would fit instead" {
  others = Load { chilled: 5, dry: 3 }
  expect explained(others, 12, 0) == "There's room for 11 chilled crates, not 12."
  expect explained(others, 0, 10) == "There's room for 9 dry crates, not 10."
  expect explained(others, 4, 6) == "Beside 6 dry crates, there's room for 3 chilled crates, not 4."
  expect explained(others, 8, 10)
    == "Beside 8 chilled crates, there's room for 1 dry crate, not 10."
  expect explained(others, 12, 10) == "There's room for 11 chilled crates or 9 dry crates at most."
  expect explained(Load { dry: 17 }, 1, 0) == "There's no room for chilled crates."
  expect explained(Load { chilled: 8, dry: 12 }, 1, 1) == "The truck is full."
}
