const five_by_four = Truck { rows: 5, crates_per_row: 4 }

test "a partly filled row counts as a whole one" {
  expect five_by_four.fits(Load { chilled: 8, dry: 12 })

  // These are only 18 crates on a truck for 20, but they need three rows each.
  expect not five_by_four.fits(Load { chilled: 9, dry: 9 })
}

test "the room for each kind is the rest of its last row, and the spare rows" {
  load = Load { chilled: 5, dry: 3 }
  expect five_by_four.wall(load) == 2 and five_by_four.spare_rows(load) == 2
  expect five_by_four.room(load, :chilled) == 11 and five_by_four.room(load, :dry) == 9
}

test "one kind can fill the whole truck" {
  expect five_by_four.room(Load {}, each(Kind.chilled, Kind.dry)) == 20
  expect five_by_four.wall(Load { chilled: 20 }) == 5
  expect five_by_four.wall(Load { dry: 20 }) == 0
  expect five_by_four.room(Load { dry: 17 }, :chilled) == 0
}

test "crates are added entirely or not at all" {
  load = Load { chilled: 5, dry: 3 }
  expect five_by_four.add(load, Load { chilled: 3, dry: 9 }) == Load { chilled: 8, dry: 12 }
  expect five_by_four.add(load, Load { chilled: 4, dry: 6 }) is none
  expect five_by_four.add(load, Load { chilled: 2400 }) is none
}

test "a truck has 1 to 40 rows of 1 to 60 crates" {
  expect [0, 1, 40, 41].filter(rows => RowCount.of(rows) is not none) == [1, 40]
  expect [0, 1, 60, 61].filter(crates => RowSize.of(crates) is not none) == [1, 60]
}

test "the rows to carry a waiting list leave out what it replaces, and may outgrow any truck" {
  truck = Truck { rows: 5, crates_per_row: 4 }
  swap = Swap { held: Load { chilled: 1 }, wanted: Load { dry: 4 } }
  expect truck.rows_to_carry(Load { chilled: 5, dry: 9 }, [swap]) == 1 + 4

  most = Swap { held: Load {}, wanted: Load { chilled: 2400, dry: 2400 } }
  expect truck.rows_to_carry(Load { dry: 1 }, [most, most]) == 1200 + 1201
}
