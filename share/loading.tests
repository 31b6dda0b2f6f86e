const five_by_four = Truck { rows: 5, crates_per_row: 4 }

test "dry crates start a new row behind the chilled ones" {
  rows = fill_rows(five_by_four, Load { chilled: 5, dry: 7 })
  described = rows.map(row => "{row.crates} {row.kind?.name else "spare"}")
  expect described == ["4 chilled", "1 chilled", "4 dry", "3 dry", "0 spare"]
}
