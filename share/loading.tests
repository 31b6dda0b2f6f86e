const five_by_four = Truck { rows: 5, crates_per_row: 4 }

test "dry crates start a new row behind the chilled ones" {
  rows = fill_rows(five_by_four, Load { chilled: 5, dry: 7 })
  described = rows.map(row => "{row.crates} {row.kind?.name else "spare"}")
  expect described == ["4 chilled", "1 chilled", "4 dry", "3 dry", "0 spare"]
}

test "stations may share a row, but the two kinds never do" {
  rows =
    stow(five_by_four, [Load { chilled: 3, dry: 1 }, Load { dry: 2 }, Load { chilled: 2, dry: 2 }])
  expect rows.map(row => row.owners.map(owner => "{owner}").join(""))
    == ["0002", "2", "0112", "2", ""]
}

type Few = Int where 0 <= it <= 30

test "every station's crates are all stowed, in turn, and each in a row of its kind" (
  truck: Truck,
  asked: List<(Few, Few)>,
) {
  var shares = List<Load>(), load = Load {}
  for (chilled, dry) in asked {
    load = truck.add(load, Load { chilled, dry }) else continue
    shares.push(Load { chilled, dry })
  }

  for kind in Kind.all {
    owners = stow(truck, shares).filter(row => row.kind == kind).flat_map(row => row.owners)
    expect owners == owners.sorted()
    for i, share in shares {
      expect owners.count(owner => owner == i) == share.count(kind)
    }
  }
}
