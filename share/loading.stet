// Which crates go in which row.
import ./truck { Kind, Load, Truck }

// An empty row has no kind.
pub data Row { kind: Kind?, crates: Size }

spec fn Row.count(self, kind: Kind) -> Int {
  if @kind == kind { @crates } else { 0 }
}

spec fn is_packed(truck: Truck, row: Row, next: Row) -> Bool {
  next.kind is none
    or (row.kind is not none and (row.kind != next.kind or row.crates == truck.crates_per_row))
}

// The truck's rows from front to back: the chilled ones, then the dry ones, and then any spares.
pub fn fill_rows(truck: Truck, load: Load) -> List<Row> {
  claim result.size == truck.rows
  claim every row in result { row.crates <= truck.crates_per_row }
  claim every row in result { (row.kind is none) == (row.crates == 0) }

  // Nothing chilled rides behind the wall, and nothing else rides in front of it.
  claim every i in 0..result.size { (result[i].kind == Kind.chilled) == (i < truck.wall(load)) }

  // There's no gap: spare rows are at the back, and only the last row of a kind is partly filled.
  claim every i in 1..result.size { is_packed(truck, result[i - 1], result[i]) }

  // No crate is left behind.
  claim if truck.fits(load) { result.sum(row => row.count(:chilled)) == load.chilled }
  claim if truck.fits(load) { result.sum(row => row.count(:dry)) == load.dry }

  (width, wall) = (truck.crates_per_row, truck.wall(load))
  var rows = List<Row>()
  for i in 0..truck.rows {
    invariant rows.sum(row => row.count(:chilled)) == min(load.chilled, i * width)
    invariant rows.sum(row => row.count(:dry)) == min(load.dry, max(0, i - wall) * width)
    invariant every j in 1..rows.size { is_packed(truck, rows[j - 1], rows[j]) }
    invariant if 0 < i <= wall { rows[i - 1].kind == Kind.chilled }
    invariant if 0 < i < wall { rows[i - 1].crates == width }
    invariant if i > wall and load.dry > (i - wall) * width {
      rows[i - 1] == Row { kind: Kind.dry, crates: width }
    }

    kind = if i < wall { Kind.chilled } else { Kind.dry }
    left = if i < wall { load.chilled - i * width } else { load.dry - (i - wall) * width }
    rows.push(
      if left > 0 { Row { kind, crates: min(left, width) } } else { Row { kind: none, crates: 0 } }
    )
  }

  rows
}

// Each of a row's crates is given as the position of the share that it belongs to.
pub data StowedRow { kind: Kind?, owners: List<Int> }

spec fn StowedRow.counted(self) -> Row { Row { kind: @kind, crates: @owners.size } }

// Whose each crate of one kind is, from the front of the truck to the back.
spec fn owners_of(rows: [StowedRow], kind: Kind) -> [Int] {
  rows.flat_map(row => if row.kind == kind { row.owners } else { [] })
}

// The first share's crates, then the second's, and so on, with each share's exact number.
spec fn is_in_turn(owners: [Int], shares: [Load], kind: Kind) -> Bool {
  (every owner in owners { 0 <= owner < shares.size })
    and (every i in 1..owners.size { owners[i - 1] <= owners[i] })
    and every i in 0..shares.size { owners.count_of(i) == shares[i].count(kind) }
}

// Fills the rows with the shares in order, so that each station's crates of a kind stay together.
pub fn stow(truck: Truck, shares: [Load]) -> List<StowedRow> {
  // The chilled rows hold each share's chilled crates in turn, and the dry rows its dry ones.
  spec all_chilled = shares.sum(share => share.count(:chilled))
  spec all_dry = shares.sum(share => share.count(:dry))
  claim if truck.has_wall_for(all_chilled, all_dry) {
    is_in_turn(owners_of(result, :chilled), shares, :chilled)
      and is_in_turn(owners_of(result, :dry), shares, :dry)
  }

  // No row is overfull, and a spare row has nothing in it.
  claim result.size == truck.rows
  claim every row in result { row.owners.size <= truck.crates_per_row }
  claim every row in result { (row.kind is none) == row.owners.is_empty() }

  // The chilled rows are at the front, and there are only as many as the chilled crates need.
  claim every i in 0..result.size {
    (result[i].kind == Kind.chilled) == (i * truck.crates_per_row < all_chilled)
  }

  // There's no gap, so crates that follow each other are side by side, or at the turn of a row.
  claim every i in 1..result.size {
    is_packed(truck, result[i - 1].counted(), result[i].counted())
  }

  (chilled, dry) = (line_up(shares, :chilled), line_up(shares, :dry))
  rows = fill_rows(truck, Load { chilled: chilled.size, dry: dry.size })
  var stowed = List<StowedRow>(), next_chilled = 0, next_dry = 0
  for done, row in rows {
    invariant next_chilled == rows[..done].sum(it => it.count(:chilled))
    invariant next_dry == rows[..done].sum(it => it.count(:dry))
    invariant next_chilled <= chilled.size
      and owners_of(stowed, :chilled) == chilled[..next_chilled]
    invariant next_dry <= dry.size and owners_of(stowed, :dry) == dry[..next_dry]
    invariant stowed.size == done
    invariant every i in 0..done {
      stowed[i].kind == rows[i].kind and stowed[i].owners.size == rows[i].crates
    }

    if row.kind == Kind.chilled {
      stowed.push(StowedRow {
        kind: row.kind,
        owners: chilled[next_chilled..next_chilled + row.crates],
      })

      next_chilled += row.crates
    } else {
      stowed.push(StowedRow { kind: row.kind, owners: dry[next_dry..next_dry + row.crates] })
      next_dry += row.crates
    }
  }

  stowed
}

fn line_up(shares: [Load], kind: Kind) -> List<Int> {
  claim is_in_turn(result, shares, kind)
  claim result.size == shares.sum(share => share.count(kind))

  var owners = List<Int>()
  for owner, share in shares {
    invariant is_in_turn(owners, shares[..owner], kind)

    owners.grow_by(share.count(kind), owner)
  }

  owners
}
