// Which crates go in which row.
import ./truck { Kind, Load, Truck }

// An empty row has no kind.
pub data Row { kind: Kind?, crates: Size }

spec fn Row.count(self, kind: Kind) -> Int {
  if @kind == kind { @crates } else { 0 }
}

// The truck's rows from front to back: the chilled ones, then the dry ones, and then any spares.
pub fn fill_rows(truck: Truck, load: Load) -> List<Row> {
  claim result.size == truck.rows
  claim every row in result { row.crates <= truck.crates_per_row }

  // Nothing chilled rides behind the wall, and nothing else rides in front of it.
  claim every i in 0..result.size { (result[i].kind == Kind.chilled) == (i < truck.wall(load)) }

  // No crate is left behind.
  claim if truck.fits(load) { result.sum(row => row.count(:chilled)) == load.chilled }
  claim if truck.fits(load) { result.sum(row => row.count(:dry)) == load.dry }

  (width, wall) = (truck.crates_per_row, truck.wall(load))
  var rows = List<Row>()
  for i in 0..truck.rows {
    invariant rows.sum(row => row.count(:chilled)) == min(load.chilled, i * width)
    invariant rows.sum(row => row.count(:dry)) == min(load.dry, max(0, i - wall) * width)

    kind = if i < wall { Kind.chilled } else { Kind.dry }
    left = if i < wall { load.chilled - i * width } else { load.dry - (i - wall) * width }
    rows.push(
      if left > 0 { Row { kind, crates: min(left, width) } } else { Row { kind: none, crates: 0 } }
    )
  }

  rows
}
