// Which crates go in which row.
import ./truck { Kind, Load, Truck }

// An empty row has no kind.
pub data Row { kind: Kind?, crates: Size }

spec fn Row.count(self, kind: Kind) -> Int {
  if @kind == kind { @crates } else { 0 }
}

// The truck's rows from front to back: the chilled ones, then the dry ones, and then any spares.
pub fn fill_rows(truck: Truck, load: Load) -> List<Row> {
  claim result.size == truck.rows
  claim every row in result { row.crates <= truck.crates_per_row }

  // Nothing chilled rides behind the wall, and nothing else rides in front of it.
  claim every i in 0..result.size { (result[i].kind == Kind.chilled) == (i < truck.wall(load)) }

  // No crate is left behind.
  claim if truck.fits(load) { result.sum(row => row.count(:chilled)) == load.chilled }
  claim if truck.fits(load) { result.sum(row => row.count(:dry)) == load.dry }

  (width, wall) = (truck.crates_per_row, truck.wall(load))
  var rows = List<Row>()
  for i in 0..truck.rows {
    invariant rows.sum(row => row.count(:chilled)) == min(load.chilled, i * width)
    invariant rows.sum(row => row.count(:dry)) == min(load.dry, max(0, i - wall) * width)

    kind = if i < wall { Kind.chilled } else { Kind.dry }
    left = if i < wall { load.chilled - i * width } else { load.dry - (i - wall) * width }
    rows.push(
      if left > 0 { Row { kind, crates: min(left, width) } } else { Row { kind: none, crates: 0 } }
    )
  }

  rows
}

// Each of a row's crates is given as the position of the share that it belongs to.
pub data StowedRow { kind: Kind?, owners: List<Int> }

// Fills the rows with the shares in order, so that each station's crates of a kind stay together.
pub fn stow(truck: Truck, shares: [Load]) -> List<StowedRow> {
  (chilled, dry) = (line_up(shares, :chilled), line_up(shares, :dry))
  queue = chilled + dry
  var stowed = List<StowedRow>(), next = 0
  for row in fill_rows(truck, Load { chilled: chilled.size, dry: dry.size }) {
    stowed.push(StowedRow { kind: row.kind, owners: queue[next..next + row.crates] })
    next += row.crates
  }

  stowed
}

fn line_up(shares: [Load], kind: Kind) -> List<Int> {
  var owners = List<Int>()
  for owner, share in shares { owners.grow_by(share.count(kind), owner) }
  owners
}
