// A truck, and the arithmetic of its movable wall. The server decides by these functions, and the
// page uses the same ones to show what would happen.

pub const max_rows = 40
pub const max_crates_per_row = 60

// A form shows the message that follows each `where`.
pub type RowCount = Int where 1 <= it <= max_rows, "Enter from 1 to 40 rows."
pub type RowSize = Int where 1 <= it <= max_crates_per_row, "Enter from 1 to 60 crates."

pub data Truck { rows: RowCount, crates_per_row: RowSize }

pub type CrateCount = Int
  where 0 <= it <= max_rows * max_crates_per_row, "Enter from 0 to 2,400 crates."

// Some crates, which may be one station's or a whole truck's.
pub data Load { chilled: CrateCount = 0, dry: CrateCount = 0 }

pub type Kind = chilled | dry

pub table Kind.other(self) -> Kind {
  :chilled => :dry
  :dry     => :chilled
}

pub fn Load.count(self, kind: Kind) -> CrateCount {
  match kind {
    :chilled => @chilled
    :dry => @dry
  }
}

pub fn Load.total(self) -> Int { @chilled + @dry }

// What's left when `part` is taken off, or none if there's more in that than in this.
pub fn Load.without(self, part: Load) -> Load? {
  Load {
    chilled: try CrateCount.of(@chilled - part.chilled),
    dry: try CrateCount.of(@dry - part.dry),
  }
}

// What it means for crates to fit, with no rounding: the wall has a place with room for the chilled
// ones in front of it, and for the dry ones behind it. The claims below measure the code by this.
pub spec fn Truck.has_wall_for(self, chilled: Int, dry: Int) -> Bool {
  any wall in 0..=@rows { @wall_suits(wall, chilled, dry) }
}

spec fn Truck.wall_suits(self, wall: Int, chilled: Int, dry: Int) -> Bool {
  chilled <= wall * @crates_per_row and dry <= (@rows - wall) * @crates_per_row
}

// A partly filled row counts as a whole one.
pub fn Truck.rows_for(self, crates: CrateCount) -> Int {
  claim (result - 1) * @crates_per_row < crates <= result * @crates_per_row

  (crates + @crates_per_row - 1) / @crates_per_row
}

pub fn Truck.rows_needed(self, load: Load) -> Int { @rows_for(load.chilled) + @rows_for(load.dry) }

pub fn Truck.spare_rows(self, load: Load) -> Int { @rows - @rows_needed(load) }

pub fn Truck.fits(self, load: Load) -> Bool {
  claim result == @has_wall_for(load.chilled, load.dry)

  // No crate is ever left on the dock for want of a place.
  claim if result { load.chilled + load.dry <= @rows * @crates_per_row }

  prove if @rows_needed(load) <= @rows {
    @wall_suits(@rows_for(load.chilled), load.chilled, load.dry)
  }

  @rows_needed(load) <= @rows
}

// How many rows are in front of the wall. It stands as far forward as it can, to keep the cold in.
pub fn Truck.wall(self, load: Load) -> Int {
  claim (result - 1) * @crates_per_row < load.chilled <= result * @crates_per_row
  claim if @fits(load) {
    0 <= result <= @rows and load.dry <= (@rows - result) * @crates_per_row
  }

  @rows_for(load.chilled)
}

// How many more crates of one kind would fit, if no more of the other kind were added.
pub fn Truck.room(self, load: Load, kind: Kind) -> Int {
  (@rows - @rows_for(load.count(kind.other()))) * @crates_per_row - load.count(kind)
}

// Whether the room for each kind can be had at once. If there's a spare row, both count on it.
pub fn Truck.has_room_for_both(self, load: Load) -> Bool {
  claim if @fits(load) {
    result == @has_wall_for(load.chilled + @room(load, :chilled), load.dry + @room(load, :dry))
  }

  @spare_rows(load) == 0
}

// The room that's shown can all be reserved, and not one crate more.
pub proof fn room_is_exact(truck: Truck, load: Load, more: Size) {
  claim (more <= truck.room(load, :chilled)) == truck.has_wall_for(load.chilled + more, load.dry)
  claim (more <= truck.room(load, :dry)) == truck.has_wall_for(load.chilled, load.dry + more)

  spec rearmost = truck.rows - truck.rows_for(load.dry)
  spec foremost = truck.rows_for(load.chilled)
  prove if more <= truck.room(load, :chilled) {
    truck.wall_suits(rearmost, load.chilled + more, load.dry)
  }

  prove if more <= truck.room(load, :dry) {
    truck.wall_suits(foremost, load.chilled, load.dry + more)
  }
}

// The load with all of `more` added to it, or none if that doesn't fit.
pub fn Truck.add(self, load: Load, more: Load) -> Load? {
  claim (result is not none) == @has_wall_for(load.chilled + more.chilled, load.dry + more.dry)
  claim if result is some(sum) {
    sum.chilled == load.chilled + more.chilled and sum.dry == load.dry + more.dry
  }

  chilled = try CrateCount.of(load.chilled + more.chilled)
  dry = try CrateCount.of(load.dry + more.dry)
  together = Load { chilled, dry }
  if @fits(together) { together } else { none }
}

// What a station has on the truck, and what it's waiting for instead.
pub data Swap { held: Load, wanted: Load }

// The fewest rows that would carry `load` once every swap was made. It may be more than any truck
// has.
pub fn Truck.rows_to_carry(self, load: Load, swaps: [Swap]) -> Int {
  spec all_chilled =
    load.chilled - swaps.sum(it => it.held.chilled) + swaps.sum(it => it.wanted.chilled)
  spec all_dry = load.dry - swaps.sum(it => it.held.dry) + swaps.sum(it => it.wanted.dry)
  claim if all_chilled >= 0 and all_dry >= 0 {
    every rows: RowCount {
      (result <= rows)
        == Truck { rows, crates_per_row: @crates_per_row }.has_wall_for(all_chilled, all_dry)
    }
  }

  chilled = load.chilled + swaps.sum(it => it.wanted.chilled - it.held.chilled)
  dry = load.dry + swaps.sum(it => it.wanted.dry - it.held.dry)
  (front, back) = (chilled.ceil_div(@crates_per_row), dry.ceil_div(@crates_per_row))
  prove every rows: RowCount {
    if front + back <= rows {
      Truck { rows, crates_per_row: @crates_per_row }.wall_suits(front, chilled, dry)
    }
  }

  front + back
}
