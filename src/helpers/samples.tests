// The days, runs, stations and orders that tests are made of.
import time
import ../../share/order { Order }
import ../../share/run { RunDetails }
import ../../share/station { StationDetails }
import ../../share/truck { Load, Truck }

// A scene starts on the evening of Monday 1 March 2027, by the roadhouse's clock.
pub fn march(day: Int) -> time.Date { time.Date.of(2027, 3, day) else never }

// A truck of five rows of four crates, which goes on the scene's Thursday.
pub fn tanami_run() -> RunDetails {
  RunDetails { name: "Tanami run", day: march(4), truck: Truck { rows: 5, crates_per_row: 4 } }
}

pub fn going_on(day: Int) -> RunDetails { RunDetails { ..tanami_run(), day: march(day) } }

pub fn mulga() -> StationDetails { StationDetails { name: "Mulga Downs", mark: "MUL", km: 40 } }

pub fn dingo() -> StationDetails { StationDetails { name: "Dingo Well", mark: "DW", km: 90 } }

pub fn brolga() -> StationDetails {
  StationDetails { name: "Brolga Creek", mark: "BRO", km: 180, contact: "UHF 12" }
}

pub fn crates(chilled: Int, dry: Int, note: Str = "") -> Order {
  Order { load: Load { chilled, dry }, note }
}
