// The run that scenes about waiting, mail and replacements start from.
import server/scenarios { TestClient }
import ../../share/run { RunDetails }
import ../../share/truck { Truck }
import ../people
import ../stations
import ./accounts { id_of, invited }
import ./outback { Outback }
import ./samples { crates, dingo, tanami_run }

// Mulga Downs has 5 chilled crates on the run, and Brolga Creek, which has no people, has 9 dry. So
// every row is in use. Dingo Well has Di, and nothing on the run.
pub data FullTruck { out: Outback, di: TestClient, dingo: Text }

pub fn FullTruck.new() -> FullTruck {
  out = Outback()
  out.keeper.send(Server.people.set_station(id_of(out.keeper, "bo"), none))
  dingo_id = out.keeper.send(Server.stations.add(dingo()))
  _ = out.ann.send(out.reserve(out.mulga, crates(5, 0)))
  _ = out.keeper.send(out.reserve(out.brolga, crates(0, 9)))
  FullTruck { di: invited("di", station_id: dingo_id).0, dingo: dingo_id, out }
}

pub fn FullTruck.di_waits(self, chilled: Int, dry: Int, note: Str = "") {
  _ = @di.send(@out.wait_for(@dingo, crates(chilled, dry, note: note)))
}

pub fn FullTruck.brolga_waits(self, dry: Int) {
  _ = @out.keeper.send(@out.wait_for(@out.brolga, crates(0, dry), was: crates(0, 9)))
}

// This frees a row.
pub fn FullTruck.ann_cuts(self) {
  _ = @out.ann.send(@out.reserve(@out.mulga, crates(4, 0), was: crates(5, 0)))
}

pub fn FullTruck.swap_truck(self, rows: Int) -> RunDetails {
  bigger = RunDetails { ..tanami_run(), truck: Truck { rows, crates_per_row: 4 } }
  @out.keeper.send(@out.editing(bigger))
}

// The full truck, with Ann's note on Mulga Downs' crates, and Dingo Well waiting for 4 dry.
pub fn before_the_rain() -> FullTruck {
  full = FullTruck()
  out = full.out
  _ = out.ann.send(out.reserve(out.mulga, crates(5, 0, "Eggs on top"), was: crates(5, 0)))
  full.di_waits(0, 4)
  full
}
