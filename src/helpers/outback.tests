// The people, stations and run that most scenes start from.
import calls { Edit, ExportCall, Seen }
import server/scenarios { Checkpoint, TestClient, checkpoint, wait }
import ../../share/order { Order }
import ../../share/run { RunDetails }
import ../keeping
import ../reservations { SavedOrder }
import ../runs { Entry }
import ../stations
import ../waiting
import ./accounts { invited, signed_in }
import ./samples { brolga, going_on, mulga, tanami_run }

pub data Outback {
  keeper: TestClient,
  ann: TestClient,  // from Mulga Downs, which is 40 km out
  bo: TestClient,   // from Brolga Creek, which is 180 km out
  mulga: Text,
  brolga: Text,
  run: Text,  // the Tanami run, with nothing reserved
}

pub fn Outback.new() -> Outback {
  keeper = signed_in("admin")
  mulga_id = keeper.send(Server.stations.add(mulga()))
  brolga_id = keeper.send(Server.stations.add(brolga()))
  Outback {
    ann: invited("ann", station_id: mulga_id).0,
    bo: invited("bo", station_id: brolga_id).0,
    mulga: mulga_id,
    brolga: brolga_id,
    run: keeper.send(Server.keeping.post(tanami_run())),
    keeper,
  }
}

// The call that saves a station's reservation, from a screen that showed `was`.
pub fn Outback.reserve(
  self,
  station_id: Str,
  wanted: Order,
  was: Order = Order {},
) -> ExportCall<Order> {
  Server.reservations.save(@run, station_id, Edit.of(was, wanted))
}

// The call that gives up the space, from a screen that showed `shown` and the present waiting
// order.
pub fn Outback.give_up(self, station_id: Str, shown: Order) -> ExportCall<()> {
  waiting = @keeper.send(Server.runs.sheet(@run)).waiting
  Server.reservations.give_up(@run, station_id, Seen.of(shown), seen_waiting(waiting, station_id))
}

pub fn seen_waiting(waiting: [Entry], station_id: Str) -> Seen<SavedOrder?> {
  entry = waiting.first_where(it => it.station_id == station_id)
  Seen.of(entry.map(it => SavedOrder { order: it.order, saved_at: it.saved_at }))
}

// The call that "Wait for room" makes, from a screen that showed the reservation `was`.
pub fn Outback.wait_for(
  self,
  station_id: Str,
  wanted: Order,
  was: Order = Order {},
  instead_of: Order = Order {},
) -> ExportCall<Order> {
  Server.waiting.join(@run, station_id, Seen.of(instead_of), Edit.of(was, wanted))
}

pub fn Outback.change_wait(self, station_id: Str, wanted: Order, was: Order) -> ExportCall<Order> {
  Server.waiting.change(@run, station_id, Edit.of(was, wanted))
}

pub fn Outback.withdraw(self, station_id: Str, shown: Order) -> ExportCall<()> {
  Server.waiting.withdraw(@run, station_id, Seen.of(shown))
}

// The run's chilled and dry crates.
pub fn Outback.load(self) -> (Int, Int) {
  load = @keeper.send(Server.runs.sheet(@run)).run.load
  (load.chilled, load.dry)
}

// Each is a station's mark, and then its chilled and dry crates.
pub fn in_brief(entries: [Entry]) -> List<Text> {
  entries.map(it => "{it.station.mark} {it.order.load.chilled}+{it.order.load.dry}")
}

pub fn Outback.waiting_list(self) -> List<Text> {
  in_brief(@keeper.send(Server.runs.sheet(@run)).waiting)
}

pub fn Outback.reserved(self) -> List<Text> {
  in_brief(@keeper.send(Server.runs.sheet(@run)).entries)
}

// The call that closes the run as it stands now.
pub fn Outback.closing(self) -> ExportCall<()> {
  Server.keeping.close(Seen.of(@keeper.send(Server.runs.sheet(@run))))
}

// The call that posts a replacement for the run.
pub fn Outback.replacing(self, details: RunDetails) -> ExportCall<Text> {
  Server.keeping.post_replacement(@run, details)
}

// Posts one, and returns the same people and stations with that as their run.
pub fn Outback.replaced(self, details: RunDetails) -> Outback {
  Outback { ..self, run: @keeper.send(@replacing(details)) }
}

// The call that calls the run off, from a screen that showed `shown`.
pub fn Outback.calling_off(self, reason: Str, shown: RunDetails = tanami_run()) -> ExportCall<()> {
  Server.keeping.call_off(@run, Seen.of(shown), reason)
}

pub fn move_to(out: Outback, day: Int, from: Int = 4) -> calls.ExportCall<RunDetails> {
  Server.keeping.change(out.run, Edit.of(going_on(from), going_on(day)))
}

// Calls the run off, and waits for the mail about that.
pub fn rain_off(out: Outback, shown: RunDetails = tanami_run()) -> Checkpoint {
  out.keeper.send(out.calling_off("Rain.", shown: shown))
  wait(30s)
  checkpoint()
}

pub fn run_count(out: Outback) -> Int {
  out.keeper.send(Server.runs.upcoming()).size + out.keeper.send(Server.runs.past()).size
}

// The ids of the stations that are listed at this moment.
pub fn listed_now(out: Outback) -> List<Text> {
  out.keeper.send(Server.keeping.not_emailed(out.run)).map(entry => entry.station_id)
}
