// The people, stations and run that most scenes start from.
import calls { Edit, ExportCall, Seen }
import test_tabs { BrowserTab }
import server/scenarios { Checkpoint, TestClient, checkpoint, wait }
import ../../share/order { Order }
import ../../share/run { RunDetails }
import ../../share/sheet { Entry, RunSheet, SavedOrder }
import ../keeping
import ../reservations
import ../runs
import ../stations
import ../waiting
import ./accounts { invited, signed_in }
import ./samples { brolga, going_on, mulga, tanami_run }

pub data Outback {
  keeper: TestClient,
  ann: TestClient,  // from Mulga Downs, which is 40 km out
  bo: TestClient,   // from Brolga Creek, which is 180 km out
  mulga: Text,
  brolga: Text,
  run: Text,  // the Tanami run, with nothing reserved
}

pub fn Outback.new() -> Outback {
  keeper = signed_in("admin")
  mulga_id = keeper.send(Server.stations.add(mulga()))
  brolga_id = keeper.send(Server.stations.add(brolga()))
  Outback {
    ann: invited("ann", station_id: mulga_id).0,
    bo: invited("bo", station_id: brolga_id).0,
    mulga: mulga_id,
    brolga: brolga_id,
    run: keeper.send(Server.keeping.post(tanami_run())),
    keeper,
  }
}

// The call that saves a station's reservation, from a screen that showed `was`.
pub fn Outback.reserve(
  self,
  station_id: Str,
  wanted: Order,
  was: Order = Order {},
) -> ExportCall<Order> {
  Server.reservations.save(@run, station_id, Edit.of(was, wanted))
}

// The call that gives up the space, from a screen that showed `shown` and the present waiting
// order.
pub fn Outback.give_up(self, station_id: Str, shown: Order) -> ExportCall<()> {
  waiting = seen_waiting(@keeper.send(Server.runs.sheet(@run)), station_id)
  Server.reservations.give_up(@run, station_id, Seen.of(shown), waiting)
}

pub fn seen_waiting(sheet: RunSheet, station_id: Str) -> Seen<SavedOrder?> {
  Seen.of(sheet.waiting_of(station_id).map(it => it.saved_order()))
}

// The call that "Wait for room" makes, from a screen that showed the reservation `was`.
pub fn Outback.wait_for(
  self,
  station_id: Str,
  wanted: Order,
  was: Order = Order {},
  instead_of: Order = Order {},
) -> ExportCall<Order> {
  Server.waiting.join(@run, station_id, Seen.of(instead_of), Edit.of(was, wanted))
}

pub fn Outback.change_wait(self, station_id: Str, wanted: Order, was: Order) -> ExportCall<Order> {
  Server.waiting.change(@run, station_id, Edit.of(was, wanted))
}

pub fn Outback.withdraw(self, station_id: Str, shown: Order) -> ExportCall<()> {
  Server.waiting.withdraw(@run, station_id, Seen.of(shown))
}

// The run's chilled and dry crates.
pub fn Outback.load(self) -> (Int, Int) {
  load = @keeper.send(Server.runs.sheet(@run)).run.load
  (load.chilled, load.dry)
}

// Each is a station's mark, and then its chilled and dry crates.
pub fn in_brief(entries: [Entry]) -> List<Text> {
  entries.map(it => "{it.station.mark} {it.order.load.chilled}+{it.order.load.dry}")
}

pub fn Outback.waiting_list(self) -> List<Text> {
  in_brief(@keeper.send(Server.runs.sheet(@run)).waiting)
}

pub fn Outback.reserved(self) -> List<Text> {
  in_brief(@keeper.send(Server.runs.sheet(@run)).entries)
}

// The ids of the stations that are under "Not emailed" at this moment.
pub fn Outback.not_emailed(self) -> List<Text> {
  @keeper.send(Server.keeping.not_emailed(@run)).map(entry => entry.station_id)
}

pub fn Outback.run_count(self) -> Int {
  @keeper.send(Server.runs.upcoming()).size + @keeper.send(Server.runs.past()).size
}

// Opens the run's screen for this person.
pub fn Outback.screen_of(self, person: TestClient) -> BrowserTab { person.open_tab("/runs/{@run}") }

// The call that gives the run these details, from a screen that showed `shown`.
pub fn Outback.editing(
  self,
  details: RunDetails,
  shown: RunDetails = tanami_run(),
) -> ExportCall<RunDetails> {
  Server.keeping.change(@run, Edit.of(shown, details))
}

// The same, for a run that only changes from one day of March to another.
pub fn Outback.move_to(self, day: Int, from: Int = 4) -> ExportCall<RunDetails> {
  @editing(going_on(day), shown: going_on(from))
}

// The call that closes the run as it stands now.
pub fn Outback.closing(self) -> ExportCall<()> {
  Server.keeping.close(Seen.of(@keeper.send(Server.runs.sheet(@run))))
}

// The call that posts a replacement for the run.
pub fn Outback.replacing(self, details: RunDetails) -> ExportCall<Text> {
  Server.keeping.post_replacement(@run, details)
}

// Posts one, and returns the same people and stations with that as their run.
pub fn Outback.replaced(self, details: RunDetails) -> Outback {
  Outback { ..self, run: @keeper.send(@replacing(details)) }
}

// The call that calls the run off, from a screen that showed `shown`.
pub fn Outback.calling_off(self, reason: Str, shown: RunDetails = tanami_run()) -> ExportCall<()> {
  Server.keeping.call_off(@run, Seen.of(shown), reason)
}

// Calls the run off, and waits for the mail about that.
pub fn Outback.rain_off(self, shown: RunDetails = tanami_run()) -> Checkpoint {
  @keeper.send(@calling_off("Rain.", shown: shown))
  wait(30s)
  checkpoint()
}

// What can become of a run.
pub type Fate = stays_open | closed | called_off | closed_and_called_off | lapsed | closed_and_gone

pub fn Outback.bring_about(self, fate: Fate) {
  if fate is :closed | :closed_and_called_off | :closed_and_gone { @keeper.send(@closing()) }
  if fate is :called_off | :closed_and_called_off { @keeper.send(@calling_off("Rain.")) }
  if fate is :lapsed | :closed_and_gone { wait(96h) }
}
