// What the server sends for a run's screen, and how to look a station up in that.
import fields
import ./order { Order }
import ./run { RunDetails, Stage }
import ./station { StationDetails }
import ./truck { Load }

pub data RunSummary { id: Text, details: RunDetails, stage: Stage, load: Load }

// One station's reservation or waiting order. `saved_by` is a person's name.
pub data Entry {
  key station_id: Text,
  station: StationDetails,
  order: Order,
  saved_by: Text,
  saved_at: Moment,
}

pub Entry is fields.Fields

// With the time, an order that's been withdrawn and made again isn't taken for the one before it.
pub data SavedOrder { order: Order, saved_at: Moment }

pub fn Entry.saved_order(self) -> SavedOrder { SavedOrder { order: @order, saved_at: @saved_at } }

// A run, with those of its reservations that the user may see, in the order that they're loaded.
// `waiting` has the waiting orders that they may see, from the top of the list.
pub data RunSheet {
  run: RunSummary,
  entries: List<Entry>,
  waiting: List<Entry>,
  replacement: RunSummary?,  // the run that was posted in its place
}

pub fn RunSheet.entry_of(self, station_id: Str) -> Entry? {
  @entries.first_where(entry => entry.station_id == station_id)
}

pub fn RunSheet.order_of(self, station_id: Str) -> Order {
  @entry_of(station_id)?.order else Order {}
}

pub fn RunSheet.waiting_of(self, station_id: Str) -> Entry? {
  @waiting.first_where(entry => entry.station_id == station_id)
}

// The crates of every station but this one.
pub fn RunSheet.load_besides(self, station_id: Str) -> Load {
  @run.load.without(@order_of(station_id).load)
    else panic("a run's load is the sum of its reservations")
}

// Whether the station could have `wanted` in place of what it has. That's only a forecast, since
// the server decides.
pub fn RunSheet.would_fit(self, station_id: Str, wanted: Load) -> Bool {
  @run.details.truck.add(@load_besides(station_id), wanted) is not none
}
