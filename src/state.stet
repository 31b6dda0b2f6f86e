// What the server saves. Rows are held in memory, and each change is synced to a log on disk before
// the reply is sent. rules.stet says how they may change.
part access
part bringing_over
part getting_on
part rules
part rules/closing
part rules/load
part rules/replacing
part rules/telling
part rules/waiting
part rules/who
part storage

import calls
import time
import unicode
import server/backend { Staff, User }
import server/members
import server/saved_state { Checks, Tx }
import server/store
import ../share/order { Order }
import ../share/run { Reason, RunDetails }
import ../share/sheet { SavedOrder }
import ../share/station { Kilometres, Mark, StationDetails, StationName }
import ../share/truck { Kind, Load }
import ./calendar
import ./roles { Role }

// A form shows the message that follows each `where`.
pub type UserName = Text
  where not it.is_blank() and it.char_count() <= 100, "Enter a name of up to 100 characters."

pub type Status = open | closed | called_off(reason: Reason)

// What a closed run keeps of a station. Its contact is left out, since the keeper rings that.
pub data Label { name: StationName, mark: Mark, km: Kilometres }

pub data Run {
  details: RunDetails,
  status: Status = :open,

  // The sum of its reservations. Everyone may see that, but not who has what share.
  load: Load = Load {},

  // The stations' ids, as they stood at closing. Editing a distance can't then reshuffle the truck.
  loading_order: List<Text> = [],

  // By station id, as the keeper saw them at closing. A run that was closed by a release that
  // didn't keep them has none, like one that was never closed.
  labels: Map<Text, Label> = Map(),

  // This goes up each time that it's moved, called off or posted as a replacement, which tells a
  // mail with its latest news from one with older news.
  news_number: Int = 0,

  // The id of the run that it was posted in place of. The link is kept at this end, since a run
  // that's called off never changes, and so that it goes if this run is deleted.
  replaces: Text? = none,
}

// The other stations' crates. The invariants rule out both panics, but a proof doesn't assume them.
pub fn Run.load_besides(self, held: Load) -> Load {
  if not @details.truck.fits(@load) { panic("a run's load fits its truck") }
  @load.without(held) else panic("a run's load is the sum of its reservations")
}

pub spec fn Run.has_room_for(self, held: Load, wanted: Load) -> Bool {
  @details.truck.has_wall_for(
    @load.chilled - held.chilled + wanted.chilled,
    @load.dry - held.dry + wanted.dry,
  )
}

// The load once a station has `wanted` in place of `held`, or none if that doesn't fit.
pub fn Run.load_with(self, held: Load, wanted: Load) -> Load? {
  claim (result is not none) == @has_room_for(held, wanted)

  @details.truck.add(@load_besides(held), wanted)
}

pub data RunIndexes { day: store.Index<time.Date>, replaces: store.Index<Text> }

pub RunIndexes is store.Indexes<Text, Run> {
  fn add_keys(edit self, _id: Text, run: Run) {
    @day.add(run.details.day)
    if run.replaces is some(old_id) { @replaces.add_unique(old_id) }
  }
}

// What a station has on a run, or is waiting for.
pub data Reservation {
  run_id: Text,
  order: Order,
  saved_by: Text,  // the id of whoever last changed it
  saved_at: Moment,

  // A run's waiting orders are in the order of their tickets, and no two of them have the same one.
  // A reservation keeps that of its station's last order to get on, or has 0 if none did. That
  // tells a mail that was worded since then from an older one.
  ticket: Int = 0,
} where order.load.total() > 0

// What a person has to have seen of a waiting order, to withdraw it along with their space.
pub fn Reservation.saved_order(self) -> SavedOrder {
  SavedOrder { order: @order, saved_at: @saved_at }
}

// A run's id and a station's, so a station can't have two reservations on one run.
pub type ReservationKey = (Text, Text)

pub data ReservationIndexes { station: store.Index<Text> }

pub ReservationIndexes is store.Indexes<ReservationKey, Reservation> {
  fn add_keys(edit self, key: ReservationKey, _row: Reservation) { @station.add(key.1) }
}

pub data Station { details: StationDetails }
pub data StationIndexes { name: store.Index<Text>, mark: store.Index<Text> }

pub StationIndexes is store.Indexes<Text, Station> {
  fn add_keys(edit self, _id: Text, station: Station) {
    @name.add_unique(unicode.name_key(station.details.name))
    @mark.add_unique(unicode.name_key(station.details.mark))
  }
}

pub data HomeIndexes { station: store.Index<Text> }

pub HomeIndexes is store.Indexes<Text, Text> {
  fn add_keys(edit self, _user_id: Text, station_id: Text) { @station.add(station_id) }
}

pub type State {
  // By user id. Show these to others, and not email addresses.
  pub names: store.Table<Text, UserName> = store.Table(),
  pub stations: store.Table<Text, Station, store.InMemory, StationIndexes> = store.Table(),

  // The id of each person's station, by user id.
  pub homes: store.Table<Text, Text, store.InMemory, HomeIndexes> = store.Table(),
  pub runs: store.Table<Text, Run, store.InMemory, RunIndexes> = store.Table(),

  // Other modules can't read this, or even its keys, which say who has reserved. They have to go
  // through access.stet or storage.stet.
  reservations: store.Table<ReservationKey, Reservation, store.InMemory, ReservationIndexes> =
    store.Table(),

  // The reservations whose stations haven't been mailed their run's latest news. It's private too.
  not_emailed: store.Table<ReservationKey, ()> = store.Table(),

  // The reservations that stations are waiting for, which take up no room. These are private too.
  waiting: store.Table<ReservationKey, Reservation, store.InMemory, ReservationIndexes> =
    store.Table(),
  last_ticket: Int = 0,
}

pub State is store.Tables

// The id of the run that was posted in this one's place.
pub fn State.replacement_of(self, run_id: Str) -> Text? {
  claim every id: Text { (result == id) == (@runs.row(id)?.replaces == run_id) }

  @runs.find(it => it.replaces, run_id)?.0
}

pub const database = saved_state.Database<State>.new()

// Users sign in with an email address that they've shown is theirs. Their session is in a cookie.
pub const store_options: saved_state.Options = saved_state.Options {
  members: members.Options {
    token_transport: :cookie,
    names: :confirmed_emails,
    // So that an admin who leaves can be removed by another. Any admin can then demote or disable
    // the rest, so say that in your README.
    top_role: Role.admin.rank(),
  },
}
