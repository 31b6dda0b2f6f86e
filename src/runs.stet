// The runs, as anyone who has joined sees them.
import calls
import server/backend { Now, User }
import ../share/run { Stage }
import ../share/sheet { Entry, RunSheet, RunSummary }
import ../share/station { StationDetails }
import ../share/truck { Load }
import ./account
import ./calendar
import ./state { Label, Reservation, Run, State }
import ./stations

// `own` is what the user's station has reserved, and `waiting` is what it's waiting for.
pub data ListedRun { run: RunSummary, is_replaced: Bool, own: Load?, waiting: Load? }

// The runs from today on, with the soonest first.
export query upcoming(user: User, db: State, now: Now) -> List<ListedRun> {
  from_today = db.runs.all_by(it => it.day).from(calendar.today(now))
  from_today.map(row => summary(row.key(), row.value(), now)).map(run => listed(db, user, run))
}

// The runs before today, with the latest first.
export query past(user: User, db: State, now: Now) -> List<ListedRun> {
  before_today = db.runs.all_by(it => it.day).before(calendar.today(now)).reversed()
  before_today.map(row => summary(row.key(), row.value(), now)).map(run => listed(db, user, run))
}

export query sheet(user: User, db: State, now: Now, id: Text) -> RunSheet {
  sheet_for(db, user, id, now)
}

// There's one entry for each reservation that the user may see, with its own station and order.
spec fn has_all_visible(listed: [Entry], db: State, user: User, run_id: Str) -> Bool {
  listed.all_distinct(entry => entry.station_id)
    and (every entry in listed {
      db.reservation(user, run_id, entry.station_id)?.order == entry.order
        and is_shown_rightly(entry, db, run_id)
    })
    and every id: Text {
      db.reservation(user, run_id, id) is none or listed.any(entry => entry.station_id == id)
    }
}

// The same for the waiting orders, which are in the order of their tickets.
spec fn has_all_waiting(listed: [Entry], db: State, user: User, run_id: Str) -> Bool {
  listed.all_distinct(entry => entry.station_id)
    and (every entry in listed {
      db.waiting_order(user, run_id, entry.station_id)?.order == entry.order
        and is_shown_rightly(entry, db, run_id)
    })
    and (every id: Text {
      db.waiting_order(user, run_id, id) is none or listed.any(entry => entry.station_id == id)
    })
    and every i in 1..listed.size {
      (db.awaited(run_id, listed[i - 1].station_id)?.ticket else 0)
        <= (db.awaited(run_id, listed[i].station_id)?.ticket else 0)
    }
}

// The contact is the present one, and so is the rest unless closing saved it.
spec fn is_shown_rightly(entry: Entry, db: State, run_id: Str) -> Bool {
  present = db.stations.row(entry.station_id)?.details else return false
  run = db.runs.row(run_id) else return false
  label = run.labels.get(entry.station_id) else return entry.station == present
  has_label(entry, label) and entry.station.contact == present.contact
}

pub spec fn has_label(entry: Entry, label: Label) -> Bool {
  entry.station.name == label.name
    and entry.station.mark == label.mark
    and entry.station.km == label.km
}

spec fn is_loaded_before(loading_order: [Text], first: Entry, next: Entry) -> Bool {
  match (loading_order.find(first.station_id), loading_order.find(next.station_id)) {
    (some(place), some(next_place)) => place <= next_place
    (none, none) => first.station.km >= next.station.km
    else => true  // A loading order is empty or has every station, so this doesn't happen.
  }
}

pub fn sheet_for(db: State, user: User, id: Str, now: Moment) -> RunSheet {
  claim if succeeds { has_all_visible(result.entries, db, user, id) }
  claim if succeeds { has_all_waiting(result.waiting, db, user, id) }
  claim if succeeds and db.runs.row(id) is some(saved) {
    every i in 1..result.entries.size {
      is_loaded_before(saved.loading_order, result.entries[i - 1], result.entries[i])
    }
  }

  claim if succeeds {
    if result.replacement is some(shown) {
      db.runs.row(shown.id) is some(new) and new.replaces == id and shown.details == new.details
    } else {
      every other: Text { db.runs.row(other)?.replaces != id }
    }
  }

  run = find(db, id)

  // Until closing fixes the order, the farthest station comes first.
  in_order = entries(db, user, id, run.labels)
    .sorted_by(entry => (run.loading_order.find(entry.station_id) else 0, -entry.station.km))
  waiting = waiting_entries(db, user, id, run.labels)
  replacement = if db.replacement_of(id) is some(new_id) {
    some(summary(new_id, db.runs.get(new_id) else never, now))
  } else {
    none
  }

  RunSheet { run: summary(id, run, now), entries: in_order, waiting, replacement }
}

pub fn find(db: State, id: Str) -> Run {
  db.runs.get(id) else fail calls.not_found("That run isn't in the book.")
}

pub fn stage(run: Run, now: Moment) -> Stage {
  match run.status {
    :open => if run.details.day < calendar.today(now) { :lapsed } else { :open }
    :closed => :closed
    :called_off(reason) => :called_off(reason)
  }
}

pub fn summary(id: Str, run: Run, now: Moment) -> RunSummary {
  RunSummary { id, details: run.details, stage: stage(run, now), load: run.load }
}

fn listed(db: State, user: User, run: RunSummary) -> ListedRun {
  is_replaced = db.replacement_of(run.id) is not none
  home = db.home_of(user) else return ListedRun { run, is_replaced, own: none, waiting: none }
  ListedRun {
    run,
    is_replaced,
    own: db.reservation(user, run.id, home)?.order.load,
    waiting: db.waiting_order(user, run.id, home)?.order.load,
  }
}

fn entries(db: State, user: User, run_id: Str, labels: Map<Text, Label>) -> List<Entry> {
  proved require db.runs.row(run_id) is some(run) and identical(run.labels, labels)
  claim if succeeds { has_all_visible(result, db, user, run_id) }

  db.reservations_on(user, run_id).map((station_id, row) => entry_for(db, labels, station_id, row))
}

fn waiting_entries(db: State, user: User, run_id: Str, labels: Map<Text, Label>) -> List<Entry> {
  proved require db.runs.row(run_id) is some(run) and identical(run.labels, labels)
  claim if succeeds { has_all_waiting(result, db, user, run_id) }

  db.waiting_on(user, run_id).map(((station_id, row)) => entry_for(db, labels, station_id, row))
}

fn entry_for(
  db: State,
  labels: Map<Text, Label>,
  station_id: Str,
  reservation: Reservation,
) -> Entry {
  Entry {
    station_id,
    station: labelled(stations.find(db, station_id), labels.get(station_id)),
    order: reservation.order,
    saved_by: account.name_of(db, reservation.saved_by),
    saved_at: reservation.saved_at,
  }
}

fn labelled(present: StationDetails, saved: Label?) -> StationDetails {
  label = saved else return present
  StationDetails { ..present, name: label.name, mark: label.mark, km: label.km }
}
