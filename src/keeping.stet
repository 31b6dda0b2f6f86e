// What a keeper does with runs.
import calls { Edit, Seen }
import time
import server/backend { Now, Staff, Tx, User }
import ../share/run { Reason, RunDetails }
import ../share/sheet { Entry, RunSheet, RunSummary }
import ../share/station { StationDetails }
import ../share/truck { Load, Truck }
import ./booking
import ./calendar
import ./roles { Role }
import ./runs
import ./state { Label, Run, State }
import ./telling

export query last_posted(_: Staff, db: State) -> RunDetails? {
  db.runs.all().reversed().limit(1).values().first()?.details
}

export query to_edit(_: Staff, db: State, now: Now, id: Text) -> RunSummary {
  runs.summary(id, run_to_change(db, id), now)
}

// This still answers once the run is replaced, or another keeper's open form would vanish.
export query to_replace(_: Staff, db: State, now: Now, id: Text) -> RunSummary {
  runs.summary(id, run_to_replace(db, id), now)
}

// The stations to ring, in loading order. This isn't on the sheet, where a mail that went while the
// keeper was deciding would stop the closing.
export query not_emailed(staff: Staff, db: State, now: Now, id: Text) -> List<Entry> {
  claim if succeeds and staff.role >= Role.keeper.rank() {
    every station_id: Text {
      result.any(entry => entry.station_id == station_id)
        == (db.is_not_emailed(id, station_id) and db.booked(id, station_id) is not none)
    }
  }

  sheet = runs.sheet_for(db, User.of_staff(staff), id, now)
  sheet.entries.filter(entry => db.is_not_emailed_for(staff, id, entry.station_id))
}

export mutation post(_: Staff, edit db: State, edit tx: Tx, details: RunDetails) -> Text {
  check_not_past(details.day, tx.now)
  id = tx.new_id()
  db.runs.insert(id, Run { details })
  id
}

// Posts a run in place of one that's called off, with all of that run's orders. The old run can't
// change, so there's no need to ask what the keeper saw of it.
export mutation post_replacement(
  staff: Staff,
  edit db: State,
  edit tx: Tx,
  old_id: Text,
  details: RunDetails,
) -> Text {
  // The rules would all hold if every replacement were refused.
  claim succeeds
    == ((old db).runs.row(old_id) is some(was)
      and was.status is :called_off(_)
      and (every id: Text { (old db).runs.row(id)?.replaces != old_id })
      and details.day >= calendar.today(old tx.now)
      and details.truck.has_wall_for(was.load.chilled, was.load.dry))

  claim if succeeds {
    (old db).runs.row(result) is none
      and db.runs.row(result) is some(posted)
      and posted.details == details
      and posted.status is :open
      and posted.replaces == old_id
      and posted.loading_order.is_empty()
  }

  // The stations are told once their reservations have come over, and not while the run is empty.
  claim if succeeds { telling.tell_stations(run_id: result) called }
  claim before telling.tell_stations(told, _, _, about) {
    every station_id: Text {
      told.booked(about, station_id)?.order == (old db).booked(old_id, station_id)?.order
    }
  }

  // No station loses anything on any other run.
  claim if succeeds {
    every key: (Text, Text) {
      key.0 == result
        or (db.booked(key.0, key.1) == (old db).booked(key.0, key.1)
          and db.awaited(key.0, key.1) == (old db).awaited(key.0, key.1))
    }
  }

  claim if succeeds { db.loads_follow(old db) }

  old_run = run_to_replace(db, old_id)
  if db.replacement_of(old_id) is not none {
    fail calls.invalid("This run has already been replaced.")
  }

  check_not_past(details.day, tx.now)
  check_carries(details.truck, old_run.load)

  id = tx.new_id()
  db.runs.insert(id, Run { details, replaces: old_id })
  db.bring_over(staff, old_id, id)
  announce(edit db, edit tx, staff, id, runs.find(db, id))

  // The new truck may have room that the old one didn't.
  booking.let_on_and_tell(edit db, edit tx, id)

  // These are what the rules ask of a replacement.
  prove every other: Text {
    other == id or identical(db.runs.row(other), (old db).runs.row(other))
  }

  prove every station_id: Text {
    db.booked(id, station_id) is none or db.is_not_emailed(id, station_id)
  }

  prove every station_id: Text { state.has_come_over(old db, db, old_id, id, station_id) }
  id
}

export mutation change(
  staff: Staff,
  edit db: State,
  edit tx: Tx,
  id: Text,
  change: Edit<RunDetails>,
) -> RunDetails {
  // The stations are told just when the day changes, whether or not the run is closed.
  claim if succeeds {
    (telling.tell_stations(run_id: id) called)
      == (db.runs.row(id)?.details.day != (old db).runs.row(id)?.details.day)
  }

  // A move lists every station that has space, even one that has only just got on.
  claim if succeeds {
    db.runs.row(id) is some(now)
      and (old db).runs.row(id) is some(was)
      and now.status == was.status
      and if now.details.day == was.details.day {
        now.news_number == was.news_number
      } else {
        now.news_number > was.news_number and every station_id: Text {
          db.booked(id, station_id) is none or db.is_not_emailed(id, station_id)
        }
      }
  }

  // No reservation changes, unless it's to what its station was waiting for.
  claim if succeeds {
    every key: (Text, Text) {
      db.booked(key.0, key.1) == (old db).booked(key.0, key.1)
        or ((old db).awaited(key.0, key.1) is some(wanted) and db.booked(key.0, key.1) == wanted)
    }
  }

  claim if succeeds { db.loads_follow(old db) }

  run = run_to_change(db, id)
  details = change.over(run.details)
  if details.truck != run.details.truck { check_can_swap(run, details.truck) }
  if details.day != run.details.day {
    check_not_past(details.day, tx.now)
    announce(edit db, edit tx, staff, id, Run { ..run, details })
  } else {
    db.runs.put(id, Run { ..run, details })
  }

  // A bigger truck makes room, and a new day resumes a list that froze when the old one passed.
  booking.let_on_and_tell(edit db, edit tx, id)
  details
}

// This is for a run that was posted by mistake.
export mutation delete(staff: Staff, edit db: State, edit tx: Tx, seen: Seen<RunSummary>) {
  id = seen.value.id
  run = run_to_change(db, id)
  if run.status is :closed or run.load.total() > 0 {
    fail calls.invalid(
      "A run that's closed or has reservations can't be deleted. Call it off instead."
    )
  }

  if db.has_waiting_list(staff, id) {
    fail calls.invalid("A run that has a waiting list can't be deleted. Call it off instead.")
  }

  seen.check_unchanged(runs.summary(id, run, tx.now))
  db.runs.remove(id)
}

// Closing is final, so it's refused if anything has changed since the keeper looked.
export mutation close(staff: Staff, edit db: State, edit tx: Tx, seen: Seen<RunSheet>) {
  // The truck is loaded in the order that the keeper saw, with just the crates that they saw.
  claim if succeeds {
    db.runs.row(seen.value.run.id) is some(closed)
      and closed.status is :closed
      and closed.load == seen.value.run.load
      and closed.loading_order == seen.value.entries.map(entry => entry.station_id)
  }

  claim if succeeds {
    every entry in seen.value.entries {
      db.booked(seen.value.run.id, entry.station_id)?.order == entry.order
    }
  }

  // Those who miss out are just those that the keeper saw waiting.
  claim if succeeds and staff.role >= Role.keeper.rank() {
    every station_id: Text {
      (db.awaited(seen.value.run.id, station_id) is not none)
        == seen.value.waiting.any(entry => entry.station_id == station_id)
    }
  }

  // Each station keeps the name, mark and distance that the keeper saw.
  claim if succeeds {
    db.runs.row(seen.value.run.id) is some(closed)
      and every entry in seen.value.entries + seen.value.waiting {
        closed.labels.get(entry.station_id) is some(label) and runs.has_label(entry, label)
      }
  }

  // No station is left out or loaded twice.
  claim if succeeds and staff.role >= Role.keeper.rank() {
    db.runs.row(seen.value.run.id) is some(closed)
      and db.is_complete_order(seen.value.run.id, closed.loading_order)
  }

  id = seen.value.run.id
  run = run_to_change(db, id)
  if run.status is :closed { fail calls.invalid("This run is already closed.") }

  sheet = runs.sheet_for(db, User.of_staff(staff), id, tx.now)
  seen.check_unchanged(sheet)
  loading_order = sheet.entries.map(entry => entry.station_id)
  labels =
    Map.of(sheet.entries + sheet.waiting, entry => (entry.station_id, label_of(entry.station)))
  db.runs.put(id, Run { ..run, status: :closed, loading_order, labels })
}

fn label_of(station: StationDetails) -> Label {
  Label { name: station.name, mark: station.mark, km: station.km }
}

// This is final too. A new reservation doesn't stop it, since that station is told like the rest.
export mutation call_off(
  staff: Staff,
  edit db: State,
  edit tx: Tx,
  id: Text,
  seen: Seen<RunDetails>,
  reason: Reason,
) {
  claim if succeeds { telling.tell_stations(run_id: id) called }

  // What's called off is the run that the keeper saw, on the day that they saw.
  claim if succeeds {
    db.runs.row(id) is some(saved)
      and saved.status is :called_off(_)
      and saved.details == seen.value
  }

  run = run_to_change(db, id)
  seen.check_unchanged(run.details)
  announce(edit db, edit tx, staff, id, Run { ..run, status: :called_off(reason) })
}

// Saves a run that's been moved, called off or posted as a replacement. Its stations are listed
// until their mail has gone.
fn announce(edit db: State, edit tx: Tx, staff: Staff, id: Str, run: Run) {
  claim every station_id: Text {
    db.booked(id, station_id) is none or db.is_not_emailed(id, station_id)
  }

  db.runs.put(id, Run { ..run, news_number: run.news_number + 1 })
  db.mark_all_not_emailed(id)
  telling.tell_stations(db, edit tx, staff, id)
}

fn run_to_change(db: State, id: Str) -> Run {
  run = runs.find(db, id)
  if run.status is :called_off(_) { fail calls.invalid("This run has already been called off.") }
  run
}

fn run_to_replace(db: State, id: Str) -> Run {
  run = runs.find(db, id)
  if run.status is not :called_off(_) {
    fail calls.invalid("Only a run that's been called off can be replaced.")
  }

  run
}

fn check_can_swap(run: Run, truck: Truck) {
  if run.status is :closed {
    fail calls.invalid("This run is closed, so its truck can't change.")
  }

  check_carries(truck, run.load)
}

fn check_carries(truck: Truck, load: Load) {
  if not truck.fits(load) {
    fail calls.invalid("That truck is too small for what's already reserved.")
  }
}

fn check_not_past(day: time.Date, now: Moment) {
  if day < calendar.today(now) {
    fail calls.invalid("That day has already passed.", field: "day")
  }
}
