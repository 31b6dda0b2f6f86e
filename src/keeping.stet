// What a keeper does with runs.
import calls { Seen }
import time
import server/backend { Staff, Tx, User }
import ../share/run { Reason, RunDetails }
import ./calendar
import ./runs { RunSheet }
import ./state { Run, State }

export mutation post(_: Staff, edit db: State, edit tx: Tx, details: RunDetails) -> Text {
  check_not_past(details.day, tx.now)
  id = tx.new_id()
  db.runs.insert(id, Run { details })
  id
}

// Closing is final, so it's refused if anything has changed since the keeper looked.
export mutation close(staff: Staff, edit db: State, edit tx: Tx, seen: Seen<RunSheet>) {
  id = seen.value.run.id
  run = run_to_change(db, id)
  if run.status is :closed { fail calls.invalid("This run is already closed.") }

  sheet = runs.sheet_for(db, User.of_staff(staff), id, tx.now)
  seen.check_unchanged(sheet)
  loading_order = sheet.entries.map(entry => entry.station_id)
  db.runs.put(id, Run { ..run, status: :closed, loading_order })
}

export mutation call_off(_: Staff, edit db: State, id: Text, reason: Reason) {
  run = run_to_change(db, id)
  db.runs.put(id, Run { ..run, status: :called_off(reason) })
}

fn run_to_change(db: State, id: Str) -> Run {
  run = runs.find(db, id)
  if run.status is :called_off(_) { fail calls.invalid("This run has already been called off.") }
  run
}

fn check_not_past(day: time.Date, now: Moment) {
  if day < calendar.today(now) {
    fail calls.invalid("That day has already passed.", field: "day")
  }
}
