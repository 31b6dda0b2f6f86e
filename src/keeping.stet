// What a keeper does with runs.
import calls
import time
import server/backend { Staff, Tx }
import ../share/run { RunDetails }
import ./calendar
import ./state { Run, State }

export mutation post(_: Staff, edit db: State, edit tx: Tx, details: RunDetails) -> Text {
  check_not_past(details.day, tx.now)
  id = tx.new_id()
  db.runs.insert(id, Run { details })
  id
}

fn check_not_past(day: time.Date, now: Moment) {
  if day < calendar.today(now) {
    fail calls.invalid("That day has already passed.", field: "day")
  }
}
