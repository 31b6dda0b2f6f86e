// The runs, as anyone who has joined sees them.
import server/backend { Now, User }
import ../share/run { RunDetails }
import ./calendar
import ./state { State }

pub data RunSummary { key id: Text, details: RunDetails }

// The runs from today on, with the soonest first.
export query upcoming(_: User, db: State, now: Now) -> List<RunSummary> {
  from_today = db.runs.all_by(it => it.day).from(calendar.today(now))
  from_today.map(row => RunSummary { id: row.key(), details: row.value().details })
}
