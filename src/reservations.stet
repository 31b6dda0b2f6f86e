// Making, changing and giving up a station's reservation on a run.
import calls { Edit, Seen }
import server/backend { Tx, User }
import ../share/order { Order, explain_misfit }
import ../share/truck { Load }
import ./runs
import ./state { Reservation, Run, State }
import ./stations

// A new reservation is an edit of the empty order. So if two of a station's people both make one,
// the second is shown the first's, and doesn't overwrite it.
export mutation save(
  user: User,
  edit db: State,
  edit tx: Tx,
  run_id: Text,
  station_id: Text,
  change: Edit<Order>,
) -> Order {
  saved = db.order_to_change(user, run_id, station_id)
  run = open_run(db, run_id, tx.now)
  _ = stations.find(db, station_id)

  wanted = change.over(saved)
  if wanted.load.total() == 0 {
    fail calls.invalid("A reservation needs at least one crate.")
  }

  load = load_with(run, saved, wanted)
  reservation = Reservation { run_id, order: wanted, saved_by: tx.user_id, saved_at: tx.now }
  db.put_reservation(station_id, reservation)
  db.runs.put(run_id, Run { ..run, load })
  wanted
}

export mutation give_up(
  user: User,
  edit db: State,
  edit tx: Tx,
  run_id: Text,
  station_id: Text,
  seen: Seen<Order>,
) {
  saved = db.order_to_change(user, run_id, station_id)
  run = open_run(db, run_id, tx.now)
  if saved.load.total() == 0 { return }

  seen.check_unchanged(saved)
  db.remove_reservation(run_id, station_id)
  db.runs.put(run_id, Run { ..run, load: load_besides(run, saved) })
}

fn open_run(db: State, id: Str, now: Moment) -> Run {
  run = runs.find(db, id)
  if runs.stage(run, now).refusal() is some(why) { fail calls.invalid(why) }
  run
}

// The run's load once `wanted` has taken the place of `saved`.
fn load_with(run: Run, saved: Order, wanted: Order) -> Load {
  // The rules would all hold if every order were refused, so this says exactly when one is taken.
  claim succeeds == run.details.truck.has_wall_for(
    run.load.chilled - saved.load.chilled + wanted.load.chilled,
    run.load.dry - saved.load.dry + wanted.load.dry,
  )

  (truck, others) = (run.details.truck, load_besides(run, saved))
  truck.add(others, wanted.load) else fail calls.invalid(explain_misfit(truck, others, wanted.load))
}

// The other stations' crates. The invariants rule out both panics, but a proof doesn't assume them.
fn load_besides(run: Run, saved: Order) -> Load {
  if not run.details.truck.fits(run.load) { panic("a run's load fits its truck") }
  run.load.without(saved.load) else panic("a run's load is the sum of its reservations")
}
