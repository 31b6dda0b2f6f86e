// Waiting for room on a run, and changing or withdrawing the order that waits.
import calls { Edit, Seen }
import server/backend { Tx, User }
import ../share/order { Order }
import ./reservations
import ./run_mail
import ./state { Reservation, Run, State }
import ./stations

// This is sent from the reservation's form, so `change` is an edit of the reservation, and that's
// what it returns. `seen` is the waiting order that it replaces, which is empty if there's none.
export mutation join(
  user: User,
  edit db: State,
  edit tx: Tx,
  run_id: Text,
  station_id: Text,
  seen: Seen<Order>,
  change: Edit<Order>,
) -> Order {
  saved = db.order_to_change(user, run_id, station_id)
  run = reservations.open_run(db, run_id, tx.now)
  _ = stations.find(db, station_id)

  seen.check_unchanged(db.waiting_order(user, run_id, station_id)?.order else Order {})
  wanted = change.over(saved)
  is_reserved = reserve_or_wait(edit db, edit tx, user, run_id, run, station_id, saved, wanted)
  if is_reserved { wanted } else { saved }
}

export mutation change(
  user: User,
  edit db: State,
  edit tx: Tx,
  run_id: Text,
  station_id: Text,
  change: Edit<Order>,
) -> Order {
  saved = db.order_to_change(user, run_id, station_id)
  run = reservations.open_run(db, run_id, tx.now)
  wanted = change.over(still_waiting(db, user, run_id, station_id))
  _ = reserve_or_wait(edit db, edit tx, user, run_id, run, station_id, saved, wanted)
  wanted
}

export mutation withdraw(
  user: User,
  edit db: State,
  edit tx: Tx,
  run_id: Text,
  station_id: Text,
  seen: Seen<Order>,
) {
  _ = db.order_to_change(user, run_id, station_id)
  _ = reservations.open_run(db, run_id, tx.now)
  seen.check_unchanged(still_waiting(db, user, run_id, station_id))
  db.remove_waiting(run_id, station_id)
}

// Call this at the end of any change that may have made room.
pub fn let_on(edit db: State, edit tx: Tx, run_id: Str) {
  got_on = db.let_on(run_id, tx.now)
  run_mail.tell_got_on(db, edit tx, run_id, got_on)
}

// Someone who withdraws an order just as it gets on has to be told that they were too late.
fn still_waiting(db: State, user: User, run_id: Str, station_id: Str) -> Order {
  db.waiting_order(user, run_id, station_id)?.order
    else fail calls.invalid("That order is no longer waiting. It has got on, or been withdrawn.")
}

// Returns true if `wanted` fits, and so has taken the place of `saved`.
fn reserve_or_wait(
  edit db: State,
  edit tx: Tx,
  user: User,
  run_id: Str,
  run: Run,
  station_id: Str,
  saved: Order,
  wanted: Order,
) -> Bool {
  if wanted.load.total() == 0 {
    fail calls.invalid("A waiting order needs at least one crate.")
  }

  if run.load_with(saved.load, wanted.load) is some(load) {
    db.remove_waiting(run_id, station_id)
    reservations.reserve(edit db, edit tx, user, run_id, station_id, wanted, Run { ..run, load })
    return true
  }

  ticket = if db.waiting_order(user, run_id, station_id) is some(was)
      and wanted.load.chilled <= was.order.load.chilled
      and wanted.load.dry <= was.order.load.dry {
    was.ticket
  } else {
    db.take_ticket()
  }

  waiting = Reservation { run_id, order: wanted, saved_by: tx.user_id, saved_at: tx.now, ticket }
  db.put_waiting(station_id, waiting)
  false
}
