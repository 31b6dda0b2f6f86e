// Waiting for room on a run, and changing or withdrawing the order that waits.
import calls { Edit, Seen }
import server/backend { Tx, User }
import ../share/order { Order }
import ./booking { Space, has_room, may_change, order_in, others_only_get_on }
import ./state { Reservation, State }

spec fn waiting_in(db: State, run_id: Str, station_id: Str) -> Order {
  db.awaited(run_id, station_id)?.order else Order {}
}

spec fn may_ask(
  db: State,
  user: User,
  now: Moment,
  run_id: Str,
  station_id: Str,
  asked: Order,
) -> Bool {
  may_change(db, user, now, run_id, station_id)
    and db.stations.row(station_id) is not none
    and asked.load.chilled + asked.load.dry > 0
}

// What fits is simply reserved. Anything else waits, and leaves the reservation as it was.
spec fn is_reserved_or_waits(
  before: State,
  after: State,
  user_id: Str,
  run_id: Str,
  station_id: Str,
  asked: Order,
) -> Bool {
  if has_room(before, run_id, order_in(before, run_id, station_id), asked) {
    after.awaited(run_id, station_id) is none
      and after.booked(run_id, station_id) is some(booked)
      and booked.order == asked
      and booked.saved_by == user_id
  } else {
    after.booked(run_id, station_id) == before.booked(run_id, station_id)
      and after.awaited(run_id, station_id) is some(awaited)
      and awaited.order == asked
      and awaited.saved_by == user_id
  }
}

// This is sent from the reservation's form, so `change` is an edit of the reservation, and that's
// what it returns. `seen` is the waiting order that it replaces, which is empty if there's none.
export mutation join(
  user: User,
  edit db: State,
  edit tx: Tx,
  run_id: Text,
  station_id: Text,
  seen: Seen<Order>,
  change: Edit<Order>,
) -> Order {
  // From a screen that's up to date, no order is too large to wait.
  claim every asked: Order {
    if identical(change, Edit.of(order_in(old db, run_id, station_id), asked))
        and identical(seen, Seen.of(waiting_in(old db, run_id, station_id))) {
      succeeds == may_ask(old db, user, old tx.now, run_id, station_id, asked)
        and if succeeds {
          is_reserved_or_waits(old db, db, tx.user_id, run_id, station_id, asked)
        }
    }
  }

  // It only replaces a waiting order that the person has seen.
  claim if succeeds { waiting_in(old db, run_id, station_id) == seen.value }

  claim if succeeds { others_only_get_on(old db, db, run_id, station_id) }
  claim if succeeds { db.loads_follow(old db) }

  space = booking.space_to_fill(db, user, tx.now, run_id, station_id)
  seen.check_unchanged(space.awaited?.order else Order {})
  wanted = change.over(space.held())
  is_reserved = reserve_or_wait(edit db, edit tx, space, wanted)
  if is_reserved { wanted } else { space.held() }
}

export mutation change(
  user: User,
  edit db: State,
  edit tx: Tx,
  run_id: Text,
  station_id: Text,
  change: Edit<Order>,
) -> Order {
  claim every asked: Order {
    if (old db).awaited(run_id, station_id) is some(was)
        and identical(change, Edit.of(was.order, asked)) {
      succeeds == may_ask(old db, user, old tx.now, run_id, station_id, asked)
        and if succeeds {
          is_reserved_or_waits(old db, db, tx.user_id, run_id, station_id, asked)
        }
    }
  }

  // What it replaces is the order that the form began from, or else the very one that was typed.
  spec replaced = waiting_in(old db, run_id, station_id)
  claim every shown: Order {
    every asked: Order {
      if succeeds and identical(change, Edit.of(shown, asked)) {
        replaced == shown or replaced == asked
      }
    }
  }

  claim if succeeds { others_only_get_on(old db, db, run_id, station_id) }
  claim if succeeds { db.loads_follow(old db) }

  space = booking.space_to_fill(db, user, tx.now, run_id, station_id)
  wanted = change.over(still_waiting(space))
  _ = reserve_or_wait(edit db, edit tx, space, wanted)
  wanted
}

export mutation withdraw(
  user: User,
  edit db: State,
  edit tx: Tx,
  run_id: Text,
  station_id: Text,
  seen: Seen<Order>,
) {
  claim if (old db).awaited(run_id, station_id) is some(was)
      and identical(seen, Seen.of(was.order)) {
    succeeds == may_change(old db, user, old tx.now, run_id, station_id)
  }

  // Nobody is left thinking that they've withdrawn an order that has already got on.
  claim if succeeds {
    (old db).awaited(run_id, station_id)?.order == seen.value
      and db.awaited(run_id, station_id) is none
      and db.booked(run_id, station_id) == (old db).booked(run_id, station_id)
      and others_only_get_on(old db, db, run_id, station_id)
  }

  space = booking.space_to_change(db, user, tx.now, run_id, station_id)
  seen.check_unchanged(still_waiting(space))
  db.remove_waiting(run_id, station_id)
}

// Someone who withdraws an order just as it gets on has to be told that they were too late.
fn still_waiting(space: Space) -> Order {
  space.awaited?.order
    else fail calls.invalid("That order is no longer waiting. It has got on, or been withdrawn.")
}

// Returns true if `wanted` fits, and so has been reserved.
fn reserve_or_wait(edit db: State, edit tx: Tx, space: Space, wanted: Order) -> Bool {
  if wanted.load.total() == 0 {
    fail calls.invalid("A waiting order needs at least one crate.")
  }

  if space.would_fit(wanted) {
    db.remove_waiting(space.run_id, space.station_id)
    booking.reserve(edit db, edit tx, space, wanted)
    return true
  }

  ticket = if space.awaited is some(was)
      and wanted.load.chilled <= was.order.load.chilled
      and wanted.load.dry <= was.order.load.dry {
    was.ticket
  } else {
    db.take_ticket()
  }

  db.put_waiting(space.station_id, Reservation {
    run_id: space.run_id,
    order: wanted,
    saved_by: tx.user_id,
    saved_at: tx.now,
    ticket,
  })

  false
}
