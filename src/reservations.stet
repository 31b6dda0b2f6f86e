// Making, changing and giving up a station's reservation on a run.
import calls { Edit, Seen }
import server/backend { Tx, User }
import ../share/order { Order }
import ../share/sheet { SavedOrder }
import ./booking { has_room, may_change, order_in, others_only_get_on }
import ./state { Reservation, Run, State }

// A new reservation is an edit of the empty order. So if two of a station's people both make one,
// the second is shown the first's, and doesn't overwrite it.
export mutation save(
  user: User,
  edit db: State,
  edit tx: Tx,
  run_id: Text,
  station_id: Text,
  change: Edit<Order>,
) -> Order {
  // The rules would all hold if every order were refused, or if some other order were saved. So
  // this says exactly when one is taken, from a screen that's up to date.
  spec was = order_in(old db, run_id, station_id)
  claim every asked: Order {
    if identical(change, Edit.of(was, asked)) {
      succeeds
          == (may_change(old db, user, old tx.now, run_id, station_id)
            and (old db).stations.row(station_id) is not none
            and asked.load.chilled + asked.load.dry > 0
            and has_room(old db, run_id, was, asked))
        and if succeeds { result == asked }
    }
  }

  claim if succeeds { others_only_get_on(old db, db, run_id, station_id) }
  claim if succeeds { db.loads_follow(old db) }

  // The station goes on waiting, unless an order that this lets on makes room for its own.
  spec awaited = (old db).awaited(run_id, station_id)
  spec ticket = (old db).booked(run_id, station_id)?.ticket else 0
  claim if succeeds {
    db.booked(run_id, station_id)
      == if db.awaited(run_id, station_id) == awaited {
        some(Reservation { run_id, order: result, saved_by: tx.user_id, saved_at: tx.now, ticket })
      } else {
        awaited
      }
  }

  space = booking.space_to_fill(db, user, tx.now, run_id, station_id)
  wanted = change.over(space.held())
  if wanted.load.total() == 0 {
    fail calls.invalid("A reservation needs at least one crate.")
  }

  booking.reserve(edit db, edit tx, space, wanted)
  wanted
}

// This withdraws the station's waiting order too, which `seen_waiting` is, or none if it had none.
export mutation give_up(
  user: User,
  edit db: State,
  edit tx: Tx,
  run_id: Text,
  station_id: Text,
  seen: Seen<Order>,
  seen_waiting: Seen<SavedOrder?>,
) {
  spec awaited = (old db).awaited(run_id, station_id)
  spec has_seen_waiting = awaited?.order == seen_waiting.value?.order
    and awaited?.saved_at == seen_waiting.value?.saved_at

  // Nobody removes a waiting order that they haven't seen.
  claim if succeeds { has_seen_waiting }

  claim if identical(seen, Seen.of(order_in(old db, run_id, station_id)))
      and identical(seen_waiting, Seen.of(seen_waiting.value))
      and has_seen_waiting {
    succeeds == may_change(old db, user, old tx.now, run_id, station_id)
  }

  claim if succeeds {
    db.booked(run_id, station_id) is none and others_only_get_on(old db, db, run_id, station_id)
  }

  claim if succeeds and (old db).booked(run_id, station_id) is not none {
    db.awaited(run_id, station_id) is none
  }

  claim if succeeds { db.loads_follow(old db) }

  space = booking.space_to_change(db, user, tx.now, run_id, station_id)
  seen_waiting.check_unchanged(
    space.awaited.map(it => it.saved_order()),
    message: "This station's waiting order has changed since you looked. Check it, and try again.",
  )

  // If someone else has just given the space up, the person has what they asked for, so they aren't
  // refused. A waiting order is only withdrawn along with a reservation, so any here stays.
  held = space.reserved?.order else return

  seen.check_unchanged(held)
  db.remove_reservation(run_id, station_id)
  db.remove_waiting(run_id, station_id)
  db.runs.put(run_id, Run { ..space.run, load: space.run.load_besides(held.load) })
  booking.let_on_and_tell(edit db, edit tx, run_id)
}
