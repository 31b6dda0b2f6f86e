// Making, changing and giving up a station's reservation on a run.
import calls { Edit, Seen }
import server/backend { Tx, User }
import ../share/order { Order, explain_misfit }
import ./calendar
import ./roles { Role }
import ./runs
import ./state { Reservation, Run, State }
import ./stations
import ./waiting

pub spec fn order_in(db: State, run_id: Str, station_id: Str) -> Order {
  db.booked(run_id, station_id)?.order else Order {}
}

pub spec fn may_change(db: State, user: User, now: Moment, run_id: Str, station_id: Str) -> Bool {
  (user.role >= Role.keeper.rank() or db.homes.row(user.id) == station_id)
    and db.runs.row(run_id) is some(run)
    and run.status is :open
    and run.details.day >= calendar.today(now)
}

pub spec fn has_room(db: State, run_id: Str, was: Order, asked: Order) -> Bool {
  db.runs.row(run_id) is some(run) and run.has_room_for(was.load, asked.load)
}

// Nobody is bumped to make room, not even by a keeper. All that can happen to another station is
// that it gets exactly what it was waiting for.
pub spec fn others_only_get_on(before: State, after: State, run_id: Str, station_id: Str) -> Bool {
  every key: (Text, Text) {
    (key.0 == run_id and key.1 == station_id) or after.is_same_or_got_on(before, key.0, key.1)
  }
}

// A new reservation is an edit of the empty order. So if two of a station's people both make one,
// the second is shown the first's, and doesn't overwrite it.
export mutation save(
  user: User,
  edit db: State,
  edit tx: Tx,
  run_id: Text,
  station_id: Text,
  change: Edit<Order>,
) -> Order {
  // The rules would all hold if every order were refused, or if some other order were saved. So
  // this says exactly when one is taken, from a screen that's up to date.
  spec was = order_in(old db, run_id, station_id)
  claim every asked: Order {
    if identical(change, Edit.of(was, asked)) {
      succeeds
          == (may_change(old db, user, old tx.now, run_id, station_id)
            and (old db).stations.row(station_id) is not none
            and asked.load.chilled + asked.load.dry > 0
            and has_room(old db, run_id, was, asked))
        and if succeeds { result == asked }
    }
  }

  claim if succeeds { others_only_get_on(old db, db, run_id, station_id) }
  claim if succeeds { db.loads_follow(old db) }

  // The station goes on waiting, unless an order that this lets on makes room for its own.
  spec awaited = (old db).awaited(run_id, station_id)
  spec ticket = (old db).booked(run_id, station_id)?.ticket else 0
  claim if succeeds {
    db.booked(run_id, station_id)
      == if db.awaited(run_id, station_id) == awaited {
        some(Reservation { run_id, order: result, saved_by: tx.user_id, saved_at: tx.now, ticket })
      } else {
        awaited
      }
  }

  saved = db.order_to_change(user, run_id, station_id)
  run = open_run(db, run_id, tx.now)
  _ = stations.find(db, station_id)

  wanted = change.over(saved)
  if wanted.load.total() == 0 {
    fail calls.invalid("A reservation needs at least one crate.")
  }

  load = run.load_with(saved.load, wanted.load) else fail calls.invalid(
    explain_misfit(run.details.truck, run.load_besides(saved.load), wanted.load)
  )
  reserve(edit db, edit tx, user, run_id, station_id, wanted, Run { ..run, load })
  wanted
}

// With the time, an order that's been withdrawn and made again isn't taken for the one before it.
pub data SavedOrder { order: Order, saved_at: Moment }

// This withdraws the station's waiting order too, which `seen_waiting` is, or none if it had none.
export mutation give_up(
  user: User,
  edit db: State,
  edit tx: Tx,
  run_id: Text,
  station_id: Text,
  seen: Seen<Order>,
  seen_waiting: Seen<SavedOrder?>,
) {
  spec awaited = (old db).awaited(run_id, station_id)
  spec has_seen_waiting = awaited?.order == seen_waiting.value?.order
    and awaited?.saved_at == seen_waiting.value?.saved_at

  // Nobody removes a waiting order that they haven't seen.
  claim if succeeds { has_seen_waiting }

  claim if identical(seen, Seen.of(order_in(old db, run_id, station_id)))
      and identical(seen_waiting, Seen.of(seen_waiting.value))
      and has_seen_waiting {
    succeeds == may_change(old db, user, old tx.now, run_id, station_id)
  }

  claim if succeeds {
    db.booked(run_id, station_id) is none and others_only_get_on(old db, db, run_id, station_id)
  }

  claim if succeeds and (old db).booked(run_id, station_id) is not none {
    db.awaited(run_id, station_id) is none
  }

  claim if succeeds { db.loads_follow(old db) }

  saved = db.order_to_change(user, run_id, station_id)
  run = open_run(db, run_id, tx.now)
  seen_waiting.check_unchanged(
    db.waiting_order(user, run_id, station_id)
      .map(it => SavedOrder { order: it.order, saved_at: it.saved_at }),
    message: "This station's waiting order has changed since you looked. Check it, and try again.",
  )

  if saved.load.total() == 0 { return }

  seen.check_unchanged(saved)
  db.remove_reservation(run_id, station_id)
  db.remove_waiting(run_id, station_id)
  db.runs.put(run_id, Run { ..run, load: run.load_besides(saved.load) })
  waiting.let_on(edit db, edit tx, run_id)
}

pub fn open_run(db: State, id: Str, now: Moment) -> Run {
  run = runs.find(db, id)
  if runs.stage(run, now).refusal() is some(why) { fail calls.invalid(why) }
  run
}

// Saves an order that fits, which may make room for others. `run` already has it in its load.
pub fn reserve(
  edit db: State,
  edit tx: Tx,
  user: User,
  run_id: Str,
  station_id: Str,
  wanted: Order,
  run: Run,
) {
  ticket = db.reservation(user, run_id, station_id)?.ticket else 0
  reservation = Reservation {
    run_id,
    order: wanted,
    saved_by: tx.user_id,
    saved_at: tx.now,
    ticket,
  }

  db.put_reservation(station_id, reservation)
  db.runs.put(run_id, run)
  waiting.let_on(edit db, edit tx, run_id)
}
