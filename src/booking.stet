// What reserving and waiting share: finding a station's space, reserving it, and letting orders on.
import calls
import server/backend { Tx, User }
import ../share/order { Order, explain_misfit }
import ./calendar
import ./roles { Role }
import ./runs
import ./state { Reservation, Run, State }
import ./stations
import ./telling

pub spec fn order_in(db: State, run_id: Str, station_id: Str) -> Order {
  db.booked(run_id, station_id)?.order else Order {}
}

pub spec fn may_change(db: State, user: User, now: Moment, run_id: Str, station_id: Str) -> Bool {
  (user.role >= Role.keeper.rank() or db.homes.row(user.id) == station_id)
    and db.runs.row(run_id) is some(run)
    and run.status is :open
    and run.details.day >= calendar.today(now)
}

pub spec fn has_room(db: State, run_id: Str, was: Order, asked: Order) -> Bool {
  db.runs.row(run_id) is some(run) and run.has_room_for(was.load, asked.load)
}

// Nobody is bumped to make room, not even by a keeper. All that can happen to another station is
// that it gets exactly what it was waiting for.
pub spec fn others_only_get_on(before: State, after: State, run_id: Str, station_id: Str) -> Bool {
  every key: (Text, Text) {
    (key.0 == run_id and key.1 == station_id) or after.is_same_or_got_on(before, key.0, key.1)
  }
}

// What one station has on a run, and is waiting for. Like the run, that's as the change found it.
pub type Space {
  pub readonly run_id: Text,
  pub readonly station_id: Text,
  pub readonly run: Run,
  pub readonly reserved: Reservation?,
  pub readonly awaited: Reservation?,
}

pub fn Space.held(self) -> Order { @reserved?.order else Order {} }

pub fn Space.would_fit(self, wanted: Order) -> Bool {
  @run.load_with(@held().load, wanted.load) is not none
}

// Refuses unless the user may act for the station, and the run takes reservations.
pub fn space_to_change(db: State, user: User, now: Moment, run_id: Str, station_id: Str) -> Space {
  reserved = db.reservation_to_change(user, run_id, station_id)
  run = runs.find(db, run_id)
  if runs.stage(run, now).refusal() is some(why) { fail calls.invalid(why) }
  Space { run_id, station_id, run, reserved, awaited: db.waiting_order(user, run_id, station_id) }
}

// The same for a change that saves an order, whose station also has to be in the book.
pub fn space_to_fill(db: State, user: User, now: Moment, run_id: Str, station_id: Str) -> Space {
  space = space_to_change(db, user, now, run_id, station_id)
  _ = stations.find(db, station_id)
  space
}

// Saves `wanted` in place of what the station holds, or refuses it and says what would fit.
pub fn reserve(edit db: State, edit tx: Tx, space: Space, wanted: Order) {
  (run, held) = (space.run, space.held().load)
  load = run.load_with(held, wanted.load)
    else fail calls.invalid(explain_misfit(run.details.truck, run.load_besides(held), wanted.load))

  db.put_reservation(space.station_id, Reservation {
    run_id: space.run_id,
    order: wanted,
    saved_by: tx.user_id,
    saved_at: tx.now,
    ticket: space.reserved?.ticket else 0,
  })

  db.runs.put(space.run_id, Run { ..run, load })
  let_on_and_tell(edit db, edit tx, space.run_id)
}

// Call this at the end of any change that may have made room.
pub fn let_on_and_tell(edit db: State, edit tx: Tx, run_id: Str) {
  // The people of just the stations that get on are told.
  claim before telling.tell_got_on(after, _, about, station_ids) {
    about == run_id and every id: Text {
      station_ids.has(id) == (after.awaited(run_id, id) != (old db).awaited(run_id, id))
    }
  }

  claim telling.tell_got_on called

  got_on = db.let_on(run_id, tx.now)
  telling.tell_got_on(db, edit tx, run_id, got_on)
}
