// The rules about a run that's closed, called off or past its day.
part of state

fn reservations_freeze(before: State, after: State, edit tx: Tx) {
  is_in_time = after.reservations.all_changes(before.reservations, (key, _, _) => {
    may_change_now(before, after, key, tx.now)
  })

  kept = tx.keeps_rule("reservations only change while their run is open", is_in_time)
  proved require kept
}

fn waiting_orders_freeze(before: State, after: State, edit tx: Tx) {
  waits_in_time = after.waiting.all_changes(before.waiting, (key, _, _) => {
    may_change_now(before, after, key, tx.now)
  })

  kept = tx.keeps_rule("a waiting list only changes while its run is open", waits_in_time)
  proved require kept
}

// An order may also get on in the very change that gives its run a new day, or come over in the one
// that posts it as a replacement.
fn may_change_now(before: State, after: State, key: ReservationKey, now: Moment) -> Bool {
  before.takes_reservations(key.0, now)
    or (after.takes_reservations(key.0, now)
      and (has_got_on(before, after, key) or just_replaced(before, after, key.0) is not none))
}

fn State.takes_reservations(self, run_id: Str, now: Moment) -> Bool {
  @runs.read(run_id, run => run.status is :open and run.details.day >= calendar.today(now)) == true
}

fn no_run_gets_a_past_day(before: State, after: State, edit tx: Tx) {
  is_to_come = after.runs.all_new_values(
    before.runs,
    run => run.details.day,
    day => day >= calendar.today(tx.now),
  )
  kept = tx.keeps_rule("a run isn't given a day that has passed", is_to_come)
  proved require kept
}

fn closing_is_final(before: State, after: State, edit tx: Tx) {
  is_final = after.runs.all_changes(
    before.runs,
    (_, old_run, new_run) => stays_final(old_run else return true, new_run),
  )
  kept = tx.keeps_rule("closing a run or calling it off is final", is_final)
  proved require kept
}

fn stays_final(was: Run, now: Run?) -> Bool {
  match was.status {
    :open => true
    :closed => now is some(run)
      and run.status is not :open
      and run.details.truck == was.details.truck
      and run.load == was.load
      and run.loading_order == was.loading_order
    :called_off(_) => now == was
  }
}

fn only_closing_sets_labels(before: State, after: State, edit tx: Tx) {
  labels_stay = after.runs.all_changes(before.runs, (_, old_run, new_run) => {
    run = new_run else return true
    was = old_run else return run.labels.is_empty()
    run.labels == was.labels or (was.status is :open and run.status is :closed)
  })

  kept = tx.keeps_rule("only closing a run sets its stations' labels", labels_stay)
  proved require kept
}

// Once a run is closed, `rules` keeps both its loading order and its reservations as they are.
fn loading_orders_are_complete(before: State, after: State, edit checks: Checks) {
  all_are_loaded = after.runs.all_changes(before.runs, (id, old_run, new_run) => {
    run = new_run else return true
    run.status is not :closed
      or old_run?.status == Status.closed
      or after.has_just_these(id, run.loading_order)
  })

  kept = checks.keeps_rule(
    "a closed run's loading order has each station that reserved, once",
    all_are_loaded,
  )
  proved require kept
}

pub spec fn State.is_complete_order(self, run_id: Str, station_ids: [Text]) -> Bool {
  station_ids.all_distinct(id => id)
    and every id: Text { station_ids.has(id) == (@booked(run_id, id) is not none) }
}

fn State.has_just_these(self, run_id: Str, station_ids: [Text]) -> Bool {
  claim result == @is_complete_order(run_id, station_ids)

  (every i, id in station_ids { not station_ids[..i].has(id) })
    and station_ids.all(id => @reservations.has((run_id, id)))
    and @reservations.keys_in(:under(run_id)).all(key => station_ids.has(key.1))
}
