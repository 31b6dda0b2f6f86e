// The rules about the waiting list.
part of state

// Whether the station's waiting order has just become its reservation, exactly as it was, and
// the station is listed until it's been told.
fn has_got_on(before: State, after: State, key: ReservationKey) -> Bool {
  before.waiting.get(key) is some(wanted)
    and after.reservations.get(key) == wanted
    and not after.waiting.has(key)
    and after.not_emailed.has(key)
}

// Whether an order fits depends on it, on its station's reservation, and on its run.
fn none_that_fits_waits(before: State, after: State, edit tx: Tx) {
  none_would_fit = after.waiting.all_changes(
    before.waiting,
    (key, _, _) => not after.is_overlooked(key, tx.now),
  )
    and after.reservations.all_changes(
      before.reservations,
      (key, _, _) => not after.is_overlooked(key, tx.now),
    )
    and after.runs.all_changes(before.runs, (id, old_run, _) => {
      old_run is none or after.overlooks_nobody(id, tx.now)
    })

  kept = tx.keeps_rule("no order that would fit is left waiting", none_would_fit)
  proved require kept
}

// Whether the station is waiting for something that it could have. This doesn't ask
// getting_on.stet, or a mistake there would change the rule along with the code.
fn State.is_overlooked(self, key: ReservationKey, now: Moment) -> Bool {
  claim if result {
    @takes_reservations(key.0, now) and @could_get_on(key.0, key.1)
  }

  wanted = @waiting.get(key)?.order.load else return false
  held = @reservations.get(key)?.order.load else Load {}
  (truck, load) = @runs.read(key.0, run => (run.details.truck, run.load)) else return false
  others = load.without(held) else return false
  @takes_reservations(key.0, now) and truck.add(others, wanted) is not none
}

fn State.overlooks_nobody(self, run_id: Str, now: Moment) -> Bool {
  claim result or (@takes_reservations(run_id, now) and any id: Text { @could_get_on(run_id, id) })

  @waiting.keys_in(:under(run_id)).all(key => not @is_overlooked(key, now))
}

fn larger_orders_go_to_the_back(before: State, after: State, edit tx: Tx) {
  keeps_place = after.waiting.all_changes(before.waiting, (key, old_row, new_row) => {
    row = new_row else return true
    earlier = if just_replaced(before, after, key.0) is some(old_id) {
      before.waiting.get((old_id, key.1))
    } else {
      old_row
    }

    if earlier is some(was)
        and row.order.load.chilled <= was.order.load.chilled
        and row.order.load.dry <= was.order.load.dry {
      row.ticket == was.ticket
    } else {
      before.last_ticket < row.ticket <= after.last_ticket
    }
  })

  kept = tx.keeps_rule(
    "a waiting order that's new or larger goes to the back, and any other keeps its place",
    keeps_place and after.last_ticket >= before.last_ticket,
  )
  proved require kept
}

fn waiting_orders_have_runs_and_stations(before: State, after: State, edit checks: Checks) {
  is_filed = after.waiting.all_changes(before.waiting, (key, _, row) => {
    row is none or (row?.run_id == key.0 and after.runs.has(key.0) and after.stations.has(key.1))
  })

  runs_stay = after.runs.all_changes(
    before.runs,
    (id, _, _) => after.runs.has(id) or after.waiting.count_under(id) == 0,
  )
  stations_stay = after.stations.all_changes(before.stations, (id, _, _) => {
    after.stations.has(id) or after.waiting.count_by(it => it.station, id) == 0
  })

  kept = checks.keeps_rule(
    "a waiting order's run and station are in the book",
    is_filed and runs_stay and stations_stay,
  )
  proved require kept
}
