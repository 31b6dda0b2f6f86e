// The rules that every change has to follow, whichever mutation made it. If one is broken, nothing
// is saved. Each `proved require` has `stet prove` show that no mutation can break the rule.
part of state

pub State is saved_state.Stored {
  keeps_members = true
  keeps_jobs = true
  staff_role = Role.keeper.rank()  // The lowest rank for an export that takes `Staff`.

  fn rules(before: State, after: State, edit tx: saved_state.Tx) {
    State { names, stations, homes, runs, reservations, not_emailed, waiting, last_ticket } = after
    by_keeper = tx.role >= Role.keeper.rank()

    only_own_name = names.all_changes(before.names, (member_id, _, _) => member_id == tx.user_id)
    tx.guard_rule("only a keeper can set someone else's name", only_own_name or by_keeper)

    keeper_lists_stations = stations.all_changes(before.stations, (_, _, _) => by_keeper)
    kept_stations =
      tx.keeps_rule("only a keeper changes the list of stations", keeper_lists_stations)
    proved require kept_stations

    keeper_links_people = homes.all_changes(before.homes, (_, _, _) => by_keeper)
    kept_homes = tx.keeps_rule("only a keeper links people to stations", keeper_links_people)
    proved require kept_homes

    // A reservation changes its run's load, and nothing else about it.
    keeper_posts = runs.all_changes(before.runs, (_, old_run, new_run) => {
      by_keeper
        or (old_run is some(was) and new_run is some(run) and run == Run { ..was, load: run.load })
    })

    kept_runs = tx.keeps_rule("only a keeper posts or changes a run", keeper_posts)
    proved require kept_runs

    is_own = reservations.all_changes(before.reservations, (key, _, _) => {
      by_keeper or before.homes.get(tx.user_id) == key.1 or has_got_on(before, after, key)
    })

    kept_own = tx.keeps_rule("only its own people or a keeper reserve for a station", is_own)
    proved require kept_own

    is_own_wait = waiting.all_changes(before.waiting, (key, _, _) => {
      by_keeper or before.homes.get(tx.user_id) == key.1 or has_got_on(before, after, key)
    })

    kept_own_wait = tx.keeps_rule("only its own people or a keeper wait for a station", is_own_wait)
    proved require kept_own_wait

    is_in_time = reservations.all_changes(before.reservations, (key, _, _) => {
      may_change_now(before, after, key, tx.now)
    })

    kept_in_time = tx.keeps_rule("reservations only change while their run is open", is_in_time)
    proved require kept_in_time

    waits_in_time = waiting.all_changes(before.waiting, (key, _, _) => {
      may_change_now(before, after, key, tx.now)
    })

    kept_frozen = tx.keeps_rule("a waiting list only changes while its run is open", waits_in_time)
    proved require kept_frozen

    // Whether an order fits depends on it, on its station's reservation, and on its run.
    none_would_fit = waiting.all_changes(
      before.waiting,
      (key, _, _) => not after.is_overlooked(key, tx.now),
    )
      and reservations.all_changes(
        before.reservations,
        (key, _, _) => not after.is_overlooked(key, tx.now),
      )
      and runs.all_changes(before.runs, (id, old_run, _) => {
        old_run is none or after.overlooks_nobody(id, tx.now)
      })

    kept_moving = tx.keeps_rule("no order that would fit is left waiting", none_would_fit)
    proved require kept_moving

    keeps_place = waiting.all_changes(before.waiting, (key, old_row, new_row) => {
      row = new_row else return true
      earlier = if just_replaced(before, after, key.0) is some(old_id) {
        before.waiting.get((old_id, key.1))
      } else {
        old_row
      }

      if earlier is some(was)
          and row.order.load.chilled <= was.order.load.chilled
          and row.order.load.dry <= was.order.load.dry {
        row.ticket == was.ticket
      } else {
        before.last_ticket < row.ticket <= last_ticket
      }
    })

    kept_place = tx.keeps_rule(
      "a waiting order that's new or larger goes to the back, and any other keeps its place",
      keeps_place and last_ticket >= before.last_ticket,
    )
    proved require kept_place

    is_final = runs.all_changes(
      before.runs,
      (_, old_run, new_run) => stays_final(old_run else return true, new_run),
    )
    kept_final = tx.keeps_rule("closing a run or calling it off is final", is_final)
    proved require kept_final

    labels_stay = runs.all_changes(before.runs, (_, old_run, new_run) => {
      run = new_run else return true
      was = old_run else return run.labels.is_empty()
      run.labels == was.labels or (was.status is :open and run.status is :closed)
    })

    kept_labels = tx.keeps_rule("only closing a run sets its stations' labels", labels_stay)
    proved require kept_labels

    replaces_called_off = runs.all_changes(before.runs, (_, old_run, new_run) => {
      run = new_run else return true
      if old_run is some(was) { return run.replaces == was.replaces }
      old_id = run.replaces else return true
      before.runs.read(old_id, it => it.status is :called_off(_)) == true
    })

    kept_link =
      tx.keeps_rule("only a new run replaces another, which is called off", replaces_called_off)
    proved require kept_link

    all_came_over = runs.all_changes(before.runs, (id, _, _) => {
      old_id = just_replaced(before, after, id) else return true
      have_all_come_over(before, after, old_id, id)
    })

    kept_orders = tx.keeps_rule("a replacement has just the old run's orders", all_came_over)
    proved require kept_orders

    is_to_come =
      runs.all_new_values(before.runs, run => run.details.day, day => day >= calendar.today(tx.now))
    kept_to_come = tx.keeps_rule("a run isn't given a day that has passed", is_to_come)
    proved require kept_to_come

    all_are_listed = runs.all_changes(before.runs, (id, old_run, new_run) => {
      run = new_run else return true
      if old_run is some(was) {
        if not is_news(was, run) { return run.news_number == was.news_number }
        if run.news_number <= was.news_number { return false }
      } else if run.replaces is none {
        return true
      }

      after.are_all_not_emailed(id)
    })

    kept_listed =
      tx.keeps_rule("a move, a call-off or a replacement lists each station afresh", all_are_listed)
    proved require kept_listed

    // `get` would copy the run, with all its labels, for each station.
    only_news_lists = not_emailed.all_changes(before.not_emailed, (key, _, row) => {
      row is none
        or runs.read(key.0, it => it.news_number) != before.runs.read(key.0, it => it.news_number)
        or has_got_on(before, after, key)
    })

    kept_unlisted = tx.keeps_rule(
      "only a move, a call-off, a replacement or getting on lists a station",
      only_news_lists,
    )
    proved require kept_unlisted

    // The mail queue makes its changes as nobody.
    stays_listed = not_emailed.all_changes(before.not_emailed, (key, _, row) => {
      row is not none or not reservations.has(key) or tx.user_id == ""
    })

    kept_on_list = tx.keeps_rule("no user unlists a station that keeps its space", stays_listed)
    proved require kept_on_list
  }

  // These are also tested on the rows that a new release starts with.
  fn invariants(before: State, after: State, edit checks: saved_state.Checks) {
    State { stations, homes, runs, reservations, not_emailed, waiting, .. } = after

    all_fit = runs.all_new_values(
      before.runs,
      run => (run.details.truck, run.load),
      ((truck, load)) => truck.fits(load),
    )
    kept_fit = checks.keeps_rule("a run's load fits its truck", all_fit)
    proved require kept_fit

    proof following_adds_up(before, after, :chilled)
    proof following_adds_up(before, after, :dry)
    adds_up = load_adds_up(before, after, :chilled) and load_adds_up(before, after, :dry)
    kept_sum = checks.keeps_rule("a run's load is the sum of its reservations", adds_up)
    proved require kept_sum

    is_filed = reservations.all_changes(before.reservations, (key, _, row) => {
      row is none or row?.run_id == key.0
    })

    kept_filed = checks.keeps_rule("a reservation is filed under its own run", is_filed)
    proved require kept_filed

    has_station = reservations.all_changes(
      before.reservations,
      (key, _, row) => row is none or stations.has(key.1),
    )
    none_stranded = stations.all_changes(before.stations, (id, _, _) => {
      stations.has(id) or reservations.count_by(it => it.station, id) == 0
    })

    kept_station =
      checks.keeps_rule("a reservation's station is in the book", has_station and none_stranded)
    proved require kept_station

    is_placed = waiting.all_changes(before.waiting, (key, _, row) => {
      row is none or (row?.run_id == key.0 and runs.has(key.0) and stations.has(key.1))
    })

    runs_stay =
      runs.all_changes(before.runs, (id, _, _) => runs.has(id) or waiting.count_under(id) == 0)
    stations_stay = stations.all_changes(before.stations, (id, _, _) => {
      stations.has(id) or waiting.count_by(it => it.station, id) == 0
    })

    kept_placed = checks.keeps_rule(
      "a waiting order's run and station are in the book",
      is_placed and runs_stay and stations_stay,
    )
    proved require kept_placed

    has_home = homes.all_new_values(before.homes, id => id, id => stations.has(id))
    none_homeless = stations.all_changes(before.stations, (id, _, _) => {
      stations.has(id) or homes.count_by(it => it.station, id) == 0
    })

    kept_home = checks.keeps_rule("a person's station is in the book", has_home and none_homeless)
    proved require kept_home

    just_one = runs.all_changes(before.runs, (id, old_run, new_run) => {
      old_id = new_run?.replaces else return true
      old_run?.replaces == old_id
        or runs.all_with_key(it => it.replaces, old_id).keys().all(other => other == id)
    })

    kept_one = checks.keeps_rule("a run never has two replacements", just_one)
    proved require kept_one

    has_space = not_emailed.all_changes(
      before.not_emailed,
      (key, _, row) => row is none or reservations.has(key),
    )
    none_left_behind = reservations.all_changes(
      before.reservations,
      (key, _, row) => row is not none or not not_emailed.has(key),
    )

    kept_space = checks.keeps_rule("a listed station has space", has_space and none_left_behind)
    proved require kept_space

    // Once a run is closed, `rules` keeps both its loading order and its reservations as they are.
    all_are_loaded = runs.all_changes(before.runs, (id, old_run, new_run) => {
      run = new_run else return true
      run.status is not :closed
        or old_run?.status == Status.closed
        or after.has_just_these(id, run.loading_order)
    })

    kept_order = checks.keeps_rule(
      "a closed run's loading order has each station that reserved, once",
      all_are_loaded,
    )
    proved require kept_order
  }
}

pub spec fn State.is_complete_order(self, run_id: Str, station_ids: [Text]) -> Bool {
  station_ids.all_distinct(id => id)
    and every id: Text { station_ids.has(id) == (@booked(run_id, id) is not none) }
}

fn State.has_just_these(self, run_id: Str, station_ids: [Text]) -> Bool {
  claim result == @is_complete_order(run_id, station_ids)

  (every i, id in station_ids { not station_ids[..i].has(id) })
    and station_ids.all(id => @reservations.has((run_id, id)))
    and @reservations.keys_in(:under(run_id)).all(key => station_ids.has(key.1))
}

fn State.are_all_not_emailed(self, run_id: Str) -> Bool {
  claim result == every id: Text { @booked(run_id, id) is none or @is_not_emailed(run_id, id) }

  @reservations.keys_in(:under(run_id)).all(key => @not_emailed.has(key))
}

fn State.takes_reservations(self, run_id: Str, now: Moment) -> Bool {
  @runs.read(run_id, run => run.status is :open and run.details.day >= calendar.today(now)) == true
}

// Whether the station's waiting order has just become its reservation, exactly as it was, and
// the station is listed until it's been told.
fn has_got_on(before: State, after: State, key: ReservationKey) -> Bool {
  before.waiting.get(key) is some(wanted)
    and after.reservations.get(key) == wanted
    and not after.waiting.has(key)
    and after.not_emailed.has(key)
}

// If this change has posted the run as a replacement, the id of the run that it replaces.
fn just_replaced(before: State, after: State, run_id: Str) -> Text? {
  if before.runs.has(run_id) { return none }
  try after.runs.read(run_id, run => run.replaces)
}

// Whether the station has on the new run exactly what it had on the old one, down to who saved it
// and its ticket, except that its waiting order may have got on.
pub fn has_come_over(
  before: State,
  after: State,
  old_id: Str,
  new_id: Str,
  station_id: Str,
) -> Bool {
  held =
    before.reservations.get((old_id, station_id)).map(it => Reservation { ..it, run_id: new_id })
  wanted = before.waiting.get((old_id, station_id)).map(it => Reservation { ..it, run_id: new_id })
  now_held = after.reservations.get((new_id, station_id))
  now_wanted = after.waiting.get((new_id, station_id))
  if wanted is not none and now_wanted is none { return now_held == wanted }
  now_held == held and now_wanted == wanted
}

fn have_all_come_over(before: State, after: State, old_id: Str, new_id: Str) -> Bool {
  claim result == every id: Text { has_come_over(before, after, old_id, new_id, id) }

  keys = before.reservations.keys_in(:under(old_id))
    + before.waiting.keys_in(:under(old_id))
    + after.reservations.keys_in(:under(new_id))
    + after.waiting.keys_in(:under(new_id))
  keys.all(key => has_come_over(before, after, old_id, new_id, key.1))
}

// An order may also get on in the very change that gives its run a new day, or come over in the one
// that posts it as a replacement.
fn may_change_now(before: State, after: State, key: ReservationKey, now: Moment) -> Bool {
  before.takes_reservations(key.0, now)
    or (after.takes_reservations(key.0, now)
      and (has_got_on(before, after, key) or just_replaced(before, after, key.0) is not none))
}

// Whether the station is waiting for something that it could have. This doesn't ask
// getting_on.stet, or a mistake there would change the rule along with the code.
fn State.is_overlooked(self, key: ReservationKey, now: Moment) -> Bool {
  claim if result {
    @takes_reservations(key.0, now) and @could_get_on(key.0, key.1)
  }

  wanted = @waiting.get(key)?.order.load else return false
  held = @reservations.get(key)?.order.load else Load {}
  (truck, load) = @runs.read(key.0, run => (run.details.truck, run.load)) else return false
  others = load.without(held) else return false
  @takes_reservations(key.0, now) and truck.add(others, wanted) is not none
}

fn State.overlooks_nobody(self, run_id: Str, now: Moment) -> Bool {
  claim result or (@takes_reservations(run_id, now) and any id: Text { @could_get_on(run_id, id) })

  @waiting.keys_in(:under(run_id)).all(key => not @is_overlooked(key, now))
}

// Whether the run has just been moved to another day or called off.
fn is_news(was: Run, now: Run) -> Bool {
  now.details.day != was.details.day
    or (now.status is :called_off(_) and was.status is not :called_off(_))
}

fn stays_final(was: Run, now: Run?) -> Bool {
  match was.status {
    :open => true
    :closed => now is some(run)
      and run.status is not :open
      and run.details.truck == was.details.truck
      and run.load == was.load
      and run.loading_order == was.loading_order
    :called_off(_) => now == was
  }
}

inline fn load_adds_up(before: State, after: State, kind: Kind) -> Bool {
  after.reservations.totals_match(
    before.reservations,
    key: row => row.run_id,
    amount: row => row.order.load.count(kind),
    totals: after.runs,
    totals_before: before.runs,
    total: run => run.load.count(kind),
  )
}

// A proof can carry `counts_follow` through a loop, which it can't do with `totals_match`.
proof fn following_adds_up(before: State, after: State, kind: Kind) {
  claim if after.counts_follow(before, kind) { load_adds_up(before, after, kind) }
}
