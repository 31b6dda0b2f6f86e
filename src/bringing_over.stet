// How a called-off run's orders come over to its replacement.
part of state

spec fn refiled(row: Reservation?, run_id: Str) -> Reservation? {
  Reservation { ..try row, run_id }
}

// Gives a run that has only just been posted a copy of each of the old run's reservations and
// waiting orders. They keep their tickets, and so their places in the list.
pub fn State.bring_over(edit self, _: Staff, old_id: Str, new_id: Str) {
  claim every key: ReservationKey {
    if key.0 == new_id {
      @booked(new_id, key.1) == refiled((old self).booked(old_id, key.1), new_id)
        and @awaited(new_id, key.1) == refiled((old self).awaited(old_id, key.1), new_id)
    } else {
      @booked(key.0, key.1) == (old self).booked(key.0, key.1)
        and @awaited(key.0, key.1) == (old self).awaited(key.0, key.1)
    }
  }

  claim @differs_only_in_load(old self, new_id) and @loads_follow(old self)

  if @reservations.count_under(new_id) > 0 or @waiting.count_under(new_id) > 0 {
    panic("a run that's just been posted has no orders")
  }

  @bring_reservations(old_id, new_id)
  @bring_waiting(old_id, new_id)
}

fn State.bring_reservations(edit self, old_id: Str, new_id: Str) {
  keys = @reservations.keys_in(:under(old_id))
  for done, (_, station_id) in keys {
    invariant every key: ReservationKey {
      @reservations.row(key)
        == if key.0 == new_id and keys[..done].has((old_id, key.1)) {
          refiled((old self).booked(old_id, key.1), new_id)
        } else {
          (old self).reservations.row(key)
        }
    }

    invariant every i in 0..done { @stations.has(keys[i].1) }
    invariant @differs_only_in_load(old self, new_id) and @loads_follow(old self)

    row = @row_to_bring(@reservations.get((old_id, station_id)), station_id, new_id)
    run = @runs.get(new_id) else panic("a replacement is posted before its orders come over")
    load = run.details.truck.add(run.load, row.order.load) else panic("the old load fits the truck")
    @reservations.insert((new_id, station_id), row)
    @runs.put(new_id, Run { ..run, load })
  }
}

fn State.bring_waiting(edit self, old_id: Str, new_id: Str) {
  keys = @waiting.keys_in(:under(old_id))
  for done, (_, station_id) in keys {
    invariant every key: ReservationKey {
      @waiting.row(key)
        == if key.0 == new_id and keys[..done].has((old_id, key.1)) {
          refiled((old self).awaited(old_id, key.1), new_id)
        } else {
          (old self).waiting.row(key)
        }
    }

    invariant every i in 0..done { @stations.has(keys[i].1) }

    row = @row_to_bring(@waiting.get((old_id, station_id)), station_id, new_id)
    @waiting.insert((new_id, station_id), row)
  }
}

fn State.row_to_bring(self, row: Reservation?, station_id: Str, run_id: Str) -> Reservation {
  if not @stations.has(station_id) { panic("an order's station is in the book") }
  Reservation { ..(row else never), run_id }
}

spec fn State.differs_only_in_load(self, before: State, run_id: Str) -> Bool {
  (every id: Text {
    id == run_id or identical(@runs.row(id), before.runs.row(id))
  })
    and if before.runs.row(run_id) is some(was) {
      @runs.row(run_id) is some(run)
        and identical(run, Run { ..was, load: run.load })
        and (run.load == was.load or run.details.truck.fits(run.load))
    } else {
      @runs.row(run_id) is none
    }
}
