// How a waiting order takes the place of its station's reservation.
part of state

// Whether the station is waiting for something that the truck has room for.
pub spec fn State.could_get_on(self, run_id: Str, station_id: Str) -> Bool {
  wanted = @awaited(run_id, station_id)?.order.load else return false
  run = @runs.row(run_id) else return false
  run.has_room_for(@booked(run_id, station_id)?.order.load else Load {}, wanted)
}

// Whether a station's reservation and waiting order are as they were, or else the waiting order has
// become the reservation, exactly as it was.
pub spec fn State.is_same_or_got_on(self, before: State, run_id: Str, station_id: Str) -> Bool {
  if @awaited(run_id, station_id) == before.awaited(run_id, station_id) {
    @booked(run_id, station_id) == before.booked(run_id, station_id)
      and @is_not_emailed(run_id, station_id) == before.is_not_emailed(run_id, station_id)
  } else {
    @awaited(run_id, station_id) is none
      and @booked(run_id, station_id) == before.awaited(run_id, station_id)
      and @is_not_emailed(run_id, station_id)
  }
}

// Whether all that has happened is that some of the run's waiting orders have got on.
pub spec fn State.has_only_let_on(self, before: State, run_id: Str) -> Bool {
  (every key: ReservationKey { @is_same_or_got_on(before, key.0, key.1) })
    and (every key: ReservationKey {
      @waiting.row(key) == before.waiting.row(key)
        or (key.0 == run_id and @reservations.row(key)?.run_id == run_id and @stations.has(key.1))
    })
    and (every id: Text {
      id == run_id or identical(@runs.row(id), before.runs.row(id))
    })
    and before.runs.row(run_id) is some(was)
    and @runs.row(run_id) is some(run)
    and identical(run, Run { ..was, load: run.load })
    and (run.load == was.load or run.details.truck.fits(run.load))
}

// Whether each run's load has changed by just as much as its reservations have.
pub spec fn State.loads_follow(self, before: State) -> Bool {
  @counts_follow(before, :chilled) and @counts_follow(before, :dry)
}

spec fn State.counts_follow(self, before: State, kind: Kind) -> Bool {
  every id: Text {
    @reservations.sum_change(before.reservations, row => if row.run_id == id {
      row.order.load.count(kind)
    } else {
      0
    }) == (@runs.row(id)?.load.count(kind) else 0) - (before.runs.row(id)?.load.count(kind) else 0)
  }
}

// `held` is what the station has on the run meanwhile.
data InLine { station_id: Text, held: Load, wanted: Reservation }

// Whether `line` is the run's waiting list, from the top.
spec fn State.is_line(self, run_id: Str, line: [InLine]) -> Bool {
  (every it in line {
    @awaited(run_id, it.station_id) == it.wanted
      and it.held == (@booked(run_id, it.station_id)?.order.load else Load {})
  })
    and (every id: Text {
      @awaited(run_id, id) is none or line.any(it => it.station_id == id)
    })
    and every i in 0..line.size {
      every j in 0..i {
        line[j].station_id != line[i].station_id and line[j].wanted.ticket <= line[i].wanted.ticket
      }
    }
}

// Puts on the first waiting order that fits, for as long as one does, and lists each as not
// emailed. It returns their stations' ids, so main.stet lets only the code that mails them call it.
pub fn State.let_on(edit self, run_id: Str, now: Moment) -> List<Text> {
  claim if (old self).takes_reservations(run_id, now) {
    @has_only_let_on(old self, run_id) and every id: Text { not @could_get_on(run_id, id) }
  } else {
    identical(self, old self)
  }

  claim every id: Text {
    result.has(id) == (@awaited(run_id, id) != (old self).awaited(run_id, id))
  }

  claim @loads_follow(old self)

  var got_on = List<Text>()
  if not @takes_reservations(run_id, now) { return got_on }

  // An order that swaps one kind for the other can free a row, so each search starts from the top.
  var line = @line_up(run_id)
  loop {
    invariant @is_line(run_id, line) and @has_only_let_on(old self, run_id)
    invariant every id: Text {
      got_on.has(id) == (@awaited(run_id, id) != (old self).awaited(run_id, id))
    }

    invariant @loads_follow(old self)

    run = @runs.get(run_id) else break
    place = first_to_fit(run, line) else break
    next = line.remove(place)
    @put_on(run_id, next)
    got_on.push(next.station_id)
  }

  got_on
}

fn State.line_up(self, run_id: Str) -> List<InLine> {
  claim @is_line(run_id, result)

  @waiting_list(run_id).map(((station_id, wanted)) => InLine {
    station_id,
    held: @reservations.get((run_id, station_id))?.order.load else Load {},
    wanted,
  })
}

fn first_to_fit(run: Run, line: [InLine]) -> Int? {
  claim if result is some(place) {
    0 <= place < line.size and run.has_room_for(line[place].held, line[place].wanted.order.load)
  }

  claim every i in 0..(result else line.size) {
    not run.has_room_for(line[i].held, line[i].wanted.order.load)
  }

  line.find_where(it => run.load_with(it.held, it.wanted.order.load) is not none)
}

fn State.put_on(edit self, run_id: Str, next: InLine) {
  // Nobody jumps the queue: no order that's ahead of this one would fit.
  proved require @awaited(run_id, next.station_id) == next.wanted
  proved require every id: Text {
    not (@awaited(run_id, id) is some(other)
      and other.ticket < next.wanted.ticket
      and @could_get_on(run_id, id))
  }

  key = (Text(run_id), copy next.station_id)
  is_filed = next.wanted.run_id == run_id and (@reservations.get(key)?.run_id else run_id) == run_id
  if not is_filed or not @stations.has(next.station_id) {
    panic("an order is filed under its own run, and its station is in the book")
  }

  run = @runs.get(run_id) else panic("a waiting order's run is in the book")
  load =
    run.load_with(next.held, next.wanted.order.load) else panic("only an order that fits gets on")
  @waiting.remove(key)
  @reservations.put(key, next.wanted)
  @not_emailed.put(key, ())
  @runs.put(run_id, Run { ..run, load })
}
