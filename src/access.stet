// Who may see and do what. An export that takes `Staff` is only for keepers, and every other test
// of who the user is goes here. The reservations, the waiting orders and the list of who hasn't
// been emailed are private to this module, so these functions are the only way to them.
part of state

pub fn is_keeper(user: User) -> Bool { user.role >= Role.keeper.rank() }
pub fn is_admin(user: User) -> Bool { user.role >= Role.admin.rank() }

pub fn State.home_of(self, user: User) -> Text? { @homes.get(user.id) }

fn State.may_act_for(self, user: User, station_id: Str) -> Bool {
  is_keeper(user) or @home_of(user) == station_id
}

// What's in the book, whoever is asking. Only a claim can call this.
pub spec fn State.booked(self, run_id: Str, station_id: Str) -> Reservation? {
  @reservations.row((run_id, station_id))
}

// Returns none if there's no such reservation, or if the user may not see it.
pub fn State.reservation(self, user: User, run_id: Str, station_id: Str) -> Reservation? {
  claim if user.role >= Role.keeper.rank() or @homes.get(user.id) == station_id {
    result == @reservations.get((run_id, station_id))
  } else {
    result is none
  }

  if @may_act_for(user, station_id) { @reservations.get((run_id, station_id)) } else { none }
}

// Those of a run's reservations that the user may see, by station id.
pub fn State.reservations_on(self, user: User, run_id: Str) -> Map<Text, Reservation> {
  claim every id: Text {
    if user.role >= Role.keeper.rank() or @homes.row(user.id) == id {
      result.get(id) == @booked(run_id, id)
    } else {
      not result.has(id)
    }
  }

  claim if not is_keeper(user) { identical(result, @own_reservation_on(user, run_id)) }

  if not is_keeper(user) { return @own_reservation_on(user, run_id) }

  var found = Map<Text, Reservation>()
  keys = @reservations.keys_in(:under(run_id))
  for done, (_, station_id) in keys {
    invariant every id: Text {
      found.get(id)
        == if keys[..done].has((run_id, id)) { @reservation(user, run_id, id) } else { none }
    }

    found[station_id] = @reservation(user, run_id, station_id) else continue
  }

  found
}

// This reads no other station's row, which is what privacy.stet's proof rests on.
fn State.own_reservation_on(self, user: User, run_id: Str) -> Map<Text, Reservation> {
  var found = Map<Text, Reservation>()
  if @home_of(user) is some(home) and @reservation(user, run_id, home) is some(own) {
    found[home] = own
  }

  found
}

// This refuses before it looks, so that nobody can learn which other stations have reserved.
pub fn State.order_to_change(self, user: User, run_id: Str, station_id: Str) -> Order {
  if not @may_act_for(user, station_id) {
    fail calls.forbidden("You can only reserve for a station that the keeper has linked you to.")
  }

  saved = @reservation(user, run_id, station_id) else return Order {}
  if saved.run_id != run_id { panic("a reservation is filed under its own run") }
  saved.order
}

// What this person's station has reserved on the run. That's a secret from anyone but them, so
// main.stet lets only their mail ask.
pub fn State.counted_on_by(self, user_id: Str, run_id: Str) -> Reservation? {
  @reservations.get((run_id, try @homes.get(user_id)))
}

pub fn State.has_reservations(self, _: Staff, station_id: Str) -> Bool {
  @reservations.count_by(it => it.station, station_id) > 0
}

// Writing needs no test here, since the rules refuse a change by the wrong person.
pub fn State.put_reservation(edit self, station_id: Str, reservation: Reservation) {
  @reservations.put((reservation.run_id, station_id), reservation)
}

pub fn State.remove_reservation(edit self, run_id: Str, station_id: Str) {
  @reservations.remove((run_id, station_id))
  @not_emailed.remove((run_id, station_id))
}

// What the station is waiting for, whoever is asking. Only a claim can call this.
pub spec fn State.awaited(self, run_id: Str, station_id: Str) -> Reservation? {
  @waiting.row((run_id, station_id))
}

// Returns none if the station isn't waiting, or if the user may not know.
pub fn State.waiting_order(self, user: User, run_id: Str, station_id: Str) -> Reservation? {
  claim if user.role >= Role.keeper.rank() or @homes.get(user.id) == station_id {
    result == @waiting.get((run_id, station_id))
  } else {
    result is none
  }

  if @may_act_for(user, station_id) { @waiting.get((run_id, station_id)) } else { none }
}

// Those of a run's waiting orders that the user may see, with their stations' ids, from the top.
pub fn State.waiting_on(self, user: User, run_id: Str) -> List<(Text, Reservation)> {
  claim every (id, row) in result { @waiting_order(user, run_id, id) == row }
  claim every id: Text {
    @waiting_order(user, run_id, id) is none or result.any(it => it.0 == id)
  }

  claim result.all_distinct(it => it.0)
  claim every i in 1..result.size { result[i - 1].1.ticket <= result[i].1.ticket }
  claim if not is_keeper(user) { identical(result, @own_waiting_on(user, run_id)) }

  if is_keeper(user) { return @waiting_list(run_id) }
  @own_waiting_on(user, run_id)
}

// Like own_reservation_on, this reads no other station's row.
fn State.own_waiting_on(self, user: User, run_id: Str) -> List<(Text, Reservation)> {
  home = @home_of(user) else return []
  own = @waiting_order(user, run_id, home) else return []
  [(home, own)]
}

fn State.waiting_list(self, run_id: Str) -> List<(Text, Reservation)> {
  claim every (id, row) in result { @awaited(run_id, id) == row }
  claim every id: Text { @awaited(run_id, id) is none or result.any(it => it.0 == id) }
  claim result.all_distinct(it => it.0)
  claim every i in 0..result.size {
    every j in 0..i { result[j].1.ticket <= result[i].1.ticket }
  }

  rows = @waiting.all().under(run_id).to_list()
  rows.map(((key, row)) => (key.1, row)).sorted_by(((_, row)) => row.ticket)
}

pub fn State.has_waiting_list(self, _: Staff, run_id: Str) -> Bool {
  @waiting.count_under(run_id) > 0
}

pub fn State.has_waiting_orders(self, _: Staff, station_id: Str) -> Bool {
  @waiting.count_by(it => it.station, station_id) > 0
}

// A place at the back of the list. Its number would tell how many have waited, so it's never sent.
pub fn State.take_ticket(edit self) -> Int {
  @last_ticket += 1
  @last_ticket
}

pub fn State.put_waiting(edit self, station_id: Str, wanted: Reservation) {
  @waiting.put((wanted.run_id, station_id), wanted)
}

pub fn State.remove_waiting(edit self, run_id: Str, station_id: Str) {
  @waiting.remove((run_id, station_id))
}

// Whether the station is listed as not emailed, whoever is asking. Only a claim can call this.
pub spec fn State.is_listed(self, run_id: Str, station_id: Str) -> Bool {
  @not_emailed.row((run_id, station_id)) is not none
}

pub fn State.is_not_emailed(self, _: Staff, run_id: Str, station_id: Str) -> Bool {
  @not_emailed.has((run_id, station_id))
}

// Lists every station that has space on the run as not emailed.
pub fn State.list_stations(edit self, run_id: Str) {
  keys = @reservations.keys_in(:under(run_id))
  for done, key in keys {
    invariant every i in 0..done { @not_emailed.row(keys[i]) is not none }
    invariant every other: ReservationKey {
      other.0 == run_id or @not_emailed.row(other) == (old self).not_emailed.row(other)
    }

    @not_emailed.put(key, ())
  }
}

// No rule can see what the relay said, so main.stet lets only a mail that has gone do this.
pub fn State.cross_off(edit self, run_id: Str, station_id: Str) {
  @not_emailed.remove((run_id, station_id))
}
