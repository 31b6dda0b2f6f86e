// Who may see and do what. An export that takes `Staff` is only for keepers, and every other test
// of who the user is goes here. The reservations, the waiting orders and "Not emailed" are private
// to this module, so a request can only read them through these functions. Each takes either a
// `User`, whom it checks, or a `Staff`, who may see everything.
part of state

pub fn is_keeper(user: User) -> Bool { user.role >= Role.keeper.rank() }
pub fn is_admin(user: User) -> Bool { user.role >= Role.admin.rank() }

pub fn State.home_of(self, user: User) -> Text? { @homes.get(user.id) }

fn State.may_act_for(self, user: User, station_id: Str) -> Bool {
  is_keeper(user) or @home_of(user) == station_id
}

// Returns none if there's no such reservation, or if the user may not see it.
pub fn State.reservation(self, user: User, run_id: Str, station_id: Str) -> Reservation? {
  claim if user.role >= Role.keeper.rank() or @homes.get(user.id) == station_id {
    result == @reservations.get((run_id, station_id))
  } else {
    result is none
  }

  if @may_act_for(user, station_id) { @reservations.get((run_id, station_id)) } else { none }
}

// Those of a run's reservations that the user may see, by station id.
pub fn State.reservations_on(self, user: User, run_id: Str) -> Map<Text, Reservation> {
  claim every id: Text {
    if user.role >= Role.keeper.rank() or @homes.row(user.id) == id {
      result.get(id) == @booked(run_id, id)
    } else {
      not result.has(id)
    }
  }

  claim if not is_keeper(user) { identical(result, @own_reservation_on(user, run_id)) }

  if not is_keeper(user) { return @own_reservation_on(user, run_id) }

  var found = Map<Text, Reservation>()
  keys = @reservations.keys_in(:under(run_id))
  for done, (_, station_id) in keys {
    invariant every id: Text {
      found.get(id)
        == if keys[..done].has((run_id, id)) { @reservation(user, run_id, id) } else { none }
    }

    found[station_id] = @reservation(user, run_id, station_id) else continue
  }

  found
}

// This reads no other station's row, which is what privacy.stet's proof rests on.
fn State.own_reservation_on(self, user: User, run_id: Str) -> Map<Text, Reservation> {
  var found = Map<Text, Reservation>()
  if @home_of(user) is some(home) and @reservation(user, run_id, home) is some(own) {
    found[home] = own
  }

  found
}

// This refuses before it looks, so that nobody can learn which other stations have reserved.
pub fn State.reservation_to_change(self, user: User, run_id: Str, station_id: Str) -> Reservation? {
  if not @may_act_for(user, station_id) {
    fail calls.forbidden("You can only reserve for a station that the keeper has linked you to.")
  }

  saved = try @reservation(user, run_id, station_id)
  if saved.run_id != run_id { panic("a reservation is filed under its own run") }
  saved
}

// Returns none if the station isn't waiting, or if the user may not know.
pub fn State.waiting_order(self, user: User, run_id: Str, station_id: Str) -> Reservation? {
  claim if user.role >= Role.keeper.rank() or @homes.get(user.id) == station_id {
    result == @waiting.get((run_id, station_id))
  } else {
    result is none
  }

  if @may_act_for(user, station_id) { @waiting.get((run_id, station_id)) } else { none }
}

// Those of a run's waiting orders that the user may see, with their stations' ids, from the top.
pub fn State.waiting_on(self, user: User, run_id: Str) -> List<(Text, Reservation)> {
  claim every (id, row) in result { @waiting_order(user, run_id, id) == row }
  claim every id: Text {
    @waiting_order(user, run_id, id) is none or result.any(it => it.0 == id)
  }

  claim result.all_distinct(it => it.0)
  claim every i in 1..result.size { result[i - 1].1.ticket <= result[i].1.ticket }
  claim if not is_keeper(user) { identical(result, @own_waiting_on(user, run_id)) }

  if is_keeper(user) { return @waiting_list(run_id) }
  @own_waiting_on(user, run_id)
}

// Like own_reservation_on, this reads no other station's row.
fn State.own_waiting_on(self, user: User, run_id: Str) -> List<(Text, Reservation)> {
  home = @home_of(user) else return []
  own = @waiting_order(user, run_id, home) else return []
  [(home, own)]
}

pub fn State.stations_with_space(self, _: Staff, run_id: Str) -> List<Text> {
  claim every id: Text { result.has(id) == (@booked(run_id, id) is not none) }

  @reservations.keys_in(:under(run_id)).map(key => key.1)
}

pub fn State.has_reservations(self, _: Staff, station_id: Str) -> Bool {
  @reservations.count_by(it => it.station, station_id) > 0
}

pub fn State.has_waiting_list(self, _: Staff, run_id: Str) -> Bool {
  @waiting.count_under(run_id) > 0
}

pub fn State.has_waiting_orders(self, _: Staff, station_id: Str) -> Bool {
  @waiting.count_by(it => it.station, station_id) > 0
}

pub fn State.is_not_emailed_for(self, _: Staff, run_id: Str, station_id: Str) -> Bool {
  claim result == @is_not_emailed(run_id, station_id)

  @not_emailed.has((run_id, station_id))
}
