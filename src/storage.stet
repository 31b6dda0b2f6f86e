// The private tables' reads and writes that don't ask who the user is. Those that do are in
// access.stet. The rules refuse a write by the wrong person, and main.stet limits who may call the
// functions that no rule covers.
part of state

// What's in the book, whoever is asking. Only a claim can call this.
pub spec fn State.booked(self, run_id: Str, station_id: Str) -> Reservation? {
  @reservations.row((run_id, station_id))
}

// What this person's station has reserved on the run. That's a secret from anyone but them, so
// main.stet lets only their mail ask.
pub fn State.counted_on_by(self, user_id: Str, run_id: Str) -> Reservation? {
  @reservations.get((run_id, try @homes.get(user_id)))
}

pub fn State.put_reservation(edit self, station_id: Str, reservation: Reservation) {
  @reservations.put((reservation.run_id, station_id), reservation)
}

pub fn State.remove_reservation(edit self, run_id: Str, station_id: Str) {
  @reservations.remove((run_id, station_id))
  @not_emailed.remove((run_id, station_id))
}

// What the station is waiting for, whoever is asking. Only a claim can call this.
pub spec fn State.awaited(self, run_id: Str, station_id: Str) -> Reservation? {
  @waiting.row((run_id, station_id))
}

// All of a run's waiting orders, with their stations' ids, from the top.
fn State.waiting_list(self, run_id: Str) -> List<(Text, Reservation)> {
  claim every (id, row) in result { @awaited(run_id, id) == row }
  claim every id: Text { @awaited(run_id, id) is none or result.any(it => it.0 == id) }
  claim result.all_distinct(it => it.0)
  claim every i in 0..result.size {
    every j in 0..i { result[j].1.ticket <= result[i].1.ticket }
  }

  rows = @waiting.all().under(run_id).to_list()
  rows.map(((key, row)) => (key.1, row)).sorted_by(((_, row)) => row.ticket)
}

// A place at the back of the list. Its number would tell how many have waited, so it's never sent.
pub fn State.take_ticket(edit self) -> Int {
  @last_ticket += 1
  @last_ticket
}

pub fn State.put_waiting(edit self, station_id: Str, wanted: Reservation) {
  @waiting.put((wanted.run_id, station_id), wanted)
}

pub fn State.remove_waiting(edit self, run_id: Str, station_id: Str) {
  @waiting.remove((run_id, station_id))
}

// Whether the station is under "Not emailed", whoever is asking. Only a claim can call this.
pub spec fn State.is_not_emailed(self, run_id: Str, station_id: Str) -> Bool {
  @not_emailed.row((run_id, station_id)) is not none
}

// Puts every station that has space on the run under "Not emailed".
pub fn State.mark_all_not_emailed(edit self, run_id: Str) {
  keys = @reservations.keys_in(:under(run_id))
  for done, key in keys {
    invariant every i in 0..done { @not_emailed.row(keys[i]) is not none }
    invariant every other: ReservationKey {
      other.0 == run_id or @not_emailed.row(other) == (old self).not_emailed.row(other)
    }

    @not_emailed.put(key, ())
  }
}

// No rule can see what the relay said, so main.stet lets only a mail that has gone do this.
pub fn State.mark_emailed(edit self, run_id: Str, station_id: Str) {
  @not_emailed.remove((run_id, station_id))
}
