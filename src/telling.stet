// Picks out whom to tell that a run has been moved, called off or posted as a replacement, or that
// their waiting order has got on. run_mail.stet then sends the mails.
import server/backend { Staff, Tx }
import ./run_mail
import ./state { State }

// Whose news it is.
type Occasion = whole_run | got_on

spec fn has_space(db: State, user_id: Str, run_id: Str) -> Bool {
  db.homes.row(user_id) is some(home) and db.booked(run_id, home) is not none
}

spec fn is_from(db: State, user_id: Str, station_ids: [Text]) -> Bool {
  db.homes.row(user_id) is some(home) and station_ids.has(home)
}

// Queues a mail to everyone whose station has space on the run.
pub fn tell_stations(db: State, edit tx: Tx, staff: Staff, run_id: Str) {
  claim before queue(_, _, user_id, about, occasion) {
    about == run_id and occasion is :whole_run and has_space(db, user_id, run_id)
  }

  claim every user_id: Text {
    if has_space(db, user_id, run_id) { queue(_, _, user_id, run_id) called }
  }

  tell(db, edit tx, run_id, db.stations_with_space(staff, run_id), :whole_run)
}

// Queues a mail to each of these stations' people.
pub fn tell_got_on(db: State, edit tx: Tx, run_id: Str, station_ids: [Text]) {
  claim before queue(_, _, user_id, about, occasion) {
    about == run_id and occasion is :got_on and is_from(db, user_id, station_ids)
  }

  claim every user_id: Text {
    if is_from(db, user_id, station_ids) { queue(_, _, user_id, run_id) called }
  }

  tell(db, edit tx, run_id, station_ids, :got_on)
}

fn tell(db: State, edit tx: Tx, run_id: Str, station_ids: [Text], occasion: Occasion) {
  people = people_from(db, station_ids)
  for done, user_id in people {
    invariant every i in 0..done { queue(_, _, people[i], run_id) called }

    queue(db, edit tx, user_id, run_id, occasion)
  }
}

fn people_from(db: State, station_ids: [Text]) -> List<Text> {
  claim every user_id: Text { result.has(user_id) == is_from(db, user_id, station_ids) }

  var people = List<Text>()
  for done, station_id in station_ids {
    invariant every user_id: Text {
      people.has(user_id) == is_from(db, user_id, station_ids[..done])
    }

    people.append(db.homes.all_with_key(it => it.station, station_id).keys())
  }

  people
}

fn queue(db: State, edit tx: Tx, user_id: Str, run_id: Str, occasion: Occasion) {
  got_on = if occasion is :got_on { db.homes.get(user_id) } else { none }
  run_mail.add_notice(edit tx, user_id, run_id, got_on)
}
