// The keeper's list of cattle stations.
import calls { Edit, Seen }
import fields
import unicode
import server/backend { Staff, Tx }
import ../share/station { StationDetails }
import ./state { State, Station }

pub data ListedStation { key id: Text, details: StationDetails }

pub ListedStation is fields.Fields

// The nearest comes first.
export query list(_: Staff, db: State) -> List<ListedStation> {
  stations =
    db.stations.all().map(row => ListedStation { id: row.key(), details: row.value().details })
  stations.sorted_by(station => station.details.km)
}

export mutation add(_: Staff, edit db: State, edit tx: Tx, details: StationDetails) -> Text {
  id = tx.new_id()
  check_distinct(db, id, details)
  db.stations.insert(id, Station { details })
  id
}

export mutation change(
  _: Staff,
  edit db: State,
  id: Text,
  change: Edit<StationDetails>,
) -> StationDetails {
  details = change.over(find(db, id))
  check_distinct(db, id, details)
  db.stations.put(id, Station { details })
  details
}

export mutation remove(staff: Staff, edit db: State, seen: Seen<ListedStation>) {
  id = seen.value.id
  seen.check_unchanged(ListedStation { id, details: find(db, id) })
  if db.has_reservations(staff, id) {
    fail calls.invalid("That station has reservations in the book, so it has to stay.")
  }

  if db.has_waiting_orders(staff, id) {
    fail calls.invalid("That station is on a run's waiting list, so it has to stay.")
  }

  if db.homes.count_by(it => it.station, id) > 0 {
    fail calls.invalid("That station still has people. Unlink them on the People screen first.")
  }

  db.stations.remove(id)
}

pub fn find(db: State, id: Str) -> StationDetails {
  db.stations.get(id)?.details else fail calls.not_found("That station is no longer in the book.")
}

fn check_distinct(db: State, id: Str, details: StationDetails) {
  if db.stations.find(it => it.name, unicode.name_key(details.name)) is some((other_id, other))
      and other_id != id {
    fail calls.invalid("{other.details.name} is already in the book.", field: "name")
  }

  if db.stations.find(it => it.mark, unicode.name_key(details.mark)) is some((other_id, other))
      and other_id != id {
    fail calls.invalid("{other.details.name} already has that mark.", field: "mark")
  }
}
