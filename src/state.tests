// These tests break each rule in rules/ on purpose. The mutations never do, so nothing else
// would notice if a rule were weakened or removed.
import ./runs
import ./helpers/samples { brolga, crates, dingo, march, mulga, tanami_run }

// Ann is from Mulga Downs, and Bo is from Brolga Creek, which has 5 chilled and 3 dry crates on a
// run. It also has a crate on one that was moved, and hasn't been emailed about that. And it fills
// a third, on which Old Well is waiting for 4 dry crates. A fourth is like that one,
// but has been called off.
fn sample_state() -> State {
  var sample = State {}
  sample.stations.insert("mulga", Station { details: mulga() })
  sample.stations.insert("brolga", Station { details: brolga() })
  sample.homes.insert("ann", "mulga")
  sample.homes.insert("bo", "brolga")
  for id in ["open", "empty", "moved", "queued", "flooded"] {
    sample.runs.insert(id, Run { details: tanami_run() })
  }

  force(edit sample, "open", "brolga", crates(5, 3))
  force(edit sample, "moved", "brolga", crates(1, 0))
  sample.not_emailed.insert(("moved", "brolga"), ())
  sample.stations.insert("well", Station {
    details: StationDetails { name: "Old Well", mark: "OW", km: 9 },
  })

  force(edit sample, "queued", "brolga", crates(0, 20))
  sample.put_waiting("well", Reservation {
    ..row_for("queued", crates(0, 4)),
    ticket: sample.take_ticket(),
  })

  force(edit sample, "flooded", "brolga", crates(0, 20))
  sample.put_waiting("well", Reservation { ..row_for("flooded", crates(0, 4)), ticket: 1 })
  alter(edit sample, "flooded", it => { it.status = :called_off("Rain") })
  sample.runs.insert("closed", Run { details: tanami_run(), status: :closed })
  sample.runs.insert("off", Run { details: tanami_run(), status: :called_off("Rain") })
  sample.runs.insert("lapsed", Run { details: RunDetails { ..tanami_run(), day: march(3) } })
  sample
}

fn row_for(run_id: Str, wanted: Order) -> Reservation {
  Reservation { run_id, order: wanted, saved_by: "", saved_at: Moment.epoch() }
}

// Adds a reservation without any of the mutation's checks.
fn force(edit db: State, run_id: Str, station_id: Str, wanted: Order) {
  db.reservations.insert((run_id, station_id), row_for(run_id, wanted))
  _ = db.runs.update(run_id, run => {
    run.load.chilled += wanted.load.chilled
    run.load.dry += wanted.load.dry
  })
}

fn alter(edit db: State, run_id: Str, change: fn(edit Run)) {
  expect db.runs.update(run_id, change)
}

// Gives a run these details, and if that moves it, lists its stations.
fn amend(edit db: State, run_id: Str, details: RunDetails) {
  is_moved = db.runs.get(run_id)?.details.day != details.day
  alter(edit db, run_id, it => { it.details = details })
  if is_moved {
    alter(edit db, run_id, it => { it.news_number += 1 })
    db.mark_all_not_emailed(run_id)
  }
}

// Returns the name of the first rule that this person's edit breaks, or "" if it's allowed.
fn broken_by(user_id: Str, make_edit: fn(edit State)) -> Text {
  before = sample_state()
  role = if user_id == "keeper" { Role.keeper } else { Role.member }
  today = tanami_run().day.start_of_day()
  var after = copy before, tx = saved_state.fake_tx(user_id, today, role.rank())
  make_edit(edit after)
  saved_state.run_rules(before, after, edit tx)
  if tx.broken_rule is some(rule) { "{rule.text()}" } else { "" }
}

test "only a keeper can set someone else's name" {
  expect broken_by(each("ann", "keeper"), db => db.names.put("ann", "Ann")) == ""
  expect broken_by("bo", db => db.names.put("ann", "Ann")).contains("someone else's name")
}

test "only a keeper posts or changes a run" {
  run = Run { details: tanami_run() }
  expect broken_by("keeper", db => db.runs.put("new", run)) == ""
  expect broken_by("ann", db => db.runs.put("new", run)).contains("only a keeper posts")
  expect broken_by("keeper", db => alter(edit db, "open", it => { it.details.truck.rows = 9 }))
    == ""
  expect broken_by("ann", db => alter(edit db, "open", it => { it.details.truck.rows = 9 }))
    .contains("only a keeper posts")
}

test "only a keeper changes the list of stations" {
  station = Station { details: dingo() }
  expect broken_by("keeper", db => db.stations.put("dingo", station)) == ""
  expect broken_by("ann", db => db.stations.put("dingo", station)).contains("list of stations")
}

test "only a keeper links people to stations" {
  expect broken_by("keeper", db => db.homes.put("cy", "mulga")) == ""
  expect broken_by(each("ann", "cy"), db => db.homes.put("cy", "mulga")).contains("links people")
}

test "only its own people or a keeper reserve for a station" {
  expect broken_by(each("ann", "keeper"), db => force(edit db, "open", "mulga", crates(1, 1))) == ""
  expect broken_by(each("bo", "cy"), db => force(edit db, "open", "mulga", crates(1, 1)))
    .contains("its own people")
}

test "a run's load fits its truck" {
  expect broken_by("ann", db => force(edit db, "open", "mulga", crates(4, 6))).contains("fits")
  expect broken_by("keeper", db => alter(edit db, "open", it => { it.details.truck.rows = 2 }))
    .contains("fits")
}

test "a run's load is the sum of its reservations" {
  load = each(Load { chilled: 4, dry: 3 }, Load { chilled: 5, dry: 4 })
  expect broken_by("bo", db => alter(edit db, "open", it => { it.load = load })).contains("sum")
  expect broken_by("bo", db => db.reservations.remove(("open", "brolga"))).contains("sum")
  expect broken_by("keeper", db => db.runs.remove("open")).contains("sum")
}

test "a reservation is filed under its own run" {
  broken = broken_by("bo", db => {
    db.reservations.remove(("open", "brolga"))
    db.reservations.insert(("empty", "brolga"), row_for("open", crates(5, 3)))
  })

  expect broken.contains("filed")
}

test "reservations only change while their run is open" {
  run_id = each("closed", "off", "lapsed")
  broken = broken_by(each("ann", "keeper"), db => force(edit db, run_id, "mulga", crates(1, 1)))
  expect broken.contains("while their run is open")
}

test "closing a run or calling it off is final" {
  id = each("closed", "off")
  expect broken_by("keeper", db => alter(edit db, id, it => { it.status = :open }))
    .contains("final")
  expect broken_by("keeper", db => alter(edit db, id, it => { it.details.truck.rows = 9 }))
    .contains("final")
  expect broken_by("keeper", db => alter(edit db, id, it => it.loading_order.push("mulga")))
    .contains("final")
  expect broken_by("keeper", db => db.runs.remove(id)).contains("final")
}

// Gives Mulga Downs a reservation beside Brolga Creek's, and closes the run.
fn close_with(edit db: State, loading_order: [Text]) {
  force(edit db, "open", "mulga", crates(1, 1))
  alter(edit db, "open", it => {
    it.status = :closed
    it.loading_order = loading_order
  })
}

test "a closed run's loading order has each station that reserved, once" {
  expect broken_by("keeper", db => close_with(edit db, ["brolga", "mulga"])) == ""
  wrong: List<List<Text>> = [
    [],
    ["brolga"],
    ["brolga", "brolga"],
    ["brolga", "dingo"],
    ["brolga", "mulga", "brolga"],
    ["brolga", "mulga", "dingo"],
  ]
  for ids in wrong {
    expect broken_by("keeper", db => close_with(edit db, ids)).contains("loading order")
  }
}

fn relabel(edit run: Run) {
  run.labels["brolga"] = Label { name: "Bore", mark: "B", km: 1 }
}

test "only closing a run sets its stations' labels" {
  closing = broken_by("keeper", db => {
    close_with(edit db, ["brolga", "mulga"])
    alter(edit db, "open", relabel)
  })

  expect closing == ""
  expect broken_by("keeper", db => alter(edit db, each("open", "closed"), relabel))
    .contains("labels")
  expect broken_by("keeper", db => alter(edit db, "off", relabel)).contains("final")

  calling_off = broken_by("keeper", db => alter(edit db, each("open", "closed"), it => {
    it.status = :called_off("Rain")
    relabel(edit it)
  }))

  expect calling_off.contains("labels")

  var posted = Run { details: tanami_run() }
  relabel(edit posted)
  expect broken_by("keeper", db => db.runs.put("new", posted)).contains("labels")
}

test "a run that was closed with no labels shows the present details" {
  var db = sample_state()
  close_with(edit db, ["brolga", "mulga"])
  plains = StationDetails { name: "Mulga Plains", mark: "MD", km: 300 }
  db.stations.put("mulga", Station { details: plains })
  sheet = runs.sheet_for(db, backend.fake_user("ann"), "open", Moment.epoch())
  expect sheet.entries.map(entry => entry.station) == [plains]
}

test "a reservation's station is in the book" {
  removed = broken_by("keeper", db => {
    db.homes.remove("bo")
    db.stations.remove("brolga")
  })

  expect removed.contains("a reservation's station")
  expect broken_by("keeper", db => force(edit db, "open", "gone", crates(1, 0)))
    .contains("a reservation's station")
}

test "a person's station is in the book" {
  expect broken_by("keeper", db => db.stations.remove("mulga")).contains("a person's station")
  expect broken_by("keeper", db => db.homes.put(each("ann", "cy"), "gone"))
    .contains("a person's station")
}

test "a run isn't given a day that has passed" {
  late = Run { details: RunDetails { ..tanami_run(), day: march(3) } }
  expect broken_by("keeper", db => db.runs.put(each("new", "empty"), late)).contains("has passed")
  expect broken_by("keeper", db => alter(edit db, "lapsed", it => { it.details.note = "Late" }))
    == ""
  expect broken_by("keeper", db => amend(edit db, "lapsed", tanami_run())) == ""
}

test "a closed run's name, day and note can change, but nothing of one that's called off" {
  details = each(
    RunDetails { ..tanami_run(), name: "Wet run" },
    RunDetails { ..tanami_run(), day: march(9) },
    RunDetails { ..tanami_run(), note: "Late" },
  )
  expect broken_by("keeper", db => amend(edit db, "closed", details)) == ""
  expect broken_by("keeper", db => amend(edit db, "off", details)).contains("final")
  expect broken_by("keeper", db => alter(edit db, "off", it => { it.status = :closed }))
    .contains("final")
}

test "a move or a call-off lists each station afresh" {
  (is_moved, is_numbered, is_listed) = (each(false, true), each(false, true), each(false, true))
  broken = broken_by("keeper", db => {
    alter(edit db, "open", it => {
      if is_moved { it.details.day = march(9) } else { it.status = :called_off("Rain") }
      if is_numbered { it.news_number += 1 }
    })

    if is_listed { db.not_emailed.put(("open", "brolga"), ()) }
  })

  expect if is_numbered and is_listed { broken == "" } else { broken.contains("afresh") }
  expect broken_by("keeper", db => alter(edit db, "open", it => { it.news_number += 1 }))
    .contains("afresh")
}

test "only a move, a call-off, a replacement or getting on lists a station" {
  expect broken_by(each("bo", "keeper"), db => db.not_emailed.put(("open", "brolga"), ()))
    .contains("only a move")
}

test "no user unlists a station that keeps its space" {
  expect broken_by("", db => db.mark_emailed("moved", "brolga")) == ""
  expect broken_by(each("bo", "keeper"), db => db.mark_emailed("moved", "brolga"))
    .contains("unlists")
}

test "a listed station has space" {
  is_unlisted = each(false, true)
  giving_up = broken_by("bo", db => {
    db.reservations.remove(("moved", "brolga"))
    alter(edit db, "moved", it => { it.load = Load {} })
    if is_unlisted { db.not_emailed.remove(("moved", "brolga")) }
  })

  expect if is_unlisted { giving_up == "" } else { giving_up.contains("has space") }

  moving = broken_by("keeper", db => {
    amend(edit db, "open", RunDetails { ..tanami_run(), day: march(9) })
    db.not_emailed.put(("open", "mulga"), ())
  })

  expect moving.contains("has space")
}

fn make_wait(edit db: State, run_id: Str, station_id: Str) {
  ticket = db.take_ticket()
  db.put_waiting(station_id, Reservation { ..row_for(run_id, crates(0, 30)), ticket })
}

test "only its own people or a keeper wait for a station" {
  expect broken_by(each("ann", "keeper"), db => make_wait(edit db, "open", "mulga")) == ""
  expect broken_by(each("bo", "cy"), db => make_wait(edit db, "open", "mulga"))
    .contains("wait for a station")
  expect broken_by("ann", db => db.remove_waiting("queued", "well")).contains("wait for a station")
}

test "a waiting list only changes while its run is open" {
  run_id = each("closed", "off", "lapsed")
  expect broken_by(each("ann", "keeper"), db => make_wait(edit db, run_id, "mulga"))
    .contains("a waiting list only changes")
}

test "a waiting order's run and station are in the book" {
  expect broken_by("keeper", db => db.stations.remove("well")).contains("a waiting order's run")
  expect broken_by("keeper", db => make_wait(edit db, "open", "gone"))
    .contains("a waiting order's run")
  expect broken_by("keeper", db => db.waiting.put(("queued", "well"), Reservation {
    ..row_for("empty", crates(0, 4)),
    ticket: 1,
  })).contains("a waiting order's run")

  deleted = broken_by("keeper", db => {
    db.remove_reservation("queued", "brolga")
    db.runs.remove("queued")
  })

  expect deleted.contains("a waiting order's run")
}

// Cuts Brolga Creek's dry crates on the full truck, without any of the mutation's checks.
fn cut_to(edit db: State, dry: Int) {
  db.reservations.put(("queued", "brolga"), row_for("queued", crates(0, dry)))
  alter(edit db, "queued", it => { it.load.dry = dry })
}

test "no order that would fit is left waiting" {
  expect broken_by("bo", db => cut_to(edit db, 17)) == ""
  expect broken_by("bo", db => cut_to(edit db, 16)).contains("left waiting")
  expect broken_by("keeper", db => alter(edit db, "queued", it => { it.details.truck.rows = 6 }))
    .contains("left waiting")
  expect broken_by("ann", db => db.put_waiting("mulga", row_for("open", crates(1, 1))))
    .contains("left waiting")

  // The run's total stays as it was, but Old Well's order would now replace as many crates.
  handed_over = broken_by("keeper", db => {
    cut_to(edit db, 16)
    force(edit db, "queued", "well", crates(0, 4))
  })

  expect handed_over.contains("left waiting")
}

test "someone else only changes a station's reservation to exactly what it was waiting for" {
  slip = each("none", "count", "note", "saver", "still waiting", "unlisted")
  broken = broken_by("bo", db => {
    cut_to(edit db, 16)
    _ = db.let_on("queued", Moment.epoch())
    var row = db.reservations.get(("queued", "well")) else never
    match slip {
      "count" => {
        row.order.load.dry = 3
        alter(edit db, "queued", it => { it.load.dry = 19 })
      }
      "note" => row.order.note = "Rum"
      "saver" => row.saved_by = "bo"
      "still waiting" => db.put_waiting("well", row)
      "unlisted" => db.mark_emailed("queued", "well")
      else => {}
    }

    db.put_reservation("well", row)
  })

  expect if slip == "none" { broken == "" } else { broken.contains("reserve for a station") }
}

test "a run's new day lets nothing change along with it but the orders that get on" {
  broken = broken_by("keeper", db => {
    force(edit db, "lapsed", "mulga", crates(1, 1))
    amend(edit db, "lapsed", tanami_run())
  })

  expect broken.contains("while their run is open")
}

test "a waiting order that's new or larger goes to the back, and any other keeps its place" {
  (station_id, wanted, is_for_back) = each(
    ("mulga", crates(0, 1), true),
    ("well", crates(0, 5), true),
    ("well", crates(1, 1), true),
    ("well", crates(0, 3), false),
    ("well", crates(0, 4, note: "Rum"), false),
  )
  has_new_ticket = each(false, true)
  broken = broken_by("keeper", db => {
    ticket = if has_new_ticket { db.take_ticket() } else { 1 }
    db.put_waiting(station_id, Reservation { ..row_for("queued", wanted), ticket })
  })

  expect if has_new_ticket == is_for_back { broken == "" } else { broken.contains("its place") }
  expect broken_by("keeper", db => { db.last_ticket = 0 }).contains("its place")
}

fn replacement_for(old_id: Str) -> Run { Run { details: tanami_run(), replaces: old_id } }

test "only a new run replaces another, which is called off" {
  expect broken_by("keeper", db => db.runs.put("new", replacement_for("off"))) == ""
  expect broken_by("ann", db => db.runs.put("new", replacement_for("off")))
    .contains("only a keeper")
  old_id = each("empty", "closed", "lapsed", "gone", "new")
  expect broken_by("keeper", db => db.runs.put("new", replacement_for(old_id)))
    .contains("replaces another")
  expect broken_by("keeper", db => db.runs.put("empty", replacement_for("off")))
    .contains("replaces another")
}

test "a run never has two replacements" {
  broken = broken_by("keeper", db => {
    for id in ["new", "newer"] { db.runs.put(id, replacement_for("off")) }
  })

  expect broken.contains("two replacements")
}

test "a replacement has just the old run's orders, and its stations are listed" {
  (slip, rule) = each(
    ("none", ""),
    ("no reservation", "old run's orders"),
    ("no waiting order", "old run's orders"),
    ("extra reservation", "old run's orders"),
    ("count", "old run's orders"),
    ("note", "old run's orders"),
    ("saver", "old run's orders"),
    ("time", "old run's orders"),
    ("place", "its place"),
    ("unlisted", "afresh"),
    ("closed", "while their run is open"),
  )
  broken = broken_by("keeper", db => {
    db.runs.put("new", replacement_for("flooded"))
    var wanted = Reservation { ..row_for("new", crates(0, 4)), ticket: 1 }
    match slip {
      "note" => wanted.order.note = "Rum"
      "saver" => wanted.saved_by = "keeper"
      "time" => wanted.saved_at = Moment.epoch() + 1s
      "place" => wanted.ticket = db.take_ticket()
      "closed" => alter(edit db, "new", it => { it.status = :closed })
      else => {}
    }

    if slip == "no reservation" {
      db.put_reservation("well", wanted)
      alter(edit db, "new", it => { it.load.dry = 4 })
    } else {
      force(edit db, "new", "brolga", crates(0, if slip == "count" { 19 } else { 20 }))
      if slip != "no waiting order" { db.put_waiting("well", wanted) }
    }

    if slip == "extra reservation" { force(edit db, "new", "mulga", crates(0, 1)) }
    if slip != "unlisted" { db.mark_all_not_emailed("new") }
  })

  expect if rule == "" { broken == "" } else { broken.contains(rule) }
}

test "an ordinary run is posted with no orders" {
  broken = broken_by("keeper", db => {
    db.runs.put("new", Run { details: tanami_run() })
    force(edit db, "new", "brolga", crates(0, 20))
  })

  expect broken.contains("while their run is open")
}
