// These tests break each rule in rules.stet on purpose. The mutations never do, so nothing else
// would notice if a rule were weakened or removed.
import ./keeping { tanami_run }

fn sample_state() -> State {
  var sample = State {}
  sample.runs.insert("open", Run { details: tanami_run() })
  sample
}

// Returns the name of the first rule that this person's edit breaks, or "" if it's allowed.
fn broken_by(user_id: Str, make_edit: fn(edit State)) -> Text {
  before = sample_state()
  role = if user_id == "keeper" { Role.keeper } else { Role.member }
  today = tanami_run().day.start_of_day()
  var after = copy before, tx = saved_state.fake_tx(user_id, today, role.rank())
  make_edit(edit after)
  saved_state.run_rules(before, after, edit tx)
  if tx.broken_rule is some(rule) { "{rule.text()}" } else { "" }
}

test "only a keeper can set someone else's name" {
  expect broken_by(each("ann", "keeper"), db => db.names.put("ann", "Ann")) == ""
  expect broken_by("bo", db => db.names.put("ann", "Ann")).contains("someone else's name")
}

test "only a keeper posts or changes a run" {
  run = Run { details: RunDetails { ..tanami_run(), name: "Mine" } }
  id = each("open", "new")
  expect broken_by("keeper", db => db.runs.put(id, run)) == ""
  expect broken_by("ann", db => db.runs.put(id, run)).contains("only a keeper posts")
}

test "only a keeper changes the list of stations" {
  station = Station { details: StationDetails { name: "Dingo Well", mark: "DW", km: 9 } }
  expect broken_by("keeper", db => db.stations.put("dingo", station)) == ""
  expect broken_by("ann", db => db.stations.put("dingo", station)).contains("list of stations")
}

test "only a keeper links people to stations" {
  expect broken_by("keeper", db => db.homes.put("cy", "mulga")) == ""
  expect broken_by(each("ann", "cy"), db => db.homes.put("cy", "mulga")).contains("links people")
}
