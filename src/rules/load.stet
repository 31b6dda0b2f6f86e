// The rules about a run's load and its reservations.
part of state

fn loads_fit(before: State, after: State, edit checks: Checks) {
  all_fit = after.runs.all_new_values(
    before.runs,
    run => (run.details.truck, run.load),
    ((truck, load)) => truck.fits(load),
  )
  kept = checks.keeps_rule("a run's load fits its truck", all_fit)
  proved require kept
}

fn loads_are_sums(before: State, after: State, edit checks: Checks) {
  proof following_adds_up(before, after, :chilled)
  proof following_adds_up(before, after, :dry)
  adds_up = load_adds_up(before, after, :chilled) and load_adds_up(before, after, :dry)
  kept = checks.keeps_rule("a run's load is the sum of its reservations", adds_up)
  proved require kept
}

inline fn load_adds_up(before: State, after: State, kind: Kind) -> Bool {
  after.reservations.totals_match(
    before.reservations,
    key: row => row.run_id,
    amount: row => row.order.load.count(kind),
    totals: after.runs,
    totals_before: before.runs,
    total: run => run.load.count(kind),
  )
}

// A proof can carry `counts_follow` through a loop, which it can't do with `totals_match`.
proof fn following_adds_up(before: State, after: State, kind: Kind) {
  claim if after.counts_follow(before, kind) { load_adds_up(before, after, kind) }
}

fn reservations_are_filed_by_run(before: State, after: State, edit checks: Checks) {
  is_filed = after.reservations.all_changes(before.reservations, (key, _, row) => {
    row is none or row?.run_id == key.0
  })

  kept = checks.keeps_rule("a reservation is filed under its own run", is_filed)
  proved require kept
}

fn reservations_have_stations(before: State, after: State, edit checks: Checks) {
  has_station = after.reservations.all_changes(
    before.reservations,
    (key, _, row) => row is none or after.stations.has(key.1),
  )
  none_stranded = after.stations.all_changes(before.stations, (id, _, _) => {
    after.stations.has(id) or after.reservations.count_by(it => it.station, id) == 0
  })

  kept = checks.keeps_rule("a reservation's station is in the book", has_station and none_stranded)
  proved require kept
}
