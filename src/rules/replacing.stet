// The rules about a run that's posted in place of another.
part of state

// If this change has posted the run as a replacement, the id of the run that it replaces.
fn just_replaced(before: State, after: State, run_id: Str) -> Text? {
  if before.runs.has(run_id) { return none }
  try after.runs.read(run_id, run => run.replaces)
}

fn only_called_off_runs_are_replaced(before: State, after: State, edit tx: Tx) {
  replaces_called_off = after.runs.all_changes(before.runs, (_, old_run, new_run) => {
    run = new_run else return true
    if old_run is some(was) { return run.replaces == was.replaces }
    old_id = run.replaces else return true
    before.runs.read(old_id, it => it.status is :called_off(_)) == true
  })

  kept = tx.keeps_rule("only a new run replaces another, which is called off", replaces_called_off)
  proved require kept
}

fn all_orders_come_over(before: State, after: State, edit tx: Tx) {
  all_came_over = after.runs.all_changes(before.runs, (id, _, _) => {
    old_id = just_replaced(before, after, id) else return true
    have_all_come_over(before, after, old_id, id)
  })

  kept = tx.keeps_rule("a replacement has just the old run's orders", all_came_over)
  proved require kept
}

// Whether the station has on the new run exactly what it had on the old one, down to who saved it
// and its ticket, except that its waiting order may have got on.
pub fn has_come_over(
  before: State,
  after: State,
  old_id: Str,
  new_id: Str,
  station_id: Str,
) -> Bool {
  held =
    before.reservations.get((old_id, station_id)).map(it => Reservation { ..it, run_id: new_id })
  wanted = before.waiting.get((old_id, station_id)).map(it => Reservation { ..it, run_id: new_id })
  now_held = after.reservations.get((new_id, station_id))
  now_wanted = after.waiting.get((new_id, station_id))
  if wanted is not none and now_wanted is none { return now_held == wanted }
  now_held == held and now_wanted == wanted
}

fn have_all_come_over(before: State, after: State, old_id: Str, new_id: Str) -> Bool {
  claim result == every id: Text { has_come_over(before, after, old_id, new_id, id) }

  keys = before.reservations.keys_in(:under(old_id))
    + before.waiting.keys_in(:under(old_id))
    + after.reservations.keys_in(:under(new_id))
    + after.waiting.keys_in(:under(new_id))
  keys.all(key => has_come_over(before, after, old_id, new_id, key.1))
}

fn no_run_is_replaced_twice(before: State, after: State, edit checks: Checks) {
  just_one = after.runs.all_changes(before.runs, (id, old_run, new_run) => {
    old_id = new_run?.replaces else return true
    old_run?.replaces == old_id
      or after.runs.all_with_key(it => it.replaces, old_id).keys().all(other => other == id)
  })

  kept = checks.keeps_rule("a run never has two replacements", just_one)
  proved require kept
}
