// The rules about which stations are listed under "Not emailed".
part of state

fn news_marks_all_not_emailed(before: State, after: State, edit tx: Tx) {
  all_are_listed = after.runs.all_changes(before.runs, (id, old_run, new_run) => {
    run = new_run else return true
    if old_run is some(was) {
      if not is_news(was, run) { return run.news_number == was.news_number }
      if run.news_number <= was.news_number { return false }
    } else if run.replaces is none {
      return true
    }

    after.are_all_not_emailed(id)
  })

  kept =
    tx.keeps_rule("a move, a call-off or a replacement lists each station afresh", all_are_listed)
  proved require kept
}

// Whether the run has just been moved to another day or called off.
fn is_news(was: Run, now: Run) -> Bool {
  now.details.day != was.details.day
    or (now.status is :called_off(_) and was.status is not :called_off(_))
}

fn State.are_all_not_emailed(self, run_id: Str) -> Bool {
  claim result == every id: Text { @booked(run_id, id) is none or @is_not_emailed(run_id, id) }

  @reservations.keys_in(:under(run_id)).all(key => @not_emailed.has(key))
}

fn only_news_marks_not_emailed(before: State, after: State, edit tx: Tx) {
  // `get` would copy the run, with all its labels, for each station.
  only_news_lists = after.not_emailed.all_changes(before.not_emailed, (key, _, row) => {
    row is none
      or after.runs.read(key.0, it => it.news_number)
        != before.runs.read(key.0, it => it.news_number)
      or has_got_on(before, after, key)
  })

  kept = tx.keeps_rule(
    "only a move, a call-off, a replacement or getting on lists a station",
    only_news_lists,
  )
  proved require kept
}

// The mail queue makes its changes as nobody.
fn no_user_marks_a_station_emailed(before: State, after: State, edit tx: Tx) {
  stays_listed = after.not_emailed.all_changes(before.not_emailed, (key, _, row) => {
    row is not none or not after.reservations.has(key) or tx.user_id == ""
  })

  kept = tx.keeps_rule("no user unlists a station that keeps its space", stays_listed)
  proved require kept
}

fn not_emailed_have_space(before: State, after: State, edit checks: Checks) {
  has_space = after.not_emailed.all_changes(
    before.not_emailed,
    (key, _, row) => row is none or after.reservations.has(key),
  )
  none_left_behind = after.reservations.all_changes(
    before.reservations,
    (key, _, row) => row is not none or not after.not_emailed.has(key),
  )

  kept = checks.keeps_rule("a listed station has space", has_space and none_left_behind)
  proved require kept
}
