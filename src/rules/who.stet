// The rules about who may change what. No rule can see a reply, so the rest is in access.stet.
part of state

fn is_by_keeper(tx: Tx) -> Bool { tx.role >= Role.keeper.rank() }

fn only_keepers_rename_others(before: State, after: State, edit tx: Tx) {
  only_own_name =
    after.names.all_changes(before.names, (member_id, _, _) => member_id == tx.user_id)
  tx.guard_rule("only a keeper can set someone else's name", only_own_name or is_by_keeper(tx))
}

fn only_keepers_change_stations(before: State, after: State, edit tx: Tx) {
  keeper_lists_stations = after.stations.all_changes(before.stations, (_, _, _) => is_by_keeper(tx))
  kept = tx.keeps_rule("only a keeper changes the list of stations", keeper_lists_stations)
  proved require kept
}

fn only_keepers_link_people(before: State, after: State, edit tx: Tx) {
  keeper_links_people = after.homes.all_changes(before.homes, (_, _, _) => is_by_keeper(tx))
  kept = tx.keeps_rule("only a keeper links people to stations", keeper_links_people)
  proved require kept
}

// A reservation changes its run's load, and nothing else about it.
fn only_keepers_change_runs(before: State, after: State, edit tx: Tx) {
  keeper_posts = after.runs.all_changes(before.runs, (_, old_run, new_run) => {
    is_by_keeper(tx)
      or (old_run is some(was) and new_run is some(run) and run == Run { ..was, load: run.load })
  })

  kept = tx.keeps_rule("only a keeper posts or changes a run", keeper_posts)
  proved require kept
}

fn only_own_people_reserve(before: State, after: State, edit tx: Tx) {
  is_own = after.reservations.all_changes(before.reservations, (key, _, _) => {
    is_by_keeper(tx) or before.homes.get(tx.user_id) == key.1 or has_got_on(before, after, key)
  })

  kept = tx.keeps_rule("only its own people or a keeper reserve for a station", is_own)
  proved require kept
}

fn only_own_people_wait(before: State, after: State, edit tx: Tx) {
  is_own_wait = after.waiting.all_changes(before.waiting, (key, _, _) => {
    is_by_keeper(tx) or before.homes.get(tx.user_id) == key.1 or has_got_on(before, after, key)
  })

  kept = tx.keeps_rule("only its own people or a keeper wait for a station", is_own_wait)
  proved require kept
}

fn homes_are_stations(before: State, after: State, edit checks: Checks) {
  has_home = after.homes.all_new_values(before.homes, id => id, id => after.stations.has(id))
  none_homeless = after.stations.all_changes(before.stations, (id, _, _) => {
    after.stations.has(id) or after.homes.count_by(it => it.station, id) == 0
  })

  kept = checks.keeps_rule("a person's station is in the book", has_home and none_homeless)
  proved require kept
}
