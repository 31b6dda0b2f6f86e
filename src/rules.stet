// The rules that every change has to follow, whichever mutation made it. If one is broken, nothing
// is saved. Each `proved require` has `stet prove` show that no mutation can break the rule.
part of state

pub State is saved_state.Stored {
  keeps_members = true
  keeps_jobs = true
  staff_role = Role.keeper.rank()  // The lowest rank for an export that takes `Staff`.

  fn rules(before: State, after: State, edit tx: saved_state.Tx) {
    State { names, stations, homes, runs } = after
    is_keeper = tx.role >= Role.keeper.rank()

    only_own_name = names.all_changes(before.names, (member_id, _, _) => member_id == tx.user_id)
    tx.guard_rule("only a keeper can set someone else's name", only_own_name or is_keeper)

    keeper_lists_stations = stations.all_changes(before.stations, (_, _, _) => is_keeper)
    kept_stations =
      tx.keeps_rule("only a keeper changes the list of stations", keeper_lists_stations)
    proved require kept_stations

    keeper_links_people = homes.all_changes(before.homes, (_, _, _) => is_keeper)
    kept_homes = tx.keeps_rule("only a keeper links people to stations", keeper_links_people)
    proved require kept_homes

    by_keeper = runs.all_changes(before.runs, (_, _, _) => is_keeper)
    kept_by_keeper = tx.keeps_rule("only a keeper posts or changes a run", by_keeper)
    proved require kept_by_keeper
  }
}
