// The rules that every change has to follow, whichever mutation made it, under their headings in
// NOTES.md. If one is broken, nothing is saved. Each is a function in rules/. Where that has a
// `proved require`, `stet prove` shows that no mutation can break the rule.
part of state

pub State is saved_state.Stored {
  keeps_members = true
  keeps_jobs = true
  staff_role = Role.keeper.rank()  // The lowest rank for an export that takes `Staff`.

  fn rules(before: State, after: State, edit tx: Tx) {
    // A new table won't compile until it's named here, which is a reminder to give it rules.
    State {
      names: _,
      stations: _,
      homes: _,
      runs: _,
      reservations: _,
      not_emailed: _,
      waiting: _,
      last_ticket: _,
    } = after

    // Who may see and do what (rules/who.stet)
    only_keepers_rename_others(before, after, edit tx)
    only_keepers_change_stations(before, after, edit tx)
    only_keepers_link_people(before, after, edit tx)
    only_keepers_change_runs(before, after, edit tx)
    only_own_people_reserve(before, after, edit tx)
    only_own_people_wait(before, after, edit tx)

    // Closing (rules/closing.stet)
    reservations_freeze(before, after, edit tx)
    waiting_orders_freeze(before, after, edit tx)
    no_run_gets_a_past_day(before, after, edit tx)
    closing_is_final(before, after, edit tx)
    only_closing_sets_labels(before, after, edit tx)

    // The waiting list (rules/waiting.stet)
    none_that_fits_waits(before, after, edit tx)
    larger_orders_go_to_the_back(before, after, edit tx)

    // Replacing (rules/replacing.stet)
    only_called_off_runs_are_replaced(before, after, edit tx)
    all_orders_come_over(before, after, edit tx)

    // Telling the stations (rules/telling.stet)
    news_marks_all_not_emailed(before, after, edit tx)
    only_news_marks_not_emailed(before, after, edit tx)
    no_user_marks_a_station_emailed(before, after, edit tx)

    // With a line of its own, this function passes the rules' lines on for each mutation to prove.
    // Without it, they'd have to be true of any two states at all.
    proved require true
  }

  // These are also tested on the rows that a new release starts with.
  fn invariants(before: State, after: State, edit checks: Checks) {
    // The load (rules/load.stet)
    loads_fit(before, after, edit checks)
    loads_are_sums(before, after, edit checks)
    reservations_are_filed_by_run(before, after, edit checks)
    reservations_have_stations(before, after, edit checks)

    // Who may see and do what (rules/who.stet)
    homes_are_stations(before, after, edit checks)

    // Closing (rules/closing.stet)
    loading_orders_are_complete(before, after, edit checks)

    // The waiting list (rules/waiting.stet)
    waiting_orders_have_runs_and_stations(before, after, edit checks)

    // Replacing (rules/replacing.stet)
    no_run_is_replaced_twice(before, after, edit checks)

    // Telling the stations (rules/telling.stet)
    not_emailed_have_space(before, after, edit checks)

    proved require true  // as in `rules`
  }
}
