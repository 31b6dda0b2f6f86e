import calls { Edit, Seen }
import server/access_test { Customer }
import server/request_search
import server/scenarios { Reply, TestClient, anonymous, wait }
import server/two_worlds
import ../share/order { Order }
import ../share/station { StationDetails }
import ./account
import ./keeping
import ./main { play }
import ./people
import ./reservations
import ./runs
import ./stations { ListedStation }
import ./waiting
import ./helpers/accounts { id_of, invited, joined, signed_in }
import ./helpers/outback { Fate, Outback }
import ./helpers/samples { crates, dingo, going_on, mulga, tanami_run }

// This fails if a user can see or change what's another's, or use what's only for staff. It finds
// each export by itself. What the app is meant to share is listed here.
test "each route keeps users apart" with scenarios {
  set_time_limit(5m)
  access_test.run(play, set_up_users, [
    :shared("/_calls/account/join"),
    :shared("/_calls/reset/*"),
    :shared("/_calls/runs/*"),
    // Every station reserves on the same runs.
    :shared_input("POST /_calls/reservations/*", "run_id"),
    :shared_input("POST /_calls/waiting/*", "run_id"),
  ])
}

// The test above lets a `:shared` route send anything. These play a scene twice, changing only a
// secret, and fail if any route then sends an outsider something different.
test "only keepers can tell what a member's email address is" with scenarios {
  set_time_limit(5m)
  two_worlds.run(play, worlds => {
    out = Outback()
    _ = worlds.secretly_either(
      owner: out.keeper,
      outsiders: [out.bo, anonymous()],
      () => out.keeper.post_call(Server.people.invite("Cy", "cy@example.com", :member, none)),
      () => out.keeper.post_call(Server.people.invite("Cy", "si@example.com", :member, none)),
    )
    pry(out, out.bo)
  })
}

test "nobody else can tell which station has reserved, or its note, whatever becomes of the run"
    with scenarios {
  set_time_limit(5m)
  fate = Fate.all[each(0..Fate.all.size)]
  two_worlds.run(play, worlds => {
    (out, newcomer) = (Outback(), joined("mal"))
    dingo_id = out.keeper.send(Server.stations.add(StationDetails { ..dingo(), km: 300 }))

    // Bo's station lies between the other two, so his own place in the loading order is a secret.
    _ = out.bo.send(out.reserve(out.brolga, crates(1, 1)))
    _ = worlds.secretly_either(
      owner: out.keeper,
      outsiders: [out.bo, newcomer, anonymous()],
      () => out.keeper.post_call(out.reserve(out.mulga, crates(5, 3, "Insulin"))),
      () => out.keeper.post_call(out.reserve(dingo_id, crates(5, 3, "Rum"))),
    )
    out.bring_about(fate)
    pry(out, out.bo)
    pry(out, newcomer)
  })
}

test "nobody else can tell how many stations share a load, or how it's split" with scenarios {
  set_time_limit(5m)
  fate = each(Fate.stays_open, Fate.closed)
  two_worlds.run(play, worlds => {
    (out, newcomer) = (Outback(), joined("mal"))
    dingo_id = out.keeper.send(Server.stations.add(dingo()))
    _ = worlds.secretly_either(
      owner: out.keeper,
      outsiders: [out.bo, newcomer, anonymous()],
      () => out.keeper.post_call(out.reserve(out.mulga, crates(5, 3))),
      () => {
        _ = out.keeper.send(out.reserve(dingo_id, crates(4, 1)))
        out.keeper.post_call(out.reserve(out.mulga, crates(1, 2)))
      },
    )
    out.bring_about(fate)
    pry(out, out.bo)
    pry(out, newcomer)
  })
}

test "nobody else can tell whether a station is waiting, and no station can tell its own place"
    with scenarios {
  set_time_limit(5m)
  fate = each(Fate.stays_open, Fate.closed_and_gone)
  two_worlds.run(play, worlds => {
    (out, newcomer) = (Outback(), joined("mal"))
    _ = out.bo.send(out.reserve(out.brolga, crates(1, 1)))
    _ = worlds.secretly(
      owner: out.keeper,
      outsiders: [out.bo, newcomer, anonymous()],
      () => out.keeper.post_call(out.wait_for(out.mulga, crates(5, 30, "Insulin"))),
    )
    _ = out.bo.send(out.wait_for(out.brolga, crates(0, 25), was: crates(1, 1)))
    out.bring_about(fate)
    pry(out, out.bo)
    pry(out, newcomer)
  })
}

test "nobody else can tell whose orders have come over to a replacement" with scenarios {
  set_time_limit(5m)
  two_worlds.run(play, worlds => {
    (out, newcomer) = (Outback(), joined("mal"))
    dingo_id = out.keeper.send(Server.stations.add(dingo()))
    _ = out.bo.send(out.reserve(out.brolga, crates(1, 1)))
    _ = worlds.secretly_either(
      owner: out.keeper,
      outsiders: [out.bo, newcomer, anonymous()],
      () => out.keeper.post_call(out.reserve(dingo_id, crates(5, 3, "Rum"))),
      () => {
        _ = out.keeper.send(out.wait_for(out.mulga, crates(5, 30, "Insulin")))
        out.keeper.post_call(out.reserve(out.mulga, crates(5, 3, "Insulin")))
      },
    )
    out.bring_about(:called_off)
    new = out.replaced(going_on(11))
    for outsider in [copy out.bo, newcomer] {
      _ = outsider.post_call(out.replacing(going_on(12)))
      _ = outsider.send(Server.runs.sheet(out.run))
      pry(new, outsider)
    }
  })
}

test "nobody else can tell whose order has got on" with scenarios {
  set_time_limit(5m)
  two_worlds.run(play, worlds => {
    (out, newcomer) = (Outback(), joined("mal"))
    dingo_id = out.keeper.send(Server.stations.add(dingo()))
    _ = out.bo.send(out.reserve(out.brolga, crates(1, 16)))
    _ = worlds.secretly_either(
      owner: out.keeper,
      outsiders: [out.bo, newcomer, anonymous()],
      () => out.keeper.post_call(out.wait_for(out.mulga, crates(5, 3, "Insulin"))),
      () => out.keeper.post_call(out.wait_for(dingo_id, crates(5, 3, "Rum"))),
    )
    _ = out.bo.send(out.reserve(out.brolga, crates(1, 1), was: crates(1, 16)))
    expect out.load() == (6, 4)
    pry(out, out.bo)
    pry(out, newcomer)
  })
}

test "only keepers can tell who is listed as not emailed, even at a station that is"
    with scenarios {
  set_time_limit(5m)
  two_worlds.run(play, worlds => {
    (out, newcomer) = (Outback(), joined("mal"))
    (ann_id, bo_id) = (id_of(out.keeper, "ann"), id_of(out.keeper, "bo"))
    _ = out.ann.send(out.reserve(out.mulga, crates(5, 3)))
    _ = out.bo.send(out.reserve(out.brolga, crates(1, 1)))
    _ = worlds.secretly_either(
      owner: out.keeper,
      outsiders: [out.ann, out.bo, newcomer, anonymous()],
      () => move_while_away(out, ann_id, out.mulga),
      () => move_while_away(out, bo_id, out.brolga),
    )
    for outsider in [copy out.ann, copy out.bo, newcomer] { pry(out, outsider) }
  })
}

// Moves the run while this person is unlinked, which leaves just their station listed.
fn move_while_away(out: Outback, user_id: Text, home: Text) -> Reply {
  out.keeper.send(Server.people.set_station(user_id, none))
  _ = out.keeper.send(out.move_to(9))
  wait(30s)
  expect out.not_emailed() == [home]
  out.keeper.post_call(Server.people.set_station(user_id, home))
}

// Sends the calls whose arguments two_worlds can't make up, so that it compares their replies too.
fn pry(out: Outback, outsider: TestClient) {
  _ = outsider.post_call(out.reserve(out.mulga, crates(1, 0), was: crates(5, 3, "Insulin")))
  _ = outsider.post_call(out.give_up(out.mulga, crates(1, 1)))
  _ = outsider.post_call(out.reserve(out.brolga, crates(1, 0)))

  // This is too much, so the reply says what would fit.
  _ = outsider.post_call(out.reserve(out.brolga, crates(20, 0), was: crates(1, 1)))
  _ = outsider.post_call(out.reserve(out.brolga, crates(1, 0), was: crates(1, 1)))
  _ = outsider.post_call(out.wait_for(out.mulga, crates(0, 40)))
  _ = outsider.post_call(out.change_wait(out.mulga, crates(0, 40), crates(5, 30, "Insulin")))
  _ = outsider.post_call(out.withdraw(out.mulga, crates(5, 30, "Insulin")))
  _ = outsider.post_call(out.wait_for(out.brolga, crates(0, 25), was: crates(1, 0)))
  _ = outsider.post_call(out.change_wait(out.brolga, crates(0, 26), crates(0, 25)))
  _ = outsider.post_call(out.withdraw(out.brolga, crates(0, 26)))
  _ = outsider.post_call(Server.stations.change(out.mulga, Edit.of(mulga(), mulga())))
  _ = outsider.post_call(Server.people.withdraw(id_of(out.keeper, "ann")))
  name = outsider.send(Server.account.me()).name
  _ = outsider.post_call(Server.account.rename(Edit.of(name, "{name} B")))

  sheet = outsider.send(Server.runs.sheet(out.run))
  _ = outsider.post_call(Server.keeping.delete(Seen.of(sheet.run)))
  _ = outsider.post_call(Server.keeping.close(Seen.of(sheet)))
  _ = outsider.post_call(out.calling_off("Rain."))
}

// This sends generated requests, and fails if one breaks a rule or panics instead of being refused.
test "no request breaks a rule" (seed: request_search.Seed) with scenarios {
  set_time_limit(5m)
  request_search.run(play, seed, set_up_users)
}

// List what a lower role may use after `except`, so that a route that's added later is refused too.
const only_for_admins = """
  /_calls/people/* except /_calls/people/list /_calls/people/invite /_calls/people/withdraw
  /_calls/people/set_disabled /_calls/people/set_station /_calls/people/waiting_count
  """

// This is called for each of two users, on one server. If the test can't make an export work, it
// prints a line to add here, and a release waits for that.
fn set_up_users(name: Str) -> Customer {
  (user, signed_out, admin) = (joined(name), joined("old-{name}"), signed_in("admin"))
  expect signed_out.post("/_calls/sign_out", "").status() == 204
  ((clerk, _), (leaver, leaver_id)) =
    (invited("clerk-{name}", :keeper), invited("left-{name}", :keeper))
  finish_with_runs(admin)
  reserve_for_own_station(user, name, admin)
  undo_mistakes(admin, name)
  replace_a_run(admin)
  Customer {
    people: [user],
    staff: [copy admin, copy clerk],  // They may see every user's data.
    staff_only: ["/_calls/keeping/*", "/_calls/people/*", "/_calls/stations/*"],
    refused: [(signed_out, "/_calls/account/me"), (clerk, only_for_admins)],
    leavers: [(leaver, admin.new_call(Server.people.set_disabled(leaver_id, true)))],
  }
}

fn reserve_for_own_station(user: TestClient, name: Str, keeper: TestClient) {
  details = StationDetails { name: "{name} Downs", mark: name.first_bytes(3), km: 40 }
  station_id = keeper.send(Server.stations.add(details))
  keeper.send(Server.people.set_station(id_of(keeper, name), station_id))
  keeper.send(Server.people.invite("Cook", "cook-{name}@example.com", :member, station_id))

  run_id = keeper.send(Server.keeping.post(tanami_run()))
  wanted = crates(2, 3, "Medicine for {name}")
  _ = user.send(Server.reservations.save(run_id, station_id, Edit.of(Order {}, wanted)))
  user.send(Server.reservations.give_up(run_id, station_id, Seen.of(wanted), Seen.of(none)))
  _ = user.send(Server.reservations.save(run_id, station_id, Edit.of(Order {}, wanted)))

  (more, most) = (crates(2, 30, "Flour for {name}"), crates(2, 40, "Flour for {name}"))
  waiting_for_more =
    Server.waiting.join(run_id, station_id, Seen.of(Order {}), Edit.of(wanted, more))
  _ = user.send(waiting_for_more)
  _ = user.send(Server.waiting.change(run_id, station_id, Edit.of(more, most)))
  user.send(Server.waiting.withdraw(run_id, station_id, Seen.of(most)))
  _ = user.send(waiting_for_more)
}

// These take what the keeper saw, which the search can't make up.
fn finish_with_runs(keeper: TestClient) {
  closed = keeper.send(Server.keeping.post(tanami_run()))
  keeper.send(Server.keeping.close(Seen.of(keeper.send(Server.runs.sheet(closed)))))
  _ = keeper.send(Server.keeping.change(closed, Edit.of(tanami_run(), going_on(9))))
  called_off = keeper.send(Server.keeping.post(tanami_run()))
  keeper.send(Server.keeping.call_off(called_off, Seen.of(tanami_run()), "Rain."))
  deleted = keeper.send(Server.keeping.post(tanami_run()))
  keeper.send(Server.keeping.delete(Seen.of(keeper.send(Server.runs.sheet(deleted)).run)))
}

// Only a station that's unused can be removed, and only someone who hasn't accepted be withdrawn.
fn undo_mistakes(keeper: TestClient, name: Str) {
  // With this name they're first in the list of people, where a replay can find their id again.
  keeper.send(Server.people.invite("A temp", "temp-{name}@example.com", :member, none))
  keeper.send(Server.people.withdraw(id_of(keeper, "temp-{name}")))

  details = StationDetails { name: "{name} Bore", mark: "{name.first_bytes(2)}2", km: 10 }
  id = keeper.send(Server.stations.add(details))
  keeper.send(Server.stations.remove(Seen.of(ListedStation { id, details })))
}

// A run is only replaced once, so this has to come last for the test to try it as someone else.
fn replace_a_run(keeper: TestClient) {
  id = keeper.send(Server.keeping.post(tanami_run()))
  keeper.send(Server.keeping.call_off(id, Seen.of(tanami_run()), "Rain."))
  _ = keeper.send(Server.keeping.post_replacement(id, going_on(11)))
}
