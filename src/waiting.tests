// Waiting for room, and getting on. These scenes call the server directly.
import tasks
import server/scenarios { checkpoint, last_as_reply, wait }
import ../share/run { RunDetails }
import ../share/station { StationDetails }
import ./keeping
import ./main { play }
import ./runs
import ./stations { ListedStation }
import ./helpers/accounts { joined }
import ./helpers/full_truck { FullTruck }
import ./helpers/mails { news_for }
import ./helpers/outback { Outback, in_brief }
import ./helpers/samples { crates, dingo, march, tanami_run }

with scenarios

test "a waiting order takes up no room, and only its own people and the keeper see it" {
  play(() => {
    FullTruck { out, di, dingo: dingo_id } = FullTruck()
    _ = di.send(out.wait_for(dingo_id, crates(0, 4, note: "Flour")))
    expect out.load() == (5, 9) and out.waiting_list() == ["DW 0+4"]
    own = di.send(Server.runs.sheet(out.run))
    expect own.entries.is_empty()
      and own.waiting.map(it => it.order) == [crates(0, 4, note: "Flour")]
    expect di.send(Server.runs.upcoming())[0].waiting == crates(0, 4).load
    for stranger in [copy out.ann, joined("mal")] {
      expect stranger.send(Server.runs.sheet(out.run)).waiting.is_empty()
      expect stranger.send(Server.runs.upcoming())[0].waiting is none
    }

    // It holds up no new reservation, not even its own station's.
    _ = di.send(out.reserve(dingo_id, crates(0, 3)))
    expect out.load() == (5, 12) and out.waiting_list() == ["DW 0+4"]
  })
}

test "an order that fits is simply reserved, whether it's new, replaces one or has been changed" {
  play(() => {
    (FullTruck { out, di, dingo: dingo_id }, since) = (FullTruck(), checkpoint())
    expect di.send(out.wait_for(dingo_id, crates(0, 1))) == crates(0, 1)
    expect di.send(out.wait_for(dingo_id, crates(0, 8), was: crates(0, 1))) == crates(0, 1)
    _ = di.send(out.wait_for(dingo_id, crates(0, 2), was: crates(0, 1), instead_of: crates(0, 8)))
    expect out.load() == (5, 11) and out.waiting_list().is_empty()

    _ = di.send(out.wait_for(dingo_id, crates(0, 8), was: crates(0, 2)))
    _ = di.send(out.change_wait(dingo_id, crates(0, 3), crates(0, 8)))
    expect out.load() == (5, 12) and out.waiting_list().is_empty()
    wait(30s)
    expect since.outgoing_calls("MAIL").is_empty()
    expect out.not_emailed().is_empty()
  })
}

test "a waiting order keeps its place unless either count goes up" {
  (changed, is_first) = each(
    (crates(4, 8, note: "Flour"), true),
    (crates(3, 7), true),
    (crates(5, 4), false),
    (crates(0, 9), false),
  )
  is_from_form = each(false, true)
  play(() => {
    full = FullTruck()
    full.di_waits(4, 8)
    full.brolga_waits(13)
    _ = full.di.send(
      if is_from_form {
        full.out.wait_for(full.dingo, changed, instead_of: crates(4, 8))
      } else {
        full.out.change_wait(full.dingo, changed, crates(4, 8))
      }
    )

    own = "DW {changed.load.chilled}+{changed.load.dry}"
    expect full.out.waiting_list().join(", ")
      == if is_first { "{own}, BRO 0+13" } else { "BRO 0+13, {own}" }
  })
}

test "a waiting order needs a crate, and isn't touched from a screen that's out of date" {
  play(() => {
    FullTruck { out, di, dingo: dingo_id } = FullTruck()
    _ = di.send(out.wait_for(dingo_id, crates(0, 8)))
    expect di.send(out.change_wait(dingo_id, crates(0, 0), crates(0, 8))) fails e
      and e.message == "A waiting order needs at least one crate."
    expect out.keeper.send(out.wait_for("gone", crates(0, 8))) fails e and e.kind is :not_found
    for stale in [
      out.wait_for(dingo_id, crates(0, 9)),
      out.wait_for(dingo_id, crates(0, 9), was: crates(1, 0), instead_of: crates(0, 8)),
      out.change_wait(dingo_id, crates(0, 9), crates(0, 7)),
    ] {
      expect di.send(stale) fails e and e.code == "changed_elsewhere"
    }

    expect di.send(out.withdraw(dingo_id, crates(0, 7))) fails e and e.code == "changed_elsewhere"
    expect out.waiting_list() == ["DW 0+8"]
  })
}

test "saving a reservation leaves a station waiting, and giving it up doesn't" {
  play(() => {
    out = FullTruck().out
    expect out.ann.send(out.reserve(out.mulga, crates(5, 4), was: crates(5, 0))) fails e
      and e.message.contains("Beside 4 dry crates, there's room for 4 chilled crates")
      and e.message.contains("Or beside 5 chilled crates, there's room for 3 dry crates")
    _ = out.ann.send(out.wait_for(out.mulga, crates(5, 4), was: crates(5, 0)))
    _ = out.ann.send(out.reserve(out.mulga, crates(5, 3), was: crates(5, 0)))
    expect out.reserved() == ["BRO 0+9", "MUL 5+3"] and out.waiting_list() == ["MUL 5+4"]
    out.ann.send(out.give_up(out.mulga, crates(5, 3)))
    expect out.reserved() == ["BRO 0+9"] and out.waiting_list().is_empty()
  })
}

// Neither Di nor the keeper can do anything to her order for 4 dry crates.
fn expect_frozen(full: FullTruck, why: Str) {
  out = full.out
  for person in [copy full.di, copy out.keeper] {
    replacing = out.wait_for(full.dingo, crates(0, 5), instead_of: crates(0, 4))
    for call in [replacing, out.change_wait(full.dingo, crates(0, 1), crates(0, 4))] {
      expect person.send(call) fails e and e.message.contains(why)
    }

    expect person.send(out.withdraw(full.dingo, crates(0, 4))) fails e and e.message.contains(why)
    expect in_brief(person.send(Server.runs.sheet(out.run)).waiting) == ["DW 0+4"]
  }
}

test "closing is refused if the list has changed, and then freezes it" {
  play(() => {
    (full, since) = (FullTruck(), checkpoint())
    (out, old_screen) = (full.out, full.out.closing())
    full.di_waits(0, 4)
    expect out.keeper.send(old_screen) fails e and e.code == "changed_elsewhere"
    out.keeper.send(out.closing())
    expect_frozen(full, "has closed this run")
    _ = out.keeper.send(out.move_to(9))
    wait(30s)
    expect since.outgoing_calls("MAIL di@example.com").is_empty()
    expect_frozen(full, "has closed this run")
  })
}

test "the list freezes when the run's day passes, or it's called off" {
  play(() => {
    full = FullTruck()
    full.di_waits(0, 4)
    wait(96h)
    expect_frozen(full, "day has passed")
    full.out.keeper.send(full.out.calling_off("Rain."))
    expect_frozen(full, "called off")
  })
}

test "a closed run keeps the name, mark and distance of a station that missed out" {
  play(() => {
    full = FullTruck()
    full.di_waits(0, 4)
    full.out.keeper.send(full.out.closing())
    bore = StationDetails { name: "Dingo Bore", mark: "DB", km: 5, contact: "UHF 3" }
    _ = full.out.keeper.send(Server.stations.change(full.dingo, Edit.of(dingo(), bore)))
    for person in [copy full.di, copy full.out.keeper] {
      expect person.send(Server.runs.sheet(full.out.run)).waiting.map(it => it.station)
        == [StationDetails { ..dingo(), contact: "UHF 3" }]
    }
  })
}

test "a waiting order stops its run being deleted and its station being removed" {
  has_missed_out = each(false, true)
  play(() => {
    first = FullTruck().out
    (keeper, ann) = (first.keeper, first.ann)
    out = Outback { ..first, run: keeper.send(Server.keeping.post(tanami_run())) }
    details = StationDetails { name: "Emu Bore", mark: "EB", km: 20 }
    id = keeper.send(Server.stations.add(details))
    refusals = refusals_to_ann(out, id)
    _ = keeper.send(out.wait_for(id, crates(0, 21)))
    _ = ann.send(out.reserve(out.mulga, crates(1, 0)))
    ann.send(out.give_up(out.mulga, crates(1, 0)))
    expect refusals_to_ann(out, id) == refusals

    if has_missed_out { wait(96h) }
    deleting = Server.keeping.delete(Seen.of(keeper.send(Server.runs.sheet(out.run)).run))
    removing = Server.stations.remove(Seen.of(ListedStation { id, details }))
    for call in [copy deleting, copy removing] {
      expect keeper.send(call) fails e and e.message.contains("waiting list")
    }

    if has_missed_out { return }
    keeper.send(out.withdraw(id, crates(0, 21)))
    keeper.send(deleting)
    keeper.send(removing)
  })
}

fn refusals_to_ann(out: Outback, station_id: Str) -> List<Text> {
  replies = [
    out.ann.post_call(out.wait_for(station_id, crates(0, 22), instead_of: crates(0, 21))),
    out.ann.post_call(out.change_wait(station_id, crates(0, 22), crates(0, 21))),
    out.ann.post_call(out.withdraw(station_id, crates(0, 21))),
  ]
  expect replies.all(reply => reply.status() == 403)
  replies.map(reply => reply.body)
}

test "an order that doesn't fit holds up nobody, and gets on when the truck is bigger" {
  play(() => {
    full = FullTruck()
    full.di_waits(0, 8)
    full.brolga_waits(13)
    full.ann_cuts()
    expect full.out.reserved() == ["BRO 0+13", "MUL 4+0"] and full.out.waiting_list() == ["DW 0+8"]
    _ = full.swap_truck(7)
    expect full.out.load() == (4, 21) and full.out.waiting_list().is_empty()
  })
}

test "the room goes to the first order that fits" {
  is_lowered = each(true, false)
  play(() => {
    full = FullTruck()
    out = full.out
    full.di_waits(0, 5)
    full.brolga_waits(13)
    _ = full.di.send(
      out.change_wait(full.dingo, crates(0, if is_lowered { 4 } else { 6 }), crates(0, 5))
    )
    full.ann_cuts()
    if is_lowered {
      expect out.reserved() == ["BRO 0+9", "DW 0+4", "MUL 4+0"]
        and out.waiting_list() == ["BRO 0+13"]
    } else {
      expect out.reserved() == ["BRO 0+13", "MUL 4+0"] and out.waiting_list() == ["DW 0+6"]
    }
  })
}

test "an order that frees a row lets on one that was ahead of it" {
  play(() => {
    full = FullTruck()
    out = full.out
    _ = out.keeper.send(out.reserve(out.brolga, crates(0, 12), was: crates(0, 9)))
    _ = full.di.send(out.reserve(full.dingo, crates(1, 0)))
    _ = out.keeper.send(out.wait_for(out.brolga, crates(0, 14), was: crates(0, 12)))
    _ = full.di.send(out.wait_for(full.dingo, crates(0, 1), was: crates(1, 0)))
    expect out.waiting_list() == ["BRO 0+14", "DW 0+1"]
    full.ann_cuts()
    expect out.reserved() == ["BRO 0+14", "DW 0+1", "MUL 4+0"]
    expect out.load() == (4, 15) and out.waiting_list().is_empty()
  })
}

type RoomMaker = giving_up | waiting_for_less | changing_to_less

test "any change that makes room lets an order on, as it was last saved" {
  maker = RoomMaker.all[each(0..RoomMaker.all.size)]
  play(() => {
    full = FullTruck()
    out = full.out
    full.di_waits(0, 4)
    _ = out.keeper.send(out.change_wait(full.dingo, crates(0, 4, note: "Flour"), crates(0, 4)))
    waiting = full.di.send(Server.runs.sheet(out.run)).waiting
    wait(1h)
    match maker {
      :giving_up => out.ann.send(out.give_up(out.mulga, crates(5, 0)))
      :waiting_for_less =>
        _ = out.ann.send(out.wait_for(out.mulga, crates(4, 0), was: crates(5, 0)))
      :changing_to_less => {
        _ = out.ann.send(out.wait_for(out.mulga, crates(9, 0), was: crates(5, 0)))
        _ = out.ann.send(out.change_wait(out.mulga, crates(4, 0), crates(9, 0)))
      }
    }

    expect full.di.send(Server.runs.sheet(out.run)).entries == waiting
    expect waiting[0].saved_by == "Admin" and out.waiting_list().is_empty()
  })
}

test "nobody gets on a run whose day has passed, until it has a new one" {
  play(() => {
    (full, since) = (FullTruck(), checkpoint())
    out = full.out
    full.di_waits(0, 4)
    wait(96h)
    bigger = full.swap_truck(6)
    expect out.load() == (5, 9) and out.waiting_list() == ["DW 0+4"]
    later = RunDetails { ..bigger, day: march(9) }
    _ = out.keeper.send(out.editing(later, shown: bigger))
    expect out.load() == (5, 13) and out.waiting_list().is_empty()
    expect news_for("di", since).ends_with("Tanami run goes on Tuesday 9 March 2027.")
    expect last_as_reply(since.outgoing_calls("MAIL di@example.com")).body
      .contains("has 4 dry crates")
  })
}

test "a run that's closed after its day has passed lets nobody on, even with a new day" {
  play(() => {
    full = FullTruck()
    out = full.out
    full.di_waits(0, 4)
    wait(96h)
    bigger = full.swap_truck(6)
    out.keeper.send(out.closing())
    later = RunDetails { ..bigger, day: march(9) }
    _ = out.keeper.send(out.editing(later, shown: bigger))
    expect out.load() == (5, 9) and out.waiting_list() == ["DW 0+4"]
  })
}

test "when a cut races a withdrawal and a grab, the row goes to the list unless that's withdrawn" {
  play(() => {
    full = FullTruck()
    out = full.out
    full.di_waits(0, 4)
    simulate(only: [], () => {
      (cut, withdrawal, grab) = tasks.all(
        () => out.ann.post_call(out.reserve(out.mulga, crates(4, 0), was: crates(5, 0))),
        () => full.di.post_call(out.withdraw(full.dingo, crates(0, 4))),
        () => out.keeper.post_call(out.reserve(out.brolga, crates(0, 16), was: crates(0, 9))),
      )
      expect cut.status() == 200 and out.waiting_list().is_empty()
      if withdrawal.status() == 200 {
        expect out.load() == (4, if grab.status() == 200 { 16 } else { 9 })
      } else {
        expect withdrawal.body.contains("no longer waiting") and grab.body.contains("won't fit")
        expect out.reserved() == ["BRO 0+9", "DW 0+4", "MUL 4+0"]
      }
    })
  })
}
