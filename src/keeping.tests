import calls { Edit }
import tasks
import test_tabs { css }
import server/scenarios { checkpoint, wait }
import ../share/station { StationDetails }
import ../share/truck { Truck }
import ./main { play }
import ./runs
import ./stations
import ./helpers/accounts { joined, signed_in }
import ./helpers/full_truck { FullTruck }
import ./helpers/mails { mails_to, news_for }
import ./helpers/outback { Outback }
import ./helpers/samples { crates, march, mulga, tanami_run }

test "posted runs are listed with the soonest first" with scenarios, test_tabs {
  play(() => {
    keeper = signed_in("admin")
    _ = keeper.send(Server.keeping.post(tanami_run()))
    _ = keeper.send(Server.keeping.post(RunDetails {
      ..tanami_run(),
      name: "Today",
      day: march(1),
    }))

    expect joined("ann").open_tab("/").texts(css("li h2")) == ["Today", "Tanami run"]
  })
}

test "a run can't be posted for a day that has passed, or by a member" with scenarios {
  play(() => {
    yesterday = RunDetails { ..tanami_run(), day: march(1).plus_days(-1) else never }
    expect signed_in("admin").send(Server.keeping.post(yesterday)) fails e
      and e.message == "That day has already passed."
    expect joined("ann").send(Server.keeping.post(tanami_run())) fails e and e.kind is :forbidden
  })
}

// Neither Ann nor the keeper can change or give up her 2 and 2 crates, and Bo can't add any.
fn expect_frozen(out: Outback, why: Str) {
  for person in [copy out.ann, copy out.keeper] {
    change = out.reserve(out.mulga, crates(2, 2, "Only a note"), was: crates(2, 2))
    giving_up = out.give_up(out.mulga, crates(2, 2))
    expect person.send(change) fails e and e.message.contains(why)
    expect person.send(giving_up) fails e and e.message.contains(why)
  }

  expect out.bo.send(out.reserve(out.brolga, crates(1, 0))) fails e and e.message.contains(why)
  expect out.load() == (2, 2)
}

test "nobody can change a reservation once its run is closed or called off" with scenarios {
  play(() => {
    out = Outback()
    _ = out.ann.send(out.reserve(out.mulga, crates(2, 2)))
    out.keeper.send(out.closing())
    expect_frozen(out, "has closed this run")
    out.keeper.send(out.calling_off("The creek is up."))
    expect_frozen(out, "called off")
    expect out.keeper.send(out.closing()) fails e and e.message.contains("called off")
  })
}

test "a run takes reservations to the end of its own day" with scenarios {
  play(() => {
    out = Outback()
    wait(77h)  // It's now half past eleven on Thursday night at the roadhouse.
    _ = out.ann.send(out.reserve(out.mulga, crates(2, 2)))
    expect out.ann.send(Server.runs.upcoming()).size == 1
    wait(1h)
    expect_frozen(out, "day has passed")
    expect out.ann.send(Server.runs.upcoming()).is_empty()
  })
}

test "a reservation that races the closing is either refused or stops it" with scenarios {
  play(() => {
    out = Outback()
    (closing, late) = (out.closing(), out.reserve(out.mulga, crates(2, 2)))
    simulate(only: [], () => {
      replies = tasks.map_index(2, i => if i == 0 {
        out.keeper.post_call(closing)
      } else {
        out.ann.post_call(late)
      })

      expect replies.count(reply => reply.status() == 200) == 1
      sheet = out.keeper.send(Server.runs.sheet(out.run))
      expect (sheet.run.stage is :closed) == sheet.entries.is_empty()
    })
  })
}

test "a closed run keeps its loading order, even if a distance is corrected" with scenarios {
  play(() => {
    out = Outback()
    _ = out.ann.send(out.reserve(out.mulga, crates(2, 2)))
    _ = out.bo.send(out.reserve(out.brolga, crates(1, 1)))
    out.keeper.send(out.closing())
    farther = Edit.of(mulga(), StationDetails { ..mulga(), km: 400 })
    _ = out.keeper.send(Server.stations.change(out.mulga, farther))
    entries = out.keeper.send(Server.runs.sheet(out.run)).entries
    expect entries.map(entry => entry.station.km) == [180, 40]
  })
}

test "a lapsed run takes reservations again once it's given a new day" with scenarios {
  play(() => {
    out = Outback()
    wait(120h)
    expect out.keeper.send(out.move_to(5)) fails e and e.message == "That day has already passed."
    _ = out.keeper.send(out.move_to(9))
    _ = out.ann.send(out.reserve(out.mulga, crates(2, 2)))
  })
}

test "a closed run can be delayed, but stays closed and keeps its truck" with scenarios {
  play(() => {
    out = Outback()
    _ = out.ann.send(out.reserve(out.mulga, crates(2, 2)))
    out.keeper.send(out.closing())
    bigger = RunDetails { ..tanami_run(), truck: Truck { rows: 9, crates_per_row: 4 } }
    expect out.keeper.send(out.editing(bigger)) fails e and e.message.contains("truck can't change")
    _ = out.keeper.send(out.move_to(9))
    expect_frozen(out, "has closed this run")
  })
}

test "a closed run that has gone can be moved to a new day, but not back" with scenarios {
  play(() => {
    (out, since) = (FullTruck().out, checkpoint())
    out.keeper.send(out.closing())
    wait(240h)
    expect out.ann.send(Server.runs.past()).size == 1
    _ = out.keeper.send(out.move_to(18))
    expect out.ann.send(Server.runs.past()).is_empty()
    expect out.ann.send(Server.runs.upcoming()).map(it => it.run.stage) == [:closed]
    expect out.keeper.send(out.move_to(4, from: 18)) fails e
      and e.message == "That day has already passed."
    expect news_for("ann", since) == "Tanami run now goes on Thursday 18 March 2027."
    expect mails_to("ann", since).size == 1
  })
}

test "neither a run nor a station is deleted from under a reservation" with scenarios {
  play(() => {
    out = Outback()
    while_empty = out.keeper.send(Server.runs.sheet(out.run)).run
    _ = out.ann.send(out.reserve(out.mulga, crates(0, 1)))
    expect out.keeper.send(Server.keeping.delete(Seen.of(while_empty))) fails e
      and e.message.contains("Call it off instead.")
    removal = Server.stations.remove(Seen.of(out.keeper.send(Server.stations.list())[0]))
    expect out.keeper.send(removal) fails e and e.message.contains("has reservations")
  })
}

test "a station's people can't change, close, call off or delete a run" with scenarios {
  play(() => {
    out = Outback()
    shown = out.ann.send(Server.runs.sheet(out.run)).run
    expect out.ann.post_call(out.editing(RunDetails { ..tanami_run(), name: "Mine" })).status()
      == 403
    expect out.ann.post_call(out.closing()).status() == 403
    expect out.ann.post_call(out.calling_off("Ha")).status() == 403
    expect out.ann.post_call(Server.keeping.delete(Seen.of(shown))).status() == 403
  })
}

test "a run isn't deleted if it's closed, or has changed since the keeper looked" with scenarios {
  play(() => {
    out = Outback()
    shown = out.keeper.send(Server.runs.sheet(out.run)).run
    _ = out.keeper.send(out.move_to(9))
    expect out.keeper.send(Server.keeping.delete(Seen.of(shown))) fails e
      and e.code == "changed_elsewhere"

    out.keeper.send(out.closing())
    closed = out.keeper.send(Server.runs.sheet(out.run)).run
    expect out.keeper.send(Server.keeping.delete(Seen.of(closed))) fails e
      and e.message.contains("Call it off instead.")
  })
}

test "a closed run can be renamed and given a new note" with scenarios {
  play(() => {
    out = Outback()
    out.keeper.send(out.closing())
    renamed = RunDetails { ..tanami_run(), name: "Wet run", note: "By the top road." }
    _ = out.keeper.send(out.editing(renamed))
    shown = out.ann.send(Server.runs.sheet(out.run)).run
    expect shown.details == renamed and shown.stage is :closed
  })
}

test "closing is refused if only a note has changed since the keeper looked" with scenarios {
  play(() => {
    out = Outback()
    _ = out.ann.send(out.reserve(out.mulga, crates(2, 2)))
    closing = out.closing()
    _ = out.ann.send(out.reserve(out.mulga, crates(2, 2, "Eggs on top"), was: crates(2, 2)))
    expect out.keeper.send(closing) fails e and e.code == "changed_elsewhere"
  })
}

test "a run on the calendar's last day can be posted, reserved on and shown"
    with scenarios, test_tabs {
  play(() => {
    out = Outback()
    _ = out.keeper.send(out.editing(RunDetails {
      ..tanami_run(),
      day: time.Date.of(9999, 12, 31) else never,
    }))

    _ = out.ann.send(out.reserve(out.mulga, crates(2, 2)))
    expect out.ann.open_tab("/").is_visible("Friday 31 December 9999")
  })
}
