import server/scenarios { Checkpoint, checkpoint, kill, last_as_reply, set_peer, start, wait }
import ../share/run { RunDetails }
import ./keeping
import ./main { play }
import ./people
import ./stations
import ./helpers/accounts { accept, id_of, invited, send_invitation }
import ./helpers/full_truck { FullTruck }
import ./helpers/mails { latest_news, mails_to, news_for }
import ./helpers/outback { Outback }
import ./helpers/samples { crates, dingo, going_on, march, tanami_run }

test "only the stations with space on a run hear that it's moved or called off" with scenarios {
  play(() => {
    out = Outback()
    _ = out.ann.send(out.reserve(out.mulga, crates(2, 2)))
    (_, leaver_id) = invited("cy", station_id: out.mulga)
    out.keeper.send(Server.people.set_disabled(leaver_id, true))
    since = checkpoint()

    noted = RunDetails { ..tanami_run(), note: "Bring your empties." }
    _ = out.keeper.send(out.editing(noted))
    expect news_for("ann", since) == ""

    later = RunDetails { ..noted, day: march(9) }
    _ = out.keeper.send(out.editing(later, shown: noted))
    expect news_for("ann", since) == "Tanami run now goes on Tuesday 9 March 2027."

    out.keeper.send(out.calling_off("The creek is up.", shown: later))
    expect news_for("ann", since) == "Tanami run won't go on Tuesday 9 March 2027. The creek is up."
    expect news_for("bo", since) == "" and news_for("cy", since) == ""
  })
}

// Ann and Cy are from Mulga Downs, and Bo and Di from Brolga Creek, which both have space on the
// run. Ed's station only has space on another run, and Flo has no station.
fn crowded_outback() -> Outback {
  out = Outback()
  dingo_id = out.keeper.send(Server.stations.add(dingo()))
  for (name, home) in [("cy", copy out.mulga), ("di", copy out.brolga), ("ed", copy dingo_id)] {
    _ = invited(name, station_id: home)
  }

  _ = invited("flo")
  _ = out.ann.send(out.reserve(out.mulga, crates(2, 0, "Insulin")))
  _ = out.keeper.send(out.reserve(out.brolga, crates(0, 1, "Rum")))
  elsewhere = Outback { ..out, run: out.keeper.send(Server.keeping.post(tanami_run())) }
  _ = out.keeper.send(elsewhere.reserve(dingo_id, crates(1, 1)))
  out
}

// A name for each mail that's been sent.
fn mailed(since: Checkpoint) -> Text {
  wait(30s)
  names = ["admin", "ann", "bo", "cy", "di", "ed", "flo"].flat_map(
    name => since.outgoing_calls("MAIL {name}@example.com").map(_ => Text(name))
  )
  expect since.outgoing_calls("MAIL").size == names.size
  names.join(" ")
}

test "all the people of each station with space get one mail, even if the run is closed or past"
    with scenarios {
  (is_closed, is_past, is_moved) = (each(false, true), each(false, true), each(false, true))
  play(() => {
    out = crowded_outback()
    since = checkpoint()
    if is_closed { out.keeper.send(out.closing()) }
    if is_past { wait(96h) }
    expect mailed(since) == ""

    (subject, news) = if is_moved {
      _ = out.keeper.send(out.move_to(9))
      ("A truck run has a new day", "Tanami run now goes on Tuesday 9 March 2027.")
    } else {
      out.keeper.send(out.calling_off("Rain."))
      ("A truck run has been called off", "Tanami run won't go on Thursday 4 March 2027. Rain.")
    }

    expect mailed(since) == "ann bo cy di"

    // This is the whole text, so it names no other station.
    mail = last_as_reply(since.outgoing_calls("MAIL di@example.com"))
    expect mail.header("subject") == subject
    share = if is_moved { "1 dry crate" } else { "reserved space" }
    expect mail.body.lines()
      == [news, "", "Your station has {share} on it: https://app.example/runs/{out.run}"]
  })
}

test "a run that's brought forward is news too, but a change that's refused isn't" with scenarios {
  play(() => {
    (out, since) = (crowded_outback(), checkpoint())
    wait(24h)
    expect out.keeper.send(out.move_to(1)) fails e and e.message.contains("already passed")
    expect mailed(since) == ""
    _ = out.keeper.send(out.move_to(2))
    expect mailed(since) == "ann bo cy di"
  })
}

test "the mail still goes out if the server crashes as soon as it has replied" with scenarios {
  play(() => {
    (out, since) = (crowded_outback(), checkpoint())
    out.keeper.send(out.calling_off("Rain."))
    kill()
    start([])
    for name in ["ann", "bo", "cy", "di"] { expect news_for(name, since).ends_with("Rain.") }
  })
}

test "a mail that's held up is sent later, with the run's latest news" with scenarios {
  play(() => {
    (out, since) = (crowded_outback(), checkpoint())
    set_peer("smtp", :down)
    _ = out.keeper.send(out.move_to(9))
    expect mailed(since) == ""
    out.keeper.send(out.calling_off("Rain.", shown: going_on(9)))
    set_peer("smtp", :ok)
    wait(15m)
    expect mailed(since) == "ann ann bo bo cy cy di di"
    expect since.outgoing_calls("MAIL").all(call => last_as_reply([call]).body.contains("won't go"))
  })
}

test "someone who is invited isn't told, and their station stays listed, until they've accepted"
    with scenarios {
  play(() => {
    out = FullTruck().out
    code = send_invitation(out.keeper, "cy", :member, out.brolga)
    since = checkpoint()
    _ = out.keeper.send(out.move_to(6))
    expect mailed(since) == "ann" and out.not_emailed() == [out.brolga]

    accept(code)
    wait(15m)
    expect mailed(since) == "ann" and out.not_emailed() == [out.brolga]

    _ = out.keeper.send(out.move_to(7, from: 6))
    expect mailed(since) == "ann ann cy" and out.not_emailed().is_empty()
    [mail] = mails_to("cy", since) else never
    expect mail.contains("Sunday 7 March") and mail.contains("9 dry crates")
  })
}

test "someone who accepts while their mail is held up gets it, and it counts" with scenarios {
  play(() => {
    out = FullTruck().out
    code = send_invitation(out.keeper, "cy", :member, out.brolga)
    since = checkpoint()
    kill()
    start(["MAIL_FROM=nobody"])
    _ = out.keeper.send(out.move_to(6))
    accept(code)
    expect mailed(since) == "" and out.not_emailed() == [out.brolga, out.mulga]

    kill()
    start(["MAIL_FROM=app@example.com"])
    expect mailed(since) == "ann cy" and out.not_emailed().is_empty()
    [mail] = mails_to("cy", since) else never
    expect mail.contains("Saturday 6 March") and mail.contains("9 dry crates")
  })
}

test "a slow mail about a new day doesn't arrive after the run's been called off" with scenarios {
  play(() => {
    out = Outback()
    _ = out.ann.send(out.reserve(out.mulga, crates(2, 2)))
    since = checkpoint()
    simulate(replay: "slow(smtp_request, 1)", () => {
      _ = out.keeper.send(out.move_to(9))
      out.keeper.send(out.calling_off("Rain.", shown: going_on(9)))
      wait(2m)
    })

    expect news_for("ann", since) == "Tanami run won't go on Tuesday 9 March 2027. Rain."
  })
}

test "whatever goes wrong, the last mail that someone gets has the run's latest news"
    with scenarios {
  set_time_limit(2m)
  is_called_off = each(false, true)
  play(() => {
    out = Outback()
    _ = out.ann.send(out.reserve(out.mulga, crates(2, 2)))
    _ = out.bo.send(out.reserve(out.brolga, crates(1, 0)))
    since = checkpoint()
    simulate(() => {
      _ = out.keeper.post_call(out.move_to(9))
      _ = if is_called_off {
        out.keeper.post_call(out.calling_off("Rain.", shown: going_on(9)))
      } else {
        out.keeper.post_call(out.move_to(16, from: 9))
      }

      wait(2m)
    })

    wait(15m)
    for name in ["ann", "bo"] { expect news_for(name, since) == latest_news(out) }
  })
}

test "a mail that's held up doesn't tell a station that has given up that it has space"
    with scenarios {
  play(() => {
    (out, since) = (crowded_outback(), checkpoint())
    set_peer("smtp", :down)
    _ = out.keeper.send(out.move_to(9))
    out.ann.send(out.give_up(out.mulga, crates(2, 0, "Insulin")))
    set_peer("smtp", :ok)
    wait(15m)
    expect mailed(since) == "bo di"
  })
}

// What can become of Ann, or of her station's space, before her mail goes.
type Meanwhile =
  | unlinked
  | moved_to_station_with_space
  | moved_to_station_without
  | disabled
  | taken_off
  | taken_off_and_put_back

test "a mail that's held up goes to just those who still have space, whatever happens meanwhile"
    with scenarios {
  meanwhile = Meanwhile.all[each(0..Meanwhile.all.size)]
  play(() => {
    (out, since) = (crowded_outback(), checkpoint())
    set_peer("smtp", :down)
    _ = out.keeper.send(out.move_to(9))

    ann_id = id_of(out.keeper, "ann")
    stations = out.keeper.send(Server.stations.list())
    dingo_id = (stations.first_where(it => it.details == dingo()) else never).id
    out.keeper.send(match meanwhile {
      :unlinked => Server.people.set_station(ann_id, none)
      :moved_to_station_with_space => Server.people.set_station(ann_id, out.brolga)
      :moved_to_station_without => Server.people.set_station(ann_id, dingo_id)
      :disabled => Server.people.set_disabled(ann_id, true)
      :taken_off | :taken_off_and_put_back => out.give_up(out.mulga, crates(2, 0, "Insulin"))
    })

    if meanwhile is :taken_off_and_put_back {
      _ = out.keeper.send(out.reserve(out.mulga, crates(1, 0)))
    }

    set_peer("smtp", :ok)
    wait(15m)
    expect mailed(since) == match meanwhile {
      :moved_to_station_with_space | :taken_off_and_put_back => "ann bo cy di"
      :unlinked | :moved_to_station_without | :disabled => "bo cy di"
      :taken_off => "bo di"
    }
  })
}
