// Telling a station that its waiting order has got on.
import server/scenarios { checkpoint, kill, last_as_reply, set_peer, start, wait }
import ./main { play }
import ./people
import ./runs
import ./helpers/accounts { id_of, invited, send_invitation }
import ./helpers/full_truck { FullTruck }
import ./helpers/mails { mails_to, news_for }
import ./helpers/samples { crates }

with scenarios

test "a station that gets on is listed until its own people have been mailed" {
  play(() => {
    full = FullTruck()
    out = full.out
    _ = invited("dot", station_id: full.dingo)
    since = checkpoint()
    expect full.di.send(out.reserve(full.dingo, crates(0, 4))) fails e
      and e.message.contains("won't fit")
    full.di_waits(0, 4)
    wait(30s)
    expect out.load() == (5, 9) and since.outgoing_calls("MAIL").is_empty()

    kill()
    start([])
    set_peer("smtp", :down)
    full.ann_cuts()
    wait(30s)
    entries = full.di.send(Server.runs.sheet(out.run)).entries
    expect entries.map(it => (copy it.order, copy it.saved_by)) == [(crates(0, 4), "di")]
    expect out.not_emailed() == [full.dingo]

    set_peer("smtp", :ok)
    wait(15m)
    expect out.not_emailed().is_empty() and since.outgoing_calls("MAIL").size == 2
    for name in ["di", "dot"] {
      mail = last_as_reply(since.outgoing_calls("MAIL {name}@example.com"))
      expect mail.header("subject") == "Room has come up on a truck run"
      expect mail.body.lines() == [
        "Your station's waiting order has got on. Tanami run goes on Thursday 4 March 2027.",
        "",
        "Your station has 4 dry crates on it: https://app.example/runs/{out.run}",
      ]
    }
  })
}

test "a station with no people stays listed once it has got on" {
  play(() => {
    (full, since) = (FullTruck(), checkpoint())
    full.brolga_waits(13)
    full.ann_cuts()
    wait(30s)
    expect full.out.not_emailed() == [full.out.brolga] and since.outgoing_calls("MAIL").is_empty()
  })
}

test "a station that has got on stays listed if its only person hasn't accepted their invitation" {
  play(() => {
    full = FullTruck()
    out = full.out
    _ = send_invitation(out.keeper, "cy", :member, out.brolga)
    since = checkpoint()
    full.brolga_waits(13)
    full.ann_cuts()
    wait(30s)
    expect out.reserved() == ["BRO 0+13", "MUL 4+0"]
    expect since.outgoing_calls("MAIL").is_empty() and out.not_emailed() == [out.brolga]
  })
}

test "a mail about a move doesn't count if the station got on while the relay had it" {
  play(() => {
    (full, since) = (FullTruck(), checkpoint())
    out = full.out
    _ = full.di.send(out.reserve(full.dingo, crates(1, 0)))
    _ = full.di.send(out.wait_for(full.dingo, crates(1, 4), was: crates(1, 0)))
    set_peer("smtp", :slow(20s))
    _ = out.keeper.send(out.move_to(9))
    wait(5s)
    _ = out.ann.send(out.reserve(out.mulga, crates(3, 0), was: crates(5, 0)))

    // The first mails have gone, and the relay has Di's second. Ann's still had all her news.
    wait(25s)
    expect out.not_emailed() == [out.brolga, full.dingo]
    wait(20s)
    expect out.not_emailed() == [out.brolga]
    [first, second] = mails_to("di", since) else never
    expect first.contains("has 1 chilled crate on it")
    expect second.contains("9 March") and second.contains("1 chilled crate and 4 dry crates")
  })
}

type Meanwhile = changed | moved | got_on_again | gave_up_and_got_on_again

test "a mail about getting on counts unless there's been more news while the relay had it" {
  meanwhile = Meanwhile.all[each(0..Meanwhile.all.size)]
  play(() => {
    full = FullTruck()
    (out, di) = (full.out, full.di)
    full.di_waits(0, 4)
    set_peer("smtp", :slow(20s))
    full.ann_cuts()
    wait(5s)
    match meanwhile {
      :changed => _ = di.send(out.reserve(full.dingo, crates(0, 3), was: crates(0, 4)))
      :moved => _ = out.keeper.send(out.move_to(9))
      :got_on_again => _ = di.send(out.wait_for(full.dingo, crates(0, 8), was: crates(0, 4)))
      :gave_up_and_got_on_again => {
        di.send(out.give_up(full.dingo, crates(0, 4)))
        full.di_waits(0, 8)
      }
    }

    if meanwhile is :got_on_again | :gave_up_and_got_on_again { _ = full.swap_truck(6) }
    wait(25s)
    expect out.not_emailed().has(full.dingo) == (meanwhile is not :changed)
    wait(20s)
    expect not out.not_emailed().has(full.dingo)
  })
}

test "a mail that was worded for another station doesn't count for one that has got on" {
  play(() => {
    full = FullTruck()
    out = full.out
    full.di_waits(0, 4)
    full.brolga_waits(13)
    set_peer("smtp", :slow(20s))
    _ = full.swap_truck(7)
    wait(5s)
    out.keeper.send(Server.people.set_station(id_of(out.keeper, "di"), out.brolga))
    wait(1m)
    expect out.not_emailed() == [out.brolga, full.dingo]
  })
}

test "a mail that's held up has the latest news, and only goes to the station that got on" {
  has_left = each(false, true)
  play(() => {
    (full, since) = (FullTruck(), checkpoint())
    out = full.out
    full.di_waits(0, 4)
    set_peer("smtp", :down)
    full.ann_cuts()
    if has_left {
      out.keeper.send(Server.people.set_station(id_of(out.keeper, "di"), out.mulga))
    } else {
      out.keeper.send(out.calling_off("Rain."))
    }

    set_peer("smtp", :ok)
    wait(15m)
    mails = mails_to("di", since)
    expect mails.size == (if has_left { 0 } else { 2 }) and mails.all(it => it.contains("won't go"))
    expect out.not_emailed().has(full.dingo) == has_left
  })
}

test "whatever goes wrong, an order gets on with the cut that made room, and its station is told" {
  set_time_limit(3m)
  play(() => {
    full = FullTruck()
    out = full.out
    full.di_waits(0, 4)
    since = checkpoint()
    simulate(() => {
      _ = out.ann.post_call(out.reserve(out.mulga, crates(4, 0), was: crates(5, 0)))
      wait(1s)

      // Or the next try would put right what a fault had got wrong, before the test could look.
      set_peer("smtp", :down, optional: true)
    })

    wait(2m)
    has_got_on = out.waiting_list().is_empty()
    expect out.load() == if has_got_on { (4, 13) } else { (5, 9) }
    expect has_got_on == (out.not_emailed() == [full.dingo] or not mails_to("di", since).is_empty())

    set_peer("smtp", :ok)
    wait(15m)
    expect out.not_emailed().is_empty() and news_for("di", since).contains("got on") == has_got_on
    expect mails_to("ann", since).is_empty()
  })
}

test "getting on replaces even a reservation that was saved later, and the mail gives the result" {
  play(() => {
    (full, since) = (FullTruck(), checkpoint())
    out = full.out
    full.di_waits(0, 4)
    _ = full.di.send(out.reserve(full.dingo, crates(2, 0, "Insulin")))
    _ = out.keeper.send(out.reserve(out.brolga, crates(0, 8), was: crates(0, 9)))
    expect full.di.send(Server.runs.sheet(out.run)).entries.map(it => it.order) == [crates(0, 4)]
    expect out.load() == (5, 12)
    wait(30s)
    [mail] = mails_to("di", since) else never
    expect mail.contains("Your station has 4 dry crates on it")
  })
}
