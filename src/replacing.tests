// Posting a replacement for a run that's called off. These scenes call the server directly.
import calls { Seen }
import tasks
import server/scenarios { last_as_reply, set_peer, wait }
import ../share/run { RunDetails }
import ../share/truck { Truck }
import ./keeping
import ./main { play }
import ./people
import ./runs
import ./helpers/accounts { id_of, invited }
import ./helpers/full_truck { FullTruck, before_the_rain }
import ./helpers/mails { expect_no_mail, mails_to }
import ./helpers/outback { Outback }
import ./helpers/samples { crates, going_on }

with scenarios

fn with_truck(rows: Int, crates_per_row: Int) -> RunDetails {
  RunDetails { ..going_on(11), truck: Truck { rows, crates_per_row } }
}

test "a replacement has each order just as it was saved, and the old run stays as it was" {
  (is_closed, is_past) = (each(false, true), each(false, true))
  play(() => {
    full = before_the_rain()
    out = full.out
    full.brolga_waits(13)
    if is_closed { out.keeper.send(out.closing()) }
    _ = out.rain_off()
    wait(if is_past { 120h } else { 1h })
    was = out.keeper.send(Server.runs.sheet(out.run))
    details = RunDetails { ..going_on(11), name: "Top road run", note: "Bring your empties." }
    sheet = out.keeper.send(Server.runs.sheet(out.replaced(details).run))
    expect sheet.run.details == details and sheet.run.stage is :open
    expect sheet.run.load == crates(5, 9).load
    expect sheet.entries == was.entries and sheet.waiting == was.waiting

    still = out.keeper.send(Server.runs.sheet(out.run))
    expect still.run == was.run and still.entries == was.entries and still.waiting == was.waiting
    expect out.not_emailed() == [out.brolga]
  })
}

test "the stations with space are told as of a move, even if the day is the same" {
  (day, in_words) = each((11, "Thursday 11 March 2027"), (4, "Thursday 4 March 2027"))
  play(() => {
    out = before_the_rain().out
    since = out.rain_off()
    new = out.replaced(going_on(day))
    wait(30s)
    expect since.outgoing_calls("MAIL").size == 1 and new.not_emailed() == [out.brolga]
    mail = last_as_reply(since.outgoing_calls("MAIL ann@example.com"))
    expect mail.header("subject") == "A truck run has a new day"
    expect mail.body.lines() == [
      "Tanami run now goes on {in_words}.",
      "",
      "Your station has 5 chilled crates on it: https://app.example/runs/{new.run}",
    ]
  })
}

test "a truck that's too small is refused, and nothing is posted or mailed" {
  // The second has places for all 14 crates, but they'd have to share a row.
  too_small = each(with_truck(4, 4), with_truck(2, 7))
  play(() => {
    out = before_the_rain().out
    since = out.rain_off()
    expect out.keeper.send(out.replacing(too_small)) fails e
      and e.message == "That truck is too small for what's already reserved."
    expect_no_mail(since)
    expect out.run_count() == 1

    smaller = out.replaced(with_truck(3, 5))
    expect smaller.load() == (5, 9) and smaller.waiting_list() == ["DW 0+4"]
  })
}

test "on a bigger truck, the waiting orders that fit get on from the top, and are told" {
  play(() => {
    full = before_the_rain()
    out = full.out
    full.brolga_waits(13)
    since = out.rain_off()
    set_peer("smtp", :down)
    new = out.replaced(with_truck(6, 4))
    expect new.reserved() == ["BRO 0+9", "DW 0+4", "MUL 5+0"] and new.waiting_list() == ["BRO 0+13"]
    expect new.not_emailed() == [out.brolga, full.dingo, out.mulga]
    expect out.waiting_list() == ["DW 0+4", "BRO 0+13"]

    set_peer("smtp", :ok)
    wait(15m)
    expect new.not_emailed() == [out.brolga] and mails_to("ann", since).size == 1
    [mail] = mails_to("di", since) else never
    expect mail.contains("has got on") and mail.contains("11 March") and mail.contains("4 dry")
  })
}

test "an order that waits on a replacement goes behind those that came over" {
  play(() => {
    out = before_the_rain().out
    _ = out.rain_off()
    new = out.replaced(going_on(11))
    _ = out.keeper.send(new.wait_for(out.brolga, crates(0, 13), was: crates(0, 9)))
    expect new.waiting_list() == ["DW 0+4", "BRO 0+13"] and out.waiting_list() == ["DW 0+4"]
  })
}

test "a second replacement starts from the old run's orders, whatever was given up on the first" {
  play(() => {
    out = FullTruck().out
    _ = out.rain_off()
    first = out.replaced(going_on(11))
    out.ann.send(first.give_up(out.mulga, crates(5, 0)))
    out.keeper.send(first.give_up(out.brolga, crates(0, 9)))
    shown = out.keeper.send(Server.runs.sheet(first.run)).run
    out.keeper.send(Server.keeping.delete(Seen.of(shown)))
    expect out.replaced(going_on(12)).reserved() == ["BRO 0+9", "MUL 5+0"]
  })
}

test "a station that had space, and gets on a bigger replacement, gets a mail for each" {
  play(() => {
    out = FullTruck().out
    _ = out.ann.send(out.wait_for(out.mulga, crates(5, 4), was: crates(5, 0)))
    since = out.rain_off()
    new = out.replaced(with_truck(6, 4))
    wait(30s)
    mails = mails_to("ann", since)
    expect mails.size == 2 and mails.count(it => it.contains("has got on")) == 1
    for mail in mails {
      expect mail.contains("11 March") and mail.contains("5 chilled crates and 4 dry crates")
    }

    expect new.not_emailed() == [out.brolga]
  })
}

test "of keepers who post a replacement at once, just one succeeds" {
  play(() => {
    out = before_the_rain().out
    keepers = [copy out.keeper, invited("kim", :keeper).0, invited("lee", :keeper).0]
    since = out.rain_off()
    simulate(only: [], () => {
      replies = tasks.map_index(3, i => keepers[i].post_call(out.replacing(going_on(11 + i))))
      expect replies.count(reply => reply.status() == 200) == 1
      expect replies.count(reply => reply.body.contains("already been replaced")) == 2
    })

    wait(30s)
    expect out.run_count() == 2 and since.outgoing_calls("MAIL").size == 1
  })
}

test "whatever goes wrong, there's one replacement with every order, or none and no mail" {
  set_time_limit(3m)
  play(() => {
    out = before_the_rain().out
    since = out.rain_off()
    simulate(() => {
      _ = tasks.map_index(2, _ => out.keeper.post_call(out.replacing(going_on(11))))
      wait(1s)
    })

    wait(15m)
    posted = out.keeper.send(Server.runs.upcoming()).filter(it => it.run.id != out.run)
    expect posted.size <= 1 and mails_to("ann", since).is_empty() == posted.is_empty()
    for listed in posted {
      new = Outback { ..out, run: listed.run.id }
      expect new.reserved() == ["BRO 0+9", "MUL 5+0"] and new.waiting_list() == ["DW 0+4"]
      expect new.not_emailed() == [out.brolga]
    }
  })
}

// What can become of a replacement while the mail is held up.
type Meanwhile = nothing | moved | called_off | replaced

test "a mail about the call-off that's held up says what goes in the run's place" {
  meanwhile = Meanwhile.all[each(0..Meanwhile.all.size)]
  play(() => {
    out = before_the_rain().out
    set_peer("smtp", :down)
    since = out.rain_off()
    wait(1h)
    new = out.replaced(going_on(11))
    if meanwhile is :moved { _ = out.keeper.send(new.move_to(12, from: 11)) }
    if meanwhile is :called_off | :replaced { _ = new.rain_off(shown: going_on(11)) }
    if meanwhile is :replaced {
      _ = new.replaced(RunDetails { ..going_on(18), name: "Dry run" })
    }

    set_peer("smtp", :ok)
    wait(15m)

    // The oldest mail is tried the least often, so it may well be the last to go.
    [mail] = mails_to("ann", since).filter(it => it.contains("won't go on Thursday 4")) else never
    instead: List<Str> = match meanwhile {
      :nothing => ["Tanami run goes in its place on Thursday 11 March 2027."]
      :moved => ["Tanami run goes in its place on Friday 12 March 2027."]
      :called_off => []
      :replaced => ["Dry run goes in its place on Thursday 18 March 2027."]
    }

    lines = mail.lines().filter(line => not line.is_empty())
    expect lines[0] == "Tanami run won't go on Thursday 4 March 2027. Rain."
    expect lines[1..lines.size - 1] == instead
  })
}

test "a late call-off mail links to the replacement, and says what the station has on it by then" {
  has_given_up = each(true, false)
  play(() => {
    out = FullTruck().out
    set_peer("smtp", :down)
    since = out.rain_off()
    new = out.replaced(going_on(11))
    if has_given_up {
      out.ann.send(new.give_up(out.mulga, crates(5, 0)))
    } else {
      _ = out.ann.send(new.reserve(out.mulga, crates(4, 0), was: crates(5, 0)))
    }

    set_peer("smtp", :ok)
    wait(15m)
    mails = mails_to("ann", since)
    expect mails.size == if has_given_up { 1 } else { 2 }
    [mail] = mails.filter(it => it.contains("won't go")) else never
    share = if has_given_up { "no space" } else { "4 chilled crates" }
    expect mail.lines() == [
      "Tanami run won't go on Thursday 4 March 2027. Rain.",
      "",
      "Tanami run goes in its place on Thursday 11 March 2027.",
      "",
      "Your station has {share} on that run: https://app.example/runs/{new.run}",
    ]
    expect out.not_emailed() == [out.brolga]
  })
}

test "a late call-off mail doesn't take a station off the replacement's list" {
  play(() => {
    out = FullTruck().out
    set_peer("smtp", :down)
    since = out.rain_off()

    // Ann is away for the replacement's news, so only the call-off's mail is hers.
    ann_id = id_of(out.keeper, "ann")
    out.keeper.send(Server.people.set_station(ann_id, none))
    new = out.replaced(going_on(11))
    out.keeper.send(Server.people.set_station(ann_id, out.mulga))
    set_peer("smtp", :ok)
    wait(15m)
    [mail] = mails_to("ann", since) else never
    expect mail.contains("5 chilled crates on that run")
    expect out.not_emailed() == [out.brolga] and new.not_emailed() == [out.brolga, out.mulga]
  })
}
