// The warning that tells a keeper which stations to ring.
import calls { Edit }
import tasks
import test_tabs { css }
import server/scenarios { Reply, checkpoint, kill, last_as_reply, set_peer, start, wait }
import ../share/run { RunDetails }
import ../share/station { StationDetails }
import ./keeping
import ./main { play }
import ./people
import ./runs
import ./stations
import ./helpers/accounts { id_of, invited }
import ./helpers/full_truck { FullTruck }
import ./helpers/mails { latest_news, news_for }
import ./helpers/outback { Outback }
import ./helpers/samples { crates, going_on, mulga }
import ./helpers/screens { ring_brolga, ring_mulga, to_ring }

with scenarios

// The full truck, with Al at Mulga Downs beside Ann. Brolga Creek still has nobody to email.
fn full_truck_with_al() -> Outback {
  out = FullTruck().out
  _ = invited("al", station_id: out.mulga)
  out
}

test "a station with nobody to email is listed, and only the keeper sees that" with test_tabs {
  play(() => {
    (out, since) = (full_truck_with_al(), checkpoint())
    (office, homestead) = (out.screen_of(out.keeper), out.screen_of(out.ann))
    expect to_ring(office).is_empty()
    out.keeper.send(out.calling_off("Rain."))
    for name in ["ann", "al"] { expect news_for(name, since).ends_with("Rain.") }
    expect to_ring(office) == [ring_brolga]
    expect to_ring(homestead).is_empty() and not homestead.received_text().contains("Brolga")
  })
}

test "the list outlasts a restart, and shortens once the mail settings are put right"
    with test_tabs {
  play(() => {
    (out, since) = (full_truck_with_al(), checkpoint())
    kill()
    start(["MAIL_FROM=nobody"])
    _ = out.keeper.send(out.move_to(9))
    expect to_ring(out.screen_of(out.keeper)) == [ring_brolga, ring_mulga]

    kill()
    start(["MAIL_FROM=nobody"])
    expect to_ring(out.screen_of(out.keeper)) == [ring_brolga, ring_mulga]
    expect since.outgoing_calls("MAIL").is_empty()

    kill()
    start(["MAIL_FROM=app@example.com"])
    expect to_ring(out.screen_of(out.keeper)) == [ring_brolga]
    expect since.outgoing_calls("MAIL").size == 2
  })
}

test "a mail that's dropped doesn't count" with test_tabs {
  play(() => {
    (out, since) = (full_truck_with_al(), checkpoint())
    set_peer("smtp", :down)
    out.keeper.send(out.calling_off("Rain."))
    wait(96h)
    set_peer("smtp", :ok)
    wait(1h)
    expect since.outgoing_calls("MAIL").is_empty()
    expect to_ring(out.screen_of(out.keeper)) == [ring_brolga, ring_mulga]
  })
}

test "a call-off lists a station again, though it was mailed about a move" with test_tabs {
  play(() => {
    out = full_truck_with_al()
    tab = out.screen_of(out.keeper)
    _ = out.keeper.send(out.move_to(9))
    expect to_ring(tab) == [ring_brolga]
    set_peer("smtp", :down)
    out.keeper.send(out.calling_off("Rain.", shown: going_on(9)))
    expect to_ring(tab) == [ring_brolga, ring_mulga]
  })
}

test "one person's mail is enough, and a station that's taken off isn't listed again"
    with test_tabs {
  play(() => {
    out = full_truck_with_al()
    tab = out.screen_of(out.keeper)
    out.keeper.send(Server.people.set_disabled(id_of(out.keeper, "al"), true))
    _ = out.keeper.send(out.move_to(9))
    expect to_ring(tab) == [ring_brolga]
    out.keeper.send(out.give_up(out.brolga, crates(0, 9)))
    expect to_ring(tab).is_empty()
    _ = out.keeper.send(out.reserve(out.brolga, crates(0, 9)))
    expect to_ring(tab).is_empty()
  })
}

test "a closed run's list has its names and order, the present contacts, and no other run's stations"
    with test_tabs {
  play(() => {
    out = full_truck_with_al()
    other = Outback { ..out, run: out.keeper.send(Server.keeping.post(going_on(4))) }
    _ = out.keeper.send(other.reserve(out.brolga, crates(1, 0)))
    out.keeper.send(out.closing())
    set_peer("smtp", :down)
    out.keeper.send(out.calling_off("Rain."))
    tab = out.screen_of(out.keeper)
    plains = StationDetails { name: "Mulga Plains", mark: "MD", km: 300, contact: "UHF 5" }
    _ = out.keeper.send(Server.stations.change(out.mulga, Edit.of(mulga(), plains)))
    expect to_ring(tab) == [ring_brolga, "Mulga Downs UHF 5"]
    tab.visit("/runs/{other.run}")
    expect to_ring(tab).is_empty()
  })
}

test "the call-off dialog doesn't promise an email, and mentions the list" with test_tabs {
  play(() => {
    out = full_truck_with_al()
    tab = out.screen_of(out.keeper)
    tab.click("More")
    tab.click("Call off the run")
    expect tab.has_text(css("dialog"), "tries to email")
    expect tab.has_text(css("dialog"), "“Not emailed”")
  })
}

// Ann is Mulga Downs' only person, and the relay has just begun on her mail about a move.
fn mail_on_its_way() -> Outback {
  out = Outback()
  _ = out.ann.send(out.reserve(out.mulga, crates(5, 0)))
  set_peer("smtp", :slow(20s))
  _ = out.keeper.send(out.move_to(9))
  wait(5s)
  out
}

test "a mail with older news doesn't count, though the relay accepts it afterward" {
  is_called_off = each(false, true)
  play(() => {
    out = mail_on_its_way()
    if is_called_off {
      out.keeper.send(out.calling_off("Rain.", shown: going_on(9)))
    } else {
      _ = out.keeper.send(out.move_to(16, from: 9))
    }

    wait(25s)  // The first mail has gone, and the relay has the second.
    expect out.not_emailed() == [out.mulga]
    wait(20s)
    expect out.not_emailed().is_empty()
  })
}

type Meanwhile = renamed | closed | unlinked | moved_to_brolga | disabled

test "a mail that's on its way counts unless its person has left the station or been disabled" {
  meanwhile = Meanwhile.all[each(0..Meanwhile.all.size)]
  play(() => {
    out = mail_on_its_way()
    ann_id = id_of(out.keeper, "ann")
    renamed = RunDetails { ..going_on(9), name: "Wet run" }
    match meanwhile {
      :renamed => _ = out.keeper.send(out.editing(renamed, shown: going_on(9)))
      :closed => out.keeper.send(out.closing())
      :unlinked => out.keeper.send(Server.people.set_station(ann_id, none))
      :moved_to_brolga => out.keeper.send(Server.people.set_station(ann_id, out.brolga))
      :disabled => out.keeper.send(Server.people.set_disabled(ann_id, true))
    }

    expect out.not_emailed() == [out.mulga]
    wait(1m)
    expect out.not_emailed().has(out.mulga) == (meanwhile is not :renamed | :closed)
  })
}

test "a mail that goes while the keeper is deciding doesn't stop the closing" {
  play(() => {
    out = mail_on_its_way()
    closing = out.closing()
    wait(1m)
    expect out.not_emailed().is_empty()
    out.keeper.send(closing)
  })
}

test "a station whose mail was dropped leaves the list when the next one goes" {
  play(() => {
    out = full_truck_with_al()
    set_peer("smtp", :down)
    _ = out.keeper.send(out.move_to(9))
    wait(96h)
    set_peer("smtp", :ok)
    _ = out.keeper.send(out.move_to(16, from: 9))
    wait(15m)
    expect out.not_emailed() == [out.brolga]
  })
}

test "whatever goes wrong, a station is only off the list if it's been mailed the latest news" {
  set_time_limit(3m)
  play(() => {
    (out, (other_keeper, _)) = (Outback(), invited("di", :keeper))
    _ = out.ann.send(out.reserve(out.mulga, crates(5, 0)))
    since = checkpoint()
    simulate(() => {
      _ = out.keeper.post_call(out.move_to(9))
      _ = tasks.all(
        () => other_keeper.post_call(out.calling_off("Rain.", shown: going_on(9))),
        () => out.ann.post_call(out.reserve(out.mulga, crates(6, 0), was: crates(5, 0))),
      )
      wait(1s)

      // Or the next try would put right what a fault had got wrong, before the test could look.
      set_peer("smtp", :down, optional: true)
    })

    wait(2m)
    mails = since.outgoing_calls("MAIL ann@example.com")
    news = latest_news(out)
    is_told = news == "" or mails.any(mail => last_as_reply([mail]).body.lines()[0] == news)
    expect is_told or out.not_emailed() == [out.mulga]

    set_peer("smtp", :ok)
    wait(15m)
    expect out.not_emailed().is_empty() and news_for("ann", since) == news
  })
}

type Person = ann | al | bo
type Place = brolga | mulga  // in loading order

type Event =
  | move
  | call_off
  | close
  | new_note
  | reserve(Place)
  | give_up(Place)
  | link(Person, Place?)
  | disable(Person, Bool)
  | relay(is_up: Bool)
  | restart

type Events = List<Event> where it.size <= 12

// What an onlooker would know, from the replies to each call and from what the relay accepted.
data Onlooker {
  homes: List<Place?> = [Place.mulga, Place.mulga, none],  // by Person
  with_space: List<Place> = [:brolga, :mulga],
  untold: List<Place> = [],
  is_relay_up: Bool = true,
}

fn Onlooker.watch(edit self, out: Outback, event: Event) {
  (keeper, station_ids) = (out.keeper, [copy out.brolga, copy out.mulga])
  sheet = keeper.send(Server.runs.sheet(out.run))
  shown = sheet.run.details
  match event {
    :move | :call_off => {
      // Each move is to a new day, so that no two pieces of news read alike.
      later = RunDetails { ..shown, day: shown.day.plus_days(1) else never }
      reply = if event is :move {
        keeper.post_call(out.editing(later, shown: shown))
      } else {
        keeper.post_call(out.calling_off("Rain.", shown: shown))
      }

      if is_taken(reply) { @untold = @with_space }
    }
    :close => _ = is_taken(keeper.post_call(out.closing()))
    :new_note => {
      noted = RunDetails { ..shown, note: "{shown.note}!" }
      _ = is_taken(keeper.post_call(out.editing(noted, shown: shown)))
    }
    :reserve(place) => {
      id = station_ids[Int(place)]
      was = sheet.order_of(id)
      wanted = crates(1, 1, "{was.note}!")
      if is_taken(keeper.post_call(out.reserve(id, wanted, was: was))) { @with_space.push(place) }
    }
    :give_up(place) => {
      id = station_ids[Int(place)]
      giving_up = out.give_up(id, sheet.order_of(id))
      if is_taken(keeper.post_call(giving_up)) {
        @with_space.retain(it => it != place)
        @untold.retain(it => it != place)
      }
    }
    :link(person, home) => {
      station_id = home.map(place => copy station_ids[Int(place)])
      keeper.send(Server.people.set_station(id_of(keeper, person.name), station_id))
      @homes[Int(person)] = home
    }
    :disable(person, is_disabled) =>
      keeper.send(Server.people.set_disabled(id_of(keeper, person.name), is_disabled))
    :relay(is_up) => {
      set_peer("smtp", if is_up { :ok } else { :down }, optional: true)
      was_up = replace(edit @is_relay_up, is_up)
      if is_up and not was_up { wait(15m) }
    }
    :restart => {
      kill()
      start([])
    }
  }
}

// A 500 would mean that only a rule had stopped it.
fn is_taken(reply: Reply) -> Bool {
  expect reply.status() < 500
  reply.status() == 200
}

fn expect_untold_are_listed(events: [Event]) {
  play(() => {
    out = full_truck_with_al()
    tab = out.screen_of(out.keeper)
    var onlooker = Onlooker {}
    for event in events {
      since = checkpoint()
      onlooker.watch(out, event)
      listed = to_ring(tab)
      for person in Person.all {
        mails = since.outgoing_calls("MAIL {person.name}@example.com")
        if mails.any(mail => last_as_reply([mail]).body.lines()[0] == latest_news(out)) {
          home = onlooker.homes[Int(person)]
          onlooker.untold.retain(place => home != place)
        }
      }

      untold = Place.all.filter(place => onlooker.untold.has(place))
      expect listed
        == untold.map(place => Text(if place is :brolga { ring_brolga } else { ring_mulga }))
    }
  })
}

test "whatever happens, the list is just the stations that the latest news hasn't reached" (
  is_up: Bool,
  events: Events,
) with test_tabs {
  set_time_limit(3m)

  // Few generated events would move the run early on, so they start from a move.
  moved: List<Event> = [:relay(is_up), :move]
  expect_untold_are_listed(moved + events)
}

test "the list follows the news through a week of outages and changes" with test_tabs {
  set_time_limit(2m)
  expect_untold_are_listed([
    :relay(false),
    :move,
    :reserve(:mulga),
    :new_note,
    :link(:ann, Place.brolga),
    :disable(:al, true),
    :restart,
    :relay(true),
    :disable(:al, false),
    :new_note,
    :give_up(:brolga),
    :relay(false),
    :move,
    :reserve(:brolga),
    :close,
    :relay(true),
    :link(:al, none),
    :call_off,
    :link(:bo, Place.mulga),
    :move,
  ])
}
