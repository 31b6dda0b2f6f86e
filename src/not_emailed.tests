// The warning that tells a keeper which stations to ring.
import calls { Seen }
import test_tabs { BrowserTab, css }
import server/scenarios { checkpoint, kill, set_peer, start, wait }
import ./main { play }
import ./outback { Outback, crates }
import ./people { id_of, invited }
import ./reservations
import ./run_mail { going_on, move_to, news_for }

with scenarios

// Mulga Downs has Ann and Al, and 5 chilled crates on the run. Brolga Creek has 9 dry, and nobody.
fn one_station_radios_in() -> Outback {
  out = Outback()
  _ = invited("al", station_id: out.mulga)
  out.keeper.send(Server.people.set_station(id_of(out.keeper, "bo"), none))
  _ = out.ann.send(out.reserve(out.mulga, crates(5, 0)))
  _ = out.keeper.send(out.reserve(out.brolga, crates(0, 9)))
  out
}

const ring_brolga = "Brolga Creek UHF 12"
const ring_mulga = "Mulga Downs No phone or radio in the book"

fn keepers_tab(out: Outback) -> BrowserTab { out.keeper.open_tab("/runs/{out.run}") }

// The warning's lines, once any mail that can go has gone.
fn to_ring(tab: BrowserTab) -> List<Text> {
  wait(30s)
  lines = tab.texts(css(".not-emailed li"))
  expect tab.is_visible("Not emailed") == not lines.is_empty()
  lines
}

test "a station with nobody to email is listed, and only the keeper sees that" with test_tabs {
  play(() => {
    (out, since) = (one_station_radios_in(), checkpoint())
    (office, homestead) = (keepers_tab(out), out.ann.open_tab("/runs/{out.run}"))
    expect to_ring(office).is_empty()
    out.keeper.send(out.calling_off("Rain."))
    for name in ["ann", "al"] { expect news_for(name, since).ends_with("Rain.") }
    expect to_ring(office) == [ring_brolga]
    expect to_ring(homestead).is_empty() and not homestead.received_text().contains("Brolga")
  })
}

test "the list outlasts a restart, and shortens once the mail settings are put right"
    with test_tabs {
  play(() => {
    (out, since) = (one_station_radios_in(), checkpoint())
    kill()
    start(["MAIL_FROM=nobody"])
    _ = out.keeper.send(move_to(out, 9))
    expect to_ring(keepers_tab(out)) == [ring_brolga, ring_mulga]

    kill()
    start(["MAIL_FROM=nobody"])
    expect to_ring(keepers_tab(out)) == [ring_brolga, ring_mulga]
    expect since.outgoing_calls("MAIL").is_empty()

    kill()
    start(["MAIL_FROM=app@example.com"])
    expect to_ring(keepers_tab(out)) == [ring_brolga]
    expect since.outgoing_calls("MAIL").size == 2
  })
}

test "a mail that's dropped doesn't count" with test_tabs {
  play(() => {
    (out, since) = (one_station_radios_in(), checkpoint())
    set_peer("smtp", :down)
    out.keeper.send(out.calling_off("Rain."))
    wait(96h)
    set_peer("smtp", :ok)
    wait(1h)
    expect since.outgoing_calls("MAIL").is_empty()
    expect to_ring(keepers_tab(out)) == [ring_brolga, ring_mulga]
  })
}

test "a call-off lists a station again, though it was mailed about a move" with test_tabs {
  play(() => {
    out = one_station_radios_in()
    tab = keepers_tab(out)
    _ = out.keeper.send(move_to(out, 9))
    expect to_ring(tab) == [ring_brolga]
    set_peer("smtp", :down)
    out.keeper.send(out.calling_off("Rain.", shown: going_on(9)))
    expect to_ring(tab) == [ring_brolga, ring_mulga]
  })
}

test "one person's mail is enough, and a station that's taken off isn't listed again"
    with test_tabs {
  play(() => {
    out = one_station_radios_in()
    tab = keepers_tab(out)
    out.keeper.send(Server.people.set_disabled(id_of(out.keeper, "al"), true))
    _ = out.keeper.send(move_to(out, 9))
    expect to_ring(tab) == [ring_brolga]
    out.keeper.send(Server.reservations.give_up(out.run, out.brolga, Seen.of(crates(0, 9))))
    expect to_ring(tab).is_empty()
    _ = out.keeper.send(out.reserve(out.brolga, crates(0, 9)))
    expect to_ring(tab).is_empty()
  })
}

test "the call-off dialog doesn't promise an email, and mentions the list" with test_tabs {
  play(() => {
    tab = keepers_tab(one_station_radios_in())
    tab.click("More")
    tab.click("Call off the run")
    expect tab.has_text(css("dialog"), "tries to email")
    expect tab.has_text(css("dialog"), "“Not emailed”")
  })
}
