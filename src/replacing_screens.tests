// Posting a replacement through the page.
import calls { Edit }
import test_tabs { BrowserTab, css }
import server/scenarios { TestClient, kill, set_peer, start, wait }
import ../share/run { RunDetails }
import ../share/station { StationDetails }
import ./keeping
import ./main { play }
import ./stations
import ./helpers/accounts { invited, joined }
import ./helpers/full_truck { before_the_rain }
import ./helpers/mails { expect_no_mail, mails_to, news_for }
import ./helpers/outback { Outback }
import ./helpers/samples { crates, going_on, mulga, tanami_run }
import ./helpers/screens { ask_for, column, diagram, ring_brolga, ring_mulga, to_ring }

with scenarios, test_tabs

const button = "Post a replacement"
const link_to_11th = "Replaced by Tanami run, Thursday 11 March 2027"

fn open_form(out: Outback, keeper: TestClient) -> BrowserTab {
  tab = out.screen_of(keeper)
  tab.click(button)
  tab
}

fn post_for(tab: BrowserTab, day: Str) {
  tab.type("Day it goes", day)
  tab.click("Post it")
}

// The same people and stations, with the run that the tab shows.
fn shown_in(out: Outback, tab: BrowserTab) -> Outback {
  Outback { ..out, run: tab.address().strip_prefix("/runs/") else never }
}

test "the keeper posts a replacement from a form that's filled in" {
  play(() => {
    out = before_the_rain().out
    since = out.rain_off()
    tab = open_form(out, out.keeper)
    expect ["Name", "Cargo rows", "Crates in a row", "Day it goes"].map(field => tab.value(field))
      == ["Tanami run", "5", "4", ""]
    post_for(tab, "2027-03-11")
    expect tab.is_visible("Open") and tab.is_visible("Thursday 11 March 2027 · 5 rows of 4 crates")
    expect tab.texts(css(".figures dd"))
      == ["5 crates in 2 rows", "9 crates in 3 rows", "between rows 2 and 3"]
    expect tab.texts(css(".manifest .station")) == [
      "BRO Brolga Creek 180 km · UHF 12 · saved by Admin",
      "MUL Mulga Downs 40 km · saved by ann Eggs on top",
    ]
    expect tab.has_text(css(".waiting-list h2"), "Waiting for room")
    expect shown_in(out, tab).waiting_list() == ["DW 0+4"]

    expect to_ring(tab) == [ring_brolga] and mails_to("di", since).is_empty()
    [mail] = mails_to("ann", since) else never
    expect mail.contains("11 March") and mail.contains("5 chilled crates")
  })
}

test "after a restart, Ann follows the link, and her cut lets on the first who was waiting" {
  play(() => {
    full = before_the_rain()
    out = full.out
    full.brolga_waits(13)
    _ = out.rain_off()
    new = out.replaced(going_on(11))
    kill()
    start([])
    tab = out.screen_of(out.ann)
    tab.click(link_to_11th)
    ask_for(tab, 4, 0)
    tab.click("Save changes")
    expect new.reserved() == ["BRO 0+9", "DW 0+4", "MUL 4+0"] and new.waiting_list() == ["BRO 0+13"]
    expect new.load() == (4, 13) and out.load() == (5, 9)
  })
}

test "the second of two keepers is told that the run has already been replaced" {
  play(() => {
    (out, (kim, _)) = (before_the_rain().out, invited("kim", :keeper))
    since = out.rain_off()
    (first, second) = (open_form(out, out.keeper), open_form(out, kim))
    post_for(first, "2027-03-11")
    wait(5s)
    post_for(second, "2027-03-12")
    expect second.has_text(css(".form-error"), "This run has already been replaced.")
    wait(30s)
    expect out.run_count() == 2 and mails_to("ann", since).size == 1
    second.click("Cancel")
    expect second.is_visible(link_to_11th) and not second.is_visible(button)
  })
}

test "a day that has passed, a member, and a run that isn't called off are refused" {
  play(() => {
    out = before_the_rain().out
    other = Outback { ..out, run: out.keeper.send(Server.keeping.post(tanami_run())) }
    _ = out.ann.send(other.reserve(out.mulga, crates(1, 0)))
    since = out.rain_off()
    tab = open_form(out, out.keeper)
    post_for(tab, "2027-02-28")
    expect tab.has_text(css(".field-error"), "That day has already passed.")
    expect out.ann.send(out.replacing(going_on(11))) fails e and e.kind is :forbidden
    expect not out.ann.open_tab("/runs/{out.run}/replace").is_visible("Post it")

    for is_closed in [false, true] {
      if is_closed { out.keeper.send(other.closing()) }
      expect out.keeper.send(other.replacing(going_on(11))) fails e
        and e.message == "Only a run that's been called off can be replaced."
      expect not other.screen_of(out.keeper).is_visible(button)
    }

    expect_no_mail(since)
    expect out.run_count() == 2 and out.screen_of(out.keeper).is_visible(button)
    expect not out.screen_of(out.ann).is_visible(button)
  })
}

test "a closed run's replacement is open, with the present marks and a list that waits again" {
  play(() => {
    full = before_the_rain()
    out = full.out
    out.keeper.send(out.closing())
    _ = out.rain_off()
    remarked = Edit.of(mulga(), StationDetails { ..mulga(), mark: "MD" })
    _ = out.keeper.send(Server.stations.change(out.mulga, remarked))
    wait(120h)
    tab = open_form(out, out.keeper)
    post_for(tab, "2027-03-11")
    expect tab.is_visible("Open") and diagram(tab)[..2] == ["1 MD MD MD MD", "2 MD"]
    expect shown_in(out, tab).screen_of(full.di).is_visible("Waiting for 4 dry")
    expect diagram(out.screen_of(out.keeper))[..2] == ["1 MUL MUL MUL MUL", "2 MUL"]
  })
}

test "with the relay down, the stations stay listed, and the link follows a move" {
  play(() => {
    out = before_the_rain().out
    since = out.rain_off()
    set_peer("smtp", :down)
    new = out.replaced(going_on(11))
    (old_tab, new_tab) = (out.screen_of(out.keeper), new.screen_of(out.keeper))
    expect to_ring(new_tab) == [ring_brolga, ring_mulga] and old_tab.is_visible(link_to_11th)
    _ = out.keeper.send(new.move_to(12, from: 11))
    wait(5s)
    expect old_tab.is_visible("Replaced by Tanami run, Friday 12 March 2027")

    set_peer("smtp", :ok)
    wait(15m)
    expect news_for("ann", since) == "Tanami run now goes on Friday 12 March 2027."
    expect to_ring(new_tab) == [ring_brolga]
  })
}

test "a replacement is called off and replaced in its turn, and each run links to the next" {
  play(() => {
    out = before_the_rain().out
    _ = out.rain_off()
    second = out.replaced(going_on(11))
    _ = out.ann.send(second.reserve(out.mulga, crates(4, 0), was: crates(5, 0, "Eggs on top")))
    _ = second.rain_off(shown: going_on(11))
    third = second.replaced(going_on(18))
    expect third.load() == (4, 13) and third.waiting_list().is_empty()
    expect to_ring(third.screen_of(out.keeper)) == [ring_brolga]

    tab = out.screen_of(joined("mal"))
    tab.click(link_to_11th)
    expect tab.address() == "/runs/{second.run}"
    tab.click("Replaced by Tanami run, Thursday 18 March 2027")
    expect tab.address() == "/runs/{third.run}"
  })
}

test "an empty run can be replaced again once its replacement is deleted" {
  play(() => {
    out = before_the_rain().out
    since = out.rain_off()
    empty = Outback { ..out, run: out.keeper.send(Server.keeping.post(tanami_run())) }
    _ = empty.rain_off()
    tab = open_form(empty, out.keeper)
    post_for(tab, "2027-03-11")
    expect not empty.screen_of(out.keeper).is_visible(button)
    tab.click("More")
    tab.click("Delete the run")
    tab.click("Delete it")

    tab.visit("/runs/{empty.run}")
    expect not tab.screen().contains("Replaced by")
    tab.click(button)
    post_for(tab, "2027-03-12")
    expect empty.screen_of(out.ann).is_visible("Replaced by Tanami run, Friday 12 March 2027")
    expect_no_mail(since)
    expect out.run_count() == 3
  })
}

test "the form starts from the old run and not the last one posted, and any of it can change" {
  play(() => {
    out = before_the_rain().out
    noted = RunDetails { ..tanami_run(), note: "Bring your empties." }
    _ = out.keeper.send(out.editing(noted))
    _ = out.keeper.send(Server.keeping.post(RunDetails { ..tanami_run(), name: "Mail run" }))
    _ = out.rain_off(shown: noted)
    tab = open_form(out, out.keeper)
    expect tab.value("Name") == "Tanami run"
    expect tab.value("Note for the stations") == "Bring your empties."

    tab.type("Name", "Top road run")
    tab.type("Note for the stations", "Leaving at dawn.")
    tab.type("Cargo rows", "4")
    expect tab.is_visible("What's reserved would need 5 rows of that size.")
    post_for(tab, "2027-03-11")
    expect tab.has_text(css(".form-error"), "That truck is too small")
    tab.type("Cargo rows", "6")
    tab.click("Post it")
    expect tab.is_visible("Leaving at dawn.") and shown_in(out, tab).load() == (5, 13)
    expect out.screen_of(out.ann).is_visible("Replaced by Top road run, Thursday 11 March 2027")
  })
}

test "a keeper lands on the one replacement, whatever the network does" {
  play(() => {
    out = before_the_rain().out
    since = out.rain_off()
    tab = open_form(out, out.keeper)
    tab.set_network(each(:lost_request(1), :lost_reply(1), :repeat(5s)))
    post_for(tab, "2027-03-11")
    wait(45s)
    expect tab.is_visible("Open") and out.run_count() == 2 and mails_to("ann", since).size == 1
  })
}

test "a station that missed out is told that its order was carried over, once it has been" {
  play(() => {
    full = before_the_rain()
    out = full.out
    _ = out.rain_off()
    homestead = full.di.open_tab("/")
    expect homestead.is_visible("Your station missed out on 4 dry.")

    office = open_form(out, out.keeper)
    office.type("Cargo rows", "6")
    post_for(office, "2027-03-11")
    wait(5s)
    expect homestead.texts(css(".own"))
      == ["Your station's waiting order for 4 dry was carried over.", "Your station has 4 dry."]
    homestead.visit("/runs/{out.run}")
    expect homestead.texts(css(".own-waiting h2"))
      == ["Your waiting order for 4 dry was carried over"]
    office.visit("/runs/{out.run}")
    expect office.texts(css(".waiting-list h2"))
      == ["Waiting orders carried over, from the top of the list"]

    // An open tab would ask for changes all through the wait.
    homestead.close()
    office.close()
    wait(96h)
    expect column(full.di.open_tab("/past"), 4)
      == ["Nothing (waiting order for 4 dry carried over)"]
  })
}
