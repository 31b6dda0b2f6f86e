// Waiting for room through the page.
import test_tabs { BrowserTab, css }
import server/scenarios { wait }
import ./main { play }
import ./helpers/full_truck { FullTruck }
import ./helpers/outback { Fate, Outback }
import ./helpers/samples { crates }
import ./helpers/screens { ask_for, column }

with scenarios

fn own_order(tab: BrowserTab) -> List<Text> { tab.texts(css(".own-waiting h2")) }

test "someone who is refused waits for room, and sees their order get on" with test_tabs {
  play(() => {
    full = FullTruck()
    out = full.out
    (tab, neighbour) = (out.screen_of(full.di), out.screen_of(out.ann))
    before = neighbour.screen()
    ask_for(tab, 0, 3)
    expect not tab.is_visible("Wait for room")
    ask_for(tab, 0, 4)
    tab.type("Note for the loading", "Flour")
    tab.click("Reserve space")
    expect tab.has_text(css(".form-error"), "That won't fit.")
    tab.click("Wait for room")
    expect own_order(tab) == ["Waiting for 4 dry"] and tab.is_visible("“Flour”")
    expect tab.is_visible("Dingo Well has nothing on this run") and out.load() == (5, 9)
    expect tab.count(css(".form-error")) == 0 and tab.value("Dry crates") == "0"
    expect full.di.open_tab("/").is_visible("Your station is waiting for 4 dry.")
    wait(5s)
    expect neighbour.screen() == before and not neighbour.received_text().contains("Flour")

    full.ann_cuts()
    wait(5s)
    expect tab.is_visible("Dingo Well has 4 dry") and tab.has_text(css(".standing"), "Saved by di")
    expect own_order(tab).is_empty() and tab.value("Dry crates") == "4"
    expect tab.value("Note for the loading") == "Flour"
  })
}

test "an order that fits by the time that the request arrives is simply reserved" with test_tabs {
  play(() => {
    full = FullTruck()
    tab = full.out.screen_of(full.di)
    ask_for(tab, 0, 4)
    tab.set_network(:late_request(2s))
    tab.click("Wait for room")
    full.ann_cuts()
    wait(10s)
    expect tab.is_visible("Dingo Well has 4 dry") and own_order(tab).is_empty()
  })
}

test "the keeper's dialog closes if an order that was sent to wait is simply reserved"
    with test_tabs {
  play(() => {
    full = FullTruck()
    tab = full.out.screen_of(full.out.keeper)
    tab.click("Change Brolga Creek")
    ask_for(tab, 0, 13)
    tab.set_network(:late_request(5s))
    tab.click("Wait for room")
    full.ann_cuts()
    wait(15s)
    expect full.out.reserved() == ["BRO 0+13", "MUL 4+0"] and tab.count(css("dialog")) == 0
  })
}

test "a station takes what fits while it waits, and giving that up withdraws its order too"
    with test_tabs {
  play(() => {
    out = FullTruck().out
    tab = out.screen_of(out.ann)
    ask_for(tab, 5, 4)
    tab.click("Wait for room")
    ask_for(tab, 5, 3)
    tab.click("Save changes")
    expect tab.is_visible("Mulga Downs has 5 chilled and 3 dry")
    expect own_order(tab) == ["Waiting for 5 chilled and 4 dry"]
    expect out.ann.open_tab("/").texts(css(".own")) == [
      "Your station is waiting for 5 chilled and 4 dry.",
      "Your station has 5 chilled and 3 dry.",
    ]

    tab.click("Give up this space")
    expect tab.has_text(css("dialog"), "Its waiting order is withdrawn too.")
    tab.click("Give it up")
    expect tab.is_visible("Mulga Downs has nothing on this run") and own_order(tab).is_empty()
  })
}

test "a cut can let on an order that makes room for the station's own" with test_tabs {
  play(() => {
    full = FullTruck()
    out = full.out
    _ = out.keeper.send(out.reserve(out.brolga, crates(0, 8), was: crates(0, 9)))
    _ = out.ann.send(out.reserve(out.mulga, crates(3, 8), was: crates(5, 0)))
    _ = full.di.send(out.reserve(full.dingo, crates(1, 0)))
    _ = out.ann.send(out.wait_for(out.mulga, crates(0, 9), was: crates(3, 8)))
    _ = full.di.send(out.wait_for(full.dingo, crates(0, 1), was: crates(1, 0)))
    tab = out.screen_of(out.ann)
    ask_for(tab, 3, 7)
    tab.click("Save changes")
    wait(5s)
    expect out.reserved() == ["BRO 0+8", "DW 0+1", "MUL 0+9"] and own_order(tab).is_empty()
    expect tab.is_visible("Mulga Downs has 9 dry")
    expect tab.value("Chilled crates") == "0" and tab.value("Dry crates") == "9"
  })
}

test "a station changes its waiting order, withdraws it, and cuts another until it fits"
    with test_tabs {
  play(() => {
    full = FullTruck()
    full.di_waits(0, 8)
    tab = full.out.screen_of(full.di)
    tab.click("Change the waiting order")
    tab.type(css("#waiting-dry"), "6")
    tab.click("Save")
    expect own_order(tab) == ["Waiting for 6 dry"] and tab.count(css("dialog")) == 0
    tab.click("Withdraw")
    tab.click("Withdraw it")
    expect own_order(tab).is_empty() and full.out.waiting_list().is_empty()

    ask_for(tab, 0, 5)
    tab.click("Wait for room")
    tab.click("Change the waiting order")
    tab.type(css("#waiting-dry"), "3")
    tab.click("Save")
    expect tab.is_visible("Dingo Well has 3 dry") and own_order(tab).is_empty()
    expect tab.count(css("dialog")) == 0
  })
}

test "someone doesn't replace a waiting order that came while they were typing unawares"
    with test_tabs {
  play(() => {
    full = FullTruck()
    tab = full.out.screen_of(full.di)
    ask_for(tab, 0, 8)
    _ = full.out.keeper.send(full.out.wait_for(full.dingo, crates(0, 5)))
    wait(5s)
    tab.click("Wait for room")
    expect tab.screen().contains("changed since") and own_order(tab) == ["Waiting for 5 dry"]
    wait(1s)
    tab.click("Wait for room")
    expect own_order(tab) == ["Waiting for 8 dry"]
  })
}

test "someone who withdraws an order just as it gets on is told so" with test_tabs {
  has_reached_screen = each(false, true)
  play(() => {
    full = FullTruck()
    full.di_waits(0, 4)
    tab = full.out.screen_of(full.di)
    tab.click("Withdraw")
    if has_reached_screen {
      full.ann_cuts()
    } else {
      tab.set_network(:late_request(2s))
      tab.click("Withdraw it")
      full.ann_cuts()
    }

    wait(4s)
    why = if has_reached_screen { "changed before you could answer" } else { "no longer waiting" }
    expect tab.is_visible("Dingo Well has 4 dry") and tab.screen().contains(why)
  })
}

test "a station waits once, whatever the network does" with test_tabs {
  play(() => {
    full = FullTruck()
    tab = full.out.screen_of(full.di)
    ask_for(tab, 0, 4)
    tab.set_network(each(:lost_request(1), :lost_reply(1), :repeat(5s)))
    tab.click("Wait for room")
    wait(45s)
    expect own_order(tab) == ["Waiting for 4 dry"] and tab.count(css(".form-error")) == 0
  })
}

test "a station that's on a frozen list is shown that it missed out" with test_tabs {
  fate = each(Fate.closed, Fate.called_off, Fate.lapsed)
  play(() => {
    full = FullTruck()
    full.di_waits(0, 4)
    full.out.bring_about(fate)
    tab = full.out.screen_of(full.di)
    expect own_order(tab) == ["Missed out on 4 dry"]
    expect not tab.is_visible("Withdraw") and not tab.is_visible("Change the waiting order")
    if fate is not :lapsed {
      expect full.di.open_tab("/").is_visible("Your station missed out on 4 dry.")
      wait(96h)
    }

    expect column(full.di.open_tab("/past"), 4) == ["Nothing (missed out on 4 dry)"]
    expect column(full.out.ann.open_tab("/past"), 4) == ["5 chilled"]
  })
}

// One column of the keeper's waiting list, counting from 1.
fn listed(tab: BrowserTab, number: Int) -> List<Text> {
  tab.texts(css(".waiting-list tbody tr > :nth-child({number})"))
}

fn says_rows(tab: BrowserTab, rows: Int) -> Bool {
  tab.has_text(css(".waiting-list hgroup"), ", {rows} rows would carry everything.")
}

test "the keeper sees the list in order, and has a station wait, change its order and withdraw it"
    with test_tabs {
  play(() => {
    full = FullTruck()
    tab = full.out.screen_of(full.out.keeper)
    expect tab.count(css(".waiting-list")) == 0
    full.di_waits(0, 4, note: "Flour")
    wait(5s)
    expect listed(tab, 3) == ["4"] and says_rows(tab, 6)
    tab.click("Change the waiting order for Dingo Well")
    ask_for(tab, 0, 8)
    tab.click("Save")

    tab.click("Change Brolga Creek")
    expect not tab.is_visible("Wait for room")
    ask_for(tab, 0, 13)
    tab.click("Wait for room")
    expect listed(tab, 1) == [
      "DW Dingo Well 90 km · saved by Admin Flour",
      "BRO Brolga Creek 180 km · UHF 12 · saved by Admin",
    ]
    expect listed(tab, 2) == ["0", "0"] and listed(tab, 3) == ["8", "13"] and says_rows(tab, 8)
    expect tab.count(css("dialog")) == 0 and tab.count(css(".waiting-list.screen-only")) == 1
    expect tab.count(css(".crate")) == 14

    full.ann_cuts()
    wait(5s)
    expect listed(tab, 3) == ["8"] and says_rows(tab, 7)
    expect tab.texts(css(".not-emailed li")) == ["Brolga Creek UHF 12"]
    tab.click("Withdraw the waiting order for Dingo Well")
    tab.click("Withdraw it")
    expect tab.count(css(".waiting-list")) == 0 and full.out.load() == (4, 13)
  })
}

test "two orders that only fit together go on waiting, until one of them fits alone"
    with test_tabs {
  play(() => {
    out = FullTruck().out
    _ = out.ann.send(out.reserve(out.mulga, crates(8, 0), was: crates(5, 0)))
    _ = out.keeper.send(out.reserve(out.brolga, crates(0, 12), was: crates(0, 9)))
    _ = out.ann.send(out.wait_for(out.mulga, crates(6, 2), was: crates(8, 0)))
    _ = out.keeper.send(out.wait_for(out.brolga, crates(2, 10), was: crates(0, 12)))
    tab = out.screen_of(out.keeper)
    expect out.waiting_list() == ["MUL 6+2", "BRO 2+10"] and says_rows(tab, 5)

    tab.click("More")
    tab.click("Edit the run")
    tab.type("Cargo rows", "6")
    tab.click("Save")
    expect out.reserved() == ["BRO 2+10", "MUL 6+2"] and out.waiting_list().is_empty()
    expect tab.texts(css(".figures dd"))
      == ["8 crates in 2 rows", "12 crates in 3 rows", "between rows 2 and 3"]
    expect tab.has_text(css(".spare-rows"), "One row is empty.")
  })
}

test "the closing dialog says how many are waiting, and stops once if that changes" with test_tabs {
  play(() => {
    full = FullTruck()
    tab = full.out.screen_of(full.out.keeper)
    tab.click("Close the run")
    expect tab.has_text(css("dialog"), "No station is waiting.")
    full.di_waits(0, 4)
    wait(5s)
    tab.click("Close it")
    expect tab.screen().contains("changed since") and tab.is_visible("Open")

    tab.click("Close the run")
    expect tab.has_text(css("dialog"), "1 station is waiting, and will miss out.")
    tab.click("Close it")
    expect tab.is_visible("Closed") and listed(tab, 3) == ["4"]
  })
}

test "the keeper is shown who missed out, and can't change that" with test_tabs {
  fate = each(Fate.closed, Fate.called_off, Fate.lapsed)
  play(() => {
    full = FullTruck()
    full.di_waits(0, 4)
    full.out.bring_about(fate)
    tab = full.out.screen_of(full.out.keeper)
    expect tab.has_text(css(".waiting-list h2"), "Missed out")
    expect listed(tab, 1) == ["DW Dingo Well 90 km · saved by di"]
    expect tab.count(css(".waiting-list tbody button")) == 0
  })
}

test "an empty run that has a waiting list isn't offered for deleting" with test_tabs {
  play(() => {
    out = Outback()
    tab = out.screen_of(out.keeper)
    tab.click("Reserve for a station")
    tab.click("Brolga Creek")
    ask_for(tab, 0, 21)
    tab.click("Wait for room")
    expect says_rows(tab, 6)
    tab.click("More")
    expect tab.is_visible("Call off the run") and not tab.is_visible("Delete the run")
  })
}
