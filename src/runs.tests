// What the screens show of a run. Each figure here was worked out by hand, for five rows of four.
import test_tabs { BrowserTab, css }
import server/scenarios
import ../share/run { RunDetails }
import ../share/truck { Truck }
import ./keeping
import ./main { play }
import ./people
import ./stations
import ./helpers/accounts { id_of, joined, signed_in }
import ./helpers/outback { Outback }
import ./helpers/samples { crates, dingo, march, tanami_run }
import ./helpers/screens { diagram }

with scenarios

test "a run's card shows the room that's left, and the station's own share" with test_tabs {
  play(() => {
    out = Outback()
    _ = out.ann.send(out.reserve(out.mulga, crates(2, 0)))
    _ = out.bo.send(out.reserve(out.brolga, crates(4, 3)))
    tab = out.ann.open_tab("/")
    expect tab.is_visible("Thursday 4 March 2027") and tab.is_visible("Your station has 2 chilled.")
    expect tab.texts(css(".room > *")) == ["10 more chilled", "or", "9 more dry"]

    // A row is 62 wide and 62 high, and the first starts at 82.
    expect tab.count(css(".cargo.chilled")) == 2 and tab.count(css(".bay")) == 5
    expect tab.attribute(css(".cargo.dry"), "height") == "46.5"
    expect tab.attribute(css(".cargo.dry"), "y") == "25.5"
    expect tab.attribute(css(".wall"), "x") == "204"

    // With no spare row to compete for, both figures can be had at once.
    _ = out.bo.send(out.reserve(out.brolga, crates(4, 11), was: crates(4, 3)))
    expect scenarios.becomes_true(
      10s,
      () => tab.texts(css(".room > *")) == ["2 more chilled", "and", "1 more dry"],
    )
  })
}

test "a card offers no room once its run is closed, and says why it was called off" with test_tabs {
  play(() => {
    out = Outback()
    _ = out.ann.send(out.reserve(out.mulga, crates(2, 5)))
    out.keeper.send(out.closing())
    tab = out.ann.open_tab("/")
    expect tab.is_visible("The load is final, at 7 crates.") and tab.count(css(".room")) == 0
    expect tab.is_visible("Your station has 2 chilled and 5 dry.")
    out.keeper.send(out.calling_off("The creek is up."))
    tab.reload()
    expect tab.is_visible("The creek is up.") and tab.count(css(".own")) == 0
  })
}

test "a newcomer is told to wait for the keeper, who is told about them" with test_tabs {
  play(() => {
    out = Outback()
    expect joined("cy").open_tab("/").has_text(css(".alert"), "once the keeper has linked you")
    expect out.keeper.open_tab("/").is_visible("1 person is waiting to be linked to a station.")
    out.keeper.send(Server.people.set_disabled(id_of(out.keeper, "cy"), true))
    expect out.keeper.open_tab("/").count(css(".alert")) == 0
  })
}

test "the keeper's diagram has every crate, with the farthest station's first" with test_tabs {
  play(() => {
    out = Outback()
    _ = out.ann.send(out.reserve(out.mulga, crates(2, 4)))
    _ = out.bo.send(out.reserve(out.brolga, crates(3, 3)))
    tab = out.keeper.open_tab("/")
    tab.click("Tanami run")
    expect diagram(tab)
      == ["1 BRO BRO BRO MUL", "2 MUL", "Insulated wall", "3 BRO BRO BRO MUL", "4 MUL MUL MUL", "5"]
    expect tab.count(css(".chilled .crate")) == 5 and tab.count(css(".dry .crate")) == 7
    expect tab.count(css(".vacant")) == 8
    expect tab.name_of(css(".cargo-row:first-child"))
      == "Row 1: 3 chilled for Brolga Creek, 1 chilled for Mulga Downs"
    expect tab.texts(css("dd"))
      == ["5 crates in 2 rows", "7 crates in 2 rows", "between rows 2 and 3"]
    expect tab.texts(css(".room > *")) == ["7 more chilled", "or", "5 more dry"]
    expect tab.has_text(css(".spare-rows"), "One row is empty.")
  })
}

test "a station's diagram marks only its own crates" with test_tabs {
  play(() => {
    out = Outback()
    _ = out.ann.send(out.reserve(out.mulga, crates(2, 1)))
    _ = out.bo.send(out.reserve(out.brolga, crates(3, 2)))
    tab = out.screen_of(out.ann)
    expect diagram(tab) == ["1 MUL MUL", "2", "Insulated wall", "3 MUL", "4", "5"]
    expect tab.count(css(".chilled .faint")) == 3 and tab.count(css(".dry .faint")) == 2
    expect tab.has_text(css(".spare-rows"), "2 rows are empty.")
    expect tab.texts(css("dd"))
      == ["5 crates in 2 rows", "3 crates in 1 row", "between rows 2 and 3"]
    expect not tab.screen().contains("Brolga")
  })
}

test "the wall is stowed at one end when the truck is empty or all chilled" with test_tabs {
  play(() => {
    out = Outback()
    tab = out.screen_of(out.bo)
    expect diagram(tab)[0] == "Wall, against the front" and tab.is_visible("against the front")
    _ = out.ann.send(out.reserve(out.mulga, crates(20, 0)))
    tab.reload()
    expect diagram(tab)[5] == "Insulated wall" and tab.is_visible("against the doors")
    expect tab.is_visible("The truck is full.")
  })
}

test "past runs are listed with the latest first, and today's isn't among them" with test_tabs {
  play(() => {
    out = Outback()
    _ = out.ann.send(out.reserve(out.mulga, crates(0, 2)))
    _ = out.bo.send(out.reserve(out.brolga, crates(4, 3)))
    out.keeper.send(out.closing())
    for day in [2, 5] {
      _ = out.keeper.send(Server.keeping.post(RunDetails { ..tanami_run(), day: march(day) }))
    }

    scenarios.wait(96h)
    expect out.ann.open_tab("/past").texts(css("tbody tr")) == [
      "Thursday 4 March 2027 Tanami run 4 chilled and 5 dry 2 dry Closed",
      "Tuesday 2 March 2027 Tanami run Nothing Nothing Never closed",
    ]
  })
}

test "neighbours differ in shade, even if a station between them has nothing chilled"
    with test_tabs {
  play(() => {
    out = Outback()
    dingo_id = out.keeper.send(Server.stations.add(dingo()))
    _ = out.bo.send(out.reserve(out.brolga, crates(1, 1)))
    _ = out.keeper.send(out.reserve(dingo_id, crates(0, 1)))
    _ = out.ann.send(out.reserve(out.mulga, crates(1, 1)))
    expect out.screen_of(out.keeper).texts(css(".alternate")) == ["MUL", "DW"]
  })
}

test "a new roadhouse's keeper is told where to begin" with test_tabs {
  play(() => {
    expect signed_in("admin").open_tab("/").has_text(css(".empty"), "Add your stations")
  })
}

test "the largest truck is drawn in full, with a count under each wide row" with test_tabs {
  set_time_limit(120s)
  play(() => {
    var out = Outback()
    road_train = RunDetails { ..tanami_run(), truck: Truck { rows: 40, crates_per_row: 60 } }
    out.run = out.keeper.send(Server.keeping.post(road_train))
    _ = out.ann.send(out.reserve(out.mulga, crates(25, 2340)))
    _ = out.bo.send(out.reserve(out.brolga, crates(35, 0)))
    tab = out.screen_of(out.keeper)
    expect tab.count(css(".crate")) == 2400
    expect tab.is_visible("35 chilled for Brolga Creek, 25 chilled for Mulga Downs")
  })
}

test "a past run is found by its month" with test_tabs {
  play(() => {
    out = Outback()
    scenarios.wait(96h)
    tab = out.ann.open_tab("/past")
    expect search(tab, "March").size == 1 and search(tab, "April").is_empty()
  })
}

// The rows of the page's table that are left when someone searches for this.
fn search(tab: BrowserTab, words: Str) -> List<Text> {
  tab.type(css("input[type=search]"), words)
  scenarios.wait(2s)
  tab.texts(css("tbody tr"))
}

test "a table's search finds each row by the words that it shows" with test_tabs {
  set_time_limit(120s)
  address = each("/past", "/people")
  play(() => {
    out = Outback()
    _ = out.ann.send(out.reserve(out.mulga, crates(0, 2)))
    _ = out.bo.send(out.reserve(out.brolga, crates(4, 3)))
    out.keeper.send(out.calling_off("Rain."))
    _ = out.keeper.send(Server.keeping.post(RunDetails { ..tanami_run(), day: march(2) }))
    _ = joined("cy")
    out.keeper.send(Server.people.invite("Di", "di@example.com", :member, none))
    out.keeper.send(Server.people.set_disabled(id_of(out.keeper, "bo"), true))
    scenarios.wait(96h)

    tab = if address == "/past" { out.ann.open_tab(address) } else { out.keeper.open_tab(address) }
    rows = tab.texts(css("tbody tr"))
    expect rows.size >= 2
    for row in rows { expect search(tab, row).has(row) }
  })
}
