// What the lists of runs show.
import test_tabs { css }
import server/scenarios
import ./account { joined }
import ./keeping { march, tanami_run }
import ./main { play }
import ./outback { Outback, crates }

with scenarios

test "a run's card shows the room that's left, and the station's own share" with test_tabs {
  play(() => {
    out = Outback()
    _ = out.ann.send(out.reserve(out.mulga, crates(2, 0)))
    _ = out.bo.send(out.reserve(out.brolga, crates(4, 3)))
    tab = out.ann.open_tab("/")
    expect tab.is_visible("Thursday 4 March 2027") and tab.is_visible("Your station has 2 chilled.")
    expect tab.texts(css(".room > *")) == ["10 more chilled", "or", "9 more dry"]

    // A row is 62 wide and 62 high, and the first starts at 82.
    expect tab.count(css(".cargo.chilled")) == 2 and tab.count(css(".bay")) == 5
    expect tab.attribute(css(".cargo.dry"), "height") == "46.5"
    expect tab.attribute(css(".wall"), "x") == "204"

    // With no spare row to compete for, both figures can be had at once.
    _ = out.bo.send(out.reserve(out.brolga, crates(4, 11), was: crates(4, 3)))
    expect scenarios.becomes_true(
      10s,
      () => tab.texts(css(".room > *")) == ["2 more chilled", "and", "1 more dry"],
    )
  })
}

test "a card offers no room once its run is closed, and says why it was called off" with test_tabs {
  play(() => {
    out = Outback()
    _ = out.ann.send(out.reserve(out.mulga, crates(2, 5)))
    out.keeper.send(out.closing())
    tab = out.ann.open_tab("/")
    expect tab.is_visible("The load is final, at 7 crates.") and tab.count(css(".room")) == 0
    expect tab.is_visible("Your station has 2 chilled and 5 dry.")
    out.keeper.send(Server.keeping.call_off(out.run, "The creek is up."))
    tab.reload()
    expect tab.is_visible("The creek is up.") and tab.count(css(".own")) == 0
  })
}

test "a newcomer is told to wait for the keeper, who is told about them" with test_tabs {
  play(() => {
    out = Outback()
    expect joined("cy").open_tab("/").has_text(css(".alert"), "once the keeper has linked you")
    expect out.keeper.open_tab("/").is_visible("1 person is waiting to be linked to a station.")
  })
}
