// Giving up a station's space while someone else changes its waiting order.
import test_tabs { BrowserTab, css }
import server/scenarios { wait }
import ./main { play }
import ./outback { crates }
import ./runs
import ./waiting { FullTruck }

with scenarios, test_tabs

fn is_refused(tab: BrowserTab) -> Bool {
  tab.screen().contains("waiting order has changed since you looked")
}

test "giving up is refused if the station began waiting while the question was open" {
  play(() => {
    out = FullTruck().out
    tab = out.ann.open_tab("/runs/{out.run}")
    tab.click("Give up this space")
    _ = out.keeper.send(out.wait_for(out.mulga, crates(0, 13, "Stock feed"), was: crates(5, 0)))
    wait(10s)
    tab.click("Give it up")
    expect out.reserved() == ["BRO 0+9", "MUL 5+0"] and out.waiting_list() == ["MUL 0+13"]
    expect is_refused(tab) and tab.is_visible("“Stock feed”")

    tab.click("Give up this space")
    expect tab.has_text(css("dialog"), "Its waiting order is withdrawn too. That's for 13 dry.")
    tab.click("Give it up")
    expect out.reserved() == ["BRO 0+9"] and out.waiting_list().is_empty()
  })
}

test "taking a station off is refused if its waiting order has changed, but not if another's has" {
  play(() => {
    full = FullTruck()
    out = full.out
    _ = out.ann.send(out.wait_for(out.mulga, crates(5, 4), was: crates(5, 0)))
    tab = out.keeper.open_tab("/runs/{out.run}")
    tab.click("Take off Mulga Downs")
    _ = out.ann.send(out.change_wait(out.mulga, crates(5, 6), crates(5, 4)))
    before = out.keeper.send(Server.runs.sheet(out.run))
    wait(5s)
    tab.click("Give it up")
    expect out.keeper.send(Server.runs.sheet(out.run)) == before and is_refused(tab)

    tab.click("Take off Mulga Downs")
    full.di_waits(0, 4)
    wait(5s)
    tab.click("Give it up")
    expect out.reserved() == ["BRO 0+9", "DW 0+4"] and out.waiting_list().is_empty()
  })
}
