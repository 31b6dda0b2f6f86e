// A keeper looks after runs through the page.
import test_tabs { css }
import server/scenarios { wait }
import ./main { play }
import ./outback { Outback, crates }
import ./reserving { ask_for }
import ./stations { column }

with scenarios

test "the keeper reserves for a station that has radioed in, changes that, and takes it off"
    with test_tabs {
  play(() => {
    out = Outback()
    _ = out.ann.send(out.reserve(out.mulga, crates(2, 4, "Eggs on top")))
    tab = out.keeper.open_tab("/runs/{out.run}")
    tab.click("Reserve for a station")
    expect tab.texts(css("[role=menuitem]")) == ["Brolga Creek"]
    tab.click("Brolga Creek")
    ask_for(tab, 3, 1)
    expect tab.is_visible("That fits, with the wall between rows 2 and 3.")
    tab.click("Save")
    expect column(tab, 1) == [
      "BRO Brolga Creek 180 km · UHF 12 · saved by Admin",
      "MUL Mulga Downs 40 km · saved by ann Eggs on top",
    ]
    expect column(tab, 2) == ["3", "2"] and column(tab, 3) == ["1", "4"]

    tab.click("Change Brolga Creek")
    tab.type("Dry crates", "8")
    expect tab.is_visible("That fits, with the wall between rows 2 and 3.")
    tab.click("Save")
    expect column(tab, 3) == ["8", "4"]

    tab.click("Take off Brolga Creek")
    tab.click("Give it up")
    expect column(tab, 2) == ["2"] and out.load() == (2, 4)
  })
}

test "closing stops once if a reservation came in while the keeper was deciding" with test_tabs {
  play(() => {
    out = Outback()
    tab = out.keeper.open_tab("/runs/{out.run}")
    tab.click("Close the run")
    _ = out.ann.send(out.reserve(out.mulga, crates(5, 4)))
    wait(5s)
    tab.click("Close it")
    expect tab.screen().contains("changed since") and tab.is_visible("Open")

    tab.click("Close the run")
    expect tab.screen().contains("5 chilled and 4 dry, with the wall between rows 2 and 3.")
    tab.click("Close it")
    expect tab.is_visible("Closed") and column(tab, 2) == ["5"]
    for gone in ["Close the run", "Change Mulga Downs", "Reserve for a station"] {
      expect not tab.is_visible(gone)
    }
  })
}

test "a station's open screen shows that the keeper has called the run off" with test_tabs {
  play(() => {
    out = Outback()
    (office, homestead) =
      (out.keeper.open_tab("/runs/{out.run}"), out.ann.open_tab("/runs/{out.run}"))
    expect not homestead.is_visible("More") and not homestead.is_visible("Close the run")
    office.click("More")
    office.click("Call off the run")
    office.type("What should the stations be told?", "The creek is up.")
    office.click("Call it off")
    wait(5s)
    expect homestead.is_visible("This run won't go. The creek is up.")
    expect not homestead.is_visible("Reserve space")
  })
}

test "a new run starts from the last one's truck, and can be deleted while it's empty"
    with test_tabs {
  play(() => {
    keeper = Outback().keeper
    tab = keeper.open_tab("/")
    tab.click("Post a run")
    expect tab.value("Cargo rows") == "5" and tab.value("Crates in a row") == "4"
    tab.type("Cargo rows", "8")
    expect tab.is_visible("It holds up to 32 crates.")
    tab.type("Day it goes", "2027-02-28")
    tab.click("Post it")
    expect tab.is_visible("That day has already passed.")
    tab.type("Day it goes", "2027-03-11")
    tab.type("Note for the stations", "Bring your empties.")
    tab.click("Post it")
    expect tab.is_visible("Thursday 11 March 2027 · 8 rows of 4 crates")
    expect tab.is_visible("Bring your empties.")
    expect keeper.open_tab("/runs/new").value("Cargo rows") == "8"

    tab.click("More")
    tab.click("Delete the run")
    tab.click("Delete it")
    expect tab.address() == "/" and tab.count(css(".runs > li")) == 1
  })
}

test "the truck can be swapped, but only for one that holds what's reserved" with test_tabs {
  play(() => {
    out = Outback()
    _ = out.ann.send(out.reserve(out.mulga, crates(5, 5)))
    tab = out.keeper.open_tab("/runs/{out.run}/edit")
    tab.type("Cargo rows", "3")
    expect tab.is_visible("What's reserved would need 4 rows of that size.")
    tab.click("Save")
    expect tab.is_visible("That truck is too small for what's already reserved.")
    tab.type("Crates in a row", "5")
    tab.click("Save")
    expect tab.is_visible("between rows 1 and 2")
  })
}
