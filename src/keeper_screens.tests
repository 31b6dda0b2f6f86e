// A keeper looks after runs through the page.
import test_tabs { BrowserTab, css }
import server/scenarios { wait }
import ../share/run { RunDetails }
import ../share/station { StationDetails }
import ../share/truck { Truck }
import ./keeping
import ./main { play }
import ./runs
import ./stations
import ./helpers/accounts { invited }
import ./helpers/outback { Outback }
import ./helpers/samples { crates, march, tanami_run }
import ./helpers/screens { ask_for, column }

with scenarios

test "the keeper reserves for a station that has radioed in, changes that, and takes it off"
    with test_tabs {
  play(() => {
    out = Outback()
    _ = out.ann.send(out.reserve(out.mulga, crates(2, 4, "Eggs on top")))
    tab = out.screen_of(out.keeper)
    tab.click("Reserve for a station")
    expect tab.texts(css("[role=menuitem]")) == ["Brolga Creek"]
    tab.click("Brolga Creek")
    ask_for(tab, 3, 1)
    expect tab.is_visible("That fits, with the wall between rows 2 and 3.")
    tab.click("Save")
    expect column(tab, 1) == [
      "BRO Brolga Creek 180 km · UHF 12 · saved by Admin",
      "MUL Mulga Downs 40 km · saved by ann Eggs on top",
    ]
    expect column(tab, 2) == ["3", "2"] and column(tab, 3) == ["1", "4"]

    tab.click("Change Brolga Creek")
    tab.type("Dry crates", "8")
    expect tab.is_visible("That fits, with the wall between rows 2 and 3.")
    tab.click("Save")
    expect column(tab, 3) == ["8", "4"]

    tab.click("Take off Brolga Creek")
    tab.click("Give it up")
    expect column(tab, 2) == ["2"] and out.load() == (2, 4)
  })
}

test "closing stops once if a reservation came in while the keeper was deciding" with test_tabs {
  play(() => {
    out = Outback()
    tab = out.screen_of(out.keeper)
    tab.click("Close the run")
    _ = out.ann.send(out.reserve(out.mulga, crates(5, 4)))
    wait(5s)
    tab.click("Close it")
    expect tab.screen().contains("changed since") and tab.is_visible("Open")

    tab.click("Close the run")
    expect tab.screen().contains("5 chilled and 4 dry, with the wall between rows 2 and 3.")
    tab.click("Close it")
    expect tab.is_visible("Closed") and column(tab, 2) == ["5"]
    for gone in ["Close the run", "Change Mulga Downs", "Reserve for a station"] {
      expect not tab.is_visible(gone)
    }
  })
}

test "a station's open screen shows that the keeper has called the run off" with test_tabs {
  play(() => {
    out = Outback()
    (office, homestead) = (out.screen_of(out.keeper), out.screen_of(out.ann))
    expect not homestead.is_visible("More") and not homestead.is_visible("Close the run")
    office.click("More")
    office.click("Call off the run")
    office.type("What should the stations be told?", "The creek is up.")

    // A new reservation doesn't stop the keeper.
    _ = out.bo.send(out.reserve(out.brolga, crates(1, 0)))
    wait(5s)
    office.click("Call it off")
    wait(5s)
    expect homestead.is_visible("This run won't go. The creek is up.")
    expect not homestead.is_visible("Reserve space")
  })
}

test "a new run starts from the last one's truck, and can be deleted while it's empty"
    with test_tabs {
  play(() => {
    keeper = Outback().keeper
    tab = keeper.open_tab("/")
    tab.click("Post a run")
    expect tab.value("Cargo rows") == "5" and tab.value("Crates in a row") == "4"
    tab.type("Cargo rows", "8")
    expect tab.is_visible("It holds up to 32 crates.")
    tab.type("Day it goes", "2027-02-28")
    tab.click("Post it")
    expect tab.is_visible("That day has already passed.")
    tab.type("Day it goes", "2027-03-11")
    tab.type("Note for the stations", "Bring your empties.")
    tab.click("Post it")
    expect tab.is_visible("Thursday 11 March 2027 · 8 rows of 4 crates")
    expect tab.is_visible("Bring your empties.")
    expect keeper.open_tab("/runs/new").value("Cargo rows") == "8"

    tab.click("More")
    tab.click("Delete the run")
    tab.click("Delete it")
    expect tab.address() == "/" and tab.count(css(".runs > li")) == 1
  })
}

test "the truck can be swapped, but only for one that holds what's reserved" with test_tabs {
  play(() => {
    out = Outback()
    _ = out.ann.send(out.reserve(out.mulga, crates(5, 5)))
    tab = out.keeper.open_tab("/runs/{out.run}/edit")
    tab.type("Cargo rows", "3")
    expect tab.is_visible("What's reserved would need 4 rows of that size.")
    tab.click("Save")
    expect tab.is_visible("That truck is too small for what's already reserved.")
    tab.type("Crates in a row", "5")
    tab.click("Save")
    expect tab.is_visible("between rows 1 and 2")
  })
}

test "a run whose day has passed offers no room and no changes, but can be closed" with test_tabs {
  play(() => {
    out = Outback()
    _ = out.ann.send(out.reserve(out.mulga, crates(2, 4)))
    wait(96h)
    tab = out.screen_of(out.keeper)
    expect tab.is_visible("Never closed") and tab.count(css(".room")) == 0
    expect not tab.is_visible("Change Mulga Downs") and not tab.is_visible("Reserve for a station")
    tab.click("Close the run")
    tab.click("Close it")
    expect tab.is_visible("Closed") and tab.count(css(".room")) == 0
  })
}

test "the printout has every station, with the list and the diagram in the same order"
    with test_tabs {
  set_time_limit(120s)
  play(() => {
    var out = Outback()
    out.run = out.keeper.send(Server.keeping.post(RunDetails {
      ..tanami_run(),
      truck: Truck { rows: 15, crates_per_row: 4 },
    }))

    for km in 1..=60 {
      id = out.keeper.send(Server.stations.add(StationDetails {
        name: "Bore {km}",
        mark: "B{km}",
        km,
      }))

      _ = out.keeper.send(out.reserve(id, crates(0, 1)))
    }

    out.keeper.send(out.closing())
    tab = out.screen_of(out.keeper)
    marks = List.filled_by(60, i => "B{60 - i}")
    expect tab.texts(css(".manifest .mark")) == marks and tab.texts(css(".crate")) == marks
    expect tab.attribute(css(".crate", text: "B59"), "data-tip") == "Bore 59"
  })
}

test "calling off stops once if another keeper has moved the run meanwhile" with test_tabs {
  play(() => {
    (out, (other_keeper, _)) = (Outback(), invited("di", :keeper))
    tab = out.screen_of(out.keeper)
    tab.click("More")
    tab.click("Call off the run")
    tab.type("What should the stations be told?", "The creek is up.")
    _ = other_keeper.send(out.move_to(18))
    wait(5s)
    tab.click("Call it off")
    expect tab.screen().contains("changed since") and tab.is_visible("Open")

    wait(1s)
    tab.click("Call it off")
    expect tab.is_visible("This run won't go. The creek is up.")
  })
}

type FinalStep = close | call_off | delete

// Goes as far as the last question, and returns the button that would settle it.
fn begin(tab: BrowserTab, step: FinalStep) -> Text {
  if step is :close {
    tab.click("Close the run")
    return "Close it"
  }

  tab.click("More")
  if step is :delete {
    tab.click("Delete the run")
    return "Delete it"
  }

  tab.click("Call off the run")
  tab.type("What should the stations be told?", "The creek is up.")
  "Call it off"
}

test "nothing that's final is done to a run that was edited while the keeper was deciding"
    with test_tabs {
  set_time_limit(120s)
  step = FinalStep.all[each(0..FinalStep.all.size)]
  edited = each(
    RunDetails { ..tanami_run(), day: march(18) },
    RunDetails { ..tanami_run(), truck: Truck { rows: 2, crates_per_row: 4 } },
    RunDetails { ..tanami_run(), note: "By the top road." },
  )
  has_reached_screen = each(false, true)
  play(() => {
    (out, (other_keeper, _)) = (Outback(), invited("di", :keeper))
    editing = out.editing(edited)
    tab = out.screen_of(out.keeper)
    last_button = begin(tab, step)
    if has_reached_screen {
      _ = other_keeper.send(editing)
      wait(5s)
      tab.click(last_button)
    } else {
      tab.set_network(:late_request(2s))
      tab.click(last_button)
      _ = other_keeper.send(editing)
    }

    wait(10s)
    expect out.keeper.send(Server.runs.sheet(out.run)).run.stage is :open
    expect tab.screen().contains("changed since")
  })
}
