// A closed run's crates have been chalked, so it keeps the names, marks and distances that it had.
import calls { Edit }
import test_tabs { BrowserTab, css }
import server/scenarios { kill, start, wait }
import ../share/station { StationDetails }
import ./keeping
import ./main { play }
import ./stations
import ./helpers/outback { Outback }
import ./helpers/samples { brolga, crates, mulga, tanami_run }
import ./helpers/screens { column, diagram }

with scenarios

// Mulga Downs has 5 chilled crates on the run, and Brolga Creek has 9 dry.
fn reserve_both(out: Outback) {
  _ = out.keeper.send(out.reserve(out.mulga, crates(5, 0)))
  _ = out.keeper.send(out.reserve(out.brolga, crates(0, 9)))
}

// Mulga Downs becomes Mulga Plains, and Brolga Creek gets its old mark and another channel.
fn hand_over_mark(out: Outback) {
  plains = StationDetails { name: "Mulga Plains", mark: "MD", km: 300 }
  creek = StationDetails { ..brolga(), mark: "MUL", contact: "UHF 5" }
  _ = out.keeper.send(Server.stations.change(out.mulga, Edit.of(mulga(), plains)))
  _ = out.keeper.send(Server.stations.change(out.brolga, Edit.of(brolga(), creek)))
}

fn expect_as_chalked(tab: BrowserTab) {
  expect column(tab, 1) == [
    "BRO Brolga Creek 180 km · UHF 5 · saved by Admin",
    "MUL Mulga Downs 40 km · saved by Admin",
  ]
  expect diagram(tab) == [
    "1 MUL MUL MUL MUL",
    "2 MUL",
    "Insulated wall",
    "3 BRO BRO BRO BRO",
    "4 BRO BRO BRO BRO",
    "5 BRO",
  ]
  expect tab.name_of(css(".cargo-row:first-child")) == "Row 1: 4 chilled for Mulga Downs"
}

test "a closed run keeps a mark that's given to another station, but an open run doesn't"
    with test_tabs {
  play(() => {
    out = Outback()
    still_open = Outback { ..out, run: out.keeper.send(Server.keeping.post(tanami_run())) }
    reserve_both(out)
    reserve_both(still_open)
    out.keeper.send(out.closing())
    hand_over_mark(out)
    tab = out.screen_of(out.keeper)
    expect_as_chalked(tab)

    out.keeper.send(out.calling_off("Rain."))
    tab.reload()
    expect_as_chalked(tab)

    tab.visit("/runs/{still_open.run}")
    expect column(tab, 1) == [
      "MD Mulga Plains 300 km · saved by Admin",
      "MUL Brolga Creek 180 km · UHF 5 · saved by Admin",
    ]
    expect diagram(tab)[1..4] == ["2 MD", "Insulated wall", "3 MUL MUL MUL MUL"]
  })
}

test "closing is refused if a station has been edited since the keeper looked" {
  edited = each(
    StationDetails { ..mulga(), name: "Mulga Plains" },
    StationDetails { ..mulga(), mark: "MD" },
    StationDetails { ..mulga(), km: 41 },
  )
  play(() => {
    out = Outback()
    reserve_both(out)
    closing = out.closing()
    _ = out.keeper.send(Server.stations.change(out.mulga, Edit.of(mulga(), edited)))
    expect out.keeper.send(closing) fails e and e.code == "changed_elsewhere"
  })
}

// What can become of a run once it's closed.
type Later = nothing | moved | called_off | gone | restarted

// All that the run's screen says, and the names that its diagram gives to a pointer and a reader.
fn all_shown(tab: BrowserTab) -> List<Text> {
  tab.reload()
  [
    tab.screen(),
    tab.name_of(css(".cargo-row:first-child")),
    "{tab.attribute(css(".cargo-row:first-child .crate:first-child"), "data-tip") else never}",
  ]
}

test "no new name, mark or distance changes anyone's screen of a closed run" with test_tabs {
  set_time_limit(120s)
  later = Later.all[each(0..Later.all.size)]
  play(() => {
    out = Outback()
    reserve_both(out)
    out.keeper.send(out.closing())
    match later {
      :nothing | :restarted => {}
      :moved => _ = out.keeper.send(out.move_to(9))
      :called_off => out.keeper.send(out.calling_off("Rain."))
      :gone => wait(96h)
    }

    wait(30s)
    tabs = [copy out.ann, copy out.bo, copy out.keeper].map(it => out.screen_of(it))
    before = tabs.map(all_shown)
    for (id, was) in [(copy out.mulga, mulga()), (copy out.brolga, brolga())] {
      renamed = StationDetails { ..was, name: "New {was.name}", mark: "{was.km}", km: 500 - was.km }
      _ = out.keeper.send(Server.stations.change(id, Edit.of(was, renamed)))
    }

    if later is :restarted {
      kill()
      start([])
    }

    for i, tab in tabs { expect all_shown(tab) == before[i] }
  })
}
