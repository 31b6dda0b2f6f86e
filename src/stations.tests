import test_tabs
import server/scenarios
import ./main { play }
import ./helpers/accounts { signed_in }
import ./helpers/samples { brolga, dingo, mulga }
import ./helpers/screens { column }

test "a keeper adds, edits and removes a station" with scenarios, test_tabs {
  play(() => {
    keeper = signed_in("admin")
    _ = keeper.send(Server.stations.add(brolga()))
    tab = keeper.open_tab("/stations")
    tab.click("Add a station")
    tab.type("Station name", "Mulga Downs")
    tab.type("Mark on its crates", "bro")
    tab.type("Km from the roadhouse", "40")
    tab.click("Add station")
    expect tab.is_visible("Brolga Creek already has that mark.")
    tab.type("Mark on its crates", "MUL")
    tab.click("Add station")
    expect column(tab, 1) == ["Mulga Downs", "Brolga Creek"] and column(tab, 2) == ["MUL", "BRO"]

    tab.click("Edit Mulga Downs")
    tab.type("Km from the roadhouse", "240")
    tab.click("Save")
    expect column(tab, 4) == ["180 km", "240 km"]

    tab.click("Remove Brolga Creek")
    tab.click("Remove it")
    expect column(tab, 1) == ["Mulga Downs"]
  })
}

test "no two stations have the same name, whatever its capitals" with scenarios {
  play(() => {
    keeper = signed_in("admin")
    _ = keeper.send(Server.stations.add(mulga()))
    id = keeper.send(Server.stations.add(brolga()))
    renamed = StationDetails { ..brolga(), name: " mulga DOWNS" }
    expect keeper.send(Server.stations.change(id, Edit.of(brolga(), renamed))) fails e
      and e.message == "Mulga Downs is already in the book."
  })
}

test "a station isn't removed if it has changed since the keeper looked" with scenarios {
  play(() => {
    keeper = signed_in("admin")
    id = keeper.send(Server.stations.add(mulga()))
    shown = keeper.send(Server.stations.list())[0]
    _ = keeper.send(Server.stations.change(id, Edit.of(mulga(), dingo())))
    expect keeper.send(Server.stations.remove(Seen.of(shown))) fails e
      and e.code == "changed_elsewhere"
  })
}
