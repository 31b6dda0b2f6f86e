// Long words stay inside their boxes. These tests need layout, so they run in Chromium.
import calls { Edit }
import test_tabs { BrowserTab, css }
import server/scenarios { set_peer, wait }
import ../share/run { RunDetails }
import ../share/station { StationDetails }
import ../share/truck { Truck }
import ./account
import ./keeping
import ./main { play }
import ./people
import ./stations
import ./helpers/full_truck { FullTruck }
import ./helpers/outback { Outback }
import ./helpers/samples { crates, going_on, mulga, tanami_run }

with scenarios, test_tabs

const road_report =
  "https://roadreport.example.gov.au/road-map/obstructions/tanami_highway_closed_at_yuendumu_2027"

test "a web address in a reason or a note stays inside its box" {
  set_time_limit(3m)
  width = each(1200, 360)
  play(() => {
    out = FullTruck().out
    noted = RunDetails { ..tanami_run(), note: road_report }
    _ = out.keeper.send(out.editing(noted))
    out.keeper.send(out.calling_off("Road shut, see {road_report}", shown: noted))
    _ = out.keeper.send(Server.keeping.post(going_on(11)))
    for person in [copy out.keeper, copy out.ann] {
      tab = person.open_tab("/")
      tab.resize(width, 800)
      for (address, count) in [(Text("/"), 1), ("/runs/{out.run}", 2)] {
        tab.visit(address)
        expect tab.texts(css(".alert")).count(text => text.contains(road_report)) == count
        expect not tab.overflows_horizontally(css("html, .card, .alert"))
      }
    }
  })
}

fn word(letters: Int) -> Text { "W".repeat(letters) }

fn long_run(day: Int) -> RunDetails {
  // The diagram only names the stations under a row that's this wide.
  truck = Truck { rows: 2, crates_per_row: 9 }
  RunDetails { ..going_on(day), name: word(60), note: word(300), truck }
}

// All that can be typed is one word of the greatest length. Ann's station has space and a waiting
// order on the run, which is called off, and on its replacement. Both list it as not emailed.
fn long_winded() -> (Outback, Outback) {
  out = Outback()
  keeper = copy out.keeper
  station = StationDetails { name: word(60), mark: word(3), km: 9_999, contact: word(60) }
  _ = keeper.send(Server.stations.change(out.mulga, Edit.of(mulga(), station)))
  _ = keeper.send(Server.stations.add(StationDetails { ..station, name: "M{word(59)}", mark: "M" }))
  _ = keeper.send(out.editing(long_run(4)))
  _ = keeper.send(Server.account.rename(Edit.of("Admin", word(100))))
  _ = out.ann.send(Server.account.rename(Edit.of("ann", word(100))))
  keeper.send(Server.people.invite(word(100), "{word(64)}@{word(63)}.com", :member, none))

  held = crates(5, 0, word(300))
  _ = out.ann.send(out.reserve(out.mulga, held))
  _ = out.ann.send(out.wait_for(out.mulga, crates(0, 30, word(300)), was: held))
  set_peer("smtp", :down)
  keeper.send(out.calling_off(word(300), shown: long_run(4)))
  new = out.replaced(long_run(11))
  (out, new)
}

// What's too wide overflows its own box, or one around it. A field may scroll what's typed in it,
// and a row's icon button is meant to stick out of its cell.
const boxes = """
  html, main, header, hgroup, h1, h2, p, li, small, a, button, label, form, dialog, th,
  td:not(:has(.icon)), :has(> table), .card, .alert, .mark, .cargo-row, [popover], [role=tooltip]
  """

fn expect_fits(tab: BrowserTab, width: Int) {
  expect not tab.overflows_horizontally(css(boxes.replace("\n", " ")))

  // These float over the page, so they can't make anything else overflow.
  for box in tab.bounding_boxes(css("html, dialog, [role=menu], [role=listbox], [role=tooltip]")) {
    expect box.x >= 0.0 and box.x + box.width <= F64(width)
  }

  // A name that wraps has to make the top bar taller, and leave its links clear.
  (bar, name) = (tab.bounding_box(css(".shell > header")), tab.bounding_box("Account menu"))
  expect name.y >= bar.y and name.y + name.height <= bar.y + bar.height
  expect not tab.bounding_boxes(css(".shell > header a")).any(link => link.overlaps(name))
}

test "whatever is typed stays inside its box, on every screen, dialog and menu" {
  set_time_limit(5m)
  width = each(1200, 1000, 800, 360)
  play(() => {
    (gone, new) = long_winded()
    (name, run) = (word(60), "/runs/{new.run}")
    wait(96h)
    for_everyone: List<Text> = ["/", "/past", "/runs/{gone.run}", copy run, "/account"]
    for_keepers: List<Text> = [
      "/runs/new",
      "{run}/edit",
      "/runs/{gone.run}/replace",
      "/stations",
      "/people",
    ]
    (office, homestead) = (new.keeper.open_tab("/"), new.ann.open_tab("/"))
    for (tab, addresses) in [(office, for_everyone + for_keepers), (homestead, for_everyone)] {
      tab.resize(width, 800)
      for address in addresses {
        tab.visit(address)
        expect_fits(tab, width)
      }
    }

    openers: List<(BrowserTab, Text, Text)> = [
      (homestead, run, "Give up this space"),
      (homestead, run, "Change the waiting order"),
      (homestead, run, "Withdraw"),
      (office, run, "Reserve for a station"),
      (office, run, "Change {name}"),
      (office, run, "Take off {name}"),
      (office, run, "Change the waiting order for {name}"),
      (office, "/stations", "Edit {name}"),
      (office, "/stations", "Remove {name}"),
      (office, "/people", "Invite someone"),
      (office, "/people", "Station of ann@example.com"),
    ]
    for (tab, address, button) in openers {
      tab.visit(address)
      tab.click(button)
      expect_fits(tab, width)
    }

    office.visit(run)

    // Scrolling would hide a tip, so the click brings the diagram into view first.
    office.click(css(".hold > :first-child .crate:first-child"))
    office.hover(css(".hold > :first-child .crate:nth-child(2)"))
    wait(2s)
    expect office.count(css("[role=tooltip]")) == 1
    expect_fits(office, width)
  })
}
