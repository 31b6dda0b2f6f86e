// Long words stay inside their boxes. These tests need layout, so they run in Chromium.
import calls { Edit }
import test_tabs { BrowserTab, css }
import server/scenarios
import ../share/run { RunDetails }
import ./keeping { tanami_run }
import ./main { play }
import ./run_mail { going_on }
import ./waiting { FullTruck }

with scenarios, test_tabs

const road_report =
  "https://roadreport.example.gov.au/road-map/obstructions/tanami_highway_closed_at_yuendumu_2027"

test "a web address in a reason or a note stays inside its box" {
  set_time_limit(3m)
  width = each(1200, 360)
  play(() => {
    out = FullTruck().out
    noted = RunDetails { ..tanami_run(), note: road_report }
    _ = out.keeper.send(Server.keeping.change(out.run, Edit.of(tanami_run(), noted)))
    out.keeper.send(out.calling_off("Road shut, see {road_report}", shown: noted))
    _ = out.keeper.send(Server.keeping.post(going_on(11)))
    for person in [copy out.keeper, copy out.ann] {
      tab = person.open_tab("/")
      tab.resize(width, 800)
      for (address, count) in [(Text("/"), 1), ("/runs/{out.run}", 2)] {
        tab.visit(address)
        expect tab.texts(css(".alert")).count(text => text.contains(road_report)) == count
        expect not tab.overflows_horizontally(css("html, .card, .alert"))
      }
    }
  })
}
