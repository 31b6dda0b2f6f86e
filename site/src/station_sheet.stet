// A run as a station's people see it.
import ../../share/truck { Load, Truck }
import ../../src/account { Home }
import ../../src/runs { RunSheet }
import ./load_summary { LoadSummary }
import ./loading_diagram { LoadingDiagram, Share }
import ./run_parts { load_besides, order_of }

pub view StationSheet(sheet: RunSheet, home: Home?) {
  live station_id = home?.id else ""
  live own = Share {
    name: "your station",
    mark: home?.mark else "",
    load: order_of(sheet, @station_id).load,
  }

  <div class="run-sheet">
    <div class="stack">
      <LoadSummary run={sheet.run}/>
    </div>
    <OwnShare truck={sheet.run.details.truck} own={@own} others={load_besides(sheet, @station_id)}/>
  </div>
}

// The station's crates are drawn first, since their real places would say who else has reserved.
view OwnShare(truck: Truck, own: Share, others: Load) {
  <div class="stack">
    <h2 class="centered">"Your share of the truck"</h2>
    <LoadingDiagram
      truck={truck}
      shares={[own, Share { name: "other stations", mark: "", load: others }]}
    />
    <small class="centered">
      "Pale crates are other stations'. The keeper may load them in another order."
    </small>
  </div>
}
