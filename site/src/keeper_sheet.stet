// A run as the keeper sees it.
import ../../share/sheet { RunSheet }
import ./load_summary { LoadSummary }
import ./loading_diagram { LoadingDiagram, Share }
import ./manifest { Manifest }
import ./waiting_list { WaitingList }

pub view KeeperSheet(sheet: RunSheet) {
  live shares = sheet.entries.map(entry => Share {
    name: entry.station.name,
    mark: entry.station.mark,
    load: entry.order.load,
  })

  <div class="run-sheet">
    <div class="stack">
      <LoadSummary run={sheet.run}/>
      <Manifest sheet={sheet}/>
      if not sheet.waiting.is_empty() { <WaitingList sheet={sheet}/> }
    </div>
    <div class="stack">
      <h2 class="centered">"Loading diagram"</h2>
      <LoadingDiagram truck={sheet.run.details.truck} shares={@shares}/>
    </div>
  </div>
}
