// The book's earlier pages.
import extra/data_table
import ../../share/run { long_day }
import ../../share/truck { Load }
import ../../src/account
import ../../src/runs
import ./layout { Shell }
import ./run_parts { StageBadge, load_text }

view PastRunsScreen() at "/past" in Shell {
  live me = await Server.account.me()
  live past = await Server.runs.past()
  live columns = [
    data_table.column("run.details.day", "Day"),
    data_table.column("run.details.name", "Run", cell_class: "wrap"),
    data_table.column("load", "Whole load", has_data: false),
    data_table.column("share", "Your station", hidden: @me.home is none, has_data: false),
    data_table.column("stage", "Status", has_data: false),
  ]
  live table = data_table.table(@past, listed => listed.run.id, @columns)

  <title>"Past runs"</title>
  <h1>"Past runs"</h1>
  <data_table.DataTable
    table={@table}
    label="Past runs"
    empty="A run moves here once its day has passed."
  >
    view cell(listed, field) {
      match field {
        "run.details.day" => <a class="row-link" href="/runs/{listed.run.id}">
          {long_day(listed.run.details.day)}
        </a>
        "load" => <LoadCell load={listed.run.load}/>
        "share" => <LoadCell load={listed.own else Load {}}/>
        "stage" => <StageBadge stage={listed.run.stage}/>
        else => "{@table.cell_text(listed, field)}"
      }
    }
  </data_table.DataTable>
}

view LoadCell(load: Load) {
  if load.total() == 0 { <span class="muted">"Nothing"</span> } else { {load_text(load)} }
}
