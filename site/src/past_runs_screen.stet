// The book's earlier pages.
import fields
import time
import extra/data_table
import ../../share/run { Stage, long_day }
import ../../share/truck { Load }
import ../../src/account
import ../../src/runs { ListedRun }
import ./layout { Shell }
import ./run_parts { StageBadge }
import ./run_words { fate_of, load_text, stage_label }

// The table searches a row's fields, so these hold the words that its cells show.
data PastRow {
  id: Text,
  day: time.Date,
  long_day: Text,
  name: Text,
  load: Text,
  share: Text,
  stage: Stage,
  status: Text,
}

PastRow is fields.Fields

const nothing = "Nothing"

fn row_for(listed: ListedRun) -> PastRow {
  run = listed.run
  PastRow {
    id: run.id,
    day: run.details.day,
    long_day: long_day(run.details.day),
    name: run.details.name,
    load: describe(run.load),
    share: describe_share(listed),
    stage: run.stage,
    status: stage_label(run.stage),
  }
}

fn describe(load: Load) -> Text {
  if load.total() == 0 { nothing } else { load_text(load) }
}

fn describe_share(listed: ListedRun) -> Text {
  own = describe(listed.own else Load {})
  wanted = listed.waiting else return own
  if fate_of(listed.run.stage, listed.is_replaced) is :carried_over {
    "{own} (waiting order for {load_text(wanted)} carried over)"
  } else {
    "{own} (missed out on {load_text(wanted)})"
  }
}

view PastRunsScreen() at "/past" in Shell {
  live me = await Server.account.me()
  live past = await Server.runs.past()
  live columns = [
    data_table.column("day", "Day", also_shows: ["long_day"]),
    data_table.column("name", "Run", cell_class: "wrap"),
    data_table.column("load", "Whole load", sortable: false),
    data_table.column(
      "share",
      "Your station",
      sortable: false,
      hidden: @me.home is none,
      cell_class: "wrap",
    ),
    data_table.column("status", "Status", sortable: false),
  ]
  live table = data_table.table(@past.map(row_for), row => row.id, @columns)

  <title>"Past runs"</title>
  <h1>"Past runs"</h1>
  <data_table.DataTable
    table={@table}
    label="Past runs"
    empty="A run moves here once its day has passed."
  >
    view cell(row, field) {
      match field {
        "day" => <a class="row-link" href="/runs/{row.id}">{row.long_day}</a>
        "load" => <LoadCell load={row.load}/>
        "share" => <LoadCell load={row.share}/>
        "status" => <StageBadge stage={row.stage}/>
        else => "{@table.cell_text(row, field)}"
      }
    }
  </data_table.DataTable>
}

view LoadCell(load: Str) { <span class.muted={load == nothing}>{load}</span> }
