// The keeper's table of the orders that are waiting for room.
import icons { Icon }
import extra/data_table { Query }
import ../../share/sheet { Entry, RunSheet }
import ../../share/truck { Swap }
import ./manifest { StationCell, manifest_columns }
import ./run_parts { fate_of }
import ./waiting_parts { WaitingDialog, WithdrawButton }

pub view WaitingList(sheet: RunSheet) {
  live is_open = sheet.run.stage is :open
  live title = match fate_of(sheet.run.stage, sheet.replacement is not none) {
    :waiting => "Waiting for room"
    :missed_out => "Missed out"
    :carried_over => "Waiting orders carried over"
  }

  live columns = manifest_columns(@is_open)
  live table = data_table.table(sheet.waiting, entry => entry.station_id, @columns, Query {
    page_size: data_table.max_server_page_size,
  })

  <div class="stack waiting-list screen-only">
    <hgroup>
      <h2>"{@title}, from the top of the list"</h2>
      <p>{explain_rows(sheet)}</p>
    </hgroup>
    <data_table.Table table={@table} label={@title}>
      view cell(entry, field) {
        match field {
          "station.name" => <StationCell entry={entry}/>
          "actions" => <WaitingButtons sheet={sheet} entry={entry}/>
          else => <strong>{@table.cell_text(entry, field)}</strong>
        }
      }
    </data_table.Table>
    if @table.page_count > 1 { <data_table.Footer table={@table}/> }
  </div>
}

fn explain_rows(sheet: RunSheet) -> Text {
  truck = sheet.run.details.truck
  swaps = sheet.waiting.map(entry => Swap {
    held: sheet.order_of(entry.station_id).load,
    wanted: entry.order.load,
  })

  rows = truck.rows_to_carry(sheet.run.load, swaps).with_noun("row", "rows")
  "With each of these in place of its station's reservation, {rows} would carry everything."
}

view WaitingButtons(sheet: RunSheet, entry: Entry) {
  var is_changing = false

  <span>
    <button
      class="ghost icon small"
      aria-label="Change the waiting order for {entry.station.name}"
      data-tip="Change"
      on.click={@is_changing = true}
    >
      <Icon name={icons.pencil}/>
    </button>
    <WithdrawButton
      run_id={sheet.run.id}
      entry={entry}
      class="ghost icon small"
      aria-label="Withdraw the waiting order for {entry.station.name}"
      data-tip="Withdraw"
    >
      <Icon name={icons.x}/>
    </WithdrawButton>
  </span>
  if @is_changing {
    <WaitingDialog sheet={sheet} entry={entry} on.close={@is_changing = false}/>
  }
}
