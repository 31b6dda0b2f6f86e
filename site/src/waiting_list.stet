// The keeper's table of the orders that are waiting for room.
import icons { Icon }
import ../../share/sheet { Entry, RunSheet }
import ../../share/truck { Swap }
import ./entry_table { EntryTable, RowButtons }
import ./run_words { fate_of }
import ./waiting_parts { WaitingDialog, WithdrawButton }

pub view WaitingList(sheet: RunSheet) {
  live is_open = sheet.run.stage is :open
  live title = match fate_of(sheet.run.stage, sheet.replacement is not none) {
    :waiting => "Waiting for room"
    :missed_out => "Missed out"
    :carried_over => "Waiting orders carried over"
  }

  <div class="stack waiting-list screen-only">
    <hgroup>
      <h2>"{@title}, from the top of the list"</h2>
      <p>{explain_rows(sheet)}</p>
    </hgroup>
    <EntryTable entries={sheet.waiting} label={@title} is_open={@is_open} has_pages={true}>
      view buttons(entry) { <WaitingButtons sheet={sheet} entry={entry}/> }
    </EntryTable>
  </div>
}

fn explain_rows(sheet: RunSheet) -> Text {
  truck = sheet.run.details.truck
  swaps = sheet.waiting.map(entry => Swap {
    held: sheet.order_of(entry.station_id).load,
    wanted: entry.order.load,
  })

  rows = truck.rows_to_carry(sheet.run.load, swaps).with_noun("row", "rows")
  "With each of these in place of its station's reservation, {rows} would carry everything."
}

view WaitingButtons(sheet: RunSheet, entry: Entry) {
  var is_changing = false

  <RowButtons
    change_label="Change the waiting order for {entry.station.name}"
    on.change={@is_changing = true}
  >
    <WithdrawButton
      run_id={sheet.run.id}
      entry={entry}
      class="ghost icon small"
      aria-label="Withdraw the waiting order for {entry.station.name}"
      data-tip="Withdraw"
    >
      <Icon name={icons.x}/>
    </WithdrawButton>
  </RowButtons>
  if @is_changing {
    <WaitingDialog sheet={sheet} entry={entry} on.close={@is_changing = false}/>
  }
}
