// The keeper's table of a run's reservations. It's one long page, so that it can be printed, and it
// stops at 1,000 stations.
import icons { Icon }
import widgets/menus
import ../../share/sheet { RunSheet }
import ../../src/stations
import ./entry_table { EntryTable, RowButtons }
import ./give_up_button { GiveUpButton }
import ./order_dialog { OrderDialog }

pub view Manifest(sheet: RunSheet) {
  live is_open = sheet.run.stage is :open

  // The id and the name of the station that the keeper is reserving for.
  var chosen: (Text, Text)? = none

  <div class="stack manifest">
    <div class="row">
      <h2>"Reservations, in loading order"</h2>
      if @is_open { <StationPicker sheet={sheet} on.pick={@chosen = value}/> }
    </div>
    <EntryTable
      entries={sheet.entries}
      label="Reservations"
      is_open={@is_open}
      empty="Nobody has reserved space."
    >
      view buttons(entry) {
        <RowButtons
          change_label="Change {entry.station.name}"
          on.change={@chosen = (entry.station_id, entry.station.name)}
        >
          <GiveUpButton
            run_id={sheet.run.id}
            entry={entry}
            awaited={sheet.waiting_of(entry.station_id)}
            class="ghost icon small"
            aria-label="Take off {entry.station.name}"
            data-tip="Take off this run"
          >
            <Icon name={icons.x}/>
          </GiveUpButton>
        </RowButtons>
      }
    </EntryTable>
  </div>
  if @chosen is some((id, name)) {
    <OrderDialog sheet={sheet} station_id={id} station_name={name} on.close={@chosen = none}/>
  }
}

// Offers the stations that have nothing on this run yet.
view StationPicker(sheet: RunSheet, on.pick: (Text, Text)) {
  live all_stations = Server.stations.list()
  live choices = @all_stations?.filter(station => sheet.entry_of(station.id) is none) else []

  if not @choices.is_empty() {
    <menus.Menu class="end small screen-only">
      view label() { <Icon name={icons.phone}/>"Reserve for a station" }
      for station in @choices {
        <menus.MenuItem on.click={on.pick((station.id, station.details.name))}>
          {station.details.name}
        </menus.MenuItem>
      }
    </menus.Menu>
  }
}
