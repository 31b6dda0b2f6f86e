// The keeper's table of a run's reservations.
import icons { Icon }
import extra/data_table { Query }
import widgets/menus
import ../../share/sheet { Entry, RunSheet }
import ../../src/stations
import ./give_up_button { GiveUpButton }
import ./order_dialog { OrderDialog }

pub view Manifest(sheet: RunSheet) {
  live is_open = sheet.run.stage is :open
  live columns = manifest_columns(@is_open)

  // A printout has to have every station, so there's one long page.
  live table = data_table.table(sheet.entries, entry => entry.station_id, @columns, Query {
    page_size: data_table.max_server_page_size,
  })

  // The id and the name of the station that the keeper is reserving for.
  var chosen: (Text, Text)? = none

  <div class="stack manifest">
    <div class="row">
      <h2>"Reservations, in loading order"</h2>
      if @is_open { <StationPicker sheet={sheet} on.pick={@chosen = value}/> }
    </div>
    <data_table.Table table={@table} label="Reservations" empty="Nobody has reserved space.">
      view cell(entry, field) {
        match field {
          "station.name" => <StationCell entry={entry}/>
          "actions" => <EntryButtons
            run_id={sheet.run.id}
            entry={entry}
            awaited={sheet.waiting_of(entry.station_id)}
            on.change={@chosen = (entry.station_id, entry.station.name)}
          />
          else => <strong>{@table.cell_text(entry, field)}</strong>
        }
      }
    </data_table.Table>
  </div>
  if @chosen is some((id, name)) {
    <OrderDialog sheet={sheet} station_id={id} station_name={name} on.close={@chosen = none}/>
  }
}

pub fn manifest_columns(is_open: Bool) -> List<data_table.Column> {
  var columns: List<data_table.Column> = [
    data_table.column("station.name", "Station", sortable: false, cell_class: "wrap"),
    data_table.column("order.load.chilled", "Chilled", sortable: false),
    data_table.column("order.load.dry", "Dry", sortable: false),
  ]
  if is_open {
    columns.push(data_table.actions_column("Actions", width: 96))
  }

  columns
}

pub view StationCell(entry: Entry) {
  <div class="station">
    <span class="mark">{entry.station.mark}</span>
    <div>
      <strong>{entry.station.name}</strong>
      <small>
        "{entry.station.km} km"
        if not entry.station.contact.is_blank() { " · {entry.station.contact}" }
        " · saved by {entry.saved_by}"
      </small>
      if not entry.order.note.is_blank() { <em>{entry.order.note}</em> }
    </div>
  </div>
}

view EntryButtons(run_id: Str, entry: Entry, awaited: Entry?, on.change) {
  <span class="screen-only">
    <button
      class="ghost icon small"
      aria-label="Change {entry.station.name}"
      data-tip="Change"
      on.click={on.change()}
    >
      <Icon name={icons.pencil}/>
    </button>
    <GiveUpButton
      run_id={run_id}
      entry={entry}
      awaited={awaited}
      class="ghost icon small"
      aria-label="Take off {entry.station.name}"
      data-tip="Take off this run"
    >
      <Icon name={icons.x}/>
    </GiveUpButton>
  </span>
}

// Offers the stations that have nothing on this run yet.
view StationPicker(sheet: RunSheet, on.pick: (Text, Text)) {
  live all_stations = Server.stations.list()
  live choices = @all_stations?.filter(station => sheet.entry_of(station.id) is none) else []

  if not @choices.is_empty() {
    <menus.Menu class="end small screen-only">
      view label() { <Icon name={icons.phone}/>"Reserve for a station" }
      for station in @choices {
        <menus.MenuItem on.click={on.pick((station.id, station.details.name))}>
          {station.details.name}
        </menus.MenuItem>
      }
    </menus.Menu>
  }
}
