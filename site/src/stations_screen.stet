// The keeper's list of cattle stations.
import calls
import icons { Icon }
import extra/data_table
import widgets/dialog
import ../../src/stations { ListedStation }
import ./layout { Shell }
import ./station_forms { NewStationDialog, StationEditor }

view StationsScreen() at "/stations" in Shell {
  live all_stations = await Server.stations.list()
  live columns = [
    data_table.column("details.name", "Station", cell_class: "wrap"),
    data_table.column("details.mark", "Crate mark"),
    data_table.column("details.contact", "Phone or radio", sortable: false, cell_class: "wrap"),
    data_table.column("details.km", "Distance"),
    data_table.actions_column("Actions", width: 170),
  ]
  live table = data_table.table(@all_stations, station => station.id, @columns)
  var is_adding = false

  <title>"Stations"</title>
  <header>
    <hgroup>
      <h1>"Stations"</h1>
      <p>"The farthest station's crates are loaded first, so that they come off last."</p>
    </hgroup>
    <button class="primary" on.click={@is_adding = true}>
      <Icon name={icons.plus}/>"Add a station"
    </button>
  </header>
  <data_table.Table table={@table} label="Stations" empty="Add the stations that the truck serves.">
    view cell(station, field) {
      match field {
        "details.mark" => <span class="mark">{station.details.mark}</span>
        "details.km" => "{station.details.km} km"
        "actions" => <StationButtons station={station}/>
        else => "{@table.cell_text(station, field)}"
      }
    }
  </data_table.Table>
  if @table.page_count > 1 { <data_table.Footer table={@table}/> }
  if @is_adding { <NewStationDialog on.close={@is_adding = false}/> }
}

view StationButtons(station: ListedStation) {
  live name = station.details.name
  live decision = calls.deciding_on(station)
  var is_editing = false

  <button class="ghost small" aria-label="Edit {@name}" on.click={@is_editing = true}>
    "Edit"
  </button>
  <button
    class="ghost small"
    aria-label="Remove {@name}"
    on.click={
      if await dialog.confirm("Remove {@name}?", accept: "Remove it", is_destructive: true) {
        await Server.stations.remove(@decision.seen)
      }
    }
  >
    "Remove"
  </button>
  if @is_editing {
    <StationEditor station={station} on.close={@is_editing = false}/>
  }
}
