// The keeper's table of a run's reservations, or of its waiting orders.
import icons { Icon }
import extra/data_table { Query }
import ../../share/sheet { Entry }

// A page is as long as it can be, which is 1,000 rows. Unless it `has_pages`, that's all that the
// table shows. Each row has its `buttons` while the run is open.
pub view EntryTable(
  entries: List<Entry>,
  label: Str,
  is_open: Bool,
  buttons: view(Entry),
  empty: Str = "",
  has_pages: Bool = false,
) {
  live columns = columns_for(is_open)
  live table = data_table.table(entries, entry => entry.station_id, @columns, Query {
    page_size: data_table.max_server_page_size,
  })

  <data_table.Table table={@table} label={label} empty={empty}>
    view cell(entry, field) {
      match field {
        "station.name" => <StationCell entry={entry}/>
        "actions" => buttons(entry)
        else => <strong>{@table.cell_text(entry, field)}</strong>
      }
    }
  </data_table.Table>
  if has_pages and @table.page_count > 1 { <data_table.Footer table={@table}/> }
}

fn columns_for(is_open: Bool) -> List<data_table.Column> {
  var columns: List<data_table.Column> = [
    data_table.column("station.name", "Station", sortable: false, cell_class: "wrap"),
    data_table.column("order.load.chilled", "Chilled", sortable: false),
    data_table.column("order.load.dry", "Dry", sortable: false),
  ]
  if is_open {
    columns.push(data_table.actions_column("Actions", width: 96))
  }

  columns
}

view StationCell(entry: Entry) {
  <div class="station">
    <span class="mark">{entry.station.mark}</span>
    <div>
      <strong>{entry.station.name}</strong>
      <small>
        "{entry.station.km} km"
        if not entry.station.contact.is_blank() { " · {entry.station.contact}" }
        " · saved by {entry.saved_by}"
      </small>
      if not entry.order.note.is_blank() { <em>{entry.order.note}</em> }
    </div>
  </div>
}

// A row's button to change its order, and beside that `children`, which is the one to remove it.
pub view RowButtons(change_label: Str, on.change, children: view()) {
  <span class="screen-only">
    <button
      class="ghost icon small"
      aria-label={change_label}
      data-tip="Change"
      on.click={on.change()}
    >
      <Icon name={icons.pencil}/>
    </button>
    children()
  </span>
}
