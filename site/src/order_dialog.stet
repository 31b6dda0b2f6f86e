// Where the keeper reserves for a station that has phoned or radioed in.
import editing { Draft }
import widgets/dialog
import ../../src/reservations
import ../../src/runs { RunSheet }
import ./layout { FormButtons }
import ./order_form { OrderFields }
import ./run_parts { load_besides, order_of }

pub view OrderDialog(sheet: RunSheet, station_id: Text, station_name: Str, on.close) {
  live saved = order_of(sheet, station_id)
  var draft = Draft.of(@saved)

  <dialog.Dialog class="form-dialog" aria-label="Reservation" on.close={on.close()}>
    <form
      edits={edit @draft}
      key={station_id}
      on.submit={
        await Server.reservations.save(sheet.run.id, station_id, form)
        on.close()
      }
    >
      <h2>"Space for {station_name}"</h2>
      <OrderFields
        draft={edit @draft}
        truck={sheet.run.details.truck}
        others={load_besides(sheet, station_id)}
        saved={@saved.load}
      />
      <FormButtons submit="Save" on.cancel={on.close()}/>
    </form>
  </dialog.Dialog>
}
