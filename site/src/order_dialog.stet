// Where the keeper reserves for a station that has phoned or radioed in.
import calls
import editing { Draft }
import widgets/dialog
import ../../share/order { Order }
import ../../src/reservations
import ../../src/runs { RunSheet }
import ../../src/waiting
import ./order_form { OrderFields }
import ./run_parts { load_besides, order_of, waiting_of, wont_fit }

pub view OrderDialog(sheet: RunSheet, station_id: Text, station_name: Str, on.close) {
  live saved = order_of(sheet, station_id)
  live replacing = calls.deciding_on(waiting_of(sheet, station_id)?.order else Order {})
  var draft = Draft.of(@saved)

  <dialog.Dialog class="form-dialog" aria-label="Reservation" on.close={on.close()}>
    <form
      edits={edit @draft}
      key={station_id}
      on.submit={
        await Server.reservations.save(sheet.run.id, station_id, form)
        on.close()
      }
    >
      <h2>"Space for {station_name}"</h2>
      <OrderFields
        draft={edit @draft}
        truck={sheet.run.details.truck}
        others={load_besides(sheet, station_id)}
        saved={@saved.load}
      />
      <footer>
        <button class="primary">"Save"</button>
        if wont_fit(sheet, station_id, @draft.load.value()) {
          <button
            type="button"
            on.click={
              await Server.waiting.join(sheet.run.id, station_id, @replacing.seen, form)
              await on.close()
            }
          >
            "Wait for room"
          </button>
        }
        <button type="button" on.click={on.close()}>"Cancel"</button>
      </footer>
    </form>
  </dialog.Dialog>
}
