// Where the keeper reserves for a station that has phoned or radioed in.
import calls
import editing { Draft }
import widgets/dialog
import ../../share/order { Order }
import ../../share/sheet { RunSheet }
import ../../src/reservations
import ../../src/waiting
import ./order_form { OrderFields }
import ./waiting_parts { WaitButton }

pub view OrderDialog(sheet: RunSheet, station_id: Text, station_name: Str, on.close) {
  live saved = sheet.order_of(station_id)
  live shown_wait = calls.deciding_on(sheet.waiting_of(station_id)?.order else Order {})
  var draft = Draft.of(@saved)

  <dialog.Dialog class="form-dialog" aria-label="Reservation" on.close={on.close()}>
    <form
      edits={edit @draft}
      key={station_id}
      on.submit={
        await Server.reservations.save(sheet.run.id, station_id, form)
        on.close()
      }
    >
      <h2>"Space for {station_name}"</h2>
      <OrderFields
        draft={edit @draft}
        truck={sheet.run.details.truck}
        others={sheet.load_besides(station_id)}
        saved={@saved.load}
      />
      <footer>
        <button class="primary">"Save"</button>
        <WaitButton
          sheet={sheet}
          station_id={station_id}
          typed={@draft.load.value()}
          on.click={
            await Server.waiting.join(sheet.run.id, station_id, @shown_wait.seen, form)
            await on.close()
          }
        />
        <button type="button" on.click={on.close()}>"Cancel"</button>
      </footer>
    </form>
  </dialog.Dialog>
}
