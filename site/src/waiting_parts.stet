// Starting, changing and withdrawing a waiting order, for a station's people and the keeper.
import calls
import editing { Draft }
import widgets/dialog
import ../../share/sheet { Entry, RunSheet }
import ../../share/truck { Load }
import ../../src/waiting
import ./layout { FormButtons }
import ./order_form { OrderFields }
import ./run_words { load_text }

// This goes in a reservation's form, and shows while what's `typed` there won't fit. Only the
// form's own view can send its draft, so that gives the `on.click`.
pub view WaitButton(sheet: RunSheet, station_id: Str, typed: Load?, ...button) {
  if typed is some(wanted) and not sheet.would_fit(station_id, wanted) {
    <button type="button" ...>"Wait for room"</button>
  }
}

pub view WaitingDialog(sheet: RunSheet, entry: Entry, on.close) {
  var draft = Draft.of(entry.order)

  <dialog.Dialog class="form-dialog" aria-label="Waiting order" on.close={on.close()}>
    <form
      edits={edit @draft}
      key={entry.station_id}
      on.submit={
        await Server.waiting.change(sheet.run.id, entry.station_id, form)
        await on.close()
      }
    >
      <h2>"Waiting order for {entry.station.name}"</h2>
      <p>"It keeps its place unless either count goes up. If it fits, it's simply reserved."</p>
      <OrderFields
        id="waiting"
        draft={edit @draft}
        truck={sheet.run.details.truck}
        others={sheet.load_besides(entry.station_id)}
        saved={entry.order.load}
      />
      <FormButtons submit="Save" on.cancel={on.close()}/>
    </form>
  </dialog.Dialog>
}

pub view WithdrawButton(run_id: Str, entry: Entry, children: view(), ...button) {
  live decision = calls.deciding_on(entry.order)

  <button
    type="button"
    on.click={
      if await dialog.confirm(
        "Withdraw the waiting order for {entry.station.name}?",
        detail: "That's {load_text(entry.order.load)}. It loses its place, but any reservation stays.",
        accept: "Withdraw it",
        decline: "Keep waiting",
        is_destructive: true,
      ) {
        await Server.waiting.withdraw(run_id, entry.station_id, @decision.seen)
      }
    }
    ...
  >
    children()
  </button>
}
