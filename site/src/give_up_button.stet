import calls
import widgets/dialog
import ../../src/reservations
import ../../src/runs { Entry }
import ./run_parts { load_text }

pub view GiveUpButton(run_id: Str, entry: Entry, is_waiting: Bool, children: view(), ...button) {
  live decision = calls.deciding_on(entry.order)

  <button
    type="button"
    on.click={
      question = "Give up the space for {entry.station.name}?"
      also = if is_waiting { " Its waiting order is withdrawn too." } else { "" }
      detail =
        "That's {load_text(entry.order.load)}. Another station can take it straight away.{also}"
      if await dialog.confirm(
        question,
        detail: detail,
        accept: "Give it up",
        decline: "Keep it",
        is_destructive: true,
      ) {
        await Server.reservations.give_up(run_id, entry.station_id, @decision.seen)
      }
    }
    ...
  >
    children()
  </button>
}
