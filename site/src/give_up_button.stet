import calls { Seen }
import widgets/dialog
import ../../share/sheet { Entry }
import ../../src/reservations
import ./run_words { load_text }

pub view GiveUpButton(run_id: Str, entry: Entry, awaited: Entry?, children: view(), ...button) {
  live decision = calls.deciding_on(entry.order)

  <button
    type="button"
    on.click={
      shown = awaited.map(it => it.saved_order())
      question = "Give up the space for {entry.station.name}?"
      also = if shown is some(waiting) {
        " Its waiting order is withdrawn too. That's for {load_text(waiting.order.load)}."
      } else {
        ""
      }
      detail =
        "That's {load_text(entry.order.load)}. Another station can take it straight away.{also}"
      if await dialog.confirm(
        question,
        detail: detail,
        accept: "Give it up",
        decline: "Keep it",
        is_destructive: true,
      ) {
        // allow(unchecked-edit): it was kept as the question opened, and the question describes it.
        await Server.reservations.give_up(run_id, entry.station_id, @decision.seen, Seen.of(shown))
      }
    }
    ...
  >
    children()
  </button>
}
