// A run as a station's people see it.
import calls
import editing { Draft }
import locale
import widgets/toasts
import ../../share/order { Order }
import ../../share/sheet { Entry, RunSheet }
import ../../share/truck { Load, Truck }
import ../../src/account { Home }
import ../../src/reservations
import ../../src/waiting
import ./give_up_button { GiveUpButton }
import ./load_summary { LoadSummary }
import ./loading_diagram { LoadingDiagram, Share }
import ./order_form { OrderFields }
import ./run_words { fate_of, load_text }
import ./runs_screen { NotLinked }
import ./waiting_parts { WaitButton, WaitingDialog, WithdrawButton }

pub view NewcomerSheet(sheet: RunSheet) {
  <NotLinked/>
  <LoadSummary run={sheet.run}/>
}

pub view StationSheet(sheet: RunSheet, home: Home) {
  live truck = sheet.run.details.truck
  live entry = sheet.entry_of(home.id)
  live saved = sheet.order_of(home.id)
  live others = sheet.load_besides(home.id)
  live awaited = sheet.waiting_of(home.id)
  live shown_wait = calls.deciding_on(@awaited?.order else Order {})
  var draft = Draft.of(@saved)

  // The sheet's name and mark come first, since a closed run keeps those that it was closed with.
  live name = @entry?.station.name else @awaited?.station.name else home.name
  live mark = @entry?.station.mark else @awaited?.station.mark else home.mark

  // The diagram follows the form for as long as what's typed would fit.
  live shown = if sheet.run.stage is :open
      and @draft.load.value() is some(typed)
      and @truck.add(@others, typed) is not none {
    typed
  } else {
    @saved.load
  }

  <div class="run-sheet">
    <div class="stack">
      <div class="card stack">
        <Standing station={@name} entry={@entry}/>
        if sheet.run.stage.refusal() is some(why) {
          if @entry is some(entry) and not entry.order.note.is_blank() {
            <p>"“{entry.order.note}”"</p>
          }
          <p class="alert">{why}</p>
        } else {
          <form
            edits={edit @draft}
            key={home.id}
            on.submit={
              await Server.reservations.save(sheet.run.id, home.id, form)
              toasts.show("Your space is reserved.", kind: :success)
            }
          >
            <OrderFields draft={edit @draft} truck={@truck} others={@others} saved={@saved.load}/>
            <footer>
              <button class="primary">
                if @entry is none { "Reserve space" } else { "Save changes" }
              </button>
              <WaitButton
                sheet={sheet}
                station_id={home.id}
                typed={@draft.load.value()}
                on.click={await Server.waiting.join(sheet.run.id, home.id, @shown_wait.seen, form)}
              />
              if @entry is some(entry) {
                <GiveUpButton run_id={sheet.run.id} entry={entry} awaited={@awaited}>
                  "Give up this space"
                </GiveUpButton>
              }
            </footer>
          </form>
        }
      </div>
      if @awaited is some(awaited) { <OwnWaitingOrder sheet={sheet} entry={awaited}/> }
      <LoadSummary run={sheet.run}/>
    </div>
    <OwnShare
      truck={@truck}
      own={Share { name: @name, mark: @mark, load: @shown }}
      others={@others}
      is_preview={@shown != @saved.load}
    />
  </div>
}

view Standing(station: Str, entry: Entry?) {
  <hgroup class="standing">
    if entry is some(held) {
      <h2>"{station} has {load_text(held.order.load)}"</h2>
      <p>"Saved by {held.saved_by}, {locale.date_time(held.saved_at)}"</p>
    } else {
      <h2>"{station} has nothing on this run"</h2>
    }
  </hgroup>
}

view OwnWaitingOrder(sheet: RunSheet, entry: Entry) {
  live is_open = sheet.run.stage is :open
  live wanted = load_text(entry.order.load)
  var is_changing = false

  <div class="card stack own-waiting" role="status">
    <hgroup>
      <h2>
        match fate_of(sheet.run.stage, sheet.replacement is not none) {
          :waiting => "Waiting for {@wanted}"
          :missed_out => "Missed out on {@wanted}"
          :carried_over => "Your waiting order for {@wanted} was carried over"
        }
      </h2>
      <p>"Saved by {entry.saved_by}, {locale.date_time(entry.saved_at)}"</p>
    </hgroup>
    if not entry.order.note.is_blank() { <p>"“{entry.order.note}”"</p> }
    if @is_open {
      <p>
        "If it gets on, it takes the place of whatever you've reserved. Meanwhile you can reserve what fits."
      </p>
      <div class="row">
        <button on.click={@is_changing = true}>"Change the waiting order"</button>
        <WithdrawButton run_id={sheet.run.id} entry={entry}>"Withdraw"</WithdrawButton>
      </div>
    }
  </div>
  if @is_open and @is_changing {
    <WaitingDialog sheet={sheet} entry={entry} on.close={@is_changing = false}/>
  }
}

// The station's crates are drawn first, since their real places would say who else has reserved.
view OwnShare(truck: Truck, own: Share, others: Load, is_preview: Bool) {
  <div class="stack">
    <h2 class="centered">
      if is_preview { "If you save this" } else { "Your share of the truck" }
    </h2>
    <LoadingDiagram
      truck={truck}
      shares={[own, Share { name: "other stations", mark: "", load: others }]}
    />
    <small class="centered">
      "Unmarked crates are other stations'. The keeper may load them in another order."
    </small>
  </div>
}
