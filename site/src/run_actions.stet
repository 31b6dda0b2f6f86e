// What a keeper can do with the run that's on the screen.
import calls { Seen }
import icons { Icon }
import router
import widgets/dialog
import widgets/menus
import ../../share/run { RunDetails }
import ../../share/sheet { RunSheet, RunSummary }
import ../../src/keeping
import ./layout { Field, FormButtons }
import ./run_words { load_text, wall_place }

pub view RunActions(sheet: RunSheet) {
  <div class="row screen-only">
    <button class="ghost" on.click={Window.print()}><Icon name={icons.printer}/>"Print"</button>
    if sheet.run.stage is not :called_off(_) {
      <MoreMenu run={sheet.run} has_waiting_list={not sheet.waiting.is_empty()}/>
    }
    if sheet.run.stage is :open | :lapsed { <CloseButton sheet={sheet}/> }
  </div>
}

view MoreMenu(run: RunSummary, has_waiting_list: Bool) {
  live deleting = calls.deciding_on(run)
  live calling_off = calls.deciding_on(run.details)
  var is_calling_off = false

  action delete() {
    skip if running

    if await dialog.confirm("Delete this run?", accept: "Delete it", is_destructive: true) {
      await Server.keeping.delete(@deleting.seen)
      router.replace("/")
    }
  }

  <menus.Menu class="ghost">
    view label() { "More"<Icon name={icons.chevron_down}/> }
    <menus.MenuLink href="/runs/{run.id}/edit">"Edit the run"</menus.MenuLink>
    <menus.MenuItem on.click={@is_calling_off = true}>"Call off the run"</menus.MenuItem>
    if run.stage is not :closed and run.load.total() == 0 and not has_waiting_list {
      <menus.MenuItem on.click={delete()}>"Delete the run"</menus.MenuItem>
    }
  </menus.Menu>
  if @is_calling_off {
    <CallOffDialog run_id={run.id} seen={@calling_off.seen} on.close={@is_calling_off = false}/>
  }
}

view CloseButton(sheet: RunSheet) {
  live decision = calls.deciding_on(sheet)

  action close() {
    skip if running

    terms = closing_terms(sheet.run, sheet.waiting.size)
    if await dialog.confirm("Close this run for good?", detail: terms, accept: "Close it") {
      await Server.keeping.close(@decision.seen)
    }
  }

  <button class="primary" on.click={close()}><Icon name={icons.lock}/>"Close the run"</button>
}

fn closing_terms(run: RunSummary, waiting_count: Int) -> Text {
  waiting = if waiting_count == 0 {
    "No station is waiting."
  } else {
    "{waiting_count.with_noun("station is", "stations are")} waiting, and will miss out."
  }

  warning = "{waiting} Nobody can change a reservation afterward, not even you."
  if run.load.total() == 0 { return "The truck is empty. {warning}" }
  "It carries {load_text(run.load)}, with the wall {wall_place(run.details.truck, run.load)}. {warning}"
}

view CallOffDialog(run_id: Text, seen: Seen<RunDetails>, on.close) {
  <dialog.Dialog class="form-dialog" aria-label="Calling off" on.close={on.close()}>
    <form
      on.submit={
        await Server.keeping.call_off(run_id, seen, form)
        on.close()
      }
    >
      <h2>"Call off this run?"</h2>
      <p>"This can't be undone. If the truck is only delayed, edit the run's day instead."</p>
      <p>
        "The app tries to email the stations with space on it. Each is listed on this run under “Not emailed” until an email has gone, so ring any that stay there."
      </p>
      <Field label="What should the stations be told?" name="reason" required autofocus/>
      <FormButtons submit="Call it off" on.cancel={on.close()}/>
    </form>
  </dialog.Dialog>
}
