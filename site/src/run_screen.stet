// One run. A keeper sees all that's on it, and anyone else sees their own station's share.
import ../../share/run { long_day }
import ../../src/account
import ../../src/runs
import ./keeper_sheet { KeeperSheet }
import ./layout { Shell }
import ./not_emailed { NotEmailed }
import ./run_actions { RunActions }
import ./run_parts { StageBadge }
import ./run_words { truck_size }
import ./station_sheet { NewcomerSheet, StationSheet }

view RunScreen(id: Text) at "/runs/{id}" in Shell {
  live me = await Server.account.me()
  live sheet = await Server.runs.sheet(id)
  live details = @sheet.run.details

  <title>"{@details.name}, {long_day(@details.day)}"</title>
  <header>
    <hgroup>
      <h1>{@details.name}</h1>
      <p class="row">
        <StageBadge stage={@sheet.run.stage}/>
        <span>"{long_day(@details.day)} · {truck_size(@details.truck)}"</span>
      </p>
    </hgroup>
    if @me.is_keeper { <RunActions sheet={@sheet}/> }
  </header>
  if @sheet.run.stage is :called_off(reason) {
    <p class="alert danger">"This run won't go. {reason}"</p>
    if @sheet.replacement is some(new) {
      <p class="alert">
        <a href="/runs/{new.id}">"Replaced by {new.details.name}, {long_day(new.details.day)}"</a>
      </p>
    } else if @me.is_keeper {
      <p class="screen-only">
        <a class="button primary" href="/runs/{id}/replace">"Post a replacement"</a>
      </p>
    }
  }
  if @me.is_keeper { <NotEmailed run_id={id}/> }
  if not @details.note.is_blank() { <p class="alert">{@details.note}</p> }
  if @me.is_keeper {
    <KeeperSheet sheet={@sheet}/>
  } else if @me.home is some(home) {
    <StationSheet sheet={@sheet} home={home}/>
  } else {
    <NewcomerSheet sheet={@sheet}/>
  }
}
