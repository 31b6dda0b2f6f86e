// The first screen, which lists the runs that are coming up.
import icons { Icon }
import ../../share/run { long_day }
import ../../src/account
import ../../src/people
import ../../src/runs { ListedRun }
import ./layout { Shell }
import ./run_parts { RoomLeft, StageBadge }
import ./run_words { fate_of, load_text }
import ./truck_picture { TruckPicture }

view RunsScreen() at "/" in Shell {
  live me = await Server.account.me()
  live upcoming = await Server.runs.upcoming()

  <header>
    <hgroup>
      <h1>"Truck runs"</h1>
      if @me.home is some(home) { <p>"You're reserving for {home.name}."</p> }
    </hgroup>
    if @me.is_keeper {
      <a class="button primary" href="/runs/new"><Icon name={icons.plus}/>"Post a run"</a>
    }
  </header>
  if @me.is_keeper { <Newcomers/> } else if @me.home is none { <NotLinked/> }
  if @upcoming.is_empty() { <NoRuns is_keeper={@me.is_keeper}/> }
  <ul class="runs">
    for listed in @upcoming key listed.run.id {
      <RunCard listed={listed} has_station={@me.home is not none}/>
    }
  </ul>
}

view NoRuns(is_keeper: Bool) {
  <div class="empty">
    <Icon name={icons.truck}/>
    <h2>"No runs are coming up"</h2>
    if is_keeper {
      <p>
        "Add your "
        <a href="/stations">"stations"</a>
        ", link their "
        <a href="/people">"people"</a>
        ", and then post a run."
      </p>
    } else {
      <p>"They'll show here as the keeper posts them."</p>
    }
  </div>
}

view Newcomers() {
  live waiting = Server.people.waiting_count()

  if @waiting is some(count) and count > 0 {
    <p class="alert warning">
      <a href="/people">
        "{count.with_noun("person is", "people are")} waiting to be linked to a station."
      </a>
    </p>
  }
}

pub view NotLinked() {
  <p class="alert warning">
    "You can reserve once the keeper has linked you to your station. Give the roadhouse a ring if you're in a hurry."
  </p>
}

view RunCard(listed: ListedRun, has_station: Bool) {
  live run = listed.run

  <li class="card stack">
    <div class="heading">
      <hgroup>
        <h2><a href="/runs/{@run.id}">{@run.details.name}</a></h2>
        <p>{long_day(@run.details.day)}</p>
      </hgroup>
      <StageBadge stage={@run.stage}/>
    </div>
    <div class.faded={@run.stage is :called_off(_)}>
      <TruckPicture truck={@run.details.truck} load={@run.load}/>
    </div>
    match @run.stage {
      :open => <RoomLeft truck={@run.details.truck} load={@run.load}/>
      :called_off(reason) => <p class="alert danger">{reason}</p>
      else => <p class="alert">
        "The load is final, at {@run.load.total().with_noun("crate", "crates")}."
      </p>
    }
    if listed.waiting is some(wanted) {
      <p class="own warning">
        <Icon name={icons.hourglass}/>
        match fate_of(@run.stage, listed.is_replaced) {
          :waiting => "Your station is waiting for {load_text(wanted)}."
          :missed_out => "Your station missed out on {load_text(wanted)}."
          :carried_over => "Your station's waiting order for {load_text(wanted)} was carried over."
        }
      </p>
    }
    if listed.own is some(own) and @run.stage is not :called_off(_) {
      <p class="own"><Icon name={icons.circle_check}/>"Your station has {load_text(own)}."</p>
    } else if has_station and @run.stage is :open {
      <a class="button" href="/runs/{@run.id}">"Reserve space"</a>
    }
  </li>
}
