// A run's figures: what's reserved, where the wall goes, and what else would fit.
import ../../share/sheet { RunSummary }
import ../../share/truck { Kind, Load, Truck }
import ./run_parts { RoomLeft }
import ./run_words { wall_place }

pub view LoadSummary(run: RunSummary) {
  live truck = run.details.truck

  <div class="card stack">
    <h2>"The whole load"</h2>
    <dl class="figures">
      for kind in Kind.all {
        count = run.load.count(kind)
        <div>
          <dt>{kind.name}</dt>
          <dd>
            "{count.with_noun("crate", "crates")} in {@truck.rows_for(count).with_noun("row", "rows")}"
          </dd>
        </div>
      }
      <div><dt>"wall"</dt><dd>{wall_place(@truck, run.load)}</dd></div>
    </dl>
    if run.stage is :open {
      <div class="stack screen-only">
        <h3>"There's room for"</h3>
        <RoomLeft truck={@truck} load={run.load}/>
        <small class="spare-rows">{explain_spare_rows(@truck, run.load)}</small>
      </div>
    }
  </div>
}

fn explain_spare_rows(truck: Truck, load: Load) -> Text {
  if load.total() == truck.rows * truck.crates_per_row { return "The truck is full." }
  match truck.spare_rows(load) {
    0 => "Every row is in use, so there's only room to top up the partly filled ones."
    1 => "One row is empty. It can take chilled or dry crates, but never both."
    else => "{truck.spare_rows(load)} rows are empty. Each can take chilled or dry crates, but never both."
  }
}
