// The words that several screens use to describe a run.
import ../../share/run { Stage }
import ../../share/truck { Kind, Load, Truck }

pub fn truck_size(truck: Truck) -> Text {
  "{truck.rows.with_noun("row", "rows")} of {truck.crates_per_row.with_noun("crate", "crates")}"
}

pub fn load_text(load: Load) -> Text {
  Kind.all
    .filter(kind => load.count(kind) > 0)
    .map(kind => "{load.count(kind)} {kind.name}")
    .join(" and ")
}

pub fn wall_place(truck: Truck, load: Load) -> Text {
  wall = truck.wall(load)
  if wall == 0 { return "against the front" }
  if wall == truck.rows { return "against the doors" }
  "between rows {wall} and {wall + 1}"
}

pub table stage_label(stage: Stage) -> Str {
  :open          => "Open"
  :lapsed        => "Never closed"
  :closed        => "Closed"
  :called_off(_) => "Called off"
}

// What has become of the orders on a run's waiting list.
pub type Fate = waiting | missed_out | carried_over

pub table fate_of(stage: Stage, is_replaced: Bool) -> Fate {
  :open | _     => :waiting
  _     | true  => :carried_over
  _     | false => :missed_out
}
