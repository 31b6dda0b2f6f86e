// Small pieces that several screens use to describe a run.
import icons { Icon }
import ../../share/run { Stage }
import ../../share/truck { Kind, Load, Truck }

pub fn truck_size(truck: Truck) -> Text {
  "{truck.rows.with_noun("row", "rows")} of {truck.crates_per_row.with_noun("crate", "crates")}"
}

pub fn load_text(load: Load) -> Text {
  Kind.all
    .filter(kind => load.count(kind) > 0)
    .map(kind => "{load.count(kind)} {kind.name}")
    .join(" and ")
}

// What has become of the orders on a run's waiting list.
pub type Fate = waiting | missed_out | carried_over

pub table fate_of(stage: Stage, is_replaced: Bool) -> Fate {
  :open | _     => :waiting
  _     | true  => :carried_over
  _     | false => :missed_out
}

pub table stage_label(stage: Stage) -> Str {
  :open          => "Open"
  :lapsed        => "Never closed"
  :closed        => "Closed"
  :called_off(_) => "Called off"
}

pub view StageBadge(stage: Stage) {
  label = stage_label(stage)

  match stage {
    :open => <span class="badge success">{label}</span>
    :lapsed => <span class="badge warning">{label}</span>
    :closed => <span class="badge"><Icon name={icons.lock}/>{label}</span>
    :called_off(_) => <span class="badge danger">{label}</span>
  }
}

pub view KindIcon(kind: Kind) {
  match kind {
    :chilled => <Icon name={icons.snowflake}/>
    :dry => <Icon name={icons.package}/>
  }
}

pub view RoomLeft(truck: Truck, load: Load) {
  <div class="room">
    <RoomFor kind={:chilled} crates={truck.room(load, :chilled)}/>
    <span class="muted">
      if truck.has_room_for_both(load) { "and" } else { "or" }
    </span>
    <RoomFor kind={:dry} crates={truck.room(load, :dry)}/>
  </div>
}

view RoomFor(kind: Kind, crates: Int) {
  <p class={kind.name}>
    <KindIcon kind={kind}/><strong>"{crates}"</strong><span>" more {kind.name}"</span>
  </p>
}
