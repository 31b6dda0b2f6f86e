// The small views that several screens use to show a run.
import icons { Icon }
import ../../share/run { Stage }
import ../../share/truck { Kind, Load, Truck }
import ./run_words { stage_label }

pub view StageBadge(stage: Stage) {
  label = stage_label(stage)

  match stage {
    :open => <span class="badge success">{label}</span>
    :lapsed => <span class="badge warning">{label}</span>
    :closed => <span class="badge"><Icon name={icons.lock}/>{label}</span>
    :called_off(_) => <span class="badge danger">{label}</span>
  }
}

pub view KindIcon(kind: Kind) {
  match kind {
    :chilled => <Icon name={icons.snowflake}/>
    :dry => <Icon name={icons.package}/>
  }
}

pub view RoomLeft(truck: Truck, load: Load) {
  <div class="room">
    <RoomFor kind={:chilled} crates={truck.room(load, :chilled)}/>
    <span class="muted">
      if truck.has_room_for_both(load) { "and" } else { "or" }
    </span>
    <RoomFor kind={:dry} crates={truck.room(load, :dry)}/>
  </div>
}

view RoomFor(kind: Kind, crates: Int) {
  <p class={kind.name}>
    <KindIcon kind={kind}/><strong>"{crates}"</strong><span>" more {kind.name}"</span>
  </p>
}
