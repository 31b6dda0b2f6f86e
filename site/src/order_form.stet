// The parts of a reservation's form, which a station's people and the keeper both use.
import editing { Draft }
import icons { Icon }
import ../../share/order { Order, explain_misfit }
import ../../share/truck { CrateCount, Kind, Load, Truck }
import ./layout { Field }
import ./run_parts { KindIcon }
import ./run_words { wall_place }

// `id` tells its fields from those of another form on the same screen.
pub view OrderFields(
  edit draft: Draft<Order>,
  truck: Truck,
  others: Load,
  saved: Load,
  id: Literal = "crates",
) {
  <div class="field-pair">
    <CrateStepper id={id} kind={:chilled} label="Chilled crates" count={edit @draft.load.chilled}/>
    <CrateStepper id={id} kind={:dry} label="Dry crates" count={edit @draft.load.dry}/>
  </div>
  <div class="verdict" role="status">
    if @draft.load.value() is some(wanted) and wanted != saved and wanted.total() > 0 {
      <Verdict truck={truck} others={others} wanted={wanted}/>
    } else {
      <p class="muted">"Try some numbers, and you'll see here whether they fit."</p>
    }
  </div>
  <Field label="Note for the loading" value={edit @draft.note} placeholder="Optional"/>
}

view CrateStepper(id: Literal, kind: Kind, label: Str, edit count: Draft<CrateCount>) {
  fn step(by: Int) {
    if CrateCount.of((@count.value() else 0) + by) is some(next) { @count.set(next) }
  }

  <div class="stepper {kind.name}">
    <label for="{id}-{kind.name}"><KindIcon kind={kind}/>{label}</label>
    <button type="button" class="icon" aria-label="One less {kind.name}" on.click={step(-1)}>
      <Icon name={icons.minus}/>
    </button>
    <input id="{id}-{kind.name}" inputmode="numeric" autocomplete="off" value={edit @count}/>
    <button type="button" class="icon" aria-label="One more {kind.name}" on.click={step(1)}>
      <Icon name={icons.plus}/>
    </button>
  </div>
}

// This is only a forecast, so it never stops the form. The server decides.
view Verdict(truck: Truck, others: Load, wanted: Load) {
  if truck.add(others, wanted) is some(load) {
    <p class="success">
      <Icon name={icons.circle_check}/>"That fits, with the wall {wall_place(truck, load)}."
    </p>
  } else {
    <p class="danger"><Icon name={icons.circle_x}/>{explain_misfit(truck, others, wanted)}</p>
  }
}
