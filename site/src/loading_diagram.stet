// The truck from above, with the cab at the top and a box for every crate.
import ../../share/loading { StowedRow, stow }
import ../../share/truck { Kind, Load, Truck }
import ./run_parts { KindIcon }

// Crates that belong together. Those with no mark are drawn faintly.
pub data Share { name: Text, mark: Text, load: Load }

// A row that has more crates than this is drawn on several lines, with a count under it.
const max_across = 8

pub view LoadingDiagram(truck: Truck, shares: List<Share>) {
  live rows = stow(truck, shares.map(share => share.load))
  live wall = @rows.count(row => row.kind == Kind.chilled)

  <div class="diagram">
    <div class="cab">"Front"</div>
    <div class="hold">
      if @wall == 0 { <p class="wall">"Wall, against the front"</p> }
      for i, row in @rows key i {
        <CargoRow number={i + 1} row={row} size={truck.crates_per_row} shares={shares}/>
        if @wall == i + 1 { <p class="wall">"Insulated wall"</p> }
      }
    </div>
    <p class="doors">"Rear doors"</p>
    <p class="legend">
      for kind in Kind.all {
        <span class={kind.name}><KindIcon kind={kind}/>{kind.name}</span>
      }
    </p>
  </div>
}

view CargoRow(number: Int, row: StowedRow, size: Int, shares: List<Share>) {
  live across = size.ceil_div(size.ceil_div(max_across))
  live contents = describe(row, shares)

  <div
    class="cargo-row"
    class.chilled={row.kind == Kind.chilled}
    class.dry={row.kind == Kind.dry}
    role="img"
    aria-label="Row {number}: {@contents}"
  >
    <div class="row-label">
      "{number}"
      if row.kind is some(kind) { <KindIcon kind={kind}/> }
    </div>
    <div class="places" style.grid-template-columns="repeat({@across}, minmax(0, 1fr))">
      for place in 0..size {
        if row.owners.get(place) is some(owner) {
          share = shares[owner]
          <span
            class="crate"
            class.alternate={is_alternate(row, shares, owner)}
            class.faint={share.mark.is_empty()}
            data-tip={share.name}
          >
            {share.mark}
          </span>
        } else {
          <span class="vacant"></span>
        }
      }
    </div>
    if size > max_across and row.kind is not none { <small>{@contents}</small> }
  </div>
}

// Stations take turns with two shades, but one that has nothing of this kind doesn't use up a turn.
fn is_alternate(row: StowedRow, shares: [Share], owner: Int) -> Bool {
  kind = row.kind else return false
  shares[..owner].count(share => share.load.count(kind) > 0) % 2 == 1
}

fn describe(row: StowedRow, shares: [Share]) -> Text {
  kind = row.kind else return "empty"
  var parts = List<Text>()
  for i, share in shares {
    count = row.owners.count(owner => owner == i)
    if count > 0 { parts.push("{count} {kind.name} for {share.name}") }
  }

  parts.join(", ")
}
