// A small picture of the truck from the side, with each row as full as it's loaded.
import ../../share/loading { fill_rows }
import ../../share/truck { Load, Truck }

// The inside of the truck's body, in the picture's units.
const front = 82.0
const length = 310.0
const ceiling = 10.0
const height = 62.0

pub view TruckPicture(truck: Truck, load: Load) {
  live pitch = length / F64(truck.rows)

  <svg
    class="truck-picture"
    viewBox="0 0 400 106"
    role="img"
    aria-label="{truck.rows_needed(load)} of {truck.rows.with_noun("row", "rows")} in use"
  >
    <Chassis/>
    for i, row in fill_rows(truck, load) key i {
      x = front + F64(i) * @pitch + 1.5
      <rect class="bay" x={x} y={ceiling} width={@pitch - 3.0} height={height} rx="2"/>
      if row.kind is some(kind) {
        filled = height * F64(row.crates) / F64(truck.crates_per_row)
        <rect
          class="cargo {kind.name}"
          x={x}
          y={ceiling + height - filled}
          width={@pitch - 3.0}
          height={filled}
          rx="2"
        />
      }
    }
    <rect
      class="wall"
      x={front + F64(truck.wall(load)) * @pitch - 2.0}
      y="1"
      width="4"
      height="80"
      rx="2"
    />
  </svg>
}

view Chassis() {
  <g>
    <rect class="frame" x="8" y="78" width="386" height="8" rx="2"/>
    <path class="cab" d="M6 84V58q0-5 5-6l13-2 10-24q2-4 6-4h27q4 0 4 4v58z"/>
    <path class="window" d="M32 50l8-20h22v20z"/>
    <rect class="frame" x="1" y="60" width="4" height="26" rx="2"/>
    <rect class="body" x="77" y="5" width="320" height="72" rx="5"/>
    for x in [38, 310, 344] {
      <circle class="frame" cx={x} cy="90" r="14"/>
      <circle class="window" cx={x} cy="90" r="5"/>
    }
  </g>
}
