// What a station asks for, and what it's told if that doesn't fit.
import ./run { Note }
import ./truck { Kind, Load, Truck }

// A station that has no reservation has the empty order.
pub data Order { load: Load = Load {}, note: Note = "" }

// Says why `wanted` can't go on beside the other stations' crates, and what would fit instead.
pub fn explain_misfit(truck: Truck, others: Load, wanted: Load) -> Text {
  if truck.add(others, Load { dry: wanted.dry }) is some(with_dry) {
    return suggest(:chilled, truck.room(with_dry, :chilled), wanted)
  }

  if truck.add(others, Load { chilled: wanted.chilled }) is some(with_chilled) {
    return suggest(:dry, truck.room(with_chilled, :dry), wanted)
  }

  (chilled, dry) = (truck.room(others, :chilled), truck.room(others, :dry))
  if chilled == 0 and dry == 0 { return "That won't fit. The truck is full." }
  "That won't fit. There's room for {crates(chilled, :chilled)} or {crates(dry, :dry)} at most."
}

fn suggest(kind: Kind, room: Int, wanted: Load) -> Text {
  alongside = wanted.count(kind.other())
  opening = if alongside > 0 {
    "Beside {crates(alongside, kind.other())}, there's"
  } else {
    "There's"
  }

  if room == 0 {
    return "That won't fit. {opening} no room for {kind.name} crates."
  }

  "That won't fit. {opening} room for {crates(room, kind)}, not {wanted.count(kind)}."
}

fn crates(count: Int, kind: Kind) -> Text {
  count.with_noun("{kind.name} crate", "{kind.name} crates")
}
