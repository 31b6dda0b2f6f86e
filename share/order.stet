// What a station asks for, and what it's told if that doesn't fit.
import ./run { Note }
import ./truck { Kind, Load, Truck, room_is_exact }

// A station that has no reservation has the empty order.
pub data Order { load: Load = Load {}, note: Note = "" }

// What would fit, in place of an order that doesn't.
type Offer =
  | fewer(kind: Kind, room: Int)  // This many of one kind, beside all that's wanted of the other.
  | fewer_of_either(chilled: Int, dry: Int)  // The same, where cutting either kind would do.
  | either(chilled: Int, dry: Int)  // This many of one kind, and none of the other.
  | both(chilled: Int, dry: Int)  // This many of each kind, together.

// These crates would fit beside the others, but not with one more of `kind`.
spec fn is_most(truck: Truck, others: Load, kind: Kind, count: Int, alongside: Int) -> Bool {
  count >= 0
    and would_fit(truck, others, kind, count, alongside)
    and not would_fit(truck, others, kind, count + 1, alongside)
}

spec fn would_fit(truck: Truck, others: Load, kind: Kind, count: Int, alongside: Int) -> Bool {
  match kind {
    :chilled => truck.has_wall_for(others.chilled + count, others.dry + alongside)
    :dry => truck.has_wall_for(others.chilled + alongside, others.dry + count)
  }
}

proof fn room_is_most(truck: Truck, load: Load, kind: Kind) {
  claim if truck.fits(load) { is_most(truck, load, kind, truck.room(load, kind), 0) }

  if truck.fits(load) {
    room_is_exact(truck, load, truck.room(load, kind))
    room_is_exact(truck, load, truck.room(load, kind) + 1)
  }
}

fn offer(truck: Truck, others: Load, wanted: Load) -> Offer {
  // What's offered would fit, and one crate more wouldn't.
  claim if truck.fits(others) {
    match result {
      :fewer(kind, room) => is_most(truck, others, kind, room, wanted.count(kind.other()))
      :fewer_of_either(chilled, dry) => is_most(truck, others, :chilled, chilled, wanted.dry)
        and is_most(truck, others, :dry, dry, wanted.chilled)
      :either(chilled, dry) =>
        is_most(truck, others, :chilled, chilled, 0) and is_most(truck, others, :dry, dry, 0)
      :both(chilled, dry) => is_most(truck, others, :chilled, chilled, dry)
        and is_most(truck, others, :dry, dry, chilled)
    }
  }

  // Nobody is told to choose between the kinds when they could have both.
  claim if truck.fits(others) and result is :either(chilled, dry) {
    not would_fit(truck, others, :chilled, chilled, dry)
  }

  // If cutting either kind alone would do, both choices are given.
  claim (result is :fewer_of_either(_, _))
    == (would_fit(truck, others, :chilled, 0, wanted.dry)
      and would_fit(truck, others, :dry, 0, wanted.chilled))

  // Nobody is refused, and then told that there's room for as many as they asked for.
  claim if truck.fits(others)
      and not would_fit(truck, others, :chilled, wanted.chilled, wanted.dry) {
    match result {
      :fewer(kind, room) => room < wanted.count(kind)
      :fewer_of_either(chilled, dry) | :either(chilled, dry) | :both(chilled, dry) =>
        chilled < wanted.chilled and dry < wanted.dry
    }
  }

  most_chilled = room_beside(truck, others, Load { dry: wanted.dry }, :chilled)
  most_dry = room_beside(truck, others, Load { chilled: wanted.chilled }, :dry)
  match (most_chilled, most_dry) {
    (some(chilled), some(dry)) => return :fewer_of_either(chilled, dry)
    (some(chilled), none) => return :fewer(:chilled, chilled)
    (none, some(dry)) => return :fewer(:dry, dry)
    (none, none) => {}
  }

  proof room_is_most(truck, others, :chilled)
  proof room_is_most(truck, others, :dry)
  (chilled, dry) = (truck.room(others, :chilled), truck.room(others, :dry))
  if truck.has_room_for_both(others) { :both(chilled, dry) } else { :either(chilled, dry) }
}

// The room for one kind once `kept` is on, or none if even that doesn't fit.
fn room_beside(truck: Truck, others: Load, kept: Load, kind: Kind) -> Int? {
  with_kept = try truck.add(others, kept)
  proof room_is_most(truck, with_kept, kind)
  truck.room(with_kept, kind)
}

// Says why `wanted` can't go on beside the other stations' crates, and what would fit instead.
pub fn explain_misfit(truck: Truck, others: Load, wanted: Load) -> Text {
  match offer(truck, others, wanted) {
    :fewer(kind, room) => "That won't fit. {suggest(kind, room, wanted)}"
    :fewer_of_either(chilled, dry) => {
      // "Or" would read oddly next to "no room".
      beside = if chilled > 0 and dry > 0 { "Or beside" } else { "Beside" }
      "That won't fit. {suggest(:chilled, chilled, wanted)} {suggest(:dry, dry, wanted, beside: beside)}"
    }
    :both(0, 0) => "That won't fit. The truck is full."
    :both(chilled, dry) => "That won't fit. There's room for {crates(chilled, :chilled)} and {crates(dry, :dry)} at most."
    :either(chilled, dry) =>
      "That won't fit. There's room for {crates(chilled, :chilled)} or {crates(dry, :dry)} at most."
  }
}

fn suggest(kind: Kind, room: Int, wanted: Load, beside: Str = "Beside") -> Text {
  alongside = wanted.count(kind.other())
  opening = if alongside > 0 {
    "{beside} {crates(alongside, kind.other())}, there's"
  } else {
    "There's"
  }

  if room == 0 { return "{opening} no room for {kind.name} crates." }

  "{opening} room for {crates(room, kind)}, not {wanted.count(kind)}."
}

fn crates(count: Int, kind: Kind) -> Text {
  count.with_noun("{kind.name} crate", "{kind.name} crates")
}

// Such as "4 dry crates", or "1 chilled crate and 4 dry crates".
pub fn in_words(load: Load) -> Text {
  kinds = Kind.all.filter(kind => load.count(kind) > 0)
  kinds.map(kind => crates(load.count(kind), kind)).join(" and ")
}
