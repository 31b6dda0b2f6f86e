fn explained(others: Load, chilled: Int, dry: Int) -> Text {
  message = explain_misfit(Truck { rows: 5, crates_per_row: 4 }, others, Load { chilled, dry })
  message.strip_prefix("That won't fit. ") else never
}

test "a refusal says what would fit instead" {
  others = Load { chilled: 5, dry: 3 }
  expect explained(others, 12, 0) == "There's room for 11 chilled crates, not 12."
  expect explained(others, 0, 10) == "There's room for 9 dry crates, not 10."
  expect explained(others, 4, 6)
    == "Beside 6 dry crates, there's room for 3 chilled crates, not 4. Or beside 4 chilled crates, there's room for 5 dry crates, not 6."
  expect explained(others, 12, 6)
    == "Beside 6 dry crates, there's room for 3 chilled crates, not 12."
  expect explained(others, 8, 10)
    == "Beside 8 chilled crates, there's room for 1 dry crate, not 10."
  expect explained(others, 12, 10) == "There's room for 11 chilled crates or 9 dry crates at most."
  expect explained(Load { dry: 17 }, 1, 0) == "There's no room for chilled crates."
  expect explained(Load { chilled: 8, dry: 12 }, 1, 1) == "The truck is full."
}

test "when cutting either kind alone would do, a refusal gives both choices" {
  expect explained(Load { dry: 9 }, 5, 4)
    == "Beside 4 dry crates, there's room for 4 chilled crates, not 5. Or beside 5 chilled crates, there's room for 3 dry crates, not 4."
  expect explained(Load { dry: 16 }, 1, 2)
    == "Beside 2 dry crates, there's no room for chilled crates. Beside 1 chilled crate, there's no room for dry crates."
}

test "with no spare row, a refusal offers to top up both kinds" {
  expect explained(Load { chilled: 5, dry: 9 }, 4, 4)
    == "There's room for 3 chilled crates and 3 dry crates at most."
}

// Whether the wall has a place that suits these crates. This shares nothing with truck.stet.
fn can_pack(truck: Truck, chilled: Int, dry: Int) -> Bool {
  for wall in 0..=truck.rows {
    (front, back) = (wall * truck.crates_per_row, (truck.rows - wall) * truck.crates_per_row)
    if chilled <= front and dry <= back { return true }
  }

  false
}

// The number in "room for 3 chilled crates" or "or 9 dry crates", or 0 for "no room for dry
// crates".
fn offered(message: Str, kind: Kind) -> Int? {
  if message.contains("no room for {kind.name}") or message.contains("is full") { return 0 }
  words = message.replace(",", "").words().list().map(word => Text(word))
  for i in 2..words.size {
    if words[i] == kind.name and words[i - 2] is "for" | "or" | "and" {
      return words[i - 1].to_int()
    }
  }

  none
}

// Reads the refusal as a person would, and tries what it offers.
fn expect_true_refusal(truck: Truck, others: Load, wanted: Load) {
  if not can_pack(truck, others.chilled, others.dry) { return }
  if can_pack(truck, others.chilled + wanted.chilled, others.dry + wanted.dry) { return }

  message = explain_misfit(truck, others, wanted)
  expect Kind.all.any(kind => offered(message, kind) is not none)
  for sentence in message.replace("Or beside", "Beside").split('.') {
    expect_true_offer(truck, others, wanted, sentence)
  }

  // No way to fit by cutting one kind alone is left out.
  if can_pack(truck, others.chilled, others.dry + wanted.dry) {
    expect offered(message, :chilled) is not none
  }

  if can_pack(truck, others.chilled + wanted.chilled, others.dry) {
    expect offered(message, :dry) is not none
  }
}

fn expect_true_offer(truck: Truck, others: Load, wanted: Load, message: Str) {
  beside = message.cut_text("Beside ").1?.replace(",", "").cut(' ').0.to_int() else 0
  if offered(message, :chilled) is some(count) {
    (chilled, dry) = (others.chilled + count, others.dry + beside)
    expect 0 <= count < wanted.chilled
    expect can_pack(truck, chilled, dry) and not can_pack(truck, chilled + 1, dry)
  }

  if offered(message, :dry) is some(count) {
    (chilled, dry) = (others.chilled + beside, others.dry + count)
    expect 0 <= count < wanted.dry
    expect can_pack(truck, chilled, dry) and not can_pack(truck, chilled, dry + 1)
  }

  if offered(message, :chilled) is some(chilled) and offered(message, :dry) is some(dry) {
    expect message.contains(" or ")
      == not can_pack(truck, others.chilled + chilled, others.dry + dry)
  }
}

fn loads_up_to(most: Int) -> List<Load> {
  var loads = List<Load>()
  for chilled in 0..=most {
    for dry in 0..=most { loads.push(Load { chilled, dry }) }
  }

  loads
}

test "on every small truck, what a refusal's words offer would fit, and one crate more wouldn't" {
  truck = Truck { rows: each(1..4), crates_per_row: each(1..4) }
  loads = loads_up_to(truck.rows * truck.crates_per_row + 1)
  for others in loads {
    for wanted in loads { expect_true_refusal(truck, others, wanted) }
  }
}

test "a refusal's words are true of the largest truck too" (others: Load, wanted: Load) {
  expect_true_refusal(Truck { rows: 40, crates_per_row: 60 }, others, wanted)
}
