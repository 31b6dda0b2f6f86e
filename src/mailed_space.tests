// Reads each mail as its station would, and compares that with the book as the mail is sent.
import server/scenarios { checkpoint, set_peer, wait }
import ../share/order { in_words }
import ../share/run { RunDetails, long_day }
import ./main { play }
import ./people
import ./runs
import ./helpers/accounts { id_of }
import ./helpers/full_truck { FullTruck }
import ./helpers/mails { mails_to }
import ./helpers/outback { Outback }
import ./helpers/samples { crates }

with scenarios

type Few = Int where 1 <= it <= 12

// Each is done to the newest run. The orders are Mulga Downs'.
type Event =
  | move
  | call_off
  | replace
  | reserve(chilled: Few)
  | wait_for(chilled: Few)
  | give_up
  | take_off_brolga
  | link_ann_to_brolga
  | relay(is_up: Bool)

type Events = List<Event> where it.size <= 8

fn take_step(edit out: Outback, event: Event) {
  keeper = copy out.keeper
  sheet = keeper.send(Server.runs.sheet(out.run))
  shown = sheet.run.details
  held = sheet.order_of(out.mulga)

  // No two runs share a day, so a day tells which one a mail means.
  later = RunDetails { ..shown, day: shown.day.plus_days(1) else never }
  match event {
    :move => _ = keeper.post_call(out.editing(later, shown: shown))
    :call_off => _ = keeper.post_call(out.calling_off("Rain.", shown: shown))
    :replace => if sheet.run.stage is :called_off(_) { out = out.replaced(later) }
    :reserve(chilled) => _ = keeper.post_call(out.reserve(out.mulga, crates(chilled, 0), was: held))
    :wait_for(chilled) =>
      _ = keeper.post_call(out.wait_for(out.mulga, crates(chilled, 0), was: held))
    :give_up => _ = keeper.post_call(out.give_up(out.mulga, held))
    :take_off_brolga => _ = keeper.post_call(out.give_up(out.brolga, crates(0, 9)))
    :link_ann_to_brolga => keeper.send(Server.people.set_station(id_of(keeper, "ann"), out.brolga))
    :relay(is_up) => {
      set_peer("smtp", if is_up { :ok } else { :down }, optional: true)
      if is_up { wait(15m) }
    }
  }
}

// The last line is read as being about the run that's named just before it.
fn expect_true(out: Outback, mail: Str) {
  [.., news, _, last] = mail.lines() else never
  (share, some(run_id)) = last.cut_text(": https://app.example/runs/") else never
  sheet = out.ann.send(Server.runs.sheet(run_id))
  expect news.contains(long_day(sheet.run.details.day))

  own = sheet.entries.first() else {
    expect share.starts_with("Your station has no space on")
    return
  }

  is_going = sheet.run.stage is not :called_off(_)
  space = if is_going { in_words(own.order.load) } else { "reserved space" }
  expect share.starts_with("Your station has {space} on")
}

test "whatever happens, a mail links to the run that it ends on, and gives the space that's there" (
  is_replaced: Bool,
  events: Events,
) {
  set_time_limit(3m)

  // Few generated events would hold up a mail, so they all start and end that way.
  first: List<Event> = if is_replaced { [:call_off, :replace] } else { [:move] }
  play(() => {
    var out = FullTruck().out
    for event in [Event.relay(false)] + first + events + [Event.relay(true)] {
      since = checkpoint()
      take_step(edit out, event)
      wait(5s)
      for mail in mails_to("ann", since) { expect_true(out, mail) }
    }
  })
}
