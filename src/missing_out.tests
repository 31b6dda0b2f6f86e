// What every screen says of the orders on a waiting list that has frozen.
import calls { Seen }
import test_tabs
import server/scenarios { TestClient, wait }
import ./keeping
import ./main { play }
import ./runs
import ./helpers/outback { Outback }
import ./helpers/samples { crates, going_on }

with scenarios, test_tabs

// Which of the two the person's screen says, in any capitals.
fn said_on(person: TestClient, address: Str) -> List<Text> {
  screen = person.open_tab(address).screen().lower_ascii()
  phrases: List<Text> = ["missed out", "carried over"]
  phrases.filter(phrase => screen.contains(phrase))
}

type Replacement = never_posted | going | called_off | deleted

test "every screen says carried over just while the run has a replacement, and else missed out" {
  replacement = Replacement.all[each(0..Replacement.all.size)]
  (was_closed, is_past) = (each(false, true), each(false, true))
  play(() => {
    out = Outback()
    _ = out.ann.send(out.wait_for(out.mulga, crates(0, 21)))
    if was_closed { out.keeper.send(out.closing()) }
    _ = out.rain_off()
    if replacement is not :never_posted {
      new = out.replaced(going_on(11))

      // Then only the old run has a waiting order to describe.
      out.ann.send(new.withdraw(out.mulga, crates(0, 21)))
      if replacement is :called_off { _ = new.rain_off(shown: going_on(11)) }
      if replacement is :deleted {
        shown = out.keeper.send(Server.runs.sheet(new.run)).run
        out.keeper.send(Server.keeping.delete(Seen.of(shown)))
      }
    }

    if is_past { wait(96h) }
    (list, other_list) = if is_past { ("/past", "/") } else { ("/", "/past") }
    right: List<Text> = if replacement is :going | :called_off {
      ["carried over"]
    } else {
      ["missed out"]
    }

    expect said_on(out.ann, list) == right and said_on(out.ann, other_list).is_empty()
    expect said_on(out.ann, "/runs/{out.run}") == right
    expect said_on(out.keeper, "/runs/{out.run}") == right
  })
}
