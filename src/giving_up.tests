// Giving up a station's space while someone else changes its waiting order.
import test_tabs { BrowserTab, css }
import server/scenarios { checkpoint, wait }
import ./main { play }
import ./runs
import ./helpers/full_truck { FullTruck }
import ./helpers/mails { expect_no_mail }
import ./helpers/outback { Outback }
import ./helpers/samples { crates }

with scenarios, test_tabs

fn is_refused(tab: BrowserTab) -> Bool {
  tab.screen().contains("waiting order has changed since you looked")
}

test "giving up is refused if the station began waiting while the question was open" {
  play(() => {
    out = FullTruck().out
    tab = out.screen_of(out.ann)
    tab.click("Give up this space")
    _ = out.keeper.send(out.wait_for(out.mulga, crates(0, 13, "Stock feed"), was: crates(5, 0)))
    wait(10s)
    tab.click("Give it up")
    expect out.reserved() == ["BRO 0+9", "MUL 5+0"] and out.waiting_list() == ["MUL 0+13"]
    expect is_refused(tab) and tab.is_visible("“Stock feed”")

    tab.click("Give up this space")
    expect tab.has_text(css("dialog"), "Its waiting order is withdrawn too. That's for 13 dry.")
    tab.click("Give it up")
    expect out.reserved() == ["BRO 0+9"] and out.waiting_list().is_empty()
  })
}

test "taking a station off is refused if its waiting order has changed, but not if another's has" {
  play(() => {
    full = FullTruck()
    out = full.out
    _ = out.ann.send(out.wait_for(out.mulga, crates(5, 4), was: crates(5, 0)))
    tab = out.screen_of(out.keeper)
    tab.click("Take off Mulga Downs")
    _ = out.ann.send(out.change_wait(out.mulga, crates(5, 6), crates(5, 4)))
    before = out.keeper.send(Server.runs.sheet(out.run))
    wait(5s)
    tab.click("Give it up")
    expect out.keeper.send(Server.runs.sheet(out.run)) == before and is_refused(tab)

    tab.click("Take off Mulga Downs")
    full.di_waits(0, 4)
    wait(5s)
    tab.click("Give it up")
    expect out.reserved() == ["BRO 0+9", "DW 0+4"] and out.waiting_list().is_empty()
  })
}

// What someone else does to Mulga Downs' waiting order.
type Meddling = added | larger | noted | withdrawn | made_again | taken_off_and_added

fn meddle(out: Outback, meddling: Meddling) {
  (held, waiting) = (crates(5, 0), crates(5, 4))
  if meddling is :withdrawn | :made_again { out.keeper.send(out.withdraw(out.mulga, waiting)) }
  if meddling is :taken_off_and_added { out.keeper.send(out.give_up(out.mulga, held)) }
  match meddling {
    :added | :made_again => _ = out.keeper.send(out.wait_for(out.mulga, waiting, was: held))
    :taken_off_and_added => _ = out.keeper.send(out.wait_for(out.mulga, crates(0, 13)))
    :larger => _ = out.keeper.send(out.change_wait(out.mulga, crates(5, 6), waiting))
    :noted => _ = out.keeper.send(out.change_wait(out.mulga, crates(5, 4, "Flour"), waiting))
    :withdrawn => {}
  }
}

// Returns the person's screen, and the button on it that gives up Mulga Downs' space.
fn about_to_give_up(out: Outback, meddling: Meddling, is_keeper: Bool) -> (BrowserTab, Str) {
  if meddling is not :added {
    _ = out.ann.send(out.wait_for(out.mulga, crates(5, 4), was: crates(5, 0)))
  }

  wait(1s)
  if is_keeper { return (out.screen_of(out.keeper), "Take off Mulga Downs") }

  (out.screen_of(out.ann), "Give up this space")
}

test "whatever is done to the waiting order once the question is open, giving up changes nothing" {
  meddling = Meddling.all[each(0..Meddling.all.size)]
  (is_keeper, has_reached_screen) = (each(false, true), each(false, true))

  // The button would have gone from the screen, and its question with it.
  if has_reached_screen and meddling is :taken_off_and_added { return }
  play(() => {
    out = FullTruck().out
    (tab, button) = about_to_give_up(out, meddling, is_keeper)
    tab.click(button)
    if not has_reached_screen {
      tab.set_network(:late_request(2s))
      tab.click("Give it up")
    }

    meddle(out, meddling)
    before = out.keeper.send(Server.runs.sheet(out.run))
    wait(4s)
    if has_reached_screen { tab.click("Give it up") }
    expect out.keeper.send(Server.runs.sheet(out.run)) == before and is_refused(tab)
  })
}

test "a change to the waiting order from before the question opened doesn't stop it" {
  (meddling, is_keeper) =
    (each(Meddling.added, Meddling.larger, Meddling.withdrawn), each(false, true))
  play(() => {
    out = FullTruck().out
    (tab, button) = about_to_give_up(out, meddling, is_keeper)
    meddle(out, meddling)
    wait(5s)
    tab.click(button)
    expect tab.has_text(css("dialog"), "waiting order") == (meddling is not :withdrawn)
    tab.click("Give it up")
    expect out.reserved() == ["BRO 0+9"] and out.waiting_list().is_empty()
  })
}

test "an order that comes and goes while the question is open doesn't stop it, and nobody is told" {
  play(() => {
    (out, since) = (FullTruck().out, checkpoint())
    tab = out.screen_of(out.keeper)
    tab.click("Take off Mulga Downs")
    _ = out.ann.send(out.wait_for(out.mulga, crates(0, 13), was: crates(5, 0)))
    wait(5s)
    out.ann.send(out.withdraw(out.mulga, crates(0, 13)))
    wait(5s)
    tab.click("Give it up")
    expect out.reserved() == ["BRO 0+9"] and out.waiting_list().is_empty()
    expect_no_mail(since)
    expect out.not_emailed().is_empty()
  })
}
