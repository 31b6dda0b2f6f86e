// A station's people reserve through the page.
import test_tabs { css }
import server/scenarios { becomes_true, wait }
import ./main { play }
import ./helpers/accounts { invited, joined }
import ./helpers/outback { Outback }
import ./helpers/samples { crates }
import ./helpers/screens { ask_for, diagram }

with scenarios

test "someone tries a reservation, saves it, changes it and gives it up" with test_tabs {
  play(() => {
    out = Outback()
    _ = out.bo.send(out.reserve(out.brolga, crates(3, 1)))
    tab = out.screen_of(out.ann)
    ask_for(tab, 2, 1)
    expect tab.is_visible("That fits, with the wall between rows 2 and 3.")
    expect diagram(tab) == ["1 MUL MUL", "2", "Insulated wall", "3 MUL", "4", "5"]
    expect tab.is_visible("If you save this") and out.load() == (3, 1)
    tab.click("Reserve space")
    expect tab.is_visible("Mulga Downs has 2 chilled and 1 dry") and out.load() == (5, 2)
    expect tab.has_text(css(".standing"), "Saved by ann")
      and tab.is_visible("Your share of the truck")

    tab.click("One less chilled")
    tab.click("One more dry")
    expect tab.is_visible("That fits, with the wall between rows 1 and 2.")
    tab.click("Save changes")
    expect out.load() == (4, 3)

    tab.click("Give up this space")
    tab.click("Give it up")
    expect tab.is_visible("Mulga Downs has nothing on this run") and out.load() == (3, 1)
    expect tab.value("Dry crates") == "0"
  })
}

test "mistakes are explained, and what was typed stays" with test_tabs {
  play(() => {
    out = Outback()
    tab = out.screen_of(out.ann)
    tab.click("Reserve space")
    expect tab.is_visible("A reservation needs at least one crate.")
    ask_for(tab, -1, 2)
    tab.click("Reserve space")
    expect tab.is_visible("Enter from 0 to 2,400 crates.")

    ask_for(tab, 9, 9)
    expect tab.has_text(
      css(".verdict"),
      "Beside 9 dry crates, there's room for 8 chilled crates, not 9. Or beside 9 chilled crates, there's room for 8 dry crates, not 9.",
    )
    tab.click("Reserve space")
    expect tab.has_text(css(".form-error"), "That won't fit.") and tab.count(css(".crate")) == 0
    expect tab.value("Chilled crates") == "9" and out.load() == (0, 0)
  })
}

test "someone whose request is overtaken is told that the room has gone" with test_tabs {
  play(() => {
    out = Outback()
    tab = out.screen_of(out.ann)
    ask_for(tab, 1, 0)
    tab.set_network(:late_request(2s))
    tab.click("Reserve space")
    _ = out.bo.send(out.reserve(out.brolga, crates(0, 17)))
    wait(10s)
    expect tab.has_text(css(".form-error"), "There's no room for chilled crates.")
    expect out.load() == (0, 17)
  })
}

test "a request that arrives after the closing is refused, and the form goes" with test_tabs {
  play(() => {
    out = Outback()
    tab = out.screen_of(out.ann)
    ask_for(tab, 1, 0)
    tab.set_network(:late_request(2s))
    tab.click("Reserve space")
    out.keeper.send(out.closing())
    wait(10s)
    expect tab.screen().contains("The keeper has closed this run")
    expect tab.is_visible("Mulga Downs has nothing on this run") and tab.count(css(".crate")) == 0
    expect not tab.is_visible("Reserve space") and out.load() == (0, 0)
  })
}

test "two people from one station don't overwrite each other unawares" with test_tabs {
  play(() => {
    out = Outback()
    tab = out.screen_of(invited("cy", station_id: out.mulga).0)
    ask_for(tab, 3, 0)
    _ = out.ann.send(out.reserve(out.mulga, crates(5, 0)))
    tab.press_in("Chilled crates", "enter")
    expect becomes_true(5s, () => tab.is_visible("Keep mine")) and out.load() == (5, 0)
    tab.click("Keep mine")
    tab.click("Save changes")
    expect out.load() == (3, 0)
  })
}

test "space is reserved once, whatever the network does" with test_tabs {
  play(() => {
    out = Outback()
    tab = out.screen_of(out.ann)
    ask_for(tab, 12, 3)
    tab.set_network(each(:lost_request(1), :lost_reply(1), :repeat(5s)))
    tab.click("Reserve space")
    wait(45s)
    expect out.load() == (12, 3) and tab.is_visible("Mulga Downs has 12 chilled and 3 dry")
    expect not tab.screen().contains("won't fit")
  })
}

test "a newcomer sees the room that's left, but no form" with test_tabs {
  play(() => {
    out = Outback()
    tab = out.screen_of(joined("cy"))
    expect tab.texts(css(".room p")) == ["20 more chilled", "20 more dry"]
    expect not tab.is_visible("Reserve space")
  })
}
