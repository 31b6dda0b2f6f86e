// Follows "Booking a run" in README.md, press by press. If this has to change, so does that.
import test_tabs { css, open_tab }
import server/scenarios
import ./main { play }
import ./helpers/accounts { sign_in_by_form }
import ./helpers/screens { diagram }

test "a new keeper books a run as README.md says" with scenarios, test_tabs {
  play(() => {
    tab = open_tab("/")
    sign_in_by_form(tab, "admin", "a-password")

    tab.click("Stations")
    for (name, mark, km) in [("Mulga Downs", "MUL", "40"), ("Brolga Creek", "BRO", "180")] {
      tab.click("Add a station")
      tab.type("Station name", name)
      tab.type("Mark on its crates", mark)
      tab.type("Km from the roadhouse", km)
      tab.click("Add station")
    }

    tab.click("Runs")
    tab.click("Post a run")
    tab.type("Name", "Tanami run")
    tab.type("Day it goes", "2027-03-11")
    tab.type("Cargo rows", "5")
    tab.type("Crates in a row", "4")
    tab.click("Post it")

    for (name, field, count) in [
      ("Mulga Downs", "Chilled crates", "5"), ("Brolga Creek", "Dry crates", "9"),
    ] {
      tab.click("Reserve for a station")
      tab.click(name)
      tab.type(field, count)
      tab.click("Save")
    }

    // The style sheet gives these a capital, but only in a real browser.
    expect tab.texts(css(".figures dd")).map(it => it.lower_ascii())
      == ["5 crates in 2 rows", "9 crates in 3 rows", "between rows 2 and 3"]
    expect tab.texts(css(".room > *")) == ["3 more chilled", "and", "3 more dry"]
    expect diagram(tab) == [
      "1 MUL MUL MUL MUL",
      "2 MUL",
      "Insulated wall",
      "3 BRO BRO BRO BRO",
      "4 BRO BRO BRO BRO",
      "5 BRO",
    ]

    tab.click("Close the run")
    tab.click("Close it")
    expect tab.is_visible("Closed") and tab.is_visible("Print")
    expect not tab.is_visible("Change Mulga Downs")
  })
}
