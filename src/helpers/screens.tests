// Filling in the page, and reading it.
import test_tabs { BrowserTab, css }
import server/scenarios { wait }

pub fn ask_for(tab: BrowserTab, chilled: Int, dry: Int) {
  tab.type("Chilled crates", "{chilled}")
  tab.type("Dry crates", "{dry}")
}

// The texts in one column of the page's table, counting from 1.
pub fn column(tab: BrowserTab, number: Int) -> List<Text> {
  tab.texts(css("tbody tr > :nth-child({number})"))
}

// The diagram from front to back, with each row's number and the marks on its crates.
pub fn diagram(tab: BrowserTab) -> List<Text> { tab.texts(css(".hold > *")) }

// The lines under "Not emailed", once any mail that can go has gone.
pub fn to_ring(tab: BrowserTab) -> List<Text> {
  wait(30s)
  lines = tab.texts(css(".not-emailed li"))
  expect tab.is_visible("Not emailed") == not lines.is_empty()
  lines
}

pub const ring_brolga = "Brolga Creek UHF 12"
pub const ring_mulga = "Mulga Downs No phone or radio in the book"
