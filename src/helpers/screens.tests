// Filling in the page, and reading it.
import test_tabs { BrowserTab, css }

pub fn ask_for(tab: BrowserTab, chilled: Int, dry: Int) {
  tab.type("Chilled crates", "{chilled}")
  tab.type("Dry crates", "{dry}")
}

// The texts in one column of the page's table, counting from 1.
pub fn column(tab: BrowserTab, number: Int) -> List<Text> {
  tab.texts(css("tbody tr > :nth-child({number})"))
}

// The diagram from front to back, with each row's number and the marks on its crates.
pub fn diagram(tab: BrowserTab) -> List<Text> { tab.texts(css(".hold > *")) }
