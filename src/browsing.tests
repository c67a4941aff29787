// Steps that scenes take in a tab, and what they read back from it.
import test_tabs { BrowserTab, css }
import ./fixtures { Room }

// The texts in one column of the screen's table, counting from 1.
pub fn column(tab: BrowserTab, number: Int) -> List<Text> {
  tab.texts(css("tbody tr > :nth-child({number})"))
}

// ## Briefings

// Olu opens a new briefing from the board.
pub fn read_briefing(room: Room) -> BrowserTab {
  tab = room.olu.open_tab("/")
  tab.click("Read my briefing")
  tab
}

// Returns the acknowledgment's address, and leaves the tab on the board.
pub fn acknowledge(tab: BrowserTab) -> Text {
  address = tab.address()
  tab.click("Acknowledge")
  address
}

pub fn change_count(tab: BrowserTab) -> Text { tab.texts(css(".stats dd"))[0] }
