// Steps that scenes take in a tab, and what they read back from it.
import test_tabs { BrowserTab, css }
import ./fixtures { Room }

// The texts in one column of the screen's table, counting from 1.
pub fn column(tab: BrowserTab, number: Int) -> List<Text> {
  tab.texts(css("tbody tr > :nth-child({number})"))
}

pub fn errors(tab: BrowserTab) -> List<Text> { tab.texts(css(".field-error, .form-error")) }

// The board and the level's screen both have this form.
pub fn log_by_form(tab: BrowserTab, level: Str) {
  tab.type("New reading", level)
  tab.click("Log")
}

// In a dialog that lists a setting or changes its values.
pub fn fill_in_range(tab: BrowserTab, low: Str, high: Str, unit: Str) {
  tab.click("Numbers")
  tab.type("Lowest", low)
  tab.type("Highest", high)
  tab.type("Unit", unit)
}

// ## Briefings

// Olu opens a new briefing from the board.
pub fn read_briefing(room: Room) -> BrowserTab {
  tab = room.olu.open_tab("/")
  tab.click("Read my briefing")
  tab
}

// Returns the acknowledgment's address, and leaves the tab on the board.
pub fn acknowledge(tab: BrowserTab) -> Text {
  address = tab.address()
  tab.click("Acknowledge")
  address
}

pub fn change_count(tab: BrowserTab) -> Text { tab.texts(css(".stats dd"))[0] }

// ## The forms that post an order

// Eve presses a button, such as "Suspend…", on an order's screen.
pub fn act_on(room: Room, number: Int, button: Str) -> BrowserTab {
  tab = room.eve.open_tab("/orders/{number}")
  tab.click(button)
  tab
}

// Types in the fields that are given, from the top of the form down, and leaves the others alone.
pub fn fill_in(
  tab: BrowserTab,
  setting: Str? = none,
  value: Str? = none,
  from: Str? = none,
  until: Str? = none,
  above: Str? = none,
  reason: Str? = none,
) {
  if setting is some(title) { tab.type("Setting", title) }
  if value is some(typed) { tab.type("Value", typed) }
  if from is some(typed) { tab.type("From", typed) }
  if until is some(typed) { tab.type("Until", typed) }
  if above is some(typed) { tab.type("Only above (m)", typed) }
  if reason is some(typed) { tab.type("Reason", typed) }
}

// Only a real browser has a date with no time, and asking for a size moves the test to one.
pub fn type_date_alone(tab: BrowserTab, field: Str, digits: Str) {
  _ = tab.bounding_box(field)
  tab.focus(field)
  for digit in digits.chars { tab.press("{digit}") }
}

pub fn preview(tab: BrowserTab) -> List<Text> {
  tab.texts(css(".preview h4, .preview li, .preview p"))
}

pub fn alerts(tab: BrowserTab) -> List<Text> { tab.texts(css("form .alert")) }
pub fn risks(tab: BrowserTab) -> List<Text> { tab.texts(css(".preview .risk")) }
