// What the board, the level's screen and a briefing say about a level that can't be trusted.
import test_tabs { BrowserTab, css }
import server/scenarios { kill, move_clock, wait }
import ../share/proposal { Proposal }
import ./fixtures { Room }
import ./levels
import ./main { play }

with scenarios, test_tabs

const overdue = "A new reading is overdue. Conditional orders still go by this one."

// #1 is permanent, and #2 takes its place above 212.50 m.
fn flood_room() -> Room {
  room = Room()
  room.post(room.gate_at("10"))
  room.post(Proposal { ..room.gate_at("60"), suspends: [1], above: 212.5 })
  room
}

fn read_briefing(room: Room) -> BrowserTab {
  tab = room.olu.open_tab("/")
  tab.click("Read my briefing")
  tab
}

// Returns the acknowledgment's address, and leaves the tab on the board.
fn acknowledge(tab: BrowserTab) -> Text {
  address = tab.address()
  tab.click("Acknowledge")
  address
}

fn warnings(tab: BrowserTab) -> List<Text> { tab.texts(css(".gauge .alert, .contents .alert")) }
fn change_count(tab: BrowserTab) -> Text { tab.texts(css(".stats dd"))[0] }
fn level_lines(tab: BrowserTab) -> List<Text> { tab.texts(css(".stats > :last-child dd")) }
fn statuses(tab: BrowserTab) -> List<Text> { tab.texts(css("li .order-number, li .badge")) }

test "a briefing says that its level is three days old, and so does the acknowledgment" {
  play(() => {
    room = flood_room()
    room.log(212.4)
    wait(72h)
    tab = read_briefing(room)
    as_read: List<Text> = ["212.40 m", "Logged by olu, Mar 1, 2027, 9:00 AM"]
    expect level_lines(tab) == as_read and warnings(tab) == [overdue]
    expect change_count(tab) == "2" and statuses(tab) == ["#1", "In force", "#2", "On standby"]
    expect tab.count(css(".contents > .alert ~ section")) == tab.count(css(".contents section"))

    address = acknowledge(tab)
    room.log(212.6)
    kill()
    scenarios.start([])
    record = room.eve.open_tab(address)
    expect level_lines(record) == as_read and warnings(record) == [overdue]
  })
}

// ## Drawn histories

type Step = log | strike_out | set_clock_on | set_clock_back | read_briefing | acknowledge
type History = List<Step> where 15 <= it.size <= 30

data AsRead { address: Text, contents: List<Text> }

test "a briefing warns as the board did when it was drawn up, and reads the same ever after" (
  history: History,
) {
  set_time_limit(3m)
  play(() => {
    room = flood_room()
    tab = room.olu.open_tab("/")
    var open: AsRead? = none, acknowledged = List<AsRead>()
    for step in history {
      match step {
        :log => room.log(212.4)
        :strike_out => if room.present().reading is some(reading) {
          room.olu.send(Server.levels.strike_out(reading.number))
        }
        :set_clock_on => move_clock(13h)
        :set_clock_back => move_clock(-7h)
        :read_briefing => {
          tab.visit("/")
          on_board = warnings(tab)
          tab.click("Read my briefing")
          expect warnings(tab) == on_board
          open = AsRead { address: tab.address(), contents: tab.texts(css(".contents")) }
        }
        :acknowledge => if open.take() is some(briefing) {
          check_unchanged(tab, briefing)
          tab.click("Acknowledge")
          acknowledged.push(briefing)
        }
      }
    }

    for briefing in acknowledged { check_unchanged(tab, briefing) }
  })
}

fn check_unchanged(tab: BrowserTab, briefing: AsRead) {
  tab.visit(briefing.address)
  expect tab.texts(css(".contents")) == briefing.contents
}
