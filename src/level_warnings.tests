// What the board, the level's screen and a briefing say about a level that can't be trusted.
import test_tabs { BrowserTab, css }
import server/scenarios { kill, move_clock, wait }
import ../share/proposal { Proposal }
import ./account { signed_in }
import ./browsing { acknowledge, change_count, log_by_form, read_briefing }
import ./fixtures { Room, restart_on, start_briefing_at }
import ./levels
import ./main { play }

with scenarios, test_tabs

const overdue = "A new reading is overdue. Conditional orders still go by this one."
const not_logged = "No level has been logged, so no conditional order is in force."
const future = "This reading is dated in the future, so its age is unknown. Log a new one. Conditional orders still go by this one."
const first_level: List<Text> = ["212.40 m", "Logged by olu, Mar 1, 2027, 9:00 AM"]

// #1 is permanent, and #2 takes its place above 212.50 m.
fn flood_room() -> Room {
  room = Room()
  room.post(room.gate_at("10"))
  room.post(Proposal { ..room.gate_at("60"), suspends: [1], above: 212.5 })
  room
}

fn logged_at(room: Room) -> Moment {
  room.present().reading?.logged.at else panic("no level has been logged")
}

fn warnings(tab: BrowserTab) -> List<Text> { tab.texts(css(".gauge .alert, .contents .alert")) }
fn dateline(tab: BrowserTab) -> List<Text> { tab.texts(css(".level + small")) }
fn level_lines(tab: BrowserTab) -> List<Text> { tab.texts(css(".stats > :last-child dd")) }
fn order_badges(tab: BrowserTab) -> List<Text> { tab.texts(css("li .order-number, li .badge")) }

test "a briefing says that its level is three days old, and so does the acknowledgment" {
  play(() => {
    room = flood_room()
    room.log(212.4)
    wait(72h)
    tab = read_briefing(room)
    expect level_lines(tab) == first_level and warnings(tab) == [overdue]
    expect change_count(tab) == "2" and order_badges(tab) == ["#1", "In force", "#2", "On standby"]
    expect tab.count(css(".contents > .alert ~ section")) == tab.count(css(".contents section"))

    address = acknowledge(tab)
    room.log(212.6)
    kill()
    scenarios.start([])
    record = room.eve.open_tab(address)
    expect level_lines(record) == first_level and warnings(record) == [overdue]
  })
}

test "a briefing's warning lines up with the lists under it" {
  play(() => {
    tab = read_briefing(flood_room())
    tab.resize(1400, 900)
    (warning, list) =
      (tab.bounding_box(css(".contents > .alert")), tab.bounding_box(css(".into_force")))
    expect (warning.x, warning.width) == (list.x, list.width)
  })
}

test "a briefing that's drawn up exactly 12 hours after its reading never gains a warning" {
  play(() => {
    room = flood_room()
    room.log(212.4)
    tab = start_briefing_at(room, logged_at(room) + 12h)
    expect warnings(tab) == [] and level_lines(tab) == first_level
    move_clock(2h)
    wait(5s)
    expect warnings(tab) == []
    address = acknowledge(tab)
    expect warnings(tab) == [overdue]

    tab.click("Read my briefing")
    expect warnings(tab) == [overdue] and change_count(tab) == "0"
    for later in [0h, 168h] {
      move_clock(later)
      tab.visit(address)
      expect warnings(tab) == [] and level_lines(tab) == first_level
    }
  })
}

test "a briefing warns of the reading that counts, and striking that out doesn't alter it" {
  play(() => {
    room = flood_room()
    room.log(212.4)
    wait(24h)
    room.log(212.9)
    room.olu.send(Server.levels.strike_out(2))
    tab = read_briefing(room)
    expect level_lines(tab) == first_level and warnings(tab) == [overdue]

    address = acknowledge(tab)
    room.olu.send(Server.levels.strike_out(1))
    next = read_briefing(room)
    expect level_lines(next) == ["Not logged", "Was 212.40 m"] and warnings(next) == [not_logged]
    tab.visit(address)
    expect level_lines(tab) == first_level and warnings(tab) == [overdue]
  })
}

test "a reading that's dated in the future is shown with its date and a warning, and still counts" {
  play(() => {
    room = flood_room()
    move_clock(240h)
    room.log(212.6)
    move_clock(-240h)
    wait(72h)
    tab = room.olu.open_tab("/")
    for path in ["/level", "/"] {
      tab.visit(path)
      expect dateline(tab) == ["olu, Mar 11, 2027, 9:00 AM"] and warnings(tab) == [future]
    }

    expect tab.texts(css(".setting .value")) == ["60 %", "No order in force"]
    tab.click("Read my briefing")
    as_read: List<Text> = ["212.60 m", "Logged by olu, Mar 11, 2027, 9:00 AM"]
    expect level_lines(tab) == as_read and warnings(tab) == [future]
    expect order_badges(tab) == ["#2", "In force", "#1", "Suspended by #2"]

    address = acknowledge(tab)
    log_by_form(tab, "212.4")
    expect warnings(tab) == []
    expect tab.texts(css(".setting .value")) == ["10 %", "No order in force"]

    move_clock(192h)
    tab.visit(address)
    expect level_lines(tab) == as_read and warnings(tab) == [future]
  })
}

test "a reading may be dated five minutes ahead, but not six" {
  play(() => {
    room = flood_room()
    room.log(212.4)
    ahead = each(5m, 6m)
    expected: List<Text> = if ahead == 5m { [] } else { [future] }
    tab = start_briefing_at(room, logged_at(room) - ahead)
    expect warnings(tab) == expected
    tab.visit("/")
    expect warnings(tab) == expected
  })
}

test "once the clock has caught up with a reading, an open board treats it like any other" {
  play(() => {
    room = flood_room()
    move_clock(6m)
    room.log(212.4)
    move_clock(-6m)
    tab = room.olu.open_tab("/")
    expect warnings(tab) == [future]
    wait(8m + 10s)
    expect warnings(tab) == [] and dateline(tab) == ["olu, 2 minutes ago"]
    move_clock(12h)
    wait(3s)
    expect warnings(tab) == [overdue]
  })
}

// The data folder from a scene on the last release whose briefings had no warnings. In the flood
// room, Olu logged 212.40 m, and three days later acknowledged one briefing and left another open.
const old_data = embed "before_warnings/"
const old_acknowledgment = "/shifts/0668dd979407d02572a186b855da1210"
const old_open_briefing = "/shifts/0668dd979442682d2cf7b1f650e7a1f3"

test "an earlier release's briefings gain neither a warning nor their reading's time" {
  play(() => {
    restart_on(old_data, later: 73h)
    tab = signed_in("olu").open_tab(old_open_briefing)
    expect level_lines(tab) == ["212.40 m", "Was 212.40 m"] and warnings(tab) == []
    if each(false, true) {
      tab.visit(acknowledge(tab))
      expect level_lines(tab) == ["212.40 m", "Was 212.40 m"] and warnings(tab) == []
    }

    tab.visit(old_acknowledgment)
    expect level_lines(tab) == ["212.40 m"] and warnings(tab) == []
    tab.visit("/")
    tab.click("Read my briefing")
    expect level_lines(tab) == first_level + ["Was 212.40 m"]
    expect warnings(tab) == [overdue] and change_count(tab) == "0"
  })
}

// ## Drawn histories

type Step = log | strike_out | set_clock_on | set_clock_back | read_briefing | acknowledge
type History = List<Step> where 15 <= it.size <= 30

data AsRead { address: Text, contents: List<Text> }

test "a briefing warns as the board did when it was drawn up, and reads the same ever after" (
  history: History,
) {
  set_time_limit(3m)
  play(() => {
    room = flood_room()
    tab = room.olu.open_tab("/")
    var open: AsRead? = none, acknowledged = List<AsRead>()
    for step in history {
      match step {
        :log => room.log(212.4)
        :strike_out => if room.present().reading is some(reading) {
          room.olu.send(Server.levels.strike_out(reading.number))
        }
        :set_clock_on => move_clock(13h)
        :set_clock_back => move_clock(-7h)
        :read_briefing => {
          tab.visit("/")
          wait(3s)  // The board follows the server's clock every two seconds.
          on_board = warnings(tab)
          tab.click("Read my briefing")
          expect warnings(tab) == on_board
          open = AsRead { address: tab.address(), contents: tab.texts(css(".contents")) }
        }
        :acknowledge => if open.take() is some(briefing) {
          check_unchanged(tab, briefing)
          tab.click("Acknowledge")
          acknowledged.push(briefing)
        }
      }
    }

    for briefing in acknowledged { check_unchanged(tab, briefing) }
  })
}

fn check_unchanged(tab: BrowserTab, briefing: AsRead) {
  tab.visit(briefing.address)
  expect tab.texts(css(".contents")) == briefing.contents
}
