// What a briefing says is due in the next 12 hours.
import test_tabs { BrowserTab, css }
import server/scenarios { kill }
import ../share/proposal { Proposal }
import ./account { signed_in }
import ./browsing { acknowledge, change_count, read_briefing }
import ./fixtures { on, planning_room, restart_on, start_briefing_at }
import ./main { play }

with scenarios, test_tabs

const heading: List<Text> = [
  "Due in the next 12 hours",
  "This assumes that the water stays where it is.",
]

const nothing_due = heading + ["Nothing is due."]

const divers_arrive: List<Text> = [
  "Mar 2, 2027, 10:00 AM",
  "#2 comes into force Gate · Opening: 0 %",
  "#1 is suspended Gate · Opening: 10 %",
]

const divers_leave: List<Text> = [
  "Mar 2, 2027, 4:00 PM",
  "#2 expires Gate · Opening: 0 %",
  "#1 returns Gate · Opening: 10 %",
]

fn due(tab: BrowserTab) -> List<Text> { tab.texts(css(".due h2, .due h3, .due li, .due p")) }

test "a briefing says what's due up to exactly 12 hours on, and its acknowledgment keeps that" {
  play(() => {
    var room = planning_room()
    room.post(room.divers())
    first = read_briefing(room)
    expect change_count(first) == "2" and due(first) == nothing_due
    expect first.texts(css(".status-change")) == ["New → In force", "New → Scheduled"]
    first.click("Acknowledge")

    for too_soon in [1m, 1ms] {
      expect due(start_briefing_at(room, on("03-01 22:00") - too_soon)) == nothing_due
    }

    expect due(start_briefing_at(room, on("03-01 22:00"))) == heading + divers_arrive
    morning = start_briefing_at(room, on("03-02 08:00"))
    expect change_count(morning) == "0" and due(morning) == heading + divers_arrive + divers_leave
    expect morning.texts(css("section h2, .order-title .order-number"))
      == ["Due in the next 12 hours", "Still in force", "#1", "Still waiting", "#2"]
    address = acknowledge(morning)

    room.set_clock(on("03-02 09:00"))
    room.post(Proposal { cancels: [2] })
    kill()
    scenarios.start([])
    expect due(room.eve.open_tab(address)) == heading + divers_arrive + divers_leave
    next = read_briefing(room)
    expect change_count(next) == "2" and due(next) == nothing_due
    expect next.texts(css(".status-change")) == ["New → Carried out", "Scheduled → Canceled by #3"]
  })
}

test "what happens at the very moment of a briefing is a change, and is no longer due" {
  play(() => {
    room = planning_room()
    room.post(room.divers())
    _ = room.acknowledge()
    tab = start_briefing_at(room, on("03-02 10:00"))
    expect change_count(tab) == "2" and due(tab) == heading + divers_leave
  })
}

test "a briefing gives a conflict under the time that it begins, and not as a present one" {
  play(() => {
    room = planning_room()
    room.post(Proposal { ..room.gate_at("30"), from: on("03-02 10:00"), until: on("03-02 16:00") })
    tab = start_briefing_at(room, on("03-02 08:00"))
    expect tab.count(css(".conflict")) == 0
    expect due(tab)
      == heading + [
        "Mar 2, 2027, 10:00 AM",
        "#2 comes into force Gate · Opening: 30 %",
        "#2 and #1 will conflict over Gate · Opening.",
        "Mar 2, 2027, 4:00 PM",
        "#2 expires Gate · Opening: 30 %",
      ]
  })
}

// The data folder from a scene on the last release whose orders had no starts. In the planning
// room, #2 set the pump to Manual until 15:00, and Olu acknowledged a briefing.
const old_data = embed "before_starts/"
const old_acknowledgment = "/shifts/0668a13e0de7d0f884ede2e8ab7d8168"
const as_olu_saw_it = "Changes 2 First briefing Orders in force 2 Water level 212.40 m Logged by olu, Mar 1, 2027, 9:00 AM Came into force #2 Pump · Mode: Manual As agreed. Until Mar 1, 2027, 3:00 PM · Posted by eve, Mar 1, 2027, 9:00 AM New → In force #1 Gate · Opening: 10 % As agreed. Permanent · Posted by eve, Mar 1, 2027, 9:00 AM New → In force"

test "an earlier release's acknowledgment reads as it did, and the next briefing says what's due" {
  play(() => {
    restart_on(old_data, later: 1h)
    tab = signed_in("olu").open_tab(old_acknowledgment)
    expect due(tab) == [] and tab.texts(css(".contents")) == [as_olu_saw_it]
    tab.visit("/")
    tab.click("Read my briefing")
    expect change_count(tab) == "0"
    expect due(tab) == heading + ["Mar 1, 2027, 3:00 PM", "#2 expires Pump · Mode: Manual"]
  })
}
