// Renaming a setting, and what its orders are called afterward.
import test_tabs { BrowserTab, css }
import server/scenarios { kill, wait }
import ../share/proposal { Proposal }
import ../share/setting { Range, Scale }
import ./briefings
import ./equipment
import ./fixtures { Room, column, on, percent, planning_room }
import ./main { play }
import ./orders

with scenarios, test_tabs

// The planning room, in which the gate has a heater too.
fn heated_room() -> Room {
  room = planning_room()
  _ = room.eve.send(Server.equipment.add("Gate", "Heater", :positions(["On", "Off"])))
  room
}

fn relabel(room: Room) { room.rename(room.gate, "Spillway gate 1", "Aperture") }

fn listed(room: Room) -> List<Text> {
  room.olu.send(Server.equipment.list()).map(it => "{it.title()}: {it.scale.describe()}")
}

// Every order's title, oldest first.
fn titles(room: Room) -> List<Text> {
  room.olu.send(Server.orders.list()).reversed().map(it => it.order.title())
}

fn cards(tab: BrowserTab) -> List<Text> {
  tab.texts(css(".setting h2, .setting .value, .setting .terms"))
}

const relabeled_cards: List<Text> = [
  "Gate Heater", "No order in force",
  "Pump Mode", "No order in force",
  "Spillway gate 1 Aperture", "10 %", "#1 Permanent",
]

// ## The new name

test "a renamed setting keeps its values and its orders, on an open board and after a restart" {
  play(() => {
    room = heated_room()
    board = room.olu.open_tab("/")
    relabel(room)
    expect listed(room) == [
      "Gate · Heater: On, Off",
      "Pump · Mode: Auto, Manual",
      "Spillway gate 1 · Aperture: 0 to 100 %",
    ]
    wait(3s)
    expect cards(board) == relabeled_cards

    kill()
    scenarios.start([])
    expect cards(room.olu.open_tab("/")) == relabeled_cards
    expect room.eve.send(Server.orders.post(room.seen(), room.gate_at("10"), "Again.")) == 2
  })
}

test "the order book, its search and the forms use the new name, even after a removal" {
  play(() => {
    room = heated_room()
    room.post(Proposal { ..room.gate_at("20"), cancels: [1] })
    relabel(room)
    both: List<Text> = ["Spillway gate 1 · Aperture: 20 %", "Spillway gate 1 · Aperture: 10 %"]
    tab = room.eve.open_tab("/orders")
    tab.type(css("input[type=search]"), "Opening")
    wait(1s)
    expect tab.texts(css(".row-link")) == []
    tab.type(css("input[type=search]"), "Spillway")
    wait(1s)
    expect tab.texts(css(".row-link")) == both
    expect column(tab, 3) == ["In force", "Canceled by #2"]

    tab.visit("/orders/2")
    expect tab.texts(css(".order-sheet h2, .order-title b")) == both
    tab.click("Replace…")
    expect tab.texts(css("option:checked")) == ["Spillway gate 1 · Aperture"]
    expect tab.value("Value") == "20 %"
    expect tab.texts(css(".effects small")) == [both[0], both[0]]

    room.post(Proposal { cancels: [2] })
    room.eve.send(Server.equipment.remove(room.gate))
    tab.visit("/orders")
    expect tab.texts(css(".row-link")) == ["Cancel #2", both[0], both[1]]
  })
}

test "what's coming and a new briefing use the new name" {
  play(() => {
    var room = heated_room()
    room.post(Proposal { ..room.divers(), from: on("03-01 12:00"), until: on("03-01 16:00") })
    relabel(room)
    coming: List<Text> = [
      "Mar 1, 2027, 12:00 PM",
      "#2 comes into force Spillway gate 1 · Aperture: 0 %",
      "#1 is suspended Spillway gate 1 · Aperture: 10 %",
      "Mar 1, 2027, 4:00 PM",
      "#2 expires Spillway gate 1 · Aperture: 0 %",
      "#1 returns Spillway gate 1 · Aperture: 10 %",
    ]

    room.set_clock(on("03-01 10:00"))
    tab = room.olu.open_tab("/ahead")
    for path in ["/ahead", "/"] {
      tab.visit(path)
      expect tab.texts(css(".milestone h3, .milestone li")) == coming
      expect cards(tab) == relabeled_cards
    }

    tab.click("Read my briefing")
    expect tab.texts(css(".stats dd"))[0] == "2" and tab.texts(css(".due h3, .due li")) == coming
    expect tab.texts(css(".order-title b"))
      == ["Spillway gate 1 · Aperture: 10 %", "Spillway gate 1 · Aperture: 0 %"]
  })
}

test "orders that were posted under two names still conflict" {
  play(() => {
    room = heated_room()
    relabel(room)
    room.post(room.gate_at("20"))
    room.rename(room.gate, "North gate", "Opening")
    tab = room.olu.open_tab(each("/", "/orders/1", "/orders/2"))
    expect tab.texts(css(".conflict strong, .conflict li"))
      == ["Conflicting orders for North gate · Opening", "#2 says 20 %", "#1 says 10 %"]
  })
}

test "a rename isn't a change, and alters no briefing that has been drawn up" {
  play(() => {
    room = heated_room()
    acknowledged = room.acknowledge()
    open = room.olu.send(Server.briefings.start())
    files = [acknowledged, open].map(id => room.olu.send(Server.briefings.file(id)))
    relabel(room)
    expect files == [acknowledged, open].map(id => room.olu.send(Server.briefings.file(id)))
    expect room.olu.send(Server.briefings.backlog()).change_count == 0

    room.olu.send(Server.briefings.acknowledge(open))
    tab = room.olu.open_tab("/shifts/{open}")
    expect tab.texts(css(".order-title b")) == ["Gate · Opening: 10 %"]
    tab.visit("/")
    tab.click("Read my briefing")
    expect tab.texts(css(".stats dd"))[0] == "0"
    expect tab.texts(css(".order-title b")) == ["Spillway gate 1 · Aperture: 10 %"]
  })
}

// ## Which names are free

const taken = "That equipment already has this setting."

test "a name takes the spelling of equipment that has other settings, and is otherwise as typed" {
  play(() => {
    room = heated_room()
    room.rename(room.gate, "GATE", "OPENING")
    expect titles(room) == ["Gate · OPENING: 10 %"]
    room.rename(room.pump, "PU MP", "Mode")
    room.rename(room.gate, "pump", "Speed")
    expect listed(room)[1..] == ["PU MP · Mode: Auto, Manual", "PU MP · Speed: 0 to 100 %"]
  })
}

test "listing the old name makes a new setting, which holds that name until it's removed" {
  play(() => {
    room = heated_room()
    relabel(room)
    half: Scale = :range(Range { low: 0, high: 50, unit: "%" })
    newcomer = room.eve.send(Server.equipment.add("Gate", "Opening", half))
    expect cards(room.olu.open_tab("/"))
      == relabeled_cards[..2] + ["Gate Opening", "No order in force"] + relabeled_cards[2..]
    expect listed(room).has("Spillway gate 1 · Aperture: 0 to 100 %")

    expect room.rename(room.gate, "Gate", "Opening") fails e and e.message == taken
    room.eve.send(Server.equipment.remove(newcomer))
    room.rename(room.gate, "Gate", "Opening")
    expect titles(room) == ["Gate · Opening: 10 %"]
  })
}

test "a renamed setting that's removed comes back under its last name, and not its first" {
  play(() => {
    room = heated_room()
    relabel(room)
    room.post(Proposal { cancels: [1] })
    room.eve.send(Server.equipment.remove(room.gate))
    expect room.eve.send(Server.equipment.add("Gate", "Opening", percent())) != room.gate
    expect room.eve.send(Server.equipment.add("Spillway Gate 1", "APERTURE", percent()))
      == room.gate

    room.post(room.gate_at("20"))
    expect titles(room)
      == ["Spillway Gate 1 · APERTURE: 10 %", "Cancel #1", "Spillway Gate 1 · APERTURE: 20 %"]
  })
}
