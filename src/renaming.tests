// Renaming a setting, and what its orders are called afterward.
import calls { Seen }
import tasks
import test_tabs { BrowserTab, css }
import server/scenarios { TestClient, kill, wait }
import ../share/proposal { Proposal }
import ../share/setting { Range, Scale }
import ./account { signed_in }
import ./briefings
import ./browsing { change_count, column, errors, fill_in }
import ./equipment
import ./fixtures { Room, on, percent, planning_room, restart_on, widen_range }
import ./main { play }
import ./orders

with scenarios, test_tabs

// The planning room, in which the gate has a heater too.
fn heated_room() -> Room {
  room = planning_room()
  _ = room.eve.send(Server.equipment.add("Gate", "Heater", :positions(["On", "Off"])))
  room
}

fn relabel(room: Room) { room.rename(room.gate, "Spillway gate 1", "Aperture") }

fn listed(room: Room) -> List<Text> {
  room.olu.send(Server.equipment.list()).map(it => "{it.title()}: {it.scale.describe()}")
}

// Every order's title, oldest first.
fn titles(room: Room) -> List<Text> {
  room.olu.send(Server.orders.list()).reversed().map(it => it.order.title())
}

fn cards(tab: BrowserTab) -> List<Text> {
  tab.texts(css(".setting h2, .setting .value, .setting .terms"))
}

const relabeled_cards: List<Text> = [
  "Gate Heater", "No order in force",
  "Pump Mode", "No order in force",
  "Spillway gate 1 Aperture", "10 %", "#1 Permanent",
]

// ## The new name

test "a renamed setting keeps its values and its orders, on an open board and after a restart" {
  play(() => {
    room = heated_room()
    board = room.olu.open_tab("/")
    relabel(room)
    check_relabeled(room, board)
  })
}

// `board` has been open since before the rename.
fn check_relabeled(room: Room, board: BrowserTab) {
  expect listed(room) == [
    "Gate · Heater: On, Off",
    "Pump · Mode: Auto, Manual",
    "Spillway gate 1 · Aperture: 0 to 100 %",
  ]
  wait(3s)
  expect cards(board) == relabeled_cards

  kill()
  scenarios.start([])
  expect cards(room.olu.open_tab("/")) == relabeled_cards
  expect room.eve.send(Server.orders.post(room.seen(), room.gate_at("10"), "Again.")) == 2
}

test "the order book, its search and the forms use the new name, even after a removal" {
  play(() => {
    room = heated_room()
    room.post(Proposal { ..room.gate_at("20"), cancels: [1] })
    relabel(room)
    both: List<Text> = ["Spillway gate 1 · Aperture: 20 %", "Spillway gate 1 · Aperture: 10 %"]
    tab = room.eve.open_tab("/orders")
    tab.type(css("input[type=search]"), "Opening")
    wait(1s)
    expect tab.texts(css(".row-link")) == []
    tab.type(css("input[type=search]"), "Spillway")
    wait(1s)
    expect tab.texts(css(".row-link")) == both
    expect column(tab, 3) == ["In force", "Canceled by #2"]

    tab.visit("/orders/2")
    expect tab.texts(css(".order-sheet h2, .order-title b")) == both
    tab.click("Replace…")
    expect tab.texts(css("option:checked")) == ["Spillway gate 1 · Aperture"]
    expect tab.value("Value") == "20 %"
    expect tab.texts(css(".effects small")) == [both[0], both[0]]

    room.post(Proposal { cancels: [2] })
    room.eve.send(Server.equipment.remove(room.gate))
    tab.visit("/orders")
    expect tab.texts(css(".row-link")) == ["Cancel #2", both[0], both[1]]
  })
}

test "what's coming and a new briefing use the new name" {
  play(() => {
    var room = heated_room()
    room.post(Proposal { ..room.divers(), from: on("03-01 12:00"), until: on("03-01 16:00") })
    relabel(room)
    coming: List<Text> = [
      "Mar 1, 2027, 12:00 PM",
      "#2 comes into force Spillway gate 1 · Aperture: 0 %",
      "#1 is suspended Spillway gate 1 · Aperture: 10 %",
      "Mar 1, 2027, 4:00 PM",
      "#2 expires Spillway gate 1 · Aperture: 0 %",
      "#1 returns Spillway gate 1 · Aperture: 10 %",
    ]

    room.set_clock(on("03-01 10:00"))
    tab = room.olu.open_tab("/ahead")
    for path in ["/ahead", "/"] {
      tab.visit(path)
      expect tab.texts(css(".milestone h3, .milestone li")) == coming
      expect cards(tab) == relabeled_cards
    }

    tab.click("Read my briefing")
    expect change_count(tab) == "2" and tab.texts(css(".due h3, .due li")) == coming
    expect tab.texts(css(".order-title b"))
      == ["Spillway gate 1 · Aperture: 10 %", "Spillway gate 1 · Aperture: 0 %"]
  })
}

test "orders that were posted under two names still conflict" {
  play(() => {
    room = heated_room()
    relabel(room)
    room.post(room.gate_at("20"))
    room.rename(room.gate, "North gate", "Opening")
    tab = room.olu.open_tab(each("/", "/orders/1", "/orders/2"))
    expect tab.texts(css(".conflict strong, .conflict li"))
      == ["Conflicting orders for North gate · Opening", "#2 says 20 %", "#1 says 10 %"]
  })
}

test "a rename isn't a change, and alters no briefing that has been drawn up" {
  play(() => {
    room = heated_room()
    acknowledged = room.acknowledge()
    open = room.olu.send(Server.briefings.start())
    files = [acknowledged, open].map(id => room.olu.send(Server.briefings.file(id)))
    relabel(room)
    expect files == [acknowledged, open].map(id => room.olu.send(Server.briefings.file(id)))
    expect room.olu.send(Server.briefings.backlog()).change_count == 0

    room.olu.send(Server.briefings.acknowledge(open))
    tab = room.olu.open_tab("/shifts/{open}")
    expect tab.texts(css(".order-title b")) == ["Gate · Opening: 10 %"]
    tab.visit("/")
    tab.click("Read my briefing")
    expect change_count(tab) == "0"
    expect tab.texts(css(".order-title b")) == ["Spillway gate 1 · Aperture: 10 %"]
  })
}

test "an order that was written for the old name is stopped once, and keeps what was typed" {
  play(() => {
    room = heated_room()
    tab = signed_in("admin").open_tab("/orders/new")
    fill_in(tab, setting: "Gate · Opening", value: "10", reason: "Spring flow.")
    stale = room.seen()
    relabel(room)
    expect room.eve.send(Server.orders.post(stale, room.gate_at("10"), "Spring flow.")) fails e
      and e.message
        == "This setting is now called Spillway gate 1 · Aperture. Check your order, and post again."

    wait(3s)
    tab.click("Post the order")
    expect titles(room).size == 1
    tab.click("Post the order")
    expect titles(room)[1..] == ["Spillway gate 1 · Aperture: 10 %"]
  })
}

// ## Which names are free

const taken = "That equipment already has this setting."

test "a name takes the spelling of equipment that has other settings, and is otherwise as typed" {
  play(() => {
    room = heated_room()
    room.rename(room.gate, "GATE", "OPENING")
    expect titles(room) == ["Gate · OPENING: 10 %"]
    room.rename(room.pump, "PU MP", "Mode")
    room.rename(room.gate, "pump", "Speed")
    expect listed(room)[1..] == ["PU MP · Mode: Auto, Manual", "PU MP · Speed: 0 to 100 %"]
  })
}

test "listing the old name makes a new setting, which holds that name until it's removed" {
  play(() => {
    room = heated_room()
    relabel(room)
    half: Scale = :range(Range { low: 0, high: 50, unit: "%" })
    newcomer = room.eve.send(Server.equipment.add("Gate", "Opening", half))
    expect cards(room.olu.open_tab("/"))
      == relabeled_cards[..2] + ["Gate Opening", "No order in force"] + relabeled_cards[2..]
    expect listed(room).has("Spillway gate 1 · Aperture: 0 to 100 %")

    expect room.rename(room.gate, "Gate", "Opening") fails e and e.message == taken
    room.eve.send(Server.equipment.remove(newcomer))
    room.rename(room.gate, "Gate", "Opening")
    expect titles(room) == ["Gate · Opening: 10 %"]
  })
}

test "a renamed setting that's removed comes back under its last name, and not its first" {
  play(() => {
    room = heated_room()
    relabel(room)
    room.post(Proposal { cancels: [1] })
    room.eve.send(Server.equipment.remove(room.gate))
    expect room.eve.send(Server.equipment.add("Gate", "Opening", percent())) != room.gate
    expect room.eve.send(Server.equipment.add("Spillway Gate 1", "APERTURE", percent()))
      == room.gate

    room.post(room.gate_at("20"))
    expect titles(room)
      == ["Spillway Gate 1 · APERTURE: 10 %", "Cancel #1", "Spillway Gate 1 · APERTURE: 20 %"]
  })
}

// #2 has the pump on Manual until 10:00. It's removed at 11:00, and the gate is given its name.
fn take_over_pumps_name() -> Room {
  var room = heated_room()
  room.post(Proposal { ..room.pump_at("Manual"), until: on("03-01 10:00") })
  room.set_clock(on("03-01 11:00"))
  room.eve.send(Server.equipment.remove(room.pump))
  room.rename(room.gate, "pump", "mode")
  room
}

test "a setting that takes a removed one's name doesn't take its orders" {
  play(() => {
    room = take_over_pumps_name()
    room.rename(room.gate, "Weir", "Lift")
    expect titles(room) == ["Weir · Lift: 10 %", "Pump · Mode: Manual"]
    relisted = room.eve.send(Server.equipment.add("Pump", "Mode", percent()))
    expect relisted != room.pump and relisted != room.gate
  })
}

test "of two removed settings with one name, listing it brings back the last to have it" {
  play(() => {
    room = take_over_pumps_name()
    room.post(Proposal { cancels: [1] })
    room.eve.send(Server.equipment.remove(room.gate))
    expect room.eve.send(Server.equipment.add("Pump", "Mode", percent())) == room.gate
  })
}

test "if the clock reopens a removed setting's order, its card is told from its namesake's" {
  play(() => {
    var room = take_over_pumps_name()
    room.set_clock(on("03-01 09:30"))
    tab = room.olu.open_tab(each("/", "/ahead"))
    expect tab.texts(css(".setting h2, .setting .value, .setting .alert"))[2..] == [
      "pump mode",
      "10 %",
      "Pump Mode",
      "This setting was removed, and another now has its name.",
      "Manual",
    ]

    room.rename(room.gate, "Weir", "Lift")
    wait(3s)
    expect tab.count(css(".setting .alert")) == 0
  })
}

// ## The dialog

fn open_dialog(client: TestClient, title: Str) -> BrowserTab {
  tab = client.open_tab("/equipment")
  tab.click("Change {title}")
  tab.click("Rename…")
  tab
}

fn save(tab: BrowserTab, equipment: Str, name: Str) {
  tab.type("Name of equipment", equipment)
  tab.type("What is set", name)
  tab.click("Save")
}

fn overtaken(title: Str) -> Text {
  "Someone has since renamed this setting, or removed it and listed it again. It's now {title}. Close this, and start again."
}

test "the dialog opens with both names, and changes either or both" {
  play(() => {
    room = heated_room()
    tab = open_dialog(each(room.eve, signed_in("admin")), "Gate · Opening")
    expect tab.value("Name of equipment") == "Gate" and tab.value("What is set") == "Opening"
    save(tab, "Spillway gate 1", "Aperture")
    expect not tab.is_visible("Save")
    expect column(tab, 1) == ["Gate", "Pump", "Spillway gate 1"]
    expect column(tab, 2) == ["Heater", "Mode", "Aperture"]
    expect column(tab, 3) == ["On, Off", "Auto, Manual", "0 to 100 %"]

    for (title, field, typed) in [
      ("Spillway gate 1 · Aperture", "What is set", "Lift"),
      ("Spillway gate 1 · Lift", "Name of equipment", "Weir"),
    ] {
      tab.click("Change {title}")
      tab.click("Rename…")
      tab.type(field, typed)
      tab.click("Save")
    }

    expect titles(room) == ["Weir · Lift: 10 %"]
  })
}

test "a name that's taken, blank or too long is refused, and so is an operator" {
  play(() => {
    room = heated_room()
    before = listed(room)
    tab = open_dialog(room.eve, "Gate · Opening")
    save(tab, "pump", "MO DE")
    expect errors(tab) == [taken]
    for bad in [" ", "x".repeat(61)] {
      save(tab, "Gate", bad)
      expect errors(tab) == ["Enter a name of up to 60 characters."]
      save(tab, bad, "Opening")
      expect errors(tab) == ["Enter a name of up to 60 characters."]
    }

    expect room.olu.open_tab("/equipment").count(css("tbody button")) == 0
    seen = Seen.of(room.eve.send(Server.equipment.naming(room.gate)))
    expect room.olu.send(Server.equipment.rename(seen, "Gate", "Lift")) fails e
      and e.kind is :forbidden
    expect listed(room) == before

    save(tab, "Gate", "OPENING")
    tab.click("Change Gate · OPENING")
    tab.click("Rename…")
    save(tab, "pump", "Speed")
    expect cards(room.olu.open_tab("/"))[4..] == ["Pump Speed", "10 %", "#1 Permanent"]
  })
}

test "a save is stopped if the setting has since been renamed, until the dialog is opened again" {
  play(() => {
    room = heated_room()
    tab = open_dialog(signed_in("admin"), "Gate · Opening")
    relabel(room)
    wait(each(0s, 3s))  // His page may or may not have heard of it.
    for _ in 0..2 {
      save(tab, "North gate", "Opening")
      expect errors(tab) == [overtaken("Spillway gate 1 · Aperture")]
      expect titles(room) == ["Spillway gate 1 · Aperture: 10 %"]
    }

    tab.click("Close")
    tab.click("Change Spillway gate 1 · Aperture")
    tab.click("Rename…")
    expect tab.value("Name of equipment") == "Spillway gate 1"
    save(tab, "North gate", "Opening")
    expect titles(room) == ["North gate · Opening: 10 %"]
  })
}

test "a save is stopped if the setting has since been removed, and doesn't list it again" {
  play(() => {
    room = heated_room()
    tab = open_dialog(signed_in("admin"), "Pump · Mode")
    room.eve.send(Server.equipment.remove(room.pump))
    wait(each(0s, 3s))
    save(tab, "Pump", "Speed")
    expect errors(tab) == ["That setting has been removed."]
    expect listed(room) == ["Gate · Heater: On, Off", "Gate · Opening: 0 to 100 %"]
  })
}

test "a save is stopped even if the setting has been put back as it was" {
  play(() => {
    room = heated_room()
    room.post(Proposal { cancels: [1] })
    tab = open_dialog(signed_in("admin"), "Gate · Opening")
    if each(true, false) {
      relabel(room)
      room.rename(room.gate, "Gate", "Opening")
    } else {
      room.eve.send(Server.equipment.remove(room.gate))
      _ = room.eve.send(Server.equipment.add("Gate", "Opening", percent()))
    }

    save(tab, "North gate", "Opening")
    expect errors(tab) == [overtaken("Gate · Opening")]
  })
}

test "no other change stops a save or is undone by it, and nor does a lost reply" {
  play(() => {
    room = heated_room()
    tab = open_dialog(signed_in("admin"), "Gate · Opening")
    widen_range(room.eve, room.gate)
    room.post(room.gate_at("110"))
    room.rename(room.pump, "Pump", "Speed")
    room.rename(room.gate, "Gate", "Opening")
    tab.set_network(:lost_reply(1))
    save(tab, "North gate", "Opening")
    wait(10s)
    expect not tab.is_visible("Save") and listed(room).has("North gate · Opening: 0 to 110 %")
  })
}

test "of several people who want one name or one setting at once, just one succeeds" {
  play(() => {
    room = heated_room()
    gate = Seen.of(room.eve.send(Server.equipment.naming(room.gate)))
    pump = Seen.of(room.eve.send(Server.equipment.naming(room.pump)))
    (sam, rival) = (signed_in("admin"), each(0..3))
    replies = simulate(only: [], () => tasks.map_index(2, i => match (i, rival) {
      (0, _) => room.eve.post_call(Server.equipment.rename(gate, "Weir", "Lift"))
      (_, 0) => sam.post_call(Server.equipment.rename(gate, "Weir", "Height"))
      (_, 1) => sam.post_call(Server.equipment.rename(pump, "weir", "LIFT"))
      else => sam.post_call(Server.equipment.add("weir", "LIFT", percent()))
    }))

    expect replies.count(reply => reply.status() < 300) == 1
    expect replies.all(reply => reply.status() < 500)
    expect listed(room).count(it => it.lower_ascii().starts_with("weir")) == 1
    expect (titles(room) == ["Weir · Lift: 10 %"]) == (replies[0].status() < 300)
  })
}

// ## Saved books

// The data folder from a scene on the last release that couldn't rename. Olu acknowledged a
// briefing in the heated room.
const old_data = embed "before_renames/"
const old_acknowledgment = "/shifts/0668a13e0de3e821af0a7482f7727a06"
const as_olu_saw_it = "Changes 1 First briefing Orders in force 1 Water level 212.40 m Logged by olu, Mar 1, 2027, 9:00 AM Due in the next 12 hours This assumes that the water stays where it is. Nothing is due. Came into force #1 Gate · Opening: 10 % As agreed. Permanent · Posted by eve, Mar 1, 2027, 9:00 AM New → In force"

test "a setting that an earlier release saved is renamed, and its acknowledgment reads as it did" {
  play(() => {
    // Every scene gives its calls the same keys, so the server has to have forgotten that one's.
    restart_on(old_data, later: 72h)
    (eve, olu) = (signed_in("eve"), signed_in("olu"))
    ids = eve.send(Server.equipment.list()).map(it => it.id)
    room = Room { eve, olu, gate: ids[1], pump: ids[2] }
    board = room.olu.open_tab("/")
    sam = open_dialog(signed_in("admin"), "Gate · Opening")
    save(open_dialog(room.eve, "Gate · Opening"), "Spillway gate 1", "Aperture")
    save(sam, "North gate", "Opening")
    expect errors(sam) == [overtaken("Spillway gate 1 · Aperture")]
    check_relabeled(room, board)
    expect room.olu.open_tab(old_acknowledgment).texts(css(".contents")) == [as_olu_saw_it]
  })
}
