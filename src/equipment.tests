import calls { Seen }
import tasks
import test_tabs { css }
import server/scenarios { move_clock }
import ../share/proposal { Proposal }
import ./browsing { column, errors, fill_in_range }
import ./fixtures { Room, after, on, percent, planning_room }
import ./main { play }
import ./orders

with scenarios

test "an engineer lists a setting of each kind" with test_tabs {
  play(() => {
    tab = Room().eve.open_tab("/equipment")
    tab.click("Add a setting")
    tab.type("Name of equipment", "Valve")
    tab.type("What is set", "Flow")
    fill_in_range(tab, "0", "2.5", "m³/s")
    tab.click("Add")

    tab.click("Add a setting")
    tab.type("Name of equipment", " GATE")
    tab.type("What is set", "Heater")
    tab.click("Named positions")
    for position in ["On", "Off"] {
      tab.type("Positions", position)
      tab.press("enter")
    }

    tab.click("Add")
    expect column(tab, 1) == ["Gate", "Gate", "Pump", "Valve"]
    expect column(tab, 3) == ["On, Off", "0 to 100 %", "Auto, Off", "0 to 2.5 m³/s"]
  })
}

test "a setting or a position can't be listed twice, however it's spelled" {
  play(() => {
    eve = Room().eve
    expect eve.send(Server.equipment.add("gate ", "OPEN ING", percent())) fails e
      and e.message == "That equipment already has this setting."
    expect eve.send(Server.equipment.add("Fan", "Mode", :positions(["On", "on"]))) fails e
      and e.message == "List each position only once."
  })
}

test "a name that's pasted with a no-break space is the same name" {
  play(() => {
    eve = Room().eve
    _ = eve.send(Server.equipment.add("Gate 1", "Opening", percent()))
    expect eve.send(Server.equipment.add("Gate\u{a0}1", "Opening", percent())) fails e
      and e.message == "That equipment already has this setting."
  })
}

test "of posting an order and removing its setting at once, just one succeeds" {
  play(() => {
    room = Room()
    posting = Server.orders.post(room.seen(), room.gate_at("20"), "Spring flow.")
    replies = simulate(only: [], () => tasks.map_index(2, i => if i == 0 {
      room.eve.post_call(posting)
    } else {
      room.eve.post_call(Server.equipment.remove(room.gate))
    }))

    is_posted = room.present().last_order == 1
    expect replies.map(reply => reply.status() == 200) == [is_posted, not is_posted]
    expect room.eve.send(Server.equipment.list()).any(it => it.id == room.gate) == is_posted
  })
}

test "an operator reads the list, but can't add to it" with test_tabs {
  play(() => {
    olu = Room().olu
    tab = olu.open_tab("/equipment")
    expect column(tab, 2) == ["Opening", "Mode"] and not tab.is_visible("Add a setting")
    expect olu.send(Server.equipment.add("Fan", "Speed", percent())) fails e
      and e.message == "Only an engineer or a supervisor can do that."
  })
}

// The access test only manages to send one kind of scale.
test "an operator can't add a setting of either kind, or change one to it" {
  play(() => {
    (room, scale) = (Room(), each(percent(), Scale.positions(["On", "Off"])))
    expect room.olu.send(Server.equipment.add("Fan", "Speed", scale)) fails e
      and e.kind is :forbidden
    expect room.olu.send(
      Server.equipment.change_scale(room.gate, Edit.of(percent(), scale))
    ) fails e and e.kind is :forbidden
  })
}

test "a setting can gain a value, but can't lose one that an open order gives" with test_tabs {
  play(() => {
    room = Room()
    room.post(room.pump_at("Off"))
    dropping = Edit.of(Scale.positions(["Auto", "Off"]), Scale.positions(["Auto", "Stop"]))
    expect room.eve.send(Server.equipment.change_scale(room.pump, dropping)) fails e
      and e.message == "Order #1 gives it Off, so that has to stay."

    tab = room.eve.open_tab("/equipment")
    tab.click("Change Pump · Mode")
    tab.click("Change its values…")
    tab.type("Positions", "Manual")
    tab.press("enter")
    tab.click("Save")
    expect column(tab, 3) == ["0 to 100 %", "Auto, Off, Manual"]
  })
}

test "a range has to keep the value and the unit that an open order gives" with test_tabs {
  play(() => {
    tab = planning_room().eve.open_tab("/equipment")
    tab.click("Change Gate · Opening")
    tab.click("Change its values…")
    for (high, unit) in [("5", "%"), ("100", "cm")] {
      fill_in_range(tab, "0", high, unit)
      tab.click("Save")
      expect errors(tab) == ["Order #1 gives it 10 %, so that has to stay."]
    }

    fill_in_range(tab, "10", "10", "%")
    tab.click("Save")
    expect errors(tab) == ["The highest value has to be more than the lowest."]
    fill_in_range(tab, "10", "50", "%")
    tab.click("Save")
    expect column(tab, 3) == ["10 to 50 %", "Auto, Manual"]
  })
}

test "a setting can be removed once its orders have ended" with test_tabs {
  play(() => {
    room = Room()
    room.post(Proposal { ..room.pump_at("Off"), above: 212 })
    expect room.eve.send(Server.equipment.remove(room.pump)) fails e
      and e.message.contains("Cancel that first.")

    room.post(Proposal { cancels: [1] })
    tab = room.eve.open_tab("/equipment")
    tab.click("Change Pump · Mode")
    tab.click("Remove…")
    tab.click("Remove it")
    expect column(tab, 1) == ["Gate"]
    tab.visit("/orders/1")
    expect tab.is_visible("Pump · Mode: Off")
  })
}

test "a Scheduled order keeps its setting listed" {
  play(() => {
    room = planning_room()
    room.post(Proposal { ..room.pump_at("Manual"), from: on("04-01 08:00") })
    expect room.eve.send(Server.equipment.remove(room.pump)) fails e
      and e.message.contains("#2 still gives this setting")
  })
}

// The clock runs two hours fast, so the pump's order seems to have expired, and the pump is
// removed.
fn remove_pump_too_soon(room: Room) {
  room.post(Proposal { ..room.pump_at("Off"), until: after(1h) })
  move_clock(2h)
  room.eve.send(Server.equipment.remove(room.pump))
}

test "an order that the clock reopens is on the board, though its setting was removed"
    with test_tabs {
  play(() => {
    room = Room()
    remove_pump_too_soon(room)
    move_clock(-2h)
    tab = room.olu.open_tab(each("/", "/ahead"))
    expect tab.texts(css(".setting h2, .setting .value"))
      == ["Gate Opening", "No order in force", "Pump Mode", "Off"]
  })
}

test "an order that the clock reopens is compared with those for its relisted setting" {
  play(() => {
    room = Room()
    remove_pump_too_soon(room)
    relisted = room.eve.send(Server.equipment.add("pump", "mode", :positions(["Auto", "Off"])))
    room.post(Proposal { setting_id: relisted, value: "Auto" })
    move_clock(-2h)
    expect room.present().conflicts.flat_map(it => it.orders).map(it => it.number) == [2, 1]
  })
}
