// Every screen, with a realistic book.
import test_tabs { css }
import server/scenarios { TestClient, wait }
import ../share/order { Meters }
import ../share/proposal { Proposal }
import ../share/setting { Range, Scale }
import ./account { signed_in }
import ./fixtures { Room, after, percent, planning_room }
import ./main { play }
import ./people { invited }
import ./equipment
import ./briefings

// Five days at a reservoir as the water rises. Returns an engineer and an operator.
pub fn busy_week() -> (TestClient, TestClient) {
  ((priya, _), (tomas, _), (wendy, _)) =
    (invited("Priya", :engineer), invited("Tomas"), invited("Wendy"))
  flow: Scale = :range(Range { low: 0, high: 6, unit: "m³/s" })
  gate = priya.send(Server.equipment.add("Spillway gate 1", "Opening", percent()))
  second_gate = priya.send(Server.equipment.add("Spillway gate 2", "Opening", percent()))
  valve = priya.send(Server.equipment.add("Compensation valve", "Release", flow))
  pump = priya.send(Server.equipment.add("Gallery pump", "Mode", :positions(["Auto", "Manual"])))
  tower =
    priya.send(Server.equipment.add("Draw-off tower", "Intake", :positions(["Upper", "Middle"])))
  scour = priya.send(Server.equipment.add("Scour valve", "Position", :positions(["Open", "Shut"])))
  room = Room { eve: priya, olu: tomas, gate, pump }

  room.post(room.gate_at("10"), "Normal winter position.")
  room.post(Proposal { setting_id: valve, value: "1.2" }, "The statutory minimum flow.")
  room.post(room.pump_at("Auto"), "Log the run hours at each handover.")
  room.post(Proposal { setting_id: tower, value: "Upper" }, "Best water for the treatment works.")
  room.post(
    Proposal { ..room.gate_at("60"), suspends: [1], above: 212.5 },
    "Flood rule. Sound the downstream siren before opening.",
  )
  room.post(
    Proposal { setting_id: second_gate, value: "45", above: 213.2 },
    "Flood rule, second stage. Call the duty engineer.",
  )
  room.post(
    Proposal { ..room.pump_at("Manual"), suspends: [3], until: after(96h) },
    "The float switch is being replaced.",
  )
  for step in 0..20 {
    room.log(Meters.units(21140 + step * step / 3 + step % 3 * 3))
    if step is 2 | 10 { _ = room.acknowledge() }
    wait(6h)
  }

  room.post(
    Proposal { setting_id: valve, value: "2.5", suspends: [2], until: after(200h) },
    "A freshet for the salmon run, at the river trust's request.",
  )
  room.post(
    Proposal { setting_id: tower, value: "Middle", until: after(300h) },
    "The surface is turbid after the storm.",
  )
  room.post(Proposal { setting_id: scour, value: "Shut" }, "Keep it shut until the silt survey.")
  room.post(
    Proposal { ..room.gate_at("0"), suspends: [1], from: after(124h), until: after(130h) },
    "Divers are inspecting the sill.",
  )
  room.post(
    Proposal { ..room.pump_at("Manual"), from: after(124h) },
    "The divers need the gallery dry.",
  )
  room.post(
    Proposal { ..room.gate_at("20"), cancels: [1], from: after(743h) },
    "The summer opening.",
  )
  wendy.send(Server.briefings.acknowledge(wendy.send(Server.briefings.start())))
  (priya, tomas)
}

test "every screen fits a phone, and a briefing cuts nothing off" with scenarios, test_tabs {
  set_time_limit(3m)
  play(() => {
    (engineer, operator) = busy_week()
    desk = engineer.open_tab("/")
    desk.resize(390, 800)
    for path in [
      "", "orders", "orders/5", "orders/new?replaces=5", "orders/1", "orders/new?replaces=13",
      "level", "ahead", "shifts", "equipment",
    ] {
      desk.visit("/{path}")
      expect not desk.overflows_horizontally(css("main"))
    }

    tab = operator.open_tab("/")
    tab.resize(390, 800)
    tab.click("Read my briefing")
    expect not tab.overflows_horizontally(css("main"))
    expect not tab.overflows_horizontally(css("small", showing: "Suspends #2"))
  })
}

test "In force opens the board from every other screen" with scenarios, test_tabs {
  set_time_limit(3m)
  play(() => {
    tab = planning_room().olu.open_tab("/")
    is_on_a_phone = each(false, true)
    if is_on_a_phone { tab.resize(390, 800) }
    link = css("nav a", text: "In force")
    for path in ["/orders", "/orders/1", "/level", "/ahead", "/shifts", "/equipment"] {
      for is_by_keyboard in [false, true] {
        tab.visit(path)
        if is_by_keyboard { tab.press_in(link, "enter") } else { tab.click(link) }
        expect tab.address() == "/" and tab.texts(css("h1")) == ["In force now"]
        expect tab.texts(css("nav [aria-current=page]")) == ["In force"]
      }
    }
  })
}

table Section | label: Str  | heading: Str {
  board       | "In force"  | "In force now"
  orders      | "Orders"    | "Order book"
  level       | "Level"     | "Water level"
  ahead       | "Ahead"     | "Look ahead"
  shifts      | "Shifts"    | "Shifts"
  equipment   | "Equipment" | "Equipment"
}

test "on every screen, each link has an address, and the navigation's open their own screens"
    with scenarios, test_tabs {
  set_time_limit(3m)
  play(() => {
    room = planning_room()
    room.post(room.summer())
    briefing = room.acknowledge()
    tab = signed_in("admin").open_tab("/")
    for path in [
      "/",
      "/orders",
      "/orders/1",
      "/orders/new",
      "/level",
      "/ahead",
      "/shifts",
      "/shifts/{briefing}",
      "/equipment",
      "/people",
      "/account",
    ] {
      tab.visit(path)
      expect tab.texts(css("a:not([href^='/'])")) == []
      expect tab.texts(css("header > nav a")) == Section.all.map(it => Text(it.label))
      for section in Section.all {
        tab.visit(path)
        tab.click(css("header > nav a", text: section.label))
        expect tab.texts(css("h1")) == [section.heading]
        expect tab.texts(css("header > nav [aria-current=page]")) == [section.label]
      }
    }
  })
}
