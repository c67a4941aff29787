// The order book's screen, and each order's own.
import test_tabs { css }
import server/scenarios
import ../share/proposal { Proposal }
import ./browsing { column }
import ./fixtures { Room, after, on, planning_room }
import ./main { play }

with scenarios, test_tabs

test "the book lists every order, and each links to those that act on it" {
  play(() => {
    room = Room()
    room.post(room.gate_at("20"))
    room.post(Proposal { ..room.gate_at("40"), suspends: [1], until: after(5h) }, "Divers at work.")
    room.post(Proposal { cancels: [2] })
    tab = room.olu.open_tab("/orders")
    expect tab.texts(css(".row-link"))
      == ["Cancel #2", "Gate · Opening: 40 %", "Gate · Opening: 20 %"]
    expect column(tab, 3) == ["Carried out", "Canceled by #3", "In force"]
    expect column(tab, 4) == ["Permanent", "Until Mar 1, 2027, 2:00 PM", "Permanent"]

    tab.visit("/orders?filter=kind:Temporary")
    expect column(tab, 1) == ["#2"]
    tab.visit("/orders?search=divers")
    expect column(tab, 1) == ["#2"]
    tab.click("Gate · Opening: 40 %")
    expect tab.texts(css("section h2"))
      == ["While it's in force, it suspends", "Later orders that suspend or cancel it"]
    expect tab.texts(css(".order-title")) == ["#1 Gate · Opening: 20 %", "#3 Cancel #2"]
    tab.click("#3")
    expect tab.texts(css("section h2, .order-title")) == ["It canceled", "#2 Gate · Opening: 40 %"]
    tab.visit("/orders/4")
    expect tab.is_visible("There's no order #4.")
  })
}

test "an order with a deadline and a level is both temporary and conditional" {
  play(() => {
    room = Room()
    room.post(Proposal { ..room.gate_at("20"), until: after(5h), above: 212.5 })
    room.post(Proposal { ..room.gate_at("20"), until: after(5h) })
    room.post(Proposal { ..room.gate_at("20"), above: 212.5 })
    room.post(room.gate_at("20"))
    tab = room.olu.open_tab("/orders?sort=kind")
    expect column(tab, 1) == ["#3", "#1", "#4", "#2"]

    tab.visit("/orders?filter=kind:Temporary")
    expect column(tab, 1) == ["#2", "#1"]
    tab.visit("/orders?filter=kind:Conditional")
    expect column(tab, 1) == ["#3", "#1"]
    tab.visit("/orders?filter=kind:Permanent")
    expect column(tab, 1) == ["#4"]
    tab.visit("/orders?filter=kind:Temporary,kind:Conditional")
    expect column(tab, 1) == ["#3", "#2", "#1"]
  })
}

test "any choice of kinds lists just the orders that are of one of them, once each" {
  play(() => {
    room = Room()
    for proposal in [room.gate_at("20"), Proposal { suspends: [1] }] {
      for until in [none, some(after(5h))] {
        room.post(Proposal { ..proposal, until })
        room.post(Proposal { ..proposal, until, above: 212.5 })
      }
    }

    tab = room.olu.open_tab("/orders")
    tab.click("Filter by Applies")
    var chosen = List<Text>()
    for kind in ["Permanent", "Temporary", "Conditional"] {
      if each(false, true) { continue }
      tab.click(css("label", showing: kind))
      chosen.push(kind)
    }

    wanted = room.present().orders().filter(order => {
      chosen.is_empty()
        or (chosen.has("Temporary") and order.until is not none)
        or (chosen.has("Conditional") and order.above is not none)
        or (chosen.has("Permanent") and order.until is none and order.above is none)
    })

    expect column(tab, 1) == wanted.map(order => "#{order.number}")
  })
}

test "a start is shown with an order's terms, and doesn't alter its kind" {
  play(() => {
    room = planning_room()
    from = on("03-02 10:00")
    room.post(room.divers())
    room.post(Proposal { ..room.gate_at("10"), from })
    room.post(Proposal { ..room.gate_at("10"), from, above: 213 })
    room.post(Proposal { ..room.divers(), above: 213 })
    room.post(Proposal { suspends: [1], from })
    tab = room.olu.open_tab("/orders")
    expect column(tab, 3) == List<Text>.filled(5, "Scheduled") + ["In force"]
    expect column(tab, 4).reversed() == [
      "Permanent",
      "From Mar 2, 2027, 10:00 AM until Mar 2, 2027, 4:00 PM",
      "Permanent, from Mar 2, 2027, 10:00 AM",
      "Above 213.00 m, from Mar 2, 2027, 10:00 AM",
      "Above 213.00 m, from Mar 2, 2027, 10:00 AM until Mar 2, 2027, 4:00 PM",
      "From Mar 2, 2027, 10:00 AM until further notice",
    ]

    tab.visit("/orders?filter=kind:Temporary")
    expect column(tab, 1) == ["#5", "#2"]
    tab.visit("/orders?filter=kind:Conditional")
    expect column(tab, 1) == ["#5", "#4"]
    tab.visit("/orders?filter=kind:Permanent")
    expect column(tab, 1) == ["#6", "#3", "#1"]
  })
}

test "plain suspensions and cancellations have terms, and two that cancel at once are both named" {
  play(() => {
    room = planning_room()
    room.post(Proposal { suspends: [1], above: 213 })
    room.post(Proposal { suspends: [1], above: 213, until: on("03-09 09:00") })
    for _ in 4..=5 {
      room.post(Proposal { cancels: [1], from: on("03-05 09:00") })
    }

    tab = room.olu.open_tab("/orders")
    expect column(tab, 4).reversed()[1..] == [
      "Above 213.00 m",
      "Above 213.00 m, until Mar 9, 2027, 9:00 AM",
      "Permanent, from Mar 5, 2027, 9:00 AM",
      "Permanent, from Mar 5, 2027, 9:00 AM",
    ]

    tab.visit("/orders/1")
    expect tab.texts(css(".order-sheet .alert"))
      == ["#5, #4 will cancel this order on Mar 5, 2027, 9:00 AM."]
  })
}
