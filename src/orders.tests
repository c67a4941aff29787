import tasks
import test_tabs { css }
import server/scenarios { kill, start, wait }
import ./browsing { column }
import ./fixtures { Room, after }
import ./main { play }
import ./people { invited }

with scenarios

fn refusal(room: Room, proposal: Proposal) -> Text {
  room.post(proposal) catch e { return e.message }
  "It was posted."
}

test "a suspension that runs out while the server is down has ended when it's back" {
  play(() => {
    room = Room()
    room.post(room.gate_at("20"))
    room.post(Proposal { suspends: [1], until: after(2h) })
    expect room.statuses() == [:suspended, :in_force]
    kill()
    wait(2h)
    start([])
    expect room.statuses() == [:in_force, :expired]
  })
}

test "each mistake in an order is explained, and posts nothing" {
  play(() => {
    room = Room()
    room.post(room.gate_at("20"))
    expect refusal(room, room.gate_at("400")) == "This setting takes 0 to 100 %."
    expect refusal(room, Proposal { setting_id: "gone" }).contains("no longer on the list")
    expect refusal(room, Proposal { suspends: [1], until: after(-1h) }).contains("already passed")
    expect refusal(room, Proposal {}).contains("has to give a setting")
    expect refusal(room, Proposal { cancels: [1], above: 212 }).contains("is for good")
    expect refusal(room, Proposal { cancels: [1], until: after(1h) }).contains("is for good")
    expect refusal(room, Proposal { suspends: [2] }) == "There's no order #2."
    expect refusal(room, Proposal { suspends: [1], cancels: [1] }) == "Order #1 is named twice."
    expect room.statuses() == [:in_force]
  })
}

test "an order that has ended can't be suspended or canceled" {
  play(() => {
    room = Room()
    room.post(Proposal { ..room.gate_at("20"), until: after(10m) })
    room.post(room.pump_at("Off"))
    room.post(Proposal { cancels: [2] })
    wait(10m)
    expect refusal(room, Proposal { cancels: [1] }) == "Order #1 has already expired."
    expect refusal(room, Proposal { suspends: [2] }) == "Order #2 has already been canceled."
    expect refusal(room, Proposal { cancels: [3] }).contains("can't be undone")
  })
}

test "of two engineers who post at once, one is told of the other" {
  play(() => {
    room = Room()
    (engineers, seen) = ([copy room.eve, invited("ed", :engineer).0], room.seen())
    simulate(only: [], () => {
      replies = tasks.map_index(
        2,
        i => engineers[i].post_call(Server.orders.post(seen, room.gate_at("{i}"), "Why not.")),
      )
      expect replies.count(reply => reply.contains("Another order has just been posted")) == 1
      expect room.statuses() == [:in_force]
    })
  })
}

test "an order is posted once, even if the server crashes or its disk fails" {
  play(() => {
    room = Room()
    (eve, posting) = (
      room.eve.with_header("idempotency-key", "first"),
      Server.orders.post(room.seen(), room.gate_at("20"), "Spring flow."),
    )
    _ = simulate(() => eve.post_call(posting))
    expect eve.send(posting) == 1 and room.statuses() == [:in_force]
  })
}

// ## Through the page

test "the book lists every order, and each links to those that act on it" with test_tabs {
  play(() => {
    room = Room()
    room.post(room.gate_at("20"))
    room.post(Proposal { ..room.gate_at("40"), suspends: [1], until: after(5h) }, "Divers at work.")
    room.post(Proposal { cancels: [2] })
    tab = room.olu.open_tab("/orders")
    expect tab.texts(css(".row-link"))
      == ["Cancel #2", "Gate · Opening: 40 %", "Gate · Opening: 20 %"]
    expect column(tab, 3) == ["Carried out", "Canceled by #3", "In force"]
    expect column(tab, 4) == ["Permanent", "Until Mar 1, 2027, 2:00 PM", "Permanent"]

    tab.visit("/orders?filter=kind:Temporary")
    expect column(tab, 1) == ["#2"]
    tab.visit("/orders?search=divers")
    expect column(tab, 1) == ["#2"]
    tab.click("Gate · Opening: 40 %")
    expect tab.texts(css("section h2"))
      == ["While it's in force, it suspends", "Later orders that suspend or cancel it"]
    expect tab.texts(css(".order-title")) == ["#1 Gate · Opening: 20 %", "#3 Cancel #2"]
    tab.click("#3")
    expect tab.texts(css("section h2, .order-title")) == ["It canceled", "#2 Gate · Opening: 40 %"]
    tab.visit("/orders/4")
    expect tab.is_visible("There's no order #4.")
  })
}

test "an order with a deadline and a level is both temporary and conditional" with test_tabs {
  play(() => {
    room = Room()
    room.post(Proposal { ..room.gate_at("20"), until: after(5h), above: 212.5 })
    room.post(Proposal { ..room.gate_at("20"), until: after(5h) })
    room.post(Proposal { ..room.gate_at("20"), above: 212.5 })
    room.post(room.gate_at("20"))
    tab = room.olu.open_tab("/orders?sort=kind")
    expect column(tab, 1) == ["#3", "#1", "#4", "#2"]

    tab.visit("/orders?filter=kind:Temporary")
    expect column(tab, 1) == ["#2", "#1"]
    tab.visit("/orders?filter=kind:Conditional")
    expect column(tab, 1) == ["#3", "#1"]
    tab.visit("/orders?filter=kind:Permanent")
    expect column(tab, 1) == ["#4"]
    tab.visit("/orders?filter=kind:Temporary,kind:Conditional")
    expect column(tab, 1) == ["#3", "#2", "#1"]
  })
}

test "any choice of kinds lists just the orders that are of one of them, once each" with test_tabs {
  play(() => {
    room = Room()
    for proposal in [room.gate_at("20"), Proposal { suspends: [1] }] {
      for until in [none, some(after(5h))] {
        room.post(Proposal { ..proposal, until })
        room.post(Proposal { ..proposal, until, above: 212.5 })
      }
    }

    tab = room.olu.open_tab("/orders")
    tab.click("Filter by Applies")
    var chosen = List<Text>()
    for kind in ["Permanent", "Temporary", "Conditional"] {
      if each(false, true) { continue }
      tab.click(css("label", showing: kind))
      chosen.push(kind)
    }

    wanted = room.present().orders().filter(order => {
      chosen.is_empty()
        or (chosen.has("Temporary") and order.until is not none)
        or (chosen.has("Conditional") and order.above is not none)
        or (chosen.has("Permanent") and order.until is none and order.above is none)
    })

    expect column(tab, 1) == wanted.map(order => "#{order.number}")
  })
}
