import calls { Edit }
import tasks
import test_tabs { css }
import server/scenarios { kill, start, wait }
import ../share/setting { Range, Scale }
import ./account { sign_in_by_form }
import ./equipment
import ./browsing { act_on, column, fill_in, type_date_alone }
import ./fixtures { Room, after, percent }
import ./main { play }
import ./people { invited }

with scenarios

fn refusal(room: Room, proposal: Proposal) -> Text {
  room.post(proposal) catch e { return e.message }
  "It was posted."
}

test "a suspension that runs out while the server is down has ended when it's back" {
  play(() => {
    room = Room()
    room.post(room.gate_at("20"))
    room.post(Proposal { suspends: [1], until: after(2h) })
    expect room.statuses() == [:suspended, :in_force]
    kill()
    wait(2h)
    start([])
    expect room.statuses() == [:in_force, :expired]
  })
}

test "each mistake in an order is explained, and posts nothing" {
  play(() => {
    room = Room()
    room.post(room.gate_at("20"))
    expect refusal(room, room.gate_at("400")) == "This setting takes 0 to 100 %."
    expect refusal(room, Proposal { setting_id: "gone" }).contains("no longer on the list")
    expect refusal(room, Proposal { suspends: [1], until: after(-1h) }).contains("already passed")
    expect refusal(room, Proposal {}).contains("has to give a setting")
    expect refusal(room, Proposal { cancels: [1], above: 212 }).contains("is for good")
    expect refusal(room, Proposal { cancels: [1], until: after(1h) }).contains("is for good")
    expect refusal(room, Proposal { suspends: [2] }) == "There's no order #2."
    expect refusal(room, Proposal { suspends: [1], cancels: [1] }) == "Order #1 is named twice."
    expect room.statuses() == [:in_force]
  })
}

test "an order that has ended can't be suspended or canceled" {
  play(() => {
    room = Room()
    room.post(Proposal { ..room.gate_at("20"), until: after(10m) })
    room.post(room.pump_at("Off"))
    room.post(Proposal { cancels: [2] })
    wait(10m)
    expect refusal(room, Proposal { cancels: [1] }) == "Order #1 has already expired."
    expect refusal(room, Proposal { suspends: [2] }) == "Order #2 has already been canceled."
    expect refusal(room, Proposal { cancels: [3] }).contains("can't be undone")
  })
}

test "of two engineers who post at once, one is told of the other" {
  play(() => {
    room = Room()
    (engineers, seen) = ([copy room.eve, invited("ed", :engineer).0], room.seen())
    simulate(only: [], () => {
      replies = tasks.map_index(
        2,
        i => engineers[i].post_call(Server.orders.post(seen, room.gate_at("{i}"), "Why not.")),
      )
      expect replies.count(reply => reply.contains("Another order has just been posted")) == 1
      expect room.statuses() == [:in_force]
    })
  })
}

test "an order is posted once, even if the server crashes or its disk fails" {
  play(() => {
    room = Room()
    (eve, posting) = (
      room.eve.with_header("idempotency-key", "first"),
      Server.orders.post(room.seen(), room.gate_at("20"), "Spring flow."),
    )
    _ = simulate(() => eve.post_call(posting))
    expect eve.send(posting) == 1 and room.statuses() == [:in_force]
  })
}

// ## Through the page

test "the book lists every order, and each links to those that act on it" with test_tabs {
  play(() => {
    room = Room()
    room.post(room.gate_at("20"))
    room.post(Proposal { ..room.gate_at("40"), suspends: [1], until: after(5h) }, "Divers at work.")
    room.post(Proposal { cancels: [2] })
    tab = room.olu.open_tab("/orders")
    expect tab.texts(css(".row-link"))
      == ["Cancel #2", "Gate · Opening: 40 %", "Gate · Opening: 20 %"]
    expect column(tab, 3) == ["Carried out", "Canceled by #3", "In force"]
    expect column(tab, 4) == ["Permanent", "Until Mar 1, 2027, 2:00 PM", "Permanent"]

    tab.visit("/orders?filter=kind:Temporary")
    expect column(tab, 1) == ["#2"]
    tab.visit("/orders?search=divers")
    expect column(tab, 1) == ["#2"]
    tab.click("Gate · Opening: 40 %")
    expect tab.texts(css("section h2"))
      == ["While it's in force, it suspends", "Later orders that suspend or cancel it"]
    expect tab.texts(css(".order-title")) == ["#1 Gate · Opening: 20 %", "#3 Cancel #2"]
    tab.click("#3")
    expect tab.texts(css("section h2, .order-title")) == ["It canceled", "#2 Gate · Opening: 40 %"]
    tab.visit("/orders/4")
    expect tab.is_visible("There's no order #4.")
  })
}

test "an order with a deadline and a level is both temporary and conditional" with test_tabs {
  play(() => {
    room = Room()
    room.post(Proposal { ..room.gate_at("20"), until: after(5h), above: 212.5 })
    room.post(Proposal { ..room.gate_at("20"), until: after(5h) })
    room.post(Proposal { ..room.gate_at("20"), above: 212.5 })
    room.post(room.gate_at("20"))
    tab = room.olu.open_tab("/orders?sort=kind")
    expect column(tab, 1) == ["#3", "#1", "#4", "#2"]

    tab.visit("/orders?filter=kind:Temporary")
    expect column(tab, 1) == ["#2", "#1"]
    tab.visit("/orders?filter=kind:Conditional")
    expect column(tab, 1) == ["#3", "#1"]
    tab.visit("/orders?filter=kind:Permanent")
    expect column(tab, 1) == ["#4"]
    tab.visit("/orders?filter=kind:Temporary,kind:Conditional")
    expect column(tab, 1) == ["#3", "#2", "#1"]
  })
}

test "any choice of kinds lists just the orders that are of one of them, once each" with test_tabs {
  play(() => {
    room = Room()
    for proposal in [room.gate_at("20"), Proposal { suspends: [1] }] {
      for until in [none, some(after(5h))] {
        room.post(Proposal { ..proposal, until })
        room.post(Proposal { ..proposal, until, above: 212.5 })
      }
    }

    tab = room.olu.open_tab("/orders")
    tab.click("Filter by Applies")
    var chosen = List<Text>()
    for kind in ["Permanent", "Temporary", "Conditional"] {
      if each(false, true) { continue }
      tab.click(css("label", showing: kind))
      chosen.push(kind)
    }

    wanted = room.present().orders().filter(order => {
      chosen.is_empty()
        or (chosen.has("Temporary") and order.until is not none)
        or (chosen.has("Conditional") and order.above is not none)
        or (chosen.has("Permanent") and order.until is none and order.above is none)
    })

    expect column(tab, 1) == wanted.map(order => "#{order.number}")
  })
}

test "an engineer sees a conflict before posting, and avoids it by suspending" with test_tabs {
  play(() => {
    room = Room()
    room.post(room.gate_at("20"))
    tab = room.eve.open_tab("/")
    tab.click("Post an order")
    fill_in(
      tab,
      setting: "Gate · Opening",
      value: "40.0",
      until: "2027-03-02T08:00",
      reason: "Divers at work.",
    )
    expect tab.texts(css(".conflict li")) == ["#2 says 40 %", "#1 says 20 %"]

    tab.click("Suspend #1")
    expect tab.count(css(".conflict")) == 0
    expect tab.texts(css(".effects li"))
      == ["#2 comes into force Gate · Opening: 40 %", "#1 is suspended Gate · Opening: 20 %"]
    tab.click("Post the order")
    expect tab.address() == "/orders/2" and tab.is_visible("Until Mar 2, 2027, 8:00 AM")
    expect room.statuses() == [:suspended, :in_force]
  })
}

test "a mistake in the form posts nothing, and a mistyped level isn't taken for a blank"
    with test_tabs {
  play(() => {
    room = Room()
    tab = room.eve.open_tab("/orders/new")
    fill_in(tab, setting: "Gate · Opening", value: "400", reason: "Flood rule.")
    tab.click("Post the order")
    expect tab.texts(css(".field-error")) == ["This setting takes 0 to 100 %."]
    fill_in(tab, value: "40", above: "21x")
    tab.click("Post the order")
    expect tab.count(css(".field-error")) == 1 and room.statuses() == []
  })
}

test "a form is stopped once if another order was posted while it was open" with test_tabs {
  play(() => {
    room = Room()
    tab = room.eve.open_tab("/orders/new")
    fill_in(tab, setting: "Pump · Mode", value: "Off", reason: "Servicing.")
    room.post(room.pump_at("Auto"))
    wait(3s)
    tab.click("Post the order")
    expect room.statuses() == [:in_force] and tab.count(css(".conflict")) == 1
    tab.click("Cancel #1")
    tab.click("Post the order")
    expect room.statuses() == [:canceled, :in_force]
  })
}

test "a number that was typed for one unit isn't posted in another" with test_tabs {
  play(() => {
    (room, (ed, _)) = (Room(), invited("ed", :engineer))
    tab = room.eve.open_tab("/orders/new")
    fill_in(tab, setting: "Gate · Opening", value: "40", reason: "Spring flow.")

    // The unit changes while she writes, or else while her order is on its way.
    is_on_its_way = each(false, true)
    if is_on_its_way {
      tab.set_network(:late_request(5s))
      tab.click("Post the order")
    }

    in_cm: Scale = :range(Range { low: 0, high: 300, unit: "cm" })
    _ = ed.send(Server.equipment.change_scale(room.gate, Edit.of(percent(), in_cm)))
    tab.set_network(:ok)
    wait(10s)
    if not is_on_its_way { tab.click("Post the order") }
    expect room.statuses() == [] and tab.is_visible("From 0 to 300 cm")

    fill_in(tab, value: "120")
    tab.click("Post the order")
    expect room.present().orders().map(it => it.title()) == ["Gate · Opening: 120 cm"]
  })
}

test "an engineer suspends an order, and brings it back by canceling the suspension"
    with test_tabs {
  play(() => {
    room = Room()
    room.post(room.gate_at("20"))
    tab = act_on(room, 1, "Suspend…")
    fill_in(tab, reason: "The hoist is being inspected.")
    tab.click("Post the suspension")
    expect tab.texts(css(".order-sheet .badge")) == ["Suspended by #2"]

    tab.click("#2")
    tab.click("Cancel…")
    expect tab.has_text(css(".preview"), "#1 returns")
    fill_in(tab, reason: "It passed.")
    tab.click("Post the cancellation")
    expect room.statuses() == [:in_force, :canceled, :carried_out]
    expect tab.is_visible("The cancellation is posted as #3.") and not tab.is_visible("Cancel…")
  })
}

test "an operator is offered no way to post, and the server refuses them too" with test_tabs {
  play(() => {
    room = Room()
    room.post(room.gate_at("20"))
    tab = room.olu.open_tab(each("/", "/orders/1", "/orders/new"))
    expect not ["Post an order", "Cancel…", "Post the order"].any(label => tab.is_visible(label))
    canceling = Server.orders.post(room.seen(), Proposal { cancels: [1] }, "I'd rather not.")
    expect room.olu.send(canceling) fails e and e.kind is :forbidden
  })
}

test "a deadline is read in the engineer's time zone, however far off it is" with test_tabs {
  play(() => {
    room = Room()
    tab = test_tabs.open_blank_tab()
    tab.set_time_zone("Asia/Tokyo")
    tab.visit("/orders/new")
    sign_in_by_form(tab, "eve", "a-password")
    fill_in(
      tab,
      setting: "Pump · Mode",
      value: "Off",
      until: "9999-12-31T12:00",
      reason: "Mothballed.",
    )
    tab.click("Post the order")
    expect room.present().turning_points().map(at => "{at}") == ["9999-12-31T03:00:00.000Z"]
    tab.visit("/")
    expect tab.texts(css(".setting .terms")) == ["#1 Until Dec 31, 9999, 12:00 PM"]
  })
}

test "a date with no time isn't taken for a permanent order" with test_tabs {
  play(() => {
    room = Room()
    tab = room.eve.open_tab("/orders/new")
    fill_in(tab, setting: "Pump · Mode", value: "Off", reason: "Servicing.")

    type_date_alone(tab, "Until", "03052027")
    tab.click("Post the order")
    expect tab.count(css(".field-error")) == 1 and room.statuses() == []
  })
}
