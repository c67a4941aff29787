// Orders that start later.
import test_tabs { becomes_true, css }
import server/scenarios { kill, move_clock, wait }
import ../share/proposal { Proposal }
import ./equipment
import ./browsing { act_on, column, fill_in, preview, risks, type_date_alone }
import ./fixtures { on, planning_room }
import ./main { play }

with scenarios, test_tabs

test "the divers' order is Scheduled, comes into force on an open board, and expires" {
  play(() => {
    var room = planning_room()
    room.post(room.divers())
    room.set_clock(on("03-02 09:59"))
    tab = room.olu.open_tab("/")
    expect room.statuses() == [:in_force, :scheduled] and tab.count(css(".conflict")) == 0
    expect tab.texts(css(".setting .value")) == ["10 %", "No order in force"]
    expect tab.texts(css(".waiting li"))
      == ["#2 0 % · Scheduled · From Mar 2, 2027, 10:00 AM until Mar 2, 2027, 4:00 PM"]

    wait(on("03-02 10:00") - room.present().at)
    expect room.standings() == [(:suspended, [2]), (:in_force, [])]
    expect becomes_true(3s, () => tab.texts(css(".setting .value"))[0] == "0 %")
    expect tab.texts(css(".waiting li")) == ["#1 10 % · Suspended by #2"]
    room.set_clock(on("03-02 16:00"))
    expect room.statuses() == [:in_force, :expired]
  })
}

test "an order starts while the server is down, and is Scheduled again if the clock is set back" {
  play(() => {
    var room = planning_room()
    room.post(room.divers())
    room.set_clock(on("03-02 09:59"))
    kill()
    wait(1m)
    scenarios.start([])
    expect room.standings() == [(:suspended, [2]), (:in_force, [])]
    move_clock(-1m)
    expect room.statuses() == [:in_force, :scheduled]
  })
}

test "from its start, an order goes by its suspensions and the water like any other" {
  play(() => {
    var room = planning_room()
    room.post(Proposal {
      ..room.gate_at("60"),
      suspends: [1],
      above: 212.5,
      from: on("03-02 10:00"),
    })

    room.post(Proposal { suspends: [2], until: on("03-02 12:00") })
    room.set_clock(on("03-02 09:00"))
    room.log(212.6)
    expect room.statuses() == [:in_force, :scheduled, :in_force]
    room.set_clock(on("03-02 10:00"))
    expect room.standings() == [(:in_force, []), (:suspended, [3]), (:in_force, [])]
    room.set_clock(on("03-02 12:00"))
    expect room.statuses() == [:suspended, :in_force, :expired]
    room.log(212.5)
    expect room.statuses() == [:in_force, :on_standby, :expired]
  })
}

test "a start has to be after the present and before the deadline, or no number is used" {
  play(() => {
    room = planning_room()
    expect room.post(Proposal { ..room.divers(), from: on("03-01 09:00") }) fails e
      and e.message == "That time has already passed."
    expect room.post(Proposal {
      ..room.divers(),
      from: on(each("03-02 16:00", "03-02 16:01")),
    }) fails e and e.message == "An order has to start before its deadline."

    room.post(room.divers())
    expect room.present().last_order == 2
  })
}

test "a Scheduled order keeps its setting listed" {
  play(() => {
    room = planning_room()
    room.post(Proposal { ..room.pump_at("Manual"), from: on("04-01 08:00") })
    expect room.eve.send(Server.equipment.remove(room.pump)) fails e
      and e.message.contains("#2 still gives this setting")
  })
}

test "a start is shown with an order's terms, and doesn't alter its kind" {
  play(() => {
    room = planning_room()
    from = on("03-02 10:00")
    room.post(room.divers())
    room.post(Proposal { ..room.gate_at("10"), from })
    room.post(Proposal { ..room.gate_at("10"), from, above: 213 })
    room.post(Proposal { ..room.divers(), above: 213 })
    room.post(Proposal { suspends: [1], from })
    tab = room.olu.open_tab("/orders")
    expect column(tab, 3) == List<Text>.filled(5, "Scheduled") + ["In force"]
    expect column(tab, 4).reversed() == [
      "Permanent",
      "From Mar 2, 2027, 10:00 AM until Mar 2, 2027, 4:00 PM",
      "Permanent, from Mar 2, 2027, 10:00 AM",
      "Above 213.00 m, from Mar 2, 2027, 10:00 AM",
      "Above 213.00 m, from Mar 2, 2027, 10:00 AM until Mar 2, 2027, 4:00 PM",
      "From Mar 2, 2027, 10:00 AM until further notice",
    ]

    tab.visit("/orders?filter=kind:Temporary")
    expect column(tab, 1) == ["#5", "#2"]
    tab.visit("/orders?filter=kind:Conditional")
    expect column(tab, 1) == ["#5", "#4"]
    tab.visit("/orders?filter=kind:Permanent")
    expect column(tab, 1) == ["#6", "#3", "#1"]
  })
}

// ## Canceling

test "an order carries on until the start of the one that cancels it, and its screen says so" {
  play(() => {
    var room = planning_room()
    room.post(room.summer())
    room.set_clock(on("04-01 07:59"))
    tab = room.olu.open_tab("/orders/1")
    expect tab.texts(css(".order-sheet .badge, .order-sheet .alert"))
      == ["In force", "#2 will cancel this order on Apr 1, 2027, 8:00 AM."]
    tab.click("#2")
    expect tab.texts(css("section h2")) == ["At its start, it will cancel"]

    room.set_clock(on("04-01 08:00"))
    expect room.standings() == [(:canceled, [2]), (:in_force, [])]
    expect becomes_true(3s, () => tab.texts(css("section h2")) == ["It canceled"])
    tab.click("#1")
    expect tab.texts(css(".order-sheet .badge, .order-sheet .alert")) == ["Canceled by #2"]

    room.set_clock(on("04-02 08:00"))
    room.post(Proposal { cancels: [2] })
    expect room.statuses() == [:canceled, :canceled, :carried_out]
  })
}

test "an order that's canceled while Scheduled never starts, and cancels nothing" {
  play(() => {
    var room = planning_room()
    room.post(room.summer())
    room.set_clock(on("03-20 09:00"))
    room.post(Proposal { cancels: [2] })
    tab = room.olu.open_tab("/orders/1")
    expect tab.texts(css(".order-sheet .badge, .order-sheet .alert")) == ["In force"]
    room.set_clock(on("04-02 08:00"))
    expect room.statuses() == [:in_force, :canceled, :carried_out]
    tab.visit("/orders/2")
    expect tab.texts(css("section h2"))[0] == "It was to cancel these, but doesn't"
  })
}

test "a plain cancellation is Scheduled and then carried out, and leaves an expiry alone" {
  play(() => {
    var room = planning_room()
    room.post(Proposal { ..room.pump_at("Manual"), until: on("03-05 09:00") })
    room.post(Proposal { cancels: [1, 2], from: on("03-05 09:00") })
    room.set_clock(on("03-05 08:59"))
    expect room.statuses() == [:in_force, :in_force, :scheduled]
    expect room.olu.open_tab("/orders/2").count(css(".order-sheet .alert")) == 0
    room.set_clock(on("03-05 09:00"))
    expect room.standings() == [(:canceled, [3]), (:expired, []), (:carried_out, [])]
  })
}

test "if the clock is set back before a start, what was canceled then waits again" {
  play(() => {
    var room = planning_room()
    room.post(room.summer())
    room.set_clock(on("04-01 09:00"))
    is_canceled_too = each(false, true)
    if is_canceled_too { room.post(Proposal { cancels: [2] }) }
    room.set_clock(on("04-01 07:00"))
    expect room.statuses()[..2] == [:in_force, if is_canceled_too { :canceled } else { :scheduled }]
    room.set_clock(on("04-01 08:00"))
    expect room.standings()[0] == (:canceled, [2])
  })
}

// ## Looking ahead

test "Coming up and Look ahead take in starts and waiting cancellations" {
  play(() => {
    room = planning_room()
    room.post(room.divers())
    tab = room.olu.open_tab("/")
    expect tab.texts(css(".milestone h3, .effects li")) == [
      "Mar 2, 2027, 10:00 AM",
      "#2 comes into force Gate · Opening: 0 %",
      "#1 is suspended Gate · Opening: 10 %",
      "Mar 2, 2027, 4:00 PM",
      "#2 expires Gate · Opening: 0 %",
      "#1 returns Gate · Opening: 10 %",
    ]

    room.post(room.summer())
    tab.reload()
    expect tab.texts(css(".milestone:last-of-type li")) == [
      "#3 comes into force Gate · Opening: 20 %",
      "#1 is canceled for good Gate · Opening: 10 %",
    ]
    expect not tab.is_visible("See what comes later")

    room.post(Proposal {
      ..room.pump_at("Auto"),
      from: on("05-01 08:00"),
      until: on("06-01 08:00"),
    })

    tab.reload()
    expect tab.count(css(".milestone")) == 3
    tab.click("See what comes later")
    expect tab.count(css(".milestone")) == 5
  })
}

test "Look ahead shows the board as it will be on either side of a start" {
  play(() => {
    room = planning_room()
    room.post(room.summer())
    tab = room.olu.open_tab("/ahead")
    tab.type("On", "2027-04-01T07:59")
    expect tab.texts(css(".setting .value"))[0] == "10 %" and tab.count(css(".waiting li")) == 1
    tab.type("On", "2027-04-01T08:00")
    expect tab.texts(css(".setting .value"))[0] == "20 %" and tab.count(css(".waiting li")) == 0
  })
}

// ## The forms

test "the form warns of a conflict that a start will bring, and the board flags it on time" {
  play(() => {
    var room = planning_room()
    tab = room.eve.open_tab("/orders/new")
    fill_in(
      tab,
      setting: "Gate · Opening",
      value: "30",
      from: "2027-03-02T10:00",
      until: "2027-03-02T16:00",
      reason: "Flushing the channel.",
    )
    expect preview(tab) == [
      "On posting",
      "#2 is scheduled Gate · Opening: 30 %",
      "At its start on Mar 2, 2027, 10:00 AM, if the water stays where it is",
      "#2 comes into force Gate · Opening: 30 %",
      "From Mar 2, 2027, 10:00 AM, if the water stays at this level, #2 and #1 will conflict over Gate · Opening.",
    ]

    tab.click("Post the order")
    tab.visit("/")
    for (time, count) in [("09:59", 0), ("10:00", 1), ("15:59", 1), ("16:00", 0)] {
      room.set_clock(on("03-02 {time}"))
      expect room.present().conflicts.size == count
      wait(3s)  // The board follows the server's clock every two seconds.
      expect tab.count(css(".conflict")) == count
    }
  })
}

test "the form warns of a present conflict too, if the start will bring it back" {
  play(() => {
    room = planning_room()
    room.post(room.gate_at("30"))
    room.post(Proposal { suspends: [1], from: on("03-02 10:00") })
    tab = act_on(room, 3, "Suspend…")
    fill_in(tab, from: "2027-03-02T12:00")
    expect risks(tab) == [
      "From Mar 2, 2027, 12:00 PM, if the water stays at this level, #2 and #1 will conflict over Gate · Opening.",
    ]
  })
}

test "a plain suspension or cancellation can be given a start" {
  play(() => {
    room = planning_room()
    (button, noun, fate) = each(
      ("Suspend…", "suspension", "is suspended"),
      ("Cancel…", "cancellation", "is canceled for good"),
    )
    tab = act_on(room, 1, button)
    fill_in(tab, from: "2027-03-05T09:00", reason: "The hoist is being replaced.")
    expect preview(tab).size == 5 and preview(tab)[4] == "#1 {fate} Gate · Opening: 10 %"
    tab.click("Post the {noun}")
    expect room.statuses() == [:in_force, :scheduled]
    expect room.present().entries[0].order.from == on("03-05 09:00")
  })
}

test "the form previews nothing for a start that will be refused, and says why it was" {
  play(() => {
    room = planning_room()
    (start, reason) = each(
      ("2027-03-01T09:00", "That time has already passed."),
      ("2027-03-02T16:00", "An order has to start before its deadline."),
    )
    tab = act_on(room, 1, "Suspend…")
    fill_in(tab, from: start, until: "2027-03-02T16:00", reason: "Divers at work.")
    expect preview(tab) == []
    tab.click("Post the suspension")
    expect tab.texts(css(".field-error")) == [reason] and room.statuses() == [:in_force]
  })
}

test "a start with a date and no time isn't taken for an order that starts now" {
  play(() => {
    room = planning_room()
    tab = act_on(room, 1, "Cancel…")
    fill_in(tab, reason: "The winter is over.")

    type_date_alone(tab, "From", "04012027")
    tab.click("Post the cancellation")
    expect tab.count(css(".field-error")) == 1 and room.statuses() == [:in_force]
  })
}
