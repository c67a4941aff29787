// Orders that start later.
import test_tabs { becomes_true, css }
import server/scenarios { kill, move_clock, wait }
import ../share/proposal { Proposal }
import ./fixtures { on, planning_room }
import ./main { play }

with scenarios, test_tabs

test "the divers' order is Scheduled, comes into force on an open board, and expires" {
  play(() => {
    var room = planning_room()
    room.post(room.divers())
    room.set_clock(on("03-02 09:59"))
    tab = room.olu.open_tab("/")
    expect room.statuses() == [:in_force, :scheduled] and tab.count(css(".conflict")) == 0
    expect tab.texts(css(".setting .value")) == ["10 %", "No order in force"]
    expect tab.texts(css(".waiting li"))
      == ["#2 0 % · Scheduled · From Mar 2, 2027, 10:00 AM until Mar 2, 2027, 4:00 PM"]

    wait(on("03-02 10:00") - room.present().at)
    expect room.standings() == [(:suspended, [2]), (:in_force, [])]
    expect becomes_true(3s, () => tab.texts(css(".setting .value"))[0] == "0 %")
    expect tab.texts(css(".waiting li")) == ["#1 10 % · Suspended by #2"]
    room.set_clock(on("03-02 16:00"))
    expect room.statuses() == [:in_force, :expired]
  })
}

test "an order starts while the server is down, and is Scheduled again if the clock is set back" {
  play(() => {
    var room = planning_room()
    room.post(room.divers())
    room.set_clock(on("03-02 09:59"))
    kill()
    wait(1m)
    scenarios.start([])
    expect room.standings() == [(:suspended, [2]), (:in_force, [])]
    move_clock(-1m)
    expect room.statuses() == [:in_force, :scheduled]
  })
}

test "from its start, an order goes by its suspensions and the water like any other" {
  play(() => {
    var room = planning_room()
    room.post(Proposal {
      ..room.gate_at("60"),
      suspends: [1],
      above: 212.5,
      from: on("03-02 10:00"),
    })

    room.post(Proposal { suspends: [2], until: on("03-02 12:00") })
    room.set_clock(on("03-02 09:00"))
    room.log(212.6)
    expect room.statuses() == [:in_force, :scheduled, :in_force]
    room.set_clock(on("03-02 10:00"))
    expect room.standings() == [(:in_force, []), (:suspended, [3]), (:in_force, [])]
    room.set_clock(on("03-02 12:00"))
    expect room.statuses() == [:suspended, :in_force, :expired]
    room.log(212.5)
    expect room.statuses() == [:in_force, :on_standby, :expired]
  })
}

test "a start has to be after the present and before the deadline, or no number is used" {
  play(() => {
    room = planning_room()
    expect room.post(Proposal { ..room.divers(), from: on("03-01 09:00") }) fails e
      and e.message == "That time has already passed."
    expect room.post(Proposal {
      ..room.divers(),
      from: on(each("03-02 16:00", "03-02 16:01")),
    }) fails e and e.message == "An order has to start before its deadline."

    room.post(room.divers())
    expect room.present().last_order == 2
  })
}

// ## Canceling

test "an order carries on until the start of the one that cancels it, and its screen says so" {
  play(() => {
    var room = planning_room()
    room.post(room.summer())
    room.set_clock(on("04-01 07:59"))
    tab = room.olu.open_tab("/orders/1")
    expect tab.texts(css(".order-sheet .badge, .order-sheet .alert"))
      == ["In force", "#2 will cancel this order on Apr 1, 2027, 8:00 AM."]
    tab.click("#2")
    expect tab.texts(css("section h2")) == ["At its start, it will cancel"]

    room.set_clock(on("04-01 08:00"))
    expect room.standings() == [(:canceled, [2]), (:in_force, [])]
    expect becomes_true(3s, () => tab.texts(css("section h2")) == ["It canceled"])
    tab.click("#1")
    expect tab.texts(css(".order-sheet .badge, .order-sheet .alert")) == ["Canceled by #2"]

    room.set_clock(on("04-02 08:00"))
    room.post(Proposal { cancels: [2] })
    expect room.statuses() == [:canceled, :canceled, :carried_out]
  })
}

test "an order that's canceled while Scheduled never starts, and cancels nothing" {
  play(() => {
    var room = planning_room()
    room.post(room.summer())
    room.set_clock(on("03-20 09:00"))
    room.post(Proposal { cancels: [2] })
    tab = room.olu.open_tab("/orders/1")
    expect tab.texts(css(".order-sheet .badge, .order-sheet .alert")) == ["In force"]
    room.set_clock(on("04-02 08:00"))
    expect room.statuses() == [:in_force, :canceled, :carried_out]
    tab.visit("/orders/2")
    expect tab.texts(css("section h2"))[0] == "It was to cancel these, but doesn't"
  })
}

test "a plain cancellation is Scheduled and then carried out, and leaves an expiry alone" {
  play(() => {
    var room = planning_room()
    room.post(Proposal { ..room.pump_at("Manual"), until: on("03-05 09:00") })
    room.post(Proposal { cancels: [1, 2], from: on("03-05 09:00") })
    room.set_clock(on("03-05 08:59"))
    expect room.statuses() == [:in_force, :in_force, :scheduled]
    expect room.olu.open_tab("/orders/2").count(css(".order-sheet .alert")) == 0
    room.set_clock(on("03-05 09:00"))
    expect room.standings() == [(:canceled, [3]), (:expired, []), (:carried_out, [])]
  })
}

test "if the clock is set back before a start, what was canceled then waits again" {
  play(() => {
    var room = planning_room()
    room.post(room.summer())
    room.set_clock(on("04-01 09:00"))
    is_canceled_too = each(false, true)
    if is_canceled_too { room.post(Proposal { cancels: [2] }) }
    room.set_clock(on("04-01 07:00"))
    expect room.statuses()[..2] == [:in_force, if is_canceled_too { :canceled } else { :scheduled }]
    room.set_clock(on("04-01 08:00"))
    expect room.standings()[0] == (:canceled, [2])
  })
}
