import test_tabs { css, wait }
import server/scenarios { move_clock }
import ../share/proposal { Proposal }
import ./browsing { column, errors, log_by_form }
import ./fixtures { Room, planning_room }
import ./main { play }

with scenarios

test "the newest reading that isn't struck out decides a conditional order" {
  play(() => {
    room = Room()
    room.post(Proposal { ..room.gate_at("80"), above: 212.5 })
    room.log(212.4)
    expect room.present().entries[0].status is :on_standby
    room.log(221.4)
    expect room.present().entries[0].status is :in_force

    room.olu.send(Server.levels.strike_out(2))
    expect room.present().entries[0].status is :on_standby
    expect room.present().reading?.number == 1
    expect room.olu.send(Server.levels.strike_out(2)) fails e
      and e.message == "olu has already struck that reading out."
  })
}

test "an engineer can't log a level or strike one out" {
  play(() => {
    room = Room()
    room.log(212.4)
    expect room.eve.send(Server.levels.log(213)) fails e and e.kind is :forbidden
    expect room.eve.send(Server.levels.strike_out(1)) fails e and e.kind is :forbidden
  })
}

test "each page of the log starts where the last one ended" {
  play(() => {
    room = Room()
    for _ in 0..12 { room.log(212.4) }
    pages = [1, 2, 3].map(
      page => room.eve.send(Server.levels.list(Query { page, page_size: 10 })).rows
        .map(it => it.number)
    )
    expect pages[0] == [12, 11, 10, 9, 8, 7, 6, 5, 4, 3] and pages[1] == [2, 1] and pages[2] == []
  })
}

test "a reading that's logged under a wrong clock doesn't upset the chart of the others" {
  play(() => {
    room = Room()
    room.log(210)
    error = each(-240h, 240h)
    move_clock(error)
    room.log(211)
    move_clock(-error)
    room.log(212)
    expect room.olu.send(Server.levels.recent(7)).map(it => it.number) == [1, 3]
  })
}

// ## Through the page

test "logging a level brings an order into force, and moves the gauge" with test_tabs {
  play(() => {
    room = Room()
    room.post(Proposal { ..room.gate_at("80"), above: 212.5 })
    room.post(Proposal { ..room.pump_at("Auto"), above: 213 })
    tab = room.olu.open_tab("/")
    expect tab.has_text(css(".gauge"), "No level has been logged")
    log_by_form(tab, "212.6")
    expect tab.texts(css(".level")) == ["212.60 m"] and tab.value("New reading") == ""
    expect tab.texts(css(".setting .value")) == ["80 %", "No order in force"]
    expect tab.texts(css(".staff li")) == ["213.00 m #2 0.40 m to go", "212.50 m #1 0.10 m over"]
    expect tab.texts(css(".submerged b")) == ["212.50 m"]

    log_by_form(tab, "212.5")
    expect tab.count(css(".submerged")) == 0 and tab.is_visible("at this level")
    expect not room.eve.open_tab("/").is_visible("Log")
  })
}

test "a big jump is questioned, and can be struck out afterward" with test_tabs {
  play(() => {
    room = Room()
    room.log(212.4)
    tab = room.olu.open_tab("/level")
    log_by_form(tab, "221.4")
    expect tab.is_visible("That's 9.00 m from the last reading, 212.40 m.")
    tab.click("Log it")
    tab.click("Strike out 221.40 m")
    tab.click("Strike it out")
    expect column(tab, 1) == ["221.40 m struck out by olu", "212.40 m"]
    expect tab.texts(css(".level")) == ["212.40 m"] and tab.count(css(".chart circle")) == 1
    expect not room.eve.open_tab("/level").is_visible("Strike out 212.40 m")
  })
}

test "a move of exactly a meter isn't questioned, and a greater one can be taken back"
    with test_tabs {
  play(() => {
    room = planning_room()
    tab = room.olu.open_tab("/")
    log_by_form(tab, "213.40")
    expect room.present().level() == 213.4
    log_by_form(tab, "212.39")
    expect tab.is_visible("That's 1.01 m from the last reading, 213.40 m.")
    tab.click("Cancel")
    expect room.present().level() == 213.4 and tab.texts(css(".level")) == ["213.40 m"]
  })
}

test "a level is from -500 to 9,000 meters" with test_tabs {
  play(() => {
    room = Room()
    tab = room.olu.open_tab("/")
    (beyond, limit) = each(("9000.01", "9000"), ("-500.01", "-500"))
    log_by_form(tab, beyond)
    expect errors(tab) == ["Enter a level from -500 to 9,000 meters."]
    expect room.present().reading is none
    log_by_form(tab, limit)
    expect tab.texts(css(".level")) == ["{limit}.00 m"]
  })
}

test "the chart places each reading by its time and level, and an old one is called overdue"
    with test_tabs {
  play(() => {
    room = Room()
    room.post(Proposal { ..room.gate_at("80"), above: 214 })
    room.log(210)
    wait(42h)
    room.log(211)
    wait(42h)

    // The plot runs from 70 to 690 over a week, and from 220 up to 20 over these four meters.
    tab = room.olu.open_tab("/level")
    expect tab.attribute(css(".chart polyline"), "points") == "380,220 535,170"
    expect tab.attribute(css(".chart .mark"), "y1") == "20"
    expect tab.has_text(css(".gauge"), "A new reading is overdue.")
    tab.click("24 hours")
    expect tab.is_visible("Nothing was logged in the last 24 hours.")
  })
}
