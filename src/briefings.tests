import tasks
import test_tabs { becomes_true, css }
import extra/data_table { Query }
import server/scenarios { TestClient, kill, move_clock, wait }
import ../share/proposal { Proposal }
import ./account { signed_in }
import ./browsing { log_by_form, read_briefing }
import ./fixtures { Room, after, briefing_of, planning_room }
import ./main { play }
import ./people { invited }
import ./orders
import ./shifts

with scenarios

fn changed_orders(briefing: Briefing) -> List<Int> {
  briefing.changes.map(change => change.entry.order.number)
}

test "an acknowledgment keeps what was read, and what was missed comes next time" {
  play(() => {
    room = Room()
    room.post(Proposal { ..room.gate_at("20"), until: after(30m) })
    id = room.olu.send(Server.briefings.start())
    as_read = briefing_of(room.olu, id)

    // While Olu reads, an order is posted, the level is logged and the first order expires.
    room.post(room.pump_at("Off"))
    room.log(213)
    wait(30m)
    room.olu.send(Server.briefings.acknowledge(id))
    room.post(room.gate_at("60"))
    kill()
    scenarios.start([])

    expect briefing_of(room.olu, id) == as_read and changed_orders(as_read) == [1]
    next = room.start_briefing()
    expect changed_orders(next) == [3, 2, 1] and next.since == as_read.snapshot.at
  })
}

test "a posting that races an acknowledgment never gets into it, whatever fails" {
  set_time_limit(3m)
  play(() => {
    room = Room()
    room.post(room.gate_at("20"))
    id = room.olu.send(Server.briefings.start())
    as_read = briefing_of(room.olu, id)
    canceling = Server.orders.post(room.seen(), Proposal { cancels: [1] }, "No longer needed.")
    _ = simulate(() => tasks.map_index(2, i => if i == 0 {
      room.eve.post_call(canceling)
    } else {
      room.olu.post_call(Server.briefings.acknowledge(id))
    }))

    room.olu.send(Server.briefings.acknowledge(id))
    expect briefing_of(room.eve, id) == as_read
  })
}

test "if one tab acknowledges as another starts a briefing, the new one follows from what was signed" {
  play(() => {
    room = Room()
    room.post(room.gate_at("20"))
    id = room.olu.send(Server.briefings.start())
    room.post(Proposal { cancels: [1] })
    (_, started) = simulate(
      only: [],
      () => tasks.all(
        () => room.olu.post_call(Server.briefings.acknowledge(id)),
        () => room.olu.send(Server.briefings.start()),
      ),
    )

    // If they signed for #1, they have to hear that it's canceled. If not, this is their first.
    is_signed = room.olu.send(Server.briefings.backlog()).acknowledged_at is not none
    expect changed_orders(briefing_of(room.olu, started)) == if is_signed { [2, 1] } else { [] }
  })
}

test "each operator has a backlog of their own, which only acknowledging clears" {
  play(() => {
    (room, (pat, _)) = (Room(), invited("pat"))
    room.post(room.gate_at("20"))
    _ = room.acknowledge()
    room.post(room.pump_at("Off"))
    _ = pat.send(Server.briefings.start())
    expect pat.send(Server.briefings.backlog()).change_count == 2
    expect room.olu.send(Server.briefings.backlog()).change_count == 1
    _ = room.acknowledge()
    expect room.olu.send(Server.briefings.backlog()).change_count == 0
  })
}

test "a briefing compares two moments, so a flood order that came and went isn't a change" {
  play(() => {
    room = Room()
    room.post(room.gate_at("20"))
    room.post(Proposal { ..room.gate_at("80"), suspends: [1], above: 212.5 })
    room.log(212)
    _ = room.acknowledge()

    room.log(213)
    expect room.olu.send(Server.briefings.backlog()).change_count == 2
    room.log(212.1)
    morning = briefing_of(room.olu, room.acknowledge())
    expect changed_orders(morning) == []
    expect morning.snapshot.entries.map(it => it.status) == [:on_standby, :in_force]
  })
}

test "a briefing that has been replaced can't be acknowledged, and nor can someone else's" {
  play(() => {
    room = Room()
    (older, newer) =
      (room.olu.send(Server.briefings.start()), room.olu.send(Server.briefings.start()))
    expect room.olu.send(Server.briefings.acknowledge(older)) fails e
      and e.message.contains("a newer one")
    expect signed_in("admin").send(Server.briefings.acknowledge(newer)) fails e
      and e.kind is :not_found
    expect room.eve.send(Server.briefings.start()) fails e and e.kind is :forbidden
    expect room.olu.send(Server.briefings.backlog()).acknowledged_at is none
  })
}

test "an engineer can read an operator's acknowledgment, but another operator can't" {
  play(() => {
    (room, (pat, _)) = (Room(), invited("pat"))
    id = room.acknowledge()
    expect room.eve.send(Server.briefings.file(id)).signing is :acknowledged(signed)
      and signed.name == "olu"
    expect pat.send(Server.briefings.file(id)) fails e and e.kind is :not_found
  })
}

test "the last acknowledgment is the one made last, even if the clock has been set back" {
  play(() => {
    room = Room()
    room.post(room.gate_at("20"))
    first = room.acknowledge()
    is_restarted = each(false, true)
    if is_restarted { kill() }
    move_clock(-each(30s, 48h))
    if is_restarted { scenarios.start([]) }

    room.post(room.pump_at("Off"))
    second = room.acknowledge()
    expect room.olu.send(Server.briefings.backlog()).change_count == 0
    expect room.olu.send(Server.shifts.history(Query {})).rows.map(it => it.id) == [second, first]

    // Starting from the first, this would miss that #2 has gone out of force.
    room.post(Proposal { cancels: [2] })
    third = briefing_of(room.olu, room.acknowledge())
    expect third.since == briefing_of(room.olu, second).snapshot.at
    expect third.changes.map(it => (it.entry.order.number, it.was))
      == [(3, none), (2, some(:in_force))]
  })
}

test "an order that's in time again because the clock was set back is reported" {
  play(() => {
    room = Room()
    room.post(Proposal { ..room.gate_at("20"), until: after(1h) })
    move_clock(2h)
    expect briefing_of(room.olu, room.acknowledge()).snapshot.entries.is_empty()
    move_clock(-2h)
    expect briefing_of(room.olu, room.acknowledge()).changes.map(it => it.kind()) == [:into_force]
  })
}

// The comment on `BriefingFile` says why.
test "a briefing isn't sent in a shape that a page with no warnings, or nothing due, can read" {
  play(() => {
    room = Room()
    reply = room.olu.post_call(Server.briefings.file(room.acknowledge()))
    expect reply.contains(`"signing":`)
      and not reply.contains(`"stage":`)
      and not reply.contains(`"sign_off":`)
  })
}

// ## Through the page

test "a briefing sorts out what has changed since the last one" with test_tabs {
  play(() => {
    room = Room()
    room.log(212)
    room.post(room.gate_at("20"))
    room.post(Proposal { ..room.gate_at("40"), suspends: [1], until: after(20m) })
    room.post(room.pump_at("Off"))
    room.post(Proposal { ..room.pump_at("Auto"), above: 212.5 })
    _ = room.acknowledge()
    room.post(Proposal { suspends: [3], until: after(10m) })
    room.log(212.8)
    wait(30m)

    tab = room.olu.open_tab("/")
    expect tab.is_visible("4 changes to acknowledge")
    tab.click("Read my briefing")
    expect tab.texts(css(".stats dd")) == [
      "4",
      "Since Mar 1, 2027, 9:00 AM",
      "3",
      "212.80 m",
      "Logged by olu, Mar 1, 2027, 9:00 AM",
      "Was 212.00 m",
    ]
    expect tab.texts(css(".conflict li")) == ["#4 says Auto", "#3 says Off"]
    expect tab.texts(css("section h2, section .order-number")) == [
      "Due in the next 12 hours",
      "Came into force",
      "#4",
      "#1",
      "No longer in force",
      "#2",
      "Came and went in between",
      "#5",
      "Still in force",
      "#3",
    ]
    expect tab.texts(css(".status-change"))
      == ["On standby → In force", "Suspended → In force", "In force → Expired", "New → Expired"]
    expect tab.has_text(css(".sign-off"), "I, olu, have read")
    tab.click("Acknowledge")
    expect tab.is_visible("You're up to date")
  })
}

test "a rise in the water brings a flood order to the board, and to the next briefing"
    with test_tabs {
  play(() => {
    room = planning_room()
    room.post(Proposal { ..room.gate_at("60"), suspends: [1], above: 212.5 })
    tab = read_briefing(room)
    tab.click("Acknowledge")
    log_by_form(tab, "212.60")
    expect tab.texts(css(".setting .value")) == ["60 %", "No order in force"]
    expect tab.is_visible("2 changes to acknowledge")

    tab.click("Read my briefing")
    expect tab.texts(css("section h2, section .order-number, .status-change")) == [
      "Due in the next 12 hours",
      "Came into force",
      "#2",
      "On standby → In force",
      "No longer in force",
      "#1",
      "In force → Suspended by #2",
    ]
  })
}

test "a briefing with no changes still spells out each open order" with test_tabs {
  play(() => {
    room = Room()
    room.post(room.gate_at("20"))
    room.post(room.gate_at("30"))
    room.post(
      Proposal { ..room.gate_at("80"), suspends: [1], cancels: [2], above: 212.5 },
      "Flood rule.",
    )
    _ = room.acknowledge()
    tab = room.olu.open_tab("/shifts")
    tab.click("Read my briefing")
    expect tab.texts(css("section h2, .order-summary > *")) == [
      "Due in the next 12 hours",
      "Still in force",
      "#1 Gate · Opening: 20 %",
      "As agreed.",
      "Permanent · Posted by eve, Mar 1, 2027, 9:00 AM",
      "Still waiting",
      "#3 Gate · Opening: 80 %",
      "Flood rule.",
      "Above 212.50 m · Suspends #1 · Cancels #2 · Posted by eve, Mar 1, 2027, 9:00 AM",
    ]
  })
}

test "a briefing holds still while an engineer posts, and reads the same afterward" with test_tabs {
  play(() => {
    room = Room()
    room.post(room.gate_at("20"))
    tab = read_briefing(room)
    (address, as_read) = (tab.address(), tab.texts(css(".contents")))

    room.post(Proposal { ..room.gate_at("40"), cancels: [1] })
    expect becomes_true(5s, () => tab.has_text(css(".sign-off"), "2 orders have changed"))
    expect tab.texts(css(".contents")) == as_read and as_read[0].contains("20 %")
    wait(1s)
    tab.set_network(each(:ok, :lost_reply(1)))
    tab.click("Acknowledge")
    expect becomes_true(10s, () => tab.is_visible("2 changes to acknowledge"))

    record = room.eve.open_tab(address)
    expect record.texts(css(".contents")) == as_read
    expect record.has_text(css("main"), "Acknowledged by olu")
      and not record.is_visible("Acknowledge")
  })
}
