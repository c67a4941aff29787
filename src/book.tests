// The board, as people see it.
import test_tabs { becomes_true, css }
import server/scenarios
import ../share/proposal { Proposal }
import ./account { signed_in }
import ./fixtures { Room, after }
import ./main { play }

with scenarios, test_tabs

test "an empty book says how to begin" {
  play(() => {
    expect signed_in("admin").open_tab("/").has_text(css("main"), "The book is empty.")
  })
}

test "an open board brings an order back as its suspension ends" {
  play(() => {
    room = Room()
    room.post(room.gate_at("20"))
    room.post(Proposal { ..room.gate_at("40"), suspends: [1], until: after(1m) })
    room.post(Proposal { ..room.pump_at("Auto"), above: 212.5 })
    tab = room.olu.open_tab("/")
    expect tab.has_text(css("hgroup"), "1 order, as of Mar 1, 2027")
    expect tab.texts(css(".setting .value")) == ["40 %", "No order in force"]
    expect tab.texts(css(".waiting li"))
      == ["#1 20 % · Suspended by #2", "#3 Auto · Above 212.50 m"]

    expect becomes_true(70s, () => tab.texts(css(".setting .value"))[0] == "20 %")
    expect tab.texts(css(".setting .terms")) == ["#1 Permanent"]
  })
}

test "a conflict is flagged on an open board, with every value, until it's settled" {
  play(() => {
    room = Room()
    room.post(room.gate_at("20"))
    room.post(room.gate_at("20.0"))
    tab = room.olu.open_tab("/")
    expect tab.count(css(".conflict")) == 0

    room.post(room.gate_at("40"))
    expect becomes_true(5s, () => tab.is_visible("Conflicting orders for Gate · Opening"))
    expect tab.texts(css(".conflict li")) == ["#3 says 40 %", "#2 says 20 %", "#1 says 20 %"]
    expect tab.texts(css(".in-conflict .value")) == ["40 %", "20 %", "20 %"]

    room.post(Proposal { cancels: [1, 2] })
    expect becomes_true(5s, () => tab.count(css(".conflict, .in-conflict")) == 0)
  })
}

test "a setting that's left with no order says why" {
  play(() => {
    room = Room()
    room.post(room.gate_at("20"))
    room.post(Proposal { suspends: [1] }, "The hoist is out of service.")
    expect room.olu.open_tab("/").texts(css(".suspension"))
      == ["#2 Until further notice: The hoist is out of service."]
  })
}
