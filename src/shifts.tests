import test_tabs { css }
import server/scenarios { anonymous, move_clock }
import server/two_worlds
import ../share/proposal { Proposal }
import ./account { signed_in }
import ./briefings
import ./browsing { column }
import ./fixtures { Room, after, planning_room, widen_range }
import ./main { play }
import ./people { invited }

with scenarios

test "an engineer sees how far behind each operator is, and who has read an order" with test_tabs {
  play(() => {
    (room, _, (_, leaver_id)) = (Room(), invited("pat"), invited("quinn"))
    signed_in("admin").send(Server.people.set_disabled(leaver_id, true))
    room.post(room.gate_at("20"))
    _ = room.acknowledge()
    room.post(room.gate_at("40"))
    room.post(room.pump_at("Off"))
    _ = room.acknowledge()
    room.post(room.pump_at("Off"))

    tab = room.eve.open_tab("/shifts")
    expect tab.texts(css(".crew b, .crew .status"))
      == ["olu", "1 change to read", "pat", "Nothing acknowledged yet"]
    expect column(tab, 3) == ["2", "1"]
      and column(tab, 4) == ["3", "1"]
      and column(tab, 5) == ["1", "0"]
    tab.visit("/orders/3")
    expect tab.texts(css(".readers .status")) == ["Acknowledged by olu", "Still to be read by pat"]
    tab.visit("/orders/4")
    expect tab.texts(css(".readers .status")) == ["Still to be read by olu and pat"]
  })
}

test "a supervisor joins the crew by acknowledging a briefing" with test_tabs {
  play(() => {
    (room, sam) = (planning_room(), signed_in("admin"))
    crew = css(".crew b, .crew .status")
    tab = room.eve.open_tab("/shifts")
    expect tab.texts(crew) == ["olu", "Nothing acknowledged yet"]
    sam.send(Server.briefings.acknowledge(sam.send(Server.briefings.start())))
    tab.reload()
    expect tab.texts(crew) == ["Sam", "Up to date", "olu", "Nothing acknowledged yet"]
    tab.visit("/orders/1")
    expect tab.texts(css(".readers .status")) == ["Acknowledged by Sam", "Still to be read by olu"]
  })
}

test "nobody is said to have acknowledged an order that wasn't in their briefing" with test_tabs {
  play(() => {
    room = Room()
    room.post(Proposal { ..room.gate_at("20"), until: after(1h) })
    move_clock(2h)
    _ = room.acknowledge()
    move_clock(-2h)
    expect room.eve.open_tab("/orders/1").texts(css(".readers .status"))
      == ["Still to be read by olu"]
  })
}

test "an operator's record has only their own acknowledgments" {
  play(() => {
    (room, (pat, _)) = (Room(), invited("pat"))
    own = room.acknowledge()
    pat.send(Server.briefings.acknowledge(pat.send(Server.briefings.start())))
    page = room.olu.send(Server.shifts.history(Query {}))
    expect page.total == 1 and page.rows[0].id == own
    expect room.olu.send(Server.shifts.crew()).is_empty()
  })
}

test "an operator can't tell whether another has started a briefing" {
  set_time_limit(5m)
  two_worlds.run(play, worlds => {
    (room, (pat, _)) = (Room(), invited("pat"))
    room.post(room.gate_at("20"))
    widen_range(room.eve, room.gate)
    _ = room.acknowledge()
    _ = worlds.secretly(
      owner: room.olu,
      outsiders: [pat, anonymous()],
      () => room.olu.post_call(Server.briefings.start()),
    )
  })
}

test "an operator can't tell whether another has acknowledged" {
  set_time_limit(5m)
  two_worlds.run(play, worlds => {
    (room, (pat, _)) = (Room(), invited("pat"))
    room.post(room.gate_at("20"))
    widen_range(room.eve, room.gate)
    id = room.olu.send(Server.briefings.start())
    _ = worlds.secretly(
      owner: room.olu,
      outsiders: [pat, anonymous()],
      () => room.olu.post_call(Server.briefings.acknowledge(id)),
    )
  })
}
