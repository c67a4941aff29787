import tasks
import server/scenarios { TestClient, kill, wait }
import ../share/proposal { Proposal }
import ./account { signed_in }
import ./fixtures { Room, after }
import ./main { play }
import ./people { invited }
import ./orders

with scenarios

fn briefing_of(reader: TestClient, id: Str) -> Briefing {
  reader.send(Server.briefings.file(id)).briefing
}

fn changed_orders(briefing: Briefing) -> List<Int> {
  briefing.changes.map(change => change.entry.order.number)
}

test "an acknowledgment keeps what was read, and what was missed comes next time" {
  play(() => {
    room = Room()
    room.post(Proposal { ..room.gate_at("20"), until: after(30m) })
    id = room.olu.send(Server.briefings.start())
    as_read = briefing_of(room.olu, id)

    // While Olu reads, an order is posted, the level is logged and the first order expires.
    room.post(room.pump_at("Off"))
    room.log(213)
    wait(30m)
    room.olu.send(Server.briefings.acknowledge(id))
    room.post(room.gate_at("60"))
    kill()
    scenarios.start([])

    expect briefing_of(room.olu, id) == as_read and changed_orders(as_read) == [1]
    next = briefing_of(room.olu, room.olu.send(Server.briefings.start()))
    expect changed_orders(next) == [3, 2, 1] and next.since == as_read.snapshot.at
  })
}

test "a posting that races an acknowledgment never gets into it, whatever fails" {
  set_time_limit(3m)
  play(() => {
    room = Room()
    room.post(room.gate_at("20"))
    id = room.olu.send(Server.briefings.start())
    as_read = briefing_of(room.olu, id)
    canceling = Server.orders.post(calls.Seen.of(1), Proposal { cancels: [1] }, "No longer needed.")
    _ = simulate(() => tasks.map_index(2, i => if i == 0 {
      room.eve.post_call(canceling)
    } else {
      room.olu.post_call(Server.briefings.acknowledge(id))
    }))

    room.olu.send(Server.briefings.acknowledge(id))
    expect briefing_of(room.eve, id) == as_read
  })
}

test "each operator has a backlog of their own, which only acknowledging clears" {
  play(() => {
    (room, (pat, _)) = (Room(), invited("pat"))
    room.post(room.gate_at("20"))
    _ = room.acknowledge()
    room.post(room.pump_at("Off"))
    _ = pat.send(Server.briefings.start())
    expect pat.send(Server.briefings.backlog()).change_count == 2
    expect room.olu.send(Server.briefings.backlog()).change_count == 1
    _ = room.acknowledge()
    expect room.olu.send(Server.briefings.backlog()).change_count == 0
  })
}

test "a briefing that has been replaced can't be acknowledged, and nor can someone else's" {
  play(() => {
    room = Room()
    (older, newer) =
      (room.olu.send(Server.briefings.start()), room.olu.send(Server.briefings.start()))
    expect room.olu.send(Server.briefings.acknowledge(older)) fails e
      and e.message.contains("a newer one")
    expect signed_in("admin").send(Server.briefings.acknowledge(newer)) fails e
      and e.kind is :not_found
    expect room.eve.send(Server.briefings.start()) fails e and e.kind is :forbidden
    expect room.olu.send(Server.briefings.backlog()).acknowledged_at is none
  })
}

test "an engineer can read an operator's acknowledgment, but another operator can't" {
  play(() => {
    (room, (pat, _)) = (Room(), invited("pat"))
    id = room.acknowledge()
    expect room.eve.send(Server.briefings.file(id)).stage is :acknowledged(signed)
      and signed.name == "olu"
    expect pat.send(Server.briefings.file(id)) fails e and e.kind is :not_found
  })
}
