// What the server accepts as an order. order_form.tests has the forms that post one.
import tasks
import server/scenarios { kill, start, wait }
import ./fixtures { Room, after }
import ./main { play }
import ./people { invited }

with scenarios

fn refusal(room: Room, proposal: Proposal) -> Text {
  room.post(proposal) catch e { return e.message }
  "It was posted."
}

test "a suspension that runs out while the server is down has ended when it's back" {
  play(() => {
    room = Room()
    room.post(room.gate_at("20"))
    room.post(Proposal { suspends: [1], until: after(2h) })
    expect room.statuses() == [:suspended, :in_force]
    kill()
    wait(2h)
    start([])
    expect room.statuses() == [:in_force, :expired]
  })
}

test "each mistake in an order is explained, and posts nothing" {
  play(() => {
    room = Room()
    room.post(room.gate_at("20"))
    expect refusal(room, room.gate_at("400")) == "This setting takes 0 to 100 %."
    expect refusal(room, Proposal { setting_id: "gone" }).contains("no longer on the list")
    expect refusal(room, Proposal { suspends: [1], until: after(-1h) }).contains("already passed")
    expect refusal(room, Proposal {}).contains("has to give a setting")
    expect refusal(room, Proposal { cancels: [1], above: 212 }).contains("is for good")
    expect refusal(room, Proposal { cancels: [1], until: after(1h) }).contains("is for good")
    expect refusal(room, Proposal { suspends: [2] }) == "There's no order #2."
    expect refusal(room, Proposal { suspends: [1], cancels: [1] }) == "Order #1 is named twice."
    expect room.statuses() == [:in_force]
  })
}

test "an order that has ended can't be suspended or canceled" {
  play(() => {
    room = Room()
    room.post(Proposal { ..room.gate_at("20"), until: after(10m) })
    room.post(room.pump_at("Off"))
    room.post(Proposal { cancels: [2] })
    wait(10m)
    expect refusal(room, Proposal { cancels: [1] }) == "Order #1 has already expired."
    expect refusal(room, Proposal { suspends: [2] }) == "Order #2 has already been canceled."
    expect refusal(room, Proposal { cancels: [3] }).contains("can't be undone")
  })
}

test "of two engineers who post at once, one is told of the other" {
  play(() => {
    room = Room()
    (engineers, seen) = ([copy room.eve, invited("ed", :engineer).0], room.seen())
    simulate(only: [], () => {
      replies = tasks.map_index(
        2,
        i => engineers[i].post_call(Server.orders.post(seen, room.gate_at("{i}"), "Why not.")),
      )
      expect replies.count(reply => reply.contains("Another order has just been posted")) == 1
      expect room.statuses() == [:in_force]
    })
  })
}

test "an order is posted once, even if the server crashes or its disk fails" {
  play(() => {
    room = Room()
    (eve, posting) = (
      room.eve.with_header("idempotency-key", "first"),
      Server.orders.post(room.seen(), room.gate_at("20"), "Spring flow."),
    )
    _ = simulate(() => eve.post_call(posting))
    expect eve.send(posting) == 1 and room.statuses() == [:in_force]
  })
}
