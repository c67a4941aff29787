import server/scenarios
import ../share/proposal { Proposal }
import ./fixtures { Room }
import ./main { play }

with scenarios

test "the newest reading that isn't struck out decides a conditional order" {
  play(() => {
    room = Room()
    room.post(Proposal { ..room.gate_at("80"), above: 212.5 })
    room.log(212.4)
    expect room.present().entries[0].status is :on_standby
    room.log(221.4)
    expect room.present().entries[0].status is :in_force

    room.olu.send(Server.levels.strike_out(2))
    expect room.present().entries[0].status is :on_standby
    expect room.present().reading?.number == 1
    expect room.olu.send(Server.levels.strike_out(2)) fails e
      and e.message == "olu has already struck that reading out."
  })
}

test "an engineer can't log a level or strike one out" {
  play(() => {
    room = Room()
    room.log(212.4)
    expect room.eve.send(Server.levels.log(213)) fails e and e.kind is :forbidden
    expect room.eve.send(Server.levels.strike_out(1)) fails e and e.kind is :forbidden
  })
}

test "each page of the log starts where the last one ended" {
  play(() => {
    room = Room()
    for _ in 0..12 { room.log(212.4) }
    pages = [1, 2, 3].map(
      page => room.eve.send(Server.levels.list(Query { page, page_size: 10 })).rows
        .map(it => it.number)
    )
    expect pages[0] == [12, 11, 10, 9, 8, 7, 6, 5, 4, 3] and pages[1] == [2, 1] and pages[2] == []
  })
}
