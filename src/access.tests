import server/access_test { Customer }
import server/scenarios { anonymous }
import server/two_worlds
import ./account { signed_in }
import ./fixtures { Room, percent, widen_range }
import ./main { play }
import ./people { invited }
import ./equipment

// Everyone works on the same book, so this checks only what each role is refused. It finds each
// export by itself.
test "each role is refused whatever isn't listed for it" with scenarios {
  set_time_limit(5m)
  access_test.run(play, set_up_users, [:shared("/*")])
}

test "only a supervisor can tell what someone's email address is" with scenarios {
  set_time_limit(5m)
  two_worlds.run(play, worlds => {
    (admin, room) = (signed_in("admin"), Room())
    _ = worlds.secretly_either(
      owner: admin,
      outsiders: [copy room.olu, copy room.eve, anonymous()],
      () => admin.post_call(Server.people.invite("Ann", "ann@example.com", :operator)),
      () => admin.post_call(Server.people.invite("Ann", "amy@example.com", :operator)),
    )

    // The test can't make up arguments for these by itself.
    room.post(room.gate_at("20"))
    _ = room.acknowledge()
    widen_range(room.eve, room.gate)
  })
}

// What a role may use comes after `except`, so that a route that's added later is refused too.
const not_for_operators = """
  /_calls/people/* /_calls/equipment/* /_calls/orders/*
  except /_calls/equipment/list /_calls/orders/list /_calls/orders/file
  """

const not_for_engineers = """
  /_calls/people/* /_calls/levels/* /_calls/briefings/*
  except /_calls/levels/list /_calls/levels/recent /_calls/briefings/backlog /_calls/briefings/file
  """

fn set_up_users(name: Str) -> Customer {
  ((operator, _), (engineer, _)) = (invited(name), invited("engineer-{name}", :engineer))
  ((leaver, leaver_id), admin) = (invited("left-{name}", :supervisor), signed_in("admin"))
  admin.send(Server.people.set_disabled(leaver_id, true))
  widen_range(engineer, engineer.send(Server.equipment.add("Gate {name}", "Opening", percent())))
  Customer {
    people: [copy engineer, copy operator],
    staff: [admin],
    staff_only: ["/_calls/people/*"],
    refused: [
      (operator, not_for_operators),
      (engineer, not_for_engineers),
      (
        leaver,
        "/_calls/* except /_calls/account/sign_in /_calls/reset/* /_calls/session /_calls/sign_out",
      ),
    ],
  }
}
