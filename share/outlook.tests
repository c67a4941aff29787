import random
import ./sample_books { Small, draw_book, height, snapshot_at, snapshot_of }
import ./standing { book, gate, hour }

test "each milestone has only what changes at that time" {
  present = snapshot_of([
    gate(1, "20", until: 9),
    gate(2, suspends: [1], until: 5),
    gate(3, "20", until: 5),
  ])
  [first, second] = milestones(present, 5) else panic("there are two deadlines")
  expect first.at == hour(5)
    and first.changes.map(it => it.entry.status) == [:expired, :expired, :in_force]
  expect second.at == hour(9) and second.changes.map(it => it.entry.order.number) == [1]
  expect milestones(present, 1).size == 1
}

test "looking ahead agrees with the whole book, at any later time and level" (
  seed: u32,
  now: Small,
  level: Small,
) {
  var rng = random.new(seed)
  drawn = draw_book(edit rng)
  orders = drawn[..rng.below(drawn.size + 1)]
  for at in now..20 {
    foreseen = entries_at(snapshot_at(orders, now), hour(at), height(level))
    expect foreseen.filter(it => it.status.is_open())
      == book(orders, at, height(level)).filter(it => it.status.is_open())
  }
}

test "the milestones are just what the whole book does, hour by hour" (seed: u32, now: Small) {
  var rng = random.new(seed)
  orders = draw_book(edit rng)
  var expected = List<Milestone>()
  for at in now + 1..20 {
    (before, after) = (snapshot_at(orders, at - 1), book(orders, at, 3))
    begun = conflicts.find(after).filter(
      conflict => not before.conflicts.any(it => conflict.orders.all(order => it.orders.has(order)))
    )

    milestone = Milestone { at: hour(at), changes: changes.since(before, after), conflicts: begun }
    expect milestone_at(snapshot_at(orders, now), hour(at)) == milestone
    if not milestone.changes.is_empty() { expected.push(milestone) }
  }

  expect milestones(snapshot_at(orders, now), 99) == expected
}
