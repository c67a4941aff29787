import random
import ./order { Directive, Meters, Order }
import ./snapshot { Reading }
import ./standing { book, gate, hour }

fn snapshot_of(orders: [Order], level: Level = 200) -> Snapshot {
  reading = Reading { number: 1, level, logged: gate(1).posted }
  Snapshot.of(book(orders, level: level), reading, hour(0))
}

test "each milestone has only what changes at that time" {
  present = snapshot_of([
    gate(1, "20", until: 9),
    gate(2, suspends: [1], until: 5),
    gate(3, "20", until: 5),
  ])
  [first, second] = milestones(present, 5) else panic("there are two deadlines")
  expect first.at == hour(5)
    and first.changes.map(it => it.entry.status) == [:expired, :expired, :in_force]
  expect second.at == hour(9) and second.changes.map(it => it.entry.order.number) == [1]
  expect milestones(present, 1).size == 1
}

test "a risk says what it would take, and a present conflict isn't one" {
  expect risks(snapshot_of([gate(1, "20"), gate(2, "40", until: 5)])) == []

  rising = snapshot_of([gate(1, "20"), gate(2, suspends: [1], until: 5), gate(3, "80", above: 212)])
  expect risks(rising).map(it => (it.from, it.water)) == [(some(hour(5)), :rises_above(212))]

  falling = snapshot_of([gate(1, "20"), gate(2, suspends: [1], above: 199), gate(3, "80")])
  expect risks(falling).map(it => (it.from, it.water)) == [(none, :falls_to(199))]
}

type Small = Int where 0 <= it <= 5

// The makings of a generated order. Its targets are counted back from it.
data Sketch { value: Small?, suspends: Small?, cancels: Small?, until: Small?, above: Small? }

fn drawn(sketches: [Sketch]) -> List<Order> {
  List.filled_by(min(sketches.size, 8), i => {
    sketch = sketches[i]
    value = sketch.value.map(it => "{it}") else ""
    gate(
      i + 1,
      value,
      target(i, sketch.suspends),
      target(i, sketch.cancels),
      sketch.until.map(it => Int(it)),
      sketch.above.map(it => height(it)),
    )
  })
}

fn target(last: Int, back: Small?) -> List<Int> {
  if back is some(steps) and steps < last { [last - steps] } else { [] }
}

fn height(meters: Small) -> Level { Meters(meters) }

test "looking ahead agrees with the whole book, and no conflict comes unforeseen" (
  sketches: List<Sketch>,
  level: Small,
  later: Small,
  later_level: Small,
) {
  present = snapshot_of(drawn(sketches), height(level))
  actual = book(drawn(sketches), later, height(later_level))
  foreseen = entries_at(present, hour(later), height(later_level))
  expect foreseen.filter(it => it.status.is_open()) == actual.filter(it => it.status.is_open())

  warned = present.conflicts + risks(present).map(risk => risk.conflict)
  for conflict in conflicts.find(actual) {
    expect warned.any(it => conflict.orders.all(order => it.orders.has(order)))
  }
}

// An order that could be posted at that hour, after these.
fn draw_order(edit rng: random.Rng, earlier: [Order], posted: Int) -> Order {
  open = book(earlier, posted).filter(it => it.status.is_open()).map(it => it.order.number)
  var suspends = List<Int>(), cancels = List<Int>()
  for number in open {
    match rng.below(6) {
      0 => suspends.push(number)
      1 => cancels.push(number)
      else => {}
    }
  }

  value = ["", "20", "40"][rng.below(3)]
  from = if rng.below(3) > 0 { some(posted + 1 + rng.below(4)) } else { none }
  order = gate(earlier.size + 1, value, suspends, cancels, from: from, posted: posted)
  if order.only_cancels() { return order }
  until = Small.of(rng.below(9)).map(it => hour((from else posted) + 1 + it))
  Order { ..order, until, above: Small.of(rng.below(18)).map(it => height(it)) }
}

// The hours are in no order, as if the clock were often set back.
fn draw_book(edit rng: random.Rng) -> List<Order> {
  var orders = List<Order>()
  for _ in 0..8 {
    posted = rng.below(5)
    orders.push(draw_order(edit rng, orders, posted))
  }

  orders
}

fn snapshot_at(orders: [Order], at: Int) -> Snapshot {
  Snapshot.of(
    book(orders, at, 3),
    Reading { number: 1, level: 3, logged: gate(1).posted },
    hour(at),
  )
}

test "the milestones are just what the whole book does, hour by hour" (seed: u32, now: Small) {
  var rng = random.new(seed)
  orders = draw_book(edit rng)
  var expected = List<Milestone>()
  for at in now + 1..20 {
    (before, after) = (snapshot_at(orders, at - 1), book(orders, at, 3))
    begun = conflicts.find(after).filter(
      conflict => not before.conflicts.any(it => conflict.orders.all(order => it.orders.has(order)))
    )

    milestone = Milestone { at: hour(at), changes: changes.since(before, after), conflicts: begun }
    expect milestone_at(snapshot_at(orders, now), hour(at)) == milestone
    if not milestone.changes.is_empty() { expected.push(milestone) }
  }

  expect milestones(snapshot_at(orders, now), 99) == expected
}

test "a preview agrees with the whole book once the order is in it" (seed: u32, now: Small) {
  var rng = random.new(seed)
  orders = draw_book(edit rng)
  (present, order) = (snapshot_at(orders, now), draw_order(edit rng, orders, now))
  previewed = Snapshot.of(entries_with(present, order), present.reading, present.at)
  expect previewed == snapshot_at(orders + [order], now)
}

fn setting(order: Order, setting_id: Str) -> Order {
  Order { ..order, directive: order.directive.map(it => Directive { ..it, setting_id }) }
}

// Fourteen orders for three settings, which suspend across them. Every time is from hour 1 to 6.
fn draw_tangle(edit rng: random.Rng, has_starts: Bool) -> List<Order> {
  List.filled_by(14, i => {
    value = ["", "20", "40", "80"][rng.below(4)]
    suspends = List.filled_by(min(i, rng.below(3)), _ => 1 + rng.below(i))
    until = Small.of(rng.below(10)).map(it => it + 1)
    above = Small.of(rng.below(10)).map(it => height(it))
    from = if has_starts { Small.of(rng.below(10)).map(it => it + 1) } else { none }
    cancels =
      List.filled_by(if from is none { 0 } else { min(i, rng.below(2)) }, _ => 1 + rng.below(i))
    setting(gate(i + 1, value, suspends, cancels, until, above, from), "{rng.below(3)}")
  })
}

fn draw_present(edit rng: random.Rng, orders: [Order]) -> Snapshot {
  if rng.below(6) == 0 { return Snapshot.of(book(orders), none, hour(0)) }
  snapshot_of(orders, height(rng.below(6)))
}

fn names_all(wider: Conflict, conflict: Conflict) -> Bool {
  conflict.orders.all(order => wider.orders.any(it => it.number == order.number))
}

// Whether the time that it warns of has come, and the water has moved as far as it says.
fn is_reached(risk: Risk, at: Moment, level: Level) -> Bool {
  has_moved = match risk.water {
    :stays => true
    :rises_above(mark) => level > mark
    :falls_to(mark) => level <= mark
  }

  has_moved and (risk.from else at) <= at
}

test "no conflict comes sooner, or with a smaller move of the water, than was warned of" (
  seed: u32,
  has_starts: Bool,
) {
  var rng = random.new(seed)
  orders = draw_tangle(edit rng, has_starts)
  present = draw_present(edit rng, orders)
  warned = risks(present)
  for at in 0..=7 {
    for centimeters in [0, 1, 100, 101, 200, 201, 300, 301, 400, 401, 500, 501] {
      level: Level = Meters.units(centimeters)
      for conflict in conflicts.find(book(orders, at, level)) {
        expect present.conflicts.any(it => names_all(it, conflict))
          or warned.any(it => names_all(it.conflict, conflict) and is_reached(it, hour(at), level))
      }
    }
  }
}

// A slow, plain model, which works out the whole book at each level and time that any order names.
// Only then does it leave any out, as NOTES.md says.
fn risks_by_trying_all(present: Snapshot) -> List<Risk> {
  var found = List<Risk>()
  var times: List<Moment?> = [none]
  named = present.orders().flat_map(it => [it.from, it.until].filter_map(at => at))
  times.append(named.filter(at => at > present.at).sorted().map(at => some(at)))
  for water in water_moves(present) {
    for from in times {
      entries = entries_at(present, from else present.at, water.level_from(present))
      for conflict in conflicts.find(entries) {
        risk = Risk { conflict, from, water }
        if not found.has(risk) { found.push(risk) }
      }
    }
  }

  found
    .filter(risk => not present.conflicts.any(it => names_all(it, risk.conflict)))
    .filter(risk => not found.any(other => other != risk and makes_needless(other, risk, present)))
}

fn makes_needless(other: Risk, risk: Risk, present: Snapshot) -> Bool {
  (lesser, greater) = (rise_for(other.water, present), rise_for(risk.water, present))
  names_all(other.conflict, risk.conflict)
    and (other.from else present.at) <= (risk.from else present.at)
    and (0 <= lesser <= greater or greater <= lesser <= 0)
}

// How many centimeters the water has to rise. With no reading, it starts below every mark.
fn rise_for(water: Water, present: Snapshot) -> Int {
  level = present.level()?.units else -1
  match water {
    :stays => 0
    :rises_above(mark) => mark.units + 1 - level
    :falls_to(mark) => mark.units - level
  }
}

test "the risks are those that trying everything finds, when orders suspend across settings" (
  seed: u32,
  has_starts: Bool,
) {
  var rng = random.new(seed)
  orders = draw_tangle(edit rng, has_starts)
  present = draw_present(edit rng, orders)
  expect risks(present) == risks_by_trying_all(present)
}

// This runs at each key that's pressed in an order's form. A test's limit on work is the check.
test "looking ahead is quick with hundreds of open orders" {
  var orders = List<Order>()
  for i in 0..200 {
    everyday = orders.size + 1
    orders.push(setting(gate(everyday, "10"), "{i}"))
    flood = gate(everyday + 1, "80", suspends: [everyday], above: Meters(201 + i))
    orders.push(setting(flood, "{i}"))
    orders.push(setting(gate(everyday + 2, "40", suspends: [everyday], until: 1 + i), "{i}"))
  }

  expect risks(snapshot_of(orders)).map(it => it.water)
    == List.filled_by(200, i => Water.rises_above(Meters(201 + i)))
}
