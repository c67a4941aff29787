import random
import ./order { Directive, Meters, Order }
import ./sample_books { Small, draw_book, height, snapshot_at, snapshot_of }
import ./standing { book, gate, hour }

test "a risk says what it would take, and a present conflict isn't one" {
  expect find(snapshot_of([gate(1, "20"), gate(2, "40", until: 5)])) == []

  rising = snapshot_of([gate(1, "20"), gate(2, suspends: [1], until: 5), gate(3, "80", above: 212)])
  expect find(rising).map(it => (it.from, it.water)) == [(some(hour(5)), :rises_above(212))]

  falling = snapshot_of([gate(1, "20"), gate(2, suspends: [1], above: 199), gate(3, "80")])
  expect find(falling).map(it => (it.from, it.water)) == [(none, :falls_to(199))]
}

fn setting(order: Order, setting_id: Str) -> Order {
  Order { ..order, directive: order.directive.map(it => Directive { ..it, setting_id }) }
}

// Fourteen orders for three settings, which suspend across them. Every time is from hour 1 to 6.
fn draw_tangle(edit rng: random.Rng, has_starts: Bool) -> List<Order> {
  List.filled_by(14, i => {
    value = ["", "20", "40", "80"][rng.below(4)]
    suspends = List.filled_by(min(i, rng.below(3)), _ => 1 + rng.below(i))
    until = Small.of(rng.below(10)).map(it => it + 1)
    above = Small.of(rng.below(10)).map(it => height(it))
    from = if has_starts { Small.of(rng.below(10)).map(it => it + 1) } else { none }
    cancels =
      List.filled_by(if from is none { 0 } else { min(i, rng.below(2)) }, _ => 1 + rng.below(i))
    setting(gate(i + 1, value, suspends, cancels, until, above, from), "{rng.below(3)}")
  })
}

fn draw_present(edit rng: random.Rng, orders: [Order]) -> Snapshot {
  if rng.below(6) == 0 { return Snapshot.of(book(orders), none, hour(0)) }
  snapshot_of(orders, height(rng.below(6)))
}

fn names_all(wider: Conflict, conflict: Conflict) -> Bool {
  conflict.orders.all(order => wider.orders.any(it => it.number == order.number))
}

// Whether the time that it warns of has come, and the water has moved as far as it says.
fn is_reached(risk: Risk, at: Moment, level: Level) -> Bool {
  has_moved = match risk.water {
    :stays => true
    :rises_above(mark) => level > mark
    :falls_to(mark) => level <= mark
  }

  has_moved and (risk.from else at) <= at
}

test "no conflict comes sooner, or with a smaller move of the water, than was warned of" (
  seed: u32,
  has_starts: Bool,
) {
  var rng = random.new(seed)
  orders = draw_tangle(edit rng, has_starts)
  check_warned(orders, draw_present(edit rng, orders), from: 0, through: 7)
}

// A tangle has no order that's canceled at once or has already ended, and these books do.
test "no conflict comes unforeseen in a book with a history" (seed: u32, now: Small) {
  var rng = random.new(seed)
  orders = draw_book(edit rng)
  check_warned(orders, snapshot_at(orders, now), from: now, through: 15)
}

fn check_warned(orders: [Order], present: Snapshot, from: Int, through: Int) {
  warned = find(present)
  for at in from..=through {
    for centimeters in [0, 1, 100, 101, 200, 201, 300, 301, 400, 401, 500, 501] {
      level: Level = Meters.units(centimeters)
      for conflict in conflicts.find(book(orders, at, level)) {
        expect present.conflicts.any(it => names_all(it, conflict))
          or warned.any(it => names_all(it.conflict, conflict) and is_reached(it, hour(at), level))
      }
    }
  }
}

// A slow, plain model, which works out the whole book at each level and time that any order names.
// Only then does it leave any out, as NOTES.md says.
fn risks_by_trying_all(present: Snapshot) -> List<Risk> {
  var found = List<Risk>()
  var times: List<Moment?> = [none]
  named = present.orders().flat_map(it => [it.from, it.until].filter_map(at => at))
  times.append(named.filter(at => at > present.at).sorted().map(at => some(at)))
  for water in water_moves(present) {
    for from in times {
      entries = entries_at(present, from else present.at, water.level_from(present))
      for conflict in conflicts.find(entries) {
        risk = Risk { conflict, from, water }
        if not found.has(risk) { found.push(risk) }
      }
    }
  }

  found
    .filter(risk => not present.conflicts.any(it => names_all(it, risk.conflict)))
    .filter(risk => not found.any(other => other != risk and makes_needless(other, risk, present)))
}

fn makes_needless(other: Risk, risk: Risk, present: Snapshot) -> Bool {
  (lesser, greater) = (rise_for(other.water, present), rise_for(risk.water, present))
  names_all(other.conflict, risk.conflict)
    and (other.from else present.at) <= (risk.from else present.at)
    and (0 <= lesser <= greater or greater <= lesser <= 0)
}

// How many centimeters the water has to rise. With no reading, it starts below every mark.
fn rise_for(water: Water, present: Snapshot) -> Int {
  level = present.level()?.units else -1
  match water {
    :stays => 0
    :rises_above(mark) => mark.units + 1 - level
    :falls_to(mark) => mark.units - level
  }
}

test "the risks are those that trying everything finds, when orders suspend across settings" (
  seed: u32,
  has_starts: Bool,
) {
  var rng = random.new(seed)
  orders = draw_tangle(edit rng, has_starts)
  present = draw_present(edit rng, orders)
  expect find(present) == risks_by_trying_all(present)
}

// This runs at each key that's pressed in an order's form. A test's limit on work is the check.
test "looking ahead is quick with hundreds of open orders" {
  var orders = List<Order>()
  for i in 0..200 {
    everyday = orders.size + 1
    orders.push(setting(gate(everyday, "10"), "{i}"))
    flood = gate(everyday + 1, "80", suspends: [everyday], above: Meters(201 + i))
    orders.push(setting(flood, "{i}"))
    orders.push(setting(gate(everyday + 2, "40", suspends: [everyday], until: 1 + i), "{i}"))
  }

  expect find(snapshot_of(orders)).map(it => it.water)
    == List.filled_by(200, i => Water.rises_above(Meters(201 + i)))
}
