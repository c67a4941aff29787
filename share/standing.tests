import ./order { Directive, Signature }

pub fn hour(count: Int) -> Moment { Moment.epoch() + 1h * count }

// An order that gives the gate a value, or with "", one that only acts on others.
pub fn gate(
  number: Int,
  value: Str = "",
  suspends: [Int] = [],
  cancels: [Int] = [],
  until: Int? = none,
  above: Level? = none,
  from: Int? = none,
  posted: Int = 0,
) -> Order {
  directive = Directive { setting_id: "gate", equipment: "Gate", name: "Opening", value }
  Order {
    number,
    directive: if value.is_empty() { none } else { directive },
    suspends,
    cancels,
    from: from.map(hour),
    until: until.map(hour),
    above,
    wording: "Because.",
    posted: Signature { user_id: "eve", name: "Eve", at: hour(posted) },
  }
}

// Works out orders that are listed oldest first, which is easier to read.
pub fn book(orders: [Order], at: Int = 0, level: Level? = none) -> List<Entry> {
  work_out(orders.reversed(), Conditions { at: hour(at), level })
}

fn statuses(orders: [Order], at: Int = 0, level: Level? = none) -> List<Status> {
  book(orders, at, level).reversed().map(entry => entry.status)
}

test "a temporary order has expired at the very moment that it names" {
  expect statuses([gate(1, "20", until: 5)], at: 4) == [:in_force]
  expect statuses([gate(1, "20", until: 5)], at: 5) == [:expired]
}

test "a conditional order needs the water to be known, and strictly above its level" {
  flood = [gate(1, "80", above: 212.5)]
  expect statuses(flood) == [:on_standby]
  expect statuses(flood, level: 212.5) == [:on_standby]
  expect statuses(flood, level: 212.51) == [:in_force]
}

test "an order returns when its suspension expires, is canceled or is itself suspended" {
  (original, suspension) = (gate(1, "20"), gate(2, suspends: [1], until: 5))
  expect statuses([original, suspension]) == [:suspended, :in_force]
  expect statuses([original, suspension], at: 5) == [:in_force, :expired]
  expect statuses([original, suspension, gate(3, cancels: [2])])
    == [:in_force, :canceled, :carried_out]
  expect statuses([original, suspension, gate(3, suspends: [2])])
    == [:in_force, :suspended, :in_force]
}

test "an order doesn't return if it was canceled or has expired meanwhile" {
  suspension = gate(2, suspends: [1], until: 5)
  expect statuses([gate(1, "20"), suspension, gate(3, cancels: [1])], at: 6)[0] == :canceled
  expect statuses([gate(1, "20", until: 3), suspension], at: each(4, 6))[0] == :expired
}

test "an order waits for the last of two suspensions" {
  orders = [gate(1, "20"), gate(2, suspends: [1], until: 9), gate(3, suspends: [1], until: 5)]
  expect book(orders)[2].by == [3, 2] and book(orders, at: 5)[2].by == [2]
  expect statuses(orders, at: 5)[0] == :suspended and statuses(orders, at: 9)[0] == :in_force
}

test "a conditional order suspends another only while the water is high" {
  orders = [gate(1, "20"), gate(2, "80", suspends: [1], above: 212.5)]
  expect statuses(orders, level: 212) == [:in_force, :on_standby]
  expect statuses(orders, level: 213) == [:suspended, :in_force]
}

test "a cancellation outlasts the order that made it" {
  (original, replacement) = (gate(1, "20"), gate(2, "40", cancels: [1], until: 5, above: 300))
  expect statuses([original, replacement], at: each(0, 5))[0] == :canceled
  expect statuses([original, replacement, gate(3, cancels: [2])])[0] == :canceled
}

test "until its start, an order is Scheduled whatever the water or a suspension, and suspends nothing" {
  orders = [gate(1, "20"), gate(2, "80", suspends: [1], above: 212.5, from: 5)]
  expect statuses(orders, at: 4, level: each(212, 213)) == [:in_force, :scheduled]
  expect statuses(orders[..] + [gate(3, suspends: [2])], at: 4)
    == [:in_force, :scheduled, :in_force]
  expect statuses(orders, at: 5, level: 213) == [:suspended, :in_force]
  expect statuses(orders, at: 5, level: 212) == [:in_force, :on_standby]
}
