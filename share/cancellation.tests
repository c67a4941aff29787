import ./standing { Status, book, gate }

// The status of #1, and the orders that it names.
fn first_order(orders: [Order], at: Int) -> (Status, List<Int>) {
  entry = book(orders, at).last() else panic("there's a first order")
  (entry.status, entry.by)
}

test "an order cancels at its start, even if it's then suspended or on standby" {
  orders = each(
    [gate(1, "20"), gate(2, "40", cancels: [1], from: 5), gate(3, suspends: [2])],
    [gate(1, "20"), gate(2, "40", cancels: [1], above: 300, from: 5), gate(3, "20")],
  )
  expect first_order(orders, at: 4) == (:in_force, [])
  expect first_order(orders, at: 5) == (:canceled, [2])
}

test "an order that has ended by the start, or expires just then, stays as it ended" {
  waiting = gate(2, cancels: [1], from: 5)
  expect first_order([gate(1, "20", until: each(4, 5)), waiting], at: 9) == (:expired, [])
  expect first_order([gate(1, "20", until: 6), waiting], at: 9) == (:canceled, [2])
  sooner = gate(3, cancels: [1], from: each(none, some(4)))
  expect first_order([gate(1, "20"), waiting, sooner], at: 9) == (:canceled, [3])
}

test "of two waiting cancellations the sooner counts, and both do if they tie" {
  orders = [gate(1, "20"), gate(2, cancels: [1], from: 5)]
  expect first_order(orders[..] + [gate(3, cancels: [1], from: 6)], at: 9) == (:canceled, [2])
  expect first_order(orders[..] + [gate(3, cancels: [1], from: 5)], at: 9) == (:canceled, [3, 2])

  // With the sooner one called off, the other takes its place.
  postponed = orders[..] + [gate(3, cancels: [1], from: 6), gate(4, cancels: [2])]
  expect first_order(postponed, at: 5) == (:in_force, [])
  expect first_order(postponed, at: 6) == (:canceled, [3])
}

test "a Scheduled order is canceled at once and for good, but one that has just started waits" {
  original = gate(1, "20", from: 3)
  in_time = [original, gate(2, cancels: [1], from: 5, posted: 2), gate(3, cancels: [2], posted: 2)]
  expect first_order(in_time, at: each(0, 2, 3, 9)) == (:canceled, [2])

  too_late = [original, gate(2, cancels: [1], from: 5, posted: 3)]
  expect first_order(too_late, at: 3) == (:in_force, [])
  expect first_order(too_late, at: 2) == (:scheduled, [])
}

test "canceling an order spares its targets only until it has started" {
  orders = [gate(1, "20"), gate(2, "40", cancels: [1], from: 5)]
  expect first_order(orders[..] + [gate(3, cancels: [2], posted: 4)], at: 9) == (:in_force, [])
  expect first_order(orders[..] + [gate(3, cancels: [2], posted: 5)], at: 5) == (:canceled, [2])
}
