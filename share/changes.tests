import ./standing { book, gate, hour }

fn listed(before: List<Entry>?, after: [Entry]) -> List<(Int, ChangeKind)> {
  seen = before.map(entries => Snapshot.of(entries, none, hour(0)))
  since(seen, after).map(change => (change.entry.order.number, change.kind()))
}

test "a newcomer gets the open orders, and none of the history" {
  orders = [gate(1, "20"), gate(2, "40", cancels: [1]), gate(3, "80", above: 212)]
  expect listed(none, book(orders)) == [(3, :other), (2, :into_force)]
  expect listed(book(orders), book(orders, at: 99)) == []
}

test "the clock and the water change orders without anyone posting" {
  orders = [gate(1, "20"), gate(2, suspends: [1], until: 5), gate(3, "20", above: 212)]
  expect listed(book(orders), book(orders, at: 5)) == [(2, :out_of_force), (1, :into_force)]
  expect listed(book(orders, level: 213), book(orders, level: 211)) == [(3, :out_of_force)]
}

test "an order that came and went is reported once" {
  orders = [gate(1, "20"), gate(2, "40", suspends: [1], until: 5)]
  expect listed(book(orders[..1]), book(orders, at: 6)) == [(2, :came_and_went)]
  expect listed(book(orders, at: 6), book(orders, at: 7)) == []
}

test "an order that's canceled while it's suspended is reported, since it won't be back" {
  orders = [gate(1, "20"), gate(2, suspends: [1]), gate(3, cancels: [1])]
  expect listed(book(orders[..2]), book(orders)) == [(3, :other), (1, :other)]
}

test "an order that ends while it's waiting is reported with the status that was seen" {
  waiting = [gate(1, "20", until: 3), gate(2, suspends: [1]), gate(3, "80", until: 3, above: 212)]
  seen = Snapshot.of(book(waiting), none, hour(0))
  expired = since(seen, book(waiting, at: 3)).map(it => (it.was, it.entry.status))
  expect expired == [(some(:on_standby), :expired), (some(:suspended), :expired)]
}
