// Snapshots and drawn books, for the tests of looking ahead.
import random
import ./order { Level, Meters, Order }
import ./snapshot { Reading, Snapshot }
import ./standing { book, gate, hour }

pub type Small = Int where 0 <= it <= 5

pub fn height(meters: Small) -> Level { Meters(meters) }

pub fn snapshot_of(orders: [Order], level: Level = 200) -> Snapshot {
  reading = Reading { number: 1, level, logged: gate(1).posted }
  Snapshot.of(book(orders, level: level), reading, hour(0))
}

pub fn snapshot_at(orders: [Order], at: Int) -> Snapshot {
  Snapshot.of(
    book(orders, at, 3),
    Reading { number: 1, level: 3, logged: gate(1).posted },
    hour(at),
  )
}

// An order that could be posted at that hour, after these.
pub fn draw_order(edit rng: random.Rng, earlier: [Order], posted: Int) -> Order {
  open = book(earlier, posted).filter(it => it.status.is_open()).map(it => it.order.number)
  var suspends = List<Int>(), cancels = List<Int>()
  for number in open {
    match rng.below(6) {
      0 => suspends.push(number)
      1 => cancels.push(number)
      else => {}
    }
  }

  value = ["", "20", "40"][rng.below(3)]
  from = if rng.below(3) > 0 { some(posted + 1 + rng.below(4)) } else { none }
  order = gate(earlier.size + 1, value, suspends, cancels, from: from, posted: posted)
  if order.only_cancels() { return order }
  until = Small.of(rng.below(9)).map(it => hour((from else posted) + 1 + it))
  Order { ..order, until, above: Small.of(rng.below(18)).map(it => height(it)) }
}

// The hours are in no order, as if the clock were often set back.
pub fn draw_book(edit rng: random.Rng) -> List<Order> {
  var orders = List<Order>()
  for _ in 0..8 {
    posted = rng.below(5)
    orders.push(draw_order(edit rng, orders, posted))
  }

  orders
}
