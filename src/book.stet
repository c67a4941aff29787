// The saved orders, as they stand at a moment. Nothing here is stored, so an order expires on time
// even if the server was down.
import server/backend { Now, User }
import ../share/cancellation { are_cancellations_of }
import ../share/order { Order }
import ../share/snapshot { Reading, Snapshot }
import ../share/standing { Conditions, Entry, follows_rules, is_newest_first, names_its_causes }
import ./state { State }

export query present(_user: User, db: State, now: Now) -> Snapshot {
  claim succeeds and result.shows(entries(db, now))
  claim succeeds and result.reading == latest_reading(db) and result.at == now

  Snapshot.of(entries(db, now), latest_reading(db), now)
}

pub fn entries(db: State, now: Moment) -> List<Entry> {
  // It's the whole book, newest first.
  claim result.size == db.orders.size()
  claim every number: Int {
    if db.orders.row(number) is some(order) {
      any entry in result { entry.order == under_last_name(db, order) }
    }
  }

  claim every i in 0..result.size {
    result[i].order == under_last_name(db, db.orders.entries()[result.size - 1 - i].1)
  }

  claim if db.is_valid() {
    is_newest_first(result)
      and (every entry in result {
        db.orders.row(entry.order.number) is some(order)
          and entry.order == under_last_name(db, order)
      })
  }

  claim every i in 0..result.size {
    follows_rules(result[i], result[..i], Conditions { at: now, level: latest_reading(db)?.level })
      and names_its_causes(result[i], result[..i])
      and are_cancellations_of(result[i].cancellations, result.map(entry => entry.order), i)
  }

  conditions = Conditions { at: now, level: latest_reading(db)?.level }
  var orders = List<Order>()
  for order in take saved_orders(db) { orders.push(under_last_name(db, order)) }
  standing.work_out(orders, conditions)
}

// A saved order is never edited, so it has the names that it was posted under.
pub fn under_last_name(db: State, take order: Order) -> Order {
  claim result.is_alike(old order)
  claim if result.directive is some(given) and db.last_names.row(given.setting_id) is some(last) {
    given.equipment == last.equipment and given.name == last.name
  } else {
    result == old order
  }

  if edit order.directive is some(given) and db.last_names.get(given.setting_id) is some(last) {
    (given.equipment, given.name) = (last.equipment, last.name)
  }

  order
}

fn saved_orders(db: State) -> List<Order> {
  claim result.size == db.orders.size()
  claim every number: Int {
    if db.orders.row(number) is some(order) { result.has(order) }
  }

  claim if db.is_valid() {
    every i in 0..result.size { db.orders.row(result[i].number) == result[i] }
  }

  claim if db.is_valid() {
    every i in 0..result.size {
      every j in 0..i { result[i].number < result[j].number }
    }
  }

  // A proof wouldn't know the order of the values if the walk itself were reversed.
  var orders = db.orders.all().values()
  spec rows = db.orders.entries()
  prove every i in 0..orders.size { db.orders.row(rows[i].0) == orders[i] }
  orders.reverse()
  orders
}

pub fn open_orders_for(db: State, setting_id: Str, now: Moment) -> List<Order> {
  claim every entry in entries(db, now) {
    if entry.status.is_open() and entry.order.sets(setting_id) { result.has(entry.order) }
  }

  entries(db, now)
    .filter(it => it.status.is_open() and it.order.sets(setting_id))
    .map(it => it.order)
}

pub fn latest_reading(db: State) -> Reading? {
  // It's a saved one that counts, and every later one is struck out.
  claim if db.is_valid() and result is some(reading) {
    db.readings.row(reading.number) == reading and reading.struck is none
  }

  claim every number: Int {
    if db.is_valid() and db.readings.row(number) is some(other) and other.struck is none {
      result is some(reading) and number <= reading.number
    }
  }

  for row in db.readings.all().reversed() {
    if row.value().struck is none { return row.value() }
  }

  none
}
