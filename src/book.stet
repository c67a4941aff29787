// The saved orders, as they stand at a moment. Nothing here is stored, so an order expires on time
// even if the server was down.
import server/backend { Now, User }
import ../share/order { Order }
import ../share/snapshot { Reading, Snapshot }
import ../share/standing { Conditions, Entry }
import ./state { State }

export query present(_user: User, db: State, now: Now) -> Snapshot {
  Snapshot.of(entries(db, now), latest_reading(db), now)
}

pub fn entries(db: State, now: Moment) -> List<Entry> {
  conditions = Conditions { at: now, level: latest_reading(db)?.level }
  standing.work_out(db.orders.all().reversed().values(), conditions)
}

pub fn open_orders_for(db: State, setting_id: Str, now: Moment) -> List<Order> {
  entries(db, now)
    .filter(it => it.status.is_open() and it.order.sets(setting_id))
    .map(it => it.order)
}

pub fn latest_reading(db: State) -> Reading? {
  for row in db.readings.all().reversed() {
    if row.value().struck is none { return row.value() }
  }

  none
}
