// The saved orders, as they stand at a moment.
import ../share/standing { Conditions, Entry }
import ./state { State }

pub fn entries(db: State, now: Moment) -> List<Entry> {
  standing.work_out(db.orders.all().reversed().values(), Conditions { at: now, level: none })
}
