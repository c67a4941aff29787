// The log of water levels.
import calls
import extra/data_table { Query, ServerPage }
import server/backend { Now, Tx, User }
import ../share/order { Level }
import ../share/snapshot { Reading }
import ./access
import ./book
import ./roles
import ./state { State }

pub type Days = Int where 1 <= it <= 90

// A page of the log, newest first.
export query list(_user: User, db: State, query: Query) -> ServerPage<Reading> {
  total = db.readings.size()
  rows = db.readings.all().through(total - query.offset()).reversed().limit(query.limit()).values()
  ServerPage { rows, total, query }
}

// The readings that count from the last few days, in the order that they were logged.
export query recent(_user: User, db: State, now: Now, days: Days) -> List<Reading> {
  claim every number: Int {
    if db.readings.row(number) is some(reading) {
      succeeds
        and result.has(reading)
          == (reading.struck is none and now - 24h * days <= reading.logged.at <= now)
    }
  }

  // The clock may have been wrong, so the readings' times needn't be in order.
  from = now - 24h * days
  db.readings.all().values().filter(it => it.struck is none and from <= it.logged.at <= now)
}

export mutation log(edit db: State, edit tx: Tx, level: Level) {
  claim succeeds == roles.with_rank(tx.role).may(:work_shifts)

  // From now on, this is the level that decides.
  claim if succeeds and (old db).is_valid() { book.latest_reading(db)?.level == level }

  logged = access.sign(db, tx, :work_shifts)
  number = db.readings.size() + 1
  db.readings.insert(number, Reading { number, level, logged })
}

export mutation strike_out(edit db: State, edit tx: Tx, number: Int) {
  claim succeeds
    == (roles.with_rank(tx.role).may(:work_shifts)
      and (old db).readings.row(number) is some(reading)
      and reading.struck is none)
  claim if succeeds {
    db.readings.row(number)?.struck is not none
      and db.readings.differs_only_at((old db).readings, number)
  }

  struck = access.sign(db, tx, :work_shifts)
  reading = db.readings.get(number) else fail calls.not_found("There's no such reading.")
  if reading.struck is some(earlier) {
    fail calls.invalid("{earlier.name} has already struck that reading out.")
  }

  db.readings.put(number, Reading { ..reading, struck })
}
