// Proves that a snapshot is enough to look ahead from, and that only its turning points matter.
import ./changes { Change }
import ./order { Level, Order }
import ./outlook { Milestone, entries_at }
import ./snapshot { Snapshot }
import ./standing { Conditions, Entry, Status, follows_rules, is_newest_first, settle, work_out }

// Whether these are all the changes of status from the snapshot's time through `end`, soonest
// first.
pub spec fn foretells(found: [Milestone], present: Snapshot, end: Moment) -> Bool {
  each_is_next = every k in 0..found.size {
    found[k].at <= end and comes_next(found[k], present, last_time(found[..k], present))
  }

  last = last_time(found, present)
  each_is_next
    and (every t: Moment {
      if last <= t <= end { still_stand(statuses_at(present, last), present, t) }
    })
}

// Nothing changes from `since` until the milestone, and it has just what changes then.
pub spec fn comes_next(milestone: Milestone, present: Snapshot, since: Moment) -> Bool {
  since < milestone.at
    and (every t: Moment {
      if since <= t < milestone.at { still_stand(statuses_at(present, since), present, t) }
    })
    and are_differences(
      milestone.changes,
      statuses_at(present, since),
      entries_at(present, milestone.at, present.level()),
    )
    and milestone.changes.size > 0
}

pub spec fn are_differences(changes: [Change], before: [Status], after: [Entry]) -> Bool {
  before.size == after.size
    and (every i in 0..after.size {
      if after[i].status != before[i] { changes.has(Change { entry: after[i], was: before[i] }) }
    })
    and (every change in changes {
      any i in 0..after.size {
        after[i].status != before[i] and change == Change { entry: after[i], was: before[i] }
      }
    })
}

pub spec fn last_time(found: [Milestone], present: Snapshot) -> Moment {
  found.last()?.at else present.at
}

pub spec fn statuses_at(present: Snapshot, at: Moment) -> [Status] {
  entries_at(present, at, present.level()).map(entry => entry.status)
}

pub spec fn still_stand(statuses: [Status], present: Snapshot, at: Moment) -> Bool {
  if entries_at(present, at, present.level()) returns later {
    later.map(entry => entry.status) == statuses
  }
}

pub proof fn stays_until_turning_point(
  present: Snapshot,
  before: [Entry],
  from: Moment,
  to: Moment,
) {
  require present.at <= from <= to and before == entries_at(present, from, present.level())
  require every entry in present.entries {
    every at: Moment {
      if entry.turns_at(at) { not (from < at <= to) }
    }
  }

  claim still_stand(before.map(entry => entry.status), present, to)

  if entries_at(present, to, present.level()) returns after {
    stays_between(before, after, present.level(), from, to, before.size)
  }
}

spec fn all_follow_rules(entries: [Entry], conditions: Conditions) -> Bool {
  every i in 0..entries.size { follows_rules(entries[i], entries[..i], conditions) }
}

spec fn have_same_plan(a: Entry, b: Entry) -> Bool {
  a.order == b.order and a.cancellations == b.cancellations
}

// While the water stays where it is, nothing changes between one turning point and the next.
proof fn stays_between(
  a: [Entry],
  b: [Entry],
  level: Level?,
  from: Moment,
  to: Moment,
  done: Size,
) {
  require from <= to and done <= a.size and a.size == b.size
  require every i in 0..a.size { have_same_plan(a[i], b[i]) }
  require all_follow_rules(a, Conditions { at: from, level })
  require all_follow_rules(b, Conditions { at: to, level })
  require every entry in a {
    every at: Moment {
      if entry.turns_at(at) { not (from < at <= to) }
    }
  }

  claim every i in 0..done { a[i].status == b[i].status }

  if done > 0 { stays_between(a, b, level, from, to, done - 1) }
}

// Leaving out orders that have ended changes the status of no other.
proof fn part_agrees(whole: [Entry], part: [Entry], conditions: Conditions, done: Size) {
  require done <= whole.size and is_newest_first(whole) and is_newest_first(part)
  require all_follow_rules(whole, conditions) and all_follow_rules(part, conditions)
  require every k in 0..part.size {
    any i in 0..whole.size { have_same_plan(whole[i], part[k]) }
  }

  require every i in 0..whole.size {
    if whole[i].status.is_open() {
      any k in 0..part.size { have_same_plan(whole[i], part[k]) }
    }
  }

  claim every i in 0..done {
    every k in 0..part.size {
      if have_same_plan(whole[i], part[k]) { whole[i].status == part[k].status }
    }
  }

  if done > 0 { part_agrees(whole, part, conditions, done - 1) }
}

// If nobody posts, each open order will stand just as the snapshot foresees, and no other reopens.
pub proof fn snapshot_is_enough(
  orders: [Order],
  present: Snapshot,
  now: Conditions,
  later: Conditions,
  book: [Entry],
  actual: [Entry],
  foreseen: [Entry],
) {
  require now.at <= later.at and book == work_out(orders, now) and actual == work_out(orders, later)
  require is_newest_first(book) and present.shows(book)
  require foreseen == entries_at(present, later.at, later.level)

  claim every i in 0..book.size {
    if actual[i].status.is_open() { book[i].status.is_open() }
  }

  claim every i in 0..book.size {
    if book[i].status.is_open() {
      any entry in foreseen {
        entry.order == book[i].order and entry.status == actual[i].status
      }
    }
  }

  prove every i in 0..book.size { have_same_plan(book[i], actual[i]) }

  open_orders_agree(book, present.entries, actual, foreseen, later)
}

proof fn open_orders_agree(
  book: [Entry],
  open: [Entry],
  actual: [Entry],
  foreseen: [Entry],
  later: Conditions,
) {
  require is_newest_first(book)
    and open
      == book.filter(entry => entry.status is :in_force | :on_standby | :suspended | :scheduled)
  require actual.size == book.size
    and (every i in 0..book.size { have_same_plan(book[i], actual[i]) })
  require foreseen.size == open.size
    and (every k in 0..open.size { have_same_plan(open[k], foreseen[k]) })
  require all_follow_rules(actual, later) and all_follow_rules(foreseen, later)
  require every i in 0..book.size {
    if actual[i].status.is_open() { book[i].status.is_open() }
  }

  claim every i in 0..book.size {
    if book[i].status.is_open() {
      any entry in foreseen {
        entry.order == book[i].order and entry.status == actual[i].status
      }
    }
  }

  part_agrees(actual, foreseen, later, actual.size)
}
