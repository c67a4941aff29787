// What the open orders will come to if nobody posts another. An order that has ended suspends
// nothing, and each entry has its own cancellations, so a snapshot is enough to look ahead from.
import ./cancellation
import ./changes { Change }
import ./conflicts { Conflict }
import ./foresight {
  are_differences, foretells, last_time, statuses_at, still_stand, stays_until_turning_point,
}
import ./order { Level, Order }
import ./snapshot { Snapshot }
import ./standing { Conditions, Entry }

pub fn entries_at(present: Snapshot, at: Moment, level: Level?) -> List<Entry> {
  standing.settle(present.plans(), Conditions { at, level })
}

// How the open orders would stand if this one were posted now.
pub fn entries_with(present: Snapshot, order: Order) -> List<Entry> {
  plans = cancellation.plans_with(present.plans(), order)
  standing.settle(plans, Conditions { at: present.at, level: present.level() })
}

// A time at which statuses change, with all that changes then, and the conflicts that begin.
pub data Milestone { at: Moment, changes: List<Change>, conflicts: List<Conflict> }

// Every milestone in the next 12 hours, if the water stays where it is.
pub fn due(present: Snapshot) -> List<Milestone> {
  claim foretells(result, present, present.at + 12h)

  milestones(present, through: present.at + 12h)
}

// The next milestones, if the water stays where it is.
pub fn milestones(
  present: Snapshot,
  limit: Size? = none,
  through: Moment? = none,
) -> List<Milestone> {
  claim if limit is none and through is some(end) { foretells(result, present, end) }

  (plans, times) = (present.plans(), present.turning_points())
  var found = List<Milestone>(), before = entries_at(present, present.at, present.level())
  for done, at in times {
    invariant before
      == entries_at(present, if done == 0 { present.at } else { times[done - 1] }, present.level())
    invariant foretells(found, present, if done == 0 { present.at } else { times[done - 1] })

    spec reached = if done == 0 { present.at } else { times[done - 1] }
    prove every t: Moment {
      if reached <= t < at { still_stand(before.map(it => it.status), present, t) }
    } by {
      if reached <= t < at { stays_until_turning_point(present, before, reached, t) }
    }

    if found.size == limit or (through is some(end) and at > end) { return found }
    after = standing.settle(plans, Conditions { at, level: present.level() })
    milestone = Milestone.between(before, after, at)
    prove are_differences(
      milestone.changes,
      statuses_at(present, reached),
      entries_at(present, at, present.level()),
    )
    prove if milestone.changes.is_empty() {
      statuses_at(present, at) == statuses_at(present, reached)
    }

    // Nothing happens at the deadline of an order that has been canceled by then.
    if not milestone.changes.is_empty() { found.push(milestone) }
    before = after
  }

  spec last = times.last() else present.at
  prove every t in times { t <= last }
  prove every t: Moment {
    if last <= t { still_stand(before.map(it => it.status), present, t) }
  } by {
    if last <= t { stays_until_turning_point(present, before, last, t) }
  }

  found
}

// What will change at one later time, if the water stays where it is.
pub fn milestone_at(present: Snapshot, at: Moment) -> Milestone {
  earlier = present.turning_points().last_where(it => it < at) else present.at
  level = present.level()
  Milestone.between(entries_at(present, earlier, level), entries_at(present, at, level), at)
}

// The two lists have the same orders, in the same places.
fn Milestone.between(before: [Entry], after: [Entry], at: Moment) -> Milestone {
  require before.size == after.size
  claim result.at == at
    and are_differences(result.changes, before.map(entry => entry.status), after)

  var changes = List<Change>()
  for i, entry in after {
    if entry.status != before[i].status { changes.push(Change { entry, was: before[i].status }) }
  }

  Milestone { at, changes, conflicts: conflicts_begun(changes, after) }
}

// A conflict begins when an order comes into force, so only those orders' settings can have one.
fn conflicts_begun(found: [Change], after: [Entry]) -> List<Conflict> {
  arrivals = found.filter(it => it.entry.status is :in_force)
  settings = Set.of(arrivals.filter_map(it => it.entry.order.directive?.setting_id))
  conflicts.find(
    after.filter(it => it.order.directive is some(given) and settings.has(given.setting_id))
  )
}

pub type Water = stays | rises_above(Level) | falls_to(Level)

// A conflict that isn't there yet. `from` is none if it only takes the water to move.
pub data Risk { conflict: Conflict, from: Moment?, water: Water }

// They come in the order of `water_moves`, and for each move, the soonest is first.
pub fn risks(present: Snapshot) -> List<Risk> {
  var found = List<Risk>()
  for setting_id in Set.of(present.entries.filter_map(it => it.order.directive?.setting_id)) {
    found.append(risks_to(setting_id, part_that_decides(present, setting_id)))
  }

  moves = water_moves(present)
  found.sorted_by(
    risk => (
      moves.find(risk.water) else panic("a setting's marks are among the book's"),
      risk.from else present.at,
      -risk.conflict.orders[0].number,
    )
  )
}

// A setting's orders, those that suspend them, and so on. No other can change their statuses, and
// leaving the others out keeps the search below quick in a large book.
fn part_that_decides(present: Snapshot, setting_id: Str) -> Snapshot {
  var part = List<Entry>(), numbers = Set<Int>()
  for entry in reverse present.entries {
    if entry.order.sets(setting_id) or entry.order.suspends.any(number => numbers.has(number)) {
      _ = numbers.add(entry.order.number)
      part.push(entry)
    }
  }

  Snapshot.of(part.reversed(), present.reading, present.at)
}

// Statuses only change at a turning point or a mark, so trying each pair of those finds every risk.
// A risk is tried after any that could cover it.
fn risks_to(setting_id: Str, part: Snapshot) -> List<Risk> {
  var found = List<Risk>()
  var times: List<Moment?> = [none]
  times.append(part.turning_points().map(at => some(at)))
  for water in water_moves(part) {
    for from in times {
      entries = entries_at(part, from else part.at, water.level_from(part))
      for conflict in conflicts.find(entries) {
        if conflict.setting_id != setting_id { continue }
        if part.conflicts.any(other => has_all_of(other, conflict)) { continue }
        risk = Risk { conflict, from, water }
        if not found.any(other => other.covers(risk)) { found.push(risk) }
      }
    }
  }

  found
}

// Whether a warning of this one leaves no need to warn of the other.
fn Risk.covers(self, other: Risk) -> Bool {
  is_as_soon = if @from is some(own) { other.from is some(its) and own <= its } else { true }
  is_as_near = match (@water, other.water) {
    (:stays, _) => true
    (:rises_above(own), :rises_above(its)) => own <= its
    (:falls_to(own), :falls_to(its)) => own >= its
    else => false
  }

  is_as_soon and is_as_near and has_all_of(@conflict, other.conflict)
}

fn has_all_of(conflict: Conflict, other: Conflict) -> Bool {
  other.orders.all(order => conflict.orders.has(order))
}

// Each way lists the nearest mark first, so that a risk is described by the least that it takes.
fn water_moves(present: Snapshot) -> List<Water> {
  marks = present.marks()
  passed = marks.count(mark => present.level() is some(level) and level > mark)
  var moves: List<Water> = [:stays]
  for mark in marks[passed..] { moves.push(:rises_above(mark)) }
  for mark in reverse marks[..passed] { moves.push(:falls_to(mark)) }
  moves
}

fn Water.level_from(self, present: Snapshot) -> Level? {
  match self {
    :stays => present.level()
    :rises_above(mark) => Level.of(mark + 0.01) else mark
    :falls_to(mark) => mark
  }
}
