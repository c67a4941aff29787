// What the open orders will come to if nobody posts another. An order that has ended suspends
// nothing, and each entry has its own cancellations, so a snapshot is enough to look ahead from.
import ./changes { Change }
import ./conflicts { Conflict }
import ./foresight {
  are_differences, foretells, statuses_at, still_stand, stays_until_turning_point,
}
import ./order { Level }
import ./snapshot { Snapshot }
import ./standing { Conditions, Entry }

pub fn entries_at(present: Snapshot, at: Moment, level: Level?) -> List<Entry> {
  standing.settle(present.plans(), Conditions { at, level })
}

// A time at which statuses change, with all that changes then, and the conflicts that begin.
pub data Milestone { at: Moment, changes: List<Change>, conflicts: List<Conflict> }

// Every milestone in the next 12 hours, if the water stays where it is.
pub fn due(present: Snapshot) -> List<Milestone> {
  claim foretells(result, present, present.at + 12h)

  milestones(present, through: present.at + 12h)
}

// The next milestones, if the water stays where it is.
pub fn milestones(
  present: Snapshot,
  limit: Size? = none,
  through: Moment? = none,
) -> List<Milestone> {
  claim if limit is none and through is some(end) { foretells(result, present, end) }

  (plans, times) = (present.plans(), present.turning_points())
  var found = List<Milestone>(), before = entries_at(present, present.at, present.level())
  for done, at in times {
    invariant before
      == entries_at(present, if done == 0 { present.at } else { times[done - 1] }, present.level())
    invariant foretells(found, present, if done == 0 { present.at } else { times[done - 1] })

    spec reached = if done == 0 { present.at } else { times[done - 1] }
    prove every t: Moment {
      if reached <= t < at { still_stand(before.map(it => it.status), present, t) }
    } by {
      if reached <= t < at { stays_until_turning_point(present, before, reached, t) }
    }

    if found.size == limit or (through is some(end) and at > end) { return found }
    after = standing.settle(plans, Conditions { at, level: present.level() })
    milestone = Milestone.between(before, after, at)
    prove are_differences(
      milestone.changes,
      statuses_at(present, reached),
      entries_at(present, at, present.level()),
    )
    prove if milestone.changes.is_empty() {
      statuses_at(present, at) == statuses_at(present, reached)
    }

    // Nothing happens at the deadline of an order that has been canceled by then.
    if not milestone.changes.is_empty() { found.push(milestone) }
    before = after
  }

  spec last = times.last() else present.at
  prove every t in times { t <= last }
  prove every t: Moment {
    if last <= t { still_stand(before.map(it => it.status), present, t) }
  } by {
    if last <= t { stays_until_turning_point(present, before, last, t) }
  }

  found
}

// What will change at one later time, if the water stays where it is.
pub fn milestone_at(present: Snapshot, at: Moment) -> Milestone {
  earlier = present.turning_points().last_where(it => it < at) else present.at
  level = present.level()
  Milestone.between(entries_at(present, earlier, level), entries_at(present, at, level), at)
}

// The two lists have the same orders, in the same places.
fn Milestone.between(before: [Entry], after: [Entry], at: Moment) -> Milestone {
  require before.size == after.size
  claim result.at == at
    and are_differences(result.changes, before.map(entry => entry.status), after)

  var changes = List<Change>()
  for i, entry in after {
    if entry.status != before[i].status { changes.push(Change { entry, was: before[i].status }) }
  }

  Milestone { at, changes, conflicts: conflicts_begun(changes, after) }
}

// A conflict begins when an order comes into force, so only those orders' settings can have one.
fn conflicts_begun(found: [Change], after: [Entry]) -> List<Conflict> {
  arrivals = found.filter(it => it.entry.status is :in_force)
  settings = Set.of(arrivals.filter_map(it => it.entry.order.directive?.setting_id))
  conflicts.find(
    after.filter(it => it.order.directive is some(given) and settings.has(given.setting_id))
  )
}
