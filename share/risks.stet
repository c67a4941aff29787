// Finds the conflicts that time or the water could bring, if nobody posts another order.
import ./conflicts { Conflict }
import ./order { Level }
import ./outlook { entries_at }
import ./snapshot { Snapshot }
import ./standing { Entry }

pub type Water = stays | rises_above(Level) | falls_to(Level)

// A conflict that isn't there yet. `from` is none if it only takes the water to move.
pub data Risk { conflict: Conflict, from: Moment?, water: Water }

// They come in the order of `water_moves`, and for each move, the soonest is first.
pub fn find(present: Snapshot) -> List<Risk> {
  var found = List<Risk>()
  for setting_id in Set.of(present.entries.filter_map(it => it.order.directive?.setting_id)) {
    found.append(risks_to(setting_id, part_that_decides(present, setting_id)))
  }

  moves = water_moves(present)
  found.sorted_by(
    risk => (
      moves.find(risk.water) else panic("a setting's marks are among the book's"),
      risk.from else present.at,
      -risk.conflict.orders[0].number,
    )
  )
}

// A setting's orders, those that suspend them, and so on. No other can change their statuses, and
// leaving the others out keeps the search below quick in a large book.
fn part_that_decides(present: Snapshot, setting_id: Str) -> Snapshot {
  var part = List<Entry>(), numbers = Set<Int>()
  for entry in reverse present.entries {
    if entry.order.sets(setting_id) or entry.order.suspends.any(number => numbers.has(number)) {
      _ = numbers.add(entry.order.number)
      part.push(entry)
    }
  }

  Snapshot.of(part.reversed(), present.reading, present.at)
}

// Statuses only change at a turning point or a mark, so trying each pair of those finds every risk.
// A risk is tried after any that could cover it.
fn risks_to(setting_id: Str, part: Snapshot) -> List<Risk> {
  var found = List<Risk>()
  var times: List<Moment?> = [none]
  times.append(part.turning_points().map(at => some(at)))
  for water in water_moves(part) {
    for from in times {
      entries = entries_at(part, from else part.at, water.level_from(part))
      for conflict in conflicts.find(entries) {
        if conflict.setting_id != setting_id { continue }
        if part.conflicts.any(other => has_all_of(other, conflict)) { continue }
        risk = Risk { conflict, from, water }
        if not found.any(other => other.covers(risk)) { found.push(risk) }
      }
    }
  }

  found
}

// Whether a warning of this one leaves no need to warn of the other.
fn Risk.covers(self, other: Risk) -> Bool {
  is_as_soon = if @from is some(own) { other.from is some(its) and own <= its } else { true }
  is_as_near = match (@water, other.water) {
    (:stays, _) => true
    (:rises_above(own), :rises_above(its)) => own <= its
    (:falls_to(own), :falls_to(its)) => own >= its
    else => false
  }

  is_as_soon and is_as_near and has_all_of(@conflict, other.conflict)
}

fn has_all_of(conflict: Conflict, other: Conflict) -> Bool {
  other.orders.all(order => conflict.orders.has(order))
}

// Each way lists the nearest mark first, so that a risk is described by the least that it takes.
fn water_moves(present: Snapshot) -> List<Water> {
  marks = present.marks()
  passed = marks.count(mark => present.level() is some(level) and level > mark)
  var moves: List<Water> = [:stays]
  for mark in marks[passed..] { moves.push(:rises_above(mark)) }
  for mark in reverse marks[..passed] { moves.push(:falls_to(mark)) }
  moves
}

fn Water.level_from(self, present: Snapshot) -> Level? {
  match self {
    :stays => present.level()
    :rises_above(mark) => Level.of(mark + 0.01) else mark
    :falls_to(mark) => mark
  }
}
