// How the book stands at one moment. The board shows the present one, and a briefing keeps one.
import fields
import json { Json }
import ./cancellation { Plan }
import ./conflicts { Conflict, are_conflicts_of }
import ./order { Level, Order, Signature }
import ./standing { Entry, is_newest_first }

// A mistaken reading stays in the log, struck out, and no longer counts.
pub data Reading { key number: Int, level: Level, logged: Signature, struck: Signature? = none }

// Everyone in the control room may see all of it.
pub Reading is Json, fields.Fields

// `entries` has just the open orders. `last_order` is the newest one's number, open or not.
pub data Snapshot {
  at: Moment,
  reading: Reading?,
  last_order: Int,
  entries: List<Entry>,
  conflicts: List<Conflict>,
}

// Whether it's a true picture of that book.
pub spec fn Snapshot.shows(self, whole_book: [Entry]) -> Bool {
  has_open_orders = @entries
    == whole_book.filter(entry => entry.status is :in_force | :on_standby | :suspended | :scheduled)
  knows_newest = if whole_book.size == 0 {
    @last_order == 0
  } else if is_newest_first(whole_book) {
    (every entry in whole_book { entry.order.number <= @last_order })
      and (any entry in whole_book { entry.order.number == @last_order })
  }

  has_open_orders and knows_newest and are_conflicts_of(@conflicts, whole_book)
}

pub fn Snapshot.of(whole_book: [Entry], reading: Reading?, at: Moment) -> Snapshot {
  claim every entry in whole_book { result.entries.has(entry) == entry.status.is_open() }
  claim result.shows(whole_book) and result.reading == reading and result.at == at

  entries = whole_book.filter(entry => entry.status.is_open())
  last_order = whole_book.first()?.order.number else 0
  Snapshot { at, reading, last_order, entries, conflicts: conflicts.find(entries) }
}

pub fn Snapshot.level(self) -> Level? { @reading?.level }
pub fn Snapshot.orders(self) -> List<Order> { @entries.map(entry => entry.order) }

pub fn Snapshot.plans(self) -> List<Plan> {
  @entries.map(entry => Plan { order: entry.order, cancellations: entry.cancellations })
}

pub fn Snapshot.has_open(self, number: Int) -> Bool {
  claim result == (any entry in @entries { entry.order.number == number })

  @entries.any(entry => entry.order.number == number)
}

pub fn Snapshot.count_in_force(self) -> Int { @entries.count(entry => entry.status is :in_force) }

// The levels that open orders name, lowest first.
pub fn Snapshot.marks(self) -> List<Level> {
  in_order_once(@entries.filter_map(entry => entry.order.above))
}

// The later times at which open orders start, expire or are to be canceled, soonest first.
pub fn Snapshot.turning_points(self) -> List<Moment> {
  claim every entry in @entries {
    every at: Moment {
      if entry.turns_at(at) and at > @at { result.has(at) }
    }
  }

  claim every at in result { at > @at }
  claim every i in 0..result.size {
    every j in 0..i { result[j] < result[i] }
  }

  starts = @entries.filter_map(entry => entry.order.from)
  deadlines = @entries.filter_map(entry => entry.order.until)
  cancellations = @entries.flat_map(entry => entry.cancellations.map(it => it.at))
  in_order_once((starts + deadlines + cancellations).filter(at => at > @at))
}

fn in_order_once<T: Ordered + Equal + Copy + Owned>(values: [T]) -> List<T> {
  claim every value: T { result.has(value) == values.has(value) }
  claim every i in 0..result.size {
    every j in 0..i { result[j] < result[i] }
  }

  var kept = List<T>()
  sorted = values.sorted()
  for done, value in sorted {
    invariant every other: T { kept.has(other) == sorted[..done].has(other) }

    invariant kept.last() == sorted[..done].last()

    if kept.last() != value { kept.push(value) }
  }

  kept
}
