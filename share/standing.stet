// Works out which orders are in force. The server uses this for the present, and the page uses it
// to look ahead. Every list of orders or entries has the newest first.
import ./cancellation { Cancellation, Plan, are_cancellations_of, first_of, makes, plans_for }
import ./marks { is_marked, mark }
import ./order { Level, Order }

pub table Status | label: Str {
  in_force       | "In force"
  on_standby     | "On standby"  // The water isn't above its level.
  suspended      | "Suspended"
  expired        | "Expired"
  canceled       | "Canceled"
  carried_out    | "Carried out"  // All that it did was cancel others.
  scheduled      | "Scheduled"    // Its start is still to come.
}

// An order is open if it's in force, or may yet be.
pub fn Status.is_open(self) -> Bool { self is :in_force | :on_standby | :suspended | :scheduled }

// `level` is none until one has been logged.
pub data Conditions { at: Moment, level: Level? }

// `by` has the orders that suspend or canceled this one, if that's its status.
pub data Entry {
  order: Order,
  status: Status,
  by: List<Int>,

  // While the order is open, these are all still waiting. An earlier release's briefings have none.
  cancellations: List<Cancellation> = [],
}

pub spec fn Entry.turns_at(self, at: Moment) -> Bool {
  @order.from == at or @order.until == at or (any made in @cancellations { made.at == at })
}

pub spec fn is_newest_first(entries: [Entry]) -> Bool {
  every i in 0..entries.size {
    every j in 0..i { entries[i].order.number < entries[j].order.number }
  }
}

// The rules, as NOTES.md words them. `later` has the orders that were posted after this one.
pub spec fn follows_rules(entry: Entry, later: [Entry], conditions: Conditions) -> Bool {
  (order, status) = (entry.order, entry.status)
  is_canceled = any made in entry.cancellations { not made.waits or made.at <= conditions.at }
  is_suspended = any other in later {
    other.status == :in_force and other.order.suspends.has(order.number)
  }

  has_effect = order.directive is not none or order.suspends.size > 0
  is_scheduled = not is_canceled and order.from is some(start) and conditions.at < start
  has_started = not is_canceled and not is_scheduled
  is_current =
    has_started and (if order.until is some(until) { conditions.at < until }) and has_effect
  is_high_enough = if order.above is some(mark) { conditions.level is some(level) and mark < level }

  (status == :in_force) == (is_current and not is_suspended and is_high_enough)
    and (status == :suspended) == (is_current and is_suspended)
    and (status == :on_standby) == (is_current and not is_suspended and not is_high_enough)
    and (status == :canceled) == is_canceled
    and (status == :scheduled) == is_scheduled
    and (status == :carried_out) == (has_started and not has_effect)
    and status.is_open() == (is_current or is_scheduled)
}

// Whether `by` has just the orders that are the reason for its status.
pub spec fn names_its_causes(entry: Entry, later: [Entry]) -> Bool {
  every by: Int {
    entry.by.has(by) == match entry.status {
      :suspended => is_suspended_by(entry.order.number, by, later)
      :canceled => is_canceled_by(by, entry.cancellations)
      else => false
    }
  }
}

pub spec fn is_suspended_by(number: Int, by: Int, later: [Entry]) -> Bool {
  any other in later {
    other.order.number == by and other.status == :in_force and other.order.suspends.has(number)
  }
}

// A cancellation that waits doesn't count if the order has been canceled by then.
pub spec fn is_canceled_by(by: Int, cancellations: [Cancellation]) -> Bool {
  any made in cancellations {
    made.by == by
      and (if made.waits {
        every other in cancellations { other.waits and made.at <= other.at }
      })
  }
}

pub fn work_out(orders: [Order], conditions: Conditions) -> List<Entry> {
  claim result.size == orders.size
  claim every i in 0..orders.size { result[i].order == orders[i] }
  claim every i in 0..orders.size { are_cancellations_of(result[i].cancellations, orders, i) }
  claim every i in 0..orders.size { follows_rules(result[i], result[..i], conditions) }
  claim every i in 0..orders.size { names_its_causes(result[i], result[..i]) }

  settle(plans_for(orders), conditions)
}

// An order can only act on earlier ones, so one pass from the newest settles them all.
pub fn settle(plans: [Plan], conditions: Conditions) -> List<Entry> {
  claim result.size == plans.size
  claim every i in 0..plans.size {
    result[i].order == plans[i].order and result[i].cancellations == plans[i].cancellations
  }

  claim every i in 0..plans.size { follows_rules(result[i], result[..i], conditions) }
  claim every i in 0..plans.size { names_its_causes(result[i], result[..i]) }

  var entries = List<Entry>(), suspended = Map<Int, List<Int>>()
  for done, plan in plans {
    invariant entries.size == done
    invariant every i in 0..done {
      entries[i].order == plans[i].order and entries[i].cancellations == plans[i].cancellations
    }

    invariant every i in 0..done { follows_rules(entries[i], entries[..i], conditions) }
    invariant every i in 0..done { names_its_causes(entries[i], entries[..i]) }
    invariant every n: Int {
      suspended.has(n)
        == (any entry in entries { entry.status == :in_force and entry.order.suspends.has(n) })
    }

    invariant every n: Int {
      every by: Int {
        is_marked(suspended, n, by) == is_suspended_by(n, by, entries)
      }
    }

    Plan { order, cancellations } = plan
    number = order.number
    status = status_of(
      order,
      conditions,
      is_canceled: cancellations.any(it => it.has_happened(conditions.at)),
      is_suspended: suspended.has(number),
    )
    by: List<Int> = match status {
      :suspended => suspended.get(number) else []
      :canceled => first_of(cancellations).map(it => it.by)
      else => []
    }

    entries.push(Entry { order, status, by, cancellations })
    if status is :in_force { mark(edit suspended, order.suspends, by: number) }
  }

  entries
}

fn status_of(
  order: Order,
  conditions: Conditions,
  is_canceled: Bool,
  is_suspended: Bool,
) -> Status {
  if is_canceled { return :canceled }
  if order.starts_after(conditions.at) { return :scheduled }
  if order.only_cancels() { return :carried_out }
  if order.until is some(until) and until <= conditions.at { return :expired }
  if is_suspended { return :suspended }
  threshold = order.above else return :in_force
  if conditions.level is some(level) and level > threshold { :in_force } else { :on_standby }
}

// The spec's own promise: once each suspension of an order has run out or been canceled, the order
// is back, unless it has been canceled, has expired or has yet to start.
pub proof fn returns_after_suspension(orders: [Order], conditions: Conditions, i: Size) {
  require i < orders.size and orders[i].directive is not none and orders[i].above is none
  require every j in 0..i {
    if orders[j].suspends.has(orders[i].number) { has_ended(orders, j, conditions.at) }
  }

  claim (work_out(orders, conditions)[i].status == :in_force)
    == (not has_ended(orders, i, conditions.at) and not orders[i].starts_after(conditions.at))
}

// Nobody is ever told to follow an order that has ended, whatever else is in the book.
pub proof fn ended_orders_never_apply(orders: [Order], conditions: Conditions, i: Size) {
  require i < orders.size and has_ended(orders, i, conditions.at)
  claim not work_out(orders, conditions)[i].status.is_open()
}

// Nobody is told to follow an order before its start, or to set another aside for it.
pub proof fn nothing_applies_early(orders: [Order], conditions: Conditions, i: Size) {
  require i < orders.size

  spec entries = work_out(orders, conditions)
  claim if orders[i].from is some(start) and conditions.at < start {
    entries[i].status is :scheduled | :canceled
  }

  claim if entries[i].status == :suspended {
    any j in 0..i {
      orders[j].suspends.has(orders[i].number) and not orders[j].starts_after(conditions.at)
    }
  }
}

// Unless the clock is set back, a canceled order stays so, whatever is posted or the water does.
// `newer` has the orders that were posted in between.
pub proof fn canceled_orders_never_return(
  orders: [Order],
  then: Conditions,
  newer: [Order],
  now: Conditions,
  i: Size,
) {
  require i < orders.size and work_out(orders, then)[i].status == :canceled
  require then.at <= now.at and (every order in newer { then.at <= order.posted.at })

  claim every all: List<Order> {
    if all == newer + orders { work_out(all, now)[newer.size + i].status == :canceled }
  }
}

pub spec fn has_ended(orders: [Order], i: Int, at: Moment) -> Bool {
  require 0 <= i < orders.size

  (orders[i].until is some(until) and until <= at and not orders[i].starts_after(at))
    or (any j in 0..i {
      any made: Cancellation { makes(orders, j, orders[i], made) and made.has_happened(at) }
    })
}
