// Works out when each order is canceled. That depends only on what has been posted, and not on the
// time or the water. Every list of orders or plans has the newest first.
import ./marks { is_marked, mark }
import ./order { Order }

// It's made at once, when order `by` is posted, unless it `waits` for that order's start.
pub data Cancellation { by: Int, at: Moment, waits: Bool }

// One that was made at once stands even if the clock is set back.
pub fn Cancellation.has_happened(self, now: Moment) -> Bool { not @waits or @at <= now }

// An order, with the cancellations of it that have happened, or will if nothing more is posted.
pub data Plan { order: Order, cancellations: List<Cancellation> }

// The rules, as NOTES.md words them, for the cancellations of the order at place i.
pub spec fn are_cancellations_of(found: [Cancellation], orders: [Order], i: Int) -> Bool {
  require 0 <= i < orders.size

  every made: Cancellation {
    found.has(made) == (any j in 0..i { makes(orders, j, orders[i], made) })
  }
}

pub spec fn makes(orders: [Order], j: Int, target: Order, made: Cancellation) -> Bool {
  require 0 <= j < orders.size

  canceler = orders[j]
  is_timely = if canceler.from is none or target.starts_after(canceler.posted.at) {
    not made.waits and made.at == canceler.posted.at
  } else {
    made.waits
      and canceler.from == made.at
      and not is_called_off(orders, j)
      and (if target.until is some(until) { made.at < until })
  }

  canceler.cancels.has(target.number) and made.by == canceler.number and is_timely
}

// Whether it was canceled while it was Scheduled.
pub spec fn is_called_off(orders: [Order], i: Int) -> Bool {
  require 0 <= i < orders.size

  any j in 0..i {
    orders[j].cancels.has(orders[i].number) and orders[i].starts_after(orders[j].posted.at)
  }
}

pub fn plans_for(orders: [Order]) -> List<Plan> {
  claim never panics
  claim result.size == orders.size
  claim every i in 0..orders.size { result[i].order == orders[i] }
  claim every i in 0..orders.size { are_cancellations_of(result[i].cancellations, orders, i) }

  var plans = List<Plan>()
  var cancelers = Map<Int, List<Int>>()  // The places of the orders that name each number.
  for done, order in orders {
    invariant plans.size == done
    invariant every i in 0..done { plans[i].order == orders[i] }
    invariant every i in 0..done { are_cancellations_of(plans[i].cancellations, orders, i) }
    invariant every i in 0..done { plans[i].never_starts() == is_called_off(orders, i) }
    invariant every n: Int {
      every j: Int {
        is_marked(cancelers, n, j) == (0 <= j < done and orders[j].cancels.has(n))
      }
    }

    places = cancelers.get(order.number) else []
    prove every j: Int { places.has(j) == is_marked(cancelers, order.number, j) }
    prove every j in 0..done {
      every made: Cancellation {
        makes(orders, j, order, made) == (places.has(j) and plans[j].cancellation_of(order) == made)
      }
    }

    cancellations = places.filter_map(place => plans[place].cancellation_of(order))
    prove are_cancellations_of(cancellations, orders, done)
    plan = Plan { order, cancellations }
    prove plan.never_starts() == is_called_off(orders, done)
    plans.push(plan)
    mark(edit cancelers, order.cancels, by: done)
  }

  plans
}

// The plans once this order has been posted too. Those of orders that have ended may be left out.
pub fn plans_with(plans: [Plan], order: Order) -> List<Plan> {
  newest = Plan { order, cancellations: [] }
  called_off = plans
    .filter(it => order.cancels.has(it.order.number) and it.order.starts_after(order.posted.at))
    .map(it => it.order.number)

  var found: List<Plan> = [newest]
  for plan in plans {
    var cancellations = plan.cancellations.filter(it => not (it.waits and called_off.has(it.by)))
    if order.cancels.has(plan.order.number) and newest.cancellation_of(plan.order) is some(made) {
      cancellations.insert(0, made)
    }

    found.push(Plan { order: plan.order, cancellations })
  }

  found
}

// What comes of this order's naming the target among those that it cancels.
fn Plan.cancellation_of(self, target: Order) -> Cancellation? {
  at_once = Cancellation { by: @order.number, at: @order.posted.at, waits: false }
  start = @order.from else return at_once
  if target.starts_after(@order.posted.at) { return at_once }
  if @never_starts() or (target.until is some(until) and until <= start) { return none }
  Cancellation { by: @order.number, at: start, waits: true }
}

fn Plan.never_starts(self) -> Bool {
  @cancellations.any(it => not it.waits and @order.starts_after(it.at))
}

// Those that end the order. Any other comes too late to count.
pub fn first_of(cancellations: [Cancellation]) -> List<Cancellation> {
  cancellations.filter(
    it => not it.waits or cancellations.all(other => other.waits and it.at <= other.at)
  )
}
