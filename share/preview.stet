// What posting an order will do, and all that its form warns of. The book is worked out with the
// order in it, by the same code that the server will use.
import ./cancellation { Plan, first_of, plans_with }
import ./changes { Change }
import ./conflicts { Conflict }
import ./order { Directive, Order, Signature }
import ./outlook { Milestone }
import ./proposal { Proposal, directive_for }
import ./risks { Risk }
import ./setting { DecimalMark, Setting }
import ./snapshot { Snapshot }
import ./standing { Conditions, Entry }

// How far a form has got. Once it's `ready`, `Outcome.of` says what its order will do.
pub type Preview = needs_value(List<Warning>) | needs_valid_start | ready(Order)

// For an order that only suspends or cancels others.
pub fn Preview.of_act(present: Snapshot, proposal: Proposal) -> Preview {
  if_in_time(as_if_posted(present, proposal, none))
}

// For an order that gives a value. `proposal` is none while a field of its form can't be read.
pub fn Preview.of_value(
  present: Snapshot,
  proposal: Proposal?,
  setting: Setting?,
  mark: DecimalMark,
) -> Preview {
  typed = proposal else return :needs_value([])
  if setting is some(chosen) and directive_for(chosen, typed.value, mark) is some(directive) {
    return if_in_time(as_if_posted(present, typed, directive))
  }

  // This one warning doesn't wait for a value, so it's there as soon as Suspend is chosen.
  order = as_if_posted(present, typed, none)
  :needs_value(cancellations_not_held(plans_with(present.plans(), order), order))
}

fn as_if_posted(present: Snapshot, proposal: Proposal, directive: Directive?) -> Order {
  unsigned = Signature { user_id: "", name: "", at: present.at }
  proposal.to_order(present.last_order + 1, directive, "", unsigned)
}

fn if_in_time(take order: Order) -> Preview {
  start = order.from else return :ready(order)
  if start <= order.posted.at or (order.until is some(until) and until <= start) {
    return :needs_valid_start
  }

  :ready(order)
}

// `changes` and `conflicts` come on posting. `risks` has just those that the order adds.
pub data Outcome {
  changes: List<Change>,
  conflicts: List<Conflict>,
  start: Start?,
  warnings: List<Warning>,
  risks: List<Risk>,
}

// What will change at an order's start, if the water stays where it is.
pub data Start { at: Moment, changes: List<Change>, risks: List<Risk> }

// Each says what order `by` does to `target`, which the engineer may not expect.
pub type Warning =
  | wont_cancel(by: Int, target: Int, at: Moment)
  | wont_suspend(by: Int, target: Int)
  | still_cancels(by: Int, target: Int, at: Moment)

// `known` has the present book's risks. They're slow to find, so a form keeps them between keys.
pub fn Outcome.of(present: Snapshot, order: Order, known: [Risk]) -> Outcome {
  plans = plans_with(present.plans(), order)
  entries = entries_under(plans, present)
  afterward = Snapshot.of(entries, present.reading, present.at)
  added = risks.find(afterward).filter(risk => not known.has(risk))
  Outcome {
    changes: changes.since(copy present, entries),
    conflicts: afterward.conflicts.filter(conflict => not present.conflicts.has(conflict)),
    start: order.from.map(at => Start.of(outlook.milestone_at(afterward, at), warned: added)),
    warnings: holds_slipped(present, order) + cancellations_not_held(plans, order),
    risks: added,
  }
}

fn entries_under(plans: [Plan], present: Snapshot) -> List<Entry> {
  standing.settle(plans, Conditions { at: present.at, level: present.level() })
}

// A risk is only found for a conflict's first time, so this gives any that comes back at the start.
fn Start.of(milestone: Milestone, warned: [Risk]) -> Start {
  begun = milestone.conflicts.map(conflict => Risk { conflict, from: milestone.at, water: :stays })
  Start {
    at: milestone.at,
    changes: milestone.changes,
    risks: begun.filter(it => not warned.has(it)),
  }
}

// A suspension or a waiting cancellation only holds the orders that it names, so a replacement
// would slip out from under it. One that's over by the replacement's start doesn't matter.
fn holds_slipped(present: Snapshot, order: Order) -> List<Warning> {
  var found = List<Warning>()
  if order.only_cancels() { return found }

  from = order.from else present.at
  for replaced in present.entries {
    if not order.cancels.has(replaced.order.number) { continue }
    for waiting in replaced.cancellations {
      if waiting.at <= from or order.cancels.has(waiting.by) { continue }
      found.push(:wont_cancel(by: waiting.by, target: replaced.order.number, at: waiting.at))
    }
  }

  for holder in present.orders() {
    is_over = holder.until is some(until) and until <= from
    if is_over or order.cancels.has(holder.number) { continue }
    for target in holder.suspends {
      if order.cancels.has(target) { found.push(:wont_suspend(by: holder.number, target: target)) }
    }
  }

  found
}

// A Scheduled order makes its cancellations even if it's suspended. One doesn't count if something
// else ends its target first, which may be this order, so `plans` has this one in it.
fn cancellations_not_held(plans: [Plan], order: Order) -> List<Warning> {
  var found = List<Warning>()
  for plan in plans {
    for waiting in first_of(plan.cancellations) {
      if not order.suspends.has(waiting.by) { continue }
      found.push(:still_cancels(by: waiting.by, target: plan.order.number, at: waiting.at))
    }
  }

  found
}
