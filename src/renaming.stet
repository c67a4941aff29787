// Proves that what settings are called makes no difference to how the book stands. None of this
// runs.
import ../share/cancellation { Cancellation, are_cancellations_of, makes }
import ../share/standing { Conditions, Entry, follows_rules }
import ./book
import ./state { State }

// Whether they have the same orders, with the same statuses and values, apart from their names.
pub spec fn stand_alike(first: [Entry], second: [Entry]) -> Bool {
  first.size == second.size
    and (every i in 0..first.size {
      first[i].status == second[i].status and first[i].order.is_alike(second[i].order)
    })
}

pub proof fn names_change_no_order(before: State, after: State, now: Moment) {
  require identical(before.orders, after.orders) and identical(before.readings, after.readings)
  require before.is_valid() and after.is_valid()
  claim stand_alike(book.entries(before, now), book.entries(after, now))

  (first, second) = (book.entries(before, now), book.entries(after, now))
  prove book.latest_reading(before)?.level == book.latest_reading(after)?.level
  prove every i in 0..first.size { first[i].order.is_alike(second[i].order) }
  conditions = Conditions { at: now, level: book.latest_reading(before)?.level }
  statuses_agree(first, second, conditions, first.size)
}

spec fn is_worked_out(entries: [Entry], conditions: Conditions) -> Bool {
  every i in 0..entries.size {
    follows_rules(entries[i], entries[..i], conditions)
      and are_cancellations_of(entries[i].cancellations, entries.map(entry => entry.order), i)
  }
}

// An order's status depends only on those before it in the list.
proof fn statuses_agree(first: [Entry], second: [Entry], conditions: Conditions, done: Size) {
  require done <= first.size == second.size
  require every i in 0..first.size { first[i].order.is_alike(second[i].order) }
  require is_worked_out(first, conditions) and is_worked_out(second, conditions)
  claim every i in 0..done { first[i].status == second[i].status }

  if done == 0 { return }
  last = done - 1
  statuses_agree(first, second, conditions, last)
  (firsts, seconds) = (first.map(entry => entry.order), second.map(entry => entry.order))
  prove every j in 0..last {
    every made: Cancellation {
      makes(firsts, j, firsts[last], made) == makes(seconds, j, seconds[last], made)
    }
  }

  prove every made: Cancellation {
    first[last].cancellations.has(made) == second[last].cancellations.has(made)
  }
}
