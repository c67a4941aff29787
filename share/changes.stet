// The differences between the book as someone saw it and the book as it is.
import ./snapshot { Snapshot }
import ./standing { Entry, Status, is_newest_first }

// `was` is none for an order that's new to them.
pub data Change { entry: Entry, was: Status? }

// These are in the order that an operator should read them.
pub table ChangeKind | heading: Str {
  into_force         | "Came into force"
  out_of_force       | "No longer in force"
  other              | "Other changes"
  came_and_went      | "Came and went in between"
}

pub fn Change.kind(self) -> ChangeKind {
  spec is_in_force = @entry.status == :in_force
  claim (result == :into_force) == is_in_force
  claim (result == :out_of_force) == (@was == some(:in_force) and not is_in_force)
  claim (result == :came_and_went) == (@was is none and @entry.status is :expired | :canceled)

  if @entry.status is :in_force { return :into_force }
  if @was is some(:in_force) { return :out_of_force }
  if @was is none and @entry.status is :expired | :canceled { :came_and_went } else { :other }
}

// Whether these are the changes that are owed to someone who has seen that, and no others.
pub spec fn are_changes_since(found: [Change], seen: Snapshot?, entries: [Entry]) -> Bool {
  none_is_missed = every entry in entries {
    if is_owed(entry, seen) {
      any change in found { change.entry == entry }
    }
  }

  each_is_true = every change in found {
    entries.has(change.entry)
      and is_owed(change.entry, seen)
      and change.was == status_in(seen, change.entry.order.number)
  }

  none_is_missed and each_is_true and found.size == entries.count(entry => is_owed(entry, seen))
}

// What a briefing has, as NOTES.md words it. A snapshot leaves out the orders that had ended.
pub spec fn is_owed(entry: Entry, seen: Snapshot?) -> Bool {
  snapshot = seen else return not has_ended(entry)
  match status_in(seen, entry.order.number) {
    some(status) => entry.status != status
    none => entry.order.number > snapshot.last_order or not has_ended(entry)
  }
}

pub spec fn has_ended(entry: Entry) -> Bool { entry.status is :expired | :canceled | :carried_out }

// Someone who has seen nothing yet gets the open orders, and is spared the book's history.
pub fn since(seen: Snapshot?, entries: [Entry]) -> List<Change> {
  // No order that's in force at just one of the two moments goes unreported. The next claim implies
  // this, but this would still catch a mistake that `is_owed` and the code had in common.
  claim every entry in entries {
    if (entry.status == :in_force) != (status_in(seen, entry.order.number) == some(:in_force)) {
      any change in result { change.entry == entry }
    }
  }

  claim are_changes_since(result, seen, entries)

  entries
    .map(entry => Change { entry, was: status_in(seen, entry.order.number) })
    .filter(change => is_news(change, seen))
}

fn is_news(change: Change, seen: Snapshot?) -> Bool {
  if change.was is some(was) { return was != change.entry.status }
  change.entry.status.is_open()
    or (seen is some(snapshot) and change.entry.order.number > snapshot.last_order)
}

pub fn status_in(seen: Snapshot?, number: Int) -> Status? {
  claim match result {
    some(status) => seen is some(snapshot)
      and (any entry in snapshot.entries {
        entry.order.number == number and entry.status == status
      })
    none => if seen is some(snapshot) {
      every entry in snapshot.entries { entry.order.number != number }
    }
  }

  (try seen).entries.first_where(entry => entry.order.number == number)?.status
}

// What an operator can count on, in terms of two whole books: `earlier`, as it stood at their last
// briefing, and `later`, as it stands at this one.
pub proof fn what_is_reported(earlier: [Entry], seen: Snapshot, later: [Entry]) {
  require is_newest_first(earlier) and seen.shows(earlier)

  // An order that was open is reported exactly when its status differs, along with the one that
  // they saw. So they hear of one that's canceled or expires while it's suspended or on standby.
  claim every before in earlier {
    every after in later {
      if after.order.number == before.order.number and not has_ended(before) {
        since(seen, later).has(Change { entry: after, was: before.status })
          == (after.status != before.status)
      }
    }
  }

  // An order that was posted in between is reported as new, even if it has already ended.
  claim every posted in later {
    number = posted.order.number
    if number >= 1 and (every before in earlier { before.order.number < number }) {
      since(seen, later).has(Change { entry: posted, was: none })
    }
  }

  // An order that had ended isn't reported again, unless the clock was set back and it has
  // reopened.
  claim every before in earlier {
    every after in later {
      if after.order.number == before.order.number and has_ended(before) {
        (any change in since(seen, later) { change.entry == after }) == (not has_ended(after))
      }
    }
  }
}
