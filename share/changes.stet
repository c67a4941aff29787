// The differences between the book as someone saw it and the book as it is.
import ./snapshot { Snapshot }
import ./standing { Entry, Status }

// `was` is none for an order that's new to them.
pub data Change { entry: Entry, was: Status? }

// These are in the order that an operator should read them.
pub table ChangeKind | heading: Str {
  into_force         | "Came into force"
  out_of_force       | "No longer in force"
  other              | "Other changes"
  came_and_went      | "Came and went in between"
}

pub fn Change.kind(self) -> ChangeKind {
  if @entry.status is :in_force { return :into_force }
  if @was is some(:in_force) { return :out_of_force }
  if @was is none and @entry.status is :expired | :canceled { :came_and_went } else { :other }
}

// Someone who has seen nothing yet gets the open orders, and is spared the book's history.
pub fn since(seen: Snapshot?, entries: [Entry]) -> List<Change> {
  // No order comes into force or goes out of it unreported.
  claim every entry in entries {
    if (entry.status == :in_force) != (status_in(seen, entry.order.number) == some(:in_force)) {
      any change in result { change.entry == entry }
    }
  }

  claim every change in result {
    entries.has(change.entry) and change.was != some(change.entry.status)
  }

  entries
    .map(entry => Change { entry, was: status_in(seen, entry.order.number) })
    .filter(change => is_news(change, seen))
}

fn is_news(change: Change, seen: Snapshot?) -> Bool {
  if change.was is some(was) { return was != change.entry.status }
  change.entry.status.is_open()
    or (seen is some(snapshot) and change.entry.order.number > snapshot.last_order)
}

pub fn status_in(seen: Snapshot?, number: Int) -> Status? {
  claim match result {
    some(status) => seen is some(snapshot)
      and (any entry in snapshot.entries {
        entry.order.number == number and entry.status == status
      })
    none => if seen is some(snapshot) {
      every entry in snapshot.entries { entry.order.number != number }
    }
  }

  (try seen).entries.first_where(entry => entry.order.number == number)?.status
}
