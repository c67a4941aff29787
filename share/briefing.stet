// What an operator reads at the start of a shift. The server saves it before showing it, with its
// own copy of every order, so nothing that happens afterward can alter it.
import json { Json }
import ./changes { Change }
import ./conflicts { are_conflicts_of }
import ./order { Level }
import ./snapshot { Reading, Snapshot }
import ./standing { Entry }

// `since` and `earlier_level` come from the last briefing that they acknowledged, if there's one.
pub data Briefing {
  id: Text,
  since: Moment?,
  earlier_level: Level?,
  snapshot: Snapshot,
  changes: List<Change>,
}

// Whoever may read one may see all of it.
pub Briefing is Json

pub fn draw_up(
  id: Str,
  seen: Snapshot?,
  whole_book: [Entry],
  reading: Reading?,
  now: Moment,
) -> Briefing {
  // No order comes into force or goes out of it unreported.
  claim every entry in whole_book {
    if (entry.status == :in_force)
        != (changes.status_in(seen, entry.order.number) == some(:in_force)) {
      any change in result.changes { change.entry == entry }
    }
  }

  // A conflict is shown at every shift, and not only at the first.
  claim are_conflicts_of(result.snapshot.conflicts, whole_book)

  Briefing {
    id,
    since: seen?.at,
    earlier_level: seen?.level(),
    snapshot: Snapshot.of(whole_book, reading, now),
    changes: changes.since(seen, whole_book),
  }
}
