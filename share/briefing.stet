// What an operator reads at the start of a shift. The server saves it before showing it, with its
// own copy of every order, so nothing that happens afterward can alter it.
import json { Json }
import ./changes { Change, are_changes_since }
import ./foresight { foretells }
import ./freshness { Freshness }
import ./order { Level }
import ./outlook { Milestone }
import ./snapshot { Reading, Snapshot }
import ./standing { Entry }

// `since` and `earlier_level` come from the last briefing that they acknowledged, if there's one.
pub data Briefing {
  id: Text,
  since: Moment?,
  earlier_level: Level?,
  snapshot: Snapshot,
  changes: List<Change>,

  // It's none in one from a release that showed neither a warning nor who logged the reading.
  freshness: Freshness? = none,

  // It's none in one from a release that didn't say what was due in the next 12 hours.
  due: List<Milestone>? = none,
}

// Whoever may read one may see all of it.
pub Briefing is Json

pub fn draw_up(
  id: Str,
  seen: Snapshot?,
  whole_book: [Entry],
  reading: Reading?,
  now: Moment,
) -> Briefing {
  claim are_changes_since(result.changes, seen, whole_book)

  // The next briefing starts from this snapshot. It has the conflicts too, so each is shown at
  // every shift, and not only at the first.
  claim result.snapshot.shows(whole_book)
  claim result.snapshot.reading == reading and result.snapshot.at == now
  claim result.freshness == Freshness.of(reading, now)
  claim result.due is some(said) and foretells(said, result.snapshot, now + 12h)
  claim result.id == id
    and result.since == seen?.at
    and result.earlier_level == seen?.reading?.level

  snapshot = Snapshot.of(whole_book, reading, now)
  due = outlook.due(snapshot)
  Briefing {
    id,
    since: seen?.at,
    earlier_level: seen?.level(),
    snapshot,
    changes: changes.since(seen, whole_book),
    freshness: Freshness.of(reading, now),
    due,
  }
}
