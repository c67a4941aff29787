// Starting a shift: an operator has a briefing drawn up, reads it, and acknowledges it.
import calls
import server/backend { Now, Tx, User }
import server/private_rows { Private }
import ../share/briefing { Briefing, draw_up }
import ../share/changes
import ../share/order { Signature }
import ./access
import ./book
import ./roles
import ./state { Acknowledgment, State }

pub data Backlog { acknowledged_at: Moment?, change_count: Int }

// How much has changed since the user's last acknowledged briefing.
export query backlog(user: User, db: State, now: Now) -> Backlog {
  claim if succeeds {
    seen = access.last_acknowledgment(db, access.viewer(user), user.id)?.briefing.snapshot
    result.change_count == book.entries(db, now).count(entry => changes.is_owed(entry, seen))
  }

  last = access.last_acknowledgment(db, access.viewer(user), user.id)
  Backlog {
    acknowledged_at: last?.signed.at,
    change_count: changes.since(last?.briefing.snapshot, book.entries(db, now)).size,
  }
}

// Returns the new briefing's id. It replaces any that the user hasn't acknowledged, since each
// lists its changes from the one before, and two that began from the same one could miss some.
export mutation start(edit db: State, edit tx: Tx) -> Text {
  claim succeeds == roles.with_rank(tx.role).may(:work_shifts)

  // It's drawn up from the whole book as it is now, and from the last one that they acknowledged.
  claim if succeeds {
    last = access.last_acknowledgment(old db, access.caller(tx), tx.user_id)
    (whole_book, reading) = (book.entries(old db, tx.now), book.latest_reading(old db))
    db.open_briefings.row(tx.user_id)
      == Private(tx.user_id, draw_up(result, last?.briefing.snapshot, whole_book, reading, tx.now))
  }

  access.permit(tx.role, :work_shifts)
  seen = access.last_acknowledgment(db, access.caller(tx), tx.user_id)?.briefing.snapshot
  id = tx.new_id()
  briefing = draw_up(id, seen, book.entries(db, tx.now), book.latest_reading(db), tx.now)
  db.open_briefings.put(tx.user_id, Private(tx.user_id, briefing))
  id
}

// `later_changes` counts what has happened since the briefing was drawn up.
pub type Stage = open(later_changes: Int) | acknowledged(Signature)

// A tab that was opened before a release ignores new fields, so its reader could sign for something
// that it didn't show. When a briefing gains one, give a field here a name that it has never had.
// Stet then has such a tab reload. `signing` has been `stage` and `sign_off`.
pub data BriefingFile { briefing: Briefing, signing: Stage }

export query file(user: User, db: State, now: Now, id: Text) -> BriefingFile {
  // What's sent to the page is the saved copy, whatever the book says now.
  claim if access.acknowledgment(db, access.viewer(user), id) is some(record) {
    succeeds
      and result
        == BriefingFile { briefing: record.briefing, signing: :acknowledged(record.signed) }
  } else if succeeds {
    result.signing is :open(_)
      and result.briefing.id == id
      and db.open_briefings.row(user.id) == Private(user.id, result.briefing)
  }

  viewer = access.viewer(user)
  if access.acknowledgment(db, viewer, id) is some(record) {
    return BriefingFile { briefing: record.briefing, signing: :acknowledged(record.signed) }
  }

  briefing = access.open_briefing(db, viewer, id)
  later = changes.since(briefing.snapshot, book.entries(db, now))
  BriefingFile { briefing, signing: :open(later.size) }
}

// This doesn't look at the book at all. What's signed is the briefing that was read.
export mutation acknowledge(edit db: State, edit tx: Tx, id: Text) {
  // Whatever has been posted, they can acknowledge their open briefing, and it's then on record.
  claim if roles.with_rank(tx.role).may(:work_shifts)
      and access.open_briefing(old db, access.caller(tx), id) returns _ {
    succeeds
  }

  claim if succeeds { db.acknowledgments.row(id)?.owner == tx.user_id }

  signed = access.sign(db, tx, :work_shifts)
  if db.acknowledgments.get(id)?.owner == tx.user_id { return }  // They did so in another tab.

  briefing = access.open_briefing(db, access.caller(tx), id)
  db.acknowledgments.insert(id, Private(tx.user_id, Acknowledgment { briefing, signed }))
  db.open_briefings.remove(tx.user_id)
}
