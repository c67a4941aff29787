// Starting a shift: an operator has a briefing drawn up, reads it, and acknowledges it.
import calls
import server/backend { Now, Tx, User }
import server/private_rows { Private }
import ../share/briefing { Briefing, draw_up }
import ../share/changes
import ../share/order { Signature }
import ./access
import ./book
import ./state { Acknowledgment, State }

pub data Backlog { acknowledged_at: Moment?, change_count: Int }

// How much has changed since the user's last acknowledged briefing.
export query backlog(user: User, db: State, now: Now) -> Backlog {
  last = access.last_acknowledgment(db, access.viewer(user), user.id)
  Backlog {
    acknowledged_at: last?.signed.at,
    change_count: changes.since(last?.briefing.snapshot, book.entries(db, now)).size,
  }
}

// Returns the new briefing's id. It replaces any that the user hasn't acknowledged, since each
// lists its changes from the one before, and two that began from the same one could miss some.
export mutation start(edit db: State, edit tx: Tx) -> Text {
  access.permit(tx.role, :work_shifts)
  seen = access.last_acknowledgment(db, access.caller(tx), tx.user_id)?.briefing.snapshot
  id = tx.new_id()
  briefing = draw_up(id, seen, book.entries(db, tx.now), book.latest_reading(db), tx.now)
  db.open_briefings.put(tx.user_id, Private(tx.user_id, briefing))
  id
}

// `later_changes` counts what has happened since the briefing was drawn up.
pub type Stage = open(later_changes: Int) | acknowledged(Signature)
pub data BriefingFile { briefing: Briefing, stage: Stage }

export query file(user: User, db: State, now: Now, id: Text) -> BriefingFile {
  viewer = access.viewer(user)
  if access.acknowledgment(db, viewer, id) is some(record) {
    return BriefingFile { briefing: record.briefing, stage: :acknowledged(record.signed) }
  }

  briefing = access.open_briefing(db, viewer, id)
  later = changes.since(briefing.snapshot, book.entries(db, now))
  BriefingFile { briefing, stage: :open(later.size) }
}

// This doesn't look at the book at all. What's signed is the briefing that was read.
export mutation acknowledge(edit db: State, edit tx: Tx, id: Text) {
  signed = access.sign(db, tx, :work_shifts)
  if db.acknowledgments.get(id)?.owner == tx.user_id { return }  // They did so in another tab.

  briefing = access.open_briefing(db, access.caller(tx), id)
  db.acknowledgments.insert(id, Private(tx.user_id, Acknowledgment { briefing, signed }))
  db.open_briefings.remove(tx.user_id)
}
