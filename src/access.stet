// Who may see and do what. Queries and mutations ask here, and don't test the user themselves.
// Everyone who is signed in may read the orders, the equipment and the water levels.
import calls
import server/backend { Tx, User }
import server/private_rows { Private }
import ../share/briefing { Briefing }
import ../share/order { Signature }
import ./account
import ./roles { Duty }
import ./state { Acknowledgment, State }

pub fn permit(rank: Int, duty: Duty) {
  claim succeeds == roles.with_rank(rank).may(duty)

  if not roles.with_rank(rank).may(duty) { fail calls.forbidden(refusal(duty)) }
}

table refusal(duty: Duty) -> Str {
  :give_orders or :review_shifts => "Only an engineer or a supervisor can do that."
  :work_shifts                   => "Only an operator or a supervisor can do that."
  :manage_people                 => "Only a supervisor can do that."
}

// Returns the caller's signature for what they're about to save, if it's among their duties.
pub fn sign(db: State, tx: Tx, duty: Duty) -> Signature {
  permit(tx.role, duty)
  Signature { user_id: tx.user_id, name: account.name_of(db, tx.user_id), at: tx.now }
}

// ## Briefings and acknowledgments

// Whoever is asking. Only this module can make one, so a query can't ask as someone else.
pub type Viewer { id: Text, pub readonly may_review: Bool }

pub fn viewer(user: User) -> Viewer {
  claim result.id == user.id and result.may_review == (roles.with_rank(user.role) != :operator)

  viewer_with(user.id, user.role)
}

pub fn caller(tx: Tx) -> Viewer {
  claim result.id == tx.user_id and result.may_review == (roles.with_rank(tx.role) != :operator)

  viewer_with(tx.user_id, tx.role)
}

fn viewer_with(id: Str, rank: Int) -> Viewer {
  Viewer { id, may_review: roles.with_rank(rank).may(:review_shifts) }
}

pub spec fn Viewer.may_see(self, owner: Str) -> Bool { owner == @id or @may_review }

pub fn look_inside<T>(asker: Viewer, stored: Private<T>) -> read T? {
  from stored

  claim (result is not none) == (stored.owner == asker.id or asker.may_review)

  stored.read(private_rows.read_as(if asker.may_review { stored.owner } else { asker.id }))
}

pub fn open_briefing(db: State, asker: Viewer, id: Str) -> Briefing {
  claim succeeds
    == (db.open_briefings.row(asker.id) is some(stored)
      and stored.owner == asker.id
      and look_inside(asker, stored)?.id == id)
  claim if succeeds { db.open_briefings.row(asker.id) == Private(asker.id, result) }

  if db.open_briefings.get(asker.id) is some(stored)
      and stored.owner == asker.id
      and look_inside(asker, stored) is some(briefing)
      and briefing.id == id {
    return briefing
  }

  fail calls.not_found("That briefing isn't yours, or you've since started a newer one.")
}

pub fn acknowledgment(db: State, asker: Viewer, id: Str) -> Acknowledgment? {
  claim match db.acknowledgments.row(id) {
    some(stored) if asker.may_see(stored.owner) =>
      result is some(record) and stored == Private(stored.owner, record)
    else => result is none
  }

  stored = try db.acknowledgments.get(id)
  copy try look_inside(asker, stored)
}

pub spec fn is_last(db: State, operator_id: Str, id: Str) -> Bool {
  db.acknowledgments.row(id)?.owner == operator_id
    and (every other: Text {
      if db.acknowledgments.row(other)?.owner == operator_id { other <= id }
    })
}

pub fn last_acknowledgment(db: State, asker: Viewer, operator_id: Str) -> Acknowledgment? {
  // It's the one of theirs whose id sorts last. The store's ids do so even if the clock goes back.
  claim every id: Text {
    if asker.may_see(operator_id) and is_last(db, operator_id, id) {
      result is not none and result == acknowledgment(db, asker, id)
    }
  }

  claim if result is not none {
    any id: Text { is_last(db, operator_id, id) }
  }

  newest =
    db.acknowledgments.all_with_key(it => it.operator, operator_id).reversed().limit(1).keys()
  acknowledgment(db, asker, try newest.first())
}

// The ids of the acknowledgments that they may read, oldest first.
pub fn acknowledgment_ids(db: State, asker: Viewer) -> List<Text> {
  claim every id: Text {
    result.has(id) == (db.acknowledgments.row(id) is some(stored) and asker.may_see(stored.owner))
  }

  if asker.may_review { return db.acknowledgments.all().keys() }
  db.acknowledgments.all_with_key(it => it.operator, asker.id).keys()
}
