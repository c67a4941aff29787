// Who may see and do what. Queries and mutations ask here, and don't test the user themselves.
import calls
import server/backend { Tx }
import ../share/order { Signature }
import ./account
import ./roles { Duty }
import ./state { State }

pub fn permit(rank: Int, duty: Duty) {
  claim succeeds == roles.with_rank(rank).may(duty)

  if not roles.with_rank(rank).may(duty) { fail calls.forbidden(refusal(duty)) }
}

table refusal(duty: Duty) -> Str {
  :give_orders or :review_shifts => "Only an engineer or a supervisor can do that."
  :work_shifts                   => "Only an operator or a supervisor can do that."
  :manage_people                 => "Only a supervisor can do that."
}

// Returns the caller's signature for what they're about to save, if it's among their duties.
pub fn sign(db: State, tx: Tx, duty: Duty) -> Signature {
  permit(tx.role, duty)
  Signature { user_id: tx.user_id, name: account.name_of(db, tx.user_id), at: tx.now }
}
