// Who may see and do what. Queries and mutations ask here, and don't test the user themselves.
import calls
import ./roles { Duty }

pub fn permit(rank: Int, duty: Duty) {
  claim succeeds == roles.with_rank(rank).may(duty)

  if not roles.with_rank(rank).may(duty) { fail calls.forbidden(refusal(duty)) }
}

table refusal(duty: Duty) -> Str {
  :give_orders or :review_shifts => "Only an engineer or a supervisor can do that."
  :work_shifts                   => "Only an operator or a supervisor can do that."
  :manage_people                 => "Only a supervisor can do that."
}
