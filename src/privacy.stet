// Proves that an operator learns nothing by asking for someone else's briefing. Nothing calls this.
import calls { CallError }
import error
import server/backend { Now, User }
import server/private_rows { Private }
import ../share/briefing { Briefing }
import ./briefings { BriefingFile }
import ./roles { Role }
import ./state { Acknowledgment, State }

type Outcome = replied(BriefingFile) | refused(CallError) | failed(error.Error)

fn ask_for(user: User, db: State, now: Now, id: Str) -> Outcome {
  file = briefings.file(user, db, now, id) catch failure {
    match failure {
      CallError(refusal) => return :refused(refusal)
      error.Error(fault) => return :failed(fault)
    }
  }

  :replied(file)
}

// Whichever id an operator asks for, the reply or the refusal is the same after another person has
// started a briefing and acknowledged one, whatever is in those.
pub fn others_shifts_change_no_file(
  edit db: State,
  user: User,
  now: Now,
  asked_id: Str,
  other_id: Str,
  opened: Briefing,
  record: Acknowledgment,
) -> ProofOnly<Bool> fails nothing {
  claim result

  // This doesn't ask access.stet, or a mistake there would change the rule along with the code.
  is_outsider = user.role < Role.engineer.rank() and user.id != other_id
  if not is_outsider or db.acknowledgments.has(record.briefing.id) { return proof_only(true) }

  before = ask_for(user, db, now, asked_id)
  db.open_briefings.put(other_id, Private(other_id, opened))
  db.acknowledgments.put(record.briefing.id, Private(other_id, record))
  proof_only(identical(before, ask_for(user, db, now, asked_id)))
}
