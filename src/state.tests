// These tests break each rule in `State.rules` on purpose. The mutations never do, so nothing else
// would notice if a rule were weakened or removed.
import ./fixtures { percent }

const noon = Moment.epoch() + 12h

fn gate(id: Str) -> Setting {
  Setting { id, equipment: "Gate", name: "Opening", scale: percent() }
}

fn sample_state() -> State {
  var sample = State {}
  sample.settings.insert("gate", gate("gate"))
  sample
}

// Whether the rules let someone make this edit at noon. Their id is their role's name.
fn is_allowed(role: Role, make_edit: fn(edit State)) -> Bool {
  before = sample_state()
  var after = copy before, tx = saved_state.fake_tx(role.name, noon, role.rank())
  make_edit(edit after)
  saved_state.run_rules(before, after, edit tx)
  tx.broken_rule is none
}

test "only a supervisor sets someone else's name" {
  expect is_allowed(:supervisor, db => db.names.put("ann", "Ann"))
  expect not is_allowed(each(Role.operator, Role.engineer), db => db.names.put("ann", "Ann"))
}

test "only those who give orders list equipment" {
  expect is_allowed(:engineer, db => db.settings.put("new", gate("new")))
  expect not is_allowed(:operator, db => db.settings.put("new", gate("new")))
}
