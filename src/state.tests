// These tests break each rule in state_rules.stet on purpose. The mutations never do, so nothing
// else would notice if a rule were weakened or removed.
import ../share/briefing { draw_up }
import ../share/proposal { directive_for }
import ../share/setting { Label }
import ./fixtures { percent }

const noon = Moment.epoch() + 12h

fn gate(id: Str) -> Setting {
  Setting { id, equipment: "Gate", name: id, scale: percent() }
}

fn by(role: Role, at: Moment = noon) -> Signature {
  Signature { user_id: role.name, name: "The {role.name}", at }
}

// It has the right account and time, but another person's name.
fn misnamed(role: Role) -> Signature { Signature { ..by(role), name: by(:supervisor).name } }

fn order(number: Int, posted: Signature, cancels: [Int] = []) -> Order {
  Order { number, cancels, wording: "Because.", posted }
}

fn giving(number: Int, setting_id: Str) -> Order {
  Order { ..order(number, by(:engineer)), directive: directive_for(gate(setting_id), "20", :point) }
}

fn reading(number: Int, logged: Signature) -> Reading { Reading { number, level: 212, logged } }

fn empty_briefing(id: Str, at: Moment = noon) -> Briefing { draw_up(id, none, [], none, at) }

fn signed_by(role: Role, briefing: Briefing) -> Private<Acknowledgment> {
  Private(role.name, Acknowledgment { briefing, signed: by(role) })
}

fn sample_state() -> State {
  var sample = State {}
  for role in Role.all { sample.names.insert(role.name, by(role).name) }
  sample.settings.insert("gate", gate("gate"))
  sample.settings.insert("spare", gate("spare"))
  sample.settings.insert("twin", Setting { ..gate("twin"), name: "spare" })
  sample.last_names.insert("removed", gate("removed").full_name())
  sample.orders.insert(1, giving(1, "gate"))
  sample.readings.insert(1, reading(1, by(:operator)))
  sample.readings.insert(2, Reading { ..reading(2, by(:operator)), struck: by(:supervisor) })
  sample.acknowledgments.insert("old", signed_by(:operator, empty_briefing("old")))
  sample.open_briefings.insert("operator", Private("operator", empty_briefing("open")))
  sample
}

// Whether the rules let someone make this edit at noon. Their id is their role's name.
fn is_allowed(role: Role, make_edit: fn(edit State)) -> Bool {
  before = sample_state()
  var after = copy before, tx = saved_state.fake_tx(role.name, noon, role.rank())
  make_edit(edit after)
  saved_state.run_rules(before, after, edit tx)
  tx.broken_rule is none
}

test "only a supervisor sets someone else's name" {
  expect is_allowed(:supervisor, db => db.names.put("ann", "Ann"))
  expect not is_allowed(each(Role.operator, Role.engineer), db => db.names.put("ann", "Ann"))
}

test "only those who give orders list equipment" {
  expect is_allowed(:engineer, db => db.settings.put("new", gate("new")))
  expect not is_allowed(:operator, db => db.settings.put("new", gate("new")))
  expect is_allowed(:engineer, db => db.last_names.put("gate", gate("gate").full_name()))
  expect not is_allowed(:operator, db => db.last_names.put("gate", gate("gate").full_name()))
  expect not is_allowed(:operator, db => db.revisions.put("gate", "new"))
  expect not is_allowed(:operator, db => db.successors.put("removed", "gate"))
}

test "a setting stays while an open order gives it" {
  expect not is_allowed(:engineer, db => db.settings.remove("gate"))
  expect is_allowed(:engineer, db => db.settings.remove("spare"))
}

fn rename(edit db: State, id: Str, equipment: Label, name: Label) {
  db.settings.put(id, Setting { ..gate(id), equipment, name })
  db.last_names.put(id, FullName { equipment, name })
}

test "no setting is given a name that another has" {
  expect is_allowed(:engineer, db => rename(edit db, "gate", "GATE", "GA TE"))
  expect not is_allowed(:engineer, db => rename(edit db, each("gate", "new"), "GATE", "SPA RE"))
}

test "a name that an earlier release listed twice stops no other change, and can be mended" {
  twin = Setting { ..gate("twin"), name: "spare" }
  expect is_allowed(:engineer, db => db.settings.put("twin", Setting {
    ..twin,
    scale: :positions(["On", "Off"]),
  }))

  expect is_allowed(:engineer, db => rename(edit db, "twin", "Gate", "Heater"))
}

test "a setting and its orders are renamed together" {
  lift = Setting { ..gate("gate"), name: "Lift" }
  expect not is_allowed(:engineer, db => db.settings.put("gate", lift))
  expect not is_allowed(:engineer, db => db.last_names.put("gate", lift.full_name()))
  expect not is_allowed(:engineer, db => db.last_names.remove("removed"))
  expect not is_allowed(:engineer, db => db.settings.put("removed", Setting {
    ..lift,
    id: "removed",
  }))

  expect is_allowed(:engineer, db => db.settings.put("removed", gate("removed")))
}

test "a setting is saved under its id" {
  key = each("new", "spare")
  expect not is_allowed(:engineer, db => db.settings.put(key, Setting { ..gate(key), id: "gate" }))
}

test "an order gives a setting that's listed" {
  expect is_allowed(:engineer, db => db.orders.put(2, giving(2, "spare")))
  expect not is_allowed(:engineer, db => db.orders.put(2, giving(2, "unlisted")))
}

test "an order is never edited or removed" {
  expect not is_allowed(:supervisor, db => db.orders.remove(1))
  expect not is_allowed(:engineer, db => {
    _ = db.orders.update(1, it => { it.wording = "No." })
  })
}

test "an order is signed by someone who gives orders" {
  expect is_allowed(:engineer, db => db.orders.put(2, order(2, by(:engineer))))
  expect not is_allowed(:operator, db => db.orders.put(2, order(2, by(:operator))))
  expect not is_allowed(:engineer, db => db.orders.put(2, order(2, by(:supervisor))))
  expect not is_allowed(:engineer, db => db.orders.put(2, order(2, by(:engineer, at: noon - 1h))))
}

fn may_start(from: Moment, until: Moment? = none) -> Bool {
  is_allowed(:engineer, db => db.orders.put(2, Order { ..giving(2, "gate"), from, until }))
}

test "an order starts after it's posted, and before its deadline" {
  expect may_start(noon + 1ms) and may_start(noon + 1h, until: noon + 1h + 1ms)
  expect not may_start(noon) and not may_start(noon + 1h, until: noon + 1h)
}

test "an order suspends or cancels only earlier orders" {
  expect is_allowed(:engineer, db => db.orders.put(2, order(2, by(:engineer), cancels: [1])))
  expect not is_allowed(:engineer, db => db.orders.put(2, order(2, by(:engineer), cancels: [2])))
  expect not is_allowed(:engineer, db => db.orders.put(2, Order {
    ..giving(2, "gate"),
    suspends: [3],
  }))
}

test "orders are numbered in turn" {
  expect not is_allowed(:engineer, db => db.orders.put(0, order(0, by(:engineer))))
  expect not is_allowed(:engineer, db => db.orders.put(each(2, 3), order(3, by(:engineer))))
}

test "a reading is only logged or struck out, by someone who works shifts" {
  expect is_allowed(:operator, db => db.readings.put(3, reading(3, by(:operator))))
  expect not is_allowed(:engineer, db => db.readings.put(3, reading(3, by(:engineer))))
  expect not is_allowed(:supervisor, db => db.readings.put(3, reading(3, by(:operator))))
  expect not is_allowed(
    :operator,
    db => db.readings.put(3, reading(3, by(:operator, at: noon - 1h))),
  )

  struck = Reading { ..reading(1, by(:operator)), struck: by(:operator) }
  expect is_allowed(:operator, db => db.readings.put(1, struck))
  expect not is_allowed(:supervisor, db => db.readings.put(1, struck))
  expect not is_allowed(:operator, db => db.readings.put(1, Reading { ..struck, level: 200 }))
  expect not is_allowed(:operator, db => db.readings.remove(1))
}

test "a reading that's struck out is never restored, or struck out again" {
  again = Reading { ..reading(2, by(:operator)), struck: each(none, some(by(:operator))) }
  expect not is_allowed(:operator, db => db.readings.put(2, again))
}

test "readings are saved under their numbers, with no gaps" {
  (key, number) = each((0, 0), (4, 4), (3, 4), (4, 3))
  expect not is_allowed(:operator, db => db.readings.put(key, reading(number, by(:operator))))
}

test "a briefing is never edited, and only its reader replaces it" {
  newer = Private("operator", empty_briefing("newer"))
  expect is_allowed(:operator, db => db.open_briefings.put("operator", newer))
  expect not is_allowed(:supervisor, db => db.open_briefings.put("operator", newer))

  edited = Private("operator", empty_briefing("open", at: noon + 1m))
  expect not is_allowed(:operator, db => db.open_briefings.put("operator", edited))
}

test "an acknowledgment is never changed or removed" {
  expect not is_allowed(each(Role.all), db => db.acknowledgments.remove("old"))
  other = signed_by(:operator, empty_briefing("open"))
  expect not is_allowed(:operator, db => db.acknowledgments.put("old", other))
}

test "an operator signs exactly the briefing that they had open, under its id" {
  as_read = signed_by(:operator, empty_briefing("open"))
  expect is_allowed(:operator, db => db.acknowledgments.put("open", as_read))
  expect not is_allowed(:supervisor, db => db.acknowledgments.put("open", as_read))
  expect not is_allowed(:operator, db => db.acknowledgments.put("another", as_read))

  redrawn = signed_by(:operator, empty_briefing("open", at: noon + 1m))
  expect not is_allowed(:operator, db => db.acknowledgments.put("open", redrawn))
}

test "nobody signs in another's name, even by taking that name in the same change" {
  (engineer, operator) = (misnamed(:engineer), misnamed(:operator))
  expect not is_allowed(:engineer, db => db.orders.put(2, order(2, engineer)))
  expect not is_allowed(:operator, db => db.readings.put(3, reading(3, operator)))

  struck = Reading { ..reading(1, by(:operator)), struck: operator }
  expect not is_allowed(:operator, db => db.readings.put(1, struck))

  record = Acknowledgment { briefing: empty_briefing("open"), signed: operator }
  expect not is_allowed(
    :operator,
    db => db.acknowledgments.put("open", Private("operator", record)),
  )
  expect not is_allowed(:engineer, db => {
    db.names.put("engineer", engineer.name)
    db.orders.put(2, order(2, engineer))
  })
}
