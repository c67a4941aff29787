// Reading the order book, and posting to it.
import calls { Seen }
import server/backend { Now, Tx, User }
import ../share/order { Directive, Order, Wording }
import ../share/proposal { Basis, Proposal, directive_for }
import ../share/setting { DecimalMark }
import ../share/standing { Entry }
import ./access
import ./book
import ./roles
import ./state { State }

export query list(_user: User, db: State, now: Now) -> List<Entry> { book.entries(db, now) }

// An order, with those that it acts on, and the `later` ones that act on it.
pub data OrderFile { entry: Entry, suspends: List<Entry>, cancels: List<Entry>, later: List<Entry> }

export query file(_user: User, db: State, now: Now, number: Int) -> OrderFile {
  entries = book.entries(db, now)
  entry = entries.first_where(it => it.order.number == number)
    else fail calls.not_found("There's no order #{number}.")
  OrderFile {
    entry,
    suspends: entries.filter(it => entry.order.suspends.has(it.order.number)),
    cancels: entries.filter(it => entry.order.cancels.has(it.order.number)),
    later: entries.filter(it => it.order.suspends.has(number) or it.order.cancels.has(number)),
  }
}

// Returns the new order's number. `mark` is the decimal mark of the browser in which its value was
// typed. It has a default because the dialogs give no value and send none, and so that a tab from a
// release before it was added isn't refused.
// allow(mass-assignment): The settings that they saw are only compared.
export mutation post(
  edit db: State,
  edit tx: Tx,
  seen: Seen<Basis>,
  proposal: Proposal,
  wording: Wording,
  mark: DecimalMark = :point,
) -> Int {
  claim succeeds
    == (roles.with_rank(tx.role).may(:give_orders)
      and seen.value.last_order == (old db).orders.size()
      and has_seen_setting(seen.value, proposal, old db)
      and is_sound(proposal, mark, old db, tx.now))

  // It's saved as it was sent, with its value in the one spelling that its setting gives.
  claim if succeeds {
    db.orders.row(result) is some(order)
      and result == (old db).orders.size() + 1
      and (order.suspends, order.cancels) == (proposal.suspends, proposal.cancels)
      and (order.from, order.until, order.above) == (proposal.from, proposal.until, proposal.above)
      and order.wording == wording.trim()
      and gives_as_proposed(order, proposal, mark, old db)
  }

  // Its value is the one that the form showed, in the same unit.
  claim if succeeds and db.orders.row(result)?.directive is some(directive) {
    any shown in seen.value.settings {
      shown.id == directive.setting_id and shown.scale.read(proposal.value, mark) == directive.value
    }
  }

  posted = access.sign(db, tx, :give_orders)
  check_up_to_date(seen.value, db, proposal)
  directive = read_directive(db, proposal, mark)
  check_limits(proposal, tx.now)
  check_targets(proposal, book.entries(db, tx.now))

  number = db.orders.size() + 1
  db.orders.insert(number, proposal.to_order(number, directive, wording.trim(), posted))
  number
}

spec fn has_seen_setting(seen: Basis, proposal: Proposal, db: State) -> Bool {
  if proposal.setting_id is some(id) and db.settings.row(id) is some(setting) {
    seen.settings.first_where(it => it.id == id) == setting
  }
}

// What NOTES.md asks of a new order.
spec fn is_sound(proposal: Proposal, mark: DecimalMark, db: State, now: Moment) -> Bool {
  has_listed_value = if proposal.setting_id is some(id) {
    db.settings.row(id) is some(setting) and setting.scale.read(proposal.value, mark) is not none
  }

  is_in_time = if proposal.until is some(until) { now < until }
  starts_in_time = if proposal.from is some(start) {
    now < start and (if proposal.until is some(until) { start < until })
  }

  has_effect = proposal.setting_id is not none or proposal.suspends.size > 0
  cancels_for_good = proposal.cancels.size > 0 and proposal.until is none and proposal.above is none
  has_listed_value
    and is_in_time
    and starts_in_time
    and (has_effect or cancels_for_good)
    and are_open_and_distinct(proposal.suspends + proposal.cancels, book.entries(db, now))
}

spec fn are_open_and_distinct(targets: [Int], entries: [Entry]) -> Bool {
  every i in 0..targets.size {
    not targets[..i].has(targets[i])
      and entries.first_where(entry => entry.order.number == targets[i]) is some(target)
      and target.status.is_open()
  }
}

spec fn gives_as_proposed(order: Order, proposal: Proposal, mark: DecimalMark, db: State) -> Bool {
  id = proposal.setting_id else return order.directive is none
  db.settings.row(id) is some(setting)
    and order.directive is some(directive)
    and (directive.setting_id, directive.equipment, directive.name)
      == (setting.id, setting.equipment, setting.name)
    and setting.scale.read(proposal.value, mark) == directive.value
}

// So two engineers can't each post without knowing of the other, and a number that was typed for
// one unit isn't read in another.
fn check_up_to_date(seen: Basis, db: State, proposal: Proposal) {
  Seen.of(seen.last_order).check_unchanged(
    db.orders.size(),
    message: "Another order has just been posted. Check what yours will do now, and post it again.",
  )

  id = proposal.setting_id else return
  setting = db.settings.get(id) else return
  shown = seen.settings.first_where(it => it.id == id)
  message = if shown is some(was) and was.scale == setting.scale {
    "This setting is now called {setting.title()}. Check your order, and post again."
  } else {
    "This setting now takes {setting.scale.describe()}. Check your value, and post again."
  }

  Seen.of(shown).check_unchanged(setting, message: message)
}

fn read_directive(db: State, proposal: Proposal, mark: DecimalMark) -> Directive? {
  setting = db.settings.get(try proposal.setting_id)
    else fail calls.invalid("That setting is no longer on the list of equipment.")
  directive = directive_for(setting, proposal.value, mark)
    else fail calls.invalid(setting.scale.refusal(proposal.value, mark), field: "value")
  directive
}

fn check_limits(proposal: Proposal, now: Moment) {
  if proposal.until is some(until) and until <= now {
    fail calls.invalid("That time has already passed.", field: "until")
  }

  if proposal.from is some(start) {
    if start <= now {
      fail calls.invalid("That time has already passed.", field: "from")
    }

    if proposal.until is some(until) and until <= start {
      fail calls.invalid("An order has to start before its deadline.", field: "from")
    }
  }

  if proposal.setting_id is not none or not proposal.suspends.is_empty() { return }
  if proposal.cancels.is_empty() {
    fail calls.invalid("An order has to give a setting, or suspend or cancel another.")
  }

  if proposal.until is not none or proposal.above is not none {
    fail calls.invalid("A cancellation is for good. Suspend the order if it should come back.")
  }
}

fn check_targets(proposal: Proposal, entries: [Entry]) {
  claim succeeds == are_open_and_distinct(proposal.suspends + proposal.cancels, entries)

  var named = Set<Int>()
  for number in proposal.suspends + proposal.cancels {
    if not named.add(number) { fail calls.invalid("Order #{number} is named twice.") }
    target = entries.first_where(entry => entry.order.number == number)
      else fail calls.invalid("There's no order #{number}.")
    match target.status {
      :expired => fail calls.invalid("Order #{number} has already expired.")
      :canceled => fail calls.invalid("Order #{number} has already been canceled.")
      :carried_out => fail calls.invalid("A cancellation can't be undone. Post the order afresh.")
      :in_force | :on_standby | :suspended | :scheduled => {}
    }
  }
}
