// The rules about how the saved data may change, with a function for each. `State.rules` runs them
// all after every change, and if one is broken, nothing is saved.
//
// A rule that ends in `proved require` is proved as well, so no mutation can break it. Two others
// are proved in `State.rules`, and two say that they're only checked.
import server/private_rows { Reader }
import server/saved_state { Tx }
import ../share/order { Signature }
import ../share/snapshot { Reading }
import ./book
import ./roles { Duty }
import ./state { State }

fn may(tx: Tx, duty: Duty) -> Bool { roles.with_rank(tx.role).may(duty) }

// A signature has to be the caller's own, in the name that they had before this change, and can't
// be backdated.
fn is_genuine(signature: Signature, before: State, tx: Tx) -> Bool {
  signature.user_id == tx.user_id
    and signature.name == (before.names.get(tx.user_id) else "")
    and signature.at == tx.now
}

// ## People

// This is only checked, and isn't proved.
pub fn supervisors_set_names(before: State, after: State, edit tx: Tx) {
  is_own = after.names.all_changes(before.names, (member_id, _, _) => member_id == tx.user_id)
  tx.guard_rule("only a supervisor sets someone else's name", is_own or may(tx, :manage_people))
}

// ## Equipment

pub fn order_givers_list_equipment(before: State, after: State, edit tx: Tx) {
  may_list = may(tx, :give_orders)
  holds = after.settings.all_changes(before.settings, (_, _, _) => may_list)
    and after.last_names.all_changes(before.last_names, (_, _, _) => may_list)
    and after.revisions.all_changes(before.revisions, (_, _, _) => may_list)
    and after.successors.all_changes(before.successors, (_, _, _) => may_list)
  kept = tx.keeps_rule("only those who give orders list equipment", holds)
  proved require kept
}

// Otherwise its orders couldn't be replaced, and it could be listed again without their values.
pub fn settings_in_use_stay(before: State, after: State, edit tx: Tx) {
  holds = after.settings.all_changes(before.settings, (id, _, setting) => {
    setting is not none or book.open_orders_for(after, id, tx.now).is_empty()
  })

  kept = tx.keeps_rule("a setting stays while an open order gives it", holds)
  proved require kept
}

// This isn't an invariant, since an earlier release may have listed a name twice.
pub fn new_names_are_free(before: State, after: State, edit tx: Tx) {
  holds = after.settings.all_changes(before.settings, (_, old_setting, new_setting) => {
    setting = new_setting else return true
    name = setting.full_name()
    if old_setting?.full_name() == name { return true }
    listed = after.settings.all().values()
    listed.all(other => other.id == setting.id or not other.full_name().is_same_as(name))
  })

  kept = tx.keeps_rule("no setting is given a name that another has", holds)
  proved require kept
}

pub fn orders_follow_renames(before: State, after: State, edit tx: Tx) {
  is_recorded = after.settings.all_changes(before.settings, (id, old_setting, new_setting) => {
    name = new_setting?.full_name() else return true
    old_setting?.full_name() == name
      or after.last_names.get(id) == name
      or (old_setting is none and not after.last_names.has(id))
  })

  is_as_listed = after.last_names.all_changes(before.last_names, (id, _, name) => {
    name is not none and after.settings.get(id)?.full_name() == name
  })

  kept =
    tx.keeps_rule("a setting and its orders are renamed together", is_recorded and is_as_listed)
  proved require kept
}

// ## Orders

pub fn orders_stay(before: State, after: State, edit tx: Tx) {
  holds = after.orders.all_old_rows(before.orders, _ => false)
  kept = tx.keeps_rule("an order is never edited or removed", holds)
  proved require kept
}

pub fn orders_are_signed(before: State, after: State, edit tx: Tx) {
  holds = after.orders.all_new_values(
    before.orders,
    order => order.posted,
    posted => may(tx, :give_orders) and is_genuine(posted, before, tx),
  )
  kept = tx.keeps_rule("an order is signed by someone who gives orders", holds)
  proved require kept
}

pub fn orders_start_in_time(before: State, after: State, edit tx: Tx) {
  holds = after.orders.all_changes(before.orders, (_, _, order) => {
    start = order?.from else return true
    tx.now < start and (if order?.until is some(until) { start < until } else { true })
  })

  kept = tx.keeps_rule("an order starts after it's posted, and before its deadline", holds)
  proved require kept
}

// This and the next return whether they hold, for `State.rules` to prove.
pub fn orders_act_on_earlier_ones(before: State, after: State, edit tx: Tx) -> Bool {
  holds = after.orders.all_new_values(
    before.orders,
    order => order.suspends + order.cancels,
    targets => targets.all(number => before.orders.has(number)),
  )
  tx.guard_rule("an order suspends or cancels only earlier orders", holds)
  holds
}

// Otherwise a caller could make up an id, and so keep an order out of a conflict.
pub fn orders_give_listed_settings(before: State, after: State, edit tx: Tx) -> Bool {
  holds = after.orders.all_new_values(
    before.orders,
    order => order.directive?.setting_id,
    setting_id => if setting_id is some(id) { after.settings.has(id) } else { true },
  )
  tx.guard_rule("an order gives a setting that's listed", holds)
  holds
}

// Working out the book relies on this, since it takes the numbers for the order of posting.
pub fn orders_are_numbered_in_turn(before: State, after: State, edit tx: Tx) {
  holds = after.orders.all_changes(before.orders, (number, _, order) => {
    order?.number == number and before.orders.size() < number <= after.orders.size()
  })

  kept = tx.keeps_rule("orders are numbered in turn", holds)
  proved require kept
}

// ## Readings

pub fn readings_are_logged_or_struck_out(before: State, after: State, edit tx: Tx) {
  holds = after.readings.all_changes(before.readings, (_, old_reading, new_reading) => {
    may(tx, :work_shifts) and is_logged_or_struck(old_reading, new_reading, before, tx)
  })

  kept = tx.keeps_rule("a reading is only logged or struck out, by someone who works shifts", holds)
  proved require kept
}

fn is_logged_or_struck(was: Reading?, is_now: Reading?, before: State, tx: Tx) -> Bool {
  reading = is_now else return false
  original = was else return is_genuine(reading.logged, before, tx) and reading.struck is none
  struck = reading.struck else return false
  is_genuine(struck, before, tx) and original == Reading { ..reading, struck: none }
}

// ## Briefings

// This is only checked, and isn't proved. `own` opens just the caller's rows.
pub fn briefings_are_only_replaced(before: State, after: State, edit tx: Tx, own: Reader) {
  holds = after.open_briefings.all_changes(
    before.open_briefings,
    (operator_id, old_row, new_row) => {
      operator_id == tx.user_id and old_row?.read(own)?.id != new_row?.read(own)?.id
    },
  )

  tx.guard_rule("a briefing is never edited, and only its reader replaces it", holds)
}

pub fn acknowledgments_stay(before: State, after: State, edit tx: Tx) {
  holds = after.acknowledgments.all_old_rows(before.acknowledgments, _ => false)
  kept = tx.keeps_rule("an acknowledgment is never changed or removed", holds)
  proved require kept
}

pub fn operators_sign_what_was_open(before: State, after: State, edit tx: Tx, own: Reader) {
  holds = after.acknowledgments.all_changes(before.acknowledgments, (id, _, new_row) => {
    shown = before.open_briefings.get(tx.user_id) else return false
    record = new_row?.read(own) else return false
    may(tx, :work_shifts)
      and is_genuine(record.signed, before, tx)
      and shown.read(own) == record.briefing
      and id == record.briefing.id
  })

  kept =
    tx.keeps_rule("an operator signs exactly the briefing that they had open, under its id", holds)
  proved require kept
}
