// What the server saves, and the rules that it follows. Rows are held in memory, and each change is
// synced to a log on disk before the reply is sent.
import server/members
import server/private_rows { Private }
import server/saved_state
import server/store
import ../share/briefing { Briefing }
import ../share/order { Order, Signature }
import ../share/setting { FullName, Setting }
import ../share/snapshot { Reading }
import ./book
import ./roles { Role }

// A form shows the message that follows each `where`.
pub type UserName = Text
  where not it.is_blank() and it.char_count() <= 100, "Enter a name of up to 100 characters."

pub data Acknowledgment { briefing: Briefing, signed: Signature }

pub data AcknowledgmentIndexes { operator: store.Index<Text> }

pub AcknowledgmentIndexes is store.Indexes<Text, Private<Acknowledgment>> {
  fn add_keys(edit self, _id: Text, row: Private<Acknowledgment>) { @operator.add(row.owner) }
}

pub type State {
  // By user id. Show these to others, and not email addresses.
  pub names: store.Table<Text, UserName> = store.Table(),
  pub settings: store.Table<Text, Setting> = store.Table(),  // by id
  pub orders: store.Table<Int, Order> = store.Table(),       // by number, from 1
  pub readings: store.Table<Int, Reading> = store.Table(),   // by number, from 1

  // The next three tables let a setting be renamed, though its orders are never edited. Each is
  // keyed by a setting's id, and a row outlives its setting.
  //
  // `last_names` has the name of each one that has ever been renamed. `book.entries` puts that in
  // place of the name that each of its orders was posted under. Listing a removed setting's name
  // again brings that setting back, and it's found by those orders.
  //
  // `successors` stops that once another setting has been renamed to the name, or away from it. It
  // has that other one's id, and the removed one is then never brought back.
  //
  // `revisions` has a new value each time that a setting is listed or renamed, so a rename dialog
  // is stopped even by a name that was changed and put back. One that an earlier release listed has
  // none until then.
  pub last_names: store.Table<Text, FullName> = store.Table(),
  pub revisions: store.Table<Text, Text> = store.Table(),
  pub successors: store.Table<Text, Text> = store.Table(),

  // The briefing that each operator has yet to acknowledge, by their id.
  pub open_briefings: store.Table<Text, Private<Briefing>> = store.Table(),

  // By the briefing's id, which sorts after earlier ones.
  pub acknowledgments: store.Table<Text, Private<Acknowledgment>, store.InMemory, AcknowledgmentIndexes> =
    store.Table(),
}

pub State is store.Tables

pub const database = saved_state.Database<State>.new()

// Users sign in with an email address that they've shown is theirs. Their session is in a cookie.
pub const store_options: saved_state.Options = saved_state.Options {
  members: members.Options {
    token_transport: :cookie,
    names: :confirmed_emails,
    // So that a supervisor who leaves can be removed by another.
    top_role: Role.supervisor.rank(),
  },
}

pub State is saved_state.Stored {
  keeps_members = true
  keeps_jobs = true
  staff_role = Role.supervisor.rank()  // The lowest rank for an export that takes `Staff`.

  // This runs after every change, and if a rule is broken, nothing is saved. `proved require` shows
  // that no mutation can break it.
  fn rules(before: State, after: State, edit tx: saved_state.Tx) {
    State {
      names,
      settings,
      orders,
      readings,
      last_names,
      revisions,
      successors,
      open_briefings,
      acknowledgments,
    } = after

    role = roles.with_rank(tx.role)

    only_own_name = names.all_changes(before.names, (member_id, _, _) => member_id == tx.user_id)
    tx.guard_rule(
      "only a supervisor sets someone else's name",
      only_own_name or role.may(:manage_people),
    )

    kept_equipment = tx.keeps_rule(
      "only those who give orders list equipment",
      settings.all_changes(before.settings, (_, _, _) => role.may(:give_orders))
        and last_names.all_changes(before.last_names, (_, _, _) => role.may(:give_orders))
        and revisions.all_changes(before.revisions, (_, _, _) => role.may(:give_orders))
        and successors.all_changes(before.successors, (_, _, _) => role.may(:give_orders)),
    )
    proved require kept_equipment

    // Otherwise its orders couldn't be replaced, and it could be listed again without their values.
    unused_if_removed = settings.all_changes(before.settings, (id, _, setting) => {
      setting is not none or book.open_orders_for(after, id, tx.now).is_empty()
    })

    kept_settings = tx.keeps_rule("a setting stays while an open order gives it", unused_if_removed)
    proved require kept_settings

    // This isn't an invariant, since an earlier release may have listed a name twice.
    names_are_free = settings.all_changes(before.settings, (_, old_setting, new_setting) => {
      setting = new_setting else return true
      old_setting?.full_name() == setting.full_name()
        or settings.all()
          .values()
          .all(
            other => other.id == setting.id or not other.full_name().is_same_as(setting.full_name())
          )
    })

    kept_names = tx.keeps_rule("no setting is given a name that another has", names_are_free)
    proved require kept_names

    renamed_together = settings.all_changes(before.settings, (id, old_setting, new_setting) => {
      name = new_setting?.full_name() else return true
      old_setting?.full_name() == name
        or last_names.get(id) == name
        or (old_setting is none and not last_names.has(id))
    })

    last_as_listed = last_names.all_changes(before.last_names, (id, _, name) => {
      name is not none and settings.get(id)?.full_name() == name
    })

    kept_last_names = tx.keeps_rule(
      "a setting and its orders are renamed together",
      renamed_together and last_as_listed,
    )
    proved require kept_last_names

    kept_orders = tx.keeps_rule(
      "an order is never edited or removed",
      orders.all_old_rows(before.orders, _ => false),
    )
    proved require kept_orders

    posted_in_person = orders.all_new_values(
      before.orders,
      order => order.posted,
      posted => role.may(:give_orders) and is_genuine(posted, before, tx),
    )
    kept_posting = tx.keeps_rule("an order is signed by someone who gives orders", posted_in_person)
    proved require kept_posting

    starts_in_time = orders.all_changes(before.orders, (_, _, order) => {
      start = order?.from else return true
      tx.now < start and (if order?.until is some(until) { start < until } else { true })
    })

    kept_starts =
      tx.keeps_rule("an order starts after it's posted, and before its deadline", starts_in_time)
    proved require kept_starts

    acts_on_earlier = orders.all_new_values(
      before.orders,
      order => order.suspends + order.cancels,
      targets => targets.all(number => before.orders.has(number)),
    )
    tx.guard_rule("an order suspends or cancels only earlier orders", acts_on_earlier)

    // Otherwise a caller could make up an id, and so keep an order out of a conflict.
    gives_listed = orders.all_new_values(
      before.orders,
      order => order.directive?.setting_id,
      setting_id => if setting_id is some(id) { settings.has(id) } else { true },
    )
    tx.guard_rule("an order gives a setting that's listed", gives_listed)
    if not tx.skips_proof {
      proved require if before.is_valid() { acts_on_earlier and gives_listed }
    }

    // Working out the book relies on this, since it takes the numbers for the order of posting.
    numbered_in_turn = orders.all_changes(before.orders, (number, _, order) => {
      order?.number == number and before.orders.size() < number <= orders.size()
    })

    kept_numbers = tx.keeps_rule("orders are numbered in turn", numbered_in_turn)
    proved require kept_numbers

    only_struck_out = readings.all_changes(
      before.readings,
      (_, old_reading, new_reading) => role.may(:work_shifts)
        and is_logged_or_struck(old_reading, new_reading, before, tx),
    )
    kept_readings = tx.keeps_rule(
      "a reading is only logged or struck out, by someone who works shifts",
      only_struck_out,
    )
    proved require kept_readings

    own = private_rows.read_as(tx.user_id)
    only_replaced = open_briefings.all_changes(
      before.open_briefings,
      (operator_id, old_row, new_row) => {
        operator_id == tx.user_id and old_row?.read(own)?.id != new_row?.read(own)?.id
      },
    )
    tx.guard_rule("a briefing is never edited, and only its reader replaces it", only_replaced)

    kept_acknowledgments = tx.keeps_rule(
      "an acknowledgment is never changed or removed",
      acknowledgments.all_old_rows(before.acknowledgments, _ => false),
    )
    proved require kept_acknowledgments

    signs_what_was_open = acknowledgments.all_changes(before.acknowledgments, (id, _, new_row) => {
      shown = before.open_briefings.get(tx.user_id) else return false
      record = new_row?.read(own) else return false
      role.may(:work_shifts)
        and is_genuine(record.signed, before, tx)
        and shown.read(own) == record.briefing
        and id == record.briefing.id
    })

    kept_signing = tx.keeps_rule(
      "an operator signs exactly the briefing that they had open, under its id",
      signs_what_was_open,
    )
    proved require kept_signing
  }

  // A start tests these on rows that another release saved, so a proof can rely on `is_valid`.
  fn invariants(before: State, after: State, edit checks: saved_state.Checks) {
    State { settings, orders, readings, .. } = after
    settings_in_place = settings.all_changes(before.settings, (key, old_setting, setting) => {
      setting is none or setting?.id == old_setting?.id or setting?.id == key
    })

    kept_settings = checks.keeps_rule("a setting is saved under its id", settings_in_place)
    proved require kept_settings

    orders_in_place = orders.all_changes(before.orders, (key, old_order, order) => {
      is_in_place(key, old_order?.number, order?.number, orders.size())
    })

    kept_orders = checks.keeps_rule(
      "orders are saved under their numbers, with no gaps",
      orders_in_place and orders.size() >= before.orders.size(),
    )
    proved require kept_orders

    readings_in_place = readings.all_changes(before.readings, (key, old_reading, reading) => {
      is_in_place(key, old_reading?.number, reading?.number, readings.size())
    })

    kept_readings = checks.keeps_rule(
      "readings are saved under their numbers, with no gaps",
      readings_in_place and readings.size() >= before.readings.size(),
    )
    proved require kept_readings

    // The guards only look at the rows that changed, and this step takes in the others.
    proved require every key: Int {
      if checks.have_passed() {
        is_in_place(key, before.orders.row(key)?.number, orders.row(key)?.number, orders.size())
          and is_in_place(
            key,
            before.readings.row(key)?.number,
            readings.row(key)?.number,
            readings.size(),
          )
      }
    }

    proved require if before.is_valid() and checks.have_passed() { after.is_valid() }
  }
}

// Orders and readings are each numbered from 1 with no gaps, so the newest has the highest number.
pub spec fn State.is_valid(self) -> Bool {
  orders_in_place = every key: Int {
    if @orders.row(key) is some(order) { order.number == key and 1 <= key <= @orders.size() }
  }

  readings_in_place = every key: Int {
    if @readings.row(key) is some(reading) {
      reading.number == key and 1 <= key <= @readings.size()
    }
  }

  settings_in_place = every key: Text {
    if @settings.row(key) is some(setting) { setting.id == key }
  }

  orders_in_place and readings_in_place and settings_in_place
}

pub proof fn new_state_is_valid() { claim State {}.is_valid() }

// A row keeps its number, or else is given its key, which is from 1 to the size of its table.
fn is_in_place(key: Int, old_number: Int?, number: Int?, size: Int) -> Bool {
  number == old_number or (number == key and 1 <= key <= size)
}

// A signature has to be the caller's own, in the name that they had before this change, and can't
// be backdated.
fn is_genuine(signature: Signature, before: State, tx: saved_state.Tx) -> Bool {
  signature.user_id == tx.user_id
    and signature.name == (before.names.get(tx.user_id) else "")
    and signature.at == tx.now
}

fn is_logged_or_struck(was: Reading?, is_now: Reading?, before: State, tx: saved_state.Tx) -> Bool {
  reading = is_now else return false
  original = was else return is_genuine(reading.logged, before, tx) and reading.struck is none
  struck = reading.struck else return false
  is_genuine(struck, before, tx) and original == Reading { ..reading, struck: none }
}
