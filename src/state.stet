// What the server saves, and the rules that it follows. Rows are held in memory, and each change is
// synced to a log on disk before the reply is sent.
import server/members
import server/private_rows { Private }
import server/saved_state
import server/store
import ../share/briefing { Briefing }
import ../share/order { Order, Signature }
import ../share/setting { FullName, Setting }
import ../share/snapshot { Reading }
import ./roles { Role }
import ./state_rules

// A form shows the message that follows each `where`.
pub type UserName = Text
  where not it.is_blank() and it.char_count() <= 100, "Enter a name of up to 100 characters."

pub data Acknowledgment { briefing: Briefing, signed: Signature }

pub data AcknowledgmentIndexes { operator: store.Index<Text> }

pub AcknowledgmentIndexes is store.Indexes<Text, Private<Acknowledgment>> {
  fn add_keys(edit self, _id: Text, row: Private<Acknowledgment>) { @operator.add(row.owner) }
}

pub type State {
  // By user id. Show these to others, and not email addresses.
  pub names: store.Table<Text, UserName> = store.Table(),
  pub settings: store.Table<Text, Setting> = store.Table(),  // by id
  pub orders: store.Table<Int, Order> = store.Table(),       // by number, from 1
  pub readings: store.Table<Int, Reading> = store.Table(),   // by number, from 1

  // The next three tables let a setting be renamed, though its orders are never edited. Each is
  // keyed by a setting's id, and a row outlives its setting.
  //
  // `last_names` has the name of each one that has ever been renamed. `book.entries` puts that in
  // place of the name that each of its orders was posted under. Listing a removed setting's name
  // again brings that setting back, and it's found by those orders.
  //
  // `successors` stops that once another setting has been renamed to the name, or away from it. It
  // has that other one's id, and the removed one is then never brought back.
  //
  // `revisions` has a new value each time that a setting is listed or renamed, so a rename dialog
  // is stopped even by a name that was changed and put back. One that an earlier release listed has
  // none until then.
  pub last_names: store.Table<Text, FullName> = store.Table(),
  pub revisions: store.Table<Text, Text> = store.Table(),
  pub successors: store.Table<Text, Text> = store.Table(),

  // The briefing that each operator has yet to acknowledge, by their id.
  pub open_briefings: store.Table<Text, Private<Briefing>> = store.Table(),

  // By the briefing's id, which sorts after earlier ones.
  pub acknowledgments: store.Table<Text, Private<Acknowledgment>, store.InMemory, AcknowledgmentIndexes> =
    store.Table(),
}

pub State is store.Tables

pub const database = saved_state.Database<State>.new()

// Users sign in with an email address that they've shown is theirs. Their session is in a cookie.
pub const store_options: saved_state.Options = saved_state.Options {
  members: members.Options {
    token_transport: :cookie,
    names: :confirmed_emails,
    // So that a supervisor who leaves can be removed by another.
    top_role: Role.supervisor.rank(),
  },
}

pub State is saved_state.Stored {
  keeps_members = true
  keeps_jobs = true
  staff_role = Role.supervisor.rank()  // The lowest rank for an export that takes `Staff`.

  // This runs after every change. Each rule is also proved, apart from the two that are marked.
  fn rules(before: State, after: State, edit tx: saved_state.Tx) {
    // A new table won't compile until it's listed here, as a reminder to give it a rule.
    State {
      names: _,
      settings: _,
      orders: _,
      readings: _,
      last_names: _,
      revisions: _,
      successors: _,
      open_briefings: _,
      acknowledgments: _,
    } = after

    state_rules.supervisors_set_names(before, after, edit tx)  // only checked

    state_rules.order_givers_list_equipment(before, after, edit tx)
    state_rules.settings_in_use_stay(before, after, edit tx)
    state_rules.new_names_are_free(before, after, edit tx)
    state_rules.orders_follow_renames(before, after, edit tx)

    state_rules.orders_stay(before, after, edit tx)
    state_rules.orders_are_signed(before, after, edit tx)
    state_rules.orders_start_in_time(before, after, edit tx)
    acts_on_earlier = state_rules.orders_act_on_earlier_ones(before, after, edit tx)
    gives_listed = state_rules.orders_give_listed_settings(before, after, edit tx)
    state_rules.orders_are_numbered_in_turn(before, after, edit tx)

    // These two proofs need to know that each row is saved under its own number or id, which
    // `invariants` makes sure of and `keeps_rule` can't assume. The `if` lets off the tests that
    // break a rule on purpose, as `keeps_rule` does. Without a `proved require` of its own, this
    // function wouldn't pass the other rules' on to the mutations.
    if not tx.skips_proof {
      proved require if before.is_valid() { acts_on_earlier and gives_listed }
    }

    state_rules.readings_are_logged_or_struck_out(before, after, edit tx)

    own = private_rows.read_as(tx.user_id)
    state_rules.briefings_are_only_replaced(before, after, edit tx, own)  // only checked
    state_rules.acknowledgments_stay(before, after, edit tx)
    state_rules.operators_sign_what_was_open(before, after, edit tx, own)
  }

  // A start tests these on rows that another release saved, so a proof can rely on `is_valid`.
  fn invariants(before: State, after: State, edit checks: saved_state.Checks) {
    State { settings, orders, readings, .. } = after
    settings_in_place = settings.all_changes(before.settings, (key, old_setting, setting) => {
      setting is none or setting?.id == old_setting?.id or setting?.id == key
    })

    kept_settings = checks.keeps_rule("a setting is saved under its id", settings_in_place)
    proved require kept_settings

    orders_in_place = orders.all_changes(before.orders, (key, old_order, order) => {
      is_in_place(key, old_order?.number, order?.number, orders.size())
    })

    kept_orders = checks.keeps_rule(
      "orders are saved under their numbers, with no gaps",
      orders_in_place and orders.size() >= before.orders.size(),
    )
    proved require kept_orders

    readings_in_place = readings.all_changes(before.readings, (key, old_reading, reading) => {
      is_in_place(key, old_reading?.number, reading?.number, readings.size())
    })

    kept_readings = checks.keeps_rule(
      "readings are saved under their numbers, with no gaps",
      readings_in_place and readings.size() >= before.readings.size(),
    )
    proved require kept_readings

    // The guards only look at the rows that changed, and this step takes in the others.
    proved require every key: Int {
      if checks.have_passed() {
        is_in_place(key, before.orders.row(key)?.number, orders.row(key)?.number, orders.size())
          and is_in_place(
            key,
            before.readings.row(key)?.number,
            readings.row(key)?.number,
            readings.size(),
          )
      }
    }

    proved require if before.is_valid() and checks.have_passed() { after.is_valid() }
  }
}

// Orders and readings are each numbered from 1 with no gaps, so the newest has the highest number.
pub spec fn State.is_valid(self) -> Bool {
  orders_in_place = every key: Int {
    if @orders.row(key) is some(order) { order.number == key and 1 <= key <= @orders.size() }
  }

  readings_in_place = every key: Int {
    if @readings.row(key) is some(reading) {
      reading.number == key and 1 <= key <= @readings.size()
    }
  }

  settings_in_place = every key: Text {
    if @settings.row(key) is some(setting) { setting.id == key }
  }

  orders_in_place and readings_in_place and settings_in_place
}

pub proof fn new_state_is_valid() { claim State {}.is_valid() }

// A row keeps its number, or else is given its key, which is from 1 to the size of its table.
fn is_in_place(key: Int, old_number: Int?, number: Int?, size: Int) -> Bool {
  number == old_number or (number == key and 1 <= key <= size)
}
