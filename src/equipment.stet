// The list of equipment and its settings. Orders pick from it, so that two spellings of one gate
// can't hide a conflict.
import calls { Edit, Seen }
import server/backend { Tx, User }
import ../share/setting { FullName, Label, Naming, Scale, Setting, name_key }
import ./access
import ./book
import ./renaming { names_change_no_order, stand_alike }
import ./roles
import ./state { State }

export query list(_user: User, db: State) -> List<Setting> {
  db.settings.all().values().sorted_by(it => (it.equipment[..], it.name[..]))
}

export mutation add(
  edit db: State,
  edit tx: Tx,
  equipment: Label,
  name: Label,
  scale: Scale,
) -> Text {
  access.permit(tx.role, :give_orders)
  spelled = spell_among(db.settings.all().values(), FullName { equipment, name })
  check_positions(scale)

  id = former_ids(db, spelled).first() else tx.new_id()
  db.settings.insert(id, Setting { id, equipment: spelled.equipment, name, scale })
  if db.last_names.has(id) { db.last_names.put(id, spelled) }
  db.revisions.put(id, tx.new_id())
  id
}

export query naming(user: User, db: State, id: Text) -> Naming {
  access.permit(user.role, :give_orders)
  setting = listed(db, id)
  Naming { id, equipment: setting.equipment, name: setting.name, revision: db.revisions.get(id) }
}

export mutation rename(
  edit db: State,
  edit tx: Tx,
  seen: Seen<Naming>,
  equipment: Label,
  name: Label,
) {
  spec original = (old db).settings.row(seen.value.id)
  claim succeeds
    == (roles.with_rank(tx.role).may(:give_orders)
      and original is some(was)
      and seen.value.revision == (old db).revisions.row(seen.value.id)
      and (every other in (old db).settings.all().values() {
        other.id == was.id or not other.full_name().is_same_as(FullName { equipment, name })
      }))

  // That one setting has the new name, and keeps its values.
  claim db.settings.differs_only_at((old db).settings, seen.value.id)
  claim if succeeds {
    db.settings.row(seen.value.id) is some(renamed)
      and name_key(renamed.equipment) == name_key(equipment)
      and renamed.name == name
      and renamed.scale == original?.scale
  }

  // Now and at any other time, each order has the status and the value that it would have had.
  claim every at: Moment {
    if (old db).is_valid() { stand_alike(book.entries(old db, at), book.entries(db, at)) }
  }

  access.permit(tx.role, :give_orders)
  id = seen.value.id
  setting = listed(db, id)
  Seen.of(seen.value.revision).check_unchanged(
    db.revisions.get(id),
    message: "Someone has since renamed this setting, or removed it and listed it again. It's now {setting.title()}. Close this, and start again.",
  )

  others = db.settings.all().values().filter(it => it.id != setting.id)
  spelled = spell_among(others, FullName { equipment, name })
  if spelled == setting.full_name() { return }

  db.settings.put(id, Setting { ..setting, equipment: spelled.equipment, name })
  db.last_names.put(id, spelled)
  db.revisions.put(id, tx.new_id())

  // Otherwise listing either name, once it's free, could bring back a setting from before this one.
  for former in former_ids(db, setting.full_name()) + former_ids(db, spelled) {
    db.successors.put(former, id)
  }

  prove every at: Moment {
    if (old db).is_valid() { stand_alike(book.entries(old db, at), book.entries(db, at)) }
  } by {
    if (old db).is_valid() { names_change_no_order(old db, db, at) }
  }
}

fn listed(db: State, id: Str) -> Setting {
  db.settings.get(id) else fail calls.not_found("That setting has been removed.")
}

// Returns the name as it's to be listed, and fails if one of the others has it.
fn spell_among(others: [Setting], wanted: FullName) -> FullName {
  siblings = others.filter(it => it.full_name().has_equipment_of(wanted))
  if siblings.any(it => it.full_name().is_same_as(wanted)) {
    fail calls.invalid("That equipment already has this setting.", field: "name")
  }

  // The first spelling of the equipment's name is kept, so that its settings stay together.
  FullName { ..wanted, equipment: siblings.first()?.equipment else wanted.equipment }
}

// A setting that's listed again takes back its id. Its old orders reopen if the clock is set back,
// and then have to be compared with its new ones.
fn former_ids(db: State, name: FullName) -> List<Text> {
  var found = List<Text>()
  for row in db.orders.all().reversed() {
    given = book.under_last_name(db, row.value()).directive else continue
    id = given.setting_id
    if db.settings.has(id) or db.successors.has(id) or found.has(id) { continue }
    if given.full_name().is_same_as(name) { found.push(id) }
  }

  found
}

export mutation change_scale(edit db: State, edit tx: Tx, id: Text, change: Edit<Scale>) -> Scale {
  access.permit(tx.role, :give_orders)
  setting = listed(db, id)
  scale = change.over(setting.scale)
  check_positions(scale)
  for order in book.open_orders_for(db, id, tx.now) {
    if order.directive is some(directive) and scale.read(directive.value) != directive.value {
      fail calls.invalid("Order #{order.number} gives it {directive.value}, so that has to stay.")
    }
  }

  db.settings.put(id, Setting { ..setting, scale })
  scale
}

// Its past orders still read as they did, from their own copy of the names or from `last_names`.
export mutation remove(edit db: State, edit tx: Tx, id: Text) {
  access.permit(tx.role, :give_orders)
  if book.open_orders_for(db, id, tx.now).first() is some(order) {
    fail calls.invalid("Order #{order.number} still gives this setting. Cancel that first.")
  }

  db.settings.remove(id)
}

fn check_positions(scale: Scale) {
  :positions(positions) = scale else return
  if Set.of(positions.map(it => name_key(it))).size < positions.size {
    fail calls.invalid("List each position only once.")
  }
}
