// The list of equipment and its settings. Orders pick from it, so that two spellings of one gate
// can't hide a conflict.
import calls
import unicode
import server/backend { Tx, User }
import ../share/setting { Label, Scale, Setting }
import ./access
import ./state { State }

export query list(_user: User, db: State) -> List<Setting> {
  db.settings.all().values().sorted_by(it => (it.equipment[..], it.name[..]))
}

export mutation add(
  edit db: State,
  edit tx: Tx,
  equipment: Label,
  name: Label,
  scale: Scale,
) -> Text {
  access.permit(tx.role, :give_orders)
  siblings = db.settings.all().values().filter(it => name_key(it.equipment) == name_key(equipment))
  if siblings.any(it => name_key(it.name) == name_key(name)) {
    fail calls.invalid("That equipment already has this setting.", field: "name")
  }

  if scale is :positions(positions)
      and Set.of(positions.map(it => name_key(it))).size < positions.size {
    fail calls.invalid("List each position only once.")
  }

  // The first spelling of the equipment's name is kept, so that its settings stay together.
  spelling = siblings.first()?.equipment else equipment
  id = tx.new_id()
  db.settings.insert(id, Setting { id, equipment: spelling, name, scale })
  id
}

// Names count as the same if they differ only in case or spacing.
fn name_key(name: Str) -> Text { unicode.name_key(name).replace(" ", "") }
