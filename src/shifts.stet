// Who has acknowledged what.
import fields
import extra/data_table { Query, ServerPage }
import server/backend { Now, User }
import ../share/changes
import ./access
import ./account
import ./book
import ./roles
import ./state { database, State }

pub data Shift { id: Text, at: Moment, operator: Text, changes: Int, in_force: Int, conflicts: Int }

pub Shift is fields.Fields

// A page of the acknowledgments that the user may read, newest first.
export query history(user: User, db: State, query: Query) -> ServerPage<Shift> {
  viewer = access.viewer(user)
  page = query.page_of(access.acknowledgment_ids(db, viewer).reversed())
  rows = page.rows.filter_map(id => {
    record = try access.acknowledgment(db, viewer, id)
    snapshot = record.briefing.snapshot
    some(Shift {
      id,
      at: record.signed.at,
      operator: record.signed.name,
      changes: record.briefing.changes.size,
      in_force: snapshot.count_in_force(),
      conflicts: snapshot.conflicts.size,
    })
  })

  ServerPage { rows, total: page.total, query }
}

// `has_read` has the numbers of the open orders that were open in their last acknowledged briefing.
pub data CrewMember {
  key id: Text,
  name: Text,
  acknowledged_at: Moment?,
  has_read: List<Int>,
  change_count: Int,
}

// How far behind each operator is. A supervisor is included once they've worked a shift. The list
// is empty for someone who may not review shifts.
export query crew(user: User, now: Now) -> List<CrewMember> {
  (viewer, db) = (access.viewer(user), database.state())
  if not viewer.may_review { return [] }

  entries = book.entries(db, now)
  open = entries.filter(entry => entry.status.is_open()).map(entry => entry.order.number)
  var found = List<CrewMember>()
  for member in database.members().list().items {
    role = roles.with_rank(member.role)
    last = access.last_acknowledgment(db, viewer, member.id)
    works_shifts = role is :operator or (role.may(:work_shifts) and last is not none)
    if member.disabled or not works_shifts { continue }
    found.push(CrewMember {
      id: member.id,
      name: account.name_of(db, member.id),
      acknowledged_at: last?.signed.at,
      has_read: open.filter(number => last?.briefing.snapshot.has_open(number) == true),
      change_count: changes.since(last?.briefing.snapshot, entries).size,
    })
  }

  found.sorted_by(it => it.name[..])
}
