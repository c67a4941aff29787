// Finds the orders in force that disagree. Nothing picks between them, since that's for an
// engineer.
import ./order { Order }
import ./standing { Entry }

pub spec fn are_in_conflict(a: Entry, b: Entry) -> Bool {
  a.status == :in_force
    and b.status == :in_force
    and a.order.directive is some(first)
    and b.order.directive is some(second)
    and first.setting_id == second.setting_id
    and first.value != second.value
}

pub fn is_flagged(entry: Entry, entries: [Entry]) -> Bool {
  claim result == (any other in entries { are_in_conflict(entry, other) })

  entry.status is :in_force
    and entries.any(other => other.status is :in_force and disagree(entry.order, other.order))
}

fn disagree(a: Order, b: Order) -> Bool {
  first = a.directive else return false
  second = b.directive else return false
  first.setting_id == second.setting_id and first.value != second.value
}

// The orders in force for one setting, which don't all give it the same value.
pub data Conflict { key setting_id: Text, title: Text, orders: List<Order> }

pub fn find(entries: [Entry]) -> List<Conflict> {
  claim every a in entries {
    every b in entries {
      if are_in_conflict(a, b) {
        any conflict in result { conflict.orders.has(a.order) }
      }
    }
  }

  flagged = entries.filter(entry => is_flagged(entry, entries)).map(entry => entry.order)
  group_by_setting(flagged)
}

fn group_by_setting(flagged: [Order]) -> List<Conflict> {
  claim every order in flagged {
    if order.directive is not none {
      any conflict in result { conflict.orders.has(order) }
    }
  }

  var found = List<Conflict>()
  for done, order in flagged {
    invariant every conflict in found {
      every other in flagged {
        if other.sets(conflict.setting_id) { conflict.orders.has(other) }
      }
    }

    invariant every i in 0..done {
      if flagged[i].directive is not none {
        any conflict in found { flagged[i].sets(conflict.setting_id) }
      }
    }

    directive = order.directive else continue
    if found.any(conflict => conflict.setting_id == directive.setting_id) { continue }
    found.push(Conflict {
      setting_id: directive.setting_id,
      title: directive.title(),
      orders: for_setting(flagged, directive.setting_id),
    })
  }

  found
}

fn for_setting(orders: [Order], setting_id: Str) -> List<Order> {
  orders.filter(order => order.sets(setting_id))
}
