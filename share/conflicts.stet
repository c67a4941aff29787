// Finds the orders in force that disagree. Nothing picks between them, since that's for an
// engineer.
import ./order { Order }
import ./standing { Entry }

pub spec fn are_in_conflict(a: Entry, b: Entry) -> Bool {
  a.status == :in_force
    and b.status == :in_force
    and a.order.directive is some(first)
    and b.order.directive is some(second)
    and first.setting_id == second.setting_id
    and first.value != second.value
}

pub fn is_flagged(entry: Entry, entries: [Entry]) -> Bool {
  claim result == (any other in entries { are_in_conflict(entry, other) })

  entry.status is :in_force
    and entries.any(other => other.status is :in_force and disagree(entry.order, other.order))
}

fn disagree(a: Order, b: Order) -> Bool {
  first = a.directive else return false
  second = b.directive else return false
  first.setting_id == second.setting_id and first.value != second.value
}

// The orders in force for one setting, which don't all give it the same value.
pub data Conflict { key setting_id: Text, title: Text, orders: List<Order> }

// Whether these are exactly the conflicts among the entries.
pub spec fn are_conflicts_of(found: [Conflict], entries: [Entry]) -> Bool {
  // Two orders that disagree are side by side, under the setting that they disagree about.
  none_is_missed = every a in entries {
    every b in entries {
      if are_in_conflict(a, b) {
        any conflict in found {
          a.order.sets(conflict.setting_id)
            and conflict.orders.has(a.order)
            and conflict.orders.has(b.order)
        }
      }
    }
  }

  none_is_missed and (every conflict in found { conflict.is_real(entries) }) and are_distinct(found)
}

// It has every order in force for its setting and no other, and two of those disagree.
pub spec fn Conflict.is_real(self, entries: [Entry]) -> Bool {
  has_all = every entry in entries {
    if entry.status == :in_force and entry.order.sets(@setting_id) { @orders.has(entry.order) }
  }

  has_no_other = every order in @orders {
    order.sets(@setting_id)
      and (any entry in entries { entry.order == order and entry.status == :in_force })
  }

  two_disagree = any a in entries {
    a.order.sets(@setting_id) and (any b in entries { are_in_conflict(a, b) })
  }

  has_all and has_no_other and two_disagree and @is_titled()
}

pub spec fn Conflict.is_titled(self) -> Bool {
  any order in @orders {
    order.directive is some(directive) and directive.title() == @title
  }
}

pub spec fn are_distinct(found: [Conflict]) -> Bool {
  every i in 0..found.size {
    every j in 0..i { found[i].setting_id != found[j].setting_id }
  }
}

pub fn find(entries: [Entry]) -> List<Conflict> {
  claim are_conflicts_of(result, entries)

  flagged = entries.filter(entry => is_flagged(entry, entries)).map(entry => entry.order)
  group_by_setting(flagged)
}

// It has just those of the orders that give its setting.
spec fn Conflict.is_group_of(self, orders: [Order]) -> Bool {
  (every order in orders {
    if order.sets(@setting_id) { @orders.has(order) }
  })
    and (every order in @orders { order.sets(@setting_id) and orders.has(order) })
    and @is_titled()
}

fn group_by_setting(flagged: [Order]) -> List<Conflict> {
  claim every order in flagged {
    if order.directive is not none {
      any conflict in result { order.sets(conflict.setting_id) }
    }
  }

  claim every conflict in result { conflict.is_group_of(flagged) }
  claim are_distinct(result)

  var found = List<Conflict>()
  for done, order in flagged {
    invariant every conflict in found { conflict.is_group_of(flagged) }
    invariant are_distinct(found)
    invariant every i in 0..done {
      if flagged[i].directive is not none {
        any conflict in found { flagged[i].sets(conflict.setting_id) }
      }
    }

    directive = order.directive else continue
    if found.any(conflict => conflict.setting_id == directive.setting_id) { continue }
    found.push(Conflict {
      setting_id: directive.setting_id,
      title: directive.title(),
      orders: for_setting(flagged, directive.setting_id),
    })
  }

  found
}

fn for_setting(orders: [Order], setting_id: Str) -> List<Order> {
  orders.filter(order => order.sets(setting_id))
}
