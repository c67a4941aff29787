// What a form starts with when it replaces an order.
import editing { Draft }
import ../../share/proposal { Proposal }
import ../../share/setting { Setting }
import ../../share/snapshot { Snapshot }
import ./language

// Leaves the form blank if `replaces` isn't an open order. One that gives no value needs no
// settings.
pub fn prefill(
  edit draft: Draft<Proposal>,
  present: Snapshot,
  replaces: Int?,
  settings: [Setting] = [],
) {
  var proposal = starting_point(present, replaces)

  // The value is written as the engineer would type it, so that it reads back the same.
  if settings.first_where(it => it.id == proposal.setting_id) is some(setting) {
    proposal.value = setting.scale.as_typed(proposal.value, language.decimal_mark)
  }

  draft.set(proposal)

  // With the original, these may be more than a Proposal can hold, and the form then says so.
  for number in waiting_cancellations(present, replaces) { draft.cancels.add().set(number) }
}

// A replacement starts as a copy of the order that it cancels.
fn starting_point(present: Snapshot, replaces: Int?) -> Proposal {
  // The form only lists open orders, so the engineer couldn't take any other off it.
  claim every number in result.suspends + result.cancels { present.has_open(number) }

  // It goes on holding whatever the original holds, and nothing else.
  claim if present.orders().first_where(it => it.number == replaces) is some(original) {
    result.cancels == [original.number]
      and result.from == (if original.starts_after(present.at) { original.from } else { none })
      and (every number: Int {
        result.suspends.has(number) == (original.suspends.has(number) and present.has_open(number))
      })
  }

  order = present.orders().first_where(it => it.number == replaces) else return Proposal {}
  Proposal {
    setting_id: order.directive?.setting_id,
    value: order.directive?.value else "",
    suspends: order.suspends.filter(number => present.has_open(number)),
    cancels: [order.number],
    from: if order.starts_after(present.at) { order.from } else { none },
    until: order.until,
    above: order.above,
  }
}

fn waiting_cancellations(present: Snapshot, replaces: Int?) -> List<Int> {
  claim every number: Int {
    result.has(number)
      == (present.orders().first_where(it => it.number == replaces) is some(original)
        and original.starts_after(present.at)
        and original.cancels.has(number)
        and present.has_open(number))
  }

  order = present.orders().first_where(it => it.number == replaces) else return []
  if not order.starts_after(present.at) { return [] }
  order.cancels.filter(number => present.has_open(number))
}
