// An engineer's buttons for an open order. Each leads to a new order, and leaves this one as it is.
import calls
import editing { Draft }
import widgets/dialog
import widgets/toasts
import ../../share/order { Order }
import ../../share/proposal { Basis, Proposal }
import ../../share/snapshot { Snapshot }
import ../../src/orders
import ./order_form { LimitFields, Preview, ReasonField, StartField }

table Act | verb: Str | noun: Str {
  suspend | "Suspend" | "suspension"
  cancel  | "Cancel"  | "cancellation"
}

table Act.proposal(self, number: Int) -> Proposal {
  :suspend | _ => Proposal { suspends: [number] }
  :cancel  | _ => Proposal { cancels: [number] }
}

pub view OrderActions(order: Order, present: Snapshot) {
  var act: Act? = none

  <div class="row">
    if order.directive is not none {
      <a class="button" href="/orders/new?replaces={order.number}">"Replace…"</a>
    }
    for choice in Act.all { <button on.click={@act = choice}>"{choice.verb}…"</button> }
  </div>
  if @act is some(act) {
    <ActDialog act={act} order={order} present={present} on.close={@act = none}/>
  }
}

view ActDialog(act: Act, order: Order, present: Snapshot, on.close) {
  var draft = Draft.of(Proposal {}).preset((edit new) => new.set(act.proposal(order.number)))
  live decision = calls.deciding_on(Basis { last_order: present.last_order })

  <dialog.Dialog aria-label="{act.verb} order #{order.number}" on.close={on.close()}>
    <form
      edits={edit @draft}
      key={order.number}
      on.submit={
        number = await Server.orders.post(@decision.seen, form)
        toasts.show("The {act.noun} is posted as #{number}.", kind: :success)
        on.close()
      }
    >
      <hgroup><h2>"{act.verb} order #{order.number}"</h2><p>{order.title()}</p></hgroup>
      <StartField draft={edit @draft}/>
      if act is :suspend { <LimitFields draft={edit @draft}/> }
      <ReasonField/>
      if @draft.value() is some(proposal) {
        <h3>"What this will do"</h3>
        <Preview present={present} proposal={proposal}/>
      }
      <footer>
        <button type="button" on.click={on.close()}>"Close"</button>
        <button class={if act is :cancel { "danger" } else { "primary" }}>
          "Post the {act.noun}"
        </button>
      </footer>
    </form>
  </dialog.Dialog>
}
