// An engineer's buttons for an open order. Each leads to a new order, and leaves this one as it is.
import editing { Draft }
import widgets/dialog
import widgets/toasts
import ../../share/order { Order }
import ../../share/preview { Preview }
import ../../share/proposal { Proposal }
import ../../share/snapshot { Snapshot }
import ../../src/orders
import ./order_form { LimitFields, ReasonField, StartField, follow_book, keep_targets }
import ./preview_parts { FormPreview }
import ./replacing

table Act | verb: Str | noun: Str {
  replace | "Replace" | "replacement"
  suspend | "Suspend" | "suspension"
  cancel  | "Cancel"  | "cancellation"
}

fn Act.prefill(self, edit draft: Draft<Proposal>, present: Snapshot, number: Int) {
  match self {
    :replace => replacing.prefill(edit draft, present, number)
    :suspend => draft.set(Proposal { suspends: [number] })
    :cancel => draft.set(Proposal { cancels: [number] })
  }
}

pub view OrderActions(order: Order, is_scheduled: Bool, present: Snapshot) {
  var act: Act? = none

  <div class="row">
    if order.directive is not none {
      <a class="button" href="/orders/new?replaces={order.number}">"Replace…"</a>
    } else if is_scheduled {
      <button on.click={@act = :replace}>"Replace…"</button>
    }
    for choice in [Act.suspend, Act.cancel] {
      <button on.click={@act = choice}>"{choice.verb}…"</button>
    }
  </div>
  if @act is some(act) {
    <ActDialog act={act} order={order} present={present} on.close={@act = none}/>
  }
}

view ActDialog(act: Act, order: Order, present: Snapshot, on.close) {
  var draft =
    Draft.of(Proposal {}).preset((edit new) => act.prefill(edit new, present, order.number))
  live book =
    follow_book(present, subject: order.number, on.targets: keep_targets(edit @draft, value))

  <dialog.Dialog aria-label="{act.verb} order #{order.number}" on.close={on.close()}>
    <form
      edits={edit @draft}
      key={order.number}
      on.submit={
        number = await Server.orders.post(@book.seen, form)
        toasts.show("The {act.noun} is posted as #{number}.", kind: :success)
        on.close()
      }
    >
      <hgroup><h2>"{act.verb} order #{order.number}"</h2><p>{order.title()}</p></hgroup>
      <StartField draft={edit @draft}/>
      if act is :suspend or (act is :replace and not order.only_cancels()) {
        <LimitFields draft={edit @draft}/>
      }
      <ReasonField/>
      if @draft.value() is some(proposal) {
        <h3>"What this will do"</h3>
        <FormPreview present={present} preview={Preview.of_act(present, proposal)}/>
      }
      <footer>
        <button type="button" on.click={on.close()}>"Close"</button>
        <button class={if act is :cancel { "danger" } else { "primary" }}>
          "Post the {act.noun}"
        </button>
      </footer>
    </form>
  </dialog.Dialog>
}
