// Posting an order that gives a setting, with a preview of what it will do.
import editing { Draft }
import router
import ../../share/preview { Preview }
import ../../share/proposal { Proposal }
import ../../share/setting { Scale, Setting }
import ../../share/snapshot { Snapshot }
import ../../share/standing { Entry }
import ../../src/account
import ../../src/book
import ../../src/equipment
import ../../src/orders
import ./language
import ./layout { Shell }
import ./order_form { LimitFields, ReasonField, StartField, follow_book, keep_targets }
import ./order_parts { status_text, terms }
import ./preview_parts { FormPreview }
import ./replacing

view NewOrderScreen(replaces: Int? = none) at "/orders/new" in Shell {
  live me = await Server.account.me()
  live present = await Server.book.present()
  live settings = await Server.equipment.list()

  <title>"New order"</title>
  <h1>"New order"</h1>
  if not @me.duties.has(:give_orders) {
    <p class="empty">"Only an engineer or a supervisor can post orders."</p>
  } else if @settings.is_empty() {
    <p class="empty"><a href="/equipment">"List some equipment first."</a></p>
  } else {
    <OrderForm present={@present} settings={@settings} replaces={replaces}/>
  }
}

view OrderForm(present: Snapshot, settings: List<Setting>, replaces: Int?) {
  var draft = Draft.of(Proposal {})
    .preset((edit new) => replacing.prefill(edit new, present, replaces, settings))
  live book = follow_book(present, settings, on.targets: keep_targets(edit @draft, value))
  live setting = settings.first_where(it => it.id == @draft.setting_id.text())
  live targets = (@draft.suspends.value() else []) + (@draft.cancels.value() else [])
  live related = present.entries.filter(
    it => it.order.sets(@draft.setting_id.text()) or @targets.has(it.order.number)
  )
  live preview = Preview.of_value(present, @draft.value(), @setting, language.decimal_mark)

  fn start_on_another_setting() {
    @draft.value.set("")
    keep_targets(edit @draft, [])
  }

  <form
    class="with-aside"
    edits={edit @draft}
    key={1}
    on.submit={
      number = await Server.orders.post(@book.seen, form)
      router.push("/orders/{number}")
    }
  >
    <div class="card stack">
      <div>
        <label>
          "Setting"
          <select value={edit @draft.setting_id} required on.change={start_on_another_setting()}>
            <option value="">"Choose…"</option>
            for choice in settings { <option value={choice.id}>{choice.title()}</option> }
          </select>
        </label>
      </div>
      if @setting is some(setting) { <ValueField scale={setting.scale} draft={edit @draft}/> }
      // The server reads the value again, and needs this browser's mark to read it as the preview
      // did.
      <input type="hidden" name="mark" value={language.decimal_mark.name}/>
      <StartField draft={edit @draft}/>
      <LimitFields draft={edit @draft}/>
      if not @related.is_empty() { <EarlierOrders entries={@related} draft={edit @draft}/> }
      <ReasonField/>
    </div>
    <div class="card stack">
      <h2>"What this will do"</h2>
      <FormPreview present={present} preview={@preview}/>
      <button class="primary">"Post the order"</button>
    </div>
  </form>
}

view ValueField(scale: Scale, edit draft: Draft<Proposal>) {
  <div>
    <label>
      "Value"
      if scale is :positions(positions) {
        <select aria-label="Value" value={edit @draft.value} required>
          <option value="">"Choose…"</option>
          for position in positions { <option value={position}>{position}</option> }
        </select>
      } else {
        <input aria-label="Value" inputmode="decimal" value={edit @draft.value} required/>
        <small>"From {scale.describe()}"</small>
      }
    </label>
  </div>
}

table Treatment | label: Str {
  leave         | "Leave"
  suspend       | "Suspend"
  cancel        | "Cancel"
}

view EarlierOrders(entries: List<Entry>, edit draft: Draft<Proposal>) {
  fn treatment_of(number: Int) -> Treatment {
    if @draft.cancels.any(it => it.value() == number) { return :cancel }
    if @draft.suspends.any(it => it.value() == number) { :suspend } else { :leave }
  }

  fn choose(number: Int, treatment: Treatment) {
    @draft.suspends.retain(it => it.value() != number)
    @draft.cancels.retain(it => it.value() != number)
    if treatment is :suspend { @draft.suspends.add().set(number) }
    if treatment is :cancel { @draft.cancels.add().set(number) }
  }

  <fieldset>
    <legend>"Earlier orders"</legend>
    <ul class="list order-list">
      for entry in entries key entry.order.number {
        number = entry.order.number
        <li>
          <div class="order-summary">
            "#{number} {entry.order.title()}"
            <small>"{status_text(entry)} · {terms(entry.order)}"</small>
          </div>
          <span class="segmented">
            for treatment in Treatment.all {
              <button
                type="button"
                aria-label="{treatment.label} #{number}"
                aria-pressed={treatment == treatment_of(number)}
                on.click={choose(number, treatment)}
              >
                {treatment.label}
              </button>
            }
          </span>
        </li>
      }
    </ul>
    <small class="muted">
      "Suspending sets one aside only while this order is in force. "
      if @draft.from.text().is_empty() {
        "Canceling ends it now, for good."
      } else {
        "Canceling ends it for good when this order starts, or now if it's still Scheduled."
      }
    </small>
  </fieldset>
}
