// What the forms that post an order have in common.
import calls
import editing { Draft }
import ../../share/proposal { Basis, Proposal }
import ../../share/setting { Setting }
import ../../share/snapshot { Snapshot }

// Keeps a form in step with the book. A posting that passes `seen` is stopped once if another order
// has been posted, or if `settings` have changed.
//
// An order that ends while the form is open can no longer be taken off it by hand, so `on.targets`
// gets those that it may still act on. A dialog's `subject` is always among them, so that its
// posting is refused if that has ended, and doesn't go ahead without it.
pub helper follow_book(
  present: Snapshot,
  settings: List<Setting> = [],
  subject: Int? = none,
  on.targets: List<Int>,
) {
  live decision = calls.deciding_on(Basis { last_order: present.last_order, settings })
  pub live seen = @decision.seen
  live open_numbers = present.entries.map(entry => entry.order.number)

  task forget_ended {
    restart on @open_numbers

    var allowed = copy @open_numbers
    if subject is some(number) { allowed.push(number) }
    on.targets(allowed)
  }
}

pub fn keep_targets(edit draft: Draft<Proposal>, kept: [Int]) {
  draft.suspends.retain(target => target.value() is some(number) and kept.has(number))
  draft.cancels.retain(target => target.value() is some(number) and kept.has(number))
}

pub view StartField(edit draft: Draft<Proposal>) {
  <div>
    <label>
      "From"
      <input type="datetime-local" aria-label="From" value={edit @draft.from}/>
      <small>"In your own time zone. Leave it blank to start now."</small>
    </label>
  </div>
}

pub view LimitFields(edit draft: Draft<Proposal>) {
  <div class="side-by-side roomy">
    <div>
      <label>
        "Until"
        <input type="datetime-local" aria-label="Until" value={edit @draft.until}/>
        <small>"In your own time zone. Leave it blank for no end."</small>
      </label>
    </div>
    <div>
      <label>
        "Only above (m)"
        <input inputmode="decimal" aria-label="Only above (m)" value={edit @draft.above}/>
        <small>"Leave it blank for any water level."</small>
      </label>
    </div>
  </div>
}

pub view ReasonField() {
  <div>
    <label>
      "Reason"
      <textarea
        name="wording"
        rows="3"
        placeholder="What the operators need to know"
        required
      ></textarea>
    </label>
  </div>
}
