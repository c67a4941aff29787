// What the forms that post an order have in common.
import editing { Draft }
import ../../share/proposal { Proposal }

pub fn keep_targets(edit draft: Draft<Proposal>, is_kept: fn(Int) -> Bool) {
  draft.suspends.retain(target => target.value() is some(number) and is_kept(number))
  draft.cancels.retain(target => target.value() is some(number) and is_kept(number))
}

pub view StartField(edit draft: Draft<Proposal>) {
  <div>
    <label>
      "From"
      <input type="datetime-local" aria-label="From" value={edit @draft.from}/>
      <small>"In your own time zone. Leave it blank to start now."</small>
    </label>
  </div>
}

pub view LimitFields(edit draft: Draft<Proposal>) {
  <div class="side-by-side roomy">
    <div>
      <label>
        "Until"
        <input type="datetime-local" aria-label="Until" value={edit @draft.until}/>
        <small>"In your own time zone. Leave it blank for no end."</small>
      </label>
    </div>
    <div>
      <label>
        "Only above (m)"
        <input inputmode="decimal" aria-label="Only above (m)" value={edit @draft.above}/>
        <small>"Leave it blank for any water level."</small>
      </label>
    </div>
  </div>
}

pub view ReasonField() {
  <div>
    <label>
      "Reason"
      <textarea
        name="wording"
        rows="3"
        placeholder="What the operators need to know"
        required
      ></textarea>
    </label>
  </div>
}
