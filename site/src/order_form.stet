// What the forms that post an order have in common.
import editing { Draft }
import locale
import ../../share/cancellation { first_of }
import ../../share/changes
import ../../share/order { Directive, Order, Signature }
import ../../share/outlook { Milestone }
import ../../share/risks { Risk }
import ../../share/proposal { Proposal }
import ../../share/snapshot { Snapshot }
import ./order_parts { ConflictAlert }
import ./outlook_parts { Effects, Risks }

pub fn keep_targets(edit draft: Draft<Proposal>, is_kept: fn(Int) -> Bool) {
  draft.suspends.retain(target => target.value() is some(number) and is_kept(number))
  draft.cancels.retain(target => target.value() is some(number) and is_kept(number))
}

pub view StartField(edit draft: Draft<Proposal>) {
  <div>
    <label>
      "From"
      <input type="datetime-local" aria-label="From" value={edit @draft.from}/>
      <small>"In your own time zone. Leave it blank to start now."</small>
    </label>
  </div>
}

pub view LimitFields(edit draft: Draft<Proposal>) {
  <div class="side-by-side roomy">
    <div>
      <label>
        "Until"
        <input type="datetime-local" aria-label="Until" value={edit @draft.until}/>
        <small>"In your own time zone. Leave it blank for no end."</small>
      </label>
    </div>
    <div>
      <label>
        "Only above (m)"
        <input inputmode="decimal" aria-label="Only above (m)" value={edit @draft.above}/>
        <small>"Leave it blank for any water level."</small>
      </label>
    </div>
  </div>
}

pub view ReasonField() {
  <div>
    <label>
      "Reason"
      <textarea
        name="wording"
        rows="3"
        placeholder="What the operators need to know"
        required
      ></textarea>
    </label>
  </div>
}

pub view Preview(present: Snapshot, proposal: Proposal, directive: Directive? = none) {
  if proposal.from is some(start)
      and (start <= present.at or (proposal.until is some(until) and until <= start)) {
    <p class="muted">"Choose a start that's after the present time, and before any deadline."</p>
  } else {
    <Outcome present={present} proposal={proposal} directive={directive}/>
  }
}

fn as_if_posted(present: Snapshot, proposal: Proposal, directive: Directive? = none) -> Order {
  unsigned = Signature { user_id: "", name: "", at: present.at }
  proposal.to_order(present.last_order + 1, directive, "", unsigned)
}

// Works the book out with the order in it, by the same code that the server will use. It has no
// links, since the order has no screen yet.
view Outcome(present: Snapshot, proposal: Proposal, directive: Directive?) {
  live order = as_if_posted(present, proposal, directive)
  live entries = outlook.entries_with(present, @order)
  live effects = changes.since(copy present, @entries)
  live afterward = Snapshot.of(@entries, present.reading, present.at)
  live known_risks = risks.find(present)
  live new_risks = risks.find(@afterward).filter(risk => not @known_risks.has(risk))
  live start = proposal.from.map(at => outlook.milestone_at(@afterward, at))

  <div class="stack preview">
    if @start is not none { <h4>"On posting"</h4> }
    <Effects has_links={false} changes={@effects}/>
    for conflict in @afterward.conflicts if not present.conflicts.has(conflict) {
      <ConflictAlert has_links={false} conflict={conflict}/>
    }
    if @start is some(start) { <AtTheStart start={start} warned={@new_risks}/> }
    if not @order.only_cancels() {
      <Slipped present={present} canceled={proposal.cancels} from={proposal.from else present.at}/>
    }
    <StillCancels present={present} proposal={proposal}/>
    <Risks has_links={false} risks={@new_risks}/>
  </div>
}

// A risk is only found for a conflict's first time, so this gives any that comes back at the start.
view AtTheStart(start: Milestone, warned: List<Risk>) {
  live risks = start.conflicts.map(conflict => Risk { conflict, from: start.at, water: :stays })

  <h4>"At its start on {locale.date_time(start.at)}, if the water stays where it is"</h4>
  <Effects has_links={false} changes={start.changes}/>
  <Risks has_links={false} risks={@risks.filter(risk => not warned.has(risk))}/>
}

// A suspension or a waiting cancellation only holds the orders that it names, so a replacement
// would slip out from under it. One that's over by the replacement's start doesn't matter.
view Slipped(present: Snapshot, canceled: List<Int>, from: Moment) {
  for entry in present.entries if canceled.has(entry.order.number) key entry.order.number {
    for waiting in entry.cancellations
        if waiting.at > from and not canceled.has(waiting.by)
        key waiting.by {
      <p class="alert warning">
        "#{waiting.by} is to cancel #{entry.order.number} on {locale.date_time(waiting.at)}, but won't cancel this order."
      </p>
    }
  }
  for holder in present.orders() {
    if holder.until is some(until) and until <= from { continue }
    for number in holder.suspends if canceled.has(number) and not canceled.has(holder.number) {
      <p class="alert warning">
        "#{holder.number} suspends #{number} whenever it applies, but won't suspend this order."
      </p>
    }
  }
}

// A Scheduled order makes its cancellations even if it's suspended. One doesn't count if something
// else ends its target first, which may be this order.
pub view StillCancels(present: Snapshot, proposal: Proposal) {
  live entries = outlook.entries_with(present, as_if_posted(present, proposal))

  for entry in @entries key entry.order.number {
    for waiting in first_of(entry.cancellations)
        if proposal.suspends.has(waiting.by)
        key waiting.by {
      <p class="alert warning">
        "#{waiting.by} will still cancel #{entry.order.number} on {locale.date_time(waiting.at)}. "
        "To stop that, cancel or replace #{waiting.by}."
      </p>
    }
  }
}
