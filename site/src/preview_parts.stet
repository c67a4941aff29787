// Draws a form's preview. share/preview.stet decides what's in it.
import locale
import ../../share/order { Order }
import ../../share/preview { Outcome, Preview, Warning }
import ../../share/risks
import ../../share/snapshot { Snapshot }
import ./order_parts { ConflictAlert }
import ./outlook_parts { Effects, Risks }

pub view FormPreview(present: Snapshot, preview: Preview) {
  match preview {
    :needs_value(warnings) => {
      <p class="muted">"Choose a setting and a value to see the effect before you post."</p>
      <Warnings warnings={warnings}/>
    }
    :needs_valid_start => {
      <p class="muted">"Choose a start that's after the present time, and before any deadline."</p>
    }
    :ready(order) => <OutcomeOf present={present} order={order}/>
  }
}

// It has no links, since the order has no screen yet.
view OutcomeOf(present: Snapshot, order: Order) {
  live known_risks = risks.find(present)
  live outcome = Outcome.of(present, order, @known_risks)

  <div class="stack preview">
    if @outcome.start is not none { <h4>"On posting"</h4> }
    <Effects has_links={false} changes={@outcome.changes}/>
    for conflict in @outcome.conflicts { <ConflictAlert has_links={false} conflict={conflict}/> }
    if @outcome.start is some(start) {
      <h4>"At its start on {locale.date_time(start.at)}, if the water stays where it is"</h4>
      <Effects has_links={false} changes={start.changes}/>
      <Risks has_links={false} risks={start.risks}/>
    }
    <Warnings warnings={@outcome.warnings}/>
    <Risks has_links={false} risks={@outcome.risks}/>
  </div>
}

view Warnings(warnings: List<Warning>) {
  for i, warning in warnings key i { <p class="alert warning">{words_for(warning)}</p> }
}

fn words_for(warning: Warning) -> Text {
  match warning {
    :wont_cancel(by, target, at) =>
      "#{by} is to cancel #{target} on {locale.date_time(at)}, but won't cancel this order."
    :wont_suspend(by, target) =>
      "#{by} suspends #{target} whenever it applies, but won't suspend this order."
    :still_cancels(by, target, at) => "#{by} will still cancel #{target} on {locale.date_time(at)}. To stop that, cancel or replace #{by}."
  }
}
