// A briefing, to read and acknowledge, or to look back on. The same view draws it in both cases.
import icons { Icon }
import locale
import router
import widgets/toasts
import ../../share/briefing { Briefing }
import ../../share/changes { Change, ChangeKind }
import ../../src/account
import ../../src/briefings
import ./gauge { LevelWarning }
import ./layout { Shell }
import ./order_parts { ConflictAlert, OrderList, OrderSummary, StatusChange, meters, signed }
import ./outlook_parts { Due }

view BriefingScreen(id: Text) at "/shifts/{id}" in Shell {
  live me = await Server.account.me()
  live file = await Server.briefings.file(id)

  <title>"Shift briefing"</title>
  <div class="stack briefing">
    <hgroup>
      <h1>"Shift briefing"</h1>
      <p>"The book as it stood on {locale.date_time(@file.briefing.snapshot.at)}"</p>
    </hgroup>
    if @file.signing is :acknowledged(signature) {
      <p class="alert success">
        "Acknowledged by {signed(signature)}. This is what they saw, and later orders don't alter it."
      </p>
    }
    <Contents briefing={@file.briefing}/>
    if @file.signing is :open(later_changes) {
      <SignOff id={id} name={@me.name} later_changes={later_changes}/>
    }
  </div>
}

view Contents(briefing: Briefing) {
  live unchanged = briefing.snapshot.entries.filter(
    entry => not briefing.changes.any(change => change.entry == entry)
  )

  <div class="stack contents">
    <Figures briefing={briefing}/>
    if briefing.freshness is some(freshness) { <LevelWarning freshness={freshness}/> }
    for conflict in briefing.snapshot.conflicts { <ConflictAlert conflict={conflict}/> }
    if briefing.due is some(due) { <Due milestones={due}/> }
    for kind in ChangeKind.all {
      <ChangeList kind={kind} changes={briefing.changes.filter(it => it.kind() == kind)}/>
    }
    <OrderList heading="Still in force" entries={@unchanged.filter(it => it.status is :in_force)}/>
    <OrderList
      heading="Still waiting"
      entries={@unchanged.filter(it => it.status is not :in_force)}
    />
  </div>
}

view Figures(briefing: Briefing) {
  <dl class="stats">
    <div>
      <dt>"Changes"</dt>
      <dd>"{briefing.changes.size}"</dd>
      <dd>
        if briefing.since is some(since) {
          "Since {locale.date_time(since)}"
        } else {
          "First briefing"
        }
      </dd>
    </div>
    <div>
      <dt>"Orders in force"</dt>
      <dd>"{briefing.snapshot.count_in_force()}"</dd>
    </div>
    <div>
      <dt>"Water level"</dt>
      <dd>{briefing.snapshot.level().map(meters) else "Not logged"}</dd>
      if briefing.freshness is not none and briefing.snapshot.reading is some(reading) {
        <dd>"Logged by {signed(reading.logged)}"</dd>
      }
      if briefing.earlier_level is some(level) { <dd>"Was {meters(level)}"</dd> }
    </div>
  </dl>
}

view ChangeList(kind: ChangeKind, changes: List<Change>) {
  if changes.is_empty() { return }
  <section class="order-list {kind.name}">
    <h2>{kind.heading}</h2>
    <ul class="list" aria-label={kind.heading}>
      for change in changes key change.entry.order.number {
        <li><OrderSummary order={change.entry.order}/><StatusChange change={change}/></li>
      }
    </ul>
  </section>
}

// This names the reader, since the last shift may have left the computer signed in.
view SignOff(id: Text, name: Str, later_changes: Int) {
  fn acknowledge() {
    await Server.briefings.acknowledge(id)
    toasts.show("Your acknowledgment is on record.", kind: :success)
    router.push("/")
  }

  <div class="card stack sign-off">
    if later_changes > 0 {
      <p class="alert warning" role="status">
        "{later_changes.with_noun("order has", "orders have")} changed since this was drawn up. You'll acknowledge only what's above, and be offered the rest next."
      </p>
    }
    <div class="row">
      <p>"I, "<b>{name}</b>", have read these orders. A copy will be kept under my name."</p>
      <button class="primary end" on.click={await acknowledge()}>
        <Icon name={icons.signature}/>"Acknowledge"
      </button>
    </div>
  </div>
}
