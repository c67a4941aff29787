// What's coming: starts, expiries, cancellations, and conflicts that are waiting to happen.
import locale
import ../../share/changes { Change }
import ../../share/conflicts { Conflict }
import ../../share/outlook { Milestone }
import ../../share/risks { Risk }
import ../../share/snapshot { Snapshot }
import ./order_parts { OrderLink, meters }

pub view ComingUp(present: Snapshot, limit: Size) {
  live milestones = outlook.milestones(present, limit + 1)
  live risks = risks.find(present)

  <article class="card stack coming-up">
    <h2>"Coming up"</h2>
    <Risks risks={@risks}/>
    if @milestones.is_empty() { <p class="muted">"No order is due to start or end."</p> }
    for i, milestone in @milestones[..min(limit, @milestones.size)] key i {
      <div class="milestone">
        <h3>{locale.date_time(milestone.at)}</h3>
        <Effects changes={milestone.changes}/>
      </div>
    }
    if @milestones.size > limit { <a href="/ahead">"See what comes later"</a> }
  </article>
}

pub view Due(milestones: List<Milestone>) {
  <section class="order-list stack due">
    <hgroup>
      <h2>"Due in the next 12 hours"</h2>
      <p>"This assumes that the water stays where it is."</p>
    </hgroup>
    if milestones.is_empty() { <p>"Nothing is due."</p> }
    for i, milestone in milestones key i {
      <div class="milestone">
        <h3>{locale.date_time(milestone.at)}</h3>
        <Effects changes={milestone.changes}/>
        for conflict in milestone.conflicts {
          <p class="risk"><WillConflict conflict={conflict}/></p>
        }
      </div>
    }
  </section>
}

pub view Effects(changes: List<Change>, has_links: Bool = true) {
  <ul class="effects">
    for change in changes key change.entry.order.number {
      <li>
        <OrderLink number={change.entry.order.number} is_link={has_links}/>
        " {what_happens(change)} "
        <small>{change.entry.order.title()}</small>
      </li>
    }
  </ul>
}

// Briefings use these words too, so rewording them would change what acknowledgments show.
fn what_happens(change: Change) -> Literal {
  match change.entry.status {
    :in_force => if change.was is some(:suspended) { "returns" } else { "comes into force" }
    :on_standby => "goes on standby"
    :suspended => "is suspended"
    :expired => "expires"
    :canceled => "is canceled for good"
    :carried_out => "is carried out"
    :scheduled => "is scheduled"
  }
}

pub view Risks(risks: List<Risk>, has_links: Bool = true) {
  for i, risk in risks key i {
    <p class="risk">
      <b>"{trigger(risk)}, "</b>
      <WillConflict conflict={risk.conflict} has_links={has_links}/>
    </p>
  }
}

view WillConflict(conflict: Conflict, has_links: Bool = true) {
  for place, order in conflict.orders {
    if place > 0 { " and " }
    <OrderLink number={order.number} is_link={has_links}/>
  }
  " will conflict over {conflict.title}."
}

fn trigger(risk: Risk) -> Text {
  water: Text = match risk.water {
    :stays => "the water stays at this level"
    :rises_above(mark) => "the water is above {meters(mark)}"
    :falls_to(mark) => "the water falls to {meters(mark)}"
  }

  if risk.from is some(from) { "From {locale.date_time(from)}, if {water}" } else { "If {water}" }
}
