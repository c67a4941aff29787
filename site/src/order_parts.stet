// The small pieces that show an order in the same way on every screen.
import icons { Icon }
import locale
import ../../share/changes { Change }
import ../../share/conflicts { Conflict }
import ../../share/order { Level, Order, Signature, cite }
import ../../share/standing { Entry, Status }

pub fn meters(level: Level) -> Text { "{level} m" }

pub fn signed(signature: Signature) -> Text { "{signature.name}, {locale.date_time(signature.at)}" }

// When an order applies.
pub fn terms(order: Order) -> Text {
  if order.from is some(start) { return terms_from(order, locale.date_time(start)) }
  match (order.above, order.until) {
    (none, none) => if order.directive is none and not order.only_cancels() {
      "Until further notice"
    } else {
      "Permanent"
    }
    (none, some(until)) => "Until {locale.date_time(until)}"
    (some(level), none) => "Above {meters(level)}"
    (some(level), some(until)) => "Above {meters(level)}, until {locale.date_time(until)}"
  }
}

fn terms_from(order: Order, start: Str) -> Text {
  match (order.above, order.until) {
    (none, none) => if order.directive is none and not order.only_cancels() {
      "From {start} until further notice"
    } else {
      "Permanent, from {start}"
    }
    (none, some(until)) => "From {start} until {locale.date_time(until)}"
    (some(level), none) => "Above {meters(level)}, from {start}"
    (some(level), some(until)) =>
      "Above {meters(level)}, from {start} until {locale.date_time(until)}"
  }
}

pub fn status_text(entry: Entry) -> Text {
  if entry.by.is_empty() { entry.status.label } else { "{entry.status.label} by {cite(entry.by)}" }
}

table tone(status: Status) -> Literal {
  :in_force                 => "success"
  :on_standby or :scheduled => "primary"
  :suspended                => "warning"
  else                      => "ended"
}

pub view StatusBadge(entry: Entry) {
  <span class="badge {tone(entry.status)}">{status_text(entry)}</span>
}

pub view StatusChange(change: Change) {
  <span class="status-change">
    <span class="muted">"{change.was?.label else "New"} → "</span>
    <StatusBadge entry={change.entry}/>
  </span>
}

pub view OrderLink(number: Int, is_link: Bool = true) {
  if is_link {
    <a class="order-number" href="/orders/{number}">"#{number}"</a>
  } else {
    <b>"#{number}"</b>
  }
}

pub view OrderSummary(order: Order) {
  <div class="order-summary">
    <p class="order-title"><OrderLink number={order.number}/>" "<b>{order.title()}</b></p>
    <p class="wording">{order.wording}</p>
    <small>"{terms(order)}{side_effects(order)} · Posted by {signed(order.posted)}"</small>
  </div>
}

// What an order does to others, where its title doesn't say.
fn side_effects(order: Order) -> Text {
  var text = ""
  if order.directive is not none and not order.suspends.is_empty() {
    text.add(" · Suspends {cite(order.suspends)}")
  }

  if not order.only_cancels() and not order.cancels.is_empty() {
    text.add(" · Cancels {cite(order.cancels)}")
  }

  text
}

pub view OrderList(heading: Str, entries: List<Entry>) {
  if entries.is_empty() { return }
  <section class="order-list">
    <h2>{heading}</h2>
    <ul class="list" aria-label={heading}>
      for entry in entries key entry.order.number {
        <li><OrderSummary order={entry.order}/><StatusBadge entry={entry}/></li>
      }
    </ul>
  </section>
}

pub view ConflictAlert(conflict: Conflict, has_links: Bool = true) {
  <div class="conflict" role="alert">
    <Icon name={icons.triangle_alert}/>
    <strong>"Conflicting orders for {conflict.title}"</strong>
    <ul>
      for order in conflict.orders {
        <li>
          <OrderLink number={order.number} is_link={has_links}/>
          " says "
          <b>{order.directive?.value else ""}</b>
        </li>
      }
    </ul>
  </div>
}

pub view PostOrderLink() {
  <a class="button primary" href="/orders/new"><Icon name={icons.plus}/>"Post an order"</a>
}
