// The small pieces that show an order in the same way on every screen.
import icons { Icon }
import locale
import ../../share/changes { Change }
import ../../share/conflicts { Conflict }
import ../../share/order { Level, Order, Signature, cite }
import ../../share/standing { Entry, Status }

pub fn meters(level: Level) -> Text { "{level} m" }

pub fn signed(signature: Signature) -> Text { "{signature.name}, {locale.date_time(signature.at)}" }

// When an order applies, as in "Above 213.00 m, until Mar 9, 2027, 9:00 AM".
pub fn terms(order: Order) -> Text {
  var parts = List<Text>(), period = List<Text>()
  if order.above is some(level) { parts.push("above {meters(level)}") }
  if order.from is some(start) { period.push("from {locale.date_time(start)}") }
  if order.until is some(until) { period.push("until {locale.date_time(until)}") }
  if order.above is none and order.until is none {
    is_plain_suspension = order.directive is none and not order.only_cancels()
    if is_plain_suspension { period.push("until further notice") } else { parts.push("permanent") }
  }

  if not period.is_empty() { parts.push(period.join(" ")) }
  words = parts.join(", ")
  words[..1].upper_ascii() + words[1..]
}

pub fn status_text(entry: Entry) -> Text {
  if entry.by.is_empty() { entry.status.label } else { "{entry.status.label} by {cite(entry.by)}" }
}

table tone(status: Status) -> Literal {
  :in_force                 => "success"
  :on_standby or :scheduled => "primary"
  :suspended                => "warning"
  else                      => "ended"
}

pub view StatusBadge(entry: Entry) {
  <span class="badge {tone(entry.status)}">{status_text(entry)}</span>
}

pub view StatusChange(change: Change) {
  <span class="status-change">
    <span class="muted">"{change.was?.label else "New"} → "</span>
    <StatusBadge entry={change.entry}/>
  </span>
}

pub view OrderLink(number: Int, is_link: Bool = true) {
  if is_link {
    <a class="order-number" href="/orders/{number}">"#{number}"</a>
  } else {
    <b>"#{number}"</b>
  }
}

pub view OrderSummary(order: Order) {
  <div class="order-summary">
    <p class="order-title"><OrderLink number={order.number}/>" "<b>{order.title()}</b></p>
    <p class="wording">{order.wording}</p>
    <small>"{terms(order)}{side_effects(order)} · Posted by {signed(order.posted)}"</small>
  </div>
}

// What an order does to others, where its title doesn't say.
fn side_effects(order: Order) -> Text {
  var text = ""
  if order.directive is not none and not order.suspends.is_empty() {
    text.add(" · Suspends {cite(order.suspends)}")
  }

  if not order.only_cancels() and not order.cancels.is_empty() {
    text.add(" · Cancels {cite(order.cancels)}")
  }

  text
}

pub view OrderList(heading: Str, entries: List<Entry>) {
  if entries.is_empty() { return }
  <section class="order-list">
    <h2>{heading}</h2>
    <ul class="list" aria-label={heading}>
      for entry in entries key entry.order.number {
        <li><OrderSummary order={entry.order}/><StatusBadge entry={entry}/></li>
      }
    </ul>
  </section>
}

pub view ConflictAlert(conflict: Conflict, has_links: Bool = true) {
  <div class="conflict" role="alert">
    <Icon name={icons.triangle_alert}/>
    <strong>"Conflicting orders for {conflict.title}"</strong>
    <ul>
      for order in conflict.orders {
        <li>
          <OrderLink number={order.number} is_link={has_links}/>
          " says "
          <b>{order.directive?.value else ""}</b>
        </li>
      }
    </ul>
  </div>
}

pub view PostOrderLink() {
  <a class="button primary" href="/orders/new"><Icon name={icons.plus}/>"Post an order"</a>
}
