// One order, with those that it acts on and those that act on it.
import locale
import ../../share/cancellation { first_of }
import ../../share/order { cite }
import ../../share/standing { Entry }
import ../../src/account
import ../../src/book
import ../../src/orders
import ../../src/shifts { CrewMember }
import ./layout { Shell }
import ./order_actions { OrderActions }
import ./order_parts { ConflictAlert, OrderList, StatusBadge, signed, terms }

view OrderScreen(number: Int) at "/orders/{number}" in Shell {
  live me = await Server.account.me()
  live present = await Server.book.present()
  live file = await Server.orders.file(number)
  live crew = await Server.shifts.crew()
  live order = @file.entry.order

  <title>"Order #{number}"</title>
  <header>
    <hgroup><h1>"Order #{number}"</h1><p>"Posted by {signed(@order.posted)}"</p></hgroup>
    if @me.duties.has(:give_orders) and @file.entry.status.is_open() {
      <OrderActions
        order={@order}
        is_scheduled={@file.entry.status is :scheduled}
        present={@present}
      />
    }
  </header>
  for conflict in @present.conflicts if conflict.orders.has(@order) {
    <ConflictAlert conflict={conflict}/>
  }
  <article class="card stack order-sheet">
    <div class="row">
      <StatusBadge entry={@file.entry}/><span class="muted">{terms(@order)}</span>
    </div>
    <h2>{@order.title()}</h2>
    <p class="wording">{@order.wording}</p>
    <WaitingCancellation entry={@file.entry}/>
    if @file.entry.status.is_open() and not @crew.is_empty() {
      <Readers crew={@crew} number={number}/>
    }
  </article>
  <OrderList heading="While it's in force, it suspends" entries={@file.suspends}/>
  <Canceled targets={@file.cancels} by={number}/>
  <OrderList heading="Later orders that suspend or cancel it" entries={@file.later}/>
}

view WaitingCancellation(entry: Entry) {
  live waiting = first_of(entry.cancellations)

  if entry.status.is_open() and @waiting.first() is some(first) {
    <p class="alert warning">
      "{cite(@waiting.map(it => it.by))} will cancel this order on {locale.date_time(first.at)}."
    </p>
  }
}

view Canceled(targets: List<Entry>, by: Int) {
  live ended_by_it = targets.filter(entry => first_of(entry.cancellations).any(it => it.by == by))

  <OrderList heading="It canceled" entries={@ended_by_it.filter(it => not it.status.is_open())}/>
  <OrderList
    heading="At its start, it will cancel"
    entries={@ended_by_it.filter(it => it.status.is_open())}
  />
  <OrderList
    heading="It was to cancel these, but doesn't"
    entries={targets.filter(it => not @ended_by_it.has(it))}
  />
}

view Readers(crew: List<CrewMember>, number: Int) {
  live have_read = crew.filter(member => member.has_read.has(number)).map(member => member.name)
  live have_not = crew.filter(member => not member.has_read.has(number)).map(member => member.name)

  <div class="row readers">
    if not @have_read.is_empty() {
      <span class="status success">"Acknowledged by {locale.list(@have_read)}"</span>
    }
    if not @have_not.is_empty() {
      <span class="status warning">"Still to be read by {locale.list(@have_not)}"</span>
    }
  </div>
}
