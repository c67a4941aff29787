// One order, with those that it acts on and those that act on it.
import ../../share/standing { Entry }
import ../../src/book
import ../../src/orders
import ./layout { Shell }
import ./order_parts { ConflictAlert, OrderSummary, StatusBadge, signed, terms }

view OrderScreen(number: Int) at "/orders/{number}" in Shell {
  live present = await Server.book.present()
  live file = await Server.orders.file(number)
  live order = @file.entry.order

  <title>"Order #{number}"</title>
  <header>
    <hgroup><h1>"Order #{number}"</h1><p>"Posted by {signed(@order.posted)}"</p></hgroup>
  </header>
  for conflict in @present.conflicts if conflict.orders.has(@order) {
    <ConflictAlert conflict={conflict}/>
  }
  <article class="card stack order-sheet">
    <div class="row">
      <StatusBadge entry={@file.entry}/><span class="muted">{terms(@order)}</span>
    </div>
    <h2>{@order.title()}</h2>
    <p class="wording">{@order.wording}</p>
  </article>
  <Related heading="While it's in force, it suspends" entries={@file.suspends}/>
  <Related heading="It canceled" entries={@file.cancels}/>
  <Related heading="Later orders that suspend or cancel it" entries={@file.later}/>
}

view Related(heading: Str, entries: List<Entry>) {
  if entries.is_empty() { return }
  <section>
    <h2>{heading}</h2>
    <ul class="list" aria-label={heading}>
      for entry in entries key entry.order.number {
        <li><OrderSummary order={entry.order}/><StatusBadge entry={entry}/></li>
      }
    </ul>
  </section>
}
