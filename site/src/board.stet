// A card for each setting, with the value that the orders in force give it.
import ../../share/setting { FullName, Setting }
import ../../share/snapshot { Snapshot }
import ../../share/standing { Entry }
import ./order_parts { ConflictAlert, OrderLink, status_text, terms }

// A setting has a namesake if it was removed, and a listed one has been given its name.
data Card { key setting_id: Text, full_name: FullName, has_namesake: Bool = false }

// If the clock is set back, an order can reopen after its setting has been removed.
fn cards_for(settings: [Setting], entries: [Entry]) -> List<Card> {
  claim every setting in settings {
    any card in result { card.setting_id == setting.id }
  }

  // No value that an open order gives is left off the board.
  claim every entry in entries {
    if entry.order.directive is not none {
      any card in result { entry.order.sets(card.setting_id) }
    }
  }

  var cards = settings.map(it => Card { setting_id: it.id, full_name: it.full_name() })
  for done, entry in entries {
    invariant every setting in settings {
      any card in cards { card.setting_id == setting.id }
    }

    invariant every i in 0..done {
      if entries[i].order.directive is not none {
        any card in cards { entries[i].order.sets(card.setting_id) }
      }
    }

    given = entry.order.directive else continue
    if cards.any(card => card.setting_id == given.setting_id) { continue }
    full_name = given.full_name()
    has_namesake = settings.any(it => it.full_name().is_same_as(full_name))
    cards.push(Card { setting_id: given.setting_id, full_name, has_namesake })
  }

  cards
}

pub view Board(settings: List<Setting>, snapshot: Snapshot) {
  live cards = cards_for(settings, snapshot.entries)

  for conflict in snapshot.conflicts { <ConflictAlert conflict={conflict}/> }
  if @cards.is_empty() {
    <div class="empty">
      <p>
        "The book is empty. An engineer begins by listing the equipment, and then posts its orders."
      </p>
      <a class="button" href="/equipment">"Go to the equipment"</a>
    </div>
  }
  <div class="board">
    for card in @cards {
      <SettingCard card={card} snapshot={snapshot}/>
    }
  </div>
}

view SettingCard(card: Card, snapshot: Snapshot) {
  live entries = snapshot.entries.filter(entry => entry.order.sets(card.setting_id))
  live is_in_conflict = snapshot.conflicts.any(conflict => conflict.setting_id == card.setting_id)
  live in_force = @entries.filter(entry => entry.status is :in_force).map(entry => entry.order)
  live waiting = @entries.filter(entry => entry.status is not :in_force)

  <article
    class="card setting"
    class.in-conflict={@is_in_conflict}
    class.idle={@in_force.is_empty()}
  >
    <h2>"{card.full_name.equipment} "<small>{card.full_name.name}</small></h2>
    if card.has_namesake {
      <p class="alert warning">"This setting was removed, and another now has its name."</p>
    }
    if @in_force.is_empty() { <p class="value">"No order in force"</p> }
    for order in @in_force {
      <div>
        <p class="value">{order.directive?.value else ""}</p>
        <p class="terms"><OrderLink number={order.number}/>" {terms(order)}"</p>
        <p class="wording muted">{order.wording}</p>
      </div>
    }
    if not @waiting.is_empty() {
      <ul class="waiting">
        for entry in @waiting key entry.order.number {
          <WaitingOrder entry={entry} snapshot={snapshot}/>
        }
      </ul>
    }
  </article>
}

view WaitingOrder(entry: Entry, snapshot: Snapshot) {
  // A suspension that gives no value has no place of its own on the board, so it's quoted here.
  live suspensions = snapshot.entries
    .filter(it => entry.by.has(it.order.number) and it.order.directive is none)
    .map(it => it.order)
  live reason = match entry.status {
    :on_standby => terms(entry.order)
    :scheduled => "{status_text(entry)} · {terms(entry.order)}"
    else => status_text(entry)
  }

  <li>
    <OrderLink number={entry.order.number}/>
    " {entry.order.directive?.value else ""} · {@reason}"
    for order in @suspensions {
      <p class="wording suspension">
        <OrderLink number={order.number}/>" {terms(order)}: {order.wording}"
      </p>
    }
  </li>
}
