// The first screen: what's in force now.
import locale
import ../../src/account
import ../../src/book
import ../../src/briefings
import ../../src/equipment
import ./board { Board }
import ./gauge { GaugeCard }
import ./layout { Shell }
import ./order_parts { PostOrderLink }
import ./outlook_parts { ComingUp }
import ./shift_banner { ShiftBanner }

view BoardScreen() at "/" in Shell {
  live me = await Server.account.me()
  live present = await Server.book.present()
  live settings = await Server.equipment.list()
  live backlog = await Server.briefings.backlog()
  live in_force = @present.count_in_force()

  <title>"In force now"</title>
  <header>
    <hgroup>
      <h1>"In force now"</h1>
      <p>
        "{@in_force.with_noun("order", "orders")}, as of "
        <time>{locale.date_time(@present.at)}</time>
      </p>
    </hgroup>
    if @me.duties.has(:give_orders) { <PostOrderLink/> }
  </header>
  if @me.duties.has(:work_shifts) { <ShiftBanner backlog={@backlog}/> }
  <div class="with-aside">
    <div class="stack"><Board settings={@settings} snapshot={@present}/></div>
    <div class="stack">
      <GaugeCard snapshot={@present} may_log={@me.duties.has(:work_shifts)}/>
      <ComingUp present={@present} limit={3}/>
    </div>
  </div>
}
