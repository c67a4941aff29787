// The board as it would be at another time, or with the water at another level.
import locale
import ../../share/order { Level }
import ../../share/outlook
import ../../share/snapshot { Snapshot }
import ../../src/book
import ../../src/equipment
import ./board { Board }
import ./layout { Field, Shell }
import ./order_parts { meters }
import ./outlook_parts { ComingUp }

view AheadScreen() at "/ahead" in Shell {
  live present = await Server.book.present()
  live settings = await Server.equipment.list()
  var chosen_level: Level? = none
  var chosen_time: Moment? = none
  live level = if @chosen_level is none { @present.level() } else { @chosen_level }
  live at = max(@chosen_time else @present.at, @present.at)
  live forecast = Snapshot.of(outlook.entries_at(@present, @at, @level), none, @at)

  <title>"Look ahead"</title>
  <header>
    <hgroup>
      <h1>"Look ahead"</h1>
      <p>"Try a level or a later time, and see what today's orders would call for."</p>
    </hgroup>
  </header>
  <div class="with-aside">
    <div class="stack forecast">
      <div class="side-by-side roomy">
        <Field
          label="If the water is at (m)"
          inputmode="decimal"
          placeholder="The present level"
          value={edit @chosen_level}
        />
        <Field label="On" type="datetime-local" value={edit @chosen_time}/>
      </div>
      <p role="status">
        <b>"A forecast, not to be acted on: "</b>
        "{locale.date_time(@at)}, with the water at {@level.map(meters) else "an unknown level"}."
      </p>
      <Board settings={@settings} snapshot={@forecast}/>
    </div>
    <ComingUp present={@present} limit={@present.turning_points().size}/>
  </div>
}
