// The water level: the latest reading, how it lies among the orders' levels, and a form to log one.
import locale
import widgets/dialog
import widgets/relative_time { RelativeTime }
import widgets/toasts
import ../../share/freshness { Freshness }
import ../../share/order { Level, Meters, Order }
import ../../share/snapshot { Reading, Snapshot }
import ../../src/levels
import ./order_parts { OrderLink, meters }

// A reservoir seldom moves this far between readings, so more is probably a slip of the finger.
const suspicious_jump: Meters = 1

pub view GaugeCard(snapshot: Snapshot, may_log: Bool) {
  live freshness = Freshness.of(snapshot.reading, snapshot.at)

  <article class="card stack gauge">
    <h2>"Water level"</h2>
    if snapshot.reading is some(reading) {
      <div>
        <p class="level">{meters(reading.level)}</p>
        <small class="muted">
          "{reading.logged.name}, "
          if @freshness is :future_dated {
            <time>{locale.date_time(reading.logged.at)}</time>
          } else {
            <RelativeTime at={reading.logged.at} is_past={true}/>
          }
        </small>
      </div>
    }
    <LevelWarning freshness={@freshness}/>
    if snapshot.level() is some(level) { <Staff snapshot={snapshot} level={level}/> }
    if may_log { <LevelForm latest={snapshot.reading}/> }
  </article>
}

pub view LevelWarning(freshness: Freshness) {
  if freshness.warning is some(words) { <p class="alert warning">{words}</p> }
}

// The levels that orders name, highest first. Those that the water is above are drawn under it.
view Staff(snapshot: Snapshot, level: Level) {
  <ol class="staff" aria-label="Levels that orders name">
    for mark in snapshot.marks().reversed() key mark.units {
      <li class.submerged={level > mark}>
        <b>{meters(mark)}</b>
        for order in snapshot.orders() if order.above == mark {
          " "<OrderLink number={order.number}/>
        }
        " "
        <small>
          if level > mark {
            "{level - mark} m over"
          } else if level == mark {
            "at this level"
          } else {
            "{mark - level} m to go"
          }
        </small>
      </li>
    }
  </ol>
}

view LevelForm(latest: Reading?) {
  // Returns whether it was logged.
  fn log(level: Level) -> Bool {
    if latest is some(last) and (level - last.level).abs() > suspicious_jump {
      detail = "That's {(level - last.level).abs()} m from the last reading, {meters(last.level)}."
      if not await dialog.confirm("Log {meters(level)}?", detail: detail, accept: "Log it") {
        return false
      }
    }

    await Server.levels.log(level)
    toasts.show("Logged {meters(level)}", kind: :success)
    true
  }

  <form key={1} on.submit={if await log(form) { form.reset() }}>
    <fieldset name="level">
      <div class="entry">
        <div class="input">
          <input
            name="level"
            aria-label="New reading"
            placeholder="New reading"
            inputmode="decimal"
            autocomplete="off"
            required
          />
          <span>"m"</span>
        </div>
        <button>"Log"</button>
      </div>
    </fieldset>
  </form>
}
