// A chart of the water level, with a dashed line at each level that an order names.
import locale
import ../../share/order { Level }
import ../../share/snapshot { Reading }
import ./order_parts { meters, signed }

// The edges of the plot, in the drawing's units. The labels go outside them.
const left = 70.0
const right = 690.0
const top = 20.0
const bottom = 220.0
const floor = 240.0

data Axes { from: Moment, to: Moment, low: Level, high: Level }

fn Axes.x(self, at: Moment) -> F64 {
  (left + (right - left) * F64((at - @from).ms()) / F64((@to - @from).ms())).round()
}

fn Axes.y(self, level: Level) -> F64 {
  if @high == @low { return (top + bottom) / 2.0 }
  (bottom - (bottom - top) * F64(level - @low) / F64(@high - @low)).round()
}

// Keeps each level that has room for a label beside those before it.
fn Axes.labeled(self, levels: [Level]) -> List<Level> {
  var kept = List<Level>()
  for level in levels {
    if kept.all(other => (@y(other) - @y(level)).abs() >= 22.0) { kept.push(level) }
  }

  kept
}

pub view LevelChart(readings: List<Reading>, marks: List<Level>, from: Moment, to: Moment) {
  live levels = readings.map(reading => reading.level) + marks

  (some(first), some(last)) = (readings.first(), readings.last()) else return
  axes = Axes {
    from,
    to,
    low: @levels.min() else first.level,
    high: @levels.max() else first.level,
  }

  line = readings
    .map(it => "{axes.x(it.logged.at).to_fixed(0)},{axes.y(it.level).to_fixed(0)}")
    .join(" ")

  <svg
    class="chart"
    viewBox="0 0 700 264"
    role="img"
    aria-label="The level went from {meters(first.level)} to {meters(last.level)}"
  >
    <polygon points="{axes.x(first.logged.at)},{floor} {line} {axes.x(last.logged.at)},{floor}"/>
    for mark in marks key mark.units {
      <line class="mark" x1={left} x2={right} y1={axes.y(mark)} y2={axes.y(mark)}/>
    }
    for level in axes.labeled(marks + [axes.low, axes.high]) key level.units {
      <text x={left - 8.0} y={axes.y(level) + 4.0} text-anchor="end">{meters(level)}</text>
    }
    <polyline points={line}/>
    for reading in readings {
      <circle
        cx={axes.x(reading.logged.at)}
        cy={axes.y(reading.level)}
        r="3"
        data-tip="{meters(reading.level)} · {signed(reading.logged)}"
      />
    }
    <line class="axis" x1={left} x2={right} y1={floor} y2={floor}/>
    <text x={left} y="262">{locale.date_time(from)}</text>
    <text x={right} y="262" text-anchor="end">"Now"</text>
  </svg>
}
