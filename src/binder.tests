// A slow, plain model of the order book, written from NOTES.md for histories.tests. It shares no
// code with the server. Times are whole hours since nine o'clock, and levels are whole meters.
import ../share/freshness { Freshness }
import ../share/standing { Status }

// An order. Its number is its place in the binder, from 1.
pub data Notice {
  setting: Text?,
  value: Text,
  suspends: List<Int>,
  cancels: List<Int>,
  from: Int?,
  until: Int?,
  above: Int?,

  // These are written on it when another order is posted.
  canceled_at_once_by: Int? = none,
  never_starts: Bool = false,
}

pub data Logged { level: Int, hour: Int, is_struck: Bool = false }

pub data Binder {
  notices: List<Notice> = [],
  readings: List<Logged> = [],
  hour: Int = 0,
  labels: Map<Text, Text> = Map(),  // What each renamed setting's equipment is now called.
}

pub fn Binder.label(self, setting: Str) -> Text { @labels.get(setting) else setting }

pub fn has_ended(status: Status) -> Bool { status is :expired | :canceled | :carried_out }

// Newest first, as the server lists them.
pub fn Binder.numbers(self) -> List<Int> { List.filled_by(@notices.size, i => @notices.size - i) }

pub fn Binder.open_numbers(self) -> List<Int> {
  @numbers().filter(it => not has_ended(@status(it)))
}

pub fn Binder.notice(self, number: Int) -> Notice { @notices[number - 1] }
pub fn Binder.level(self) -> Int? { @readings.last_where(it => not it.is_struck)?.level }

// Every step takes a moment, so a reading from 12 hours ago is just over 12 hours old.
pub fn Binder.freshness(self) -> Freshness {
  reading = @readings.last_where(it => not it.is_struck) else return :not_logged
  if reading.hour > @hour { return :future_dated }
  if reading.hour + 12 <= @hour { :overdue } else { :fresh }
}

pub fn Binder.status(self, number: Int) -> Status {
  notice = @notice(number)
  if not @cancelers(number).is_empty() { return :canceled }
  if notice.from is some(from) and @hour < from { return :scheduled }
  if notice.setting is none and notice.suspends.is_empty() { return :carried_out }
  if notice.until is some(until) and @hour >= until { return :expired }
  if not @suspenders(number).is_empty() { return :suspended }
  mark = notice.above else return :in_force
  if @level() is some(level) and level > mark { :in_force } else { :on_standby }
}

// The orders that are the reason for its status.
pub fn Binder.causes(self, number: Int) -> List<Int> {
  if @status(number) is :suspended { @suspenders(number) } else { @cancelers(number) }
}

fn Binder.cancelers(self, number: Int) -> List<Int> {
  target = @notice(number)
  if target.canceled_at_once_by is some(other) { return [other] }

  waiting =
    @numbers().filter(it => @notice(it).cancels.has(number) and not @notice(it).never_starts)
  start = waiting.filter_map(it => @notice(it).from).min() else return []
  if @hour < start or (target.until is some(until) and until <= start) { return [] }
  waiting.filter(it => @notice(it).from == start)
}

fn Binder.suspenders(self, number: Int) -> List<Int> {
  @numbers().filter(other => @notice(other).suspends.has(number) and @status(other) is :in_force)
}

// The orders in force for a setting if they give it more than one value, and otherwise none.
pub fn Binder.conflict(self, setting: Str) -> List<Int> {
  in_force = @numbers().filter(it => @notice(it).setting == setting and @status(it) is :in_force)
  if Set.of(in_force.map(it => @notice(it).value)).size > 1 { in_force } else { [] }
}

pub fn Binder.is_in_use(self, setting: Str) -> Bool {
  @numbers().any(it => @notice(it).setting == setting and not has_ended(@status(it)))
}

pub fn Binder.accepts(self, notice: Notice) -> Bool {
  targets = notice.suspends + notice.cancels
  if Set.of(targets).size < targets.size { return false }
  if targets.any(it => not @numbers().has(it) or has_ended(@status(it))) { return false }
  if notice.until is some(until) and until <= @hour { return false }
  if notice.from is some(from) {
    if from <= @hour or (notice.until is some(until) and until <= from) { return false }
  }

  notice.setting is not none
    or not notice.suspends.is_empty()
    or (not notice.cancels.is_empty() and notice.until is none and notice.above is none)
}

pub fn Binder.post(edit self, notice: Notice) {
  for target in notice.cancels {
    is_scheduled = @status(target) is :scheduled
    if is_scheduled or notice.from is none {
      @notices[target - 1].canceled_at_once_by = @notices.size + 1
      @notices[target - 1].never_starts = is_scheduled
    }
  }

  @notices.push(notice)
}

// `was` is none for an order that wasn't open in the last briefing.
pub data Difference { number: Int, was: Status?, status: Status }

// `earlier` is the whole binder as it stood at the last briefing, if there was one.
pub fn Binder.differences(self, earlier: Binder?) -> List<Difference> {
  var found = List<Difference>()
  for number in @numbers() {
    status = @status(number)
    was = if earlier is some(then) and number <= then.notices.size {
      some(then.status(number))
    } else {
      none
    }

    if was is some(seen) and not has_ended(seen) {
      if status != seen { found.push(Difference { number, was, status }) }
    } else if not has_ended(status) or (earlier is not none and was is none) {
      found.push(Difference { number, was: none, status })
    }
  }

  found
}

// `conflicts` has the orders in force for each setting where two have begun to disagree.
pub data Turn { hour: Int, differences: List<Difference>, conflicts: List<List<Int>> }

// Lets each of the next 12 hours pass, and notes what it brings.
pub fn Binder.due(self) -> List<Turn> {
  var turns = List<Turn>()
  for hour in @hour + 1..=@hour + 12 {
    (before, after) = (Binder { ..self, hour: hour - 1 }, Binder { ..self, hour })
    differences = after.differences(before)
    if differences.is_empty() { continue }
    conflicts = ["Gate", "Pump"]
      .filter(setting => after.conflict(setting).any(it => not before.conflict(setting).has(it)))
      .map(setting => after.conflict(setting))
    turns.push(Turn { hour, differences, conflicts: conflicts.sorted() })
  }

  turns
}
