// Plays drawn histories through the server, and compares it with binder.tests after every step.
import calls { Seen }
import random
import extra/data_table { Query }
import server/scenarios { TestClient, kill, move_clock, wait }
import ../share/briefing { Briefing }
import ../share/changes { Change }
import ../share/order { Level, Meters }
import ../share/proposal { Proposal }
import ../share/snapshot { Snapshot }
import ../share/standing { Entry, Status }
import ./binder { Binder, Difference, Logged, Notice, has_ended }
import ./briefings
import ./equipment
import ./fixtures { Room, after, briefing_of, percent }
import ./levels
import ./main { play }
import ./orders
import ./people { invited }
import ./shifts

with scenarios

// There are few of each thing, so that steps often meet.
type Operator = olu | pat | quinn
type Few = Int where 0 <= it <= 3

table Value | setting: Str | typed: Str | saved: Str {
  gate_low  | "Gate"       | "20"       | "20 %"
  gate_same | "Gate"       | "20.0"     | "20 %"
  gate_high | "Gate"       | "40"       | "40 %"
  pump_auto | "Pump"       | "Auto"     | "Auto"
  pump_off  | "Pump"       | "Off"      | "Off"
}

// `hours` is how long an order lasts once it has started, and `above` is its level.
data Terms { hours: Few?, above: Few?, starts_in: Few? = none }

// An order or a reading to act on is counted back from the newest.
type Step =
  | give(Value, Terms)
  | suspend(back: Few, Value?, Terms)
  | cancel(back: Few, starts_in: Few?)
  | replace(back: Few, Value, Terms)
  | remove_setting_of(Value)
  | rename_setting_of(Value, Few)
  | log(Operator, level: Few)
  | strike_out(Operator, back: Few)
  | start_reading(Operator)
  | acknowledge(Operator)
  | work_shift(Operator)
  | wait_an_hour
  | wait_a_shift
  | set_clock_back
  | restart

type History = List<Step> where 20 <= it.size <= 40

// A briefing as its reader was sent it, and the binder as it stood then.
data Reading { briefing: Briefing, binder: Binder }

data Desk { client: TestClient, open: Reading? = none, acknowledged: List<Reading> = [] }
data Run { room: Room, desks: List<Desk>, binder: Binder = Binder {} }

test "the server agrees with a plain binder, whatever happens in the control room" (
  history: History,
) {
  set_time_limit(3m)
  play(() => { _ = play_through(history) })
}

// In the histories above, a setting is seldom free of orders, and the clock seldom reopens one.
test "the server agrees with the binder when orders are brief and the clock is unsteady" (
  seed: u32,
) {
  set_time_limit(3m)
  play(() => {
    var rng = random.new(seed)
    _ = play_through(List.filled_by(40, _ => draw_unsteady_step(edit rng)))
  })
}

fn draw_unsteady_step(edit rng: random.Rng) -> Step {
  value = Value.all[rng.below(Value.all.size)]
  match rng.below(12) {
    0 | 1 => :give(value, Terms { hours: 1, above: none })
    2..=4 => :wait_an_hour
    5 | 6 => :set_clock_back
    7 | 8 => :remove_setting_of(value)
    9 | 10 => :rename_setting_of(value, rng.below(4))
    else => :work_shift(:olu)
  }
}

// Generated histories are too short for some changes, such as an order that's seen suspended and
// then expires. So this one is long, and has to meet all those that need no start.
test "a long history meets every change that a briefing can report" {
  set_time_limit(3m)
  play(() => {
    var rng = random.new(3)  // About half of all seeds meet every change.
    run = play_through(List.filled_by(400, _ => draw_step(edit rng)))
    expect possible_changes().filter(change => not run.has_reported(change)) == []
  })
}

test "a long history of planned work meets every change to and from Scheduled" {
  set_time_limit(3m)
  play(() => {
    var rng = random.new(1)
    run = play_through(List.filled_by(300, _ => draw_planned_step(edit rng)))
    for status in Status.all.filter(it => it is not :scheduled) {
      expect run.has_reported((:scheduled, status))
      if not has_ended(status) { expect run.has_reported((status, :scheduled)) }
    }

    expect run.has_reported((none, :scheduled))
  })
}

test "the server agrees with the binder when work is planned, postponed and called off" (
  seed: u32,
) {
  set_time_limit(3m)
  play(() => {
    var rng = random.new(seed)
    _ = play_through(List.filled_by(40, _ => draw_planned_step(edit rng)))
  })
}

// This asks the server itself what happens, so a mistake in the binder couldn't hide one of its
// own.
test "if nobody posts or logs, the next 12 hours go just as the briefing said" (seed: u32) {
  set_time_limit(3m)
  play(() => {
    var rng = random.new(seed)
    run = play_through(List.filled_by(20, _ => draw_planned_step(edit rng)))
    room = run.room
    briefing = briefing_of(room.olu, room.acknowledge())
    var promised = room.statuses()
    for hour in 1..=12 {
      move_clock(1h)
      for milestone in briefing.due else [] {
        if milestone.at != after(1h * (run.binder.hour + hour)) { continue }
        for change in milestone.changes {
          promised[change.entry.order.number - 1] = change.entry.status
        }
      }

      expect room.statuses() == promised
    }
  })
}

fn draw_planned_step(edit rng: random.Rng) -> Step {
  value = Value.all[rng.below(Value.all.size)]
  back: Few = rng.below(3)
  terms = Terms {
    hours: Few.of(1 + rng.below(5)),
    above: Few.of(rng.below(9)),
    starts_in: Few.of(1 + rng.below(4)),
  }

  match rng.below(20) {
    0..=2 => :give(value, terms)
    3 => :suspend(back, none, terms)
    4 => :suspend(back, value, terms)
    5 => :cancel(back, terms.starts_in)
    6 | 7 => :replace(back, value, terms)
    8 => :log(:olu, rng.below(4))
    9..=12 => :wait_an_hour
    13..=15 => :set_clock_back
    else => :work_shift(Operator.all[rng.below(3)])
  }
}

fn Run.has_reported(self, change: (Status?, Status)) -> Bool {
  @desks
    .flat_map(desk => desk.acknowledged)
    .any(reading => reading.briefing.changes.any(it => (it.was, it.entry.status) == change))
}

fn possible_changes() -> List<(Status?, Status)> {
  var found = List<(Status?, Status)>()
  statuses = Status.all.filter(it => it is not :scheduled)
  for status in statuses {
    found.push((none, status))
    for was in statuses {
      if has_ended(was) or was == status or status is :carried_out { continue }
      found.push((was, status))
    }
  }

  found
}

fn draw_step(edit rng: random.Rng) -> Step {
  (who, value) = (Operator.all[rng.below(3)], Value.all[rng.below(Value.all.size)])
  few: Few = rng.below(4)
  terms = Terms { hours: Few.of(rng.below(5)), above: Few.of(rng.below(6)) }
  match rng.below(30) {
    0..=2 => :give(value, terms)
    3..=5 => :suspend(rng.below(2), none, terms)
    6 => :suspend(few, value, terms)
    7 | 8 => :cancel(few, none)
    9 => :replace(few, value, terms)
    10..=13 => :log(who, few)
    14 => :strike_out(who, few)
    15 | 16 => :start_reading(who)
    17 | 18 => :acknowledge(who)
    19..=24 => :work_shift(who)
    25..=27 => :wait_an_hour
    28 => :set_clock_back
    else => :restart
  }
}

fn play_through(history: [Step]) -> Run {
  room = Room()
  clients = [copy room.olu, invited("pat").0, invited("quinn").0]
  var run = Run { room, desks: clients.map(client => Desk { client }) }
  for step in history {
    run.take_step(step)
    run.check_book()
    run.check_backlogs()
  }

  run.check_records()
  run
}

fn Run.take_step(edit self, step: Step) {
  newest = @binder.notices.size
  match step {
    :give(value, terms) => @post(value, terms)
    :suspend(back, value, terms) => @post(value, terms, suspends: [newest - back])
    :cancel(back, starts_in) =>
      @post(none, Terms { hours: none, above: none, starts_in }, cancels: [newest - back])
    :replace(back, value, terms) => @post(value, terms, cancels: [newest - back])
    :remove_setting_of(value) => @remove(value.setting)
    :rename_setting_of(value, number) => @rename(value.setting, "{value.setting} {number}")
    :log(who, level) => {
      @desks[Int(who)].client.send(Server.levels.log(height(level)))
      @binder.readings.push(Logged { level, hour: @binder.hour })
    }
    :strike_out(who, back) => @strike_out(who, @binder.readings.size - back)
    :start_reading(who) => @start_reading(who)
    :acknowledge(who) => @acknowledge(who)
    :work_shift(who) => {
      @start_reading(who)
      @acknowledge(who)
    }
    :wait_an_hour => {
      wait(1h, jumps: 1)
      @binder.hour += 1
    }
    :wait_a_shift => {
      wait(12h, jumps: 1)
      @binder.hour += 12
    }
    :set_clock_back => {
      move_clock(-1h)
      @binder.hour -= 1
    }
    :restart => {
      kill()
      scenarios.start([])
    }
  }
}

fn height(meters: Int) -> Level { Meters(meters) }

fn Run.post(edit self, value: Value?, terms: Terms, suspends: [Int] = [], cancels: [Int] = []) {
  if value is some(given) { @list_again(given.setting) }
  from = terms.starts_in.map(hours => @binder.hour + hours)
  notice = Notice {
    setting: value?.setting,
    value: value?.saved else "",
    suspends,
    cancels,
    from,
    until: terms.hours.map(hours => (from else @binder.hour) + hours),
    above: terms.above.map(level => Int(level)),
  }

  proposal = Proposal {
    setting_id: value.map(it => @setting_id(it.setting)),
    value: value?.typed else "",
    suspends,
    cancels,
    from: from.map(hour => after(1h * hour)),
    until: notice.until.map(hour => after(1h * hour)),
    above: notice.above.map(height),
  }

  posting = Server.orders.post(@room.seen(), proposal, "As agreed.")
  if @binder.accepts(notice) {
    @binder.post(notice)
    expect @room.eve.send(posting) == @binder.notices.size
  } else {
    expect @room.eve.send(posting) fails e and e.kind is :invalid
  }
}

fn Run.setting_id(self, setting: Str) -> Text {
  if setting == "Gate" { @room.gate } else { @room.pump }
}

fn Run.remove(self, setting: Str) {
  removing = Server.equipment.remove(@setting_id(setting))
  if @binder.is_in_use(setting) {
    expect @room.eve.send(removing) fails e and e.kind is :invalid
  } else {
    @room.eve.send(removing)
  }
}

// Two settings never want one name here. names.tests has those that do.
fn Run.rename(edit self, setting: Str, label: Text) {
  @list_again(setting)
  @room.rename(@setting_id(setting), label, if setting == "Gate" { "Opening" } else { "Mode" })
  @binder.labels[setting] = label
}

// An engineer who wants a setting that has been removed lists it again.
fn Run.list_again(edit self, setting: Str) {
  label = @binder.label(setting)
  if @room.eve.send(Server.equipment.list()).any(it => it.equipment == label) { return }
  if setting == "Gate" {
    @room.gate = @room.eve.send(Server.equipment.add(label, "Opening", percent()))
  } else {
    @room.pump = @room.eve.send(Server.equipment.add(label, "Mode", :positions(["Auto", "Off"])))
  }
}

fn Run.strike_out(edit self, who: Operator, number: Int) {
  (client, striking) = (@desks[Int(who)].client, Server.levels.strike_out(number))
  if number < 1 {
    expect client.send(striking) fails e and e.kind is :not_found
  } else if @binder.readings[number - 1].is_struck {
    expect client.send(striking) fails e and e.kind is :invalid
  } else {
    client.send(striking)
    @binder.readings[number - 1].is_struck = true
  }
}

fn Run.start_reading(edit self, who: Operator) {
  edit desk = @desks[Int(who)]
  briefing = briefing_of(desk.client, desk.client.send(Server.briefings.start()))
  last = desk.acknowledged.last()
  expect briefing.changes.map(difference) == @binder.differences(last?.binder)
  expect briefing.since == last?.briefing.snapshot.at
  expect briefing.earlier_level == last?.binder.level().map(height)
  expect briefing.freshness == @binder.freshness()
  check_due(briefing, @binder)
  check_snapshot(briefing.snapshot, @binder, @room)
  if desk.open is some(replaced) {
    expect desk.client.send(Server.briefings.acknowledge(replaced.briefing.id)) fails e
      and e.kind is :not_found
  }

  desk.open = Reading { briefing, binder: @binder }
}

fn difference(change: Change) -> Difference {
  Difference { number: change.entry.order.number, was: change.was, status: change.entry.status }
}

fn check_due(briefing: Briefing, binder: Binder) {
  due = briefing.due else panic("a new briefing says what's due")
  expected = binder.due()
  expect due.map(it => it.at) == expected.map(it => after(1h * it.hour))
  expect due.map(it => it.changes.map(difference)) == expected.map(it => copy it.differences)
  expect due.map(
    it => it.conflicts.map(conflict => conflict.orders.map(order => order.number)).sorted()
  ) == expected.map(it => copy it.conflicts)
}

// With no briefing open, they press Acknowledge on an old one, which does nothing.
fn Run.acknowledge(edit self, who: Operator) {
  edit desk = @desks[Int(who)]
  if desk.open.take() is some(reading) {
    desk.client.send(Server.briefings.acknowledge(reading.briefing.id))
    desk.acknowledged.push(reading)
  } else if desk.acknowledged.first() is some(oldest) {
    desk.client.send(Server.briefings.acknowledge(oldest.briefing.id))
  }
}

fn Run.check_book(self) {
  entries = @room.eve.send(Server.orders.list())
  check_entries(entries, @binder.numbers(), @binder)
  check_snapshot(@room.present(), @binder, @room)

  // Any order may be reopened by the clock, so all those for one setting have to be comparable.
  for order in entries.map(it => it.order) {
    expect order.directive?.setting_id
      == @binder.notice(order.number).setting.map(it => @setting_id(it))
  }
}

fn check_entries(entries: [Entry], numbers: [Int], binder: Binder) {
  expect entries.map(it => (it.order.number, it.status, it.by))
    == numbers.map(number => (number, binder.status(number), binder.causes(number)))
  expect entries.map(it => copy (it.order.directive?.value else ""))
    == numbers.map(it => copy binder.notice(it).value)
  expect entries.map(it => copy it.order.directive?.equipment)
    == numbers.map(it => binder.notice(it).setting.map(setting => binder.label(setting)))
}

fn check_snapshot(snapshot: Snapshot, binder: Binder, room: Room) {
  check_entries(snapshot.entries, binder.open_numbers(), binder)
  expect snapshot.level() == binder.level().map(height)
    and snapshot.last_order == binder.notices.size
  for (setting, id) in [("Gate", room.gate), ("Pump", room.pump)] {
    flagged = snapshot.conflicts.filter(it => it.setting_id == id).flat_map(it => it.orders)
    expect flagged.map(it => it.number) == binder.conflict(setting)
  }
}

// Each operator, an engineer's list of the crew and an open briefing all count the changes.
fn Run.check_backlogs(self) {
  crew = @room.eve.send(Server.shifts.crew())
  expect crew.map(it => it.name) == ["olu", "pat", "quinn"]
  for i, desk in @desks {
    seen = desk.acknowledged.last()?.binder
    owed = @binder.differences(seen).size
    expect desk.client.send(Server.briefings.backlog()).change_count == owed
    expect crew[i].change_count == owed
    as_read = seen?.open_numbers() else []
    expect crew[i].has_read == @binder.open_numbers().filter(number => as_read.has(number))
    if desk.open is some(reading) {
      file = desk.client.send(Server.briefings.file(reading.briefing.id))
      expect file.briefing == reading.briefing
      expect file.signing == :open(@binder.differences(reading.binder).size)
    }
  }
}

// Every acknowledgment is still what was read, and the record has them in the order they were made.
fn Run.check_records(self) {
  for who in Operator.all {
    desk = @desks[Int(who)]
    record = desk.client.send(Server.shifts.history(Query { page_size: 50 })).rows
    expect record.map(it => it.id).reversed() == desk.acknowledged.map(it => it.briefing.id)
    for reading in desk.acknowledged {
      file = @room.eve.send(Server.briefings.file(reading.briefing.id))
      expect file.briefing == reading.briefing
      expect file.signing is :acknowledged(signed) and signed.name == who.name
    }
  }
}
