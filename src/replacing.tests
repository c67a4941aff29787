// Replacing an order. values.tests has how its value is written, in each language.
import test_tabs { css }
import server/scenarios { wait }
import ../share/proposal { Proposal }
import ./browsing { act_on, alerts, fill_in, preview }
import ./fixtures { Room, after, day, on, planning_room }
import ./main { play }

with scenarios, test_tabs

// ## What the form starts with

test "a replacement starts from the original, less any order that has since ended" {
  play(() => {
    room = Room()
    room.post(room.gate_at("20"))
    room.post(Proposal { ..room.gate_at("20"), until: after(1m) })
    room.post(Proposal { ..room.gate_at("80"), suspends: [1, 2], above: 212.5 })
    tab = act_on(room, 3, "Replace…")
    fill_in(tab, above: "213", reason: "The crest has been raised.")
    wait(70s)
    tab.click("Post the order")
    order = copy room.present().entries[0].order
    expect order.title() == "Gate · Opening: 80 %" and order.above == 213
    expect order.suspends == [1] and order.cancels == [3]
  })
}

test "an order can be replaced after one that it suspends has ended" {
  play(() => {
    room = Room()
    room.post(room.gate_at("20"))
    room.post(Proposal { ..room.gate_at("20"), until: after(1m) })
    room.post(room.gate_at("20"))
    room.post(Proposal { ..room.gate_at("80"), suspends: [1, 2, 3] })
    room.post(Proposal { cancels: [3] })
    wait(2m)
    tab = act_on(room, 4, "Replace…")
    fill_in(tab, value: "70", reason: "The flood has passed its peak.")
    tab.click("Post the order")
    order = copy room.present().entries[0].order
    expect order.title() == "Gate · Opening: 70 %"
    expect order.suspends == [1] and order.cancels == [4]
  })
}

test "replacing a Scheduled order postpones it, along with its waiting cancellation" {
  play(() => {
    var room = planning_room()
    room.post(room.summer())
    room.set_clock(on("03-20 09:00"))
    tab = act_on(room, 2, "Replace…")
    expect tab.value("From") == "2027-04-01T08:00"
    expect ["Cancel #1", "Cancel #2"].all(it => tab.attribute(it, "aria-pressed") == "true")
    fill_in(tab, from: "2027-04-03T08:00", reason: "The thaw is late.")
    expect preview(tab) == [
      "On posting",
      "#3 is scheduled Gate · Opening: 20 %",
      "#2 is canceled for good Gate · Opening: 20 %",
      "At its start on Apr 3, 2027, 8:00 AM, if the water stays where it is",
      "#3 comes into force Gate · Opening: 20 %",
      "#1 is canceled for good Gate · Opening: 10 %",
    ]

    tab.click("Post the order")
    expect room.statuses() == [:in_force, :canceled, :scheduled]
    room.set_clock(on("04-02 08:00"))
    expect room.statuses() == [:in_force, :canceled, :scheduled]
    room.set_clock(on("04-03 08:00"))
    expect room.standings() == [(:canceled, [3]), (:canceled, [3]), (:in_force, [])]
  })
}

test "replacing an order that has started leaves the start blank" {
  play(() => {
    var room = planning_room()
    room.post(room.divers())
    room.set_clock(on("03-02 11:00"))
    tab = room.eve.open_tab("/orders/new?replaces=2")
    expect tab.value("From") == "" and tab.value("Until") == "2027-03-02T16:00"
    fill_in(tab, reason: "Another team takes over.")
    tab.click("Post the order")
    expect room.standings() == [(:suspended, [3]), (:canceled, [3]), (:in_force, [])]
  })
}

test "a plain suspension or cancellation can be replaced while it's Scheduled" {
  play(() => {
    var room = planning_room()
    room.post(Proposal { ..room.pump_at("Manual"), until: on("03-01 09:01") })
    (from, until) = (on("03-05 09:00"), on("03-09 09:00"))
    original = each(Proposal { suspends: [1, 2], from, until }, Proposal { cancels: [1, 2], from })
    room.post(original)
    tab = act_on(room, 3, "Replace…")
    expect tab.value("From") == "2027-03-05T09:00"
    fill_in(tab, from: "2027-03-06T09:00", reason: "The crane is late.")
    wait(70s)  // #2 expires while the form is open.
    tab.click("Post the replacement")
    expect room.present().entries[0].order.until == original.until

    room.set_clock(on("03-05 09:00"))
    expect room.statuses() == [:in_force, :expired, :canceled, :scheduled]
    room.set_clock(on("03-06 09:00"))
    expect room.standings()[0]
      == (if original.cancels.is_empty() { :suspended } else { :canceled }, [4])
    expect not room.eve.open_tab("/orders/4").is_visible("Replace…")
  })
}

test "a replacement that would cancel too many orders says so, and drops none by itself" {
  set_time_limit(3m)
  play(() => {
    room = planning_room()
    for _ in 1..100 { room.post(room.gate_at("10")) }
    room.post(Proposal { ..room.summer(), cancels: List.filled_by(100, i => i + 1) })
    tab = room.eve.open_tab("/orders/new?replaces=101")
    fill_in(tab, reason: "The thaw is late.")
    tab.click("Post the order")
    expect tab.has_text(css("form"), "One order can act on up to 100 others.")
    tab.click("Leave #1")
    tab.click("Post the order")
    expect room.present().entries[0].order.cancels.sorted() == List.filled_by(100, i => i + 2)
  })
}

// ## The orders that it slips out from under

test "replacing a suspended order warns that its suspension won't carry over" {
  play(() => {
    room = Room()
    room.post(room.gate_at("20"))
    room.post(Proposal { suspends: [1] })
    expect alerts(room.eve.open_tab("/orders/new?replaces=1"))
      == ["#2 suspends #1 whenever it applies, but won't suspend this order."]
  })
}

test "a replacement is warned of the planned work that it will slip out from under" {
  play(() => {
    room = planning_room()
    room.post(room.divers())
    room.post(Proposal { cancels: [1], from: on("04-01 08:00") })
    suspension: Text = "#2 suspends #1 whenever it applies, but won't suspend this order."
    cancellation: Text = "#3 is to cancel #1 on Apr 1, 2027, 8:00 AM, but won't cancel this order."
    tab = room.eve.open_tab("/orders/new?replaces=1")
    expect alerts(tab) == [cancellation, suspension]
    fill_in(tab, from: "2027-03-02T16:00")
    expect alerts(tab) == [cancellation]
    fill_in(tab, from: "2027-04-01T08:00")
    expect alerts(tab) == []
  })
}

test "a replacement's warnings come in order, and follow what's chosen for the earlier orders" {
  play(() => {
    room = planning_room()
    room.post(Proposal { ..room.pump_at("Auto"), cancels: [1], from: on("03-05 09:00") })
    room.post(Proposal { ..room.pump_at("Manual"), suspends: [2] })
    room.post(Proposal { suspends: [3], above: 213 })
    room.post(Proposal { cancels: [3], from: on("03-09 09:00") })
    slips: List<Text> = [
      "#5 is to cancel #3 on Mar 9, 2027, 9:00 AM, but won't cancel this order.",
      "#4 suspends #3 whenever it applies, but won't suspend this order.",
    ]

    tab = act_on(room, 3, "Replace…")
    expect tab.texts(css(".preview p"))
      == slips
        + ["#2 will still cancel #1 on Mar 5, 2027, 9:00 AM. To stop that, cancel or replace #2."]
    tab.click("Leave #2")
    expect tab.texts(css(".preview p"))
      == slips + [
        "From Mar 5, 2027, 9:00 AM, if the water stays at this level, #6 and #2 will conflict over Pump · Mode.",
      ]
  })
}

test "replacing a plain suspension warns of one that holds it, unless that's over by the new start" {
  play(() => {
    room = planning_room()
    (until, is_warned) =
      each<(Moment?, Bool)>((none, true), (on("03-06 09:00"), false), (on("03-06 09:01"), true))
    room.post(Proposal { suspends: [1], from: on("03-05 09:00") })
    room.post(Proposal { suspends: [2], above: 213, until })
    tab = act_on(room, 2, "Cancel…")
    expect tab.has_text(css(".preview"), "#2 is canceled for good") and alerts(tab) == []
    tab.click("Close")

    tab.click("Replace…")
    fill_in(tab, from: "2027-03-06T09:00")
    slips: Text = "#3 suspends #2 whenever it applies, but won't suspend this order."
    expect alerts(tab) == if is_warned { [slips] } else { [] }
  })
}

// An order that suspends the one that's replaced. It lasts for `days`, or until further notice.
type Days = Int where 1 <= it <= 3
data Holder { starts_on: Days?, days: Days?, is_for_floods: Bool }
type Holders = List<Holder> where 1 <= it.size <= 3

test "a replacement of any kind is warned of just the suspensions that go on to miss it" (
  gives_a_value: Bool,
  holders: Holders,
  new_start: Days,
) {
  set_time_limit(3m)
  play(() => {
    var room = planning_room()
    given = if gives_a_value { room.gate_at("20") } else { Proposal {} }
    room.post(Proposal { ..given, suspends: [1], from: day(2) })
    for holder in holders {
      room.post(Proposal {
        suspends: [2],
        from: holder.starts_on.map(it => day(it)),
        until: holder.days.map(it => day(it + (holder.starts_on else 0))),
        above: if holder.is_for_floods { 213 } else { none },
      })
    }

    tab = act_on(room, 2, "Replace…")
    fill_in(tab, from: "2027-03-0{1 + new_start}T09:00", reason: "The crane is late.")
    warned = alerts(tab)
    tab.click(css("form button.primary"))
    tab.close()

    room.log(213.2)
    var missed = Set<Text>()
    for count in 1..=3 {
      room.set_clock(day(count))
      in_force = room.present().entries.filter(it => it.status is :in_force).map(it => it.order)
      if not in_force.any(it => it.cancels.has(2)) { continue }
      for order in in_force.filter(it => it.suspends.has(2)) {
        _ = missed.add(
          "#{order.number} suspends #2 whenever it applies, but won't suspend this order."
        )
      }
    }

    expect warned.size == missed.size and warned.all(it => missed.has(it))
  })
}
