// What a form says that its order will do, and warns of. "Coming up" has to agree once it's posted.
import random
import test_tabs { BrowserTab, css }
import time
import server/scenarios { wait }
import ../share/proposal { Proposal }
import ./browsing { act_on, alerts, fill_in, preview, risks }
import ./fixtures { Room, day, on, planning_room }
import ./main { play }
import ./orders

with scenarios, test_tabs

// ## Conflicts that are still to come

const from_june = "From Jun 1, 2027, 9:00 AM, if the water stays at this level, #3 and #1 will conflict over Gate · Opening."
const if_rising = "If the water is above 213.00 m, #3 and #1 will conflict over Gate · Opening."
const if_falling = "If the water falls to 212.00 m, #3 and #1 will conflict over Gate · Opening."

fn coming_up(room: Room) -> List<Text> { room.olu.open_tab("/").texts(css(".coming-up .risk")) }

test "a conflict in June doesn't hide the one that a flood would bring today" {
  play(() => {
    room = planning_room()
    room.post(Proposal { suspends: [1], until: on("06-01 09:00") })
    room.post(room.gate_at("20"))
    tab = act_on(room, 2, "Suspend…")
    fill_in(tab, above: "213", reason: "The gate is needed in a flood.")
    expect risks(tab) == [if_rising]
    tab.click("Post the suspension")
    expect coming_up(room) == [from_june, if_rising]
  })
}

test "a conflict in June doesn't hide the one that falling water would bring today" {
  play(() => {
    room = planning_room()
    room.post(Proposal {
      ..room.gate_at("60"),
      suspends: [1],
      above: 212,
      until: on("06-01 09:00"),
    })

    tab = room.eve.open_tab("/orders/new")
    fill_in(tab, setting: "Gate · Opening", value: "60", reason: "Keep it there.")
    expect risks(tab) == [from_june, if_falling]
    tab.click("Post the order")
    expect coming_up(room) == [from_june, if_falling]
  })
}

test "a warning of rising water hides one of a greater rise, but not one of a fall" {
  play(() => {
    room = planning_room()
    room.post(Proposal { ..room.gate_at("60"), suspends: [1], above: 212 })
    room.post(room.gate_at("60"))
    room.post(Proposal { suspends: [2], above: 213 })
    expect coming_up(room) == [if_rising, if_falling]

    tab = act_on(room, 2, "Suspend…")
    fill_in(tab, above: "214", reason: "A second stage.")
    expect tab.has_text(css(".preview"), "#5 goes on standby") and risks(tab) == []
    tab.click("Post the suspension")
    expect room.present().last_order == 5 and coming_up(room) == [if_rising, if_falling]
  })
}

test "the form warns of a conflict that a start will bring, and the board flags it on time" {
  play(() => {
    var room = planning_room()
    tab = room.eve.open_tab("/orders/new")
    fill_in(
      tab,
      setting: "Gate · Opening",
      value: "30",
      from: "2027-03-02T10:00",
      until: "2027-03-02T16:00",
      reason: "Flushing the channel.",
    )
    expect preview(tab) == [
      "On posting",
      "#2 is scheduled Gate · Opening: 30 %",
      "At its start on Mar 2, 2027, 10:00 AM, if the water stays where it is",
      "#2 comes into force Gate · Opening: 30 %",
      "From Mar 2, 2027, 10:00 AM, if the water stays at this level, #2 and #1 will conflict over Gate · Opening.",
    ]

    tab.click("Post the order")
    tab.visit("/")
    for (time, count) in [("09:59", 0), ("10:00", 1), ("15:59", 1), ("16:00", 0)] {
      room.set_clock(on("03-02 {time}"))
      expect room.present().conflicts.size == count
      wait(3s)  // The board follows the server's clock every two seconds.
      expect tab.count(css(".conflict")) == count
    }
  })
}

test "the form warns of a present conflict too, if the start will bring it back" {
  play(() => {
    room = planning_room()
    room.post(room.gate_at("30"))
    room.post(Proposal { suspends: [1], from: on("03-02 10:00") })
    tab = act_on(room, 3, "Suspend…")
    fill_in(tab, from: "2027-03-02T12:00")
    expect risks(tab) == [
      "From Mar 2, 2027, 12:00 PM, if the water stays at this level, #2 and #1 will conflict over Gate · Opening.",
    ]
  })
}

// ## Cancellations that a suspension doesn't hold

const still_cancels =
  "#2 will still cancel #1 on Mar 5, 2027, 9:00 AM. To stop that, cancel or replace #2."

test "suspending a planned cancellation is warned of, can be posted, and doesn't stop it" {
  play(() => {
    var room = planning_room()
    planned = each(Proposal {}, room.gate_at("20"))
    room.post(Proposal { ..planned, cancels: [1], from: on("03-05 09:00") })
    tab = act_on(room, 2, "Cancel…")
    expect tab.has_text(css(".preview"), "#2 is canceled for good") and alerts(tab) == []
    tab.click("Close")

    tab.click("Suspend…")
    expect alerts(tab) == [still_cancels]
    fill_in(tab, reason: "The crane is late.")
    tab.click("Post the suspension")
    room.set_clock(on("03-05 09:00"))
    expect room.standings()[0] == (:canceled, [2]) and room.statuses()[2] == :in_force
  })
}

test "a new order's form has that warning once Suspend is chosen, with or without a value" {
  play(() => {
    room = planning_room()
    room.post(Proposal { ..room.gate_at("20"), cancels: [1], from: on("03-05 09:00") })
    tab = room.eve.open_tab("/orders/new")
    fill_in(tab, setting: "Gate · Opening", value: each("10", ""))
    expect alerts(tab) == []
    tab.click("Suspend #2")
    expect alerts(tab) == [still_cancels]
    tab.click("Cancel #2")
    expect alerts(tab) == []
  })
}

test "suspending a planned order that cancels nothing has no such warning" {
  play(() => {
    room = planning_room()
    room.post(Proposal { suspends: [1], from: on("03-05 09:00") })
    tab = act_on(room, 2, "Suspend…")
    expect tab.has_text(css(".preview"), "#3 comes into force") and alerts(tab) == []
  })
}

// #1 to #3 have started, and some have deadlines. #4 to #6 are Scheduled, and cancel some of those.
// #7 is Scheduled too, and suspends some of #4 to #6. There are few days, so that times often tie.
fn draw_planned_work(edit rng: random.Rng) -> Room {
  room = planning_room()
  for _ in 2..=3 {
    room.post(Proposal { ..room.gate_at("10"), until: day(1 + rng.below(4)) })
  }

  for _ in 4..=6 {
    cancels = [1, 2, 3].filter(_ => rng.below(2) == 0)
    is_plain = not cancels.is_empty() and rng.below(3) == 0
    given = if is_plain { Proposal {} } else { room.gate_at("20") }
    room.post(Proposal { ..given, cancels, from: day(1 + rng.below(3)) })
  }

  given = if rng.below(2) == 0 { Proposal {} } else { room.gate_at("30") }
  room.post(Proposal { ..given, suspends: [4 + rng.below(2), 6], from: day(1 + rng.below(3)) })
  room
}

type Form = suspension | new_order | replacement

// Opens the form and fills it in. Returns the button that posts it.
fn Form.fill(self, tab: BrowserTab, edit rng: random.Rng) -> Text {
  match self {
    :suspension => {
      tab.visit("/orders/{4 + rng.below(3)}")
      tab.click("Suspend…")
    }
    :new_order => {
      tab.visit("/orders/new")
      fill_in(tab, setting: "Gate · Opening", value: "40")
      for number in 1..=7 {
        choice = "{["Leave", "Suspend", "Suspend", "Cancel"][rng.below(4)]} #{number}"
        if tab.is_visible(choice) { tab.click(choice) }
      }
    }
    :replacement => {
      tab.visit("/orders/7")
      tab.click("Replace…")
    }
  }

  fill_in(
    tab,
    from: ["", "2027-03-02T09:00", "2027-03-03T09:00", "2027-03-05T09:00"][rng.below(4)],
    reason: "Plans have changed.",
  )
  tab.texts(css("form button.primary"))[0]
}

test "every form warns of just the cancellations that the orders it suspends go on to make" (
  form: Form,
  seed: u32,
) {
  set_time_limit(3m)
  play(() => {
    var rng = random.new(seed)
    var room = draw_planned_work(edit rng)
    tab = room.eve.open_tab("/")
    button = form.fill(tab, edit rng)
    warned = alerts(tab).filter(it => it.contains("will still cancel"))
    tab.click(button)
    tab.close()

    room.set_clock(day(9))
    book = room.olu.send(Server.orders.list())
    expect book.size == 8
    var made = List<Text>()
    for target in book {
      if target.status is not :canceled { continue }
      for by in target.by.filter(it => book[0].order.suspends.has(it)) {
        start = book[8 - by].order.from else panic("only Scheduled orders cancel any here")
        made.push(
          "#{by} will still cancel #{target.order.number} on Mar {time.date(start).day}, 2027, 9:00 AM. To stop that, cancel or replace #{by}."
        )
      }
    }

    expect warned.sorted() == made.sorted()
  })
}
