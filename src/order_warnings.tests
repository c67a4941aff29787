// What the forms and "Coming up" warn of, before it happens.
import test_tabs { BrowserTab, css }
import server/scenarios
import ../share/proposal { Proposal }
import ./fixtures { Room, on, planning_room }
import ./main { play }

with scenarios, test_tabs

// ## Conflicts that are still to come

const from_june = "From Jun 1, 2027, 9:00 AM, if the water stays at this level, #3 and #1 will conflict over Gate · Opening."
const if_rising = "If the water is above 213.00 m, #3 and #1 will conflict over Gate · Opening."
const if_falling = "If the water falls to 212.00 m, #3 and #1 will conflict over Gate · Opening."

fn risks(tab: BrowserTab) -> List<Text> { tab.texts(css(".preview .risk")) }

fn coming_up(room: Room) -> List<Text> { room.olu.open_tab("/").texts(css(".coming-up .risk")) }

test "a conflict in June doesn't hide the one that a flood would bring today" {
  play(() => {
    room = planning_room()
    room.post(Proposal { suspends: [1], until: on("06-01 09:00") })
    room.post(room.gate_at("20"))
    tab = room.eve.open_tab("/orders/2")
    tab.click("Suspend…")
    tab.type("Only above (m)", "213")
    tab.type("Reason", "The gate is needed in a flood.")
    expect risks(tab) == [if_rising]
    tab.click("Post the suspension")
    expect coming_up(room) == [from_june, if_rising]
  })
}

test "a conflict in June doesn't hide the one that falling water would bring today" {
  play(() => {
    room = planning_room()
    room.post(Proposal {
      ..room.gate_at("60"),
      suspends: [1],
      above: 212,
      until: on("06-01 09:00"),
    })

    tab = room.eve.open_tab("/orders/new")
    tab.type("Setting", "Gate · Opening")
    tab.type("Value", "60")
    tab.type("Reason", "Keep it there.")
    expect risks(tab) == [from_june, if_falling]
    tab.click("Post the order")
    expect coming_up(room) == [from_june, if_falling]
  })
}

test "a warning of rising water hides one of a greater rise, but not one of a fall" {
  play(() => {
    room = planning_room()
    room.post(Proposal { ..room.gate_at("60"), suspends: [1], above: 212 })
    room.post(room.gate_at("60"))
    room.post(Proposal { suspends: [2], above: 213 })
    expect coming_up(room) == [if_rising, if_falling]

    tab = room.eve.open_tab("/orders/2")
    tab.click("Suspend…")
    tab.type("Only above (m)", "214")
    tab.type("Reason", "A second stage.")
    expect tab.has_text(css(".preview"), "#5 goes on standby") and risks(tab) == []
    tab.click("Post the suspension")
    expect room.present().last_order == 5 and coming_up(room) == [if_rising, if_falling]
  })
}
