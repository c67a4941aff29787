// "Coming up", and the screen that looks ahead. due.tests has what a briefing says is coming.
import test_tabs { css }
import server/scenarios
import ../share/proposal { Proposal }
import ./fixtures { Room, after, on, planning_room }
import ./main { play }

with scenarios, test_tabs

test "the board says what's coming, and looking ahead shows it" {
  play(() => {
    room = Room()
    room.log(212)
    room.post(room.gate_at("20"))
    room.post(Proposal { suspends: [1], until: after(5h) })
    room.post(Proposal { ..room.gate_at("80"), above: 212.5 })
    tab = room.olu.open_tab("/")
    expect tab.texts(css(".milestone h3, .effects li"))
      == ["Mar 1, 2027, 2:00 PM", "#2 expires Suspend #1", "#1 returns Gate · Opening: 20 %"]
    expect tab.texts(css(".risk")) == [
      "From Mar 1, 2027, 2:00 PM, if the water is above 212.50 m, #3 and #1 will conflict over Gate · Opening.",
    ]

    tab.click("Ahead")
    tab.type("If the water is at (m)", "213")
    expect tab.texts(css(".setting .value")) == ["80 %", "No order in force"]
    tab.type("On", "2027-03-01T14:00")
    expect tab.texts(css(".conflict li")) == ["#3 says 80 %", "#1 says 20 %"]
    expect tab.has_text(css(".forecast"), "Mar 1, 2027, 2:00 PM, with the water at 213.00 m.")
  })
}

test "Coming up and Look ahead take in starts and waiting cancellations" {
  play(() => {
    room = planning_room()
    room.post(room.divers())
    tab = room.olu.open_tab("/")
    expect tab.texts(css(".milestone h3, .effects li")) == [
      "Mar 2, 2027, 10:00 AM",
      "#2 comes into force Gate · Opening: 0 %",
      "#1 is suspended Gate · Opening: 10 %",
      "Mar 2, 2027, 4:00 PM",
      "#2 expires Gate · Opening: 0 %",
      "#1 returns Gate · Opening: 10 %",
    ]

    room.post(room.summer())
    tab.reload()
    expect tab.texts(css(".milestone:last-of-type li")) == [
      "#3 comes into force Gate · Opening: 20 %",
      "#1 is canceled for good Gate · Opening: 10 %",
    ]
    expect not tab.is_visible("See what comes later")

    room.post(Proposal {
      ..room.pump_at("Auto"),
      from: on("05-01 08:00"),
      until: on("06-01 08:00"),
    })

    tab.reload()
    expect tab.count(css(".milestone")) == 3
    tab.click("See what comes later")
    expect tab.count(css(".milestone")) == 5
  })
}

test "Look ahead shows the board as it will be on either side of a start" {
  play(() => {
    room = planning_room()
    room.post(room.summer())
    tab = room.olu.open_tab("/ahead")
    tab.type("On", "2027-04-01T07:59")
    expect tab.texts(css(".setting .value"))[0] == "10 %" and tab.count(css(".waiting li")) == 1
    tab.type("On", "2027-04-01T08:00")
    expect tab.texts(css(".setting .value"))[0] == "20 %" and tab.count(css(".waiting li")) == 0
  })
}
