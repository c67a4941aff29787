import test_tabs
import server/scenarios
import ./fixtures { Room, column, percent }
import ./main { play }

with scenarios

test "an engineer lists a setting of each kind" with test_tabs {
  play(() => {
    tab = Room().eve.open_tab("/equipment")
    tab.click("Add a setting")
    tab.type("Name of equipment", "Valve")
    tab.type("What is set", "Flow")
    tab.type("Highest", "2.5")
    tab.type("Unit", "m³/s")
    tab.click("Add")

    tab.click("Add a setting")
    tab.type("Name of equipment", " GATE")
    tab.type("What is set", "Heater")
    tab.click("Named positions")
    for position in ["On", "Off"] {
      tab.type("Positions", position)
      tab.press("enter")
    }

    tab.click("Add")
    expect column(tab, 1) == ["Gate", "Gate", "Pump", "Valve"]
    expect column(tab, 3) == ["On, Off", "0 to 100 %", "Auto, Off", "0 to 2.5 m³/s"]
  })
}

test "a setting or a position can't be listed twice, however it's spelled" {
  play(() => {
    eve = Room().eve
    expect eve.send(Server.equipment.add("gate ", "OPEN ING", percent())) fails e
      and e.message == "That equipment already has this setting."
    expect eve.send(Server.equipment.add("Fan", "Mode", :positions(["On", "on"]))) fails e
      and e.message == "List each position only once."
  })
}

test "an operator reads the list, but can't add to it" with test_tabs {
  play(() => {
    olu = Room().olu
    tab = olu.open_tab("/equipment")
    expect column(tab, 2) == ["Opening", "Mode"] and not tab.is_visible("Add a setting")
    expect olu.send(Server.equipment.add("Fan", "Speed", percent())) fails e
      and e.message == "Only an engineer or a supervisor can do that."
  })
}
