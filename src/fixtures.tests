// A small control room for the scenes to start from.
import test_tabs { BrowserTab, css }
import server/scenarios { TestClient }
import ../share/setting { Range, Scale }
import ./equipment
import ./people { invited }

// Eve is an engineer, and Olu is an operator. `gate` and `pump` are the ids of two settings.
pub data Room { eve: TestClient, olu: TestClient, gate: Text, pump: Text }

pub fn Room.new() -> Room {
  ((eve, _), (olu, _)) = (invited("eve", :engineer), invited("olu"))
  gate = eve.send(Server.equipment.add("Gate", "Opening", percent()))
  pump = eve.send(Server.equipment.add("Pump", "Mode", :positions(["Auto", "Off"])))
  Room { eve, olu, gate, pump }
}

pub fn percent() -> Scale { :range(Range { low: 0, high: 100, unit: "%" }) }

// The texts in one column of the screen's table, counting from 1.
pub fn column(tab: BrowserTab, number: Int) -> List<Text> {
  tab.texts(css("tbody tr > :nth-child({number})"))
}
