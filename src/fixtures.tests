// A small control room for the scenes to start from.
import calls { Edit, Seen }
import test_tabs { BrowserTab, css }
import time
import server/scenarios { TestClient }
import ../share/order { Level }
import ../share/snapshot { Snapshot }
import ../share/proposal { Basis, Proposal }
import ../share/setting { Range, Scale }
import ./book
import ./briefings
import ./equipment
import ./levels
import ./orders
import ./people { invited }

// Eve is an engineer, and Olu is an operator. `gate` and `pump` are the ids of two settings.
pub data Room { eve: TestClient, olu: TestClient, gate: Text, pump: Text }

pub fn Room.new() -> Room {
  ((eve, _), (olu, _)) = (invited("eve", :engineer), invited("olu"))
  gate = eve.send(Server.equipment.add("Gate", "Opening", percent()))
  pump = eve.send(Server.equipment.add("Pump", "Mode", :positions(["Auto", "Off"])))
  Room { eve, olu, gate, pump }
}

pub fn Room.gate_at(self, value: Str) -> Proposal { Proposal { setting_id: @gate, value } }
pub fn Room.pump_at(self, value: Str) -> Proposal { Proposal { setting_id: @pump, value } }

// What a form shows if it's opened now.
pub fn Room.seen(self) -> Seen<Basis> {
  last_order = @eve.send(Server.orders.list()).size
  Seen.of(Basis { last_order, settings: @eve.send(Server.equipment.list()) })
}

// Eve posts the next order, from a page that's up to date.
pub fn Room.post(self, proposal: Proposal, wording: Str = "As agreed.") {
  _ = @eve.send(Server.orders.post(@seen(), proposal, wording))
}

pub fn Room.log(self, level: Level) { @olu.send(Server.levels.log(level)) }

// Olu starts a shift and acknowledges its briefing. Returns that briefing's id.
pub fn Room.acknowledge(self) -> Text {
  id = @olu.send(Server.briefings.start())
  @olu.send(Server.briefings.acknowledge(id))
  id
}

pub fn Room.present(self) -> Snapshot { @olu.send(Server.book.present()) }

// Each scene starts just after 9:00 on March 1, 2027.
pub fn after(time_since_nine: Duration) -> Moment {
  (time.parse("2027-03-01T09:00:00Z") else panic("that's a valid time")) + time_since_nine
}

// The tests that try every route can't make up a valid range, so they copy this call.
pub fn widen_range(engineer: TestClient, setting_id: Str) {
  wider: Scale = :range(Range { low: 0, high: 110, unit: "%" })
  _ = engineer.send(Server.equipment.change_scale(setting_id, Edit.of(percent(), wider)))
}

pub fn percent() -> Scale { :range(Range { low: 0, high: 100, unit: "%" }) }

// The texts in one column of the screen's table, counting from 1.
pub fn column(tab: BrowserTab, number: Int) -> List<Text> {
  tab.texts(css("tbody tr > :nth-child({number})"))
}
