// A small control room for the scenes to start from.
import calls { Edit, Seen }
import test_tabs { BrowserTab }
import time
import server/scenarios { TestClient, kill, move_clock }
import ../share/briefing { Briefing }
import ../share/order { Level }
import ../share/snapshot { Snapshot }
import ../share/standing { Status }
import ../share/proposal { Basis, Proposal }
import ../share/setting { Label, Range, Scale }
import ./account { signed_in }
import ./book
import ./briefings
import ./equipment
import ./levels
import ./orders
import ./people { invited }

// Eve is an engineer, and Olu is an operator. `gate` and `pump` are the ids of two settings.
pub data Room { eve: TestClient, olu: TestClient, gate: Text, pump: Text }

pub fn Room.new() -> Room {
  ((eve, _), (olu, _)) = (invited("eve", :engineer), invited("olu"))
  gate = eve.send(Server.equipment.add("Gate", "Opening", percent()))
  pump = eve.send(Server.equipment.add("Pump", "Mode", :positions(["Auto", "Off"])))
  Room { eve, olu, gate, pump }
}

pub fn Room.gate_at(self, value: Str) -> Proposal { Proposal { setting_id: @gate, value } }
pub fn Room.pump_at(self, value: Str) -> Proposal { Proposal { setting_id: @pump, value } }

// What a form shows if it's opened now.
pub fn Room.seen(self) -> Seen<Basis> {
  last_order = @eve.send(Server.orders.list()).size
  Seen.of(Basis { last_order, settings: @eve.send(Server.equipment.list()) })
}

// Eve posts the next order, from a page that's up to date.
pub fn Room.post(self, proposal: Proposal, wording: Str = "As agreed.") {
  _ = @eve.send(Server.orders.post(@seen(), proposal, wording))
}

// Eve renames a setting, from a dialog that she has just opened.
pub fn Room.rename(self, id: Str, equipment: Label, name: Label) {
  seen = Seen.of(@eve.send(Server.equipment.naming(id)))
  @eve.send(Server.equipment.rename(seen, equipment, name))
}

pub fn Room.log(self, level: Level) { @olu.send(Server.levels.log(level)) }

pub fn briefing_of(reader: TestClient, id: Str) -> Briefing {
  reader.send(Server.briefings.file(id)).briefing
}

// Olu starts a shift.
pub fn Room.start_briefing(self) -> Briefing {
  briefing_of(@olu, @olu.send(Server.briefings.start()))
}

// Olu starts a shift and acknowledges its briefing. Returns that briefing's id.
pub fn Room.acknowledge(self) -> Text {
  id = @olu.send(Server.briefings.start())
  @olu.send(Server.briefings.acknowledge(id))
  id
}

pub fn Room.present(self) -> Snapshot { @olu.send(Server.book.present()) }

// Every order's status and the orders that it names, oldest first.
pub fn Room.standings(self) -> List<(Status, List<Int>)> {
  @olu.send(Server.orders.list()).reversed().map(entry => (entry.status, entry.by))
}

pub fn Room.statuses(self) -> List<Status> { @standings().map(it => it.0) }

// The server's clock is a few milliseconds past this by the time that a call arrives.
// They both sign in again, since a session only lasts for 30 days.
pub fn Room.set_clock(edit self, moment: Moment) {
  move_clock(moment - @present().at)
  (@eve, @olu) = (signed_in("eve"), signed_in("olu"))
}

// Calls take a few milliseconds, so this times a rehearsal and sets the clock that much early. The
// lag varies, so it tries until a briefing is drawn up at just that moment.
pub fn start_briefing_at(room: Room, moment: Moment) -> BrowserTab {
  for _ in 0..20 {
    // A mutation's time stands still through a step back of up to a minute.
    move_clock(moment - 10m - room.present().at)
    began = room.present().at
    lag = room.start_briefing().snapshot.at - began
    move_clock(moment - lag - room.present().at)
    briefing = room.start_briefing()
    if briefing.snapshot.at == moment { return room.olu.open_tab("/shifts/{briefing.id}") }
  }

  panic("no briefing was drawn up at {moment}")
}

// Restarts the server on a data folder that an earlier release wrote in a scene.
pub fn restart_on(folder: [(Str, [u8])], later: Duration) {
  kill()
  for (name, bytes) in folder { scenarios.write_file("data/{name}", bytes) }
  move_clock(later)
  scenarios.start([])
}

// Where planned work begins. #1 gives the gate 10 % for good, and the water is at 212.40 m.
pub fn planning_room() -> Room {
  room = Room()
  modes: Scale = :positions(["Auto", "Manual"])
  _ = room.eve.send(
    Server.equipment.change_scale(room.pump, Edit.of(:positions(["Auto", "Off"]), modes))
  )
  room.post(room.gate_at("10"))
  room.log(212.4)
  room
}

// The divers need the gate shut on March 2, from 10:00 to 16:00.
pub fn Room.divers(self) -> Proposal {
  Proposal { ..@gate_at("0"), suspends: [1], from: on("03-02 10:00"), until: on("03-02 16:00") }
}

// The summer opening takes the place of #1 on April 1 at 08:00.
pub fn Room.summer(self) -> Proposal {
  Proposal { ..@gate_at("20"), cancels: [1], from: on("04-01 08:00") }
}

// A time in 2027, such as "03-02 10:00".
pub fn on(day_and_time: Str) -> Moment {
  time.parse("2027-{day_and_time.replace(" ", "T")}:00Z") else panic("that isn't a time")
}

// Each scene starts just after 9:00 on March 1, 2027.
pub fn after(time_since_nine: Duration) -> Moment {
  (time.parse("2027-03-01T09:00:00Z") else panic("that's a valid time")) + time_since_nine
}

// 9:00, that many days after March 1.
pub fn day(count: Int) -> Moment { after(24h * count) }

// The tests that try every route can't make up a valid range, so they copy this call.
pub fn widen_range(engineer: TestClient, setting_id: Str) {
  wider: Scale = :range(Range { low: 0, high: 110, unit: "%" })
  _ = engineer.send(Server.equipment.change_scale(setting_id, Edit.of(percent(), wider)))
}

pub fn percent() -> Scale { :range(Range { low: 0, high: 100, unit: "%" }) }
