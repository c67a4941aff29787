// Lists, renames and removes settings that compete for a few names, and compares the server with a
// plain model after every step. The model is written from NOTES.md.
import random
import server/scenarios
import ../share/proposal { Proposal }
import ./equipment
import ./fixtures { Room, percent }
import ./main { play }
import ./orders

with scenarios

data Plate { equipment: Text, name: Text }
data Plant { id: Text, plate: Plate, is_listed: Bool = true, was_renamed: Bool = false }

data Register {
  room: Room,
  plants: List<Plant>,
  holders: Map<Text, Int> = Map(),  // The place of the last plant to have each name.
  given: List<(Int, Plate)> = [],   // Each order's plant, and its name at the time.
}

fn squeezed(name: Str) -> Text { name.replace(" ", "").lower_ascii() }
fn Plate.title(self) -> Text { "{@equipment} · {@name}" }
fn Plate.key(self) -> Text { squeezed(@title()) }

test "the server agrees with a plain register, however names are passed around" (seed: u32) {
  set_time_limit(3m)
  play(() => {
    room = Room()
    for id in [room.gate, room.pump] { room.eve.send(Server.equipment.remove(id)) }
    var register = Register { room, plants: [] }, rng = random.new(seed)
    for _ in 0..60 {
      register.take_step(edit rng)
      register.check()
    }
  })
}

fn Register.take_step(edit self, edit rng: random.Rng) {
  plate = Plate {
    equipment: ["Gate", "GA TE", "Pump"][rng.below(3)],
    name: ["Lift", "lift", "Mode"][rng.below(3)],
  }

  places = @listed_places()
  if places.is_empty() { return @list(plate) }
  place = places[rng.below(places.size)]
  match rng.below(4) {
    0 => @list(plate)
    1 => @rename(place, plate)
    2 => @give(place)
    else => {
      @room.eve.send(Server.equipment.remove(@plants[place].id))
      @plants[place].is_listed = false
    }
  }
}

fn Register.listed_places(self) -> List<Int> {
  List.filled_by(@plants.size, i => Int(i)).filter(it => @plants[it].is_listed)
}

// Returns none if a listed plant has the name, other than the one at `own`.
fn Register.spell(self, plate: Plate, own: Int?) -> Plate? {
  others = @listed_places().filter(it => own != it).map(it => @plants[it].plate)
  if others.any(it => it.key() == plate.key()) { return none }
  sibling = others.first_where(it => squeezed(it.equipment) == squeezed(plate.equipment))
  Plate { ..plate, equipment: sibling?.equipment else plate.equipment }
}

fn Register.list(edit self, typed: Plate) {
  adding = Server.equipment.add(typed.equipment, typed.name, percent())
  plate = @spell(typed, none) else {
    expect @room.eve.send(adding) fails e and e.kind is :invalid
    return
  }

  id = @room.eve.send(adding)
  if @holders.get(plate.key()) is some(place)
      and @plants[place].plate.key() == plate.key()
      and @given.any(it => it.0 == place) {
    expect id == @plants[place].id
    @plants[place] = Plant { ..@plants[place], plate, is_listed: true }
  } else {
    expect @plants.all(it => it.id != id)
    @holders[plate.key()] = @plants.size
    @plants.push(Plant { id, plate })
  }
}

fn Register.rename(edit self, place: Int, typed: Plate) {
  id = @plants[place].id
  plate = @spell(typed, place) else {
    expect @room.rename(id, typed.equipment, typed.name) fails e and e.kind is :invalid
    return
  }

  @room.rename(id, typed.equipment, typed.name)
  if plate == @plants[place].plate { return }
  @holders[plate.key()] = place
  @plants[place] = Plant { id, plate, was_renamed: true }
}

// The order is canceled straight away, so that its setting can be removed.
fn Register.give(edit self, place: Int) {
  @room.post(Proposal { setting_id: @plants[place].id, value: "10" })
  @room.post(Proposal { cancels: [@room.present().last_order] })
  @given.push((place, @plants[place].plate))
}

fn Register.check(self) {
  settings = @room.eve.send(Server.equipment.list())
  expect Set.of(settings.map(it => squeezed(it.title()))).size == settings.size
  expect settings.map(it => (it.id, it.title())).sorted()
    == @plants.filter(it => it.is_listed).map(it => (it.id, it.plate.title())).sorted()

  directives = @room.eve.send(Server.orders.list()).reversed().filter_map(it => it.order.directive)
  expect directives.map(it => (it.setting_id, it.title())) == @given.map(((place, posted)) => {
    plant = @plants[place]
    (plant.id, if plant.was_renamed { plant.plate.title() } else { posted.title() })
  })
}
