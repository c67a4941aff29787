import ./order { Directive, Level }
import ./standing { book, gate }

fn flagged(orders: [Order], at: Int = 0, level: Level? = none) -> List<List<Int>> {
  find(book(orders, at, level)).map(conflict => conflict.orders.map(it => it.number))
}

fn pump(number: Int, value: Str) -> Order {
  Order {
    ..gate(number),
    directive: Directive { setting_id: "pump", equipment: "Pump", name: "Mode", value },
  }
}

test "orders that agree, or are for different settings, aren't flagged" {
  expect flagged([]) == []
  expect flagged([gate(1, "20"), gate(2, "20"), pump(3, "Off")]) == []
}

test "each setting's conflict has all of its orders in force" {
  orders = [
    gate(1, "20"),
    pump(2, "Off"),
    gate(3, "20"),
    gate(4, "40"),
    pump(5, "Auto"),
    gate(6, "60", until: 0),
  ]
  expect flagged(orders) == [[5, 2], [4, 3, 1]]
  expect find(book(orders)).map(it => "{it.setting_id}: {it.title}")
    == ["pump: Pump · Mode", "gate: Gate · Opening"]
}

test "a conflict can begin with nobody posting, as a suspension ends or the water rises" {
  returning = [gate(1, "20"), gate(2, suspends: [1], until: 5), gate(3, "40")]
  expect flagged(returning) == [] and flagged(returning, at: 5) == [[3, 1]]

  flood = [gate(1, "20"), gate(2, "80", above: 212.5)]
  expect flagged(flood, level: 212) == [] and flagged(flood, level: 213) == [[2, 1]]
}
