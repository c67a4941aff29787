const percent: Scale = :range(Range { low: 0, high: 100, unit: "%" })

test "a value has one spelling, however it was typed" {
  expect percent.read(each("40", " 40.0 ", "040", "40 %", "40%")) == "40 %"
  expect Scale.positions(["Auto", "Off"]).read("Off") == "Off"
}

test "a value that the setting can't take is refused, and never rounded" {
  expect percent.read("0") == "0 %" and percent.read("100") == "100 %"
  expect percent.read(each("", "open", "-1", "100.001", "40.0001", "4,000")) is none
  expect Scale.positions(["Auto", "Off"]).read("On") is none
}

test "different amounts are never spelled alike, which would hide a conflict" (thousandths: i32) {
  amount = Amount.units(thousandths)
  expect Amount.read(plain(amount)) == amount
}

test "a unit that's made of digits isn't taken for the end of the number" {
  thousands: Scale = :range(Range { low: 0, high: 9000, unit: "000" })
  expect thousands.read("5000") == "5000 000" and thousands.read(each("5", "5 000")) == "5 000"
  expect Scale.range(Range { low: 0, high: 9, unit: "0" }).read("0") == "0 0"
}

test "whatever the unit, a number is saved as that number, and reads back the same" (
  thousandths: i32,
  unit: Unit,
) {
  amount = Amount.units(thousandths)
  scale: Scale = :range(Range { low: -3_000_000, high: 3_000_000, unit })
  saved = scale.read(plain(amount)) else panic("it's in range")
  expect Amount.read(saved.cut(' ').0) == amount and scale.read(saved) == saved
}
