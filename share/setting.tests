const percent: Scale = :range(Range { low: 0, high: 100, unit: "%" })

test "a value has one spelling, however it was typed" {
  expect percent.read(each("40", " 40.0 ", "040", "40 %", "40%")) == "40 %"
  expect Scale.positions(["Auto", "Off"]).read("Off") == "Off"
}

test "a value that the setting can't take is refused, and never rounded" {
  expect percent.read("0") == "0 %" and percent.read("100") == "100 %"
  expect percent.read(each("", "open", "-1", "100.001", "40.0001", "4,000")) is none
  expect Scale.positions(["Auto", "Off"]).read("On") is none
}

test "different amounts are never spelled alike, which would hide a conflict" (thousandths: i32) {
  amount = Amount.units(thousandths)
  expect Amount.read(plain(amount)) == amount
}
