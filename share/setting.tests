// ## Values

const percent: Scale = :range(Range { low: 0, high: 100, unit: "%" })

test "a value has one spelling, however it was typed" {
  expect percent.read(each("40", " 40.0 ", "040", "40 %", "40%")) == "40 %"
  expect Scale.positions(["Auto", "Off"]).read("Off") == "Off"
}

test "a value that the setting can't take is refused, and never rounded" {
  expect percent.read("0") == "0 %" and percent.read("100") == "100 %"
  expect percent.read(each("", "open", "-1", "100.001", "40.0001", "4,000")) is none
  expect Scale.positions(["Auto", "Off"]).read("On") is none
}

test "different amounts are never spelled alike, which would hide a conflict" (thousandths: i32) {
  amount = Amount.units(thousandths)
  expect Amount.read(plain(amount)) == amount
}

test "a unit that's made of digits isn't taken for the end of the number" {
  thousands: Scale = :range(Range { low: 0, high: 9000, unit: "000" })
  expect thousands.read("5000") == "5000 000" and thousands.read(each("5", "5 000")) == "5 000"
  expect Scale.range(Range { low: 0, high: 9, unit: "0" }).read("0") == "0 0"
}

test "whatever the unit, a number is saved as that number, and reads back the same" (
  thousandths: i32,
  unit: Unit,
) {
  amount = Amount.units(thousandths)
  scale: Scale = :range(Range { low: -3_000_000, high: 3_000_000, unit })
  saved = scale.read(plain(amount)) else panic("it's in range")
  expect Amount.read(saved.cut(' ').0) == amount and scale.read(saved) == saved
}

const flow: Scale = :range(Range { low: -5000, high: 5000, unit: "l/s" })

test "with a decimal comma, a point serves too, unless exactly three digits follow it" {
  expect flow.read(each("2,5", "2,500", "2.5", "2.50", "2.5000", "2.5l/s", "0.25e1"), :comma)
    == "2.5 l/s"
  expect flow.read(
    each("1.500", "-1.500", "0.125", ".125", "1.500 l/s", "1.500e1", "1.500,5", "1,500.5"),
    :comma,
  ) is none
  expect Scale.range(Range { low: 0, high: 9, unit: "0" }).read("1.500", :comma) is none
}

test "a refusal says how to write a number, unless it's the range or the unit that's wrong" {
  mark = each(DecimalMark.point, :comma)
  for typed in ["1.2345", "1,2345 l/s", "6000.1234", "1 500", "1.000,", "1/2", "٢٫٥", "1e-4"] {
    expect flow.read(typed, mark) is none
      and flow.refusal(typed, mark).starts_with("Use a decimal {mark.name}")
  }

  for typed in ["", "open", "6000", "6000{mark.symbol}5 l/s", "99999999999999999999", "40 %"] {
    expect flow.refusal(typed, mark) == "This setting takes -5000 to 5000 l/s."
  }

  expect Scale.positions(["1", "2"]).refusal("1,2345", mark) == "This setting takes 1, 2."
}

test "a saved value reads back the same from a form, whatever its unit or the decimal mark" (
  thousandths: i32,
  unit: Unit,
  mark: DecimalMark,
) {
  for tried in [unit, "l.p.m.", ",5", "000", ""] {
    scale: Scale = :range(Range { low: -3_000_000, high: 3_000_000, unit: tried })
    saved = scale.read(plain(Amount.units(thousandths))) else panic("it's in range")
    expect scale.read(scale.as_typed(saved, mark), mark) == saved
  }
}

type Key = Int where 0 <= it < 12

test "what's typed never means one value with a decimal point and another with a comma" (
  keys: List<Key>,
) {
  typed =
    keys.map(it => ["0", "1", "5", "50", "500", ".", ".", ",", "-", "e", " ", "l/s"][it]).join("")
  if flow.read(typed, :point) is some(value) and flow.read(typed, :comma) is some(other) {
    expect value == other
  }
}

// ## Names

// Unicode's white space, and the characters that hint where a line may break and draw nothing.
const gaps = "\t\n\u{b}\u{c}\r \u{85}\u{a0}\u{1680}\u{2000}\u{2001}\u{2002}\u{2003}\u{2004}\u{2005}"
  + "\u{2006}\u{2007}\u{2008}\u{2009}\u{200a}\u{2028}\u{2029}\u{202f}\u{205f}\u{3000}"
  + "\u{ad}\u{200b}\u{200e}\u{2060}\u{feff}"

test "no gap of any kind, anywhere in a name, makes it another name" (start: Text, end: Text) {
  for gap in gaps.chars {
    expect name_key("{start}{gap}{end}") == name_key("{start}{end}")
  }
}

test "names that differ in a digit, an accent or a sign are different names" {
  names = [
    "Gate 1", "Gate 2", "Gate 11", "Gate 1.1", "Gate -1", "Gate I", "Gâte 1", "闸门 1", "水泵 1",
  ]
  expect Set.of(names.map(name => name_key(name))).size == names.size
}
