// The things that an order can set, such as a gate's opening.
import json { Json }
import unicode

pub type Label = Text
  where not it.is_blank() and it.char_count() <= 60, "Enter a name of up to 60 characters."

pub type Unit = Text where it.char_count() <= 12, "Keep the unit to 12 characters."
pub type Amount = Decimal(3)

pub data Range { low: Amount, high: Amount, unit: Unit }
  where low < high, "The highest value has to be more than the lowest."

pub type Positions = List<Label> where 2 <= it.size <= 12, "List from 2 to 12 positions."

// The values that a setting can take.
pub type Scale = range(Range) | positions(Positions)

pub data Setting { key id: Text, equipment: Label, name: Label, scale: Scale }

// Everyone in the control room may see all of it.
pub Setting is Json

pub fn Setting.full_name(self) -> FullName { FullName { equipment: @equipment, name: @name } }
pub fn Setting.title(self) -> Text { @full_name().title() }

// What the dialog that renames a setting was opened on.
pub data Naming { id: Text, equipment: Text, name: Text, revision: Text? }

pub fn Naming.full_name(self) -> FullName { FullName { equipment: @equipment, name: @name } }

// What a setting is called. A Setting, a Directive and a Naming have the same two fields, since
// saved data and open tabs depend on that shape, and each gives them as its `full_name()`.
pub data FullName { equipment: Label, name: Label }

pub fn FullName.title(self) -> Text { title_of(@equipment, @name) }

// A Directive calls this itself, since making a FullName tests its names against `Label` again.
pub fn title_of(equipment: Str, name: Str) -> Text { "{equipment} · {name}" }

// Names count as the same if they differ only in case, spacing or characters that can't be seen.
pub fn name_key(name: Str) -> Text {
  parts = unicode.split_where(name, c => c.is_space() or unicode.is_default_ignorable(c))
  unicode.name_key(parts.join(""))
}

pub fn FullName.is_same_as(self, other: FullName) -> Bool {
  // The rules about names and the code that keeps them both call this.
  claim result
    == (name_key(@equipment) == name_key(other.equipment)
      and name_key(@name) == name_key(other.name))

  @has_equipment_of(other) and name_key(@name) == name_key(other.name)
}

pub fn FullName.has_equipment_of(self, other: FullName) -> Bool {
  name_key(@equipment) == name_key(other.equipment)
}

pub fn Scale.describe(self) -> Text {
  match self {
    :range(range) => "{plain(range.low)} to {range.with_unit(range.high)}"
    :positions(positions) => positions.join(", ")
  }
}

// What comes before the decimals in the language that a value is typed in. A saved one has a point.
pub table DecimalMark | symbol: Str {
  point               | "."
  comma               | ","
}

// Returns the one spelling of the value that was typed, so that 40 and 40.0 don't conflict. It's
// none if the setting can't take that value.
pub fn Scale.read(self, typed: Str, mark: DecimalMark = :point) -> Text? {
  match self {
    :range(range) => {
      amount = try mark.read(range.number_in(typed.trim(), mark))
      if range.low <= amount <= range.high { range.with_unit(amount) } else { none }
    }
    :positions(positions) => if positions.any(it => it == typed) { typed } else { none }
  }
}

// What to tell someone whose value `read` has refused.
pub fn Scale.refusal(self, typed: Str, mark: DecimalMark) -> Text {
  if self is :range(range) and mark.is_miswritten(range.number_in(typed.trim(), mark)) {
    return "Use a decimal {mark.name} and no thousands separator, as in 2{mark.symbol}5 or 1500. "
      + "A value has three decimals at most."
  }

  "This setting takes {@describe()}."
}

// Writes a saved value so that `read` gives it back.
pub fn Scale.as_typed(self, saved: Str, mark: DecimalMark) -> Text {
  if self is :positions(_) { return saved }
  number = saved.cut(' ').0
  number.replace(".", mark.symbol) + saved[number.size..]
}

// A bare number is tried first, or a unit such as "000" would take digits off its end.
fn Range.number_in(self, typed: Str, mark: DecimalMark) -> Str {
  if Amount.read(mark.to_point(typed)) is not none { return typed }
  (typed.strip_suffix(@unit.trim()) else typed).trim()
}

fn DecimalMark.read(self, number: Str) -> Amount? {
  // Where a comma marks the decimals, 1.500 may well mean 1500.
  after_point = unicode.split_prefix_where(number.cut('.').1 else "", c => c.is_digit()).0
  if self is :comma and after_point.size == 3 { return none }
  Amount.read(@to_point(number))
}

fn DecimalMark.to_point(self, number: Str) -> Text { number.replace(@symbol, ".") }

// A word, a number in another unit and one that's too large for an Amount aren't miswritten.
fn DecimalMark.is_miswritten(self, number: Str) -> Bool {
  unpunctuated = unicode.trim_where(number, c => c is '.' | ',')
  ends_in_a_digit = not unicode.split_suffix_where(unpunctuated, unicode.is_digit).1.is_empty()
  is_vast = @to_point(number).to_float() is some(size) and size.abs() > 1e15
  @read(number) is none and ends_in_a_digit and not is_vast
}

fn Range.with_unit(self, amount: Amount) -> Text { "{plain(amount)} {@unit.trim()}".trim() }

// Writes 2.500 as 2.5, and 40.000 as 40.
fn plain(amount: Amount) -> Text {
  full = amount.text()
  full.strip_suffix(".000") else full.strip_suffix("00") else full.strip_suffix("0") else full
}

expect [plain(100), plain(2.5), plain(0.25), plain(-0.125), plain(0)]
  == ["100", "2.5", "0.25", "-0.125", "0"]
