// The things that an order can set, such as a gate's opening.
import json { Json }
import unicode

pub type Label = Text
  where not it.is_blank() and it.char_count() <= 60, "Enter a name of up to 60 characters."

pub type Unit = Text where it.char_count() <= 12, "Keep the unit to 12 characters."
pub type Amount = Decimal(3)

pub data Range { low: Amount, high: Amount, unit: Unit }
  where low < high, "The highest value has to be more than the lowest."

pub type Positions = List<Label> where 2 <= it.size <= 12, "List from 2 to 12 positions."

// The values that a setting can take.
pub type Scale = range(Range) | positions(Positions)

pub data Setting { key id: Text, equipment: Label, name: Label, scale: Scale }

// Everyone in the control room may see all of it.
pub Setting is Json

pub fn Setting.title(self) -> Text { "{@equipment} · {@name}" }

// What a setting is called.
pub data FullName { equipment: Label, name: Label }

pub fn Setting.full_name(self) -> FullName { FullName { equipment: @equipment, name: @name } }

// Names count as the same if they differ only in case, spacing or characters that can't be seen.
pub fn name_key(name: Str) -> Text {
  parts = unicode.split_where(name, c => c.is_space() or unicode.is_default_ignorable(c))
  unicode.name_key(parts.join(""))
}

pub fn Setting.is_called(self, equipment: Str, name: Str) -> Bool {
  name_key(@equipment) == name_key(equipment) and name_key(@name) == name_key(name)
}

pub fn Scale.describe(self) -> Text {
  match self {
    :range(range) => "{plain(range.low)} to {range.with_unit(range.high)}"
    :positions(positions) => positions.join(", ")
  }
}

// Returns the one spelling of the value that was typed, so that 40 and 40.0 don't conflict. It's
// none if the setting can't take that value.
pub fn Scale.read(self, typed: Str) -> Text? {
  match self {
    :range(range) => {
      amount = try range.read_amount(typed.trim())
      if range.low <= amount <= range.high { range.with_unit(amount) } else { none }
    }
    :positions(positions) => if positions.any(it => it == typed) { typed } else { none }
  }
}

// A bare number is tried first, or a unit such as "000" would take digits off its end.
fn Range.read_amount(self, typed: Str) -> Amount? {
  if Amount.read(typed) is some(amount) { return amount }
  Amount.read((try typed.strip_suffix(@unit.trim())).trim())
}

fn Range.with_unit(self, amount: Amount) -> Text { "{plain(amount)} {@unit.trim()}".trim() }

// Writes 2.500 as 2.5, and 40.000 as 40.
fn plain(amount: Amount) -> Text {
  full = amount.text()
  full.strip_suffix(".000") else full.strip_suffix("00") else full.strip_suffix("0") else full
}

expect [plain(100), plain(2.5), plain(0.25), plain(-0.125), plain(0)]
  == ["100", "2.5", "0.25", "-0.125", "0"]
