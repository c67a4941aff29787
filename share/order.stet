// An order, as an engineer posts it. Suspensions and cancellations are orders too, so the book only
// ever grows, and standing.stet works out what it all comes to.
import bytes
import json { Json }
import ./setting { FullName, title_of }

// A height in meters. The limits take in any reservoir's height above the sea.
pub type Meters = Decimal(2)
pub type Level = Meters where -500 <= it <= 9000, "Enter a level from -500 to 9,000 meters."

pub type Wording = Text
  where not it.is_blank() and it.char_count() <= 2_000, "Say why, in up to 2,000 characters."

// Who did something, by the name that they had then, and when.
pub data Signature { user_id: Text, name: Text, at: Moment }

// A value for a setting. Each value has only one spelling, which `Scale.read` gives.
pub data Directive { setting_id: Text, equipment: Text, name: Text, value: Text }

// `name` was once `setting`, and saved orders and open tabs still know it by that.
pub Directive is Json { name as "setting" }
pub Directive is bytes.Bytes<bytes.InStore> { name as "setting" }

// An order suspends others only while it's in force, but cancels them for good. `from` is its
// start.
pub data Order {
  key number: Int,
  directive: Directive? = none,
  suspends: List<Int> = [],
  cancels: List<Int> = [],
  from: Moment? = none,
  until: Moment? = none,
  above: Level? = none,
  wording: Text,
  posted: Signature,
}

// Everyone in the control room may see all of it.
pub Order is Json

pub fn Directive.full_name(self) -> FullName { FullName { equipment: @equipment, name: @name } }
pub fn Directive.title(self) -> Text { title_of(@equipment, @name) }

pub fn Order.sets(self, setting_id: Str) -> Bool {
  claim result == (@directive?.setting_id == setting_id)

  @directive is some(directive) and directive.setting_id == setting_id
}

pub fn Order.starts_after(self, moment: Moment) -> Bool {
  claim result == (@from is some(start) and moment < start)

  @from is some(start) and start > moment
}

// Whether they differ in nothing but what they call their setting.
pub spec fn Order.is_alike(self, other: Order) -> Bool {
  other == Order { ..self, directive: other.directive }
    and other.directive?.setting_id == @directive?.setting_id
    and other.directive?.value == @directive?.value
}

pub fn Order.only_cancels(self) -> Bool { @directive is none and @suspends.is_empty() }

pub fn Order.title(self) -> Text {
  if @directive is some(directive) { return "{directive.title()}: {directive.value}" }
  if @only_cancels() { "Cancel {cite(@cancels)}" } else { "Suspend {cite(@suspends)}" }
}

pub fn cite(numbers: [Int]) -> Text { numbers.map(number => "#{number}").join(", ") }
