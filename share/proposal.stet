// What an engineer sends to post an order. The server adds its number and their signature.
import ./order { Directive, Level, Order, Signature }
import ./setting { DecimalMark, Setting }

pub type Targets = List<Int> where it.size <= 100, "One order can act on up to 100 others."

pub data Proposal {
  setting_id: Text? = none,
  value: Text = "",
  suspends: Targets = [],
  cancels: Targets = [],
  from: Moment? = none,
  until: Moment? = none,
  above: Level? = none,
}

// What the engineer's form showed. An order that gives no value needs no settings.
pub data Basis { last_order: Int, settings: List<Setting> = [] }

// Returns none if the setting can't take the value that was typed.
pub fn directive_for(setting: Setting, typed: Str, mark: DecimalMark) -> Directive? {
  value = try setting.scale.read(typed, mark)
  Directive { setting_id: setting.id, equipment: setting.equipment, name: setting.name, value }
}

pub fn Proposal.to_order(
  self,
  number: Int,
  directive: Directive?,
  wording: Str,
  posted: Signature,
) -> Order {
  Order {
    number,
    directive,
    suspends: @suspends,
    cancels: @cancels,
    from: @from,
    until: @until,
    above: @above,
    wording,
    posted,
  }
}
