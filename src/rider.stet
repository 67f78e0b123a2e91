// A courier, who is known by name.
import ./battery { Battery, BatteryId }

pub type Name = Text where is_name(it)

// A rider always has one battery: in their hands, or in the locker that holds it for them.
pub type Rider = carrying(Hands) | deposited(locker: Size)

// Halfway through a trade, a rider also carries their old battery, which they owe.
pub data Hands { in_use: Carried, debt: Debt? = none }

// An owed battery, and the locker that awaits it.
pub data Debt { owed: Carried, locker: Size }

// Time passes without visiting each rider, so this is the battery as it was at that second.
pub data Carried { battery: Battery, as_of: Size }

pub fn Carried.new(battery: Battery, as_of: Size) -> Carried { Carried { battery, as_of } }

// The battery as it is at a later second.
pub fn Carried.at(self, now: Size) -> Battery {
  proved require @as_of <= now

  var pack = @battery
  pack.rest(now - @as_of)
  pack
}

pub fn Rider.debt(self) -> Debt? {
  if self is :carrying(hands) { hands.debt } else { none }
}

// The battery with this number, which has to be one of the two.
pub fn Hands.numbered(self, id: BatteryId) -> edit Carried {
  if edit @debt is some(debt) and debt.owed.battery.id == id { debt.owed } else { @in_use }
}

fn is_name(text: Str) -> Bool {
  1 <= text.size <= 64 and text.bytes.all(c => c is 'a'..='z' | 'A'..='Z' | '0'..='9' | '-' | '_')
}
