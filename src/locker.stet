// One locker: its door, its latch, its charger and the battery inside.
import ./battery { Battery, BatteryId, Condition, Km }
import ./refusal { Refusal }
import ./rider { Name }

const seconds_per_visit = 60

// What a rider is meant to do at a locker. The distance is that of their planned trip.
pub type Step =
  | deposit(Km)  // Put the spent battery in.
  | collect(Km)  // Take the replacement out.
  | take_back    // Take their own deposit out again.
  | trade(Km)    // Take the replacement out, while they still have their own.
  | return_owed  // Put in the battery that they owe.
  | close        // They have their battery, and only the door is left.

// The latch is released, for this rider alone.
pub data Visit {
  rider: Name,
  step: Step,
  is_open: Bool = false,
  seconds_left: SecondsLeft = seconds_per_visit,
}

type SecondsLeft = Int where 1 <= it <= seconds_per_visit

// The battery that a rider owes, since they took a locker's in a trade.
pub data Awaited { rider: Name, battery: BatteryId }

// What a test can do to a locker, to break it or to mend it.
pub type Intervention = jam | break_charger | repair

pub type Locker {
  pub readonly battery: Battery?,
  pub readonly held_for: Name? = none,  // Who deposited the battery, until they have another.
  pub readonly awaits: Awaited? = none,
  pub readonly visit: Visit? = none,  // With no visit, the door is closed and latched.
  pub readonly is_jammed: Bool = false,
  pub readonly is_charger_broken: Bool = false,
}
  claim if @held_for is not none { @battery is not none }
  claim if @awaits is not none { @battery is none }
  claim if @visit is some(visit) { is_safe(visit, @battery, @held_for, @awaits) }
  claim every method except [insert, remove, remove_in_trade, end_hold, stock] {
    has_same_custody(old self, self)
  }
  // **Quarantine.** A damaged battery stays latched in, and gains no charge.
  claim every method except [set_battery, intervene] { keeps_quarantine(old self, self) }

// If a battery was in quarantine, it still is, and has the same charge.
pub spec fn keeps_quarantine(before: Locker, after: Locker) -> Bool {
  if before.is_quarantined() {
    after.is_quarantined()
      and after.battery?.id == before.battery?.id
      and after.battery?.charge == before.battery?.charge
  }
}

// Both have the same battery, held for the same rider, or await the same one.
pub spec fn has_same_custody(a: Locker, b: Locker) -> Bool {
  a.battery?.id == b.battery?.id and a.held_for == b.held_for and a.awaits == b.awaits
}

// A vacant locker has gained a new battery with this number, and nothing else about it has changed.
pub spec fn is_stocked(before: Locker, after: Locker, id: Int) -> Bool {
  before.is_vacant()
    and after.battery is some(pack)
    and pack.id == id
    and pack == Battery(pack.id)
    and after == Locker { ..before, battery: pack }
}

// Whether this rider is at the locker in a swap or a trade for a trip of this length.
pub spec fn is_for_trip(locker: Locker, name: Name, km: Km) -> Bool {
  locker.visit is some(visit) and visit.rider == name and trip_of(visit) == km
}

pub spec fn trip_of(visit: Visit) -> Km? {
  match visit.step {
    :deposit(km) | :collect(km) | :trade(km) => km
    :take_back | :return_owed | :close => none
  }
}

// Whether the rider here has yet to put their battery in, or to take one out.
pub spec fn is_unfinished(locker: Locker) -> Bool {
  visit = locker.visit else return false
  match visit.step {
    :deposit(_) => locker.battery is none
    :collect(_) | :take_back | :trade(_) | :return_owed => true
    :close => false
  }
}

// The locker's visit after this many seconds in which nobody does anything.
pub spec fn visit_after(locker: Locker, seconds: Int) -> Visit? {
  visit = try locker.visit
  if seconds <= 0 { return visit }
  if visit.seconds_left <= seconds { return none }
  Visit { ..visit, seconds_left: visit.seconds_left - seconds }
}

// The door is latched, the charger works, and the battery is undamaged and under 45 °C.
pub spec fn is_safe_to_charge(locker: Locker) -> Bool {
  locker.visit is none
    and not locker.is_charger_broken
    and locker.battery is some(pack)
    and pack.damage is none
    and pack.temperature < 45_000
}

// What may be behind a door for as long as it's unlatched.
spec fn is_safe(visit: Visit, inside: Battery?, held_for: Name?, awaits: Awaited?) -> Bool {
  match visit.step {
    // **Offers.** A replacement is fit for the trip, and isn't held for anyone.
    :collect(km) | :trade(km) => inside is some(pack) and pack.is_fit_for(km) and held_for is none
    :take_back => inside is some(pack) and pack.is_healthy() and held_for == visit.rider
    :deposit(_) =>
      awaits is none and (inside is none or (visit.is_open and held_for == visit.rider))
    :return_owed => awaits?.rider == visit.rider
    :close => visit.is_open and held_for is none and awaits is none
  }
}

pub fn Locker.new(battery: Battery?) -> Locker { Locker { battery } }

pub fn Locker.is_visited_by(self, name: Name) -> Bool {
  claim result == (@visit?.rider == name)

  @visit is some(visit) and visit.rider == name
}

pub fn Locker.is_unopened_take_back(self, name: Name) -> Bool {
  @visit is some(visit) and visit.rider == name and visit.step is :take_back and not visit.is_open
}

pub fn Locker.is_vacant(self) -> Bool {
  claim result == (@battery is none and @awaits is none and @visit is none and not @is_jammed)

  @is_available() and @battery is none and @awaits is none
}

pub fn Locker.can_offer(self, km: Km) -> Bool {
  claim result
    == (@battery is some(pack)
      and pack.is_fit_for(km)
      and @held_for is none
      and @visit is none
      and not @is_jammed)

  @is_available() and @battery is some(pack) and pack.is_fit_for(km)
}

fn Locker.is_available(self) -> Bool { @visit is none and @held_for is none and not @is_jammed }

pub fn Locker.is_quarantined(self) -> Bool {
  claim result == (@visit is none and @battery is some(pack) and pack.damage is not none)

  @visit is none and @battery is some(pack) and not pack.is_healthy()
}

// The charger only runs behind a latched door.
pub fn Locker.is_charging(self) -> Bool {
  claim result == (is_safe_to_charge(self) and @battery?.charge != @battery?.capacity)

  @visit is none and not @is_charger_broken and @battery is some(pack) and pack.accepts_charge()
}

// ## What the controller does

// Lets one second pass. A visit whose time is up is ended and returned, and the door shuts itself.
pub fn Locker.tick(edit self) -> Visit? {
  is_charging = @is_charging()
  if edit @battery is some(pack) {
    if is_charging { pack.charge_for_a_second() } else { pack.rest(1) }
  }

  edit visit = @visit else return none
  if visit.seconds_left == 1 { return @visit.take() }
  visit.seconds_left -= 1
  none
}

pub fn Locker.await_deposit(edit self, name: Name, km: Km) {
  require @is_vacant()

  @visit = Visit { rider: name, step: :deposit(km) }
}

pub fn Locker.offer(edit self, name: Name, km: Km) {
  require @can_offer(km)

  @visit = Visit { rider: name, step: :collect(km) }
}

pub fn Locker.offer_trade(edit self, name: Name, km: Km) {
  require @can_offer(km)

  @visit = Visit { rider: name, step: :trade(km) }
}

// This uses the backup release, which works even if the latch is jammed.
pub fn Locker.start_return(edit self, name: Name) {
  require @awaits?.rider == name and @visit is none

  @visit = Visit { rider: name, step: :return_owed }
}

// Shuts the door if this rider is here, and unlatches it for step `take_back` if their deposit is
// inside and healthy. That uses the backup release, which works even if the latch is jammed.
pub fn Locker.give_back(edit self, name: Name) {
  if @is_visited_by(name) { @visit = none }
  if @held_for == name and @battery is some(pack) and pack.is_healthy() {
    @visit = Visit { rider: name, step: :take_back }
  }
}

// The locker as `give_back` leaves it.
pub spec fn given_back(locker: Locker, name: Name) -> Locker {
  var after = locker
  after.give_back(name)
  after
}

// The rider has asked for a replacement instead, and their own battery stays held.
pub fn Locker.latch_again(edit self, name: Name) {
  require @is_unopened_take_back(name)

  @visit = none
}

pub fn Locker.end_hold(edit self) {
  require @battery is none or @visit is none

  @held_for = none
}

// ## What a rider does

fn Locker.visit_by(self, name: Name) -> Visit {
  visit = @visit else fail Refusal.latched
  if visit.rider != name { fail Refusal.latched }
  visit
}

fn Locker.open_visit_by(self, name: Name) -> Visit {
  visit = @visit_by(name)
  if not visit.is_open { fail Refusal.door_closed }
  visit
}

pub fn Locker.open(edit self, name: Name) {
  visit = @visit_by(name)
  if visit.is_open { fail Refusal.door_open }
  @visit = Visit { ..visit, is_open: true }
}

pub fn Locker.insert(edit self, name: Name, pack: Battery) {
  visit = @open_visit_by(name)
  match visit.step {
    :deposit(_) if @battery is none => @held_for = name
    :return_owed => {
      @awaits = none
      @visit = Visit { ..visit, step: :close }
    }
    else => fail Refusal.wrong_step
  }

  @battery = pack
}

pub fn Locker.remove(edit self, name: Name) -> Battery {
  visit = @open_visit_by(name)
  pack = @battery.take() else panic("a rider with empty hands is only let into a full locker")

  // A rider who pulls their deposit out again may still put it back.
  if visit.step is not :deposit(_) { @visit = Visit { ..visit, step: :close } }
  @held_for = none
  pack
}

// The rider takes the replacement, and the locker awaits their own battery in its place.
pub fn Locker.remove_in_trade(edit self, name: Name, owed: BatteryId) -> Battery {
  proved require if @visit is some(visit) and visit.rider == name { visit.step is :trade(_) }

  visit = @open_visit_by(name)
  pack = @battery.take() else panic("an offer has a battery")
  @awaits = Awaited { rider: name, battery: owed }
  @visit = Visit { ..visit, step: :return_owed }
  pack
}

// Closing the door latches it. Returns the visit that this ended.
pub fn Locker.close(edit self, name: Name) -> Visit {
  visit = @open_visit_by(name)
  @visit = none
  visit
}

// ## What the depot's driver does

// The battery goes in through the back, so the door stays latched.
pub fn Locker.stock(edit self, pack: Battery) {
  require @is_vacant()

  @battery = pack
}

// ## What goes wrong

// If the battery may no longer leave, the door shuts itself, and the visit is ended and returned.
pub fn Locker.set_battery(edit self, condition: Condition) -> Visit? {
  claim if (old self).is_quarantined() { @is_quarantined() }

  edit pack = @battery else panic("the locker has a battery")
  pack.set(condition)
  may_go_on = match (try @visit).step {
    :collect(km) | :trade(km) => pack.is_fit_for(km)
    :take_back => pack.is_healthy()
    :deposit(_) | :return_owed | :close => true
  }

  if may_go_on { none } else { @visit.take() }
}

// Returns the visit that a jam has ended, if any.
pub fn Locker.intervene(edit self, intervention: Intervention) -> Visit? {
  claim if (old self).is_quarantined() and intervention is not :repair {
    @is_quarantined() and @battery == old @battery
  }

  match intervention {
    :jam => {
      @is_jammed = true
      if @visit is some(visit)
          and not visit.is_open
          and visit.step is not :take_back | :return_owed {
        return @visit.take()
      }
    }
    :break_charger => @is_charger_broken = true
    :repair => {
      @is_jammed = false
      @is_charger_broken = false
      if edit @battery is some(pack) { pack.repair() }
    }
  }

  none
}
