// A battery pack, with its own charge, wear and temperature.
import ./refusal { Refusal }

pub const degree = 1_000  // Temperatures are in thousandths of a degree Celsius.
const ambient = 25 * degree
const hot = 45 * degree
const warmest_ride = 60 * degree
const overheated = 70 * degree
const charging_temperature = 35 * degree
const drift_per_second = 10  // How fast a pack cools or warms at rest, which is 0.6 °C a minute.

// Energy is in joules. A new pack holds 2 kWh and a scooter uses 25 Wh a km, which makes 80 km.
const new_capacity = 7_200_000
const joules_per_km = 90_000
const charger_watts = 1_000
const wear_per_km = 72      // The capacity that a km uses up, which is 1% in 1,000 km.
const reserve_percent = 20  // A replacement has this much more charge than the trip needs.

pub type BatteryId = Int where it >= 1
pub type Km = Int where 1 <= it <= 1_000
pub type Percent = Int where 0 <= it <= 100
pub type Health = Int where 1 <= it <= 100
pub type Celsius = Int where 0 <= it <= 100
type Joules = Int where 0 <= it <= new_capacity
type Temperature = Int where 0 <= it <= 100 * degree

pub type Damage = swollen | cracked | wet | overheated

// A condition that a test puts a battery in.
pub type Condition = charge(Percent) | health(Health) | temperature(Celsius) | damage(Damage)

pub spec fn is_damaging(condition: Condition) -> Bool {
  condition is :damage(_) or (condition is :temperature(celsius) and celsius >= 70)
}

pub type Battery {
  pub readonly id: BatteryId,
  pub readonly capacity: Joules = new_capacity,  // What it holds when full. Wear lowers this.
  pub readonly charge: Joules = new_capacity,
  pub readonly temperature: Temperature = ambient,
  pub readonly damage: Damage? = none,
} where capacity > 0 and charge <= capacity
  claim if @temperature >= 70_000 { @damage is not none }
  claim every method { @id == old @id }
  claim every method except [repair] {
    if old @damage is not none { @damage is not none }
  }

// A pack that's full and unworn.
pub fn Battery.new(id: BatteryId) -> Battery { Battery { id } }

pub fn Battery.charge_percent(self) -> Int { @charge * 100 / @capacity }
pub fn Battery.health_percent(self) -> Int { @capacity * 100 / new_capacity }
pub fn Battery.range_km(self) -> Int { @charge / joules_per_km }
pub fn Battery.celsius(self) -> Int { @temperature / degree }

pub fn Battery.is_healthy(self) -> Bool { @damage is none }
pub fn Battery.is_hot(self) -> Bool { @temperature >= hot }

// Whether it may be offered for a trip of this length.
pub fn Battery.is_fit_for(self, km: Km) -> Bool {
  // It's undamaged and under 45 °C, and has 30 Wh for each km.
  claim result == (@damage is none and @temperature < 45_000 and @charge >= km * 30 * 3_600)

  @is_healthy() and not @is_hot() and @charge * 100 >= km * joules_per_km * (100 + reserve_percent)
}

// Drains, wears and warms the pack. The more worn it is, the faster it warms.
pub fn Battery.ride(edit self, km: Km) {
  // A replacement never strands its rider on the trip that it was chosen for.
  claim if (old self).is_fit_for(km) { succeeds and @charge > 0 and @damage is none }
  claim if succeeds { @charge == old @charge - km * 25 * 3_600 }

  if km > @range_km() { fail Refusal.out_of_range }

  warming_per_km = 400 + 10 * (100 - @health_percent())
  if @temperature < warmest_ride {
    @temperature = min(@temperature + km * warming_per_km, warmest_ride)
  }

  @charge -= km * joules_per_km
  @capacity -= km * wear_per_km
}

// Lets time pass while the pack isn't used or charged.
pub fn Battery.rest(edit self, seconds: Size) { @drift_toward(ambient, seconds) }

pub fn Battery.accepts_charge(self) -> Bool {
  @is_healthy() and not @is_hot() and @charge < @capacity
}

pub fn Battery.charge_for_a_second(edit self) {
  @charge = min(@charge + charger_watts, @capacity)
  @drift_toward(charging_temperature, 1)
}

fn Battery.drift_toward(edit self, target: Temperature, seconds: Size) {
  proved require target < hot

  drift = seconds * drift_per_second
  @temperature = if @temperature > target {
    max(@temperature - drift, target)
  } else {
    min(@temperature + drift, target)
  }
}

pub fn Battery.set(edit self, condition: Condition) {
  // Charges are rounded up, so that the percentage that's shown is the one that was asked for.
  match condition {
    :charge(percent) => @charge = (@capacity * percent).ceil_div(100)
    :health(percent) => {
      capacity = new_capacity / 100 * percent
      self = Battery { ..self, capacity, charge: (@charge * capacity).ceil_div(@capacity) }
    }
    :temperature(celsius) => {
      if celsius * degree >= overheated and @is_healthy() { @damage = :overheated }
      @temperature = celsius * degree
    }
    :damage(damage) => @damage = damage
  }
}

// A damaged pack is rebuilt, and comes back cool.
pub fn Battery.repair(edit self) {
  if @is_healthy() { return }
  @damage = none
  @temperature = ambient
}
