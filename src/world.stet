// All that's simulated: the cabinet, the riders and where each battery is.
part journeys

import shared_state { Table, Visitor }
import ./battery { Battery, BatteryId, Condition, Km, is_damaging }
import ./cabinet {
  Cabinet, LockerCount, departures, goes_on_or_fails, is_exchanging, makes_best_offers,
  new_quarantines, places_deposits_well,
}
import ./locker {
  Awaited, Intervention, Visit, given_back, has_same_custody, is_for_trip, is_safe_to_charge,
  is_stocked, is_unfinished, visit_after, keeps_quarantine,
}
import ./refusal { Refusal }
import ./reports { Reports, times_abandoned, times_quarantined }
import ./rider { Carried, Debt, Hands, Name, Rider }
import ./room { Room, most_room }

pub type Seconds = Int where 0 <= it <= 86_400
pub type VanLoad = Int where 1 <= it <= 100
pub type Place = locker(Size) | rider(Name)

pub type World {
  pub readonly now: Size = 0,  // In simulated seconds since the start.
  pub readonly cabinet: Cabinet,
  pub readonly reports: Reports,
  max_riders: Room,
  riders: Table<Name, Rider> = Table(),
  places: Table<Int, Place> = Table(),  // By the battery's id.
  battery_count: Size,
}
  // **Custody.** Every battery that was ever made has one place, is in that place, and is nowhere
  // else. Places are kept by number, so no two batteries share one.
  claim every id: Int { @places.has(id) == (1 <= id <= @battery_count) }
  claim every id: Int {
    if @places.get(id) is some(:locker(at)) {
      at < @cabinet.lockers.size and @cabinet.lockers[at].battery?.id == id
    }
  }
  claim every id: Int {
    if @places.get(id) is some(:rider(name)) {
      @riders.get(name) is some(:carrying(hands))
        and (hands.in_use.battery.id == id or hands.debt?.owed.battery.id == id)
    }
  }
  claim every at in 0..@cabinet.lockers.size {
    if @cabinet.lockers[at].battery is some(pack) {
      @places.get(pack.id) is some(:locker(place)) and place == at
    }
  }
  claim every name: Name {
    if @riders.get(name) is some(:carrying(hands)) {
      @places.get(hands.in_use.battery.id) is some(:rider(place)) and place == name
    }
  }
  claim every name: Name {
    if @riders.get(name) is some(:carrying(hands)) and hands.debt is some(debt) {
      debt.owed.battery.id != hands.in_use.battery.id
        and @places.get(debt.owed.battery.id) is some(:rider(place))
        and place == name
    }
  }
  // **Holds.** A rider with empty hands has a battery held for them, and nobody else has.
  claim every name: Name {
    if @riders.get(name) is some(:deposited(at)) {
      at < @cabinet.lockers.size and @cabinet.lockers[at].held_for == name
    }
  }
  claim every at in 0..@cabinet.lockers.size {
    if @cabinet.lockers[at].held_for is some(name) {
      @riders.get(name) is some(:deposited(place)) and place == at
    }
  }
  // **Debts.** A locker awaits each battery that's owed, and no other.
  claim every name: Name {
    if @riders.get(name)?.debt() is some(debt) {
      debt.owed.as_of <= @now
        and debt.locker < @cabinet.lockers.size
        and @cabinet.lockers[debt.locker].awaits
          == Awaited { rider: name, battery: debt.owed.battery.id }
    }
  }
  claim every at in 0..@cabinet.lockers.size {
    if @cabinet.lockers[at].awaits is some(awaited) {
      @riders.get(awaited.rider)?.debt() is some(debt) and debt.locker == at
    }
  }
  // A rider is only let into an empty locker with a battery in their hands.
  claim every each in @cabinet.lockers {
    if each.visit is some(visit) and each.battery is none {
      @riders.get(visit.rider) is some(:carrying(_))
    }
  }
  claim every name: Name {
    if @riders.get(name) is some(:carrying(hands)) { hands.in_use.as_of <= @now }
  }
  claim every method { @battery_count >= old @battery_count }
  claim every method except [remove] {
    every at, before in old @cabinet.lockers {
      if before.held_for is not none { has_same_custody(before, @cabinet.lockers[at]) }
    }
  }
  // These pass the cabinet's own claims on to the world's callers.
  claim every method { @cabinet.lockers.size == (old @cabinet.lockers).size }
  claim every method except [start_swap, start_trade] {
    every name: Name {
      every km: Km {
        if is_exchanging(@cabinet, name, km) { is_exchanging(old @cabinet, name, km) }
      }
    }
  }
  claim every method { makes_best_offers(old @cabinet, @cabinet) }
  claim every method { places_deposits_well(old @cabinet, @cabinet) }
  claim every method except [set_battery, intervene] {
    every at, before in old @cabinet.lockers { keeps_quarantine(before, @cabinet.lockers[at]) }
  }
  // A battery in a locker is only changed by time, or by a test.
  claim every method except [advance, set_battery, intervene] {
    every at, before in old @cabinet.lockers {
      if before.battery is some(pack) and @cabinet.lockers[at].battery is some(same) {
        same == pack
      }
    }
  }
  // Each quarantine is reported once, as it begins, and no other is.
  claim every method { reports_quarantines(old self, self) }
  // Only time or a closing door abandons a visit.
  claim every method except [advance, close] { reports_no_abandonment(old self, self) }
  // Riding, cooling and changing hands never hide a battery's damage.
  claim every method except [intervene] {
    every id: Int {
      if is_damaged(old self, id) { is_damaged(self, id) }
    }
  }
  // Nor do they cause any, which would cost a rider the right to take it back.
  claim every method except [set_battery] {
    every id: Int {
      if is_damaged(self, id) { is_damaged(old self, id) }
    }
  }

pub fn World.new(lockers: LockerCount, batteries: Size, room: Room = most_room) -> World {
  require batteries <= lockers

  var places = Table<Int, Place>()
  for at in 0..batteries {
    invariant every id: Int {
      if 1 <= id <= at {
        places.get(id) is some(:locker(place)) and place == id - 1
      } else {
        not places.has(id)
      }
    }

    places.put(at + 1, :locker(at))
  }

  World {
    cabinet: Cabinet(lockers, batteries),
    reports: Reports(room),
    max_riders: room,
    places,
    battery_count: batteries,
  }
}

pub fn World.visit_tables(edit self, edit visitor: Visitor) {
  @reports.visit_tables(edit visitor)
  @riders.visit(edit visitor)
  @places.visit(edit visitor)
}

// ## Looking things up

pub fn World.rider(self, name: Name) -> Rider { @riders.get(name) else fail Refusal.no_such_rider }

pub fn World.place_of(self, id: BatteryId) -> Place {
  @places.get(id) else fail Refusal.no_such_battery
}

pub fn World.battery(self, id: BatteryId) -> Battery {
  match @place_of(id) {
    :locker(at) => @cabinet.lockers[at].battery else panic("a battery is in its place")
    :rider(name) => @hands_of(name).numbered(id).at(@now)
  }
}

fn World.hands_of(self, name: Name) -> Hands {
  :carrying(hands) = @rider(name) else fail Refusal.hands_empty
  hands
}

fn World.debt_of(self, name: Name) -> Debt? { @riders.get(name)?.debt() }

// ## On the road

// Adds a rider, who brings a new battery.
pub fn World.join(edit self, name: Name) {
  claim succeeds == old (not @riders.has(name) and @riders.size() < @max_riders)

  if @riders.has(name) { fail Refusal.name_taken }
  if @riders.size() >= @max_riders { fail Refusal.too_many_riders }

  id = @battery_count + 1
  @riders.put(name, :carrying(Hands { in_use: Carried(Battery(id), @now) }))
  @places.put(id, :rider(name))
  @battery_count = id
}

pub fn World.ride(edit self, name: Name, km: Km) {
  hands = @hands_of(name)
  var pack = hands.in_use.at(@now)
  pack.ride(km)
  @riders.put(name, :carrying(Hands { ..hands, in_use: Carried(pack, @now) }))
}

// ## At the cabinet

fn World.check_joined(self, name: Name) {
  if not @riders.has(name) { fail Refusal.no_such_rider }
}

pub fn World.start_swap(edit self, name: Name, km: Km) {
  claim succeeds
    == old (@riders.has(name)
      and is_free_to_swap(@cabinet, name)
      and @debt_of(name) is none
      and @cabinet.lockers.any(each => each.can_offer(km))
      and @cabinet.lockers.any(each => each.is_vacant() or each.held_for == name))

  // A rider whose battery is here is sent for a replacement, with a whole minute. Their own stays
  // held for them as it was, behind a latched door, and nothing is reported.
  claim identical(@reports, old @reports)
  claim every at, before in old @cabinet.lockers {
    if succeeds and before.held_for == name {
      after = @cabinet.lockers[at]
      after.held_for == name
        and after.battery == before.battery
        and after.visit is none
        and any each in @cabinet.lockers { each.visit == Visit { rider: name, step: :collect(km) } }
    }
  }

  // This is now their trip, and nobody else's changes.
  claim every other: Name {
    every trip: Km {
      is_exchanging(@cabinet, other, trip)
        == if succeeds and other == name {
          trip == km
        } else {
          is_exchanging(old @cabinet, other, trip)
        }
    }
  }

  @check_joined(name)
  @cabinet.start_swap(name, km)
}

pub fn World.start_trade(edit self, name: Name, km: Km) {
  claim succeeds
    == old (@riders.get(name) is some(:carrying(hands))
      and hands.debt is none
      and @cabinet.visited_by(name) is none
      and @cabinet.lockers.any(each => each.can_offer(km)))

  @check_joined(name)
  @cabinet.start_trade(name, km)
}

pub fn World.start_return(edit self, name: Name) {
  claim succeeds == old (@debt_of(name) is not none and @cabinet.visited_by(name) is none)

  @check_joined(name)
  @cabinet.start_return(name)
}

pub fn World.open(edit self, name: Name, at: Size) {
  @check_joined(name)
  @cabinet.open(name, at)
}

// A rider who owes a battery puts that one in, and keeps the other.
pub fn World.insert(edit self, name: Name, at: Size) {
  // A rider at the open door of their empty deposit locker isn't refused, and their visit goes on.
  claim if (old @cabinet.lockers).get(at) is some(before)
      and before.battery is none
      and before.visit is some(visit)
      and visit.rider == name
      and visit.step is :deposit(_)
      and visit.is_open {
    succeeds and @cabinet.lockers[at].visit == visit
  }

  hands = @hands_of(name)
  pack = (hands.debt?.owed else hands.in_use).at(@now)
  @cabinet.insert(name, at, pack)
  @riders.put(
    name,
    if hands.debt is none { :deposited(at) } else { :carrying(Hands { ..hands, debt: none }) },
  )
  @places.put(pack.id, :locker(at))
}

pub fn World.remove(edit self, name: Name, at: Size) {
  claim never panics

  // A rider can't take a battery that's held for someone else, or end that hold.
  claim every other, before in old @cabinet.lockers {
    if before.held_for is some(owner) and owner != name {
      has_same_custody(before, @cabinet.lockers[other])
    }
  }

  // A hold ends only when its rider has a battery again.
  claim if fails { identical(self, old self) } else { @riders.get(name) is some(:carrying(_)) }

  // A rider only ever takes out their own battery, or one that's fit for their trip.
  claim if succeeds {
    before = (old @cabinet.lockers)[at]
    @riders.get(name) is some(:carrying(hands))
      and before.battery is some(pack)
      and hands.in_use.battery == pack
      and (before.held_for == name
        or any km: Km { is_for_trip(before, name, km) and pack.is_fit_for(km) })
  }

  // One who had a battery already then owes it to this locker, and one who hadn't owes nothing.
  claim if succeeds {
    @debt_of(name) == match (old @riders).get(name) {
      some(:carrying(hands)) => Debt { owed: hands.in_use, locker: at }
      else => none
    }
  }

  var debt: Debt? = none
  pack = match @rider(name) {
    :deposited(deposited_at) => {
      prove deposited_at < @cabinet.lockers.size and @cabinet.lockers[deposited_at].held_for == name
      @cabinet.remove(name, at, deposited_at)
    }
    :carrying(hands) => {
      debt = Debt { owed: hands.in_use, locker: at }
      @cabinet.remove_in_trade(name, at, hands.in_use.battery.id)
    }
  }

  replace_row(edit @riders, name, :carrying(Hands { in_use: Carried(pack, @now), debt }))
  replace_row(edit @places, pack.id, :rider(name))
}

// This is `put` for a key that's there already, so the table can't overflow.
fn replace_row<K: Key + Copy + Owned, V: Copy + Owned>(
  edit rows: Table<K, V>,
  key: K,
  take row: V,
) {
  require rows.has(key)
  claim never panics

  rows.put(key, row)
}

pub fn World.close(edit self, name: Name, at: Size) {
  claim succeeds
    == old (@riders.has(name)
      and @cabinet.lockers.get(at)?.visit is some(visit)
      and visit.rider == name
      and visit.is_open)

  // Closing a door abandons the visit only if the rider hasn't done the step.
  claim if succeeds and is_unfinished((old @cabinet.lockers)[at]) {
    new_abandonments(old self, self, at, name) == 1 and reports_departures(old self, self)
  } else {
    reports_no_abandonment(old self, self)
  }

  @check_joined(name)
  @reports.add(@now, @cabinet.close(name, at))
}

pub fn World.cancel(edit self, name: Name) {
  claim every at, before in old @cabinet.lockers {
    @cabinet.lockers[at] == if succeeds { given_back(before, name) } else { before }
  }

  @check_joined(name)
  @reports.add(@now, @cabinet.cancel(name))
}

// ## Time

// This goes a second at a time, so one long wait has the same outcome as many short ones.
pub fn World.advance(edit self, seconds: Seconds) {
  // **Walking away.** If nobody does anything for a minute, every door is shut and latched.
  claim if seconds >= 60 {
    every each in @cabinet.lockers { each.visit is none }
  }

  // Each visit ends just when its time is up, and is then reported once.
  claim every at, before in old @cabinet.lockers {
    @cabinet.lockers[at].visit == visit_after(before, seconds)
  }

  claim reports_departures(old self, self)

  // A battery that's still hot, or still behind an unlatched door, hasn't been charged.
  claim every at, after in @cabinet.lockers {
    if not is_safe_to_charge(after) {
      after.battery?.charge == (old @cabinet.lockers)[at].battery?.charge
    }
  }

  // No second is skipped, so a battery that was safe to charge has gained 1 kW until it was full.
  claim @now == old @now + seconds
  claim has_charged_for(old self, self, seconds)

  for elapsed in 0..seconds {
    invariant has_charged_for(old self, self, elapsed)
    invariant every each in @cabinet.lockers {
      if each.visit is some(visit) { visit.seconds_left <= 60 - elapsed }
    }

    invariant reports_quarantines(old self, self)
    invariant reports_departures(old self, self)
    invariant every id: Int { is_damaged(self, id) == is_damaged(old self, id) }

    invariant every at, before in old @cabinet.lockers {
      @cabinet.lockers[at].visit == visit_after(before, elapsed)
    }

    // Charging never makes a battery unsafe to charge, so one that isn't safe never was.
    invariant every at, after in @cabinet.lockers {
      if not is_safe_to_charge(after) {
        after.battery?.charge == (old @cabinet.lockers)[at].battery?.charge
      }
    }

    spec last = self
    @now += 1
    @reports.add(@now, @cabinet.tick())

    // Each quarantine that begins in this second is reported.
    prove reports_quarantines(last, self)

    // A quarantine lasts, so it hasn't been reported already.
    prove every at, before in old @cabinet.lockers {
      keeps_quarantine(before, last.cabinet.lockers[at])
        and keeps_quarantine(last.cabinet.lockers[at], @cabinet.lockers[at])
    }
  }
}

// ## What a test can do

// Puts new batteries in the lowest vacant lockers, and returns those lockers. One that awaits an
// owed battery isn't vacant, since its rider must always be able to return that.
pub fn World.restock(edit self, count: VanLoad) -> List<Size> {
  claim only_adds(old self, self, count)

  // The lockers that it returns get the next numbers, in order, and the others are untouched.
  claim has_stocked(old self, self, result)

  // A vacant locker is only left so if the van ran out at a lower one.
  claim result.size <= count
  claim every at, each in @cabinet.lockers {
    if each.is_vacant() { result.size == count and result[count - 1] < at }
  }

  var filled = List<Size>()
  for at in 0..@cabinet.lockers.size {
    invariant has_stocked(old self, self, filled)
    invariant filled.size <= count and every each in filled { each < at }
    invariant every other in 0..at {
      if @cabinet.lockers[other].is_vacant() { filled.size == count and filled[count - 1] < other }
    }

    if filled.size < count and @cabinet.lockers[at].is_vacant() {
      id = @battery_count + 1
      @cabinet.stock(at, Battery(id))
      @places.put(id, :locker(at))
      @battery_count = id
      filled.push(at)
    }
  }

  filled
}

pub fn World.set_battery(edit self, id: BatteryId, condition: Condition) {
  claim never panics except [Reports.add, Table.put, Table.remove]
  claim drops_no_exchange(old self, self)
  claim every other: Int {
    is_damaged(self, other)
      == (is_damaged(old self, other) or (succeeds and other == id and is_damaging(condition)))
  }

  claim every at, before in old @cabinet.lockers {
    after = @cabinet.lockers[at]
    if before.battery?.id != id {
      keeps_quarantine(before, after)
    } else if before.is_quarantined() {
      after.is_quarantined() and after.battery?.id == id
    }
  }

  match @place_of(id) {
    :locker(at) => @reports.add(@now, @cabinet.set_battery(at, condition))
    :rider(name) => {
      var hands = @hands_of(name), pack = hands.numbered(id).at(@now)
      pack.set(condition)
      hands.numbered(id) = Carried(pack, @now)
      @riders.put(name, :carrying(hands))
    }
  }
}

pub fn World.intervene(edit self, at: Size, intervention: Intervention) {
  claim succeeds == (at < @cabinet.lockers.size)
  claim drops_no_exchange(old self, self)
  claim every other, before in old @cabinet.lockers {
    if other != at or intervention is not :repair {
      keeps_quarantine(before, @cabinet.lockers[other])
    }
  }

  claim every id: Int {
    if is_damaged(old self, id) and not is_damaged(self, id) {
      intervention is :repair and @cabinet.lockers.get(at)?.battery?.id == id
    }
  }

  // A rider who's sent on from an empty locker still has their battery.
  prove if @cabinet.lockers.get(at) is some(each)
      and each.battery is none
      and each.visit is some(visit) {
    @riders.get(visit.rider) is some(:carrying(_))
  }

  @reports.add(@now, @cabinet.intervene(at, intervention))
}

// ## Terms for the claims

// The rider is at no locker, or has yet to open the one that's giving their battery back.
spec fn is_free_to_swap(cabinet: Cabinet, name: Name) -> Bool {
  every each in cabinet.lockers {
    if each.visit is some(visit) and visit.rider == name {
      visit.step is :take_back and not visit.is_open
    }
  }
}

spec fn has_stocked(before: World, after: World, filled: [Size]) -> Bool {
  after.battery_count == before.battery_count + filled.size
    and (every nth in 1..filled.size { filled[nth - 1] < filled[nth] })
    and (every nth, at in filled {
      before.cabinet.lockers.get(at) is some(was)
        and after.cabinet.lockers.get(at) is some(now)
        and is_stocked(was, now, before.battery_count + 1 + nth)
    })
    and every at, was in before.cabinet.lockers {
      filled.has(at) or after.cabinet.lockers.get(at) == was
    }
}

// There are at most this many more batteries. Those that there were are just as they were, in the
// same places, and so are every door, every rider, the time and the reports.
pub spec fn only_adds(before: World, after: World, most: Int) -> Bool {
  before.battery_count <= after.battery_count <= before.battery_count + most
    and after.now == before.now
    and identical(after.riders, before.riders)
    and identical(after.reports, before.reports)
    and every at, was in before.cabinet.lockers {
      after.cabinet.lockers.get(at) is some(now)
        and (now == was
          or (now.battery is some(pack)
            and pack.id > before.battery_count
            and is_stocked(was, now, pack.id)))
    }
}

spec fn has_charged_for(before: World, after: World, seconds: Int) -> Bool {
  every at, was in before.cabinet.lockers {
    if is_safe_to_charge(was) and was.battery is some(pack) {
      after.cabinet.lockers.get(at) is some(now)
        and is_safe_to_charge(now)
        and now.battery is some(charged)
        and charged.capacity == pack.capacity
        and charged.charge == min(pack.charge + 1_000 * seconds, pack.capacity)
    }
  }
}

spec fn reports_quarantines(before: World, after: World) -> Bool {
  every at: Int {
    every id: Int {
      times_quarantined(after.reports.history, at, id)
        == times_quarantined(before.reports.history, at, id)
          + new_quarantines(before.cabinet, after.cabinet, at, id)
    }
  }
}

// Those who have left a locker are each reported once for abandoning it, and nobody else is.
spec fn reports_departures(before: World, after: World) -> Bool {
  every at: Int {
    every name: Name {
      new_abandonments(before, after, at, name)
        == departures(before.cabinet, after.cabinet, at, name)
    }
  }
}

spec fn reports_no_abandonment(before: World, after: World) -> Bool {
  every at: Int {
    every name: Name { new_abandonments(before, after, at, name) == 0 }
  }
}

spec fn new_abandonments(before: World, after: World, at: Int, name: Name) -> Int {
  times_abandoned(after.reports.history, at, name)
    - times_abandoned(before.reports.history, at, name)
}

// **Rerouting.** A fault never ends a swap or a trade while there's another locker for it, or
// without a report.
spec fn drops_no_exchange(before: World, after: World) -> Bool {
  history = after.reports.history
  reported = history[min(before.reports.history.size, history.size)..]
  every each in before.cabinet.lockers {
    if each.visit is some(visit) { goes_on_or_fails(visit, after.cabinet, reported) }
  }
}

pub spec fn is_damaged(world: World, id: Int) -> Bool {
  place = world.places.get(id) else return false
  match place {
    :locker(at) => world.cabinet.lockers.get(at)?.battery is some(pack) and pack.damage is not none
    :rider(name) => match world.riders.get(name) {
      some(:carrying(hands)) if hands.debt?.owed.battery is some(owed) and owed.id == id =>
        owed.damage is not none
      some(:carrying(hands)) => hands.in_use.battery.damage is not none
      else => false
    }
  }
}
