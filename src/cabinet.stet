// The cabinet's controller, which decides what locker each rider is sent to next.
import ./battery { Battery, BatteryId, Condition, Km }
import ./locker {
  Locker, Step, Intervention, Visit, given_back, has_same_custody, is_for_trip, is_safe_to_charge,
  is_unfinished, visit_after, keeps_quarantine,
}
import ./refusal { Refusal }
import ./reports { Abandonment, How, Incident, times_abandoned, times_quarantined }
import ./rider { Name }

pub type LockerCount = Int where 2 <= it <= 100

pub type Cabinet { pub readonly lockers: List<Locker> }
  claim every method { @lockers.size == (old @lockers).size }
  // **One locker.** A rider is at one locker at most, and one at most holds a battery for them.
  claim every a in 0..@lockers.size {
    every b in 0..@lockers.size {
      if @lockers[a].visit is some(visit) and @lockers[b].is_visited_by(visit.rider) { a == b }
    }
  }
  claim every a in 0..@lockers.size {
    every b in 0..@lockers.size {
      if @lockers[a].held_for is some(name) and @lockers[b].held_for == name { a == b }
    }
  }
  // A rider who owes a battery has nothing to do with any locker but the one that awaits it.
  claim every a in 0..@lockers.size {
    every b in 0..@lockers.size {
      if @lockers[a].awaits is some(awaited) and a != b {
        not @lockers[b].is_visited_by(awaited.rider)
          and @lockers[b].held_for != awaited.rider
          and @lockers[b].awaits?.rider != awaited.rider
      }
    }
  }
  // Nothing is held for a rider who's trading, or who has only the door left to close.
  claim every a in 0..@lockers.size {
    every b in 0..@lockers.size {
      if @lockers[a].visit is some(visit) and visit.step is :trade(_) | :close {
        @lockers[b].held_for != visit.rider
      }
    }
  }
  // Only a rider's hands move a battery, or end a hold or a debt. The van only adds one.
  claim every method except [insert, remove, remove_in_trade, stock] {
    every at in 0..@lockers.size { has_same_custody((old @lockers)[at], @lockers[at]) }
  }
  claim every method except [set_battery, intervene] {
    every at, before in old @lockers { keeps_quarantine(before, @lockers[at]) }
  }
  // A swap or a trade keeps its rider and its trip from one locker to the next.
  claim every method except [start_swap, start_trade, offer_or_give_back, reroute] {
    every name: Name {
      every km: Km {
        if is_exchanging(self, name, km) { is_exchanging(old self, name, km) }
      }
    }
  }
  // Only a new swap, a return or a jam sends a rider to an empty locker.
  claim every method except [
    start_swap,
    start_return,
    remove,
    remove_in_trade,
    reroute,
    intervene,
  ] {
    every at, now in @lockers {
      if now.visit is some(visit) and now.battery is none {
        (old @lockers)[at].is_visited_by(visit.rider)
      }
    }
  }
  // **Choice.** Each new offer is of the least charged battery that fits.
  claim every method { makes_best_offers(old self, self) }
  // **Deposits.** Each new one is at the best of the vacant lockers.
  claim every method { places_deposits_well(old self, self) }

// The first lockers hold full batteries, which are numbered from 1.
pub fn Cabinet.new(lockers: LockerCount, batteries: Size) -> Cabinet {
  Cabinet {
    lockers: List.filled_by(
      lockers,
      at => Locker(if at < batteries { Battery(at + 1) } else { none }),
    ),
  }
}

// ## Finding lockers

pub fn Cabinet.visited_by(self, name: Name) -> Size? {
  @lockers.find_where(each => each.is_visited_by(name))
}

fn Cabinet.holding_for(self, name: Name) -> Size? {
  @lockers.find_where(each => each.held_for == name)
}

fn Cabinet.awaiting(self, name: Name) -> Size? {
  @lockers.find_where(each => each.awaits is some(awaited) and awaited.rider == name)
}

// Picks the locker for a deposit, which only has a broken charger if every vacant one has.
fn Cabinet.vacancy(self) -> Size? {
  @lockers.find_where(each => each.is_vacant() and not each.is_charger_broken)
    else @lockers.find_where(each => each.is_vacant())
}

// Picks the least charged battery that's fit for the trip, which saves the rest for longer ones.
fn Cabinet.replacement(self, km: Km) -> Size? {
  claim (result is none) == @lockers.all(each => not each.can_offer(km))
  claim if result is some(chosen) {
    chosen < @lockers.size and @lockers[chosen].can_offer(km) and is_best_for(self, chosen, km)
  }

  var best: Size? = none, least_charge = 0
  for at, each in @lockers {
    invariant if best is some(chosen) {
      chosen < at and @lockers[chosen].battery?.charge == least_charge
    }

    if each.can_offer(km)
        and each.battery is some(pack)
        and (best is none or pack.charge < least_charge) {
      best = at
      least_charge = pack.charge
    }
  }

  best
}

fn Cabinet.check_exists(self, at: Size) {
  if at >= @lockers.size { fail Refusal.no_such_locker }
}

// ## A swap or a trade

fn Cabinet.check_may_start(self, name: Name) {
  if @visited_by(name) is not none { fail Refusal.in_progress }
  if @awaiting(name) is not none { fail Refusal.owes_battery }
}

// A swap starts in one of three ways, and the claims and the code take them in the same order.
pub fn Cabinet.start_swap(edit self, name: Name, km: Km) {
  // **Second thoughts.** Only a rider who was about to take their battery back has a visit ended.
  claim every at, before in old @lockers {
    if before.visit is not none {
      @lockers[at].visit
        == if succeeds and before.is_unopened_take_back(name) { none } else { before.visit }
    }
  }

  // **Resuming.** Any rider whose battery is held, that one included, goes straight to collect.
  claim if succeeds and (old self).holding_for(name) is not none {
    any each in @lockers { each.visit == Visit { rider: name, step: :collect(km) } }
  }

  // **A new swap.** The rider goes to deposit, and no replacement is reserved for them yet.
  claim if succeeds and (old self).holding_for(name) is none {
    any each in @lockers { each.visit == Visit { rider: name, step: :deposit(km) } }
  }

  claim if (old self).holding_for(name) is none {
    every at, before in old @lockers {
      if not before.is_vacant() { @lockers[at] == before }
    }
  }

  if @lockers.find_where(each => each.is_unopened_take_back(name)) is some(own) {
    // This needs no `check_may_start`. The rider's only visit is the one that ends here, and
    // nobody owes a battery while another is held for them.
    prove @visited_by(name) == own and @awaiting(name) is none
    replacement = @replacement(km) else fail Refusal.no_replacement
    @lockers[own].latch_again(name)
    return @lockers[replacement].offer(name, km)
  }

  @check_may_start(name)
  replacement = @replacement(km) else fail Refusal.no_replacement
  if @holding_for(name) is not none { return @lockers[replacement].offer(name, km) }

  vacancy = @vacancy() else fail Refusal.no_empty_locker
  @lockers[vacancy].await_deposit(name, km)
}

// A trade needs no empty locker, since the rider's battery goes where the replacement was.
pub fn Cabinet.start_trade(edit self, name: Name, km: Km) {
  claim if succeeds { is_offering_trade(self, name, km) }
  claim keeps_other_visits(old self, self, none)

  @check_may_start(name)
  if @holding_for(name) is not none { fail Refusal.hands_empty }
  replacement = @replacement(km) else fail Refusal.no_replacement
  @lockers[replacement].offer_trade(name, km)
}

pub fn Cabinet.start_return(edit self, name: Name) {
  claim keeps_other_visits(old self, self, none)

  if @visited_by(name) is not none { fail Refusal.in_progress }
  at = @awaiting(name) else fail Refusal.nothing_owed
  @lockers[at].start_return(name)
}

pub fn Cabinet.open(edit self, name: Name, at: Size) {
  @check_exists(at)
  @lockers[at].open(name)
}

pub fn Cabinet.insert(edit self, name: Name, at: Size, pack: Battery) {
  proved require every each in @lockers { each.held_for != name }

  @check_exists(at)
  @lockers[at].insert(name, pack)
}

// The rider's own battery is held in `deposited_at`. If they take another, it becomes stock.
pub fn Cabinet.remove(edit self, name: Name, at: Size, deposited_at: Size) -> Battery {
  proved require @lockers.get(deposited_at)?.held_for == name
  proved require every each in @lockers {
    if each.is_visited_by(name) { each.battery is not none }
  }

  claim never panics

  @check_exists(at)
  pack = @lockers[at].remove(name)
  @lockers[deposited_at].end_hold()
  pack
}

// Only a trade lets a rider take a battery while they have one, which they then owe.
pub fn Cabinet.remove_in_trade(edit self, name: Name, at: Size, owed: BatteryId) -> Battery {
  visited = @visited_by(name) else fail Refusal.hands_full
  if @lockers[visited].visit?.step is not some(:trade(_)) { fail Refusal.hands_full }
  @check_exists(at)
  @lockers[at].remove_in_trade(name, owed)
}

pub fn Cabinet.close(edit self, name: Name, at: Size) -> List<Incident> {
  claim if succeeds { reports_quarantines(old self, self, result) }
  claim if succeeds {
    if is_unfinished((old @lockers)[at]) {
      reports_departures(old self, self, result)
    } else {
      reports_no_abandonment(result)
    }
  }

  claim keeps_other_visits(old self, self, at)
  claim if succeeds and @lockers[at].visit is some(visit) {
    visit.rider == name and visit.step is :take_back
  }

  claim if succeeds
      and (old @lockers)[at].visit?.step is some(:deposit(km))
      and (old @lockers)[at].battery is not none {
    goes_on_or_fails(Visit { rider: name, step: :collect(km) }, self, result)
  }

  // A rider who has handed their battery in is offered a replacement, if there is one.
  claim if succeeds
      and (old @lockers)[at].visit?.step is some(:deposit(km))
      and (old @lockers)[at].battery is not none
      and (old @lockers).any(each => each.can_offer(km)) {
    any each in @lockers { each.visit == Visit { rider: name, step: :collect(km) } }
  }

  @check_exists(at)
  visit = @lockers[at].close(name)
  match visit.step {
    :deposit(km) if @lockers[at].battery is not none =>
      @end_of_visit_reports(at, abandonment: none) + @offer_or_give_back(name, km)
    :deposit(_) | :collect(_) | :take_back | :trade(_) | :return_owed =>
      @end_of_visit_reports(at, @abandonment(at, visit, :closed_early))
    :close => @end_of_visit_reports(at, abandonment: none)
  }
}

// ## Restocking

pub fn Cabinet.stock(edit self, at: Size, pack: Battery) {
  proved require at < @lockers.size and @lockers[at].is_vacant()

  @lockers[at].stock(pack)
}

// ## Recovering

// Ends whatever the rider was doing, and lets them take back the battery that they handed in.
pub fn Cabinet.cancel(edit self, name: Name) -> List<Incident> {
  claim reports_quarantines(old self, self, result)
  claim reports_no_abandonment(result)
  claim every at, before in old @lockers { @lockers[at] == given_back(before, name) }
  claim result.is_empty() or any each in old @lockers {
    each.is_visited_by(name) and (each.battery?.damage is not none or each.awaits is not none)
  }

  visited = @visited_by(name)
  @give_back(name)
  if visited is some(at) { @end_of_visit_reports(at, abandonment: none) } else { [] }
}

fn Cabinet.give_back(edit self, name: Name) {
  claim is_giving_back(self, name)

  for at in 0..@lockers.size {
    invariant every other, before in old @lockers {
      @lockers[other] == if other < at { given_back(before, name) } else { before }
    }

    @lockers[at].give_back(name)
  }
}

fn Cabinet.offer_or_give_back(edit self, name: Name, km: Km) -> List<Incident> {
  proved require @visited_by(name) is none and @awaiting(name) is none
  claim reports_quarantines(old self, self, result)
  claim reports_no_abandonment(result)
  claim keeps_other_visits(old self, self, none)
  claim goes_on_or_fails(Visit { rider: name, step: :collect(km) }, self, result)

  replacement = @replacement(km) else {
    @give_back(name)
    return [:failed(name)]
  }

  @lockers[replacement].offer(name, km)
  []
}

// Lets one second pass, and reports the visits whose time is up.
pub fn Cabinet.tick(edit self) -> List<Incident> {
  claim reports_quarantines(old self, self, result)
  claim reports_departures(old self, self, result)
  claim every at, before in old @lockers { @lockers[at].visit == visit_after(before, 1) }

  claim every at, before in old @lockers {
    if is_safe_to_charge(before) { is_safe_to_charge(@lockers[at]) }
  }

  // **Charging.** A battery gains 1 kW until it's full if that's safe, and otherwise nothing.
  claim every at, before in old @lockers {
    if before.battery is some(pack) {
      gain = if is_safe_to_charge(before) { min(1_000, pack.capacity - pack.charge) } else { 0 }
      @lockers[at].battery is some(charged) and charged.charge == pack.charge + gain
    }
  }

  var incidents = List<Incident>()
  for at in 0..@lockers.size {
    invariant every other: Int {
      every id: Int {
        times_quarantined(incidents, other, id) == new_quarantines(old self, self, other, id)
      }
    }

    invariant reports_departures(old self, self, incidents)
    invariant every other in at..@lockers.size { @lockers[other] == (old @lockers)[other] }

    visit = @lockers[at].tick() else continue
    how: How = if visit.is_open { :left_open } else { :never_opened }
    incidents += @end_of_visit_reports(at, @abandonment(at, visit, how))
  }

  incidents
}

pub fn Cabinet.set_battery(edit self, at: Size, condition: Condition) -> List<Incident> {
  proved require @lockers.get(at)?.battery is not none
  claim never panics
  claim reports_quarantines(old self, self, result)
  claim reports_no_abandonment(result)
  claim keeps_other_visits(old self, self, at)
  claim if (old @lockers)[at].visit is some(visit) { (@lockers[at].visit else visit) == visit }
  claim if (old @lockers)[at].visit is some(visit) { goes_on_or_fails(visit, self, result) }

  was_quarantined = @lockers[at].is_quarantined()
  ended = @lockers[at].set_battery(condition)
  var incidents: List<Incident> = if was_quarantined { [] } else { @quarantine_report(at) }
  if ended is some(visit) { incidents += @reroute(visit) }
  incidents
}

pub fn Cabinet.intervene(edit self, at: Size, intervention: Intervention) -> List<Incident> {
  claim if succeeds {
    reports_quarantines(old self, self, result) and reports_no_abandonment(result)
  }

  claim keeps_other_visits(old self, self, if intervention is :jam { at } else { none })
  claim if (old @lockers).get(at)?.visit is some(visit) { (@lockers[at].visit else visit) == visit }
  claim if succeeds and (old @lockers)[at].visit is some(visit) {
    goes_on_or_fails(visit, self, result)
  }

  claim succeeds == (at < @lockers.size)

  // Only a rider who was at an empty locker is sent to another.
  claim every other, now in @lockers {
    if now.visit is some(visit) and now.battery is none and (old @lockers)[other].visit != visit {
      succeeds and (old @lockers)[at].is_visited_by(visit.rider) and @lockers[at].battery is none
    }
  }

  @check_exists(at)
  ended = @lockers[at].intervene(intervention) else return []

  // Only a jam ends a visit, so the rider can't be sent back here.
  prove @lockers[at].is_jammed and @lockers[at].held_for is none and @lockers[at].visit is none
  @reroute(ended)
}

// Sends a rider elsewhere, when a fault has ended their visit.
fn Cabinet.reroute(edit self, visit: Visit) -> List<Incident> {
  proved require @visited_by(visit.rider) is none and @awaiting(visit.rider) is none
  proved require if visit.step is :trade(_) { @holding_for(visit.rider) is none }
  claim reports_quarantines(old self, self, result)
  claim reports_no_abandonment(result)
  claim keeps_other_visits(old self, self, none)
  claim goes_on_or_fails(visit, self, result)

  // They're only sent to a locker that can serve them, so never back to the one at fault.
  claim every at, before in old @lockers {
    @lockers[at].visit == before.visit
      or before.is_vacant()
      or before.held_for == visit.rider
      or (visit.step is :collect(km) | :trade(km) and before.can_offer(km))
  }

  claim every at, now in @lockers {
    if now.visit is some(next) and now.battery is none and (old @lockers)[at].visit != next {
      next.rider == visit.rider and visit.step is :deposit(_)
    }
  }

  match visit.step {
    :deposit(km) => {
      vacancy = @vacancy() else return [:failed(visit.rider)]
      @lockers[vacancy].await_deposit(visit.rider, km)
      []
    }
    :collect(km) => @offer_or_give_back(visit.rider, km)
    :trade(km) => {
      replacement = @replacement(km) else return [:failed(visit.rider)]
      @lockers[replacement].offer_trade(visit.rider, km)
      []
    }
    :take_back | :return_owed | :close => []
  }
}

// ## Reporting

// What to report when a `close`, a `cancel` or the clock has ended the visit at this locker. The
// order is a rule: first a damaged battery that the door has locked in, then the abandonment, and
// last a battery that the rider left with and still owes.
fn Cabinet.end_of_visit_reports(self, at: Size, abandonment: Abandonment?) -> List<Incident> {
  proved require at < @lockers.size
  claim never panics

  var incidents = @quarantine_report(at)
  if abandonment is some(left) { incidents.push(:abandoned(left)) }
  if @lockers[at].awaits is some(awaited) {
    incidents.push(:unreturned(awaited.rider, at, awaited.battery))
  }

  incidents
}

// A quarantine is reported once, so this is only for a locker that wasn't in one a moment ago.
fn Cabinet.quarantine_report(self, at: Size) -> List<Incident> {
  if @lockers[at].is_quarantined()
      and @lockers[at].battery is some(pack)
      and pack.damage is some(damage) {
    return [:quarantined(at, pack.id, damage)]
  }

  []
}

fn Cabinet.abandonment(self, at: Size, visit: Visit, how: How) -> Abandonment {
  Visit { rider, step, .. } = visit
  Abandonment { rider, locker: at, step, how, held: @holding_for(rider) }
}

// ## Terms for the claims

// No other battery that could be offered has less charge, or the same in a lower locker.
spec fn is_best_for(cabinet: Cabinet, chosen: Int, km: Km) -> Bool {
  cabinet.lockers.get(chosen)?.battery is some(picked) and every at, other in cabinet.lockers {
    if other.can_offer(km) and other.battery is some(pack) {
      picked.charge < pack.charge or (picked.charge == pack.charge and chosen <= at)
    }
  }
}

// Any locker that has just been unlatched to offer its battery was the best choice.
pub spec fn makes_best_offers(before: Cabinet, after: Cabinet) -> Bool {
  every at, each in after.lockers {
    if each.visit?.step is some(:collect(km) | :trade(km))
        and before.lockers.get(at)?.visit is none {
      is_best_for(after, at, km)
    }
  }
}

// A rider who has just been sent to deposit wasn't sent to a broken charger while a vacant locker
// has a working one. Of the lockers whose chargers are alike, they were sent to the lowest.
pub spec fn places_deposits_well(before: Cabinet, after: Cabinet) -> Bool {
  every at, chosen in after.lockers {
    if chosen.visit is some(visit)
        and visit.step is :deposit(_)
        and before.lockers.get(at)?.visit?.rider != visit.rider {
      every other, spare in after.lockers {
        if spare.is_vacant() {
          if chosen.is_charger_broken == spare.is_charger_broken {
            at < other
          } else {
            spare.is_charger_broken
          }
        }
      }
    }
  }
}

// One if this battery has just been quarantined in this locker, and otherwise none.
pub spec fn new_quarantines(before: Cabinet, after: Cabinet, at: Int, id: Int) -> Int {
  was = before.lockers.get(at) else return 0
  now = after.lockers.get(at) else return 0
  if now.is_quarantined() and not was.is_quarantined() and now.battery?.id == id { 1 } else { 0 }
}

spec fn reports_quarantines(before: Cabinet, after: Cabinet, incidents: [Incident]) -> Bool {
  every at: Int {
    every id: Int {
      times_quarantined(incidents, at, id) == new_quarantines(before, after, at, id)
    }
  }
}

// A swap or a trade goes on at some locker, or else there's none to go to and it's reported as
// failed. A rider who has handed in a healthy battery is then sent to take it back.
pub spec fn goes_on_or_fails(visit: Visit, after: Cabinet, incidents: [Incident]) -> Bool {
  has_failed = incidents.last() == :failed(visit.rider)
  match visit.step {
    :deposit(km) => is_exchanging(after, visit.rider, km)
      or (has_failed and after.lockers.all(each => not each.is_vacant()))
    :collect(km) => is_exchanging(after, visit.rider, km)
      or (has_failed
        and after.lockers.all(each => not each.can_offer(km))
        and is_giving_back(after, visit.rider))
    :trade(km) => (any each in after.lockers { each.visit == visit })
      or is_offering_trade(after, visit.rider, km)
      or (has_failed and after.lockers.all(each => not each.can_offer(km)))
    :take_back | :return_owed | :close => true
  }
}

// Some door has just been unlatched for this rider to trade at.
pub spec fn is_offering_trade(cabinet: Cabinet, name: Name, km: Km) -> Bool {
  any each in cabinet.lockers { each.visit == Visit { rider: name, step: :trade(km) } }
}

// If the cabinet holds a healthy battery for this rider, its door has just been unlatched for them.
spec fn is_giving_back(cabinet: Cabinet, name: Name) -> Bool {
  every each in cabinet.lockers {
    if each.held_for == name and each.battery is some(pack) and pack.damage is none {
      each.visit == Visit { rider: name, step: :take_back }
    }
  }
}

// Every visit is as it was, unless it's at this locker.
pub spec fn keeps_other_visits(before: Cabinet, after: Cabinet, at: Int?) -> Bool {
  every other, was in before.lockers {
    if was.visit is some(visit) and at != other { after.lockers.get(other)?.visit == visit }
  }
}

// One if this rider was at this locker and no longer is, and otherwise none.
pub spec fn departures(before: Cabinet, after: Cabinet, at: Int, name: Name) -> Int {
  was = before.lockers.get(at) else return 0
  now = after.lockers.get(at) else return 0
  if was.is_visited_by(name) and not now.is_visited_by(name) { 1 } else { 0 }
}

// Those who have left a locker are each reported once for abandoning it, and nobody else is.
spec fn reports_departures(before: Cabinet, after: Cabinet, incidents: [Incident]) -> Bool {
  every at: Int {
    every name: Name {
      times_abandoned(incidents, at, name) == departures(before, after, at, name)
    }
  }
}

spec fn reports_no_abandonment(incidents: [Incident]) -> Bool {
  every at: Int {
    every name: Name { times_abandoned(incidents, at, name) == 0 }
  }
}

// Whether this rider is waiting to deposit, collect or trade a battery, for a trip of this length.
pub spec fn is_exchanging(cabinet: Cabinet, name: Name, km: Km) -> Bool {
  any each in cabinet.lockers { is_for_trip(each, name, km) }
}
