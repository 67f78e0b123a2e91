// What a rider can always do, step by step. Only tests call these, since they're here to be proved.
part of world

// **Swapping.** If there's a fit battery, and a place for the rider's own, a rider who owes
// nothing and follows the cabinet's directions leaves with a fit one from stock.
pub fn can_swap(take world: World, name: Name, km: Km) -> Bool {
  require world.riders.has(name) and world.debt_of(name) is none
  require world.cabinet.lockers.all(
    each => not each.is_visited_by(name) or each.is_unopened_take_back(name)
  )
  require world.cabinet.lockers.any(each => each.can_offer(km))
  require world.cabinet.lockers.any(each => each.is_vacant() or each.held_for == name)
  claim succeeds and result

  prove is_free_to_swap(world.cabinet, name)
  world.start_swap(name, km)
  if world.rider(name) is :carrying(_) {
    deposit(edit world, name, km, world.cabinet.visited_by(name) else return false)
  }

  full = world.cabinet.visited_by(name) else return false
  offered = world.cabinet.lockers[full]

  // The door that they're sent to offers a replacement, so what's behind it is fit.
  prove offered.visit == Visit { rider: name, step: :collect(km) }
  prove offered.battery is some(pack) and pack.is_fit_for(km) and offered.held_for is none
  collect(edit world, name, km, full)
  world.rider(name) is :carrying(hands)
    and offered.battery == hands.in_use.battery
    and offered.held_for is none
    and hands.in_use.battery.is_fit_for(km)
    and world.cabinet.visited_by(name) is none
}

fn deposit(edit world: World, name: Name, km: Km, at: Size) {
  proved require world.riders.get(name) is some(:carrying(_))
  proved require world.cabinet.lockers.get(at)?.visit == Visit { rider: name, step: :deposit(km) }
  proved require world.cabinet.lockers.any(each => each.can_offer(km))
  claim succeeds
  claim world.riders.get(name) is some(:deposited(_))
  claim any each in world.cabinet.lockers {
    each.visit == Visit { rider: name, step: :collect(km) }
  }

  // Nothing stands in the way of the deposit.
  prove world.cabinet.lockers[at].battery is none
  world.open(name, at)
  prove world.riders.get(name) is some(:carrying(hands)) and hands.debt is none
  world.insert(name, at)
  prove world.riders.get(name) is some(:deposited(_))
  prove world.cabinet.lockers[at].visit == Visit { rider: name, step: :deposit(km), is_open: true }
  world.close(name, at)
}

fn collect(edit world: World, name: Name, km: Km, at: Size) {
  proved require world.riders.get(name) is some(:deposited(_))
  proved require world.cabinet.lockers.get(at)?.visit == Visit { rider: name, step: :collect(km) }
  claim succeeds and world.cabinet.visited_by(name) is none
  claim world.riders.get(name) is some(:carrying(hands))
    and (old world.cabinet.lockers)[at].battery == hands.in_use.battery

  world.open(name, at)
  world.remove(name, at)

  // Only this door is left, and closing it sends them nowhere else.
  prove world.cabinet.lockers[at].visit == Visit { rider: name, step: :close, is_open: true }
  world.close(name, at)
}

// **Taking back.** Whatever state the cabinet is in, these three steps give a rider the healthy
// battery that's held for them.
pub fn can_take_back(take world: World, name: Name, at: Size) -> Bool {
  require at < world.cabinet.lockers.size
  require world.cabinet.lockers[at].held_for == name
  require world.cabinet.lockers[at].battery is some(pack) and pack.damage is none
  claim succeeds and result
  claim never panics

  deposited = world.cabinet.lockers[at].battery?.id
  ask_for_own(edit world, name, at)
  world.open(name, at)
  world.remove(name, at)
  world.rider(name) is :carrying(hands) and hands.in_use.battery.id == deposited
}

// The cancel has nothing to report, so it can't overflow the reports.
fn ask_for_own(edit world: World, name: Name, at: Size) {
  require at < world.cabinet.lockers.size
  require world.cabinet.lockers[at].held_for == name
  require world.cabinet.lockers[at].battery is some(pack) and pack.damage is none
  claim never panics

  world.cancel(name)
}

// **Trading.** If there's a fit battery, a rider who has their own gets one from stock, even with
// no locker empty. They then owe their own to that locker, and `can_return` does the rest.
pub fn can_trade(take world: World, name: Name, km: Km) -> Bool {
  require world.riders.get(name) is some(:carrying(hands)) and hands.debt is none
  require world.cabinet.visited_by(name) is none
  require world.cabinet.lockers.any(each => each.can_offer(km))
  claim succeeds and result

  own = world.hands_of(name).in_use
  world.start_trade(name, km)
  at = world.cabinet.visited_by(name) else return false
  offered = world.cabinet.lockers[at]

  // The door that they're sent to offers a trade, so what's behind it is fit.
  prove offered.visit == Visit { rider: name, step: :trade(km) }
  world.open(name, at)
  prove world.cabinet.lockers[at].visit == Visit { rider: name, step: :trade(km), is_open: true }
  prove world.cabinet.visited_by(name) == at
  world.remove(name, at)
  world.rider(name) is :carrying(hands)
    and offered.battery == hands.in_use.battery
    and offered.held_for is none
    and hands.in_use.battery.is_fit_for(km)
    and hands.debt == Debt { owed: own, locker: at }
}

// **Returning.** Whatever state the cabinet is in, a rider who owes a battery can put it in the
// locker that awaits it, and keep the other.
pub fn can_return(take world: World, name: Name, debt: Debt) -> Bool {
  require world.debt_of(name) == debt
  claim succeeds and result

  at = debt.locker
  kept = world.hands_of(name).in_use
  if world.cabinet.visited_by(name) is none { world.start_return(name) }

  // If they were at a locker already, it can only have been this one.
  prove world.cabinet.lockers[at].visit is some(visit)
    and visit.rider == name
    and visit.step is :return_owed
  if world.cabinet.lockers[at].visit?.is_open == false { world.open(name, at) }
  prove world.cabinet.lockers[at].visit is some(visit)
    and visit.rider == name
    and visit.step is :return_owed
    and visit.is_open
  world.insert(name, at)
  world.rider(name) == :carrying(Hands { in_use: kept })
    and world.cabinet.lockers[at].battery?.id == debt.owed.battery.id
}
