// Carries out a request on the world. Nothing here waits.
import shared_state
import ./battery { Km, is_damaging }
import ./cabinet { is_exchanging }
import ./locker { Visit, visit_after }
import ./protocol { Action, Request }
import ./replies
import ./reports { Reports }
import ./rider { Name }
import ./world { World, is_damaged, only_adds }

// Returns the reply.
pub fn run(edit world: World, request: Request) -> Text {
  // **Refusals.** A request that's refused changes nothing.
  claim if fails { identical(world, old world) }

  // This leaves out the counters, which overflow at 2^56, and the library's tables and queue.
  claim never panics except [
    World.advance,
    World.join,
    World.restock,
    Reports.add,
    Reports.page_after,
    shared_state.Table.put,
    shared_state.Table.remove,
  ]

  // **Trips.** The trip on record is the one in the rider's latest accepted `swap` or `trade`.
  claim every name: Name {
    every km: Km {
      if succeeds and request is :act(asker, :swap(asked) | :trade(asked)) and asker == name {
        is_exchanging(world.cabinet, name, km) == (km == asked)
      } else if is_exchanging(world.cabinet, name, km) {
        is_exchanging(old world.cabinet, name, km)
      }
    }
  }

  // **Quarantine.** Only a repair of that locker ends it, and only `set` changes the charge.
  claim every at, before in old world.cabinet.lockers {
    if before.is_quarantined() and request != :intervene(at, :repair) {
      after = world.cabinet.lockers[at]
      after.is_quarantined()
        and after.battery?.id == before.battery?.id
        and (request is :set(id, _) and id == before.battery?.id
          or after.battery?.charge == before.battery?.charge)
    }
  }

  // A battery stays damaged, wherever it goes, until the locker that it's in is repaired.
  claim every id: Int {
    if is_damaged(old world, id) and not is_damaged(world, id) {
      request is :intervene(at, :repair) and world.cabinet.lockers.get(at)?.battery?.id == id
    }
  }

  // **Damage.** A healthy battery is damaged by a `set` that says so, and by nothing else.
  claim every id: Int {
    if not is_damaged(old world, id) {
      is_damaged(world, id)
        == (succeeds
          and request is :set(target, condition)
          and target == id
          and is_damaging(condition))
    }
  }

  // **Doors.** A battery only goes in or out through an open door, by the rider that it's open for,
  // unless the van brings it.
  claim every at, before in old world.cabinet.lockers {
    if world.cabinet.lockers[at].battery?.id != before.battery?.id and request is not :restock(_) {
      before.visit is some(visit)
        and visit.is_open
        and request is :act(name, :insert(locker) | :remove(locker))
        and name == visit.rider
        and locker == at
    }
  }

  // **Restocking.** The van is never refused, and only adds batteries, no more than were asked for.
  claim if request is :restock(count) { succeeds and only_adds(old world, world, count) }

  // **Debts.** A rider who owes a battery gets no other, and its locker waits until it's put in.
  claim every at, before in old world.cabinet.lockers {
    if before.awaits is some(awaited) {
      after = world.cabinet.lockers[at]
      if succeeds and request is :act(name, action) and name == awaited.rider {
        match action {
          :swap(_) | :trade(_) | :remove(_) => false
          :insert(_) => after.battery?.id == awaited.battery and after.held_for is none
          else => after.awaits == awaited
        }
      } else {
        after.awaits == awaited
      }
    }
  }

  // **Visits.** Nobody else's request ends a rider's visit or changes its time, unless it moves the
  // clock or breaks something in that locker. They only get more time there to take their own back.
  claim every at, before in old world.cabinet.lockers {
    if before.visit is some(visit) {
      after = world.cabinet.lockers[at].visit
      match request {
        :act(name, action) if name == visit.rider => is_own_doing(visit, action, after)
        :advance(seconds) => after == visit_after(before, seconds)
        :set(id, _) if before.battery?.id == id => after == visit or after is none
        :intervene(locker, :jam) if locker == at => after == visit or after is none
        else => after == visit
      }
    }
  }

  match request {
    :act(name, action) => {
      act(edit world, name, action)
      replies.status(world, name)
    }
    :status(name) => replies.status(world, name)
    :lockers => replies.lockers(world)
    :battery(id) => replies.battery(world, id)
    :reports(after) => replies.reports(world, after)
    :advance(seconds) => {
      world.advance(seconds)
      "ok time={world.now}"
    }
    :restock(count) => {
      filled = world.restock(count)
      replies.restocked(world, filled)
    }
    :set(id, condition) => {
      world.set_battery(id, condition)
      replies.battery(world, id)
    }
    :intervene(at, intervention) => {
      world.intervene(at, intervention)
      prove at < world.cabinet.lockers.size
      "ok {replies.locker_line(world, at)}"
    }
  }
}

spec fn is_own_doing(before: Visit, action: Action, after: Visit?) -> Bool {
  wants_replacement = action is :swap(_) and before.step is :take_back and not before.is_open
  visit = after else return action is :cancel | :close(_) or wants_replacement
  starts_take_back = visit.step is :take_back and action is :cancel | :close(_)
  visit.rider == before.rider and (visit.seconds_left == before.seconds_left or starts_take_back)
}

fn act(edit world: World, name: Name, action: Action) {
  claim if fails { identical(world, old world) } else { world.rider(name) succeeds }
  claim every at, before in old world.cabinet.lockers {
    if before.visit is some(visit) {
      after = world.cabinet.lockers[at].visit
      if name == visit.rider { is_own_doing(visit, action, after) } else { after == visit }
    }
  }

  match action {
    :join => world.join(name)
    :ride(km) => world.ride(name, km)
    :swap(km) => world.start_swap(name, km)
    :trade(km) => world.start_trade(name, km)
    :return_owed => world.start_return(name)
    :open(at) => world.open(name, at)
    :insert(at) => world.insert(name, at)
    :remove(at) => world.remove(name, at)
    :close(at) => world.close(name, at)
    :cancel => world.cancel(name)
  }
}
