// Carries out a request on the world. Nothing here waits.
import ./battery { Km }
import ./cabinet { is_swapping }
import ./protocol { Action, Request }
import ./replies
import ./rider { Name }
import ./world { World }

// Returns the reply.
pub fn run(edit world: World, request: Request) -> Text {
  // **Refusals.** A request that's refused changes nothing.
  claim if fails { identical(world, old world) }

  // **Trips.** The trip on record is the one in the rider's latest `swap` that was accepted.
  claim every name: Name {
    every km: Km {
      if succeeds and request is :act(asker, :swap(asked)) and asker == name {
        is_swapping(world.cabinet, name, km) == (km == asked)
      } else if is_swapping(world.cabinet, name, km) {
        is_swapping(old world.cabinet, name, km)
      }
    }
  }

  match request {
    :act(name, action) => {
      act(edit world, name, action)
      replies.status(world, name)
    }
    :status(name) => replies.status(world, name)
    :lockers => replies.lockers(world)
    :battery(id) => replies.battery(world, id)
    :reports(after) => replies.reports(world, after)
    :advance(seconds) => {
      world.advance(seconds)
      "ok time={world.now}"
    }
    :set(id, condition) => {
      world.set_battery(id, condition)
      replies.battery(world, id)
    }
    :tamper(at, tampering) => {
      world.tamper(at, tampering)
      "ok {replies.locker_line(world, at)}"
    }
  }
}

fn act(edit world: World, name: Name, action: Action) {
  match action {
    :join => world.join(name)
    :ride(km) => world.ride(name, km)
    :swap(km) => world.start_swap(name, km)
    :open(at) => world.open(name, at)
    :insert(at) => world.insert(name, at)
    :remove(at) => world.remove(name, at)
    :close(at) => world.close(name, at)
    :cancel => world.cancel(name)
  }
}
