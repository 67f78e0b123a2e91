// All that's simulated, which every connection shares. A change runs on a draft, so one that's
// refused leaves the world as it was.
import shared_state { SharedState }
import ./cabinet { Cabinet, LockerCount }

pub shared port Shared = SharedState<World>

pub type World { pub readonly cabinet: Cabinet }

pub fn World.new(lockers: LockerCount, batteries: Size) -> World {
  require batteries <= lockers

  World { cabinet: Cabinet(lockers, batteries) }
}

pub fn share(take world: World) -> SharedState<World> { shared_state.new(world) }
