// Carries out a request on the world. Nothing here waits.
import ./protocol { Request }
import ./replies
import ./world { World }

// Returns the reply. If it fails, discard the world.
pub fn run(edit world: World, request: Request) -> Text {
  match request {
    :lockers => replies.lockers(world)
  }
}
