// cabinet --listen HOST:PORT [--lockers N] [--batteries N] [--manual-clock]
//
// A simulated battery swap cabinet, for a fleet's app to test against. README.md has the protocol.
import cli
import net
import runtime
import tasks
import server/listener
import ./cabinet { LockerCount }
import ./live { Shared }
import ./room { Room, least_megabytes, megabyte, most_room, room_within }
import ./talk
import ./world { World }

// Simulates a cabinet that swaps couriers' scooter batteries.
data Options is cli.Cli {
  listen: net.Address,       // where clients connect
  lockers: LockerCount = 8,  // how many lockers there are
  batteries: Size?,          // how many start with a battery (three quarters by default)
  manual_clock: Bool,        // let time pass only by the advance command
}

// The exit code is 2 for a bad option, and 1 for any other failure.
fn main() {
  options = cli.read<Options>("cabinet")
  batteries = options.batteries else (options.lockers * 3 / 4)
  if batteries > options.lockers { fail cli.invalid("cabinet", "--batteries is over --lockers") }

  address = options.listen
  world = World(options.lockers, batteries, room_or_quit())
  with Shared = live.start(world, options.manual_clock) {
    has_listened = listener.serve(
      address.host,
      address.port,
      talk.options,
      port => Console.line("listening on {address.line_with_port(port)}"),
      connection => talk.handle_connection(edit connection),
      talk.send_goodbye,
      background: live.follow_clock,
    )
    if not has_listened { tasks.quit(1) }
  }
}

fn room_or_quit() -> Room {
  limit = runtime.read(:memory_limit) else return most_room
  room_within(limit) else {
    Log.line("cabinet needs at least {least_megabytes}M of memory, and has {limit / megabyte}M")
    tasks.quit(1)
  }
}
