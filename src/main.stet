// cabinet --listen HOST:PORT [--lockers N] [--batteries N] [--manual-clock]
//
// A simulated battery swap cabinet, for a fleet's app to test against. README.md has the protocol.
import cli
import net
import tasks
import server/listener
import ./cabinet { LockerCount }
import ./live { Shared }
import ./talk
import ./world { World }

// Simulates a cabinet that swaps couriers' scooter batteries.
data Options is cli.Cli {
  listen: net.Address,       // where clients connect
  lockers: LockerCount = 8,  // how many lockers there are
  batteries: Size?,          // how many start with a battery (three quarters by default)
  manual_clock: Bool,        // let time pass only by the advance command
}

// The exit code is 2 for a bad option, and 1 for any other failure.
fn main() {
  options = cli.read<Options>("cabinet")
  batteries = options.batteries else (options.lockers * 3 / 4)
  if batteries > options.lockers { fail cli.invalid("cabinet", "--batteries is over --lockers") }

  address = options.listen
  with Shared = live.start(World(options.lockers, batteries), options.manual_clock) {
    has_listened = listener.serve(
      address.host,
      address.port,
      talk.options,
      port => Console.line("listening on {address.line_with_port(port)}"),
      connection => talk.handle_connection(edit connection),
      talk.send_goodbye,
      background: live.follow_clock,
    )
    if not has_listened { tasks.quit(1) }
  }
}
