// cabinet --listen HOST:PORT [--lockers N] [--batteries N] [--manual-clock]
//
// A simulated battery swap cabinet, for a fleet's app to test against. README.md has the protocol.
import cli
import net
import shared_state
import tasks
import server/listener
import ./cabinet { LockerCount }
import ./talk
import ./world { Shared, World }

// Simulates a cabinet that swaps couriers' scooter batteries.
data Options is cli.Cli {
  listen: net.Address,       // where clients connect
  lockers: LockerCount = 8,  // how many lockers there are
  batteries: Size?,          // how many start with a battery (three quarters by default)
  manual_clock: Bool,        // let time pass only by the advance command
}

fn follow_real_time() {
  var next = Clock.monotonic() + 1s
  while tasks.sleep(next - Clock.monotonic()) is :woke {
    shared_state.change(Shared, (state, _) => state.advance(1))
    next += 1s
  }
}

// The exit code is 2 for a bad option, and 1 for any other failure.
fn main() {
  options = cli.read<Options>("cabinet")
  batteries = options.batteries else (options.lockers * 3 / 4)
  if batteries > options.lockers { fail cli.invalid("cabinet", "--batteries is over --lockers") }

  address = options.listen
  with Shared = world.share(World(options.lockers, batteries)) {
    has_listened = listener.serve(
      address.host,
      address.port,
      talk.options,
      port => Console.line("listening on {address.line_with_port(port)}"),
      connection => talk.handle_connection(edit connection),
      talk.send_goodbye,
      background: () => if not options.manual_clock { follow_real_time() },
    )
    if not has_listened { tasks.quit(1) }
  }
}
