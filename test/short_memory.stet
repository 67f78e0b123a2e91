// Runs the built server on the real clock, with little memory and with just enough.
import net
import settings
import tasks
import ./client { Client, long_name, start_server, stop_server }

fn walk_away_from_full_cabinet(port: net.Port, megabytes: Int) {
  server = start_server(port, [], megabytes)
  var client = Client(port)
  riders = client.join_everyone()
  if riders == 0 { panic("nobody could join") }

  client.make_reports(250_000, riders, 7)
  _ = client.ask("reports 249000", "ok count=100")
  for number in 249_001..=249_100 { _ = client.read("report={number} ") }

  // Most of the minute is skipped, and the real clock ends it while nobody calls.
  name = long_name(0)
  _ = client.ask("trade {name} 1")
  _ = client.ask("advance 58")
  _ = tasks.sleep(3s)
  _ = client.ask("status {name}", "ok step=none ")
  _ = client.ask("reports 250000", "ok count=1")
  report = client.read("report=250001 ")
  if not report.ends_with(" kind=abandoned rider={name} locker=1 step=trade how=never_opened") {
    panic("the report was {report}")
  }

  stop_server(server)
}

fn keep_largest_sizes(port: net.Port) {
  server = start_server(port, [], 128)
  var client = Client(port)
  if client.join_everyone() != 100_000 { panic("some riders couldn't join") }
  client.make_reports(250_000, 100_000, 7)
  _ = client.ask("reports 0", "ok count=100")
  _ = client.read("report=150001 ")
  stop_server(server)
}

fn main() {
  port = settings.port("PORT") else panic("PORT isn't set")
  for megabytes in [32, 64] { walk_away_from_full_cabinet(port, megabytes) }
  keep_largest_sizes(port)
}
