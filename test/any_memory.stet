// Whatever its memory limit, the built server either refuses to start or answers everyone, with all
// the riders and reports that it will keep.
import exec
import net
import settings
import tasks
import ./client {
  Client, field, long_name, memory_limit, server_command, start_server, stop_server,
}

// Tables grow by doubling, so a cabinet is fullest for its limit at 45M, 61M, 94M and 109M.
const limits: List<Int> = [32, 45, 61, 94, 109, 128]
const crowd_size = 700

// Returns the limit that the server says it needs.
fn check_refusal(port: net.Port, megabytes: Int) -> Int {
  options = exec.Start { settings: [memory_limit(megabytes)] }
  ended = exec.run(server_command(port, []), options, timeout: 10s)
  message = ended.error.utf8_lossy()
  if ended.status is not :exited(1) { panic("at {megabytes}M it didn't exit with 1: {message}") }
  message.cut_text("needs at least ").1?.cut('M').0.to_int() else panic("it said {message}")
}

fn oldest_report(edit client: Client) -> Int {
  _ = client.ask("reports", "ok count=100")
  page = List.filled_by(100, _ => client.read("report="))
  field(page[0], "report").to_int() else panic("a report has a number")
}

// Makes reports until as many have been dropped as are kept, and returns how many it made.
fn overfill_reports(edit client: Client, riders: Size, locker: Int) -> Int {
  var made = 0
  loop {
    client.make_reports(5_000, riders, locker)
    made += 5_000
    dropped = oldest_report(edit client) - 1
    if made - dropped < 1_000 { panic("only {made - dropped} reports are kept") }
    if dropped >= made - dropped { return made }
  }
}

// Each caller asks for the longest reply at once, and gets all of it or is told that there's no
// room.
fn check_crowd(port: net.Port) {
  var crowd = List.filled_by(crowd_size, _ => Client(port)), served = 0
  for caller in crowd { caller.send("reports") }
  for edit caller in crowd {
    reply = caller.read("")
    if reply == "err server_full" { continue }
    if reply != "ok count=100" { panic("a caller got {reply}") }
    for _ in 0..100 { _ = caller.read("report=") }
    served += 1
  }

  if served < 100 { panic("only {served} callers were served") }
}

// The server takes a moment to find that the crowd has gone.
fn reconnect(port: net.Port) -> Client {
  for _ in 0..50 {
    _ = tasks.sleep(100ms)
    var client = Client(port)
    if client.ask("advance 0", "") != "err server_full" { return client }
  }

  panic("the server is still full")
}

fn check_when_full(port: net.Port, megabytes: Int) {
  server = start_server(port, ["--lockers", "100", "--batteries", "99"], megabytes)
  var client = Client(port)
  riders = client.join_everyone()
  made = overfill_reports(edit client, riders, 100)

  // Every rider is stored again, and then all the lockers' minutes run out together.
  client.ask_each(riders, "ok ", rider => ["ride {long_name(rider)} 1"])
  client.ask_each(99, "ok ", rider => {
    name = long_name(rider)
    ["trade {name} 1", "open {name} {rider + 1}", "remove {name} {rider + 1}"]
  })

  _ = client.ask("advance 60")
  _ = client.ask("restock 100", "ok count=1")
  _ = client.read("locker=100 ")

  check_crowd(port)
  client = reconnect(port)
  _ = client.ask("reports {made + 197}", "ok count=1")
  _ = client.read("report={made + 198} ")
  _ = client.ask("status {long_name(riders - 1)}", "ok step=none ")
  stop_server(server)
}

fn main() {
  port = settings.port("PORT") else panic("PORT isn't set")
  for megabytes in limits { check_when_full(port, megabytes) }

  // Stet's runtime takes no limit under 16M.
  needed = check_refusal(port, 16)
  if check_refusal(port, needed - 1) != needed { panic("it changed what it needs") }
  check_when_full(port, needed)
}
