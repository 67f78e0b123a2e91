// These tests run the real main on a simulated network and clock.
import server/scenarios { checkpoint, send_sigterm, wait, write_bytes }

with scenarios

fn with_server(flags: [Text], scenario: fn()) {
  var settings: List<Text> = ["--listen", "127.0.0.1:8090"]
  settings.extend(flags)
  scenarios.run(main, settings: settings, scenario)
}

// Sends a request on the named connection, which stays open, and returns the reply.
fn send(connection: Str, request: Str) -> Text {
  write_bytes(connection, "{request}\n", 1s).bytes().utf8_lossy().trim_end()
}

test "the flags set the cabinet's size" {
  with_server(["--lockers", "2", "--batteries", "1"], () => {
    expect send("app", "lockers").lines() == [
      "ok count=2",
      "locker=1 state=stock door=latched charger=off battery=B1 charge=100 range=80 health=100 temp=25",
      "locker=2 state=empty door=latched charger=off",
    ]
  })
}

test "time passes by itself, and advance adds to it" {
  with_server([], () => {
    wait(90.5s)
    expect send("app", "advance 10") == "ok time=100"
  })
}

test "a manual clock moves only by advance" {
  with_server(["--manual-clock"], () => {
    wait(90.5s)
    expect send("app", "advance 10") == "ok time=10"
  })
}

test "bad arguments keep the connection, and a line that isn't a command closes it" {
  with_server([], () => {
    expect send("app", "lockers 1") == "err bad_arguments"

    reply = write_bytes("app", "hello\nlockers\n", 1s)
    expect reply.bytes() == "err unknown_command\n"
    expect reply.is_closed()
  })
}

test "a line that's too long closes the connection" {
  with_server([], () => {
    reply = write_bytes("app", "lockers{" ".repeat(250)}\n", 1s)
    expect reply.bytes() == "err line_too_long\n"
    expect reply.is_closed()
  })
}

test "a shutdown doesn't wait for an idle client" {
  with_server([], () => {
    expect send("app", "lockers").starts_with("ok count=8\n")
    since = checkpoint()
    send_sigterm()
    expect since.exit_codes() == [0]
    expect checkpoint().at - since.at < 1000
  })
}
