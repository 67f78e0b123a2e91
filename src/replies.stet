// Words the replies. Each is "ok" and some key=value fields, or "ok count=N" and then N lines.
import ./battery { Battery }
import ./locker { Locker }
import ./world { World }

pub fn lockers(world: World) -> Text {
  all = world.cabinet.lockers
  listing(List.filled_by(all.size, at => "locker={at + 1} {locker_fields(all[at])}"))
}

fn listing(lines: [Text]) -> Text {
  var reply = "ok count={lines.size}"
  for line in lines { reply.add("\n{line}") }
  reply
}

fn locker_fields(locker: Locker) -> Text {
  inside = locker.battery else return "state=empty"
  "state=ready {battery_fields(inside)}"
}

fn battery_fields(pack: Battery) -> Text {
  "battery=B{pack.id} charge={pack.charge_percent()} range={pack.range_km()}"
    + " health={pack.health_percent()} temp={pack.celsius()}"
}
