// Words the replies. Each is "ok" and some key=value fields, or "ok count=N" and then N lines.
import ./battery { Battery, BatteryId }
import ./locker { Locker }
import ./rider { Name }
import ./world { World }

pub fn status(world: World, name: Name) -> Text { "ok {battery_fields(world.rider(name).battery)}" }

pub fn battery(world: World, id: BatteryId) -> Text {
  place: Text = match world.place_of(id) {
    :locker(at) => "locker={at + 1}"
    :rider(name) => "rider={name}"
  }

  "ok {place} {battery_fields(world.battery(id))}"
}

pub fn lockers(world: World) -> Text {
  all = world.cabinet.lockers
  listing(List.filled_by(all.size, at => "locker={at + 1} {locker_fields(all[at])}"))
}

fn listing(lines: [Text]) -> Text {
  var reply = "ok count={lines.size}"
  for line in lines { reply.add("\n{line}") }
  reply
}

fn locker_fields(locker: Locker) -> Text {
  inside = locker.battery else return "state=empty"
  "state=ready {battery_fields(inside)}"
}

fn battery_fields(pack: Battery) -> Text {
  "battery=B{pack.id} charge={pack.charge_percent()} range={pack.range_km()}"
    + " health={pack.health_percent()} temp={pack.celsius()}"
}
