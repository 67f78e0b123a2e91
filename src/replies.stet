// Words the replies. Each is "ok" and some key=value fields, or "ok count=N" and then N lines.
import ./battery { Battery, BatteryId }
import ./locker { Locker, Step }
import ./reports { Incident }
import ./rider { Hands, Name }
import ./world { World }

// What the rider should do next, where their battery is, and any that they owe.
pub fn status(world: World, name: Name) -> Text {
  belongings: Text = match world.rider(name) {
    :carrying(hands) => hands_fields(hands, world.now)
    :deposited(at) if world.cabinet.lockers[at].is_quarantined() => "quarantined={at + 1}"
    :deposited(at) => "held={at + 1}"
  }

  "ok {visit_fields(world, name)} {belongings}"
}

pub fn battery(world: World, id: BatteryId) -> Text {
  place: Text = match world.place_of(id) {
    :locker(at) => "locker={at + 1}"
    :rider(name) => "rider={name}"
  }

  "ok {place} {battery_fields(world.battery(id))}"
}

pub fn lockers(world: World) -> Text {
  listing(List.filled_by(world.cabinet.lockers.size, at => locker_line(world, at)))
}

pub fn restocked(world: World, filled: [Size]) -> Text {
  proved require every at in filled { at < world.cabinet.lockers.size }
  claim never panics

  listing(filled.map(at => locker_line(world, at)))
}

pub fn locker_line(world: World, at: Size) -> Text {
  "locker={at + 1} {locker_fields(world.cabinet.lockers[at])}"
}

pub fn reports(world: World, after: Size) -> Text {
  page = world.reports.page_after(after)
  listing(
    page.map(each => "report={each.number} time={each.time} {incident_fields(each.incident)}")
  )
}

fn listing(lines: [Text]) -> Text {
  var reply = "ok count={lines.size}"
  for line in lines { reply.add("\n{line}") }
  reply
}

fn visit_fields(world: World, name: Name) -> Text {
  at = world.cabinet.visited_by(name) else return "step=none"
  visited = world.cabinet.lockers[at]
  visit = visited.visit else panic("that locker has a visit")
  "step={step_name(visit.step)} locker={at + 1} door={door_name(visited)}"
    + " seconds={visit.seconds_left}"
}

fn hands_fields(hands: Hands, now: Size) -> Text {
  proved require hands.in_use.as_of <= now

  var fields = battery_fields(hands.in_use.at(now))
  if hands.debt is some(debt) { fields.add(" owes=B{debt.owed.battery.id}") }
  fields
}

fn step_name(step: Step) -> Str {
  match step {
    :deposit(_) => "deposit"
    :collect(_) => "collect"
    :take_back => "take_back"
    :trade(_) => "trade"
    :return_owed => "return"
    :close => "close"
  }
}

fn door_name(locker: Locker) -> Str {
  visit = locker.visit else return if locker.is_jammed { "jammed" } else { "latched" }
  if visit.is_open { "open" } else { "unlatched" }
}

fn charger_name(locker: Locker) -> Str {
  if locker.is_charger_broken { return "broken" }
  if locker.is_charging() { "on" } else { "off" }
}

fn locker_fields(locker: Locker) -> Text {
  var fields = "state={state_name(locker)} door={door_name(locker)} charger={charger_name(locker)}"
  if (locker.visit?.rider else locker.held_for else locker.awaits?.rider) is some(name) {
    fields.add(" rider={name}")
  }

  if locker.battery is some(pack) { fields.add(" {battery_fields(pack)}") }
  fields
}

fn state_name(locker: Locker) -> Str {
  if locker.visit is some(visit) { return step_name(visit.step) }
  if locker.awaits is not none { return "awaiting" }
  pack = locker.battery else return "empty"
  if locker.is_quarantined() { return "quarantined" }
  if locker.held_for is not none { return "held" }
  if pack.is_hot() { "hot" } else { "stock" }
}

fn battery_fields(pack: Battery) -> Text {
  var fields = "battery=B{pack.id} charge={pack.charge_percent()} range={pack.range_km()}"
  fields.add(" health={pack.health_percent()} temp={pack.celsius()}")
  if pack.damage is some(damage) { fields.add(" damage={damage.name}") }
  fields
}

fn incident_fields(incident: Incident) -> Text {
  match incident {
    :abandoned(left) => {
      var fields = "kind=abandoned rider={left.rider} locker={left.locker + 1}"
      fields.add(" step={step_name(left.step)} how={left.how.name}")
      if left.held is some(at) { fields.add(" held={at + 1}") }
      fields
    }
    :failed(name) => "kind=failed rider={name}"
    :quarantined(at, id, damage) =>
      "kind=quarantined locker={at + 1} battery=B{id} damage={damage.name}"
    :unreturned(name, at, id) => "kind=unreturned rider={name} locker={at + 1} battery=B{id}"
  }
}
