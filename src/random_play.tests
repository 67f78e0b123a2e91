// Three riders and a saboteur act at random, and the rules in NOTES.md are checked after each
// request. The checks read only the replies, as the fleet's app would.
import sim
import ./fixtures { TestWorld, stocked }

const names: List<Text> = ["ann", "bo", "cem"]
const locker_count = 5

// The value of a field after the line's first word, or "" if there's none.
fn field(line: Str, key: Str) -> Text {
  rest = line.cut_text(" {key}=").1 else return ""
  copy rest.words().first() else ""
}

fn number(line: Str, key: Str) -> Int { field(line, key).to_int() else panic("no {key} in {line}") }

fn TestWorld.locker_lines(edit self) -> List<Text> {
  @send("lockers").lines()[1..].map(line => copy line)
}

fn TestWorld.statuses(edit self) -> List<Text> { names.map(name => @send("status {name}")) }

// What a rider who follows the cabinet's directions would do next.
fn next_move(name: Str, status: Str, may_trade: Bool) -> Text {
  step = field(status, "step")
  if step == "none" {
    if field(status, "owes") != "" { return "return {name}" }
    command = if may_trade { sim.one_of(["swap", "trade"]) } else { "swap" }
    return "{command} {name} {1 + Sim.below(70)}"
  }

  has_battery = field(status, "battery") != ""
  verb = if field(status, "door") != "open" {
    "open"
  } else if step == "deposit" {
    if has_battery { "insert" } else { "close" }
  } else if step == "trade" {
    "remove"
  } else if step == "return" {
    "insert"
  } else {
    if has_battery { "close" } else { "remove" }
  }

  "{verb} {name} {field(status, "locker")}"
}

fn random_request(statuses: [Text], battery_count: Int, may_trade: Bool) -> Text {
  who = Sim.below(names.size)
  name = names[who]
  (at, id) = (1 + Sim.below(locker_count), 1 + Sim.below(battery_count))
  match Sim.below(32) {
    0..=3 => "{sim.one_of(["open", "insert", "remove", "close"])} {name} {at}"
    4 => "cancel {name}"
    5 => "ride {name} {1 + Sim.below(60)}"
    6 => "advance {sim.one_of([1, 30, 59, 1_000])}"
    7 => "set B{id} {sim.one_of(["charge", "health", "temp"])} {Sim.below(101)}"
    8 => "set B{id} {sim.one_of(["damage wet", "temp 44", "temp 45", "charge 100"])}"
    9 => "{sim.one_of(["jam", "break_charger"])} {at}"
    10 | 11 => "repair {at}"
    12 if may_trade => "{sim.one_of(["swap", "trade"])} {name} {1 + Sim.below(70)}"
    13 if may_trade => "return {name}"
    else => next_move(name, statuses[who], may_trade)
  }
}

fn check_offers(lockers: [Text], trips: Map<Text, Int>) {
  for line in lockers {
    if field(line, "state") is not "collect" | "trade" { continue }
    expect field(line, "damage") == "" and number(line, "temp") < 45
    expect number(line, "range") >= trips[field(line, "rider")] * 6 / 5
  }
}

// A rider who has just been sent to deposit is at the first empty locker with the best charger.
fn check_deposits(before: [Text], after: [Text]) {
  for at, line in after {
    if field(line, "state") != "deposit" or field(before[at], "state") == "deposit" { continue }
    empty = before.filter(each => each.contains(" state=empty door=latched "))
    expect empty.sorted_by(each => field(each, "charger") == "broken").first() == before[at]
  }
}

fn check_batteries(lockers: [Text], statuses: [Text], battery_count: Int) {
  owed = statuses.map(line => field(line, "owes"))
  seen = ((lockers + statuses).map(line => field(line, "battery")) + owed).filter(id => id != "")
  expect seen.sorted() == List.filled_by(battery_count, at => "B{at + 1}").sorted()
}

// Works out from the lockers' lines what a restock should do, and returns how many it adds.
fn check_restock(count: Int, battery_count: Int, before: [Text], after: [Text], reply: Str) -> Int {
  var filled = List<Text>()
  for at, line in before {
    if filled.size < count and line.contains(" state=empty door=latched ") {
      filled.push(stocked(at + 1, "B{battery_count + filled.size + 1}", field(line, "charger")))
      expect after[at] == filled.last()
    } else {
      expect after[at] == line
    }
  }

  expect reply == "ok count={filled.size}" + filled.map(line => "\n{line}").join("")
  filled.size
}

fn check_take_back(current: TestWorld, name: Str, last_carried: Str) {
  var trial = copy current
  if field(trial.send("battery {last_carried}"), "damage") != "" { return }
  status = trial.send("cancel {name}")
  if field(status, "battery") == "" {
    _ = trial.at_locker("remove", name, number(status, "locker"))
  }

  expect field(trial.send("status {name}"), "battery") == last_carried
}

// Until they open its door, a rider who's sent to take their battery back is answered as they would
// be with it latched. At any other step, they can't begin again.
fn check_second_thoughts(current: TestWorld, name: Str, status: Str) {
  if field(status, "step") == "none" { return }
  var trial = copy current
  for request in ["trade {name} 30", "return {name}"] {
    expect trial.send(request) == "err in_progress"
  }

  reply = trial.send("swap {name} 30")
  if field(status, "step") == "take_back" and field(status, "door") == "unlatched" {
    var latched = copy current
    at = field(status, "locker")
    latched.play(["open {name} {at}", "close {name} {at}"])
    expect reply == latched.send("swap {name} 30")
    if reply.starts_with("ok") { expect trial.send("lockers") == latched.send("lockers") }
  } else {
    expect reply == "err in_progress"
  }
}

fn check_debt(current: TestWorld, name: Str, status: Str) {
  owed = field(status, "owes")
  if owed == "" { return }

  var trial = copy current
  for command in ["swap", "trade"] { expect trial.send("{command} {name} 1").starts_with("err ") }
  visit: Text = if field(status, "step") == "none" { trial.send("return {name}") } else { status }
  at = number(visit, "locker")
  if field(visit, "door") != "open" { trial.play(["open {name} {at}"]) }
  for other in 1..=locker_count {
    expect trial.send("remove {name} {other}") == "err hands_full"
  }

  trial.play(["insert {name} {at}", "close {name} {at}"])
  expect number(trial.send("battery {owed}"), "locker") == at
  expect field(trial.send("status {name}"), "owes") == ""
}

fn check_quarantine(request: Str, before: [Text], after: [Text]) {
  for at, line in before {
    if field(line, "state") != "quarantined" or request == "repair {at + 1}" { continue }
    expect field(after[at], "state") == "quarantined"
    expect field(after[at], "battery") == field(line, "battery")
    expect request.starts_with("set ") or field(after[at], "charge") == field(line, "charge")
  }
}

fn check_quarantine_reports(before: [Text], after: [Text], reported: Str) {
  var begun = 0
  for at, line in after {
    if line == before[at] or field(line, "state") != "quarantined" { continue }
    if field(before[at], "state") == "quarantined" { continue }
    begun += 1
    pack = "battery={field(line, "battery")} damage={field(line, "damage")}"
    expect reported.contains(" kind=quarantined locker={at + 1} {pack}")
  }

  expect reported.count(" kind=quarantined ") == begun
}

// A swap has failed if it ends without a replacement, and its rider didn't cancel or abandon it.
fn check_failure_reports(request: Str, before: [Text], after: [Text], reported: Str) {
  var failures = 0
  for at, name in names {
    if after[at] != before[at]
        and field(before[at], "step") is "deposit" | "collect" | "trade"
        and field(after[at], "step") is "none" | "take_back"
        and request != "cancel {name}"
        and not reported.contains(" kind=abandoned rider={name} ") {
      failures += 1
      expect reported.contains(" kind=failed rider={name}")
    }
  }

  expect reported.count(" kind=failed ") == failures
}

fn check_unreturned_reports(before: [Text], after: [Text], reported: Str) {
  var ended = 0
  for at, name in names {
    if field(before[at], "step") != "return" or field(after[at], "step") != "none" { continue }
    ended += 1
    debt = "locker={field(before[at], "locker")} battery={field(before[at], "owes")}"
    expect reported.contains(" kind=unreturned rider={name} {debt}")
  }

  expect reported.count(" kind=unreturned ") == ended
}

fn check_walking_away(current: TestWorld, statuses: [Text], last_report: Int) {
  var trial = copy current
  trial.play(["advance 60"])
  expect trial.locker_lines().all(line => field(line, "door") is "latched" | "jammed")

  reported = trial.send("reports {last_report}")
  for at, status in statuses {
    visits = if field(status, "step") == "none" { 0 } else { 1 }
    expect reported.count("kind=abandoned rider={names[at]} ") == visits
  }
}

fn act_at_random(may_trade: Bool, may_restock: Bool = false) {
  stock = if may_restock { Sim.below(3) } else { 3 }
  var current = TestWorld(locker_count, stock), battery_count = stock + names.size
  var trips = Map<Text, Int>(), last_carried = Map<Text, Text>(), last_report = 0
  for name in names {
    last_carried[name] = field(current.send("join {name}"), "battery")
  }

  var lockers = current.locker_lines(), statuses = current.statuses()
  for turn in 0..200 {
    van_load: Int? = if may_restock and Sim.below(20) == 0 { 1 + Sim.below(2) } else { none }
    request = van_load.map(count => "restock {count}")
      else random_request(statuses, battery_count, may_trade)
    reply = current.send(request)
    is_accepted = reply.starts_with("ok")
    if is_accepted and request.words().list() is ["swap" | "trade", name, km] {
      trips[name] = km.to_int() else panic("the distance is a number")
    }

    lockers_before = replace(edit lockers, current.locker_lines())
    statuses_before = replace(edit statuses, current.statuses())
    reported = current.send("reports {last_report}")
    new_reports = number(reported, "count")
    last_report += new_reports
    if van_load is some(count) {
      battery_count += check_restock(count, battery_count, lockers_before, lockers, reply)
      expect statuses == statuses_before and new_reports == 0
    }

    if not is_accepted {
      expect lockers == lockers_before and statuses == statuses_before and new_reports == 0
      if turn > 0 { continue }  // This state has been checked already.
    }

    for at, name in names {
      carried = field(statuses[at], "battery")
      if carried != "" { last_carried[name] = carried }
      check_take_back(current, name, last_carried[name])
      check_second_thoughts(current, name, statuses[at])
      check_debt(current, name, statuses[at])
    }

    check_offers(lockers, trips)
    check_deposits(lockers_before, lockers)
    check_batteries(lockers, statuses, battery_count)
    check_quarantine(request, lockers_before, lockers)
    check_quarantine_reports(lockers_before, lockers, reported)
    check_failure_reports(request, statuses_before, statuses, reported)
    check_unreturned_reports(statuses_before, statuses, reported)
    check_walking_away(current, statuses, last_report)
  }
}

test "the rules hold, whatever riders do and whatever breaks" {
  simulate(() => act_at_random(may_trade: false))
}

test "the rules hold when riders trade as well" { simulate(() => act_at_random(may_trade: true)) }

test "the rules hold when the van comes as well" {
  simulate(() => act_at_random(may_trade: true, may_restock: true))
}
