import ./plant { chain, dead }

// A pump with a supply of power, through two breakers in a row, and a supply of water.
pub fn station() -> Report {
  Report {
    parts: [
      dead("grid", :source),
      dead("main", :breaker),
      dead("feeder", :breaker),
      dead("tank", :source),
      dead("inlet", :valve),
      dead("pump", :equipment),
    ],
    links: chain(["grid", "main", "feeder", "pump", "inlet", "tank"]),
  }
}

pub fn energized(name: Str) -> List<Report> {
  var report = station()
  for edit part in report.parts { part.is_energized = part.name == name }
  [report]
}

pub fn without(name: Str) -> List<Report> {
  var report = station()
  report.parts.retain(part => part.name != name)
  report.links.retain(link => link.from != name and link.to != name)
  [report]
}

pub fn isolated_at(points: [Str]) -> Register {
  var register = Register([station()])
  for point in points {
    register.apply_lock(point, "ana")
    register.record_dead(point)
  }

  register
}

test "only an isolation point takes a lock, and only one with each tag" {
  var register = isolated_at(["main"])
  name = each("pump", "grid", "misspelled")
  expect register.apply_lock(name, "ana") fails :not_a_point(name)
  expect register.apply_lock("main", "ana") fails :tag_in_use("main", "ana")
}

test "a test counts only under a lock, and only if the controller agrees" {
  var register = Register(energized("main"))
  expect register.record_dead("feeder") fails :not_locked("feeder")
  register.apply_lock("main", "ana")
  expect register.record_dead("main") fails :still_energized("main")
  expect register.verified.is_empty()
}

test "a point stays verified until its last lock comes off" {
  var register = isolated_at(["main"])
  register.apply_lock("main", "bo")
  register.release_lock("main", "ana")
  expect register.verified.has("main")
  expect register.release_lock("main", "ana") fails :no_such_lock("main", "ana")

  register.release_lock("main", "bo")
  register.apply_lock("main", "bo")
  expect not register.verified.has("main")
}

test "a point that was re-energized, or missing, keeps its lock and has to be tested again" {
  var register = isolated_at(["feeder", "inlet"])
  register.observe(each(energized("feeder"), without("feeder")))
  register.observe([station()])
  expect register.verified.keys() == ["inlet"] and register.is_locked_by("feeder", "ana")
}

test "a permit needs every source cut, by points that are tested as well as locked" {
  var register = isolated_at(["main"])
  register.apply_lock("inlet", "ana")
  expect register.issue("pump") fails :not_isolated(["tank", "inlet", "pump"])
  register.record_dead("inlet")
  expect register.issue("pump") == 1
}

test "a permit is only for equipment that's reported" {
  var register = isolated_at(["main", "inlet"])
  name = each("feeder", "misspelled")
  expect register.issue(name) fails :not_equipment(name)
}

test "energy on the pump's side of the locks stops a permit" {
  var register = isolated_at(["main", "inlet"])
  register.observe(energized("feeder"))
  expect register.issue("pump") fails :not_isolated(["feeder", "pump"])
}

test "a lock stays on until the last permit that relies on it is closed" {
  var register = isolated_at(["main", "feeder", "inlet"])
  first = register.issue("pump")
  second = register.issue("pump")
  register.release_lock("main", "ana")
  expect register.release_lock("feeder", "ana") fails :lock_in_use("feeder", [1, 2])

  register.close(first)
  expect register.close(first) fails :permit_not_open
  expect register.release_lock("feeder", "ana") fails :lock_in_use("feeder", [2])

  register.close(second)
  register.release_lock("feeder", "ana")
}

test "re-energizing a point suspends only the permits that rely on it, and for good" {
  var register = isolated_at(["main", "inlet"])
  on_main = register.issue("pump")
  register.apply_lock("feeder", "bo")
  register.record_dead("feeder")
  on_feeder = register.issue("pump")

  register.observe(energized("main"))
  register.observe([station()])
  register.record_dead("main")
  expect register.entry(on_main)?.suspension == :lost_verification("main")
  expect register.entry(on_feeder) is some(entry) and entry.suspension is none
  expect register.release_lock("main", "ana") fails :lock_in_use("main", [on_main])
}

test "a new link round a permit's points suspends it, even if it crosses another lock" {
  var register = isolated_at(["main", "feeder", "inlet"])
  number = register.issue("pump")
  register.observe([station(), Report { parts: [], links: chain(["main", "pump"]) }])
  expect register.entry(number)?.suspension == :bypassed(["grid", "main", "pump"])
}

test "a permit is suspended if its equipment drops out of the reports" {
  var register = isolated_at(["main", "inlet"])
  number = register.issue("pump")
  register.observe(without("pump"))
  expect register.entry(number)?.suspension == :equipment_not_reported
}

test "a live test suspends the permits that rely on that point, or that it's inside" {
  var register = isolated_at(["main", "inlet"])
  number = register.issue("pump")
  (point, reason) = each(
    ("main", permits.Suspension.lost_verification("main")),
    ("feeder", permits.Suspension.bypassed(["feeder", "pump"])),
  )

  register.record_live(point)
  expect register.entry(number)?.suspension == reason
}

test "no test is taken on a source, or on a name that nobody has reported" {
  var register = isolated_at([])
  name = each("grid", "misspelled")
  expect register.record_live(name) fails :not_a_point(name)
  expect register.record_dead(name) fails :not_a_point(name)
}

test "a part that's both a point and equipment is tested as equipment, even under a lock" {
  var register = isolated_at(["feeder", "inlet"])
  register.observe([station(), Report { parts: [dead("feeder", :equipment)], links: [] }])
  register.record_live("feeder")
  register.record_dead("feeder")
  expect register.plant.found_live.is_empty() and not register.verified.has("feeder")
  expect register.issue("pump") fails :not_isolated(["feeder", "pump"])
}

test "only a dead test clears a live one" {
  var register = isolated_at(["main", "feeder", "inlet"])
  expect register.record_live("misspelled") fails :not_a_point("misspelled")
  register.record_live("feeder")
  register.release_lock("feeder", "ana")
  register.observe([station()])
  expect register.issue("pump") fails :not_isolated(["feeder", "pump"])

  register.apply_lock("feeder", "ana")
  register.record_dead("feeder")
  expect register.issue("pump") succeeds
}
