import ./plant { Report, chain, dead }

// A pump with a supply of power, through two breakers in a row, and a supply of water.
fn station() -> Report {
  Report {
    parts: [
      dead("grid", :source),
      dead("main", :breaker),
      dead("feeder", :breaker),
      dead("tank", :source),
      dead("inlet", :valve),
      dead("pump", :equipment),
    ],
    links: chain(["grid", "main", "feeder", "pump", "inlet", "tank"]),
  }
}

fn energized(name: Str) -> Plant {
  var report = station()
  for edit part in report.parts { part.is_energized = part.name == name }
  Plant.of([report])
}

fn without(name: Str) -> Plant {
  var report = station()
  report.parts.retain(part => part.name != name)
  report.links.retain(link => link.from != name and link.to != name)
  Plant.of([report])
}

fn isolated_at(points: [Str]) -> Register {
  var register = Register(Plant.of([station()]))
  for point in points {
    register.apply_lock(point, "ana")
    register.record_dead(point)
  }

  register
}

test "only an isolation point takes a lock, and only one with each tag" {
  var register = isolated_at(["main"])
  name = each("pump", "grid", "misspelled")
  expect register.apply_lock(name, "ana") fails :not_a_point(name)
  expect register.apply_lock("main", "ana") fails :tag_in_use("main", "ana")
}

test "a test counts only under a lock, and only if the controller agrees" {
  var register = Register(energized("main"))
  expect register.record_dead("feeder") fails :not_locked("feeder")
  register.apply_lock("main", "ana")
  expect register.record_dead("main") fails :still_energized("main")
  expect register.verified.is_empty()
}

test "a point stays verified until its last lock comes off" {
  var register = isolated_at(["main"])
  register.apply_lock("main", "bo")
  register.release_lock("main", "ana")
  expect register.verified.has("main")
  expect register.release_lock("main", "ana") fails :no_such_lock("main", "ana")

  register.release_lock("main", "bo")
  register.apply_lock("main", "bo")
  expect not register.verified.has("main")
}

test "a point that was re-energized, or missing, keeps its lock and has to be tested again" {
  var register = isolated_at(["feeder", "inlet"])
  register.observe(each(energized("feeder"), without("feeder")))
  register.observe(Plant.of([station()]))
  expect register.verified.keys() == ["inlet"] and register.is_locked_by("feeder", "ana")
}
