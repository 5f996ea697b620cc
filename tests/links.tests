// A link that has been reported counts until staff confirm that it's gone.

import lockout { Controllers, Link, Part, Report, Tracker }
import ./helpers { isolated_at, missing_links, refresh_slowly, report_of }

with lockout

// The feeder and the inlet are verified, and a generator on the pump has dropped out of the
// reports. Returns the report that had it too.
fn with_dropped_generator() -> (Tracker, Report) {
  power = report_of("power")
  with_generator = Report {
    parts: power.parts + [Part { name: "generator", kind: :source, is_energized: true }],
    links: power.links + [Link { from: "generator", to: "pump" }],
  }

  Controllers.apply(:set_report("power", with_generator))
  var tracker = isolated_at(["feeder", "inlet"])
  Controllers.apply(:set_report("power", power))
  expect tracker.issue("pump") fails :not_isolated(["generator", "pump"])
  (tracker, with_generator)
}

test "a supply that drops out of a report still has to be locked out" {
  var tracker = isolated_at(["inlet"])
  power = report_of("power")
  Controllers.apply(:set_report("power", Report { parts: [], links: [] }))
  expect tracker.issue("pump") fails :not_isolated(["feeder", "pump"])
  expect missing_links(tracker) == ["grid-main", "main-feeder", "feeder-pump"]

  Controllers.apply(:set_report("power", power))
  expect missing_links(tracker).size == 3
  tracker.refresh()
  expect missing_links(tracker) == []
  tracker.apply_lock("feeder", "ana")
  tracker.record_dead("feeder")
  permit = tracker.issue("pump")
  expect tracker.entry(permit)?.points == Set.of([Text("feeder"), Text("inlet")])
}

test "a link that only a cut-short report showed still counts after a whole one" {
  var tracker = isolated_at(["feeder", "inlet"])
  refresh_slowly(edit tracker, Report { parts: [], links: [Link { from: "tank", to: "pump" }] })
  expect tracker.issue("pump") fails :not_isolated(["tank", "pump"])
}

test "a link is missing only if nobody reports it either way round, and is listed once" {
  var tracker = isolated_at([])
  water = report_of("water")
  Controllers.apply(:add_link("water", Link { from: "pump", to: "feeder" }))
  Controllers.apply(:add_link("water", Link { from: "pump", to: "pump" }))
  tracker.refresh()
  Controllers.apply(:set_report("power", Report { parts: [], links: [] }))
  tracker.refresh()
  expect missing_links(tracker) == ["grid-main", "main-feeder"]

  Controllers.apply(:set_report("water", water))
  tracker.refresh()
  expect missing_links(tracker) == ["grid-main", "main-feeder", "feeder-pump", "pump-pump"]
}

test "a link that's confirmed gone stops counting, until it's reported again" {
  var (tracker, with_generator) = with_dropped_generator()
  (from, to) = each(("pump", "generator"), ("generator", "pump"))
  tracker.confirm_link_gone(from, to)
  expect missing_links(tracker) == []
  expect tracker.confirm_link_gone(from, to) fails :no_such_link(from, to)
  permit = tracker.issue("pump")

  Controllers.apply(:set_report("power", with_generator))
  tracker.refresh()
  expect tracker.entry(permit)?.suspension == :bypassed(["generator", "pump"])
}

test "a link can be confirmed gone only if it counts, and a fresh reading agrees" {
  var (tracker, with_generator) = with_dropped_generator()
  expect tracker.confirm_link_gone("feeder", "pump") fails :link_still_reported("feeder", "pump")
  expect tracker.confirm_link_gone("grid", "pump") fails :no_such_link("grid", "pump")
  Controllers.apply(:go_offline("water"))
  expect tracker.confirm_link_gone("generator", "pump") fails :no_answer(["water"])
  expect missing_links(tracker) == ["generator-pump"]

  Controllers.apply(:come_online("water"))
  Controllers.apply(:set_report("power", with_generator))
  expect tracker.confirm_link_gone("pump", "generator") fails :link_still_reported(
    "pump",
    "generator",
  )
}

test "confirming that a link is gone changes no permit's points, and revives no permit" {
  var tracker = isolated_at(["feeder", "inlet", "bleed"])
  water = report_of("water")
  suspended = tracker.issue("pump")
  Controllers.apply(:add_link("water", Link { from: "tank", to: "pump" }))
  tracker.refresh()
  Controllers.apply(:set_report("water", water))
  tracker.confirm_link_gone("tank", "pump")
  active = tracker.issue("pump")

  Controllers.apply(:set_report("water", Report {
    ..water,
    links: water.links.filter(link => link.to != "bleed"),
  }))

  tracker.confirm_link_gone("pump", "bleed")
  expect tracker.is_active(active) and not tracker.is_active(suspended)
  expect tracker.release_lock("bleed", "ana") fails :lock_in_use("bleed", [1, 2])
}
