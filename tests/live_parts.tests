// A part that's found live counts as a source until it's tested dead.

import lockout { Controllers, Part, Report }
import ./helpers { describe, isolated_at, leave_out, report_of, start }

with lockout

test "a live test counts even while the controllers are offline" {
  var tracker = isolated_at(["feeder"])
  Controllers.apply(:go_offline("power"))
  tracker.record_live("feeder")
  expect not tracker.is_verified("feeder")
  expect tracker.record_dead("feeder") fails :no_answer(["power"])

  Controllers.apply(:come_online("power"))
  expect tracker.record_dead("feeder") succeeds
}

test "equipment that's found live has no active permit, and gets none until it's tested dead" {
  var tracker = isolated_at(["feeder", "inlet"])
  first = tracker.issue("pump")
  tracker.record_live("pump")
  expect tracker.entry(first)?.suspension == :bypassed(["pump"])
  expect tracker.issue("pump") fails :not_isolated(["pump"])
  expect tracker.is_verified("feeder") and tracker.is_verified("inlet")

  tracker.record_dead("pump")
  expect not tracker.is_verified("pump")
  expect tracker.apply_lock("pump", "ana") fails :not_a_point("pump")
  second = tracker.issue("pump")
  expect tracker.entry(second)?.number == 2
  expect tracker.is_active(second) and not tracker.is_active(first)
}

test "a live test stands on a linked part that has dropped out of the reports" {
  var tracker = isolated_at(["feeder", "inlet"])
  water = leave_out("water", "pump")
  tracker.refresh()
  expect tracker.record_live("pump") succeeds
  for name in ["pmup", "grid"] { expect tracker.record_live(name) fails :not_a_point(name) }
  expect tracker.record_dead("pump") fails :not_a_point("pump")

  Controllers.apply(:set_report("water", water))
  expect tracker.live_parts() == ["pump"]
  expect tracker.issue("pump") fails :not_isolated(["pump"])
  tracker.record_dead("pump")
  permit = tracker.issue("pump")
  expect tracker.entry(permit)?.number == 1
  expect tracker.entry(permit)?.points == Set.of([Text("feeder"), Text("inlet")])
}

test "a part that nobody describes takes a live test only while a link to it counts" {
  var tracker = isolated_at([])
  _ = leave_out("water", "bleed")
  tracker.refresh()
  if each(false, true) {
    expect tracker.record_live("bleed") succeeds
  } else {
    tracker.confirm_link_gone("pump", "bleed")
    expect tracker.record_live("bleed") fails :not_a_point("bleed")
  }
}

test "a live test on a point that's later reported as equipment is cleared with no lock" {
  var tracker = isolated_at(["feeder", "inlet"])
  tracker.record_live("bleed")
  describe("water", Part { name: "bleed", kind: :equipment, is_energized: false })
  expect tracker.issue("pump") fails :not_isolated(["bleed", "pump"])
  tracker.record_dead("bleed")
  expect tracker.issue("pump") succeeds
}

test "a dead test on equipment that's refused leaves its live test standing" {
  var tracker = isolated_at(["feeder", "inlet"])
  tracker.record_live("pump")
  Controllers.apply(:go_offline("power"))
  expect tracker.record_dead("pump") fails :no_answer(["power"])
  Controllers.apply(:come_online("power"))
  Controllers.apply(:energize("pump"))
  expect tracker.record_dead("pump") fails :still_energized("pump")
  Controllers.apply(:de_energize("pump"))
  expect tracker.issue("pump") fails :not_isolated(["pump"])
}

test "a live test on a source that was left out of a report can't be cleared, and stops no permit" {
  var stored = start()
  power = report_of("power")
  Controllers.apply(:set_report("power", Report { parts: [], links: [] }))
  stored.refresh()
  expect stored.record_live("grid") succeeds

  Controllers.apply(:set_report("power", power))
  expect stored.record_dead("grid") fails :not_a_point("grid")
  for point in ["feeder", "inlet"] {
    stored.apply_lock(point, "ana")
    stored.record_dead(point)
  }

  permit = stored.issue("pump")
  expect stored.tracker.entry(permit)?.number == 1
  expect stored.tracker.entry(permit)?.points == Set.of([Text("feeder"), Text("inlet")])
  expect stored.tracker.live_parts() == ["grid"]
}
