// Which locks an open permit keeps from coming off, with no store and then with one.

import lockout { Controllers, Link, Part, Permit, Report }
import ./helpers { describe, isolated_at, report_of, start, stored_isolated_at }

with lockout

test "a permit holds its locks from when it's issued until it's closed" {
  var tracker = isolated_at(["feeder", "inlet", "bleed"])
  permit = tracker.issue("pump")
  expect tracker.is_active(permit)
  point = each("feeder", "inlet", "bleed")
  expect tracker.release_lock(point, "ana") fails :lock_in_use(point, [1])

  tracker.close(permit)
  tracker.release_lock(point, "ana")
  expect not tracker.is_active(permit) and tracker.open_permits().is_empty()
}

test "an active permit holds only its own points" {
  var tracker = isolated_at(["main", "feeder", "inlet"])
  permit = tracker.issue("pump")
  tracker.release_lock("main", "ana")
  expect tracker.is_active(permit)
}

test "closing one of many permits leaves the others open, with their locks" {
  var tracker = isolated_at(["main", "inlet"])
  oldest = tracker.issue("pump")
  tracker.apply_lock("feeder", "bo")
  tracker.record_dead("feeder")
  var later = List<Permit>()
  for _ in 0..300 { later.push(tracker.issue("pump")) }

  for at, permit in later {
    tracker.close(permit)
    expect tracker.open_permits().size == later.size - at and tracker.is_active(oldest)
    expect tracker.release_lock("main", "ana") fails :lock_in_use("main", [1])
  }
}

test "a suspended permit holds the lock that now protects its crew, until it's closed" {
  var tracker = isolated_at(["main", "feeder", "inlet"])
  permit = tracker.issue("pump")
  Controllers.apply(:add_link("power", Link { from: "main", to: "pump" }))
  tracker.refresh()
  expect not tracker.is_active(permit)
  expect tracker.release_lock("main", "ana") fails :lock_in_use("main", [1])
  expect tracker.entry(permit)?.points == Set.of([Text("feeder"), Text("inlet")])

  tracker.close(permit)
  expect tracker.release_lock("main", "ana") succeeds
}

test "a suspended permit holds the lock beyond a live point, until that's verified again" {
  var tracker = isolated_at(["main", "feeder", "inlet"])
  _ = tracker.issue("pump")
  tracker.record_live("feeder")
  expect tracker.release_lock("main", "ana") fails :lock_in_use("main", [1])

  tracker.record_dead("feeder")
  expect tracker.release_lock("main", "ana") succeeds
  expect tracker.release_lock("feeder", "ana") fails :lock_in_use("feeder", [1])
}

test "a suspended permit holds a lock that has lost its verification" {
  var tracker = isolated_at(["main", "feeder", "inlet"])
  permit = tracker.issue("pump")
  tracker.record_live("feeder")
  for report in [Report { parts: [], links: [] }, report_of("power")] {
    Controllers.apply(:set_report("power", report))
    tracker.refresh()
    expect not tracker.is_verified("main")
    expect tracker.release_lock("main", "ana") fails :lock_in_use("main", [1])
  }

  tracker.close(permit)
  expect tracker.release_lock("main", "ana") succeeds
}

test "a suspended permit holds an untested lock, unless that's beyond a verified point" {
  var tracker = isolated_at(["feeder", "inlet"])
  _ = tracker.issue("pump")
  tracker.apply_lock("bleed", "ana")
  expect tracker.release_lock("bleed", "ana") succeeds
  for point in ["bleed", "main"] { tracker.apply_lock(point, "ana") }
  tracker.record_live("pump")
  expect tracker.release_lock("bleed", "ana") fails :lock_in_use("bleed", [1])
  expect tracker.release_lock("main", "ana") succeeds

  tracker.apply_lock("bleed", "ben")
  expect tracker.hand_over("ana", "ben") fails :lock_in_use("bleed", [1])
  expect tracker.hand_over("ana", "cy") == ["bleed", "feeder", "inlet"]
}

test "a refused release names every permit that holds the point, and reads no controller" {
  var tracker = isolated_at(["main", "feeder", "inlet"])
  _ = tracker.issue("pump")
  tracker.record_live("feeder")
  tracker.record_dead("feeder")
  describe("power", Part { name: "feeder", kind: :equipment, is_energized: false })
  active = tracker.issue("pump")
  tracker.apply_lock("main", "bo")

  reads = Controllers.read.calls.size
  expect tracker.release_lock("main", "bo") fails :lock_in_use("main", [1, 2])
  expect tracker.is_active(active) and Controllers.read.calls.size == reads
}

test "a suspended permit holds a lock along a missing link, until that's confirmed gone" {
  var tracker = isolated_at(["main", "feeder", "inlet"])
  power = report_of("power")
  _ = tracker.issue("pump")
  Controllers.apply(:add_link("power", Link { from: "grid", to: "pump" }))
  tracker.refresh()
  Controllers.apply(:set_report("power", power))
  tracker.refresh()
  expect tracker.release_lock("main", "ana") fails :lock_in_use("main", [1])

  tracker.confirm_link_gone("grid", "pump")
  expect tracker.release_lock("main", "ana") succeeds
}

test "equipment that has become a verified point doesn't shield its own crew" {
  var tracker = isolated_at(["main", "feeder", "inlet"])
  _ = tracker.issue("pump")
  tracker.record_live("feeder")
  describe("water", Part { name: "pump", kind: :valve, is_energized: false })
  tracker.refresh()
  tracker.apply_lock("pump", "ana")
  tracker.record_dead("pump")
  point = each("main", "pump")
  expect tracker.release_lock(point, "ana") fails :lock_in_use(point, [1])
}

test "a stored tracker's suspended permit holds the same untested locks" {
  var stored = stored_isolated_at(["feeder", "inlet"])
  _ = stored.issue("pump")
  stored.apply_lock("bleed", "ana")
  expect stored.release_lock("bleed", "ana") succeeds
  for point in ["bleed", "main"] { stored.apply_lock(point, "ana") }
  stored.record_live("pump")
  expect stored.release_lock("bleed", "ana") fails :lock_in_use("bleed", [1])
  expect stored.release_lock("main", "ana") succeeds

  stored.apply_lock("bleed", "ben")
  expect stored.hand_over("ana", "ben") fails :lock_in_use("bleed", [1])
  expect stored.hand_over("ana", "cy") == ["bleed", "feeder", "inlet"]
}

test "a suspended permit holds a lock that has lost its verification, through a restart" {
  var stored = stored_isolated_at(["main", "feeder", "inlet"])
  permit = stored.issue("pump")
  stored.record_live("feeder")
  for report in [Report { parts: [], links: [] }, report_of("power")] {
    Controllers.apply(:set_report("power", report))
    stored.refresh()
    expect not stored.tracker.is_verified("main")
    expect stored.release_lock("main", "ana") fails :lock_in_use("main", [1])
  }

  stored = start()
  expect stored.release_lock("main", "ana") fails :lock_in_use("main", [1])
  stored.close(permit)
  expect stored.release_lock("main", "ana") succeeds
}
