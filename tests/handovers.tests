// Handing one worker's locks over to another, with no store and then with one. takeovers.tests has
// two trackers that do so at once.

import lockout { Controllers, Report, Store }
import ./helpers { isolated_at, locks, start, stored_isolated_at }

with lockout

test "a handover retags one worker's locks, and returns their points in order" {
  var tracker = isolated_at([])
  for point in ["inlet", "feeder"] { tracker.apply_lock(point, "ana") }
  tracker.apply_lock("main", "cy")
  expect tracker.hand_over("ana", "ben") == ["feeder", "inlet"]
  expect locks(tracker) == ["feeder/ben", "inlet/ben", "main/cy"]
  expect not ["feeder", "inlet", "main"].any(point => tracker.is_verified(point))
  expect tracker.hand_over("ana", "ben") fails :no_locks("ana")
}

test "work goes on through a handover, which reads no controller" {
  var tracker = isolated_at(["feeder", "inlet"])
  permit = tracker.issue("pump")
  Controllers.apply(:go_offline("water"))
  reads = Controllers.read.calls.size
  expect tracker.hand_over("ana", "ben") == ["feeder", "inlet"]
  expect Controllers.read.calls.size == reads
  expect tracker.is_verified("feeder") and tracker.is_verified("inlet")
  expect tracker.is_active(permit)
  expect tracker.entry(permit)?.points == Set.of([Text("feeder"), Text("inlet")])
  expect tracker.release_lock("inlet", "ben") fails :lock_in_use("inlet", [1])
}

test "a handover takes a spare lock off" {
  var tracker = isolated_at(["feeder", "inlet"])
  for tag in ["ben", "cy"] { tracker.apply_lock("feeder", tag) }
  expect tracker.hand_over("ana", "ben") == ["feeder", "inlet"]
  expect locks(tracker) == ["feeder/ben", "feeder/cy", "inlet/ben"]
  expect tracker.is_verified("feeder") and tracker.is_verified("inlet")
}

test "a handover needs two different tags, and then a lock with just the outgoing one" {
  var tracker = isolated_at([])
  tracker.apply_lock("feeder", "ana")
  expect tracker.hand_over("ana", "ana") fails :same_tag("ana")
  expect tracker.hand_over("ben", "ben") fails :same_tag("ben")
  expect tracker.hand_over("Ana", "ben") fails :no_locks("Ana")
  expect locks(tracker) == ["feeder/ana"]

  expect tracker.hand_over("ana", "Ana") == ["feeder"]
  tracker.release_lock("feeder", "Ana")
  expect tracker.hand_over("Ana", "ben") fails :no_locks("Ana")
}

test "a handover covers a part that's no longer reported, and leaves its live test" {
  var tracker = isolated_at([])
  tracker.apply_lock("main", "ana")
  tracker.record_live("main")
  Controllers.apply(:set_report("power", Report { parts: [], links: [] }))
  tracker.refresh()
  expect tracker.hand_over("ana", "ben") == ["main"]
  expect locks(tracker) == ["main/ben"] and tracker.live_parts() == ["main"]
}

test "a whole handover is refused while a permit relies on a spare lock, even if it's suspended" {
  var tracker = isolated_at(["inlet", "feeder", "bleed"])
  for point in ["inlet", "feeder"] { tracker.apply_lock(point, "ben") }
  permits = [tracker.issue("pump"), tracker.issue("pump")]
  if each(false, true) { tracker.record_live("feeder") }
  before = locks(tracker)
  expect tracker.hand_over("ana", "ben") fails :lock_in_use("feeder", [1, 2])
  expect locks(tracker) == before

  for permit in permits { tracker.close(permit) }
  expect tracker.hand_over("ana", "ben") == ["bleed", "feeder", "inlet"]
  expect locks(tracker) == ["bleed/ben", "feeder/ben", "inlet/ben"]
}

test "a spare lock beyond a permit's own points stops a handover only while it protects the crew" {
  var tracker = isolated_at(["main", "feeder", "inlet"])
  tracker.apply_lock("main", "ben")
  _ = tracker.issue("pump")
  if each(false, true) {
    tracker.record_live("feeder")
    expect tracker.hand_over("ana", "ben") fails :lock_in_use("main", [1])
    expect locks(tracker) == ["feeder/ana", "inlet/ana", "main/ana", "main/ben"]
    tracker.record_dead("feeder")
  }

  expect tracker.hand_over("ana", "ben") == ["feeder", "inlet", "main"]
  expect locks(tracker) == ["feeder/ben", "inlet/ben", "main/ben"]
}

test "a handover is one save, and has no effect if that fails" {
  var first = stored_isolated_at(["feeder", "inlet"])
  Store.apply(:fail_saves)
  expect first.hand_over("ana", "ben") fails :not_saved
  expect locks(first.tracker) == ["feeder/ana", "inlet/ana"]

  Store.apply(:recover)
  writes = Store.write_count
  expect first.hand_over("ana", "ben") == ["feeder", "inlet"]
  expect Store.write_count == writes + 1

  second = start()
  expect locks(second.tracker) == ["feeder/ben", "inlet/ben"]
  expect second.tracker.is_verified("feeder") and second.tracker.is_verified("inlet")
  expect first.hand_over("ben", "cy") fails :taken_over
  expect locks(first.tracker) == ["feeder/ben", "inlet/ben"]
    and locks(second.tracker) == locks(first.tracker)
}

test "a handover that's refused writes nothing, and a stored one reads no controller" {
  var stored = stored_isolated_at(["feeder", "inlet"])
  stored.apply_lock("inlet", "ben")
  permit = stored.issue("pump")
  reads = Controllers.read.calls.size
  writes = Store.write_count
  expect stored.hand_over("ana", "ana") fails :same_tag("ana")
  expect stored.hand_over("cy", "ana") fails :no_locks("cy")
  expect stored.hand_over("ana", "ben") fails :lock_in_use("inlet", [1])
  expect Store.write_count == writes
    and locks(stored.tracker) == ["feeder/ana", "inlet/ana", "inlet/ben"]

  expect stored.hand_over("ana", "cy") == ["feeder", "inlet"]
  expect stored.tracker.is_active(permit) and Controllers.read.calls.size == reads
}
