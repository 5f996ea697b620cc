// What a stored tracker keeps through a restart, even with a changed list of controllers.

import lockout { Controllers, Link, Report, Store, StoredTracker, Tracker }
import ./helpers { leave_out, locks, missing_links, report_of, start, stored_isolated_at }

with lockout

test "locks, permits and their numbering survive a restart" {
  var stored = stored_isolated_at(["inlet", "feeder"])
  stored.apply_lock("feeder", "ben")
  permit = stored.issue("pump")

  stored = start()
  expect stored.tracker.is_active(permit)
  expect stored.tracker.entry(permit)?.points == Set.of([Text("feeder"), Text("inlet")])
  expect locks(stored.tracker) == ["feeder/ana", "feeder/ben", "inlet/ana"]
  expect stored.release_lock("inlet", "ana") fails :lock_in_use("inlet", [1])
  stored.close(permit)

  stored = start()
  expect stored.tracker.open_permits().is_empty()
  next = stored.issue("pump")
  expect stored.tracker.entry(next)?.number == 2
}

test "a live test and its suspension survive a restart" {
  var stored = stored_isolated_at(["feeder", "inlet"])
  permit = stored.issue("pump")
  stored.record_live("pump")
  expect stored.tracker.entry(permit)?.suspension == :bypassed(["pump"])

  stored = start()
  expect stored.tracker.entry(permit)?.suspension == :bypassed(["pump"])
  expect stored.tracker.live_parts() == ["pump"]
  expect stored.issue("pump") fails :not_isolated(["pump"])
  stored.record_dead("pump")
  expect stored.issue("pump") succeeds
}

test "a live test on a part that has dropped out of the reports survives a restart" {
  var stored = stored_isolated_at(["feeder", "inlet"])
  water = leave_out("water", "pump")
  stored.refresh()
  expect stored.record_live("pump") succeeds
  for name in ["pmup", "grid"] { expect stored.record_live(name) fails :not_a_point(name) }
  expect stored.record_dead("pump") fails :not_a_point("pump")
  Controllers.apply(:set_report("water", water))

  stored = start()
  expect stored.tracker.live_parts() == ["pump"]
  expect stored.issue("pump") fails :not_isolated(["pump"])
  stored.record_dead("pump")
  permit = stored.issue("pump")
  expect stored.tracker.entry(permit)?.number == 1
  expect stored.tracker.entry(permit)?.points == Set.of([Text("feeder"), Text("inlet")])
}

test "missing links survive a restart, in order" {
  var stored = stored_isolated_at(["inlet"])
  Controllers.apply(:set_report("power", Report { parts: [], links: [] }))
  stored.refresh()

  stored = start()
  expect missing_links(stored.tracker) == ["grid-main", "main-feeder", "feeder-pump"]
  expect stored.issue("pump") fails :not_isolated(["feeder", "pump"])
}

test "a restart acts on its own reading, and saves that" {
  var stored = stored_isolated_at(["main", "feeder", "inlet"])
  permit = stored.issue("pump")
  Controllers.apply(:energize("feeder"))

  stored = start()
  expect stored.tracker.entry(permit)?.suspension == :lost_verification("feeder")
  expect stored.release_lock("main", "ana") fails :lock_in_use("main", [1])
  Controllers.apply(:de_energize("feeder"))

  stored = start()
  expect stored.tracker.entry(permit)?.suspension == :lost_verification("feeder")
  expect stored.tracker.lock_tags("feeder") == ["ana"] and not stored.tracker.is_verified("feeder")
}

test "a restart needs an answer only from a new controller, and forgets one that's left out" {
  var stored = stored_isolated_at(["feeder", "inlet"])
  permit = stored.issue("pump")
  Controllers.apply(:go_offline("water"))
  stored = start()
  expect stored.tracker.is_active(permit)
  expect stored.issue("pump") fails :no_answer(["water"])

  Controllers.apply(:come_online("water"))
  expect StoredTracker(["power", "water", "steam"]) fails :no_answer(["steam"])
  expect stored.apply_lock("main", "ana") succeeds

  stored = StoredTracker(["power"])
  expect stored.tracker.entry(permit)?.suspension is not none
  expect stored.tracker.lock_tags("inlet") == ["ana"]
  expect missing_links(stored.tracker) == ["tank-inlet", "inlet-pump", "pump-bleed"]
}

test "each silent controller keeps its own report, however they're now named" {
  var stored = stored_isolated_at(["feeder", "inlet"])
  permit = stored.issue("pump")
  for controller in ["power", "water"] { Controllers.apply(:go_offline(controller)) }
  expect StoredTracker(["steam", "water", "gas"]) fails :no_answer(["steam", "gas"])
  stored = StoredTracker(each(["water", "power"].list(), ["water", "power", "water"].list()))
  expect stored.tracker.is_active(permit) and missing_links(stored.tracker) == []

  Controllers.apply(:come_online("power"))
  expect stored.refresh() fails :no_answer(_)
  expect stored.tracker.is_active(permit) and missing_links(stored.tracker) == []
}

test "a new controller can take an old one's place without suspending anything" {
  var stored = stored_isolated_at(["feeder", "inlet"])
  permit = stored.issue("pump")
  Controllers.read.answer_next(:report(report_of("water")))
  stored = StoredTracker(["hydraulics", "power"])
  expect stored.tracker.is_active(permit) and missing_links(stored.tracker) == []
  expect StoredTracker(["hydraulics", "power"]) succeeds
}

test "a start that a new controller stops doesn't use up a report of a moment's energy" {
  var stored = stored_isolated_at(["feeder", "inlet"])
  permit = stored.issue("pump")
  Controllers.apply(:energize("feeder"))
  Controllers.apply(:de_energize("feeder"))
  expect StoredTracker(["power", "water", "steam"]) fails :no_answer(["steam"])
  expect start().tracker.entry(permit)?.suspension == :lost_verification("feeder")
}

test "a controller that was left out has to answer when it comes back" {
  _ = start()
  _ = StoredTracker(["power"])
  Controllers.apply(:go_offline("water"))
  expect start() fails :no_answer(["water"])
}

test "a report that's cut short at a restart adds to the last one, and won't do for a new one" {
  var stored = stored_isolated_at(["feeder", "inlet"])
  permit = stored.issue("pump")
  partial = Report { parts: [], links: [Link { from: "tank", to: "pump" }] }
  Controllers.read.answer_next(:cut_short(:report(partial)))
  expect StoredTracker(["steam", "power", "water"]) fails :no_answer(["steam"])

  Controllers.read.answer_next(:cut_short(:report(partial)))
  stored = start()
  expect stored.tracker.entry(permit)?.suspension == :bypassed(["tank", "pump"])
  expect stored.tracker.is_verified("feeder") and missing_links(stored.tracker) == []
}

test "a permit means nothing to a tracker that has another record, or none" {
  var stored = stored_isolated_at(["feeder", "inlet"])
  permit = stored.issue("pump")
  Store.apply(:set_record(none))
  var other = stored_isolated_at(["feeder", "inlet"])
  _ = other.issue("pump")
  expect other.close(permit) fails :permit_not_open
  expect stored.close(permit) fails :taken_over
  expect Tracker(["power", "water"]).entry(permit) is none
}

test "a restart acts on the answer of a controller that has moved in the list" {
  var stored = stored_isolated_at(["feeder", "inlet"])
  permit = stored.issue("pump")
  Controllers.apply(:energize("feeder"))

  stored = StoredTracker(["water", "power"])
  expect stored.tracker.entry(permit)?.suspension == :lost_verification("feeder")
  expect stored.tracker.lock_tags("feeder") == ["ana"] and stored.tracker.is_verified("inlet")
}

test "silent controllers are named in the order that the latest start gave them" {
  _ = start()
  var stored = StoredTracker(["water", "power"])
  for controller in ["power", "water"] { Controllers.apply(:go_offline(controller)) }
  expect stored.refresh() fails :no_answer(["water", "power"])
}

test "a point's tags keep their order through a restart, and the list of all locks is sorted" {
  var stored = start()
  for tag in ["cy", "ana", "Ben"] { stored.apply_lock("feeder", tag) }
  if each(false, true) { stored = start() }
  expect stored.tracker.lock_tags("feeder") == ["cy", "ana", "Ben"]
  expect locks(stored.tracker) == ["feeder/Ben", "feeder/ana", "feeder/cy"]

  stored.release_lock("feeder", "cy")
  expect stored.tracker.lock_tags("feeder") == ["Ben", "ana"]
}

test "a restart with no controllers keeps the locks, and suspends a permit for good" {
  var stored = stored_isolated_at(["feeder", "inlet"])
  first = stored.issue("pump")

  stored = StoredTracker([])
  expect locks(stored.tracker) == ["feeder/ana", "inlet/ana"]
  expect stored.tracker.entry(first)?.suspension == :lost_verification("feeder")

  stored = start()
  expect stored.tracker.entry(first)?.suspension == :lost_verification("feeder")
  expect stored.issue("pump") fails :not_isolated(["tank", "inlet", "pump"])
  for point in ["feeder", "inlet"] { stored.record_dead(point) }
  second = stored.issue("pump")
  expect stored.tracker.entry(second)?.number == 2
  expect stored.tracker.entry(second)?.points == Set.of([Text("feeder"), Text("inlet")])
}
