// A tracker's permits, its lists and the wording of its refusals.

import lockout { Controllers, Refusal, Report, Suspension }
import ./helpers { isolated_at, locks }

with lockout

test "a suspended permit is replaced by a new one, after a new test" {
  var tracker = isolated_at(["feeder", "inlet"])
  first = tracker.issue("pump")
  Controllers.apply(:energize("inlet"))
  tracker.refresh()
  expect tracker.entry(first)?.suspension == :lost_verification("inlet")

  Controllers.apply(:de_energize("inlet"))
  expect tracker.issue("pump") fails :not_isolated(["tank", "inlet", "pump"])
  tracker.record_dead("inlet")
  expect tracker.issue("pump") succeeds
  expect tracker.open_permits().map(permit => tracker.is_active(permit)) == [false, true]
}

test "one tracker's permit means nothing to another, even with the same number" {
  var here = isolated_at(["feeder", "inlet"]), there = isolated_at(["feeder", "inlet"])
  ours = here.issue("pump")
  theirs = there.issue("pump")
  expect not here.is_active(theirs) and here.entry(theirs) is none
  expect here.close(theirs) fails :permit_not_open
  expect here.is_active(ours)
}

test "every lock and live test is listed in order, even if its part is no longer reported" {
  var tracker = isolated_at(["main", "inlet", "bleed"])
  tracker.apply_lock("main", "Zoe")
  tracker.apply_lock("inlet", "al")
  tracker.release_lock("bleed", "ana")
  for part in ["pump", "main", "bleed", "feeder"] { tracker.record_live(part) }
  tracker.record_dead("pump")
  Controllers.apply(:set_report("power", Report { parts: [], links: [] }))
  tracker.refresh()

  expect locks(tracker) == ["inlet/al", "inlet/ana", "main/Zoe", "main/ana"]
  expect tracker.live_parts() == ["bleed", "feeder", "main"]
}

test "each refusal and suspension prints as a sentence that names what's wrong" {
  refusals: List<(Refusal, Text)> = [
    (:no_answer(["power", "water"]), "no answer from power, water"),
    (:not_a_point("pump"), "pump isn't reported as an isolation point"),
    (:tag_in_use("main", "ana"), "main already has a lock tagged ana"),
    (:no_such_lock("main", "ana"), "main has no lock tagged ana"),
    (:not_locked("main"), "main has to be locked before it's tested dead"),
    (:still_energized("main"), "main is reported as energized"),
    (:not_equipment("main"), "main isn't reported as equipment"),
    (:not_isolated(["tank", "pump"]), "no verified isolation on the path tank - pump"),
    (:lock_in_use("main", [1, 3]), "main is held by open permits: 1, 3"),
    (:permit_not_open, "the permit is closed, or came from another tracker"),
    (:link_still_reported("main", "pump"), "the link main - pump is still reported"),
    (:no_such_link("main", "pump"), "there's no link main - pump"),
    (:not_saved, "the record was not saved"),
    (:taken_over, "a newer tracker has taken over the store"),
    (:not_loaded, "the store couldn't load the record"),
    (:damaged_record, "the record is damaged"),
    (:same_tag("ana"), "ana is both the outgoing and the incoming tag"),
    (:no_locks("ana"), "no lock is tagged ana"),
  ]

  suspensions: List<(Suspension, Text)> = [
    (:lost_verification("main"), "main has lost its verification"),
    (:bypassed(["tank", "pump"]), "energy can get round the locks by tank - pump"),
    (:equipment_not_reported, "the equipment is no longer reported"),
  ]

  for (refusal, sentence) in refusals { expect "{refusal}" == sentence }
  for (reason, sentence) in suspensions { expect "{reason}" == sentence }
}
