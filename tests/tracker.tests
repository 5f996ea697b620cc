// These see the package, and its fakes, as its users do.

import lockout { Controllers, Link, Part, Permit, Refusal, Report, Suspension, Tracker }
import sim
import tasks
import ./helpers {
  describe, isolated_at, leave_out, locks, missing_links, refresh_slowly, report_of,
}

with lockout

test "a tracker can't start without every controller" {
  expect Tracker(["power", "steam", "water"]) fails :no_answer(["steam"])
}

test "a dead test is checked against a fresh reading" {
  var tracker = isolated_at([])
  tracker.apply_lock("feeder", "ana")
  Controllers.apply(:energize("feeder"))
  expect tracker.record_dead("feeder") fails :still_energized("feeder")

  Controllers.apply(:de_energize("feeder"))
  tracker.record_dead("feeder")
  expect tracker.is_verified("feeder") and tracker.lock_tags("feeder") == ["ana"]
}

test "a silent controller doesn't hide another's re-energized point" {
  var tracker = isolated_at(["feeder", "inlet"])
  Controllers.apply(:energize("inlet"))
  Controllers.read.answer_next(each(:offline, :timed_out, :canceled, :malformed))
  expect tracker.refresh() fails :no_answer(["power"])
  expect tracker.is_verified("feeder") and not tracker.is_verified("inlet")
}

test "a live test counts even while the controllers are offline" {
  var tracker = isolated_at(["feeder"])
  Controllers.apply(:go_offline("power"))
  tracker.record_live("feeder")
  expect not tracker.is_verified("feeder")
  expect tracker.record_dead("feeder") fails :no_answer(["power"])

  Controllers.apply(:come_online("power"))
  expect tracker.record_dead("feeder") succeeds
}

test "scripted changes happen at their times, in whatever order they were given" {
  var tracker = isolated_at(["feeder", "inlet"])
  Controllers.apply_after(20m, :set_report("water", Report { parts: [], links: [] }))
  Controllers.apply_after(10m, :energize("feeder"))
  for (is_feeder_verified, is_inlet_verified) in [(true, true), (false, true), (false, false)] {
    tracker.refresh()
    expect tracker.is_verified("feeder") == is_feeder_verified
    expect tracker.is_verified("inlet") == is_inlet_verified
    _ = tasks.sleep(10m)
  }
}

test "a point that's energized for a moment between two refreshes suspends its permit" {
  var tracker = isolated_at(["feeder", "inlet"])
  permit = tracker.issue("pump")
  Controllers.apply_after(10m, :energize("feeder"))
  Controllers.apply_after(11m, :de_energize("feeder"))
  _ = tasks.sleep(20m)
  tracker.refresh()
  expect tracker.entry(permit)?.suspension == :lost_verification("feeder")
  expect tracker.record_dead("feeder") succeeds
}

test "a permit holds its locks from when it's issued until it's closed" {
  var tracker = isolated_at(["feeder", "inlet", "bleed"])
  permit = tracker.issue("pump")
  expect tracker.is_active(permit)
  point = each("feeder", "inlet", "bleed")
  expect tracker.release_lock(point, "ana") fails :lock_in_use(point, [1])

  tracker.close(permit)
  tracker.release_lock(point, "ana")
  expect not tracker.is_active(permit) and tracker.open_permits().is_empty()
}

test "a permit is never issued on an old reading" {
  var tracker = isolated_at(["feeder", "inlet"])
  Controllers.apply(:add_link("water", Link { from: "tank", to: "pump" }))
  expect tracker.issue("pump") fails :not_isolated(["tank", "pump"])
}

test "a silent controller stops new permits, and leaves the others active" {
  var tracker = isolated_at(["feeder", "inlet"])
  permit = tracker.issue("pump")
  Controllers.apply(:go_offline("water"))
  expect tracker.issue("pump") fails :no_answer(["water"])
  expect tracker.is_active(permit) and tracker.open_permits().size == 1
}

test "a suspended permit is replaced by a new one, after a new test" {
  var tracker = isolated_at(["feeder", "inlet"])
  first = tracker.issue("pump")
  Controllers.apply(:energize("inlet"))
  tracker.refresh()
  expect tracker.entry(first)?.suspension == :lost_verification("inlet")

  Controllers.apply(:de_energize("inlet"))
  expect tracker.issue("pump") fails :not_isolated(["tank", "inlet", "pump"])
  tracker.record_dead("inlet")
  expect tracker.issue("pump") succeeds
  expect tracker.open_permits().map(permit => tracker.is_active(permit)) == [false, true]
}

test "one tracker's permit means nothing to another, even with the same number" {
  var here = isolated_at(["feeder", "inlet"]), there = isolated_at(["feeder", "inlet"])
  ours = here.issue("pump")
  theirs = there.issue("pump")
  expect not here.is_active(theirs) and here.entry(theirs) is none
  expect here.close(theirs) fails :permit_not_open
  expect here.is_active(ours)
}

test "whatever calls are lost or late, a re-energized point gets no permit" {
  var tracker = isolated_at(["feeder", "inlet"])
  permit = tracker.issue("pump")
  Controllers.apply(:energize("inlet"))
  simulate(() => {
    expect tracker.issue("pump") fails :no_answer(_) | :not_isolated(["inlet", "pump"])
  })

  tracker.refresh()
  expect not tracker.is_active(permit) and tracker.open_permits().size == 1
}

test "a report that's cut short still suspends a permit, if it shows a hazard" {
  var tracker = isolated_at(["feeder", "inlet"])
  permit = tracker.issue("pump")
  live_feeder = Part { name: "feeder", kind: :breaker, is_energized: true }
  (partial, reason) = each(
    (Report { parts: [live_feeder], links: [] }, Suspension.lost_verification("feeder")),
    (
      Report { parts: [], links: [Link { from: "tank", to: "pump" }] },
      Suspension.bypassed(["tank", "pump"]),
    ),
  )

  refresh_slowly(edit tracker, partial)
  expect tracker.entry(permit)?.suspension == reason
  expect tracker.is_verified("feeder") == partial.parts.is_empty()
}

test "what a report that's cut short leaves out still stands" {
  var tracker = isolated_at(["feeder", "inlet"])
  permit = tracker.issue("pump")
  refresh_slowly(edit tracker, Report { parts: [], links: [] })
  expect tracker.is_active(permit)
}

// The power controller takes this long, and the water controller answers at once.
type SlowPower { delay: Duration }

SlowPower is Controllers {
  fn read(self, controller: Str) -> Controllers.read {
    if controller == "power" {
      _ = tasks.sleep(@delay)
      return :report(Report { parts: [], links: [] })
    }

    :report(Report { parts: [Part { name: "inlet", kind: :valve, is_energized: true }], links: [] })
  }
}

test "a controller has five seconds to answer, and one that hangs doesn't hide the next" {
  sim.set_max_delay(0ms)
  var tracker = isolated_at(["feeder", "inlet"])
  delay = each(5s - 1ms, 5s + 1ms, 1h)
  start = Clock.monotonic()
  with Controllers = SlowPower { delay } {
    if delay < 5s {
      expect tracker.refresh() succeeds
    } else {
      expect tracker.refresh() fails :no_answer(["power"])
    }
  }

  expect Clock.monotonic() - start == min(delay, 5s) and not tracker.is_verified("inlet")
}

test "a controller that the caller's deadline leaves unread is named as silent" {
  var tracker = isolated_at(["feeder", "inlet"])
  with Controllers = SlowPower { delay: 1h } {
    _ = tasks.within(4s, () => {
      expect tracker.refresh() fails :no_answer(["power", "water"])
    })
  }
}

test "a supply that drops out of a report still has to be locked out" {
  var tracker = isolated_at(["inlet"])
  power = report_of("power")
  Controllers.apply(:set_report("power", Report { parts: [], links: [] }))
  expect tracker.issue("pump") fails :not_isolated(["feeder", "pump"])
  expect missing_links(tracker) == ["grid-main", "main-feeder", "feeder-pump"]

  Controllers.apply(:set_report("power", power))
  expect missing_links(tracker).size == 3
  tracker.refresh()
  expect missing_links(tracker) == []
  tracker.apply_lock("feeder", "ana")
  tracker.record_dead("feeder")
  permit = tracker.issue("pump")
  expect tracker.entry(permit)?.points == Set.of([Text("feeder"), Text("inlet")])
}

test "a link that only a cut-short report showed still counts after a whole one" {
  var tracker = isolated_at(["feeder", "inlet"])
  refresh_slowly(edit tracker, Report { parts: [], links: [Link { from: "tank", to: "pump" }] })
  expect tracker.issue("pump") fails :not_isolated(["tank", "pump"])
}

test "a link is missing only if nobody reports it either way round, and is listed once" {
  var tracker = isolated_at([])
  water = report_of("water")
  Controllers.apply(:add_link("water", Link { from: "pump", to: "feeder" }))
  Controllers.apply(:add_link("water", Link { from: "pump", to: "pump" }))
  tracker.refresh()
  Controllers.apply(:set_report("power", Report { parts: [], links: [] }))
  tracker.refresh()
  expect missing_links(tracker) == ["grid-main", "main-feeder"]

  Controllers.apply(:set_report("water", water))
  tracker.refresh()
  expect missing_links(tracker) == ["grid-main", "main-feeder", "feeder-pump", "pump-pump"]
}

// The feeder and the inlet are verified, and a generator on the pump has dropped out of the
// reports. Returns the report that had it too.
fn with_dropped_generator() -> (Tracker, Report) {
  power = report_of("power")
  with_generator = Report {
    parts: power.parts + [Part { name: "generator", kind: :source, is_energized: true }],
    links: power.links + [Link { from: "generator", to: "pump" }],
  }

  Controllers.apply(:set_report("power", with_generator))
  var tracker = isolated_at(["feeder", "inlet"])
  Controllers.apply(:set_report("power", power))
  expect tracker.issue("pump") fails :not_isolated(["generator", "pump"])
  (tracker, with_generator)
}

test "a link that's confirmed gone stops counting, until it's reported again" {
  var (tracker, with_generator) = with_dropped_generator()
  (from, to) = each(("pump", "generator"), ("generator", "pump"))
  tracker.confirm_link_gone(from, to)
  expect missing_links(tracker) == []
  expect tracker.confirm_link_gone(from, to) fails :no_such_link(from, to)
  permit = tracker.issue("pump")

  Controllers.apply(:set_report("power", with_generator))
  tracker.refresh()
  expect tracker.entry(permit)?.suspension == :bypassed(["generator", "pump"])
}

test "a link can be confirmed gone only if it counts, and a fresh reading agrees" {
  var (tracker, with_generator) = with_dropped_generator()
  expect tracker.confirm_link_gone("feeder", "pump") fails :link_still_reported("feeder", "pump")
  expect tracker.confirm_link_gone("grid", "pump") fails :no_such_link("grid", "pump")
  Controllers.apply(:go_offline("water"))
  expect tracker.confirm_link_gone("generator", "pump") fails :no_answer(["water"])
  expect missing_links(tracker) == ["generator-pump"]

  Controllers.apply(:come_online("water"))
  Controllers.apply(:set_report("power", with_generator))
  expect tracker.confirm_link_gone("pump", "generator") fails :link_still_reported(
    "pump",
    "generator",
  )
}

test "confirming that a link is gone changes no permit's points, and revives no permit" {
  var tracker = isolated_at(["feeder", "inlet", "bleed"])
  water = report_of("water")
  suspended = tracker.issue("pump")
  Controllers.apply(:add_link("water", Link { from: "tank", to: "pump" }))
  tracker.refresh()
  Controllers.apply(:set_report("water", water))
  tracker.confirm_link_gone("tank", "pump")
  active = tracker.issue("pump")

  Controllers.apply(:set_report("water", Report {
    ..water,
    links: water.links.filter(link => link.to != "bleed"),
  }))

  tracker.confirm_link_gone("pump", "bleed")
  expect tracker.is_active(active) and not tracker.is_active(suspended)
  expect tracker.release_lock("bleed", "ana") fails :lock_in_use("bleed", [1, 2])
}

test "equipment that's found live has no active permit, and gets none until it's tested dead" {
  var tracker = isolated_at(["feeder", "inlet"])
  first = tracker.issue("pump")
  tracker.record_live("pump")
  expect tracker.entry(first)?.suspension == :bypassed(["pump"])
  expect tracker.issue("pump") fails :not_isolated(["pump"])
  expect tracker.is_verified("feeder") and tracker.is_verified("inlet")

  tracker.record_dead("pump")
  expect not tracker.is_verified("pump")
  expect tracker.apply_lock("pump", "ana") fails :not_a_point("pump")
  second = tracker.issue("pump")
  expect tracker.entry(second)?.number == 2
  expect tracker.is_active(second) and not tracker.is_active(first)
}

test "a live test stands on a linked part that has dropped out of the reports" {
  var tracker = isolated_at(["feeder", "inlet"])
  water = leave_out("water", "pump")
  tracker.refresh()
  expect tracker.record_live("pump") succeeds
  for name in ["pmup", "grid"] { expect tracker.record_live(name) fails :not_a_point(name) }
  expect tracker.record_dead("pump") fails :not_a_point("pump")

  Controllers.apply(:set_report("water", water))
  expect tracker.live_parts() == ["pump"]
  expect tracker.issue("pump") fails :not_isolated(["pump"])
  tracker.record_dead("pump")
  permit = tracker.issue("pump")
  expect tracker.entry(permit)?.number == 1
  expect tracker.entry(permit)?.points == Set.of([Text("feeder"), Text("inlet")])
}

test "a part that nobody describes takes a live test only while a link to it counts" {
  var tracker = isolated_at([])
  _ = leave_out("water", "bleed")
  tracker.refresh()
  if each(false, true) {
    expect tracker.record_live("bleed") succeeds
  } else {
    tracker.confirm_link_gone("pump", "bleed")
    expect tracker.record_live("bleed") fails :not_a_point("bleed")
  }
}

test "a live test on a point that's later reported as equipment is cleared with no lock" {
  var tracker = isolated_at(["feeder", "inlet"])
  tracker.record_live("bleed")
  describe("water", Part { name: "bleed", kind: :equipment, is_energized: false })
  expect tracker.issue("pump") fails :not_isolated(["bleed", "pump"])
  tracker.record_dead("bleed")
  expect tracker.issue("pump") succeeds
}

test "a dead test on equipment that's refused leaves its live test standing" {
  var tracker = isolated_at(["feeder", "inlet"])
  tracker.record_live("pump")
  Controllers.apply(:go_offline("power"))
  expect tracker.record_dead("pump") fails :no_answer(["power"])
  Controllers.apply(:come_online("power"))
  Controllers.apply(:energize("pump"))
  expect tracker.record_dead("pump") fails :still_energized("pump")
  Controllers.apply(:de_energize("pump"))
  expect tracker.issue("pump") fails :not_isolated(["pump"])
}

test "a suspended permit holds the lock that now protects its crew, until it's closed" {
  var tracker = isolated_at(["main", "feeder", "inlet"])
  permit = tracker.issue("pump")
  Controllers.apply(:add_link("power", Link { from: "main", to: "pump" }))
  tracker.refresh()
  expect not tracker.is_active(permit)
  expect tracker.release_lock("main", "ana") fails :lock_in_use("main", [1])
  expect tracker.entry(permit)?.points == Set.of([Text("feeder"), Text("inlet")])

  tracker.close(permit)
  expect tracker.release_lock("main", "ana") succeeds
}

test "a suspended permit holds the lock beyond a live point, until that's verified again" {
  var tracker = isolated_at(["main", "feeder", "inlet"])
  _ = tracker.issue("pump")
  tracker.record_live("feeder")
  expect tracker.release_lock("main", "ana") fails :lock_in_use("main", [1])

  tracker.record_dead("feeder")
  expect tracker.release_lock("main", "ana") succeeds
  expect tracker.release_lock("feeder", "ana") fails :lock_in_use("feeder", [1])
}

test "a suspended permit holds a lock that has lost its verification" {
  var tracker = isolated_at(["main", "feeder", "inlet"])
  permit = tracker.issue("pump")
  tracker.record_live("feeder")
  for report in [Report { parts: [], links: [] }, report_of("power")] {
    Controllers.apply(:set_report("power", report))
    tracker.refresh()
    expect not tracker.is_verified("main")
    expect tracker.release_lock("main", "ana") fails :lock_in_use("main", [1])
  }

  tracker.close(permit)
  expect tracker.release_lock("main", "ana") succeeds
}

test "a suspended permit holds an untested lock, unless that's beyond a verified point" {
  var tracker = isolated_at(["feeder", "inlet"])
  _ = tracker.issue("pump")
  tracker.apply_lock("bleed", "ana")
  expect tracker.release_lock("bleed", "ana") succeeds
  for point in ["bleed", "main"] { tracker.apply_lock(point, "ana") }
  tracker.record_live("pump")
  expect tracker.release_lock("bleed", "ana") fails :lock_in_use("bleed", [1])
  expect tracker.release_lock("main", "ana") succeeds

  tracker.apply_lock("bleed", "ben")
  expect tracker.hand_over("ana", "ben") fails :lock_in_use("bleed", [1])
  expect tracker.hand_over("ana", "cy") == ["bleed", "feeder", "inlet"]
}

test "a refused release names every permit that holds the point, and reads no controller" {
  var tracker = isolated_at(["main", "feeder", "inlet"])
  _ = tracker.issue("pump")
  tracker.record_live("feeder")
  tracker.record_dead("feeder")
  describe("power", Part { name: "feeder", kind: :equipment, is_energized: false })
  active = tracker.issue("pump")
  tracker.apply_lock("main", "bo")

  reads = Controllers.read.calls.size
  expect tracker.release_lock("main", "bo") fails :lock_in_use("main", [1, 2])
  expect tracker.is_active(active) and Controllers.read.calls.size == reads
}

test "a suspended permit holds a lock along a missing link, until that's confirmed gone" {
  var tracker = isolated_at(["main", "feeder", "inlet"])
  power = report_of("power")
  _ = tracker.issue("pump")
  Controllers.apply(:add_link("power", Link { from: "grid", to: "pump" }))
  tracker.refresh()
  Controllers.apply(:set_report("power", power))
  tracker.refresh()
  expect tracker.release_lock("main", "ana") fails :lock_in_use("main", [1])

  tracker.confirm_link_gone("grid", "pump")
  expect tracker.release_lock("main", "ana") succeeds
}

test "equipment that has become a verified point doesn't shield its own crew" {
  var tracker = isolated_at(["main", "feeder", "inlet"])
  _ = tracker.issue("pump")
  tracker.record_live("feeder")
  describe("water", Part { name: "pump", kind: :valve, is_energized: false })
  tracker.refresh()
  tracker.apply_lock("pump", "ana")
  tracker.record_dead("pump")
  point = each("main", "pump")
  expect tracker.release_lock(point, "ana") fails :lock_in_use(point, [1])
}

test "an active permit holds only its own points" {
  var tracker = isolated_at(["main", "feeder", "inlet"])
  permit = tracker.issue("pump")
  tracker.release_lock("main", "ana")
  expect tracker.is_active(permit)
}

test "closing one of many permits leaves the others open, with their locks" {
  var tracker = isolated_at(["main", "inlet"])
  oldest = tracker.issue("pump")
  tracker.apply_lock("feeder", "bo")
  tracker.record_dead("feeder")
  var later = List<Permit>()
  for _ in 0..300 { later.push(tracker.issue("pump")) }

  for at, permit in later {
    tracker.close(permit)
    expect tracker.open_permits().size == later.size - at and tracker.is_active(oldest)
    expect tracker.release_lock("main", "ana") fails :lock_in_use("main", [1])
  }
}

test "every lock and live test is listed in order, even if its part is no longer reported" {
  var tracker = isolated_at(["main", "inlet", "bleed"])
  tracker.apply_lock("main", "Zoe")
  tracker.apply_lock("inlet", "al")
  tracker.release_lock("bleed", "ana")
  for part in ["pump", "main", "bleed", "feeder"] { tracker.record_live(part) }
  tracker.record_dead("pump")
  Controllers.apply(:set_report("power", Report { parts: [], links: [] }))
  tracker.refresh()

  expect locks(tracker) == ["inlet/al", "inlet/ana", "main/Zoe", "main/ana"]
  expect tracker.live_parts() == ["bleed", "feeder", "main"]
}

test "each refusal and suspension prints as a sentence that names what's wrong" {
  refusals: List<(Refusal, Text)> = [
    (:no_answer(["power", "water"]), "no answer from power, water"),
    (:not_a_point("pump"), "pump isn't reported as an isolation point"),
    (:tag_in_use("main", "ana"), "main already has a lock tagged ana"),
    (:no_such_lock("main", "ana"), "main has no lock tagged ana"),
    (:not_locked("main"), "main has to be locked before it's tested dead"),
    (:still_energized("main"), "main is reported as energized"),
    (:not_equipment("main"), "main isn't reported as equipment"),
    (:not_isolated(["tank", "pump"]), "no verified isolation on the path tank - pump"),
    (:lock_in_use("main", [1, 3]), "main is held by open permits: 1, 3"),
    (:permit_not_open, "the permit is closed, or came from another tracker"),
    (:link_still_reported("main", "pump"), "the link main - pump is still reported"),
    (:no_such_link("main", "pump"), "there's no link main - pump"),
    (:not_saved, "the record was not saved"),
    (:taken_over, "a newer tracker has taken over the store"),
    (:not_loaded, "the store couldn't load the record"),
    (:damaged_record, "the record is damaged"),
    (:same_tag("ana"), "ana is both the outgoing and the incoming tag"),
    (:no_locks("ana"), "no lock is tagged ana"),
  ]

  suspensions: List<(Suspension, Text)> = [
    (:lost_verification("main"), "main has lost its verification"),
    (:bypassed(["tank", "pump"]), "energy can get round the locks by tank - pump"),
    (:equipment_not_reported, "the equipment is no longer reported"),
  ]

  for (refusal, sentence) in refusals { expect "{refusal}" == sentence }
  for (reason, sentence) in suspensions { expect "{reason}" == sentence }
}
