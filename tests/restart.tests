// These see a stored tracker, and the scripted store, as their users do.

import codec
import lockout { Controllers, Link, Report, Store, StoredTracker, Tracker }
import sim
import tasks
import ./helpers { leave_out, locks, missing_links, report_of, start, stored_isolated_at }

with lockout

test "locks, permits and their numbering survive a restart" {
  var stored = stored_isolated_at(["inlet", "feeder"])
  stored.apply_lock("feeder", "ben")
  permit = stored.issue("pump")

  stored = start()
  expect stored.tracker.is_active(permit)
  expect stored.tracker.entry(permit)?.points == Set.of([Text("feeder"), Text("inlet")])
  expect locks(stored.tracker) == ["feeder/ana", "feeder/ben", "inlet/ana"]
  expect stored.release_lock("inlet", "ana") fails :lock_in_use("inlet", [1])
  stored.close(permit)

  stored = start()
  expect stored.tracker.open_permits().is_empty()
  next = stored.issue("pump")
  expect stored.tracker.entry(next)?.number == 2
}

test "a live test and its suspension survive a restart" {
  var stored = stored_isolated_at(["feeder", "inlet"])
  permit = stored.issue("pump")
  stored.record_live("pump")
  expect stored.tracker.entry(permit)?.suspension == :bypassed(["pump"])

  stored = start()
  expect stored.tracker.entry(permit)?.suspension == :bypassed(["pump"])
  expect stored.tracker.live_parts() == ["pump"]
  expect stored.issue("pump") fails :not_isolated(["pump"])
  stored.record_dead("pump")
  expect stored.issue("pump") succeeds
}

test "a live test on a part that has dropped out of the reports survives a restart" {
  var stored = stored_isolated_at(["feeder", "inlet"])
  water = leave_out("water", "pump")
  stored.refresh()
  expect stored.record_live("pump") succeeds
  for name in ["pmup", "grid"] { expect stored.record_live(name) fails :not_a_point(name) }
  expect stored.record_dead("pump") fails :not_a_point("pump")
  Controllers.apply(:set_report("water", water))

  stored = start()
  expect stored.tracker.live_parts() == ["pump"]
  expect stored.issue("pump") fails :not_isolated(["pump"])
  stored.record_dead("pump")
  permit = stored.issue("pump")
  expect stored.tracker.entry(permit)?.number == 1
  expect stored.tracker.entry(permit)?.points == Set.of([Text("feeder"), Text("inlet")])
}

test "missing links survive a restart, in order" {
  var stored = stored_isolated_at(["inlet"])
  Controllers.apply(:set_report("power", Report { parts: [], links: [] }))
  stored.refresh()

  stored = start()
  expect missing_links(stored.tracker) == ["grid-main", "main-feeder", "feeder-pump"]
  expect stored.issue("pump") fails :not_isolated(["feeder", "pump"])
}

test "a restart acts on its own reading, and saves that" {
  var stored = stored_isolated_at(["main", "feeder", "inlet"])
  permit = stored.issue("pump")
  Controllers.apply(:energize("feeder"))

  stored = start()
  expect stored.tracker.entry(permit)?.suspension == :lost_verification("feeder")
  expect stored.release_lock("main", "ana") fails :lock_in_use("main", [1])
  Controllers.apply(:de_energize("feeder"))

  stored = start()
  expect stored.tracker.entry(permit)?.suspension == :lost_verification("feeder")
  expect stored.tracker.lock_tags("feeder") == ["ana"] and not stored.tracker.is_verified("feeder")
}

test "a restart needs an answer only from a new controller, and forgets one that's left out" {
  var stored = stored_isolated_at(["feeder", "inlet"])
  permit = stored.issue("pump")
  Controllers.apply(:go_offline("water"))
  stored = start()
  expect stored.tracker.is_active(permit)
  expect stored.issue("pump") fails :no_answer(["water"])

  Controllers.apply(:come_online("water"))
  expect StoredTracker(["power", "water", "steam"]) fails :no_answer(["steam"])
  expect stored.apply_lock("main", "ana") succeeds

  stored = StoredTracker(["power"])
  expect stored.tracker.entry(permit)?.suspension is not none
  expect stored.tracker.lock_tags("inlet") == ["ana"]
  expect missing_links(stored.tracker) == ["tank-inlet", "inlet-pump", "pump-bleed"]
}

test "while saves fail, only a live test and a reading take effect" {
  var stored = stored_isolated_at(["feeder", "inlet"])
  permit = stored.issue("pump")
  Store.apply(:fail_saves)
  expect stored.refresh() succeeds
  expect stored.apply_lock("main", "ana") fails :not_saved
  expect stored.issue("pump") fails :not_saved
  expect stored.close(permit) fails :not_saved
  expect stored.tracker.lock_tags("main").is_empty()
  expect stored.tracker.is_active(permit) and stored.tracker.open_permits().size == 1

  expect stored.record_live("feeder") fails :not_saved
  expect stored.tracker.entry(permit)?.suspension == :lost_verification("feeder")
  expect stored.refresh() fails :not_saved

  Store.apply(:recover)
  stored.refresh()
  saves = Store.save.calls.size
  stored.refresh()
  expect Store.save.calls.size == saves

  stored = start()
  expect stored.tracker.entry(permit)?.suspension == :lost_verification("feeder")
  expect stored.tracker.live_parts() == ["feeder"]
}

test "a start takes the store over, and a save that landed after all is undone by the next" {
  var first = stored_isolated_at(["feeder", "inlet"]), second = start()
  permit = second.issue("pump")
  expect first.release_lock("feeder", "ana") fails :taken_over

  Store.apply(:save_but_report_failure)
  expect second.apply_lock("main", "ana") fails :not_saved
  expect second.tracker.lock_tags("main").is_empty()
  Store.apply(:recover)
  second.apply_lock("bleed", "ana")

  third = start()
  expect locks(third.tracker) == ["bleed/ana", "feeder/ana", "inlet/ana"]
  expect third.tracker.is_active(permit)
}

test "a start is refused if the record is damaged or can't be loaded, and leaves it as it was" {
  _ = stored_isolated_at(["feeder"])
  whole = Store.record else panic("it has saved")
  reads = Controllers.read.calls.size
  is_cut = each(false, true)
  for at in 0..whole.size {
    Store.apply(:set_record(whole))
    Store.apply(if is_cut { :cut_to(at) } else { :change_byte(at) })
    damaged = Store.record
    expect start() fails :damaged_record
    expect Store.record == damaged
  }

  Store.apply(:set_record(whole))
  Store.apply(:fail_loads)
  expect start() fails :not_loaded
  expect Store.record == whole and Controllers.read.calls.size == reads

  Store.apply(:recover)
  expect start().tracker.is_verified("feeder")
}

test "a suspended permit holds a lock that has lost its verification, through a restart" {
  var stored = stored_isolated_at(["main", "feeder", "inlet"])
  permit = stored.issue("pump")
  stored.record_live("feeder")
  for report in [Report { parts: [], links: [] }, report_of("power")] {
    Controllers.apply(:set_report("power", report))
    stored.refresh()
    expect not stored.tracker.is_verified("main")
    expect stored.release_lock("main", "ana") fails :lock_in_use("main", [1])
  }

  stored = start()
  expect stored.release_lock("main", "ana") fails :lock_in_use("main", [1])
  stored.close(permit)
  expect stored.release_lock("main", "ana") succeeds
}

test "a suspended permit holds an untested lock, unless that's beyond a verified point" {
  var stored = stored_isolated_at(["feeder", "inlet"])
  _ = stored.issue("pump")
  stored.apply_lock("bleed", "ana")
  expect stored.release_lock("bleed", "ana") succeeds
  for point in ["bleed", "main"] { stored.apply_lock(point, "ana") }
  stored.record_live("pump")
  expect stored.release_lock("bleed", "ana") fails :lock_in_use("bleed", [1])
  expect stored.release_lock("main", "ana") succeeds

  stored.apply_lock("bleed", "ben")
  expect stored.hand_over("ana", "ben") fails :lock_in_use("bleed", [1])
  expect stored.hand_over("ana", "cy") == ["bleed", "feeder", "inlet"]
}

test "a first start needs every controller, and a store that saves" {
  Controllers.apply(:go_offline("water"))
  expect start() fails :no_answer(["water"])
  Controllers.apply(:come_online("water"))
  Store.apply(:fail_saves)
  expect start() fails :not_saved
  expect Store.record is none

  Store.apply(:recover)
  _ = start()
  expect Store.write_count == 1
}

test "a start that can't save leaves the running tracker in charge" {
  var stored = start()
  Store.apply(:fail_saves)
  expect start() fails :not_saved
  Store.apply(:recover)
  expect stored.apply_lock("main", "ana") succeeds
}

test "a load that gets no answer isn't taken for an empty store" {
  _ = stored_isolated_at(["feeder"])
  Store.load.answer_next(each(:timed_out, :canceled, :malformed))
  expect start() fails :not_loaded
}

test "each silent controller keeps its own report, however they're now named" {
  var stored = stored_isolated_at(["feeder", "inlet"])
  permit = stored.issue("pump")
  for controller in ["power", "water"] { Controllers.apply(:go_offline(controller)) }
  expect StoredTracker(["steam", "water", "gas"]) fails :no_answer(["steam", "gas"])
  stored = StoredTracker(each(["water", "power"].list(), ["water", "power", "water"].list()))
  expect stored.tracker.is_active(permit) and missing_links(stored.tracker) == []

  Controllers.apply(:come_online("power"))
  expect stored.refresh() fails :no_answer(_)
  expect stored.tracker.is_active(permit) and missing_links(stored.tracker) == []
}

test "a new controller can take an old one's place without suspending anything" {
  var stored = stored_isolated_at(["feeder", "inlet"])
  permit = stored.issue("pump")
  Controllers.read.answer_next(:report(report_of("water")))
  stored = StoredTracker(["hydraulics", "power"])
  expect stored.tracker.is_active(permit) and missing_links(stored.tracker) == []
  expect StoredTracker(["hydraulics", "power"]) succeeds
}

test "a start that a new controller stops doesn't use up a report of a moment's energy" {
  var stored = stored_isolated_at(["feeder", "inlet"])
  permit = stored.issue("pump")
  Controllers.apply(:energize("feeder"))
  Controllers.apply(:de_energize("feeder"))
  expect StoredTracker(["power", "water", "steam"]) fails :no_answer(["steam"])
  expect start().tracker.entry(permit)?.suspension == :lost_verification("feeder")
}

test "a controller that was left out has to answer when it comes back" {
  _ = start()
  _ = StoredTracker(["power"])
  Controllers.apply(:go_offline("water"))
  expect start() fails :no_answer(["water"])
}

test "a report that's cut short at a restart adds to the last one, and won't do for a new one" {
  var stored = stored_isolated_at(["feeder", "inlet"])
  permit = stored.issue("pump")
  partial = Report { parts: [], links: [Link { from: "tank", to: "pump" }] }
  Controllers.read.answer_next(:cut_short(:report(partial)))
  expect StoredTracker(["steam", "power", "water"]) fails :no_answer(["steam"])

  Controllers.read.answer_next(:cut_short(:report(partial)))
  stored = start()
  expect stored.tracker.entry(permit)?.suspension == :bypassed(["tank", "pump"])
  expect stored.tracker.is_verified("feeder") and missing_links(stored.tracker) == []
}

test "a refused call saves its reading, or else fails as not saved" {
  var stored = stored_isolated_at(["feeder", "inlet"])
  permit = stored.issue("pump")
  Controllers.apply(:energize("feeder"))
  Controllers.apply(:de_energize("feeder"))
  if each(false, true) {
    expect stored.issue("pump") fails :not_isolated(["feeder", "pump"])
  } else {
    Store.apply(:fail_saves)
    expect stored.issue("pump") fails :not_saved
    expect stored.apply_lock("pump", "ana") fails :not_saved
    expect not stored.tracker.is_active(permit)
    Store.apply(:recover)
    expect stored.apply_lock("pump", "ana") fails :not_a_point("pump")
  }

  expect start().tracker.entry(permit)?.suspension == :lost_verification("feeder")
}

test "a dead test that isn't saved leaves a live test standing, but its reading takes effect" {
  var stored = stored_isolated_at(["feeder", "inlet"])
  permit = stored.issue("pump")
  stored.apply_lock("main", "ana")
  stored.record_live("main")
  Controllers.apply(:energize("inlet"))
  Store.apply(:fail_saves)
  expect stored.record_dead("main") fails :not_saved
  expect stored.tracker.live_parts() == ["main"] and not stored.tracker.is_verified("main")
  expect stored.tracker.entry(permit)?.suspension == :lost_verification("inlet")
}

test "an older tracker still suspends its own permits, and writes nothing" {
  var older = stored_isolated_at(["feeder", "inlet"])
  permit = older.issue("pump")
  _ = start()
  record = Store.record
  expect older.refresh() succeeds
  expect older.apply_lock("pump", "ana") fails :not_a_point("pump")
  expect older.record_live("pump") fails :taken_over
  expect not older.tracker.is_active(permit)
  expect older.close(permit) fails :taken_over
  expect older.refresh() fails :taken_over
  expect older.tracker.open_permits().size == 1 and Store.record == record
}

test "a permit means nothing to a tracker that has another record, or none" {
  var stored = stored_isolated_at(["feeder", "inlet"])
  permit = stored.issue("pump")
  Store.apply(:set_record(none))
  var other = stored_isolated_at(["feeder", "inlet"])
  _ = other.issue("pump")
  expect other.close(permit) fails :permit_not_open
  expect stored.close(permit) fails :taken_over
  expect Tracker(["power", "water"]).entry(permit) is none
}

// The package wrote this before it had handovers. Ana has verified the feeder and the inlet for
// permit 1, and the main has cy's lock and a live test.
const earlier_record = """
  AAAAAAAAAgKCRt03330YoYLGDe2Cg/Rht7Kg3gEHYh9pT9JYbvbtOB81bCz4raEdhFneAYOzLahc+9JiRXBvd2Vy
  RXdhdGVyhX8QQxpYXhe2q+0BYkZmZWVkZXJFaW5sZXSDJHParZ/XpgJhCrgVRG1haW5EZ3JpZEZmZWVkZXJEbWFp
  bkRwdW1wRmZlZWRlckVpbmxldER0YW5rRHB1bXBFaW5sZXRFYmxlZWREcHVtcGFEbWFpbm5EZ3JpZGFEbWFpbkRt
  YWluYkRncmlkRmZlZWRlckZmZWVkZXJiRG1haW5EcHVtcERwdW1wY0ZmZWVkZXJFaW5sZXRFYmxlZWREdGFua2FF
  aW5sZXRFaW5sZXRiRHRhbmtEcHVtcEVibGVlZGFEcHVtcGZGZmVlZGVyYUNhbmFFaW5sZXRhQ2FuYURtYWluYUJj
  eaEEZFp2a1PbhebgAWJGZmVlZGVyRWlubGV0RHB1bXCiAiRzGPyjAmEKuBVEbWFpbkRncmlkRmZlZWRlckRtYWlu
  RHB1bXBGZmVlZGVyowPfMFA7BVFEZ3JpZMAXMgFEbWFpbsC08gBGZmVlZGVywLTyAKMCYQq4FUVpbmxldER0YW5r
  RHB1bXBFaW5sZXRFYmxlZWREcHVtcKQD3zBQOwVRRHRhbmvAFzIBRWlubGV0wKAmAERwdW1wwIXmAEVibGVlZMBJ
  xwA=
  """

test "a record from before handovers still loads, and its locks can be handed over" {
  record = codec.from_base64_wrapped(earlier_record) else panic("it's base64")
  Store.apply(:set_record(record))
  var stored = start()
  expect stored.hand_over("ana", "ben") == ["feeder", "inlet"]
  expect locks(stored.tracker) == ["feeder/ben", "inlet/ben", "main/cy"]
  expect stored.tracker.open_permits().map(permit => stored.tracker.is_active(permit)) == [true]
  expect stored.tracker.live_parts() == ["main"]
}

// Each answer takes a second to arrive, so that other trackers can act in the meantime.
type SlowNetwork {}

SlowNetwork is Controllers {
  fn read(self, controller: Str) -> Controllers.read {
    answer = Controllers.read(controller)
    _ = tasks.sleep(1s)
    answer
  }
}

test "a start keeps both its own reading and what an older tracker saved in the meantime" {
  sim.set_max_delay(0ms)
  var older = stored_isolated_at(["feeder", "inlet"])
  permit = older.issue("pump")
  Controllers.apply(:energize("feeder"))
  Controllers.apply(:de_energize("feeder"))
  (_, newer) = tasks.all(
    () => {
      _ = tasks.sleep(500ms)
      older.record_live("bleed")
    },
    () => with Controllers = SlowNetwork {} { start() },
  )

  expect newer.tracker.live_parts() == ["bleed"]
  expect newer.tracker.entry(permit)?.suspension == :bypassed(["bleed", "pump"])
  expect not newer.tracker.is_verified("feeder")
  expect older.apply_lock("main", "ana") fails :taken_over
}

// Each save takes a second to arrive, so that other trackers can save first.
type SlowStore {}

SlowStore is Store {
  fn load(self) -> Store.load { Store.load() }

  fn save(self, record: [u8], expected: [u8]?) -> Store.save {
    _ = tasks.sleep(1s)
    Store.save(record, expected)
  }
}

test "a start is refused as not saved if an older tracker never stops saving" {
  sim.set_max_delay(0ms)
  var older = start()
  _ = tasks.all(
    () => for n in 0..100 {
      _ = tasks.sleep(700ms)
      older.apply_lock("main", "{n}")
    },
    () => with Store = SlowStore {} { expect start() fails :not_saved },
  )

  expect start().tracker.lock_tags("main").size == 100
}

// In tenths of a second. Most are too short for a slow save to get in.
type Pause = Int where 0 <= it <= 12

test "however often an older tracker saves, a start ends, and just one of them carries on" (
  pauses: List<Pause>,
) {
  sim.set_max_delay(0ms)
  var older = start(), accepted = Set<Text>()
  began = Clock.monotonic()
  (_, is_started) = tasks.all(
    () => for at, tenths in pauses {
      _ = tasks.sleep(100ms * tenths + 1us)
      older.apply_lock("main", "{at}") catch :taken_over { break }
      accepted.add("{at}")
    },
    () => with Store = SlowStore {} {
      var has_started = true
      { _ = start() } catch :not_saved { has_started = false }

      // A start has five tries, and is refused only once they're used up.
      elapsed = Clock.monotonic() - began
      expect elapsed <= 5s and (has_started or elapsed == 5s)
      has_started
    },
  )

  if is_started {
    expect older.apply_lock("bleed", "ana") fails :taken_over
  } else {
    expect older.apply_lock("bleed", "ana") succeeds
  }

  expect Set.of(start().tracker.lock_tags("main")) == accepted
}

test "a silent controller stops a start if another start has just left it out" {
  sim.set_max_delay(0ms)
  _ = start()
  Controllers.apply(:go_offline("water"))
  _ = tasks.all(
    () => with Controllers = SlowNetwork {} { expect start() fails :no_answer(["water"]) },
    () => {
      _ = tasks.sleep(500ms)
      _ = StoredTracker(["power"])
    },
  )
}

// Starts a tracker and applies three locks. Returns the tags of those that were accepted.
fn lock_main(name: Str) -> List<Text> {
  var stored = start() catch _ { return [] }
  ["1", "2", "3"].map(n => "{name} {n}").filter(tag => {
    {
      stored.apply_lock("main", tag)
      true
    } catch _ {
      false
    }
  })
}

test "whatever calls are lost or late, trackers that run at once lose no lock that was accepted" {
  _ = start()
  var accepted = List<Text>()
  simulate(() => {
    accepted = tasks.map(["ana", "ben", "cy"], name => lock_main(name)).flat_map(tags => tags)
  })

  expect Set.of(start().tracker.lock_tags("main")).has_all(Set.of(accepted))
}
