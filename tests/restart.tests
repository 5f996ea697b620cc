// These see a stored tracker, and the scripted store, as their users do.

import lockout { Controllers, Report, Store, StoredTracker }

with lockout

fn start() -> StoredTracker { StoredTracker(["power", "water"]) }

fn isolated_at(points: [Str]) -> StoredTracker {
  var stored = start()
  for point in points {
    stored.apply_lock(point, "ana")
    stored.record_dead(point)
  }

  stored
}

fn locks(stored: StoredTracker) -> List<Text> {
  stored.tracker.locks().map(lock => "{lock.point}/{lock.tag}")
}

fn missing_links(stored: StoredTracker) -> List<Text> {
  stored.tracker.missing_links().map(link => "{link.from}-{link.to}")
}

test "locks, permits and their numbering survive a restart" {
  var stored = isolated_at(["inlet", "feeder"])
  stored.apply_lock("feeder", "ben")
  permit = stored.issue("pump")

  stored = start()
  expect stored.tracker.is_active(permit)
  expect stored.tracker.entry(permit)?.points == Set.of([Text("feeder"), Text("inlet")])
  expect locks(stored) == ["feeder/ana", "feeder/ben", "inlet/ana"]
  expect stored.release_lock("inlet", "ana") fails :lock_in_use("inlet", [1])
  stored.close(permit)

  stored = start()
  expect stored.tracker.open_permits().is_empty()
  next = stored.issue("pump")
  expect stored.tracker.entry(next)?.number == 2
}

test "a live test and its suspension survive a restart" {
  var stored = isolated_at(["feeder", "inlet"])
  permit = stored.issue("pump")
  stored.record_live("pump")
  expect stored.tracker.entry(permit)?.suspension == :bypassed(["pump"])

  stored = start()
  expect stored.tracker.entry(permit)?.suspension == :bypassed(["pump"])
  expect stored.tracker.live_parts() == ["pump"]
  expect stored.issue("pump") fails :not_isolated(["pump"])
  stored.record_dead("pump")
  expect stored.issue("pump") succeeds
}

test "missing links survive a restart, in order" {
  var stored = isolated_at(["inlet"])
  Controllers.apply(:set_report("power", Report { parts: [], links: [] }))
  stored.refresh()

  stored = start()
  expect missing_links(stored) == ["grid-main", "main-feeder", "feeder-pump"]
  expect stored.issue("pump") fails :not_isolated(["feeder", "pump"])
}

test "a restart acts on its own reading, and saves that" {
  var stored = isolated_at(["main", "feeder", "inlet"])
  permit = stored.issue("pump")
  Controllers.apply(:energize("feeder"))

  stored = start()
  expect stored.tracker.entry(permit)?.suspension == :lost_verification("feeder")
  expect stored.release_lock("main", "ana") fails :lock_in_use("main", [1])
  Controllers.apply(:de_energize("feeder"))

  stored = start()
  expect stored.tracker.entry(permit)?.suspension == :lost_verification("feeder")
  expect stored.tracker.lock_tags("feeder") == ["ana"] and not stored.tracker.is_verified("feeder")
}

test "a restart needs an answer only from a new controller, and forgets one that's left out" {
  var stored = isolated_at(["feeder", "inlet"])
  permit = stored.issue("pump")
  Controllers.apply(:go_offline("water"))
  stored = start()
  expect stored.tracker.is_active(permit)
  expect stored.issue("pump") fails :no_answer(["water"])

  Controllers.apply(:come_online("water"))
  expect StoredTracker(["power", "water", "steam"]) fails :no_answer(["steam"])
  expect stored.apply_lock("main", "ana") succeeds

  stored = StoredTracker(["power"])
  expect stored.tracker.entry(permit)?.suspension is not none
  expect stored.tracker.lock_tags("inlet") == ["ana"]
  expect missing_links(stored) == ["tank-inlet", "inlet-pump", "pump-bleed"]
}

test "while saves fail, only a live test and a reading take effect" {
  var stored = isolated_at(["feeder", "inlet"])
  permit = stored.issue("pump")
  Store.apply(:fail_saves)
  expect stored.refresh() succeeds
  expect stored.apply_lock("main", "ana") fails :not_saved
  expect stored.issue("pump") fails :not_saved
  expect stored.close(permit) fails :not_saved
  expect stored.tracker.lock_tags("main").is_empty()
  expect stored.tracker.is_active(permit) and stored.tracker.open_permits().size == 1

  expect stored.record_live("feeder") fails :not_saved
  expect stored.tracker.entry(permit)?.suspension == :lost_verification("feeder")
  expect stored.refresh() fails :not_saved

  Store.apply(:recover)
  stored.refresh()
  saves = Store.save.calls.size
  stored.refresh()
  expect Store.save.calls.size == saves

  stored = start()
  expect stored.tracker.entry(permit)?.suspension == :lost_verification("feeder")
  expect stored.tracker.live_parts() == ["feeder"]
}

test "a start takes the store over, and a save that landed after all is undone by the next" {
  var first = isolated_at(["feeder", "inlet"]), second = start()
  permit = second.issue("pump")
  expect first.release_lock("feeder", "ana") fails :taken_over

  Store.apply(:save_but_report_failure)
  expect second.apply_lock("main", "ana") fails :not_saved
  expect second.tracker.lock_tags("main").is_empty()
  Store.apply(:recover)
  second.apply_lock("bleed", "ana")

  third = start()
  expect locks(third) == ["bleed/ana", "feeder/ana", "inlet/ana"]
  expect third.tracker.is_active(permit)
}

test "a start is refused if the record is damaged or can't be loaded, and leaves it as it was" {
  _ = isolated_at(["feeder"])
  whole = Store.record else panic("it has saved")
  reads = Controllers.read.calls.size
  is_cut = each(false, true)
  for at in 0..whole.size {
    Store.apply(:set_record(whole))
    Store.apply(if is_cut { :cut_to(at) } else { :change_byte(at) })
    damaged = Store.record
    expect start() fails :damaged_record
    expect Store.record == damaged
  }

  Store.apply(:set_record(whole))
  Store.apply(:fail_loads)
  expect start() fails :not_loaded
  expect Store.record == whole and Controllers.read.calls.size == reads

  Store.apply(:recover)
  expect start().tracker.is_verified("feeder")
}
