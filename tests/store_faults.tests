// What a stored tracker does when its store fails, or its record is damaged.

import lockout { Controllers, Store }
import ./helpers { start, stored_isolated_at }

with lockout

test "while saves fail, only a live test and a reading take effect" {
  var stored = stored_isolated_at(["feeder", "inlet"])
  permit = stored.issue("pump")
  Store.apply(:fail_saves)
  expect stored.refresh() succeeds
  expect stored.apply_lock("main", "ana") fails :not_saved
  expect stored.issue("pump") fails :not_saved
  expect stored.close(permit) fails :not_saved
  expect stored.tracker.lock_tags("main").is_empty()
  expect stored.tracker.is_active(permit) and stored.tracker.open_permits().size == 1

  expect stored.record_live("feeder") fails :not_saved
  expect stored.tracker.entry(permit)?.suspension == :lost_verification("feeder")
  expect stored.refresh() fails :not_saved

  Store.apply(:recover)
  stored.refresh()
  saves = Store.save.calls.size
  stored.refresh()
  expect Store.save.calls.size == saves

  stored = start()
  expect stored.tracker.entry(permit)?.suspension == :lost_verification("feeder")
  expect stored.tracker.live_parts() == ["feeder"]
}

test "a refused call saves its reading, or else fails as not saved" {
  var stored = stored_isolated_at(["feeder", "inlet"])
  permit = stored.issue("pump")
  Controllers.apply(:energize("feeder"))
  Controllers.apply(:de_energize("feeder"))
  if each(false, true) {
    expect stored.issue("pump") fails :not_isolated(["feeder", "pump"])
  } else {
    Store.apply(:fail_saves)
    expect stored.issue("pump") fails :not_saved
    expect stored.apply_lock("pump", "ana") fails :not_saved
    expect not stored.tracker.is_active(permit)
    Store.apply(:recover)
    expect stored.apply_lock("pump", "ana") fails :not_a_point("pump")
  }

  expect start().tracker.entry(permit)?.suspension == :lost_verification("feeder")
}

test "a dead test that isn't saved leaves a live test standing, but its reading takes effect" {
  var stored = stored_isolated_at(["feeder", "inlet"])
  permit = stored.issue("pump")
  stored.apply_lock("main", "ana")
  stored.record_live("main")
  Controllers.apply(:energize("inlet"))
  Store.apply(:fail_saves)
  expect stored.record_dead("main") fails :not_saved
  expect stored.tracker.live_parts() == ["main"] and not stored.tracker.is_verified("main")
  expect stored.tracker.entry(permit)?.suspension == :lost_verification("inlet")
}

test "a first start needs every controller, and a store that saves" {
  Controllers.apply(:go_offline("water"))
  expect start() fails :no_answer(["water"])
  Controllers.apply(:come_online("water"))
  Store.apply(:fail_saves)
  expect start() fails :not_saved
  expect Store.record is none

  Store.apply(:recover)
  _ = start()
  expect Store.write_count == 1
}

test "a load that gets no answer isn't taken for an empty store" {
  _ = stored_isolated_at(["feeder"])
  Store.load.answer_next(each(:timed_out, :canceled, :malformed))
  expect start() fails :not_loaded
}

test "a start is refused if the record is damaged or can't be loaded, and leaves it as it was" {
  _ = stored_isolated_at(["feeder"])
  whole = Store.record else panic("it has saved")
  reads = Controllers.read.calls.size
  is_cut = each(false, true)
  for at in 0..whole.size {
    Store.apply(:set_record(whole))
    Store.apply(if is_cut { :cut_to(at) } else { :change_byte(at) })
    damaged = Store.record
    expect start() fails :damaged_record
    expect Store.record == damaged
  }

  Store.apply(:set_record(whole))
  Store.apply(:fail_loads)
  expect start() fails :not_loaded
  expect Store.record == whole and Controllers.read.calls.size == reads

  Store.apply(:recover)
  expect start().tracker.is_verified("feeder")
}
