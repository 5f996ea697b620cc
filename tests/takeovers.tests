// Several trackers on one store, where the one that started last takes it over.

import lockout { Controllers, Store, StoredTracker }
import sim
import tasks
import ./helpers { locks, start, stored_isolated_at }

with lockout

// Each answer takes a second to arrive, so that other trackers can act in the meantime.
type SlowNetwork {}

SlowNetwork is Controllers {
  fn read(self, controller: Str) -> Controllers.read {
    answer = Controllers.read(controller)
    _ = tasks.sleep(1s)
    answer
  }
}

// Each save takes a second to arrive, so that other trackers can save first.
type SlowStore {}

SlowStore is Store {
  fn load(self) -> Store.load { Store.load() }

  fn save(self, record: [u8], expected: [u8]?) -> Store.save {
    _ = tasks.sleep(1s)
    Store.save(record, expected)
  }
}

// In tenths of a second. Most are too short for a slow save to get in.
type Pause = Int where 0 <= it <= 12

// Starts a tracker and applies three locks. Returns the tags of those that were accepted.
fn lock_main(name: Str) -> List<Text> {
  var stored = start() catch _ { return [] }
  ["1", "2", "3"].map(n => "{name} {n}").filter(tag => {
    {
      stored.apply_lock("main", tag)
      true
    } catch _ {
      false
    }
  })
}

// Starts a tracker and hands ana's locks over. Returns the incoming tag if that was accepted.
fn take_keys(incoming: Str) -> Text? {
  var stored = start() catch _ { return none }
  _ = stored.hand_over("ana", incoming) catch _ { return none }
  Text(incoming)
}

test "a start takes the store over, and a save that landed after all is undone by the next" {
  var first = stored_isolated_at(["feeder", "inlet"]), second = start()
  permit = second.issue("pump")
  expect first.release_lock("feeder", "ana") fails :taken_over

  Store.apply(:save_but_report_failure)
  expect second.apply_lock("main", "ana") fails :not_saved
  expect second.tracker.lock_tags("main").is_empty()
  Store.apply(:recover)
  second.apply_lock("bleed", "ana")

  third = start()
  expect locks(third.tracker) == ["bleed/ana", "feeder/ana", "inlet/ana"]
  expect third.tracker.is_active(permit)
}

test "a start that can't load or save leaves the running tracker in charge" {
  var stored = start()
  if each(false, true) {
    Store.apply(:fail_loads)
    expect start() fails :not_loaded
  } else {
    Store.apply(:fail_saves)
    expect start() fails :not_saved
  }

  Store.apply(:recover)
  expect stored.apply_lock("main", "ana") succeeds
}

test "an older tracker still suspends its own permits, and writes nothing" {
  var older = stored_isolated_at(["feeder", "inlet"])
  permit = older.issue("pump")
  _ = start()
  record = Store.record
  expect older.refresh() succeeds
  expect older.apply_lock("pump", "ana") fails :not_a_point("pump")
  expect older.record_live("pump") fails :taken_over
  expect not older.tracker.is_active(permit)
  expect older.close(permit) fails :taken_over
  expect older.refresh() fails :taken_over
  expect older.tracker.open_permits().size == 1 and Store.record == record
}

test "a start keeps both its own reading and what an older tracker saved in the meantime" {
  sim.set_max_delay(0ms)
  var older = stored_isolated_at(["feeder", "inlet"])
  permit = older.issue("pump")
  Controllers.apply(:energize("feeder"))
  Controllers.apply(:de_energize("feeder"))
  (_, newer) = tasks.all(
    () => {
      _ = tasks.sleep(500ms)
      older.record_live("bleed")
    },
    () => with Controllers = SlowNetwork {} { start() },
  )

  expect newer.tracker.live_parts() == ["bleed"]
  expect newer.tracker.entry(permit)?.suspension == :bypassed(["bleed", "pump"])
  expect not newer.tracker.is_verified("feeder")
  expect older.apply_lock("main", "ana") fails :taken_over
}

test "a start is refused as not saved if an older tracker never stops saving" {
  sim.set_max_delay(0ms)
  var older = start()
  _ = tasks.all(
    () => for n in 0..100 {
      _ = tasks.sleep(700ms)
      older.apply_lock("main", "{n}")
    },
    () => with Store = SlowStore {} { expect start() fails :not_saved },
  )

  expect start().tracker.lock_tags("main").size == 100
}

test "however often an older tracker saves, a start ends, and just one of them carries on" (
  pauses: List<Pause>,
) {
  sim.set_max_delay(0ms)
  var older = start(), accepted = Set<Text>()
  began = Clock.monotonic()
  (_, is_started) = tasks.all(
    () => for at, tenths in pauses {
      _ = tasks.sleep(100ms * tenths + 1us)
      older.apply_lock("main", "{at}") catch :taken_over { break }
      accepted.add("{at}")
    },
    () => with Store = SlowStore {} {
      var has_started = true
      { _ = start() } catch :not_saved { has_started = false }

      // A start has five tries, and is refused only once they're used up.
      elapsed = Clock.monotonic() - began
      expect elapsed <= 5s and (has_started or elapsed == 5s)
      has_started
    },
  )

  if is_started {
    expect older.apply_lock("bleed", "ana") fails :taken_over
  } else {
    expect older.apply_lock("bleed", "ana") succeeds
  }

  expect Set.of(start().tracker.lock_tags("main")) == accepted
}

test "a silent controller stops a start if another start has just left it out" {
  sim.set_max_delay(0ms)
  _ = start()
  Controllers.apply(:go_offline("water"))
  _ = tasks.all(
    () => with Controllers = SlowNetwork {} { expect start() fails :no_answer(["water"]) },
    () => {
      _ = tasks.sleep(500ms)
      _ = StoredTracker(["power"])
    },
  )
}

test "whatever calls are lost or late, trackers that run at once lose no lock that was accepted" {
  _ = start()
  var accepted = List<Text>()
  simulate(() => {
    accepted = tasks.map(["ana", "ben", "cy"], name => lock_main(name)).flat_map(tags => tags)
  })

  expect Set.of(start().tracker.lock_tags("main")).has_all(Set.of(accepted))
}

test "whatever calls are lost or late, trackers that run at once never split a worker's locks" {
  _ = stored_isolated_at(["feeder", "inlet"])
  var accepted = List<Text>()
  simulate(() => {
    accepted = tasks.map(["ben", "cy"], tag => take_keys(tag)).filter_map(tag => tag)
  })

  stored = start()
  [tag] = stored.tracker.lock_tags("feeder") else panic("the feeder should have one lock")
  expect locks(stored.tracker) == ["feeder/{tag}", "inlet/{tag}"]
  expect accepted == [] or accepted == [tag]
}
