// These see the package, and its fakes, as its users do.

import lockout { Controllers, Report, Tracker }
import tasks

with lockout

fn isolated_at(points: [Str]) -> Tracker {
  var tracker = Tracker(["power", "water"])
  for point in points {
    tracker.apply_lock(point, "ana")
    tracker.record_dead(point)
  }

  tracker
}

test "a tracker can't start without every controller" {
  expect Tracker(["power", "steam", "water"]) fails :no_answer(["steam"])
}

test "a dead test is checked against a fresh reading" {
  var tracker = isolated_at([])
  tracker.apply_lock("feeder", "ana")
  Controllers.apply(:energize("feeder"))
  expect tracker.record_dead("feeder") fails :still_energized("feeder")

  Controllers.apply(:de_energize("feeder"))
  tracker.record_dead("feeder")
  expect tracker.is_verified("feeder") and tracker.lock_tags("feeder") == ["ana"]
}

test "a silent controller doesn't hide another's re-energized point" {
  var tracker = isolated_at(["feeder", "inlet"])
  Controllers.apply(:energize("inlet"))
  Controllers.read.answer_next(each(:offline, :timed_out, :canceled, :malformed))
  expect tracker.refresh() fails :no_answer(["power"])
  expect tracker.is_verified("feeder") and not tracker.is_verified("inlet")
}

test "a live test counts even while the controllers are offline" {
  var tracker = isolated_at(["feeder"])
  Controllers.apply(:go_offline("power"))
  tracker.record_live("feeder")
  expect not tracker.is_verified("feeder")
  expect tracker.record_dead("feeder") fails :no_answer(["power"])

  Controllers.apply(:come_online("power"))
  expect tracker.record_dead("feeder") succeeds
}

test "scripted changes happen at their times, in whatever order they were given" {
  var tracker = isolated_at(["feeder", "inlet"])
  Controllers.apply_after(20m, :set_report("water", Report { parts: [], links: [] }))
  Controllers.apply_after(10m, :energize("feeder"))
  for (is_feeder_verified, is_inlet_verified) in [(true, true), (false, true), (false, false)] {
    tracker.refresh()
    expect tracker.is_verified("feeder") == is_feeder_verified
    expect tracker.is_verified("inlet") == is_inlet_verified
    _ = tasks.sleep(10m)
  }
}
