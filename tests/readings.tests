// How a tracker reads its controllers, and what it does when they're silent or slow.

import lockout { Controllers, Link, Part, Report, Suspension, Tracker }
import sim
import tasks
import ./helpers { isolated_at, refresh_slowly }

with lockout

// The power controller takes this long, and the water controller answers at once.
type SlowPower { delay: Duration }

SlowPower is Controllers {
  fn read(self, controller: Str) -> Controllers.read {
    if controller == "power" {
      _ = tasks.sleep(@delay)
      return :report(Report { parts: [], links: [] })
    }

    :report(Report { parts: [Part { name: "inlet", kind: :valve, is_energized: true }], links: [] })
  }
}

test "a tracker can't start without every controller" {
  expect Tracker(["power", "steam", "water"]) fails :no_answer(["steam"])
}

test "a dead test is checked against a fresh reading" {
  var tracker = isolated_at([])
  tracker.apply_lock("feeder", "ana")
  Controllers.apply(:energize("feeder"))
  expect tracker.record_dead("feeder") fails :still_energized("feeder")

  Controllers.apply(:de_energize("feeder"))
  tracker.record_dead("feeder")
  expect tracker.is_verified("feeder") and tracker.lock_tags("feeder") == ["ana"]
}

test "a silent controller doesn't hide another's re-energized point" {
  var tracker = isolated_at(["feeder", "inlet"])
  Controllers.apply(:energize("inlet"))
  Controllers.read.answer_next(each(:offline, :timed_out, :canceled, :malformed))
  expect tracker.refresh() fails :no_answer(["power"])
  expect tracker.is_verified("feeder") and not tracker.is_verified("inlet")
}

test "scripted changes happen at their times, in whatever order they were given" {
  var tracker = isolated_at(["feeder", "inlet"])
  Controllers.apply_after(20m, :set_report("water", Report { parts: [], links: [] }))
  Controllers.apply_after(10m, :energize("feeder"))
  for (is_feeder_verified, is_inlet_verified) in [(true, true), (false, true), (false, false)] {
    tracker.refresh()
    expect tracker.is_verified("feeder") == is_feeder_verified
    expect tracker.is_verified("inlet") == is_inlet_verified
    _ = tasks.sleep(10m)
  }
}

test "a point that's energized for a moment between two refreshes suspends its permit" {
  var tracker = isolated_at(["feeder", "inlet"])
  permit = tracker.issue("pump")
  Controllers.apply_after(10m, :energize("feeder"))
  Controllers.apply_after(11m, :de_energize("feeder"))
  _ = tasks.sleep(20m)
  tracker.refresh()
  expect tracker.entry(permit)?.suspension == :lost_verification("feeder")
  expect tracker.record_dead("feeder") succeeds
}

test "a permit is never issued on an old reading" {
  var tracker = isolated_at(["feeder", "inlet"])
  Controllers.apply(:add_link("water", Link { from: "tank", to: "pump" }))
  expect tracker.issue("pump") fails :not_isolated(["tank", "pump"])
}

test "a silent controller stops new permits, and leaves the others active" {
  var tracker = isolated_at(["feeder", "inlet"])
  permit = tracker.issue("pump")
  Controllers.apply(:go_offline("water"))
  expect tracker.issue("pump") fails :no_answer(["water"])
  expect tracker.is_active(permit) and tracker.open_permits().size == 1
}

test "whatever calls are lost or late, a re-energized point gets no permit" {
  var tracker = isolated_at(["feeder", "inlet"])
  permit = tracker.issue("pump")
  Controllers.apply(:energize("inlet"))
  simulate(() => {
    expect tracker.issue("pump") fails :no_answer(_) | :not_isolated(["inlet", "pump"])
  })

  tracker.refresh()
  expect not tracker.is_active(permit) and tracker.open_permits().size == 1
}

test "a report that's cut short still suspends a permit, if it shows a hazard" {
  var tracker = isolated_at(["feeder", "inlet"])
  permit = tracker.issue("pump")
  live_feeder = Part { name: "feeder", kind: :breaker, is_energized: true }
  (partial, reason) = each(
    (Report { parts: [live_feeder], links: [] }, Suspension.lost_verification("feeder")),
    (
      Report { parts: [], links: [Link { from: "tank", to: "pump" }] },
      Suspension.bypassed(["tank", "pump"]),
    ),
  )

  refresh_slowly(edit tracker, partial)
  expect tracker.entry(permit)?.suspension == reason
  expect tracker.is_verified("feeder") == partial.parts.is_empty()
}

test "what a report that's cut short leaves out still stands" {
  var tracker = isolated_at(["feeder", "inlet"])
  permit = tracker.issue("pump")
  refresh_slowly(edit tracker, Report { parts: [], links: [] })
  expect tracker.is_active(permit)
}

test "a controller has five seconds to answer, and one that hangs doesn't hide the next" {
  sim.set_max_delay(0ms)
  var tracker = isolated_at(["feeder", "inlet"])
  delay = each(5s - 1ms, 5s + 1ms, 1h)
  start = Clock.monotonic()
  with Controllers = SlowPower { delay } {
    if delay < 5s {
      expect tracker.refresh() succeeds
    } else {
      expect tracker.refresh() fails :no_answer(["power"])
    }
  }

  expect Clock.monotonic() - start == min(delay, 5s) and not tracker.is_verified("inlet")
}

test "a controller that the caller's deadline leaves unread is named as silent" {
  var tracker = isolated_at(["feeder", "inlet"])
  with Controllers = SlowPower { delay: 1h } {
    _ = tasks.within(4s, () => {
      expect tracker.refresh() fails :no_answer(["power", "water"])
    })
  }
}
