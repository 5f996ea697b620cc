// In a shutdown, a whole unit is locked out and has many permits at once. A refresh is how they get
// suspended, so it mustn't slow down with each one. Nor must a release, once they're suspended.
// A handover mustn't slow down with each spare lock.

import lockout { Controllers, Tracker }
import /tests/programs/sites { Site }

const fan_count = 3_000
const permit_count = 200

// How the fans are fed, and whether another vent is locked out before each permit is issued.
table Layout      | unit_count: Int | is_in_line: Bool | has_vents: Bool {
  bus             | 1               | false            | false
  line            | 1               | true             | false
  several_units   | 3               | false            | false
  growing_lockout | 2               | true             | true
}

// The fans are dealt out to the units in turn, so permits in a row are in different units.
fn site_for(layout: Layout) -> Site {
  var site = Site()
  units = layout.unit_count
  for n in 0..fan_count {
    if n < units {
      site.attach("main {n}", :breaker, "grid")
      site.attach("fan {n}", :equipment, "main {n}")
    } else {
      supply = if layout.is_in_line { n - units } else { n % units }
      site.attach("fan {n}", :equipment, "fan {supply}")
    }

    if n < permit_count { site.attach("vent {n}", :vent, "fan {n}") }
  }

  site
}

fn lock_out(edit tracker: Tracker, point: Str) {
  tracker.apply_lock(point, "ana")
  tracker.record_dead(point)
}

// Takes the best of several, so that a busy machine doesn't decide it.
fn refresh_time(edit tracker: Tracker) -> Duration {
  var best = 1h
  for _ in 0..20 {
    start = Clock.monotonic()
    tracker.refresh()
    best = min(best, Clock.monotonic() - start)
  }

  best
}

// The first unit's main is held, so this release is refused each time.
fn release_time(edit tracker: Tracker) -> Duration {
  var best = 1h
  for _ in 0..20 {
    start = Clock.monotonic()
    tracker.release_lock("main 0", "ana") catch :lock_in_use(_, _) {}
    best = min(best, Clock.monotonic() - start)
  }

  best
}

fn stays_quick(layout: Layout) -> Bool {
  var tracker = Tracker(["site"])
  for unit in 0..layout.unit_count { lock_out(edit tracker, "main {unit}") }
  _ = tracker.issue("fan 0")
  with_one = refresh_time(edit tracker)

  for n in 1..permit_count {
    if layout.has_vents { lock_out(edit tracker, "vent {n}") }
    _ = tracker.issue("fan {n}")
  }

  with_all = refresh_time(edit tracker)
  Console.print("{layout}: {with_one} with one permit, {with_all} with {permit_count}")
  is_all_active = tracker.open_permits().all(permit => tracker.is_active(permit))

  for unit in 0..layout.unit_count { tracker.record_live("fan {unit}") }
  release = release_time(edit tracker)
  Console.print("{layout}: {release} for a release with {permit_count} suspended")
  is_none_active = not tracker.open_permits().any(permit => tracker.is_active(permit))
  is_all_active and is_none_active and max(with_all, release) <= with_one * 8
}

// No permit holds these spare locks, but only a search through the whole unit shows that.
fn handover_time(edit tracker: Tracker) -> Duration {
  var best = 1h
  for _ in 0..20 {
    for n in 0..permit_count by 2 { tracker.apply_lock("vent {n}", "ben") }
    start = Clock.monotonic()
    _ = tracker.hand_over("ben", "ana")
    best = min(best, Clock.monotonic() - start)
  }

  best
}

// The even vents are in the first unit, and the suspended permit is in the second.
fn hands_over_quickly() -> Bool {
  var tracker = Tracker(["site"])
  for unit in 0..2 { lock_out(edit tracker, "main {unit}") }
  for n in 0..permit_count by 2 { lock_out(edit tracker, "vent {n}") }
  _ = tracker.issue("fan 1")
  refresh = refresh_time(edit tracker)
  tracker.record_live("fan 1")
  handover = handover_time(edit tracker)
  Console.print("{handover} for a handover with many spare locks, and {refresh} for a refresh")
  handover <= refresh * 8
}

fn main() {
  slow = Layout.all.filter(layout => {
    with Controllers = site_for(layout) { not stays_quick(layout) }
  })

  if not slow.is_empty() {
    panic(
      "every permit should be active until a live test, and a refresh and a release still quick"
    )
  }

  with Controllers = site_for(:growing_lockout) {
    if not hands_over_quickly() { panic("a handover should be quick with many spare locks") }
  }
}
