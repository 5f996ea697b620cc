// In a shutdown, a whole unit is locked out and has many permits at once. A refresh is how they get
// suspended, so it mustn't slow down with each one.

import lockout { Controllers, Kind, Link, Part, Report, Tracker }

const fan_count = 3_000
const permit_count = 200

type Site { report: Report }

Site is Controllers {
  fn read(self, _controller: Str) -> Controllers.read { :report(@report) }
}

fn attach(edit report: Report, name: Str, kind: Kind, supply: Str) {
  report.parts.push(Part { name, kind, is_energized: false })
  report.links.push(Link { from: supply, to: name })
}

fn unit_report() -> Report {
  var report = Report {
    parts: [Part { name: "grid", kind: :source, is_energized: true }],
    links: [],
  }

  attach(edit report, "main", :breaker, "grid")
  attach(edit report, "fan 0", :equipment, "main")
  for n in 1..fan_count { attach(edit report, "fan {n}", :equipment, "fan 0") }
  report
}

// Takes the best of several, so that a busy machine doesn't decide it.
fn refresh_time(edit tracker: Tracker) -> Duration {
  var best = 1h
  for _ in 0..20 {
    start = Clock.monotonic()
    tracker.refresh()
    best = min(best, Clock.monotonic() - start)
  }

  best
}

fn main() {
  with Controllers = Site { report: unit_report() } {
    var tracker = Tracker(["site"])
    tracker.apply_lock("main", "ana")
    tracker.record_dead("main")
    _ = tracker.issue("fan 0")
    with_one = refresh_time(edit tracker)

    for n in 1..permit_count { _ = tracker.issue("fan {n}") }
    with_all = refresh_time(edit tracker)
    Console.print("{with_one} with one permit, {with_all} with {permit_count}")
    if with_all > with_one * 8 { panic("a refresh shouldn't search the unit for each permit") }
  }
}
