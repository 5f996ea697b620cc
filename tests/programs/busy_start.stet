// The two trackers of test/busy_start.sh. Each prints what it expects or finds to become of the
// older one.

import io
import lockout { Controllers, Link, Part, Report, Store, StoredTracker }
import /demo/disk_store { DiskStore }

const pump_count = 100_000

type Site { report: Report }

Site is Controllers {
  fn read(edit self, _controller: Str) -> Controllers.read {
    edit pump = @report.parts[@report.parts.size - 1]
    pump.is_energized = not pump.is_energized
    :report(@report)
  }
}

fn large_site() -> Site {
  var parts: List<Part> = [Part { name: "grid", kind: :source, is_energized: true }]
  var links = List<Link>()
  for n in 0..pump_count {
    parts.push(Part { name: "breaker {n}", kind: :breaker, is_energized: false })
    parts.push(Part { name: "pump {n}", kind: :equipment, is_energized: false })
    links.push(Link { from: "grid", to: "breaker {n}" })
    links.push(Link { from: "breaker {n}", to: "pump {n}" })
  }

  Site { report: Report { parts, links } }
}

// Refreshes until it has made one save after the newer start has ended.
fn run_older() -> Text {
  var older = StoredTracker(["site"])
  give_up = Clock.monotonic() + 40s
  while Clock.monotonic() < give_up {
    is_last = io.exists("ended")
    older.refresh() catch :taken_over { return "taken over" }
    if is_last { return "still saving" }
  }

  "stopped by itself"
}

fn start_newer() -> Text {
  start = Clock.monotonic()
  var outcome = "taken over"
  { _ = StoredTracker(["site"]) } catch :not_saved { outcome = "still saving" }
  elapsed = Clock.monotonic() - start
  io.save("ended", "")
  Log.line("the start took {elapsed}")
  if elapsed > 10s { panic("a start should end within 10 seconds") }
  outcome
}

fn main() {
  with Controllers = large_site(), Store = DiskStore { path: "register" } {
    Console.print(if Env.args() is ["older"] { run_older() } else { start_newer() })
  }
}
