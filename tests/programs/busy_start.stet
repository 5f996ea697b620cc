// The two trackers of test/busy_start.sh. Each prints what it expects or finds to become of the
// older one.

import io
import lockout { Controllers, Store, StoredTracker }
import /demo/disk_store { DiskStore }
import ./sites { Site }

const pump_count = 100_000

// Its last pump is switched on or off between reads, so that each refresh has something to save.
type Switching { site: Site }

Switching is Controllers {
  fn read(edit self, _controller: Str) -> Controllers.read {
    edit pump = @site.report.parts[@site.report.parts.size - 1]
    pump.is_energized = not pump.is_energized
    :report(@site.report)
  }
}

// Refreshes until it has made one save after the newer start has ended.
fn run_older() -> Text {
  var older = StoredTracker(["site"])
  give_up = Clock.monotonic() + 40s
  while Clock.monotonic() < give_up {
    is_last = io.exists("ended")
    older.refresh() catch :taken_over { return "taken over" }
    if is_last { return "still saving" }
  }

  "stopped by itself"
}

fn start_newer() -> Text {
  start = Clock.monotonic()
  var outcome = "taken over"
  { _ = StoredTracker(["site"]) } catch :not_saved { outcome = "still saving" }
  elapsed = Clock.monotonic() - start
  io.save("ended", "")
  Log.line("the start took {elapsed}")
  if elapsed > 10s { panic("a start should end within 10 seconds") }
  outcome
}

fn main() {
  var site = Site()
  site.attach_pumps(pump_count)
  with Controllers = Switching { site }, Store = DiskStore { path: "register" } {
    Console.print(if Env.args() is ["older"] { run_older() } else { start_newer() })
  }
}
