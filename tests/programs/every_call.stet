// Makes every call of both kinds of tracker. slow/release.sh releases it as a user would.

import lockout { Controllers, Link, Part, Report, Store, StoredTracker, Tracker }
import /demo/disk_store { DiskStore }

type Station {}

Station is Controllers {
  fn read(self, _controller: Str) -> Controllers.read {
    :report(Report {
      parts: [
        Part { name: "grid", kind: :source, is_energized: true },
        Part { name: "main", kind: :breaker, is_energized: false },
        Part { name: "pump", kind: :equipment, is_energized: false },
      ],
      links: [Link { from: "grid", to: "main" }, Link { from: "main", to: "pump" }],
    })
  }
}

fn use_tracker() {
  var tracker = Tracker(["station"])
  tracker.refresh()
  tracker.apply_lock("main", "ana")
  tracker.record_dead("main")
  _ = tracker.issue("pump")
  _ = tracker.hand_over("ana", "ben")
  _ = tracker.is_verified("main")
  _ = tracker.lock_tags("main")
  _ = tracker.locks()
  tracker.record_live("pump")
  _ = tracker.live_parts()
  _ = tracker.open_permits()
  for permit in tracker.open_permits() { _ = tracker.is_active(permit) }
  for permit in tracker.open_permits() { _ = tracker.entry(permit) }
  for permit in tracker.open_permits() { tracker.close(permit) }
  tracker.release_lock("main", "ben")
  _ = tracker.missing_links()
  tracker.confirm_link_gone("grid", "pump") catch :no_such_link(_, _) {}
}

fn use_stored() {
  var stored = StoredTracker(["station"])
  stored.refresh()
  stored.apply_lock("main", "ana")
  stored.record_dead("main")
  _ = stored.issue("pump")
  _ = stored.hand_over("ana", "ben")
  stored.record_live("main")
  for permit in stored.tracker.open_permits() { stored.close(permit) }
  stored.release_lock("main", "ben")
  stored.confirm_link_gone("grid", "pump") catch :no_such_link(_, _) {}
}

fn main() {
  with Controllers = Station {} {
    use_tracker()
    with Store = DiskStore { path: "register" } { use_stored() }
  }
}
