// What the other files here share. Most of it is for the pump station, which lockout.fakes draws.

import codec
import lockout { Controllers, Part, Report, StoredTracker, Tracker }
import tasks

with lockout

// A new tracker, with these points locked by ana and tested dead.
pub fn isolated_at(points: [Str]) -> Tracker {
  var tracker = Tracker(["power", "water"])
  for point in points {
    tracker.apply_lock(point, "ana")
    tracker.record_dead(point)
  }

  tracker
}

// It's a restart if the store has a record.
pub fn start() -> StoredTracker { StoredTracker(["power", "water"]) }

pub fn stored_isolated_at(points: [Str]) -> StoredTracker {
  var stored = start()
  for point in points {
    stored.apply_lock(point, "ana")
    stored.record_dead(point)
  }

  stored
}

pub fn locks(tracker: Tracker) -> List<Text> {
  tracker.locks().map(lock => "{lock.point}/{lock.tag}")
}

pub fn missing_links(tracker: Tracker) -> List<Text> {
  tracker.missing_links().map(link => "{link.from}-{link.to}")
}

pub fn report_of(controller: Str) -> Report {
  :report(report) = Controllers.read(controller) else panic("the controller is online")
  report
}

// The controller stops reporting the part and its links. Returns its report from before.
pub fn leave_out(controller: Str, name: Str) -> Report {
  whole = report_of(controller)
  Controllers.apply(:set_report(controller, Report {
    parts: whole.parts.filter(part => part.name != name),
    links: whole.links.filter(link => link.from != name and link.to != name),
  }))

  whole
}

// Replaces the controller's own description of the part.
pub fn describe(controller: Str, part: Part) {
  var report = report_of(controller)
  report.parts.retain(other => other.name != part.name)
  report.parts.push(part)
  Controllers.apply(:set_report(controller, report))
}

// Runs out of time, and answers with as much as it had read by then.
type SlowController { partial: Report }

SlowController is Controllers {
  fn read(self, _controller: Str) -> Controllers.read {
    _ = tasks.sleep(6s)
    :report(@partial)
  }
}

// Refreshes while each controller's report is cut short.
pub fn refresh_slowly(edit tracker: Tracker, partial: Report) {
  with Controllers = SlowController { partial } {
    expect tracker.refresh() fails :no_answer(["power", "water"])
  }
}

pub fn decoded(base64: Str) -> List<u8> {
  codec.from_base64_wrapped(base64) else panic("it's base64")
}
