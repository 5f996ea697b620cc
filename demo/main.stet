// Locks out a pump, gets a permit for it, and loses the permit when a breaker is re-energized.

import lockout { Controllers, Link, Part, Permit, Report, Tracker }

// A real provider would ask the plant's controllers. This one has a fixed answer.
type Station { is_breaker_live: Bool }

Station is Controllers {
  fn read(self, _controller: Str) -> Controllers.read {
    :report(Report {
      parts: [
        Part { name: "grid", kind: :source, is_energized: true },
        Part { name: "breaker", kind: :breaker, is_energized: @is_breaker_live },
        Part { name: "tank", kind: :source, is_energized: true },
        Part { name: "inlet", kind: :valve, is_energized: false },
        Part { name: "pump", kind: :equipment, is_energized: false },
      ],
      links: [
        Link { from: "grid", to: "breaker" },
        Link { from: "breaker", to: "pump" },
        Link { from: "tank", to: "inlet" },
        Link { from: "inlet", to: "pump" },
      ],
    })
  }
}

fn print_permit(tracker: Tracker, permit: Permit) {
  entry = tracker.entry(permit) else return Console.print("The permit is closed")
  status = if entry.suspension is some(reason) { "suspended: {reason}" } else { "active" }
  Console.print("Permit {entry.number} for {entry.equipment} is {status}")
}

// A refresh can suspend permits even when it fails, so they're looked at either way.
fn watch(edit tracker: Tracker) {
  tracker.refresh() catch refusal { Console.print("Warning: {refusal}") }
  for permit in tracker.open_permits() { print_permit(tracker, permit) }
}

fn main() {
  with Controllers = Station { is_breaker_live: false } {
    var tracker = Tracker(["station"])
    tracker.apply_lock("breaker", "ana-1")
    tracker.record_dead("breaker")
    { _ = tracker.issue("pump") } catch refusal { Console.print("Refused: {refusal}") }

    tracker.apply_lock("inlet", "ana-2")
    tracker.record_dead("inlet")
    permit = tracker.issue("pump")
    watch(edit tracker)

    with Controllers = Station { is_breaker_live: true } { watch(edit tracker) }
    tracker.release_lock("inlet", "ana-2") catch refusal { Console.print("Refused: {refusal}") }

    tracker.close(permit)
    tracker.release_lock("inlet", "ana-2")
    print_permit(tracker, permit)
  }
}
