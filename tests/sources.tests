// A part that has been reported as a source counts as one until it's tested dead.

import lockout { Controllers, Kind, Link, Part, Report, Store, StoredTracker, Tracker }
import ./helpers { decoded, describe, start }

fn part(name: Str, kind: Kind) -> Part { Part { name, kind, is_energized: kind == :source } }

fn battery_report(ups: Kind?) -> Report {
  Report { parts: if ups is some(kind) { [part("ups", kind)] } else { [] }, links: [] }
}

// "battery" calls the ups a source, and "panel" calls it equipment: ups - switch - fan.
fn backed_up_fan() -> lockout.ScriptedControllers {
  panel = Report {
    parts: [part("ups", :equipment), part("switch", :breaker), part("fan", :equipment)],
    links: [Link { from: "ups", to: "switch" }, Link { from: "switch", to: "fan" }],
  }

  lockout.ScriptedControllers([("battery", battery_report(:source)), ("panel", panel)])
}

with Controllers = backed_up_fan(), Store = lockout.ScriptedStore()

fn describe_ups(kind: Kind?) {
  Controllers.apply(:set_report("battery", battery_report(kind)))
}

type Event = describe(Kind?) | cut_short | restart(has_battery: Bool) | test_dead(is_saved: Bool)

// The package wrote this before it kept a list of sources, on a start with both controllers.
const version_1_record = """
  AAAAAAAAAOvI4qdx0HRPF4LGDe2Cg/Rht7Kg3gEAYh+qRaakOz4VOR8cXGoKK4k8uVjIg7MtqFz70mJHYmF0dGVy
  eUVwYW5lbIV/EEMaWF4XtqvtAGCDJHParZ/XogJhCrgVRnN3aXRjaEN1cHNDZmFuRnN3aXRjaGBmQ3Vwc2FGc3dp
  dGNoRnN3aXRjaGJDdXBzQ2ZhbkNmYW5hRnN3aXRjaGBgogIkcxj8YKED3zBQOwVRQ3Vwc8AXMgGiAmEKuBVGc3dp
  dGNoQ3Vwc0NmYW5Gc3dpdGNoowPfMFA7BVFDdXBzwIXmAEZzd2l0Y2jAtPIAQ2ZhbsCF5gA=
  """

// The package wrote this on a start with both controllers, and then a restart with only "panel".
const version_2_record = """
  AAAAAAAAANxAl7lZTQO484LGDe2Cg/Rht7Kg3gIAYh9pT9JYbvbtOB81bCz4raEdhFi5hAAAsy2oXPvSAmFFcGFu
  ZWyFfxBDGlheF7ar7QBghCRz8Z7arZ/XogJhCrgVRnN3aXRjaEN1cHNDZmFuRnN3aXRjaGFDdXBzYGZDdXBzYUZz
  d2l0Y2hGc3dpdGNoYkN1cHNDZmFuQ2ZhbmFGc3dpdGNoYGChAiRzGPyiAmEKuBVGc3dpdGNoQ3Vwc0NmYW5Gc3dp
  dGNoowPfMFA7BVFDdXBzwIXmAEZzd2l0Y2jAtPIAQ2ZhbsCF5gA=
  """

test "a source that drops out of a report still has to be locked out" {
  var tracker = Tracker(["battery", "panel"])
  expect tracker.issue("fan") fails :not_isolated(["ups", "switch", "fan"])
  describe_ups(none)
  expect tracker.issue("fan") fails :not_isolated(["ups", "switch", "fan"])
  expect tracker.live_parts() == []

  tracker.apply_lock("switch", "ana")
  tracker.record_dead("switch")
  permit = tracker.issue("fan")
  expect tracker.entry(permit)?.number == 1
  expect tracker.entry(permit)?.points == Set.of([Text("switch")])
}

test "a source outlasts a restart that leaves its controller out" {
  var stored = StoredTracker(["battery", "panel"])
  expect stored.issue("fan") fails :not_isolated(["ups", "switch", "fan"])
  describe_ups(none)
  expect stored.issue("fan") fails :not_isolated(["ups", "switch", "fan"])

  stored = StoredTracker(["panel"])
  expect stored.issue("fan") fails :not_isolated(["ups", "switch", "fan"])
  expect stored.tracker.live_parts() == []
  stored.apply_lock("switch", "ana")
  stored.record_dead("switch")
  permit = stored.issue("fan")
  expect stored.tracker.entry(permit)?.number == 1
  expect stored.tracker.entry(permit)?.points == Set.of([Text("switch")])
}

test "a dead test clears a source that's no longer reported as one, until it is again" {
  var tracker = Tracker(["battery", "panel"]), stored = StoredTracker(["battery", "panel"])
  expect tracker.record_dead("ups") fails :still_energized("ups")
  expect stored.record_dead("ups") fails :still_energized("ups")

  describe_ups(none)
  tracker.record_dead("ups")
  stored.record_dead("ups")
  permit = tracker.issue("fan")
  saved_permit = stored.issue("fan")
  expect tracker.entry(permit)?.points == Set<Text>()
  expect stored.tracker.entry(saved_permit)?.points == Set<Text>()

  describe_ups(:source)
  tracker.refresh()
  stored.refresh()
  expect tracker.entry(permit)?.suspension == :bypassed(["ups", "switch", "fan"])
  expect stored.tracker.entry(saved_permit)?.suspension == :bypassed(["ups", "switch", "fan"])
}

test "a point that was once reported as a source is cleared only by a dead test under a lock"
    with Controllers = lockout.pump_station() {
  var stored = start()
  describe("power", part("main", :source))
  stored.refresh()
  describe("power", part("main", :breaker))
  stored.apply_lock("inlet", "ana")
  stored.record_dead("inlet")
  expect stored.issue("pump") fails :not_isolated(["main", "feeder", "pump"])
  expect stored.tracker.live_parts() == []
  expect stored.record_dead("main") fails :not_locked("main")

  stored.apply_lock("main", "ana")
  stored.record_dead("main")
  permit = stored.issue("pump")
  expect stored.tracker.entry(permit)?.number == 1
  expect stored.tracker.entry(permit)?.points == Set.of([Text("inlet"), Text("main")])
}

test "whatever is reported or left out, only a dead test makes a tracker forget a source" (
  events: List<Event>,
) {
  describe_ups(none)
  var stored = StoredTracker(["battery", "panel"]), has_battery = true
  var kind: Kind? = none, is_known_source = false
  for event in events {
    match event {
      :describe(next) => {
        kind = next
        describe_ups(kind)

        // Otherwise the battery would keep a report of energy for when it's next read.
        if not has_battery { _ = Controllers.read("battery") }
      }
      :cut_short => {
        Controllers.read.answer_next(:cut_short(:report(battery_report(:source))))
        expect stored.refresh() fails :no_answer(_)
        is_known_source = true
      }
      :restart(with_battery) => {
        has_battery = with_battery
        stored = StoredTracker(if has_battery { ["battery", "panel"] } else { ["panel"] })
      }
      :test_dead(is_saved) => {
        if not is_saved { Store.apply(:fail_saves) }
        stored.record_dead("ups") catch :still_energized(_) | :not_saved {}
        Store.apply(:recover)
        if is_saved { is_known_source = false }
      }
    }

    if has_battery and kind == :source { is_known_source = true }
    is_disputed = has_battery and kind is some(:breaker | :valve | :vent)
    if is_known_source or is_disputed {
      expect stored.issue("fan") fails :not_isolated(["ups", "switch", "fan"])
    } else {
      stored.close(stored.issue("fan"))
    }
  }
}

test "the sources in an earlier record's last reports count, until they're tested dead" {
  Store.apply(:set_record(decoded(version_1_record)))
  describe_ups(none)
  controllers = each(["panel"].list(), ["battery", "panel"].list())
  for _ in 0..2 {
    var stored = StoredTracker(controllers)
    expect stored.issue("fan") fails :not_isolated(["ups", "switch", "fan"])
  }

  var stored = StoredTracker(controllers)
  stored.record_dead("ups")
  stored = StoredTracker(controllers)
  expect stored.issue("fan") succeeds
}

test "a source that's in a record, but in none of its reports, still counts" {
  Store.apply(:set_record(decoded(version_2_record)))
  var stored = StoredTracker(["panel"])
  expect stored.issue("fan") fails :not_isolated(["ups", "switch", "fan"])
}
