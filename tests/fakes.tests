// Users' tests rest on the scripted controllers, so these check them without a tracker.

import lockout { Change, Controllers, Kind, Link, Part, Report, ScriptedControllers }
import sim
import tasks

fn part(name: Str, kind: Kind, is_energized: Bool) -> Part { Part { name, kind, is_energized } }

// Both controllers describe the tie, and the west describes it twice.
fn east(is_tie_live: Bool = false) -> Report {
  Report {
    parts: [part("fan", :equipment, false), part("tie", :breaker, is_tie_live)],
    links: [Link { from: "tie", to: "fan" }],
  }
}

fn west(is_tie_live: Bool = false) -> Report {
  tie = part("tie", :breaker, is_tie_live)
  Report { parts: [tie, part("grid", :source, true), tie], links: [] }
}

fn two_halves() -> ScriptedControllers { ScriptedControllers([("east", east()), ("west", west())]) }

// Returns none if the controller is offline.
fn report_of(controller: Str) -> Report? {
  match Controllers.read(controller) {
    :report(report) => report
    :offline => none
    else => panic("a scripted controller answers at once")
  }
}

with Controllers = two_halves()

test "a part is energized and de-energized in every description of it, and no other part is" {
  Controllers.apply(:energize("tie"))
  expect report_of("east") == east(true) and report_of("west") == west(true)
  Controllers.apply(:de_energize("tie"))
  expect report_of("east") == east(false) and report_of("west") == west(false)
}

test "a new link or report goes to just the controller that's named" {
  link = Link { from: "grid", to: "undescribed" }
  Controllers.apply(:add_link("east", link))
  expect report_of("east") == Report { ..east(), links: east().links + [link] }
  expect report_of("west") == west()

  Controllers.apply(:set_report("east", west(true)))
  expect report_of("east") == west(true) and report_of("west") == west()
}

test "a controller that's offline stays so until it comes online, and then has every change" {
  Controllers.apply(:go_offline("east"))
  Controllers.apply(:set_report("east", west()))
  Controllers.apply(:energize("tie"))
  Controllers.apply(:come_online("west"))
  expect report_of("east") is none and report_of("west") == west(true)

  Controllers.apply(:come_online("east"))
  expect report_of("east") == west(true) and report_of("north") is none
}

test "a later change happens when it's due, and not before" {
  sim.set_max_delay(0ms)
  Controllers.apply_after(10m, :energize("tie"))
  _ = tasks.sleep(10m - 1ms)
  Controllers.apply(:go_offline("west"))
  expect report_of("east") == east(false)
  _ = tasks.sleep(1ms)
  expect report_of("east") == east(true)
}

test "changes that are due together happen in the order they were given, and only once" {
  Controllers.apply_after(1m, :de_energize("tie"))
  Controllers.apply_after(1m, :energize("tie"))
  _ = tasks.sleep(2m)
  expect report_of("east") == east(true)
  Controllers.apply(:de_energize("tie"))
  expect report_of("east") == east(false)
}

type Side = east | west
type Event = energize | de_energize | describe(Side, Bool) | go_offline(Side) | come_online(Side)

fn Side.report(self, is_tie_live: Bool) -> Report {
  if self == :east { east(is_tie_live) } else { west(is_tie_live) }
}

table change_for(event: Event) -> Change {
  :energize                => :energize("tie")
  :de_energize             => :de_energize("tie")
  :describe(side, is_live) => :set_report(side.name, side.report(is_live))
  :go_offline(side)        => :go_offline(side.name)
  :come_online(side)       => :come_online(side.name)
}

// Whether the tie is energized, as this side has it, once the event is over.
fn Side.is_live_after(self, event: Event, was_live: Bool) -> Bool {
  match event {
    :energize => true
    :de_energize => false
    :describe(side, is_live) => if side == self { is_live } else { was_live }
    :go_offline(_) | :come_online(_) => was_live
  }
}

test "each controller reports a part that's energized, or has become so since its last report" (
  rounds: List<(List<Event>, Side)>,
  is_delayed: Bool,
) {
  // Each state that each side has had, from the one at its last report on.
  var histories: List<List<Bool>> = [[false], [false]]
  for (events, reader) in rounds {
    for event in events {
      change = change_for(event)
      if is_delayed { Controllers.apply_after(1s, change) } else { Controllers.apply(change) }
      for at, side in Side.all {
        edit history = histories[at]
        history.push(side.is_live_after(event, history[history.size - 1]))
      }
    }

    _ = tasks.sleep(1s)
    report = report_of(reader.name) else continue
    edit history = histories[Int(reader)]
    is_live = history[history.size - 1]
    has_risen = history.find(false) is some(dead_at) and history[dead_at..].has(true)
    expect report == reader.report(is_live or has_risen)
    history = [is_live]
  }
}

test "tasks that script and read at the same time lose no change" {
  links = ["a", "b", "c"].map(name => Link { from: name, to: "tie" })
  simulate(only: [], () => {
    _ = tasks.map(links, link => {
      Controllers.apply_after(1s, :add_link("west", link))
      _ = tasks.sleep(1s)
      expect report_of("west") is some(report) and report.links.has(link)
    })
  })

  expect report_of("west") is some(report) and report.links.sorted_by(link => link.from) == links
}

fn panics(change: Change, delay: Duration?) -> Bool {
  tasks.isolated(() => {
    var controllers = two_halves()
    if delay is some(wait) {
      controllers.apply_after(wait, change)
      _ = tasks.sleep(wait)
      _ = with Controllers = edit controllers { report_of("east") }
    } else {
      controllers.apply(change)
    }

    false
  }) catch _ {
    true
  }
}

fn changes_naming(part_name: Str, controller: Str) -> List<Change> {
  [
    :energize(part_name),
    :de_energize(part_name),
    :add_link(controller, Link { from: "tie", to: "grid" }),
    :set_report(controller, east()),
    :go_offline(controller),
    :come_online(controller),
  ]
}

test "a change panics if it misspells a part or a controller, whether it's made now or later" {
  sim.allow_panics(1)
  at = each(0..6)
  delay = each(none, some(1m))
  expect not panics(changes_naming("tie", "west")[at], delay)
  expect panics(changes_naming("Tie", "West")[at], delay)
}

test "naming a controller twice panics, and doesn't lose one of its reports" {
  sim.allow_panics(1)
  expect tasks.isolated(() => {
    _ = ScriptedControllers([("east", east()), ("west", west()), ("west", east())])
  }) fails _
}

test "every report that's given is served, unless two have one name" (given: List<(Side, Report)>) {
  sim.allow_panics(1)
  reports = given.map(((side, report)) => (Text(side.name), report))
  served: List<Report>? = tasks.isolated(() => {
    with Controllers = ScriptedControllers(reports) {
      reports.filter_map(((name, _)) => report_of(name))
    }
  }) catch _ {
    none
  }

  has_repeat = Set.of(given.map(pair => pair.0)).size < given.size
  expect served == if has_repeat { none } else { some(given.map(pair => pair.1)) }
}

test "the pump station is as it's drawn" with Controllers = lockout.pump_station() {
  reports = ["power", "water"].filter_map(name => report_of(name))
  expect reports.map(report => report.links.map(link => "{link.from}-{link.to}").join(" "))
    == ["grid-main main-feeder feeder-pump", "tank-inlet inlet-pump pump-bleed"]
  expect reports.map(report => report.parts.map(one => "{one.name}:{one.kind.name}").join(" ")) == [
    "grid:source main:breaker feeder:breaker",
    "tank:source inlet:valve pump:equipment bleed:vent",
  ]
  expect reports.all(report => report.parts.all(one => one.is_energized == (one.kind == :source)))
}
