// Scripted controllers and a scripted store, for the tests of programs that use this package.

// `energize` and `de_energize` name a part, and the rest name a controller. A change affects only
// what it names, so energy doesn't spread along the links.
pub type Change =
  | energize(Text)
  | de_energize(Text)
  | add_link(controller: Text, link: Link)
  | set_report(controller: Text, report: Report)
  | go_offline(Text)
  | come_online(Text)

// As the port asks, a part that becomes energized is shown so in its controller's next report, even
// if it has been de-energized since.
pub shared type ScriptedControllers {
  reports: Map<Text, Report>,
  newly_energized: Map<Text, Set<Text>> = Map(),  // By controller, since its last report.
  offline: Set<Text> = Set(),
  script: List<(MonotonicTime, Change)> = [],  // In order of time.
}

// Takes each controller's name and its first report. Any other controller is offline. It panics if
// a name is repeated, since part of the plant would be lost.
pub fn ScriptedControllers.new(reports: [(Text, Report)]) -> ScriptedControllers {
  by_controller = Map.of_pairs(copy reports)
  if by_controller.size < reports.size { panic("the script names a controller twice") }
  ScriptedControllers { reports: by_controller }
}

// Makes a change now. It panics if the part or the controller doesn't exist, since a test with a
// misspelled name could pass without testing anything. A link may end at any name, as a real one
// may.
pub fn ScriptedControllers.apply(edit self, take change: Change) {
  @apply_after(0s, change)
  @catch_up()
}

// Makes a change later by the test's clock, even if the code under test is running then. Its
// names are checked when it's made, since an earlier change may add the part.
pub fn ScriptedControllers.apply_after(edit self, delay: Duration, take change: Change) {
  @script.push((Clock.monotonic() + delay, change))
  @script.sort_with((a, b) => a.0 < b.0)
}

pub ScriptedControllers is Controllers {
  fn read(edit self, controller: Str) -> Controllers.read {
    @catch_up()
    if @offline.has(controller) { return :offline }
    var report = @reports.get(controller) else return :offline
    if @newly_energized.swap_remove(controller) is some(names) {
      for edit part in report.parts {
        if names.has(part.name) { part.is_energized = true }
      }
    }

    :report(report)
  }
}

fn ScriptedControllers.catch_up(edit self) {
  while @script.first() is some((due, _)) and due <= Clock.monotonic() {
    (_, change) = @script.remove(0)
    match change {
      :energize(name) => @set_energized(name, true)
      :de_energize(name) => @set_energized(name, false)
      :add_link(controller, link) => {
        @require_known(controller)
        @reports[controller].links.push(link)
      }
      :set_report(controller, report) => {
        @require_known(controller)
        @set_report(controller, report)
      }
      :go_offline(controller) => {
        @require_known(controller)
        @offline.add(controller)
      }
      :come_online(controller) => {
        @require_known(controller)
        _ = @offline.swap_remove(controller)
      }
    }
  }
}

fn ScriptedControllers.set_energized(edit self, name: Str, is_energized: Bool) {
  if not @reports.any((_, report) => report.parts.any(part => part.name == name)) {
    panic("the script names a part that no controller reports")
  }

  for controller in @reports.keys() {
    var report = @reports[controller]
    for edit part in report.parts {
      if part.name == name { part.is_energized = is_energized }
    }

    @set_report(controller, report)
  }
}

fn ScriptedControllers.set_report(edit self, controller: Str, take report: Report) {
  names = energized_names(report).difference(energized_names(@reports[controller]))
  @newly_energized.get_or_insert(controller, Set()).add_all(names)
  @reports[controller] = report
}

fn energized_names(report: Report) -> Set<Text> {
  Set.of(report.parts.filter(part => part.is_energized).map(part => part.name))
}

fn ScriptedControllers.require_known(self, controller: Str) {
  if not @reports.has(controller) { panic("the script names a controller that doesn't exist") }
}

// A small plant, with nothing reported as energized but its sources.
//
//   "power":  grid - main - feeder - pump
//   "water":  tank - inlet - pump - bleed
pub fn pump_station() -> ScriptedControllers {
  power = Report {
    parts: [
      sample_part("grid", :source),
      sample_part("main", :breaker),
      sample_part("feeder", :breaker),
    ],
    links: [
      Link { from: "grid", to: "main" },
      Link { from: "main", to: "feeder" },
      Link { from: "feeder", to: "pump" },
    ],
  }

  water = Report {
    parts: [
      sample_part("tank", :source),
      sample_part("inlet", :valve),
      sample_part("pump", :equipment),
      sample_part("bleed", :vent),
    ],
    links: [
      Link { from: "tank", to: "inlet" },
      Link { from: "inlet", to: "pump" },
      Link { from: "pump", to: "bleed" },
    ],
  }

  ScriptedControllers.new([("power", power), ("water", water)])
}

fn sample_part(name: Str, kind: Kind) -> Part { Part { name, kind, is_energized: kind == :source } }

// A fault lasts until `recover`, and damage until the record is replaced.
pub type StoreChange =
  | fail_loads
  | fail_saves
  | save_but_report_failure
  | recover
  | change_byte(at: Int)
  | cut_to(size: Int)
  | set_record(List<u8>?)

type SaveFault = is_lost | lands

// It starts with no record.
pub shared type ScriptedStore {
  pub readonly record: List<u8>? = none,
  pub readonly write_count: Int = 0,  // The saves that landed, whatever they reported.
  can_load: Bool = true,
  save_fault: SaveFault? = none,
}

pub fn ScriptedStore.new() -> ScriptedStore { ScriptedStore {} }

// It panics if there's no such byte to change or cut off, since a test could then pass without any
// damage.
pub fn ScriptedStore.apply(edit self, take change: StoreChange) {
  match change {
    :fail_loads => @can_load = false
    :fail_saves => @save_fault = :is_lost
    :save_but_report_failure => @save_fault = :lands
    :recover => {
      @can_load = true
      @save_fault = none
    }
    :change_byte(at) | :cut_to(at) => {
      edit record = @record else panic("the script damages a record that doesn't exist")
      if not (0 <= at < record.size) { panic("the script names a byte that isn't in the record") }
      if change is :cut_to(_) { record.truncate(at) } else { record[at] ^= 1 }
    }
    :set_record(record) => @record = record
  }
}

pub ScriptedStore is Store {
  fn load(self) -> Store.load {
    if @can_load { :loaded(@record) } else { :failed }
  }

  fn save(edit self, record: [u8], expected: [u8]?) -> Store.save {
    if @save_fault is :is_lost { return :failed }
    if @record != expected { return :changed(@record) }
    @record = copy record
    @write_count += 1
    if @save_fault is :lands { :failed } else { :saved }
  }
}

with Controllers = replaceable(pump_station()), Store = replaceable(ScriptedStore())
