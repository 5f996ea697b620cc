// Runs a tracker beside a plain model of the rules, which lists paths one by one.

import lockout { Controllers, Kind, Link, Part, Permit, Refusal, Report, Suspension, Tracker }
import lockout { Store, StoredTracker }
import random

// The parts of the fakes' pump station, and two more that can be added to it.
type Name = grid | tank | main | feeder | inlet | bleed | pump | branch | fan
type Controller = power | water
type Tag = ana | bo | cy

type Step =
  | lock(Name, Tag)
  | release(Name, Tag)
  | hand_over(Tag, Tag)
  | test_dead(Name)
  | test_live(Name)
  | refresh
  | refresh_cut_short(Name)  // The first controller only has time to report this part.
  | confirm_gone(Name, Name)
  | issue(Name)
  | close(u8)
  | change(Change)

type Change =
  | energize(Name)
  | de_energize(Name)
  | describe(Controller, Name, Kind)  // It replaces only that controller's own description.
  | forget(Controller, Name)          // The part's links are still reported.
  | link(Controller, Name, Name)
  | unlink(Name, Name)
  | go_offline(Controller)
  | come_online(Controller)

data ModelPermit {
  equipment: Name,
  relies_on: List<Name>,
  is_open: Bool = true,
  reasons: List<Suspension> = [],  // Once it's suspended, it has to give one of these.
}

data Model {
  actual: List<Report>,                     // What each controller would report now.
  known: List<Report>,                      // What each has said, as of the last reading.
  links: Set<Link>,                         // Each one that was read, until it's confirmed gone.
  pulses: Set<(Controller, Text)> = Set(),  // The parts energized since that controller's report.
  offline: Set<Controller> = Set(),
  locks: Set<(Name, Tag)> = Set(),
  verified: Set<Name> = Set(),
  found_live: Set<Name> = Set(),
  once_sources: Set<Name> = Set(),  // Each that was read as a source, until it's tested dead.
  permits: List<ModelPermit> = [],
  refusals: List<Refusal> = [],  // Those so far, which show what a test has reached.
}

fn joins(link: Link, a: Name, b: Name) -> Bool {
  (link.from == a.name and link.to == b.name) or (link.from == b.name and link.to == a.name)
}

fn texts(names: [Name]) -> List<Text> { names.map(name => Text(name.name)) }

fn Model.is_described(self, name: Name, as_such: fn(Part) -> Bool) -> Bool {
  @known.any(report => report.parts.any(part => part.name == name.name and as_such(part)))
}

fn Model.is_equipment(self, name: Name) -> Bool {
  @is_described(name, part => part.kind == :equipment)
}

fn Model.can_isolate(self, name: Name) -> Bool {
  @is_described(name, part => part.kind is :breaker | :valve | :vent)
}

fn Model.is_point(self, name: Name) -> Bool { @can_isolate(name) and not @is_equipment(name) }

fn Model.is_energized(self, name: Name) -> Bool {
  @is_described(name, part => part.is_energized or part.kind == :source)
}

fn Model.is_source(self, name: Name) -> Bool {
  is_undescribed = not @is_described(name, _ => true)
  is_disputed = @can_isolate(name) and @is_equipment(name)
  is_remembered = @found_live.has(name) or @once_sources.has(name)
  @is_energized(name) or is_remembered or is_undescribed or is_disputed
}

fn Model.note_sources(edit self) {
  @once_sources.extend(Name.all.filter(name => @is_described(name, part => part.kind == :source)))
}

fn Model.is_linked(self, a: Name, b: Name) -> Bool { @links.any(link => joins(link, a, b)) }

fn Model.is_reported(self, a: Name, b: Name) -> Bool {
  @known.any(report => report.links.any(link => joins(link, a, b)))
}

fn Model.is_locked(self, name: Name) -> Bool { @locks.any(lock => lock.0 == name) }

// Every path that begins with `start` and visits no part twice.
fn Model.paths(self, start: [Name]) -> List<List<Name>> {
  last = start[start.size - 1]
  var paths: List<List<Name>> = [copy start]
  for next in Name.all {
    if not start.has(next) and @is_linked(last, next) { paths.append(@paths(start + [next])) }
  }

  paths
}

// The paths from a source to the equipment that cross none of the points.
fn Model.open_paths(self, equipment: Name, points: [Name]) -> List<List<Text>> {
  @paths([equipment])
    .map(path => path.reversed())
    .filter(path => @is_source(path[0]) and not path.any(name => points.has(name)))
    .map(path => texts(path))
}

fn Model.hazards(self, permit: ModelPermit) -> List<Suspension> {
  lost = permit.relies_on.filter(point => not @verified.has(point))
  if not lost.is_empty() {
    return lost.map(point => Suspension.lost_verification(point.name))
  }

  if not @is_equipment(permit.equipment) { return [:equipment_not_reported] }
  @open_paths(permit.equipment, permit.relies_on).map(path => Suspension.bypassed(path))
}

fn Model.holds(self, permit: ModelPermit, point: Name) -> Bool {
  if permit.relies_on.has(point) { return true }
  if permit.reasons.is_empty() or not @is_locked(point) { return false }
  point == permit.equipment or @paths([permit.equipment]).any(path => {
    path[1..].first_where(name => name == point or @verified.has(name)) == point
  })
}

fn Model.holders(self, point: Name) -> List<Int> {
  @open_numbers().filter(number => @holds(@permits[number - 1], point))
}

fn Model.suspend_permits(edit self) {
  for at in 0..@permits.size {
    if @permits[at].is_open and @permits[at].reasons.is_empty() {
      @permits[at].reasons = @hazards(@permits[at])
    }
  }
}

// Returns the controllers that were silent.
fn Model.read_controllers(edit self, cut_short: Report? = none) -> List<Text> {
  var silent = List<Text>()
  for at, controller in Controller.all {
    if at == 0 and cut_short is some(partial) {
      @known[at].parts = Set.of(@known[at].parts + partial.parts).keys()
      @known[at].links = Set.of(@known[at].links + partial.links).keys()
      silent.push(controller.name)
    } else if @offline.has(controller) {
      silent.push(controller.name)
    } else {
      @known[at] = @actual[at]
      for edit part in @known[at].parts {
        if @pulses.has((controller, part.name)) { part.is_energized = true }
      }

      @pulses.retain(pulse => pulse.0 != controller)
    }

    @links.extend(@known[at].links)
  }

  @note_sources()
  for name in Name.all {
    if @is_energized(name) or not @is_point(name) { _ = @verified.swap_remove(name) }
  }

  @suspend_permits()
  silent
}

fn Model.partial_report(self, name: Name) -> Report {
  Report {
    parts: @actual[0].parts.filter(part => part.name == name.name),
    links: @actual[0].links.filter(link => link.from == name.name),
  }
}

// If the step should be refused, returns each refusal that would be right.
fn Model.run(edit self, step: Step) -> List<Refusal> {
  if step is :refresh | :test_dead(_) | :confirm_gone(_, _) | :issue(_) {
    silent = @read_controllers()
    if not silent.is_empty() { return [:no_answer(silent)] }
  }

  match step {
    :lock(point, tag) => {
      if not @is_point(point) { return [:not_a_point(point.name)] }
      if @locks.has((point, tag)) { return [:tag_in_use(point.name, tag.name)] }
      @locks.add((point, tag))
    }
    :release(point, tag) => {
      if not @locks.has((point, tag)) { return [:no_such_lock(point.name, tag.name)] }
      holders = @holders(point)
      if not holders.is_empty() { return [:lock_in_use(point.name, holders)] }
      _ = @locks.swap_remove((point, tag))
      if not @is_locked(point) { _ = @verified.swap_remove(point) }
    }
    :hand_over(outgoing, incoming) => {
      if outgoing == incoming { return [:same_tag(outgoing.name)] }
      if not @locks.any(lock => lock.1 == outgoing) { return [:no_locks(outgoing.name)] }
      for point in Name.all.sorted_by(name => name.name) {
        is_spare = @locks.has((point, outgoing)) and @locks.has((point, incoming))
        if is_spare and not @holders(point).is_empty() {
          return [:lock_in_use(point.name, @holders(point))]
        }
      }

      @locks =
        Set.of(@locks.map(((point, tag)) => (point, if tag == outgoing { incoming } else { tag })))
    }
    :test_dead(name) => {
      if not @can_isolate(name) and not @is_equipment(name) { return [:not_a_point(name.name)] }
      if @is_point(name) and not @is_locked(name) { return [:not_locked(name.name)] }
      if @is_energized(name) { return [:still_energized(name.name)] }
      _ = @found_live.swap_remove(name)
      _ = @once_sources.swap_remove(name)
      if @is_point(name) { @verified.add(name) }
    }
    :test_live(name) => {
      is_left_out =
        not @is_described(name, _ => true) and Name.all.any(other => @is_linked(name, other))
      if not (@can_isolate(name) or @is_equipment(name) or is_left_out) {
        return [:not_a_point(name.name)]
      }

      @found_live.add(name)
      _ = @verified.swap_remove(name)
      @suspend_permits()
    }
    :refresh => {}
    :refresh_cut_short(name) => return [:no_answer(@read_controllers(@partial_report(name)))]
    :confirm_gone(a, b) => {
      if @is_reported(a, b) { return [:link_still_reported(a.name, b.name)] }
      if not @is_linked(a, b) { return [:no_such_link(a.name, b.name)] }
      @links.retain(link => not joins(link, a, b))
    }
    :issue(equipment) => {
      if not @is_equipment(equipment) { return [:not_equipment(equipment.name)] }
      open = @open_paths(equipment, @verified.keys())
      if not open.is_empty() { return open.map(path => Refusal.not_isolated(path)) }
      nearest = @paths([equipment]).filter_map(path => path.first_where(n => @verified.has(n)))
      @permits.push(ModelPermit { equipment, relies_on: nearest })
    }
    :close(pick) => if not @permits.is_empty() {
      edit permit = @permits[Int(pick) % @permits.size]
      if not permit.is_open { return [:permit_not_open] }
      permit.is_open = false
    }
    :change(change) => @change_plant(change)
  }

  []
}

fn Model.open_numbers(self) -> List<Int> {
  List.filled_by(@permits.size, at => at + 1).filter(number => @permits[number - 1].is_open)
}

// Changes the real plant too. The tracker knows nothing of it until its next reading.
fn Model.change_plant(edit self, change: Change) {
  match change {
    :energize(name) | :de_energize(name) => {
      if not @actual.any(report => report.parts.any(part => part.name == name.name)) { return }
      is_energized = change is :energize(_)
      for at, controller in Controller.all {
        for edit part in @actual[at].parts {
          if part.name != name.name { continue }
          if is_energized and not part.is_energized { @pulses.add((controller, part.name)) }
          part.is_energized = is_energized
        }
      }

      Controllers.apply(if is_energized { :energize(name.name) } else { :de_energize(name.name) })
    }
    :describe(controller, name, kind) => {
      edit parts = @actual[Int(controller)].parts
      parts.retain(part => part.name != name.name)
      parts.push(Part { name: name.name, kind, is_energized: false })
      @publish_reports()
    }
    :forget(controller, name) => {
      @actual[Int(controller)].parts.retain(part => part.name != name.name)
      @publish_reports()
    }
    :link(controller, from, to) => {
      link = Link { from: from.name, to: to.name }
      @actual[Int(controller)].links.push(link)
      Controllers.apply(:add_link(controller.name, link))
    }
    :unlink(a, b) => {
      for edit report in @actual { report.links.retain(link => not joins(link, a, b)) }
      @publish_reports()
    }
    :go_offline(controller) => {
      @offline.add(controller)
      Controllers.apply(:go_offline(controller.name))
    }
    :come_online(controller) => {
      _ = @offline.swap_remove(controller)
      Controllers.apply(:come_online(controller.name))
    }
  }
}

fn Model.publish_reports(self) {
  for at, controller in Controller.all {
    Controllers.apply(:set_report(controller.name, @actual[at]))
  }
}

// What a handover should return. The tracker's locks are compared with the model's after each step.
fn points_with(tracker: Tracker, tag: Tag) -> List<Text> {
  tracker.locks().filter(lock => lock.tag == tag.name).map(lock => lock.point)
}

fn run(edit tracker: Tracker, edit permits: List<Permit>, model: Model, step: Step) fails Refusal {
  match step {
    :lock(point, tag) => tracker.apply_lock(point.name, tag.name)
    :release(point, tag) => tracker.release_lock(point.name, tag.name)
    :hand_over(outgoing, incoming) => {
      expected = points_with(tracker, outgoing)
      points = tracker.hand_over(outgoing.name, incoming.name)
      expect points == expected
    }
    :test_dead(point) => tracker.record_dead(point.name)
    :test_live(point) => tracker.record_live(point.name)
    :refresh => tracker.refresh()
    :refresh_cut_short(name) => {
      Controllers.read.answer_next(:cut_short(:report(model.partial_report(name))))
      tracker.refresh()
    }
    :confirm_gone(a, b) => tracker.confirm_link_gone(a.name, b.name)
    :issue(equipment) => permits.push(tracker.issue(equipment.name))
    :close(pick) => if not permits.is_empty() { tracker.close(permits[Int(pick) % permits.size]) }
    :change(_) => {}
  }
}

fn expect_same_state(tracker: Tracker, permits: [Permit], model: Model) {
  for name in Name.all {
    expect tracker.is_verified(name.name) == model.verified.has(name)
    tags = Tag.all.filter(tag => model.locks.has((name, tag))).map(tag => Text(tag.name))
    expect tracker.lock_tags(name.name).sorted() == tags
  }

  locks = model.locks.map(((point, tag)) => (Text(point.name), Text(tag.name)))
  expect tracker.locks().map(lock => (lock.point, lock.tag)) == locks.sorted()
  expect tracker.live_parts() == texts(model.found_live.keys()).sorted()

  missing = tracker.missing_links()
  for at, a in Name.all {
    for b in Name.all[at..] {
      is_missing = model.is_linked(a, b) and not model.is_reported(a, b)
      expect missing.count(link => joins(link, a, b)) == if is_missing { 1 } else { 0 }
    }
  }

  listed = tracker.open_permits().map(permit => tracker.entry(permit)?.number)
  expect listed == model.open_numbers().map(number => some(number))
  for at, expected in model.permits {
    expect tracker.is_active(permits[at]) == (expected.is_open and expected.reasons.is_empty())
    expect (tracker.entry(permits[at]) is not none) == expected.is_open
    entry = tracker.entry(permits[at]) else continue
    expect entry.number == at + 1 and entry.equipment == expected.equipment.name
    expect entry.points == Set.of(texts(expected.relies_on))
    if entry.suspension is some(reason) { expect expected.reasons.has(reason) }
  }
}

// Starts from these reports, with every controller online.
fn Model.new(reports: [Report]) -> Model {
  links = Set.of(reports.flat_map(report => report.links))
  var model = Model { actual: copy reports, known: copy reports, links }
  model.note_sources()
  model.publish_reports()
  for controller in Controller.all { model.change_plant(:come_online(controller)) }
  model
}

fn expect_agreement(reports: [Report], steps: [Step]) -> Model {
  var model = Model(reports)
  var tracker = Tracker(["power", "water"]), permits = List<Permit>()
  for step in steps {
    refusal: Refusal? = {
      run(edit tracker, edit permits, model, step)
      none
    } catch reason {
      reason
    }

    expected = model.run(step)
    if refusal is some(reason) {
      expect expected.has(reason)
      model.refusals.push(reason)
    } else {
      expect expected == []
    }

    expect_same_state(tracker, permits, model)
  }

  model
}

with lockout

fn station_reports() -> List<Report> {
  with Controllers = lockout.pump_station() {
    Controller.all.map(controller => {
      :report(report) = Controllers.read(controller.name) else panic("the station is online")
      report
    })
  }
}

// The pump station, and a fan that has its own breaker off the main one.
const station_parts: List<(Controller, Name, Kind)> = [
  (:power, :grid, :source),
  (:power, :main, :breaker),
  (:power, :feeder, :breaker),
  (:power, :branch, :breaker),
  (:power, :fan, :equipment),
  (:water, :tank, :source),
  (:water, :inlet, :valve),
  (:water, :pump, :equipment),
  (:water, :bleed, :vent),
]

// It begins with active permits, since few lists of steps would get that far by themselves.
const opening: List<Step> = [
  :lock(:main, :ana),
  :test_dead(:main),
  :lock(:inlet, :ana),
  :test_dead(:inlet),
  :issue(:pump),
  :change(:describe(:power, :branch, :breaker)),
  :change(:describe(:power, :fan, :equipment)),
  :change(:link(:power, :main, :branch)),
  :change(:link(:power, :branch, :fan)),
  :issue(:fan),
]

test "a tracker agrees with the model" (steps: List<Step>) {
  _ = expect_agreement(station_reports(), opening + steps)
}

// A denser plant has too many paths to list.
type Links = List<(Name, Name)> where it.size <= 12

test "a tracker agrees with the model on any small plant" (
  kinds: [Kind; 9],
  links: Links,
  is_isolated: [Bool; 9],
  steps: List<Step>,
) {
  var setup = links.map(((from, to)) => Step.change(:link(:water, from, to)))
  for at, name in Name.all {
    setup.push(:change(:describe(Controller.all[at % 2], name, kinds[at])))
  }

  setup.push(:refresh)
  for at, name in Name.all {
    if is_isolated[at] { setup.append([:lock(name, :ana), :test_dead(name)]) }
  }

  empty = Report { parts: [], links: [] }
  _ = expect_agreement([empty, empty], setup + Name.all.map(name => Step.issue(name)) + steps)
}

// Few generated steps leave a permit suspended with verified points beyond its own, so this does.
fn suspension_steps(
  links: Links,
  is_isolated: [Bool; 9],
  changes: [Change],
  found_live: Name,
) -> List<Step> {
  var steps = opening + links.map(((from, to)) => Step.change(:link(:water, from, to)))
  steps.append(changes.map(change => Step.change(change)))
  for at, name in Name.all {
    if is_isolated[at] { steps.append([:lock(name, :ana), :test_dead(name)]) }
  }

  steps + [:refresh, :test_live(found_live)]
}

test "a tracker agrees with the model on which locks a suspended permit holds" (
  links: Links,
  is_isolated: [Bool; 9],
  changes: List<Change>,
  found_live: Name,
  untested: List<Name>,
) {
  var steps = suspension_steps(links, is_isolated, changes, found_live)
  for name in untested { steps.push(:lock(name, :ana)) }
  _ = expect_agreement(station_reports(), steps + Name.all.map(name => Step.release(name, :ana)))
}

test "a tracker agrees with the model on which spare locks stop a handover" (
  links: Links,
  is_isolated: [Bool; 9],
  changes: List<Change>,
  found_live: Name,
  spares: List<Name>,
) {
  var steps = suspension_steps(links, is_isolated, changes, found_live)
  for name in spares { steps.append([:lock(name, :bo), :lock(name, :cy)]) }
  _ = expect_agreement(station_reports(), steps + [:hand_over(:bo, :cy), :hand_over(:cy, :ana)])
}

// Does one kind of damage to the plant, and returns the changes that do it and that undo it.
fn damage(edit rng: random.Rng) -> (List<Change>, List<Change>) {
  (owner, name, kind) = station_parts[rng.below(station_parts.size)]
  other = Controller.all[1 - Int(owner)]
  new_kind = Kind.all[rng.below(Kind.all.size)]
  match rng.below(8) {
    0 => ([:energize(name)], [:de_energize(name)])
    1 => ([:forget(owner, name)], [:describe(owner, name, kind)])
    2 => ([:describe(owner, name, new_kind)], [:describe(owner, name, kind)])
    3 => ([:describe(other, name, new_kind)], [:forget(other, name)])
    4 => ([:link(owner, name, :fan)], [:unlink(name, :fan), :link(:power, :branch, :fan)])
    5 => ([:unlink(:main, :branch)], [:link(owner, :main, :branch)])
    6 => ([:energize(name), :de_energize(name)], [])
    else => ([:energize(name), :go_offline(other)], [:de_energize(name), :come_online(other)])
  }
}

// Once a change to a link has been undone, staff try to confirm that the link is gone.
table confirmation(change: Change) -> List<Step> {
  :link(_, a, b) => [:confirm_gone(b, a), :confirm_gone(a, b)]
  :unlink(a, b)  => [:confirm_gone(a, b)]
  else           => []
}

fn work(edit rng: random.Rng) -> List<Step> {
  points: List<Name> = [:main, :feeder, :inlet, :bleed, :branch]
  point = points[rng.below(points.size)]
  tag = Tag.all[rng.below(Tag.all.size)]
  equipment: Name = if rng.below(2) == 0 { :pump } else { :fan }
  match rng.below(12) {
    0 => [:test_live(point)]
    1 => Tag.all.map(each_tag => Step.release(point, each_tag)) + [:test_dead(point)]
    2 => List.filled_by(30, pick => Step.close(u8(pick)))
    3 => [:close(u8(rng.below(256)))]
    4 => [:refresh_cut_short(point)]
    5 | 6 => [:issue(:pump), :issue(:fan), :issue(point)]
    7 => [:test_live(equipment), :issue(equipment), :test_dead(equipment)]
    8 => Tag.all.map(incoming => Step.hand_over(tag, incoming))
    else => points.filter(_ => rng.below(4) > 0).flat_map(p => [Step.lock(p, tag), :test_dead(p)])
  }
}

// Generated steps soon leave the plant too damaged for a permit, so here the damage gets undone.
fn shift_steps(seed: Int) -> List<Step> {
  var rng = random.new(seed), steps = copy opening
  for _ in 0..70 {
    (harm, repair) = damage(edit rng)
    steps.append(work(edit rng) + harm.map(change => Step.change(change)))
    steps.append(work(edit rng) + [:refresh] + repair.map(change => Step.change(change)))
    steps.append(harm.flat_map(change => confirmation(change)) + work(edit rng))
  }

  steps
}

fn long_shift(seed: Int) -> Model { expect_agreement(station_reports(), shift_steps(seed)) }

test "a tracker agrees with the model through a long shift" {
  model = long_shift(each(0..11))
  expect model.permits.size > 3 and model.permits.any(permit => not permit.is_open)
}

test "a long shift meets every kind of refusal and suspension" {
  model = long_shift(11)
  reasons = model.permits.flat_map(permit => permit.reasons)
  expect reasons.any(reason => reason is :lost_verification(_))
  expect reasons.any(reason => reason is :bypassed(_))
  expect reasons.has(:equipment_not_reported)
  expect Set.of(model.refusals.map(refusal => kind_of(refusal))).size == 14
}

table kind_of(refusal: Refusal) -> Int {
  :no_answer(_)              => 0
  :not_a_point(_)            => 1
  :tag_in_use(_, _)          => 2
  :no_such_lock(_, _)        => 3
  :not_locked(_)             => 4
  :still_energized(_)        => 5
  :not_equipment(_)          => 6
  :not_isolated(_)           => 7
  :lock_in_use(_, _)         => 8
  :permit_not_open           => 9
  :link_still_reported(_, _) => 10
  :no_such_link(_, _)        => 11
  :not_saved                 => 12
  :taken_over                => 13
  :not_loaded                => 14
  :damaged_record            => 15
  :same_tag(_)               => 16
  :no_locks(_)               => 17
}

type Saves = work | get_lost | land_but_fail
type StoredStep = step(Step) | restart | from_now_on(Saves)

data StoredModel {
  running: Model,
  in_store: Model,
  saves: Saves = :work,
  has_failed_save: Bool = false,  // Since the last one that succeeded.
  is_taken_over: Bool = false,
  knows_it_is_taken_over: Bool = false,
  refusals: List<Refusal> = [],
}

// This model's real plant, with all that the other has recorded.
fn Model.with_record_of(self, other: Model) -> Model {
  Model { ..other, actual: @actual, pulses: @pulses, offline: @offline }
}

// Returns the refusal, if the save fails.
fn StoredModel.save(edit self) -> Refusal? {
  @has_failed_save = @is_taken_over or @saves != :work
  if @saves != :get_lost {
    if @is_taken_over { @knows_it_is_taken_over = true } else { @in_store = @running }
  }

  if @knows_it_is_taken_over { :taken_over } else if @has_failed_save { :not_saved } else { none }
}

fn StoredModel.run(edit self, step: Step) -> List<Refusal> {
  before = copy @running
  refusals = @running.run(step)
  is_call = step is not :change(_) and not (step is :close(_) and before.permits.is_empty())
  is_changed = @running != @running.with_record_of(before)
  if not is_call or not (is_changed or @has_failed_save) { return refusals }
  failure = @save() else return refusals

  match step {
    :lock(_, _) | :release(_, _) | :hand_over(_, _) | :close(_) => @running = before
    :test_dead(_) | :confirm_gone(_, _) | :issue(_) => {
      @running = before
      _ = @running.read_controllers()
    }
    :test_live(_) | :refresh | :refresh_cut_short(_) | :change(_) => {}
  }

  [failure]
}

// If the start is refused, the older tracker stays in use.
fn StoredModel.restart(edit self) -> List<Refusal> {
  var newer = @running.with_record_of(@in_store)
  _ = newer.read_controllers()
  if @saves != :get_lost { @in_store = newer }
  if @saves == :work {
    self = StoredModel { running: newer, in_store: newer, refusals: @refusals }
    return []
  }

  @running = newer.with_record_of(@running)
  if @saves == :land_but_fail { @is_taken_over = true }
  [:not_saved]
}

fn run_stored(edit stored: StoredTracker, edit permits: List<Permit>, model: Model, step: Step)
    fails Refusal {
  match step {
    :lock(point, tag) => stored.apply_lock(point.name, tag.name)
    :release(point, tag) => stored.release_lock(point.name, tag.name)
    :hand_over(outgoing, incoming) => {
      expected = points_with(stored.tracker, outgoing)
      points = stored.hand_over(outgoing.name, incoming.name)
      expect points == expected
    }
    :test_dead(point) => stored.record_dead(point.name)
    :test_live(point) => stored.record_live(point.name)
    :refresh => stored.refresh()
    :refresh_cut_short(name) => {
      Controllers.read.answer_next(:cut_short(:report(model.partial_report(name))))
      stored.refresh()
    }
    :confirm_gone(a, b) => stored.confirm_link_gone(a.name, b.name)
    :issue(equipment) => permits.push(stored.issue(equipment.name))
    :close(pick) => if not permits.is_empty() { stored.close(permits[Int(pick) % permits.size]) }
    :change(_) => {}
  }
}

fn expect_stored_agreement(steps: [StoredStep]) -> StoredModel {
  first = Model(station_reports())
  var model = StoredModel { running: first, in_store: first }
  var stored = StoredTracker(["power", "water"]), permits = List<Permit>()
  for step in steps {
    refusal: Refusal? = {
      match step {
        :step(inner) => run_stored(edit stored, edit permits, model.running, inner)
        :restart => stored = StoredTracker(["power", "water"])
        :from_now_on(:work) => Store.apply(:recover)
        :from_now_on(:get_lost) => Store.apply(:fail_saves)
        :from_now_on(:land_but_fail) => Store.apply(:save_but_report_failure)
      }

      none
    } catch reason {
      reason
    }

    if step is :from_now_on(saves) { model.saves = saves }
    expected = match step {
      :step(inner) => model.run(inner)
      :restart => model.restart()
      :from_now_on(_) => List<Refusal>()
    }

    if refusal is some(reason) {
      expect expected.has(reason)
      model.refusals.push(reason)
    } else {
      expect expected == []
    }

    // A restart can show a permit that seemed not to be saved.
    if permits.size < model.running.permits.size {
      permits.push(stored.tracker.open_permits().last() else panic("that permit is open"))
    }

    expect_same_state(stored.tracker, permits, model.running)
  }

  model
}

test "a stored tracker agrees with the model, through restarts and failed saves" (
  steps: List<StoredStep>,
) {
  _ = expect_stored_agreement(opening.map(step => StoredStep.step(step)) + steps + [:restart])
}

test "a stored tracker agrees with the model through a long shift" {
  seed = each(0..6)
  var rng = random.new(seed), steps = List<StoredStep>()
  for step in shift_steps(seed) {
    steps.push(:step(step))
    match rng.below(24) {
      0 => steps.push(:from_now_on(:get_lost))
      1 => steps.push(:from_now_on(:land_but_fail))
      2..=9 => steps.push(:from_now_on(:work))
      10..=13 => steps.push(:restart)
      else => {}
    }
  }

  model = expect_stored_agreement(steps)
  expect model.running.permits.size > 3
  expect model.refusals.has(:not_saved) and model.refusals.has(:taken_over)
}

// The model allows any true path or reason, so this compares the very ones that are given.
fn shown(tracker: Tracker) -> Text {
  entries = tracker.open_permits().filter_map(permit => copy tracker.entry(permit))
  reasons = entries.filter_map(entry => entry.suspension)
  "{entries.map(entry => entry.points.keys())} {reasons} {tracker.missing_links()}"
}

test "a restart after every step changes no answer that a refresh wouldn't" {
  steps = shift_steps(each(0..4))
  var expected = List<Text>()
  with Controllers = lockout.pump_station() {
    var model = Model(station_reports())
    var tracker = Tracker(["power", "water"]), permits = List<Permit>()
    for step in steps {
      if step is :change(change) { model.change_plant(change) }
      run(edit tracker, edit permits, model, step) catch refusal { expected.push("{refusal}") }
      tracker.refresh() catch :no_answer(_) {}
      expected.push(shown(tracker))
    }
  }

  var model = Model(station_reports()), answers = List<Text>()
  var stored = StoredTracker(["power", "water"]), permits = List<Permit>()
  for step in steps {
    if step is :change(change) { model.change_plant(change) }
    run_stored(edit stored, edit permits, model, step) catch refusal { answers.push("{refusal}") }
    stored = StoredTracker(["power", "water"])
    answers.push(shown(stored.tracker))
  }

  expect answers == expected
}
