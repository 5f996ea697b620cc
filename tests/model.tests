// Runs a tracker beside a plain model of the rules, which lists paths one by one.

import lockout { Controllers, Link, Permit, Refusal, Tracker }
import random

// The parts of the fakes' pump station.
type Part = grid | tank | main | feeder | inlet | bleed | pump
const points: List<Part> = [:main, :feeder, :inlet, :bleed]

type Step =
  | lock(Part, Bool)  // The Bool picks one of two tags.
  | release(Part, Bool)
  | test_dead(Part)
  | test_live(Part)
  | energize(Part)
  | de_energize(Part)
  | link(Part, Part)
  | refresh
  | issue(Part)
  | close(u8)

data ModelPermit { relies_on: List<Part>, is_open: Bool = true, is_suspended: Bool = false }

data Plant {
  links: List<(Part, Part)> = [
    (:grid, :main),
    (:main, :feeder),
    (:feeder, :pump),
    (:tank, :inlet),
    (:inlet, :pump),
    (:pump, :bleed),
  ],
  energized: Set<Part> = Set(),
}

data Model {
  actual: Plant = Plant {},
  known: Plant = Plant {},  // The plant as it was last read.
  locks: Set<(Part, Bool)> = Set(),
  verified: Set<Part> = Set(),
  found_live: Set<Part> = Set(),
  permits: List<ModelPermit> = [],
}

// Every path that begins with `start` and visits no part twice.
fn Model.paths(self, start: [Part]) -> List<List<Part>> {
  last = start[start.size - 1]
  var paths: List<List<Part>> = [copy start]
  for next in Part.all {
    if not start.has(next) and (@known.links.has((last, next)) or @known.links.has((next, last))) {
      paths.append(@paths(start + [next]))
    }
  }

  paths
}

fn Model.is_pump_cut_off(self, by_points: [Part]) -> Bool {
  @paths([:pump]).all(path => {
    end = path[path.size - 1]
    has_energy = end is :grid | :tank or @known.energized.has(end) or @found_live.has(end)
    not has_energy or path.any(part => by_points.has(part))
  })
}

fn Model.is_locked(self, part: Part) -> Bool { @locks.any(lock => lock.0 == part) }

fn Model.read_controllers(edit self) {
  @known = @actual
  for part in @known.energized { _ = @verified.swap_remove(part) }
  @suspend_permits()
}

fn Model.suspend_permits(edit self) {
  for at in 0..@permits.size {
    relies_on = @permits[at].relies_on
    if not relies_on.all(part => @verified.has(part)) or not @is_pump_cut_off(relies_on) {
      @permits[at].is_suspended = true
    }
  }
}

// Returns false if the step should be refused.
fn Model.run(edit self, step: Step) -> Bool {
  match step {
    :lock(part, tag) => {
      if not points.has(part) or @locks.has((part, tag)) { return false }
      @locks.add((part, tag))
    }
    :release(part, tag) => {
      if @permits.any(permit => permit.is_open and permit.relies_on.has(part)) { return false }
      if not @locks.swap_remove((part, tag)) { return false }
      if not @is_locked(part) { _ = @verified.swap_remove(part) }
    }
    :test_dead(part) => {
      @read_controllers()
      if not @is_locked(part) or @known.energized.has(part) { return false }
      _ = @found_live.swap_remove(part)
      @verified.add(part)
    }
    :test_live(part) => {
      if not points.has(part) { return false }
      @found_live.add(part)
      _ = @verified.swap_remove(part)
      @suspend_permits()
    }
    :energize(part) => @actual.energized.add(part)
    :de_energize(part) => _ = @actual.energized.swap_remove(part)
    :link(from, to) => @actual.links.push((from, to))
    :refresh => @read_controllers()
    :issue(part) => {
      @read_controllers()
      if part != :pump or not @is_pump_cut_off(@verified.keys()) { return false }
      nearest = @paths([:pump]).filter_map(path => path.first_where(each => @verified.has(each)))
      @permits.push(ModelPermit { relies_on: nearest })
    }
    :close(pick) => {
      edit permit = @permits.get(pick) else return true
      if not permit.is_open { return false }
      permit.is_open = false
    }
  }

  true
}

fn run(edit tracker: Tracker, edit permits: List<Permit>, step: Step) fails Refusal {
  match step {
    :lock(part, tag) => tracker.apply_lock(part.name, "{tag}")
    :release(part, tag) => tracker.release_lock(part.name, "{tag}")
    :test_dead(part) => tracker.record_dead(part.name)
    :test_live(part) => tracker.record_live(part.name)
    :energize(part) => Controllers.apply(:energize(part.name))
    :de_energize(part) => Controllers.apply(:de_energize(part.name))
    :link(from, to) => Controllers.apply(:add_link("water", Link { from: from.name, to: to.name }))
    :refresh => tracker.refresh()
    :issue(part) => permits.push(tracker.issue(part.name))
    :close(pick) => if permits.get(pick) is some(permit) { tracker.close(permit) }
  }
}

// It begins with an active permit, since few lists of steps would get that far by themselves.
fn expect_agreement(steps: [Step]) -> Model {
  opening: List<Step> = [
    :lock(:main, true),
    :test_dead(:main),
    :lock(:inlet, true),
    :test_dead(:inlet),
    :issue(:pump),
  ]

  var tracker = Tracker(["power", "water"]), permits = List<Permit>(), model = Model {}
  for step in opening + steps {
    is_accepted = {
      run(edit tracker, edit permits, step)
      true
    } catch _ {
      false
    }

    expect is_accepted == model.run(step)
    for part in Part.all {
      expect tracker.is_verified(part.name) == model.verified.has(part)
      expect tracker.lock_tags(part.name).size == model.locks.count(lock => lock.0 == part)
    }

    for at, expected in model.permits {
      expect tracker.is_active(permits[at]) == (expected.is_open and not expected.is_suspended)
      relies_on = Set.of(expected.relies_on.map(part => Text(part.name)))
      expect tracker.entry(permits[at])?.points
        == if expected.is_open { some(relies_on) } else { none }
    }
  }

  model
}

with lockout

test "a tracker agrees with the model" (steps: List<Step>) { _ = expect_agreement(steps) }

fn repair(point: Part, tag: Bool) -> List<Step> {
  [:de_energize(point), :lock(point, tag), :test_dead(point)]
}

// Generated steps soon leave the plant too damaged for a permit, so these favor repairs.
test "a tracker agrees with the model through a long shift" {
  var rng = random.new(each(0..10)), steps = List<Step>()
  for _ in 0..200 {
    point = points[rng.below(points.size)]
    steps.append(match rng.below(8) {
      0 => [:energize(point), :refresh]
      1 => [:test_live(point)]
      2 => [:release(point, true), :release(point, false)]
      3 => List.filled_by(50, pick => Step.close(u8(pick)))
      4 | 5 => [:issue(:pump)]
      else => points.filter(_ => rng.below(4) > 0).flat_map(part => repair(part, rng.below(2) == 0))
    })
  }

  model = expect_agreement(steps)
  expect model.permits.size > 3 and model.permits.any(permit => not permit.is_open)
}
