// The shape of what's saved of a tracker, in every version, and how a register goes into it and
// comes back out. records.stet puts a stamp on that, and frames.stet a checksum.
//
// The fields' names are part of the format, as are those of `Report`, `Link` and `Entry`. To change
// it, add a version as `stet doc HOW.migrate` says. tests/records.tests has a record of each one.

import bytes { Bytes }
import ./locks { Locks }
import ./permits { Entry }
import ./plant { Plant }
import ./register { Register }
import ./reports { Link, Report, any_joins, is_reported_link, is_reported_source, sources_in }

// All that a tracker's later answers depend on, apart from its id, which is in the stamp.
pub data Contents { controllers: List<Text>, reports: List<Report>, register: Snapshot }
  where reports.size == controllers.size

// What's saved of a register.
pub data Snapshot {
  plant: Memory,
  locks: Map<Text, Set<Text>>,
  verified: Set<Text>,
  entries: List<Entry>,
  last_number: Int,
}

pub Snapshot is Bytes

// All that a plant knows and that the latest reports may not say.
pub data Memory {
  links: List<Link>,
  neighbors: Map<Text, Set<Text>>,
  found_live: Set<Text>,
  known_sources: Set<Text> = Set(),  // Version 1 has no such field, and is read with it empty.
}

pub Contents is Bytes {
  is_saved = true
  version = 2

  // Version 1 didn't remember sources, so those in its last reports are all that's known.
  fn upgrade(take old: ContentsV1) -> Contents {
    var snapshot = take old.register
    snapshot.plant.known_sources.add_all(sources_in(old.reports.flat_map(report => report.parts)))
    Contents { controllers: old.controllers, reports: old.reports, register: snapshot }
  }
}

// Version 1 differs only in lacking `Memory.known_sources`, so its fields are those of `Contents`.
// It's a type of its own so that it goes through `upgrade`. It can't have its own `Memory` too,
// since saved/ records that both versions share that and its default, and check holds us to it.
pub data ContentsV1 is Bytes { controllers: List<Text>, reports: List<Report>, register: Snapshot }
  where reports.size == controllers.size

// A controller that's named twice has two reports, so its own place is tried first.
pub fn Contents.last_report(self, controller: Str, at: Size) -> read Report? {
  if @controllers.get(at) == controller { return @reports[at] }
  @reports[try @controllers.find_last_where(name => name == controller)]
}

pub fn Snapshot.of(register: Register) -> Snapshot {
  claim result.is_of(register) and result.keeps_rules()

  Snapshot {
    plant: Memory {
      links: register.plant.links,
      neighbors: register.plant.neighbors,
      found_live: register.plant.found_live,
      known_sources: register.plant.known_sources,
    },
    locks: register.locks.by_point,
    verified: register.verified,
    entries: register.entries,
    last_number: register.last_number,
  }
}

// Gives what the saved register would have become, had it observed these reports.
pub fn Snapshot.restore(self, reports: [Report]) -> Register {
  proved require @keeps_rules()
  claim result.plant.reflects(reports)
  claim every earlier: Register {
    if @is_of(earlier) { result.has_observed(earlier, reports) }
  }

  Register.restore(@plant.restore(reports), Locks(@locks), @verified, @entries, @last_number)
}

// Carries on from what a plant knew, and takes in the latest report of every controller.
fn Memory.restore(self, reports: [Report]) -> Plant {
  claim result.reflects(reports) and identical(result.found_live, @found_live)
  claim every a: Text, b: Text {
    result.is_linked(a, b) == (any_joins(@links, a, b) or is_reported_link(reports, a, b))
  }

  claim every name: Text {
    result.known_sources.has(name)
      == (@known_sources.has(name) or is_reported_source(reports, name))
  }

  var plant = Plant.of_links(@links, @neighbors)
  plant.found_live = @found_live
  plant.known_sources = @known_sources
  plant.observe(reports)
  plant
}

pub spec fn Snapshot.is_of(self, register: Register) -> Bool {
  @plant.links == register.plant.links
    and @plant.neighbors == register.plant.neighbors
    and @plant.found_live == register.plant.found_live
    and @plant.known_sources == register.plant.known_sources
    and @locks == register.locks.by_point
    and @verified == register.verified
    and @entries == register.entries
    and @last_number == register.last_number
}

// The prover has to be shown, field by field, that `==` on Maps and Sets is transitive.
pub proof fn equal_snapshots_are_of_the_same(a: Snapshot, b: Snapshot, register: Register) {
  require a == b and b.is_of(register)
  claim a.is_of(register)

  prove a.plant.neighbors == register.plant.neighbors
  prove a.locks == register.locks.by_point
  prove a.entries == register.entries
}

pub fn Snapshot.is_sound(self) -> Bool {
  claim result == @keeps_rules()

  for at, entry in @entries {
    // Each entry so far is sound, so its number is above those of all the ones before it.
    invariant every i in 0..at { @has_sound_entry(i) }

    if entry.number > @last_number { return false }
    if at > 0 and @entries[at - 1].number >= entry.number { return false }
    for point in entry.points {
      if not @has_lock(point) { return false }
    }
  }

  for point in @verified {
    if not @has_lock(point) { return false }
  }

  true
}

// These are the rules of a register that a reading doesn't restore.
pub spec fn Snapshot.keeps_rules(self) -> Bool {
  (every i in 0..@entries.size { @has_sound_entry(i) })
    and every point in @verified { @has_lock(point) }
}

spec fn Snapshot.has_sound_entry(self, at: Int) -> Bool {
  @entries.get(at) is some(entry)
    and entry.number <= @last_number
    and (every j in 0..at { @entries[j].number < entry.number })
    and every point in entry.points { @has_lock(point) }
}

fn Snapshot.has_lock(self, point: Str) -> Bool {
  @locks.get(point) is some(tags) and not tags.is_empty()
}
