// The graph of a plant, merged from what its controllers report and what its staff have found.
//
// Where both claims and code ask a question, `is_x` is the spec, and `check_is_x` is the code
// that's proved to agree with it. Claims need the spec, since the names on a proof's path have no
// largest size. A user's release can't prove a claim that passes one to code, though this project's
// can.

import ./reports { Link, Report, any_joins, has_no_repeat, names_where, sources_in }
import ./reports {
  is_described, is_reported_dead, is_reported_link, is_reported_point, is_reported_source,
}

pub type Plant {
  pub readonly points: Set<Text> = Set(),
  pub readonly equipment: Set<Text> = Set(),
  pub readonly energized: Set<Text> = Set(),

  // Every link that has been reported, and that staff haven't since confirmed is gone. The latest
  // reports aren't enough, since a controller may drop a link that's still there.
  pub readonly links: List<Link> = [],
  pub readonly neighbors: Map<Text, Set<Text>> = Map(),

  // The parts whose latest test found energy, whatever their controllers say.
  pub found_live: Set<Text> = Set(),

  // The parts that have been reported as sources, and haven't since been tested dead.
  pub known_sources: Set<Text> = Set(),
}
  claim every a: Text, b: Text { is_neighbor(@neighbors, a, b) == any_joins(@links, a, b) }
  claim has_no_repeat(@links)

pub fn Plant.of(reports: [Report]) -> Plant {
  claim result.reflects(reports) and result.found_live.is_empty()
  claim every a: Text, b: Text { result.is_linked(a, b) == is_reported_link(reports, a, b) }
  claim every name: Text {
    result.known_sources.has(name) == is_reported_source(reports, name)
  }

  var plant = Plant {}
  plant.observe(reports)
  plant
}

// A plant that has these links, and knows nothing else. The order of a part's neighbors decides
// which path a refusal names. Removing a link changes that order, so the links alone don't give it.
pub fn Plant.of_links(links: [Link], neighbors: Map<Text, Set<Text>>) -> Plant {
  claim every a: Text, b: Text { result.is_linked(a, b) == any_joins(links, a, b) }

  var plant = Plant {}
  add_links(edit plant.links, edit plant.neighbors, links)
  for name, in_order in neighbors {
    if plant.neighbors.get(name) == in_order { plant.neighbors[name] = in_order }
  }

  plant
}

// Takes in the latest report of every controller. They replace the parts, and add to the links and
// the known sources.
pub fn Plant.observe(edit self, reports: [Report]) {
  claim @reflects(reports) and identical(@found_live, old @found_live)
  claim @adds_links(old self, reports) and @adds_sources(old self, reports)
  claim every part in reports.flat_map(report => report.parts) {
    if part.kind == :source or part.is_energized { @is_source(part.name) }
  }

  // The other claims are worded in terms of these, so they're tied to the reports here.
  claim every name: Text { @is_left_out(name) == not is_described(reports, name) }
  claim every name: Text { @is_point(name) == is_reported_point(reports, name) }
  claim every name: Text {
    @is_source(name)
      == (@found_live.has(name) or @known_sources.has(name) or not is_reported_dead(reports, name))
  }

  parts = reports.flat_map(report => report.parts)
  @points = names_where(parts, part => part.kind is :breaker | :valve | :vent)
  @equipment = names_where(parts, part => part.kind == :equipment)
  @energized = names_where(parts, part => part.kind == :source or part.is_energized)
  @known_sources.add_all(sources_in(parts))
  add_links(edit @links, edit @neighbors, reports.flat_map(report => report.links))
}

// The plant has every link and source in the reports, and just the parts that they describe.
pub spec fn Plant.reflects(self, reports: [Report]) -> Bool {
  parts = reports.flat_map(report => report.parts)
  has_links = every a: Text, b: Text {
    if is_reported_link(reports, a, b) { @is_linked(a, b) }
  }

  has_sources = every name: Text {
    if is_reported_source(reports, name) { @known_sources.has(name) }
  }

  has_points = every name: Text {
    @points.has(name)
      == any part in parts { part.name == name and part.kind is :breaker | :valve | :vent }
  }

  has_equipment = every name: Text {
    @equipment.has(name) == any part in parts { part.name == name and part.kind == :equipment }
  }

  has_energy = every name: Text {
    @energized.has(name) == any part in parts {
      part.name == name and (part.kind == :source or part.is_energized)
    }
  }

  has_links and has_sources and has_points and has_equipment and has_energy
}

// Its links are just those that it had before, and those in the reports.
pub spec fn Plant.adds_links(self, before: Plant, reports: [Report]) -> Bool {
  every a: Text, b: Text {
    @is_linked(a, b) == (before.is_linked(a, b) or is_reported_link(reports, a, b))
  }
}

// Its known sources are just those that it had before, and those in the reports.
pub spec fn Plant.adds_sources(self, before: Plant, reports: [Report]) -> Bool {
  every name: Text {
    @known_sources.has(name)
      == (before.known_sources.has(name) or is_reported_source(reports, name))
  }
}

// Its parts, and the tests on them.

pub fn Plant.is_point(self, name: Str) -> Bool { @points.has(name) and not @equipment.has(name) }

// Whether energy may come from this part. That's assumed of a part that no controller describes,
// or that's described both as a point and as equipment, since nobody knows what it is.
pub spec fn Plant.is_source(self, name: Str) -> Bool {
  @energized.has(name)
    or @found_live.has(name)
    or @known_sources.has(name)
    or @points.has(name) == @equipment.has(name)
}

pub fn Plant.check_is_source(self, name: Str) -> Bool {
  claim result == @is_source(name)

  @energized.has(name)
    or @found_live.has(name)
    or @known_sources.has(name)
    or @points.has(name) == @equipment.has(name)
}

pub fn Plant.takes_dead_test(self, name: Str) -> Bool { @points.has(name) or @equipment.has(name) }

// A part that has dropped out of the reports is known by its links, which a misspelled name lacks.
pub fn Plant.takes_live_test(self, name: Str) -> Bool {
  @points.has(name) or @equipment.has(name) or (@is_linked_to_any(name) and @is_left_out(name))
}

// No latest report describes the part. A part that's reported as a source is always in `energized`,
// even while it's switched off, so these three sets have every part that's described.
fn Plant.is_left_out(self, name: Str) -> Bool {
  not (@points.has(name) or @equipment.has(name) or @energized.has(name))
}

// The plant is as it was before, apart from the result of a test on this part.
pub spec fn Plant.records_test(self, before: Plant, part: Str, is_live: Bool) -> Bool {
  has_result = every name: Text {
    @found_live.has(name) == if name == part { is_live } else { before.found_live.has(name) }
  }

  has_sources = every name: Text {
    @known_sources.has(name) == (before.known_sources.has(name) and (is_live or name != part))
  }

  @differs_only_in_tests(before) and has_result and has_sources
}

// It's the same as the other, apart from what a test can change.
pub spec fn Plant.differs_only_in_tests(self, other: Plant) -> Bool {
  identical(self, Plant { ..other, found_live: @found_live, known_sources: @known_sources })
}

// Its links.

pub spec fn Plant.is_linked(self, from: Str, to: Str) -> Bool { is_neighbor(@neighbors, from, to) }

pub fn Plant.check_is_linked(self, from: Str, to: Str) -> Bool {
  claim result == @is_linked(from, to)

  @neighbors.get(from) is some(names) and names.has(to)
}

pub fn Plant.is_linked_to_any(self, name: Str) -> Bool {
  claim result == any other: Text { @is_linked(name, other) }

  names = @neighbors.get(name) else return false

  // A set that isn't empty has a first name.
  prove if not names.is_empty() { @is_linked(name, names.keys()[0]) }
  not names.is_empty()
}

// The links that count but are in none of the reports.
pub fn Plant.missing_links(self, reports: [Report]) -> List<Link> {
  claim @are_missing(result, reports)

  reported = Set.of(reports.flat_map(report => report.links))
  @links.filter(link => not reported.has(link) and not reported.has(link.reversed()))
}

pub spec fn Plant.are_missing(self, links: [Link], reports: [Report]) -> Bool {
  has_no_repeat(links) and every a: Text, b: Text {
    any_joins(links, a, b) == (@is_linked(a, b) and not is_reported_link(reports, a, b))
  }
}

pub fn Plant.remove_link(edit self, from: Str, to: Str) {
  claim @drops_link(old self, from, to)

  gone = Link { from, to }
  @links.retain(link => link != gone and link != gone.reversed())
  if edit @neighbors.get(from) is some(names) { _ = names.swap_remove(to) }
  if edit @neighbors.get(to) is some(names) { _ = names.swap_remove(from) }
}

// The plant is as it was before, apart from the link between these two parts.
pub spec fn Plant.drops_link(self, before: Plant, from: Str, to: Str) -> Bool {
  identical(self, Plant { ..before, links: @links, neighbors: @neighbors })
    and every a: Text, b: Text {
      @is_linked(a, b) == (before.is_linked(a, b) and not Link { from, to }.joins(a, b))
    }
}

fn add_links(edit links: List<Link>, edit neighbors: Map<Text, Set<Text>>, reported: [Link]) {
  proved require every a: Text, b: Text { is_neighbor(neighbors, a, b) == any_joins(links, a, b) }
  proved require has_no_repeat(links)
  claim every a: Text, b: Text { is_neighbor(neighbors, a, b) == any_joins(links, a, b) }
  claim has_no_repeat(links)
  claim every a: Text, b: Text {
    is_neighbor(neighbors, a, b) == (is_neighbor(old neighbors, a, b) or any_joins(reported, a, b))
  }

  for done, link in reported {
    invariant every a: Text, b: Text { is_neighbor(neighbors, a, b) == any_joins(links, a, b) }
    invariant has_no_repeat(links)
    invariant every a: Text, b: Text {
      is_neighbor(neighbors, a, b)
        == (is_neighbor(old neighbors, a, b) or any i in 0..done { reported[i].joins(a, b) })
    }

    if neighbors.get_or_insert(link.from, Set()).add(link.to) {
      neighbors.get_or_insert(link.to, Set()).add(link.from)
      links.push(link)
    }
  }
}

// This is `is_linked`, for where there's only the field and no whole plant.
spec fn is_neighbor(neighbors: Map<Text, Set<Text>>, from: Str, to: Str) -> Bool {
  neighbors.get(from) is some(names) and names.has(to)
}
