// The graph of a plant, merged from what its controllers report and what its staff have found.

pub type Kind = source | breaker | valve | vent | equipment

// A name means the same part in every controller's report. A breaker, a valve or a vent is
// energized if energy is getting past it, and not if energy only reaches its supply side.
pub data Part { name: Text, kind: Kind, is_energized: Bool }

// Energy can flow along a link in either direction.
pub data Link { from: Text, to: Text }

fn Link.reversed(self) -> Link { Link { from: @to, to: @from } }

// All that one controller knows. A link may end at a part that another controller describes.
pub data Report { parts: List<Part>, links: List<Link> }

// All that either report says. Nothing is listed twice, so repeating a merge doesn't grow it.
pub fn merge(take a: Report, b: Report) -> Report {
  claim is_union(result, old a, b)

  Report { parts: Set.of(a.parts + b.parts).keys(), links: Set.of(a.links + b.links).keys() }
}

pub spec fn is_union(union: Report, a: Report, b: Report) -> Bool {
  has_parts = every part: Part {
    union.parts.has(part) == (a.parts.has(part) or b.parts.has(part))
  }

  has_links = every link: Link {
    union.links.has(link) == (a.links.has(link) or b.links.has(link))
  }

  has_parts and has_links
}

pub type Plant {
  pub readonly points: Set<Text> = Set(),
  pub readonly equipment: Set<Text> = Set(),
  pub readonly energized: Set<Text> = Set(),

  // Every link that has been reported, and that staff haven't since confirmed is gone. The latest
  // reports aren't enough, since a controller may drop a link that's still there.
  pub readonly links: List<Link> = [],
  pub readonly neighbors: Map<Text, Set<Text>> = Map(),

  // The parts whose latest test found energy, whatever their controllers say.
  pub found_live: Set<Text> = Set(),

  // The parts that have been reported as sources, and haven't since been tested dead.
  pub known_sources: Set<Text> = Set(),
}
  claim every a: Text, b: Text { is_neighbor(@neighbors, a, b) == has_link(@links, a, b) }
  claim has_no_repeat(@links)

pub fn Plant.of(reports: [Report]) -> Plant {
  claim result.reflects(reports) and result.found_live.is_empty()
  claim every a: Text, b: Text { result.is_linked(a, b) == is_reported_link(reports, a, b) }
  claim every name: Text {
    result.known_sources.has(name) == is_reported_source(reports, name)
  }

  var plant = Plant {}
  plant.observe(reports)
  plant
}

// All that a plant knows and that the latest reports may not say.
pub data Memory {
  links: List<Link>,
  neighbors: Map<Text, Set<Text>>,
  found_live: Set<Text>,
  known_sources: Set<Text> = Set(),  // A record of version 1 has none.
}

pub fn Plant.memory(self) -> Memory {
  Memory {
    links: @links,
    neighbors: @neighbors,
    found_live: @found_live,
    known_sources: @known_sources,
  }
}

// Carries on from what a plant knew, and takes in the latest report of every controller.
pub fn Plant.restore(memory: Memory, reports: [Report]) -> Plant {
  claim result.reflects(reports) and identical(result.found_live, memory.found_live)
  claim every a: Text, b: Text {
    result.is_linked(a, b) == (has_link(memory.links, a, b) or is_reported_link(reports, a, b))
  }

  claim every name: Text {
    result.known_sources.has(name)
      == (memory.known_sources.has(name) or is_reported_source(reports, name))
  }

  var plant = Plant { found_live: memory.found_live, known_sources: memory.known_sources }
  add_links(edit plant.links, edit plant.neighbors, memory.links)

  // The order of a part's neighbors decides which path a refusal names. Removing a link changes
  // that order, so the links alone don't give it.
  for name, in_order in memory.neighbors {
    if plant.neighbors.get(name) == in_order { plant.neighbors[name] = in_order }
  }

  plant.observe(reports)
  plant
}

// Takes in the latest report of every controller. They replace the parts, and add to the links and
// the known sources.
pub fn Plant.observe(edit self, reports: [Report]) {
  claim @reflects(reports) and identical(@found_live, old @found_live)
  claim @adds_links(old self, reports) and @adds_sources(old self, reports)
  claim every part in reports.flat_map(report => report.parts) {
    if part.kind == :source or part.is_energized { @is_source(part.name) }
  }

  // The other claims are worded in terms of these two, so they're tied to the reports here.
  claim every name: Text { @is_point(name) == is_reported_point(reports, name) }
  claim every name: Text {
    @is_source(name)
      == (@found_live.has(name) or @known_sources.has(name) or not is_reported_dead(reports, name))
  }

  parts = reports.flat_map(report => report.parts)
  @points = names_where(parts, part => part.kind is :breaker | :valve | :vent)
  @equipment = names_where(parts, part => part.kind == :equipment)
  @energized = names_where(parts, part => part.kind == :source or part.is_energized)
  @known_sources.add_all(names_where(parts, part => part.kind == :source))
  add_links(edit @links, edit @neighbors, reports.flat_map(report => report.links))
}

pub fn sources_in(reports: [Report]) -> Set<Text> {
  names_where(reports.flat_map(report => report.parts), part => part.kind == :source)
}

// The links that count but are in none of the reports.
pub fn Plant.missing_links(self, reports: [Report]) -> List<Link> {
  claim @are_missing(result, reports)

  reported = Set.of(reports.flat_map(report => report.links))
  @links.filter(link => not reported.has(link) and not reported.has(link.reversed()))
}

pub fn Plant.remove_link(edit self, from: Str, to: Str) {
  claim @drops_link(old self, from, to)

  gone = Link { from, to }
  @links.retain(link => link != gone and link != gone.reversed())
  if edit @neighbors.get(from) is some(names) { _ = names.swap_remove(to) }
  if edit @neighbors.get(to) is some(names) { _ = names.swap_remove(from) }
}

pub spec fn Plant.are_missing(self, links: [Link], reports: [Report]) -> Bool {
  has_no_repeat(links) and every a: Text, b: Text {
    has_link(links, a, b) == (@is_linked(a, b) and not is_reported_link(reports, a, b))
  }
}

// Whether any of the reports has this link, either way round.
pub fn shows_link(reports: [Report], link: Link) -> Bool {
  claim result == is_reported_link(reports, link.from, link.to)

  links = reports.flat_map(report => report.links)
  links.has(link) or links.has(link.reversed())
}

pub spec fn is_reported_link(reports: [Report], a: Str, b: Str) -> Bool {
  has_link(reports.flat_map(report => report.links), a, b)
}

pub spec fn is_described(reports: [Report], name: Str) -> Bool {
  any part in reports.flat_map(report => report.parts) { part.name == name }
}

pub spec fn is_reported_source(reports: [Report], name: Str) -> Bool {
  any part in reports.flat_map(report => report.parts) {
    part.name == name and part.kind == :source
  }
}

spec fn has_link(links: [Link], a: Str, b: Str) -> Bool {
  any link in links { link.joins(a, b) }
}

// No two of them join the same parts, whichever way round.
spec fn has_no_repeat(links: [Link]) -> Bool {
  every i, link in links {
    every j in 0..i { not links[j].joins(link.from, link.to) }
  }
}

// Some controller calls it a breaker, a valve or a vent, and none calls it equipment.
spec fn is_reported_point(reports: [Report], name: Str) -> Bool {
  parts = reports.flat_map(report => report.parts)
  is_point = any part in parts { part.name == name and part.kind is :breaker | :valve | :vent }
  is_point and every part in parts { part.name != name or part.kind != :equipment }
}

// It's described, no description gives it any energy, and they agree on whether it's equipment.
spec fn is_reported_dead(reports: [Report], name: Str) -> Bool {
  parts = reports.flat_map(report => report.parts)
  any first in parts {
    first.name == name and every part in parts {
      if part.name == name {
        part.kind != :source
          and not part.is_energized
          and (part.kind == :equipment) == (first.kind == :equipment)
      }
    }
  }
}

fn names_where(parts: [Part], matches: pure fn(Part) -> Bool) -> Set<Text> {
  claim every name: Text {
    result.has(name) == any part in parts { part.name == name and matches(part) }
  }

  Set.of(parts.filter(matches).map(part => part.name))
}

fn add_links(edit links: List<Link>, edit neighbors: Map<Text, Set<Text>>, reported: [Link]) {
  proved require every a: Text, b: Text { is_neighbor(neighbors, a, b) == has_link(links, a, b) }
  proved require has_no_repeat(links)
  claim every a: Text, b: Text { is_neighbor(neighbors, a, b) == has_link(links, a, b) }
  claim has_no_repeat(links)
  claim every a: Text, b: Text {
    is_neighbor(neighbors, a, b) == (is_neighbor(old neighbors, a, b) or has_link(reported, a, b))
  }

  for done, link in reported {
    invariant every a: Text, b: Text { is_neighbor(neighbors, a, b) == has_link(links, a, b) }
    invariant has_no_repeat(links)
    invariant every a: Text, b: Text {
      is_neighbor(neighbors, a, b)
        == (is_neighbor(old neighbors, a, b) or any i in 0..done { reported[i].joins(a, b) })
    }

    if neighbors.get_or_insert(link.from, Set()).add(link.to) {
      neighbors.get_or_insert(link.to, Set()).add(link.from)
      links.push(link)
    }
  }
}

pub spec fn is_neighbor(neighbors: Map<Text, Set<Text>>, from: Str, to: Str) -> Bool {
  neighbors.get(from) is some(names) and names.has(to)
}

spec fn Link.joins(self, a: Str, b: Str) -> Bool {
  (@from == a and @to == b) or (@from == b and @to == a)
}

// This and `is_source` have to be specs, since the names on a proof's path have no largest size. A
// user's release can't prove a claim that passes one to code, though this project's can.
pub spec fn Plant.is_linked(self, from: Str, to: Str) -> Bool { is_neighbor(@neighbors, from, to) }

pub fn Plant.has_link_between(self, from: Str, to: Str) -> Bool {
  claim result == @is_linked(from, to)

  @neighbors.get(from) is some(names) and names.has(to)
}

pub fn Plant.is_point(self, name: Str) -> Bool { @points.has(name) and not @equipment.has(name) }

pub fn Plant.has_link_at(self, name: Str) -> Bool {
  claim result == any other: Text { @is_linked(name, other) }

  names = @neighbors.get(name) else return false

  // A set that isn't empty has a first name.
  prove if not names.is_empty() { @is_linked(name, names.keys()[0]) }
  not names.is_empty()
}

pub fn Plant.takes_dead_test(self, name: Str) -> Bool { @points.has(name) or @equipment.has(name) }

// A part that has dropped out of the reports is known by its links, which a misspelled name lacks.
pub fn Plant.takes_live_test(self, name: Str) -> Bool {
  @points.has(name) or @equipment.has(name) or (@has_link_at(name) and not @energized.has(name))
}

// Whether energy may come from this part. That's assumed of a part that no controller describes,
// or that's described both as a point and as equipment, since nobody knows what it is.
pub spec fn Plant.is_source(self, name: Str) -> Bool {
  @energized.has(name)
    or @found_live.has(name)
    or @known_sources.has(name)
    or @points.has(name) == @equipment.has(name)
}

pub fn Plant.may_be_live(self, name: Str) -> Bool {
  claim result == @is_source(name)

  @energized.has(name)
    or @found_live.has(name)
    or @known_sources.has(name)
    or @points.has(name) == @equipment.has(name)
}

// The plant has every link and source in the reports, and just the parts that they describe.
pub spec fn Plant.reflects(self, reports: [Report]) -> Bool {
  parts = reports.flat_map(report => report.parts)
  has_links = every a: Text, b: Text {
    if is_reported_link(reports, a, b) { @is_linked(a, b) }
  }

  has_sources = every name: Text {
    if is_reported_source(reports, name) { @known_sources.has(name) }
  }

  has_points = every name: Text {
    @points.has(name)
      == any part in parts { part.name == name and part.kind is :breaker | :valve | :vent }
  }

  has_equipment = every name: Text {
    @equipment.has(name) == any part in parts { part.name == name and part.kind == :equipment }
  }

  has_energy = every name: Text {
    @energized.has(name) == any part in parts {
      part.name == name and (part.kind == :source or part.is_energized)
    }
  }

  has_links and has_sources and has_points and has_equipment and has_energy
}

// Its links are just those that it had before, and those in the reports.
pub spec fn Plant.adds_links(self, before: Plant, reports: [Report]) -> Bool {
  every a: Text, b: Text {
    @is_linked(a, b) == (before.is_linked(a, b) or is_reported_link(reports, a, b))
  }
}

// Its known sources are just those that it had before, and those in the reports.
pub spec fn Plant.adds_sources(self, before: Plant, reports: [Report]) -> Bool {
  every name: Text {
    @known_sources.has(name)
      == (before.known_sources.has(name) or is_reported_source(reports, name))
  }
}

// The plant is as it was before, apart from the link between these two parts.
pub spec fn Plant.drops_link(self, before: Plant, from: Str, to: Str) -> Bool {
  identical(self, Plant { ..before, links: @links, neighbors: @neighbors })
    and every a: Text, b: Text {
      @is_linked(a, b) == (before.is_linked(a, b) and not Link { from, to }.joins(a, b))
    }
}

// The plant is as it was before, apart from the result of a test on this part.
pub spec fn Plant.records_test(self, before: Plant, part: Str, is_live: Bool) -> Bool {
  has_result = every name: Text {
    @found_live.has(name) == if name == part { is_live } else { before.found_live.has(name) }
  }

  has_sources = every name: Text {
    @known_sources.has(name) == (before.known_sources.has(name) and (is_live or name != part))
  }

  @differs_only_in_tests(before) and has_result and has_sources
}

// It's the same as the other, apart from what a test can change.
pub spec fn Plant.differs_only_in_tests(self, other: Plant) -> Bool {
  identical(self, Plant { ..other, found_live: @found_live, known_sources: @known_sources })
}
