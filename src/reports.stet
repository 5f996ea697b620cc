// What controllers report, and what can be told from their reports alone. As in plant.stet,
// `check_is_x` is the code for the spec `is_x`.

pub type Kind = source | breaker | valve | vent | equipment

// A name means the same part in every controller's report. A breaker, a valve or a vent is
// energized if energy is getting past it, and not if energy only reaches its supply side.
pub data Part { name: Text, kind: Kind, is_energized: Bool }

// Energy can flow along a link in either direction.
pub data Link { from: Text, to: Text }

// All that one controller knows. A link may end at a part that another controller describes.
pub data Report { parts: List<Part>, links: List<Link> }

// All that either report says. Nothing is listed twice, so repeating a merge doesn't grow it.
pub fn merge(take a: Report, b: Report) -> Report {
  claim is_union(result, old a, b)

  Report { parts: Set.of(a.parts + b.parts).keys(), links: Set.of(a.links + b.links).keys() }
}

pub spec fn is_union(union: Report, a: Report, b: Report) -> Bool {
  has_parts = every part: Part {
    union.parts.has(part) == (a.parts.has(part) or b.parts.has(part))
  }

  has_links = every link: Link {
    union.links.has(link) == (a.links.has(link) or b.links.has(link))
  }

  has_parts and has_links
}

// What the reports say of a part.

pub spec fn is_described(reports: [Report], name: Str) -> Bool {
  any part in reports.flat_map(report => report.parts) { part.name == name }
}

pub spec fn is_reported_source(reports: [Report], name: Str) -> Bool {
  any part in reports.flat_map(report => report.parts) {
    part.name == name and part.kind == :source
  }
}

pub fn sources_in(parts: [Part]) -> Set<Text> { names_where(parts, part => part.kind == :source) }

// Some controller calls it a breaker, a valve or a vent, and none calls it equipment.
internal spec fn is_reported_point(reports: [Report], name: Str) -> Bool {
  parts = reports.flat_map(report => report.parts)
  is_point = any part in parts { part.name == name and part.kind is :breaker | :valve | :vent }
  is_point and every part in parts { part.name != name or part.kind != :equipment }
}

// It's described, no description gives it any energy, and they agree on whether it's equipment.
internal spec fn is_reported_dead(reports: [Report], name: Str) -> Bool {
  parts = reports.flat_map(report => report.parts)
  any first in parts {
    first.name == name and every part in parts {
      if part.name == name {
        part.kind != :source
          and not part.is_energized
          and (part.kind == :equipment) == (first.kind == :equipment)
      }
    }
  }
}

internal fn names_where(parts: [Part], matches: pure fn(Part) -> Bool) -> Set<Text> {
  claim every name: Text {
    result.has(name) == any part in parts { part.name == name and matches(part) }
  }

  Set.of(parts.filter(matches).map(part => part.name))
}

// What they say of a link.

// Some report has a link between the two, either way round.
pub spec fn is_reported_link(reports: [Report], a: Str, b: Str) -> Bool {
  any_joins(reports.flat_map(report => report.links), a, b)
}

pub fn check_is_reported_link(reports: [Report], from: Str, to: Str) -> Bool {
  claim result == is_reported_link(reports, from, to)

  link = Link { from, to }
  links = reports.flat_map(report => report.links)
  links.has(link) or links.has(link.reversed())
}

internal spec fn any_joins(links: [Link], a: Str, b: Str) -> Bool {
  any link in links { link.joins(a, b) }
}

// No two of them join the same parts, whichever way round.
internal spec fn has_no_repeat(links: [Link]) -> Bool {
  every i, link in links {
    every j in 0..i { not links[j].joins(link.from, link.to) }
  }
}

internal spec fn Link.joins(self, a: Str, b: Str) -> Bool {
  (@from == a and @to == b) or (@from == b and @to == a)
}

internal fn Link.reversed(self) -> Link { Link { from: @to, to: @from } }
