// Builds the large plants that the scripts in test/ run on.

import lockout { Controllers, Kind, Link, Part, Report }

// A plant with one controller, which gives this report.
pub data Site { report: Report }

// It begins with just a source, "grid".
pub fn Site.new() -> Site {
  grid = Part { name: "grid", kind: :source, is_energized: true }
  Site { report: Report { parts: [grid], links: [] } }
}

// Adds a part that isn't energized, and a link to it from its supply.
pub fn Site.attach(edit self, name: Str, kind: Kind, supply: Str) {
  @report.parts.push(Part { name, kind, is_energized: false })
  @report.links.push(Link { from: supply, to: name })
}

// Each has its own breaker on the grid, as in grid - breaker 0 - pump 0.
pub fn Site.attach_pumps(edit self, count: Int) {
  for n in 0..count {
    @attach("breaker {n}", :breaker, "grid")
    @attach("pump {n}", :equipment, "breaker {n}")
  }
}

pub Site is Controllers {
  fn read(self, _controller: Str) -> Controllers.read { :report(@report) }
}
