import ./reports { Kind, Part }

pub fn dead(name: Str, kind: Kind) -> Part { Part { name, kind, is_energized: false } }

// The links that join the names in a row.
pub fn chain(names: [Str]) -> List<Link> {
  List.filled_by(max(names.size - 1, 0), i => Link { from: names[i], to: names[i + 1] })
}

fn plant_of(parts: [Part]) -> Plant {
  Plant.of(parts.map(part => Report { parts: [part], links: [] }))
}

test "a link joins the parts of two controllers, in both directions" {
  plant = Plant.of([
    Report { parts: [dead("breaker", :breaker)], links: chain(["breaker", "pump"]) },
    Report { parts: [dead("pump", :equipment), dead("fan", :equipment)], links: [] },
  ])

  expect plant.check_is_linked("breaker", "pump") and plant.check_is_linked("pump", "breaker")
  expect not plant.check_is_linked("pump", "fan")
}

test "breakers, valves and vents are isolation points" {
  plant = plant_of([dead("point", each(Kind.breaker, Kind.valve, Kind.vent))])
  expect plant.points.has("point") and not plant.check_is_source("point")
}

test "a source is one even while it's switched off" {
  expect plant_of([dead("generator", :source)]).check_is_source("generator")
}

test "a part is a source if any controller says that it's energized" {
  quiet = dead("part", each(Kind.all))
  live = Part { ..quiet, is_energized: true }
  expect plant_of([quiet, live]).check_is_source("part")
    and plant_of([live, quiet]).check_is_source("part")
}

test "a part is a source if nobody knows what it is" {
  plant =
    plant_of([dead("disputed", :valve), dead("disputed", :equipment), dead("pump", :equipment)])
  expect plant.check_is_source("disputed") and plant.check_is_source("undescribed")
  expect not plant.check_is_source("pump")
}
