import ./reports { Kind, Part }

pub fn dead(name: Str, kind: Kind) -> Part { Part { name, kind, is_energized: false } }

// The links that join the names in a row.
pub fn chain(names: [Str]) -> List<Link> {
  List.filled_by(max(names.size - 1, 0), i => Link { from: names[i], to: names[i + 1] })
}

fn plant_of(parts: [Part]) -> Plant {
  Plant.of(parts.map(part => Report { parts: [part], links: [] }))
}

test "a link joins the parts of two controllers, in both directions" {
  plant = Plant.of([
    Report { parts: [dead("breaker", :breaker)], links: chain(["breaker", "pump"]) },
    Report { parts: [dead("pump", :equipment), dead("fan", :equipment)], links: [] },
  ])

  expect plant.has_link_between("breaker", "pump") and plant.has_link_between("pump", "breaker")
  expect not plant.has_link_between("pump", "fan")
}

test "breakers, valves and vents are isolation points" {
  plant = plant_of([dead("point", each(Kind.breaker, Kind.valve, Kind.vent))])
  expect plant.points.has("point") and not plant.may_be_live("point")
}

test "a source is one even while it's switched off" {
  expect plant_of([dead("generator", :source)]).may_be_live("generator")
}

test "a part is a source if any controller says that it's energized" {
  quiet = dead("part", each(Kind.all))
  live = Part { ..quiet, is_energized: true }
  expect plant_of([quiet, live]).may_be_live("part") and plant_of([live, quiet]).may_be_live("part")
}

test "a part is a source if nobody knows what it is" {
  plant =
    plant_of([dead("disputed", :valve), dead("disputed", :equipment), dead("pump", :equipment)])
  expect plant.may_be_live("disputed") and plant.may_be_live("undescribed")
  expect not plant.may_be_live("pump")
}
