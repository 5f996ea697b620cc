// Decides whether a set of isolations cuts every path from every source to a piece of equipment.

import ./plant { Plant }

// `cut` has the nearest isolation in each direction from the equipment, and the zone of parts that
// they enclose. Those alone cut every path into it. `open` has a path that crosses no isolation,
// from its source to the equipment.
pub type Finding = cut(nearest: Set<Text>, zone: Set<Text>) | open(List<Text>)

// A part that the search has reached, and the position of the one that it came from.
data Visit { name: Text, parent: Size }

// Searches outward from the equipment, breadth first, and stops at each isolation.
pub fn examine(plant: Plant, isolations: Set<Text>, equipment: Str) -> Finding {
  claim terminates
  claim (result is :cut(_, _)) == is_cut(plant, isolations, equipment)
  claim if result is :cut(nearest, zone) {
    isolations.has_all(nearest)
      and zone.has(equipment)
      and every name in zone { is_cut(plant, nearest, name) }
  }

  claim if result is :cut(nearest, _) { are_nearest(nearest, plant, isolations, equipment) }
  claim if result is :open(path) {
    is_supply_path(plant, path, equipment) and not crosses(path, isolations)
  }

  var visits: List<Visit> = [Visit { name: equipment, parent: 0 }]
  var seen = Set<Text>(), nearest = Set<Text>(), at: Size = 0
  seen.add(equipment)

  // Only a linked name can be queued, and only once, so the search ends.
  spec linked = plant.neighbors.values().flat_map(names => names.keys())
  while at < visits.size {
    decreases visits.size - at + count_unseen(linked, seen)

    // Each visit has an open route back to the equipment, so a source here is a real hazard.
    invariant at <= visits.size and leads_back(plant, isolations, visits, equipment)
    invariant seen.has(equipment) and isolations.has_all(nearest)
    invariant every name in seen {
      any visit in visits { visit.name == name }
    }

    // Once this holds of every visit, energy has no way in but through an isolation.
    invariant every i in 0..at { is_contained(plant, nearest, seen, visits[i].name) }

    // The search stops at the isolations that it reaches, and nowhere else.
    invariant every i in 0..at {
      isolations.has(visits[i].name) == nearest.has(visits[i].name)
    }

    invariant seen.has_all(nearest)

    name = visits[at].name
    spec earlier = visits
    spec seen_before = seen
    spec nearest_before = nearest
    if isolations.has(name) {
      nearest.add(name)
    } else if plant.check_is_source(name) {
      return :open(path_back(plant, isolations, visits, equipment, at))
    } else if plant.neighbors.get(name) is some(neighbors) {
      prove every other in neighbors { linked.has(other) }
      prove not plant.is_source(earlier[at].name)
      prove every other: Text {
        plant.is_linked(earlier[at].name, other) == neighbors.has(other)
      }

      for neighbor in neighbors {
        invariant visits.size + count_unseen(linked, seen)
          <= earlier.size + count_unseen(linked, seen_before)
        invariant earlier.is_prefix_of(visits) and seen.has_all(seen_before)
        invariant every other in neighbors { _rest.has(other) or seen.has(other) }

        if not seen.has(neighbor) {
          spec without = seen
          seen.add(neighbor)
          proof fewer_are_unseen(linked, without, seen, neighbor)
          visits.push(Visit { name: neighbor, parent: at })
        }
      }

      prove seen.has_all(neighbors)
      prove is_contained(plant, nearest, seen, earlier[at].name)
    }

    prove is_contained(plant, nearest, seen, earlier[at].name)
    prove every i in 0..=at { visits[i].name == earlier[i].name }
    prove every other: Text {
      if is_contained(plant, nearest_before, seen_before, other) {
        is_contained(plant, nearest, seen, other)
      }
    }

    at += 1
  }

  prove every name in seen { is_cut(plant, nearest, name) } by {
    contained_zone_is_cut(plant, nearest, seen, name)
  }

  // Each visit can be reached, by way of its parents, and no clear route leads anywhere else.
  prove every i, visit in visits { is_reachable(plant, isolations, equipment, visit.name) } by {
    route_is_clear(plant, isolations, visits, equipment, i)
  }

  prove every route: List<Text> {
    if is_clear_route(plant, isolations, equipment, route) { seen.has(route[route.size - 1]) }
  } by {
    // The route starts inside what was seen, and only an isolation has a link that leaves it.
    route_stays_inside(plant, isolations, nearest, seen, equipment, route, route.size - 1)
  }

  :cut(nearest, seen)
}

fn path_back(
  plant: Plant,
  isolations: Set<Text>,
  visits: [Visit],
  equipment: Str,
  start: Size,
) -> List<Text> {
  proved require start < visits.size and leads_back(plant, isolations, visits, equipment)
  proved require plant.is_source(visits[start].name) and not isolations.has(visits[start].name)
  claim is_supply_path(plant, result, equipment) and not crosses(result, isolations)

  var path: List<Text> = [visits[start].name], at = start
  while at > 0 {
    invariant at < visits.size
      and is_supply_path(plant, path, visits[at].name)
      and not crosses(path, isolations)
    decreases at

    at = visits[at].parent
    path.push(visits[at].name)
  }

  path
}

// The rule itself. Every path from a source to the equipment crosses one of the isolations.
pub spec fn is_cut(plant: Plant, isolations: Set<Text>, equipment: Str) -> Bool {
  // A source is a path by itself, so no isolation further out can cut it off.
  claim if result and plant.is_source(equipment) { isolations.has(equipment) } by {
    prove is_supply_path(plant, [Text(equipment)], equipment)
  }

  // Every real name fits, but a proof's needn't, and no path could end at one that doesn't.
  equipment.size <= Size.max_items() and every path: List<Text> {
    if is_supply_path(plant, path, equipment) { crosses(path, isolations) }
  }
}

// Each path from a source to the equipment that crossed an isolation before still crosses one.
pub spec fn opens_no_path(
  plant: Plant,
  before: Set<Text>,
  after: Set<Text>,
  equipment: Str,
) -> Bool {
  every path: List<Text> {
    if is_supply_path(plant, path, equipment) and crosses(path, before) { crosses(path, after) }
  }
}

pub spec fn is_supply_path(plant: Plant, path: [Text], equipment: Str) -> Bool {
  path.size > 0
    and plant.is_source(path[0])
    and path[path.size - 1] == equipment
    and every i in 1..path.size { plant.is_linked(path[i], path[i - 1]) }
}

pub spec fn crosses(path: [Text], isolations: Set<Text>) -> Bool {
  any name in path { isolations.has(name) }
}

// They're just the isolations that can be reached from the equipment without passing another.
pub spec fn are_nearest(
  points: Set<Text>,
  plant: Plant,
  isolations: Set<Text>,
  equipment: Str,
) -> Bool {
  every name: Text {
    points.has(name) == (isolations.has(name) and is_reachable(plant, isolations, equipment, name))
  }
}

// Unlike `reach.is_near`, it stops at a start that's an isolation, as `examine` does. Every path to
// that start crosses it, so it's the only isolation that a cut needs.
spec fn is_reachable(plant: Plant, isolations: Set<Text>, equipment: Str, name: Str) -> Bool {
  any route: List<Text> {
    is_clear_route(plant, isolations, equipment, route) and route[route.size - 1] == name
  }
}

// It leads out from the equipment, and has no isolation before its end.
spec fn is_clear_route(plant: Plant, isolations: Set<Text>, equipment: Str, route: [Text]) -> Bool {
  route.size > 0 and route[0] == equipment and every i in 1..route.size {
    plant.is_linked(route[i - 1], route[i]) and not isolations.has(route[i - 1])
  }
}

// The visits form a tree that's rooted at the equipment, with isolations only at its leaves.
spec fn leads_back(plant: Plant, isolations: Set<Text>, visits: [Visit], equipment: Str) -> Bool {
  visits.size > 0 and visits[0].name == equipment and every i in 1..visits.size {
    visits[i].parent < i
      and plant.is_linked(visits[visits[i].parent].name, visits[i].name)
      and not isolations.has(visits[visits[i].parent].name)
  }
}

// This part is an isolation, or else it's no source and has no link that leaves the zone.
spec fn is_contained(plant: Plant, isolations: Set<Text>, zone: Set<Text>, name: Str) -> Bool {
  isolations.has(name)
    or (not plant.is_source(name) and every other: Text {
      if plant.is_linked(name, other) { zone.has(other) }
    })
}

// This goes down as a search goes on, which shows that the search ends.
pub spec fn count_unseen(names: [Text], seen: Set<Text>) -> Int {
  opaque

  claim result >= 0

  names.count(name => not seen.has(name))
}

pub proof fn fewer_are_unseen(names: [Text], before: Set<Text>, after: Set<Text>, name: Text) {
  require after.has_all(before)
  claim count_unseen(names, after) <= count_unseen(names, before)
  claim if names.has(name) and after.has(name) and not before.has(name) {
    count_unseen(names, after) < count_unseen(names, before)
  }
}

proof fn contained_zone_is_cut(
  plant: Plant,
  isolations: Set<Text>,
  zone: Set<Text>,
  equipment: Str,
) {
  require zone.has(equipment) and every name in zone { is_contained(plant, isolations, zone, name) }
  require equipment.size <= Size.max_items()
  claim is_cut(plant, isolations, equipment)

  prove every path: List<Text> {
    if is_supply_path(plant, path, equipment) { crosses(path, isolations) }
  } by {
    // The path starts at a source and ends inside the zone, so it enters somewhere.
    entering_crosses(plant, isolations, zone, path, path.size - 1)
  }
}

// A path from a source can't be inside the zone at any step unless it crosses an isolation.
proof fn entering_crosses(
  plant: Plant,
  isolations: Set<Text>,
  zone: Set<Text>,
  path: [Text],
  step: Int,
) {
  require every name in zone { is_contained(plant, isolations, zone, name) }
  require 0 <= step < path.size and zone.has(path[step])
  require is_supply_path(plant, path, path[path.size - 1])
  claim crosses(path, isolations)
  decreases step

  if step > 0 and not isolations.has(path[step]) {
    entering_crosses(plant, isolations, zone, path, step - 1)
  }
}

spec fn route_to(visits: [Visit], at: Int) -> List<Text> {
  decreases at

  visit = visits.get(at) else return []
  if visit.parent < at { route_to(visits, visit.parent) + [visit.name] } else { [visit.name] }
}

proof fn route_is_clear(
  plant: Plant,
  isolations: Set<Text>,
  visits: [Visit],
  equipment: Str,
  at: Int,
) {
  require leads_back(plant, isolations, visits, equipment) and 0 <= at < visits.size
  claim is_clear_route(plant, isolations, equipment, route_to(visits, at))
  claim route_to(visits, at).last() == visits[at].name and route_to(visits, at).size <= at + 1
  decreases at

  if at > 0 {
    route_is_clear(plant, isolations, visits, equipment, visits[at].parent)
  }
}

proof fn route_stays_inside(
  plant: Plant,
  isolations: Set<Text>,
  nearest: Set<Text>,
  zone: Set<Text>,
  equipment: Str,
  route: [Text],
  step: Int,
) {
  require zone.has(equipment) and every name in zone { is_contained(plant, nearest, zone, name) }
  require isolations.has_all(nearest)
  require is_clear_route(plant, isolations, equipment, route) and 0 <= step < route.size
  claim zone.has(route[step])
  decreases step

  if step > 0 {
    route_stays_inside(plant, isolations, nearest, zone, equipment, route, step - 1)
  }
}
