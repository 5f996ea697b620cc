// Finds what can be reached from a part without passing an isolation. Unlike the check for cut
// paths, it carries on through sources.

import ./cuts
import ./plant { Plant }

// The starts, and all that can be reached from them, up to and including the nearest isolations.
pub fn parts_near(plant: Plant, isolations: Set<Text>, starts: Set<Text>) -> Set<Text> {
  claim terminates
  claim every name: Text {
    result.has(name) == is_near_any(plant, isolations, starts, name)
  }

  var found = copy starts, queue = starts.keys()
  prove every start in starts { is_near(plant, isolations, start, start) } by {
    prove leads(Route { names: [start] }, plant, isolations, start, start)
  }

  // Only a linked name can be queued, and only once, so the search ends.
  spec linked = plant.neighbors.values().flat_map(names => names.keys())
  while queue.pop() is some(name) {
    decreases queue.size + cuts.count_unseen(linked, found)
    invariant found.has_all(starts)
    invariant every other in found { is_near_any(plant, isolations, starts, other) }
    invariant every other in queue { found.has(other) and can_pass(isolations, starts, other) }
    invariant every other in found {
      queue.has(other) or is_finished(plant, isolations, starts, found, other)
    }

    prove every other in found {
      other == name or queue.has(other) or is_finished(plant, isolations, starts, found, other)
    }

    prove if not plant.neighbors.has(name) { is_finished(plant, isolations, starts, found, name) }
    neighbors = plant.neighbors.get(name) else continue
    spec queued = queue
    spec found_before = found
    prove every other in neighbors { linked.has(other) }
    prove every other in neighbors { is_near_any(plant, isolations, starts, other) } by {
      next_is_near(plant, isolations, starts, name, other)
    }

    for neighbor in neighbors {
      invariant queue.size + cuts.count_unseen(linked, found)
        <= queued.size + cuts.count_unseen(linked, found_before)
      invariant queued.is_prefix_of(queue) and found.has_all(found_before)
      invariant every other in neighbors { _rest.has(other) or found.has(other) }
      invariant every other in found {
        found_before.has(other)
          or (neighbors.has(other) and (isolations.has(other) or queue.has(other)))
      }

      invariant every other in queue { found.has(other) and can_pass(isolations, starts, other) }

      spec without = found
      if found.add(neighbor) and not isolations.has(neighbor) { queue.push(neighbor) }
      proof cuts.fewer_are_unseen(linked, without, found, neighbor)
    }

    prove is_finished(plant, isolations, starts, found, name)
    prove every other in found_before {
      if is_finished(plant, isolations, starts, found_before, other) {
        is_finished(plant, isolations, starts, found, other)
      }
    }

    prove every other in queued { queue.has(other) }
    prove every other in found_before {
      queue.has(other) or is_finished(plant, isolations, starts, found, other)
    }
  }

  prove every route: Route, start: Text, end: Text {
    if starts.has(start) and leads(route, plant, isolations, start, end) { found.has(end) }
  } by {
    route_is_found(plant, isolations, starts, start, found, route.names, route.names.size - 1)
  }

  found
}

pub spec fn is_near_any(plant: Plant, isolations: Set<Text>, starts: Set<Text>, end: Str) -> Bool {
  any start in starts { is_near(plant, isolations, start, end) }
}

// Some route joins the two, with no isolation between its ends. Links go both ways, so it doesn't
// matter which is the start.
//
// Unlike `cuts.is_reachable`, it goes on from a start that's an isolation. A release asks what's
// near a verified point, and a suspended permit's equipment mustn't shield its own crew if it's
// later verified as a point.
pub spec fn is_near(plant: Plant, isolations: Set<Text>, start: Str, end: Str) -> Bool {
  any route: Route { leads(route, plant, isolations, start, end) }
}

// A plain list has a largest size, and a proof has to be able to add a step to any route.
spec data Route { names: List<Text> }

spec fn leads(route: Route, plant: Plant, isolations: Set<Text>, start: Str, end: Str) -> Bool {
  is_route(plant, isolations, start, route.names) and route.names[route.names.size - 1] == end
}

spec fn is_route(plant: Plant, isolations: Set<Text>, start: Str, route: [Text]) -> Bool {
  route.size > 0 and route[0] == start and every i in 1..route.size {
    plant.is_linked(route[i - 1], route[i]) and (i == 1 or not isolations.has(route[i - 1]))
  }
}

// The search goes on beyond this part, once it's found.
spec fn can_pass(isolations: Set<Text>, starts: Set<Text>, name: Str) -> Bool {
  starts.has(name) or not isolations.has(name)
}

// The search either stops at this part, or has found all its neighbors.
spec fn is_finished(
  plant: Plant,
  isolations: Set<Text>,
  starts: Set<Text>,
  found: Set<Text>,
  name: Str,
) -> Bool {
  not can_pass(isolations, starts, name) or every other: Text {
    if plant.is_linked(name, other) { found.has(other) }
  }
}

proof fn next_is_near(
  plant: Plant,
  isolations: Set<Text>,
  starts: Set<Text>,
  name: Str,
  next: Text,
) {
  require is_near_any(plant, isolations, starts, name) and can_pass(isolations, starts, name)
  require plant.is_linked(name, next)
  claim is_near_any(plant, isolations, starts, next)

  if starts.has(name) {
    prove leads(Route { names: [Text(name), next] }, plant, isolations, name, next)
  } else {
    prove every route: Route, start: Text {
      if leads(route, plant, isolations, start, name) {
        leads(Route { names: route.names + [next] }, plant, isolations, start, next)
      }
    }
  }
}

proof fn route_is_found(
  plant: Plant,
  isolations: Set<Text>,
  starts: Set<Text>,
  start: Str,
  found: Set<Text>,
  route: [Text],
  step: Int,
) {
  require starts.has(start)
    and found.has(start)
    and every name in found { is_finished(plant, isolations, starts, found, name) }
  require is_route(plant, isolations, start, route) and 0 <= step < route.size
  claim found.has(route[step])
  decreases step

  if step > 0 {
    route_is_found(plant, isolations, starts, start, found, route, step - 1)
  }
}

pub proof fn nearness_goes_both_ways(plant: Plant, isolations: Set<Text>, a: Str, b: Str) {
  claim if is_near(plant, isolations, a, b) { is_near(plant, isolations, b, a) }

  prove every route: Route {
    if leads(route, plant, isolations, a, b) { is_near(plant, isolations, b, a) }
  } by {
    route_leads_back(plant, isolations, a, route.names, route.names.size - 1)
  }
}

proof fn route_leads_back(
  plant: Plant,
  isolations: Set<Text>,
  start: Str,
  route: [Text],
  step: Int,
) {
  require is_route(plant, isolations, start, route) and 0 <= step < route.size
  claim is_near(plant, isolations, route[step], start)
  decreases step

  if route[step] == start {
    prove leads(Route { names: [route[step]] }, plant, isolations, route[step], start)
  } else if step == 1 {
    prove leads(
      Route { names: [route[step], route[step - 1]] },
      plant,
      isolations,
      route[step],
      start,
    )
  } else {
    route_leads_back(plant, isolations, start, route, step - 1)
    prove plant.is_linked(route[step], route[step - 1])
    prove every back: Route {
      if leads(back, plant, isolations, route[step - 1], start) {
        leads(Route { names: [route[step]] + back.names }, plant, isolations, route[step], start)
      }
    }
  }
}

// The last isolation on any path to the equipment is near it, so the others can be given up.
pub proof fn nearest_are_enough(plant: Plant, before: Set<Text>, after: Set<Text>, equipment: Str) {
  require every point in before {
    if is_near(plant, before, point, equipment) { after.has(point) }
  }

  claim cuts.opens_no_path(plant, before, after, equipment)

  prove every path: List<Text> {
    if cuts.is_supply_path(plant, path, equipment) and cuts.crosses(path, before) {
      cuts.crosses(path, after)
    }
  } by {
    last_crossing_is_near(plant, before, path, equipment, path.size - 1)
  }
}

proof fn last_crossing_is_near(
  plant: Plant,
  isolations: Set<Text>,
  path: [Text],
  equipment: Str,
  step: Int,
) {
  require cuts.is_supply_path(plant, path, equipment) and cuts.crosses(path, isolations)
  require 0 <= step < path.size and every i in step + 1..path.size { not isolations.has(path[i]) }
  claim any point in path {
    isolations.has(point) and is_near(plant, isolations, point, equipment)
  }

  decreases step

  if isolations.has(path[step]) {
    prove leads(Route { names: path[step..] }, plant, isolations, path[step], equipment)
  } else {
    last_crossing_is_near(plant, isolations, path, equipment, step - 1)
  }
}
