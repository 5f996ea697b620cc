// Which locks the open permits keep from coming off.

import ./permits { Entry }
import ./plant { Plant }
import ./reach

// Whether the permit keeps every lock on this point from coming off. Once it's suspended, its own
// points may no longer be what protects its crew, so it holds the locks on everything up to and
// including the nearest verified points.
pub spec fn is_holder(entry: Entry, point: Str, plant: Plant, verified: Set<Text>) -> Bool {
  entry.points.has(point)
    or (entry.suspension is not none and reach.is_near(plant, verified, point, entry.equipment))
}

pub spec fn is_held(point: Str, entries: [Entry], plant: Plant, verified: Set<Text>) -> Bool {
  any entry in entries { is_holder(entry, point, plant, verified) }
}

// A point, and every permit that holds it.
pub data Hold { point: Text, permit_numbers: List<Int> }

// Which end to search from first, for a route between a point and a suspended permit's crew. That
// only changes how long it takes. A search from a point serves all the crews, and says which are
// near it. One from the crews serves all the points, and leaves only a held one to search from.
pub type End = points | crews

// Returns the first of the points that a permit holds, if there's one.
pub fn first_among(
  points: [Text],
  entries: [Entry],
  plant: Plant,
  verified: Set<Text>,
  search_from: End,
) -> Hold? {
  claim (result is none) == every point in points { not is_held(point, entries, plant, verified) }
  claim if result is some(hold) {
    is_held(hold.point, entries, plant, verified) and any at, point in points {
      point == hold.point and every i in 0..at { not is_held(points[i], entries, plant, verified) }
    }
  }

  claim if result is some(hold) {
    hold.permit_numbers
      == entries
        .filter(entry => is_holder(entry, hold.point, plant, verified))
        .map(entry => entry.number)
  }

  has_crews = entries.any(entry => entry.suspension is not none)
  starts_at_crews = has_crews and search_from == :crews
  near_crews = if starts_at_crews { near_suspended(entries, plant, verified) } else { Set<Text>() }

  // Asking each permit is quickest for one point, but too slow for each of many.
  has_many = points.size > 1
  relied_on = if has_many { points_relied_on(entries) } else { Set<Text>() }

  for at, point in points {
    invariant every i in 0..at { not is_held(points[i], entries, plant, verified) }

    needs_search = if starts_at_crews { near_crews.has(point) } else { has_crews }
    if has_many and not needs_search and not relied_on.has(point) { continue }

    permit_numbers = holders(point, entries, plant, verified, needs_search)
    if not permit_numbers.is_empty() { return Hold { point, permit_numbers } }
  }

  none
}

// The search can be left out if no crew is near the point.
fn holders(
  point: Str,
  entries: [Entry],
  plant: Plant,
  verified: Set<Text>,
  needs_search: Bool,
) -> List<Int> {
  proved require needs_search or every entry in entries {
    entry.suspension is none or not reach.is_near(plant, verified, point, entry.equipment)
  }

  claim result
    == entries.filter(entry => is_holder(entry, point, plant, verified)).map(entry => entry.number)
  claim result.is_empty() == not is_held(point, entries, plant, verified)

  near = if needs_search {
    reach.parts_near(plant, verified, Set.of([Text(point)]))
  } else {
    Set<Text>()
  }

  prove every entry in entries {
    if entry.suspension is not none {
      near.has(entry.equipment) == reach.is_near(plant, verified, point, entry.equipment)
    }
  }

  entries
    .filter(
      entry => entry.points.has(point)
        or (entry.suspension is not none and near.has(entry.equipment))
    )
    .map(entry => entry.number)
}

fn points_relied_on(entries: [Entry]) -> Set<Text> {
  claim every point: Text {
    result.has(point) == any entry in entries { entry.points.has(point) }
  }

  var points = Set<Text>()
  for entry in entries { points.add_all(entry.points) }

  points
}

// Searches from all the suspended permits' equipment at once.
fn near_suspended(entries: [Entry], plant: Plant, verified: Set<Text>) -> Set<Text> {
  claim every name: Text {
    result.has(name) == any entry in entries {
      entry.suspension is not none and reach.is_near(plant, verified, name, entry.equipment)
    }
  }

  prove every a: Text, b: Text {
    if reach.is_near(plant, verified, a, b) { reach.is_near(plant, verified, b, a) }
  } by {
    reach.nearness_goes_both_ways(plant, verified, a, b)
  }

  suspended = entries.filter(entry => entry.suspension is not none)
  reach.parts_near(plant, verified, Set.of(suspended.map(entry => entry.equipment)))
}
