// What's recorded of an open permit, and the rules for when it has to be suspended and which locks
// it holds.

import bytes { Bytes }
import ./cuts
import ./plant { Plant }
import ./reach
import ./surveys { Survey }

// `bypassed` holds a path from a source to the equipment that crosses none of the permit's points.
pub type Suspension = lost_verification(Text) | bypassed(List<Text>) | equipment_not_reported

pub Suspension is Bytes

Suspension is Shown {
  fn text(self) -> Text {
    match self {
      :lost_verification(point) => "{point} has lost its verification"
      :bypassed(path) => "energy can get round the locks by {path.join(" - ")}"
      :equipment_not_reported => "the equipment is no longer reported"
    }
  }
}

pub data Entry {
  number: Int,
  equipment: Text,
  points: Set<Text>,  // The isolation points that the permit relies on.
  suspension: Suspension? = none,
}

// The equipment is safe to work on, going by this permit's own points.
pub spec fn is_protected(entry: Entry, plant: Plant, verified: Set<Text>) -> Bool {
  plant.equipment.has(entry.equipment)
    and verified.has_all(entry.points)
    and cuts.is_cut(plant, entry.points, entry.equipment)
}

spec fn is_true_of(reason: Suspension, entry: Entry, plant: Plant, verified: Set<Text>) -> Bool {
  match reason {
    :lost_verification(point) => entry.points.has(point) and not verified.has(point)
    :bypassed(path) =>
      cuts.is_supply_path(plant, path, entry.equipment) and not cuts.crosses(path, entry.points)
    :equipment_not_reported => not plant.equipment.has(entry.equipment)
  }
}

// Other permits' points don't count here, since their locks can come off while this one is open.
internal fn Entry.hazard(self, edit survey: Survey, verified: Set<Text>) -> Suspension? {
  claim identical(survey.plant, old survey.plant)
  claim (result is none) == is_protected(self, survey.plant, verified)
  claim if result is some(reason) { is_true_of(reason, self, survey.plant, verified) }

  for point in @points {
    if not verified.has(point) { return :lost_verification(point) }
  }

  if not survey.plant.equipment.has(@equipment) { return :equipment_not_reported }
  :bypassed(try survey.open_path(@points, @equipment))
}

internal fn suspend_unprotected(edit entries: List<Entry>, plant: Plant, verified: Set<Text>) {
  claim are_reviewed(old entries, entries, plant, verified)

  var survey = Survey(plant)
  for at in 0..entries.size {
    if entries[at].suspension is none {
      entries[at].suspension = entries[at].hazard(edit survey, verified)
    }
  }
}

// Whether the permit keeps every lock on this point from coming off. Once it's suspended, its own
// points may no longer be what protects its crew, so it holds the locks on everything up to and
// including the nearest verified points.
pub spec fn holds(entry: Entry, point: Str, plant: Plant, verified: Set<Text>) -> Bool {
  entry.points.has(point)
    or (entry.suspension is not none and reach.is_near(plant, verified, point, entry.equipment))
}

// The numbers of the permits that hold the point. It searches from the point, so that one search
// serves all the suspended permits.
internal fn holders(entries: [Entry], point: Str, plant: Plant, verified: Set<Text>) -> List<Int> {
  claim result
    == entries.filter(entry => holds(entry, point, plant, verified)).map(entry => entry.number)

  // An unverified point is often open to the whole plant, so it's cheaper to start from the crews.
  needs_search = entries.any(entry => entry.suspension is not none)
    and (verified.has(point) or near_suspended(entries, plant, verified).has(point))
  near = if needs_search {
    reach.parts_near(plant, verified, Set.of([Text(point)]))
  } else {
    Set<Text>()
  }

  entries
    .filter(
      entry => entry.points.has(point)
        or (entry.suspension is not none and near.has(entry.equipment))
    )
    .map(entry => entry.number)
}

// Every part whose locks some permit holds. One search serves any number of points.
internal fn held_points(entries: [Entry], plant: Plant, verified: Set<Text>) -> Set<Text> {
  claim every point: Text {
    result.has(point) == any entry in entries { holds(entry, point, plant, verified) }
  }

  var held = near_suspended(entries, plant, verified)
  spec near = held
  for at, entry in entries {
    invariant every point: Text {
      held.has(point) == (near.has(point) or any i in 0..at { entries[i].points.has(point) })
    }

    held.add_all(entry.points)
  }

  held
}

// Searches from all the suspended permits' equipment at once.
fn near_suspended(entries: [Entry], plant: Plant, verified: Set<Text>) -> Set<Text> {
  claim every name: Text {
    result.has(name) == any entry in entries {
      entry.suspension is not none and reach.is_near(plant, verified, name, entry.equipment)
    }
  }

  prove every a: Text, b: Text {
    if reach.is_near(plant, verified, a, b) { reach.is_near(plant, verified, b, a) }
  } by {
    reach.nearness_goes_both_ways(plant, verified, a, b)
  }

  suspended = entries.filter(entry => entry.suspension is not none)
  reach.parts_near(plant, verified, Set.of(suspended.map(entry => entry.equipment)))
}

// The same permits are open, and the only ones that are still active are those that are protected.
// Each that has just been suspended gives a true reason.
pub spec fn are_reviewed(
  before: [Entry],
  after: [Entry],
  plant: Plant,
  verified: Set<Text>,
) -> Bool {
  after.size == before.size
    and every i in 0..after.size { is_reviewed(before[i], after[i], plant, verified) }
}

spec fn is_reviewed(before: Entry, after: Entry, plant: Plant, verified: Set<Text>) -> Bool {
  may_become(before, after)
    and (after.suspension is none)
      == (before.suspension is none and is_protected(before, plant, verified))
    and if before.suspension is none and after.suspension is some(reason) {
      is_true_of(reason, before, plant, verified)
    }
}

// Every permit that was open still is, in the same place, though more may have been added.
pub spec fn stay_open(before: [Entry], after: [Entry]) -> Bool {
  after.size >= before.size and every i in 0..before.size { may_become(before[i], after[i]) }
}

// An active permit can be suspended. Nothing else about a permit changes, not even the reason.
pub spec fn may_become(before: Entry, after: Entry) -> Bool {
  identical(after, Entry { ..before, suspension: after.suspension })
    and (before.suspension is none or after.suspension == before.suspension)
}
