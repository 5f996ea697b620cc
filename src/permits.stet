// What's recorded of an open permit, and the rules for when it has to be suspended.

import bytes { Bytes }
import ./cuts
import ./plant { Plant }
import ./surveys { Survey }

// `bypassed` holds a path from a source to the equipment that crosses none of the permit's points.
pub type Suspension = lost_verification(Text) | bypassed(List<Text>) | equipment_not_reported

pub Suspension is Bytes

Suspension is Shown {
  fn text(self) -> Text {
    match self {
      :lost_verification(point) => "{point} has lost its verification"
      :bypassed(path) => "energy can get round the locks by {path.join(" - ")}"
      :equipment_not_reported => "the equipment is no longer reported"
    }
  }
}

pub data Entry {
  number: Int,
  equipment: Text,
  points: Set<Text>,  // The isolation points that the permit relies on.
  suspension: Suspension? = none,
}

// The equipment is safe to work on, going by this permit's own points.
pub spec fn is_protected(entry: Entry, plant: Plant, verified: Set<Text>) -> Bool {
  plant.equipment.has(entry.equipment)
    and verified.has_all(entry.points)
    and cuts.is_cut(plant, entry.points, entry.equipment)
}

spec fn is_true_of(reason: Suspension, entry: Entry, plant: Plant, verified: Set<Text>) -> Bool {
  match reason {
    :lost_verification(point) => entry.points.has(point) and not verified.has(point)
    :bypassed(path) =>
      cuts.is_supply_path(plant, path, entry.equipment) and not cuts.crosses(path, entry.points)
    :equipment_not_reported => not plant.equipment.has(entry.equipment)
  }
}

// Other permits' points don't count here, since their locks can come off while this one is open.
internal fn Entry.hazard(self, edit survey: Survey, verified: Set<Text>) -> Suspension? {
  claim identical(survey.plant, old survey.plant)
  claim (result is none) == is_protected(self, survey.plant, verified)
  claim if result is some(reason) { is_true_of(reason, self, survey.plant, verified) }

  for point in @points {
    if not verified.has(point) { return :lost_verification(point) }
  }

  if not survey.plant.equipment.has(@equipment) { return :equipment_not_reported }
  :bypassed(try survey.open_path(@points, @equipment))
}

internal fn suspend_unprotected(edit entries: List<Entry>, plant: Plant, verified: Set<Text>) {
  claim are_reviewed(old entries, entries, plant, verified)

  var survey = Survey(plant)
  for at in 0..entries.size {
    if entries[at].suspension is none {
      entries[at].suspension = entries[at].hazard(edit survey, verified)
    }
  }
}

// The same permits are open, and the only ones that are still active are those that are protected.
// Each that has just been suspended gives a true reason.
pub spec fn are_reviewed(
  before: [Entry],
  after: [Entry],
  plant: Plant,
  verified: Set<Text>,
) -> Bool {
  after.size == before.size
    and every i in 0..after.size { is_reviewed(before[i], after[i], plant, verified) }
}

spec fn is_reviewed(before: Entry, after: Entry, plant: Plant, verified: Set<Text>) -> Bool {
  may_become(before, after)
    and (after.suspension is none)
      == (before.suspension is none and is_protected(before, plant, verified))
    and if before.suspension is none and after.suspension is some(reason) {
      is_true_of(reason, before, plant, verified)
    }
}

// Every permit that was open still is, in the same place, though more may have been added.
pub spec fn stay_open(before: [Entry], after: [Entry]) -> Bool {
  after.size >= before.size and every i in 0..before.size { may_become(before[i], after[i]) }
}

// An active permit can be suspended. Nothing else about a permit changes, not even the reason.
pub spec fn may_become(before: Entry, after: Entry) -> Bool {
  identical(after, Entry { ..before, suspension: after.suspension })
    and (before.suspension is none or after.suspension == before.suspension)
}
