// Checks many pieces of equipment in one plant, with one search for all those that are behind the
// same isolations.

import ./cuts
import ./plant { Plant }

pub type Survey {
  pub readonly plant: read Plant,
  boundaries: List<Set<Text>> = [],  // The isolations round each zone that was found to be cut off.
  boundary_of: Map<Text, Size> = Map(),  // For each part in those zones.
}
  claim every name, at in @boundary_of {
    at < @boundaries.size and cuts.is_cut(@plant, @boundaries[at], name)
  }

pub fn Survey.new(plant: Plant) -> Survey { Survey { plant } }

// Returns a path from a source to the equipment that crosses none of the isolations, if there's
// one.
pub fn Survey.open_path(edit self, isolations: Set<Text>, equipment: Str) -> List<Text>? {
  claim identical(@plant, old @plant)
  claim (result is none) == cuts.is_cut(@plant, isolations, equipment)
  claim if result is some(path) {
    cuts.is_supply_path(@plant, path, equipment) and not cuts.crosses(path, isolations)
  }

  if @boundary_of.get(equipment) is some(at) and isolations.has_all(@boundaries[at]) { return none }
  match cuts.examine(@plant, isolations, equipment) {
    :open(path) => path
    :cut(nearest, zone) => {
      for name in zone { @boundary_of[name] = @boundaries.size }
      @boundaries.push(nearest)
      none
    }
  }
}
