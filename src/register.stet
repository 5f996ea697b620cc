// The record of a plant's locks and tests, and the rules for changing it. It uses no ports.

import ./plant { Plant }
import ./refusals { Refusal }

pub type Register {
  pub readonly plant: Plant,
  pub readonly locks: Map<Text, Set<Text>> = Map(),  // The tags of the locks on each point.
  pub readonly verified: Set<Text> = Set(),
}
  // A verified point is locked, and nothing says that it has energy.
  claim every point in @verified {
    has_lock(@locks, point) and @plant.is_point(point) and not @plant.is_source(point)
  }

pub fn Register.new(take plant: Plant) -> Register {
  claim identical(result.plant, old plant)
    and result.locks.is_empty()
    and result.verified.is_empty()

  Register { plant }
}

// Takes in the plant as it's now reported.
pub fn Register.observe(edit self, take plant: Plant) {
  claim identical(@plant, old plant) and identical(@locks, old @locks)
  claim every point: Text {
    @verified.has(point)
      == ((old @verified).has(point) and @plant.is_point(point) and not @plant.energized.has(point))
  }

  @verified.retain(point => plant.is_point(point) and not plant.is_source(point))
  @plant = plant
}

pub fn Register.apply_lock(edit self, point: Str, tag: Str) fails Refusal {
  claim succeeds == (@plant.is_point(point) and not (old self).is_locked_by(point, tag))
  claim if fails { identical(self, old self) }
  claim identical(self, Register { ..old self, locks: @locks })
  claim if succeeds {
    every p: Text, t: Text {
      @is_locked_by(p, t) == ((old self).is_locked_by(p, t) or (p == point and t == tag))
    }
  }

  if not @plant.is_point(point) { fail :not_a_point(point) }
  if @is_locked_by(point, tag) { fail :tag_in_use(point, tag) }
  @locks.get_or_insert(point, Set()).add(tag)
}

pub fn Register.record_dead(edit self, point: Str) fails Refusal {
  claim succeeds
    == (@plant.is_point(point) and has_lock(@locks, point) and not @plant.energized.has(point))
  claim if fails { identical(self, old self) }
  claim identical(self, Register { ..old self, verified: @verified })
  claim if succeeds {
    every name: Text {
      @verified.has(name) == ((old @verified).has(name) or name == point)
    }
  }

  if not @plant.is_point(point) { fail :not_a_point(point) }
  if not has_lock(@locks, point) { fail :not_locked(point) }
  if @plant.energized.has(point) { fail :still_energized(point) }
  @verified.add(point)
}

// Once its last lock is off, anyone can operate a point, so its test no longer counts.
pub fn Register.release_lock(edit self, point: Str, tag: Str) fails Refusal {
  claim succeeds == (old self).is_locked_by(point, tag)
  claim if fails { identical(self, old self) }
  claim identical(self, Register { ..old self, locks: @locks, verified: @verified })
  claim if succeeds {
    every p: Text, t: Text {
      @is_locked_by(p, t) == ((old self).is_locked_by(p, t) and not (p == point and t == tag))
    }
  }

  claim every name: Text {
    @verified.has(name) == ((old @verified).has(name) and has_lock(@locks, name))
  }

  if not @is_locked_by(point, tag) { fail :no_such_lock(point, tag) }
  _ = @locks[point].swap_remove(tag)
  if not has_lock(@locks, point) { _ = @verified.swap_remove(point) }
}

pub fn Register.is_locked_by(self, point: Str, tag: Str) -> Bool {
  @locks.get(point) is some(tags) and tags.has(tag)
}

fn has_lock(locks: Map<Text, Set<Text>>, point: Str) -> Bool {
  locks.get(point) is some(tags) and not tags.is_empty()
}
