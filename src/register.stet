// The record of a plant's locks, tests and permits, and the rules for changing it. It uses no
// ports.

import ./cuts
import ./holds
import ./locks { Locks }
import ./permits { Entry }
import ./plant { Plant }
import ./reach
import ./refusals { Refusal }
import ./reports { Report, is_reported_link, is_reported_source, check_is_reported_link }

pub type Register {
  pub readonly plant: Plant,
  pub readonly locks: Locks = Locks(),
  pub readonly verified: Set<Text> = Set(),
  pub readonly entries: List<Entry> = [],  // The open permits, oldest first.
  pub readonly last_number: Int = 0,
}
  // No energy can reach the equipment of an active permit.
  claim every entry in @entries {
    if entry.suspension is none { permits.is_protected(entry, @plant, @verified) }
  }

  // Each point that an open permit relies on is locked, even if the permit is suspended.
  claim every entry in @entries {
    every point in entry.points { @locks.has_lock(point) }
  }

  // No number is used twice.
  claim every i, entry in @entries {
    entry.number <= @last_number and every j in 0..i { @entries[j].number < entry.number }
  }

  // A verified point is locked, and nothing says that it has energy.
  claim every point in @verified {
    @locks.has_lock(point) and @plant.is_point(point) and not @plant.is_source(point)
  }

  claim every method { @follows(old self) }

pub fn Register.new(reports: [Report]) -> Register {
  claim result.plant.reflects(reports) and result.plant.found_live.is_empty()
  claim every a: Text, b: Text {
    result.plant.is_linked(a, b) == is_reported_link(reports, a, b)
  }

  claim every name: Text {
    result.plant.known_sources.has(name) == is_reported_source(reports, name)
  }

  claim result.locks.by_point.is_empty()
    and result.verified.is_empty()
    and result.entries.is_empty()

  Register { plant: Plant.of(reports) }
}

// Carries on from what an earlier register recorded, less what the plant no longer bears out.
pub fn Register.restore(
  take plant: Plant,
  take locks: Locks,
  take verified: Set<Text>,
  take entries: List<Entry>,
  last_number: Int,
) -> Register {
  proved require every i, entry in entries {
    entry.number <= last_number and every j in 0..i { entries[j].number < entry.number }
  }

  proved require every entry in entries {
    every point in entry.points { locks.has_lock(point) }
  }

  proved require every point in verified { locks.has_lock(point) }
  claim identical(result.plant, plant) and identical(result.locks, locks)
  claim result.last_number == last_number
  claim permits.are_reviewed(old entries, result.entries, plant, result.verified)
  claim every point: Text {
    result.verified.has(point)
      == ((old verified).has(point) and plant.is_point(point) and not plant.is_source(point))
  }

  review(edit verified, edit entries, plant)
  Register { plant, locks, verified, entries, last_number }
}

// Takes in the latest report of every controller.
pub fn Register.observe(edit self, reports: [Report]) {
  claim @plant.reflects(reports) and identical(@plant.found_live, old @plant.found_live)
  claim @plant.adds_links(old @plant, reports) and @plant.adds_sources(old @plant, reports)
  claim identical(@locks, old @locks) and @last_number == old @last_number
  claim every point: Text {
    @verified.has(point)
      == ((old @verified).has(point) and @plant.is_point(point) and not @plant.energized.has(point))
  }

  claim permits.are_reviewed(old @entries, @entries, @plant, @verified)
  claim @has_observed(old self, reports)

  @plant.observe(reports)
  review(edit @verified, edit @entries, @plant)
}

// Takes away each verification and each permit that the plant no longer bears out.
inline fn review(edit verified: Set<Text>, edit entries: List<Entry>, plant: Plant) {
  verified.retain(point => plant.is_point(point) and not plant.check_is_source(point))
  permits.suspend_unprotected(edit entries, plant, verified)
}

// Takes the latest reports, since a link that's still in one of them isn't gone.
pub fn Register.confirm_link_gone(edit self, from: Str, to: Str, reports: [Report]) fails Refusal {
  claim succeeds == (old self).can_confirm_gone(from, to, reports)
  claim if fails { identical(self, old self) }
  claim identical(self, Register { ..old self, plant: @plant })
  claim if succeeds { @plant.drops_link(old @plant, from, to) }

  if check_is_reported_link(reports, from, to) { fail :link_still_reported(from, to) }
  if not @plant.check_is_linked(from, to) { fail :no_such_link(from, to) }
  @plant.remove_link(from, to)
}

pub fn Register.apply_lock(edit self, point: Str, tag: Str) fails Refusal {
  claim succeeds == (old self).can_lock(point, tag)
  claim if fails { identical(self, old self) }
  claim identical(self, Register { ..old self, locks: @locks })
  claim if succeeds {
    every p: Text, t: Text {
      @is_locked_by(p, t) == ((old self).is_locked_by(p, t) or (p == point and t == tag))
    }
  }

  if not @plant.is_point(point) { fail :not_a_point(point) }
  if @is_locked_by(point, tag) { fail :tag_in_use(point, tag) }
  @locks.add(point, tag)
}

pub fn Register.record_dead(edit self, part: Str) fails Refusal {
  claim succeeds == @can_test_dead(part)
  claim if fails { identical(self, old self) }
  claim identical(self, Register { ..old self, plant: @plant, verified: @verified })
  claim if succeeds { @plant.records_test(old @plant, part, false) }
  claim if succeeds {
    every name: Text {
      @verified.has(name) == ((old @verified).has(name) or (name == part and @plant.is_point(part)))
    }
  }

  if not @plant.takes_dead_test(part) { fail :not_a_point(part) }
  if @plant.is_point(part) and not @locks.has_lock(part) { fail :not_locked(part) }
  if @plant.energized.has(part) { fail :still_energized(part) }
  _ = @plant.found_live.swap_remove(part)
  _ = @plant.known_sources.swap_remove(part)
  if @plant.is_point(part) { @verified.add(part) }
}

// The part needn't be locked, and counts as a source until it's tested dead.
pub fn Register.record_live(edit self, part: Str) fails Refusal {
  claim succeeds == (old @plant).takes_live_test(part)
  claim if fails { identical(self, old self) }
  claim identical(@locks, old @locks) and @last_number == old @last_number
  claim if succeeds { @plant.records_test(old @plant, part, true) }
  claim if succeeds {
    permits.are_reviewed(old @entries, @entries, @plant, @verified)
  }

  claim if succeeds {
    every name: Text {
      @verified.has(name) == ((old @verified).has(name) and name != part)
    }
  }

  if not @plant.takes_live_test(part) { fail :not_a_point(part) }
  _ = @verified.swap_remove(part)
  @plant.found_live.add(part)
  permits.suspend_unprotected(edit @entries, @plant, @verified)
}

// Once its last lock is off, anyone can operate a point, so its test no longer counts.
pub fn Register.release_lock(edit self, point: Str, tag: Str) fails Refusal {
  claim succeeds == (old self).can_release(point, tag)
  claim if fails { identical(self, old self) }
  claim identical(self, Register { ..old self, locks: @locks, verified: @verified })
  claim if succeeds {
    every p: Text, t: Text {
      @is_locked_by(p, t) == ((old self).is_locked_by(p, t) and not (p == point and t == tag))
    }
  }

  claim every name: Text {
    @verified.has(name) == ((old @verified).has(name) and @locks.has_lock(name))
  }

  claim every entry in @entries {
    cuts.opens_no_path(@plant, old @verified, @verified, entry.equipment)
  }

  if not @is_locked_by(point, tag) { fail :no_such_lock(point, tag) }

  // An unverified point is often open to the whole plant, so it's cheaper to start from the crews.
  @refuse_if_held([point], search_from: if @verified.has(point) { :points } else { :crews })
  @locks.remove(point, tag)
  if not @locks.has_lock(point) { _ = @verified.swap_remove(point) }

  // An active permit's own points cut every path, and a suspended one holds the last on each.
  prove every entry in @entries {
    if entry.suspension is not none {
      cuts.opens_no_path(@plant, old @verified, @verified, entry.equipment)
    }
  } by {
    reach.nearest_are_enough(@plant, old @verified, @verified, entry.equipment)
  }

  prove every entry in @entries {
    if entry.suspension is none { @verified.has_all(entry.points) }
  }

  prove every entry in @entries {
    if entry.suspension is none {
      cuts.opens_no_path(@plant, old @verified, @verified, entry.equipment)
    }
  } by {
    prove cuts.is_cut(@plant, entry.points, entry.equipment)
    prove cuts.is_cut(@plant, @verified, entry.equipment)
  }
}

// Returns the points where the outgoing tag had a lock, sorted by name.
pub fn Register.hand_over(edit self, outgoing: Str, incoming: Str) -> List<Text> fails Refusal {
  claim succeeds == (old self).can_hand_over(outgoing, incoming)
  claim if fails { identical(self, old self) }
  claim @differs_only_in_tags(old self)
  claim if succeeds { @has_handed_over(old self, outgoing, incoming) }
  claim if succeeds { (old @locks).are_points_of(result, outgoing) }

  if outgoing == incoming { fail :same_tag(outgoing) }
  points = @locks.points_of(outgoing)
  if points.is_empty() { fail :no_locks(outgoing) }

  // A spare lock comes off, and a permit holds it like any other.
  spares = points.filter(point => @is_locked_by(point, incoming))
  if not spares.is_empty() { @refuse_if_held(spares, search_from: :crews) }
  @locks.retag(points, outgoing, incoming)

  // A point that had the outgoing tag is now locked by the incoming one.
  prove @has_handed_over(old self, outgoing, incoming)
  prove every point: Text {
    if (old self).is_locked(point) { @is_locked(point) }
  }

  points
}

fn Register.refuse_if_held(self, points: [Text], search_from: holds.End) fails Refusal {
  claim succeeds == every point in points { not @is_held(point) }

  if holds.first_among(points, @entries, @plant, @verified, search_from) is some(hold) {
    fail :lock_in_use(hold.point, hold.permit_numbers)
  }
}

// Returns the new permit's number.
pub fn Register.issue(edit self, equipment: Str) -> Int fails Refusal {
  claim succeeds == @can_issue(equipment)
  claim if fails { identical(self, old self) }
  claim identical(self, Register { ..old self, entries: @entries, last_number: @last_number })
  claim if succeeds {
    result == @last_number
      and result == old @last_number + 1
      and @entries.last() is some(entry)
      and identical(@entries, old @entries + [entry])
      and entry.number == result
      and entry.equipment == equipment
      and entry.suspension is none
      and cuts.are_nearest(entry.points, @plant, @verified, equipment)
  }

  if not @plant.equipment.has(equipment) { fail :not_equipment(equipment) }
  points = match cuts.examine(@plant, @verified, equipment) {
    :cut(nearest, _) => nearest
    :open(path) => fail :not_isolated(path)
  }

  @last_number += 1
  @entries.push(Entry { number: @last_number, equipment, points })
  @last_number
}

pub fn Register.close(edit self, number: Int) fails Refusal {
  claim succeeds == (old @entries).any(entry => entry.number == number)
  claim identical(self, Register { ..old self, entries: @entries })
  claim identical(@entries, (old @entries).filter(entry => entry.number != number))

  if @entry(number) is none { fail :permit_not_open }
  @entries.retain(entry => entry.number != number)
}

pub fn Register.entry(self, number: Int) -> read Entry? {
  @entries.first_where(entry => entry.number == number)
}

pub fn Register.is_locked_by(self, point: Str, tag: Str) -> Bool { @locks.is_locked_by(point, tag) }

pub spec fn Register.is_locked(self, point: Str) -> Bool {
  any tag: Text { @is_locked_by(point, tag) }
}

pub spec fn Register.is_held(self, point: Str) -> Bool {
  holds.is_held(point, @entries, @plant, @verified)
}

// These say when each change is accepted. Both kinds of tracker word their claims with them, and
// add only that the controllers answered and that the change was saved. The code never calls them.

pub spec fn Register.can_lock(self, point: Str, tag: Str) -> Bool {
  @plant.is_point(point) and not @is_locked_by(point, tag)
}

pub spec fn Register.can_release(self, point: Str, tag: Str) -> Bool {
  @is_locked_by(point, tag) and not @is_held(point)
}

// The tags differ, the outgoing one has a lock, and no permit holds a spare one.
pub spec fn Register.can_hand_over(self, outgoing: Str, incoming: Str) -> Bool {
  outgoing != incoming
    and (any point: Text { @is_locked_by(point, outgoing) })
    and every point: Text {
      not (@is_locked_by(point, outgoing) and @is_locked_by(point, incoming) and @is_held(point))
    }
}

// It's equipment or a locked point, and isn't reported as energized or as a source.
pub spec fn Register.can_test_dead(self, part: Str) -> Bool {
  (@plant.equipment.has(part) or (@plant.is_point(part) and @is_locked(part)))
    and not @plant.energized.has(part)
}

// The link counts, and is in none of the latest reports.
pub spec fn Register.can_confirm_gone(self, from: Str, to: Str, reports: [Report]) -> Bool {
  @plant.is_linked(from, to) and not is_reported_link(reports, from, to)
}

// It's reported as equipment, and verified points cut every path to it.
pub spec fn Register.can_issue(self, equipment: Str) -> Bool {
  @plant.equipment.has(equipment) and cuts.is_cut(@plant, @verified, equipment)
}

// These say what a change does, and what it leaves alone.

// Each lock that could be reached from a suspended permit's equipment, without passing a verified
// point, is still on, or else one with a new tag has taken its place.
pub spec fn Register.keeps_crews_locks(self, earlier: Register) -> Bool {
  every entry in earlier.entries {
    every point: Text, tag: Text {
      if entry.suspension is not none
          and reach.is_near(earlier.plant, earlier.verified, point, entry.equipment)
          and earlier.is_locked_by(point, tag)
          and not @is_locked_by(point, tag) {
        any other: Text {
          @is_locked_by(point, other) and not earlier.is_locked_by(point, other)
        }
      }
    }
  }
}

// The incoming tag is wherever either was, the outgoing one is nowhere, and the rest are unchanged.
pub spec fn Register.has_handed_over(
  self,
  earlier: Register,
  outgoing: Str,
  incoming: Str,
) -> Bool {
  every point: Text, tag: Text {
    @is_locked_by(point, tag)
      == ((tag != outgoing and earlier.is_locked_by(point, tag))
        or (tag == incoming and earlier.is_locked_by(point, outgoing)))
  }
}

// The same points are locked, and all else but the locks is as it was.
pub spec fn Register.differs_only_in_tags(self, earlier: Register) -> Bool {
  identical(self, Register { ..earlier, locks: @locks })
    and every point: Text { @is_locked(point) == earlier.is_locked(point) }
}

// A permit's equipment and points never change, and one that's suspended or closed stays so.
pub spec fn Register.follows(self, earlier: Register) -> Bool {
  @last_number >= earlier.last_number and every entry in @entries {
    entry.number > earlier.last_number
      or any before in earlier.entries { permits.may_become(before, entry) }
  }
}

// The register is the earlier one, changed by these reports and by nothing else. What's read back
// from a record is equal to what was saved, but isn't `identical` to it.
pub spec fn Register.has_observed(self, earlier: Register, reports: [Report]) -> Bool {
  has_verified = every point: Text {
    @verified.has(point)
      == (earlier.verified.has(point) and @plant.is_point(point) and not @plant.is_source(point))
  }

  has_entries = any entries: List<Entry> {
    entries == earlier.entries and permits.are_reviewed(entries, @entries, @plant, @verified)
  }

  @plant.reflects(reports)
    and @plant.adds_links(earlier.plant, reports)
    and @plant.adds_sources(earlier.plant, reports)
    and @plant.found_live == earlier.plant.found_live
    and @locks == earlier.locks
    and @last_number == earlier.last_number
    and has_verified
    and has_entries
}

// Reports that a register has already taken in suspend none of its permits.
pub proof fn same_reports_change_no_permit(earlier: Register, later: Register, reports: [Report]) {
  require earlier.plant.reflects(reports) and later.has_observed(earlier, reports)
  claim later.entries == earlier.entries

  prove every name: Text { later.plant.is_source(name) == earlier.plant.is_source(name) }
  prove later.verified.has_all(earlier.verified)
  prove every path: List<Text>, equipment: Text {
    if cuts.is_supply_path(later.plant, path, equipment) {
      cuts.is_supply_path(earlier.plant, path, equipment)
    }
  }

  prove every entry in earlier.entries {
    if entry.suspension is none { permits.is_protected(entry, later.plant, later.verified) }
  }

  prove every entries: List<Entry> {
    if entries == earlier.entries
        and permits.are_reviewed(entries, later.entries, later.plant, later.verified) {
      later.entries == earlier.entries
    }
  } by {
    prove every i, entry in entries {
      if entry.suspension is none { permits.is_protected(entry, later.plant, later.verified) }
    } by {
      prove entry.points == earlier.entries[i].points
      prove permits.is_protected(earlier.entries[i], later.plant, later.verified)
    }
  }
}

pub proof fn live_equipment_has_no_active_permit(register: Register) {
  claim every entry in register.entries {
    if register.plant.found_live.has(entry.equipment) { entry.suspension is not none }
  }
}
