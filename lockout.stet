// Issues work permits on plant equipment, only when locks cut it off from every source of energy.

pub module

// A panic would lose the record of every lock and permit.
must only panic explicitly

part src/start, src/stored

import bytes
import uuid { Uuid }
import ./src/contents { Contents, Snapshot, equal_snapshots_are_of_the_same }
import ./src/cuts
import ./src/locks
import ./src/permits
import ./src/plant
import ./src/records { Record, Stamp }
import ./src/refusals
import ./src/register { Register }
import ./src/reports { is_described, is_reported_link, is_reported_source, is_union, merge }
import ./src/saver { Saver }
import ./src/serials

pub type Kind = reports.Kind
pub type Part = reports.Part
pub type Link = reports.Link
pub type Report = reports.Report
pub type Refusal = refusals.Refusal
pub type Entry = permits.Entry
pub type Lock = locks.Lock
pub type Suspension = permits.Suspension

// Only a tracker can make a permit. Holding one shows that it was issued, and not that it's still
// good, so ask `is_active` before work starts.
pub type Permit = serials.Issued<Serial>

pub type Serial = serials.Serial

// A caller gets a permit only when it's issued, or from the list of those that are open.
claim never uses serials.seal except [Tracker.issue, Tracker.open_permits]

// The program that uses this package provides these. A tracker only knows what it's told here, so
// if a point was energized for a moment between two reads, the second should report it energized.
// Keep that until a read returns it in a report, since even a late report is acted on.
pub port Controllers {
  read(controller: Str) within 5s -> report(Report) | offline
}

// A program that uses a StoredTracker provides this. It holds one record or none, and an empty
// record is still a record. README.md says what it has to guarantee.
pub port Store {
  load() within forever -> loaded(List<u8>?) | failed

  // In one step, it compares what it holds with `expected`, and replaces it if they're the same. If
  // they aren't, it answers with what it holds. `saved` means that a power cut won't undo it.
  save(record: [u8], expected: [u8]?) keeps within forever -> saved | changed(List<u8>?) | failed
}

// It's unique because a copy could release a lock that the original's permits rely on.
pub unique type Tracker {
  id: Uuid,
  controllers: List<Text>,
  reports: List<Report>,  // The latest from each controller, in the same order.
  register: Register,
}
  claim @reports.size == @controllers.size and @register.plant.reflects(@reports)
  claim every method { @register.follows(old @register) }

  // A permit stays open until it is itself closed, and only `issue` opens one.
  claim every method except [close] { permits.stay_open(old @register.entries, @register.entries) }
  claim every method except [issue, close] { @register.entries.size == old @register.entries.size }

  // A permit goes on meaning the same thing, and the same controllers go on being read.
  claim every method { @id == old @id and @controllers == old @controllers }

  // A link that was ever reported counts until staff confirm that it's gone, and no other does.
  claim every method except [confirm_link_gone] {
    @register.plant.adds_links(old @register.plant, @reports)
  }

  // A part that was ever reported as a source counts as one until it's tested dead.
  claim every method except [record_dead] {
    @register.plant.adds_sources(old @register.plant, @reports)
  }

  // Equipment that was found live has no active permit.
  claim every entry in @register.entries {
    if @register.plant.found_live.has(entry.equipment) { entry.suspension is not none }
  }

  // No call takes off a lock that may be all that protects a suspended permit's crew.
  claim every method { @register.keeps_crews_locks(old @register) }

  // Only a dead test verifies a point.
  claim every method except [record_dead] { (old @register.verified).has_all(@register.verified) }

  // A point stays verified, and a permit active, for just as long as it's safe.
  claim every method except [record_dead, release_lock] {
    every point: Text { @is_verified(point) == @keeps_verified(old self, point) }
  }

  claim every method except [record_dead, close, confirm_link_gone] {
    permits.are_reviewed(
      old @register.entries,
      @register.entries[..old @register.entries.size],
      @register.plant,
      @register.verified,
    )
  }

  // Locks, live tests and reports are each changed only by the calls that are meant to.
  claim every method except [apply_lock, release_lock, hand_over] {
    identical(@register.locks, old @register.locks)
  }

  claim every method except [record_dead, record_live] {
    identical(@register.plant.found_live, old @register.plant.found_live)
  }

  claim every method except [refresh, record_dead, issue, confirm_link_gone] {
    @reports == old @reports
  }

// Reads the controllers, which between them have to describe the whole plant.
pub fn Tracker.new(controllers: [Str]) -> Tracker fails Refusal uses Controllers, Random {
  claim succeeds == all_answered()
  claim if succeeds {
    result.controllers.size == controllers.size
      and every i, name in controllers { result.controllers[i] == name }
  }

  // The id is all that tells this tracker's permits from another's.
  claim if succeeds {
    any Random.bytes(size) returned bytes { size == 16 and result.id == uuid.v4(bytes) }
  }

  // Every controller answered, so it doesn't matter which reports are given as the earlier ones.
  claim if succeeds { result.has_read(result.reports) }
  claim if succeeds {
    every a: Text, b: Text {
      result.register.plant.is_linked(a, b) == is_reported_link(result.reports, a, b)
    }
  }

  claim if succeeds {
    every name: Text {
      result.register.plant.known_sources.has(name) == is_reported_source(result.reports, name)
    }
  }

  claim if succeeds {
    result.register.entries.is_empty()
      and result.register.locks.by_point.is_empty()
      and result.register.plant.found_live.is_empty()
  }

  reports = List.filled(controllers.size, Report { parts: [], links: [] })
  var tracker = Tracker {
    id: uuid.v4(Random.bytes(16)),
    controllers: controllers.map(name => Text(name)),
    register: Register(reports),
    reports,
  }

  prove every a: Text, b: Text { not tracker.register.plant.is_linked(a, b) }
  tracker.refresh()
  tracker
}

// Reads every controller. If some don't answer, it still acts on the others' reports before it
// fails, so that one broken controller can't hide a re-energized point. That needs the caller to
// allow each one its 5 seconds, since a deadline or a cancel leaves the rest unread.
pub fn Tracker.refresh(edit self) fails Refusal uses Controllers {
  claim @has_read(old @reports)
  claim succeeds == all_answered()
  claim every point: Text {
    @is_verified(point)
      == ((old self).is_verified(point)
        and @register.plant.is_point(point)
        and not @register.plant.energized.has(point))
  }

  var silent = List<Text>()
  for at, controller in @controllers {
    answer = Controllers.read(controller)
    if answer is not :report(_) { silent.push(controller) }
    take_in(edit @reports[at], answer)
  }

  @register.observe(@reports)

  // This project's proof gets by without the lemma, but it steadies that of a user's release.
  proof register.live_equipment_has_no_active_permit(@register)
  if not silent.is_empty() { fail :no_answer(silent) }
}

// Brings a controller's latest report up to date with its answer.
inline fn take_in(edit latest: Report, take answer: Controllers.read) {
  match take answer {
    :report(report) => latest = report
    // It may be incomplete, so it can't replace the last report, but a hazard in it is real.
    :cut_short(:report(partial)) => latest = merge(latest, partial)
    :offline | :timed_out | :canceled | :malformed | :cut_short(:offline) => {}
  }
}

// Records that a missing link is really gone, if a fresh reading agrees. Its ends can be given in
// either order. It counts again if it's ever reported again.
pub fn Tracker.confirm_link_gone(edit self, from: Str, to: Str) fails Refusal uses Controllers {
  spec before = old @register.plant

  claim @has_read(old @reports)
  claim succeeds == (all_answered() and (old @register).can_confirm_gone(from, to, @reports))

  // The reading comes first, and acts as any other does. Then just this one link is removed.
  claim any as_read: plant.Plant {
    as_read.adds_links(before, @reports)
      and permits.are_reviewed(
        old @register.entries,
        @register.entries,
        as_read,
        @register.verified,
      )
      and if succeeds {
        @register.plant.drops_link(as_read, from, to)
      } else {
        identical(@register.plant, as_read)
      }
  }

  @refresh()
  @register.confirm_link_gone(from, to, @reports)
}

// The tag tells this lock from any others on the same point.
pub fn Tracker.apply_lock(edit self, point: Str, tag: Str) fails Refusal {
  claim succeeds == (old @register).can_lock(point, tag)
  claim every p: Text, t: Text {
    @register.is_locked_by(p, t)
      == ((old @register).is_locked_by(p, t) or (succeeds and p == point and t == tag))
  }

  @register.apply_lock(point, tag)
}

// Refused while an open permit holds the point. Each holds its own points, and a suspended one also
// holds every locked point that can be reached from its equipment without passing a verified one.
// It reads no controller.
pub fn Tracker.release_lock(edit self, point: Str, tag: Str) fails Refusal {
  claim succeeds == (old @register).can_release(point, tag)
  claim every p: Text, t: Text {
    @register.is_locked_by(p, t)
      == ((old @register).is_locked_by(p, t) and not (succeeds and p == point and t == tag))
  }

  claim every name: Text {
    @is_verified(name) == ((old self).is_verified(name) and @register.is_locked(name))
  }

  // No lock comes off a point that an open permit relies on, whichever one was asked for.
  claim every entry in @register.entries {
    every p in entry.points {
      every t: Text {
        @register.is_locked_by(p, t) == (old @register).is_locked_by(p, t)
      }
    }
  }

  // No release opens a path from a source to a crew, even one whose permit is suspended.
  claim every entry in @register.entries {
    cuts.opens_no_path(@register.plant, old @register.verified, @register.verified, entry.equipment)
  }

  @register.release_lock(point, tag)
}

// Gives the incoming tag to every lock with the outgoing tag, and returns their points, sorted by
// name. Where the incoming tag already has a lock, the outgoing one is spare and comes off. If an
// open permit holds a spare one, the whole handover is refused. It reads no controller.
pub fn Tracker.hand_over(edit self, outgoing: Str, incoming: Str) -> List<Text> fails Refusal
    uses nothing {
  spec before = old @register

  claim succeeds == before.can_hand_over(outgoing, incoming)
  claim if succeeds { @register.has_handed_over(before, outgoing, incoming) }
  claim if succeeds { before.locks.are_points_of(result, outgoing) }

  // It's whole or nothing, and changes only whose the locks are.
  claim if fails { identical(@register, before) }
  claim @register.differs_only_in_tags(before)

  // No lock leaves a point that a permit holds, unless one with a new tag takes its place.
  claim every point: Text, tag: Text {
    if before.is_held(point)
        and before.is_locked_by(point, tag)
        and not @register.is_locked_by(point, tag) {
      @register.is_locked_by(point, incoming) and not before.is_locked_by(point, incoming)
    }
  }

  @register.hand_over(outgoing, incoming)
}

// Records that a part was tested dead, if a fresh reading agrees. That clears any live test, and
// any earlier report of it as a source. A point has to be locked, and is then verified. Equipment
// needs no lock, and is never verified.
pub fn Tracker.record_dead(edit self, part: Str) fails Refusal uses Controllers {
  spec found_live = old @register.plant.found_live

  claim @has_read(old @reports)
  claim succeeds == (all_answered() and @register.can_test_dead(part))
  claim every name: Text {
    @is_verified(name)
      == ((succeeds and name == part and @register.plant.is_point(part))
        or @keeps_verified(old self, name))
  }

  claim every name: Text {
    @register.plant.found_live.has(name)
      == (found_live.has(name) and not (succeeds and name == part))
  }

  claim every name: Text {
    @register.plant.known_sources.has(name)
      == (@has_seen_source(old self, name) and not (succeeds and name == part))
  }

  // The reading comes first, so what this test clears still counts against a permit.
  claim any as_read: plant.Plant {
    @register.plant.differs_only_in_tests(as_read)
      and identical(as_read.found_live, found_live)
      and as_read.adds_sources(old @register.plant, @reports)
      and permits.are_reviewed(
        old @register.entries,
        @register.entries,
        as_read,
        @register.verified,
      )
  }

  @refresh()
  @register.record_dead(part)
}

// Records that a test found energy on a point, on equipment, or on a linked part that no report
// describes. It takes effect at once, with no wait for a reading.
pub fn Tracker.record_live(edit self, part: Str) fails Refusal {
  claim succeeds
    == (@register.plant.is_point(part)
      or @register.plant.equipment.has(part)
      or (@register.plant.is_linked_to_any(part) and not is_described(@reports, part)))
  claim if succeeds { not @is_verified(part) and @register.plant.is_source(part) }
  claim every name: Text {
    @register.plant.found_live.has(name)
      == ((old @register.plant.found_live).has(name) or (succeeds and name == part))
  }

  // Whatever the reports leave out, energy that's found on a linked part is never ignored.
  claim every other: Text {
    if @register.plant.is_linked(part, other) {
      @register.plant.found_live.has(part) or is_reported_source(@reports, part)
    }
  }

  // Whatever the call answers, nobody goes on working on the part, or behind it.
  claim every entry in @register.entries {
    if entry.equipment == part or entry.points.has(part) { entry.suspension is not none }
  }

  @register.record_live(part)
}

// Reads every controller, and issues a permit if verified points cut every path to the equipment.
pub fn Tracker.issue(edit self, equipment: Str) -> Permit fails Refusal uses Controllers {
  claim @has_read(old @reports)
  claim succeeds == (all_answered() and @register.can_issue(equipment))
  claim if succeeds {
    @is_active(result) and @entry(result)?.equipment == equipment
  }

  // It holds every lock that's next to the work, and none that has nothing to do with it.
  claim if succeeds {
    @entry(result) is some(entry)
      and cuts.are_nearest(entry.points, @register.plant, @register.verified, equipment)
  }

  // It opens just one permit, which no earlier one can be taken for.
  claim @register.entries.size == old @register.entries.size + if succeeds { 1 } else { 0 }
  claim if succeeds {
    @number_of(result) is some(number) and number > old @register.last_number
  }

  // It means nothing to a tracker with another id.
  claim if succeeds {
    every other: Tracker { other.id == @id or other.entry(result) is none }
  }

  @refresh()
  @permit(@register.issue(equipment))
}

// Ends a permit, whether it's active or suspended, so that it no longer holds its locks.
pub fn Tracker.close(edit self, permit: Permit) fails Refusal {
  claim succeeds == ((old self).entry(permit) is not none)
  claim @entry(permit) is none

  // Every other permit is left as it was.
  claim identical(
    @register.entries,
    (old @register.entries).filter(entry => @number_of(permit) != entry.number),
  )

  @register.close(@number_of(permit) else fail :permit_not_open)
}

// Whether work may go on, as of the latest reading. Call `refresh` to take another.
pub fn Tracker.is_active(self, permit: Permit) -> Bool {
  claim result == (@entry(permit) is some(entry) and entry.suspension is none)
  claim if result {
    @entry(permit) is some(entry)
      and permits.is_protected(entry, @register.plant, @register.verified)
  }

  @entry(permit) is some(entry) and entry.suspension is none
}

// Returns none if the permit is closed, or came from another tracker.
pub fn Tracker.entry(self, permit: Permit) -> read Entry? {
  claim (result is not none) == @register.entries.any(entry => @number_of(permit) == entry.number)
  claim every entry in @register.entries {
    if @number_of(permit) == entry.number { identical(result, some(entry)) }
  }

  @register.entry(try @number_of(permit))
}

// The permits that are active or suspended, oldest first.
pub fn Tracker.open_permits(self) -> List<Permit> {
  claim result.size == @register.entries.size
  claim every i, permit in result { identical(@entry(permit), some(@register.entries[i])) }

  @register.entries.map(entry => @permit(entry.number))
}

// The links that count but are in no controller's latest report. It reads no controller.
pub fn Tracker.missing_links(self) -> List<Link> uses nothing {
  claim @register.plant.are_missing(result, @reports)

  @register.plant.missing_links(@reports)
}

pub fn Tracker.is_verified(self, point: Str) -> Bool { @register.verified.has(point) }

pub fn Tracker.lock_tags(self, point: Str) -> List<Text> {
  claim every tag: Text { result.has(tag) == @register.is_locked_by(point, tag) }

  @register.locks.tags_on(point)
}

// Every lock, sorted by point and then tag, even on a part that's no longer reported.
pub fn Tracker.locks(self) -> List<Lock> uses nothing {
  claim every lock: Lock {
    result.has(lock) == @register.is_locked_by(lock.point, lock.tag)
  }

  claim result.is_sorted()

  @register.locks.list().sorted()
}

// Every part whose latest test was live, sorted by name, even if it's no longer reported.
pub fn Tracker.live_parts(self) -> List<Text> uses nothing {
  claim every name: Text { result.has(name) == @register.plant.found_live.has(name) }
  claim result.is_sorted()

  @register.plant.found_live.keys().sorted()
}

fn Tracker.permit(self, number: Int) -> Permit { serials.seal(@id, number) }

fn Tracker.number_of(self, permit: Permit) -> Int? { serials.number_for(@id, permit) }

// This call read each controller once, and kept all that they said.
spec fn Tracker.has_read(self, earlier: [Report]) -> Bool {
  Controllers.read.calls.map(call => call.args.controller) == @controllers
    and earlier.size == @controllers.size
    and every i, call in Controllers.read.calls {
      has_taken_in(@reports[i], earlier[i], call.result)
    }
}

// The answer is none for a call that never returned.
spec fn has_taken_in(latest: Report, earlier: Report, answer: Controllers.read?) -> Bool {
  match answer {
    :report(report) => latest == report
    :cut_short(:report(partial)) => is_union(latest, earlier, partial)
    else => latest == earlier
  }
}

spec fn all_answered() -> Bool {
  every call in Controllers.read.calls { call.result is :report(_) }
}

// The point was verified, and nothing that's known now casts doubt on that.
spec fn Tracker.keeps_verified(self, earlier: Tracker, point: Str) -> Bool {
  earlier.is_verified(point)
    and @register.plant.is_point(point)
    and not @register.plant.is_source(point)
}

// The part was a known source, or the latest reports show it as one.
spec fn Tracker.has_seen_source(self, earlier: Tracker, name: Str) -> Bool {
  earlier.register.plant.known_sources.has(name) or is_reported_source(@reports, name)
}
