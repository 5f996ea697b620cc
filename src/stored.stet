// A tracker that keeps its record in a store. It's a type of its own so that a program with no
// store doesn't have to provide one.

part of lockout

// Each call is the tracker's own, followed by a save. To see what's recorded, ask `tracker`.
pub unique type StoredTracker { pub readonly tracker: Tracker, saver: Saver }
  // Unless its last save failed, the record that it saved holds the whole tracker.
  claim @saver.stamp.tracker_id == @tracker.id
  claim if @saver.contents is some(contents) { describes(contents, @tracker) }

  // A call leaves nothing unsaved, or else it says so.
  claim every method { @is_saved() or fails :not_saved or fails :taken_over }
  claim every method {
    if @is_saved() {
      @saver.was_just_saved() or (Store.save never called and identical(@saver, old @saver))
    }
  }

  // No other tracker can keep a call trying for ever.
  claim every method { Store.save.calls.size <= 2 }

  // A tracker that knows it was taken over never tries to save again.
  claim every method {
    if old @saver.is_taken_over {
      Store.save never called and fails :taken_over and @saver.is_taken_over
    }
  }

  // A call that isn't saved has no effect but its reading's, unless it's a live test.
  claim every method except [record_live] {
    @is_saved() or @tracker.register.has_observed(old @tracker.register, @tracker.reports)
  }

  // Whether a call is saved or not, it keeps to a Tracker's rules.
  claim every method {
    @tracker.id == old @tracker.id
      and @tracker.controllers == old @tracker.controllers
      and @tracker.register.follows(old @tracker.register)
  }

  claim every method { @tracker.register.keeps_crews_locks(old @tracker.register) }

  claim every method except [close] {
    permits.stay_open(old @tracker.register.entries, @tracker.register.entries)
  }

  claim every method except [issue, close] {
    @tracker.register.entries.size == old @tracker.register.entries.size
  }

  claim every method except [confirm_link_gone] {
    @tracker.register.plant.adds_links(old @tracker.register.plant, @tracker.reports)
  }

  claim every method except [record_dead] {
    @tracker.register.plant.adds_sources(old @tracker.register.plant, @tracker.reports)
  }

  claim every method except [record_dead, release_lock] {
    every point: Text {
      @tracker.is_verified(point) == @tracker.keeps_verified(old @tracker, point)
    }
  }

  claim every method except [apply_lock, release_lock, hand_over] {
    identical(@tracker.register.locks, old @tracker.register.locks)
  }

  claim every method except [record_dead, record_live] {
    identical(@tracker.register.plant.found_live, old @tracker.register.plant.found_live)
  }

  claim every method except [apply_lock, release_lock, hand_over, record_live, close] {
    @tracker.has_read(old @tracker.reports)
  }

  claim every method except [refresh, record_dead, issue, confirm_link_gone] {
    @tracker.reports == old @tracker.reports
  }

fn contents_of(tracker: Tracker) -> List<u8> {
  claim describes(result, tracker)

  bytes.encode(Contents {
    controllers: tracker.controllers,
    reports: tracker.reports,
    register: Snapshot.of(tracker.register),
  })
}

// On a large plant, an older tracker that never pauses saves first every time.
const max_tries_to_start = 5

// Carries on from the store's record, if it has one, then reads the controllers and saves. That
// takes the store over from any older tracker. It's refused as not saved if one keeps saving first.
pub fn StoredTracker.new(controllers: [Str]) -> StoredTracker fails Refusal
    uses Controllers, Random, Store {
  claim if succeeds { result.is_saved() and result.saver.was_just_saved() }
  claim if succeeds {
    result.tracker.controllers.size == controllers.size
      and every i, name in controllers { result.tracker.controllers[i] == name }
  }

  // No other tracker can keep it trying for ever.
  claim Store.save.calls.size <= 5

  // It carries on from the very record that it replaces.
  claim if succeeds {
    last Store.save(_, replaced) returned :saved and carries_on_from(result.tracker, replaced)
  }

  :loaded(loaded) = Store.load() else fail :not_loaded
  var found = loaded, (stamp, contents) = starting_point(found)
  answers = read_for_start(controllers, contents.controllers)

  // An older tracker may save during the reading. The same answers are then applied to its record,
  // since a controller reports a moment's energy only once.
  for tries in 0..max_tries_to_start {
    invariant starts_from(found, stamp, contents) and contents.register.keeps_rules()
    invariant Store.save.calls.size <= tries

    tracker = resume(stamp.tracker_id, contents, controllers, answers)
    match take saver.take_over(found, Record { stamp, contents: contents_of(tracker) }) {
      :done(saver) => return StoredTracker { tracker, saver }
      :overtaken(newer) => found = newer
    }

    (stamp, contents) = starting_point(found)
  }

  fail :not_saved
}

// A start that's refused keeps nothing that it read, and would use up a report of a moment's
// energy. So it reads the controllers that it knows only once all the new ones have answered.
fn read_for_start(controllers: [Str], known: [Text]) -> List<Controllers.read> fails Refusal {
  claim if succeeds {
    result.size == controllers.size and every i, name in controllers { has_given(name, result[i]) }
  }

  var answers = List.filled(controllers.size, Controllers.read.offline), silent = List<Text>()
  for at, controller in controllers {
    invariant every i in 0..at {
      known.has(controllers[i]) or has_given(controllers[i], answers[i])
    }

    if known.has(controller) { continue }
    answers[at] = Controllers.read(controller)
    if answers[at] is not :report(_) { silent.push(controller) }
  }

  if not silent.is_empty() { fail :no_answer(silent) }
  for at, controller in controllers {
    if known.has(controller) { answers[at] = Controllers.read(controller) }
  }

  answers
}

// The stamp for a new tracker's first save, and the contents that it carries on from.
fn starting_point(found: [u8]?) -> (Stamp, Contents) fails Refusal {
  claim if succeeds {
    starts_from(found, result.0, result.1) and result.1.register.keeps_rules()
  }

  saved = found
    else return (
      Stamp { tracker_id: uuid.v4(Random.bytes(16)), start: 1, save: 0 },
      Contents { controllers: [], reports: [], register: Snapshot.of(Register([])) },
    )

  record = records.read(saved) else fail :damaged_record
  contents = bytes.try_decode<Contents>(record.contents) else fail :damaged_record
  prove every other: Contents, earlier: Tracker {
    if bytes.spells(record.contents, other) and earlier.is_in(other) { earlier.is_in(contents) }
  } by {
    equal_snapshots_are_of_the_same(contents.register, other.register, earlier.register)
  }

  if not contents.register.is_sound() { fail :damaged_record }
  start = Size.of(record.stamp.start + 1) else fail :damaged_record
  (Stamp { ..record.stamp, start, save: 0 }, contents)
}

// A controller that was known when it was read may not be in a newer record, so that's checked
// again.
fn resume(id: Uuid, saved: Contents, controllers: [Str], answers: [Controllers.read]) -> Tracker
    fails Refusal {
  proved require answers.size == controllers.size
  proved require saved.register.keeps_rules()
  claim succeeds
    == every i, name in controllers { answers[i] is :report(_) or saved.controllers.has(name) }
  claim if succeeds {
    result.controllers.size == controllers.size
      and every i, name in controllers { result.controllers[i] == name }
  }

  claim if succeeds and saved.controllers == result.controllers {
    every i, answer in answers { has_taken_in(result.reports[i], saved.reports[i], answer) }
  }

  claim if succeeds {
    result.id == id and every earlier: Register {
      if saved.register.is_of(earlier) { result.register.has_observed(earlier, result.reports) }
    }
  }

  var reports = List<Report>(), silent = List<Text>()
  for at, controller in controllers {
    invariant reports.size == at and every i in 0..at {
      if saved.controllers.get(i) == controllers[i] {
        has_taken_in(reports[i], saved.reports[i], answers[i])
      }
    }

    invariant silent.is_empty() == every i in 0..at {
      answers[i] is :report(_) or saved.controllers.has(controllers[i])
    }

    last = saved.last_report(controller, at)
    if last is none and answers[at] is not :report(_) { silent.push(controller) }
    var report = last else Report { parts: [], links: [] }
    take_in(edit report, answers[at])
    reports.push(report)
  }

  if not silent.is_empty() { fail :no_answer(silent) }
  restored = saved.register.restore(reports)
  proof register.live_equipment_has_no_active_permit(restored)
  Tracker { id, controllers: controllers.map(name => Text(name)), register: restored, reports }
}

// A reading takes effect even if it can't be saved.
pub fn StoredTracker.refresh(edit self) fails Refusal uses Controllers, Store {
  then_save(edit @tracker, edit @saver, (edit tracker) => tracker.refresh())
}

// A live test takes effect even if it can't be saved.
pub fn StoredTracker.record_live(edit self, part: Str) fails Refusal uses Store {
  spec before = old @tracker.register.plant

  claim every name: Text {
    @tracker.register.plant.found_live.has(name)
      == (before.found_live.has(name) or (name == part and before.takes_live_test(part)))
  }

  claim every entry in @tracker.register.entries {
    if entry.equipment == part or entry.points.has(part) { entry.suspension is not none }
  }

  then_save(edit @tracker, edit @saver, (edit tracker) => tracker.record_live(part))
}

// Unless they're saved, these have no effect beyond that of their reading.
pub fn StoredTracker.apply_lock(edit self, point: Str, tag: Str) fails Refusal uses Store {
  spec before = old @tracker.register

  claim succeeds
    == (@is_saved() and before.plant.is_point(point) and not before.is_locked_by(point, tag))
  claim every p: Text, t: Text {
    @tracker.register.is_locked_by(p, t)
      == (before.is_locked_by(p, t) or (succeeds and p == point and t == tag))
  }

  if_saved(edit @tracker, edit @saver, (edit tracker) => tracker.apply_lock(point, tag))
}

pub fn StoredTracker.release_lock(edit self, point: Str, tag: Str) fails Refusal uses Store {
  spec before = old @tracker.register

  claim succeeds == (@is_saved() and before.is_locked_by(point, tag) and not before.is_held(point))
  claim every p: Text, t: Text {
    @tracker.register.is_locked_by(p, t)
      == (before.is_locked_by(p, t) and not (succeeds and p == point and t == tag))
  }

  claim before.verified.has_all(@tracker.register.verified)

  if_saved(edit @tracker, edit @saver, (edit tracker) => tracker.release_lock(point, tag))
}

pub fn StoredTracker.hand_over(edit self, outgoing: Str, incoming: Str) -> List<Text> fails Refusal
    uses Store {
  spec before = old @tracker.register

  claim succeeds == (@is_saved() and before.can_hand_over(outgoing, incoming))
  claim if succeeds {
    @tracker.register.has_handed_over(before, outgoing, incoming)
  }

  claim if succeeds { before.locks.are_points_of(result, outgoing) }

  // Saved or not, it's whole or nothing, and changes no permit.
  claim if fails { identical(@tracker.register.locks, before.locks) }
  claim @tracker.register.entries == before.entries by {
    if not @is_saved() {
      register.same_reports_change_no_permit(before, @tracker.register, @tracker.reports)
    }
  }

  claim every point: Text {
    @tracker.register.is_locked(point) == before.is_locked(point)
      and @tracker.is_verified(point) == before.verified.has(point)
  }

  if_saved(edit @tracker, edit @saver, (edit tracker) => tracker.hand_over(outgoing, incoming))
}

pub fn StoredTracker.record_dead(edit self, part: Str) fails Refusal uses Controllers, Store {
  claim succeeds
    == (@is_saved()
      and all_answered()
      and (@tracker.register.plant.equipment.has(part)
        or (@tracker.register.plant.is_point(part) and @tracker.register.is_locked(part)))
      and not @tracker.register.plant.energized.has(part))
  claim every name: Text {
    @tracker.is_verified(name)
      == ((succeeds and name == part and @tracker.register.plant.is_point(part))
        or @tracker.keeps_verified(old @tracker, name))
  }

  claim every name: Text {
    @tracker.register.plant.found_live.has(name)
      == ((old @tracker.register.plant.found_live).has(name) and not (succeeds and name == part))
  }

  claim every name: Text {
    @tracker.register.plant.known_sources.has(name)
      == (@tracker.has_seen_source(old @tracker, name) and not (succeeds and name == part))
  }

  if_saved(edit @tracker, edit @saver, (edit tracker) => tracker.record_dead(part))
}

pub fn StoredTracker.confirm_link_gone(edit self, from: Str, to: Str) fails Refusal
    uses Controllers, Store {
  spec before = old @tracker.register.plant

  claim succeeds
    == (@is_saved()
      and all_answered()
      and before.is_linked(from, to)
      and not is_reported_link(@tracker.reports, from, to))
  claim every a: Text, b: Text {
    @tracker.register.plant.is_linked(a, b)
      == ((before.is_linked(a, b) or is_reported_link(@tracker.reports, a, b))
        and not (succeeds and ((a == from and b == to) or (a == to and b == from))))
  }

  if_saved(edit @tracker, edit @saver, (edit tracker) => tracker.confirm_link_gone(from, to))
}

pub fn StoredTracker.issue(edit self, equipment: Str) -> Permit fails Refusal
    uses Controllers, Store {
  claim succeeds
    == (@is_saved()
      and all_answered()
      and @tracker.register.plant.equipment.has(equipment)
      and cuts.is_cut(@tracker.register.plant, @tracker.register.verified, equipment))
  claim if succeeds {
    @tracker.is_active(result) and @tracker.entry(result)?.equipment == equipment
  }

  claim @tracker.register.entries.size
    == old @tracker.register.entries.size + if succeeds { 1 } else { 0 }

  if_saved(edit @tracker, edit @saver, (edit tracker) => tracker.issue(equipment))
}

pub fn StoredTracker.close(edit self, permit: Permit) fails Refusal uses Store {
  claim succeeds == (@is_saved() and (old @tracker).entry(permit) is not none)
  claim if @is_saved() {
    identical(
      @tracker.register.entries,
      (old @tracker.register.entries).filter(entry => @tracker.number_of(permit) != entry.number),
    )
  }

  if_saved(edit @tracker, edit @saver, (edit tracker) => tracker.close(permit))
}

// Saves even if the call is refused, and a failure to save then takes the refusal's place.
inline fn then_save<T: Owned>(
  edit tracker: Tracker,
  edit saver: Saver,
  call: fn(edit Tracker) -> T fails Refusal,
) -> T fails Refusal {
  answer = call(edit tracker) catch refusal {
    saver.save(contents_of(tracker))
    fail refusal
  }

  saver.save(contents_of(tracker))
  answer
}

// If the save fails, it undoes the call and keeps only the reports that the call read.
inline fn if_saved<T: Owned>(
  edit tracker: Tracker,
  edit saver: Saver,
  call: fn(edit Tracker) -> T fails Refusal,
) -> T fails Refusal {
  var before = copy tracker.register
  then_save(edit tracker, edit saver, call) catch refusal {
    if saver.contents is none {
      before.observe(tracker.reports)
      tracker.register = before
    }

    fail refusal
  }
}

spec fn StoredTracker.is_saved(self) -> Bool { @saver.contents is not none }

spec fn Tracker.is_in(self, contents: Contents) -> Bool {
  contents.controllers == @controllers
    and contents.reports == @reports
    and contents.register.is_of(@register)
}

spec fn describes(encoded: [u8], tracker: Tracker) -> Bool {
  any contents: Contents { bytes.spells(encoded, contents) and tracker.is_in(contents) }
}

spec fn is_record_of(saved: [u8], tracker: Tracker) -> Bool {
  any record: Record {
    records.holds(saved, record)
      and record.stamp.tracker_id == tracker.id
      and describes(record.contents, tracker)
  }
}

// It's the tracker that was saved, after the reading that this call took. If it has the same
// controllers, that's just what a refresh would have made of it.
spec fn carries_on_from(tracker: Tracker, found: [u8]?) -> Bool {
  every earlier: Tracker {
    if found is some(record) and is_record_of(record, earlier) {
      tracker.id == earlier.id
        and tracker.register.has_observed(earlier.register, tracker.reports)
        and (earlier.controllers != tracker.controllers or has_updated_reports(tracker, earlier))
    }
  }
}

spec fn has_updated_reports(tracker: Tracker, earlier: Tracker) -> Bool {
  earlier.reports.size == tracker.controllers.size and every i, name in tracker.controllers {
    any answer: Controllers.read {
      has_given(name, answer) and has_taken_in(tracker.reports[i], earlier.reports[i], answer)
    }
  }
}

spec fn has_given(controller: Str, answer: Controllers.read) -> Bool {
  any Controllers.read(asked) returned given { asked == controller and given == answer }
}

spec fn starts_from(found: [u8]?, stamp: Stamp, contents: Contents) -> Bool {
  every earlier: Tracker {
    if found is some(record) and is_record_of(record, earlier) {
      stamp.tracker_id == earlier.id and earlier.is_in(contents)
    }
  }
}
