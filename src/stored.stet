// A tracker that keeps its record in a store. It's a type of its own so that a program with no
// store doesn't have to provide one. start.stet has how it starts, and contents.stet what it saves.

part of lockout

// Each call is the tracker's own, followed by a save. To see what's recorded, ask `tracker`.
pub unique type StoredTracker { pub readonly tracker: Tracker, saver: Saver }
  // Unless its last save failed, the record that it saved holds the whole tracker.
  claim @saver.stamp.tracker_id == @tracker.id
  claim if @saver.contents is some(contents) { describes(contents, @tracker) }

  // A call leaves nothing unsaved, or else it says so.
  claim every method { @is_saved() or fails :not_saved or fails :taken_over }
  claim every method {
    if @is_saved() {
      @saver.was_just_saved() or (Store.save never called and identical(@saver, old @saver))
    }
  }

  // No other tracker can keep a call trying for ever.
  claim every method { Store.save.calls.size <= 2 }

  // A tracker that knows it was taken over never tries to save again.
  claim every method {
    if old @saver.is_taken_over {
      Store.save never called and fails :taken_over and @saver.is_taken_over
    }
  }

  // A call that isn't saved has no effect but its reading's, unless it's a live test.
  claim every method except [record_live] {
    @is_saved() or @tracker.register.has_observed(old @tracker.register, @tracker.reports)
  }

  // Whether a call is saved or not, it keeps to a Tracker's rules.
  claim every method {
    @tracker.id == old @tracker.id
      and @tracker.controllers == old @tracker.controllers
      and @tracker.register.follows(old @tracker.register)
  }

  claim every method { @tracker.register.keeps_crews_locks(old @tracker.register) }

  claim every method except [close] {
    permits.stay_open(old @tracker.register.entries, @tracker.register.entries)
  }

  claim every method except [issue, close] {
    @tracker.register.entries.size == old @tracker.register.entries.size
  }

  claim every method except [confirm_link_gone] {
    @tracker.register.plant.adds_links(old @tracker.register.plant, @tracker.reports)
  }

  claim every method except [record_dead] {
    @tracker.register.plant.adds_sources(old @tracker.register.plant, @tracker.reports)
  }

  claim every method except [record_dead, release_lock] {
    every point: Text {
      @tracker.is_verified(point) == @tracker.keeps_verified(old @tracker, point)
    }
  }

  claim every method except [apply_lock, release_lock, hand_over] {
    identical(@tracker.register.locks, old @tracker.register.locks)
  }

  claim every method except [record_dead, record_live] {
    identical(@tracker.register.plant.found_live, old @tracker.register.plant.found_live)
  }

  claim every method except [apply_lock, release_lock, hand_over, record_live, close] {
    @tracker.has_read(old @tracker.reports)
  }

  claim every method except [refresh, record_dead, issue, confirm_link_gone] {
    @tracker.reports == old @tracker.reports
  }

// A reading takes effect even if it can't be saved.
pub fn StoredTracker.refresh(edit self) fails Refusal uses Controllers, Store {
  then_save(edit @tracker, edit @saver, (edit tracker) => tracker.refresh())
}

// A live test takes effect even if it can't be saved.
pub fn StoredTracker.record_live(edit self, part: Str) fails Refusal uses Store {
  spec before = old @tracker.register.plant

  claim every name: Text {
    @tracker.register.plant.found_live.has(name)
      == (before.found_live.has(name) or (name == part and before.takes_live_test(part)))
  }

  claim every entry in @tracker.register.entries {
    if entry.equipment == part or entry.points.has(part) { entry.suspension is not none }
  }

  then_save(edit @tracker, edit @saver, (edit tracker) => tracker.record_live(part))
}

// Unless they're saved, these have no effect beyond that of their reading.
pub fn StoredTracker.apply_lock(edit self, point: Str, tag: Str) fails Refusal uses Store {
  spec before = old @tracker.register

  claim succeeds == (@is_saved() and before.can_lock(point, tag))
  claim every p: Text, t: Text {
    @tracker.register.is_locked_by(p, t)
      == (before.is_locked_by(p, t) or (succeeds and p == point and t == tag))
  }

  if_saved(edit @tracker, edit @saver, (edit tracker) => tracker.apply_lock(point, tag))
}

pub fn StoredTracker.release_lock(edit self, point: Str, tag: Str) fails Refusal uses Store {
  spec before = old @tracker.register

  claim succeeds == (@is_saved() and before.can_release(point, tag))
  claim every p: Text, t: Text {
    @tracker.register.is_locked_by(p, t)
      == (before.is_locked_by(p, t) and not (succeeds and p == point and t == tag))
  }

  claim before.verified.has_all(@tracker.register.verified)

  if_saved(edit @tracker, edit @saver, (edit tracker) => tracker.release_lock(point, tag))
}

pub fn StoredTracker.hand_over(edit self, outgoing: Str, incoming: Str) -> List<Text> fails Refusal
    uses Store {
  spec before = old @tracker.register

  claim succeeds == (@is_saved() and before.can_hand_over(outgoing, incoming))
  claim if succeeds {
    @tracker.register.has_handed_over(before, outgoing, incoming)
  }

  claim if succeeds { before.locks.are_points_of(result, outgoing) }

  // Saved or not, it's whole or nothing, and changes no permit.
  claim if fails { identical(@tracker.register.locks, before.locks) }
  claim @tracker.register.entries == before.entries by {
    if not @is_saved() {
      register.same_reports_change_no_permit(before, @tracker.register, @tracker.reports)
    }
  }

  claim every point: Text {
    @tracker.register.is_locked(point) == before.is_locked(point)
      and @tracker.is_verified(point) == before.verified.has(point)
  }

  if_saved(edit @tracker, edit @saver, (edit tracker) => tracker.hand_over(outgoing, incoming))
}

pub fn StoredTracker.record_dead(edit self, part: Str) fails Refusal uses Controllers, Store {
  claim succeeds == (@is_saved() and all_answered() and @tracker.register.can_test_dead(part))
  claim every name: Text {
    @tracker.is_verified(name)
      == ((succeeds and name == part and @tracker.register.plant.is_point(part))
        or @tracker.keeps_verified(old @tracker, name))
  }

  claim every name: Text {
    @tracker.register.plant.found_live.has(name)
      == ((old @tracker.register.plant.found_live).has(name) and not (succeeds and name == part))
  }

  claim every name: Text {
    @tracker.register.plant.known_sources.has(name)
      == (@tracker.has_seen_source(old @tracker, name) and not (succeeds and name == part))
  }

  if_saved(edit @tracker, edit @saver, (edit tracker) => tracker.record_dead(part))
}

pub fn StoredTracker.confirm_link_gone(edit self, from: Str, to: Str) fails Refusal
    uses Controllers, Store {
  spec before = old @tracker.register

  claim succeeds
    == (@is_saved() and all_answered() and before.can_confirm_gone(from, to, @tracker.reports))
  claim every a: Text, b: Text {
    @tracker.register.plant.is_linked(a, b)
      == ((before.plant.is_linked(a, b) or is_reported_link(@tracker.reports, a, b))
        and not (succeeds and ((a == from and b == to) or (a == to and b == from))))
  }

  if_saved(edit @tracker, edit @saver, (edit tracker) => tracker.confirm_link_gone(from, to))
}

pub fn StoredTracker.issue(edit self, equipment: Str) -> Permit fails Refusal
    uses Controllers, Store {
  claim succeeds == (@is_saved() and all_answered() and @tracker.register.can_issue(equipment))
  claim if succeeds {
    @tracker.is_active(result) and @tracker.entry(result)?.equipment == equipment
  }

  claim @tracker.register.entries.size
    == old @tracker.register.entries.size + if succeeds { 1 } else { 0 }

  if_saved(edit @tracker, edit @saver, (edit tracker) => tracker.issue(equipment))
}

pub fn StoredTracker.close(edit self, permit: Permit) fails Refusal uses Store {
  claim succeeds == (@is_saved() and (old @tracker).entry(permit) is not none)
  claim if @is_saved() {
    identical(
      @tracker.register.entries,
      (old @tracker.register.entries).filter(entry => @tracker.number_of(permit) != entry.number),
    )
  }

  if_saved(edit @tracker, edit @saver, (edit tracker) => tracker.close(permit))
}

// Saves even if the call is refused, and a failure to save then takes the refusal's place.
inline fn then_save<T: Owned>(
  edit tracker: Tracker,
  edit saver: Saver,
  call: fn(edit Tracker) -> T fails Refusal,
) -> T fails Refusal {
  answer = call(edit tracker) catch refusal {
    saver.save(contents_of(tracker))
    fail refusal
  }

  saver.save(contents_of(tracker))
  answer
}

// If the save fails, it undoes the call and keeps only the reports that the call read.
inline fn if_saved<T: Owned>(
  edit tracker: Tracker,
  edit saver: Saver,
  call: fn(edit Tracker) -> T fails Refusal,
) -> T fails Refusal {
  var before = copy tracker.register
  then_save(edit tracker, edit saver, call) catch refusal {
    if saver.contents is none {
      before.observe(tracker.reports)
      tracker.register = before
    }

    fail refusal
  }
}

fn contents_of(tracker: Tracker) -> List<u8> {
  claim describes(result, tracker)

  bytes.encode(Contents {
    controllers: tracker.controllers,
    reports: tracker.reports,
    register: Snapshot.of(tracker.register),
  })
}

spec fn StoredTracker.is_saved(self) -> Bool { @saver.contents is not none }

spec fn Tracker.is_in(self, contents: Contents) -> Bool {
  contents.controllers == @controllers
    and contents.reports == @reports
    and contents.register.is_of(@register)
}

spec fn describes(encoded: [u8], tracker: Tracker) -> Bool {
  any contents: Contents { bytes.spells(encoded, contents) and tracker.is_in(contents) }
}
