// How a stored tracker starts: it loads the record, reads the controllers and takes the store over.

part of lockout

// On a large plant, an older tracker that never pauses saves first every time.
const max_tries_to_start = 5

// Carries on from the store's record, if it has one, then reads the controllers and saves. That
// takes the store over from any older tracker. It's refused as not saved if one keeps saving first.
pub fn StoredTracker.new(controllers: [Str]) -> StoredTracker fails Refusal
    uses Controllers, Random, Store {
  claim if succeeds { result.is_saved() and result.saver.was_just_saved() }
  claim if succeeds {
    result.tracker.controllers.size == controllers.size
      and every i, name in controllers { result.tracker.controllers[i] == name }
  }

  // No other tracker can keep it trying for ever.
  claim Store.save.calls.size <= 5

  // It carries on from the very record that it replaces.
  claim if succeeds {
    last Store.save(_, replaced) returned :saved and carries_on_from(result.tracker, replaced)
  }

  :loaded(loaded) = Store.load() else fail :not_loaded
  var found = loaded, (stamp, contents) = starting_point(found)
  answers = read_for_start(controllers, contents.controllers)

  // An older tracker may save during the reading. The same answers are then applied to its record,
  // since a controller reports a moment's energy only once.
  for tries in 0..max_tries_to_start {
    invariant starts_from(found, stamp, contents) and contents.register.keeps_rules()
    invariant Store.save.calls.size <= tries

    tracker = resume(stamp.tracker_id, contents, controllers, answers)
    match take saver.take_over(found, Record { stamp, contents: contents_of(tracker) }) {
      :done(saver) => return StoredTracker { tracker, saver }
      :overtaken(newer) => found = newer
    }

    (stamp, contents) = starting_point(found)
  }

  fail :not_saved
}

// A start that's refused keeps nothing that it read, and would use up a report of a moment's
// energy. So it reads the controllers that it knows only once all the new ones have answered.
fn read_for_start(controllers: [Str], known: [Text]) -> List<Controllers.read> fails Refusal {
  claim if succeeds {
    result.size == controllers.size and every i, name in controllers { has_given(name, result[i]) }
  }

  var answers = List.filled(controllers.size, Controllers.read.offline), silent = List<Text>()
  for at, controller in controllers {
    invariant every i in 0..at {
      known.has(controllers[i]) or has_given(controllers[i], answers[i])
    }

    if known.has(controller) { continue }
    answers[at] = Controllers.read(controller)
    if answers[at] is not :report(_) { silent.push(controller) }
  }

  if not silent.is_empty() { fail :no_answer(silent) }
  for at, controller in controllers {
    if known.has(controller) { answers[at] = Controllers.read(controller) }
  }

  answers
}

// The stamp for a new tracker's first save, and the contents that it carries on from.
fn starting_point(found: [u8]?) -> (Stamp, Contents) fails Refusal {
  claim if succeeds {
    starts_from(found, result.0, result.1) and result.1.register.keeps_rules()
  }

  saved = found
    else return (
      Stamp { tracker_id: uuid.v4(Random.bytes(16)), start: 1, save: 0 },
      Contents { controllers: [], reports: [], register: Snapshot.of(Register([])) },
    )

  record = records.read(saved) else fail :damaged_record
  contents = bytes.try_decode<Contents>(record.contents) else fail :damaged_record
  prove every other: Contents, earlier: Tracker {
    if bytes.spells(record.contents, other) and earlier.is_in(other) { earlier.is_in(contents) }
  } by {
    equal_snapshots_are_of_the_same(contents.register, other.register, earlier.register)
  }

  if not contents.register.is_sound() { fail :damaged_record }
  start = Size.of(record.stamp.start + 1) else fail :damaged_record
  (Stamp { ..record.stamp, start, save: 0 }, contents)
}

// A controller that was known when it was read may not be in a newer record, so that's checked
// again.
fn resume(id: Uuid, saved: Contents, controllers: [Str], answers: [Controllers.read]) -> Tracker
    fails Refusal {
  proved require answers.size == controllers.size
  proved require saved.register.keeps_rules()
  claim succeeds
    == every i, name in controllers { answers[i] is :report(_) or saved.controllers.has(name) }
  claim if succeeds {
    result.controllers.size == controllers.size
      and every i, name in controllers { result.controllers[i] == name }
  }

  claim if succeeds and saved.controllers == result.controllers {
    every i, answer in answers { has_taken_in(result.reports[i], saved.reports[i], answer) }
  }

  claim if succeeds {
    result.id == id and every earlier: Register {
      if saved.register.is_of(earlier) { result.register.has_observed(earlier, result.reports) }
    }
  }

  var reports = List<Report>(), silent = List<Text>()
  for at, controller in controllers {
    invariant reports.size == at and every i in 0..at {
      if saved.controllers.get(i) == controllers[i] {
        has_taken_in(reports[i], saved.reports[i], answers[i])
      }
    }

    invariant silent.is_empty() == every i in 0..at {
      answers[i] is :report(_) or saved.controllers.has(controllers[i])
    }

    last = saved.last_report(controller, at)
    if last is none and answers[at] is not :report(_) { silent.push(controller) }
    var report = last else Report { parts: [], links: [] }
    take_in(edit report, answers[at])
    reports.push(report)
  }

  if not silent.is_empty() { fail :no_answer(silent) }
  restored = saved.register.restore(reports)
  proof register.live_equipment_has_no_active_permit(restored)
  Tracker { id, controllers: controllers.map(name => Text(name)), register: restored, reports }
}

// It's the tracker that was saved, after the reading that this call took. If it has the same
// controllers, that's just what a refresh would have made of it.
spec fn carries_on_from(tracker: Tracker, found: [u8]?) -> Bool {
  every earlier: Tracker {
    if found is some(record) and is_record_of(record, earlier) {
      tracker.id == earlier.id
        and tracker.register.has_observed(earlier.register, tracker.reports)
        and (earlier.controllers != tracker.controllers or has_updated_reports(tracker, earlier))
    }
  }
}

spec fn has_updated_reports(tracker: Tracker, earlier: Tracker) -> Bool {
  earlier.reports.size == tracker.controllers.size and every i, name in tracker.controllers {
    any answer: Controllers.read {
      has_given(name, answer) and has_taken_in(tracker.reports[i], earlier.reports[i], answer)
    }
  }
}

spec fn has_given(controller: Str, answer: Controllers.read) -> Bool {
  any Controllers.read(asked) returned given { asked == controller and given == answer }
}

spec fn starts_from(found: [u8]?, stamp: Stamp, contents: Contents) -> Bool {
  every earlier: Tracker {
    if found is some(record) and is_record_of(record, earlier) {
      stamp.tracker_id == earlier.id and earlier.is_in(contents)
    }
  }
}

spec fn is_record_of(saved: [u8], tracker: Tracker) -> Bool {
  any record: Record {
    records.holds(saved, record)
      and record.stamp.tracker_id == tracker.id
      and describes(record.contents, tracker)
  }
}
