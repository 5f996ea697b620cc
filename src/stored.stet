// A tracker that keeps its record in a store. It's a type of its own so that a program with no
// store doesn't have to provide one.

part of lockout

// Each call is the tracker's own, followed by a save. To see what's recorded, ask `tracker`.
pub unique type StoredTracker { pub readonly tracker: Tracker, saver: Saver }

// All that a tracker's later answers depend on, apart from its id, which is in the stamp.
data Contents is Bytes { controllers: List<Text>, reports: List<Report>, register: Snapshot }
  where reports.size == controllers.size

fn contents_of(tracker: Tracker) -> List<u8> {
  bytes.encode(Contents {
    controllers: tracker.controllers,
    reports: tracker.reports,
    register: tracker.register.snapshot(),
  })
}

// Carries on from the store's record, if it has one, then reads the controllers and saves. That
// takes the store over from any older tracker.
pub fn StoredTracker.new(controllers: [Str]) -> StoredTracker fails Refusal
    uses Controllers, Random, Store {
  :loaded(loaded) = Store.load() else fail :not_loaded
  var found = loaded, (stamp, contents) = starting_point(found)
  answers = controllers.map(controller => Controllers.read(controller))

  // An older tracker may save during the reading. The same answers are then applied to its record,
  // since a controller reports a moment's energy only once.
  loop {
    tracker = resume(stamp.tracker_id, contents, controllers, answers)
    match take saver.take_over(found, Record { stamp, contents: contents_of(tracker) }) {
      :done(saver) => return StoredTracker { tracker, saver }
      :overtaken(newer) => found = newer
    }

    (stamp, contents) = starting_point(found)
  }
}

// The stamp for a new tracker's first save, and the contents that it carries on from.
fn starting_point(found: [u8]?) -> (Stamp, Contents) fails Refusal {
  saved = found
    else return (
      Stamp { tracker_id: uuid.v4(Random.bytes(16)), start: 1, save: 0 },
      Contents { controllers: [], reports: [], register: Register([]).snapshot() },
    )

  record = records.read(saved) else fail :damaged_record
  contents = bytes.try_decode<Contents>(record.contents) else fail :damaged_record
  start = Size.of(record.stamp.start + 1) else fail :damaged_record
  (Stamp { ..record.stamp, start, save: 0 }, contents)
}

fn resume(id: Uuid, saved: Contents, controllers: [Str], answers: [Controllers.read]) -> Tracker
    fails Refusal {
  proved require answers.size == controllers.size

  var reports = List<Report>(), silent = List<Text>()
  for at, controller in controllers {
    last = saved.last_report(controller, at)
    if last is none and answers[at] is not :report(_) { silent.push(controller) }
    var report = last else Report { parts: [], links: [] }
    take_in(edit report, answers[at])
    reports.push(report)
  }

  if not silent.is_empty() { fail :no_answer(silent) }
  Tracker {
    id,
    controllers: controllers.map(name => Text(name)),
    register: Register.restore(saved.register, reports),
    reports,
  }
}

// A controller that's named twice has two reports, so its own place is tried first.
fn Contents.last_report(self, controller: Str, at: Size) -> read Report? {
  if @controllers.get(at) == controller { return @reports[at] }
  @reports[try @controllers.find_last_where(name => name == controller)]
}

// A reading takes effect even if it can't be saved.
pub fn StoredTracker.refresh(edit self) fails Refusal uses Controllers, Store {
  then_save(edit @tracker, edit @saver, (edit tracker) => tracker.refresh())
}

// A live test takes effect even if it can't be saved.
pub fn StoredTracker.record_live(edit self, part: Str) fails Refusal uses Store {
  then_save(edit @tracker, edit @saver, (edit tracker) => tracker.record_live(part))
}

// Unless they're saved, these have no effect beyond that of their reading.
pub fn StoredTracker.apply_lock(edit self, point: Str, tag: Str) fails Refusal uses Store {
  if_saved(edit @tracker, edit @saver, (edit tracker) => tracker.apply_lock(point, tag))
}

pub fn StoredTracker.release_lock(edit self, point: Str, tag: Str) fails Refusal uses Store {
  if_saved(edit @tracker, edit @saver, (edit tracker) => tracker.release_lock(point, tag))
}

pub fn StoredTracker.record_dead(edit self, part: Str) fails Refusal uses Controllers, Store {
  if_saved(edit @tracker, edit @saver, (edit tracker) => tracker.record_dead(part))
}

pub fn StoredTracker.confirm_link_gone(edit self, from: Str, to: Str) fails Refusal
    uses Controllers, Store {
  if_saved(edit @tracker, edit @saver, (edit tracker) => tracker.confirm_link_gone(from, to))
}

pub fn StoredTracker.issue(edit self, equipment: Str) -> Permit fails Refusal
    uses Controllers, Store {
  if_saved(edit @tracker, edit @saver, (edit tracker) => tracker.issue(equipment))
}

pub fn StoredTracker.close(edit self, permit: Permit) fails Refusal uses Store {
  if_saved(edit @tracker, edit @saver, (edit tracker) => tracker.close(permit))
}

// Saves even if the call is refused, and a failure to save then takes the refusal's place.
inline fn then_save<T: Owned>(
  edit tracker: Tracker,
  edit saver: Saver,
  call: fn(edit Tracker) -> T fails Refusal,
) -> T fails Refusal {
  answer = call(edit tracker) catch refusal {
    saver.save(contents_of(tracker))
    fail refusal
  }

  saver.save(contents_of(tracker))
  answer
}

// If the save fails, it undoes the call and keeps only the reports that the call read.
inline fn if_saved<T: Owned>(
  edit tracker: Tracker,
  edit saver: Saver,
  call: fn(edit Tracker) -> T fails Refusal,
) -> T fails Refusal {
  var before = copy tracker.register
  then_save(edit tracker, edit saver, call) catch refusal {
    if refusal is :not_saved | :taken_over {
      before.observe(tracker.reports)
      tracker.register = before
    }

    fail refusal
  }
}
