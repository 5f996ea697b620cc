// Issues work permits on plant equipment, only when locks cut it off from every source of energy.

pub module

import ./src/plant
import ./src/refusals
import ./src/register { Register }

pub type Kind = plant.Kind
pub type Part = plant.Part
pub type Link = plant.Link
pub type Report = plant.Report
pub type Refusal = refusals.Refusal

// The program that uses this package provides these. A tracker only knows what it's told here, so
// if a point was energized for a moment between two reads, the second should report it energized.
pub port Controllers {
  read(controller: Str) within 5s -> report(Report) | offline
}

// It's unique because a copy could release a lock that the original's permits rely on.
pub unique type Tracker {
  controllers: List<Text>,
  reports: List<Report>,  // The latest from each controller, in the same order.
  register: Register,
}
  claim @reports.size == @controllers.size and @register.plant.reflects(@reports)

// Reads the controllers, which between them have to describe the whole plant.
pub fn Tracker.new(controllers: [Str]) -> Tracker fails Refusal uses Controllers {
  reports = List.filled(controllers.size, Report { parts: [], links: [] })
  var tracker = Tracker {
    controllers: controllers.map(name => Text(name)),
    register: Register(reports),
    reports,
  }

  tracker.refresh()
  tracker
}

// Reads every controller. If some don't answer, it still acts on the others' reports before it
// fails, so that one broken controller can't hide a re-energized point.
pub fn Tracker.refresh(edit self) fails Refusal uses Controllers {
  claim Controllers.read.calls.map(call => call.args.controller) == @controllers
  claim every i, call in Controllers.read.calls {
    @reports[i] == if call.result is :report(report) { report } else { (old @reports)[i] }
  }

  claim succeeds == every call in Controllers.read.calls { call.result is :report(_) }
  claim @controllers == old @controllers

  var silent = List<Text>()
  for at, controller in @controllers {
    match Controllers.read(controller) {
      :report(report) => @reports[at] = report
      :offline | :timed_out | :canceled | :malformed | :cut_short(_) => silent.push(controller)
    }
  }

  @register.observe(@reports)
  if not silent.is_empty() { fail :no_answer(silent) }
}

// The tag tells this lock from any others on the same point.
pub fn Tracker.apply_lock(edit self, point: Str, tag: Str) fails Refusal {
  @register.apply_lock(point, tag)
}

pub fn Tracker.release_lock(edit self, point: Str, tag: Str) fails Refusal {
  @register.release_lock(point, tag)
}

// Records that a locked point was tested dead, which verifies it if a fresh reading agrees.
pub fn Tracker.record_dead(edit self, point: Str) fails Refusal uses Controllers {
  @refresh()
  @register.record_dead(point)
}

// Records that a test found energy at a point. It takes effect at once, with no wait for a reading.
pub fn Tracker.record_live(edit self, point: Str) fails Refusal { @register.record_live(point) }

pub fn Tracker.is_verified(self, point: Str) -> Bool { @register.verified.has(point) }

pub fn Tracker.lock_tags(self, point: Str) -> List<Text> {
  if @register.locks.get(point) is some(tags) { tags.keys() } else { [] }
}
