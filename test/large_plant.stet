// Runs a built tracker on a plant of 200,000 parts: a line of 100,000 pieces of equipment behind
// one valve, and 50,000 pumps that each have a breaker on one grid. It does so with no store, and
// then with one on a real disk.

import io
import lockout { Controllers, Link, Report, Store, StoredTracker, Tracker }
import /demo/disk_store { DiskStore }
import /tests/programs/sites { Site }

const line_length = 100_000
const pump_count = 50_000

fn large_site() -> Site {
  var site = Site()
  site.attach_pumps(pump_count)
  site.attach("line 0", :valve, "grid")
  for n in 1..=line_length { site.attach("line {n}", :equipment, "line {n - 1}") }
  site
}

// Each check carries on from the one before, with the same tracker.
fn run_in_memory() {
  var site = large_site()
  var tracker = with Controllers = site { Tracker(["site"]) }
  with Controllers = site {
    check_refusal_names_whole_line(edit tracker)
    issue_behind(edit tracker, "line 0", "line {line_length}")
    issue_behind(edit tracker, "breaker 0", "pump 0")
  }

  site.report.links.push(Link { from: "pump 1", to: "line 1" })
  with Controllers = site { check_new_link_suspends_line(edit tracker) }
  check_both_permits_hold_breaker(edit tracker)

  // Each of the other breakers gets two locks, so one is spare.
  for n in 1..pump_count {
    for tag in ["ana", "ben"] { tracker.apply_lock("breaker {n}", tag) }
  }

  check_line_holds_spares(edit tracker)
  tracker.close(tracker.open_permits()[0])

  // This suspends the other permit, whose crew is shut off from the other breakers.
  tracker.record_live("pump 0")
  check_handover_takes_spares_off(edit tracker)
  check_releases_stay_quick(edit tracker)
  check_every_link_goes_missing(edit tracker, site.report.links.size)
}

fn issue_behind(edit tracker: Tracker, point: Str, equipment: Str) {
  tracker.apply_lock(point, "ana")
  tracker.record_dead(point)
  _ = tracker.issue(equipment)
}

fn check_refusal_names_whole_line(edit tracker: Tracker) {
  var path_size = 0
  { _ = tracker.issue("line {line_length}") } catch :not_isolated(path) { path_size = path.size }
  if path_size != line_length + 2 { panic("the refusal should name the whole line") }
}

fn check_new_link_suspends_line(edit tracker: Tracker) {
  tracker.refresh()
  if tracker.open_permits().map(permit => tracker.is_active(permit)) != [false, true] {
    panic("only the line's permit should be suspended")
  }
}

// The new link leads through the grid, so the line's permit now holds the pump's breaker too.
fn check_both_permits_hold_breaker(edit tracker: Tracker) {
  var holders = List<Int>()
  tracker.release_lock("breaker 0", "ana") catch :lock_in_use(_, numbers) { holders = numbers }
  if holders != [1, 2] { panic("both permits should hold the breaker") }
}

// None of their points is verified, but the line's permit holds them all until it's closed.
fn check_line_holds_spares(edit tracker: Tracker) {
  var held = ""
  { _ = tracker.hand_over("ana", "ben") } catch :lock_in_use(point, _) { held = point }
  if held != "breaker 1" { panic("the line's permit should hold the spare locks") }
}

fn check_handover_takes_spares_off(edit tracker: Tracker) {
  if tracker.hand_over("ana", "ben").size != pump_count + 1
      or tracker.lock_tags("breaker 1") != ["ben"] {
    panic("the handover should cover every breaker and the valve, and take the spares off")
  }
}

fn check_releases_stay_quick(edit tracker: Tracker) {
  start = Clock.monotonic()
  for n in 1..pump_count {
    tracker.release_lock("breaker {n}", "ben")
    if Clock.monotonic() - start > 20s { panic("these releases shouldn't each search the plant") }
  }
}

fn check_every_link_goes_missing(edit tracker: Tracker, link_count: Int) {
  with Controllers = Site { report: Report { parts: [], links: [] } } {
    tracker.confirm_link_gone("line 1", "pump 1")
  }

  if tracker.missing_links().size != link_count - 1 { panic("every other link should be missing") }
}

fn run_with_store() {
  var site = large_site()
  var older = with Controllers = site { StoredTracker(["site"]) }
  permit = with Controllers = site {
    older.apply_lock("line 0", "ana")
    older.record_dead("line 0")
    older.issue("line {line_length}")
  }

  site.report.links.push(Link { from: "pump 1", to: "line 1" })
  var newer = with Controllers = site { StoredTracker(["site"]) }
  if newer.tracker.entry(permit)?.suspension is not some(:bypassed(_)) {
    panic("the restart's reading should suspend the permit")
  }

  var is_taken_over = false
  older.close(permit) catch :taken_over { is_taken_over = true }
  if not is_taken_over { panic("the older tracker shouldn't be able to save") }

  link_count = site.report.links.size
  if newer.hand_over("ana", "ben") != ["line 0"] { panic("the handover should cover the valve") }
  newer.close(permit)
  newer.release_lock("line 0", "ben")
  newer.record_live("pump 0")
  site.report = Report { parts: [], links: [] }
  with Controllers = site {
    newer.refresh()
    newer.confirm_link_gone("line 1", "pump 1")
    last = StoredTracker(["site"])
    if last.tracker.missing_links().size != link_count - 1
        or last.tracker.live_parts() != ["pump 0"]
        or not last.tracker.locks().is_empty() {
      panic("a restart should keep the missing links, the live test and the release")
    }
  }
}

fn main() {
  run_in_memory()
  io.with_temp_folder(folder => {
    with Store = DiskStore { path: "{folder}/register" } { run_with_store() }
  })
}
