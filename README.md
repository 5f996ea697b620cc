# lockout

Before anyone opens a pump or a panel at a plant, every source of energy that feeds it has to be locked out. This Stet package keeps track of those locks, and issues a permit for the work only when they cut the equipment off.

Controllers report how the plant's sources, equipment and *points* are linked. A point is a breaker, a valve or a vent, and it's *verified* once staff have locked it and tested it dead. A tracker issues a permit only when every path from every source to the equipment crosses a verified point. The permit then *holds* its locks, so that they can't come off until it's closed. If energy gets past them, the permit is *suspended*.

## Locking out equipment and getting a permit
In your project, run `stet add DIR plant/lockout`, where DIR is this folder. Then write `may use Clock, Random` below its entry in your package.stet, indented by two spaces. Random gives each tracker its id, and only the scripted controllers use Clock.

Your program provides the `Controllers` port, whose `read(controller)` returns that controller's parts and links. Save this as src/main.stet, and run it with `stet run src/main.stet`.

```stet
import plant/lockout { Controllers, Link, Part, Report, Tracker }

// A real provider would ask the plant's controllers. This one always says: grid - breaker - pump.
type Station {}

Station is Controllers {
  fn read(self, _controller: Str) -> Controllers.read {
    :report(Report {
      parts: [
        Part { name: "grid", kind: :source, is_energized: true },
        Part { name: "breaker", kind: :breaker, is_energized: false },
        Part { name: "pump", kind: :equipment, is_energized: false },
      ],
      links: [Link { from: "grid", to: "breaker" }, Link { from: "breaker", to: "pump" }],
    })
  }
}

fn main() {
  with Controllers = Station {} {
    var tracker = Tracker(["station"])
    { _ = tracker.issue("pump") } catch refusal { Console.print("Refused: {refusal}") }

    // Ana locks the breaker and tests it dead, which cuts the only path to the pump.
    tracker.apply_lock("breaker", "ana")
    tracker.record_dead("breaker")
    permit = tracker.issue("pump")
    if tracker.is_active(permit) { Console.print("Work on the pump may start") }

    // Her lock stays on until the permit is closed.
    tracker.release_lock("breaker", "ana") catch refusal { Console.print("Refused: {refusal}") }
    tracker.close(permit)
    tracker.release_lock("breaker", "ana")
    Console.print("The lock is off")
  }
}
```

It prints:

```text
Refused: no verified isolation on the path grid - breaker - pump
Work on the pump may start
Refused: breaker is held by open permits: 1
The lock is off
```

While work goes on, call `refresh` as often as your plant needs, and then look at the open permits. Do that even if it failed, since it still acts on the controllers that answered. demo/main.stet shows a permit being suspended that way.

Ship your program with `stet release`, which proves some of this package's claims again.

## A tracker's calls
| Call | What it does |
|-|-|
| `Tracker(controllers)` | Starts a tracker for the plant that these controllers describe. They all have to answer. |
| `refresh()` | Reads every controller, and suspends the permits that are no longer protected. |
| `apply_lock(point, tag)` | Records a lock. A point can have several, with different tags. |
| `release_lock(point, tag)` | Takes one off, unless an open permit holds the point. A permit holds the points that it relies on, which were the nearest verified ones round its equipment when it was issued. A suspended one also holds every locked point, verified or not, that can now be reached from its equipment without passing a verified point. |
| `hand_over(outgoing, incoming)` | Gives the incoming tag to every lock with the outgoing tag, and returns their points, sorted by name. It reads no controller. |
| `record_dead(part)` | Refreshes, and clears any live test or earlier report of the part as a source, unless it's reported as energized or as a source now. A point has to be locked, and is then verified. Equipment needs no lock, and isn't verified. |
| `record_live(part)` | Records that a test found energy on a point, on equipment, or on a linked part that no latest report describes, and suspends the permits that this endangers. The part counts as a source until it's tested dead. |
| `issue(equipment)` | Refreshes, and returns a `Permit`, or fails with a path that's still open. |
| `close(permit)` | Ends a permit, active or suspended. |
| `is_active(permit)` | Says whether work may go on, as of the latest reading. |
| `entry(permit)` | Gives an open permit's number, equipment, points and any reason for its suspension. |
| `missing_links()` | Lists the links that count but are in no controller's latest report. It reads no controller. |
| `confirm_link_gone(from, to)` | Refreshes, and stops counting a missing link, until it's reported again. Its ends can be in either order. |
| `locks()`, `live_parts()` | List every lock, by point and then tag, and every part with a standing live test, by name. They include parts that are no longer reported. |
| `open_permits()`, `is_verified(point)`, `lock_tags(point)` | Show what's recorded. |

A call that's refused fails with a `Refusal`, which prints as a sentence.

## Handing over to the next shift
At a change of shift the locks stay on, and the next worker takes the keys. Nothing has to be tested again, and permits stay as they are.

```stet
for point in tracker.hand_over("ana", "ben") { Console.print("Walk round to {point}") }
```

It covers every lock with the outgoing tag, even on a part that's no longer reported. Where the incoming worker already has a lock, the outgoing worker's is *spare*, and is taken off instead. A handover happens whole or not at all, and with a store it's one save. Its refusals are tried in this order:

| Refusal | What it means |
|-|-|
| `same_tag` | The two tags are the same. |
| `no_locks` | The outgoing tag has no locks. |
| `lock_in_use` | An open permit holds a point with a spare lock, so that can't come off. Hand over to a tag that has no lock there, or close the permit first. |

## Keeping the register through a restart
A `StoredTracker` is a tracker with a *store*, which your program provides as the `Store` port. It has the same calls for making changes, and each saves before it returns. For the calls that only show what's recorded, ask its `tracker`. They read no controller and no store.

```stet
with Controllers = plant, Store = DiskStore { path: "register" } {
  var stored = StoredTracker(["power", "water"])  // Carries on from the record, if there is one.
  stored.apply_lock("feeder", "ana")
  for lock in stored.tracker.locks() { Console.print("{lock.point}: {lock.tag}") }
}
```

A start refreshes and saves, and takes the store over from any older tracker. Permits from before still work, and `open_permits` gives them to a new process. Controllers may be added, reordered or left out, and only those that the record doesn't know have to answer.

| Refusal | What it means |
|-|-|
| `not_saved` | The save failed. A live test and a reading take effect even so, with their suspensions, and nothing else does. Later calls save again, so `refresh` until one doesn't fail this way. From a start, it means that there's no new tracker. |
| `taken_over` | The same, but a newer tracker has the store, so this one can never save again. |
| `not_loaded` | The start is refused, since the store couldn't load. |
| `damaged_record` | The start is refused, since the record is damaged. It's left as it was. |

This store keeps its record on disk. It's demo/disk_store.stet, for you to copy. As with any program that writes a file, run `stet needs --fix` before you release one that uses it.

```stet
import io
import plant/lockout { Store }

pub data DiskStore { path: Path }

type Changed { held: List<u8>? }

pub DiskStore is Store {
  fn load(self) -> Store.load {
    record = io.read(@path) catch e {
      return if e.reason is :missing { :loaded(none) } else { :failed }
    }

    :loaded(record)
  }

  // Updates take turns, even across processes, and each replaces the whole file and syncs it.
  fn save(self, record: [u8], expected: [u8]?) -> Store.save {
    io.update(@path, held => {
      if held != expected { fail Changed { held } }
      copy record
    }) catch e {
      return if e is Changed(changed) { :changed(changed.held) } else { :failed }
    }

    :saved
  }
}
```

**A store must guarantee that:**
- `load` gives the last record that landed, byte for byte. It gives none only if no record ever did, so an empty file or a failed read isn't none.
- `save` compares and replaces in one step, even across processes. If what it holds isn't exactly `expected`, it writes nothing and answers `changed`, with what it holds.
- A save lands whole or not at all, and `saved` means that it will survive a power cut. One that reports failure may still land, even later, so long as it compares then.

## Testing your tool
In a .tests file, `with lockout` provides scripted controllers for a small pump station, which lockout.fakes draws. For a plant of your own, write `with Controllers = lockout.ScriptedControllers([("name", report)])`.

```stet
import plant/lockout { Controllers, Tracker }

test "a re-energized feeder stops the work" with lockout {
  var tracker = Tracker(["power", "water"])
  for point in ["feeder", "inlet"] {
    tracker.apply_lock(point, "ana")
    tracker.record_dead(point)
  }

  permit = tracker.issue("pump")
  Controllers.apply(:energize("feeder"))
  tracker.refresh()
  expect not tracker.is_active(permit)
}
```

The other changes are `:de_energize`, `:add_link`, `:set_report`, `:go_offline` and `:come_online`. `Controllers.apply_after(10m, change)` makes one later, while your tool is running. Like a real provider, they show a part that became energized in the next report, even if it has been de-energized since.

`with lockout` also provides a scripted store with no record, as `with Store = lockout.ScriptedStore()` does. `Store.apply(change)` takes `:fail_loads`, `:fail_saves` and `:save_but_report_failure`, which last until `:recover`. To damage the record, it takes `:change_byte(at)`, `:cut_to(size)` and `:set_record(bytes)`. `Store.record` is what it holds, and `Store.write_count` counts the saves that landed.

## Limits
### What a tracker knows
- **It doesn't poll by itself.** A permit is only suspended by a call that reads the controllers, or by a live test.
- **It knows only what it reads.** If a point is energized for a moment between two reads, have your provider report it as energized in the second. If that read ends with no report, keep it for the next.
- **Equipment that was energized for a moment needs no new test.** That report suspends its permits and refuses a new one. But once the next report shows it dead, it can get a permit behind the same locks.
- **A link counts until staff confirm that it's gone,** since a controller that restarts may leave out a supply that's still there. If nobody now describes the part at its end, that part counts as a source. But nobody can know of a link that was never reported, or was always misspelled, so equipment can get a permit with such a supply unlocked.
- **A source counts until it's tested dead,** even if its controller stops reporting it and another calls it equipment. `live_parts` doesn't list it, but a refused permit's path starts there.
- **Each controller has 5 seconds to answer, so allow that long.** They're read in turn, so if your own deadline is shorter, one that hangs keeps those after it from being read. They're all named as silent.
- **A tracker belongs to one task, and a `Tracker` is only in memory.** A new one knows none of an earlier one's locks, live tests, missing links or past sources. To keep them, use a `StoredTracker`.

### Starting from a record
- **A start doesn't name the silent controllers that its record knows.** It succeeds on their last reports, however old, so call `refresh` to find out who is silent.
- **A start with a wrong list of controllers can suspend every permit.** It isn't refused, and the parts that are left out lose their verification. Starting again with the right list doesn't undo that.
- **A start tries to save five times.** If an older tracker has saved first each time, the start is refused as `not_saved`. It has then written nothing, and the older one carries on. That's likely on a large plant while the older one saves with no pause, so stop it, and start again.
- **An older tracker may show stale answers,** and only finds out when it next has something to save. What it reads or is told never reaches the newer one, so stop it, or it can use up a report of a moment's energy. So can a start that fails to save.
- **An older tracker can accept a live test that it already has, and lose it.** It has nothing new to save, so it doesn't find out that a newer tracker has since cleared that test.
- **An earlier version's record still loads,** and the sources in its last reports count. But a version from before sources were remembered refuses today's record as damaged.

### The store
- **The store is trusted.** A record that's deliberately forged, copied or rolled back isn't detected, and nor is one that's removed.
- **Once a backup is restored, two trackers can save over each other, or the only one can fail as taken over.** So stop every tracker before you restore one, and then start a new tracker.
- **A running tracker doesn't save over a record that's damaged or gone.** Its saves fail as not saved until that very record is put back.
- **A restart just after a failed save may or may not show that change.** So a permit whose suspension wasn't saved can be active again, and a live test may have to be recorded again. A start that failed to save may still have taken the store over.
- **A deadline and one hung controller can keep a suspension from being saved.** The reading uses up the time, so the call fails as `not_saved` although the store is well, and doesn't name the controller.
- **The store has no time limit,** so one that hangs holds up the call, unless you set a deadline.
- **A frozen process can hold up the store on disk.** If it's stopped while it's saving, other trackers' saves and starts wait until it carries on or ends.

### Speed and size
These figures are for a plant of 200,000 parts, unless they give another size.

- **A refresh takes about 0.1 s.** It goes through every report, and searches inside the locks of the active permits. Those behind the same locks share one search.
- **Jobs that each lock their own branch make a refresh slow,** since each then needs a search of its own. With 100 such jobs in one unit, it took 6.5 s.
- **Many permits in one large unit make a live test slow,** since each needs its own path once energy has got in. It took 4 s with 100 permits, and 48 s with 1,000. A refresh that finds energy there has the same work to do.
- **Many permits along one long line make the record large,** since each suspension keeps its path. With 200 along 100,000 parts, one live test grew it from 9 MB to 118 MB.
- **While any permit is suspended, a release makes a search,** which can take nearly as long as a refresh. For an unverified point, that's only round the suspended permits' equipment, with a second search if it's refused. A handover with spare locks makes one search for them all, and a second if it's refused.
- **Each save writes the whole record,** which is about 19 MB. A call then takes up to 0.25 s with a fast disk, and a restart 0.4 s. A start that's overtaken five times is refused after about 3 s.
- **A great many controllers make a start slow.** With 100,000 of them, a restart took 8 to 12 s.

## What's proved
The compiler proves these for every plant and every order of calls. Those before "Saving" are about a `Tracker`.

### The plant
- The graph has exactly the parts in the latest reports, and its sources are exactly those that NOTES.md lists. A report that's cut short only adds to that controller's last one.
- A part that any report has shown as a source counts as one until a dead test on it is accepted, and no other part is remembered as one.
- A link that any report has shown counts until staff confirm that it's gone, and no other link does. `missing_links` has just those that count and are in no latest report, once each, and it reads no controller.
- A link is confirmed gone exactly when every controller has just answered, it counts, and none reports it. Beyond what its reading does, that removes the one link and changes nothing else.

### Dead and live tests
- Only a dead test verifies a point, and it does so exactly when every controller has just answered, and the point is locked, still reported as a point, and not reported as energized.
- A live test is taken on just the parts that are reported as points or as equipment, and those that no latest report describes but a link that counts ends at. It stands until a dead test on that part is accepted. On equipment, that's exactly when every controller has just answered and none reports it as energized. Until then, the equipment has no active permit and gets none.
- A point that's reported as energized, or tested live, loses its verification, and every permit that relies on it is suspended.

### Permits
- A permit is issued exactly when every controller has just answered, the equipment is in their reports, and every path to it from a source crosses a verified point.
- The check for cut paths ends on every graph, and says "cut" exactly when no path is open. A path that it names is a real one, and is open.
- A permit relies on just the verified points that can be reached from its equipment, when it's issued, without passing another.
- While a permit is active, its own points are verified, and cut every path in the plant as it was last read, along missing links too. It's suspended only when that's no longer so, or its equipment is no longer reported. The reason that it gives was true then, and never changes.
- A permit stays open until it is itself closed. Its equipment and points never change, and one that's suspended or closed never becomes active again.
- A permit means nothing to a tracker with another id, and each id is made from 16 random bytes.

### Locks
- A release is refused exactly when there's no such lock, or an open permit holds its point. A permit holds the points that it relies on and, once it's suspended, each locked point that can be reached from its equipment without passing a verified point. No call of either kind of tracker takes a lock off one of those, unless a handover puts one with a new tag in its place.
- Every point that an open permit relies on has a lock. Apart from a handover, only `apply_lock` and `release_lock` change the locks, and only the one that's named.
- After a release, each path from a source to an open permit's equipment still crosses a verified point, if it did before. That goes for suspended permits too.

### Handovers
- A handover succeeds exactly when the tags differ, the outgoing one has a lock, and no open permit holds a point that has both. The incoming tag is then on each point that had either, and the outgoing one is on none. It returns just the points that had the outgoing tag, once each and sorted.
- A handover reads no controller, and one that's refused changes nothing. None changes a verification, a live test, a permit or a third worker's lock, and the same points are locked afterward.

### Showing the register
- `entry`, `is_active`, `open_permits` and `lock_tags` show what's recorded. So do `locks` and `live_parts`, in sorted order.

### Saving
These are about a `StoredTracker`, whether or not it started from a record.

- Unless a call fails as not saved or taken over, all that it did is in the last record that this tracker saved. So no release or permit succeeds unsaved. A call that changes nothing can succeed even though a newer tracker has replaced that record.
- If a call isn't saved, only its reading or its live test takes effect in the running tracker. Those suspend permits whatever the store does. A restart may show all of that call or none of it, as Limits says above.
- A lock, release, handover, dead test, confirmation, permit or closing succeeds exactly when it's saved and meets a `Tracker`'s conditions above.
- An active permit's points are verified and cut every path, and an open permit's points stay locked. While the tracker runs, no link, source or live test is forgotten, and no suspended permit becomes active again.
- A handover that succeeds changes the locks as a `Tracker`'s does, and returns the same points. One that fails changes no lock in the running tracker. Neither changes a verification, a live test or a permit.

### Starting and taking over
- A start that succeeds carries on from the very record that it replaces. It has that record's id, locks, live tests, links, sources, verifications, permits and last number, changed only by the latest reports, as a refresh would change them.
- A start uses each controller's answer as a refresh would. That's proved only for a start with the same controllers as before, in the same order. For a controller that has moved in the list, it's only tested.
- A start tries to save at most five times, and any other call at most twice, whatever other trackers do.
- Once a tracker knows that it's taken over, it never tries to save again. That it finds out, and so never saves over a newer tracker's record, is only tested.
- The check for damage catches any record that has one byte changed, or is cut short. That the start is then refused is only tested.

### Misuse
The compiler rejects a user's code that makes or opens a `Permit`, copies a tracker, or changes a `StoredTracker`'s own `tracker`. It also checks that this package gives out permits only by `issue` and `open_permits`. test/misuse.sh tries each misuse from a separate project, and fails if a new public function returns a permit or a tracker.

### Where the proofs stop
- They take the controllers' reports and the staff's records as true, take a store at its word, and know nothing of what happens between two readings.
- They're about calls that return. A provider that panics ends the task, and whatever the tracker hasn't saved goes with it. One that never finishes holds up the call.
- Two trackers are only very unlikely to draw the same id. If your program provides a `Random` that repeats itself, they can, and then each takes the other's permits for its own.
- Two checks are left for run time, which are that a permit's number and the count of saves don't overflow.

## What's only tested
- **Wording.** Tests check which reason a refusal gives and what it names, which of several true reasons a suspension gives, and how each is worded.
- **Order.** They check the order of the missing links, of a point's tags and of the silent controllers. They also check that a restart keeps the order of links and points, and so names the same paths and reasons.
- **Time.** They check that a controller has 5 seconds to answer, and that a start ends. They time a refresh and a release with many permits behind the same locks, and a handover with many spare locks.
- **Starts.** They check when a start is refused, and how it starts with no record. When the list of controllers has changed, they check that each answer is still used, and that a silent controller keeps its last report.
- **Saves.** They check that a start takes the store over, even if an older tracker saves in the meantime, and that a late save never replaces a newer one. They check that nothing is written when nothing is unsaved, that a handover is written once, and that a `StoredTracker`'s `refresh` fails while a controller is silent.
- **Records.** They check that the format stays the same, that a record from an earlier version still loads, and that the sources in its last reports count.
- **Providers.** The scripted controllers, the scripted store and the store on disk are only tested.
- **Releases.** slow/release.sh checks that a program which adds this package can be released. It tries the first example above, the demo, each call by itself and all of them together.

The tests also compare the check with an enumeration of paths, on every graph of four parts and on generated ones of seven. They compare a whole tracker with a plain model on plants of up to nine parts, where controllers go silent or disagree, and parts and links come, go and change. A stored tracker runs beside it too, through restarts and failed saves, and simulations add lost and late calls, crashes and power cuts.

NOTES.md has the rules that must always hold, and the finer ones. AGENTS.md says where things are, if you're going to change the package.
