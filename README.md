# lockout

A Stet package that tracks lockouts and work permits. It reads a plant's graph from its controllers, and issues a permit only when every path from every energy source to the equipment crosses a *verified* point: a breaker, valve or vent that's locked and was tested dead.

## Using it
Add it with `stet add DIR plant/lockout`, where DIR is this folder. Then write `may use Clock, Random` below its entry in your package.stet. Random gives each tracker its id, and only the scripted controllers use Clock. Ship your program with `stet release`, which proves some of this package's claims again.

```stet
import plant/lockout { Controllers, Permit, Tracker }

fn lock_out_pump(edit tracker: Tracker) -> Permit {
  for point in ["feeder", "inlet"] {
    tracker.apply_lock(point, "ana")
    tracker.record_dead(point)
  }

  tracker.issue("pump")
}
```

Your program provides the `Controllers` port, whose `read(controller)` returns that controller's parts and links. demo/main.stet is a whole program with a provider. Run it with `stet run demo/main.stet`.

| Call | What it does |
|-|-|
| `Tracker(controllers)` | Starts a tracker for the plant that these controllers describe. |
| `refresh()` | Reads every controller, and suspends the permits that are no longer protected. |
| `apply_lock(point, tag)` | Records a lock. A point can have several, with different tags. |
| `release_lock(point, tag)` | Takes one off, unless an open permit holds the point. Each holds its own points, and a suspended one also holds every locked point, verified or not, that can now be reached from its equipment without passing a verified point. |
| `hand_over(outgoing, incoming)` | Gives the incoming tag to every lock with the outgoing tag, and returns their points, sorted by name. It reads no controller. |
| `record_dead(part)` | Refreshes, and clears any live test or earlier report of the part as a source, unless it's reported as energized or as a source now. A point has to be locked, and is then verified. Equipment needs no lock, and isn't verified. |
| `record_live(part)` | Records that a test found energy on a point, on equipment, or on a linked part that no latest report describes, and suspends the permits that this endangers. The part counts as a source until it's tested dead. |
| `issue(equipment)` | Refreshes, and returns a `Permit`, or fails with a path that's still open. |
| `close(permit)` | Ends a permit, active or suspended. |
| `is_active(permit)` | Says whether work may go on, as of the latest reading. |
| `entry(permit)` | Gives an open permit's number, equipment, points and any reason for its suspension. |
| `missing_links()` | Lists the links that count but are in no controller's latest report. It reads no controller. |
| `confirm_link_gone(from, to)` | Refreshes, and stops counting a missing link, until it's reported again. Its ends can be in either order. |
| `locks()`, `live_parts()` | List every lock, by point and then tag, and every part with a standing live test, by name. They include parts that are no longer reported. |
| `open_permits()`, `is_verified(point)`, `lock_tags(point)` | Show what's recorded. |

A call that's refused fails with a `Refusal`, which prints as a sentence.

- **A tracker doesn't poll by itself.** Call `refresh` as often as your plant needs, and then look at the open permits. Do that even if it failed, since it still acts on the controllers that answered.
- **It knows only what it reads.** If a point is energized for a moment between two reads, have your provider report it as energized in the second. If that read ends with no report, keep it for the next.
- **A link counts until staff confirm that it's gone,** since a controller that restarts may leave out a supply that's still there. If nobody now describes the part at its end, that part counts as a source. But nobody can know of a link that was never reported, or was always misspelled, so equipment can get a permit with such a supply unlocked.
- **A source counts until it's tested dead,** even if its controller stops reporting it and another calls it equipment. `live_parts` doesn't list it, but a refused permit's path starts there.
- **Allow 5 seconds for each controller.** They're read in turn, so if your own deadline is shorter, one that hangs keeps those after it from being read. They're all named as silent.
- **It belongs to one task.** A `Tracker` is only in memory, so a new one knows none of an earlier one's locks, live tests, missing links or past sources. To keep them, use a `StoredTracker`.
- **A refresh goes through every report,** and searches inside the locks of the active permits. Those behind the same locks share one search, unless energy has got in and each needs a path of its own. That takes about 0.1 s for 200,000 parts. While any permit is suspended, releasing a lock makes one search too, which can take nearly as long. For an unverified point, that's only round the suspended permits' equipment, with a second if it's refused. A handover with spare locks makes one search for them all, and a second if it's refused.

## Handing over to the next shift
At a change of shift the locks stay on, and the next worker takes the keys. Nothing has to be tested again, and permits stay as they are.

```stet
for point in tracker.hand_over("ana", "ben") { Console.print("Walk round to {point}") }
```

It covers every lock with the outgoing tag, even on a part that's no longer reported. Where the incoming worker already has a lock, the outgoing worker's is *spare*, and is taken off instead. A handover happens whole or not at all, and with a store it's one save. Its refusals are tried in this order:

| Refusal | What it means |
|-|-|
| `same_tag` | The two tags are the same. |
| `no_locks` | The outgoing tag has no locks. |
| `lock_in_use` | An open permit holds a point with a spare lock, so that can't come off. Hand over to a tag that has no lock there, or close the permit first. |

## Keeping the register through a restart
A `StoredTracker` is a tracker with a *store*, which your program provides as the `Store` port. It has the same calls for making changes, and each saves before it returns. For the calls that only show what's recorded, ask its `tracker`. They read no controller and no store.

```stet
with Controllers = plant, Store = DiskStore { path: "register" } {
  var stored = StoredTracker(["power", "water"])  // Carries on from the record, if there is one.
  stored.apply_lock("feeder", "ana")
  for lock in stored.tracker.locks() { Console.print("{lock.point}: {lock.tag}") }
}
```

A start refreshes and saves, and takes the store over from any older tracker. Permits from before still work, and `open_permits` gives them to a new process. Controllers may be added, reordered or left out, and only those that the record doesn't know have to answer.

| Refusal | What it means |
|-|-|
| `not_saved` | The save failed. A live test and a reading take effect even so, with their suspensions, and nothing else does. Later calls save again, so `refresh` until one doesn't fail this way. From a start, it means that there's no new tracker. |
| `taken_over` | The same, but a newer tracker has the store, so this one can never save again. |
| `not_loaded` | The start is refused, since the store couldn't load. |
| `damaged_record` | The start is refused, since the record is damaged. It's left as it was. |

This store keeps its record on disk. It's demo/disk_store.stet, for you to copy.

```stet
import io
import plant/lockout { Store }

pub data DiskStore { path: Path }

type Changed { held: List<u8>? }

pub DiskStore is Store {
  fn load(self) -> Store.load {
    record = io.read(@path) catch e {
      return if e.reason is :missing { :loaded(none) } else { :failed }
    }

    :loaded(record)
  }

  // Updates take turns, even across processes, and each replaces the whole file and syncs it.
  fn save(self, record: [u8], expected: [u8]?) -> Store.save {
    io.update(@path, held => {
      if held != expected { fail Changed { held } }
      copy record
    }) catch e {
      return if e is Changed(changed) { :changed(changed.held) } else { :failed }
    }

    :saved
  }
}
```

**A store must guarantee that:**
- `load` gives the last record that landed, byte for byte. It gives none only if no record ever did, so an empty file or a failed read isn't none.
- `save` compares and replaces in one step, even across processes. If what it holds isn't exactly `expected`, it writes nothing and answers `changed`, with what it holds.
- A save lands whole or not at all, and `saved` means that it will survive a power cut. One that reports failure may still land, even later, so long as it compares then.

**Limits**
- **The store is trusted.** A record that's deliberately forged, copied or rolled back isn't detected, and nor is one that's removed.
- **A restart just after a failed save may or may not show that change.** So a permit whose suspension wasn't saved can be active again, and a live test may have to be recorded again. A start that failed to save may still have taken the store over.
- **A start tries to save five times.** If an older tracker has saved first each time, the start is refused as `not_saved`. It has then written nothing, and the older one carries on. That's likely on a large plant while the older one saves with no pause, so stop it, and start again. For 200,000 parts, the refusal takes about 3 s.
- **An older tracker may show stale answers,** and only finds out when it next has something to save. What it reads or is told never reaches the newer one, so stop it, or it can use up a report of a moment's energy. So can a start that fails to save.
- **A running tracker doesn't save over a record that's damaged or gone.** Its saves fail until that's put back.
- **An earlier version's record still loads,** and the sources in its last reports count. But a version from before sources were remembered refuses today's record as damaged.
- **The store has no time limit,** so one that hangs holds up the call, unless you set a deadline.
- **Each save writes the whole record.** For 200,000 parts that's 19 MB. A call then takes up to 0.25 s with a fast disk, and a restart 0.4 s.

## Testing your tool
In a .tests file, `with lockout` provides scripted controllers for a small pump station, which lockout.fakes draws. For a plant of your own, write `with Controllers = lockout.ScriptedControllers([("name", report)])`.

```stet
test "a re-energized feeder stops the work" with lockout {
  var tracker = Tracker(["power", "water"])
  permit = lock_out_pump(edit tracker)
  Controllers.apply(:energize("feeder"))
  tracker.refresh()
  expect not tracker.is_active(permit)
}
```

The other changes are `:de_energize`, `:add_link`, `:set_report`, `:go_offline` and `:come_online`. `Controllers.apply_after(10m, change)` makes one later, while your tool is running. Like a real provider, they show a part that became energized in the next report, even if it has been de-energized since.

`with lockout` also provides a scripted store with no record, as `with Store = lockout.ScriptedStore()` does. `Store.apply(change)` takes `:fail_loads`, `:fail_saves` and `:save_but_report_failure`, which last until `:recover`. To damage the record, it takes `:change_byte(at)`, `:cut_to(size)` and `:set_record(bytes)`. `Store.record` is what it holds, and `Store.write_count` counts the saves that landed.

## What's proved
Of a `Tracker`:
- A permit is issued exactly when every controller has just answered, the equipment is in their reports, and every path to it from a source crosses a verified point.
- The graph has exactly the parts in the latest reports, and its sources are exactly those that NOTES.md lists. A report that's cut short only adds to that controller's last one.
- A part that any report has shown as a source counts as one until a dead test on it is accepted, and no other part is remembered as one.
- A link that any report has shown counts until staff confirm that it's gone, and no other link does. `missing_links` has just those that count and are in no latest report, once each, and it reads no controller.
- A link is confirmed gone exactly when every controller has just answered, it counts, and none reports it. Beyond what its reading does, that removes the one link and changes nothing else.
- The check for cut paths ends on every graph, and says "cut" exactly when no path is open. A path that it names is a real one, and is open.
- A permit relies on just the verified points that can be reached from its equipment, when it's issued, without passing another.
- A permit stays open until it is itself closed. Its equipment and points never change, and one that's suspended or closed never becomes active again.
- A release is refused exactly when there's no such lock, or an open permit holds its point. A permit holds the points that it relies on and, once it's suspended, each locked point that can be reached from its equipment without passing a verified point. No call of either kind of tracker takes a lock off one of those, unless a handover puts one with a new tag in its place.
- Every point that an open permit relies on has a lock. Apart from a handover, only `apply_lock` and `release_lock` change the locks, and only the one that's named.
- A handover succeeds exactly when the tags differ, the outgoing one has a lock, and no open permit holds a point that has both. The incoming tag is then on each point that had either, and the outgoing one is on none. It returns just the points that had the outgoing tag, once each and sorted.
- A handover reads no controller, and one that's refused changes nothing. None changes a verification, a live test, a permit or a third worker's lock, and the same points are locked afterward.
- After a release, each path from a source to an open permit's equipment still crosses a verified point, if it did before. That goes for suspended permits too.
- Only a dead test verifies a point, and it does so exactly when every controller has just answered, and the point is locked, still reported as a point, and not reported as energized.
- A live test is taken on just the parts that are reported as points or as equipment, and those that no latest report describes but a link that counts ends at. It stands until a dead test on that part is accepted. On equipment, that's exactly when every controller has just answered and none reports it as energized. Until then, the equipment has no active permit and gets none.
- A point that's reported as energized, or tested live, loses its verification, and every permit that relies on it is suspended.
- While a permit is active, its own points are verified, and cut every path in the plant as it was last read, along missing links too. It's suspended only when that's no longer so, or its equipment is no longer reported. The reason that it gives was true then, and never changes.
- A permit means nothing to a tracker with another id, and each id is made from 16 random bytes.
- `entry`, `is_active`, `open_permits` and `lock_tags` show what's recorded. So do `locks` and `live_parts`, in sorted order.

Of a `StoredTracker`, whether or not it started from a record:
- Unless a call fails as not saved or taken over, all that it did is in the last record that this tracker saved. So no release or permit succeeds unsaved. A call that changes nothing can succeed even though a newer tracker has replaced that record.
- If a call isn't saved, only its reading or its live test takes effect in the running tracker. Those suspend permits whatever the store does. A restart may show all of that call or none of it, as Limits says above.
- A lock, release, handover, dead test, confirmation, permit or closing succeeds exactly when it's saved and meets a `Tracker`'s conditions above.
- An active permit's points are verified and cut every path, and an open permit's points stay locked. While the tracker runs, no link, source or live test is forgotten, and no suspended permit becomes active again.
- A handover that succeeds changes the locks as a `Tracker`'s does, and returns the same points. One that fails changes no lock in the running tracker. Neither changes a verification, a live test or a permit.
- A start that succeeds carries on from the very record that it replaces. It has that record's id, locks, live tests, links, sources, verifications, permits and last number, changed only by the latest reports, as a refresh would change them.
- A start uses each controller's answer as a refresh would. That's proved only for a start with the same controllers as before, in the same order. For a controller that has moved in the list, it's neither proved nor tested.
- A start tries to save at most five times, and any other call at most twice, whatever other trackers do.
- Once a tracker knows that it's taken over, it never tries to save again. That it finds out, and so never saves over a newer tracker's record, is only tested.
- The check for damage catches any record that has one byte changed, or is cut short. That the start is then refused is only tested.

The compiler rejects a user's code that makes or opens a `Permit`, copies a tracker, or changes a `StoredTracker`'s own `tracker`. It also checks that this package gives out permits only by `issue` and `open_permits`. test/misuse.sh tries each misuse from a separate project, and fails if a new public function returns a permit or a tracker.

**Where the proofs stop**
- They take the controllers' reports and the staff's records as true, take a store at its word, and know nothing of what happens between two readings.
- They're about calls that return. A provider that panics ends the task, and whatever the tracker hasn't saved goes with it. One that never finishes holds up the call.
- Two trackers are only very unlikely to draw the same id. If your program provides a `Random` that repeats itself, they can, and then each takes the other's permits for its own.
- Two checks are left for run time, which are that a permit's number and the count of saves don't overflow.

**Only tested**
- which reason a refusal gives and what it names, which of several true reasons a suspension gives, and how each is worded
- that a controller has 5 seconds to answer, that a refresh and a release stay quick with many permits, and a handover with many spare locks
- the order of the missing links
- that a restart keeps the order of links and points, and so names the same paths and reasons
- that a `StoredTracker`'s `refresh` fails while a controller is silent
- that a start ends, when it's refused, how it starts with no record, and that a silent controller keeps its last report when the list of controllers has changed
- that a start takes the store over, even if an older tracker saves in the meantime, and that a late save never replaces a newer one
- that nothing is written when nothing is unsaved, and that a handover is written once
- that a record from an earlier version still loads, and that the sources in its last reports count
- the scripted controllers, the scripted store and the store on disk
- that a program which adds this package can be released. slow/release.sh tries the demo, each call by itself and all of them together. It's too slow for the gate, so run it after any change to the code or its proofs.

The tests also compare the check with an enumeration of paths, on every graph of four parts and on generated ones of seven. They compare a whole tracker with a plain model on plants of up to nine parts, where controllers go silent or disagree, and parts and links come, go and change. A stored tracker runs beside it too, through restarts and failed saves, and simulations add lost and late calls, crashes and power cuts. NOTES.md has the open questions, and the finer rules.
