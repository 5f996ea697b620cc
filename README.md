# lockout

A Stet package that tracks lockouts and work permits. It reads a plant's graph from its controllers, and issues a permit only when every path from every energy source to the equipment crosses a *verified* point: a breaker, valve or vent that's locked and was tested dead.

## Using it
Add it with `stet add DIR plant/lockout`, where DIR is this folder. Then write `may use Clock, Random` below its entry in your package.stet. Random gives each tracker its id, and only the scripted controllers use Clock.

```stet
import plant/lockout { Controllers, Permit, Tracker }

fn lock_out_pump(edit tracker: Tracker) -> Permit {
  for point in ["feeder", "inlet"] {
    tracker.apply_lock(point, "ana")
    tracker.record_dead(point)
  }

  tracker.issue("pump")
}
```

Your program provides the `Controllers` port, whose `read(controller)` returns that controller's parts and links. demo/main.stet is a whole program with a provider. Run it with `stet run demo/main.stet`.

| Call | What it does |
|-|-|
| `Tracker(controllers)` | Starts a tracker for the plant that these controllers describe. |
| `refresh()` | Reads every controller, and suspends the permits that are no longer protected. |
| `apply_lock(point, tag)` | Records a lock. A point can have several, with different tags. |
| `release_lock(point, tag)` | Takes one off, unless an open permit holds the point. Each holds its own points, and a suspended one also holds the verified points that are now nearest to its equipment. |
| `record_dead(part)` | Refreshes, and clears any live test, unless the part is reported as energized. A point has to be locked, and is then verified. Equipment needs no lock, and isn't verified. |
| `record_live(part)` | Records that a test found energy on a point or on equipment, and suspends the permits that this endangers. The part counts as a source until it's tested dead. |
| `issue(equipment)` | Refreshes, and returns a `Permit`, or fails with a path that's still open. |
| `close(permit)` | Ends a permit, active or suspended. |
| `is_active(permit)` | Says whether work may go on, as of the latest reading. |
| `entry(permit)` | Gives an open permit's number, equipment, points and any reason for its suspension. |
| `missing_links()` | Lists the links that count but are in no controller's latest report. It reads no controller. |
| `confirm_link_gone(from, to)` | Refreshes, and stops counting a missing link, until it's reported again. Its ends can be in either order. |
| `locks()`, `live_parts()` | List every lock, by point and then tag, and every part with a standing live test, by name. They include parts that are no longer reported. |
| `open_permits()`, `is_verified(point)`, `lock_tags(point)` | Show what's recorded. |

A call that's refused fails with a `Refusal`, which prints as a sentence.

- **A tracker doesn't poll by itself.** Call `refresh` as often as your plant needs, and then look at the open permits. Do that even if it failed, since it still acts on the controllers that answered.
- **It knows only what it reads.** If a point is energized for a moment between two reads, have your provider report it as energized in the second. If that read ends with no report, keep it for the next.
- **A link counts until staff confirm that it's gone,** since a controller that restarts may leave out a supply that's still there. If nobody now describes the part at its end, that part counts as a source. But nobody can know of a link that was never reported, or was always misspelled, so equipment can get a permit with such a supply unlocked.
- **Allow 5 seconds for each controller.** They're read in turn, so if your own deadline is shorter, one that hangs keeps those after it from being read. They're all named as silent.
- **It's in memory, and belongs to one task.** Nothing survives a restart, so a new tracker knows none of an earlier one's missing links.
- **A refresh goes through every report,** and searches inside the locks of the active permits. Those behind the same locks share one search, unless energy has got in and each needs a path of its own. That takes about 0.1 s for 200,000 parts. While any permit is suspended, releasing a lock on a verified point makes one search too, which can take nearly as long.

## Testing your tool
In a .tests file, `with lockout` provides scripted controllers for a small pump station, which lockout.fakes draws. For a plant of your own, write `with Controllers = lockout.ScriptedControllers([("name", report)])`.

```stet
test "a re-energized feeder stops the work" with lockout {
  var tracker = Tracker(["power", "water"])
  permit = lock_out_pump(edit tracker)
  Controllers.apply(:energize("feeder"))
  tracker.refresh()
  expect not tracker.is_active(permit)
}
```

The other changes are `:de_energize`, `:add_link`, `:set_report`, `:go_offline` and `:come_online`. `Controllers.apply_after(10m, change)` makes one later, while your tool is running. Like a real provider, they show a part that became energized in the next report, even if it has been de-energized since.

## What's proved
- A permit is issued exactly when every controller has just answered, the equipment is in their reports, and every path to it from a source crosses a verified point.
- The graph has exactly the parts in the latest reports, and its sources are exactly those that NOTES.md lists. A report that's cut short only adds to that controller's last one.
- A link that any report has shown counts until staff confirm that it's gone, and no other link does. `missing_links` has just those that count and are in no latest report, once each, and it reads no controller.
- A link is confirmed gone exactly when every controller has just answered, it counts, and none reports it. Beyond what its reading does, that removes the one link and changes nothing else.
- The check for cut paths ends on every graph, and says "cut" exactly when no path is open. A path that it names is a real one, and is open.
- A permit relies on just the verified points that can be reached from its equipment, when it's issued, without passing another.
- A permit stays open until it is itself closed. Its equipment and points never change, and one that's suspended or closed never becomes active again.
- Every point that an open permit relies on has a lock, and a release is refused exactly when that lock isn't there or an open permit holds its point. A permit holds its own points and, once it's suspended, each verified point that can be reached from its equipment without passing another. Only `apply_lock` and `release_lock` change the locks, and only the one that's named.
- No release opens a path to the equipment of an open permit, active or suspended. Each path from a source that crossed a verified point still crosses one.
- Only a dead test verifies a point, and it does so exactly when every controller has just answered, and the point is locked, still reported as a point, and not reported as energized.
- A live test is taken on just the parts that are reported as points or as equipment, and stands until a dead test on that part is accepted. On equipment, that's exactly when every controller has just answered and none reports it as energized. Until then, the equipment has no active permit and gets none.
- A point that's reported as energized, or tested live, loses its verification, and every permit that relies on it is suspended.
- While a permit is active, its own points are verified, and cut every path in the plant as it was last read, along missing links too. It's suspended only when that's no longer so, or its equipment is no longer reported. The reason that it gives was true then, and never changes.
- A permit means nothing to a tracker with another id, and each id is made from 16 random bytes.
- `entry`, `is_active`, `open_permits` and `lock_tags` show what's recorded.

The compiler rejects a user's code that makes or opens a `Permit`, or copies a `Tracker`. It also checks that this package gives out permits only by `issue` and `open_permits`. test/misuse.sh tries each misuse from a separate project, and fails if a new public function returns a permit or a tracker.

**Where the proofs stop**
- They take the controllers' reports and the staff's records as true, and know nothing of what happens between two readings.
- They're about calls that return. A provider that panics ends the task, and the tracker's records go with it. One that never finishes holds up the call.
- Two trackers are only very unlikely to draw the same id. If your program provides a `Random` that repeats itself, they can, and then each takes the other's permits for its own.
- One check is left for run time, which is that a permit's number doesn't overflow 64 bits.

**Only tested**
- which reason a refusal gives and what it names, which of several true reasons a suspension gives, and how each is worded
- that a controller has 5 seconds to answer, and that a refresh and a release stay quick with many permits
- the order of the missing links
- the scripted controllers

The tests also compare the check with an enumeration of paths, on every graph of four parts and on generated ones of seven. They compare a whole tracker with a plain model on plants of up to nine parts, where controllers go silent or disagree, and parts and links come, go and change. NOTES.md has an open question, and the finer rules.
