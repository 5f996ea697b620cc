# Reviews

## 2027-01-07, of commit 99181ca
I used the package from a separate project, and through built programs with the store on disk. I tried odd names and tags, repeated links and controllers, every one-byte change and cut of a record, failed saves, deadlines, more ways to forge a permit or copy a tracker, and plants of 200,000 parts. I also started 240 processes on one record, four at a time, with half reaching it through a link and some killed partway. None of their 4,850 accepted locks was lost.

### Bugs
**1. A start doesn't finish while an older tracker keeps saving.**
- *Input:* One controller reports 100,000 pumps, each behind a breaker on one grid. One pump is switched on or off between reads, so each refresh saves. A process starts a `StoredTracker` on a `DiskStore`, and calls `refresh` in a loop. Three seconds later, a second process starts one on the same file.
- *Right answer:* The second takes the store over in about a second, and the first then fails as `taken_over`. NOTES.md says "Starting takes the store over", and README.md said that it does so "even while other trackers are saving". With no older tracker, this start takes 0.2 s.
- *What it did:* The start neither returned nor failed until the older process stopped by itself, 177 s later. That one made 2,259 refreshes, and was never taken over. The same happened with 50 ms between refreshes, with 20,000 parts and no pause, and with `apply_lock` in the loop. It took over in 1.1 s or less with 100 ms or more between refreshes, or with 2,000 parts.

**2. `lock_tags` isn't sorted** (minor).
- *Input:* On the pump station, lock feeder with "cy", "ana" and "Ben", and call `lock_tags("feeder")`.
- *Right answer:* `["Ben", "ana", "cy"]`, as `locks()` has them. NOTES.md says of names and tags that "Lists of them are sorted by their bytes".
- *What it did:* It gave `["cy", "ana", "Ben"]`. The controllers that `no_answer` names aren't sorted either, so it may be that sentence that's wrong.

### For the owner to decide
README.md or NOTES.md allows each of these, but it could hurt a user. They're on the pump station, unless they name another plant.

1. **A live test is refused on a part that has dropped out of the reports, and is then forgotten.** Verify feeder and inlet, and refresh while "water" leaves out the pump. `record_live("pump")` is refused with "pump isn't reported as an isolation point". Once the pump is reported again, it gets a permit with no dead test.
2. **One empty report frees the lock that protects a suspended permit's crew.** Verify main, feeder and inlet, get a permit, and find feeder live. Main's lock is rightly held. Let "power" give one empty report, and then its usual one. Main is no longer verified, so its lock can be released, with the permit open and feeder still live.
3. **An older tracker can accept a live test and lose it, with no refusal.** Verify feeder and inlet, find the pump live, and start a newer tracker. Through that, test the pump dead and get a permit. `record_live("pump")` on the older one succeeds, since it has nothing new to save. After a restart the permit is active and there's no live test, despite rule 10. Likewise, an older tracker's `refresh` succeeds and `is_active` is true after the newer one has closed that permit and released a lock.
4. **A handover is refused if an open permit holds a spare lock,** which is NOTES.md's open question. Verify feeder and inlet, get a permit, and lock feeder with "ben" too. The handover from ana to ben fails as `lock_in_use`, where the ticket has the spare taken off. Ben can't take his own lock off either. So an incoming worker who locks on first can't be handed to until the permit is closed.
5. **A deadline and one hung controller keep suspensions from being saved, though the store is well.** With a permit active, energize feeder for a moment, let "water" hang, and give each `refresh` 3 s. Each fails as `not_saved`, and none names the silent controller. The permit is suspended, but after a restart it's active.
6. **A live test is slow when many permits share a large unit.** With 200,000 parts in a tree behind one breaker, a refresh takes 0.1 s. `record_live` on one of those parts took 4 s with 100 permits there, and 48 s with 1,000. Nobody can see a suspension until it returns.
7. **A change that failed as `not_saved` can appear after a restart.** With `:save_but_report_failure`, a refused handover showed the incoming tag after a restart, despite rule 13. After a refused release, the lock was gone.
8. **A controller that's empty at the very first start hides its supply.** If "power" gives only empty reports, the pump gets a permit with just inlet locked. And if the record has been removed, a start succeeds with no locks, permits or live tests, and gives no warning.

These also happen as NOTES.md says, and the owner has already settled them. A vent in a line cuts it. A permit stays active if the one report of a moment's energy is lost, or is read by a start that can't save. And one can be issued although a point was energized while later controllers were being read.

### What's called proved
In a scratch copy I made four slips, and all 246 claims were still proved. The committed program has none of them. README.md now says that these aren't proved.

| Slip | Do the tests catch it? |
|-|-|
| An older tracker saves over a newer one's record | Yes |
| A start takes a damaged record for no record | Yes |
| A `StoredTracker`'s `refresh` succeeds while a controller is silent | Yes |
| A start ignores the answer of a known controller that has moved in the list, and so leaves a permit active on a re-energized point | **No** |

## 2027-01-07, a second review, of commit d28a7d6
The code hasn't changed since the review above, so its bugs are still open. I looked where it didn't: shipping a user's program, restarts with a changed list of controllers, restored backups, and other shapes of plant.

These went as they should:
- A `StoredTracker` agreed with a model of my own on 530,000 calls, in its refusals, locks, tests, missing links and permits. Saves failed, and older trackers kept calling. The calls included 54,000 starts with controllers moved, added or left out, and 581 of those suspended a permit.
- Builds from before and after the handover read each other's records.
- On disk, I tried a write that fails, a folder in the record's place, a missing folder, and a report that takes 6 s. I also tried calls in a canceled task, the scripted controllers' edges, and more ways to get a permit or a tracker that the compiler should refuse.

### Bugs
**1. A program that uses the package can't be released.**
- *Input:* In a new project, follow README.md: `stet add DIR plant/lockout`, and `may use Clock, Random`. Copy demo/main.stet in as main.stet, change its import to `plant/lockout`, and run `stet release main.stet`. This was with stet 20270105-b000e3838.
- *Right answer:* It's released, as the same demo is inside this project. SPEC.md asks for "a package that other programs import", and `stet release` is how they're shipped.
- *What it did:* It wrote no program, and said `release: FAILED: 2 claims aren't proved (deps/plant.lockout/src/cuts.stet:105, deps/plant.lockout/src/cuts.stet:126)`. The user's `stet prove` fails too. An empty `STET_CACHE`, `--thorough` and running `stet prove deps` first made no difference. README.md's example of a `StoredTracker` fails as well, at lockout.stet:79 and src/cuts.stet:126.

It depends on what the program calls, as these programs of two calls show:

| A program that starts | and then calls | `stet release` |
|-|-|-|
| a `Tracker` | `locks`, `apply_lock` or `issue` | passes |
| a `Tracker` | `release_lock` | fails at lockout.stet:63 |
| a `Tracker` | `record_live` | fails at src/cuts.stet:126 |
| a `StoredTracker` | `refresh` | fails at lockout.stet:79 |

The user's `stet add`, `stet build`, `stet test` and `stet prove deps` pass, and so do this project's own `stet prove --thorough` and `stet release`. So neither the gate nor slow/add.sh sees it. I saw no sign that a claim is false.

**2. A refresh is 60 times slower when each job in a unit locks its own branch.**
- *Input:* A `Tracker` has grid - main - bus, with 200,000 fans on the bus and 100 branches of the form bus - valve N - vent N. Verify main and every vent. Then, for each N, verify valve N and get a permit for fan N. Refresh.
- *Right answer:* The refresh takes about 0.1 s, and the 100 jobs about 30 s, as they do if the vents are left unlocked. README.md gives 0.1 s for a plant of this size, and says that a refresh stays quick with many permits. It promises a shared search only behind the same locks, but no energy has got in here, and every permit is active and behind the one main.
- *What it did:* The refresh took 6.5 s, and the 100 jobs took 11 minutes. Each suspension waits for such a refresh. At the size of test/shutdown.stet, with 3,000 fans and 200 permits, a refresh took 61 ms in place of 1 ms, where that test allows 8 times as long.

### For the owner to decide
README.md or NOTES.md allows each of these, but it could hurt a user. They're on the pump station, unless they name another plant.

1. **One empty report hides a known source, if another controller calls it equipment.** "battery" reports ups as a source. "panel" reports it as equipment, with the links ups - switch - fan. A permit for fan is rightly refused. While "battery" gives an empty report, fan gets a permit with no locks, and no link is missing. The next full report suspends it. A restart that leaves "battery" out gives the permit too.
2. **Once a backup is restored, two trackers can save over each other with no refusal.** Verify feeder and inlet, back the record up, and restart. The record is then damaged, so put the backup in its place, and start a second tracker while the first still runs. Get a permit through the second. The first then releases feeder's lock, and the second still refreshes and calls the permit active. Each went on accepting locks, and after a restart the permit and the second one's new lock were gone. README.md says that a rollback isn't detected, but also that a damaged record is to be "put back".
3. **Restoring that backup stops the only tracker for good.** With no second tracker, the first one's next change fails as "a newer tracker has taken over the store", though there's none. It holds the only true register, and can never save it. After a restart, a permit from since the backup was gone, and its lock could be released.
4. **A start gives no sign that its controllers are silent.** With a permit active, energize feeder, take both controllers offline, and restart 30 days later. The start succeeds, and `is_active` is true. Only a later `refresh` names the silent controllers.
5. **Equipment that was energized for a moment needs no new test.** Verify feeder and inlet, and energize the pump for a moment. `issue` is refused, but the same call straight afterward succeeds, although energy got past the locks.
6. **A start with the wrong list of controllers stops all work, with no refusal.** `StoredTracker([])` on a record with an active permit succeeds. After a start with the right list, the permit is still suspended, and feeder has to be tested again.
7. **A frozen process can keep a new tracker from starting on disk.** I stopped a process with SIGSTOP while it was saving in a loop. In two tries of three, a new start on that `DiskStore` waited until I ended it, 12 s later. It logs what it's waiting for.
8. **Two cases are well past README.md's figures for 200,000 parts.** With those parts spread over 100,000 controllers, a restart took 8 to 12 s, and not 0.4 s. With 200 permits along a line of 100,000 parts, one live test grew the record from 9 MB to 118 MB, and the process reached 1.7 GB.
