# Reviews

## 2027-01-07, of commit 99181ca
I used the package from a separate project, and through built programs with the store on disk. I tried odd names and tags, repeated links and controllers, every one-byte change and cut of a record, failed saves, deadlines, more ways to forge a permit or copy a tracker, and plants of 200,000 parts. I also started 240 processes on one record, four at a time, with half reaching it through a link and some killed partway. None of their 4,850 accepted locks was lost.

### Bugs
**1. A start doesn't finish while an older tracker keeps saving.**
- *Input:* One controller reports 100,000 pumps, each behind a breaker on one grid. One pump is switched on or off between reads, so each refresh saves. A process starts a `StoredTracker` on a `DiskStore`, and calls `refresh` in a loop. Three seconds later, a second process starts one on the same file.
- *Right answer:* The second takes the store over in about a second, and the first then fails as `taken_over`. NOTES.md says "Starting takes the store over", and README.md said that it does so "even while other trackers are saving". With no older tracker, this start takes 0.2 s.
- *What it did:* The start neither returned nor failed until the older process stopped by itself, 177 s later. That one made 2,259 refreshes, and was never taken over. The same happened with 50 ms between refreshes, with 20,000 parts and no pause, and with `apply_lock` in the loop. It took over in 1.1 s or less with 100 ms or more between refreshes, or with 2,000 parts.

**2. `lock_tags` isn't sorted** (minor).
- *Input:* On the pump station, lock feeder with "cy", "ana" and "Ben", and call `lock_tags("feeder")`.
- *Right answer:* `["Ben", "ana", "cy"]`, as `locks()` has them. NOTES.md says of names and tags that "Lists of them are sorted by their bytes".
- *What it did:* It gave `["cy", "ana", "Ben"]`. The controllers that `no_answer` names aren't sorted either, so it may be that sentence that's wrong.

### For the owner to decide
README.md or NOTES.md allows each of these, but it could hurt a user. They're on the pump station, unless they name another plant.

1. **A live test is refused on a part that has dropped out of the reports, and is then forgotten.** Verify feeder and inlet, and refresh while "water" leaves out the pump. `record_live("pump")` is refused with "pump isn't reported as an isolation point". Once the pump is reported again, it gets a permit with no dead test.
2. **One empty report frees the lock that protects a suspended permit's crew.** Verify main, feeder and inlet, get a permit, and find feeder live. Main's lock is rightly held. Let "power" give one empty report, and then its usual one. Main is no longer verified, so its lock can be released, with the permit open and feeder still live.
3. **An older tracker can accept a live test and lose it, with no refusal.** Verify feeder and inlet, find the pump live, and start a newer tracker. Through that, test the pump dead and get a permit. `record_live("pump")` on the older one succeeds, since it has nothing new to save. After a restart the permit is active and there's no live test, despite rule 10. Likewise, an older tracker's `refresh` succeeds and `is_active` is true after the newer one has closed that permit and released a lock.
4. **A handover is refused if an open permit holds a spare lock,** which is NOTES.md's open question. Verify feeder and inlet, get a permit, and lock feeder with "ben" too. The handover from ana to ben fails as `lock_in_use`, where the ticket has the spare taken off. Ben can't take his own lock off either. So an incoming worker who locks on first can't be handed to until the permit is closed.
5. **A deadline and one hung controller keep suspensions from being saved, though the store is well.** With a permit active, energize feeder for a moment, let "water" hang, and give each `refresh` 3 s. Each fails as `not_saved`, and none names the silent controller. The permit is suspended, but after a restart it's active.
6. **A live test is slow when many permits share a large unit.** With 200,000 parts in a tree behind one breaker, a refresh takes 0.1 s. `record_live` on one of those parts took 4 s with 100 permits there, and 48 s with 1,000. Nobody can see a suspension until it returns.
7. **A change that failed as `not_saved` can appear after a restart.** With `:save_but_report_failure`, a refused handover showed the incoming tag after a restart, despite rule 13. After a refused release, the lock was gone.
8. **A controller that's empty at the very first start hides its supply.** If "power" gives only empty reports, the pump gets a permit with just inlet locked. And if the record has been removed, a start succeeds with no locks, permits or live tests, and gives no warning.

These also happen as NOTES.md says, and the owner has already settled them. A vent in a line cuts it. A permit stays active if the one report of a moment's energy is lost, or is read by a start that can't save. And one can be issued although a point was energized while later controllers were being read.

### What's called proved
In a scratch copy I made four slips, and all 246 claims were still proved. The committed program has none of them. README.md now says that these aren't proved.

| Slip | Do the tests catch it? |
|-|-|
| An older tracker saves over a newer one's record | Yes |
| A start takes a damaged record for no record | Yes |
| A `StoredTracker`'s `refresh` succeeds while a controller is silent | Yes |
| A start ignores the answer of a known controller that has moved in the list, and so leaves a permit active on a re-energized point | **No** |
