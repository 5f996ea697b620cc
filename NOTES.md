# Notes

## Open questions about the spec
None.

## Rules that must always hold
1. Nobody gets a permit unless every path from every energy source to the equipment crosses a point that's locked and tested dead.
2. No lock comes off while an open permit relies on it, even a suspended permit. A permit stays open until it is itself closed.
3. When a point is reported re-energized, it loses its verification, and every permit that relied on it is suspended.
4. No permit stays active once energy is known to have a way round its locks, and a suspended permit never becomes active again.
5. The check for cut paths agrees with a plain enumeration of the paths, on every graph.
6. Nobody can forge a permit, or use one tracker's permit with another, unless they share a record.
7. A link that was ever reported counts until staff confirm that it's gone.
8. Equipment that was found live has no active permit, and gets none until it's tested dead.
9. No lock comes off a point that can be reached from an open, suspended permit's equipment without passing a verified point.
10. Whatever a call has done survives a restart, unless that call failed as not saved or taken over. With unchanged controllers and reports, a restart changes no answer that a refresh wouldn't.
11. With a store, no release or permit succeeds unsaved, and no failure to save keeps a permit from being suspended.
12. All of these hold of a tracker that started from a record too. Across a restart, rules 3, 4, 7, 8 and 16 hold only of what was saved.
13. A handover happens whole or not at all. If it's refused, for whatever reason, no lock changes.
14. A handover changes no verification, live test or permit, and no third worker's lock. The same points are locked afterward as before.
15. A live test on a linked part is never refused because the reports have left that part out.
16. A part that any report has shown as a source counts as one until a later dead test on it is accepted.
17. A start always ends, if its store and controllers answer, and loses nothing that an older tracker saved.

## Other rules
- Links carry energy both ways, so an outlet valve needs a lock too, if there's a source beyond it.
- A vent cuts a path, like a breaker or a valve. So a controller should report a bleed, which doesn't block its line, as a branch off the line and not as a step along it.
- Besides the parts that rule 16 covers, these count as sources: any part that a latest report shows as energized, a part whose latest test was live, a name that's linked but that no controller describes, and one that's described both as a point and as equipment.
- A link or a source counts even if the only report that showed it was cut short. Otherwise parts are known only from the latest reports, so one that was only reported as energized isn't remembered.
- A source that's no longer reported as one isn't listed as live. Its dead test is like any other, so it has to be reported as equipment, or as a point and locked.
- Missing links are listed in the order, and the way round, that they were first reported. A silent controller's last report is still its latest, so its links aren't missing.
- Confirming that a link is gone changes no permit's points and revives no permit. Its reading comes first, so the link can still suspend a permit then.
- If controllers disagree on whether a part is energized, it is.
- A live test needs no lock. It stands until the part is tested dead, even if its locks come off first, or it's reported as something else.
- A dead test on equipment verifies nothing, so equipment never cuts a path, and it can't be locked. A part that's described both as a point and as equipment is tested as equipment, and is still a source afterward.
- A test on a name that's reported neither as a point nor as equipment is refused as `not_a_point`. But a live test is taken on a name that no latest report describes, if a link that counts ends at it. That one can't be cleared until the part is reported as a point or as equipment.
- A point loses its verification when its last lock comes off, or when it's no longer reported as a point. It keeps its locks when it loses its verification.
- A permit relies on the nearest verified point in each direction from its equipment, when it's issued. While it's active it holds only those, so of two verified points in a row, the farther can be released.
- A suspended permit also holds every locked point, verified or not, that can be reached from its equipment without passing a verified point, even by way of a source or a missing link, and even if it's no longer reported as a point. That goes by what's known at the time of the release, which reads no controller. The points that the permit lists don't change.
- A suspended permit's equipment doesn't shield its own crew, if it's later reported as a point and verified. The permit holds that point, and the locks beyond it as far as the nearest verified points.
- A permit holds every lock on a point that it holds, whoever applied it, and even if no source lies beyond the point. A refused release names every permit that holds the point, oldest first.
- A handover gives the incoming tag to every lock with the outgoing tag, even on a part that's no longer reported or a point that a permit holds. Where the incoming tag already has a lock, the outgoing one is spare, and is taken off instead.
- A handover is refused if the tags are the same, otherwise if the outgoing tag has no locks, and otherwise if a permit holds a point with a spare lock. That names the first such point by name, and every permit that holds it, as a release would.
- A permit is suspended when a new link or source gets round its own points, even if another verified point cuts that path. It's also suspended if its equipment is no longer reported.
- A suspension is final. The planner asks for a new permit, and closes the old one.
- Permits are for equipment only, and one piece can have several. Equipment that no source is linked to gets a permit with no locks.
- Controllers are read one after another, and each has 5 seconds to answer. While any is silent, a tracker can't start unless its record knows that controller, and dead tests and confirmations that a link is gone are refused, as permits are. Locks, handovers, live tests and closing permits still work.
- A reading has no age limit, so with ten slow controllers the first report can be 45 seconds old when a permit is issued.
- A silent controller suspends nothing, and its last report stands. So if a point is energized and dead again while its controller is silent, or the one reply that said so is lost, the point stays verified and its permits active.
- A controller whose report is cut short by a deadline or a cancel counts as silent. What it did say is added to its last report until a whole one arrives, so it can still suspend a permit.
- Names and tags are compared exactly, so "Pump" and "pump" are different parts. `locks`, `live_parts` and the points that a handover returns are sorted by their bytes, so capitals come first. `lock_tags` isn't sorted: it gives the tags in the order that they were applied, except that the last takes the place of one that comes off. Silent controllers are named in the order that the tracker was given them.
- A call that changes the record saves it before it returns, even if the call is then refused. If nothing is unsaved, nothing is written.
- If a save fails, the call fails as not saved, whatever other reason it had. A lock, release, handover, dead test, confirmation, new permit or closing then has no effect. A live test and a reading take effect even so, with their suspensions.
- After a failed save, each call that can change the record saves again, until one succeeds. That includes a call that's refused.
- A running tracker doesn't save over a record that has been damaged or removed, since it can't tell whether it was taken over first. Its saves fail as not saved until the record is put back.
- A suspension that couldn't be saved can be gone after a restart. So can what's read by a start that's refused, and what an older tracker learns once it's taken over.
- A restart suspends nothing by itself. Its reading acts as a refresh's would, permits from before still work, and numbering goes on.
- At a restart, a silent controller's last report stands. One that the record doesn't know has to answer, and a start that's refused for that names only those. New ones are read first, so that such a start doesn't use up a known one's report of a moment's energy. One that's left out is forgotten as if it gave an empty report, so its links and sources still count.
- A start is refused if the store can't load, if the record is damaged, or if the store can't save. The first two read no controller. One that's refused before saving leaves the store untouched.
- Starting takes the store over. An older tracker never saves again, and its calls fail as taken over where they'd fail as not saved. It only finds out from a store that answers, so until then it may still give not saved.
- If an older tracker saves while a new one is starting, the new one carries on from that save, and applies its own reading on top. If that happens on each of five tries, the start is refused as not saved, and the older tracker carries on.
