# Notes

## Open questions about the spec
None.

## Rules that must always hold
1. Nobody gets a permit unless every path from every energy source to the equipment crosses a point that's locked and tested dead.
2. No lock comes off a point that an open permit holds, and a permit stays open until it is itself closed. It holds the points that it relies on. Once it's suspended, it also holds every locked point that can be reached from its equipment without passing a verified point.
3. When a point is reported re-energized, it loses its verification, and every permit that relied on it is suspended.
4. No permit stays active once energy is known to have a way round its locks, and a suspended permit never becomes active again.
5. The check for cut paths agrees with a plain enumeration of the paths, on every graph.
6. Nobody can forge a permit, or use one tracker's permit with another, unless they share a record.
7. A link that was ever reported counts until staff confirm that it's gone. A part that any report has shown as a source counts as one until a later dead test on it is accepted.
8. Equipment that was found live has no active permit, and gets none until it's tested dead. A live test on a linked part is never refused because the reports have left that part out.
9. A handover happens whole or not at all, so if it's refused, for whatever reason, no lock changes. It changes no verification, live test or permit, and no third worker's lock. The same points are locked afterward as before.
10. Whatever a call has done survives a restart, unless that call failed as not saved or taken over. With unchanged controllers and reports, a restart changes no answer that a refresh wouldn't.
11. With a store, no release or permit succeeds unsaved, and no failure to save keeps a permit from being suspended.
12. A start always ends, if its store and controllers answer, and loses nothing that an older tracker saved.
13. All of these hold of a tracker that started from a record too. Across a restart, rules 3, 4, 7 and 8 hold only of what was saved.

## Other rules
These are the ones that neither SPEC.md nor README.md gives.

### The plant
- Links carry energy both ways, so an outlet valve needs a lock too, if there's a source beyond it.
- A vent cuts a path, like a breaker or a valve. So a controller should report a bleed, which doesn't block its line, as a branch off the line and not as a step along it.
- Besides the parts that rule 7 covers, these count as sources: any part that a latest report shows as energized, a part whose latest test was live, a name that's linked but that no controller describes, and one that's described both as a point and as equipment. If controllers disagree on whether a part is energized, it is.

### Readings
- A silent controller suspends nothing, and its last report is still its latest, so its links aren't missing. If a point is energized and dead again while its controller is silent, or the one reply that said so is lost, the point stays verified and its permits active.
- A controller whose report is cut short by a deadline or a cancel counts as silent. What it did say is added to its last report until a whole one arrives, so it can still suspend a permit, and its links and sources go on counting.
- A reading has no age limit, so with ten slow controllers the first report can be 45 seconds old when a permit is issued.
- A call's reading comes first, so a link can still suspend a permit in the call that confirms it's gone.

### Tests
- A live test needs no lock. It stands even if the part's locks come off, or it's reported as something else.
- A dead test is refused as `not_a_point` unless the part is reported as a point or as equipment, and so is a live test that isn't taken. So a live test or a past source can't be cleared while its part is left out of the reports, or is reported only as a source.
- Equipment can't be locked, and never cuts a path. A part that's described both as a point and as equipment is tested as equipment, and is still a source afterward.
- A point also loses its verification when its last lock comes off, or when it's no longer reported as a point. It keeps its locks when it loses its verification.

### Permits and the locks that they hold
- One piece of equipment can have several permits. If no source is linked to it, it gets a permit with no locks.
- A permit is suspended when a new link or source gets round its own points, even if another verified point cuts that path. The planner then asks for a new permit, and closes the old one.
- A permit holds every lock on a point that it holds, whoever applied it, and even if no source lies beyond the point. Of two verified points in a row, an active permit holds only the one that it relies on.
- What a suspended permit holds goes by what's known at the time, with no new reading. It reaches past sources and along missing links, and takes in a locked part that's no longer reported as a point. If its equipment is later verified as a point, it holds that and still reaches beyond it.
- A refused release names every permit that holds the point, oldest first. A refused handover does the same for the first point, by name, with a spare lock that's held. A lock that isn't spare is handed over even if a permit holds it.

### Names and order
- Names and tags are compared exactly, so "Pump" and "pump" are different parts.
- `locks`, `live_parts` and the points that a handover returns are sorted by their bytes, so capitals come first. No other list is sorted by name.
- `lock_tags` gives a point's tags in the order that they were put on, except that the last takes the place of one that comes off.
- Silent controllers are named in the order that the tracker was given them. Missing links are listed in the order, and the way round, that they were first reported.

### Saving and starting
- A call that changes the record saves it even if the call is then refused, and a failure to save takes the place of that refusal. After a failed save, even a call that's refused saves again.
- A start reads the controllers that its record doesn't know first, so that if one is silent, it doesn't use up a known one's report of a moment's energy. Its refusal names only those new ones.
- A controller that's left out of a start is forgotten as if it gave an empty report, so its links and sources still count.
- A start reads no controller if the store can't load or the record is damaged. One that's refused before saving leaves the store untouched.
- If an older tracker saves while a new one is starting, the new one carries on from that save, and applies its own reading on top.
- An older tracker only finds out that it's taken over from a store that answers, so until then it may still fail as not saved.
