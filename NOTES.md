# Notes

There are no open questions about the spec.

## Rules that must always hold
1. A station never gives away stock that its own remaining runners are projected to need.
2. No van is routed across a road while it is closed, or through a closed junction.
3. Cases at stations, at depots, on vans, opened and written off always add up to the cases delivered. They're booked where the driver says that they were unloaded.
4. A move to a station that is offered, accepted or shown as in time is unloaded before that station is projected to run dry, and no later than its last runner at the slow pace, even if it isn't short. None is in time once its runners have all likely passed.
5. No van is given two jobs at once, or is offered or given more than it can carry.
6. Only the chief, or the person whose job it is, reports for a station, a depot, a marker or a van.
7. A refused count or unloading changes nothing.
8. No plan or order sends a depot more than its room.
9. A plan's `moves`, `late_moves` and `unmet` are the same as if it offered no sweeps.
10. Extra cases never change which van a move goes to, or where it starts and ends.
11. A report that has been corrected leaves no trace in the forecast, unless an earlier release saved it.
12. Apart from filling up and extra cases, no plan sends a station more than it's short, less the moves that `under_way` shows as in time.

## Other rules
These are the ones that neither SPEC.md nor README.md gives.

### Counts
- A count can't be from before the start or from the future, be above the field, or make its marker's total fall, and a last count needs at least half of the field. The field can't be lowered below a count.
- After those refusals and the quota come two for an unlikely count, with both paces run from the gun. It's `too_soon` if it's over a tenth of the entered field, and from before the fast pace reaches its marker. A last count is `too_few_runners` if it's under nine tenths of the highest that's saved at any marker, whenever that was taken, and from before the slow pace reaches its marker.
- A count is low if a marker further on counted more runners, at any time before someone leaving the first marker at that count's time could have got there at the fast pace. It says nothing of when a runner can arrive, at either pace, and is otherwise used like any count.

### Runners
- A runner has certainly passed a station once they're counted at or beyond it, and "the crowd has passed" once half of them have. So a station with no marker at or after it is never planned as a source, or swept.
- The likely number past a station has each runner keep their average pace since the gun, from the marker before it. They pass a marker steadily between its counts.
- Before the first marker beyond the start line, runners are spread evenly, and no further on than the leaders could be at the fast pace. If a marker at 0 m has a count, only those who have likely crossed it are spread. They cross it, and pass a station there, as they pass any marker, even if no other has a count yet.

### Use
- A station's use is its cases opened, over the runners who had passed by the time of that report.
- Until it has served a quarter of the field, the rest of that sample is filled in at the expected use. That's the planned use or, if higher, the use at the nearest earlier station with a full sample (the heavier, if two share a spot).
- Runners who pass an empty table open nothing. So a station's use is never taken to be lower than by its last report before the table was empty, or than the expected use if it hadn't reported. A table was empty if, at that use, its cases would have run out before it was restocked, or before a report that left it with none.
- A station's first delivery is its first entry of more than 0 cases, even if that was taken back. It's taken to have been there from the start, unless the station has already reported. Any other cases come when they're entered, and a first delivery doesn't undo what an earlier van showed of an empty table.
- If write-offs or taken-back deliveries leave a station with none, and no cases have been entered since its last report, it's as if that report had left it none. "Since" goes by the sequence of entry, whatever the report's date. Taking back any part of such a write-off undoes it, if that's the station's very next entry. A load or a refused request isn't an entry, and nor is a delivery, an unloading or a write-off of 0 cases.
- A correction counts as an ordinary report, entered when the correction was, and the report before it as never made. An earlier report that's higher or later than it is ignored while it stands. A correction that's itself corrected or ignored no longer hides any.
- Leftovers go by the runners who had certainly passed by the last report, so a fresh report is what frees them. Shortages go by the likely number, less those who likely found the table empty before a restock.
- `runs_dry_at` is the soonest that a station's first unserved runner could arrive, at the fast pace. It may be in the past, and it errs early where counts are sparse.

### Plans
- A plan serves the station that would run dry first, with the largest load, by the quickest van. It's greedy, and gives each van one trip, so read it again as vans come free.
- It may supply any short station from any depot. A station's leftovers only go first if the deadline, the load, the time it's ready and the van's size are all the same. The load is compared before any filling up.
- A late load, or one under half of what the van could usefully carry, only gets a van that has no better trip. No move is offered that would arrive after the last runner, at the slow pace.
- If a new load would send a station more than it's short, the one that's ready last is cut to fit or dropped (the last chosen, if two tie). The plan goes on with the cases and any van that this frees.
- Once the loads are chosen, a van from a station with no runners to come is filled up with leftovers that no other move needs. A van from a depot isn't.
- Extra cases come after that, from what each source can still spare, so they never take from another move in the plan or under way. If they're scarce, each move takes what it can in the sequence that they were chosen.
- Whether a move is in time, its `deadline`, `unmet` and the sweeps all go by the larger loads.
- A sweep is from a station that the crowd has passed and that has no runners to come, with the vans and cases that the other moves leave. It's the least of the van's capacity, what the station can still spare and the depot's room after the sweeps before it. It's never under half of that capacity, and gets no extra.
- Sweeps are chosen one at a time: the largest, then the soonest ready, then by the lowest id of van, station and depot. One may go to any depot that a road leads to, even after the race.
- A station doesn't count on a van that's out of service or has no route.

### Orders and loads
- The chief may order a move that no plan offered, even backward, but never of cases that the source needs or has promised.
- The source's need is checked again at loading. If it can no longer fill every order, the first van to load is served first.
- Any redirect makes the unloading name its station, even one to where the move already led. An unknown station is refused first, then `wrong_state`, `station_needed` and `wrong_total`.
- When a van unloads, its losses are written off, and the move shows the station that got the cases as its destination.

### Depots
- All of a depot's cases that aren't promised to a van are spare, even before the gun. Those on their way to it don't count until they're unloaded.
- A move takes up a depot's room with what was ordered or, once loaded, what's on board, even if its van is out of service or its source has run low. A van's job takes up its capacity in the same way. Cases that a depot has promised take up room until they're loaded, and its room is never under 0.
- Only an order is refused for room: `no_room`, after `not_spare` and before `no_route`.

### Roads
- Directions start now, from the van's last known place. Loading and unloading update that place, and a driver may report it in between. Nothing is pushed to drivers, so they have to ask again to learn of a new closure.
- A van may wait at any place for a closure to end. Places are matched by their exact spelling.
- A place is a closed junction while roads with a closure of their own join it, in either direction, to two or more other places. A van may drive up to one and wait. Only a station's place lets it set out sooner, so a depot's doesn't unless a station shares it.
- A trip that wouldn't be ready before the year 10000 has no route. A `deadline` or `runs_dry_at` that's later than that is shown as the last moment of 9999.
