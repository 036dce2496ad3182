# Notes

## Rules that must always hold
1. A station never gives away stock that its own remaining runners are projected to need.
2. No van is routed across a road while it is closed, or through a closed junction.
3. Cases at stations, at depots, on vans, opened and written off always add up to the cases delivered. They're booked where the driver says that they were unloaded.
4. A move to a station that is offered, accepted or shown as in time arrives before that station is projected to run dry, and no later than its last runner.
5. No van is given two jobs at once, or is offered or given more than it can carry.
6. Only the chief, or the person whose job it is, reports for a station, a depot, a marker or a van.
7. A refused count or unloading changes nothing.
8. No plan or order sends a depot more than its room.
9. A plan's `moves`, `late_moves` and `unmet` are the same as if it offered no sweeps.
10. Extra cases never change which van a move goes to, or where it starts and ends.
11. With no `extra_cases`, or 0, no move gets any extra, and the plan is the one that the other rules give.
12. A report that has been corrected leaves no trace in the forecast, unless an earlier release saved it.
13. Apart from filling up and extra cases, no plan sends a station more than it's short.

## Other rules
Settled by the owner
- Each database holds one race, with one kind of case. A rehearsal or next year's race takes a new one.
- "In time" means unloaded before the station is projected to run dry, and no later than its last runner at the slow pace, even if it isn't short. No move is in time once its runners have all likely passed. The plan lists late moves apart, and the chief has to accept that one is late to order it.
- "The crowd has passed" once half of the runners have been counted at or beyond the station.
- A station's use per runner is taken as steady, with no margin.
- A report without `at` is dated when it arrives.
- A redirect isn't checked for a route.
- A van still goes full while another station is short.
- A silent marker gives no warning.
- The quotas needn't all be usable at once by many callers.
- Extra cases stop at what the source can spare, and may be 0.
- The other questions in REVIEWS.md need no change. README.md warns of those that can hurt.

Runners
- A runner has certainly passed a station once they're counted at or beyond it. So a station with no marker at or after it is never planned as a source, or swept.
- The likely number past a station has each runner keep their average pace since the gun, from the marker before it. Before the first marker beyond the start line they're spread evenly, and no further on than the leaders could be at the fast pace. They pass a marker steadily between its counts.
- If a marker at 0 m has a count, only those who have likely crossed it are spread. They cross it, and pass a station there, as they pass any marker, even if no other has a count yet.
- Dropouts are still expected until a marker's count says `is_last`. Such a count needs at least half of the field. Whoever it leaves out is then no longer expected at any station, even an earlier one, unless they're counted at that marker or further on.
- A count is low if a marker further on counted more runners, at any time before someone leaving the first marker at that count's time could have got there at the fast pace. It says nothing of when a runner can arrive, at either pace, and is otherwise used like any count.
- A count can't be from before the start or from the future, be above the field, or make its marker's total fall. The field can't be lowered below a count.
- Those refusals and the quota come before the two for an unlikely count, of which `too_soon` is first. The highest count is the highest that's saved, whenever it was taken.

Use per runner
- A station's use is its cases opened, over the runners who had passed by the time of that report.
- Until it has served a quarter of the field, the rest of that sample is filled in at the expected use. That's the planned use or, if higher, the use at the nearest earlier station with a full sample (the heavier, if two share a spot).
- Runners who pass an empty table open nothing. So a station's use is never taken to be lower than by its last report before the table was empty, or than the expected use if it hadn't reported.
- A table was empty if, at that use, its cases would have run out before it was restocked, or before a report that left it with none.
- A correction counts as an ordinary report, entered when the correction was, and the report before it as never made. An earlier report that's higher or later than it is ignored while it stands. A correction that's itself corrected or ignored no longer hides any.
- If write-offs or taken-back deliveries leave a station with none, and no cases have been entered since its last report, it's as if that report had left it none. "Since" goes by the sequence of entry, whatever the report's date. Taking back any part of such a write-off undoes it, if that's the station's very next entry.
- A station's first delivery is its first entry of more than 0 cases, even if that was taken back. A van's cases always come when their unloading is entered, and a first delivery that's entered later doesn't undo what that showed of an empty table.
- It keeps stock for everyone who hadn't certainly passed by its last report, so a fresh report is what frees leftovers. Shortages go by the likely number, less those who likely found the table empty before a restock.
- `runs_dry_at` is the soonest that its first unserved runner could arrive, at the fast pace. It may be in the past, and it errs early where counts are sparse.

Moves
- A plan serves the station that would run dry first, with the largest load, by the quickest van. It's greedy, and gives each van one trip, so read it again as vans come free.
- A late load, or one under half of what the van could usefully carry, only gets a van that has no better trip. No move is offered that would arrive after the last runner, at the slow pace.
- Before filling up and extra cases, a plan's moves to a station total no more than its shortage, less the moves that `under_way` shows as in time. As each is chosen, the one that's ready last is cut to fit or dropped (the last chosen, if two tie), and the plan goes on with the cases and any van that this frees.
- A van from a station with no runners to come is filled up with leftovers that no other move needs. A van from a depot takes only what's short, and any `extra_cases`.
- The chief may order a move that no plan offered, even backward, but never of cases that the source needs or has promised.
- The source's need is checked again at loading. If it can no longer fill every order, the first van to load is served first.
- Directions start now, from the van's last known place. Loading and unloading update that place, and a driver may report it in between. Nothing is pushed to drivers, so they have to ask again to learn of a new closure.
- A closure stops vans on that road, and on each road that was entered as crossing it.
- A closure may end after the year 9999 in UTC.
- A trip that wouldn't be ready before the year 10000 has no route. A `deadline` or `runs_dry_at` that's later than that is shown as the last moment of 9999.
- A van may wait at any place for a closure to end. Places are matched by their exact spelling.
- A station doesn't count on a van that's out of service or has no route.
- A van's capacity can't be lowered below its order, or below what's on board once it has loaded. The chief cancels the order first.
- Any redirect makes the unloading name its station, even one to where the move already led. An unknown station is refused first, then `wrong_state`, `station_needed` and `wrong_total`.
- A van's losses are written off when it unloads.

Extra cases
- They're added once all of the moves have been chosen and filled up, and only from what each source can still spare then. So they never take from another move, whether it's in the plan or under way.
- If a source can't spare the extra for all of its moves, each takes what it can in the sequence that they were chosen.
- Whether a move is in time, and its `deadline`, go by the larger loads, as its order will.

Depots
- All of a depot's cases that aren't promised to a van are spare, even before the gun. Those on their way to it don't count until they're unloaded.
- The plan may supply any short station from any depot. A station's leftovers only go first if the deadline, the load, the time it's ready and the van's size are all the same. The load is compared before any filling up.
- A depot's room is `fill_to`, less its cases on hand, less what every move under way is bringing it, and never under 0. A move brings what was ordered or, once loaded, what's on board, even if its van is out of service or its source has run low. Cases that are promised to a van take up room until they're loaded.
- Only an order is refused for room: `no_room`, after `not_spare` and before `no_route`.
- A move to a depot is in time whenever it has a `ready_at`.
- At a closed junction, a depot doesn't count as a station. A van may still set out from one that shares its place with a station.

Sweeps
- A sweep goes to a depot, from a station that the crowd has passed and that has no runners to come. It only uses the vans and cases that the plan's other moves leave, once those are filled up and have their extra cases.
- It's the least of the van's capacity, what the station can still spare and the depot's room after the sweeps before it, and never under half of that capacity.
- Sweeps are chosen one at a time: the largest, then the soonest ready, then by the lowest id of van, station and depot.
- A depot has no position on the course, so a sweep may go to any that a road leads to, however long that takes and even after the race.
