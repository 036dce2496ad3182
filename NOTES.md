# Notes

## Open questions for the owner
- **Is one race for each database enough?** The spec speaks of one marathon day, so a rehearsal or next year's race takes a new database. There is also just one kind of case.
- **What is "in time"?** Here it means unloaded before the station is projected to run dry. A station that no van can reach by then still has runners to serve, so the plan lists late moves apart, and the chief has to accept that one is late to order it.
- **When has "the crowd passed"?** Here, once half of the runners have been counted at or beyond the station.
- **Does "across a road" include crossing it?** Here it does. A closure stops vans on that road, and on each road that was entered as crossing it. Roads that only end at the same place don't block each other, or no van could reach a station on the closed course.

## Rules that must always hold
1. A station never gives away stock that its own remaining runners are projected to need.
2. No van is routed across a road while it is closed.
3. Cases at stations, on vans, opened and written off always add up to the cases delivered.
4. A move that is offered as in time arrives before its station is projected to run dry.
5. No van is given two jobs at once, or more than it can carry.
6. Only the chief, or the person whose job it is, reports for a station, a marker or a van.
