# Reviews

## 2027-01-08, of commit 0798f9e

Read the spec, the code and the claims. Ran the server on Postgres with empty tables, restocks, corrections, repeated reports, counts that disagree, closures that end in the year 9999, odd text and ids, and callers at once, at an ordinary size and at the quotas. The cases always added up, and nothing was found against the rules on roads, vans or callers.

Each example has 10,000 runners, 40 cases planned for each 1,000, and a marker at the station.

### Bugs
These have all been fixed.
1. **Runners who pass an empty table are taken for a lack of thirst.** The station's shortage is hidden, and its next cases are called spare. NOTES.md says that its use is never taken to be lower than when it ran dry.
   - Its delivery never comes, and it reports 0 opened after 5,000 runners. It's 200 short, but the forecast said 0. Once 200 were delivered, the plan offered to take 100 away.
   - It has 200 cases and uses 50 for each 1,000 runners. After 8,000 runners it gets 100 more, and needs them all. The forecast called about 50 spare when its last 10 cases had been written off, when it only reported some time after it ran dry, when the time of that report had been corrected, and when the new cases came before the report.
2. **A dry station hides the heat from those after it.** Km 5 opens all its 240 cases for 3,000 runners, so km 30, which has 600, is 200 short. Km 5 reports the same 240 after 10,000 runners. Its own use stayed at 80, and so km 30 is still 200 short, but the forecast said that it had 200 to spare.
3. **A shortage that a van has just filled is offered again.** Km 30 reports that it's dry after 4,000 runners, having opened 200. After 8,000, a van unloads the 100 that the rest need. Nothing is short now, but the plan offered another 100, and after that another, which other stations then can't have.
4. **A move is in time after the last runner has gone by.** Km 30 is dry, and a move to it is shown as late. Its marker then counts the last runner, ahead of the slow pace. By rule 4 no move can now be in time, but that one turned to `is_in_time`, and a new order was accepted without `may_be_late`.

### For the owner to decide
Each of these was tried, and could hurt on race day. The owner has since decided them all: 2 and 4 got the rules in README.md, and NOTES.md lists what stays as it was.
1. **Should a station keep a margin?** If the first 5,000 runners use 20 cases for each 1,000, a station with 300 left may give away 200. If the rest then use the planned 40, it's 100 short.
2. **Should an unlikely count be refused?** 3,000 runners entered at km 40 by mistake, 29 minutes after the gun, made all 400 cases at km 20 spare. A last count of 5,000 at km 30, while km 20 had counted 8,000, made all of km 20's stock spare. Deleting the count mends it, but nothing warns of it. Checks against the fast pace and the other markers would also refuse some true counts.
3. **Should a report have to say when it was taken?** One without `at` is dated when it arrives. The same 160 cases, sent again 30 minutes later with no `Idempotency-Key`, took the spare cases from 0 to 200.
4. **Should a driver say where they unloaded?** The cases are booked wherever the move now leads. If the chief redirects a van and its driver doesn't ask again, the wrong station gets them on the books, and may give away its own. A redirect is also accepted when no road leads there.
5. **Should a van go full while another station is short?** With one van, 200 leftovers and two stations that each lack 100, the first gets all 200, and the second is told `no_leftovers`. Holding leftovers back for a second trip left runners without 2% more cases over 600 rehearsals, so neither way always wins.
6. **Should the forecast warn of a silent marker?** With 2,500 counted half an hour ago, a report of 400 opened is taken as 160 for each 1,000. That made the next station 1,200 short, though the true use may be 40.
7. **Are the quotas meant to be used all at once?** With 100,000 counts, 1 of 8 orders sent together got 503, and so did 8 of 20. All 8 now get through, but 3 of 20 still reach the 30 s limit. Nothing was saved wrongly. With 420 counts, 12 orders together take under a second.
