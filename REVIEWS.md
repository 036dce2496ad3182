# Reviews

## 2027-01-08, of commit 0798f9e

Read the spec, the code and the claims. Ran the server on Postgres with empty tables, restocks, corrections, repeated reports, counts that disagree, closures that end in the year 9999, odd text and ids, and callers at once, at an ordinary size and at the quotas. The cases always added up, and nothing was found against the rules on roads, vans or callers.

Each example has 10,000 runners, 40 cases planned for each 1,000, and a marker at the station.

### Bugs
These have all been fixed.
1. **Runners who pass an empty table are taken for a lack of thirst.** The station's shortage is hidden, and its next cases are called spare. NOTES.md says that its use is never taken to be lower than when it ran dry.
   - Its delivery never comes, and it reports 0 opened after 5,000 runners. It's 200 short, but the forecast said 0. Once 200 were delivered, the plan offered to take 100 away.
   - It has 200 cases and uses 50 for each 1,000 runners. After 8,000 runners it gets 100 more, and needs them all. The forecast called about 50 spare when its last 10 cases had been written off, when it only reported some time after it ran dry, when the time of that report had been corrected, and when the new cases came before the report.
2. **A dry station hides the heat from those after it.** Km 5 opens all its 240 cases for 3,000 runners, so km 30, which has 600, is 200 short. Km 5 reports the same 240 after 10,000 runners. Its own use stayed at 80, and so km 30 is still 200 short, but the forecast said that it had 200 to spare.
3. **A shortage that a van has just filled is offered again.** Km 30 reports that it's dry after 4,000 runners, having opened 200. After 8,000, a van unloads the 100 that the rest need. Nothing is short now, but the plan offered another 100, and after that another, which other stations then can't have.
4. **A move is in time after the last runner has gone by.** Km 30 is dry, and a move to it is shown as late. Its marker then counts the last runner, ahead of the slow pace. By rule 4 no move can now be in time, but that one turned to `is_in_time`, and a new order was accepted without `may_be_late`.

### For the owner to decide
Each of these was tried, and could hurt on race day. The owner has since decided them all: 2 and 4 got the rules in README.md, and NOTES.md lists what stays as it was.
1. **Should a station keep a margin?** If the first 5,000 runners use 20 cases for each 1,000, a station with 300 left may give away 200. If the rest then use the planned 40, it's 100 short.
2. **Should an unlikely count be refused?** 3,000 runners entered at km 40 by mistake, 29 minutes after the gun, made all 400 cases at km 20 spare. A last count of 5,000 at km 30, while km 20 had counted 8,000, made all of km 20's stock spare. Deleting the count mends it, but nothing warns of it. Checks against the fast pace and the other markers would also refuse some true counts.
3. **Should a report have to say when it was taken?** One without `at` is dated when it arrives. The same 160 cases, sent again 30 minutes later with no `Idempotency-Key`, took the spare cases from 0 to 200.
4. **Should a driver say where they unloaded?** The cases are booked wherever the move now leads. If the chief redirects a van and its driver doesn't ask again, the wrong station gets them on the books, and may give away its own. A redirect is also accepted when no road leads there.
5. **Should a van go full while another station is short?** With one van, 200 leftovers and two stations that each lack 100, the first gets all 200, and the second is told `no_leftovers`. Holding leftovers back for a second trip left runners without 2% more cases over 600 rehearsals, so neither way always wins.
6. **Should the forecast warn of a silent marker?** With 2,500 counted half an hour ago, a report of 400 opened is taken as 160 for each 1,000. That made the next station 1,200 short, though the true use may be 40.
7. **Are the quotas meant to be used all at once?** With 100,000 counts, 1 of 8 orders sent together got 503, and so did 8 of 20. All 8 now get through, but 3 of 20 still reach the 30 s limit. Nothing was saved wrongly. With 420 counts, 12 orders together take under a second.

## 2027-01-08, of commit d2f4ece

Read the spec, the tickets on junctions, depots and extra cases, the code and the claims. Ran the server on Postgres with corrections, write-offs and restocks in different sequences, markers near stations, strangers and wrong roles, odd text and dates, 12 callers at once, a kill and restart amid 600 retried deliveries, and the largest race. In 250 random races with depots, closures and extra cases, every offered order was accepted, and each move got all the extra that it could. The cases always added up, nothing panicked, and nothing was found against the rules on roads, vans, a depot's room or callers.

Each example has 10,000 runners, 40 cases planned for each 1,000, paces of 240 and 600 seconds per km, and 300 seconds of handling, unless it says otherwise. Minutes count from the gun, and a use is in cases for each 1,000 runners.

### Bugs
1 to 3 have been fixed, and 4 and 5 are open. In 1 and 2 it's minute 60. Park (km 5) was given 200 cases and Hill (km 30) 300. Km 5 counted 3,000 at minute 25 and 8,000 at minute 50. Park reported 150 opened at minute 25, which is a use of 50. A van for 150 is at Park, 1,200 seconds from Hill.

1. **A write-off just after a report hides an empty table, and the station gives away cases that it needs.** Park reports 190 opened at minute 50, then writes off its last 10, and then gets 100 more.
   - Right: a use of 50, nothing spare, and Hill 200 short. NOTES.md says that the use is never lower than by the last report before the table was empty, and at 50 the cases were gone after 3,800 runners. The program gives this answer if the write-off is entered first.
   - Seen: a use of 24, 52 spare, and Hill 100 short. The plan offered those 52, and the order and the load were accepted.
   - Taking back a delivery does the same. With 300 entered, a report of 200 at minute 50, 100 taken back and 100 delivered, 50 were given away.
2. **A corrected report doesn't give the forecast that the right one would have.** Park reports 190 at minute 50, corrects that to 200 at minute 50, gets 100 more, and reports 200 again.
   - Right: a use of 50, nothing spare, and Hill 200 short, as when 200 is reported in the first place. NOTES.md says that a correction takes the last report's place.
   - Seen: a use of 25, 50 spare, and Hill 100 short. Those 50 were offered, ordered and loaded.
   - The use also fell to 25 when 200 was corrected to 20 and back, and when 199 after the restock was corrected to 198. A plain report of 198 keeps it at 50.
   - It errs the other way too. Park has 320, and its only report, of 300 at minute 25, is corrected to 320 at minute 50. The use should be 40, with Hill 100 short. It was 100, with Hill 700 short.
3. **Runners who haven't crossed the start line are taken to have passed a station, which hides its shortage.** It's minute 30 of a start in waves. A station at 0 m was given 200 cases. The marker at 0 m has just counted 3,000, and the station has then reported 120 opened. Km 5 counted 500 at minute 29.
   - Right: 7,000 to come, a use of 40 and 200 short, by the station's own marker. The program says so until km 5's count is entered.
   - Seen: nobody to come, a use of 12 and 0 short, with nothing under `unmet`. With the station at km 1, it had 1,900 to come and was 0 short, though 7,000 hadn't started.
4. **A move that's in time is listed as late.** It's minute 130, and Hill has 100 cases. Km 20 counted 2,500 at minute 105 and 4,000 at minute 130. The depot Near has 60 cases and is 60 seconds from Hill. Far has 150 and is 1,500 seconds away. Each has a van for 150.
   - Right: both loads are in `moves`. Near's 60 are ready at minute 141, and keep Hill stocked until Far's are ready at minute 165. NOTES.md says that a plan judges this as the order will.
   - Seen: Far's is in `late_moves`, so the chief is told that Hill will run dry first. Sent in the plan's sequence, it was accepted without `may_be_late`, and shown as in time.
5. **A race within the quotas gets no plan.** Take the race in test/largest_race.py, with one road that crosses all 1,999 others and has 500 short closures over four hours. Few real races would look like that.
   - Right: a plan in two to five seconds, as README.md says.
   - Seen: `GET /plan` gave 504 after 30 s, with one caller. With 300 crossings and 300 closures it took 4.6 s.

### For the owner to decide
Each of these was tried, and could hurt on race day. The owner has since settled them all as the program stands.
1. **Should a marker just past a station limit who has passed it?** Km 5 counted everyone by minute 40. At minute 240, km 30 has counted only 7,000. A station at km 29.9 has opened 280 of its 300. It was shown with nobody to come and 0 short, and an order to it was `too_late`. At km 30 it has 3,000 to come, and is 100 short. Runners are taken never to slow down, which they will on a hot day.
2. **Should a small load in time go before a large one that's late?** As in bug 4, but the vans hold 300 and Far has 500. The plan offered only a late move of 300, and left Near's van idle. Orders of 60 from Near and 240 from Far were both in time, so the table needn't have been empty.
3. **Should a small load go to the most urgent station?** A depot has 40 cases and a van for 150. Km 35 has none and runs dry at minute 140. Km 30 is 100 short and runs dry at minute 160. All 40 went to km 30. With 75, they all went to km 35.
4. **Should runners who never started hold a station open?** Km 5 counted 9,500 at minute 50, and made no last count. An order that's ready at km 30 at minute 425 was `too_late`, as the slow pace is there at minute 300. Once the same 9,500 was entered again at minute 295, it was accepted and shown as in time. Likewise a station with 9,999 counted and 299 spare wasn't swept.
5. **Should a last count at the first marker be checked?** It's compared with the highest count, and there's none higher yet. 5,000 at km 5, marked `is_last` by mistake at minute 30, was accepted. Km 30 could then give away 200 of the 400 that it needs.
6. **Should a delivery that's entered again count as a restock?** Km 5 has 300 and is 100 short, with 5,000 past and no report. The chief takes back the 300 and enters 310. It's 90 short, but was shown as 0, since its table is taken to have been empty until then.
7. **Should a van on the road be taken to be getting closer?** Until its driver reports a place, its `ready_at` slides with the clock. In a trial with no handling time, 8 seconds into a drive of 20, a van that was on schedule was shown as late. The plan offered a second van for the same 100 cases.
8. **Should extra cases be kept for a station that's waiting?** A depot has 120 and one van, and two stations are 100 and 20 short. With `extra_cases=20` the first gets all 120, and the second goes from `no_free_van` to `no_leftovers`.
9. **Should a sweep have a time limit?** One depot has room for 149 and is a minute away. Another has room for 150, behind a road that's closed for nine more hours. The only van was sent to the second, and a shortage that then appeared was `no_free_van`.
10. **Are these two limits in README.md still wanted?** A driver who was waiting at a closed junction reported being there, and was sent over the course at once, since a station shares that place. And a station whose first 200 cases came after 5,000 runners, and which then reported 0 opened, had a use of 0 and all 200 spare.

## 2027-01-09, of commit 1870ac1

The code is the same as in the last review, so this one looked elsewhere, and doesn't repeat its findings. Ran the server on Postgres with markers that undercount, dropouts, write-offs that are taken back, cases opened ahead of the runners, and several vans for one shortage.

Nothing was found against these: upgrading a database from commit 0798f9e with moves under way, two servers on one database that race to order, load and cancel, database connections cut amid 1,500 retried deliveries, reused idempotency keys, PATCHes with nulls and unknown fields, paging through 451 moves, and dates around the years 0 and 10000. Nothing panicked, and the ledger added up whenever it was read.

The examples have the same race and units as the last review's. Each station and depot is at a place of its name.

### Bugs
1 and 3 have been fixed, and 2 and 4 are open.

1. **An earlier marker that undercounts makes a move to an empty station "in time".** It's minute 200. Hill (km 30) was given 300 cases, and reported all 300 opened at minute 199. Its own marker counted 7,500 then, and 7,600 now. Km 10's mat has stuck: it counted 4,000 at minute 60, and 4,000 again now. A depot with 500 cases and a van for 150 is 300 seconds from Hill.
   - Right: Hill ran dry at minute 199, so by rule 4 a move is late. NOTES.md says that a runner has certainly passed a station once they're counted at it. The program gives this answer until km 10's second count.
   - Seen: with 0 on hand, Hill "runs dry" at minute 280. A move of 96, ready at minute 215, was in `moves`, was accepted without `may_be_late`, and was shown as in time.
   - It also happened when km 5 had only missed a tenth of the runners, and repeated its 9,000 at minute 240. Hill had been empty since runner 9,101, and "ran dry" at minute 340.
2. **A write-off that's taken back still hides a shortage.** It's minute 60. Park (km 5) was given 300. Its marker counted 2,500 at minute 25 and 6,000 at minute 50, and it reported 100 opened at minute 25. The captain writes off 200 in place of 20, a delivery of 30 is entered, and the captain takes back 180.
   - Right: 90 short, as when 20 is written off in the first place. Park has 310 cases for a day that takes 400, and its table was never empty. README.md says that a negative number takes back a mistake.
   - Seen: the same 210 on hand, but 0 short, no `runs_dry_at`, and nothing under `unmet`.
3. **A plan sends 450 cases from depots to a station that's 300 short, and tells another that there are none.** It's minute 130. Hill (km 30) has 100 cases, and Bridge (km 31) none. Km 20 counted 2,500 at minute 105 and 4,000 at minute 130. The depot Near has 60, and is 60 seconds from Hill. Far has 390, and is 1,500 seconds from each station. Each depot has a van for 150, and a van for 240 is 1,200 seconds from Far. No `extra_cases` are asked for.
   - Right: Hill gets 300 in all, which leaves 150 for Bridge. NOTES.md says that a van from a depot takes only what's short.
   - Seen: `moves` of 60 and 150 and a late move of 240, all to Hill, and all accepted. Bridge had 385 unmet for `no_leftovers`.
4. **A last count further on makes used cases spare, and a van is sent to an empty station.** It's minute 105. Park (km 5) was given 400 and Hill (km 30) 320. Km 5 counted 5,000 at minute 35, when Park reported 200 opened, and 10,000 at minute 50. Km 10 counted 7,900 at minute 85, and made a last count of 9,000 at minute 100. The depot Yard has 500. A van for 150 is at Park, 300 seconds from Yard, and both are 1,200 seconds from Hill.
   - Right: Park has nothing spare, and Hill's 40 come from Yard. All 10,000 were counted past Park, at a use of 40, and those who dropped out later still drank there. Until the last count, the program has 0 spare and draws on Yard.
   - Seen: Park had 40 spare. The plan took Hill's 40 from there, and the order was accepted. Once Park reported its 400 opened, the load was `not_spare`, and Hill's 40 were unmet.

### For the owner to decide
Each of these was tried, and could hurt on race day. The owner has since settled them all as the program stands.
1. **Should a later report be able to show that a table never was empty?** Km 5 has 300, and reports 100 opened after 500 runners. It gets 200 more after 5,000. It reports 240 after 6,000, so its first 300 had never run out, and 400 after all 10,000. Its use stayed at 72 to the end, so km 30, with the 400 that it needs, was shown 320 short and offered a van. With all 500 in one delivery, the use was 40 and nothing was short. This follows the rule on empty tables in NOTES.md.
2. **Should a station that's already dry wait for any move that's in time?** Km 15 is empty, with 5,000 runners to come, and is a minute from a depot with 500 cases. Km 40 will be 10 short in 99 minutes. The plan sent the only van 50 minutes away with those 10, and km 15's 200 were `no_free_van`. There was time to serve km 15 first.
3. **Should the slow pace end deliveries while runners are still coming?** At minute 295, km 30's own marker has counted 7,000, and the forecast has 3,000 to come and 100 short. A van and 500 cases are a minute away. The plan offered no move, not even a late one, and said `out_of_reach`, as the slow pace is there at minute 300.
4. **Should cases that are set out before the gun count as thirst?** A station has the 400 that it needs, and reports 100 opened half an hour before the gun. It was shown with a use of 80 and 500 short, and the plan offered it a depot's whole 500. Where those 100 were all that had come so far, the use stayed at 80 even after 360 opened for 9,000 runners.
5. **Should a van that's out of service keep its claim on cases?** A depot's 100 are ordered, and the van breaks down before loading. With another van free at the depot, the plan said `no_leftovers`. The chief has to know to cancel the first order.
6. **Should a move that can bring nothing be shown as in time?** At the end of bug 4, `under_way` had `cases` of 0 and `is_in_time` true, and the van stayed busy.
7. **Should a marker that's at its quota still take new counts?** A mat that sends its total every 10 seconds uses up its 1,000 by minute 167, with repeats of 0 counted. Its next count, a last one, was refused as `over_quota`, and the forecast went on from the old total.
