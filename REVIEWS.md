# Reviews
Bugs 1 to 3 have been fixed. The owner has answered the questions: 1, 11 and 12 led to changes that README.md describes, and the others change nothing.

## January 9, 2027, of 0949d2a
I found two bugs, both in what's made of a machine's entries. Neither is in corrections.

The cases were run on the built server, with its clock shifted. Each begins afresh on the crew's day March 1, 2027, and dates are in March. The machine Red cuts 10 acres an hour, drives at 10 mph, and is at latitude 37 unless it's said. So are the farms. Every longitude is -99, so latitude 37.5 is 35 miles off, and 42 is 345. Every normal is 82, and each farm has one field of spring wheat on loam at 40 bushels an acre, sown 66 days before it's ripe.

### Bugs

**1. A machine is taken to have driven while it was broken down, so the same hours are given out twice.**
- Input: Send `PATCH /machines/:id` with `available_from` the 2nd. Book Ann with 65 acres and then Bob with 35, both at 37.5 and ripe on the 1st. Start the 2nd. The schedule has Red drive for 210 minutes, cut Ann's in the other 390, and cut Bob's on the 3rd. Record just that: 65 acres of Ann's, by Red on the 2nd. Then start the 3rd.
- Right answer: Red's day is full, so Bob stays on the 3rd, his window stays the 2nd to the 4th, and there's no delay. Red couldn't set out before the morning of the 2nd. Rule 5 has no machine anywhere before it could have driven there, and NOTES.md takes from today the driving that today's cuts imply. The program gives this answer if Red is added with that `available_from`, instead of breaking down.
- What it did: After the cut, it planned Bob's 35 acres for the 2nd, at minute 390, which makes a day of 13½ hours. His arrival became the 2nd, and his window lost the 4th for good. Starting the 3rd then listed a `new_day` delay of 3.5 bushels that never happened. With 0.1 inches of rain on the 3rd, he got a slip for an arrival on the 4th, which his window should still have held.
- A move does it too. With the same breakdown, Ann alone has 100 ripe acres at 38.4, which is 97 miles off. On the 2nd, report Red there. It has 18 minutes left, but all 100 acres were planned for the 2nd, from minute 0.

**2. Putting a machine in service early takes it away from the farm where it has just cut.**
- Input: Add Red at 42, with `available_from` the 5th. Ann has 200 acres, ripe on the 1st. Red turns up early, so record 50 acres of hers, cut by Red on the 1st. Then send `PATCH /machines/:id` with just `available_from`, the 1st.
- Right answer: Red is at 37, and Ann's other 150 acres are planned for the 2nd and 3rd. NOTES.md has a machine wherever its latest cut or reported move puts it, and a `place` that hasn't changed says nothing of where it is. The program gives this answer if the two entries are swapped.
- What it did: It showed Red at 42, and planned a drive of 345 miles to the field that it's standing in. Ann's acres were planned for the 4th to the 6th.

### For the owner to decide
README.md or NOTES.md allows each of these, but each can hurt a user. I saw them all.
1. **Should a drive count against today when the machine was only waiting yesterday?** Bug 1's hours, narrowed window and false delay also come without a breakdown: if a run held Red through the 1st, or if the farms are booked on the 2nd. The crew did just what the schedule said, but it "is taken to have set out as early as it could".
2. **Should the boss be able to correct a cut?** It can only be undone and entered again. Ann's 100 acres were cut on the 1st. Doing that on the 3rd left her a `missed` slip ("The window passed with no cutting recorded") and a `sooner` one, and the boss a delay of 20 bushels. All three are untrue, and stay.
3. **Should the boss be able to take back a mistyped move?** Reporting Red at 42, and at once at 37 again, counts as two drives. Ann's 100 ripe acres moved from the 1st to the 2nd, and she got two slips.
4. **May a correction widen a window?** This is the open question in NOTES.md, where the program departs from the ticket. Ann is ripe on the 3rd, and corrects her place to 42. She's told the 3rd to the 4th, where the ticket gives the 3rd to the 5th. A shower on the 4th then gives her a slip, for an arrival on the 5th.
5. **Should there be a way back from a wrong clock?** After one start with the clock a year fast, the crew's day stayed March 1, 2028, and Ann's harvest moved there. Setting the clock right didn't help, and `PUT /today` got 409.
6. **Should a breakdown bring forward a move that's still to come?** Report Red ready at 42 on the 5th, and then broken down until the 2nd. It's planned to cut at 42 on the morning of the 2nd, 345 miles away, and that farmer gets a `sooner` slip. The request is the same as for a move that will end early.
7. **Is one visit enough to keep a promise?** Ann has 300 acres, ripe on the 3rd. Bob then books 10,000 that ripened on February 18. She gets 100 acres cut on the 4th, and the rest on June 10 and 11, with no slip.
8. **Should a farmer be able to change the loss on a finished harvest?** Ann's was cut on the day that it ripened. Her correcting the station added a delay of 40 bushels, and an earlier sowing date another 2,010.
9. **Should a retired machine's last cuts be accepted?** They get 400, so they can only be put down to another machine, which moves that one.
10. **Should old delays be trimmed?** With a full calendar, one farmer's 600 changes took under two minutes, and added 95 MB of memory.

### Tried, with nothing wrong found
- 85 random crews over 13 days, each cutting what its schedule said, and 60 of them with rain, runs, previews, breakdowns and corrections too. After each entry, a separate model checked ripeness, drying, acres, driving time between planned stops, windows, slips and losses. Repeats changed nothing, and previews matched.
- Corrections with odd names, partial places, nulls and values at each limit, and in both sets of older data. Extreme dates and bad cursors. Each farm's record and correction as a stranger, an unapproved farmer and another farmer.
- Retries with an `Idempotency-Key`, also across a kill. Two corrections racing two cuts, 30 times. The change of day at 15:00, and after an outage.
- A second server on the same data is refused, and a linked data folder works. A data file that's cut in half opens with what's left, and the log says that it was torn.
- 500 farms, 2,000 fields, 50 stations and 20 machines with runs, with small and huge fields, long names and weeks of rain. Also one farm with 8,000 cuts. No request that I timed took over 0.4 seconds.

## January 9, 2027, of 15eb6c8
This is a second review of the same code, so bugs 1 and 2 are still open. I looked where the first one didn't, and found one more bug. The numbers carry on from it, and the cases are set up as they are there.

### Bugs

**3. A move that's put off keeps its old date, so a cut in between wipes it out.**
- Input: Ann has 100 acres, ripe on the 3rd. Bob has 100 at 42, ripe on the 8th. Send `PATCH /machines/:id` with the place 42 and `available_from` the 5th. On the 4th, put the move off: send the same place with `available_from` the 8th. On the 5th, record Ann's 100 acres as cut by Red that day.
- Right answer: Red is ready at 42 on the 8th. Bob stays on the 8th, with the window of the 7th to the 9th and no slip. README.md has `available_from` as the day that the machine is ready at `place`. NOTES.md dates a move by it, has it replace any move that's still to come, and goes by the latest date. The program gives this answer if the move is for the 8th from the start, and Bob also stays on the 8th if the second request says 42.000001.
- What it did: The cut put Red at 37, and left it out of service until the 8th. It was then planned a drive of 345 miles. Bob's arrival became the 11th, he got a `no_machine` slip that blames another farm's cut, and the boss got a delay of 34.5 bushels. Putting the move off with just `available_from` does the same.
- Calling the move off goes wrong too. On the 1st, report Red ready at 42 on the 2nd, and then on the 6th. On the 3rd, send the place 37 and `available_from` the 3rd, and book Ann's 100 acres, ripe that day. Red never left, but it loses the 3rd to driving back, and she's planned for the 4th. Without the first report, she's planned for the 3rd.
- NOTES.md also says that a `place` that hasn't changed says nothing of where the machine is. I don't think that covers this, since the machine hasn't got there yet, and the same request with an earlier date does change the move's date.

### For the owner to decide
The documents allow each of these, or don't say. I saw them all.

11. **Should one storm be entered for several stations at once?** Each station is a revision of its own, so the order of typing decides who gets a slip. Ann has 300 acres and then Bob 100, both ripe on the 1st, at different stations. His window is the 3rd to the 5th. Enter 0.1 inches on the 1st at both. With his station first, he's on the 5th with no slip. With hers first, he's on the 5th too, but has a `sooner` slip and a `no_machine` one for good, and the boss's delays add up to 70 bushels, where the loss rose by 40.
12. **How is the boss's password changed, or a boss removed?** No route does either. A restart with a new `BOSS_PASSWORD` keeps the old one. A new `BOSS_NAME` adds a second boss, but the first one's password and token still work, and `POST /approvals` gives 404 for that name. So a leaked password gives control of the crew for good. Farmers can't change theirs either.
13. **Should doing just what the schedule said be able to change it?** Ann has 240 acres, ripe on the 2nd. Bob has 65 at 40, ripe on the 4th, and Cyd 20 at 39, ripe on the 2nd. Red's run is Ann and Bob, through the 5th. It cuts hers and sets out for his, as planned. Reporting it on its way on the 5th, at 39.318986, turned it back to Cyd's, moved Bob from the 6th to the 7th, and listed a delay of 5.3 bushels.
14. **Should a machine's new speed apply to work that it has done?** Red cuts Ann's 100 acres on the 1st, which fills its day. Raising `acres_per_hour` to 20 then planned Bob's 100 for that afternoon. His window lost the 3rd, and starting the 2nd listed a delay of 10 bushels.
15. **What should happen once the delays fill the memory?** This follows from question 10. With `STET_MEMORY` at 128 MB and about 2,000 fields, 271 changes to a machine filled it, most of them delaying every field. The next got 507, and so did canceling a farm, even after a restart. Reading and a small cut still worked. No route removes a delay.

### Tried, with nothing wrong found
- Over 1,100 random crews that cut and drove just as planned for up to 11 days, with their cuts entered by time and again by machine. Each was followed until its first new slip or delay. About one in 45 got a delay, and none a slip. The ten that I read came from question 1, question 13, or ties and due farms that fall another way once an entry is made.
- Approving names with accents, other alphabets, spaces, look-alike letters and addresses. Starting with `BOSS_NAME` set to a farmer's name doesn't make her the boss.
- Too many decimals, fractions, quoted numbers and bad dates: none is rounded or misread. Weather ranges that are empty or backward show no other station's days. The example in README.md works.
- The limits of 600 changes and 10 farms, from eight connections at once. Twelve kills during eight streams of cuts, with retries: each cut was saved once.
- A data file that can't grow, across 15:00. Writes got 507, no acknowledged cut was lost, and the schedule still moved to the new day.
- More cuts than the 200 that a machine remembers, and undoing the last 30.
- The largest crew with slow machines, with a year of rain on frozen clay, and after 2,400 revisions with names that need escaping. No change or preview that I timed took much over 0.6 seconds, and a restart took 1.3.
