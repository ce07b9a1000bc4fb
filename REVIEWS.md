# Reviews

## January 9, 2027, of 0949d2a
I found two bugs, both in what's made of a machine's entries. Neither is in corrections.

The cases were run on the built server, with its clock shifted. Each begins afresh on the crew's day March 1, 2027, and dates are in March. The machine Red cuts 10 acres an hour, drives at 10 mph, and is at latitude 37 unless it's said. So are the farms. Every longitude is -99, so latitude 37.5 is 35 miles off, and 42 is 345. Every normal is 82, and each farm has one field of spring wheat on loam at 40 bushels an acre, sown 66 days before it's ripe.

### Bugs

**1. A machine is taken to have driven while it was broken down, so the same hours are given out twice.**
- Input: Send `PATCH /machines/:id` with `available_from` the 2nd. Book Ann with 65 acres and then Bob with 35, both at 37.5 and ripe on the 1st. Start the 2nd. The schedule has Red drive for 210 minutes, cut Ann's in the other 390, and cut Bob's on the 3rd. Record just that: 65 acres of Ann's, by Red on the 2nd. Then start the 3rd.
- Right answer: Red's day is full, so Bob stays on the 3rd, his window stays the 2nd to the 4th, and there's no delay. Red couldn't set out before the morning of the 2nd. Rule 5 has no machine anywhere before it could have driven there, and NOTES.md takes from today the driving that today's cuts imply. The program gives this answer if Red is added with that `available_from`, instead of breaking down.
- What it did: After the cut, it planned Bob's 35 acres for the 2nd, at minute 390, which makes a day of 13½ hours. His arrival became the 2nd, and his window lost the 4th for good. Starting the 3rd then listed a `new_day` delay of 3.5 bushels that never happened. With 0.1 inches of rain on the 3rd, he got a slip for an arrival on the 4th, which his window should still have held.
- A move does it too. With the same breakdown, Ann alone has 100 ripe acres at 38.4, which is 97 miles off. On the 2nd, report Red there. It has 18 minutes left, but all 100 acres were planned for the 2nd, from minute 0.

**2. Putting a machine in service early takes it away from the farm where it has just cut.**
- Input: Add Red at 42, with `available_from` the 5th. Ann has 200 acres, ripe on the 1st. Red turns up early, so record 50 acres of hers, cut by Red on the 1st. Then send `PATCH /machines/:id` with just `available_from`, the 1st.
- Right answer: Red is at 37, and Ann's other 150 acres are planned for the 2nd and 3rd. NOTES.md has a machine wherever its latest cut or reported move puts it, and a `place` that hasn't changed says nothing of where it is. The program gives this answer if the two entries are swapped.
- What it did: It showed Red at 42, and planned a drive of 345 miles to the field that it's standing in. Ann's acres were planned for the 4th to the 6th.

### For the owner to decide
README.md or NOTES.md allows each of these, but each can hurt a user. I saw them all.
1. **Should a drive count against today when the machine was only waiting yesterday?** Bug 1's hours, narrowed window and false delay also come without a breakdown: if a run held Red through the 1st, or if the farms are booked on the 2nd. The crew did just what the schedule said, but it "is taken to have set out as early as it could".
2. **Should the boss be able to correct a cut?** It can only be undone and entered again. Ann's 100 acres were cut on the 1st. Doing that on the 3rd left her a `missed` slip ("The window passed with no cutting recorded") and a `sooner` one, and the boss a delay of 20 bushels. All three are untrue, and stay.
3. **Should the boss be able to take back a mistyped move?** Reporting Red at 42, and at once at 37 again, counts as two drives. Ann's 100 ripe acres moved from the 1st to the 2nd, and she got two slips.
4. **May a correction widen a window?** This is the open question in NOTES.md, where the program departs from the ticket. Ann is ripe on the 3rd, and corrects her place to 42. She's told the 3rd to the 4th, where the ticket gives the 3rd to the 5th. A shower on the 4th then gives her a slip, for an arrival on the 5th.
5. **Should there be a way back from a wrong clock?** After one start with the clock a year fast, the crew's day stayed March 1, 2028, and Ann's harvest moved there. Setting the clock right didn't help, and `PUT /today` got 409.
6. **Should a breakdown bring forward a move that's still to come?** Report Red ready at 42 on the 5th, and then broken down until the 2nd. It's planned to cut at 42 on the morning of the 2nd, 345 miles away, and that farmer gets a `sooner` slip. The request is the same as for a move that will end early.
7. **Is one visit enough to keep a promise?** Ann has 300 acres, ripe on the 3rd. Bob then books 10,000 that ripened on February 18. She gets 100 acres cut on the 4th, and the rest on June 10 and 11, with no slip.
8. **Should a farmer be able to change the loss on a finished harvest?** Ann's was cut on the day that it ripened. Her correcting the station added a delay of 40 bushels, and an earlier sowing date another 2,010.
9. **Should a retired machine's last cuts be accepted?** They get 400, so they can only be put down to another machine, which moves that one.
10. **Should old delays be trimmed?** With a full calendar, one farmer's 600 changes took under two minutes, and added 95 MB of memory.

### Tried, with nothing wrong found
- 85 random crews over 13 days, each cutting what its schedule said, and 60 of them with rain, runs, previews, breakdowns and corrections too. After each entry, a separate model checked ripeness, drying, acres, driving time between planned stops, windows, slips and losses. Repeats changed nothing, and previews matched.
- Corrections with odd names, partial places, nulls and values at each limit, and in both sets of older data. Extreme dates and bad cursors. Each farm's record and correction as a stranger, an unapproved farmer and another farmer.
- Retries with an `Idempotency-Key`, also across a kill. Two corrections racing two cuts, 30 times. The change of day at 15:00, and after an outage.
- A second server on the same data is refused, and a linked data folder works. A data file that's cut in half opens with what's left, and the log says that it was torn.
- 500 farms, 2,000 fields, 50 stations and 20 machines with runs, with small and huge fields, long names and weeks of rain. Also one farm with 8,000 cuts. No request that I timed took over 0.4 seconds.
