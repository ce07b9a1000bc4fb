# Notes

## Open questions
None.

## Rules that must always hold
1. The crew is never scheduled on my field before it is predicted ripe, or on a day when it is predicted wet.
2. My acres cut and my acres remaining always add up to the field's size, and every remaining acre is either scheduled once or shown as unscheduled.
3. Whenever a revision pushes my farm outside its promised window, my record shows the cause.
4. Otherwise my window only narrows, and it always holds the expected arrival.
5. No machine is in two places at once, or is anywhere before it could have driven there.
6. Only the boss and I can see or change my booking, and only the boss enters weather, machines, runs and cuts.
7. Nobody whom the boss hasn't approved can change the schedule, and only the boss approves.
8. The crew's day never goes back, and never begins before 06:00 UTC on its date or, while the service runs, after 15:00.
9. While its run holds a machine, the schedule never sends it to, or toward, a farm that's off the run.
10. A preview changes nothing, and tells just what setting that run would do at that moment.
11. Sending the same run or the same weather again, on the same day with nothing in between, moves no visit and adds no slip or delay.
12. A farmer never sees which farms are on a run.
13. Correcting my farm's name, station or place never loses a field, a cut or a slip, and never changes whose farm it is or which runs it's on.
14. A refused correction changes nothing.
15. While my farm has a recorded cut, nobody can change its place.
16. The driving and cutting that are entered for today always come out of today's ten hours.
17. A replaced password, its tokens and a shut-out boss can never read or change anything, except that a read that's already under way when its token ends may finish, if it arrived whole within a few seconds.
18. One entry of weather is saved whole or not at all, and the order of its stations makes no difference.

## Other rules

### Dates and weather
- Sowing and weather dates must be within a year of today, and `available_from` and a run's `through` at most a year ahead. A year is 366 days.
- The schedule looks two years ahead, and no later day counts as fit to cut. So a slip's reason can blame the weather for a window that reaches past then.
- A reading replaces any earlier one for its date. A forecast stands as what happened until it's replaced.

### Where a machine is
- A machine is wherever its latest cut or reported move puts it, by date, and within a day, by the order of entry. So a cut that's entered, or entered again, after that day's move takes it back to that farm. Undoing a cut takes the machine back, but removing a farm or correcting its place doesn't move it. The schedule never assumes that a planned cut or move happened.
- A move is dated today, or by `available_from` if that's later, and replaces any move that's still to come. While one is, a new `available_from`, earlier or later, is its new date, and a past one means today. Otherwise a breakdown, or a `place` that hasn't changed, says nothing of where the machine is.
- A cut moves a machine if it's dated on or after the day that the machine was added, or its first `available_from` if that's sooner. An early cut leaves `available_from` as it is, and changing that doesn't take the machine back. Until a new machine's first day or first cut, giving it another place costs no drive.

### A machine's day
- Cuts and moves have no time of day. Today's schedule has ten hours less those of today's recorded cuts and the driving that they and today's moves imply, whatever the time is, so work can be planned for today after the working day is over.
- A drive counts against the day of the cut or move that it leads to, from that morning or after that day's earlier entries. No trip or cut runs on past the day that it's entered for. A move that's reported for a later day leaves all of that day free.
- A machine doesn't start on a field in the last half hour.
- A machine waits near a crop only if the boss gives it a run. Otherwise it takes the earliest day's work, however far off.
- An earlier booking has no priority over a riper field until the day that it's due, so a new booking can push another farm out of its window.

### Runs
- A run's order counts for visits up to and including `through`. Before then, the machine may still set out for a farm on the run that it will start later.
- If a run's last acres were recorded as cut today, it holds its machine until those cuts can have ended, going by the driving and cutting that were entered for the machines that made them. A retired machine's cuts take no time.
- A run whose farms have no uncut acres, or no fields, holds nothing. A crop that won't ripen holds the machine until `through` is over. A run that's over is still shown.
- A `through` that's sent with an empty list of farms still has to be a good date.
- If the daily revision is late, a preview starts from what that revision will give, so its slips and losses aren't put down to the run.

### Bookings, cuts and corrections
- A farm that the boss books belongs to the boss, and no farmer sees it.
- A cut is accepted even where the crop was predicted green or wet, but not before sowing, in the future, beyond the acres remaining or by a machine that has been retired.
- A field with cuts can't be withdrawn, and only the boss can cancel a farm that has any. A fully harvested farm takes no new fields, so the next season is a new booking. It counts toward the limits until the boss removes it.
- A correction applies to what has already been cut. A larger size puts a field back on the schedule. An earlier ripening, or another station, which is used from each field's sowing, can add to its loss, and that's listed as a delay. In the revision that a correction makes, the farm is still due on the last day of its old window.
- A farm's correction may give just a latitude or just a longitude, and the other stays. Its place can be corrected again once all of its cuts are undone. A null or an unknown member gets 400. An unknown farm gets 404 before any bad value gets 400, and that comes before `already_cut`.

### Windows, slips and delays
- A window covers only the crew's first arrival, so a farm with no cut and no planned visit has none. Later visits show in each field's forecast, and carry no promise. Arriving before the window, and dropping off the schedule, are slips too.
- A slip names the change that took the farm over the edge, and not earlier ones that moved it inside its window. The rain in a cause is a station's total over the days that were entered together, and with several stations, the largest total.
- A slip never names another farm. A farm's record may reveal this much of others: its dates show when the machines are busy elsewhere, a slip says when another farm's booking or cut, or a machine's run, moved it, and `slips_next` has a revision's number, which counts everyone's changes. A refusal at the crew's limits shows that it's full.
- Unscheduled acres count as wholly lost only if the crop will ripen.
- A delay is a revision after which a field is finished later or loses more. A field isn't listed for a revision that changes the bushels in its whole crop. The added loss is negative if the crop is cut later but stands ripe for less time. Revisions that win time back aren't listed, so the season's total is in `GET /losses`, and isn't the sum of the delays.

### Accounts
- The boss approves a name in any case of letters. Nothing checks who's behind it, even if it looks like an email address. The boss's own name is no farmer's.
- `not_approved` comes before any other refusal of a booking, and also answers the retry of one that was saved before approval was withdrawn.
- `BOSS_NAME` may be in any case of letters. A shut-out boss's name stays taken, and their login gets 403 `shut_out`. Whatever they entered stays, including their approvals. If a shutting out can't be saved, the service doesn't start.
- After five wrong old passwords, `POST /password` slows down as a login does, and may get 429. The new password may be the same as the old one, which still ends the earlier tokens.

### Older data
- Older data follows today's ripening and order of work from its next revision, and any slip names whatever set that revision off. A preview before then includes those changes, as setting the run would.
- In data from before there were approvals, the accounts that own a farm start approved.
- A machine stays where it's shown until a new cut or move. The day that it was added goes by the clock alone, so it's a day early if the boss had started that day before 15:00. A move that had been put off keeps its first date, unless the boss sends any change to that machine before that day begins.
- A place that was saved with a longitude of 0 or more stays, and such a farm is still scheduled there until it's corrected or canceled. A change to a farm or a machine that leaves its place alone still works, but a new latitude there is a new place, and is refused.
