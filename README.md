# Harvest Crew Ripening Calendar

This is an HTTP service for one traveling combine crew, whose farmers book months before anyone knows when their wheat will be ripe.

Farmers whom the crew boss has approved enter their fields and sowing dates. The boss enters temperatures, rainfall, machines and what has been cut. After each entry, and at the start of each day, the service works out when every field will be ripe and dry, and assigns the machines again. Each farmer sees a narrowing arrival window, and gets a *slip*, which gives the cause, if that window is broken. The boss sees what each delay costs in grain, and can send a machine on a *run* of chosen farms after seeing the price.

## Running it
Build the server and start it:

    stet build
    BOSS_NAME=chief BOSS_PASSWORD='a long password' tmp/main

Those two settings create the boss's account at the first start. Changing `BOSS_PASSWORD` alone does nothing after that. `HOST` and `PORT` default to 127.0.0.1:8080, and `DATA`, the folder for its data, to `data`.

### From a booking to a cut
Run these four steps in a second shell, against a new server. They need curl 7.82 or later, and GNU `date`. "Today" is the crew's day, which is still yesterday's date until 15:00 UTC.

First the boss logs in, approves the farmer Ann, and adds a weather station and a combine. This step prints nothing.

```sh
url=http://127.0.0.1:8080
first() { grep -o "\"$1\":\"[^\"]*\"" | head -n 1 | cut -d '"' -f 4; }
boss="Authorization: Bearer $(curl -s $url/login --json '{"name":"chief","password":"a long password"}' | first token)"
ann="Authorization: Bearer $(curl -s $url/join --json '{"name":"ann","password":"another long one"}' | first token)"
curl -s $url/approvals -H "$boss" --json '{"name":"ann","approved":true}'

place='{"latitude":37.64,"longitude":-98.74}'
station=$(curl -s $url/stations -H "$boss" --json '{"name":"Pratt",
  "normals":[82,82,82,82,82,82,82,82,82,82,82,82]}' | first id)
red=$(curl -s $url/machines -H "$boss" --json '{"name":"Red","acres_per_hour":10,"road_mph":20,
  "place":'"$place"'}' | first id)
```

Ann books her farm, and enters 100 acres that were sown 66 days ago. This station is warm all year, so they're ripe today, whatever the season.

```sh
today=$(curl -s $url/today -H "$ann" | first date)
farm=$(curl -s $url/farms -H "$ann" --json '{"name":"Home","station":"'$station'","place":'"$place"'}' | first id)
field=$(curl -s $url/farms/$farm/fields -H "$ann" --json '{"name":"North","acres":100,
  "sown":"'$(date -u -d "$today 66 days ago" +%F)'","wheat":"spring","soil":"loam","bushels_per_acre":40}' | first id)
curl -s $url/farms/$farm -H "$ann"; echo
```

That prints her farm's record, as one line of JSON. Its `arrival` is today, its `window` is today and tomorrow, and the field has all 100 acres `planned` for today.

Next the boss enters a forecast of an inch of rain for today.

```sh
curl -s $url/stations/$station/weather -H "$boss" --json '{"days":[{"date":"'$today'","low":70,"high":86,"rain":1}]}'
curl -s $url/farms/$farm -H "$ann"; echo
curl -s $url/delays -H "$boss"; echo
```

Her `arrival` is now three days off, which is outside her window. So she has a new window, and a slip whose `reason` is `too_wet` and whose `cause` names the rain. The boss has one delay, with `"added_loss_bushels":30.0`.

The storm misses the farm after all. The boss corrects the day's weather, and records that Red has cut 60 acres.

```sh
curl -s $url/stations/$station/weather -H "$boss" --json '{"days":[{"date":"'$today'","low":70,"high":86,"rain":0}]}'
curl -s $url/farms/$farm/fields/$field/cuts -H "$boss" --json '{"machine":"'$red'","date":"'$today'","acres":60}'; echo
curl -s $url/farms/$farm -H "$ann"; echo
```

That prints the cut, and then her record, which has `"has_arrived":true`, `"acres_cut":60.0` and `"acres_remaining":40.0`. Those 40 acres are planned for today. She also has a second slip, whose reason is `sooner`, since the crew came before her new window.

### If a password leaks
Change it with `POST /password`, which ends all of that account's earlier tokens.

If the boss can't, as when someone else has changed it first, restart with a `BOSS_NAME` that no account has ever had, and a new `BOSS_PASSWORD`. At each start, if `BOSS_NAME` names a boss who isn't shut out, including one just added, every other boss is shut out for good. Their farms stay. Any other start changes no account, so check that the new boss can log in and get `GET /machines`. If not, a farmer may have that name, or the password was refused, and the old boss is still in charge. Then look over the farms, machines and approvals for what the intruder changed.

## The API
Bodies are JSON, in degrees Fahrenheit, inches, acres, miles and bushels. A failure is `{"error": code, "message": text}`. Send an `Idempotency-Key` header with a write to make it safe to retry.

| Route | Who | What |
|-|-|-|
| `POST /join`, `POST /login` | anyone | Takes `name` and `password`, and returns a bearer `token`. Whoever joins is a farmer, and starts unapproved. `POST /logout` ends the session. |
| `POST /password` | signed in | Takes `old_password` and `password`, and returns a new `token`. The account's earlier tokens then get 401. A wrong old password gets 403, and a new one that joining would refuse gets 400. |
| `POST /approvals` | boss | Takes a farmer's `name`, and `approved`, which is true or false. An unapproved farmer can read, but gets 403 `not_approved` for any booking, change or cancellation. Their farms stay on the schedule. |
| `GET /today` | signed in | The crew's `date`. |
| `PUT /today` | boss | Starts the next day, given as `date`, from 06:00 UTC on that date. The current day changes nothing, and any other gets 409. |
| `GET /stations` | signed in | The weather stations. A farm names the one that stands for it. |
| `POST /stations`, `PUT /stations/:id` | boss | `name`, and `normals`, the usual mean temperature of each of the 12 months. |
| `POST /stations/:id/weather` | boss | `days`, each with `date`, `low`, `high` and `rain`. A future date is a forecast. |
| `POST /weather` | boss | `stations`, each with `station`, an id, and `days` as above. It's one revision, so enter a storm this way, or the order of typing can decide who gets a slip. An empty list, an unknown or repeated station, or a bad day gets 400, and nothing is saved. |
| `GET /stations/:id/weather` | signed in | What was entered, optionally `?from=` and `?through=` a date. |
| `GET /machines`, `POST /machines` | boss | `name`, `acres_per_hour`, `road_mph`, `place` and optionally `available_from`. A machine also shows its `run`, or null. |
| `PATCH /machines/:id`, `DELETE /machines/:id` | boss | Reports a road move (`place`, and `available_from` as the day it's ready there) or a breakdown (`available_from`), or retires the machine. While a move is still to come, a new `available_from` is its new date, whether or not `place` is sent again, so it can't report a breakdown. Once a move's day has begun, it's taken as made. |
| `PUT /machines/:id/run` | boss | Replaces the machine's run with `farms`, an ordered list of up to 50 farm ids, and `through`, a date from today to a year ahead. An empty list, which needs no date, removes it. |
| `POST /machines/:id/run/preview` | boss | Takes the same body, and changes nothing. Returns the `slips` that the run would add, in the order of booking, and the season's `lost_bushels` and `road_miles` `before` and `after` it. |
| `POST /farms` | approved farmer, boss | Books a farm for one harvest: `name`, `station` and `place`. |
| `GET /farms`, `GET /farms/:id` | its farmer, boss | The farm's record: `farmer`, which is the name of the account that booked it, `arrival`, `window`, `fields`, and `slips`, which are the broken windows and their causes, newest first. Pass `slips_next` as `?slips_from=` for older ones. |
| `PATCH /farms/:id` | its farmer if approved, boss | Corrects any of `name`, `station` and `place`, and returns the farm's record. Whatever is left out stays. While the farm has a recorded cut, a different place gets 409 `already_cut`. Its slips and delays have the trigger `booking`. |
| `DELETE /farms/:id` | its farmer if approved, boss | Cancels the booking, and removes its record. |
| `POST /farms/:id/fields`, `PUT` or `DELETE /farms/:id/fields/:field_id` | its farmer if approved, boss | `name`, `acres`, `sown`, `wheat` (`winter` or `spring`), `soil` (`sandy`, `loam` or `clay`), `bushels_per_acre` and optionally `degree_days`. |
| `POST /farms/:id/fields/:field_id/cuts`, `DELETE …/cuts/:cut_id` | boss | Records or undoes a cut: `machine`, `date` and `acres`. It moves the machine to that farm, even before its `available_from`, unless the machine has a later cut or move. NOTES.md has the rule for cuts from before it was added. |
| `GET /schedule` | boss | Each machine's stops and road moves, and any acres that are unscheduled. |
| `GET /losses` | boss | Each field's estimated loss under the current schedule, and the total. |
| `GET /delays` | boss | Each revision that held fields up, with its cause and the loss that it added, newest first. Pass `next` as `?from=` for older ones. |
| `GET /healthz` | anyone | Whether the server is up. |

A `place` has a `latitude` and a `longitude`. This crew works in the Americas, so a new farm, machine or move, or a farm's corrected place, gets 400 unless its longitude is below 0.

## The crew's day
The day changes at 15:00 UTC, unless the boss starts it sooner, and "today" always means the crew's day. The boss's routine, in the evening or at breakfast, is:
1. Enter the day's cuts.
2. Enter its moves.
3. Start the next day with `PUT /today`, from 06:00 UTC.

Once the day has changed, work that wasn't entered is taken as not done. So a drive that wasn't entered on its own day costs today's hours, as part of the cut or move that it leads to. A cut for an earlier day is still accepted, but any slip and delay that the change caused stay on record, and the cut may add a `sooner` slip.

## Limits that a boss should know
- **Size.** It holds up to 50 stations, 20 machines, 500 farms and 2,000 fields. At that size a change takes about half a second. A farmer may have 10 farms and make 600 changes an hour, a farm may have 40 fields, and a field 200 cuts.
- **Check the server's clock before you start it.** The crew's day never goes back, so one start with a fast clock leaves it ahead, and the whole schedule with it. Setting the clock right doesn't help: that day lasts until the clock has caught up.
- **Delays fill the memory in the end.** Slips and delays are never trimmed, and no route removes a delay. With a full calendar, one farmer's 600 changes in an hour can add 125 MB, which canceling their farm doesn't free. Once the memory is full, changes get 507, even after a restart, though reading still works.
- **A mistake can leave slips that stay.** A cut can't be corrected, but only undone and entered again, and a mistyped move that you put right counts as two drives. Any slips and delays from those steps stay on record.
- **A machine's new speed applies to today's recorded cuts.** So raising `acres_per_hour` in the evening can free hours that the machine has already worked. Start the next day first.

## How it predicts
No agronomist has checked these figures.
- **Ripeness.** A day's warmth is the mean of its low and high, each held between 32 and 86 °F, less 32. A crop is ripe on the morning after its warmth since sowing reaches 4,200 degree days for winter wheat, 3,300 for spring wheat, or the field's own `degree_days`. Winter wheat that's sown from July through December counts at most 1,200 of those before January 1, with or without its own `degree_days`, so it can ripen before then only if it needs no more. A day with no reading is dry, and has its month's normal temperature.
- **Drying.** A field holds up to 2 inches of rain, and is too wet on a day when it has 0.05 or more, counting that day's rain. Each day it drains 0.40 on sand, 0.25 on loam or 0.15 on clay, and loses 0.01 more for every four degree days.
- **Machines.** A working day has ten hours, for both driving and cutting. A trip is its miles north or south plus its miles east or west. Each machine takes a field that it can start on the earliest day. Among those it prefers a farm that's due on that day, then, while its run holds it, the farm that's listed first, and then the field that it can start soonest, allowing half an hour for each day longer that a crop has been ripe. Ties go to the shorter drive, both between fields and between machines. That's a rule of thumb, and may not give the least loss.
- **Promises.** A farm is due on the last day of the window that it had before this revision, unless a recorded cut or an earlier planned visit has reached it. This looks at the last day alone, so a window can still be missed that another schedule would have kept.
- **Runs.** A machine on a run works only on the run's farms, and waits for them to ripen or dry. It sets out for another farm only when their last acre has been cut, by whichever machine, or on the morning after `through` if that's sooner. Other machines may still work on those farms, and a farm may be on several runs. A run stays until it's replaced or removed, so a new field or an undone cut can hold the machine again. A canceled farm leaves every run. Cuts and moves that are entered off the run are still accepted. The slips and delays from setting or removing a run have the trigger `run`.
- **Windows.** A window reaches a day either side of the arrival for each week to go, from one day up to 14. It's then only trimmed, until the arrival falls outside it. That adds a slip to the record, and the farm gets a new window. So a correction that moves a farm's arrival gives it the window that a new booking would get, unless the arrival is still inside the old window. Then it gets only the days that are in both, and no slip.
- **Loss.** An acre loses 0.25% of its yield for each day that it stands ripe.

## What's proved, and what's only tested
A *proved* rule holds for every input, and `stet prove` checks the proof. A rule that's *checked on every change* isn't proved, but the store refuses a change that would break it. A rule that's *only tested* holds in the cases that `stet test --scripts` tries.

The proofs trust sign-in and the store, and are about what has been saved. It's only tested that a request saves the values that it sent, and that a reply's JSON has the right ones. What's proved of the schedule holds after every request and every daily revision. There, "today" is the day of the last revision, and data from an earlier release is covered from its first revision after the upgrade.

### The rules in NOTES.md, by number
1. **A field is cut only when it's ripe and dry.** This is proved. Every visit, in the schedule and in the farmer's record, is today or later, on a day when that field is ripe and dry by the figures above. So none is planned on a day with 0.05 inches of rain, on the day after 0.6 inches, or in the three days after 2 inches.
2. **The acres add up.** This is proved. A field's acres cut and remaining add up to its size, and its planned and unscheduled acres add up to those remaining, both as stored and in the farmer's record.
3. **A broken window gets a slip.** It's proved that a revision gives a farm a slip exactly when its arrival is outside the promised window. The slip has that window, the new arrival, the revision's trigger, and the one reason that's true of that farm's fields. The reason `no_machine` means that a field was fit to cut in what's left of the window, and not that no other schedule could have got there. It's only tested that each request gives the right trigger, and that slips are worded and paged rightly.
4. **A window holds the arrival, and only narrows.** This is proved. The arrival is the farm's earliest cut, or else its earliest visit. The window holds it, and reaches no further than is described above, and the farmer's record shows the saved ones. After a revision with no slip, the new window lies inside the old one. That's also checked on every change, whatever code makes it.
5. **A machine has time to drive.** This is proved of planned trips. No machine has two visits at once. It has time to drive from its last known place to its first visit, and from each to the next, and to cut the acres by nightfall. A trip starts only once the machine is in service, and has had time for today's recorded cuts. It's also proved that changing a machine keeps a move that's still to come, on the day that was asked for, unless it's given another place. The rest of finding its last known place is only tested, and so are the distances. Cuts and moves that the boss enters are believed, however far apart they are.
6. **A booking is private, and the boss runs the crew.**
   - It's proved that only the boss changes stations, weather, machines or runs, and that only its farmer or the boss changes a farm. It's checked on every change that only the boss changes what has been cut.
   - It's proved that only its farmer and the boss can read a farm, its forecast or its slips. The service itself reads them all, to revise the schedule and to check its rules.
   - It's proved that whatever id a farmer gives `GET /farms/:id`, the record or the refusal doesn't depend on another farmer's saved farm or forecast, and that a slip reads the same whichever other farm set it off. A revision still carries some things from one farm to another, as when your dates show that the machines are busy. NOTES.md lists those.
   - Nothing is proved about what other replies, or their timing, give away. It's only tested that no reply reveals a booking that moves nobody, or the names and yield of one that does, and that only the boss can read the machines and the delays.
7. **Only the approved can change the schedule.** It's proved that an unapproved farmer can't change a farm, or any forecast except by the revision for a new day. It's also proved that only the boss changes an approval, apart from one upgrade of older data, which approves only owners of farms. It's only tested that an approval reaches the account that it names, and that the upgrade approves every owner.
8. **The crew's day goes forward, on time.** By the server's clock, it's proved that the saved day never goes back, even if the clock does. A day begins no sooner than 06:00 UTC on its date, and before 15:00 only in a change by the boss, and no revision is made for a day after 15:00 on the next. It's only tested that the daily revision comes at 15:00 and after an outage, and that `GET /today` and `PUT /today` reply rightly.
9. **A run holds its machine.** It's proved that a machine isn't planned to set out for a farm that's off its run until the run has ended: on the morning after `through`, or when the planned visits have cut the last acre on the run's farms. It's only tested that a run holds until today's recorded cuts have ended, and no longer than it has to, and that a canceled farm is no longer shown on it.
10. **A preview changes nothing, and tells the truth.** The compiler checks that a preview saves nothing. It's only tested that its reply matches what setting the run then does.
11. **Sending the same run or weather again moves nothing.** This is only tested.
12. **A farmer never sees which farms are on a run.** This is only tested.
13. **A correction loses nothing.** It's proved that a corrected farm keeps its farmer, its fields and their cuts. Machines, runs and other farms' bookings stay as they were, though those farms' dates can move. It's checked on every change that a slip stays for as long as its farm is booked. Working out a moved arrival's new window is proved, but it's only tested that a correction saves just that window. It's also only tested that a good correction is accepted, that whatever it leaves out stays, and that a new name shows everywhere.
14. **A refused correction changes nothing.** This is only tested.
15. **A farm that has a cut keeps its place.** This is proved, even for the boss.
16. **Today's entries take today's hours.** It's proved that a planned trip starts only after each cut and move that the machine remembers, with the drive to it counted on that entry's own day, up to nightfall. It's only tested that a machine remembers all of today's, in order.
17. **A replaced password and a shut-out boss stop working.** The compiler checks that no code lets a shut-out account back in, or changes an account's role. It's only tested that a start shuts out the right bosses, and that old passwords and tokens stop working, against a model of drawn restarts, logins and changes of password.
18. **An entry of weather is saved whole, and its order makes no difference.** This is only tested.

### Everything else
- **Losses.** It's proved that each field's last day and loss are those of its cuts and visits, at the rate above, with the unscheduled acres of a crop that will ripen wholly lost. A field never loses more than its crop. The boss's pages and totals are only tested.
- **Delays.** It's proved that comparing a farm's old and new forecasts finds each delayed field once, with the loss that was added. It's only tested that the delays are saved.
- **The order of work.** It's only tested that the scheduler books all that it can, in the order described above.
- **Limits.** The limits on stations, machines, farms and the crew's fields are checked on every change. The others are only tested, as is the rule that a new place's longitude is below 0.
- **Saved data.** It's only tested that acknowledged changes survive crashes and retries, and that older data still opens.

The tests play generated seasons through the API. After each step, they compare every record, route, run, preview, slip, loss and delay with a slow model that shares no code with the service. Generated requests also search every route for leaks and panics.
