# Harvest Crew Ripening Calendar

An HTTP service that books a traveling combine crew against ripening dates that move with the weather. Farmers whom the crew boss has approved enter fields and sowing dates, and the boss enters temperatures, rainfall, machines and what has been cut. After each entry, and at the start of each day, the service works out when every field will be ripe and dry, and assigns the machines again. Each farmer sees a narrowing arrival window, and the boss sees what each delay costs in grain. The boss can also send a machine on a run of farms, after seeing the price.

## Running it

    stet build
    BOSS_NAME=chief BOSS_PASSWORD='a long password' tmp/main

Those two settings create the boss's account at the first start. Changing `BOSS_PASSWORD` alone does nothing after that. `HOST` and `PORT` default to 127.0.0.1:8080, and `DATA`, the folder for its data, to `data`.

In another shell:

```sh
url=http://127.0.0.1:8080
first() { grep -o "\"$1\":\"[^\"]*\"" | head -n 1 | cut -d '"' -f 4; }
boss="Authorization: Bearer $(curl -s $url/login --json '{"name":"chief","password":"a long password"}' | first token)"
ann="Authorization: Bearer $(curl -s $url/join --json '{"name":"ann","password":"another long one"}' | first token)"
curl -s $url/approvals -H "$boss" --json '{"name":"ann","approved":true}'

station=$(curl -s $url/stations -H "$boss" --json '{"name":"Pratt",
  "normals":[32,36,45,55,65,76,81,79,70,57,44,33]}' | first id)
curl -s $url/machines -H "$boss" --json '{"name":"Red","acres_per_hour":14,"road_mph":20,
  "place":{"latitude":34.15,"longitude":-99.3}}'

farm=$(curl -s $url/farms -H "$ann" --json '{"name":"Home","station":"'$station'",
  "place":{"latitude":37.64,"longitude":-98.74}}' | first id)
curl -s $url/farms/$farm/fields -H "$ann" --json '{"name":"North","acres":320,"sown":"'$(date +%F)'",
  "wheat":"spring","soil":"loam","bushels_per_acre":45}'

# Rain is forecast for the day that the crew is due.
due=$(curl -s $url/farms/$farm -H "$ann" | first arrival)
curl -s $url/stations/$station/weather -H "$boss" --json '{"days":[{"date":"'$due'","low":60,"high":80,"rain":1.5}]}'
curl -s $url/farms/$farm -H "$ann"
curl -s $url/delays -H "$boss"
```

### If a password leaks
Change it with `POST /password`, which ends all of that account's earlier tokens.

If the boss can't, as when someone else has changed it first, restart with a `BOSS_NAME` that no account has ever had, and a new `BOSS_PASSWORD`. At each start, if `BOSS_NAME` names a boss who isn't shut out, including one just added, every other boss is shut out for good. Their farms stay. Any other start changes no account, so check that the new boss can log in and get `GET /machines`. If not, a farmer may have that name, or the password was refused, and the old boss is still in charge. Then look over the farms, machines and approvals for what the intruder changed.

## The API
Bodies are JSON, in degrees Fahrenheit, inches, acres, miles and bushels. A failure is `{"error": code, "message": text}`. Send an `Idempotency-Key` header with a write to make it safe to retry.

| Route | Who | What |
|-|-|-|
| `POST /join`, `POST /login` | anyone | Takes `name` and `password`, and returns a bearer `token`. Whoever joins is a farmer, and starts unapproved. `POST /logout` ends the session. |
| `POST /password` | signed in | Takes `old_password` and `password`, and returns a new `token`. The account's earlier tokens then get 401. A wrong old password gets 403, and a new one that joining would refuse gets 400. |
| `POST /approvals` | boss | Takes a farmer's `name`, and `approved`, which is true or false. An unapproved farmer can read, but gets 403 `not_approved` for any booking, change or cancellation. Their farms stay on the schedule. |
| `GET /today` | signed in | The crew's `date`. |
| `PUT /today` | boss | Starts the next day, given as `date`, from 06:00 UTC on that date. The current day changes nothing, and any other gets 409. |
| `GET /stations` | signed in | The weather stations. A farm names the one that stands for it. |
| `POST /stations`, `PUT /stations/:id` | boss | `name`, and `normals`, the usual mean temperature of each of the 12 months. |
| `POST /stations/:id/weather` | boss | `days`, each with `date`, `low`, `high` and `rain`. A future date is a forecast. |
| `POST /weather` | boss | `stations`, each with `station`, an id, and `days` as above. It's one revision, so enter a storm this way, or the order of typing can decide who gets a slip. An empty list, an unknown or repeated station, or a bad day gets 400, and nothing is saved. |
| `GET /stations/:id/weather` | signed in | What was entered, optionally `?from=` and `?through=` a date. |
| `GET /machines`, `POST /machines` | boss | `name`, `acres_per_hour`, `road_mph`, `place` and optionally `available_from`. A machine also shows its `run`, or null. |
| `PATCH /machines/:id`, `DELETE /machines/:id` | boss | Reports a road move (`place`, and `available_from` as the day it's ready there) or a breakdown (`available_from`), or retires the machine. While a move is still to come, a new `available_from` is its new date, whether or not `place` is sent again, so it can't report a breakdown. Once a move's day has begun, it's taken as made. |
| `PUT /machines/:id/run` | boss | Replaces the machine's run with `farms`, an ordered list of up to 50 farm ids, and `through`, a date from today to a year ahead. An empty list, which needs no date, removes it. |
| `POST /machines/:id/run/preview` | boss | Takes the same body, and changes nothing. Returns the `slips` that the run would add, in the order of booking, and the season's `lost_bushels` and `road_miles` `before` and `after` it. |
| `POST /farms` | approved farmer, boss | Books a farm for one harvest: `name`, `station` and `place`. |
| `GET /farms`, `GET /farms/:id` | its farmer, boss | The farm's record: `farmer`, which is the name of the account that booked it, `arrival`, `window`, `fields`, and `slips`, which are the broken windows and their causes, newest first. Pass `slips_next` as `?slips_from=` for older ones. |
| `PATCH /farms/:id` | its farmer if approved, boss | Corrects any of `name`, `station` and `place`, and returns the farm's record. Whatever is left out stays. While the farm has a recorded cut, a different place gets 409 `already_cut`. Its slips and delays have the trigger `booking`. |
| `DELETE /farms/:id` | its farmer if approved, boss | Cancels the booking, and removes its record. |
| `POST /farms/:id/fields`, `PUT` or `DELETE /farms/:id/fields/:field_id` | its farmer if approved, boss | `name`, `acres`, `sown`, `wheat` (`winter` or `spring`), `soil` (`sandy`, `loam` or `clay`), `bushels_per_acre` and optionally `degree_days`. |
| `POST /farms/:id/fields/:field_id/cuts`, `DELETE …/cuts/:cut_id` | boss | Records or undoes a cut: `machine`, `date` and `acres`. It moves the machine to that farm, even before its `available_from`, unless the machine has a later cut or move. NOTES.md has the rule for cuts from before it was added. |
| `GET /schedule` | boss | Each machine's stops and road moves, and any acres that are unscheduled. |
| `GET /losses` | boss | Each field's estimated loss under the current schedule, and the total. |
| `GET /delays` | boss | Each revision that held fields up, with its cause and the loss that it added, newest first. Pass `next` as `?from=` for older ones. |
| `GET /healthz` | anyone | Whether the server is up. |

A `place` has a `latitude` and a `longitude`. This crew works in the Americas, so a new farm, machine or move, or a farm's corrected place, gets 400 unless its longitude is below 0.

It holds up to 50 stations, 20 machines, 500 farms and 2,000 fields. At that size a change takes about half a second. A farmer may have 10 farms and make 600 changes an hour, a farm may have 40 fields, and a field 200 cuts.

## The crew's day
The day changes at 15:00 UTC, unless the boss starts it sooner, and "today" always means the crew's day. The boss's routine, in the evening or at breakfast, is:
1. Enter the day's cuts.
2. Enter its moves.
3. Start the next day with `PUT /today`, from 06:00 UTC.

Once the day has changed, work that wasn't entered is taken as not done. So a drive that wasn't entered on its own day costs today's hours, as part of the cut or move that it leads to. A cut for an earlier day is still accepted, but any slip and delay that the change caused stay on record, and the cut may add a `sooner` slip.

## How it predicts
- **Ripeness.** A day's warmth is the mean of its low and high, each held between 32 and 86 °F, less 32. A crop is ripe on the morning after its warmth since sowing reaches 4,200 degree days for winter wheat, 3,300 for spring wheat, or the field's own `degree_days`. Winter wheat that's sown from July through December counts at most 1,200 of those before January 1, with or without its own `degree_days`. A day with no reading is dry, and has its month's normal temperature.
- **Drying.** A field holds up to 2 inches of rain, and is too wet on a day when it has 0.05 or more, counting that day's rain. Each day it drains 0.40 on sand, 0.25 on loam or 0.15 on clay, and loses 0.01 more for every four degree days.
- **Machines.** A working day has ten hours, for both driving and cutting. A trip is its miles north or south plus its miles east or west. Each machine takes a field that it can start on the earliest day. Among those it prefers a farm that's due on that day, then, while its run holds it, the farm that's listed first, and then the field that it can start soonest, allowing half an hour for each day longer that a crop has been ripe. Ties go to the shorter drive, both between fields and between machines. That's a rule of thumb, and may not give the least loss.
- **Promises.** A farm is due on the last day of the window that it had before this revision, unless a recorded cut or an earlier planned visit has reached it. This looks at the last day alone, so a window can still be missed that another schedule would have kept.
- **Runs.** A machine on a run works only on the run's farms, and waits for them to ripen or dry. It sets out for another farm only when their last acre has been cut, by whichever machine, or on the morning after `through` if that's sooner. Other machines may still work on those farms, and a farm may be on several runs. A run stays until it's replaced or removed, so a new field or an undone cut can hold the machine again. A canceled farm leaves every run. Cuts and moves that are entered off the run are still accepted. The slips and delays from setting or removing a run have the trigger `run`.
- **Windows.** A window reaches a day either side of the arrival for each week to go, from one day up to 14. It's then only trimmed, until the arrival falls outside it. That adds a slip to the record, and the farm gets a new window. So a correction that moves a farm's arrival gives it the window that a new booking would get, unless the arrival is still inside the old window. Then it gets only the days that are in both, and no slip.
- **Loss.** An acre loses 0.25% of its yield for each day that it stands ripe.

## What's proved, and what isn't
The numbers are those of the rules in NOTES.md. The proofs trust sign-in and the store, and are about what has been saved. That a request saves the values that it sent, and that a reply's JSON has the right ones, are only tested.

**The schedule.** These are proved after every request and every daily revision. "Today" is the day of the last revision, and data from an earlier release is covered from its first revision after the upgrade.
- **Ripe and dry (1).** Every visit, in the schedule and in the farmer's record, is today or later, on a day when that field is ripe and dry by the figures above. So none is planned on a day with 0.05 inches of rain, on the day after 0.6 inches, or in the three days after 2 inches.
- **Acres (2).** A field's acres cut and remaining add up to its size, and its planned and unscheduled acres add up to those remaining, both as stored and in the farmer's record.
- **Arrival and window (4).** The arrival is the farm's earliest cut, or else its earliest visit. The window holds it, and reaches no further than is described above. The farmer's record shows the saved ones.
- **Driving (5).** No machine has two visits at once. It has time to drive from its last known place to its first visit, and from each to the next, and to cut the acres by nightfall. A planned trip starts only once the machine is in service, and has had time for today's recorded cuts.
- **Today's hours (16).** A planned trip also starts only after each cut and move that the machine remembers, with the drive to it counted on that entry's own day, up to nightfall.
- **Runs (9).** A machine isn't planned to set out for a farm that's off its run until the run has ended: on the morning after `through`, or when the planned visits have cut the last acre on the run's farms.
- **Loss.** Each field's last day and loss are those of its cuts and visits, at the rate above, with unscheduled acres wholly lost. It never loses more than its crop.

Rule 5 is proved only of planned trips. Cuts and moves that the boss enters are believed, however far apart they are. That a machine remembers all of today's, in order, is only tested. It's proved that changing a machine keeps a move that's still to come, on the day that was asked for, unless it's given another place. The rest of finding a machine's last known place is only tested.

It's also only tested that the distances are right, that the scheduler books all that it can and in the order described above, and that a run holds its machine until today's recorded cuts have ended, and no longer than it has to.

**Each revision.** These are proved:
- **Slips (3, 4).** A farm gets a slip exactly when its arrival is outside the promised window. The slip has that window, the new arrival, the revision's trigger, and the one reason that's true of that farm's fields. With no slip, the new window lies inside the old one. The reason `no_machine` means that a field was fit to cut in what's left of the window, and not that no other schedule could have got there.
- **Delays.** Comparing a farm's old and new forecasts finds each delayed field once, with the loss that was added.

Only tested: that each request gives the right trigger, the wording and paging of slips, that the delays are saved, and the boss's pages and totals.

**Corrections (13, 15).** These are proved:
- A corrected farm keeps its farmer, its fields and their cuts. Machines, runs and other farms' bookings stay as they were, though those farms' dates can move.
- Nobody can change the place of a farm that has a cut, not even the boss.

Only tested: that a good correction is accepted, that whatever it leaves out stays, that a new name shows everywhere, and that a refused one changes nothing (14). Working out a moved arrival's new window is proved, but that a correction saves just that window is only tested.

**The crew's day (8).** By the server's clock, these are proved:
- The saved day never goes back, even if the clock does.
- A day begins no sooner than 06:00 UTC on its date, and before 15:00 only in a change by the boss.
- No revision is made for a day after 15:00 on the next.

Only tested: that the daily revision comes at 15:00 and after an outage, and the replies of `GET /today` and `PUT /today`.

**Who may do what (6, 7).** These are proved:
- An unapproved farmer can't change a farm, or any forecast except by the revision for a new day.
- Only the boss changes an approval, apart from one upgrade of older data, which approves only owners of farms.
- Only the boss changes stations, weather, machines or runs, and only its farmer or the boss changes a farm.
- Only its farmer and the boss can read a farm, its forecast or its slips. The service itself reads them all, to revise the schedule and to check its rules.
- Whatever id a farmer gives `GET /farms/:id`, the record or the refusal doesn't depend on another farmer's saved farm or forecast. A slip reads the same whichever other farm set it off.

A revision still carries some things from one farm to another, as when your dates show that the machines are busy. NOTES.md lists those. Nothing is proved about what other replies, or their timing, give away.

Only tested: that the boss's approval reaches the account that it names, and that the upgrade approves every owner. That only the boss can read the machines and the delays. That no reply reveals a booking that moves nobody, the names and yield of one that does, or which farms are on a run (12).

**Passwords and bosses (17).** The compiler checks that no code lets a shut-out account back in, or changes an account's role. That a start shuts out the right bosses, and that old passwords and tokens stop working, are only tested, against a model of drawn restarts, logins and changes of password.

**Previews (10).** The compiler checks that a preview saves nothing. That its reply matches what setting the run then does is only tested.

**Checked on every change, but not proved.** A change is refused if it breaks one of these:
- A window only narrows unless a slip is saved with it, whatever code changes it.
- A slip stays for as long as its farm is booked, even through a correction (13).
- Only the boss changes what has been cut.
- The limits on stations, machines, farms and the crew's fields.

**Also only tested:** that sending the same run or weather again moves nothing (11), that an entry of weather is saved whole and the order of its stations makes no difference (18), that a canceled farm is no longer shown on a run, that acknowledged changes survive crashes and retries, that a new place's longitude has to be below 0, and that older data still opens. Generated seasons are played through the API, and after each step every record, route, run, preview, slip, loss and delay is compared with a slow model that shares no code with the service. Generated requests search every route for leaks and panics.
