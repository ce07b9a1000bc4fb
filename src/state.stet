// The stored data, and the rules that every change to it has to pass.
import server/private_rows { Private, Reader }
import server/saved_state { Tx }
import server/store
import ./calendar { Day }
import ./cause { Slip }
import ./delay { Delay }
import ./field { Cut, Field }
import ./forecast { Forecast }
import ./record_rules
import ./roads { Place }
import ./schedule { AcresPerHour, Mph }
import ./track { Track }
import ./weather { Normals, Reading }

pub const boss_role = 1

pub type Name = Text where 1 <= it.size <= 200

// A place whose weather the boss enters. It stands for the farms around it.
pub data Station { name: Name, normals: Normals }

// The farms that the boss has sent a machine to, in order. A canceled farm stays in the saved list,
// since a farmer's change can't edit a machine. So show a run by `State.run_of`.
pub data Run { farms: List<Text>, through: Day }

// A combine, which is given no work before the morning of `available_from`. That's its first day,
// the day of a move or the end of a breakdown, whichever the boss last gave.
pub data Machine {
  name: Name,
  acres_per_hour: AcresPerHour,
  road_mph: Mph,
  available_from: Day,
  track: Track,
  run: Run? = none,
}

pub Machine is store.Row {
  version = 2
  fn upgrade(take old: MachineV1) -> Machine {
    Machine {
      name: old.name,
      acres_per_hour: old.acres_per_hour,
      road_mph: old.road_mph,
      available_from: old.available_from,
      track: Track.for_older_data(old.place, old.available_from),
    }
  }
}

data MachineV1 {
  name: Name,
  acres_per_hour: AcresPerHour,
  road_mph: Mph,
  place: Place,
  available_from: Day,
}

pub MachineV1 is store.Row

// One farm's booking for one harvest.
pub data Farm { name: Name, station: Text, place: Place, fields: List<Field> = [] }

pub fn Farm.find_field(self, id: Str) -> Size? { @fields.find_where(entry => entry.id == id) }

pub fn Farm.cuts(self) -> List<Cut> { @fields.flat_map(entry => entry.cuts) }

pub fn Farm.is_harvested(self) -> Bool {
  not @fields.is_empty() and @fields.all(entry => entry.remaining == 0)
}

// `field_count` keeps one total for all farms, under the key 0.
pub data FarmIndexes { owner: store.Index<Text>, field_count: store.Index<Int> }

pub FarmIndexes is store.Indexes<Text, Private<Farm>> {
  fn add_keys(edit self, _id: Text, stored: Private<Farm>) {
    @owner.add(stored.owner)
    @field_count.add_amount(0, stored.read_for_index(@field_count).fields.size)
  }
}

pub type State {
  pub stations: store.Table<Text, Station> = store.Table(),
  pub readings: store.Table<(Text, Day), Reading> = store.Table(),  // by station and day
  pub machines: store.Table<Text, Machine> = store.Table(),
  pub farms: store.Table<Text, Private<Farm>, store.InMemory, FarmIndexes> = store.Table(),
  pub approvals: store.Table<Text, Bool> = store.Table(),  // by account
  pub has_approvals: Bool = false,  // It's false in data from before there were any.

  // revision.stet works these out from the tables above.
  pub forecasts: store.Table<Text, Private<Forecast>> = store.Table(),  // by farm
  pub slips: store.Table<(Text, Int), Private<Slip>> = store.Table(),   // by farm and revision
  pub delays: store.Table<Int, Delay> = store.Table(),                  // by revision
  pub revisions: Int = 0,
  pub revised_on: Day? = none,
}

pub State is store.Tables

// "Today", in every rule. A day has begun for good once it has had a revision.
pub fn State.today(self, now: Moment) -> Day { calendar.crew_day(@revised_on, now) }

pub fn State.is_approved(self, account_id: Str) -> Bool { @approvals.get(account_id) == true }

// The machine's run, less the farms that have been canceled.
pub fn State.run_of(self, machine: Machine) -> Run? {
  run = try machine.run
  farms = run.farms.filter(id => @farms.has(id))
  if farms.is_empty() { none } else { Run { farms, through: run.through } }
}

pub fn State.farm_owners(self) -> List<Text> { @farms.all().values().map(stored => stored.owner) }

pub const database = saved_state.Database<State>.new()

fn cuts_in(row: Private<Farm>?, reader: Reader) -> List<Cut> {
  if row is some(stored) and stored.read(reader) is some(farm) { farm.cuts() } else { [] }
}

// Whether this hour of this day has come, in UTC.
fn has_struck(hour: Int, day: Int, now: Moment) -> Bool {
  (day * 24 + hour) * 3_600_000 <= now.ms()
}

pub State is saved_state.Stored {
  keeps_members = true
  keeps_jobs = true

  fn rules(before: State, after: State, edit tx: Tx) {
    // A new table won't compile until it's listed here. Give it a rule, or write `name: _`.
    State {
      stations,
      readings,
      machines,
      farms,
      approvals,
      has_approvals,
      forecasts,
      slips,
      delays: _,
      revisions,
      revised_on,
    } = after

    is_boss = tx.role >= boss_role
    by_boss = stations.all_changes(before.stations, (_, _, _) => is_boss)
      and readings.all_changes(before.readings, (_, _, _) => is_boss)
      and machines.all_changes(before.machines, (_, _, _) => is_boss)
    kept_by_boss = tx.keeps_rule("only the boss changes stations, weather and machines", by_boss)
    proved require kept_by_boss

    // Older data is upgraded once, and only those who own a farm are approved by that.
    is_upgrade = has_approvals and not before.has_approvals
    is_boss_approval = (is_upgrade or has_approvals == before.has_approvals)
      and approvals.all_changes(before.approvals, (id, _, _) => {
        is_boss or (is_upgrade and before.farm_owners().has(id))
      })

    kept_boss_approval = tx.keeps_rule("only the boss approves", is_boss_approval)
    proved require kept_boss_approval

    // The daily revision is made for nobody.
    by_approved = is_boss
      or before.is_approved(tx.user_id)
      or (farms.all_changes(before.farms, (_, _, _) => false)
        and (revised_on != before.revised_on
          or forecasts.all_changes(before.forecasts, (_, _, _) => false)))
    kept_by_approved = tx.keeps_rule("nobody who's unapproved changes the schedule", by_approved)
    proved require kept_by_approved

    is_onward = before.revised_on is none
      or revised_on is some(day) and before.revised_on is some(was) and was <= day
    kept_onward = tx.keeps_rule("the crew's day never goes back", is_onward)
    proved require kept_onward

    is_due = revised_on == before.revised_on
      or (revised_on is some(day) and has_struck(if is_boss { 6 } else { 15 }, day, tx.now))
    kept_due = tx.keeps_rule("a day begins at 15:00, or from 06:00 if the boss starts it", is_due)
    proved require kept_due

    is_current = revisions == before.revisions
      or (revised_on is some(day) and not has_struck(15, day + 1, tx.now))
    kept_current = tx.keeps_rule("no revision is made for a day that's over", is_current)
    proved require kept_current

    by_farmer = farms.all_old_rows(before.farms, farm => is_boss or farm.owner == tx.user_id)
      and farms.all_new_values(before.farms, farm => farm.owner, id => id == tx.user_id)
    kept_by_farmer = tx.keeps_rule("only its farmer or the boss changes a farm", by_farmer)
    proved require kept_by_farmer

    // The test above has shown that a farmer's change touches only their own farms.
    own = private_rows.read_as(tx.user_id)
    keeps_cuts = is_boss
      or farms.all_changes(
        before.farms,
        (_, old_row, new_row) => cuts_in(old_row, own) == cuts_in(new_row, own),
      )
    tx.guard_rule("only the boss changes what has been cut", keeps_cuts)

    // A machine's track has the place of each cut.
    stays_put = farms.all_changes(before.farms, (_, old_row, new_row) => {
      (was, stored) = (old_row else return true, new_row else return true)
      reader = private_rows.read_as(was.owner)
      farm = was.read(reader) else return false
      farm.cuts().is_empty() or stored.read(reader)?.place == farm.place
    })

    kept_put = tx.keeps_rule("a farm that has a cut keeps its place", stays_put)
    proved require kept_put

    is_unchanged = stations.all_old_rows(before.stations, _ => false)
      and readings.all_changes(before.readings, (_, _, _) => false)
      and machines.all_changes(before.machines, (_, _, _) => false)
      and farms.all_changes(before.farms, (_, _, _) => false)
    kept_revised = tx.keeps_rule(
      "whatever can move the schedule revises it",
      is_unchanged or revisions > before.revisions,
    )
    proved require kept_revised

    is_explained = forecasts.all_changes(before.forecasts, (id, old_row, _) => {
      stored = old_row else return true
      reader = private_rows.read_as(stored.owner)
      promised = stored.read(reader)?.window else return true
      is_kept = forecasts.get(id) is some(row)
        and row.read(reader)?.window is some(window)
        and promised.covers(window)
      is_kept or slips.count_under(id) > before.slips.count_under(id) or not farms.has(id)
    })

    tx.guard_rule("a window only narrows, unless the farm's record shows the cause", is_explained)

    is_lasting =
      slips.all_changes(before.slips, ((id, _), old_row, _) => old_row is none or not farms.has(id))
    tx.guard_rule("a cause stays on the record for as long as the farm is booked", is_lasting)

    tx.guard_rule(
      "there are at most 50 stations",
      stations.size() <= 50,
      message: "There are too many stations.",
    )

    tx.guard_rule(
      "there are at most 20 machines",
      machines.size() <= 20,
      message: "There are too many machines.",
    )

    // The boss may book on behalf of any number of farmers.
    tx.guard_rule(
      "a farmer has at most 10 farms, and the crew 500",
      farms.size() <= 500 and (is_boss or farms.count_by(it => it.owner, tx.user_id) <= 10),
      message: "There are too many farms.",
    )

    tx.guard_rule(
      "the crew has at most 2,000 fields",
      farms.sum_by(it => it.field_count, 0) <= 2_000,
      message: "The crew is fully booked.",
    )

    // No route or job can leave a forecast that's out of step with what has been entered. This is
    // only proved, and never runs.
    if not tx.skips_proof {
      proved require if record_rules.is_up_to_date(before) { record_rules.is_up_to_date(after) }
    }
  }
}
