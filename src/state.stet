// The stored data. state_rules.stet has the rules that every change to it has to pass.
part state_rules

import server/private_rows { Private, Reader }
import server/saved_state { Tx }
import server/store
import ./calendar { Day }
import ./cause { Slip }
import ./delay { Delay }
import ./field { Cut, Field }
import ./forecast { Forecast }
import ./record_rules
import ./roads { Place }
import ./schedule { AcresPerHour, Mph }
import ./track { Track }
import ./weather { Normals, Reading }

pub const boss_role = 1

pub type Name = Text where 1 <= it.size <= 200

// A place whose weather the boss enters. It stands for the farms around it.
pub data Station { name: Name, normals: Normals }

// The farms that the boss has sent a machine to, in order. A canceled farm stays in the saved list,
// since a farmer's change can't edit a machine. So show a run by `State.run_of`.
pub data Run { farms: List<Text>, through: Day }

// A combine, which is given no work before the morning of `available_from`. That's its first day,
// the day of a move or the end of a breakdown, whichever the boss last gave.
pub data Machine {
  name: Name,
  acres_per_hour: AcresPerHour,
  road_mph: Mph,
  available_from: Day,
  track: Track,
  run: Run? = none,
}

pub Machine is store.Row {
  version = 2
  fn upgrade(take old: MachineV1) -> Machine {
    Machine {
      name: old.name,
      acres_per_hour: old.acres_per_hour,
      road_mph: old.road_mph,
      available_from: old.available_from,
      track: Track.for_older_data(old.place, old.available_from),
    }
  }
}

data MachineV1 {
  name: Name,
  acres_per_hour: AcresPerHour,
  road_mph: Mph,
  place: Place,
  available_from: Day,
}

pub MachineV1 is store.Row

// One farm's booking for one harvest.
pub data Farm { name: Name, station: Text, place: Place, fields: List<Field> = [] }

pub fn Farm.find_field(self, id: Str) -> Size? { @fields.find_where(entry => entry.id == id) }

pub fn Farm.cuts(self) -> List<Cut> { @fields.flat_map(entry => entry.cuts) }

pub fn Farm.is_harvested(self) -> Bool {
  not @fields.is_empty() and @fields.all(entry => entry.remaining == 0)
}

// `field_count` keeps one total for all farms, under the key 0.
pub data FarmIndexes { owner: store.Index<Text>, field_count: store.Index<Int> }

pub FarmIndexes is store.Indexes<Text, Private<Farm>> {
  fn add_keys(edit self, _id: Text, stored: Private<Farm>) {
    @owner.add(stored.owner)
    @field_count.add_amount(0, stored.read_for_index(@field_count).fields.size)
  }
}

pub type State {
  pub stations: store.Table<Text, Station> = store.Table(),
  pub readings: store.Table<(Text, Day), Reading> = store.Table(),  // by station and day
  pub machines: store.Table<Text, Machine> = store.Table(),
  pub farms: store.Table<Text, Private<Farm>, store.InMemory, FarmIndexes> = store.Table(),
  pub approvals: store.Table<Text, Bool> = store.Table(),  // by account
  pub has_approvals: Bool = false,  // It's false in data from before there were any.

  // revision.stet works these out from the tables above.
  pub forecasts: store.Table<Text, Private<Forecast>> = store.Table(),  // by farm
  pub slips: store.Table<(Text, Int), Private<Slip>> = store.Table(),   // by farm and revision
  pub delays: store.Table<Int, Delay> = store.Table(),                  // by revision
  pub revisions: Int = 0,
  pub revised_on: Day? = none,
}

pub State is store.Tables

// "Today", in every rule. A day has begun for good once it has had a revision.
pub fn State.today(self, now: Moment) -> Day { calendar.crew_day(@revised_on, now) }

pub fn State.is_approved(self, account_id: Str) -> Bool { @approvals.get(account_id) == true }

// The machine's run, less the farms that have been canceled.
pub fn State.run_of(self, machine: Machine) -> Run? {
  run = try machine.run
  farms = run.farms.filter(id => @farms.has(id))
  if farms.is_empty() { none } else { Run { farms, through: run.through } }
}

pub fn State.farm_owners(self) -> List<Text> { @farms.all().values().map(stored => stored.owner) }

pub const database = saved_state.Database<State>.new()

pub State is saved_state.Stored {
  keeps_members = true
  keeps_jobs = true

  fn rules(before: State, after: State, edit tx: Tx) {
    // A new table won't compile until it's listed here, as a reminder to give it a rule. Only
    // `delays` has none.
    State {
      stations: _,
      readings: _,
      machines: _,
      farms: _,
      approvals: _,
      has_approvals: _,
      forecasts: _,
      slips: _,
      delays: _,
      revisions: _,
      revised_on: _,
    } = after

    // Who may change what: rules 6 and 7 in NOTES.md.
    only_the_boss_runs_the_crew(before, after, edit tx)
    only_the_boss_approves(before, after, edit tx)
    only_the_approved_book(before, after, edit tx)
    farmers_keep_to_their_farms(before, after, edit tx)
    only_the_boss_enters_cuts(before, after, edit tx)

    // The calendar: rule 8.
    the_day_never_goes_back(before, after, edit tx)
    no_day_begins_early(before, after, edit tx)
    no_day_ends_late(before, after, edit tx)

    // What a farmer is promised: rules 3, 4, 13 and 15.
    a_cut_farm_stays_put(before, after, edit tx)
    every_entry_is_revised(before, after, edit tx)
    windows_narrow_or_slip(before, after, edit tx)
    slips_stay(before, after, edit tx)

    the_crew_has_room(after, edit tx)

    // No route or job can leave a forecast that's out of step with what has been entered. This is
    // only proved, and never runs.
    if not tx.skips_proof {
      proved require if record_rules.is_up_to_date(before) { record_rules.is_up_to_date(after) }
    }
  }
}
