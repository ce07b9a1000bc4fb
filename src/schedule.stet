// Assigns machines to fields.
//
// Time here is counted in working minutes. Each day has `minutes_per_day` of them and the nights
// have none, so a long road move carries on the next morning.
import ./calendar { Day }
import ./crop { Outlook }
import ./itinerary { Leg, Site }
import ./roads { Miles, Point }

pub const minutes_per_day = 600

// A machine doesn't start on a field with less than this left of the day.
const shortest_stint = 30

// A field that ripened a day earlier than another is worth this much more driving.
const minutes_per_day_ripe = 30

pub type Acres = Decimal(1)
pub type Area = Acres where 0 <= it <= 10_000
pub type AcresPerHour = Acres where 1 <= it <= 100
pub type Mph = Int where 1 <= it <= 70

// A machine's run. `positions` has where each farm is listed on it, or none for a farm that's off
// it. `cut_until` is when today's recorded cuts on those farms were over, or else this morning.
// Earlier days' cuts were over by then.
pub data Hold { positions: List<Size?>, through: Day, cut_until: Int }

// A machine, with where and when it's next free.
pub data Rig {
  id: Text,
  acres_per_hour: AcresPerHour,
  road_mph: Mph,
  point: Point,
  free_at: Int,
  hold: Hold? = none,
}

fn Rig.has_on_run(self, farm: Size) -> Bool {
  @hold is some(hold) and hold.positions[farm] is not none
}

// When the machine may set out for a farm that's off its run, going by what's been booked so far.
fn Rig.release_time(self, jobs: [Job]) -> Int {
  claim if @hold is some(hold) { itinerary.has_ended(hold, jobs, result) }

  hold = @hold else return @free_at
  morning_after = (hold.through + 1) * minutes_per_day
  var cut_by = hold.cut_until
  for job in jobs {
    if not @has_on_run(job.farm) { continue }
    if job.unscheduled > 0 { return morning_after }
    for visit in job.visits {
      cut_by = max(cut_by, visit.day * minutes_per_day + visit.start_minute + visit.minutes)
    }
  }

  min(cut_by, morning_after)
}

// When the machine can set out for this farm.
fn Rig.departure_for(self, farm: Size, released_at: Int) -> Int {
  if released_at <= @free_at or @has_on_run(farm) { @free_at } else { released_at }
}

// One machine's work on one field in one day, and the road move that brings it there. It begins
// `start_minute` into the working day.
pub data Visit {
  machine: Text,
  day: Day,
  start_minute: Int,
  minutes: Int,
  acres: Area,
  road_miles: Miles,
  road_minutes: Int,
}

// The uncut acres of one field, and the visits that are booked to cut them. Farms are numbered from
// 0, in the order of booking.
pub type Job {
  pub readonly farm: Size,
  pub readonly point: Point,
  pub readonly outlook: Outlook,
  pub readonly acres: Area,
  pub readonly visits: List<Visit> = [],
  pub readonly unscheduled: Area,
}
  claim every visit in @visits { crop.is_ripe_and_dry(@outlook, visit.day) }
  claim @visits.sum(visit => visit.acres.units) + @unscheduled.units == @acres.units

pub fn Job.new(farm: Size, point: Point, take outlook: Outlook, acres: Area) -> Job {
  Job { farm, point, outlook, acres, unscheduled: acres }
}

pub fn cutting_minutes(acres: Acres, rate: AcresPerHour) -> Int {
  (acres.units * 60).ceil_div(rate.units)
}

pub fn driving_minutes(miles: Miles, speed: Mph) -> Int { (miles * 60).ceil_div(speed) }

// When a machine could start on a job.
data Slot { day: Int, start_minute: Int, road_miles: Miles, road_minutes: Int }

fn Job.first_slot(self, rig: Rig, leaves_at: Int, through: Int = Int.max_value()) -> Slot? {
  claim if result is some(slot) { crop.is_ripe_and_dry(@outlook, slot.day) }

  road_miles = roads.miles_between(rig.point, @point)
  road_minutes = driving_minutes(road_miles, rig.road_mph)
  arrives_at = leaves_at + road_minutes
  first_day = (arrives_at + shortest_stint - 1).floor_div(minutes_per_day)
  day = try @outlook.next_workable(first_day, through)
  Slot { day, start_minute: max(arrives_at - day * minutes_per_day, 0), road_miles, road_minutes }
}

// Books the machine until the job or the day is done.
fn Job.book(edit self, edit rig: Rig, leaves_at: Int) {
  proved require @unscheduled > 0 and rig.free_at <= leaves_at
  claim @farm == old @farm
  claim @outlook == old @outlook and @acres == old @acres and identical(@point, old @point)

  // It adds one visit, which the machine can drive to from where it was, and leaves it there.
  claim @visits.last() is some(visit)
    and @visits == old @visits + [visit]
    and visit.machine == rig.id
    and roads.measure(old rig.point, @point) == visit.road_miles
    and leaves_at + visit.road_minutes <= itinerary.start_of(visit)
    and itinerary.has_enough_time(rig, visit)
    and rig.free_at == itinerary.end_of(visit)
  claim identical(rig, Rig { ..old rig, point: @point, free_at: rig.free_at })

  Slot { day, start_minute, road_miles, road_minutes } =
    @first_slot(rig, leaves_at) else panic("a job is only chosen if it has a slot")
  by_nightfall = Acres.units(rig.acres_per_hour.units * (minutes_per_day - start_minute) / 60)
  acres = min(@unscheduled, by_nightfall)
  minutes = cutting_minutes(acres, rig.acres_per_hour)
  @visits.push(Visit {
    machine: rig.id,
    day,
    start_minute,
    minutes,
    acres,
    road_miles,
    road_minutes,
  })

  @unscheduled -= acres
  rig.point = @point
  rig.free_at = day * minutes_per_day + start_minute + minutes
}

// A machine's next job. Of two choices, it takes the one with the lower `rank`.
data Choice { job: Size, starts_at: Int, rank: Rank }

// A drive costs no time if the machine would be waiting anyway, so the miles settle many ties.
data Rank is Ordered {
  day: Int,
  can_wait: Bool,
  position_on_run: Int,
  weighted_start: Int,
  road_miles: Miles,
}

fn Rig.rank_of(
  self,
  farm: Size,
  due: [Day?],
  starts_at: Int,
  ripe_on: Int,
  road_miles: Miles,
) -> Rank {
  day = starts_at.floor_div(minutes_per_day)
  Rank {
    day,
    can_wait: not (due[farm] is some(last) and last == day),

    // Until `through` is over, a farm that's off the run is only open once the run's are all cut.
    position_on_run: if @hold is some(hold) and day <= hold.through {
      hold.positions[farm] else 0
    } else {
      0
    },
    weighted_start: starts_at.floor_mod(minutes_per_day) + ripe_on * minutes_per_day_ripe,
    road_miles,
  }
}

// Picks a job that the machine can start on the earliest possible day, so it never waits by a wet
// field while it could reach a dry one. Among those, it prefers a farm that's due, then follows its
// run, and then weighs the drive against how long the crop has stood. A tie goes to the nearest,
// and then to the first in the list.
fn choose(jobs: [Job], due: [Day?], rig: Rig, released_at: Int) -> Choice? {
  claim if result is some(choice) { choice.job < jobs.size and jobs[choice.job].unscheduled > 0 }

  var best: Choice? = none
  for index, job in jobs {
    if job.unscheduled == 0 { continue }
    ripe_on = job.outlook.ripe_on else continue
    leaves_at = rig.departure_for(job.farm, released_at)

    // Most jobs would lose even if they were dry and next door, so they aren't measured.
    at_best = rig.rank_of(job.farm, due, max(leaves_at, ripe_on * minutes_per_day), ripe_on, 0)
    if best is some(other) and other.rank <= at_best { continue }

    slot =
      job.first_slot(rig, leaves_at, through: best?.rank.day else Int.max_value()) else continue
    starts_at = slot.day * minutes_per_day + slot.start_minute
    rank = rig.rank_of(job.farm, due, starts_at, ripe_on, slot.road_miles)
    if best is some(other) and other.rank <= rank { continue }
    best = Choice { job: index, starts_at, rank }
  }

  best
}

// A machine chooses only when its turn comes, since an earlier choice would often be taken by then.
// `undecided` has a time before which it can't start, and `idle` means that it has nothing left.
type Intent = undecided(Int) | chosen(Choice) | idle

// The machine that starts soonest goes first, and of several, the one with the shortest drive. One
// that hasn't chosen may have no drive at all.
fn Intent.turn(self) -> (Int, Int) {
  match self {
    :undecided(time) => (time, 0)
    :chosen(choice) => (choice.starts_at, choice.rank.road_miles)
    :idle => (Int.max_value(), 0)
  }
}

// After a visit to this farm, a machine chooses again if its job is finished, or if it chose the
// farm for being due. None can find an earlier day than it did.
fn reconsider(edit intents: List<Intent>, rigs: [Rig], jobs: [Job], farm: Size) {
  for index, rig in rigs {
    :chosen(choice) = intents[index] else continue
    job = jobs[choice.job]
    if job.unscheduled == 0 or (job.farm == farm and not choice.rank.can_wait) {
      intents[index] = :undecided(max(rig.free_at, choice.rank.day * minutes_per_day))
    }
  }
}

spec fn are_release_times(times: [Int], rigs: [Rig], jobs: [Job]) -> Bool {
  times.size == rigs.size and every at, rig in rigs {
    if rig.hold is some(hold) { itinerary.has_ended(hold, jobs, times[at]) }
  }
}

// A job on this farm is finished, which may end a run. Its machine then has more to choose from.
fn end_runs(
  edit intents: List<Intent>,
  edit released_at: List<Int>,
  rigs: [Rig],
  jobs: [Job],
  farm: Size,
) {
  proved require are_release_times(released_at, rigs, jobs)
  claim are_release_times(released_at, rigs, jobs)

  for index, rig in rigs {
    if not rig.has_on_run(farm) { continue }
    time = rig.release_time(jobs)
    if time < released_at[index] {
      released_at[index] = time
      intents[index] = :undecided(rig.free_at)
    }
  }
}

pub spec fn sites_of(jobs: [Job]) -> [Site] {
  jobs.map(job => Site { point: job.point, visits: job.visits })
}

// They're the same fields, whatever has been booked.
spec fn are_same_fields(jobs: [Job], before: [Job]) -> Bool {
  jobs.size == before.size and every at, job in jobs {
    job.farm == before[at].farm
      and job.outlook == before[at].outlook
      and job.acres == before[at].acres
      and identical(job.point, before[at].point)
  }
}

// Books visits in order of their start, until no machine can get to any acre that's left. `due`
// has the day on which each farm is due, if there's one.
pub fn assign(edit jobs: List<Job>, take rigs: List<Rig>, take due: List<Day?>) {
  proved require every job in jobs { job.visits.is_empty() }
  proved require every j in 0..rigs.size {
    every i in 0..j { rigs[i].id != rigs[j].id }
  }

  claim are_same_fields(jobs, old jobs)
  claim itinerary.is_drivable(sites_of(jobs), old rigs)
  claim itinerary.has_no_overlap(sites_of(jobs))
  claim every job in jobs { itinerary.wait_for_machines(job.visits, old rigs) }
  claim every rig in old rigs { itinerary.keeps_to_run(rig, jobs) }

  var intents = rigs.map(rig => Intent.undecided(rig.free_at))
  var released_at = rigs.map(rig => rig.release_time(jobs))
  spec crew = rigs
  spec var legs = List<Leg>()
  loop {
    invariant every intent in intents {
      if intent is :chosen(choice) { choice.job < jobs.size and jobs[choice.job].unscheduled > 0 }
    }

    // `legs` has what's been booked so far, and each machine stands at the end of its share.
    invariant itinerary.is_itinerary_for(legs, sites_of(jobs), crew)
    invariant itinerary.leads_to(legs, crew, rigs)
    invariant every job in jobs {
      itinerary.wait_for_machines(job.visits, crew) and itinerary.are_over(job.visits, rigs)
    }

    invariant itinerary.has_no_overlap(sites_of(jobs))

    // A run that has ended stays ended, since a finished job gets no more visits.
    invariant are_release_times(released_at, rigs, jobs)
    invariant every rig in crew { itinerary.keeps_to_run(rig, jobs) }

    next = intents.find_min_by(intent => intent.turn()) else break
    match intents[next] {
      :idle => break
      :undecided(_) => {
        intents[next] = if choose(jobs, due, rigs[next], released_at[next]) is some(choice) {
          :chosen(choice)
        } else {
          :idle
        }
      }
      :chosen(choice) => {
        farm = jobs[choice.job].farm
        leaves_at = rigs[next].departure_for(farm, released_at[next])
        jobs[choice.job].book(edit rigs[next], leaves_at)
        spec job = jobs[choice.job]
        spec legs = legs
          + [Leg { site: choice.job, point: job.point, visit: job.visits[job.visits.size - 1] }]
        intents[next] = :undecided(rigs[next].free_at)
        due[farm] = none
        reconsider(edit intents, rigs, jobs, farm)
        if jobs[choice.job].unscheduled == 0 {
          end_runs(edit intents, edit released_at, rigs, jobs, farm)
        }
      }
    }
  }
}
