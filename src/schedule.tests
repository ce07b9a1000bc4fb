import ./promise { Arrival }
import ./roads { Latitude, Longitude, Place }

// A degree of latitude is 69 miles.
fn point(latitude: Latitude) -> Point { Place { latitude, longitude: -98 }.point() }

fn field(
  acres: Area,
  ripe_on: Int,
  latitude: Latitude = 37,
  wet_on: [Int] = [],
  farm: Size = 0,
) -> Job {
  wet = List.filled_by(60, day => wet_on.has(day))
  Job(farm, point(latitude), Outlook { sown: 0, ripe_on, wet }, acres)
}

// It cuts 100 acres in a day.
fn combine(id: Str, latitude: Latitude = 37, road_mph: Mph = 10) -> Rig {
  Rig { id, acres_per_hour: 10, road_mph, point: point(latitude), free_at: 0 }
}

const farm_count = 4
const none_due: List<Day?> = [none, none, none, none]

// Describes each job's visits, as "machine day+minute acres".
fn plan(take jobs: List<Job>, rigs: [Rig], due: [Day?] = none_due) -> List<Text> {
  assign(edit jobs, copy rigs, copy due)
  jobs.map(job => {
    job.visits
      .map(visit => "{visit.machine} {visit.day}+{visit.start_minute} {visit.acres}")
      .join(", ")
  })
}

test "a field waits until it's ripe, and work stops while it's wet" {
  expect plan([field(250, 5, wet_on: [6, 7])], [combine("a")])
    == ["a 5+0 100.0, a 8+0 100.0, a 9+0 50.0"]
}

test "machines share a large field" {
  expect plan([field(250, 5)], [combine("a"), combine("b")])
    == ["a 5+0 100.0, b 5+0 100.0, a 6+0 50.0"]
}

test "a slow road move takes working days" {
  // 138 miles at 10 mph is 828 minutes.
  expect plan([field(100, 0), field(10, 0, 39)], [combine("a")]) == ["a 0+0 100.0", "a 2+228 10.0"]
}

test "a machine drives ahead to meet a field as it ripens" {
  expect plan([field(10, 5, 39)], [combine("a")]) == ["a 5+0 10.0"]
}

test "rain reorders the fields" {
  north = field(50, 2, 38)
  expect plan([field(100, 1), north], [combine("a")]) == ["a 1+0 100.0", "a 2+414 31.0, a 3+0 19.0"]
  expect plan([field(100, 1, wet_on: [1, 2, 3]), north], [combine("a")])
    == ["a 4+0 100.0", "a 2+0 50.0"]
}

test "the crop that has stood longest goes first, unless it's too far to drive" {
  late = Rig { ..combine("a", road_mph: 69), free_at: 10 * minutes_per_day }
  expect plan([field(10, 9), field(10, 1, 38)], [late]) == ["a 10+180 10.0", "a 10+60 10.0"]
  expect plan([field(10, 9), field(10, 8, 38)], [late]) == ["a 10+0 10.0", "a 10+120 10.0"]
}

test "each field gets the machine that's nearest" {
  expect plan([field(50, 0), field(50, 0, 40)], [combine("a", 40), combine("b")])
    == ["b 0+0 50.0", "a 0+0 50.0"]
}

test "a distant machine isn't sent to a field where another stands idle" {
  expect plan([field(100, 10)], [combine("far", 32), combine("near")]) == ["near 10+0 100.0"]
}

test "a machine doesn't leave its own field for one that ripens on the same day" {
  expect plan([field(200, 10, 38), field(200, 10, 33)], [combine("a", 33), combine("b", 38)])
    == ["b 10+0 100.0, b 11+0 100.0", "a 10+0 100.0, a 11+0 100.0"]
}

test "a machine doesn't start in the last half hour of the day" {
  expect plan([field(95, 0), field(5, 0)], [combine("a")])[1] == "a 0+570 5.0"
  expect plan([field(95.1, 0), field(5, 0)], [combine("a")])[1] == "a 1+0 5.0"
}

test "acres that no machine can reach stay unscheduled" {
  var jobs: List<Job> = [field(250, 59)]
  assign(edit jobs, [], none_due)
  expect jobs[0].unscheduled == 250
  assign(edit jobs, [combine("a")], none_due)
  expect jobs[0].unscheduled == 150
}

test "a farm goes first on the day that it's due, and one visit is enough" {
  jobs: List<Job> = [field(300, 0), field(200, 1, farm: 1)]
  expect plan(jobs, [combine("a")], [none, 2])[1] == "a 2+0 100.0, a 4+0 100.0"
  expect plan(jobs, [combine("a")], [none, each(0, 9)])[1] == "a 3+0 100.0, a 4+0 100.0"
}

test "only one machine is drawn to a farm that's due" {
  jobs: List<Job> = [field(900, 0), field(100, 1, farm: 1), field(100, 1, farm: 1)]
  expect plan(jobs, [combine("a"), combine("b")], [none, 2])[1..] == ["a 2+0 100.0", "a 5+0 100.0"]
}

test "a machine doesn't pass up a day's work for a farm that's due on the next" {
  expect plan([field(10, 0, 38), field(10, 1, 36, farm: 1)], [combine("a")], [none, 1])
    == ["a 0+414 10.0", "a 2+102 10.0"]
}

fn Rig.on_run(self, farms: [Int], through: Day) -> Rig {
  positions = List<Size?>.filled_by(farm_count, farm => farms.find(farm))
  Rig { ..self, hold: Hold { positions, through, cut_until: 0 } }
}

test "a run holds its machine until its last acre is cut, or its last day is over" {
  jobs: List<Job> = [field(50, 5), field(10, 0, 38, farm: 1)]
  expect plan(jobs, [combine("a").on_run([0], each(5, 9))]) == ["a 5+0 50.0", "a 6+114 10.0"]
  expect plan(jobs, [combine("a").on_run([0], 2)]) == ["a 5+0 50.0", "a 3+414 10.0"]
  expect plan(jobs, [combine("a").on_run([2], 9)]) == plan(jobs, [combine("a")])
}

test "a machine waits for another to finish its run" {
  jobs: List<Job> = [field(50, 2), field(10, 0, 40, farm: 1)]
  expect plan(jobs, [combine("a", 40).on_run([0], 9), combine("b").on_run([0], 9)])
    == ["b 2+0 50.0", "a 2+300 10.0"]
}

test "a run's order counts after a farm that's due, and only through its last day" {
  jobs: List<Job> = [field(100, 2), field(100, 2, farm: 1)]
  expect plan(jobs, [combine("a").on_run([1, 0], 2)])[1] == "a 2+0 100.0"
  expect plan(jobs, [combine("a").on_run([1, 0], 1)])[1] == "a 3+0 100.0"
  expect plan(jobs, [combine("a").on_run([1, 0], 2)], [2, none])[1] == "a 3+0 100.0"
}

type SomeFarm = Int where 0 <= it < farm_count
type SomeDay = Int where 0 <= it < 20
type Nearby = Int where 0 <= it <= 30
type SomeAcres = Int where 0 <= it <= 3_000
data Spot { north: Nearby, east: Nearby }

data SomeField {
  farm: SomeFarm,
  tenths: SomeAcres,
  ripe_on: SomeDay,
  spot: Spot,
  wet_on: [SomeDay; 4],
}

data SomeRun { farms: List<SomeFarm>, through: SomeDay }
data SomeRig { rate: AcresPerHour, mph: Mph, spot: Spot, free_at: u16, run: SomeRun? }

fn Spot.point(self) -> Point {
  Place {
    latitude: Latitude.units(37_000_000 + @north * 100_000),
    longitude: Longitude.units(-98_000_000 + @east * 100_000),
  }.point()
}

fn jobs_from(fields: [SomeField]) -> List<Job> {
  fields.map(it => Job {
    ..field(Acres.units(it.tenths), it.ripe_on, wet_on: it.wet_on, farm: it.farm),
    point: it.spot.point(),
  })
}

fn rigs_from(machines: [SomeRig]) -> List<Rig> {
  List.filled_by(machines.size, at => {
    SomeRig { rate, mph, spot, free_at, run } = machines[at]
    rig = Rig {
      id: "{at}",
      acres_per_hour: rate,
      road_mph: mph,
      point: spot.point(),
      free_at: free_at % 3_000,
    }

    if run is some(it) { rig.on_run(it.farms, it.through) } else { rig }
  })
}

type SomeDueDays = [SomeDay?; farm_count]

fn due_from(days: SomeDueDays) -> List<Day?> { days.map(day => day.map(it => Day(it))) }

fn listing(rig: Rig, job: Job) -> Int? { (try rig.hold).positions[job.farm] }

// When the machine's run lets it set out for this job, as README.md words it.
fn let_go_at(rig: Rig, job: Job, jobs: [Job]) -> Int {
  hold = rig.hold else return 0
  if listing(rig, job) is not none { return 0 }
  on_run = jobs.filter(other => listing(rig, other) is not none)
  ends =
    on_run.flat_map(other => other.visits.map(it => it.day * 600 + it.start_minute + it.minutes))
  last_acre = if on_run.all(other => other.unscheduled == 0) {
    ends.max() else 0
  } else {
    Int.max_value()
  }

  min(last_acre, hold.through * 600 + 600)
}

// Has every machine look at every job before each visit.
fn assign_plainly(edit jobs: List<Job>, take rigs: List<Rig>, due: [Day?]) {
  loop {
    var picks = List<(Int, Int, Int, Int)>()
    for rig_at, rig in rigs {
      var options = List<(Int, Int, Int, Int, Int, Int, Int)>()
      for at, job in jobs {
        if job.unscheduled > 0
            and job.first_slot(rig, max(rig.free_at, let_go_at(rig, job, jobs))) is some(slot)
            and job.outlook.ripe_on is some(ripe) {
          is_reached = jobs.any(other => other.farm == job.farm and not other.visits.is_empty())
          urgency = if due[job.farm] == slot.day and not is_reached { 0 } else { 1 }
          is_held = rig.hold is some(hold) and slot.day <= hold.through
          order = if is_held { listing(rig, job) else 99 } else { 99 }
          weighted = slot.start_minute + ripe * 30
          options.push((slot.day, urgency, order, weighted, slot.road_miles, at, slot.start_minute))
        }
      }

      if options.min() is some((day, _, _, _, miles, at, minute)) {
        picks.push((day * 600 + minute, miles, rig_at, at))
      }
    }

    (_, _, rig_at, at) = picks.min() else return
    leaves_at = max(rigs[rig_at].free_at, let_go_at(rigs[rig_at], jobs[at], jobs))
    jobs[at].book(edit rigs[rig_at], leaves_at)
  }
}

test "the shortcuts don't change the schedule" (
  fields: List<SomeField>,
  machines: List<SomeRig>,
  due: SomeDueDays,
) {
  var quick = jobs_from(fields), plain = jobs_from(fields)
  assign(edit quick, rigs_from(machines), due_from(due))
  assign_plainly(edit plain, rigs_from(machines), due_from(due))
  expect quick.map(job => job.visits) == plain.map(job => job.visits)
}

// Rule 11. The windows that a schedule gives out are what the next revision starts from.
test "a schedule doesn't move for the windows that it has just given out" (
  fields: List<SomeField>,
  machines: List<SomeRig>,
  due: SomeDueDays,
) {
  var first = jobs_from(fields), again = jobs_from(fields)
  assign(edit first, rigs_from(machines), due_from(due))
  due_now = List.filled_by(farm_count, farm => {
    days = first.filter(job => job.farm == farm).flat_map(job => job.visits.map(it => it.day))
    promised = due[farm].map(last => promise.Window { first: last - 2, last })
    promise.next_window(promised, days.min().map(day => Arrival { day, is_actual: false }), 0)?.last
  })

  assign(edit again, rigs_from(machines), due_now)
  expect again.map(job => job.visits) == first.map(job => job.visits)
}

test "a field is started by the nearest of the machines that can be there first" (
  only: SomeField,
  machines: List<SomeRig>,
) {
  rigs = rigs_from(machines)

  // Each machine is tried alone, and the whole crew has to do as well as the best of them.
  expect first_start(only, rigs) == rigs.filter_map(rig => first_start(only, [rig])).min()
}

// The day and minute of the field's first visit, and the miles that are driven for it.
fn first_start(only: SomeField, rigs: [Rig]) -> (Int, Int, Int)? {
  var jobs = jobs_from([only])
  assign(edit jobs, copy rigs, none_due)
  visit = try jobs[0].visits.first()
  (visit.day, visit.start_minute, visit.road_miles)
}

test "when crops ripen together, a machine that's at one finishes it before driving off" (
  fields: List<SomeField>,
  ripe_on: SomeDay,
  mph: Mph,
) {
  var jobs =
    fields.map(it => Job { ..field(Acres.units(it.tenths + 1), ripe_on), point: it.spot.point() })

  rigs =
    List.filled_by(jobs.size, at => Rig { ..combine("{at}", road_mph: mph), point: jobs[at].point })
  assign(edit jobs, rigs, none_due)
  for at, job in jobs {
    last_start = job.visits.map(visit => (visit.day, visit.start_minute)).max()
    for visit in jobs.flat_map(other => other.visits) {
      if visit.machine == "{at}" and visit.road_miles > 0 {
        expect last_start is some(last) and last <= (visit.day, visit.start_minute)
      }
    }
  }
}

test "every machine's route can be driven and cut in the time that it has" (
  fields: List<SomeField>,
  machines: List<SomeRig>,
  due: SomeDueDays,
) {
  var jobs = jobs_from(fields)
  rigs = rigs_from(machines)
  assign(edit jobs, rigs, due_from(due))
  for rig in rigs {
    var route = jobs.flat_map(job => {
      own = job.visits.filter(visit => visit.machine == rig.id)
      own.map(visit => (visit, job.point, let_go_at(rig, job, jobs)))
    })

    route.sort_by(((visit, _, _)) => (visit.day, visit.start_minute))

    var at = rig.point, clock = rig.free_at
    for (visit, next, let_go) in route {
      start = visit.day * 600 + visit.start_minute
      expect (start - max(clock, let_go)) * rig.road_mph >= roads.miles_between(at, next) * 60
      expect 0 <= visit.start_minute and visit.start_minute + visit.minutes <= 600
      expect 0 < visit.acres.units * 60 <= visit.minutes * rig.acres_per_hour.units
      at = next
      clock = start + visit.minutes
    }

    // Acres are left over only if the machine couldn't have got to them by the last day.
    for job in jobs.filter(job => job.unscheduled > 0) {
      leaves_at = max(clock, let_go_at(rig, job, jobs))
      expect leaves_at + (roads.miles_between(at, job.point) * 60).ceil_div(rig.road_mph)
        > 59 * 600 + 570
    }
  }
}
