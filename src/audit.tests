// Checks what the API shows against a ledger of what was entered. It follows README.md and
// NOTES.md, and uses none of the service's code.
import json { Json }
import time { Date }
import ./ledger { Farm, Field, Ledger, Machine, Reading, Spot, Step }

type Tenths = Decimal(1)

data Work { date: Date, machine: Text, acres: Tenths }

data FieldRecord {
  id: Text,
  acres: Tenths,
  acres_cut: Tenths,
  acres_remaining: Tenths,
  acres_unscheduled: Tenths,
  ripe_on: Date,
  planned: List<Work>,
}

data Record is Json { fields: List<FieldRecord> }

data Named { id: Text }
data Move { miles: Int, minutes: Int, leave_by: Date }

data Stop {
  date: Date,
  start_minute: Int,
  minutes: Int,
  farm: Named,
  field: Named,
  acres: Tenths,
  move: Move?,
}

data Route { id: Text, stops: List<Stop> }
data Left { field: Named, acres: Tenths }
data Schedule is Json { machines: List<Route>, unscheduled: List<Left> }

// All that the API shows at one moment. `records` has one for each farm, by its id.
data Shown { records: Map<Text, Record>, schedule: Schedule }

fn look(entered: Ledger) -> Shown {
  Shown {
    records: Map.of(
      entered.farms,
      farm => (farm.id, json.decode<Record>(entered.farmer.get("/farms/{farm.id}").body)),
    ),
    schedule: json.decode<Schedule>(entered.boss.get("/schedule").body),
  }
}

fn Ledger.weather(self, farm: Farm, day: Int) -> Reading {
  station = @stations[farm.station]
  usual = station.normals[Date.from_day_number(day).month - 1]
  station.readings.get(day) else Reading { low: usual, high: usual, hundredths: 0 }
}

fn Reading.half_degree_days(self) -> Int { @low.clamp(32, 86) + @high.clamp(32, 86) - 64 }

fn Ledger.ripe_on(self, farm: Farm, field: Field) -> Int {
  var day = field.sown, warmth = 0
  while warmth < 2_000 {
    warmth += @weather(farm, day).half_degree_days()
    day += 1
  }

  day
}

fn Ledger.can_cut(self, farm: Farm, field: Field, day: Int) -> Bool {
  drained = [40, 25, 15][Int(field.soil)]
  var water = 0
  for earlier in field.sown..day {
    reading = @weather(farm, earlier)
    water = max(min(water + reading.hundredths, 200) - drained - reading.half_degree_days() / 8, 0)
  }

  day >= @ripe_on(farm, field) and water + @weather(farm, day).hundredths < 5
}

// Rules 1 and 2. The boss's schedule has to have the same work as the farmer's record.
fn check_field(entered: Ledger, farm: Farm, field: Field, record: FieldRecord, schedule: Schedule) {
  expect record.ripe_on.day_number() == entered.ripe_on(farm, field)
  for work in record.planned {
    day = work.date.day_number()
    expect day >= entered.today and entered.can_cut(farm, field, day)
  }

  expect record.acres == Tenths(field.acres) and record.acres_remaining == Tenths(field.remaining())
  expect record.acres_cut + record.acres_remaining == record.acres
  expect record.planned.sum(work => work.acres) + record.acres_unscheduled == record.acres_remaining
  expect record.acres_unscheduled
    == if entered.machines.is_empty() { record.acres_remaining } else { 0 }

  stops = schedule.machines.flat_map(route => {
    route.stops
      .filter(stop => stop.farm.id == farm.id and stop.field.id == field.id)
      .map(stop => (stop.date, route.id, stop.acres))
  })

  expect stops.sorted()
    == record.planned.map(work => (work.date, work.machine, work.acres)).sorted()
  expect schedule.unscheduled.filter(left => left.field.id == field.id).sum(left => left.acres)
    == record.acres_unscheduled
}

fn miles_between(from: Spot, to: Spot) -> F64 {
  widths = [from, to].map(spot => (37.0 + F64(spot.north) / 10.0).to_radians().cos())
  6.9 * (F64((from.north - to.north).abs()) + F64((from.east - to.east).abs()) * widths.sum() / 2.0)
}

// Rule 5. The route begins where the machine last cut or was reported, after today's cuts.
fn check_route(entered: Ledger, machine: Machine, stops: [Stop]) {
  cuts = entered.farms.flat_map(farm => farm.fields.flat_map(field => field.cuts))
  acres_today =
    cuts.filter(cut => cut.machine == machine.id and cut.day == entered.today).sum(cut => cut.acres)
  worked = min((acres_today * 60).ceil_div(machine.acres_per_hour), 600)
  var spot = machine.spot, clock = max(machine.available_from * 600, entered.today * 600 + worked)
  for stop in stops {
    farm = entered.farms.first_where(it => it.id == stop.farm.id) else panic("it's booked")
    (miles, driving) = (stop.move?.miles else 0, stop.move?.minutes else 0)

    // Miles are rounded up, and the margin is for this test's own rounding.
    expect -1e-9 < F64(miles) - miles_between(spot, farm.spot) < 1.0 + 1e-9
    expect driving == (miles * 60).ceil_div(machine.road_mph)

    morning = stop.date.day_number() * 600
    start = morning + stop.start_minute
    expect start == max(clock + driving, morning)
    if stop.move is some(move) { expect move.leave_by.day_number() == (start - driving) / 600 }

    expect stop.acres > 0
      and stop.minutes == (stop.acres.units * 6).ceil_div(machine.acres_per_hour)
    expect stop.start_minute <= 570 and stop.start_minute + stop.minutes <= 600
    (spot, clock) = (farm.spot, start + stop.minutes)
  }
}

fn check_plan(entered: Ledger, shown: Shown) {
  for farm in entered.farms {
    records = shown.records[farm.id].fields
    expect records.map(record => record.id) == farm.fields.map(field => field.id)
    for at, field in farm.fields {
      check_field(entered, farm, field, records[at], shown.schedule)
    }
  }

  routes = shown.schedule.machines
  expect routes.map(route => route.id) == entered.machines.map(machine => machine.id)
  for at, machine in entered.machines { check_route(entered, machine, routes[at].stops) }
}

pub fn play(take entered: Ledger, steps: [Step]) {
  check_plan(entered, look(entered))
  for step in steps {
    if entered.take_step(step) is none { continue }
    check_plan(entered, look(entered))
  }
}
