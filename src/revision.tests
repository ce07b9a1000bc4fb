import ./crop { Soil }
import ./field { Cut, Field, Planting }
import ./roads { Place }
import ./schedule { Acres }
import ./state { Farm, Machine, Station }
import ./track { Track }
import ./weather { Inches, Reading }

const here = Place { latitude: 37, longitude: -98 }

fn time_on(day: Day) -> Moment { calendar.date_of(day).start_of_day() + 18h }

// One machine, and a farm with one field that's ripe on day 66.
fn small_season() -> State {
  var state = State {}
  state.stations.put("pratt", Station { name: "Pratt", normals: List.filled(12, 82) })
  state.machines.put("red", Machine {
    name: "Red",
    acres_per_hour: 10,
    road_mph: 10,
    available_from: 0,
    track: Track(here, 0, added_on: 0),
  })

  planting = Planting { sown: 0, wheat: :spring, maturity: none, soil: :loam, bushels_per_acre: 40 }
  fields: List<Field> = [Field("north", "North", planting, 100)]
  state.farms.put("home", Private("ann", Farm {
    name: "Home",
    station: "pratt",
    place: here,
    fields,
  }))

  state
}

test "a change that comes before the daily revision isn't blamed for the lost days" {
  var state = small_season()
  catch_up(edit state, time_on(66))
  apply(edit state, time_on(70), :booking("other"), _ => {})
  [slip] = state.slips.all().values() else panic("there's one slip")
  expect slip.read(private_rows.read_as("ann"))?.trigger == Trigger.new_day
}

// The rest of this file plays generated seasons, and checks each revision against a slow model that
// follows README.md's words.
type Few = Int where 0 <= it <= 2
type Offset = Int where -5 <= it <= 8
type Degrees = Int where 20 <= it <= 100
type Amount = Int where 1 <= it <= 300

type Town = pratt | hays
type Combine = red | blue

type Step =
  | pass_days(Few)
  | weather(station: Town, Offset, Degrees, Degrees, rain: Amount)
  | sow(farm: Few, Offset, Soil, acres: Amount)
  | cut(farm: Few, acres: Amount)
  | lay_up(machine: Combine, Offset)

const first_day = 100

fn open_farm(state: State, id: Str) -> Farm {
  copy (state.farms.get(id)?.read(private_rows.read_as("ann")) else panic("it's booked"))
}

fn open_forecast(state: State, id: Str) -> Forecast {
  copy (state.forecasts.get(id)?.read(private_rows.read_as("ann")) else panic("it's revised"))
}

fn take_step(edit state: State, step: Step, today: Day) {
  match step {
    :pass_days(_) => {}
    :weather(station, offset, a, b, rain) => {
      reading = Reading { low: min(a, b), high: max(a, b), rain: Inches.units(rain - 1) }
      state.readings.put((station.name, today + offset), reading)
    }
    :sow(id, offset, soil, acres) => {
      var farm = open_farm(state, "{id}")
      planting = Planting {
        sown: today - 20 + offset,
        wheat: :spring,
        maturity: 1_000,
        soil,
        bushels_per_acre: 40,
      }

      farm.fields.push(Field("{farm.fields.size}", "North", planting, Acres(acres)))
      state.farms.put("{id}", Private("ann", farm))
    }
    :cut(id, acres) => {
      var farm = open_farm(state, "{id}")
      edit entry = farm.fields.first_where(it => it.remaining > 0) else return
      entry.add_cut(Cut {
        id: "",
        machine: Combine.red.name,
        day: today,
        acres: min(Acres(acres), entry.remaining),
      })

      state.farms.put("{id}", Private("ann", farm))
    }
    :lay_up(combine, offset) => {
      state.machines.put(combine.name, Machine {
        name: combine.name,
        acres_per_hour: 10,
        road_mph: 10,
        available_from: today + offset,
        track: Track(here, 0, added_on: 0),
      })
    }
  }
}

// Returns whether a field is ripe and dry on `day`. It counts in half degree days and in
// hundredths of an inch.
fn is_fit_to_cut(state: State, station: Str, planting: Planting, day: Int) -> Bool {
  var warmth = 0, water = 0
  for each_day in planting.sown..=day {
    reading = state.readings.get((station, each_day)) else Reading { low: 82, high: 82, rain: 0 }
    water = min(water + reading.rain.units, 200)
    if each_day == day { break }

    gained = reading.low.clamp(32, 86) - 32 + reading.high.clamp(32, 86) - 32
    drained = match planting.soil {
      :sandy => 40
      :loam => 25
      :clay => 15
    }

    warmth += gained
    water = max(water - drained - gained / 8, 0)
  }

  warmth >= 2_000 and water < 5
}

fn check_farm(before: State, after: State, id: Str, today: Day) {
  (farm, told) = (open_farm(after, id), open_forecast(after, id))
  var work_days = List<Int>()
  for at, entry in farm.fields {
    visits = told.fields[at].visits
    for visit in visits {
      expect visit.day >= today and is_fit_to_cut(after, farm.station, entry.planting, visit.day)
      expect after.machines.get(visit.machine) is some(machine)
        and machine.available_from <= visit.day
      work_days.push(visit.day)
    }

    for cut in entry.cuts { work_days.push(cut.day) }
    expect told.fields[at].unscheduled
      == if after.machines.size() == 0 { entry.remaining } else { 0 }
    planned = visits.sum(visit => visit.acres.units) + told.fields[at].unscheduled.units
    expect entry.cuts.sum(cut => cut.acres.units) + planned == entry.acres.units
    expect 0 <= told.fields[at].loss.units <= entry.acres.units * 40
  }

  arrival = work_days.min()
  expect told.arrival?.day == arrival
  promised = open_forecast(before, id).window
  is_pushed_out =
    promised is some(window) and not (arrival is some(day) and window.first <= day <= window.last)
  expect after.slips.count_under(id) - before.slips.count_under(id)
    == if is_pushed_out { 1 } else { 0 }
}

test "every revision of a season keeps the rules" (steps: List<Step>) {
  set_time_limit(120s)
  var state = State {}, today: Day = first_day
  for town in Town.all {
    state.stations.put(town.name, Station { name: town.name, normals: List.filled(12, 82) })
  }

  for id in 0..3 {
    place = Place { latitude: roads.Degrees(37 + id), longitude: -98 }
    town: Town = if id == 0 { :pratt } else { :hays }
    state.farms.put("{id}", Private("ann", Farm { name: "Home", station: town.name, place }))
  }

  revise(edit state, time_on(today), :new_day)
  for step in steps {
    before = copy state
    if step is :pass_days(days) { today += days }
    take_step(edit state, step, today)
    revise(edit state, time_on(today), :new_day)
    for id in 0..3 { check_farm(before, state, "{id}", today) }
  }
}
