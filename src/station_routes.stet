// The routes for weather stations and their readings.
import error
import json { Json }
import time
import server/http { Created, Reply, Request, Response, SignedIn, Staff }
import server/verbs { Verbs }
import ./calendar { Day }
import ./cause { Trigger }
import ./revision
import ./state { database, Name, State, Station }
import ./weather { DegreeDays, Fahrenheit, Inches, Normals, Rainfall, Reading }

pub fn add_routes(edit router: http.Router<Text>) {
  router.read("GET /stations", list)
  router.write("POST /stations", create)
  router.write("PUT /stations/:id", replace_station)
  router.read("GET /stations/:id/weather", show_weather)
  router.write("POST /stations/:id/weather", enter_weather)

  // Each of 50 stations may have as much as it could be sent alone.
  router.with(http.Options { max_body: 50 * 131_072 }, group => {
    group.write("POST /weather", enter_storm)
  })
}

// For a station that's named in a request's body. One that's named in the path gets 404 instead.
pub fn check_station(state: State, id: Str) {
  error.check(state.stations.has(id), "there's no such station")
}

data StationForm is Json { name: Name, normals: Normals }
data StationView is Json { id: Text, name: Text, normals: Normals }
data StationList is Json { stations: List<StationView> }

fn view(id: Str, station: Station) -> StationView {
  StationView { id, name: station.name, normals: station.normals }
}

fn list(_: SignedIn<Text>, request: Request) -> StationList {
  database.read(request, state => {
    StationList {
      stations: state.stations.all().to_list().map(((id, station)) => view(id, station)),
    }
  })
}

fn create(boss: Staff<Text>, request: Request, form: StationForm) -> Response {
  database.write(request, boss, (state, tx) => {
    id = tx.new_id()
    station = Station { name: form.name, normals: form.normals }
    state.stations.insert(id, station)
    Created(view(id, station)).respond()
  })
}

fn replace_station(boss: Staff<Text>, request: Request, id: Str, form: StationForm) -> Response {
  database.write(request, boss, (state, tx) => {
    _ = error.found(state.stations.get(id))
    station = Station { name: form.name, normals: form.normals }
    revision.apply(
      edit state,
      tx.now,
      :normals(form.name),
      draft => draft.stations.put(id, station),
    )
    http.json_of(200, view(id, station))
  })
}

data DayForm is Json { date: time.Date, low: Fahrenheit, high: Fahrenheit, rain: Rainfall }
type DayForms = List<DayForm> where not it.is_empty(), "can't be empty"
data WeatherForm is Json { days: DayForms }

data StationWeather is Json { station: Text, days: DayForms }
type StationWeathers = List<StationWeather> where not it.is_empty(), "can't be empty"
data StormForm is Json { stations: StationWeathers }

// Saves all of the days in one revision, or else none. Each replaces what was entered for its
// station and date before.
fn save_weather(edit state: State, now: Moment, parts: [StationWeather]) {
  today = state.today(now)
  for part in parts { check_station(state, part.station) }
  error.check(
    Set.of(parts.map(part => part.station)).size == parts.size,
    "a station is given twice",
  )
  var readings = Map<(Text, Day), Reading>()
  for part in parts {
    for entry in part.days {
      day = entry.date.day_number()
      error.check(calendar.is_near(day, today), "a date must be within a year of today")
      error.check(not readings.has((part.station, day)), "a date is given twice")
      error.check(entry.low <= entry.high, "a low can't be above its day's high")
      readings[(part.station, day)] = Reading { low: entry.low, high: entry.high, rain: entry.rain }
    }
  }

  revision.apply(edit state, now, trigger_for(state, parts), draft => {
    for key, reading in readings { draft.readings.put(key, reading) }
  })
}

fn trigger_for(state: State, parts: [StationWeather]) -> Trigger {
  days = parts.flat_map(part => part.days.map(entry => entry.date.day_number())).sorted()
  totals = parts.map(part => part.days.sum(entry => Inches(entry.rain))).sorted()
  (first, last, most_rain) = (days[0], days[days.size - 1], totals[totals.size - 1])
  [only] = parts else return :storm(parts.size, first, last, most_rain)
  :weather(error.found(state.stations.get(only.station)).name, first, last, most_rain)
}

fn enter_weather(boss: Staff<Text>, request: Request, id: Str, form: WeatherForm) -> Response {
  database.write(request, boss, (state, tx) => {
    _ = error.found(state.stations.get(id))
    save_weather(edit state, tx.now, [StationWeather { station: id, days: form.days }])
    http.empty(204)
  })
}

fn enter_storm(boss: Staff<Text>, request: Request, form: StormForm) -> Response {
  database.write(request, boss, (state, tx) => {
    save_weather(edit state, tx.now, form.stations)
    http.empty(204)
  })
}

data Period is http.Query { from: time.Date?, through: time.Date? }
data DayView is Json { date: time.Date, low: Int, high: Int, rain: Rainfall, warmth: DegreeDays }
data WeatherView is Json { days: List<DayView> }

fn show_weather(_: SignedIn<Text>, request: Request, id: Str, period: Period) -> WeatherView {
  database.read(request, state => {
    station = error.found(state.stations.get(id))
    var rows = state.readings.all().under(id), days = List<DayView>()
    if period.from is some(date) { rows = rows.from((id, date.day_number())) }
    if period.through is some(date) { rows = rows.through((id, date.day_number())) }
    for ((_, day), reading) in rows.to_list() {
      Reading { low, high, rain } = reading
      warmth = weather.conditions_on(day, reading, station.normals).warmth
      days.push(DayView { date: calendar.date_of(day), low, high, rain, warmth })
    }

    WeatherView { days }
  })
}
