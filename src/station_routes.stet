// The routes for weather stations and their readings.
import error
import json { Json }
import time
import server/http { Created, Reply, Request, Response, SignedIn, Staff }
import server/verbs { Verbs }
import ./cause { Trigger }
import ./revision
import ./state { database, Name, Station }
import ./calendar { Day }
import ./weather { DegreeDays, Fahrenheit, Inches, Normals, Rainfall, Reading }

pub fn add_routes(edit router: http.Router<Text>) {
  router.read("GET /stations", list)
  router.write("POST /stations", create)
  router.write("PUT /stations/:id", replace_station)
  router.read("GET /stations/:id/weather", show_weather)
  router.write("POST /stations/:id/weather", enter_weather)
}

data StationForm is Json { name: Name, normals: Normals }
data StationView is Json { id: Text, name: Text, normals: Normals }
data StationList is Json { stations: List<StationView> }

fn view(id: Str, station: Station) -> StationView {
  StationView { id, name: station.name, normals: station.normals }
}

fn list(_: SignedIn<Text>, request: Request) -> StationList {
  database.read(request, state => {
    StationList {
      stations: state.stations.all().to_list().map(((id, station)) => view(id, station)),
    }
  })
}

fn create(boss: Staff<Text>, request: Request, form: StationForm) -> Response {
  database.write(request, boss, (state, tx) => {
    id = tx.new_id()
    station = Station { name: form.name, normals: form.normals }
    state.stations.insert(id, station)
    Created(view(id, station)).respond()
  })
}

fn replace_station(boss: Staff<Text>, request: Request, id: Str, form: StationForm) -> Response {
  database.write(request, boss, (state, tx) => {
    _ = error.found(state.stations.get(id))
    station = Station { name: form.name, normals: form.normals }
    revision.apply(
      edit state,
      tx.now,
      :normals(form.name),
      draft => draft.stations.put(id, station),
    )
    http.json_of(200, view(id, station))
  })
}

data DayForm is Json { date: time.Date, low: Fahrenheit, high: Fahrenheit, rain: Rainfall }
type DayForms = List<DayForm> where not it.is_empty(), "can't be empty"
data WeatherForm is Json { days: DayForms }

// Saves all of the days or none. Each replaces what was entered for its date before.
fn enter_weather(boss: Staff<Text>, request: Request, id: Str, form: WeatherForm) -> Response {
  database.write(request, boss, (state, tx) => {
    station = error.found(state.stations.get(id))
    today = state.today(tx.now)
    var readings = Map<Day, Reading>()
    for entry in form.days {
      day = entry.date.day_number()
      error.check(calendar.is_near(day, today), "a date must be within a year of today")
      error.check(not readings.has(day), "a date is given twice")
      error.check(entry.low <= entry.high, "a low can't be above its day's high")
      readings[day] = Reading { low: entry.low, high: entry.high, rain: entry.rain }
    }

    days = readings.keys().sorted()
    rain = form.days.sum(entry => Inches(entry.rain))
    trigger = Trigger.weather(station.name, days[0], days[days.size - 1], rain)
    revision.apply(edit state, tx.now, trigger, draft => {
      for day, reading in readings { draft.readings.put((id, day), reading) }
    })

    http.empty(204)
  })
}

data Period is http.Query { from: time.Date?, through: time.Date? }
data DayView is Json { date: time.Date, low: Int, high: Int, rain: Rainfall, warmth: DegreeDays }
data WeatherView is Json { days: List<DayView> }

fn show_weather(_: SignedIn<Text>, request: Request, id: Str, period: Period) -> WeatherView {
  database.read(request, state => {
    station = error.found(state.stations.get(id))
    var rows = state.readings.all().under(id), days = List<DayView>()
    if period.from is some(date) { rows = rows.from((id, date.day_number())) }
    if period.through is some(date) { rows = rows.through((id, date.day_number())) }
    for ((_, day), reading) in rows.to_list() {
      Reading { low, high, rain } = reading
      warmth = weather.conditions_on(day, reading, station.normals).warmth
      days.push(DayView { date: calendar.date_of(day), low, high, rain, warmth })
    }

    WeatherView { days }
  })
}
