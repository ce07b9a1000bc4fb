// Fills the built server to each of its limits, reads it all back, and checks that it survives a
// kill. PROGRAM is the server's path, and URL is its address.
import exec
import json { Json }
import settings
import time
import web

const password = "a long password"

fn start() -> exec.Child {
  program = settings.program("PROGRAM") else panic("PROGRAM isn't set")
  options = exec.Start {
    output: :pipe,
    overrides: exec.any_environment(),
    settings: [
      exec.EnvVar { name: "BOSS_NAME", value: "chief" },
      exec.EnvVar { name: "BOSS_PASSWORD", value: password },
    ],
  }

  :started(server) = exec.start(program, options) else panic("the server didn't start")
  if Exec.stream(server, :output)?.next() is none { panic("the server didn't start") }
  server
}

data Login is Json { token: Text }
data Added is Json { id: Text }
data Reading is Json { date: time.Date, low: Int = 60, high: Int = 80, rain: Int }
data Weather is Json { days: List<Reading> }
data StationWeather { station: Text, days: List<Reading> }
data Storm is Json { stations: List<StationWeather> }

type Acres = Decimal(1)
data Stop { acres: Acres }
data Route { stops: List<Stop> }
data Schedule is Json { machines: List<Route>, unscheduled: List<Stop> }

type Bushels = Decimal(1)
data Totals is Json { lost_bushels: Bushels }
data Preview is Json { after: Totals }

fn days_from_now(count: Int) -> time.Date { time.date(Clock.now() + 24h * count) }

// The places are close together, and the fields ripen together, so that no choice is an easy one.
fn place(number: Int) -> json.RawJson {
  json.decode<json.RawJson>("\{\"latitude\":37.0{number % 97},\"longitude\":-98.0{number % 89}}")
}

data Record is Json { name: Text, fields: List<Added> }

fn fill(api: web.Client) {
  var stations = List<Text>(), farms = List<Text>(), machines = List<Text>()
  for _ in 0..50 {
    form = json.object().put("name", "Pratt").put("normals", List.filled(12, 70))
    stations.push(api.post_json<Added>("/stations", form.finish()).id)
  }

  for number in 0..500 {
    form = json.object()
      .put("name", "Home")
      .put("station", stations[number % 50])
      .put("place", place(number))
    farms.push(api.post_json<Added>("/farms", form.finish()).id)
  }

  field = json.object()
    .put("name", "North")
    .put("acres", 600)
    .put("sown", days_from_now(-30))
    .put("wheat", "winter")
    .put("soil", "clay")
    .put("bushels_per_acre", 40)
    .finish()
  for number in 0..2_000 {
    _ = api.post("/farms/{farms[number % 500]}/fields", :json(field))
  }

  days = List.filled_by(729, at => Reading {
    date: days_from_now(at - 364),
    rain: if at % 9 == 0 { 1 } else { 0 },
  })

  weather = json.encode(Weather { days })
  for id in stations { _ = api.post("/stations/{id}/weather", :json(weather)) }

  for number in 0..20 {
    form = json.object()
      .put("name", "Red")
      .put("acres_per_hour", 10)
      .put("road_mph", 15)
      .put("place", place(number))
    machines.push(api.post_json<Added>("/machines", form.finish()).id)
  }

  // Every day at every station changes at once.
  dry = api.get_json<Totals>("/losses")
  wetter = days.map(day => Reading { ..day, high: 81, rain: day.rain * 2 })
  storm = Storm { stations: stations.map(station => StationWeather { station, days: wetter }) }
  _ = api.post("/weather", :json(json.encode(storm)))
  if api.get_json<Totals>("/losses") == dry { panic("a storm changed nothing") }

  for number, id in machines {
    run = json.object()
      .put("farms", farms[number * 20..][..50].reversed())
      .put("through", days_from_now(364))
      .finish()
    told = api.post_json<Preview>("/machines/{id}/run/preview", run)
    _ = api.request("/machines/{id}/run", web.Request { method: "PUT", body: :json(run) })
    if api.get_json<Totals>("/losses") != told.after { panic("a preview is wrong") }
  }

  for number, id in farms[..5] {
    name = "H".repeat(200)
    form = json.object()
      .put("name", name)
      .put("station", stations[49 - number])
      .put("place", place(number + 40))
    _ = api.request("/farms/{id}", web.Request { method: "PATCH", body: :json(form.finish()) })
    record = api.get_json<Record>("/farms/{id}")
    if record.name != name or record.fields.size != 4 { panic("a correction is wrong") }
  }
}

fn main() {
  url = settings.url("URL") else panic("URL isn't set")
  var api = web.Client { site: web.site(url) }, server = start()
  login = json.object().put("name", "chief").put("password", password)
  api.auth = web.bearer_from_secret(api.post_json<Login>("/login", login.finish()).token, url)
  fill(api)

  _ = exec.stop(server, :kill, 0s)
  server = start()
  schedule = api.get_json<Schedule>("/schedule")
  planned = schedule.machines.sum(route => route.stops.sum(stop => stop.acres))
  if schedule.machines.count(route => not route.stops.is_empty()) != 20 {
    panic("a machine is idle")
  }

  if planned + schedule.unscheduled.sum(left => left.acres) != 2_000 * 600 {
    panic("acres are lost")
  }

  _ = api.get("/farms")
  _ = api.get("/losses")
  _ = api.get("/delays")
  if exec.stop(server, :term, 10s) is not :exited(0) { panic("the server didn't stop cleanly") }
}
