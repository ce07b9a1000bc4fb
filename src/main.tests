// These tests run the real server on a simulated network, disk and clock. Each starts on
// 2027-03-01, at 16:30 UTC.
import json
import tasks
import time
import server/access_test { Customer }
import server/request_search
import server/scenarios { Reply, TestClient, anonymous, as_user, day, kill, start, wait }
import server/two_worlds

with scenarios

pub fn with_server(scene: fn()) {
  settings: List<Str> = ["BOSS_NAME=chief", "BOSS_PASSWORD=chief password"]
  scenarios.run(main, autostart: false, settings: settings, () => {
    wait(7h + 30m, jumps: 1)
    start([])
    scene()
  })
}

// Starts the server this long after 09:00 UTC, on the files of a store that was saved earlier.
pub fn with_saved_server(files: [(Str, [u8])], after: Duration, scene: fn()) {
  scenarios.run(main, autostart: false, () => {
    for (name, bytes) in files { scenarios.write_file("data/{name}", bytes) }
    wait(after, jumps: 1)
    start([])
    scene()
  })
}

fn join(name: Str) -> TestClient {
  as_user(name).with_login(anonymous().post("/join", "name={name}&password={name}+password", :form))
}

fn log_in(name: Str) -> TestClient {
  as_user(name)
    .with_login(anonymous().post("/login", "name={name}&password={name}+password", :form))
}

fn approve(client: TestClient, name: Str, approved: Bool = true) -> Int {
  form = json.object().put("name", name).put("approved", approved)
  client.post("/approvals", form.finish()).status()
}

// Returns a new farmer, whom the boss has approved.
fn sign_up(name: Str) -> TestClient {
  farmer = join(name)
  expect approve(log_in("chief"), name) == 204
  farmer
}

// At 82 degrees, every day adds 50 degree days.
const warm_station = `{"name":"Pratt","normals":[82,82,82,82,82,82,82,82,82,82,82,82]}`

fn add_station(boss: TestClient) -> Text { boss.post("/stations", warm_station).text_at("id") }

fn weather_day(date: Str, low: Int = 82, high: Int = 82, rain: Str = "0") -> Text {
  "\{\"date\":\"{date}\",\"low\":{low},\"high\":{high},\"rain\":{rain}}"
}

fn enter_weather(client: TestClient, station: Str, days: [Text]) -> Int {
  client.post("/stations/{station}/weather", "\{\"days\":[{days.join(",")}]}").status()
}

// It cuts 100 acres in a day, and takes 414 minutes to drive a degree north.
const combine =
  `{"name":"Red","acres_per_hour":10,"road_mph":10,"place":{"latitude":37,"longitude":-98}}`

fn add_machine(boss: TestClient) -> Text { boss.post("/machines", combine).text_at("id") }

// Returns the farm's path.
fn book_farm(farmer: TestClient, station: Str, name: Str = "Home", latitude: Int = 37) -> Text {
  place = json.object().put("latitude", latitude).put("longitude", -98)
  form = json.object().put("name", name).put("station", station).object("place", place)
  "/farms/{farmer.post("/farms", form.finish()).text_at("id")}"
}

// Spring wheat needs 66 days at the warm station, so by default this is ripe on 2027-05-06.
fn field_form(acres: Int = 100, sown: Str = "2027-03-01") -> Text {
  json.object()
    .put("name", "North")
    .put("acres", acres)
    .put("sown", sown)
    .put("wheat", "spring")
    .put("soil", "loam")
    .put("bushels_per_acre", 40)
    .finish()
}

// Returns the field's path.
fn add_field(farmer: TestClient, farm: Str, acres: Int = 100, sown: Str = "2027-03-01") -> Text {
  "{farm}/fields/{farmer.post("{farm}/fields", field_form(acres, sown)).text_at("id")}"
}

// Ann's farm has one field of 100 acres, and the crew's one machine is there.
data Season {
  boss: TestClient,
  ann: TestClient,
  station: Text,
  machine: Text,
  farm: Text,
  field: Text,
}

fn open_season(sown: Str = "2027-03-01") -> Season {
  (boss, ann) = (log_in("chief"), sign_up("ann"))
  (station, machine) = (add_station(boss), add_machine(boss))
  farm = book_farm(ann, station)
  Season { boss, ann, station, machine, farm, field: add_field(ann, farm, sown: sown) }
}

fn Season.record(self) -> Reply { @ann.get(@farm) }

fn Season.enter(self, days: [Text]) { expect enter_weather(@boss, @station, days) == 204 }

fn Season.cut_form(self, acres: Int, date: Str = "2027-03-01") -> Text {
  json.object().put("machine", @machine).put("date", date).put("acres", acres).finish()
}

fn Season.cut(self, acres: Int, date: Str = "2027-03-01") -> Reply {
  @boss.post("{@field}/cuts", @cut_form(acres, date))
}

// A field that's sown on this day is ripe on the day that a test starts.
const ripe_today = "2026-12-25"

fn farm_form(station: Str, longitude: Str = "-98") -> Text {
  "\{\"name\":\"Home\",\"station\":\"{station}\",\"place\":\{\"latitude\":37,\"longitude\":{longitude}}}"
}

fn start_day(boss: TestClient, date: Str) -> Reply {
  boss.put("/today", json.object().put("date", date).finish())
}

// In the tests of the order of work, each farm has its own station and one field.
data Booked { farmer: TestClient, id: Text, station: Text, field: Text }

fn march(number: time.Day) -> time.Date { time.Date { year: 2027, month: 3, day: number } }

fn sown_for(ripe_on: time.Day) -> Text {
  "{time.Date.from_day_number(march(ripe_on).day_number() - 66)}"
}

fn Booked.record(self) -> Reply { @farmer.get("/farms/{@id}") }

fn dated_run(ids: [Text], through: Str?) -> Text {
  form = json.object().put("farms", ids)
  if through is some(date) { form.put("through", date).finish() } else { form.finish() }
}

fn preview(client: TestClient, machine: Str, form: Str) -> Reply {
  client.post("/machines/{machine}/run/preview", form)
}

// Returns the statuses of previewing a run, and of setting it.
fn send_both(client: TestClient, machine: Str, form: Str) -> List<Int> {
  [preview(client, machine, form).status(), client.put("/machines/{machine}/run", form).status()]
}

fn change_password(client: TestClient, old_password: Str, password: Str) -> Reply {
  form = json.object().put("old_password", old_password).put("password", password)
  client.post("/password", form.finish())
}

// One station's part of an entry of weather.
fn weather_at(station: Str, days: [Text]) -> Text {
  "\{\"station\":\"{station}\",\"days\":[{days.join(",")}]}"
}

fn enter_storm(client: TestClient, parts: [Text]) -> Reply {
  client.post("/weather", "\{\"stations\":[{parts.join(",")}]}")
}

// The station and the machine are the crew's, so they're made before any farmer is.
fn with_crew(scene: fn()) {
  with_server(() => {
    boss = log_in("chief")
    _ = (add_station(boss), add_machine(boss))
    scenarios.move_clock(15h)  // so that the next day can be started
    scene()
  })
}

// One farmer, with a farm that has been partly cut and one that hasn't.
fn set_up_customer(name: Str) -> Customer {
  changed = change_password(sign_up(name), "{name} password", "{name} password")
  (farmer, spare, boss) = (as_user(name).with_login(changed), log_in(name), log_in("chief"))
  station = boss.get("/stations").text_at("stations.0.id")
  machine = boss.get("/machines").text_at("machines.0.id")
  farm = book_farm(farmer, station, "{name} home")
  field = add_field(farmer, farm, sown: ripe_today)
  season = Season { boss, ann: farmer, station, machine, farm, field }
  season.enter([weather_day("2027-03-01", rain: "1")])
  expect enter_storm(boss, [weather_at(station, [weather_day("2027-03-02")])]).status() == 204
  expect boss.put("/stations/{station}", warm_station.replace("82", "83")).status() == 200
  expect season.cut(10).status() == 201
  expect farmer.put(field, field_form(120, ripe_today)).status() == 200
  river = book_farm(farmer, station, "{name} river")
  expect farmer.delete(add_field(farmer, river)).status() == 204
  _ = add_field(farmer, river)
  correction = farm_form(station, "-98.1").replace("Home", "{name} creek")
  expect farmer.patch(river, correction).status() == 200
  run = dated_run([river.trim_prefix("/farms/")], "2027-03-10")
  expect send_both(boss, machine, run) == [200, 200]
  expect start_day(boss, "2027-03-02").status() == 200
  expect boss.get("/delays?from=start").status() == 200
  Customer {
    people: [farmer],
    staff: [boss],
    staff_only: [
      "/approvals",
      "PUT /today",
      "POST /stations",
      "PUT /stations/:id",
      "POST /stations/:id/weather",
      "POST /weather",
      "/machines/*",
      "/farms/:id/fields/:field_id/cuts/*",
      "/schedule",
      "/losses",
      "/delays",
    ],
    leavers: [(spare, spare.new_request("POST", "/logout", ""))],
  }
}

test "each route keeps farmers apart" {
  set_time_limit(5m)

  // The boss's stations are for every farmer to use. And there's one crew, so any booking can move
  // another farm's forecast, which adds to its slips and to the boss's delays.
  access_test.run(with_crew, set_up_customer, [
    :shared("GET /stations/*"),
    :shared_table("forecasts"),
    :shared_table("slips"),
    :shared_table("delays"),
  ])
}

// The routes for cuts refuse a farmer before they read any row, as the access test checks, and the
// other reads only the caller's account. Trying each of their inputs in two worlds takes more steps
// than a test may.
const untried_routes: List<Str> = [
  "POST /password",
  "POST /farms/:id/fields/:field_id/cuts",
  "DELETE /farms/:id/fields/:field_id/cuts/:cut_id",
]

// The access test lets one farm move another's forecast. These look for anything else that shows.
test "a booking that moves nobody can't be detected by another farmer" {
  set_time_limit(5m)
  two_worlds.run(with_server, worlds => {
    season = open_season("2026-12-30")
    bo = sign_up("bo")
    form = `{"name":"Bonanza","station":"STATION","place":{"latitude":38,"longitude":-98}}`
    _ = worlds.secretly(
      owner: bo,
      outsiders: [season.ann, anonymous()],
      () => bo.post("/farms", form.replace("STATION", season.station)),
    )
  }, except: untried_routes)
}

test "a farmer who is pushed out can't tell by which farm, or learn its names or yield" {
  set_time_limit(5m)
  two_worlds.run(with_server, worlds => {
    season = open_season("2026-12-30")
    bo = sign_up("bo")
    (bonanza, eldorado) =
      (book_farm(bo, season.station, "Bonanza", 42), book_farm(bo, season.station, "Eldorado", 42))
    form = field_form(2_000, ripe_today)
    _ = worlds.secretly_either(
      owner: bo,
      outsiders: [season.ann, anonymous()],
      () => bo.post("{bonanza}/fields", form),
      () => bo.post("{eldorado}/fields", form.replace("North", "South").replace(":40", ":90")),
    )

    expect season.record().text_at("slips.0.trigger") == "booking"
  }, except: untried_routes)
}

// Bo's farms have the same work and the same window, since Ann's dates may show when the machine is
// busy.
test "a farmer who is pushed out by a run can't tell which farm is on it" {
  set_time_limit(5m)
  two_worlds.run(with_server, worlds => {
    season = open_season("2026-12-30")
    bo = sign_up("bo")
    forms = ["Bonanza", "Eldorado"].map(name => {
      farm = book_farm(bo, season.station, name)
      _ = add_field(bo, farm, 50, sown_for(9))
      dated_run([farm.trim_prefix("/farms/")], "2027-03-10")
    })

    _ = worlds.secretly_either(
      owner: bo,
      outsiders: [season.ann, anonymous()],
      () => season.boss.put("/machines/{season.machine}/run", forms[0]),
      () => season.boss.put("/machines/{season.machine}/run", forms[1]),
    )

    expect season.record().text_at("slips.0.trigger") == "run"
  }, except: untried_routes)
}

// This sends thousands of generated requests, and fails if one breaks a rule in state.stet, causes
// a panic or gets a 500.
test "no sequence of requests breaks a rule" (seed: request_search.Seed) {
  set_time_limit(5m)
  request_search.run(with_crew, seed, set_up_customer)
}
