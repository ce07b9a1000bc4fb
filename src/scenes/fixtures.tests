// The dates, people, stations, farms and machines that the scenes in this folder share. A scene
// runs the real server, from 16:30 UTC on March 1, 2027.
import json { Json }
import time { Date }
import server/scenarios { Reply, TestClient, anonymous, as_user, start, wait }
import ../main { with_server }

// Runs a scene on a new server, with the boss logged in.
pub fn with_boss(scene: fn(TestClient)) { with_server(() => scene(log_in("chief"))) }

// Dates

pub fn february(day: time.Day) -> Date { Date { year: 2027, month: 2, day } }

pub fn march(day: time.Day) -> Date { Date { year: 2027, month: 3, day } }

pub fn may(day: time.Day) -> Date { Date { year: 2027, month: 5, day } }

pub fn parse_date(text: Str) -> Date { Date.parse(text) else panic("it's a date") }

// Shortens a date in March to its day, and leaves any other as it is.
fn short(date: Str) -> Text { copy date.trim_prefix("2027-03-").trim_prefix("0") }

// The time is in UTC.
pub fn wait_until(date: Date, hour: Int, minute: Int = 0) {
  wait(date.start_of_day() + 1h * hour + 1m * minute - Clock.now())
}

pub fn today_for(client: TestClient) -> Text { client.get("/today").text_at("date") }

pub fn start_day(boss: TestClient, date: Date) -> Reply {
  boss.put("/today", json.object().put("date", date).finish())
}

// Waits for this day's morning, and starts it.
pub fn begin(boss: TestClient, date: Date) {
  wait_until(date, 7)
  expect start_day(boss, date).status() == 200
}

// Accounts

pub fn join(name: Str) -> TestClient {
  as_user(name).with_login(anonymous().post("/join", "name={name}&password={name}+password", :form))
}

pub fn log_in(name: Str) -> TestClient {
  as_user(name)
    .with_login(anonymous().post("/login", "name={name}&password={name}+password", :form))
}

pub fn approve(client: TestClient, name: Str, approved: Bool = true) -> Int {
  form = json.object().put("name", name).put("approved", approved)
  client.post("/approvals", form.finish()).status()
}

// Returns a new farmer, whom the boss has approved.
pub fn sign_up(boss: TestClient, name: Str) -> TestClient {
  farmer = join(name)
  expect approve(boss, name) == 204
  farmer
}

pub fn try_login(name: Str, password: Str) -> Reply {
  anonymous().post("/login", json.object().put("name", name).put("password", password).finish())
}

pub fn change_password(client: TestClient, old_password: Str, password: Str) -> Reply {
  form = json.object().put("old_password", old_password).put("password", password)
  client.post("/password", form.finish())
}

// Restarts the server with this BOSS_NAME, and the password that `log_in` gives for it.
pub fn start_as(name: Str) { start(["BOSS_NAME={name}", "BOSS_PASSWORD={name} password"]) }

pub fn is_shut_out(name: Str, client: TestClient) -> Bool {
  login = try_login(name, "{name} password")
  client.get("/today").status() == 401
    and login.status() == 403
    and login.text_at("error") == "shut_out"
}

// Stations and weather

// At 82 degrees, every day adds 50 degree days, and spring wheat takes 66 days.
pub fn station_form(normal: Int = 82) -> Text {
  json.object().put("name", "Pratt").put("normals", List.filled(12, normal)).finish()
}

// Returns the station's id.
pub fn add_station(boss: TestClient, normal: Int = 82) -> Text {
  boss.post("/stations", station_form(normal)).text_at("id")
}

pub fn weather_day(date: Str, low: Int = 82, high: Int = 82, rain: Str = "0") -> Text {
  "\{\"date\":\"{date}\",\"low\":{low},\"high\":{high},\"rain\":{rain}}"
}

pub fn enter_weather(client: TestClient, station: Str, days: [Text]) -> Int {
  client.post("/stations/{station}/weather", "\{\"days\":[{days.join(",")}]}").status()
}

// One station's part of a storm.
pub fn weather_at(station: Str, days: [Text]) -> Text {
  "\{\"station\":\"{station}\",\"days\":[{days.join(",")}]}"
}

pub fn enter_storm(client: TestClient, parts: [Text]) -> Reply {
  client.post("/weather", "\{\"stations\":[{parts.join(",")}]}")
}

// Places

pub type Degrees = Decimal(6)

// Farms and machines are here, unless a scene says otherwise. A degree north is 69 miles.
pub data Place is Json { latitude: Degrees = 37, longitude: Degrees = -98 }

// Farms

// `field` is the path of the field that it was sown with, and is empty until then.
pub data Farm { farmer: TestClient, id: Text, station: Text, field: Text = "" }

pub fn farm_form(station: Str, name: Str = "Home", place: Place = Place {}) -> Text {
  json.object().put("name", name).put("station", station).put("place", place).finish()
}

pub fn book_farm(
  farmer: TestClient,
  station: Str,
  name: Str = "Home",
  latitude: Degrees = 37,
) -> Farm {
  id = farmer.post("/farms", farm_form(station, name, Place { latitude })).text_at("id")
  Farm { farmer, id, station }
}

pub fn sown_for(ripe_on: Date) -> Date { Date.from_day_number(ripe_on.day_number() - 66) }

pub fn field_form(acres: Int = 100, sown: Date = march(1)) -> Text {
  json.object()
    .put("name", "North")
    .put("acres", acres)
    .put("sown", sown)
    .put("wheat", "spring")
    .put("soil", "loam")
    .put("bushels_per_acre", 40)
    .finish()
}

// Adds a field, and returns the farm with that as its `field`.
pub fn Farm.sow(self, acres: Int, ripe_on: Date) -> Farm {
  id = @farmer.post("{@path()}/fields", field_form(acres, sown_for(ripe_on))).text_at("id")
  Farm { ..self, field: "{@path()}/fields/{id}" }
}

// Books a farm with its own station and one field, for a new farmer. The farm "Ann" belongs to the
// account "ann".
pub fn book_crop(
  boss: TestClient,
  name: Str,
  acres: Int,
  ripe_on: Date,
  latitude: Degrees = 37,
) -> Farm {
  farmer = sign_up(boss, name.lower_ascii())
  book_farm(farmer, add_station(boss), name, latitude).sow(acres, ripe_on)
}

pub fn Farm.path(self) -> Text { "/farms/{@id}" }

pub fn Farm.record(self) -> Reply { @farmer.get(@path()) }

pub fn Farm.correct(self, form: Str) -> Reply { @farmer.patch(@path(), form) }

// Describes its arrival and window, as "4 in 3 to 5".
pub fn Farm.dates(self) -> Text {
  record = @record()
  days = ["arrival", "window.first", "window.last"].map(part => short(record.text_at(part)))
  "{days[0]} in {days[1]} to {days[2]}"
}

// The acres that are cut and remaining in its first field.
pub fn Farm.acres(self) -> (Text, Text) {
  record = @record()
  (record.json_at("fields.0.acres_cut"), record.json_at("fields.0.acres_remaining"))
}

pub fn Farm.unscheduled(self) -> Text { @record().json_at("fields.0.acres_unscheduled") }

// Describes the work that's planned in its first field, as "100.0 on 3".
pub fn Farm.planned(self) -> List<Text> {
  record = @record()
  List.filled_by(record.int_at("fields.0.planned.size"), at => {
    work = "fields.0.planned.{at}"
    "{record.json_at("{work}.acres")} on {short(record.text_at("{work}.date"))}"
  })
}

// The trigger and the reason of each slip.
pub fn Farm.slips(self) -> List<Text> {
  record = @record()
  List.filled_by(record.int_at("slips.size"), at => {
    "{record.text_at("slips.{at}.trigger")} {record.text_at("slips.{at}.reason")}"
  })
}

// Machines

pub data Machine { boss: TestClient, id: Text }

// It cuts 100 acres in a day, and takes 414 minutes to drive a degree north.
pub data MachineForm is Json {
  name: Text = "Red",
  acres_per_hour: Int = 10,
  road_mph: Int = 10,
  place: Place = Place {},
  available_from: Date? = none,
}

pub fn add_machine(
  boss: TestClient,
  name: Str = "Red",
  latitude: Degrees = 37,
  from: Date? = none,
) -> Machine {
  form = MachineForm { name, place: Place { latitude }, available_from: from }
  Machine { boss, id: boss.post("/machines", json.encode(form)).text_at("id") }
}

// The machine at this position in the boss's list.
pub fn listed_machine(boss: TestClient, at: Int = 0) -> Machine {
  Machine { boss, id: boss.get("/machines").text_at("machines.{at}.id") }
}

pub fn Machine.path(self) -> Text { "/machines/{@id}" }

data Report is Json { place: Place?, available_from: Date? }

// Sends its place, the day from which it's available, or both.
pub fn Machine.report(self, latitude: Degrees? = none, from: Date? = none) {
  form = Report { place: latitude.map(it => Place { latitude: it }), available_from: from }
  expect @boss.patch(@path(), json.encode(form)).status() == 200
}

pub type Acres = Decimal(1)

pub fn Machine.cut(self, farm: Farm, acres: Acres, date: Date) -> Reply {
  form = json.object().put("machine", @id).put("date", date).put("acres", acres)
  @boss.post("{farm.field}/cuts", form.finish())
}

// `cut` is the reply that recorded it.
pub fn undo_cut(boss: TestClient, farm: Farm, cut: Reply) -> Int {
  boss.delete("{farm.field}/cuts/{cut.text_at("id")}").status()
}

// Where the machine is in a reply that lists them, as "machines.0".
fn Machine.entry_in(self, reply: Reply) -> Text {
  entries = List.filled_by(reply.int_at("machines.size"), at => "machines.{at}")
  copy (entries.first_where(it => reply.text_at("{it}.id") == @id) else panic("it's listed"))
}

pub fn Machine.latitude(self) -> Degrees {
  shown = @boss.get("/machines")
  json.decode<Place>(shown.json_at("{@entry_in(shown)}.place")).latitude
}

// Describes each of its planned stops by farm, day and minute, as "Ann 4+60".
pub fn Machine.stops(self) -> List<Text> {
  shown = @boss.get("/schedule")
  stops = "{@entry_in(shown)}.stops"
  List.filled_by(shown.int_at("{stops}.size"), at => {
    (farm, date) = (shown.text_at("{stops}.{at}.farm.name"), shown.text_at("{stops}.{at}.date"))
    "{farm} {short(date)}+{shown.int_at("{stops}.{at}.start_minute")}"
  })
}

// Runs

pub fn run_form(farms: [Farm], through: Date = march(10)) -> Text {
  json.object().put("farms", farms.map(farm => farm.id)).put("through", through).finish()
}

pub fn Machine.put_run(self, form: Str) -> Reply { @boss.put("{@path()}/run", form) }

pub fn Machine.preview(self, form: Str) -> Reply { @boss.post("{@path()}/run/preview", form) }

pub fn Machine.set_run(self, farms: [Farm], through: Date = march(10)) {
  form = run_form(farms, through)
  reply = @put_run(form)
  expect reply.status() == 200 and reply.text_at("id") == @id and reply.json_at("run") == form
}

// Its run as the boss is shown it, in JSON.
pub fn Machine.run(self) -> Text {
  shown = @boss.get("/machines")
  shown.json_at("{@entry_in(shown)}.run")
}

// Replies

// All that the boss is shown of the bookings, the machines and the schedule.
pub fn crew_view(boss: TestClient) -> List<Text> {
  ["/farms", "/machines", "/schedule", "/losses", "/delays"].map(path => boss.get(path).body)
}

pub fn season_loss(boss: TestClient) -> Text { boss.get("/losses").json_at("lost_bushels") }

pub fn is_not_approved(reply: Reply) -> Bool {
  reply.status() == 403 and reply.text_at("error") == "not_approved"
}

pub fn asks_for_minus_sign(reply: Reply) -> Bool {
  reply.status() == 400 and reply.text_at("message").contains("minus sign")
}
