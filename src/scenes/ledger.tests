// Takes the steps of a generated season through the API, and keeps a plain record of what was
// entered. It follows README.md and NOTES.md, and uses none of the service's code.
import json { Json }
import time
import server/scenarios { TestClient, checkpoint, day, kill, move_clock, start, wait }

pub type Soil = sandy | loam | clay

// In tenths of a degree north and east of 37, -98.
type Nearby = Int where 0 <= it <= 12
pub data Spot { north: Nearby, east: Nearby }

// These are small, so that steps often name the same farm, field, machine or day.
type Pick = Int where 0 <= it <= 2
type Offset = Int where -4 <= it <= 10
type Degrees = Int where 20 <= it <= 100
type Amount = Int where 1 <= it <= 300
type Hours = Int where 1 <= it <= 23
type Stint = Int where 0 <= it <= 10
type Speed = Int where 5 <= it <= 20

pub type Step =
  | pass_day
  | pass_hours(Hours)
  | start_day(days_ahead: Pick)
  | set_clock_back(Hours)
  | restart(down_for: Hours)
  | weather(station: Pick, Offset, Degrees, Degrees, rain: Amount)
  | storm(first_station: Pick, falls: [(Offset, Amount); 2])
  | normals(station: Pick, Speed)
  | sow(farm: Pick, Offset, Soil, acres: Amount, bushels: Amount)
  | correct(farm: Pick, field: Pick, Offset, Soil, added_acres: Pick)
  | withdraw(farm: Pick, field: Pick)
  | cut(farm: Pick, field: Pick, machine: Pick, days_ago: Pick, acres: Amount)
  | undo_cut(farm: Pick, field: Pick)
  | correct_farm(farm: Pick, by_boss: Bool, name: Pick?, station: Pick?, Spot?)
  | book_again(farm: Pick, Spot)
  | cancel_unapproved(farm: Pick)
  | add_machine(Spot, acres_per_hour: Speed, road_mph: Speed, starts_in: Stint)
  | move(machine: Pick, Spot)
  | plan_move(machine: Pick, Spot, days_ahead: Stint)
  | lay_up(machine: Pick, Offset)
  | retire(machine: Pick)
  | send(machine: Pick, farms: [Pick?; 3], days: Stint)

pub data Reading { low: Int, high: Int, hundredths: Int }
pub data Station { id: Text, name: Text, normals: List<Int>, readings: Map<Int, Reading> = Map() }

// The machine was at this spot on this day, going by a cut or else by the boss's word. `by_morning`
// means that the boss has said that it's there when the day begins.
pub data Stay { day: Int, spot: Spot, cut: Cut? = none, by_morning: Bool = false }

pub data Run { farms: List<Text>, through: time.Date }
pub Run is Json

// `stays` is in the order that they were entered, from where it was added.
pub data Machine {
  id: Text = "",
  name: Text,
  acres_per_hour: Int,
  road_mph: Int,
  available_from: Int,
  starts_on: Int,
  stays: List<Stay>,
  run: Run? = none,
}

pub fn Machine.latest(self) -> Stay { @stays.sorted_by(stay => stay.day)[@stays.size - 1] }

// This replaces any move that's still to come.
fn Machine.report(edit self, spot: Spot, today: Int) {
  @stays.retain(stay => stay.day <= today)
  if @starts_on > today and @stays[1..].all(stay => stay.day < @stays[0].day) {
    @stays[0].spot = spot
  }

  @stays.push(Stay { day: max(@available_from, today), spot, by_morning: @available_from > today })
}

// Gives the machine a new `available_from`, and this spot if there's one.
fn Machine.change(edit self, spot: Spot?, available_from: Int, today: Int) {
  @available_from = available_from
  latest = @latest()
  if (spot else latest.spot) != latest.spot or latest.day > today {
    @report(spot else latest.spot, today)
  }

  if @starts_on > today { @starts_on = available_from }
}

pub data Cut { id: Text, machine: Text, day: Int, acres: Int }

// Every crop needs 1,000 degree days.
pub data Field {
  id: Text = "",
  sown: Int,
  soil: Soil,
  acres: Int,
  bushels: Int,
  cuts: List<Cut> = [],
}

pub fn Field.remaining(self) -> Int { @acres - @cuts.sum(cut => cut.acres) }

pub data Farm { id: Text, name: Text = "Home", station: Int, spot: Spot, fields: List<Field> = [] }

pub data Ledger {
  boss: TestClient,
  farmer: TestClient,
  today: Int,
  stations: List<Station> = [],
  machines: List<Machine> = [],
  farms: List<Farm> = [],
}

// What a slip should give as the cause. `subject` is the name of a station or a machine, or else a
// farm's id.
pub data Cause { trigger: Text, subject: Text }

fn date(number: Int) -> time.Date { time.Date.from_day_number(number) }

// By the server's clock.
fn hours_since_1970() -> Int { checkpoint().at / 3_600_000 }

// The crew's day changes at 15:00, and never goes back.
fn Ledger.read_clock(edit self) -> Cause {
  @today = max(@today, (hours_since_1970() - 15) / 24)
  Cause { trigger: "new_day", subject: "" }
}

pub fn Spot.place(self) -> json.RawJson {
  (latitude, longitude) = (F64(370 + @north) / 10.0, F64(-980 + @east) / 10.0)
  json.decode<json.RawJson>(
    "\{\"latitude\":{latitude.to_fixed(1)},\"longitude\":{longitude.to_fixed(1)}}"
  )
}

// Each month differs from the next.
fn normals_from(warmest: Int) -> List<Int> { List.filled_by(12, month => warmest - month % 3 * 4) }

fn Station.form(self) -> Text {
  json.object().put("name", @name).put("normals", @normals).finish()
}

// Notes the reading, and returns the JSON member that enters it.
fn Station.enter(edit self, number: Int, reading: Reading) -> Text {
  @readings[number] = reading
  inches = "{reading.hundredths / 100}.{(reading.hundredths % 100).zero_pad(2)}"
  "\"days\":[\{\"date\":\"{date(number)}\",\"low\":{reading.low},\"high\":{reading.high},\"rain\":{inches}}]"
}

fn Field.form(self) -> Text {
  json.object()
    .put("name", "North")
    .put("acres", @acres)
    .put("sown", date(@sown))
    .put("wheat", "spring")
    .put("degree_days", 1_000)
    .put("soil", @soil.name)
    .put("bushels_per_acre", @bushels)
    .finish()
}

fn Ledger.book(self, station: Int, spot: Spot) -> Farm {
  form = json.object()
    .put("name", "Home")
    .put("station", @stations[station].id)
    .put("place", spot.place())
  Farm { id: @farmer.post("/farms", form.finish()).text_at("id"), station, spot }
}

// Two stations, two machines, and three farms whose first fields ripen in the coming days. The
// farmer's name has to be ann.
pub fn open(take boss: TestClient, take farmer: TestClient) -> Ledger {
  var ledger = Ledger { boss, farmer, today: time.date(Clock.now()).day_number() }
  for name in ["Pratt", "Hays"] {
    station = Station { id: "", name, normals: normals_from(86) }
    ledger.stations.push(Station {
      ..station,
      id: ledger.boss.post("/stations", station.form()).text_at("id"),
    })
  }

  for at in 0..3 {
    ledger.farms.push(ledger.book(at % 2, Spot { north: at * 4, east: at * at * 3 }))
    _ = ledger.take_step(:sow(at, at * 4 - 1, Soil.all[at], 150, 40))
  }

  for at in 0..2 {
    _ = ledger.take_step(:add_machine(Spot { north: at * 9, east: 5 }, 8, 10, 0))
  }

  ledger
}

// A farm that's picked twice is listed once.
fn Ledger.run_of(self, picks: [Pick?], days: Int) -> Run {
  var farms = List<Text>()
  for pick in picks {
    if pick is some(at) { farms.push_unique(@farms[at].id) }
  }

  Run { farms, through: date(@today + days) }
}

// Returns the body of the step's preview, if it sets a run.
pub fn Ledger.preview(self, step: Step) -> Text? {
  :send(pick, farms, days) = step else return none
  machine = try @machines.get(pick)
  @boss.post("/machines/{machine.id}/run/preview", json.encode(@run_of(farms, days))).body
}

// Returns none if the step had nothing to act on. Every request that's sent has to be accepted,
// unless it starts a day too soon, moves a farm that has a cut, or its farmer isn't approved.
pub fn Ledger.take_step(edit self, step: Step) -> Cause? {
  match step {
    :pass_day => {
      wait(day)
      @read_clock()
    }
    :pass_hours(hours) => {
      wait(1h * hours)
      @read_clock()
    }
    :start_day(days_ahead) => {
      wanted = @today + days_ahead
      is_fair = days_ahead == 0 or (days_ahead == 1 and hours_since_1970() >= wanted * 24 + 6)
      status = @boss.put("/today", json.object().put("date", date(wanted)).finish()).status()
      expect status == if is_fair { 200 } else { 409 }
      if is_fair { @today = wanted }
      @read_clock()
    }
    :set_clock_back(hours) => {
      move_clock(-1h * hours)
      @read_clock()
    }
    :restart(down_for) => {
      kill()
      wait(1h * down_for)
      start([])
      wait(2s)  // for a revision that was missed
      @read_clock()
    }
    :weather(pick, offset, a, b, rain) => {
      edit station = @stations[pick % 2]
      reading = Reading { low: min(a, b), high: max(a, b), hundredths: rain - 1 }
      days = station.enter(@today + offset, reading)
      expect @boss.post("/stations/{station.id}/weather", "\{{days}}").status() == 204
      Cause { trigger: "weather", subject: station.name }
    }
    :storm(first, falls) => {
      var parts = List<Text>()
      for at, (offset, rain) in falls {
        edit station = @stations[(first + at) % 2]
        days = station.enter(@today + offset, Reading { low: 70, high: 86, hundredths: rain - 1 })
        parts.push("\{\"station\":\"{station.id}\",{days}}")
      }

      expect @boss.post("/weather", "\{\"stations\":[{parts.join(",")}]}").status() == 204
      Cause { trigger: "weather", subject: "2 stations" }
    }
    :normals(pick, warmth) => {
      edit station = @stations[pick % 2]
      station.normals = normals_from(50 + 2 * warmth)
      expect @boss.put("/stations/{station.id}", station.form()).status() == 200
      Cause { trigger: "weather", subject: station.name }
    }
    :sow(pick, offset, soil, acres, bushels) => {
      edit farm = @farms[pick]
      if not farm.fields.is_empty() and farm.fields.all(it => it.remaining() == 0) { return none }
      field = Field { sown: @today - 20 + offset, soil, acres, bushels }
      farm.fields.push(Field {
        ..field,
        id: @farmer.post("/farms/{farm.id}/fields", field.form()).text_at("id"),
      })

      Cause { trigger: "booking", subject: farm.id }
    }
    :correct(pick, at, offset, soil, added_acres) => {
      farm_id = @farms[pick].id
      edit field = @farms[pick].fields.get(at) else return none
      if field.cuts.is_empty() { field.sown = @today - 20 + offset }
      field.soil = soil
      field.acres += added_acres * 50
      expect @farmer.put("/farms/{farm_id}/fields/{field.id}", field.form()).status() == 200
      Cause { trigger: "booking", subject: farm_id }
    }
    :withdraw(pick, at) => {
      edit farm = @farms[pick]
      if not (try farm.fields.get(at)).cuts.is_empty() { return none }
      field = farm.fields.remove(at)
      expect @farmer.delete("/farms/{farm.id}/fields/{field.id}").status() == 204
      Cause { trigger: "booking", subject: farm.id }
    }
    :cut(pick, at, by, days_ago, most) => {
      (farm_id, spot, cut_on) = (@farms[pick].id, @farms[pick].spot, @today - days_ago)
      edit machine = @machines.get(by) else return none
      edit field = @farms[pick].fields.get(at) else return none
      acres = min(most, field.remaining())
      if acres == 0 { return none }

      form = json.object().put("machine", machine.id).put("date", date(cut_on)).put("acres", acres)
      id = @boss.post("/farms/{farm_id}/fields/{field.id}/cuts", form.finish()).text_at("id")
      cut = Cut { id, machine: machine.id, day: cut_on, acres }
      field.cuts.push(cut)
      machine.stays.push(Stay { day: cut_on, spot, cut })
      Cause { trigger: "cut", subject: farm_id }
    }
    :undo_cut(pick, at) => {
      farm_id = @farms[pick].id
      edit field = @farms[pick].fields.get(at) else return none
      if field.cuts.is_empty() { return none }
      cut = field.cuts.remove(0)
      for edit machine in @machines { machine.stays.retain(stay => stay.cut != cut) }
      expect @boss.delete("/farms/{farm_id}/fields/{field.id}/cuts/{cut.id}").status() == 204
      Cause { trigger: "cut", subject: farm_id }
    }
    :correct_farm(pick, by_boss, name, station, spot) => {
      var farm = copy @farms[pick], form = json.object()
      if name is some(number) {
        farm.name = "Home {number}"
        form = form.put("name", farm.name)
      }

      if station is some(at) {
        farm.station = at % 2
        form = form.put("station", @stations[farm.station].id)
      }

      if spot is some(to) {
        farm.spot = to
        form = form.put("place", to.place())
      }

      client = if by_boss { @boss } else { @farmer }
      reply = client.patch("/farms/{farm.id}", form.finish())
      if farm.spot != @farms[pick].spot and farm.fields.any(field => not field.cuts.is_empty()) {
        expect reply.status() == 409 and reply.text_at("error") == "already_cut"
        return Cause { trigger: "nothing", subject: "" }
      }

      expect reply.status() == 200
      @farms[pick] = farm
      Cause { trigger: "booking", subject: farm.id }
    }
    :book_again(pick, spot) => {
      canceled = @farms[pick]
      expect @boss.delete("/farms/{canceled.id}").status() == 204
      for edit machine in @machines {
        edit run = machine.run else continue
        run.farms.retain(id => id != canceled.id)
        if run.farms.is_empty() { machine.run = none }
      }

      @farms[pick] = @book(1 - canceled.station, spot)
      Cause { trigger: "booking", subject: canceled.id }
    }
    :cancel_unapproved(pick) => {
      expect @boss.post("/approvals", `{"name":"ann","approved":false}`).status() == 204
      expect @farmer.delete("/farms/{@farms[pick].id}").text_at("error") == "not_approved"
      expect @boss.post("/approvals", `{"name":"ann","approved":true}`).status() == 204
      Cause { trigger: "nothing", subject: "" }
    }
    :add_machine(spot, acres_per_hour, road_mph, starts_in) => {
      if @machines.size == 3 { return none }
      (name, starts_on) = ("Combine {@machines.size}{road_mph}", @today + starts_in)
      form = json.object()
        .put("name", name)
        .put("acres_per_hour", acres_per_hour)
        .put("road_mph", road_mph)
        .put("place", spot.place())
        .put("available_from", date(starts_on))
      id = @boss.post("/machines", form.finish()).text_at("id")
      stays: List<Stay> = [Stay { day: @today, spot, by_morning: true }]
      @machines.push(Machine {
        id,
        name,
        acres_per_hour,
        road_mph,
        available_from: starts_on,
        starts_on,
        stays,
      })

      Cause { trigger: "machine", subject: name }
    }
    :move(pick, spot) => {
      edit machine = @machines.get(pick) else return none
      machine.change(spot, machine.available_from, @today)
      form = json.object().put("place", spot.place())
      expect @boss.patch("/machines/{machine.id}", form.finish()).status() == 200
      Cause { trigger: "machine", subject: machine.name }
    }
    :plan_move(pick, spot, days_ahead) => {
      edit machine = @machines.get(pick) else return none
      machine.change(spot, @today + days_ahead, @today)
      form =
        json.object().put("place", spot.place()).put("available_from", date(machine.available_from))
      expect @boss.patch("/machines/{machine.id}", form.finish()).status() == 200
      Cause { trigger: "machine", subject: machine.name }
    }
    :lay_up(pick, offset) => {
      edit machine = @machines.get(pick) else return none
      machine.change(none, @today + offset, @today)
      form = json.object().put("available_from", date(machine.available_from))
      expect @boss.patch("/machines/{machine.id}", form.finish()).status() == 200
      Cause { trigger: "machine", subject: machine.name }
    }
    :retire(pick) => {
      if pick >= @machines.size { return none }
      machine = @machines.remove(pick)
      expect @boss.delete("/machines/{machine.id}").status() == 204
      Cause { trigger: "machine", subject: machine.name }
    }
    :send(pick, farms, days) => {
      run = @run_of(farms, days)
      edit machine = @machines.get(pick) else return none
      expect @boss.put("/machines/{machine.id}/run", json.encode(run)).status() == 200
      machine.run = if run.farms.is_empty() { none } else { run }
      Cause { trigger: "run", subject: machine.name }
    }
  }
}
