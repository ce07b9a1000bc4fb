// Checks what the API shows against a ledger of what was entered. It follows README.md and
// NOTES.md, and uses none of the service's code.
import json { Json }
import time { Date }
import ./ledger { Cause, Farm, Field, Ledger, Machine, Reading, Run, Spot, Stay, Step }

type Tenths = Decimal(1)

data Work { date: Date, machine: Text, acres: Tenths }

data FieldRecord {
  id: Text,
  acres: Tenths,
  acres_cut: Tenths,
  acres_remaining: Tenths,
  acres_unscheduled: Tenths,
  ripe_on: Date,
  planned: List<Work>,
}

data Window { first: Date, last: Date }
data Slip { promised: Window, arrival: Date?, trigger: Text, reason: Text, cause: Text }

type Degrees = Decimal(6)
data Place is Json { latitude: Degrees, longitude: Degrees }

data Record is Json {
  name: Text,
  farmer: Text,
  station: Text,
  place: Place,
  arrival: Date?,
  has_arrived: Bool,
  window: Window?,
  fields: List<FieldRecord>,
  slips: List<Slip>,
}

data Named { id: Text }
data Move { miles: Int, minutes: Int, leave_by: Date }

data Stop {
  date: Date,
  start_minute: Int,
  minutes: Int,
  farm: Named,
  field: Named,
  acres: Tenths,
  move: Move?,
}

data Route { id: Text, stops: List<Stop> }
data Left { field: Named, acres: Tenths }
data Schedule is Json { machines: List<Route>, unscheduled: List<Left> }

data FieldLoss {
  farm: Named,
  field: Named,
  done_on: Date?,
  crop_bushels: Tenths,
  lost_bushels: Tenths,
}

data Losses is Json { lost_bushels: Tenths, fields: List<FieldLoss> }

data FieldDelay {
  farm_id: Text,
  field_id: Text,
  was_done_on: Date?,
  done_on: Date?,
  added_loss_bushels: Tenths,
}

data Delay { trigger: Text, added_loss_bushels: Tenths, fields: List<FieldDelay> }
data Delays is Json { delays: List<Delay> }
data Today is Json { date: Date }
data Sent { place: Place, run: Run? }
data Crew is Json { machines: List<Sent> }

data Totals { lost_bushels: Tenths, road_miles: Int }
data AddedSlip { farm: Named, promised: Window, arrival: Date?, reason: Text }
data Preview is Json { slips: List<AddedSlip>, before: Totals, after: Totals }

// All that the API shows at one moment. `records` has one for each farm, by its id.
data Shown {
  today: Date,
  records: Map<Text, Record>,
  schedule: Schedule,
  losses: Losses,
  delays: List<Delay>,
  crew: Crew,
}

fn look(entered: Ledger) -> Shown {
  Shown {
    today: json.decode<Today>(entered.farmer.get("/today").body).date,
    records: Map.of(
      entered.farms,
      farm => (farm.id, json.decode<Record>(entered.farmer.get("/farms/{farm.id}").body)),
    ),
    schedule: json.decode<Schedule>(entered.boss.get("/schedule").body),
    losses: json.decode<Losses>(entered.boss.get("/losses").body),
    delays: json.decode<Delays>(entered.boss.get("/delays").body).delays,
    crew: json.decode<Crew>(entered.boss.get("/machines").body),
  }
}

fn Ledger.weather(self, farm: Farm, day: Int) -> Reading {
  station = @stations[farm.station]
  usual = station.normals[Date.from_day_number(day).month - 1]
  station.readings.get(day) else Reading { low: usual, high: usual, hundredths: 0 }
}

fn Reading.half_degree_days(self) -> Int { @low.clamp(32, 86) + @high.clamp(32, 86) - 64 }

fn Ledger.ripe_on(self, farm: Farm, field: Field) -> Int {
  var day = field.sown, warmth = 0
  while warmth < 2_000 {
    warmth += @weather(farm, day).half_degree_days()
    day += 1
  }

  day
}

fn Ledger.can_cut(self, farm: Farm, field: Field, day: Int) -> Bool {
  drained = [40, 25, 15][Int(field.soil)]
  var water = 0
  for earlier in field.sown..day {
    reading = @weather(farm, earlier)
    water = max(min(water + reading.hundredths, 200) - drained - reading.half_degree_days() / 8, 0)
  }

  day >= @ripe_on(farm, field) and water + @weather(farm, day).hundredths < 5
}

// Rules 1 and 2. The boss's schedule has to have the same work as the farmer's record.
fn check_field(entered: Ledger, farm: Farm, field: Field, record: FieldRecord, schedule: Schedule) {
  expect record.ripe_on.day_number() == entered.ripe_on(farm, field)
  for work in record.planned {
    day = work.date.day_number()
    expect day >= entered.today and entered.can_cut(farm, field, day)
  }

  expect record.acres == Tenths(field.acres) and record.acres_remaining == Tenths(field.remaining())
  expect record.acres_cut + record.acres_remaining == record.acres
  expect record.planned.sum(work => work.acres) + record.acres_unscheduled == record.acres_remaining
  expect record.acres_unscheduled
    == if entered.machines.is_empty() { record.acres_remaining } else { 0 }

  stops = schedule.machines.flat_map(route => {
    route.stops
      .filter(stop => stop.farm.id == farm.id and stop.field.id == field.id)
      .map(stop => (stop.date, route.id, stop.acres))
  })

  expect stops.sorted()
    == record.planned.map(work => (work.date, work.machine, work.acres)).sorted()
  expect schedule.unscheduled.filter(left => left.field.id == field.id).sum(left => left.acres)
    == record.acres_unscheduled
}

fn miles_between(from: Spot, to: Spot) -> F64 {
  widths = [from, to].map(spot => (37.0 + F64(spot.north) / 10.0).to_radians().cos())
  6.9 * (F64((from.north - to.north).abs()) + F64((from.east - to.east).abs()) * widths.sum() / 2.0)
}

// The trip's miles are multiplied by `scale` before they're rounded up.
fn Machine.minutes_between(self, from: Spot, to: Spot, scale: F64) -> Int {
  miles = (miles_between(from, to) * scale).ceil().to_int() else panic("it's nearby")
  (miles * 60).ceil_div(@road_mph)
}

// When the machine was done with each thing that was entered for it.
fn Machine.timeline(self, scale: F64) -> List<(Stay, Int)> {
  stays = @stays.sorted_by(stay => stay.day)
  var spot = stays[0].spot, clock = 0, ends = List<(Stay, Int)>()
  for stay in stays {
    driving = if stay.by_morning { 0 } else { @minutes_between(spot, stay.spot, scale) }
    cutting = ((stay.cut?.acres else 0) * 60).ceil_div(@acres_per_hour)
    clock = min(max(clock, stay.day * 600) + driving + cutting, stay.day * 600 + 600)
    spot = stay.spot
    ends.push((stay, clock))
  }

  ends
}

// When the machine can set out, having driven and cut all that was entered for it.
fn free_at(entered: Ledger, machine: Machine, scale: F64) -> Int {
  clock = machine.timeline(scale)[machine.stays.size - 1].1
  max(clock, max(machine.available_from, entered.today) * 600)
}

// When the machine's run lets it set out for this farm.
fn let_go_at(entered: Ledger, schedule: Schedule, machine: Machine, to: Farm, scale: F64) -> Int {
  run = machine.run else return 0
  if run.farms.has(to.id) { return 0 }

  morning_after = (run.through.day_number() + 1) * 600
  fields = entered.farms.filter(farm => run.farms.has(farm.id)).flat_map(farm => farm.fields)
  if schedule.unscheduled.any(left => fields.any(field => field.id == left.field.id)) {
    return morning_after
  }

  planned = schedule.machines
    .flat_map(route => route.stops)
    .filter(stop => run.farms.has(stop.farm.id))
    .map(stop => stop.date.day_number() * 600 + stop.start_minute + stop.minutes)
  recorded = entered.machines
    .flat_map(other => other.timeline(scale))
    .filter(((stay, _)) => stay.cut is some(cut) and fields.any(field => field.cuts.has(cut)))
    .map(((_, end)) => end)
  min((planned + recorded).max() else 0, morning_after)
}

// The day on which each farm was due, by its id.
fn due_days(entered: Ledger, before: Shown) -> Map<Text, Int> {
  Map.of_pairs(entered.farms.filter_map(farm => {
    if farm.fields.any(field => not field.cuts.is_empty()) { return none }
    (farm.id, (try before.records.get(farm.id)?.window).last.day_number())
  }))
}

// The farms that were due on this day and fit to cut, and yet have no visit by then.
fn missed_on(day: Int, due: Map<Text, Int>, entered: Ledger, shown: Shown) -> List<Farm> {
  entered.farms.filter(farm => {
    due.get(farm.id) == day
      and not (shown.records[farm.id].arrival is some(date) and date.day_number() <= day)
      and farm.fields.any(field => entered.can_cut(farm, field, day))
  })
}

// Rules 5 and 9. The route begins where the machine last cut or was reported, after today's work.
fn check_route(
  entered: Ledger,
  shown: Shown,
  due: Map<Text, Int>,
  machine: Machine,
  stops: [Stop],
) {
  // These differ only if a past trip was a whole number of miles, which rounding may take either
  // way.
  var earliest = free_at(entered, machine, 1.0 - 1e-9)
  var latest = free_at(entered, machine, 1.0 + 1e-9)
  var spot = machine.latest().spot
  for stop in stops {
    farm = entered.farms.first_where(it => it.id == stop.farm.id) else panic("it's booked")
    (miles, driving) = (stop.move?.miles else 0, stop.move?.minutes else 0)

    // Miles are rounded up, and the margin is for this test's own rounding.
    expect -1e-9 < F64(miles) - miles_between(spot, farm.spot) < 1.0 + 1e-9
    expect driving == (miles * 60).ceil_div(machine.road_mph)

    day = stop.date.day_number()
    morning = day * 600
    start = morning + stop.start_minute

    // It doesn't take other work when it could have kept a promise.
    for missed in missed_on(day, due, entered, shown) {
      is_held = let_go_at(entered, shown.schedule, machine, missed, 1.0 + 1e-9) > latest
      is_too_far = latest + machine.minutes_between(spot, missed.spot, 1.0 + 1e-9) > morning + 570
      expect due.get(farm.id) == day or is_held or is_too_far
    }

    earliest = max(earliest, let_go_at(entered, shown.schedule, machine, farm, 1.0 - 1e-9))
    latest = max(latest, let_go_at(entered, shown.schedule, machine, farm, 1.0 + 1e-9))
    expect max(earliest + driving, morning) <= start <= max(latest + driving, morning)
    if stop.move is some(move) { expect move.leave_by.day_number() == (start - driving) / 600 }

    expect stop.acres > 0
      and stop.minutes == (stop.acres.units * 6).ceil_div(machine.acres_per_hour)
    expect stop.start_minute <= 570 and stop.start_minute + stop.minutes <= 600
    (spot, earliest, latest) = (farm.spot, start + stop.minutes, start + stop.minutes)
  }
}

fn check_plan(entered: Ledger, before: Shown, shown: Shown) {
  expect shown.today.day_number() == entered.today
  for farm in entered.farms {
    Record { name, farmer, station, place, fields: records, .. } = shown.records[farm.id]
    expect name == farm.name and farmer == "ann" and station == entered.stations[farm.station].id
    expect place == farm.spot.place().decode<Place>()
    expect records.map(record => record.id) == farm.fields.map(field => field.id)
    for at, field in farm.fields {
      check_field(entered, farm, field, records[at], shown.schedule)
    }
  }

  routes = shown.schedule.machines
  expect routes.map(route => route.id) == entered.machines.map(machine => machine.id)
  expect shown.crew.machines.map(it => it.run) == entered.machines.map(machine => machine.run)
  due = due_days(entered, before)
  for at, machine in entered.machines {
    expect shown.crew.machines[at].place == machine.latest().spot.place().decode<Place>()
    check_route(entered, shown, due, machine, routes[at].stops)
  }
}

fn Window.holds(self, day: Date?) -> Bool { day is some(date) and @first <= date <= @last }

// Rule 4. If a correction has moved the arrival, the window is a new booking's, less any days that
// the rule forbids.
fn check_window(entered: Ledger, farm: Farm, promised: Window?, record: Record, is_fresh: Bool) {
  first_cut = farm.fields.flat_map(field => field.cuts.map(cut => cut.day)).min()
  first_visit =
    record.fields.flat_map(field => field.planned.map(work => work.date.day_number())).min()
  expect record.arrival?.day_number() == (first_cut else first_visit)
  expect record.has_arrived == (first_cut is not none)
  expect (record.window is none) == (record.arrival is none)

  arrival = record.arrival?.day_number() else return
  reach = if record.has_arrived { 0 } else { (arrival - entered.today).ceil_div(7).clamp(1, 14) }
  var first = Date.from_day_number(arrival - reach), last = Date.from_day_number(arrival + reach)
  is_kept = promised is some(window) and window.holds(record.arrival)
  if is_kept and promised is some(before) {
    (first, last) = (max(first, before.first), min(last, before.last))
  }

  if (is_fresh or not is_kept) and not record.has_arrived {
    first = max(first, Date.from_day_number(entered.today))
  }

  expect record.window == Window { first, last }
}

fn Ledger.reason(self, farm: Farm, promised: Window, arrival: Date?) -> Text {
  (first, last) = (promised.first.day_number(), promised.last.day_number())
  if arrival is some(date) and date < promised.first { return "sooner" }
  if farm.fields.is_empty() { return "no_fields" }
  if last < @today { return "missed" }
  if farm.fields.all(field => @ripe_on(farm, field) > last) { return "not_ripe" }
  for day in max(first, @today)..=last {
    if farm.fields.any(field => @can_cut(farm, field, day)) { return "no_machine" }
  }

  "too_wet"
}

// Rule 3. A reply has only the newest 20 slips.
fn check_slips(entered: Ledger, farm: Farm, cause: Cause, before: Record, after: Record) {
  if not (before.window is some(window) and not window.holds(after.arrival)) {
    expect after.slips == before.slips
    return
  }

  expect after.slips.size == min(before.slips.size + 1, 20)
  expect after.slips[1..] == before.slips.first_items(19)

  slip = after.slips[0]
  expect slip.promised == before.window and slip.arrival == after.arrival
  expect slip.trigger == cause.trigger
  expect slip.reason == entered.reason(farm, slip.promised, after.arrival)
  if cause.trigger is "booking" | "cut" {
    expect slip.cause.contains(if cause.subject == farm.id { "this farm" } else { "another farm" })
  }

  expect slip.cause.contains(cause.subject) == (cause.trigger is not "booking" | "cut")
}

// Adds up the loss a day at a time: on each, every acre that's still standing loses a 400th.
fn loss_for(farm: Farm, field: Field, record: FieldRecord) -> FieldLoss {
  work = field.cuts.map(cut => (cut.day, cut.acres * 10))
    + record.planned.map(it => (it.date.day_number(), it.acres.units))
  ripe_on = record.ripe_on.day_number()
  var standing = 0
  for day in ripe_on..ripe_on + 400 {
    standing += field.acres * 10
      - work.sum(((cut_on, tenths)) => if cut_on <= day { tenths } else { 0 })
  }

  last_day = work.map(((day, _)) => Date.from_day_number(day)).max()
  FieldLoss {
    farm: Named { id: farm.id },
    field: Named { id: field.id },
    done_on: if record.acres_unscheduled == 0 { last_day } else { none },
    crop_bushels: Tenths(field.acres * field.bushels),
    lost_bushels: Tenths.units((standing * field.bushels + 200) / 400),
  }
}

fn check_losses(entered: Ledger, shown: Shown) {
  var expected = List<FieldLoss>()
  for farm in entered.farms {
    for at, field in farm.fields {
      expected.push(loss_for(farm, field, shown.records[farm.id].fields[at]))
    }
  }

  listed = shown.losses.fields
  expect listed.size == expected.size and expected.all(it => listed.has(it))
  expect listed.map(it => -it.lost_bushels).is_sorted()
  expect shown.losses.lost_bushels == expected.sum(it => it.lost_bushels)
}

// A reply has only the newest 20 delays.
fn check_delays(cause: Cause, before: Shown, after: Shown) {
  var expected = List<FieldDelay>()
  for now in after.losses.fields {
    was = before.losses.fields.first_where(it => it.field == now.field) else continue
    never_day = Date.from_day_number(99_999)
    is_later = (now.done_on else never_day) > (was.done_on else never_day)
    if now.crop_bushels == was.crop_bushels and (is_later or now.lost_bushels > was.lost_bushels) {
      expected.push(FieldDelay {
        farm_id: now.farm.id,
        field_id: now.field.id,
        was_done_on: was.done_on,
        done_on: now.done_on,
        added_loss_bushels: now.lost_bushels - was.lost_bushels,
      })
    }
  }

  if expected.is_empty() {
    expect after.delays == before.delays
    return
  }

  expect after.delays.size == min(before.delays.size + 1, 20)
  expect after.delays[1..] == before.delays.first_items(19)

  delay = after.delays[0]
  expect delay.trigger == cause.trigger
  expect delay.fields.size == expected.size and expected.all(it => delay.fields.has(it))
  expect delay.added_loss_bushels == expected.sum(it => it.added_loss_bushels)
}

fn Shown.totals(self) -> Totals {
  Totals {
    lost_bushels: @losses.lost_bushels,
    road_miles: @schedule.machines.sum(route => route.stops.sum(stop => stop.move?.miles else 0)),
  }
}

// Rule 10.
fn check_preview(told: Preview, before: Shown, after: Shown) {
  // Ids are in the order of booking.
  added = after.records.keys().sorted().filter_map(id => {
    slips = after.records[id].slips
    if slips == before.records[id].slips { return none }
    Slip { promised, arrival, reason, .. } = slips[0]
    AddedSlip { farm: Named { id }, promised, arrival, reason }
  })

  expect told == Preview { slips: added, before: before.totals(), after: after.totals() }
}

// Returns the trigger and the reason of each slip that was checked.
pub fn play(take entered: Ledger, steps: [Step]) -> Set<Text> {
  var before = look(entered), seen = Set<Text>()
  check_plan(entered, before, before)
  for step in steps {
    told = entered.preview(step)
    if told is not none { expect look(entered) == before }

    cause = entered.take_step(step) else continue
    after = look(entered)
    if told is some(body) { check_preview(json.decode<Preview>(body), before, after) }

    // Rule 14.
    if cause.trigger == "nothing" { expect after == before }

    // Rule 11, which goes for a correction too.
    if step is :send(..) | :weather(..) | :storm(..) | :correct_farm(..) {
      _ = entered.take_step(step)
      expect look(entered) == after
    }

    check_plan(entered, before, after)
    check_losses(entered, after)
    check_delays(cause, before, after)
    for farm in entered.farms {
      (was, record) = (before.records.get(farm.id), after.records[farm.id])
      is_corrected = step is :correct_farm(..) and cause.subject == farm.id
      is_fresh = is_corrected and was?.arrival != record.arrival
      check_window(entered, farm, was?.window, record, is_fresh)
      earlier = was else continue
      check_slips(entered, farm, cause, earlier, record)
      if record.slips != earlier.slips {
        seen.extend([record.slips[0].trigger, record.slips[0].reason])
      }
    }

    before = after
  }

  seen
}
