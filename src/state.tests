// These tests break each rule in `State.rules` on purpose. The routes never do, so nothing else
// would notice if a rule were weakened or removed.

import ./field { Planting }
import ./promise { Window }

const origin = Place { latitude: 0, longitude: 0 }

const planting = Planting {
  sown: 0,
  wheat: :spring,
  maturity: none,
  soil: :loam,
  bushels_per_acre: 40,
}

fn add_farm(edit state: State, id: Str, owner: Str, field_count: Size = 1) {
  fields = List.filled(field_count, Field("north", "North", planting, 100))
  state.farms.put(id, Private(owner, Farm {
    name: "Home",
    station: "pratt",
    place: origin,
    fields,
  }))
}

fn promise_days(edit state: State, first: Day, last: Day) {
  promised = Forecast { fields: [], arrival: none, window: Window { first, last } }
  state.forecasts.put("home", Private("ann", promised))
}

fn add_slip(edit state: State, revision: Int) {
  promised = Window { first: 10, last: 20 }
  slip = Slip {
    at: Moment.epoch(),
    promised,
    arrival: none,
    trigger: :cut("home"),
    reason: :missed,
  }

  state.slips.put(("home", revision), Private("ann", slip))
}

// Returns whether the rules let `user_id` make this edit to `before`, this long after day 0 began.
fn may_change(before: State, user_id: Str, make_edit: fn(edit State), at: Duration = 0s) -> Bool {
  role = if user_id == "boss" { boss_role } else { 0 }
  var after = copy before, tx = saved_state.fake_tx(user_id, Moment.epoch() + at, role)
  make_edit(edit after)
  saved_state.run_rules(before, after, edit tx)
  tx.broken_rule is none
}

// Ann has one farm, with one slip and a window from day 10 to day 20. She and Bo are approved, and
// Dee no longer is.
fn small_crew() -> State {
  var state = State { has_approvals: true, revised_on: 0 }
  add_farm(edit state, "home", "ann")
  for id in ["ann", "bo"] { state.approvals.put(id, true) }
  state.approvals.put("dee", false)
  promise_days(edit state, 10, 20)
  add_slip(edit state, 0)
  state
}

// An edit to the small crew, which counts as a revision unless it says otherwise.
fn is_allowed(user_id: Str, make_edit: fn(edit State)) -> Bool {
  may_change(small_crew(), user_id, state => {
    state.revisions += 1
    make_edit(edit state)
  })
}

test "only the boss changes stations, weather and machines" {
  user = each("boss", "ann", "")
  station = Station { name: "Pratt", normals: List.filled(12, 50) }
  reading = Reading { low: 50, high: 60, rain: 0 }
  machine = Machine {
    name: "Red",
    acres_per_hour: 10,
    road_mph: 10,
    available_from: 0,
    track: Track(origin, 0, added_on: 0),
  }

  expect is_allowed(user, state => state.stations.put("pratt", station)) == (user == "boss")
  expect is_allowed(user, state => state.readings.put(("pratt", 0), reading)) == (user == "boss")
  expect is_allowed(user, state => state.machines.put("red", machine)) == (user == "boss")
}

test "only the boss approves" {
  user = each("boss", "ann", "bo", "")
  expect is_allowed(user, state => state.approvals.put("cyd", true)) == (user == "boss")
}

test "older data is upgraded once, by approving only those who own a farm" {
  (id, was_upgraded) = (each("ann", "cyd"), each(false, true))
  var before = State { has_approvals: was_upgraded }
  add_farm(edit before, "home", "ann")
  is_accepted = may_change(before, "", state => {
    state.has_approvals = true
    state.approvals.put(id, true)
  })

  expect is_accepted == (id == "ann" and not was_upgraded)
  expect not is_allowed(each("ann", "boss", ""), state => state.has_approvals = false)
}

test "nobody who's unapproved changes the schedule" {
  user = each("boss", "bo", "cyd", "dee", "")
  is_trusted = user is "boss" | "bo"
  expect is_allowed(user, state => add_farm(edit state, "other", user)) == is_trusted
  expect is_allowed(user, state => promise_days(edit state, 11, 20)) == is_trusted
}

// Returns whether the rules let `user_id` make a revision for `day` at this time on day 10, when
// the last was for day 9.
fn may_revise_for(day: Day?, user_id: Str, time_of_day: Duration) -> Bool {
  may_change(
    State { revised_on: 9 },
    user_id,
    state => (state.revised_on, state.revisions) = (day, 1),
    at: 240h + time_of_day,
  )
}

test "the crew's day changes at 15:00, or from 06:00 for the boss, and never goes back" {
  (user, at) = (each("boss", "ann", ""), each(-10h, 6h - 1ms, 6h, 15h - 1ms, 15h))
  expect may_revise_for(9, user, at) == (at < 15h)
  expect may_revise_for(10, user, at) == (at >= if user == "boss" { 6h } else { 15h })
  expect not may_revise_for(each(8, 11), user, at) and not may_revise_for(none, user, at)
}

// This clock has been set back, so only the rule about going back stands in the way.
expect may_revise_for(9, "boss", -30h) and not may_revise_for(8, "boss", -30h)

test "only its farmer or the boss changes a farm" {
  expect is_allowed(each("ann", "boss"), state => state.farms.remove("home"))
  expect not is_allowed(each("bo", ""), state => state.farms.remove("home"))
  expect not is_allowed("bo", state => add_farm(edit state, "other", "ann"))
}

test "a farm keeps its farmer" {
  expect not is_allowed(each("ann", "bo", "boss"), state => add_farm(edit state, "home", "bo"))
}

test "a farmer has at most 10 farms, and the crew 500" {
  expect is_allowed("ann", state => for i in 1..10 { add_farm(edit state, "{i}", "ann") })
  expect not is_allowed("ann", state => for i in 1..11 { add_farm(edit state, "{i}", "ann") })
  expect is_allowed("boss", state => for i in 1..500 { add_farm(edit state, "{i}", "boss") })
  expect not is_allowed("boss", state => for i in 1..501 { add_farm(edit state, "{i}", "boss") })
}

test "the crew has at most 2,000 fields" {
  expect is_allowed("bo", state => add_farm(edit state, "big", "bo", 1_999))
  expect not is_allowed("bo", state => add_farm(edit state, "big", "bo", 2_000))
}

test "whatever can move the schedule revises it" {
  expect not is_allowed("ann", state => {
    state.farms.remove("home")
    state.revisions = 0
  })
}

test "only the boss changes what has been cut" {
  var north = Field("north", "North", planting, 100)
  north.add_cut(Cut { id: "first", machine: "red", day: 90, acres: 10 })
  row = Private("ann", Farm { name: "Home", station: "pratt", place: origin, fields: [north] })
  expect is_allowed("boss", state => state.farms.put("home", row))
  expect not is_allowed("ann", state => state.farms.put("home", row))
}

test "a farm that has a cut keeps its place" {
  (user, is_cut, is_moved) = (each("ann", "boss"), each(false, true), each(false, true))
  var north = Field("north", "North", planting, 100)
  if is_cut {
    north.add_cut(Cut { id: "first", machine: "red", day: 90, acres: 10 })
  }

  farm = Farm { name: "Home", station: "pratt", place: origin, fields: [north] }
  var before = small_crew()
  before.farms.put("home", Private("ann", farm))

  place = if is_moved { Place { latitude: 1, longitude: 0 } } else { origin }
  is_accepted = may_change(before, user, state => {
    state.farms.put("home", Private("ann", Farm { ..farm, name: "River", station: "hays", place }))
    state.revisions += 1
  })

  expect is_accepted == not (is_cut and is_moved)
}

test "a window only narrows, unless the farm's record shows the cause" {
  expect is_allowed("boss", state => promise_days(edit state, 11, 20))
  expect not is_allowed("boss", state => promise_days(edit state, 9, 20))
  expect not is_allowed("boss", state => promise_days(edit state, 11, 21))
  expect not is_allowed("boss", state => state.forecasts.remove("home"))
  expect is_allowed("boss", state => {
    promise_days(edit state, 21, 30)
    add_slip(edit state, 1)
  })
}

test "a cause stays on the record for as long as the farm is booked" {
  expect not is_allowed("boss", state => state.slips.remove(("home", 0)))
  expect is_allowed("ann", state => {
    state.farms.remove("home")
    state.slips.remove(("home", 0))
  })
}
