// Generated requests, which search every route for leaks, panics and broken rules.
import server/access_test { Customer }
import server/request_search
import server/scenarios { anonymous, as_user }
import server/two_worlds
import ../main { with_server }
import ./fixtures {
  Place, add_machine, add_station, book_crop, book_farm, change_password, enter_storm,
  enter_weather, farm_form, field_form, listed_machine, log_in, march, may, run_form, sign_up,
  sown_for, start_day, station_form, weather_at, weather_day, with_boss,
}

with scenarios

// The station and the machine are the crew's, so they're made before any farmer is.
fn with_crew(scene: fn()) {
  with_boss(boss => {
    _ = (add_station(boss), add_machine(boss))
    scenarios.move_clock(15h)  // so that the next day can be started
    scene()
  })
}

// One farmer, with a farm that has been partly cut and one that hasn't.
fn set_up_customer(name: Str) -> Customer {
  boss = log_in("chief")
  changed = change_password(sign_up(boss, name), "{name} password", "{name} password")
  (farmer, spare) = (as_user(name).with_login(changed), log_in(name))
  (station, red) = (boss.get("/stations").text_at("stations.0.id"), listed_machine(boss))
  home = book_farm(farmer, station, "{name} home").sow(100, march(1))
  expect enter_weather(boss, station, [weather_day("2027-03-01", rain: "1")]) == 204
  expect enter_storm(boss, [weather_at(station, [weather_day("2027-03-02")])]).status() == 204
  expect boss.put("/stations/{station}", station_form(83)).status() == 200
  expect red.cut(home, 10, march(1)).status() == 201
  expect farmer.put(home.field, field_form(120, sown_for(march(1)))).status() == 200
  river = book_farm(farmer, station, "{name} river")
  expect farmer.delete(river.sow(100, may(6)).field).status() == 204
  _ = river.sow(100, may(6))
  correction = farm_form(station, "{name} creek", Place { longitude: -98.1 })
  expect river.correct(correction).status() == 200
  expect red.preview(run_form([river])).status() == 200
  red.set_run([river])
  expect start_day(boss, march(2)).status() == 200
  expect boss.get("/delays?from=start").status() == 200
  Customer {
    people: [farmer],
    staff: [boss],
    staff_only: [
      "/approvals",
      "PUT /today",
      "POST /stations",
      "PUT /stations/:id",
      "POST /stations/:id/weather",
      "POST /weather",
      "/machines/*",
      "/farms/:id/fields/:field_id/cuts/*",
      "/schedule",
      "/losses",
      "/delays",
    ],
    leavers: [(spare, spare.new_request("POST", "/logout", ""))],
  }
}

test "each route keeps farmers apart" {
  set_time_limit(5m)

  // The boss's stations are for every farmer to use. And there's one crew, so any booking can move
  // another farm's forecast, which adds to its slips and to the boss's delays.
  access_test.run(with_crew, set_up_customer, [
    :shared("GET /stations/*"),
    :shared_table("forecasts"),
    :shared_table("slips"),
    :shared_table("delays"),
  ])
}

// The routes for cuts refuse a farmer before they read any row, as the access test checks, and the
// other reads only the caller's account. Trying each of their inputs in two worlds takes more steps
// than a test may.
const untried_routes: List<Str> = [
  "POST /password",
  "POST /farms/:id/fields/:field_id/cuts",
  "DELETE /farms/:id/fields/:field_id/cuts/:cut_id",
]

// The access test lets one farm move another's forecast. These look for anything else that shows.
test "a booking that moves nobody can't be detected by another farmer" {
  set_time_limit(5m)
  two_worlds.run(with_server, worlds => {
    boss = log_in("chief")
    (_, ann) = (add_machine(boss), book_crop(boss, "Ann", 100, march(6)))
    bo = sign_up(boss, "bo")
    form = farm_form(ann.station, "Bonanza", Place { latitude: 38 })
    _ = worlds.secretly(
      owner: bo,
      outsiders: [ann.farmer, anonymous()],
      () => bo.post("/farms", form),
    )
  }, except: untried_routes)
}

test "a farmer who is pushed out can't tell by which farm, or learn its names or yield" {
  set_time_limit(5m)
  two_worlds.run(with_server, worlds => {
    boss = log_in("chief")
    (_, ann) = (add_machine(boss), book_crop(boss, "Ann", 100, march(6)))
    bo = sign_up(boss, "bo")
    (bonanza, eldorado) =
      (book_farm(bo, ann.station, "Bonanza", 42), book_farm(bo, ann.station, "Eldorado", 42))
    form = field_form(2_000, sown_for(march(1)))
    _ = worlds.secretly_either(
      owner: bo,
      outsiders: [ann.farmer, anonymous()],
      () => bo.post("{bonanza.path()}/fields", form),
      () => bo.post(
        "{eldorado.path()}/fields",
        form.replace("North", "South").replace(":40", ":90"),
      ),
    )

    expect ann.record().text_at("slips.0.trigger") == "booking"
  }, except: untried_routes)
}

// Bo's farms have the same work and the same window, since Ann's dates may show when the machine is
// busy.
test "a farmer who is pushed out by a run can't tell which farm is on it" {
  set_time_limit(5m)
  two_worlds.run(with_server, worlds => {
    boss = log_in("chief")
    (red, ann) = (add_machine(boss), book_crop(boss, "Ann", 100, march(6)))
    bo = sign_up(boss, "bo")
    forms = ["Bonanza", "Eldorado"].map(name => {
      run_form([book_farm(bo, ann.station, name).sow(50, march(9))])
    })

    _ = worlds.secretly_either(
      owner: bo,
      outsiders: [ann.farmer, anonymous()],
      () => red.put_run(forms[0]),
      () => red.put_run(forms[1]),
    )

    expect ann.record().text_at("slips.0.trigger") == "run"
  }, except: untried_routes)
}

// This sends thousands of generated requests, and fails if one breaks one of `State.rules`, causes
// a panic or gets a 500.
test "no sequence of requests breaks a rule" (seed: request_search.Seed) {
  set_time_limit(5m)
  request_search.run(with_crew, seed, set_up_customer)
}
