// Stations, the weather that's entered for them, and what it does to the schedule.
import server/scenarios { TestClient, anonymous, kill, start }
import ./fixtures {
  Farm, add_machine, add_station, book_crop, book_farm, crew_view, enter_storm, enter_weather,
  field_form, march, may, parse_date, sign_up, station_form, weather_at, weather_day, with_boss,
}

with scenarios

test "the boss adds a station, which farmers can see after a crash" {
  with_boss(boss => {
    ann = sign_up(boss, "ann")
    expect ann.post("/stations", station_form()).status() == 403
    expect boss.post("/stations", `{"name":"Pratt","normals":[82]}`).status() == 400
    expect boss.post("/stations", station_form()).status() == 201

    kill()
    start([])
    expect ann.get("/stations").text_at("stations.0.name") == "Pratt"
    expect anonymous().get("/stations").status() == 401
  })
}

test "the crew has at most 50 stations" {
  with_boss(boss => {
    _ = (add_machine(boss), book_crop(boss, "Ann", 100, march(1)))
    for _ in 0..49 {
      expect boss.post("/stations", station_form()).status() == 201
    }

    expect boss.post("/stations", station_form()).status() == 409
  })
}

test "a day's weather can be corrected, and a bad batch saves nothing" {
  with_boss(boss => {
    ann = sign_up(boss, "ann")
    station = add_station(boss)
    good = weather_day("2027-02-27")
    expect enter_weather(ann, station, [good]) == 403
    expect enter_weather(boss, "nowhere", [good]) == 404
    expect enter_weather(boss, station, []) == 400
    for bad in [
      good,
      weather_day("2027-02-28", low: 90),
      weather_day("2027-02-28", rain: "-1"),
      weather_day("2207-02-28"),
    ] {
      expect enter_weather(boss, station, [good, bad]) == 400
    }

    path = "/stations/{station}/weather"
    expect ann.get(path).int_at("days.size") == 0

    expect enter_weather(boss, station, [good, weather_day("2027-02-28")]) == 204
    expect enter_weather(boss, station, [weather_day("2027-02-28", 60, 81, "0.5")]) == 204
    expect ann.get("{path}?from=2027-02-28").json_at("days")
      == `[{"date":"2027-02-28","low":60,"high":81,"rain":0.50,"warmth":38.5}]`
    expect ann.get("{path}?through=2027-02-27").int_at("days.size") == 1
  })
}

test "the date of cutting moves with warmth, rain, normals and machines" {
  with_boss(boss => {
    (red, ann) = (add_machine(boss), book_crop(boss, "Ann", 100, may(6)))
    expect ann.record().text_at("fields.0.ripe_on") == "2027-05-06"
    expect ann.record().text_at("fields.0.planned.0.date") == "2027-05-06"

    expect enter_weather(boss, ann.station, [weather_day("2027-03-01", 20, 30)]) == 204
    expect ann.record().text_at("fields.0.planned.0.date") == "2027-05-07"

    expect enter_weather(boss, ann.station, [weather_day("2027-05-06", rain: "1")]) == 204
    expect ann.record().text_at("fields.0.ripe_on") == "2027-05-07"
    expect ann.record().text_at("fields.0.planned.0.date") == "2027-05-09"

    _ = boss.patch(red.path(), `{"available_from":"2027-06-01"}`)
    expect ann.record().text_at("fields.0.planned.0.date") == "2027-06-01"

    _ = boss.put("/stations/{ann.station}", station_form(30))
    expect ann.record().json_at("fields.0.ripe_on") == "null"
    expect ann.record().json_at("fields.0.planned") == "[]"
    expect ann.record().json_at("fields.0.acres_unscheduled") == "100.0"
  })
}

test "winter wheat that's sown early doesn't ripen in winter" {
  with_boss(boss => {
    ann = sign_up(boss, "ann")
    north_texas = `{"name":"Vernon","normals":[42,46,54,63,72,81,85,84,76,65,53,43]}`
    farm = book_farm(ann, boss.post("/stations", north_texas).text_at("id"))
    for (sown, variety, ripe_on) in [
      ("2026-08-25", `"winter"`, "2027-05-19"),
      ("2026-09-10", `"winter"`, "2027-05-19"),
      ("2026-11-15", `"winter"`, "2027-06-01"),
      ("2026-09-10", `"winter","degree_days":4400`, "2027-05-24"),
      ("2026-09-10", `"spring","degree_days":4200`, "2027-03-28"),
    ] {
      form = field_form(100, parse_date(sown)).replace(`"spring"`, variety)
      expect ann.post("{farm.path()}/fields", form).text_at("ripe_on") == ripe_on
    }
  })
}

test "rain at one station reorders the farms" {
  with_boss(boss => {
    (red, ann) = (add_machine(boss), book_crop(boss, "Ann", 100, may(6)))
    bob = book_crop(boss, "Bob", 30, may(7), 38)
    expect red.stops() == ["Ann 2027-05-06+0", "Bob 2027-05-07+414"]
    expect boss.get("/schedule").json_at("machines.0.stops.0.move") == "null"
    expect boss.get("/schedule").json_at("machines.0.stops.1.move")
      == `{"miles":69,"minutes":414,"leave_by":"2027-05-07"}`

    expect enter_weather(boss, ann.station, [weather_day("2027-05-06", rain: "1")]) == 204
    expect red.stops() == ["Bob 2027-05-07+0", "Ann 2027-05-09+0"]
    expect boss.get("/schedule").text_at("machines.0.stops.1.move.leave_by") == "2027-05-08"

    _ = boss.delete(red.path())
    expect boss.get("/schedule").int_at("unscheduled.size") == 2
    expect bob.farmer.get("/schedule").status() == 403
  })
}

// Bob's waits three days, while the crew's one machine cuts Ann's.
fn two_ripe_farms(boss: TestClient) -> (Farm, Farm) {
  _ = add_machine(boss)
  (book_crop(boss, "Ann", 300, march(1)), book_crop(boss, "Bob", 100, march(1)))
}

test "one storm at two stations is one revision, whichever is typed first" {
  with_boss(boss => {
    (ann, bob) = two_ripe_farms(boss)
    expect bob.dates() == "4 in 3 to 5"

    (first, second) = each((ann, bob), (bob, ann))
    shower = weather_day("2027-03-01", rain: "0.1")
    for _ in 0..2 {
      parts = [first, second].map(farm => weather_at(farm.station, [shower]))
      expect enter_storm(boss, parts).status() == 204
      expect ann.record().text_at("arrival") == "2027-03-02" and bob.dates() == "5 in 4 to 5"
      expect ann.slips().is_empty() and bob.slips().is_empty()

      delays = boss.get("/delays")
      expect delays.int_at("delays.size") == 1 and delays.text_at("delays.0.trigger") == "weather"
      expect delays.json_at("delays.0.added_loss_bushels") == "40.0"
      expect delays.text_at("delays.0.cause")
        == "Weather was entered at 2 stations for 2027-03-01, with up to 0.10 inches of rain."
    }
  })
}

test "a storm's cause has all of its dates and its wettest station's rain, or names its only one" {
  with_boss(boss => {
    (_, ann) = (add_machine(boss), book_crop(boss, "Ann", 100, march(1)))
    rain_on = [(2, "1"), (1, "0.5"), (5, "1.25")].map(((number, inches)) => {
      weather_day("2027-03-0{number}", rain: inches)
    })

    own = weather_at(ann.station, rain_on[..2])
    other = weather_at(add_station(boss), rain_on[2..])
    (parts, words): (List<Text>, Str) = each(
      ([own], "at Pratt for 2027-03-01 to 2027-03-02, with 1.50 inches"),
      ([own, other], "at 2 stations for 2027-03-01 to 2027-03-05, with up to 1.50 inches"),
      ([other, own], "at 2 stations for 2027-03-01 to 2027-03-05, with up to 1.50 inches"),
    )

    expect enter_storm(boss, parts).status() == 204
    expect ann.record().text_at("slips.0.cause").starts_with("Weather was entered {words} of rain.")
  })
}

test "a storm with a bad part, or from a farmer, saves nothing" {
  with_boss(boss => {
    (ann, bob) = two_ripe_farms(boss)
    (wet, before) = (weather_day("2027-03-02", rain: "1"), crew_view(boss))
    good = weather_at(ann.station, [wet])
    expect enter_storm(ann.farmer, [good]).status() == 403 and enter_storm(boss, []).status() == 400
    for bad in [
      weather_at(ann.station, [weather_day("2027-03-03")]),
      weather_at("nowhere", [wet]),
      weather_at(bob.station, [weather_day("2027-03-02", low: 90)]),
      weather_at(bob.station, [weather_day("2027-03-02", rain: "-1")]),
      weather_at(bob.station, [weather_day("2207-03-02")]),
      weather_at(bob.station, [wet, wet]),
      weather_at(bob.station, []),
    ] {
      expect enter_storm(boss, [good, bad]).status() == 400
      expect enter_storm(boss, [bad, good]).status() == 400
    }

    expect scenarios.stored_rows("readings").is_empty() and crew_view(boss) == before
  })
}

test "whatever fails, a storm is saved for all of its stations or none" {
  with_boss(boss => {
    (ann, bob) = two_ripe_farms(boss)
    parts =
      [ann, bob].map(farm => weather_at(farm.station, [weather_day("2027-03-01", rain: "0.1")]))
    reply = simulate(() => enter_storm(boss, parts))
    saved = [ann, bob].map(farm => boss.get("/stations/{farm.station}/weather").int_at("days.size"))
    expect saved == [1, 1] or (saved == [0, 0] and reply.end is not :status(204))
    expect bob.dates() == if saved[0] == 1 { "5 in 4 to 5" } else { "4 in 3 to 5" }
  })
}

type Hundreds = Int where 1 <= it <= 3
type EarlyMarch = Int where 1 <= it <= 5
type Hundredths = Int where 0 <= it <= 60

// A farm, and the rain at its station.
data Shower { acres: Hundreds, ripe_on: EarlyMarch, falls_on: EarlyMarch, rain: Hundredths }

// Returns each farm's dates and slips and the boss's delays, after a storm that's typed in `order`.
fn outcome_of(showers: [Shower], order: [Size]) -> List<Text> {
  var seen = List<Text>()
  with_boss(boss => {
    red = add_machine(boss)
    farms = List.filled_by(showers.size, at => {
      book_crop(boss, "Farmer{at}", showers[at].acres * 100, march(showers[at].ripe_on))
    })

    parts = order.map(at => {
      Shower { falls_on, rain, .. } = showers[at]
      weather_at(farms[at].station, [
        weather_day("{march(falls_on)}", rain: "0.{rain.zero_pad(2)}"),
      ])
    })

    expect enter_storm(boss, parts).status() == 204
    seen = farms.map(farm => "{farm.dates()} {farm.slips()} {red.stops()}")
    delays = boss.get("/delays")
    for at in 0..delays.int_at("delays.size") {
      seen.extend(["cause", "added_loss_bushels"].map(part => delays.json_at("delays.{at}.{part}")))
    }
  })

  seen
}

test "the order of a storm's stations makes no difference" (showers: [Shower; 3], places: [u8; 3]) {
  set_time_limit(2m)
  booked: List<Size> = [0, 1, 2]
  expect outcome_of(showers, booked.sorted_by(at => places[at]))
    == outcome_of(showers, booked.reversed())
}
