// When the crew's day changes, and the revision that's made then.
import tasks
import server/scenarios { TestClient, anonymous, day, kill, start, wait }
import ../main { with_server }
import ./fixtures {
  Farm, Machine, add_machine, book_crop, enter_weather, field_form, join, march, parse_date,
  sown_for, start_day, today_for, wait_until, weather_day, with_boss,
}

with scenarios

test "the boss starts the next day from 06:00, and it stays begun" {
  with_boss(boss => {
    ann = join("ann")
    expect anonymous().get("/today").status() == 401
    wait_until(march(2), 5, 59)
    expect start_day(boss, march(2)).status() == 409 and today_for(ann) == "2027-03-01"

    wait_until(march(2), 6)
    expect start_day(ann, march(2)).status() == 403
    for _ in 0..2 {
      started = start_day(boss, march(2))
      expect started.status() == 200 and started.body == `{"date":"2027-03-02"}`
    }

    for date in [march(1), march(3), parse_date("0000-01-01"), parse_date("9999-12-31")] {
      expect start_day(boss, date).status() == 409
    }

    wait_until(march(2), 7)
    kill()
    start([])
    expect today_for(ann) == "2027-03-02"
  })
}

test "a new server's first day stays begun if the clock is set back" {
  with_server(() => {
    scenarios.move_clock(-3h)
    expect today_for(join("ann")) == "2027-03-01"
  })
}

// It's the evening of March 3, which is the last day of Ann's window, and all of her field is
// planned for that day.
fn last_day_of_window(boss: TestClient) -> (Machine, Farm) {
  (red, ann) = (add_machine(boss), book_crop(boss, "Ann", 100, march(2)))
  wait_until(march(3), 23)
  expect ann.record().text_at("window.last") == "2027-03-03"
  expect ann.record().text_at("fields.0.planned.0.date") == "2027-03-03"
  expect ann.record().json_at("fields.0.planned.0.acres") == "100.0"
  (red, ann)
}

test "a cut that's entered at breakfast keeps the promise that it kept" {
  with_boss(boss => {
    (red, ann) = last_day_of_window(boss)
    delays = boss.get("/delays").body
    wait_until(march(4), 13)
    expect today_for(ann.farmer) == "2027-03-03"
    expect red.cut(ann, 100, march(4)).status() == 400
    expect red.cut(ann, 100, march(3)).status() == 201
    if each(true, false) { expect start_day(boss, march(4)).status() == 200 }
    if each(false, true) { wait_until(march(4), 15, 1) }
    expect ann.record().text_at("arrival") == "2027-03-03"
    expect ann.record().int_at("slips.size") == 0 and boss.get("/delays").body == delays
  })
}

test "starting the day makes the daily revision once, however many ask" {
  with_boss(boss => {
    (_, ann) = last_day_of_window(boss)
    wait_until(march(4), 7)
    delays = boss.get("/delays").int_at("delays.size")
    statuses = simulate(only: [], () => tasks.map_index(3, _ => start_day(boss, march(4)).status()))
    expect statuses == [200, 200, 200]
    expect ann.record().int_at("slips.size") == 1
    expect ann.record().text_at("slips.0.trigger") == "new_day"
    expect boss.get("/delays").int_at("delays.size") == delays + 1

    revisions = scenarios.stored_rows("revisions")
    expect start_day(boss, march(4)).status() == 200
    wait_until(march(4), 15, 1)
    expect scenarios.stored_rows("revisions") == revisions and not revisions.is_empty()
  })
}

test "a window that passes with nothing entered is missed at 15:00" {
  with_boss(boss => {
    (_, ann) = last_day_of_window(boss)
    wait_until(march(4), 14, 59)
    expect ann.record().int_at("slips.size") == 0
    wait(1m + 1s)
    record = ann.record()
    expect record.int_at("slips.size") == 1 and record.text_at("slips.0.reason") == "missed"
    expect record.text_at("arrival") == "2027-03-04"
  })
}

// In minutes after 00:00 UTC on the day after the work, which is the crew's evening.
type EntryTime = Int where 0 <= it < 15 * 60
type EntryTimes = List<EntryTime> where 1 <= it.size <= 5

test "a crew that cuts as planned causes no slip or delay, whenever it's entered before 15:00" (
  times: EntryTimes,
) {
  set_time_limit(2m)
  with_boss(boss => {
    (red, ann) = (add_machine(boss), book_crop(boss, "Ann", 100, march(1)))
    expect ann.farmer.put(ann.field, field_form(times.size * 100, sown_for(march(1)))).status()
      == 200
    losses = boss.get("/losses").body
    for at, minute in times {
      wait_until(march(at + 2), 0, minute)
      expect red.cut(ann, 100, march(at + 1)).status() == 201
      expect ann.record().int_at("slips.size") == 0
      expect boss.get("/delays").int_at("delays.size") == 0
      expect boss.get("/losses").body == losses
    }
  })
}

test "days on which nothing is cut push a farm out, even if the server was down" {
  with_boss(boss => {
    (_, ann) = (add_machine(boss), book_crop(boss, "Ann", 100, march(1)))
    kill()
    wait(3 * day)
    start([])

    // Whichever of this change and the daily revision comes first, the change isn't the cause.
    expect enter_weather(boss, ann.station, [weather_day("2027-03-03")]) == 204
    record = ann.record()
    expect record.text_at("arrival") == "2027-03-04" and record.int_at("slips.size") == 1
    expect record.text_at("slips.0.trigger") == "new_day"
    expect record.text_at("slips.0.reason") == "missed"
  })
}

test "a revision that was missed in an outage is made even if nobody enters anything" {
  with_boss(boss => {
    (_, ann) = (add_machine(boss), book_crop(boss, "Ann", 100, march(1)))
    kill()
    wait(3 * day)
    start([])
    wait(1m)
    expect ann.record().text_at("arrival") == "2027-03-04"
  })
}
