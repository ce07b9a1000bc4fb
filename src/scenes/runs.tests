// The order of work: farms that are due, the runs that the boss sets, and their previews.
import json
import tasks
import server/scenarios { Reply, TestClient, day, wait }
import ./fixtures {
  Acres, Farm, Machine, add_machine, add_station, book_crop, book_farm, crew_view, enter_weather,
  february, march, may, parse_date, run_form, season_loss, sign_up, undo_cut, weather_day,
  with_boss,
}

with scenarios

test "a farm that's due goes before a riper crop, unless a cut has reached it" {
  with_boss(boss => {
    red = add_machine(boss)
    ann = book_crop(boss, "Ann", 100, march(3))
    expect ann.record().json_at("window") == `{"first":"2027-03-02","last":"2027-03-04"}`
    _ = book_crop(boss, "Bob", 500, march(1))
    expect red.stops() == ["Bob 1+0", "Bob 2+0", "Bob 3+0", "Ann 4+0", "Bob 5+0", "Bob 6+0"]
    expect ann.record().int_at("slips.size") == 0

    // Her window now ends today, and the rest of her field has no promise.
    wait(3 * day)
    expect red.cut(ann, 10, march(4)).status() == 201
    expect red.stops()[0] == "Bob 4+60"
  })
}

test "a run that leaves out a farm that's due goes on its record, without the run's farms" {
  with_boss(boss => {
    red = add_machine(boss)
    (ann, bob) = (book_crop(boss, "Ann", 100, march(3)), book_crop(boss, "Bob", 500, march(1)))
    planned = red.stops()
    red.set_run([bob, ann])
    expect red.stops() == planned

    red.set_run([bob])
    record = ann.record()
    expect record.text_at("arrival") == "2027-03-06" and record.int_at("slips.size") == 1
    expect record.text_at("slips.0.trigger") == "run"
    expect record.text_at("slips.0.reason") == "no_machine"
    expect record.text_at("slips.0.cause").starts_with("The run for the machine Red changed.")
    expect not record.contains("Bob") and not record.contains("bob") and not record.contains(bob.id)

    delays = boss.get("/delays")
    expect delays.text_at("delays.0.trigger") == "run"
    expect delays.text_at("delays.0.cause") == "The run for the machine Red changed."
    expect delays.json_at("delays.0.added_loss_bushels") == "20.0"
  })
}

test "a run holds its machine until its last day is over, its farm is cut or it's canceled" {
  with_boss(boss => {
    red = add_machine(boss)
    (ann, bob) = (book_crop(boss, "Ann", 100, march(6)), book_crop(boss, "Bob", 50, march(1), 37.1))
    red.set_run([ann], through: march(3))
    expect red.stops() == ["Bob 4+42", "Ann 6+0"]
    red.set_run([ann])
    expect red.stops() == ["Ann 6+0", "Bob 7+42"]
    expect ann.farmer.delete(ann.path()).status() == 204
    expect red.run() == "null" and red.stops() == ["Bob 1+42"]

    cyd = book_crop(boss, "Cyd", 50, march(1))
    red.set_run([cyd, bob])
    expect cyd.farmer.delete(cyd.path()).status() == 204
    expect red.run() == run_form([bob])
    expect boss.patch(red.path(), "\{}").json_at("run") == run_form([bob])
  })
}

test "a crop that never ripens holds its machine until the run is over" {
  with_boss(boss => {
    red = add_machine(boss)
    ann = book_farm(sign_up(boss, "ann"), add_station(boss, 32), "Ann").sow(100, march(1))
    bob = book_crop(boss, "Bob", 100, march(1))
    red.set_run([ann], through: march(3))
    expect red.stops() == ["Bob 4+0"] and bob.slips() == ["run no_machine"]
    expect ann.unscheduled() == "100.0" and season_loss(boss) == "30.0"

    costliest = boss.get("/losses")
    expect costliest.text_at("fields.0.farm.id") == bob.id
    expect costliest.json_at("fields.0.lost_bushels") == "30.0"
  })
}

test "a machine takes its run's farms in order, unless one is wet" {
  with_boss(boss => {
    red = add_machine(boss)
    (ann, bob) = (book_crop(boss, "Ann", 200, march(1)), book_crop(boss, "Bob", 50, march(1), 37.1))
    red.set_run([bob, ann])
    expect red.stops().first_items(2) == ["Bob 1+42", "Ann 1+384"]
    expect enter_weather(boss, bob.station, [weather_day("2027-03-01", rain: "0.3")]) == 204
    expect red.stops().first_items(3) == ["Ann 1+0", "Bob 2+42", "Ann 2+384"]
    expect ann.record().json_at("fields.0.planned.0.acres") == "100.0"
  })
}

test "a machine waits while a nearer one cuts its run's farm" {
  with_boss(boss => {
    (red, blue) = (add_machine(boss, "Red", 37.1), add_machine(boss, "Blue"))
    (ann, _) = (book_crop(boss, "Ann", 50, march(3)), book_crop(boss, "Bob", 20, march(3), 37.1))
    expect red.stops() == ["Bob 3+0"]
    red.set_run([ann])
    expect red.stops() == ["Bob 3+300"] and blue.stops() == ["Ann 3+0"]
  })
}

test "entering a run's last cut doesn't free a machine for the hours that it waited" {
  with_boss(boss => {
    (red, blue) = (add_machine(boss, "Red", 37.1), add_machine(boss, "Blue"))
    (acres, start_at) = each((50, "Bob 1+300"), (100, "Bob 2+0"))
    (ann, bob) =
      (book_crop(boss, "Ann", acres, march(1)), book_crop(boss, "Bob", 20, march(1), 37.1))
    red.set_run([ann])
    blue.set_run([ann])
    expect red.stops() == [start_at]

    record = bob.record().body
    expect blue.cut(ann, Acres(acres), march(1)).status() == 201
    expect red.stops() == [start_at] and bob.record().body == record
  })
}

test "a new field or an undone cut holds a machine again, and cuts off the run are accepted" {
  with_boss(boss => {
    red = add_machine(boss)
    (ann, bob) = (book_crop(boss, "Ann", 100, march(6)), book_crop(boss, "Bob", 60, march(1)))
    red.set_run([ann])
    expect red.cut(bob, 10, february(28)).status() == 201
    cut = red.cut(ann, 100, february(28))
    expect red.stops() == ["Bob 1+0"] and red.run() == run_form([ann])
    expect undo_cut(boss, ann, cut) == 204
    expect red.stops() == ["Ann 6+0", "Bob 7+0"]

    expect ann.farmer.delete(ann.field).status() == 204
    expect red.stops() == ["Bob 1+0"]
    _ = ann.sow(100, march(8))
    expect red.stops() == ["Ann 8+0", "Bob 9+0"]
  })
}

// Returns Red, and the farms of Bob and Ann. Red drives 345 miles to Bob's and back.
fn season_with_a_long_trip(boss: TestClient) -> (Machine, Farm, Farm) {
  red = add_machine(boss)
  (red, book_crop(boss, "Bob", 100, march(5), 42), book_crop(boss, "Ann", 100, march(6)))
}

fn slip_in(reply: Reply, at: Int = 0) -> List<Text> {
  parts = ["promised.first", "promised.last", "arrival", "reason"]
  parts.map(part => reply.text_at("slips.{at}.{part}"))
}

test "a preview gives the price of a run, and changes nothing" {
  with_boss(boss => {
    (red, bob, ann) = season_with_a_long_trip(boss)
    expect [bob, ann].map(farm => farm.record().text_at("arrival")) == ["2027-03-05", "2027-03-09"]

    (before, rows) = (crew_view(boss), scenarios.stored_rows("revisions"))
    price = red.preview(run_form([ann]))
    expect price.status() == 200 and price.int_at("slips.size") == 2
    expect price.json_at("slips.0.farm")
      == json.object().put("id", bob.id).put("name", "Bob").finish()
    expect price.text_at("slips.1.farm.id") == ann.id
    expect slip_in(price, 0) == ["2027-03-04", "2027-03-06", "2027-03-10", "no_machine"]
    expect slip_in(price, 1) == ["2027-03-07", "2027-03-11", "2027-03-06", "sooner"]
    expect price.json_at("before") == `{"lost_bushels":34.5,"road_miles":690}`
    expect price.json_at("after") == `{"lost_bushels":54.5,"road_miles":345}`
    expect crew_view(boss) == before and scenarios.stored_rows("revisions") == rows

    red.set_run([ann])
    for at, farm in [bob, ann] {
      expect farm.record().int_at("slips.size") == 1
        and slip_in(farm.record()) == slip_in(price, at)
    }

    expect season_loss(boss) == "54.5"
    expect red.stops() == ["Ann 6+0", "Bob 10+270", "Bob 11+0"]
    expect boss.get("/schedule").int_at("machines.0.stops.1.move.miles") == 345

    after = crew_view(boss)
    red.set_run([ann])
    expect crew_view(boss) == after
    expect red.preview(`{"farms":[]}`).json_at("after") == price.json_at("before")
  })
}

test "a preview doesn't charge a run for a daily revision that's late" {
  with_boss(boss => {
    (red, ann) = (add_machine(boss), book_crop(boss, "Ann", 100, march(1)))
    scenarios.move_clock(3 * day)
    price = red.preview(run_form([ann]))
    expect ann.record().text_at("arrival") == "2027-03-01"
    expect price.int_at("slips.size") == 0 and price.json_at("before") == price.json_at("after")

    red.set_run([ann])
    expect ann.record().text_at("slips.0.trigger") == "new_day"
    expect price.json_at("after.lost_bushels") == season_loss(boss)
  })
}

test "a run and its preview that race a cancellation leave no trace of the farm" {
  with_boss(boss => {
    (red, bob, ann) = season_with_a_long_trip(boss)
    (price, sent, canceled) = simulate(
      only: [],
      () => tasks.all(
        () => red.preview(run_form([ann])),
        () => red.put_run(run_form([ann])),
        () => ann.farmer.delete(ann.path()),
      ),
    )

    // Each is refused just if it comes after the cancellation.
    expect canceled.status() == 204
    for reply in [price, sent] {
      expect reply.status() == 200 or reply.text_at("message") == "there's no such farm"
    }

    if price.status() == 200 { expect price.json_at("after.lost_bushels") == "54.5" }
    expect red.run() == "null" and red.stops() == ["Bob 5+0"]
    expect bob.record().int_at("slips.size") == if sent.status() == 200 { 2 } else { 0 }
  })
}

// Returns the statuses of previewing a run, and of setting it.
fn send_both(machine: Machine, form: Str) -> List<Int> {
  [machine.preview(form).status(), machine.put_run(form).status()]
}

test "a bad run is refused, and changes nothing" {
  with_boss(boss => {
    (red, ann) = (add_machine(boss), book_crop(boss, "Ann", 100, may(6)))
    farms: List<Farm> = [ann] + List.filled_by(50, _ => book_farm(boss, ann.station))
    before = crew_view(boss)
    for bad in [
      run_form([ann, ann]),
      run_form([Farm { ..ann, id: "nowhere" }]),
      run_form(farms),
      json.object().put("farms", [ann.id]).finish(),
      json.object().put("farms", [ann.id]).put("through", "soon").finish(),
      run_form([ann], february(28)),
      run_form([ann], parse_date("2028-03-02")),
      run_form([ann], parse_date("2028-04-01")),
      run_form([], february(28)),
      `{"through":"2027-03-10"}`,
    ] {
      expect send_both(red, bad) == [400, 400]
    }

    good = run_form(farms[..50], each(march(1), parse_date("2028-03-01")))
    expect send_both(Machine { boss, id: "nowhere" }, good) == [404, 404]
    expect send_both(Machine { ..red, boss: ann.farmer }, good) == [403, 403]
    expect crew_view(boss) == before
    expect send_both(red, good) == [200, 200]
  })
}
