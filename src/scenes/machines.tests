// Where a machine is, and how much of the day it has left.
import json
import server/scenarios { day, wait }
import ./fixtures {
  Degrees, MachineForm, add_machine, begin, book_crop, book_farm, february, march, sign_up,
  undo_cut, with_boss,
}

with scenarios

test "the boss adds, moves and retires a machine" {
  with_boss(boss => {
    ann = sign_up(boss, "ann")
    expect ann.post("/machines", json.encode(MachineForm {})).status() == 403
    expect boss.post("/machines", json.encode(MachineForm { road_mph: 0 })).status() == 400
    path = add_machine(boss).path()
    expect boss.get("/machines").text_at("machines.0.available_from") == "2027-03-01"

    wait(2 * day)
    moved = boss.patch(path, `{"place":{"latitude":38}}`)
    expect moved.json_at("place") == `{"latitude":38.000000,"longitude":-98.000000}`
    expect moved.text_at("available_from") == "2027-03-03"
    expect boss.patch(path, `{"available_from":"2207-03-09"}`).status() == 400
    expect boss.patch(path, `{"available_from":"2027-03-09"}`).text_at("name") == "Red"

    expect boss.delete(path).status() == 204
    expect boss.delete(path).status() == 404
    for _ in 0..20 { _ = add_machine(boss) }
    expect boss.post("/machines", json.encode(MachineForm {})).status() == 409
  })
}

test "a machine stays where it last cut, unless there's later news of it" {
  with_boss(boss => {
    (red, ann) = (add_machine(boss), book_crop(boss, "Ann", 100, march(1)))
    expect boss.patch(red.path(), `{"place":{"latitude":40}}`).status() == 200
    _ = red.cut(ann, 1, february(28))
    expect red.latitude() == 40
    _ = red.cut(ann, 1, march(1))
    expect red.latitude() == 37
  })
}

test "a machine that broke down starts again from where it last cut" {
  with_boss(boss => {
    (red, ann) = (add_machine(boss), book_crop(boss, "Ann", 100, march(1)))
    upland = book_farm(ann.farmer, ann.station, "Upland", 42).sow(100, march(1))
    wait(5 * day)

    // The boss reports the breakdown at once, and the day's acres in the evening.
    red.report(from: march(9))
    expect red.cut(upland, 50, march(6)).status() == 201
    expect red.stops().first_items(2) == ["Upland 9+0", "Ann 12+570"]

    // It's still there once that farm's record is gone.
    expect boss.delete(upland.path()).status() == 204
    expect red.latitude() == 42
  })
}

test "a cut that was entered for the wrong farm and undone leaves the machine where it was" {
  with_boss(boss => {
    (red, ann) = (add_machine(boss), book_crop(boss, "Ann", 100, march(1)))
    upland = book_farm(ann.farmer, ann.station, "Upland", 42).sow(100, march(1))
    planned = red.stops()
    mistake = red.cut(upland, 10, march(1))
    expect undo_cut(boss, upland, mistake) == 204
    expect red.stops() == planned
  })
}

test "a move that's put off outlasts a cut on its old day" {
  with_boss(boss => {
    (red, ann) = (add_machine(boss), book_crop(boss, "Ann", 100, march(3)))
    bob = book_crop(boss, "Bob", 100, march(8), 42)
    red.report(42, from: march(5))
    for date in march(2).through(march(4)) { begin(boss, date) }
    red.report(each(none, 42), from: march(8))
    begin(boss, march(5))
    expect red.cut(ann, 100, march(5)).status() == 201
    expect red.latitude() == 42 and bob.dates() == "8 in 7 to 9" and bob.slips().is_empty()
  })
}

test "a move that's put off and then called off costs no drive" {
  with_boss(boss => {
    red = add_machine(boss)
    red.report(42, from: march(2))
    red.report(each(none, 42), from: march(6))
    for date in [march(2), march(3)] { begin(boss, date) }
    red.report(37, from: march(3))
    _ = book_crop(boss, "Ann", 100, march(3))
    expect red.stops() == ["Ann 3+0"]
  })
}

test "once a move's day has begun it's made, and a later date is a breakdown" {
  with_boss(boss => {
    (red, ann) = (add_machine(boss), book_crop(boss, "Ann", 100, march(1)))
    red.report(42, from: march(2))
    begin(boss, march(2))
    red.report(each(none, 42), from: march(8))
    expect red.cut(ann, 10, march(2)).status() == 201
    expect red.latitude() == 37 and red.stops() == ["Ann 8+0"]
  })
}

test "a machine that turns up early is where it cut, whatever becomes of its date" {
  with_boss(boss => {
    red = add_machine(boss, latitude: 42, from: march(5))
    ann = book_crop(boss, "Ann", 200, march(1))
    cut = red.cut(ann, 50, march(1))
    expect red.latitude() == 37 and red.stops() == ["Ann 5+0", "Ann 6+0"]
    expect boss.get("/machines").text_at("machines.0.available_from") == "2027-03-05"
    if each(true, false) {
      red.report(from: march(1))
      expect red.latitude() == 37 and red.stops() == ["Ann 2+0", "Ann 3+0"]
    }

    expect undo_cut(boss, ann, cut) == 204 and red.latitude() == 42
  })
}

test "a cut from before a machine was added moves it only if it was available by then" {
  with_boss(boss => {
    eve = february(28)
    (from, latitude) = each((march(5), Degrees(42)), (march(1), Degrees(42)), (eve, Degrees(37)))
    red = add_machine(boss, latitude: 42, from: from)
    expect red.cut(book_crop(boss, "Ann", 200, march(1)), 50, eve).status() == 201
    expect red.latitude() == latitude
  })
}

test "a machine that has yet to start, even if that was put off, can start elsewhere with no drive" {
  with_boss(boss => {
    red = add_machine(boss, latitude: 42, from: march(each(6, 2)))
    red.report(each(none, 40), from: march(6))
    for date in [march(2), march(3)] { begin(boss, date) }
    red.report(37, from: march(3))
    _ = book_crop(boss, "Ann", 100, march(3))
    expect red.stops() == ["Ann 3+0"]
  })
}

test "a morning on the road isn't given out again as time for cutting" {
  with_boss(boss => {
    (red, ann) = (add_machine(boss), book_crop(boss, "Ann", 100, march(1)))
    expect ann.farmer.delete(ann.path()).status() == 204
    upland = book_farm(ann.farmer, ann.station, "Upland", 38).sow(100, march(1))

    // The drive takes 414 minutes, which leaves time for 31 acres.
    planned = upland.record().json_at("fields.0.planned")
    expect upland.record().json_at("fields.0.planned.0.acres") == "31.0"
    expect boss.patch(red.path(), `{"place":{"latitude":38}}`).status() == 200
    expect upland.record().json_at("fields.0.planned") == planned
    expect red.cut(upland, 31, march(1)).status() == 201
    expect red.stops() == ["Upland 2+0"]
  })
}

test "a day's cutting still counts once the finished farm is removed" {
  with_boss(boss => {
    (red, ann) = (add_machine(boss), book_crop(boss, "Ann", 100, march(1)))
    _ = book_farm(ann.farmer, ann.station, "River").sow(100, march(1))
    expect red.cut(ann, 100, march(1)).status() == 201
    expect boss.delete(ann.path()).status() == 204
    expect red.stops() == ["River 2+0"]
  })
}

test "a day that went on driving and cutting as planned is full, whatever the day before held" {
  with_boss(boss => {
    red = add_machine(boss)
    is_broken_down = each(true, false)
    if is_broken_down { red.report(from: march(2)) } else { begin(boss, march(2)) }
    ann = book_crop(boss, "Ann", 65, march(1), 37.5)
    bob = book_crop(boss, "Bob", 35, march(1), 37.5)
    if is_broken_down { begin(boss, march(2)) }
    expect red.stops() == ["Ann 2+210", "Bob 3+0"]

    expect red.cut(ann, 65, march(2)).status() == 201
    expect red.stops() == ["Bob 3+0"] and bob.dates() == "3 in 2 to 4"
    begin(boss, march(3))
    expect boss.get("/delays").int_at("delays.size") == 0
  })
}

test "a drive that was entered on its own day leaves the next day free" {
  with_boss(boss => {
    red = add_machine(boss)
    red.report(37.5)
    begin(boss, march(2))
    ann = book_crop(boss, "Ann", 65, march(1), 37.5)
    _ = book_crop(boss, "Bob", 35, march(1), 37.5)
    expect red.stops() == ["Ann 2+0", "Bob 2+390"]
    expect red.cut(ann, 65, march(2)).status() == 201
    expect red.stops() == ["Bob 2+390"]
  })
}

test "a move that's reported today takes today's hours" {
  with_boss(boss => {
    red = add_machine(boss)
    red.report(from: march(2))
    ann = book_crop(boss, "Ann", 100, march(1), 38.4)
    begin(boss, march(2))
    red.report(38.4)
    expect red.stops() == ["Ann 3+0"] and ann.dates() == "3 in 2 to 4"
  })
}
