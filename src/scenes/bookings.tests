// Booking farms and fields, and the limits on that.
import json
import server/scenarios
import ./fixtures {
  Degrees, Farm, MachineForm, Place, add_machine, add_station, asks_for_minus_sign, book_crop,
  book_farm, crew_view, farm_form, field_form, may, parse_date, sign_up, with_boss,
}

with scenarios

test "a booking is seen and canceled only by its farmer and the boss" {
  with_boss(boss => {
    (ann, bo) = (sign_up(boss, "ann"), sign_up(boss, "bo"))
    station = add_station(boss)
    (home, river) = (book_farm(ann, station).path(), book_farm(ann, station, "River").path())
    expect ann.post("/farms", farm_form("nowhere")).status() == 400

    expect [ann, boss, bo].map(client => client.get("/farms").int_at("farms.size")) == [2, 2, 0]
    expect [ann, boss, bo].map(client => client.get(home).status()) == [200, 200, 404]
    expect bo.delete(home).status() == 404
    expect ann.delete(home).status() == 204 and boss.delete(river).status() == 204
    expect ann.get("/farms").int_at("farms.size") == 0
  })
}

test "a farm's record names the account that booked it" {
  with_boss(boss => {
    (_, ann) = (add_machine(boss), book_crop(boss, "Ann", 100, may(6)))
    _ = (book_farm(boss, ann.station), Farm { ..ann, farmer: boss }.sow(100, may(6)))
    listed = boss.get("/farms")
    expect listed.text_at("farms.0.farmer") == "ann" and listed.text_at("farms.1.farmer") == "chief"
  })
}

test "a farmer enters, corrects and withdraws a field" {
  with_boss(boss => {
    (ann, bo) = (sign_up(boss, "ann"), sign_up(boss, "bo"))
    farm = book_farm(ann, add_station(boss))
    expect bo.post("{farm.path()}/fields", field_form()).status() == 404
    expect ann.post("{farm.path()}/fields", field_form(acres: 0)).status() == 400
    expect ann.post("{farm.path()}/fields", field_form(sown: parse_date("2017-03-01"))).status()
      == 400

    north = farm.sow(100, may(6)).field
    expect bo.put(north, field_form()).status() == 404 and bo.delete(north).status() == 404
    expect ann.put(north, field_form(sown: parse_date("2207-03-01"))).status() == 400
    expect ann.put(north, field_form(acres: 160)).status() == 200
    record = farm.record()
    expect record.json_at("fields.0.acres_remaining") == "160.0"
    expect record.json_at("fields.0.degree_days") == "3300.0"

    expect ann.delete(north).status() == 204
    expect ann.delete(north).status() == 404
    for _ in 0..40 { _ = farm.sow(100, may(6)) }
    expect ann.post("{farm.path()}/fields", field_form()).status() == 409
  })
}

test "a farmer may change bookings 600 times in an hour" {
  with_boss(boss => {
    (ann, bo) = (sign_up(boss, "ann"), sign_up(boss, "bo"))
    for _ in 0..600 { expect ann.delete("/farms/nowhere").status() == 404 }
    expect ann.delete("/farms/nowhere").status() == 429
    expect bo.delete("/farms/nowhere").status() == 404
  })
}

test "a longitude without its minus sign is refused" {
  with_boss(boss => {
    (red, ann) = (add_machine(boss), book_crop(boss, "Ann", 100, may(6)))
    (east, west, before) = (Place { longitude: 99 }, Place { longitude: -99 }, crew_view(boss))
    at_greenwich = MachineForm { place: Place { longitude: 0 } }
    expect asks_for_minus_sign(ann.farmer.post("/farms", farm_form(ann.station, place: east)))
    expect asks_for_minus_sign(boss.post("/machines", json.encode(at_greenwich)))
    expect asks_for_minus_sign(boss.patch(red.path(), `{"place":{"longitude":99}}`))
    expect crew_view(boss) == before

    expect ann.farmer.post("/farms", farm_form(ann.station, place: west)).status() == 201
    expect boss.post("/machines", json.encode(MachineForm { place: west })).status() == 201
    expect boss.patch(red.path(), `{"place":{"longitude":-99}}`).status() == 200
  })
}

// Each of these is a way to give the service a place.
type Placing = book_farm | correct_farm | add_machine | move_today | move_later
type DrawnLongitude = Degrees where -360 <= it <= 360

test "a new place is taken just when it's in the western hemisphere" (
  placing: Placing,
  longitude: DrawnLongitude,
) {
  set_time_limit(2m)
  with_boss(boss => {
    (red, ann) = (add_machine(boss), book_crop(boss, "Ann", 100, may(6)))
    (place, before) = (Place { longitude }, crew_view(boss))
    moved = json.object().object("place", json.object().put("longitude", longitude))
    reply = match placing {
      :book_farm => ann.farmer.post("/farms", farm_form(ann.station, place: place))
      :correct_farm => ann.farmer.patch(ann.path(), moved.finish())
      :add_machine => boss.post("/machines", json.encode(MachineForm { place }))
      :move_today => boss.patch(red.path(), moved.finish())
      :move_later => boss.patch(red.path(), moved.put("available_from", "2027-04-01").finish())
    }

    if -180 <= longitude < 0 {
      expect reply.status() == if placing is :book_farm | :add_machine { 201 } else { 200 }
    } else {
      expect reply.status() == 400 and crew_view(boss) == before
      if longitude >= 0 { expect asks_for_minus_sign(reply) }
    }
  })
}
