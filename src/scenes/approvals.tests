// The boss's approval, without which a farmer can change nothing.
import json
import tasks
import server/scenarios { anonymous, kill, start }
import ./fixtures {
  add_machine, add_station, approve, book_crop, book_farm, crew_view, farm_form, field_form,
  is_not_approved, join, march, may, sign_up, with_boss,
}

with scenarios

test "the boss approves a farmer by name" {
  with_boss(boss => {
    name = each("bob", "bob@example.com")
    bob = join(name)
    expect approve(bob, name) == 403 and approve(anonymous(), name) == 401
    expect approve(boss, "nobody") == 404 and approve(boss, "chief") == 404
    expect boss.post("/approvals", json.object().put("name", name).finish()).status() == 400
    for approved in [false, true, true, false, false] {
      expect approve(boss, name, approved) == 204
    }

    expect approve(boss, name.upper_ascii()) == 204
    _ = book_farm(bob, add_station(boss))
  })
}

test "a stranger can't take the crew" {
  with_boss(boss => {
    (_, ann) = (add_machine(boss), book_crop(boss, "Ann", 100, march(6)))
    (bob, before) = (join("bob"), crew_view(boss))
    expect is_not_approved(bob.post("/farms", farm_form(ann.station)))
    expect approve(bob, "bob") == 403
    expect is_not_approved(bob.post("/farms", farm_form(ann.station)))
    expect ann.record().text_at("arrival") == "2027-03-06" and crew_view(boss) == before
    expect bob.get("/stations").status() == 200 and bob.get("/farms").int_at("farms.size") == 0

    // His token works as soon as he's approved.
    expect approve(boss, "bob") == 204
    booked = bob.post("/farms", farm_form(ann.station))
    expect booked.status() == 201 and booked.text_at("farmer") == "bob"
    farm = "/farms/{booked.text_at("id")}"
    expect each(bob, boss).get(farm).text_at("farmer") == "bob"
  })
}

test "a farmer whose approval is withdrawn keeps their place, and can change nothing" {
  with_boss(boss => {
    (_, ann) = (add_machine(boss), book_crop(boss, "Ann", 100, march(6)))
    bob = sign_up(boss, "bob")
    farm = book_farm(bob, ann.station).sow(100, may(6))
    (record, before) = (farm.record().body, crew_view(boss))
    expect approve(boss, "bob", false) == 204
    if each(false, true) {
      kill()
      start([])
    }

    for refused in [
      bob.post("/farms", farm_form(ann.station)),
      bob.post("/farms", "nonsense"),
      bob.post("{farm.path()}/fields", field_form()),
      bob.put(farm.field, field_form(200)),
      bob.put(farm.field, field_form(0)),
      bob.delete(farm.field),
      bob.delete(farm.path()),
      bob.delete(ann.path()),
      bob.delete("/farms/nowhere/fields/none"),
    ] {
      expect is_not_approved(refused)
    }

    expect farm.record().body == record and crew_view(boss) == before
    expect boss.delete(farm.path()).status() == 204
  })
}

test "a booking that races a withdrawal is either saved or refused as not approved" {
  with_boss(boss => {
    (_, ann) = (add_machine(boss), book_crop(boss, "Ann", 100, may(6)))
    form = farm_form(ann.station)
    (withdrawn, replies) = simulate(
      only: [],
      () => tasks.all(
        () => approve(boss, "ann", false),
        () => tasks.map_index(3, _ => ann.farmer.post("/farms", form)),
      ),
    )

    saved = replies.count(reply => reply.status() == 201)
    expect withdrawn == 204 and replies.count(reply => is_not_approved(reply)) == 3 - saved
    expect ann.farmer.get("/farms").int_at("farms.size") == 1 + saved
  })
}

test "a booking that's sent again is saved once, and is refused once approval is withdrawn" {
  with_boss(boss => {
    ann = sign_up(boss, "ann")
    (keyed, form) = (ann.with_header("idempotency-key", "booking"), farm_form(add_station(boss)))
    (first, second) = (keyed.post("/farms", form), keyed.post("/farms", form))
    expect first.status() == 201 and second.status() == 201 and second.body == first.body

    expect approve(boss, "ann", false) == 204
    expect is_not_approved(keyed.post("/farms", form))
    expect ann.get("/farms").int_at("farms.size") == 1
  })
}
