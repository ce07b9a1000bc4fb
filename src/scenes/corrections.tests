// Correcting a farm's name, station or place.
import json
import tasks
import server/scenarios { Reply, TestClient, anonymous, kill, start }
import ./fixtures {
  Degrees, Place, add_machine, add_station, approve, asks_for_minus_sign, book_crop, crew_view,
  is_not_approved, march, may, run_form, sign_up, undo_cut, with_boss,
}

with scenarios

fn place_form(latitude: Degrees) -> Text { json.object().put("place", Place { latitude }).finish() }

// At 76 degrees, spring wheat takes 75 days.
fn add_cool_station(boss: TestClient) -> Text { add_station(boss, 76) }

fn is_already_cut(reply: Reply) -> Bool {
  reply.status() == 409 and reply.text_at("error") == "already_cut"
}

test "a farmer corrects her farm's place, and keeps the rest" {
  with_boss(boss => {
    (red, ann) = (add_machine(boss), book_crop(boss, "Ann", 100, march(1), 42))
    expect ann.dates() == "4 in 3 to 5"

    before = ann.record()
    after = ann.correct(place_form(37.1))
    expect after.status() == 200 and after.body == ann.record().body
    expect after.json_at("place") == `{"latitude":37.100000,"longitude":-98.000000}`
    for part in ["name", "station", "fields.0.id", "fields.0.acres", "fields.0.sown"] {
      expect after.json_at(part) == before.json_at(part)
    }

    expect red.stops()[0] == "Ann 1+42" and ann.dates() == "1 in 1 to 2"
    expect ann.slips() == ["booking sooner"]
    for same in [place_form(37.1), "\{}", `{"place":{"longitude":-98}}`] {
      again = ann.correct(same)
      expect again.status() == 200 and again.body == after.body
    }
  })
}

test "the boss corrects a farm's station, and it's still its farmer's after a restart" {
  with_boss(boss => {
    (_, ann) = (add_machine(boss), book_crop(boss, "Ann", 100, march(3)))
    expect ann.dates() == "3 in 2 to 4"

    cool = add_cool_station(boss)
    expect boss.patch(ann.path(), json.object().put("station", cool).finish()).status() == 200
    if each(false, true) {
      kill()
      start([])
    }

    record = ann.record()
    expect record.text_at("station") == cool and record.text_at("farmer") == "ann"
    expect record.text_at("fields.0.ripe_on") == "2027-03-12"
    expect ann.dates() == "12 in 10 to 14" and ann.slips() == ["booking not_ripe"]
  })
}

test "a corrected farm stays on its run, and a new name shows in earlier delays" {
  with_boss(boss => {
    red = add_machine(boss)
    (ann, bob) = (book_crop(boss, "Ann", 100, march(1)), book_crop(boss, "Bob", 100, march(2)))
    red.set_run([ann])
    expect ann.correct(place_form(42)).status() == 200
    expect red.run() == run_form([ann])
    expect [ann, bob].map(farm => farm.record().text_at("arrival")) == ["2027-03-04", "2027-03-08"]
    expect each(ann, bob).slips() == ["booking no_machine"]
    expect not bob.record().contains("Ann") and not bob.record().contains(ann.id)

    delays = boss.get("/delays")
    expect delays.int_at("delays.size") == 1 and delays.text_at("delays.0.trigger") == "booking"
    expect delays.json_at("delays.0.added_loss_bushels") == "103.5"

    // Nothing but the name changes, and only the list of machines doesn't have it.
    before = crew_view(boss)
    expect ann.correct(`{"name":"Home Place"}`).status() == 200
    expect crew_view(boss) == before.map(body => body.replace("Ann", "Home Place"))
    expect crew_view(boss).count(body => body.contains("Home Place")) == 4
  })
}

test "a correction that moves the arrival gives a fresh window, but none widens without a slip" {
  with_boss(boss => {
    (_, ann) = (add_machine(boss), book_crop(boss, "Ann", 100, march(3)))
    expect ann.dates() == "3 in 2 to 4"

    // A new booking would be told the 3rd to the 5th, but she has been told that it isn't the 5th.
    expect ann.correct(place_form(42)).status() == 200
    expect ann.dates() == "4 in 3 to 4" and ann.slips().is_empty()

    expect ann.correct(place_form(43)).status() == 200
    expect ann.dates() == "5 in 4 to 6" and ann.slips() == ["booking no_machine"]
  })
}

test "while a farm has a cut, its station can be corrected and its place can't" {
  with_boss(boss => {
    (red, ann) = (add_machine(boss), book_crop(boss, "Ann", 100, march(1)))
    cut = red.cut(ann, 40, march(1))

    before = crew_view(boss)
    moved = json.object().put("name", "Home Place").put("place", Place { latitude: 42 }).finish()
    expect is_already_cut(ann.correct(moved))
    expect is_already_cut(boss.patch(ann.path(), moved))
    expect asks_for_minus_sign(ann.correct(`{"place":{"longitude":99}}`))
    expect crew_view(boss) == before

    same_place = json.object().put("station", add_cool_station(boss)).put("place", Place {})
    record = ann.correct(same_place.finish())
    expect record.status() == 200 and record.json_at("fields.0.acres_cut") == "40.0"
    expect record.text_at("fields.0.planned.0.date") == "2027-03-10"
    expect record.json_at("fields.0.planned.0.acres") == "60.0"
    expect ann.dates() == "1 in 1 to 1" and ann.slips().is_empty()
    expect ann.correct(`{"name":"River"}`).text_at("name") == "River"

    expect undo_cut(boss, ann, cut) == 204
    expect ann.correct(moved).status() == 200
  })
}

test "a bad correction, or one by the wrong person, is refused and changes nothing" {
  with_boss(boss => {
    (_, ann) = (add_machine(boss), book_crop(boss, "Ann", 100, march(1)))
    bob = sign_up(boss, "bob")
    (before, rows) = (crew_view(boss), scenarios.stored_rows("revisions"))
    for bad in [
      `{"name":""}`,
      `{"name":"River","station":"nowhere"}`,
      place_form(91),
      `{"name":"River","place":{"latitude":37,"longitude":99}}`,
      `{"place":{"longitude":0}}`,
      `{"name":null}`,
      `{"place":null}`,
      `{"fields":[]}`,
      `{"farmer":"bob"}`,
      "[]",
      "nonsense",
    ] {
      expect ann.correct(bad).status() == 400
    }

    for form in [`{"name":"River"}`, `{"name":""}`] {
      (unknown, hidden) = (ann.farmer.patch("/farms/nowhere", form), bob.patch(ann.path(), form))
      expect unknown.status() == 404 and hidden.status() == 404 and hidden.body == unknown.body
      expect anonymous().patch(ann.path(), form).status() == 401
    }

    expect approve(boss, "ann", false) == 204
    for form in [`{"name":"River"}`, "nonsense"] { expect is_not_approved(ann.correct(form)) }
    expect crew_view(boss) == before and scenarios.stored_rows("revisions") == rows
  })
}

test "corrections that race each other and a cut lose nothing, and move no farm that's cut" {
  with_boss(boss => {
    (red, ann) = (add_machine(boss), book_crop(boss, "Ann", 100, march(1)))
    (moved, renamed, cut) = simulate(
      only: [],
      () => tasks.all(
        () => ann.correct(`{"place":{"latitude":38}}`),
        () => boss.patch(ann.path(), `{"name":"River"}`),
        () => red.cut(ann, 40, march(1)),
      ),
    )

    // The move is refused just if it comes after the cut, which leaves the machine at the farm.
    expect renamed.status() == 200 and cut.status() == 201
    expect is_already_cut(moved) or moved.json_at("fields.0.cuts") == "[]"
    record = ann.record()
    expect record.text_at("name") == "River" and ann.acres() == ("40.0", "60.0")
    expect record.json_at("place.latitude")
      == if moved.status() == 200 { "38.000000" } else { "37.000000" }
    expect boss.get("/machines").json_at("machines.0.place") == record.json_at("place")
  })
}

test "corrections count toward a farmer's 600 changes, and the boss has no limit" {
  with_boss(boss => {
    ann = book_crop(boss, "Ann", 100, may(6))  // This makes two changes.
    for _ in 0..597 {
      expect ann.farmer.patch("/farms/nowhere", "\{}").status() == 404
    }

    expect ann.correct("\{}").status() == 200
    expect ann.correct("\{}").status() == 429
    expect ann.farmer.delete(ann.field).status() == 429
    expect boss.patch(ann.path(), "\{}").status() == 200
  })
}
