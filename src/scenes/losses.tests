// The boss's pages of losses and delays.
import server/scenarios
import ./fixtures {
  add_machine, book_crop, enter_weather, february, field_form, march, season_loss, sown_for,
  weather_day, with_boss,
}

with scenarios

test "the boss sees what each field loses by waiting, costliest first" {
  with_boss(boss => {
    (_, ann) = (add_machine(boss), book_crop(boss, "Ann", 100, march(1)))
    _ = ann.sow(200, march(1))
    losses = boss.get("/losses")
    expect losses.json_at("lost_bushels") == "30.0"
    expect losses.json_at("fields.0.crop_bushels") == "8000.0"
    expect losses.text_at("fields.0.done_on") == "2027-03-03"
    expect losses.json_at("fields.1.lost_bushels") == "0.0"
    expect ann.farmer.get("/losses").status() == 403
  })
}

test "the boss sees what each delay costs, newest first" {
  with_boss(boss => {
    (red, ann) = (add_machine(boss), book_crop(boss, "Ann", 100, march(1)))
    expect boss.get("/delays").int_at("delays.size") == 0

    expect enter_weather(boss, ann.station, [weather_day("2027-03-01", rain: "1")]) == 204
    red.report(from: march(9))
    shown = boss.get("/delays")
    expect shown.text_at("delays.0.trigger") == "machine"
    expect shown.json_at("delays.0.added_loss_bushels") == "50.0"
    expect shown.text_at("delays.1.trigger") == "weather"
    expect shown.json_at("delays.1.added_loss_bushels") == "30.0"
    expect shown.text_at("delays.1.fields.0.done_on") == "2027-03-04"
    expect shown.text_at("delays.1.fields.0.farm") == "Ann"
    expect season_loss(boss) == "80.0"
    expect ann.farmer.get("/delays").status() == 403

    _ = ann.farmer.delete(ann.path())
    expect boss.get("/delays").json_at("delays.0.fields.0.farm") == "null"
  })
}

test "a long list of delays comes in pages, newest first" {
  with_boss(boss => {
    (red, _) = (add_machine(boss), book_crop(boss, "Ann", 100, march(1)))
    for date in march(2).through(march(22)) { red.report(from: date) }

    page = boss.get("/delays")
    expect page.int_at("delays.size") == 20
    for at in 0..20 {
      expect page.json_at("delays.{at}.added_loss_bushels") == "10.0"
      expect page.text_at("delays.{at}.fields.0.done_on") == "{march(22 - at)}"
    }

    rest = boss.get("/delays?from={page.text_at("next")}")
    expect rest.int_at("delays.size") == 1 and rest.json_at("next") == "null"
    expect rest.text_at("delays.0.fields.0.done_on") == "2027-03-02"
    expect season_loss(boss) == "210.0"
  })
}

test "a delay stays when the farm that caused it is canceled, and no longer names it" {
  with_boss(boss => {
    (_, ann) = (add_machine(boss), book_crop(boss, "Ann", 100, march(2)))
    bob = book_crop(boss, "Bob", 300, march(1))
    expect ann.record().text_at("arrival") == "2027-03-03"
    shown = boss.get("/delays")
    expect shown.int_at("delays.size") == 1
    expect shown.json_at("delays.0.added_loss_bushels") == "10.0"
    expect shown.text_at("delays.0.cause") == "The booking for Bob changed."

    expect bob.farmer.delete(bob.path()).status() == 204
    expect boss.get("/delays").body == shown.body.replace("for Bob", "for a canceled farm")
    expect ann.dates() == "2 in 2 to 3" and ann.slips().is_empty()
  })
}

test "once a field is cut, a larger size is no delay, but an earlier sowing is" {
  with_boss(boss => {
    (red, ann) = (add_machine(boss), book_crop(boss, "Ann", 100, march(1)))
    expect red.cut(ann, 100, march(1)).status() == 201
    expect ann.farmer.put(ann.field, field_form(150, sown_for(march(1)))).status() == 200
    expect ann.planned() == ["50.0 on 2"] and season_loss(boss) == "5.0"
    expect boss.get("/delays").int_at("delays.size") == 0

    expect ann.farmer.put(ann.field, field_form(150, sown_for(february(27)))).status() == 200
    expect season_loss(boss) == "35.0" and ann.slips().is_empty()
    shown = boss.get("/delays")
    expect shown.int_at("delays.size") == 1 and shown.text_at("delays.0.trigger") == "booking"
    expect shown.json_at("delays.0.added_loss_bushels") == "30.0"
  })
}
