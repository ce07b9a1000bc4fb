// The boss's pages of losses and delays.
import server/scenarios
import ./fixtures { add_machine, book_crop, enter_weather, march, weather_day, with_boss }

with scenarios

test "the boss sees what each field loses by waiting, costliest first" {
  with_boss(boss => {
    (_, ann) = (add_machine(boss), book_crop(boss, "Ann", 100, march(1)))
    _ = ann.sow(200, march(1))
    losses = boss.get("/losses")
    expect losses.json_at("lost_bushels") == "30.0"
    expect losses.json_at("fields.0.crop_bushels") == "8000.0"
    expect losses.text_at("fields.0.done_on") == "2027-03-03"
    expect losses.json_at("fields.1.lost_bushels") == "0.0"
    expect ann.farmer.get("/losses").status() == 403
  })
}

test "the boss sees what each delay costs, newest first" {
  with_boss(boss => {
    (red, ann) = (add_machine(boss), book_crop(boss, "Ann", 100, march(1)))
    expect boss.get("/delays").int_at("delays.size") == 0

    expect enter_weather(boss, ann.station, [weather_day("2027-03-01", rain: "1")]) == 204
    red.report(from: march(9))
    shown = boss.get("/delays")
    expect shown.text_at("delays.0.trigger") == "machine"
    expect shown.json_at("delays.0.added_loss_bushels") == "50.0"
    expect shown.text_at("delays.1.trigger") == "weather"
    expect shown.json_at("delays.1.added_loss_bushels") == "30.0"
    expect shown.text_at("delays.1.fields.0.done_on") == "2027-03-04"
    expect shown.text_at("delays.1.fields.0.farm") == "Ann"
    expect boss.get("/losses").json_at("lost_bushels") == "80.0"
    expect ann.farmer.get("/delays").status() == 403

    _ = ann.farmer.delete(ann.path())
    expect boss.get("/delays").json_at("delays.0.fields.0.farm") == "null"
  })
}
