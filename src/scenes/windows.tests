// A farm's arrival window, and the slips that say why one was broken.
import server/scenarios { day, wait }
import ./fixtures {
  add_machine, book_crop, book_farm, enter_weather, march, parse_date, sign_up, weather_day,
  with_boss,
}

with scenarios

test "a window narrows by itself, and closes when the crew arrives" {
  with_boss(boss => {
    (red, ann) = (add_machine(boss), book_crop(boss, "Ann", 100, march(17)))
    expect ann.dates() == "17 in 14 to 20"
    wait(2 * day)
    expect ann.dates() == "17 in 15 to 19"
    wait(14 * day)
    expect ann.dates() == "17 in 16 to 18"

    // The boss enters the day's work on the morning after.
    wait(day)
    expect red.cut(ann, 100, march(17)).status() == 201
    expect ann.dates() == "17 in 17 to 17"
    expect ann.record().json_at("has_arrived") == "true"
    expect ann.record().int_at("slips.size") == 0
  })
}

test "rain that pushes a farm out of its window goes on its record" {
  with_boss(boss => {
    (_, ann) = (add_machine(boss), book_crop(boss, "Ann", 100, march(6)))
    expect ann.dates() == "6 in 5 to 7"

    expect enter_weather(boss, ann.station, [weather_day("2027-03-06", rain: "0.1")]) == 204
    expect ann.dates() == "7 in 6 to 7"
    expect ann.record().int_at("slips.size") == 0

    expect enter_weather(boss, ann.station, [
      weather_day("2027-03-07", rain: "1"),
      weather_day("2027-03-06", rain: "0.1"),
    ]) == 204
    expect ann.dates() == "10 in 8 to 12"
    record = ann.record()
    expect record.json_at("slips.0.promised") == `{"first":"2027-03-06","last":"2027-03-07"}`
    expect record.text_at("slips.0.arrival") == "2027-03-10"
    expect record.text_at("slips.0.cause")
      == "Weather was entered at Pratt for 2027-03-06 to 2027-03-07, with 1.10 inches of rain. "
        + "The ripe fields will be too wet for the rest of the window."
  })
}

test "another farm's booking is given as the cause, without its name" {
  with_boss(boss => {
    (red, ann) = (add_machine(boss), book_crop(boss, "Ann", 100, march(6)))
    big = book_farm(sign_up(boss, "bob"), ann.station, "Bonanza", 42).sow(2_000, march(1))
    record = ann.record()
    expect record.text_at("arrival") == "2027-03-27"
    expect record.text_at("slips.0.reason") == "no_machine"
    expect record.text_at("slips.0.cause").starts_with("The booking for another farm changed.")
    expect not record.contains("Bonanza") and not record.contains(big.id)

    _ = big.farmer.delete(big.path())
    expect ann.record().text_at("slips.0.reason") == "sooner"
    _ = boss.delete(red.path())
    expect ann.record().json_at("window") == "null"
    expect ann.record().text_at("slips.0.cause").starts_with("The machine Red left the crew.")
  })
}

test "a long record of slips comes in pages, newest first" {
  with_boss(boss => {
    (red, ann) = (add_machine(boss), book_crop(boss, "Ann", 100, march(1)))
    for turn in 0..21 {
      red.report(from: parse_date(if turn % 2 == 0 { "2027-06-01" } else { "2027-09-01" }))
    }

    expect ann.record().int_at("slips.size") == 20
    rest = ann.farmer.get("{ann.path()}?slips_from={ann.record().text_at("slips_next")}")
    expect rest.int_at("slips.size") == 1 and rest.text_at("slips.0.promised.first") == "2027-03-01"
  })
}
