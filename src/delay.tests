fn expected(done_on: Day?, lost: Bushels, whole_crop: Bushels = 4_000) -> FieldForecast {
  FieldForecast {
    id: "north",
    ripe_on: 50,
    visits: [],
    unscheduled: 0,
    done_on,
    whole_crop,
    loss: lost,
  }
}

fn added_losses(before: FieldForecast, after: FieldForecast) -> List<Bushels> {
  between("home", [before], [after]).map(field => field.added_loss)
}

test "a field is held up if it's finished later, is no longer finished, or loses more" {
  expect added_losses(expected(52, 20), expected(55, 50)) == [30]
  expect added_losses(expected(52, 20), expected(53, 10)) == [-10]
  expect added_losses(expected(52, 20), expected(52, 25)) == [5]
  expect added_losses(expected(52, 20), expected(none, 4_000)) == [3_980]
}

test "a field that's new, resized, sooner or unchanged isn't held up" {
  expect between("home", [], [expected(55, 50)]).is_empty()
  expect added_losses(expected(52, 20), expected(55, 100, whole_crop: 8_000)).is_empty()
  expect added_losses(expected(none, 4_000), expected(52, 20)).is_empty()
  expect added_losses(expected(52, 20), expected(52, 20)).is_empty()
}
