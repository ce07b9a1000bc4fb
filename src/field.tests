const planting = Planting {
  sown: 10,
  wheat: :spring,
  maturity: none,
  soil: :loam,
  bushels_per_acre: 40,
}

fn cut(id: Str, acres: SomeAcres, day: Day = 100) -> Cut { Cut { id, machine: "red", day, acres } }

test "a field is cut down to nothing, and no further" {
  var field = Field("f", "North", planting, 100)
  field.add_cut(cut("a", 60.5))
  expect field.add_cut(cut("b", 39.6)) fails :more_than_the_field
  expect field.add_cut(cut("b", 1, day: 9)) fails :before_sowing
  field.add_cut(cut("b", 39.5))
  expect field.acres_cut() == 100 and field.remaining == 0

  field.remove_cut("a")
  expect field.remove_cut("a") fails :no_such_cut
  expect field.acres_cut() == 39.5 and field.remaining == 60.5
}

test "a correction can't contradict a cut" {
  var field = Field("f", "North", planting, 100)
  field.add_cut(cut("a", 60))
  expect field.correct(planting, 59.9) fails :more_than_the_field
  expect field.correct(Planting { ..planting, sown: 101 }, 100) fails :before_sowing
  field.correct(planting, 75)
  expect field.acres_cut() == 60 and field.remaining == 15
}
