fn expected_on(day: Day) -> Arrival { Arrival { day, is_actual: false } }

fn window(first: Day, last: Day) -> Window { Window { first, last } }

test "a window narrows as the day comes nearer" {
  var promised: Window? = none, seen = List<Window?>()
  for today in [0, 130, 186, 193, 200] {
    promised = next_window(promised, expected_on(200), today)
    seen.push(promised)
  }

  expect seen
    == [window(186, 214), window(190, 210), window(198, 202), window(199, 201), window(199, 201)]
  expect next_window(promised, Arrival { day: 200, is_actual: true }, 200) == window(200, 200)
}

test "an arrival that moves inside its window doesn't widen it" {
  expect next_window(window(186, 214), expected_on(214), 0) == window(200, 214)
  expect next_window(window(186, 214), expected_on(186), 0) == window(186, 200)
}

test "an arrival outside its window gets a new one, with no days that have gone" {
  expect next_window(window(186, 214), expected_on(215), 0) == window(201, 229)
  expect next_window(window(186, 214), expected_on(150), 150) == window(150, 151)
  expect next_window(window(186, 214), none, 0) is none
}

fn field(ripe_on: Int?, wet_on: [Int] = []) -> Outlook {
  Outlook { sown: 0, ripe_on, wet: List.filled_by(40, day => wet_on.has(day)) }
}

test "the reason is what stands in the way" {
  (promised, late) = (window(10, 12), expected_on(20))
  expect reason_for(promised, expected_on(9), [field(5)], 0) == :sooner
  expect reason_for(promised, none, [], 0) == :no_fields
  expect reason_for(promised, late, [field(5)], 13) == :missed
  expect reason_for(promised, late, [field(13), field(none)], 0) == :not_ripe
  expect reason_for(promised, late, [field(11, [11, 12]), field(13)], 0) == :too_wet
  expect reason_for(promised, late, [field(5, [11, 12])], 11) == :too_wet
  expect reason_for(promised, late, [field(5, [11, 12])], 10) == :no_machine
  expect reason_for(promised, none, [field(12)], 12) == :no_machine
}
