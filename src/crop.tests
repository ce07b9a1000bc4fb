import ./weather

const warm = Conditions { warmth: 40, rain: 0 }
const cold = Conditions { warmth: 0, rain: 0 }

fn days_wet_after(rain: weather.Rainfall, soil: Soil, usual: Conditions) -> Int {
  var days = List.filled(30, usual)
  days[0].rain = rain
  wet_days(days, soil).count(is_wet => is_wet)
}

test "a crop is ripe on the morning after it has had its warmth" {
  days = List.filled(30, warm)
  expect outlook(100, 1_000, :loam, days).ripe_on == 125
  expect outlook(100, 1_000.1, :loam, days).ripe_on == 126
  expect outlook(100, 1_000, :loam, [cold, cold] + days).ripe_on == 127
  expect outlook(100, 1_200.1, :loam, days).ripe_on is none
  expect outlook(100, 1_000, :loam, []).next_workable(0) is none
}

test "a field dries faster on light soil and in warm weather" {
  expect days_wet_after(1, :sandy, warm) == 2
  expect days_wet_after(1, :loam, warm) == 3
  expect days_wet_after(1, :clay, warm) == 4
  expect days_wet_after(1, :clay, cold) == 7
}

test "a trace of rain doesn't stop work, and a flood runs off" {
  expect days_wet_after(0.04, :clay, cold) == 0
  expect days_wet_after(0.05, :sandy, warm) == 1
  expect days_wet_after(2, :loam, warm) == 6 and days_wet_after(50, :loam, warm) == 6
}

test "rain on a wet field adds to the water that's there" {
  shower = Conditions { warmth: 40, rain: 0.7 }
  expect wet_days([shower, shower, warm, warm, warm], :loam) == [true, true, true, true, false]
}

test "the next workable day is both ripe and dry" {
  var days = List.filled(35, warm)
  days[27].rain = 1
  field = outlook(100, 1_000, :loam, days)
  expect field.next_workable(0) == 125 and field.next_workable(126) == 126
  expect field.next_workable(127) == 130
  expect field.next_workable(127, 130) == 130 and field.next_workable(127, 129) is none
  expect field.next_workable(135) is none
}
