// The weather at a station, day by day. Temperatures are in degrees Fahrenheit.
import ./calendar { Day }

pub type Fahrenheit = Int where -80 <= it <= 140
pub type Inches = Decimal(2)
pub type Rainfall = Inches where 0 <= it <= 50
pub type DegreeDays = Decimal(1)

// The usual mean temperature of each month, from January on.
pub type Normals = List<Fahrenheit> where it.size == 12, "needs a temperature for each month"

// What the boss enters for one day. For a day that's still to come, it's a forecast.
pub data Reading { low: Fahrenheit, high: Fahrenheit, rain: Rainfall } where low <= high

// Wheat doesn't grow below the first of these, and grows no faster above the second.
const base_temperature = 32
const top_temperature = 86

pub type Warmth = DegreeDays where 0 <= it <= 54

// What one day does to a field.
pub data Conditions { warmth: Warmth, rain: Rainfall }

fn warmth_of(low: Fahrenheit, high: Fahrenheit) -> Warmth {
  growing_low = low.clamp(base_temperature, top_temperature)
  growing_high = high.clamp(base_temperature, top_temperature)
  DegreeDays.units((growing_low + growing_high - 2 * base_temperature) * 5)
}

// Twice the degree days that README.md gives for this low and high.
spec fn half_degree_days(low: Int, high: Int) -> Int {
  min(max(low, 32), 86) + min(max(high, 32), 86) - 64
}

// A day with no reading is taken to be dry, and as warm as is usual for its month.
pub fn conditions_on(day: Day, reading: Reading?, normals: Normals) -> Conditions {
  claim never panics
  claim if reading is some(known) {
    result.warmth.units == 5 * half_degree_days(known.low, known.high) and result.rain == known.rain
  }

  claim if reading is none {
    usual = normals[calendar.date_of(day).month - 1]
    result.warmth.units == 5 * half_degree_days(usual, usual) and result.rain == 0
  }

  if reading is some(known) {
    return Conditions { warmth: warmth_of(known.low, known.high), rain: known.rain }
  }

  usual = normals[calendar.date_of(day).month - 1]
  Conditions { warmth: warmth_of(usual, usual), rain: 0 }
}

expect warmth_of(60, 81) == 38.5
expect warmth_of(-10, 30) == 0 and warmth_of(20, 42) == 5 and warmth_of(70, 105) == 46

test "a reading replaces the month's normal" {
  normals: Normals = [32, 42, 0, 0, 0, 0, 0, 0, 0, 0, 0, 0]
  expect conditions_on(30, none, normals) == Conditions { warmth: 0, rain: 0 }
  expect conditions_on(31, none, normals) == Conditions { warmth: 10, rain: 0 }
  storm = Reading { low: 50, high: 60, rain: 1.25 }
  expect conditions_on(31, storm, normals) == Conditions { warmth: 23, rain: 1.25 }
}
