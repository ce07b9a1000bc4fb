// When a field of wheat will be ripe, and when it will be dry enough to cut.
import time
import ./calendar { Day }
import ./weather { Conditions, DegreeDays, Inches }

// The warmth that a crop needs between sowing and ripeness.
pub type Maturity = DegreeDays where 1_000 <= it <= 8_000

pub table Wheat | maturity: Maturity {
  winter        | 4_200
  spring        | 3_300
}

// Winter wheat lies dormant until the new year, once it has had this much warmth.
const most_autumn_warmth: DegreeDays = 1_200

// Returns how many days that limit lasts for, starting with the day of sowing.
pub fn autumn_days(wheat: Wheat, sown: Day) -> Int {
  date = calendar.date_of(sown)
  if wheat is not :winter or date.month < 7 { return 0 }
  time.days_between(date, time.Date { year: date.year, month: 12, day: 31 }) + 1
}

// `drainage` is the water that a field loses in a day, however cold it is.
pub table Soil | drainage: Inches {
  sandy        | 0.40
  loam         | 0.25
  clay         | 0.15
}

// Rain beyond this runs off.
const most_water: Inches = 2

// A field with this much water on it can't be cut.
const too_wet: Inches = 0.05

// The tenths of a degree day that count toward ripeness as the day `at` begins. It has README.md's
// figure, and not the constant above.
pub spec fn warmth_by(days: [Conditions], autumn: Int, at: Int) -> Int {
  if not (0 <= at <= days.size) { return 0 }
  in_autumn = days[..min(max(autumn, 0), at)].sum(day => day.warmth.units)
  days[..at].sum(day => day.warmth.units) - max(in_autumn - 12_000, 0)
}

// Returns how many of these days the crop needs to ripen, or none if they aren't enough.
fn days_to_ripen(days: [Conditions], maturity: Maturity, autumn: Int) -> Int? {
  claim if result is some(count) {
    1 <= count <= days.size
      and warmth_by(days, autumn, count) >= maturity.units
      and warmth_by(days, autumn, count - 1) < maturity.units
  }

  claim if result is none { warmth_by(days, autumn, days.size) < maturity.units }

  var total = 0
  for at, day in days {
    invariant total == warmth_by(days, autumn, at) and total < maturity.units

    total += day.warmth.units
    if at < autumn { total = min(total, most_autumn_warmth.units) }
    if total >= maturity.units { return at + 1 }
  }

  none
}

// The water on a field as the day `at` begins, in hundredths of an inch. It has README.md's figures
// and not the constants above, so that a slip in one of those is caught.
spec fn water_left(days: [Conditions], soil: Soil, at: Int) -> Int {
  claim result >= 0

  if not (0 < at <= days.size) { return 0 }
  drained = match soil {
    :sandy => 40
    :loam => 25
    :clay => 15
  }

  held = min(water_left(days, soil, at - 1) + days[at - 1].rain.units, 200)
  max(held - drained - days[at - 1].warmth.units / 40, 0)
}

spec fn is_dry(days: [Conditions], soil: Soil, at: Int) -> Bool {
  0 <= at < days.size and water_left(days, soil, at) + days[at].rain.units < 5
}

// Whether a field that was sown on the first of these days can be cut on the day `at`.
pub spec fn is_fit_to_cut(
  days: [Conditions],
  maturity: Maturity,
  autumn: Int,
  soil: Soil,
  at: Int,
) -> Bool {
  is_dry(days, soil, at) and warmth_by(days, autumn, at) >= maturity.units
}

// Whatever the soil and the warmth, a field isn't cut on the day of a shower, on the morning after
// 0.6 inches of rain, or in the three days after 2 inches.
pub proof fn no_field_is_cut_after_a_flood(days: [Conditions], soil: Soil, at: Int, later: Int) {
  require 0 <= at <= later < days.size
  claim if days[at].rain >= 0.05 and later == at { not is_dry(days, soil, later) }
  claim if days[at].rain >= 0.6 and later <= at + 1 { not is_dry(days, soil, later) }
  claim if days[at].rain >= 2 and later <= at + 3 { not is_dry(days, soil, later) }
}

// Returns whether the field is wet on each of these days. Rain counts from the start of its day.
fn wet_days(days: [Conditions], soil: Soil) -> List<Bool> {
  claim result.size == days.size
  claim every at in 0..days.size {
    if days[at].rain >= 0.05 { result[at] }
  }

  claim every at in 0..days.size { result[at] == not is_dry(days, soil, at) }

  var wet = List<Bool>(), water: Inches = 0
  for done, day in days {
    invariant water.units == water_left(days, soil, done)

    water = min(water + day.rain, most_water)
    wet.push(water >= too_wet)

    // Every four degree days evaporate another hundredth of an inch.
    evaporated = Inches.units(day.warmth.units / 40)
    water = max(water - soil.drainage - evaporated, 0)
  }

  wet
}

// What the weather holds for one field. `wet` has an entry for each day from `sown` on, as far
// ahead as we look, and `ripe_on` is none if the crop won't ripen by then.
pub data Outlook { sown: Day, ripe_on: Int?, wet: List<Bool> }

// The crop is ripe on the first morning by which it has had all of its warmth, if there's one.
pub spec fn is_ripening_day(
  ripe_on: Int?,
  sown: Int,
  days: [Conditions],
  maturity: Maturity,
  autumn: Int,
) -> Bool {
  day = ripe_on else return warmth_by(days, autumn, days.size) < maturity.units
  1 <= day - sown <= days.size
    and warmth_by(days, autumn, day - sown - 1) < maturity.units
    and maturity.units <= warmth_by(days, autumn, day - sown)
}

// `days` begins with the day of sowing, and `autumn` is from `autumn_days`.
pub fn outlook(
  sown: Day,
  maturity: Maturity,
  soil: Soil,
  days: [Conditions],
  autumn: Int = 0,
) -> Outlook {
  // On a day that's workable, the earlier days have given all the warmth that the crop needs, and
  // there's no more than a trace of rain.
  claim every at in 0..days.size {
    if is_ripe_and_dry(result, sown + at) {
      days[..at].sum(day => day.warmth.units) >= maturity.units and days[at].rain < 0.05
    }
  }

  // Nor is a field held back on any day when it's fit to cut.
  claim every day: Int {
    is_ripe_and_dry(result, day) == is_fit_to_cut(days, maturity, autumn, soil, day - sown)
  }

  claim is_ripening_day(result.ripe_on, sown, days, maturity, autumn)

  // However warm it is, a usual winter wheat isn't ripe until eight weeks after its autumn.
  claim if autumn > 0 and maturity >= 4_200 and result.ripe_on is some(day) {
    day >= sown + autumn + 56
  }

  ripe_on = days_to_ripen(days, maturity, autumn).map(count => sown + count)
  Outlook { sown, ripe_on, wet: wet_days(days, soil) }
}

pub spec fn is_ripe_and_dry(field: Outlook, day: Int) -> Bool {
  field.ripe_on is some(ripe)
    and ripe <= day
    and 0 <= day - field.sown < field.wet.size
    and not field.wet[day - field.sown]
}

// Returns the first day, from `from` up to and including `through`, when the field is ripe and dry.
pub fn Outlook.next_workable(self, from: Int, through: Int = Int.max_value()) -> Int? {
  claim if result is some(day) { from <= day <= through and is_ripe_and_dry(self, day) }
  claim every day: Int {
    if from <= day <= through and is_ripe_and_dry(self, day) {
      result is some(first) and first <= day
    }
  }

  start = max(max(from, try @ripe_on), @sown)
  for day in start..=min(through, @sown + @wet.size - 1) {
    if not @wet[day - @sown] { return day }
  }

  none
}
