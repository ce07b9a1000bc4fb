// When a field of wheat will be ripe, and when it will be dry enough to cut.
import ./calendar { Day }
import ./weather { Conditions, DegreeDays, Inches }

// The warmth that a crop needs between sowing and ripeness.
pub type Maturity = DegreeDays where 1_000 <= it <= 8_000

pub table Wheat | maturity: Maturity {
  winter        | 4_200
  spring        | 3_300
}

// `drainage` is the water that a field loses in a day, however cold it is.
pub table Soil | drainage: Inches {
  sandy        | 0.40
  loam         | 0.25
  clay         | 0.15
}

// Rain beyond this runs off.
const most_water: Inches = 2

// A field with this much water on it can't be cut.
const too_wet: Inches = 0.05

// Returns how many of these days the crop needs to ripen, or none if they aren't enough.
fn days_to_ripen(days: [Conditions], maturity: Maturity) -> Int? {
  claim if result is some(count) {
    1 <= count <= days.size
      and days[..count].sum(day => day.warmth.units) >= maturity.units
      and days[..count - 1].sum(day => day.warmth.units) < maturity.units
  }

  claim if result is none { days.sum(day => day.warmth.units) < maturity.units }

  var total = 0
  for at, day in days {
    total += day.warmth.units
    if total >= maturity.units { return at + 1 }
  }

  none
}

// The water on a field as the day `at` begins, in hundredths of an inch. It has README.md's figures
// and not the constants above, so that a slip in one of those is caught.
spec fn water_left(days: [Conditions], soil: Soil, at: Int) -> Int {
  claim result >= 0

  if not (0 < at <= days.size) { return 0 }
  drained = match soil {
    :sandy => 40
    :loam => 25
    :clay => 15
  }

  held = min(water_left(days, soil, at - 1) + days[at - 1].rain.units, 200)
  max(held - drained - days[at - 1].warmth.units / 40, 0)
}

spec fn is_dry(days: [Conditions], soil: Soil, at: Int) -> Bool {
  0 <= at < days.size and water_left(days, soil, at) + days[at].rain.units < 5
}

// Whether a field that was sown on the first of these days can be cut on the day `at`.
pub spec fn is_fit_to_cut(days: [Conditions], maturity: Maturity, soil: Soil, at: Int) -> Bool {
  is_dry(days, soil, at) and days[..at].sum(day => day.warmth.units) >= maturity.units
}

// Whatever the soil and the warmth, a field isn't cut on the day of a shower, on the morning after
// 0.6 inches of rain, or in the three days after 2 inches.
pub proof fn no_field_is_cut_after_a_flood(days: [Conditions], soil: Soil, at: Int, later: Int) {
  require 0 <= at <= later < days.size
  claim if days[at].rain >= 0.05 and later == at { not is_dry(days, soil, later) }
  claim if days[at].rain >= 0.6 and later <= at + 1 { not is_dry(days, soil, later) }
  claim if days[at].rain >= 2 and later <= at + 3 { not is_dry(days, soil, later) }
}

// Returns whether the field is wet on each of these days. Rain counts from the start of its day.
fn wet_days(days: [Conditions], soil: Soil) -> List<Bool> {
  claim result.size == days.size
  claim every at in 0..days.size {
    if days[at].rain >= 0.05 { result[at] }
  }

  claim every at in 0..days.size { result[at] == not is_dry(days, soil, at) }

  var wet = List<Bool>(), water: Inches = 0
  for done, day in days {
    invariant water.units == water_left(days, soil, done)

    water = min(water + day.rain, most_water)
    wet.push(water >= too_wet)

    // Every four degree days evaporate another hundredth of an inch.
    evaporated = Inches.units(day.warmth.units / 40)
    water = max(water - soil.drainage - evaporated, 0)
  }

  wet
}

// What the weather holds for one field. `wet` has an entry for each day from `sown` on, as far
// ahead as we look, and `ripe_on` is none if the crop won't ripen by then.
pub data Outlook { sown: Day, ripe_on: Int?, wet: List<Bool> }

// The crop is ripe on the first morning by which it has had all of its warmth, if there's one.
pub spec fn is_ripening_day(
  ripe_on: Int?,
  sown: Int,
  days: [Conditions],
  maturity: Maturity,
) -> Bool {
  day = ripe_on else return days.sum(each => each.warmth.units) < maturity.units
  1 <= day - sown <= days.size
    and days[..day - sown - 1].sum(each => each.warmth.units) < maturity.units
    and maturity.units <= days[..day - sown].sum(each => each.warmth.units)
}

// `days` begins with the day of sowing.
pub fn outlook(sown: Day, maturity: Maturity, soil: Soil, days: [Conditions]) -> Outlook {
  // On a day that's workable, the earlier days have given all the warmth that the crop needs, and
  // there's no more than a trace of rain.
  claim every at in 0..days.size {
    if is_ripe_and_dry(result, sown + at) {
      days[..at].sum(day => day.warmth.units) >= maturity.units and days[at].rain < 0.05
    }
  }

  // Nor is a field held back on any day when it's fit to cut.
  claim every day: Int {
    is_ripe_and_dry(result, day) == is_fit_to_cut(days, maturity, soil, day - sown)
  }

  claim is_ripening_day(result.ripe_on, sown, days, maturity)

  ripe_on = days_to_ripen(days, maturity).map(count => sown + count)
  Outlook { sown, ripe_on, wet: wet_days(days, soil) }
}

pub spec fn is_ripe_and_dry(field: Outlook, day: Int) -> Bool {
  field.ripe_on is some(ripe)
    and ripe <= day
    and 0 <= day - field.sown < field.wet.size
    and not field.wet[day - field.sown]
}

// Returns the first day, from `from` up to and including `through`, when the field is ripe and dry.
pub fn Outlook.next_workable(self, from: Int, through: Int = Int.max_value()) -> Int? {
  claim if result is some(day) { from <= day <= through and is_ripe_and_dry(self, day) }
  claim every day: Int {
    if from <= day <= through and is_ripe_and_dry(self, day) {
      result is some(first) and first <= day
    }
  }

  start = max(max(from, try @ripe_on), @sown)
  for day in start..=min(through, @sown + @wet.size - 1) {
    if not @wet[day - @sown] { return day }
  }

  none
}
