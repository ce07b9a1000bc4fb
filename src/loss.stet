// The grain that's lost while a ripe crop stands uncut.
import ./calendar { Day }
import ./field { Field }
import ./schedule { Acres, Visit }

pub type Bushels = Decimal(1)

// A ripe crop loses a quarter of a percent each day, so nothing is left after this long.
const days_to_lose_all = 400

// Acres that are cut on one day. `day` is none if they aren't scheduled at all.
data Portion { acres: Acres, day: Day? }

fn days_lost(ripe_on: Day, cut_on: Day?) -> Int {
  claim 0 <= result <= days_to_lose_all
  claim if cut_on is some(day) and day <= ripe_on { result == 0 }

  day = cut_on else return days_to_lose_all
  (day - ripe_on).clamp(0, days_to_lose_all)
}

pub proof fn waiting_never_saves_grain(ripe_on: Day, sooner: Day, later: Day) {
  require sooner <= later
  claim days_lost(ripe_on, sooner) <= days_lost(ripe_on, later) <= days_lost(ripe_on, none)
}

pub fn whole_crop(entry: Field) -> Bushels {
  Bushels.units(entry.acres.units * entry.planting.bushels_per_acre)
}

// Covers the whole field: the acres that were cut, those that will be, and those that won't.
pub fn estimate(entry: Field, ripe_on: Day?, visits: [Visit], unscheduled: Acres) -> Bushels {
  ripe = ripe_on else return 0
  portions = entry.cuts.map(cut => Portion { acres: cut.acres, day: cut.day })
    + visits.map(visit => Portion { acres: visit.acres, day: visit.day })
    + [Portion { acres: unscheduled, day: none }]

  // Rounding comes last, so that the answer doesn't depend on how a day's work is split.
  acre_days = portions.sum(portion => portion.acres.units * days_lost(ripe, portion.day))
  Bushels.units(acre_days * entry.planting.bushels_per_acre).div(days_to_lose_all, :half_up)
}
