// The grain that's lost while a ripe crop stands uncut.
import ./calendar { Day }
import ./field { Field }
import ./schedule { Area, Visit }

pub type Bushels = Decimal(1)

// A ripe crop loses a quarter of a percent each day, so nothing is left after this long.
const days_to_lose_all = 400

fn days_lost(ripe_on: Day, cut_on: Day?) -> Int {
  claim 0 <= result <= days_to_lose_all
  claim if cut_on is some(day) and day <= ripe_on { result == 0 }

  day = cut_on else return days_to_lose_all
  (day - ripe_on).clamp(0, days_to_lose_all)
}

pub proof fn waiting_never_saves_grain(ripe_on: Day, sooner: Day, later: Day) {
  require sooner <= later
  claim days_lost(ripe_on, sooner) <= days_lost(ripe_on, later) <= days_lost(ripe_on, none)
}

pub fn whole_crop(entry: Field) -> Bushels {
  Bushels.units(entry.acres.units * entry.planting.bushels_per_acre)
}

// The days, up to 400, that a crop stands ripe before it's cut.
spec fn days_standing(ripe_on: Int, cut_on: Int) -> Int {
  claim 0 <= result <= 400

  min(max(cut_on - ripe_on, 0), 400)
}

spec fn acre_days_lost(entry: Field, ripe_on: Int, visits: [Visit], unscheduled: Area) -> Int {
  entry.cuts.sum(cut => cut.acres.units * days_standing(ripe_on, cut.day))
    + visits.sum(visit => visit.acres.units * days_standing(ripe_on, visit.day))
    + unscheduled.units * 400
}

// Each acre loses a 400th of its yield for each day that it stands, and all of it if it's never
// cut. The total is rounded to the nearest tenth of a bushel.
pub spec fn is_estimate(
  lost: Bushels,
  entry: Field,
  ripe_on: Day?,
  visits: [Visit],
  unscheduled: Area,
) -> Bool {
  ripe = ripe_on else return lost == 0
  acre_days = acre_days_lost(entry, ripe, visits, unscheduled)
  lost.units == (acre_days * entry.planting.bushels_per_acre + 200) / 400
}

// Covers the whole field: the acres that were cut, those that will be, and those that won't.
pub fn estimate(entry: Field, ripe_on: Day?, visits: [Visit], unscheduled: Area) -> Bushels {
  claim is_estimate(result, entry, ripe_on, visits, unscheduled)

  // A field never gains grain by waiting, or loses more than it grew.
  claim if visits.sum(visit => visit.acres.units) + unscheduled.units == entry.remaining.units {
    0 <= result.units <= entry.acres.units * entry.planting.bushels_per_acre
  }

  ripe = ripe_on else return 0

  // Rounding comes last, so that the answer doesn't depend on how a day's work is split.
  acre_days = entry.cuts.sum(cut => cut.acres.units * days_lost(ripe, cut.day))
    + visits.sum(visit => visit.acres.units * days_lost(ripe, visit.day))
    + unscheduled.units * days_lost(ripe, none)
  prove acre_days == acre_days_lost(entry, ripe, visits, unscheduled)
  prove 0
    <= acre_days
    <= 400 * (
      entry.cuts.sum(cut => cut.acres.units) + visits.sum(visit => visit.acres.units)
        + unscheduled.units
    )
  Bushels.units(acre_days * entry.planting.bushels_per_acre).div(days_to_lose_all, :half_up)
}
