// The rules that every change to the stored data has to pass. Each is tested as a change is saved.
// One that ends with `proved require` is also proved of every route and job.
part of state

fn is_boss(tx: Tx) -> Bool { tx.role >= boss_role }

// Who may change what

fn only_the_boss_runs_the_crew(before: State, after: State, edit tx: Tx) {
  is_unchanged = after.stations.all_changes(before.stations, (_, _, _) => false)
    and after.readings.all_changes(before.readings, (_, _, _) => false)
    and after.machines.all_changes(before.machines, (_, _, _) => false)
  is_kept = tx.keeps_rule(
    "only the boss changes stations, weather and machines",
    is_boss(tx) or is_unchanged,
  )
  proved require is_kept
}

// Older data is upgraded once, and only those who own a farm are approved by that.
fn only_the_boss_approves(before: State, after: State, edit tx: Tx) {
  is_upgrade = after.has_approvals and not before.has_approvals
  is_kept = tx.keeps_rule(
    "only the boss approves",
    (is_upgrade or after.has_approvals == before.has_approvals)
      and after.approvals.all_changes(before.approvals, (id, _, _) => {
        is_boss(tx) or (is_upgrade and before.farm_owners().has(id))
      }),
  )
  proved require is_kept
}

// The daily revision is made for nobody.
fn only_the_approved_book(before: State, after: State, edit tx: Tx) {
  is_kept = tx.keeps_rule(
    "nobody who's unapproved changes the schedule",
    is_boss(tx)
      or before.is_approved(tx.user_id)
      or (after.farms.all_changes(before.farms, (_, _, _) => false)
        and (after.revised_on != before.revised_on
          or after.forecasts.all_changes(before.forecasts, (_, _, _) => false))),
  )
  proved require is_kept
}

fn farmers_keep_to_their_farms(before: State, after: State, edit tx: Tx) {
  is_kept = tx.keeps_rule(
    "only its farmer or the boss changes a farm",
    after.farms.all_old_rows(before.farms, farm => is_boss(tx) or farm.owner == tx.user_id)
      and after.farms.all_new_values(before.farms, farm => farm.owner, id => id == tx.user_id),
  )
  proved require is_kept
}

// This looks only inside a farmer's own farms, since the rule above keeps them from the others.
fn only_the_boss_enters_cuts(before: State, after: State, edit tx: Tx) {
  own = private_rows.read_as(tx.user_id)
  tx.guard_rule(
    "only the boss changes what has been cut",
    is_boss(tx) or after.farms.all_changes(before.farms, (_, old_row, new_row) => {
      cuts_in(old_row, own) == cuts_in(new_row, own)
    }),
  )
}

fn cuts_in(row: Private<Farm>?, reader: Reader) -> List<Cut> {
  if row is some(stored) and stored.read(reader) is some(farm) { farm.cuts() } else { [] }
}

// The calendar
//
// The hours 6 and 15 are written out on purpose. These rules check calendar.stet, so a slip in its
// constants mustn't change them too.

fn the_day_never_goes_back(before: State, after: State, edit tx: Tx) {
  is_kept = tx.keeps_rule(
    "the crew's day never goes back",
    before.revised_on is none
      or after.revised_on is some(day) and before.revised_on is some(was) and was <= day,
  )
  proved require is_kept
}

fn no_day_begins_early(before: State, after: State, edit tx: Tx) {
  hour = if is_boss(tx) { 6 } else { 15 }
  is_kept = tx.keeps_rule(
    "a day begins at 15:00, or from 06:00 if the boss starts it",
    after.revised_on == before.revised_on
      or (after.revised_on is some(day) and has_struck(hour, day, tx.now)),
  )
  proved require is_kept
}

fn no_day_ends_late(before: State, after: State, edit tx: Tx) {
  is_kept = tx.keeps_rule(
    "no revision is made for a day that's over",
    after.revisions == before.revisions
      or (after.revised_on is some(day) and not has_struck(15, day + 1, tx.now)),
  )
  proved require is_kept
}

// Whether this hour of this day has come, in UTC.
fn has_struck(hour: Int, day: Int, now: Moment) -> Bool {
  (day * 24 + hour) * 3_600_000 <= now.ms()
}

// What a farmer is promised

// A machine's track has the place of each cut.
fn a_cut_farm_stays_put(before: State, after: State, edit tx: Tx) {
  is_kept = tx.keeps_rule(
    "a farm that has a cut keeps its place",
    after.farms.all_changes(before.farms, (_, old_row, new_row) => {
      (was, stored) = (old_row else return true, new_row else return true)
      reader = private_rows.read_as(was.owner)
      farm = was.read(reader) else return false
      farm.cuts().is_empty() or stored.read(reader)?.place == farm.place
    }),
  )
  proved require is_kept
}

// A new station needs no revision, since it has no farms yet.
fn every_entry_is_revised(before: State, after: State, edit tx: Tx) {
  is_unchanged = after.stations.all_old_rows(before.stations, _ => false)
    and after.readings.all_changes(before.readings, (_, _, _) => false)
    and after.machines.all_changes(before.machines, (_, _, _) => false)
    and after.farms.all_changes(before.farms, (_, _, _) => false)
  is_kept = tx.keeps_rule(
    "whatever can move the schedule revises it",
    is_unchanged or after.revisions > before.revisions,
  )
  proved require is_kept
}

fn windows_narrow_or_slip(before: State, after: State, edit tx: Tx) {
  State { forecasts, slips, farms, .. } = after
  tx.guard_rule(
    "a window only narrows, unless the farm's record shows the cause",
    forecasts.all_changes(before.forecasts, (id, old_row, _) => {
      stored = old_row else return true
      reader = private_rows.read_as(stored.owner)
      promised = stored.read(reader)?.window else return true
      is_inside = forecasts.get(id) is some(row)
        and row.read(reader)?.window is some(window)
        and promised.covers(window)
      is_inside or slips.count_under(id) > before.slips.count_under(id) or not farms.has(id)
    }),
  )
}

fn slips_stay(before: State, after: State, edit tx: Tx) {
  tx.guard_rule(
    "a cause stays on the record for as long as the farm is booked",
    after.slips.all_changes(before.slips, ((id, _), old_row, _) => {
      old_row is none or not after.farms.has(id)
    }),
  )
}

// Limits

// An honest request can break these, so each has a message for it.
fn the_crew_has_room(after: State, edit tx: Tx) {
  State { stations, machines, farms, .. } = after
  tx.guard_rule(
    "there are at most 50 stations",
    stations.size() <= 50,
    message: "There are too many stations.",
  )

  tx.guard_rule(
    "there are at most 20 machines",
    machines.size() <= 20,
    message: "There are too many machines.",
  )

  // The boss may book on behalf of any number of farmers.
  tx.guard_rule(
    "a farmer has at most 10 farms, and the crew 500",
    farms.size() <= 500 and (is_boss(tx) or farms.count_by(it => it.owner, tx.user_id) <= 10),
    message: "There are too many farms.",
  )

  tx.guard_rule(
    "the crew has at most 2,000 fields",
    farms.sum_by(it => it.field_count, 0) <= 2_000,
    message: "The crew is fully booked.",
  )
}
