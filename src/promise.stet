// The window in which a farmer is told to expect the crew, and why a revision broke it.
import ./calendar { Day }
import ./crop { Outlook }

// Both days are inside it.
pub data Window { first: Day, last: Day } where first <= last

pub fn Window.holds(self, day: Int) -> Bool { @first <= day <= @last }

pub fn Window.covers(self, other: Window) -> Bool { @first <= other.first and other.last <= @last }

// When the crew first comes to a farm. `is_actual` says that it has.
pub data Arrival { day: Day, is_actual: Bool }

// How many days either way an arrival may be off: one for each week to go, up to two weeks.
fn margin(arrival: Arrival, today: Day) -> Int {
  if arrival.is_actual { 0 } else { (arrival.day - today).ceil_div(7).clamp(1, 14) }
}

pub fn is_broken(promised: Window, arrival: Arrival?) -> Bool {
  claim result == not (arrival is some(it) and promised.first <= it.day <= promised.last)

  not (arrival is some(expected) and promised.holds(expected.day))
}

// How far README.md says that a window reaches on either side of its arrival.
pub spec fn reach(arrival: Arrival, today: Int) -> Int {
  days_to_go = arrival.day - today
  if arrival.is_actual { return 0 }
  if days_to_go <= 7 { 1 } else if days_to_go > 91 { 14 } else { (days_to_go + 6) / 7 }
}

// Narrows a promise that still holds, or else makes a new one.
pub fn next_window(promised: Window?, arrival: Arrival?, today: Day) -> Window? {
  // Rule 4: the window holds the arrival, and only narrows until it's broken.
  claim (result is none) == (arrival is none)
  claim if result is some(window) and arrival is some(expected) {
    window.first <= expected.day <= window.last
  }

  claim if result is some(window) and promised is some(before) and not is_broken(before, arrival) {
    before.first <= window.first and window.last <= before.last
  }

  // A farmer is never left with a vague window when the crew is close. The next claim implies this
  // one, which stays because it doesn't use `reach`, and so would catch a slip that `reach` and
  // `margin` shared.
  claim if result is some(window) and arrival is some(expected) {
    window.last - window.first <= if expected.day <= today + 7 { 2 } else { 28 }
  }

  // It narrows by a day on each side for each week that passes, and closes once the crew has come.
  claim if result is some(window) and arrival is some(expected) {
    expected.day - reach(expected, today) <= window.first
      and window.last <= expected.day + reach(expected, today)
  }

  // Nor is it tighter than that, which would make slips out of ordinary changes in the weather.
  claim if result is some(window) and arrival is some(expected) {
    every day in expected.day - reach(expected, today)..=expected.day + reach(expected, today) {
      is_offered = if promised is some(before) and not is_broken(before, arrival) {
        before.first <= day <= before.last
      } else {
        day >= today or day >= expected.day
      }

      (window.first <= day <= window.last) == is_offered
    }
  }

  expected = try arrival
  first = expected.day - margin(expected, today)
  last = expected.day + margin(expected, today)
  if promised is some(before) and before.holds(expected.day) {
    return Window { first: max(first, before.first), last: min(last, before.last) }
  }

  // A new promise doesn't offer days that have gone.
  Window { first: max(first, min(today, expected.day)), last }
}

// When an expected arrival moves, as by a correction, the farm gets the window that a new booking
// would. Only if it's still inside the old window, which mustn't widen, are other days left out.
pub proof fn a_moved_arrival_gets_a_fresh_window(
  promised: Window,
  was: Arrival,
  moved: Arrival,
  today: Day,
) {
  require not was.is_actual and not moved.is_actual
  require today <= was.day and today <= moved.day and moved.day != was.day
  require was.day - reach(was, today) <= promised.first
  claim if next_window(none, moved, today) is some(fresh)
      and next_window(promised, moved, today) is some(window) {
    if promised.first <= moved.day <= promised.last {
      window.first == max(fresh.first, promised.first)
        and window.last == min(fresh.last, promised.last)
    } else {
      window == fresh
    }
  }
}

// What keeps the crew from arriving inside a window.
pub table Reason | text: Str {
  sooner         | "The crew starts sooner than promised."
  no_fields      | "The farm has no fields left to cut."
  missed         | "The window passed with no cutting recorded."
  not_ripe       | "No field will be ripe by the end of the window."
  too_wet        | "The ripe fields will be too wet for the rest of the window."
  no_machine     | "No machine can get here in time, because of other work, road moves or time out of service."
}

// Whether the reason's text is true of a farm with these fields. Only one reason ever is.
pub spec fn explains(
  reason: Reason,
  promised: Window,
  arrival: Arrival?,
  fields: [Outlook],
  today: Int,
) -> Bool {
  is_early = arrival is some(expected) and expected.day < promised.first
  is_waiting = not is_early and fields.size > 0
  is_open = is_waiting and today <= promised.last
  ripens = any field in fields { field.ripe_on is some(day) and day <= promised.last }
  can_be_cut = any field in fields {
    any day in max(promised.first, today)..=promised.last { crop.is_ripe_and_dry(field, day) }
  }

  match reason {
    :sooner => is_early
    :no_fields => not is_early and fields.size == 0
    :missed => is_waiting and promised.last < today
    :not_ripe => is_open and not ripens
    :too_wet => is_open and ripens and not can_be_cut
    :no_machine => is_open and can_be_cut
  }
}

// Explains a broken promise, given the outlook for each of the farm's fields.
pub fn reason_for(promised: Window, arrival: Arrival?, fields: [Outlook], today: Day) -> Reason {
  claim every reason: Reason {
    explains(reason, promised, arrival, fields, today) == (reason == result)
  }

  // The weather is never blamed when a field could have been cut in what's left of the window.
  claim if result is :not_ripe | :too_wet {
    every field in fields {
      every day in max(promised.first, today)..=promised.last {
        not crop.is_ripe_and_dry(field, day)
      }
    }
  }

  if arrival is some(expected) and expected.day < promised.first { return :sooner }
  if fields.is_empty() { return :no_fields }
  if promised.last < today { return :missed }
  if not fields.any(field => field.ripe_on is some(day) and day <= promised.last) {
    return :not_ripe
  }

  from = max(promised.first, today)
  is_workable = fields.any(field => field.next_workable(from, promised.last) is not none)
  if is_workable { :no_machine } else { :too_wet }
}
