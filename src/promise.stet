// The window in which a farmer is told to expect the crew, and why a revision broke it.
import ./calendar { Day }
import ./crop { Outlook }

// Both days are inside it.
pub data Window { first: Day, last: Day } where first <= last

pub fn Window.holds(self, day: Int) -> Bool { @first <= day <= @last }

pub fn Window.covers(self, other: Window) -> Bool { @first <= other.first and other.last <= @last }

// When the crew first comes to a farm. `is_actual` says that it has.
pub data Arrival { day: Day, is_actual: Bool }

// How many days either way an arrival may be off: one for each week to go, up to two weeks.
fn margin(arrival: Arrival, today: Day) -> Int {
  if arrival.is_actual { 0 } else { (arrival.day - today).ceil_div(7).clamp(1, 14) }
}

pub fn is_broken(promised: Window, arrival: Arrival?) -> Bool {
  claim result == not (arrival is some(it) and promised.first <= it.day <= promised.last)

  not (arrival is some(expected) and promised.holds(expected.day))
}

// Narrows a promise that still holds, or else makes a new one.
pub fn next_window(promised: Window?, arrival: Arrival?, today: Day) -> Window? {
  claim (result is none) == (arrival is none)
  claim if result is some(window) and arrival is some(expected) {
    window.first <= expected.day <= window.last
  }

  claim if result is some(window) and promised is some(before) and not is_broken(before, arrival) {
    before.first <= window.first and window.last <= before.last
  }

  // A farmer is never left with a vague window when the crew is close.
  claim if result is some(window) and arrival is some(expected) {
    window.last - window.first <= if expected.day <= today + 7 { 2 } else { 28 }
  }

  expected = try arrival
  first = expected.day - margin(expected, today)
  last = expected.day + margin(expected, today)
  if promised is some(before) and before.holds(expected.day) {
    return Window { first: max(first, before.first), last: min(last, before.last) }
  }

  // A new promise doesn't offer days that have gone.
  Window { first: max(first, min(today, expected.day)), last }
}

// What keeps the crew from arriving inside a window.
pub table Reason | text: Str {
  sooner         | "The crew starts sooner than promised."
  no_fields      | "The farm has no fields left to cut."
  missed         | "The window passed with no cutting recorded."
  not_ripe       | "No field will be ripe by the end of the window."
  too_wet        | "The ripe fields will be too wet for the rest of the window."
  no_machine     | "No machine can get here in time, because of other work, road moves or time out of service."
}

// Explains a broken promise, given the outlook for each of the farm's fields.
pub fn reason_for(promised: Window, arrival: Arrival?, fields: [Outlook], today: Day) -> Reason {
  // The weather is never blamed when a field could have been cut in what's left of the window.
  claim if result is :not_ripe | :too_wet {
    every field in fields {
      every day in max(promised.first, today)..=promised.last {
        not crop.is_ripe_and_dry(field, day)
      }
    }
  }

  if arrival is some(expected) and expected.day < promised.first { return :sooner }
  if fields.is_empty() { return :no_fields }
  if promised.last < today { return :missed }
  if not fields.any(field => field.ripe_on is some(day) and day <= promised.last) {
    return :not_ripe
  }

  from = max(promised.first, today)
  is_workable = fields.any(field => field.next_workable(from, promised.last) is not none)
  if is_workable { :no_machine } else { :too_wet }
}
