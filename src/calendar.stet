// The crew's calendar. Inside the service a day is a number, and it's a date only in the API.
import time

pub type Day = time.DayNumber

// The crew's day changes in mid-morning, so that the boss has time to enter the last day's work.
pub const change_hour_utc = 15

// The boss may start a day from midnight Central Standard Time. Midnight UTC would fall in the
// evening, while the combines are still running.
const earliest_hour_utc = 6

pub fn may_start(day: Day, now: Moment) -> Bool {
  date_of(day).start_of_day() + 1h * earliest_hour_utc <= now
}

// `begun` is the latest day that's known to have begun.
pub fn crew_day(begun: Day?, now: Moment) -> Day {
  days = (now.ms() - (1h * change_hour_utc).ms()).floor_div(24h.ms())
  by_clock = Day.of(days) else panic("the clock is within the years 0 to 9999")
  max(by_clock, begun else by_clock)
}

// The crew's day, by the clock alone, when the store made this id. Its first 14 hex digits are the
// microseconds since 1970.
pub fn day_of_id(id: Str) -> Day {
  micros = id.first_bytes(14).parse_digits(16) else panic("the store made this id")
  crew_day(none, Moment.from_ms(Int(micros) / 1_000))
}

pub fn date_of(day: Day) -> time.Date { time.Date.from_day_number(day) }

// A date that's entered has to be within a year of today, which catches a mistyped year.
const days_in_year = 366

pub fn is_too_far_ahead(day: Day, today: Day) -> Bool { day > today + days_in_year }

pub fn is_near(day: Day, today: Day) -> Bool {
  today - days_in_year <= day and not is_too_far_ahead(day, today)
}

test "the day changes at 15:00 UTC, unless it has already begun" {
  expect crew_day(each(none, -5, 0), Moment.epoch() + 38h + 59m) == 0
  expect crew_day(each(none, 0, 1), Moment.epoch() + 39h) == 1
  expect crew_day(1, Moment.epoch()) == 1
}
