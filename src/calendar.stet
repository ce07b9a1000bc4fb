// The crew's calendar. Inside the service a day is a number, and it's a date only in the API.
import time

pub type Day = time.DayNumber

// The crew's day changes at midnight Central Standard Time. Midnight UTC would fall in the evening,
// while the combines are still running.
pub const first_hour_utc = 6

pub fn day_at(now: Moment) -> Day { time.date(now - 1h * first_hour_utc).day_number() }

pub fn date_of(day: Day) -> time.Date { time.Date.from_day_number(day) }

// A date that's entered has to be within a year of today, which catches a mistyped year.
pub fn is_near(day: Day, today: Day) -> Bool { today - 366 <= day <= today + 366 }

test "the day changes at 06:00 UTC" {
  expect day_at(Moment.epoch() + 29h + 59m) == 0
  expect day_at(Moment.epoch() + 30h) == 1
}
